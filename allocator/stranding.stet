// Decides who's stranded: left with their own copy, though their course doesn't accept it.

import ./desk { Desk }
import ./holdings { Holdings, Need }

// Returns an acceptable copy for each holder who isn't stranded. That shows that they can all have
// one, but it isn't their final copy, since it takes no account of newcomers or of needless moves.
pub fn keep_promises(desk: Desk) -> Map<Text, Text> {
  var held = starting_holdings(desk)
  for student, _ in desk.requests {
    reservation = desk.reservations.get(student) else continue
    held.replace(number(desk.copies, reservation.barcode))
  }

  held.restore_own_copies()
  var kept = Map<Text, Text>()
  for student, reservation in desk.reservations {
    barcode = desk.copies.key_at(held.copy_of[number(desk.copies, reservation.barcode)])
    if desk.can_use(student, barcode) { kept[student] = barcode }
  }

  kept
}

fn starting_holdings(desk: Desk) -> Holdings {
  var editions = Map<Text, ()>(), edition_of = List<Int>()
  for _, edition in desk.copies { edition_of.push(editions.position_or_insert(edition, ())) }
  accepted = desk.courses.map((_, names) => names.filter_map(name => editions.position(name)))
  var needs = List.filled(desk.copies.size, Need.anything)
  for student, reservation in desk.reservations {
    needs[number(desk.copies, reservation.barcode)] = starting_need(desk, student)
  }

  Holdings.new(editions.size, edition_of, accepted, needs)
}

fn starting_need(desk: Desk, student: Str) -> Need {
  reservation = desk.reservations[student]
  if reservation.status is :collected { return :own_copy }
  course = number(desk.courses, desk.requests[student])
  if desk.can_use(student, reservation.barcode) {
    :acceptable(course)
  } else {
    :acceptable_or_own(course)
  }
}

fn number<V>(records: Map<Text, V>, name: Str) -> Int {
  records.position(name) else panic("a desk's records only name what it has")
}
