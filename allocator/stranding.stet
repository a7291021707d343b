// Decides who's stranded: left with their own copy, though their course doesn't accept it.

part proofs/stranding

import ./desk { Desk }
import ./holdings { Holdings, Need }
import ./rules

// This student's reserved copy has been withdrawn, and no reshuffle can find them another.
pub data NoReplacement { student: Text, barcode: Text }

pub NoReplacement is Shown {
  fn text(self) -> Text {
    "copy {@barcode} is reserved for {@student}, and no other copy can replace it"
  }
}

// The edition of each copy that's in stock or reserved, by its barcode. A withdrawn copy has none,
// so no course accepts it. A copy's position here is its number in the holdings.
type Copies = Map<Text, Text?>

// Returns an acceptable copy for each holder who isn't stranded. That shows that they can all have
// one, but it isn't their final copy, since it takes no account of newcomers or of needless moves.
pub fn serve_holders(desk: Desk) -> Map<Text, Text> fails NoReplacement {
  claim if fails { rules.has_no_tolerable_answer(desk) }
  claim if succeeds { strands_the_rest(desk, result) }
  claim if succeeds {
    every student, _ in desk.reservations {
      result.has(student)
        or (not rules.holds_acceptable_copy(desk, student)
          and not holds_withdrawn_copy(desk, student)
          and rules.is_irreplaceable(desk, result.keys(), student))
    }
  }

  claim never panics
  claim terminates

  copies = list_copies(desk)
  var holdings = starting_holdings(desk, copies)
  replace_withdrawn(desk, copies, edit holdings)
  spec var replaced: [Text] = holders_of_withdrawn(desk)
  for student, _ in desk.requests {
    invariant models(desk, copies, holdings), holdings.meets_needs(), holdings.has_true_zones()
    invariant has_needs(desk, copies, holdings, replaced)
    invariant every earlier in replaced {
      is_movable_misfit(desk, earlier)
        and (holds_withdrawn_copy(desk, earlier)
          or rules.turn(desk, earlier) < desk.requests.size - _rest.size())
    }

    invariant every name, _ in desk.reservations {
      if holds_withdrawn_copy(desk, name) { replaced.has(name) }
    }

    invariant every earlier, _ in desk.reservations {
      if is_movable_misfit(desk, earlier) and not _rest.has(earlier) {
        replaced.has(earlier) or rules.is_irreplaceable(desk, replaced, earlier)
      }
    }

    reservation = desk.reservations.get(student) else continue
    spec before = holdings
    outcome = holdings.replace(number(copies, reservation.barcode))
    spec earlier_replaced = replaced
    spec replaced = if outcome is :replaced { replaced + [student] } else { replaced }

    prove if outcome is :ruled_out { rules.is_irreplaceable(desk, earlier_replaced, student) } by {
      ruled_out_is_irreplaceable(desk, copies, before, earlier_replaced, student)
    }

    proof still_irreplaceable(desk, earlier_replaced, replaced)
  }

  holdings.restore_own_copies()
  served = acceptable_copies(desk, copies, holdings)
  proof serves_the_replaced(desk, copies, holdings, replaced, served)
  proof still_irreplaceable(desk, replaced, served.keys())

  served
}

// The holders in `served` have different acceptable copies, and none of those is another holder's
// unless that holder is in `served` too.
pub spec fn strands_the_rest(desk: Desk, served: Map<Text, Text>) -> Bool {
  rules.gives_acceptable_copies(desk, served)
    and rules.shares_no_copy(served)
    and (every student, barcode in served {
      desk.reservations.get(student) is some(reservation)
        and (reservation.status is :reserved or barcode == reservation.barcode)
    })
    and every student, reservation in desk.reservations {
      served.has(student) or not rules.is_given(served, reservation.barcode)
    }
}

// The holders of withdrawn copies go first, since they have no copy to be stranded with.
fn replace_withdrawn(desk: Desk, copies: Copies, edit holdings: Holdings) fails NoReplacement {
  proved require models(desk, copies, holdings), holdings.meets_needs(), holdings.has_true_zones()
  proved require has_needs(desk, copies, holdings, [])
  claim models(desk, copies, holdings), holdings.meets_needs(), holdings.has_true_zones()
  claim if succeeds {
    has_needs(desk, copies, holdings, holders_of_withdrawn(desk))
  }

  claim if fails { rules.has_no_tolerable_answer(desk) }
  claim never panics
  claim terminates

  spec var replaced: [Text] = []
  for student, _ in desk.requests {
    invariant models(desk, copies, holdings), holdings.meets_needs(), holdings.has_true_zones()
    invariant has_needs(desk, copies, holdings, replaced)
    invariant every name: Text {
      replaced.has(name) == (holds_withdrawn_copy(desk, name) and not _rest.has(name))
    }

    reservation = desk.reservations.get(student) else continue
    if desk.copies.has(reservation.barcode) { continue }
    spec before = holdings
    outcome = holdings.replace(number(copies, reservation.barcode))
    if outcome is :ruled_out {
      proof ruled_out_is_irreplaceable(desk, copies, before, replaced, student)
      fail NoReplacement { student, barcode: reservation.barcode }
    }

    spec replaced = replaced + [student]
  }
}

fn acceptable_copies(desk: Desk, copies: Copies, holdings: Holdings) -> Map<Text, Text> {
  proved require holdings.needs.size == copies.size
  claim lists_acceptable_copies(desk, copies, holdings, result)

  var served = Map<Text, Text>()
  for student, reservation in desk.reservations {
    barcode = copies.key_at(holdings.copy_of[number(copies, reservation.barcode)])
    if desk.can_use(student, barcode) { served[student] = barcode }
  }

  served
}

fn list_copies(desk: Desk) -> Copies {
  claim lists_every_copy(desk, result)

  var copies = Copies()
  for barcode, edition in desk.copies { copies[barcode] = edition }
  for _, reservation in desk.reservations {
    if not copies.has(reservation.barcode) { copies[reservation.barcode] = none }
  }

  copies
}

fn starting_holdings(desk: Desk, copies: Copies) -> Holdings {
  proved require lists_every_copy(desk, copies)
  claim models(desk, copies, result), result.meets_needs(), result.has_true_zones()
  claim has_needs(desk, copies, result, [])
  claim never panics

  var editions = Map<Text?, ()>(), edition_of = List<Int>()
  for _, edition in copies { edition_of.push(editions.position_or_insert(edition, ())) }

  accepted = desk.courses.map((_, names) => names.filter_map(name => editions.position(name)))
  prove every course, listed in accepted {
    every at, known in edition_of {
      listed.has(known) == accepts(desk.courses.value_at(course), copies.value_at(at))
    }
  }

  var needs = List.filled(copies.size, Need.anything)
  for student, reservation in desk.reservations {
    invariant every done, _ in desk.reservations {
      _rest.has(done) or needs[own_number(desk, copies, done)] == need_of(desk, [], done)
    }

    needs[number(copies, reservation.barcode)] = starting_need(desk, student)
  }

  Holdings.new(editions.size, edition_of, accepted, needs)
}

fn starting_need(desk: Desk, student: Str) -> Need {
  reservation = desk.reservations[student]
  if reservation.status is :collected { return :own_copy }
  course = number(desk.courses, desk.requests[student])
  if desk.can_use(student, reservation.barcode) {
    :acceptable(course)
  } else {
    :acceptable_or_own(course)
  }
}

fn number<V>(records: Map<Text, V>, name: Str) -> Int {
  records.position(name) else panic("a desk's records only name what it has")
}
