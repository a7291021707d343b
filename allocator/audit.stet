// Checks a proposed arrangement against the rules, without trusting the search that made it.

import ./desk { Desk }
import ./rules

// Returns whether the arrangement is allowed, and serves as many students as any could.
//
// The evidence for the second part is `scarce`, a set of editions whose copies are all taken. If
// no waiting student can use any other edition, and no uncollected copy of these can be exchanged
// for one, then a waiting student could only be served at someone else's cost.
pub fn is_best(desk: Desk, arrangement: Map<Text, Text>, scarce: Set<Text>) -> Bool {
  claim if result { rules.is_allowed(desk, arrangement) }
  claim if result { rules.serves_the_most(desk, arrangement) }
  claim if rules.is_allowed(desk, arrangement) and is_evidence(desk, arrangement, scarce) { result }

  holders = find_holders(arrangement) else return false
  if not arrangement.all((student, barcode) => desk.can_use(student, barcode)) { return false }
  if not honors_reservations(desk, arrangement) { return false }
  if not is_used_up(desk, holders, scarce) { return false }
  if not has_no_way_out(desk, arrangement, scarce) { return false }

  prove every other: Map<Text, Text> {
    if rules.is_allowed(desk, other) { other.size <= arrangement.size }
  } by {
    serves_no_more(desk, arrangement, holders, scarce, other)
  }

  true
}

// Every copy of a scarce edition is given out, and whoever competes for them can use no other.
pub spec fn is_evidence(desk: Desk, arrangement: Map<Text, Text>, scarce: Set<Text>) -> Bool {
  (every barcode, edition in desk.copies {
    if scarce.has(edition) { rules.is_given(arrangement, barcode) }
  })
    and every student, course in desk.requests {
      if competes(desk, arrangement, scarce, student) {
        every edition in desk.courses[course] { scarce.has(edition) }
      }
    }
}

// The student is waiting, or has a scarce copy that could be exchanged.
pub spec fn competes(
  desk: Desk,
  arrangement: Map<Text, Text>,
  scarce: Set<Text>,
  student: Str,
) -> Bool {
  barcode = arrangement.get(student) else return true
  is_scarce_copy(desk, scarce, barcode) and not desk.has_collected(student)
}

// Returns the student who has each barcode, or none if two students have the same one.
fn find_holders(arrangement: Map<Text, Text>) -> Map<Text, Text>? {
  claim if result is some(holders) {
    is_inverse(arrangement, holders)
  } else {
    not rules.shares_no_copy(arrangement)
  }

  var holders = Map<Text, Text>()
  for student, barcode in arrangement {
    invariant every held, holder in holders {
      arrangement.get(holder) == held and not _rest.has(holder)
    }

    if holders.has(barcode) { return none }
    holders[barcode] = student
  }

  holders
}

fn honors_reservations(desk: Desk, arrangement: Map<Text, Text>) -> Bool {
  claim result
    == (rules.keeps_promises(desk, arrangement)
      and rules.leaves_collected_copies(desk, arrangement))

  for student, reservation in desk.reservations {
    barcode = arrangement.get(student) else return false
    if reservation.status is :collected and barcode != reservation.barcode { return false }
  }

  true
}

fn is_used_up(desk: Desk, holders: Map<Text, Text>, scarce: Set<Text>) -> Bool {
  desk.copies.all((barcode, edition) => holders.has(barcode) or not scarce.has(edition))
}

fn has_no_way_out(desk: Desk, arrangement: Map<Text, Text>, scarce: Set<Text>) -> Bool {
  desk.requests.all((student, course) => {
    is_competing = match arrangement.get(student) {
      none => true
      some(barcode) => is_scarce_copy(desk, scarce, barcode) and not desk.has_collected(student)
    }

    not is_competing or desk.courses[course].all(edition => scarce.has(edition))
  })
}

fn is_scarce_copy(desk: Desk, scarce: Set<Text>, barcode: Str) -> Bool {
  desk.copies.get(barcode) is some(edition) and scarce.has(edition)
}

spec fn is_inverse(arrangement: Map<Text, Text>, holders: Map<Text, Text>) -> Bool {
  (every student, barcode in arrangement { holders.get(barcode) == student })
    and (every barcode, student in holders { arrangement.get(student) == barcode })
}

// Pairs a student whom `other` serves with one whom the checked arrangement serves. For a scarce
// copy that's its holder, and for any other copy it's the same student.
spec fn counterpart(
  desk: Desk,
  holders: Map<Text, Text>,
  scarce: Set<Text>,
  other: Map<Text, Text>,
  student: Text,
) -> Text {
  barcode = other.get(student) else return student
  if is_scarce_copy(desk, scarce, barcode) { holders.get(barcode) else student } else { student }
}

// No two students have the same counterpart, so `other` can't serve more.
proof fn serves_no_more(
  desk: Desk,
  arrangement: Map<Text, Text>,
  holders: Map<Text, Text>,
  scarce: Set<Text>,
  other: Map<Text, Text>,
) {
  require rules.is_allowed(desk, arrangement), rules.is_allowed(desk, other)
  require is_inverse(arrangement, holders)
  require is_used_up(desk, holders, scarce), has_no_way_out(desk, arrangement, scarce)
  claim other.size <= arrangement.size

  prove every student, barcode in other {
    arrangement.get(counterpart(desk, holders, scarce, other, student)) is some(held)
      and if is_scarce_copy(desk, scarce, barcode) {
        held == barcode
      } else {
        not is_scarce_copy(desk, scarce, held)
      }
  }

  pigeonhole(
    other.keys(),
    student => counterpart(desk, holders, scarce, other, student),
    arrangement.keys(),
  )
}
