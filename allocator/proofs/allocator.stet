// The lemmas behind the claims on `allocate`.

part of allocator

// Only holders are ahead of a holder, so serving this one would break another promise.
proof fn promise_cannot_be_kept(records: Desk, assignments: Map<Text, Text>, student: Text) {
  require records.reservations.has(student)
  require rules.would_displace(records, assignments.keys(), student)
  claim rules.has_no_answer(records)
}

spec fn lacks_the_stranded(records: Desk, stranded: [Text], others: Desk) -> Bool {
  identical(others.courses, records.courses)
    and (every student in stranded { records.reservations.has(student) })
    and (every student: Text {
      others.requests.get(student)
        == if stranded.has(student) { none } else { records.requests.get(student) }
    })
    and (every student: Text {
      others.reservations.get(student)
        == if stranded.has(student) { none } else { records.reservations.get(student) }
    })
    and every barcode: Text {
      others.copies.get(barcode)
        == if stranded.any(student => records.reservations[student].barcode == barcode) {
          none
        } else {
          records.copies.get(barcode)
        }
    }
}

proof fn drops_the_stranded(records: Desk, stranded: [Text], others: Desk) {
  require identical(others, records.without(stranded))
  require every student in stranded { records.reservations.has(student) }
  claim lacks_the_stranded(records, stranded, others)
}

// The copies in `served` are all still on file once the stranded students' are gone.
proof fn others_have_an_answer(
  records: Desk,
  served: Map<Text, Text>,
  stranded: [Text],
  others: Desk,
) {
  require stranding.strands_the_rest(records, served), identical(others, records.without(stranded))
  require every student: Text {
    stranded.has(student) == (records.reservations.has(student) and not served.has(student))
  }

  claim lacks_the_stranded(records, stranded, others)
  claim rules.is_allowed(others, served)

  drops_the_stranded(records, stranded, others)
}

// This adds nothing to the claims on `allocate`. It restates those that the lemmas need in terms of
// the whole desk.
spec fn covers_everyone(records: Desk, allocation: Allocation) -> Bool {
  rules.gives_acceptable_copies(records, allocation.assignments)
    and rules.shares_no_copy(allocation.assignments)
    and nobody_loses_their_book(records, allocation)
    and every student: Text {
      allocation.waiting.has(student)
        == (records.requests.has(student)
          and not allocation.assignments.has(student)
          and not allocation.stranded.has(student))
    }
}

proof fn covers_the_whole_desk(records: Desk, others: Desk, allocation: Allocation) {
  require lacks_the_stranded(records, allocation.stranded, others)
  require rules.is_allowed(others, allocation.assignments)
  require every student, held in records.reservations {
    if allocation.stranded.has(student) { records.copies.has(held.barcode) }
  }

  require lists_the_waiting(others, allocation.assignments, allocation.waiting)
  claim covers_everyone(records, allocation)
}

proof fn claims_cover_everyone(records: Desk, allocation: Allocation) {
  require nobody_loses_their_book(records, allocation)
  require keeps_every_rule(records.without(allocation.stranded), allocation)
  require every student in allocation.stranded { records.reservations.has(student) }
  claim covers_everyone(records, allocation)

  others = records.without(allocation.stranded)
  drops_the_stranded(records, allocation.stranded, others)
  covers_the_whole_desk(records, others, allocation)
}

proof fn everyone_can_be_recorded(records: Desk, allocation: Allocation) {
  require covers_everyone(records, allocation)
  claim can_be_recorded(records, allocation)
}

proof fn allocation_is_tolerable(records: Desk, allocation: Allocation) {
  require covers_everyone(records, allocation)
  claim not rules.has_no_tolerable_answer(records)

  prove rules.is_tolerable(records, copies_held(records, allocation.assignments))
}

// So records with no withdrawal, and those after any allocation, can always be allocated.
proof fn own_copies_are_tolerable(records: Desk) {
  claim if stocks_every_reservation(records) { not rules.has_no_tolerable_answer(records) }

  own = copies_held(records, Map())
  prove if stocks_every_reservation(records) { rules.is_tolerable(records, own) }
}

// Each holder's assigned copy, or else their own. It's ordinary code, since a spec can't build a
// Map.
fn copies_held(records: Desk, assignments: Map<Text, Text>) -> Map<Text, Text> {
  claim every student: Text {
    result.get(student)
      == if records.reservations.get(student) is some(held) {
        some(assignments.get(student) else held.barcode)
      } else {
        none
      }
  }

  claim never panics
  claim terminates

  var copies = Map<Text, Text>()
  for student, held in records.reservations {
    invariant copies.size <= records.reservations.size - _rest.size()

    copies[student] = assignments.get(student) else held.barcode
  }

  copies
}
