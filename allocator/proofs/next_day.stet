// What the records hold after an allocation, and what they give if they're allocated again.

part of allocator

// A student who was assigned nothing, as a stranded one is, keeps whatever reservation they had.
spec fn reservation_after(records: Desk, allocation: Allocation, student: Str) -> Reservation? {
  if not records.requests.has(student) { return none }
  held = records.reservations.get(student)
  if held is some(own) and own.status is :collected { return own }
  barcode = allocation.assignments.get(student) else return held
  Reservation { barcode, status: :reserved }
}

spec fn has_same_requests(records: Desk, after: Desk) -> Bool {
  identical(after.copies, records.copies)
    and identical(after.courses, records.courses)
    and identical(after.requests, records.requests)
}

spec fn stands_after(records: Desk, allocation: Allocation, after: Desk) -> Bool {
  has_same_requests(records, after) and every student: Text {
    after.reservations.get(student) == reservation_after(records, allocation, student)
  }
}

// An assignment isn't recorded if its student has left the line, or has collected a copy.
spec fn reserves_acceptable_copies(records: Desk, allocation: Allocation) -> Bool {
  every student, barcode in allocation.assignments {
    if records.requests.has(student) and not records.has_collected(student) {
      rules.is_acceptable(records, student, barcode)
    }
  }
}

// Each reservation would also be for a copy that the desk owns, and no two for the same one.
spec fn can_be_recorded(records: Desk, allocation: Allocation) -> Bool {
  reserves_acceptable_copies(records, allocation) and every student, _ in records.requests {
    if reservation_after(records, allocation, student) is some(held) {
      records.copies.has(held.barcode) and every other, _ in records.requests {
        other == student or reservation_after(records, allocation, other)?.barcode != held.barcode
      }
    }
  }
}

// With no events in between, the same students are stranded, served and waiting the next day.
pub proof fn next_day_serves_the_same(records: Desk, after: Desk) {
  claim if allocate(records) returns today {
    if allocate(after) returns tomorrow {
      if stands_after(records, today, after) { serves_the_same(today, tomorrow) }
    }
  }

  if allocate(records) returns today {
    if allocate(after) returns tomorrow {
      if stands_after(records, today, after) {
        stay_stranded(records, today, after, tomorrow)
        stay_waiting(records, today, after, tomorrow)
      }
    }
  }
}

spec fn serves_the_same(today: Allocation, tomorrow: Allocation) -> Bool {
  every student: Text {
    tomorrow.stranded.has(student) == today.stranded.has(student)
      and tomorrow.assignments.has(student) == today.assignments.has(student)
      and tomorrow.waiting.has(student) == today.waiting.has(student)
  }
}

// The rules of an allocation that the lemmas below need, in terms of the whole desk.
spec fn covers_everyone(records: Desk, allocation: Allocation) -> Bool {
  rules.gives_acceptable_copies(records, allocation.assignments)
    and rules.shares_no_copy(allocation.assignments)
    and (every student, held in records.reservations {
      if allocation.stranded.has(student) {
        not allocation.assignments.has(student)
          and records.copies.has(held.barcode)
          and not rules.is_given(allocation.assignments, held.barcode)
      } else {
        allocation.assignments.get(student) is some(barcode)
          and (held.status is :reserved or barcode == held.barcode)
      }
    })
    and every student: Text {
      allocation.waiting.has(student)
        == (records.requests.has(student)
          and not allocation.assignments.has(student)
          and not allocation.stranded.has(student))
    }
}

proof fn covers_the_whole_desk(records: Desk, others: Desk, allocation: Allocation) {
  require lacks_the_stranded(records, allocation.stranded, others)
  require rules.is_allowed(others, allocation.assignments)
  require every student, held in records.reservations {
    if allocation.stranded.has(student) { records.copies.has(held.barcode) }
  }

  require lists_the_waiting(others, allocation.assignments, allocation.waiting)
  claim covers_everyone(records, allocation)
}

proof fn everyone_can_be_recorded(records: Desk, allocation: Allocation) {
  require covers_everyone(records, allocation)
  claim can_be_recorded(records, allocation)
}

proof fn breaks_no_promise(records: Desk, allocation: Allocation) {
  require covers_everyone(records, allocation)
  claim not rules.breaks_a_promise(records)

  prove rules.is_tolerable(records, copies_held(records, allocation.assignments))
}

// So records with no withdrawal, and those after any allocation, can always be allocated.
proof fn own_copies_break_no_promise(records: Desk) {
  claim if stocks_every_reservation(records) { not rules.breaks_a_promise(records) }

  own = copies_held(records, Map())
  prove if stocks_every_reservation(records) { rules.is_tolerable(records, own) }
}

spec fn stocks_every_reservation(records: Desk) -> Bool {
  every _, held in records.reservations { records.copies.has(held.barcode) }
}

spec fn lacks_the_stranded(records: Desk, stranded: [Text], others: Desk) -> Bool {
  identical(others.courses, records.courses)
    and (every student in stranded { records.reservations.has(student) })
    and (every student: Text {
      others.requests.get(student)
        == if stranded.has(student) { none } else { records.requests.get(student) }
    })
    and (every student: Text {
      others.reservations.get(student)
        == if stranded.has(student) { none } else { records.reservations.get(student) }
    })
    and every barcode: Text {
      others.copies.get(barcode)
        == if stranded.any(student => records.reservations[student].barcode == barcode) {
          none
        } else {
          records.copies.get(barcode)
        }
    }
}

proof fn drops_the_stranded(records: Desk, stranded: [Text], others: Desk) {
  require identical(others, records.without(stranded))
  require every student in stranded { records.reservations.has(student) }
  claim lacks_the_stranded(records, stranded, others)
}

// Each holder's assigned copy, or else their own. It's ordinary code, since a spec can't build a
// Map.
fn copies_held(records: Desk, assignments: Map<Text, Text>) -> Map<Text, Text> {
  claim every student: Text {
    result.get(student)
      == if records.reservations.get(student) is some(held) {
        some(assignments.get(student) else held.barcode)
      } else {
        none
      }
  }

  claim never panics
  claim terminates

  var copies = Map<Text, Text>()
  for student, held in records.reservations {
    invariant copies.size <= records.reservations.size - _rest.size()

    copies[student] = assignments.get(student) else held.barcode
  }

  copies
}

// A way to replace a stranded student's copy tomorrow would have worked today.
proof fn stay_stranded(records: Desk, today: Allocation, after: Desk, tomorrow: Allocation) {
  require stands_after(records, today, after)
  require covers_everyone(records, today), covers_everyone(after, tomorrow)
  require every student in today.stranded {
    records.reservations.has(student)
      and rules.is_irreplaceable(records, today.assignments.keys(), student)
  }

  require every student in tomorrow.stranded {
    after.reservations.has(student) and not rules.holds_acceptable_copy(after, student)
  }

  claim every student: Text {
    tomorrow.stranded.has(student) == today.stranded.has(student)
  }

  prove every student, _ in today.assignments { rules.holds_acceptable_copy(after, student) }
  prove every student in tomorrow.stranded { today.stranded.has(student) }

  other = copies_held(after, tomorrow.assignments)
  prove rules.is_tolerable(records, other)
  prove every student, _ in today.assignments {
    rules.gets_acceptable_copy(records, other, student)
  }

  prove every student in today.stranded { not rules.gets_acceptable_copy(records, other, student) }
}

// Everyone who's served today is served tomorrow, so serving one more would have been possible
// today.
proof fn stay_waiting(records: Desk, today: Allocation, after: Desk, tomorrow: Allocation) {
  require stands_after(records, today, after)
  require covers_everyone(records, today), covers_everyone(after, tomorrow)
  require every student in today.stranded { records.reservations.has(student) }
  require rules.serves_in_turn(records.without(today.stranded), today.assignments)
  require every student: Text {
    tomorrow.stranded.has(student) == today.stranded.has(student)
  }

  claim every student: Text {
    tomorrow.assignments.has(student) == today.assignments.has(student)
  }

  others = records.without(today.stranded)
  drops_the_stranded(records, today.stranded, others)
  prove every student, _ in today.assignments { tomorrow.assignments.has(student) }
  prove rules.is_possible(others, tomorrow.assignments)
  prove every student, _ in tomorrow.assignments {
    others.requests.has(student)
      and not rules.would_displace(others, today.assignments.keys(), student)
  }
}
