// What the records after an allocation give if they're allocated again.

part of allocator

// With no events in between, the same students are stranded, served and waiting the next day.
pub proof fn next_day_serves_the_same(records: Desk, after: Desk) {
  claim if allocate(records) returns today {
    if allocate(after) returns tomorrow {
      if stands_after(records, today, after) { serves_the_same(today, tomorrow) }
    }
  }

  if allocate(records) returns today {
    if allocate(after) returns tomorrow {
      if stands_after(records, today, after) {
        claims_cover_everyone(records, today)
        claims_cover_everyone(after, tomorrow)
        stay_stranded(records, today, after, tomorrow)
        stay_waiting(records, today, after, tomorrow)
      }
    }
  }
}

spec fn serves_the_same(today: Allocation, tomorrow: Allocation) -> Bool {
  every student: Text {
    tomorrow.stranded.has(student) == today.stranded.has(student)
      and tomorrow.assignments.has(student) == today.assignments.has(student)
      and tomorrow.waiting.has(student) == today.waiting.has(student)
  }
}

// A way to replace a stranded student's copy tomorrow would have worked today.
proof fn stay_stranded(records: Desk, today: Allocation, after: Desk, tomorrow: Allocation) {
  require stands_after(records, today, after)
  require covers_everyone(records, today), covers_everyone(after, tomorrow)
  require every student in today.stranded {
    records.reservations.has(student)
      and rules.is_irreplaceable(records, today.assignments.keys(), student)
  }

  require every student in tomorrow.stranded {
    after.reservations.has(student) and not rules.holds_acceptable_copy(after, student)
  }

  claim every student: Text {
    tomorrow.stranded.has(student) == today.stranded.has(student)
  }

  prove every student, _ in today.assignments { rules.holds_acceptable_copy(after, student) }
  prove every student in tomorrow.stranded { today.stranded.has(student) }

  other = copies_held(after, tomorrow.assignments)
  prove rules.is_tolerable(records, other)
  prove every student, _ in today.assignments {
    rules.gets_acceptable_copy(records, other, student)
  }

  prove every student in today.stranded { not rules.gets_acceptable_copy(records, other, student) }
}

// Everyone who's served today is served tomorrow, so serving one more would have been possible
// today.
proof fn stay_waiting(records: Desk, today: Allocation, after: Desk, tomorrow: Allocation) {
  require stands_after(records, today, after)
  require covers_everyone(records, today), covers_everyone(after, tomorrow)
  require every student in today.stranded { records.reservations.has(student) }
  require rules.serves_in_turn(records.without(today.stranded), today.assignments)
  require every student: Text {
    tomorrow.stranded.has(student) == today.stranded.has(student)
  }

  claim every student: Text {
    tomorrow.assignments.has(student) == today.assignments.has(student)
  }

  others = records.without(today.stranded)
  drops_the_stranded(records, today.stranded, others)
  prove every student, _ in today.assignments { tomorrow.assignments.has(student) }
  prove rules.is_possible(others, tomorrow.assignments)
  prove every student, _ in tomorrow.assignments {
    others.requests.has(student)
      and not rules.would_displace(others, today.assignments.keys(), student)
  }
}
