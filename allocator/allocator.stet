// Matches students to textbook copies in editions that their courses accept, and moves uncollected
// reservations where that serves more students. Fill in a `Desk`, and pass it to `allocate`.

pub module

part proofs/allocator, proofs/next_day

import ./audit
import ./counter
import ./desk
import ./network
import ./planner
import ./rules
import ./stranding

pub type Desk = desk.Desk
pub type Reservation = desk.Reservation
pub type Status = desk.Status
pub type BadRecord = desk.BadRecord
pub type Counter = counter.Counter
pub type BadEvent = counter.BadEvent
pub type NoReplacement = stranding.NoReplacement

// Each of these is in request order.
pub data Allocation {
  assignments: Map<Text, Text>,  // Each served student's barcode, even if it hasn't changed.
  moves: Map<Text, Move>,  // By student. Apply them all together, since one may depend on another.
  waiting: List<Text>,

  // They keep their own copy, though their course doesn't accept it, and are in none of the above.
  stranded: List<Text>,
}

// A reservation's old and new barcodes.
pub data Move { from: Text, to: Text }

// Serves as many students as possible. Among the ways to do that, it serves the earliest requests,
// and then moves the fewest reservations. A student whose unacceptable copy can't be replaced is
// stranded, and the others are served as if that student and that copy weren't on file.
//
// It only fails if a reserved copy has been withdrawn, and no reshuffle can replace it.
pub fn allocate(records: Desk) -> Allocation fails NoReplacement {
  // It fails just if some holder can't be left with any book, which takes a withdrawal.
  claim fails == rules.has_no_tolerable_answer(records)
  claim if stocks_every_reservation(records) { succeeds }

  claim if succeeds { nobody_loses_their_book(records, result) }

  // Leaving aside the stranded, the arrangement is allowed, the largest, fair and truly reported.
  claim if succeeds { keeps_every_rule(records.without(result.stranded), result) }

  // A student is only stranded if there's no other way.
  claim if succeeds {
    result.stranded.is_empty() == not rules.has_no_answer(records)
  }

  claim if succeeds {
    every student in result.stranded {
      records.reservations.has(student)
        and not rules.holds_acceptable_copy(records, student)
        and rules.is_irreplaceable(records, result.assignments.keys(), student)
    }
  }

  claim if succeeds { rules.is_in_request_order(records, result.stranded) }

  // `records_after` accepts the answer. `next_day_serves_the_same` says what those records give.
  claim if succeeds { can_be_recorded(records, result) }

  claim never panics except [network.out_of_ids]
  claim terminates

  proof own_copies_are_tolerable(records)

  // This goes first, since the planner replaces copies faster than the search for the stranded.
  if allocate_to_all(records) is some(allocation) {
    proof covers_the_whole_desk(records, records, allocation)
    proof everyone_can_be_recorded(records, allocation)
    proof allocation_is_tolerable(records, allocation)
    return allocation
  }

  served = stranding.serve_holders(records)
  stranded = find_stranded(records, served)
  others = records.without(stranded)
  proof others_have_an_answer(records, served, stranded, others)
  allocation = allocate_to_all(others) else panic("the other promises can be kept")
  prove every student, _ in served { allocation.assignments.has(student) }
  proof stranding.still_irreplaceable(records, served.keys(), allocation.assignments.keys())
  answer = Allocation { ..allocation, stranded }
  proof covers_the_whole_desk(records, others, answer)
  proof everyone_can_be_recorded(records, answer)
  proof allocation_is_tolerable(records, answer)
  answer
}

// Returns the records as they stand after an allocation, with the reservations in request order.
// It can only fail if the allocation was made for other records.
pub fn records_after(records: Desk, allocation: Allocation) -> Desk fails BadRecord {
  claim if can_be_recorded(records, allocation) { succeeds }
  claim if succeeds { reserves_acceptable_copies(records, allocation) }
  claim if succeeds { stands_after(records, allocation, result) }
  claim if succeeds { stocks_every_reservation(result) }  // Nobody is sent for a withdrawn copy.
  claim if succeeds {
    rules.is_in_request_order(records, result.reservations.keys())
  }

  // Whatever the allocation, nobody gets an unacceptable copy that they didn't already hold.
  claim if succeeds {
    every student, held in result.reservations {
      rules.is_acceptable(records, student, held.barcode)
        or records.reservations.get(student) == held
    }
  }

  var after = records.without_reservations()
  for student, _ in records.requests {
    invariant has_same_requests(records, after), stocks_every_reservation(after)
    invariant every other: Text {
      after.reservations.get(other)
        == if _rest.has(other) { none } else { reservation_after(records, allocation, other) }
    }

    invariant every other, barcode in allocation.assignments {
      if after.reservations.has(other) and not records.has_collected(other) {
        rules.is_acceptable(records, other, barcode)
      }
    }

    invariant rules.is_in_request_order(records, after.reservations.keys())
    invariant every earlier, _ in after.reservations {
      rules.turn(records, earlier) < records.requests.size - _rest.size()
    }

    if allocation.assignments.get(student) is some(barcode) and not records.has_collected(student) {
      // `add_reservation` refuses a copy that the desk doesn't own.
      if records.copies.has(barcode) and not records.can_use(student, barcode) {
        fail :unacceptable_copy(barcode, student)
      }

      after.add_reservation(student, barcode, :reserved)
    } else if records.reservations.get(student) is some(held) {
      after.add_reservation(student, held.barcode, held.status)
    }
  }

  after
}

// Returns none if someone would have to be stranded.
fn allocate_to_all(records: Desk) -> Allocation? {
  claim (result is none) == rules.has_no_answer(records)
  claim if result is some(allocation) {
    keeps_every_rule(records, allocation) and allocation.stranded.is_empty()
  }

  // These go first, since the planner would give such a student a copy that another could use.
  for student, reservation in records.reservations {
    if reservation.status is :collected and not records.can_use(student, reservation.barcode) {
      return none
    }
  }

  proposal = planner.propose(records)
  assignments = proposal.arrangement
  prove rules.is_possible(records, assignments)
  for student, _ in records.reservations {
    if not assignments.has(student) {
      proof promise_cannot_be_kept(records, assignments, student)
      return none
    }
  }

  prove rules.is_allowed(records, assignments)

  // This is proved to pass. It still runs, as a check that doesn't rest on the planner's proofs.
  if not audit.is_best(records, assignments, proposal.scarce) {
    panic("the planner's arrangement breaks a rule")
  }

  moves = find_moves(records, assignments)
  waiting = find_waiting(records, assignments)
  Allocation { assignments, moves, waiting, stranded: [] }
}

fn find_moves(records: Desk, assignments: Map<Text, Text>) -> Map<Text, Move> {
  proved require rules.is_in_request_order(records, assignments.keys())
  claim lists_the_moves(records, assignments, result)
  claim rules.is_in_request_order(records, result.keys())

  var moves = Map<Text, Move>()
  for student, barcode in assignments {
    invariant every moved, _ in moves { assignments.has(moved) and not _rest.has(moved) }
    invariant every moved, _ in moves {
      every later, _ in _rest { rules.turn(records, moved) < rules.turn(records, later) }
    }

    invariant rules.is_in_request_order(records, moves.keys())
    invariant every moved, move in moves {
      records.reservations.get(moved) is some(held)
        and move.from == held.barcode
        and assignments.get(moved) == move.to
        and move.from != move.to
    }

    reservation = records.reservations.get(student) else continue
    if barcode != reservation.barcode {
      moves[student] = Move { from: reservation.barcode, to: barcode }
    }
  }

  moves
}

fn find_waiting(records: Desk, assignments: Map<Text, Text>) -> List<Text> {
  claim lists_the_waiting(records, assignments, result)
  claim rules.is_in_request_order(records, result)

  records.requests.keys().filter(student => not assignments.has(student))
}

fn find_stranded(records: Desk, served: Map<Text, Text>) -> List<Text> {
  claim every student: Text {
    result.has(student) == (records.reservations.has(student) and not served.has(student))
  }

  claim rules.is_in_request_order(records, result)

  records.requests.keys()
    .filter(student => records.reservations.has(student) and not served.has(student))
}

// Each holder is either stranded with their own copy, which nobody is sent for, or is assigned an
// acceptable one. If they've collected a copy, it's that one.
spec fn nobody_loses_their_book(records: Desk, allocation: Allocation) -> Bool {
  every student, reservation in records.reservations {
    if allocation.stranded.has(student) {
      not allocation.assignments.has(student)
        and records.copies.has(reservation.barcode)
        and not rules.is_given(allocation.assignments, reservation.barcode)
    } else {
      allocation.assignments.get(student) is some(barcode)
        and rules.is_acceptable(records, student, barcode)
        and (reservation.status is :reserved or barcode == reservation.barcode)
    }
  }
}

// All that's promised of an allocation, on a desk where nobody is stranded.
spec fn keeps_every_rule(records: Desk, allocation: Allocation) -> Bool {
  rules.is_allowed(records, allocation.assignments)
    and rules.serves_the_most(records, allocation.assignments)
    and rules.serves_in_turn(records, allocation.assignments)
    and lists_the_moves(records, allocation.assignments, allocation.moves)
    and lists_the_waiting(records, allocation.assignments, allocation.waiting)
    and rules.is_in_request_order(records, allocation.assignments.keys())
    and rules.is_in_request_order(records, allocation.moves.keys())
    and rules.is_in_request_order(records, allocation.waiting)
}

// Each move is real, and each reservation without one is as it was.
spec fn lists_the_moves(
  records: Desk,
  assignments: Map<Text, Text>,
  moves: Map<Text, Move>,
) -> Bool {
  (every student, move in moves {
    records.reservations.get(student) is some(reservation)
      and move.from == reservation.barcode
      and assignments.get(student) == move.to
      and move.from != move.to
  })
    and (every student, barcode in assignments {
      if records.reservations.get(student) is some(reservation) {
        moves.has(student) or barcode == reservation.barcode
      }
    })
}

spec fn lists_the_waiting(records: Desk, assignments: Map<Text, Text>, waiting: [Text]) -> Bool {
  (every student in waiting {
    records.requests.has(student) and not assignments.has(student)
  }) and (every student, _ in records.requests { assignments.has(student) or waiting.has(student) })
}

spec fn stocks_every_reservation(records: Desk) -> Bool {
  every _, held in records.reservations { records.copies.has(held.barcode) }
}

// A student who was assigned nothing, as a stranded one is, keeps whatever reservation they had.
spec fn reservation_after(records: Desk, allocation: Allocation, student: Str) -> Reservation? {
  if not records.requests.has(student) { return none }
  held = records.reservations.get(student)
  if held is some(own) and own.status is :collected { return own }
  barcode = allocation.assignments.get(student) else return held
  Reservation { barcode, status: :reserved }
}

spec fn has_same_requests(records: Desk, after: Desk) -> Bool {
  identical(after.copies, records.copies)
    and identical(after.courses, records.courses)
    and identical(after.requests, records.requests)
}

spec fn stands_after(records: Desk, allocation: Allocation, after: Desk) -> Bool {
  has_same_requests(records, after) and every student: Text {
    after.reservations.get(student) == reservation_after(records, allocation, student)
  }
}

// An assignment isn't recorded if its student has left the line, or has collected a copy.
spec fn reserves_acceptable_copies(records: Desk, allocation: Allocation) -> Bool {
  every student, barcode in allocation.assignments {
    if records.requests.has(student) and not records.has_collected(student) {
      rules.is_acceptable(records, student, barcode)
    }
  }
}

// Each reservation would also be for a copy that the desk owns, and no two for the same one.
spec fn can_be_recorded(records: Desk, allocation: Allocation) -> Bool {
  reserves_acceptable_copies(records, allocation) and every student, _ in records.requests {
    if reservation_after(records, allocation, student) is some(held) {
      records.copies.has(held.barcode) and every other, _ in records.requests {
        other == student or reservation_after(records, allocation, other)?.barcode != held.barcode
      }
    }
  }
}
