// Matches students to textbook copies in editions that their courses accept, and moves uncollected
// reservations where that serves more students. Fill in a `Desk`, and pass it to `allocate`.

pub module

import ./audit
import ./desk
import ./network
import ./planner
import ./rules

pub type Desk = desk.Desk
pub type Reservation = desk.Reservation
pub type Status = desk.Status
pub type BadRecord = desk.BadRecord

// Each of these is in request order.
pub data Allocation {
  assignments: Map<Text, Text>,  // Each served student's barcode, even if it hasn't changed.
  moves: Map<Text, Move>,  // By student. Apply them all together, since one may depend on another.
  waiting: List<Text>,
}

// A reservation's old and new barcodes.
pub data Move { from: Text, to: Text }

// A student holds a copy that their course doesn't accept, and can't be given another.
pub data BrokenPromise { student: Text, reservation: Reservation }

BrokenPromise is Shown {
  fn text(self) -> Text {
    obstacle = match @reservation.status {
      :collected => "it's already collected"
      :reserved => "no acceptable copy can be freed"
    }

    "{@student}'s course doesn't accept copy {@reservation.barcode}, and {obstacle}"
  }
}

// Serves as many students as possible. Among the ways to do that, it serves the earliest requests,
// and then moves the fewest reservations.
pub fn allocate(records: Desk) -> Allocation fails BrokenPromise {
  claim if succeeds { rules.is_allowed(records, result.assignments) }
  claim if succeeds { rules.serves_the_most(records, result.assignments) }
  claim if succeeds { rules.serves_in_turn(records, result.assignments) }
  claim if succeeds { lists_the_moves(records, result.assignments, result.moves) }
  claim if succeeds {
    lists_the_waiting(records, result.assignments, result.waiting)
  }

  claim if succeeds {
    rules.is_in_request_order(records, result.assignments.keys())
  }

  claim if succeeds { rules.is_in_request_order(records, result.moves.keys()) }
  claim if succeeds { rules.is_in_request_order(records, result.waiting) }

  claim fails == rules.has_no_answer(records)
  claim if fails refusal { names_a_wrong_edition(records, refusal) }
  claim if fails refusal {
    refusal.reservation.status is :collected
      or rules.is_first_without_a_copy(records, refusal.student)
  }

  claim never panics except [network.out_of_ids]
  claim terminates

  // These go first, since the planner would give such a student a copy that another could use.
  for student, _ in records.requests {
    reservation = records.reservations.get(student) else continue
    if reservation.status is :collected and not records.can_use(student, reservation.barcode) {
      fail BrokenPromise { student, reservation }
    }
  }

  proposal = planner.propose(records)
  assignments = proposal.arrangement
  prove rules.is_possible(records, assignments)
  for student, _ in records.requests {
    invariant every earlier, _ in records.reservations {
      assignments.has(earlier)
        or rules.turn(records, earlier) >= records.requests.size - _rest.size()
    }

    reservation = records.reservations.get(student) else continue
    if not assignments.has(student) {
      proof refusal_is_forced(records, assignments, student)
      fail BrokenPromise { student, reservation }
    }
  }

  prove rules.is_allowed(records, assignments)

  // This is proved to pass. It still runs, as a check that doesn't rest on the planner's proofs.
  if not audit.is_best(records, assignments, proposal.scarce) {
    panic("the planner's arrangement breaks a rule")
  }

  moves = find_moves(records, assignments)
  waiting = find_waiting(records, assignments)
  Allocation { assignments, moves, waiting }
}

fn find_moves(records: Desk, assignments: Map<Text, Text>) -> Map<Text, Move> {
  proved require rules.is_in_request_order(records, assignments.keys())
  claim lists_the_moves(records, assignments, result)
  claim rules.is_in_request_order(records, result.keys())

  var moves = Map<Text, Move>()
  for student, barcode in assignments {
    invariant every moved, _ in moves { assignments.has(moved) and not _rest.has(moved) }
    invariant every moved, _ in moves {
      every later, _ in _rest { rules.turn(records, moved) < rules.turn(records, later) }
    }

    invariant rules.is_in_request_order(records, moves.keys())
    invariant every moved, move in moves {
      records.reservations.get(moved) is some(held)
        and move.from == held.barcode
        and assignments.get(moved) == move.to
        and move.from != move.to
    }

    reservation = records.reservations.get(student) else continue
    if barcode != reservation.barcode {
      moves[student] = Move { from: reservation.barcode, to: barcode }
    }
  }

  moves
}

fn find_waiting(records: Desk, assignments: Map<Text, Text>) -> List<Text> {
  claim lists_the_waiting(records, assignments, result)
  claim rules.is_in_request_order(records, result)

  records.requests.keys().filter(student => not assignments.has(student))
}

// The reservation is the student's own, and their course doesn't accept its copy.
spec fn names_a_wrong_edition(records: Desk, refusal: BrokenPromise) -> Bool {
  records.reservations.get(refusal.student) == refusal.reservation
    and not rules.is_acceptable(records, refusal.student, refusal.reservation.barcode)
}

// Each move is real, and each reservation without one is as it was.
spec fn lists_the_moves(
  records: Desk,
  assignments: Map<Text, Text>,
  moves: Map<Text, Move>,
) -> Bool {
  (every student, move in moves {
    records.reservations.get(student) is some(reservation)
      and move.from == reservation.barcode
      and assignments.get(student) == move.to
      and move.from != move.to
  })
    and (every student, barcode in assignments {
      if records.reservations.get(student) is some(reservation) {
        moves.has(student) or barcode == reservation.barcode
      }
    })
}

spec fn lists_the_waiting(records: Desk, assignments: Map<Text, Text>, waiting: [Text]) -> Bool {
  (every student in waiting {
    records.requests.has(student) and not assignments.has(student)
  }) and (every student, _ in records.requests { assignments.has(student) or waiting.has(student) })
}

// Only holders are ahead of a holder, so serving this one would break another promise.
proof fn refusal_is_forced(records: Desk, assignments: Map<Text, Text>, student: Text) {
  require records.reservations.has(student)
  require rules.would_displace(records, assignments.keys(), student)
  require rules.serves_all_ahead(records, assignments, student)
  claim rules.has_no_answer(records)
  claim rules.is_first_without_a_copy(records, student)
}
