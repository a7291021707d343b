// The rules of SPEC.md, as the claims state them. An arrangement maps students to barcodes.

import ./desk { Desk }

// The student has a request, and the desk owns this copy in an edition that their course accepts.
pub spec fn is_acceptable(desk: Desk, student: Str, barcode: Str) -> Bool {
  desk.requests.get(student) is some(course)
    and desk.courses.get(course) is some(editions)
    and desk.copies.get(barcode) is some(edition)
    and editions.has(edition)
}

pub spec fn gives_acceptable_copies(desk: Desk, arrangement: Map<Text, Text>) -> Bool {
  every student, barcode in arrangement { is_acceptable(desk, student, barcode) }
}

pub spec fn shares_no_copy(arrangement: Map<Text, Text>) -> Bool {
  every student, barcode in arrangement {
    every other, other_barcode in arrangement { student == other or barcode != other_barcode }
  }
}

pub spec fn keeps_promises(desk: Desk, arrangement: Map<Text, Text>) -> Bool {
  every student, _ in desk.reservations { arrangement.has(student) }
}

pub spec fn leaves_collected_copies(desk: Desk, arrangement: Map<Text, Text>) -> Bool {
  every student, reservation in desk.reservations {
    if reservation.status is :collected { arrangement.get(student) == reservation.barcode }
  }
}

// It keeps every rule, except that it may leave out someone who was promised a book.
pub spec fn is_possible(desk: Desk, arrangement: Map<Text, Text>) -> Bool {
  gives_acceptable_copies(desk, arrangement)
    and shares_no_copy(arrangement)
    and leaves_collected_copies(desk, arrangement)
}

pub spec fn is_allowed(desk: Desk, arrangement: Map<Text, Text>) -> Bool {
  is_possible(desk, arrangement) and keeps_promises(desk, arrangement)
}

pub spec fn serves_the_most(desk: Desk, arrangement: Map<Text, Text>) -> Bool {
  every other: Map<Text, Text> {
    if is_allowed(desk, other) { other.size <= arrangement.size }
  }
}

// Each of these students asked before the next one did, so nobody is listed twice.
pub spec fn is_in_request_order(desk: Desk, students: [Text]) -> Bool {
  (every student in students { desk.requests.has(student) }) and every later in 0..students.size {
    every earlier in 0..later { turn(desk, students[earlier]) < turn(desk, students[later]) }
  }
}

// The number of requests ahead of this student's, or -1 if they have none.
pub spec fn turn(desk: Desk, student: Str) -> Int { desk.requests.position(student) else -1 }

pub spec fn holds_acceptable_copy(desk: Desk, student: Str) -> Bool {
  desk.reservations.get(student) is some(reservation)
    and is_acceptable(desk, student, reservation.barcode)
}

pub spec fn is_given(arrangement: Map<Text, Text>, barcode: Str) -> Bool {
  any _, given in arrangement { given == barcode }
}

// Holders of acceptable copies come first, then other holders, and then newcomers. Each of those
// groups is in request order.
pub spec fn is_ahead(desk: Desk, student: Str, other: Str) -> Bool {
  group(desk, student) < group(desk, other)
    or (group(desk, student) == group(desk, other) and turn(desk, student) < turn(desk, other))
}

spec fn group(desk: Desk, student: Str) -> Int {
  if holds_acceptable_copy(desk, student) { return 0 }
  if desk.reservations.has(student) { 1 } else { 2 }
}

// Any way to serve this student leaves out one of the served students who are ahead of them.
pub spec fn would_displace(desk: Desk, served: [Text], student: Str) -> Bool {
  opaque
  every other: Map<Text, Text> {
    if is_possible(desk, other) and other.has(student) {
      any loser in served { is_ahead(desk, loser, student) and not other.has(loser) }
    }
  }
}

// Nobody is left out for the sake of someone who's behind them.
pub spec fn serves_in_turn(desk: Desk, arrangement: Map<Text, Text>) -> Bool {
  every student, _ in desk.requests {
    arrangement.has(student) or would_displace(desk, arrangement.keys(), student)
  }
}

pub spec fn has_no_answer(desk: Desk) -> Bool {
  every arrangement: Map<Text, Text> { not is_allowed(desk, arrangement) }
}

pub spec fn gets_acceptable_copy(desk: Desk, arrangement: Map<Text, Text>, student: Str) -> Bool {
  arrangement.get(student) is some(barcode) and is_acceptable(desk, student, barcode)
}

// It keeps every rule, except that a holder may be left with their own unacceptable copy, if it
// hasn't been withdrawn.
pub spec fn is_tolerable(desk: Desk, arrangement: Map<Text, Text>) -> Bool {
  shares_no_copy(arrangement)
    and leaves_collected_copies(desk, arrangement)
    and every student, reservation in desk.reservations {
      gets_acceptable_copy(desk, arrangement, student)
        or (arrangement.get(student) == reservation.barcode
          and desk.copies.has(reservation.barcode))
    }
}

// Whatever is done, someone who was promised a book is left without one.
pub spec fn has_no_tolerable_answer(desk: Desk) -> Bool {
  every arrangement: Map<Text, Text> { not is_tolerable(desk, arrangement) }
}

// Any way to give this student an acceptable copy denies one to a served holder who asked earlier.
pub spec fn is_irreplaceable(desk: Desk, served: [Text], student: Str) -> Bool {
  opaque
  every other: Map<Text, Text> {
    if is_tolerable(desk, other) and gets_acceptable_copy(desk, other, student) {
      any loser in served {
        desk.reservations.has(loser)
          and turn(desk, loser) < turn(desk, student)
          and not gets_acceptable_copy(desk, other, loser)
      }
    }
  }
}
