// Applies what happens at the counter to a desk's records. A refused event changes nothing.

import ./desk { BadRecord, Desk, Status, drops_entries }
import ./rules

// Closing a gap in a desk's line means visiting every request. So while events are applied, the
// order is kept as numbered tickets, and the line is put back in that order once, by `desk`.
// That's also when the withdrawn copies are taken out of the records.
pub type Counter {
  records: Desk,            // Its requests are in no particular order.
  tickets: Map<Text, Int>,  // By student. An earlier request has a lower number.
  next_ticket: Int,
  withdrawn: Set<Text>,
}
  claim every _, held in @records.reservations {
    held.status is :reserved or not @withdrawn.has(held.barcode)
  }

  claim every student: Text { @tickets.has(student) == @records.requests.has(student) }
  claim every _, ticket in @tickets { ticket < @next_ticket }
  claim every student, ticket in @tickets {
    every other, other_ticket in @tickets { student == other or ticket != other_ticket }
  }

pub type BadEvent =
  | no_request(student: Text)
  | not_reserved(barcode: Text, student: Text)
  | already_collected(barcode: Text, student: Text)
  | not_collected(barcode: Text)
  | not_the_holder(barcode: Text, student: Text)
  | unknown_copy(barcode: Text)
  | withdrawn(barcode: Text)

BadEvent is Shown {
  fn text(self) -> Text {
    match self {
      :no_request(student) => "{student} has no request"
      :not_reserved(barcode, student) => "copy {barcode} isn't reserved for {student}"
      :already_collected(barcode, student) => "{student} has already collected copy {barcode}"
      :not_collected(barcode) => "copy {barcode} isn't collected"
      :not_the_holder(barcode, student) => "{student} doesn't hold copy {barcode}"
      :unknown_copy(barcode) => "there's no copy with the barcode {barcode}"
      :withdrawn(barcode) => "copy {barcode} has already been withdrawn"
    }
  }
}

pub fn Counter.new(take records: Desk) -> Counter {
  claim identical(result.records, old records), result.withdrawn.is_empty()
  claim every student: Text {
    result.tickets.get(student) == result.records.requests.position(student)
  }

  var tickets = Map<Text, Int>()
  for student, _ in records.requests {
    invariant tickets.size == records.requests.size - _rest.size()
    invariant every other: Text {
      tickets.get(other) == if _rest.has(other) { none } else { records.requests.position(other) }
    }

    tickets[student] = tickets.size
  }

  Counter { next_ticket: tickets.size, records, tickets, withdrawn: Set() }
}

// Returns the records after the events so far. It copies them, so call it after a day's events and
// not after each one.
pub fn Counter.desk(self) -> Desk {
  claim drops_entries(@records.copies, result.copies, barcode => @withdrawn.has(barcode))
  claim every barcode: Text { result.copies.has(barcode) == @is_in_stock(barcode) }
  claim identical(result.courses, @records.courses)
  claim identical(result.reservations, @records.reservations)
  claim every student: Text {
    result.requests.get(student) == @records.requests.get(student)
  }

  claim every student, ticket in @tickets {
    every other, other_ticket in @tickets {
      if ticket < other_ticket { rules.turn(result, student) < rules.turn(result, other) }
    }
  }

  var records = @records
  records.remove_copies(@withdrawn)
  records.reorder_requests(@tickets.keys().sorted_by(student => @tickets[student]))
  records
}

// The student joins the back of the line.
pub fn Counter.request(edit self, student: Str, course: Str) fails BadRecord {
  claim succeeds == (not (old @records).requests.has(student) and @records.courses.has(course))
  claim if fails { identical(self, old self) }
  claim if succeeds {
    changes_only(old self, self, student)
      and @records.requests.get(student) == course
      and not @records.reservations.has(student)
      and every _, ticket in old @tickets { ticket < @tickets[student] }
  }

  @records.add_request(student, course)
  @tickets[student] = @next_ticket
  @next_ticket += 1
}

// The student takes home the copy that's reserved for them, even an unacceptable one.
pub fn Counter.collect(edit self, student: Str, barcode: Str) fails BadEvent {
  claim succeeds
    == ((old self).holds(student, barcode, :reserved) and (old self).is_in_stock(barcode))
  claim if fails { identical(self, old self) }
  claim if succeeds { changes_status(old self, self, student, barcode, :collected) }

  if @is_withdrawn(barcode) { fail :withdrawn(barcode) }
  if @records.holder(barcode) != student { fail :not_reserved(barcode, student) }
  if @records.has_collected(student) { fail :already_collected(barcode, student) }
  @records.set_status(student, :collected)
}

// A collected copy comes back and is free, and its student's request and reservation end. If a
// student is named, it has to be theirs.
pub fn Counter.return_copy(edit self, barcode: Str, student: Str? = none) fails BadEvent {
  claim succeeds == (old self).can_come_back(barcode, student)
  claim if fails { identical(self, old self) }
  claim if succeeds {
    every holder, held in (old @records).reservations {
      if held.barcode == barcode { ends_request(old self, self, holder) }
    }
  }

  @remove_student(@collector(barcode, student))
}

// A collected copy comes back and is reserved for its student again, who keeps their place. If a
// student is named, it has to be theirs.
pub fn Counter.exchange(edit self, barcode: Str, student: Str? = none) fails BadEvent {
  claim succeeds == (old self).can_come_back(barcode, student)
  claim if fails { identical(self, old self) }
  claim if succeeds {
    every holder, held in (old @records).reservations {
      if held.barcode == barcode { changes_status(old self, self, holder, barcode, :reserved) }
    }
  }

  @records.set_status(@collector(barcode, student), :reserved)
}

// The student's request ends, with any uncollected reservation.
pub fn Counter.cancel(edit self, student: Str) fails BadEvent {
  claim succeeds
    == ((old @records).requests.has(student)
      and not ((old @records).reservations.get(student) is some(held)
        and held.status is :collected))
  claim if fails { identical(self, old self) }
  claim if succeeds { ends_request(old self, self, student) }

  if not @records.requests.has(student) { fail :no_request(student) }
  if @records.has_collected(student) {
    fail :already_collected(@records.reservations[student].barcode, student)
  }

  @remove_student(student)
}

// An uncollected copy leaves the stock. If it's reserved, the next allocation gives its student
// another, or fails if it can't. That isn't decided here, since a later event may free a copy.
pub fn Counter.withdraw(edit self, barcode: Str) fails BadEvent {
  claim succeeds
    == ((old self).is_in_stock(barcode) and not (old self).can_come_back(barcode, none))
  claim if fails { identical(self, old self) }
  claim if succeeds {
    every other: Text {
      @withdrawn.has(other) == (other == barcode or (old @withdrawn).has(other))
    }
  }

  claim identical(self, Counter { ..old self, withdrawn: @withdrawn })

  if @is_withdrawn(barcode) { fail :withdrawn(barcode) }
  if not @records.copies.has(barcode) { fail :unknown_copy(barcode) }
  if @records.holder(barcode) is some(holder) and @records.has_collected(holder) {
    fail :already_collected(barcode, holder)
  }

  @withdrawn.add(barcode)
}

// A copy that's reserved but isn't in the records was withdrawn at an earlier counter.
fn Counter.is_withdrawn(self, barcode: Str) -> Bool {
  @withdrawn.has(barcode)
    or (not @records.copies.has(barcode) and @records.holder(barcode) is not none)
}

// Returns the student who has collected this copy.
fn Counter.collector(self, barcode: Str, named: Str?) -> Text fails BadEvent {
  holder = @records.holder(barcode) else fail :not_collected(barcode)
  if not @records.has_collected(holder) { fail :not_collected(barcode) }
  if named is some(student) and student != holder { fail :not_the_holder(barcode, student) }
  holder
}

fn Counter.remove_student(edit self, student: Str) {
  @records.swap_remove_student(student)
  @tickets.swap_remove(student)
}

spec fn Counter.is_in_stock(self, barcode: Str) -> Bool {
  @records.copies.has(barcode) and not @withdrawn.has(barcode)
}

spec fn Counter.holds(self, student: Str, barcode: Str, status: Status) -> Bool {
  @records.reservations.get(student) is some(held)
    and held.barcode == barcode
    and held.status == status
}

// The copy is collected, and by the named student if there is one.
spec fn Counter.can_come_back(self, barcode: Str, named: Str?) -> Bool {
  any holder, _ in @records.reservations {
    @holds(holder, barcode, :collected) and (named is none or named == holder)
  }
}

// The copies and the courses are as they were, and so are everyone else's records and tickets.
spec fn changes_only(before: Counter, after: Counter, student: Str) -> Bool {
  identical(after.records.copies, before.records.copies)
    and identical(after.withdrawn, before.withdrawn)
    and identical(after.records.courses, before.records.courses)
    and every other: Text {
      other == student
        or (after.records.requests.get(other) == before.records.requests.get(other)
          and after.records.reservations.get(other) == before.records.reservations.get(other)
          and after.tickets.get(other) == before.tickets.get(other))
    }
}

spec fn changes_status(
  before: Counter,
  after: Counter,
  student: Str,
  barcode: Str,
  status: Status,
) -> Bool {
  changes_only(before, after, student)
    and after.holds(student, barcode, status)
    and after.records.requests.get(student) == before.records.requests.get(student)
    and after.tickets.get(student) == before.tickets.get(student)
}

spec fn ends_request(before: Counter, after: Counter, student: Str) -> Bool {
  changes_only(before, after, student)
    and not after.records.requests.has(student)
    and not after.records.reservations.has(student)
}
