// Applies what happens at the counter to a desk's records. A refused event changes nothing.

import ./desk { BadRecord, Desk }

// Closing a gap in a desk's line means visiting every request. So while events are applied, the
// order is kept as numbered tickets, and the line is put back in that order once, by `desk`.
pub type Counter {
  records: Desk,            // Its requests are in no particular order.
  tickets: Map<Text, Int>,  // By student. An earlier request has a lower number.
  next_ticket: Int,
}

pub type BadEvent =
  | no_request(student: Text)
  | not_reserved(barcode: Text, student: Text)
  | already_collected(barcode: Text, student: Text)
  | not_collected(barcode: Text)
  | not_the_holder(barcode: Text, student: Text)

BadEvent is Shown {
  fn text(self) -> Text {
    match self {
      :no_request(student) => "{student} has no request"
      :not_reserved(barcode, student) => "copy {barcode} isn't reserved for {student}"
      :already_collected(barcode, student) => "{student} has already collected copy {barcode}"
      :not_collected(barcode) => "copy {barcode} isn't collected"
      :not_the_holder(barcode, student) => "{student} doesn't hold copy {barcode}"
    }
  }
}

pub fn Counter.new(take records: Desk) -> Counter {
  var tickets = Map<Text, Int>()
  for student, _ in records.requests { tickets[student] = tickets.size }
  Counter { next_ticket: tickets.size, records, tickets }
}

// Returns the records after the events so far. It copies them, so call it after a day's events and
// not after each one.
pub fn Counter.desk(self) -> Desk {
  var records = @records
  records.reorder_requests(@tickets.keys().sorted_by(student => @tickets[student]))
  records
}

// The student joins the back of the line.
pub fn Counter.request(edit self, student: Str, course: Str) fails BadRecord {
  @records.add_request(student, course)
  @tickets[student] = @next_ticket
  @next_ticket += 1
}

// The student takes home the copy that's reserved for them, even an unacceptable one.
pub fn Counter.collect(edit self, student: Str, barcode: Str) fails BadEvent {
  if @records.holder(barcode) != student { fail :not_reserved(barcode, student) }
  if @records.has_collected(student) { fail :already_collected(barcode, student) }
  @records.set_status(student, :collected)
}

// A collected copy comes back and is free, and its student's request and reservation end. If a
// student is named, it has to be theirs.
pub fn Counter.return_copy(edit self, barcode: Str, student: Str? = none) fails BadEvent {
  @remove_student(@collector(barcode, student))
}

// A collected copy comes back and is reserved for its student again, who keeps their place. If a
// student is named, it has to be theirs.
pub fn Counter.exchange(edit self, barcode: Str, student: Str? = none) fails BadEvent {
  @records.set_status(@collector(barcode, student), :reserved)
}

// The student's request ends, with any uncollected reservation.
pub fn Counter.cancel(edit self, student: Str) fails BadEvent {
  if not @records.requests.has(student) { fail :no_request(student) }
  if @records.has_collected(student) {
    fail :already_collected(@records.reservations[student].barcode, student)
  }

  @remove_student(student)
}

// Returns the student who has collected this copy.
fn Counter.collector(self, barcode: Str, named: Str?) -> Text fails BadEvent {
  holder = @records.holder(barcode) else fail :not_collected(barcode)
  if not @records.has_collected(holder) { fail :not_collected(barcode) }
  if named is some(student) and student != holder { fail :not_the_holder(barcode, student) }
  holder
}

fn Counter.remove_student(edit self, student: Str) {
  @records.swap_remove_student(student)
  @tickets.swap_remove(student)
}
