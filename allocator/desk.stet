// The lending desk's records. A record that contradicts an earlier one is refused as it's added.

pub type Status = reserved | collected
pub data Reservation { barcode: Text, status: Status }

pub type Desk {
  pub readonly copies: Map<Text, Text>,  // Each copy's edition, by its barcode.
  pub readonly courses: Map<Text, List<Text>>,  // The editions that each course accepts.
  pub readonly requests: Map<Text, Text>,  // Each student's course, earliest request first.
  pub readonly reservations: Map<Text, Reservation>,  // By student.
  holders: Map<Text, Text>,  // The student that each reserved barcode is promised to.
}
  claim every _, editions in @courses { editions.all_distinct(edition => edition) }
  claim every _, course in @requests { @courses.has(course) }

  // An uncollected reservation outlasts its copy's withdrawal, until an allocation moves it.
  claim every student, reservation in @reservations {
    @requests.has(student) and (@copies.has(reservation.barcode) or reservation.status is :reserved)
  }

  // No copy is promised to two students, since a barcode has only one holder.
  claim every student, reservation in @reservations { @holders.get(reservation.barcode) == student }
  claim every barcode, student in @holders { @is_promised(barcode, student) }

pub type BadRecord =
  | duplicate_copy(barcode: Text)
  | unknown_course(course: Text)
  | second_request(student: Text)
  | no_request(student: Text)
  | unknown_copy(barcode: Text)
  | second_reservation(student: Text)
  | already_promised(barcode: Text, holder: Text)
  | unacceptable_copy(barcode: Text, student: Text)

BadRecord is Shown {
  fn text(self) -> Text {
    match self {
      :duplicate_copy(barcode) => "copy {barcode} is listed twice"
      :unknown_course(course) => "there's no course named {course}"
      :second_request(student) => "{student} already has a request"
      :no_request(student) => "{student} has a reservation but no request"
      :unknown_copy(barcode) => "there's no copy with the barcode {barcode}"
      :second_reservation(student) => "{student} already has a reservation"
      :already_promised(barcode, holder) => "copy {barcode} is already promised to {holder}"
      :unacceptable_copy(barcode, student) => "{student}'s course doesn't accept copy {barcode}"
    }
  }
}

pub fn Desk.new() -> Desk {
  claim result.copies.is_empty(), result.courses.is_empty()
  claim result.requests.is_empty(), result.reservations.is_empty()

  Desk { copies: Map(), courses: Map(), requests: Map(), reservations: Map(), holders: Map() }
}

pub fn Desk.add_copy(edit self, barcode: Str, edition: Str) fails BadRecord {
  claim fails == (old @copies).has(barcode)
  claim if fails { identical(self, old self) }
  claim if succeeds { adds_entry(old @copies, @copies, barcode, edition) }
  claim identical(self, Desk { ..old self, copies: @copies })

  if @copies.has(barcode) { fail :duplicate_copy(barcode) }
  @copies[barcode] = edition
}

// Lets a course's students use an edition, and adds the course if it's new. The desk needn't own
// any copies of the edition.
pub fn Desk.accept_edition(edit self, course: Str, edition: Str) {
  spec accepted = (old @courses).get(course) else []

  claim @courses.get(course) == if accepted.has(edition) { accepted } else { accepted + [edition] }
  claim every other: Text {
    other == course or @courses.get(other) == (old @courses).get(other)
  }

  claim (old @courses).keys().is_prefix_of(@courses.keys())
  claim identical(self, Desk { ..old self, courses: @courses })

  @courses.get_or_insert(course, []).push_unique(edition)
}

// Puts a student at the back of the line. Their course has to be added first.
pub fn Desk.add_request(edit self, student: Str, course: Str) fails BadRecord {
  claim fails == ((old @requests).has(student) or not @courses.has(course))
  claim if fails { identical(self, old self) }
  claim if succeeds { adds_entry(old @requests, @requests, student, course) }
  claim identical(self, Desk { ..old self, requests: @requests })

  if @requests.has(student) { fail :second_request(student) }
  if not @courses.has(course) { fail :unknown_course(course) }
  @requests[student] = course
}

// Records a copy that's already promised. The copy and the student's request have to be added
// first.
pub fn Desk.add_reservation(edit self, student: Str, barcode: Str, status: Status) fails BadRecord {
  spec is_known = (old @requests).has(student) and (old @copies).has(barcode)
  spec clashes = any other, held in old @reservations {
    other == student or held.barcode == barcode
  }

  claim succeeds == (is_known and not clashes)
  claim if fails { identical(self, old self) }
  claim if succeeds {
    adds_entry(old @reservations, @reservations, student, Reservation { barcode, status })
  }

  claim identical(self, Desk { ..old self, reservations: @reservations, holders: @holders })

  if not @requests.has(student) { fail :no_request(student) }
  if not @copies.has(barcode) { fail :unknown_copy(barcode) }
  if @reservations.has(student) { fail :second_reservation(student) }
  if @holders.get(barcode) is some(holder) { fail :already_promised(barcode, holder) }
  @reservations[student] = Reservation { barcode, status }
  @holders[barcode] = student
}

internal fn Desk.set_status(edit self, student: Str, status: Status) {
  proved require @reservations.get(student) is some(held) and @copies.has(held.barcode)

  @reservations[student].status = status
}

// Ends a student's request and any reservation. This takes constant time because it disturbs the
// order of the requests, which `reorder_requests` has to restore.
internal fn Desk.swap_remove_student(edit self, student: Str) {
  @requests.swap_remove(student)
  if @reservations.swap_remove(student) is some(held) { @holders.swap_remove(held.barcode) }
}

internal fn Desk.reorder_requests(edit self, students: [Text]) {
  proved require students.all_distinct(student => student)
  proved require every student: Text { students.has(student) == @requests.has(student) }
  claim @requests.keys() == students
  claim every student: Text { @requests.get(student) == (old @requests).get(student) }
  claim identical(self, Desk { ..old self, requests: @requests })

  @requests = Map.of(students, student => (student, @requests[student]))
}

// Takes copies out of the stock. Any reservations for them stay, for an allocation to move.
internal fn Desk.remove_copies(edit self, barcodes: Set<Text>) {
  proved require every _, held in @reservations {
    held.status is :reserved or not barcodes.has(held.barcode)
  }

  if barcodes.is_empty() { return }
  @copies.retain((barcode, _) => not barcodes.has(barcode))
}

internal fn Desk.without_reservations(self) -> Desk {
  Desk { ..self, reservations: Map(), holders: Map() }
}

// Returns the records as they'd be if these students, and the copies that they hold, weren't on
// file.
internal fn Desk.without(self, students: [Text]) -> Desk {
  claim identical(result.courses, @courses)
  claim drops_entries(@requests, result.requests, student => students.has(student))
  claim drops_entries(@reservations, result.reservations, student => students.has(student))
  claim drops_entries(
    @copies,
    result.copies,
    barcode => students.any(student => @is_promised(barcode, student)),
  )
  claim if students.is_empty() { identical(result, self) }
  claim never panics

  if students.is_empty() { return self }
  gone = Set.of(students)
  Desk {
    copies: @copies.filter(
      (barcode, _) => not (@holders.get(barcode) is some(holder) and gone.has(holder))
    ),
    courses: @courses,
    requests: @requests.filter((student, _) => not gone.has(student)),
    reservations: @reservations.filter((student, _) => not gone.has(student)),
    holders: @holders.filter((_, holder) => not gone.has(holder)),
  }
}

// Returns whether the student's course accepts this copy's edition.
pub fn Desk.can_use(self, student: Str, barcode: Str) -> Bool {
  course = @requests.get(student) else return false
  edition = @copies.get(barcode) else return false
  @courses[course].has(edition)
}

pub fn Desk.has_collected(self, student: Str) -> Bool {
  @reservations.get(student) is some(reservation) and reservation.status is :collected
}

// Returns the student who has reserved or collected this copy.
internal fn Desk.holder(self, barcode: Str) -> Text? {
  claim every student: Text { (result == student) == @is_promised(barcode, student) }

  @holders.get(barcode)
}

internal spec fn Desk.is_promised(self, barcode: Str, student: Str) -> Bool {
  @reservations.get(student) is some(reservation) and reservation.barcode == barcode
}

// The new entry is stored as given and comes last, and the earlier ones stay as they were.
spec fn adds_entry<V: Copy>(
  before: Map<Text, V>,
  after: Map<Text, V>,
  key: Str,
  value: read V,
) -> Bool {
  identical(after.entry_list(), before.entry_list() + [MapEntry { key, value }])
}

// Just the entries with these keys are gone, and the others stay as they were, in their order.
internal spec fn drops_entries<V: Copy>(
  before: Map<Text, V>,
  after: Map<Text, V>,
  is_dropped: fn(Text) -> Bool,
) -> Bool {
  identical(after.entry_list(), before.entry_list().filter(entry => not is_dropped(entry.key)))
}
