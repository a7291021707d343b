// Each course takes its own edition, and all but the first take the one before it too. There's one
// copy of each edition. Ann and Bo have reserved the older of their two, and Cy needs the oldest.
fn chain_desk(bo_status: Status) -> Desk {
  var records = Desk.new()
  for (barcode, edition) in [("c7", "7e"), ("c8", "8e"), ("c9", "9e")] {
    records.add_copy(barcode, edition)
  }

  records.accept_edition("first", "7e")
  for edition in ["7e", "8e"] { records.accept_edition("second", edition) }
  for edition in ["8e", "9e"] { records.accept_edition("third", edition) }
  records.add_request("ann", "second")
  records.add_request("bo", "third")
  records.add_request("cy", "first")
  records.add_reservation("ann", "c7", :reserved)
  records.add_reservation("bo", "c8", bo_status)
  records
}

test "an empty desk has nothing to report" {
  expect allocate(Desk.new())
    == Allocation { assignments: Map(), moves: Map(), waiting: [], stranded: [] }
}

test "a chain of moves serves a newcomer" {
  allocation = allocate(chain_desk(:reserved))
  expect allocation.assignments.into_list() == [("ann", "c8"), ("bo", "c9"), ("cy", "c7")]
  expect allocation.moves.into_list()
    == [("ann", Move { from: "c7", to: "c8" }), ("bo", Move { from: "c8", to: "c9" })]
  expect allocation.waiting.is_empty()
}

test "a collected copy blocks the chain, and then nothing moves" {
  allocation = allocate(chain_desk(:collected))
  expect allocation.assignments.into_list() == [("ann", "c7"), ("bo", "c8")]
  expect allocation.moves.is_empty()
  expect allocation.waiting == ["cy"]
}

test "the earlier request is served, even if a later one would need no moves" {
  var records = chain_desk(:reserved)
  records.add_request("di", "third")
  expect allocate(records).waiting == ["di"]
}

test "an unacceptable reservation moves, by a chain if it has to" {
  var records = chain_desk(:reserved)
  records.add_reservation("cy", "c9", :reserved)
  allocation = allocate(records)
  expect allocation.assignments.into_list() == [("ann", "c8"), ("bo", "c9"), ("cy", "c7")]
  expect allocation.moves.keys() == ["ann", "bo", "cy"]
}

test "a student whose copy can't be replaced is stranded, and the others keep theirs" {
  (bo_status, status) =
    each((Status.collected, Status.reserved), (Status.reserved, Status.collected))
  var records = chain_desk(bo_status)
  records.add_reservation("cy", "c9", status)
  assignments = Map<Text, Text>.of_pairs([("ann", "c7"), ("bo", "c8")])
  expect allocate(records)
    == Allocation { assignments, moves: Map(), waiting: [], stranded: ["cy"] }
}

// Bo and then Ann hold copies that their course doesn't accept, and only one copy is acceptable.
fn misfit_desk(bo_status: Status) -> Desk {
  var records = Desk.new()
  for (barcode, edition) in [("good", "8e"), ("old1", "7e"), ("old2", "7e")] {
    records.add_copy(barcode, edition)
  }

  records.accept_edition("math", "8e")
  for student in ["bo", "ann"] { records.add_request(student, "math") }
  records.add_reservation("ann", "old1", :reserved)
  records.add_reservation("bo", "old2", bo_status)
  records
}

test "a student who can be given another copy isn't stranded along with one who can't" {
  allocation = allocate(misfit_desk(:collected))
  expect allocation.stranded == ["bo"]
  expect allocation.assignments.into_list() == [("ann", "good")]
}

test "if two promises need one copy, the later request is stranded" {
  allocation = allocate(misfit_desk(:reserved))
  expect allocation.stranded == ["ann"]
  expect allocation.assignments.into_list() == [("bo", "good")]
}

fn describe_reservations(records: Desk) -> List<Text> {
  records.reservations.map((student, held) => "{student} {held.barcode} {held.status.name}")
}

test "after an allocation, moved and new copies are reserved, and those waiting keep their place" {
  var records = chain_desk(:reserved)
  records.add_request("di", "third")
  after = records_after(records, allocate(records))
  expect describe_reservations(after) == ["ann c8 reserved", "bo c9 reserved", "cy c7 reserved"]
  expect after.requests.keys() == ["ann", "bo", "cy", "di"]
}

test "a stranded student's reservation stays as it was, in request order" {
  (status, expected) = each(
    (Status.collected, "bo old2 collected, ann good reserved"),
    (Status.reserved, "bo good reserved, ann old1 reserved"),
  )
  records = misfit_desk(status)
  expect describe_reservations(records_after(records, allocate(records))).join(", ") == expected
}

test "an allocation that's out of date can't give away a copy that's been collected since" {
  outdated = allocate(chain_desk(:reserved))
  expect records_after(chain_desk(:collected), outdated) fails :already_promised("c8", "ann")
}

test "a withdrawn copy is replaced by a chain of moves, ahead of a newcomer" {
  var records = chain_desk(:reserved)
  records.add_request("di", "third")
  records.remove_copies(Set.of(["c7"]))
  allocation = allocate(records)
  expect allocation.moves.into_list()
    == [("ann", Move { from: "c7", to: "c8" }), ("bo", Move { from: "c8", to: "c9" })]
  expect allocation.waiting == ["cy", "di"]
}

test "a withdrawn copy is replaced ahead of an earlier student's unacceptable one" {
  var records = misfit_desk(:reserved)
  records.remove_copies(Set.of(["old1"]))
  allocation = allocate(records)
  expect allocation.assignments.into_list() == [("ann", "good")]
  expect allocation.stranded == ["bo"]
}

test "there's no allocation if a withdrawn copy can't be replaced" {
  var records = chain_desk(:collected)
  records.remove_copies(Set.of(["c7"]))
  expect allocate(records) fails NoReplacement { student: "ann", barcode: "c7" }
}

test "if two withdrawn copies need one replacement, the later request is named" {
  var records = misfit_desk(:reserved)
  records.remove_copies(Set.of(["old1", "old2"]))
  expect allocate(records) fails NoReplacement { student: "ann", barcode: "old1" }
}

test "a stranded student's copy doesn't replace a withdrawn one" {
  var records = chain_desk(:reserved)
  records.add_reservation("cy", "c9", :reserved)
  records.remove_copies(Set.of(["c8"]))
  expect allocate(records) fails NoReplacement { student: "bo", barcode: "c8" }
}

test "an allocation that's out of date can't give out a copy that's been withdrawn since" {
  var records = chain_desk(:reserved)
  outdated = allocate(records)
  records.remove_copies(Set.of(["c9"]))
  expect records_after(records, outdated) fails :unknown_copy("c9")
}

// Bo asks for this course, and the desk has only a calculus copy.
fn calculus_desk(course: Str) -> Desk {
  var records = Desk.new()
  records.add_copy("C1", "calc-8e")
  records.accept_edition("math", "calc-8e")
  records.accept_edition("biology", "bio-3e")
  records.add_request("bo", course)
  records
}

test "an allocation that's out of date can't give out a copy for a course that's been left since" {
  outdated = allocate(calculus_desk("math"))
  var today = Counter.new(calculus_desk("math"))
  today.cancel("bo")
  today.request("bo", "biology")
  outcome = (describe_reservations(records_after(today.desk(), outdated)).join(", ")) catch e {
    "{e}"
  }

  expect outcome == "bo's course doesn't accept copy C1"
}

test "an unacceptable assignment is refused even if that copy is already reserved for its student" {
  outdated = allocate(calculus_desk("math"))
  var records = calculus_desk("biology")
  records.add_reservation("bo", "C1", :reserved)
  expect records_after(records, outdated) fails :unacceptable_copy("C1", "bo")
  expect describe_reservations(records_after(records, allocate(records))) == ["bo C1 reserved"]
}

test "an unacceptable assignment that wouldn't be recorded isn't refused" {
  outdated = allocate(calculus_desk("math"))
  var records = calculus_desk("biology")
  records.add_reservation("bo", "C1", :collected)
  expect describe_reservations(records_after(records, outdated)) == ["bo C1 collected"]
  records.swap_remove_student("bo")
  expect records_after(records, outdated).reservations.is_empty()
}
