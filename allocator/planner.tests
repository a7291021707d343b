// One course takes either edition, and the other only the old one.
fn two_courses() -> Desk {
  var records = Desk.new()
  for barcode in ["old1", "old2"] { records.add_copy(barcode, "8e") }
  for barcode in ["new1", "new2"] { records.add_copy(barcode, "9e") }
  for edition in ["8e", "9e"] { records.accept_edition("flexible", edition) }
  records.accept_edition("strict", "8e")
  records
}

test "copies go out in the order that they were added, until they run out" {
  var records = two_courses()
  for student in ["ann", "bo", "cy"] { records.add_request(student, "strict") }
  proposal = propose(records)
  expect proposal.arrangement.into_list() == [("ann", "old1"), ("bo", "old2")]
  expect proposal.scarce.keys() == ["8e"]
}

test "of two holders who could move, the later request does, unless it's collected" {
  var records = two_courses()
  for student in ["ann", "bo"] { records.add_request(student, "flexible") }
  records.add_request("cy", "strict")
  status = each(desk.Status.all)
  records.add_reservation("bo", "old1", status)
  records.add_reservation("ann", "old2", :reserved)
  expect propose(records).arrangement.values() == match status {
    :reserved => ["old2", "new1", "old1"]
    :collected => ["new1", "old1", "old2"]
  }
}

test "an unacceptable reservation is replaced before any newcomer is served" {
  var records = two_courses()
  for student in ["ann", "bo", "cy"] { records.add_request(student, "strict") }
  records.add_reservation("cy", "new1", :reserved)
  expect propose(records).arrangement.into_list() == [("ann", "old1"), ("cy", "old2")]
}
