// Ann can use either edition and holds the old one, which is all that Bo and Cy can use.
fn contested_desk(status: desk.Status) -> Desk {
  var records = Desk.new()
  records.add_copy("old1", "8e")
  records.add_copy("new1", "9e")
  for edition in ["8e", "9e"] { records.accept_edition("flexible", edition) }
  records.accept_edition("strict", "8e")
  records.add_request("ann", "flexible")
  for student in ["bo", "cy"] { records.add_request(student, "strict") }
  records.add_reservation("ann", "old1", status)
  records
}

// Returns whether any evidence at all gets the arrangement past the audit.
fn can_pass(status: desk.Status, pairs: List<(Text, Text)>) -> Bool {
  records = contested_desk(status)
  choices: List<List<Text>> = [[], ["8e"], ["9e"], ["8e", "9e"]]
  choices.any(scarce => is_best(records, Map.of_pairs(pairs), Set.of(scarce)))
}

test "a best arrangement passes" {
  expect can_pass(:reserved, [("ann", "new1"), ("bo", "old1")])
  expect can_pass(:reserved, [("ann", "new1"), ("cy", "old1")])
  expect can_pass(:collected, [("ann", "old1")])
}

test "a broken promise is caught" { expect not can_pass(:reserved, [("bo", "old1")]) }

test "a collected copy that moved is caught" {
  expect not can_pass(:collected, [("ann", "new1"), ("bo", "old1")])
}

test "a shared copy is caught" {
  expect not can_pass(:reserved, [("ann", "new1"), ("bo", "old1"), ("cy", "old1")])
}

test "a wrong edition, an unknown copy and an unknown student are caught" {
  expect not can_pass(:collected, [("ann", "old1"), ("bo", "new1")])
  expect not can_pass(:collected, [("ann", "old1"), ("bo", "old2")])
  expect not can_pass(:collected, [("ann", "old1"), ("di", "new1")])
}

test "a student who waits needlessly is caught" {
  expect not can_pass(:reserved, [("ann", "new1")])
  expect not can_pass(:reserved, [("ann", "old1")])
}
