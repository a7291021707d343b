// Ann has reserved c1, and Bo has asked for a book.
fn small_desk() -> Desk {
  var desk = Desk.new()
  desk.add_copy("c1", "8e")
  desk.add_copy("c2", "9e")
  desk.accept_edition("math", "8e")
  desk.add_request("ann", "math")
  desk.add_request("bo", "math")
  desk.add_reservation("ann", "c1", :reserved)
  desk
}

test "records are kept in the order that they were added" {
  desk = small_desk()
  expect desk.copies.into_list() == [("c1", "8e"), ("c2", "9e")]
  expect desk.requests.into_list() == [("ann", "math"), ("bo", "math")]
  expect desk.reservations.into_list()
    == [("ann", Reservation { barcode: "c1", status: :reserved })]
}

test "accepting an edition twice is the same as accepting it once" {
  var desk = small_desk()
  desk.accept_edition("math", "9e")
  desk.accept_edition("math", "8e")
  expect desk.courses["math"] == ["8e", "9e"]
}

test "a record that contradicts the others is refused, and changes nothing" {
  var desk = small_desk()
  expect desk.add_copy("c1", "9e") fails :duplicate_copy("c1")
  expect desk.add_request("ann", "math") fails :second_request("ann")
  expect desk.add_request("cy", "art") fails :unknown_course("art")
  expect desk.add_reservation("cy", "c2", :reserved) fails :no_request("cy")
  expect desk.add_reservation("bo", "c3", :reserved) fails :unknown_copy("c3")
  expect desk.add_reservation("ann", "c2", :collected) fails :second_reservation("ann")
  expect desk.add_reservation("bo", "c1", :collected) fails :already_promised("c1", "ann")
  expect desk == small_desk()
}
