import random

// Ann has reserved c1, which her course doesn't accept. Bo has collected c2, and Cy and Di wait.
fn small_counter() -> Counter {
  var records = Desk.new()
  for (barcode, edition) in [("c1", "7e"), ("c2", "8e"), ("c3", "8e")] {
    records.add_copy(barcode, edition)
  }

  records.accept_edition("math", "8e")
  for student in ["ann", "bo", "cy", "di"] { records.add_request(student, "math") }
  records.add_reservation("bo", "c2", :collected)
  records.add_reservation("ann", "c1", :reserved)
  Counter.new(records)
}

// Each student in the line, with any reservation.
fn Counter.line(self) -> List<Text> {
  records = @desk()
  records.requests.map((student, _) => {
    held = records.reservations.get(student) else return "{student}"
    "{student} {held.barcode} {held.status.name}"
  })
}

test "a request joins the back of the line" {
  var counter = small_counter()
  counter.request("al", "math")
  expect counter.line() == ["ann c1 reserved", "bo c2 collected", "cy", "di", "al"]
}

test "a reserved copy can be collected, even an unacceptable one" {
  var counter = small_counter()
  counter.collect("ann", "c1")
  expect counter.line() == ["ann c1 collected", "bo c2 collected", "cy", "di"]
}

test "a return frees the copy, and its student may ask again" {
  var counter = small_counter()
  counter.return_copy("c2", each(none, some("bo")))
  expect counter.line() == ["ann c1 reserved", "cy", "di"]
  counter.request("bo", "math")
  expect counter.line() == ["ann c1 reserved", "cy", "di", "bo"]
  var records = counter.desk()
  records.add_reservation("cy", "c2", :reserved)
}

test "after an exchange, the student has the same place and the copy is reserved" {
  var counter = small_counter()
  counter.exchange("c2", each(none, some("bo")))
  expect counter.line() == ["ann c1 reserved", "bo c2 reserved", "cy", "di"]
}

test "a cancellation ends the request and any reservation, and the others keep their order" {
  var counter = small_counter()
  counter.cancel("ann")
  expect counter.line() == ["bo c2 collected", "cy", "di"]
  counter.cancel("cy")
  expect counter.line() == ["bo c2 collected", "di"]
}

test "a withdrawal changes only the stock, and the other copies keep their order" {
  var counter = small_counter()
  (barcode, left) = each(("c1", "c2 c3"), ("c3", "c1 c2"))
  counter.withdraw(barcode)
  expect counter.desk().copies.keys().join(" ") == left
  expect counter.desk().courses == small_counter().desk().courses
  expect counter.line() == small_counter().line()
}

test "a withdrawn copy can't be collected or withdrawn again, even at another counter" {
  var counter = small_counter()
  counter.withdraw("c1")
  if each(false, true) { counter = Counter.new(counter.desk()) }
  before = counter
  expect counter.collect("ann", "c1") fails :withdrawn("c1")
  expect counter.withdraw("c1") fails :withdrawn("c1")
  expect counter == before
}

test "a refused event says why, and changes nothing" {
  var counter = small_counter()
  expect counter.request("cy", "math") fails :second_request("cy")
  expect counter.request("al", "art") fails :unknown_course("art")
  expect counter.collect("ann", "c3") fails :not_reserved("c3", "ann")
  expect counter.collect("cy", "c1") fails :not_reserved("c1", "cy")
  expect counter.collect("bo", "c2") fails :already_collected("c2", "bo")
  for barcode in ["c1", "c3", "c9"] {
    expect counter.return_copy(barcode) fails :not_collected(barcode)
    expect counter.exchange(barcode) fails :not_collected(barcode)
  }

  expect counter.return_copy("c2", "ann") fails :not_the_holder("c2", "ann")
  expect counter.exchange("c2", "ann") fails :not_the_holder("c2", "ann")
  expect counter.cancel("al") fails :no_request("al")
  expect counter.cancel("bo") fails :already_collected("c2", "bo")
  expect counter.withdraw("c9") fails :unknown_copy("c9")
  expect counter.withdraw("") fails :unknown_copy("")
  expect counter.withdraw("c2") fails :already_collected("c2", "bo")
  expect counter == small_counter()
}

type Kind = request | collect | return_copy | exchange | cancel | withdraw

// A slow model keeps the line as a list of these.
data Place { student: Text, barcode: Text? = none, is_collected: Bool = false }

// Returns whether the model accepts the event. A blank student is one that isn't named.
fn apply_to_model(
  edit line: List<Place>,
  edit stock: List<Text>,
  kind: Kind,
  student: Str,
  barcode: Str,
) -> Bool {
  if kind is not :request | :cancel and not stock.has(barcode) { return false }
  if kind is :withdraw {
    if line.any(place => place.barcode == barcode and place.is_collected) { return false }
    stock.retain(other => other != barcode)
    return true
  }

  if kind is :request {
    if line.any(place => place.student == student) { return false }
    line.push(Place { student })
    return true
  }

  at = line.find_where(place => {
    if kind is :cancel { place.student == student } else { place.barcode == barcode }
  }) else return false

  brings_back = kind is :return_copy | :exchange
  if line[at].is_collected != brings_back { return false }
  if line[at].student != student and not (brings_back and student == "") { return false }
  if kind is :collect | :exchange {
    line[at].is_collected = kind is :collect
  } else {
    _ = line.remove(at)
  }

  true
}

fn Counter.accepts(edit self, kind: Kind, student: Str, barcode: Str) -> Bool {
  named: Str? = if student == "" { none } else { student }
  {
    match kind {
      :request => @request(student, "math")
      :collect => @collect(student, barcode)
      :return_copy => @return_copy(barcode, named)
      :exchange => @exchange(barcode, named)
      :cancel => @cancel(student)
      :withdraw => @withdraw(barcode)
    }
  } catch _ {
    return false
  }

  true
}

test "any run of events leaves the same line and stock as a slow model" (seed: u64) {
  var rng = random.new(seed), records = Desk.new(), line = List<Place>()
  records.accept_edition("math", "8e")
  for at in 0..8 {
    (student, barcode, is_collected) = ("s{at}", "c{at}", rng.chance(0.5))
    records.add_copy(barcode, "8e")
    records.add_request(student, "math")
    records.add_reservation(student, barcode, if is_collected { :collected } else { :reserved })
    line.push(Place { student, barcode, is_collected })
  }

  var stock = records.copies.keys(), counter = Counter.new(records)
  for _ in 0..60 {
    (kind, at) = (Kind.all[rng.below(Kind.all.size)], rng.below(10))
    student: Text = if rng.chance(0.2) { "" } else { "s{at}" }
    barcode = "c{if rng.chance(0.2) { rng.below(10) } else { at }}"
    expect counter.accepts(kind, student, barcode)
      == apply_to_model(edit line, edit stock, kind, student, barcode)
    after = counter.desk()
    expect after.copies.keys() == stock
    expect after.requests.keys() == line.map(place => place.student)
    expect after.reservations.size == line.count(place => place.barcode is not none)
    for place in line {
      expect after.reservations.get(place.student)?.barcode == place.barcode
      expect after.has_collected(place.student) == place.is_collected
    }
  }
}
