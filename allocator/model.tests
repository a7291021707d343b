// Compares `allocate` with two slow models, which work on numbers and share no code with it.
import graph
import random
import ./allocator { Desk }

// Copies, editions, courses and students are all numbered from 0.
data World {
  edition_of: List<Int>,
  accepted: List<List<Int>>,
  students: List<Student>,
  withdrawn: List<Int> = [],
}

data Student { course: Int, reserved: Int?, has_collected: Bool }

// What's the same in all the best arrangements. It leaves out those who are stranded.
data Outcome { is_served: List<Bool>, moves: Int }

// The scale is the most students or copies that there may be, and `kinds` the most editions or
// courses. Moves are only needed on a crowded desk, so the numbers lean high, and flexible students
// tend to be the holders.
fn random_world(edit rng: random.Rng, scale: Int, kinds: Int) -> World {
  editions = rng.between(kinds / 3, kinds)
  edition_of = List.filled_by(rng.between(scale / 2, scale), _ => rng.below(editions))
  accepted = List.filled_by(rng.between(kinds / 3, kinds), _ => {
    List.filled_by(rng.between(1, 4), _ => rng.below(editions))
  })

  var world = World { edition_of, accepted, students: [] }
  allows_misfits = rng.below(4) == 0
  for _ in 0..rng.between(scale / 2, scale) {
    course = rng.below(accepted.size)
    is_careless = allows_misfits and rng.below(scale) < 2
    choices = List.filled_by(edition_of.size, at => at).filter(at => {
      world.students.all(other => other.reserved != at)
        and (is_careless or accepted[course].has(edition_of[at]))
    })

    reserved: Int? = if rng.below(5) < accepted[course].size { rng.choice(choices) } else { none }
    has_collected = reserved is not none and rng.below(6) == 0
    world.students.push(Student { course, reserved, has_collected })
  }

  world
}

// A drawn desk after about half of its courses have changed their lists.
fn changed_world(edit rng: random.Rng, scale: Int, kinds: Int) -> World {
  var world = random_world(edit rng, scale, kinds)
  for edit editions in world.accepted {
    if rng.chance(0.5) {
      editions = List.filled_by(
        rng.between(1, 2),
        _ => rng.choice(world.edition_of) else panic("there are copies"),
      )
    }
  }

  world
}

// A drawn desk, changed or not, after a few of its uncollected copies have been withdrawn.
fn damaged_world(edit rng: random.Rng, scale: Int, kinds: Int) -> World {
  var world = if rng.chance(0.5) {
    random_world(edit rng, scale, kinds)
  } else {
    changed_world(edit rng, scale, kinds)
  }

  for _ in 0..rng.between(1, scale / 3) {
    at = rng.below(world.edition_of.size)
    if not world.students.any(student => student.has_collected and student.reserved == at) {
      world.withdrawn.push_unique(at)
    }
  }

  world
}

fn World.may_have(self, student: Student, at: Int) -> Bool {
  @accepted[student.course].has(@edition_of[at])
    and not @withdrawn.has(at)
    and (not student.has_collected or student.reserved == at)
}

// The reservations are added in the order of their copies, which isn't that of the requests. The
// students in `left_out` aren't added, and nor are their copies.
fn World.desk(self, left_out: [Int] = []) -> Desk {
  var records = Desk.new()
  for at, edition in @edition_of {
    if left_out.all(student => @students[student].reserved != at) {
      records.add_copy("{at}", "{edition}")
    }
  }

  for course, editions in @accepted {
    for edition in editions { records.accept_edition("{course}", "{edition}") }
  }

  for at, student in @students {
    if not left_out.has(at) { records.add_request("{at}", "{student.course}") }
  }

  for barcode in 0..@edition_of.size {
    at = @students.find_where(student => student.reserved == barcode) else continue
    if left_out.has(at) { continue }
    records.add_reservation(
      "{at}",
      "{barcode}",
      if @students[at].has_collected { :collected } else { :reserved },
    )
  }

  records.remove_copies(Set.of(@withdrawn.map(at => "{at}")))
  records
}

// Leaves out the stranded students, and gives their copies an edition that no course accepts.
fn World.without_stranded(self) -> World {
  var world = copy self
  for _, at in reverse @stranded() {
    held = world.students.remove(at).reserved else panic("only a holder is stranded")
    world.edition_of[held] = -1
  }

  world
}

// Runs the real library.
fn World.allocate(self) -> Outcome {
  allocation = allocator.allocate(@desk())
  is_served = List
    .filled_by(@students.size, at => "{at}")
    .filter(name => not allocation.stranded.has(name))
    .map(name => not allocation.waiting.has(name))
  Outcome { is_served, moves: allocation.moves.size }
}

// More students is better, then earlier students, and then fewer moves.
fn Outcome.merit(self) -> (Int, List<Bool>, Int) {
  (@is_served.count(is_served => is_served), @is_served, -@moves)
}

// Tries every way to go on from the copies that the first students were given.
fn World.try_everything(self, given: List<Int?>) -> Outcome? {
  student = @students.get(given.size) else {
    var moves = 0
    for at, each_student in @students {
      if each_student.reserved is not none and given[at] != each_student.reserved { moves += 1 }
    }

    return Outcome { is_served: given.map(at => at is not none), moves }
  }

  var choices = List<Int?>()
  if student.reserved is none { choices.push(none) }
  for at in 0..@edition_of.size {
    if @may_have(student, at) and not given.has(at) { choices.push(at) }
  }

  outcomes = choices.filter_map(choice => @try_everything(given + [choice]))
  try outcomes.max_by(outcome => outcome.merit())
}

// Returns the fewest moves that serve just these students, or none if they can't all be served.
fn World.fewest_moves(self, students: [Student]) -> Int? {
  copies = @edition_of.size
  if students.size > copies { return none }
  forbidden = u32(students.size + 1)
  var costs = List<u32>()
  for student in students {
    for at in 0..copies {
      is_move = student.reserved is not none and student.reserved != at
      costs.push(if not @may_have(student, at) { forbidden } else if is_move { 1 } else { 0 })
    }
  }

  var total = 0
  for row, column in graph.min_cost_assignment(students.size, copies, costs) {
    total += costs[row * copies + (column else panic("there's a copy for each student"))]
  }

  if total < forbidden { total } else { none }
}

// Starts with the promised students, and admits each newcomer who can be served as well.
fn World.admit_in_turn(self) -> Outcome? {
  var admitted = @students.filter(student => student.reserved is not none), is_served = List<Bool>()
  for student in @students {
    fits = student.reserved is none and @fewest_moves(admitted + [student]) is not none
    if fits { admitted.push(student) }
    is_served.push(fits or student.reserved is not none)
  }

  Outcome { is_served, moves: try @fewest_moves(admitted) }
}

// Returns whether these students can all have acceptable copies, while every other holder has an
// acceptable copy or their own, collected copies stay put and withdrawn ones go unused.
fn World.can_replace(self, replaced: [Int]) -> Bool {
  var costs = List<u32>(), holders = 0
  for number, student in @students {
    if student.reserved is none { continue }
    holders += 1
    for at in 0..@edition_of.size {
      may_keep = student.reserved == at and not replaced.has(number) and not @withdrawn.has(at)
      costs.push(if may_keep or @may_have(student, at) { 0 } else { 1 })
    }
  }

  copies = @edition_of.size
  for row, column in graph.min_cost_assignment(holders, copies, costs) {
    if costs[row * copies + (column else panic("each holder has a copy"))] > 0 { return false }
  }

  true
}

// Takes the holders of unacceptable copies in request order, and replaces each copy that can be.
fn World.stranded(self) -> List<Int> {
  var replaced = List<Int>(), stranded = List<Int>()
  for at, student in @students {
    held = student.reserved else continue
    if @may_have(student, held) { continue }
    if not student.has_collected and @can_replace(replaced + [at]) {
      replaced.push(at)
    } else {
      stranded.push(at)
    }
  }

  stranded
}

// Runs the real library, and returns each student's copy.
fn World.copies_given(self) -> List<Int?> {
  allocation = allocator.allocate(@desk())
  List.filled_by(@students.size, at => (try allocation.assignments.get("{at}")).to_int())
}

// Returns whether each holder moved, in request order, for each course and edition. Those who have
// collected their copies are left out.
fn World.moves_by_group(self, given: List<Int?>) -> List<List<Bool>> {
  var groups = Map<(Int, Int), List<Bool>>()
  for at, student in @students {
    held = student.reserved else continue
    if student.has_collected { continue }
    groups.get_or_insert((student.course, @edition_of[held]), []).push(given[at] != held)
  }

  groups.values()
}

// Returns the copies of an edition that stay with no holder, as they're listed, and those that went
// to a new one, in request order.
fn World.free_and_handed_out(self, given: List<Int?>, edition: Int) -> (List<Int>, List<Int>) {
  var kept = List<Int>(), handed_out = List<Int>()
  for at, student in @students {
    barcode = given[at] else continue
    if @edition_of[barcode] != edition { continue }
    if student.reserved == barcode { kept.push(barcode) } else { handed_out.push(barcode) }
  }

  copies = List.filled_by(@edition_of.size, at => at)
  (copies.filter(at => @edition_of[at] == edition and not kept.has(at)), handed_out)
}

test "a small desk gets the best of all possible arrangements" (seed: u64) {
  var rng = random.new(seed)
  for _ in 0..30 {
    world = random_world(edit rng, 6, 6)
    expect world.allocate() == world.without_stranded().try_everything([])
  }
}

test "a larger desk serves the earliest requests with the fewest moves" (seed: u64) {
  var rng = random.new(seed)
  for _ in 0..10 {
    world = random_world(edit rng, 40, 40)
    expect world.allocate() == world.without_stranded().admit_in_turn()
  }
}

test "so does a desk with many students in each course" (seed: u64) {
  var rng = random.new(seed)
  for _ in 0..5 {
    world = random_world(edit rng, 40, 8)
    expect world.allocate() == world.without_stranded().admit_in_turn()
  }
}

test "a holder is stranded just if their copy can't be replaced in their turn" (seed: u64) {
  var rng = random.new(seed)
  for (scale, kinds) in [(8, 6), (30, 8), (30, 30)] {
    for _ in 0..10 {
      world = changed_world(edit rng, scale, kinds)
      expect allocator.allocate(world.desk()).stranded == world.stranded().map(at => "{at}")
    }
  }
}

test "after withdrawals, a desk gets the best arrangement, or fails if a promise can't be kept" (
  seed: u64,
) {
  var rng = random.new(seed)
  for (scale, kinds) in [(8, 6), (30, 8), (30, 30)] {
    for _ in 0..5 {
      world = damaged_world(edit rng, scale, kinds)
      records = world.desk()
      today = allocator.allocate(records) catch e {
        expect not world.can_replace([])
        expect world.withdrawn.any(at => "{at}" == e.barcode)
        expect records.reservations[e.student].barcode == e.barcode
        continue
      }

      expect world.can_replace([])
      expect today.stranded == world.stranded().map(at => "{at}")
      expect world.allocate() == world.without_stranded().admit_in_turn()
      tomorrow = allocator.allocate(allocator.records_after(records, today))
      expect tomorrow == allocator.Allocation { ..today, moves: Map() }
    }
  }
}

test "the others get just what they would if the stranded and their copies weren't on file" (
  seed: u64,
) {
  var rng = random.new(seed)
  for _ in 0..10 {
    world = changed_world(edit rng, 30, 8)
    allocation = allocator.allocate(world.desk())
    others = allocator.allocate(world.desk(left_out: world.stranded()))
    expect others.stranded.is_empty()
    expect allocation.assignments.into_list() == others.assignments.into_list()
    expect allocation.moves.into_list() == others.moves.into_list()
    expect allocation.waiting == others.waiting
  }
}

test "of a course's holders of an edition, the latest requests move" (seed: u64) {
  var rng = random.new(seed)
  for _ in 0..20 {
    world = random_world(edit rng, 40, 8).without_stranded()
    given = world.copies_given()
    for has_moved in world.moves_by_group(given) { expect has_moved.is_sorted() }
  }
}

test "an edition's free copies go out in the order that they're listed" (seed: u64) {
  var rng = random.new(seed)
  for _ in 0..20 {
    world = random_world(edit rng, 40, 8).without_stranded()
    given = world.copies_given()
    for edition in 0..8 {
      (free, handed_out) = world.free_and_handed_out(given, edition)
      expect handed_out == free.first_items(handed_out.size)
    }
  }
}

test "the records after an allocation give everyone the same answer, with no moves" (seed: u64) {
  var rng = random.new(seed)
  for (scale, kinds) in [(8, 6), (30, 8), (30, 30)] {
    for _ in 0..5 {
      for world in [random_world(edit rng, scale, kinds), changed_world(edit rng, scale, kinds)] {
        today = allocator.allocate(world.desk())
        tomorrow = allocator.allocate(allocator.records_after(world.desk(), today))
        expect tomorrow == allocator.Allocation { ..today, moves: Map() }
      }
    }
  }
}

test "the random desks include stranded students, waiting students and several moves" {
  var rng = random.new(1)
  allocations = List.filled_by(300, _ => allocator.allocate(random_world(edit rng, 40, 40).desk()))
  expect allocations.count(found => not found.stranded.is_empty()) >= 10
  expect allocations.count(found => not found.waiting.is_empty()) >= 10
  expect allocations.count(found => found.moves.size >= 3) >= 10
}

test "the changed desks include ones with several students stranded and several moved" {
  var rng = random.new(1)
  allocations = List.filled_by(300, _ => allocator.allocate(changed_world(edit rng, 30, 8).desk()))
  expect allocations.count(found => found.stranded.size >= 2 and found.moves.size >= 2) >= 30
}

test "the damaged desks include failures, and replacements while others are stranded" {
  var rng = random.new(1), failures = 0, replacements = 0
  for _ in 0..300 {
    records = damaged_world(edit rng, 30, 8).desk()
    found = allocator.allocate(records) catch _ {
      failures += 1
      continue
    }

    if found.stranded.is_empty() { continue }
    replacements += found.moves.count((_, move) => not records.copies.has(move.from))
  }

  expect failures >= 10 and replacements >= 30
}

test "the random desks include a choice of holders to move, and of copies to hand out" {
  var rng = random.new(1), holder_choices = 0, copy_choices = 0
  for _ in 0..300 {
    world = random_world(edit rng, 40, 8).without_stranded()
    given = world.copies_given()
    holder_choices += world.moves_by_group(given)
      .count(moved => moved.has(true) and moved.has(false))
    (free, handed_out) = world.free_and_handed_out(given, 0)
    if 2 <= handed_out.size < free.size { copy_choices += 1 }
  }

  expect holder_choices >= 10 and copy_choices >= 10
}
