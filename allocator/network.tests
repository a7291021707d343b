// Builds a network from each edition's spare copies, and each course's (edition, reserved) pairs.
// Returns it with its courses and its editions.
fn build(
  spare: List<Size>,
  accepted: List<List<(Size, Size)>>,
) -> (Network, List<NodeId>, List<NodeId>) {
  var network = Network.new()
  editions = spare.map(copies => network.add_edition(copies))
  courses = accepted.map(_ => network.add_course())
  for at, links in accepted {
    for (edition, reserved) in links { network.accept(courses[at], editions[edition], reserved) }
  }

  (network, courses, editions)
}

// Returns how many of a course's students have each edition, in the order of its `accept` calls.
fn Network.shares(self, course: NodeId) -> List<Size> {
  @nodes[course].links.map(link => @links[link].students)
}

test "a spare copy is taken before a reservation is moved" {
  var (network, courses, _) = build([0, 1, 1], [[(0, 1), (1, 0)], [(0, 0), (2, 0)]])
  expect network.place(courses[1])
  expect courses.map(course => network.shares(course)) == [[1, 0], [0, 1]]
}

test "a chain of moves frees the only edition that fits" {
  var (network, courses, _) = build([0, 0, 1], [[(0, 0)], [(0, 1), (1, 0)], [(1, 1), (2, 0)]])
  expect network.place(courses[0])
  expect courses.map(course => network.shares(course)) == [[1], [0, 1], [0, 1]]
}

test "a failure changes no share, and marks just the editions that it could reach" {
  var (network, courses, editions) =
    build([0, 0, 1], [[(0, 0)], [(0, 1), (1, 1)], [(1, 0), (2, 0)]])
  expect not network.place(courses[0])
  expect courses.map(course => network.shares(course)) == [[0], [1, 1], [0, 0]]
  expect editions.map(edition => network.is_exhausted(edition)) == [true, true, false]
  expect network.place(courses[2])
}

test "a move is undone if that costs less than adding another" {
  // Course 0's newcomer can displace the holder of edition 0 or of edition 1, and picks the first.
  var (network, courses, _) = build(
    [0, 0, 1, 1, 0, 1],
    [[(0, 0), (1, 0)], [(0, 1), (2, 0)], [(1, 1), (3, 0)], [(4, 0), (2, 0)], [(4, 1), (5, 0)]],
  )
  expect network.place(courses[0])
  expect network.shares(courses[1]) == [0, 1]

  // Course 3's shortest chain would move the holder of edition 4 as well. A longer one sends the
  // first holder back and moves the second instead, which is still just one move in all.
  expect network.place(courses[3])
  expect courses.map(course => network.shares(course)) == [[0, 1], [1, 0], [0, 1], [0, 1], [1, 0]]
}
