// Decides how many students of each course get each edition, by a minimum-cost flow.
//
// Students of one course are interchangeable here, as are copies of one edition, so the graph has
// a node for each course and each edition, however many students there are. Each student is placed
// by the cheapest chain that ends at a spare copy, where moving a reservation costs 1. That keeps
// the total number of moves as low as it can be for the students placed so far.

pub type NodeId = index of Network.nodes
type LinkId = index of Network.links

pub type Network { nodes: List<Node>, links: List<Link> }

// A course or an edition.
type Node {
  links: List<LinkId> = [],
  spare_copies: Size = 0,

  // A lower bound on the cost of reaching a spare copy. Undoing a move costs -1, which Dijkstra's
  // search can't handle, but no step is negative once the difference in price is added to it.
  price: Int = 0,

  // No chain leads from here to a spare copy. None ever will, since placing a student frees
  // nothing.
  is_exhausted: Bool = false,
}

// A course accepts an edition. `students` of its students have that edition now, and `reserved`
// had it at the start.
type Link { course: NodeId, edition: NodeId, reserved: Size, students: Size }

// How a search got to a node. `order` counts the steps that were queued before this one.
type Step { node: NodeId, via: LinkId?, cost: Int, is_goal: Bool, order: Size }

pub fn Network.new() -> Network { Network { nodes: [], links: [] } }

pub fn Network.add_course(edit self) -> NodeId { @add_node(Node {}) }

// `spare_copies` leaves out those that `accept` counts as reserved.
pub fn Network.add_edition(edit self, spare_copies: Size) -> NodeId {
  @add_node(Node { spare_copies })
}

// Lets a course use an edition, of which its students have `reserved` copies that may move. Build
// the whole network before placing anyone.
pub fn Network.accept(edit self, course: NodeId, edition: NodeId, reserved: Size) {
  @links.push(Link { course, edition, reserved, students: reserved })
  link = LinkId.at(@links, @links.size - 1)
  @nodes[course].links.push(link)
  @nodes[edition].links.push(link)
}

// Finds a copy for one more student of this course. Returns false if no reshuffle can.
pub fn Network.place(edit self, course: NodeId) -> Bool {
  if @nodes[course].is_exhausted { return false }

  (reached, found) = @search(course)
  goal = found else {
    for node, _ in reached { @nodes[node].is_exhausted = true }
    return false
  }

  for node, step in reached { @nodes[node].price += goal.cost - step.cost }
  @follow_chain(reached, goal)
  true
}

// Returns how many of a course's students have each edition, in the order of its `accept` calls.
pub fn Network.shares(self, course: NodeId) -> List<Size> {
  @nodes[course].links.map(link => @links[link].students)
}

// Returns whether a failed `place` found that no reshuffle can free a copy of this edition.
pub fn Network.is_exhausted(self, edition: NodeId) -> Bool { @nodes[edition].is_exhausted }

fn Network.add_node(edit self, take node: Node) -> NodeId {
  @nodes.push(node)
  NodeId.at(@nodes, @nodes.size - 1)
}

// Dijkstra's search for the nearest edition with a spare copy. Returns the best step to each node
// that it passed through, and the step to that edition if there is one.
fn Network.search(self, start: NodeId) -> (Map<NodeId, Step>, Step?) {
  var reached = Map<NodeId, Step>(), queue = Heap<Step>(), order = 0
  queue.push(Step { node: start, via: none, cost: 0, is_goal: false, order }, comes_first)
  while queue.pop(comes_first) is some(step) {
    if step.is_goal { return (reached, step) }
    if reached.has(step.node) { continue }
    reached[step.node] = step

    for via in @nodes[step.node].links {
      moves = @links[via].moves_to_leave(step.node) else continue
      node = @links[via].other_end(step.node)
      if @nodes[node].is_exhausted or reached.has(node) { continue }
      cost = step.cost + moves + @nodes[node].price - @nodes[step.node].price
      is_goal = @nodes[node].spare_copies > 0
      order += 1
      queue.push(Step { node, via, cost, is_goal, order }, comes_first)
    }
  }

  (reached, none)
}

// Takes the goal's spare copy, and shifts one student along each link back to the start.
fn Network.follow_chain(edit self, reached: Map<NodeId, Step>, goal: Step) {
  @nodes[goal.node].spare_copies -= 1
  var step = goal
  while step.via is some(via) {
    edit link = @links[via]
    if step.node == link.edition { link.students += 1 } else { link.students -= 1 }
    step = reached[link.other_end(step.node)]
  }
}

// A goal goes ahead of steps that cost the same, since it ends the search.
fn comes_first(a: Step, b: Step) -> Bool {
  (a.cost, not a.is_goal, a.order) < (b.cost, not b.is_goal, b.order)
}

fn Link.other_end(self, node: NodeId) -> NodeId {
  if node == @course { @edition } else { @course }
}

// Returns how the number of moves changes if a chain crosses this link from `node`, or none if it
// can't. From the course, one more student takes the edition. From the edition, one gives it up.
fn Link.moves_to_leave(self, node: NodeId) -> Int? {
  if node == @course {
    return if @students < @reserved { -1 } else { 0 }
  }

  if @students == 0 { return none }
  if @students <= @reserved { 1 } else { 0 }
}
