// Decides how many students of each course get each edition, by a minimum-cost flow.
//
// Students of one course are interchangeable here, as are copies of one edition, so the graph has
// a node for each course and each edition, however many students there are. Each student is placed
// by the cheapest chain that ends at a spare copy, where moving a reservation costs 1. That keeps
// the total number of moves as low as it can be for the students placed so far.

part proofs/network

pub type NodeId = index of Network.nodes
type LinkId = index of Network.links

pub type Network { pub readonly nodes: List<Node>, pub readonly links: List<Link> }
  claim every link in @links { @is_course(link.course) and @is_edition(link.edition) }
  claim @nodes.size <= 1 << 32, @links.size <= 1 << 32  // An id has 32 bits.
  claim @lists_its_links()
  claim every node in @nodes {
    node.spare_copies == 0 or not (node.is_course or node.is_exhausted)
  }

  // A price is the difference between the moves along two chains, so it can't overflow.
  claim every node in @nodes {
    if node.spare_copies > 0 { node.price == 0 } else { is_within(node.price, 2 * @nodes.size) }
  }

  // No chain leads out of the exhausted nodes.
  claim every link in @links {
    if @is_cut_off(link.course) { @is_cut_off(link.edition) }
  }
  claim every link in @links {
    if @is_cut_off(link.edition) and link.students > 0 { @is_cut_off(link.course) }
  }

// A course or an edition.
pub data Node {
  is_course: Bool,
  links: List<LinkId> = [],
  spare_copies: Size = 0,

  // A lower bound on the cost of reaching a spare copy. Undoing a move costs -1, which Dijkstra's
  // search can't handle, but no step is negative once the difference in price is added to it.
  price: Int = 0,

  // No chain leads from here to a spare copy. None ever will, since placing a student frees
  // nothing.
  is_exhausted: Bool = false,
}

// A course accepts an edition. `students` of its students have that edition now, and `reserved`
// had it at the start.
pub data Link { course: NodeId, edition: NodeId, reserved: Size, students: Size }

// How a search got to a node. `order` counts the steps that were queued before this one.
type Step { node: NodeId, via: LinkId?, cost: Int, is_goal: Bool, order: Size }

pub fn Network.new() -> Network {
  claim result.nodes.is_empty(), result.links.is_empty()

  Network { nodes: [], links: [] }
}

pub fn Network.add_course(edit self) -> NodeId {
  claim @adds(old self, result, Node { is_course: true })

  @add_node(Node { is_course: true })
}

// `spare_copies` leaves out those that `accept` counts as reserved.
pub fn Network.add_edition(edit self, spare_copies: Size) -> NodeId {
  claim @adds(old self, result, Node { is_course: false, spare_copies })

  @add_node(Node { is_course: false, spare_copies })
}

// Lets a course use an edition, of which its students have `reserved` copies that may move. Build
// the whole network before placing anyone.
pub fn Network.accept(edit self, course: NodeId, edition: NodeId, reserved: Size) {
  require @nodes[course].is_course, not @nodes[edition].is_course
  require not @nodes[course].is_exhausted, not @nodes[edition].is_exhausted
  claim @links == old @links + [Link { course, edition, reserved, students: reserved }]
  claim @nodes.size == old @nodes.size
  claim every at, node in @nodes {
    identical(node, Node { ..(old @nodes)[at], links: node.links })
  }

  @links.push(Link { course, edition, reserved, students: reserved })
  link = LinkId.at(@links, @links.size - 1)
  @nodes[course].links.push(link)
  @nodes[edition].links.push(link)
}

// Finds a copy for one more student of this course. Returns false if no reshuffle can.
pub fn Network.place(edit self, course: NodeId) -> Bool {
  require @nodes[course].is_course
  proved require @has_few_copies()
  claim never panics
  claim terminates
  claim @has_shape_of(old self)
  claim every node: NodeId {
    @total(node) == (old self).total(node) + Int(result and node == course)
  }

  claim result or @is_cut_off(course)
  claim every node: NodeId {
    if (old self).is_cut_off(node) { @is_cut_off(node) }
  }

  if @nodes[course].is_exhausted { return false }

  (reached, found) = @search(course)
  goal = found else {
    @exhaust(reached)
    return false
  }

  @raise_prices(course, reached, goal)
  @follow_chain(course, reached, goal)
  true
}

// Returns whether a failed `place` found that no reshuffle can free a copy of this edition.
pub fn Network.is_exhausted(self, edition: NodeId) -> Bool { @nodes[edition].is_exhausted }

pub spec fn Network.has(self, node: NodeId) -> Bool { Int(node) < @nodes.size }
pub spec fn Network.is_course(self, node: NodeId) -> Bool { @has(node) and @nodes[node].is_course }

pub spec fn Network.is_edition(self, node: NodeId) -> Bool {
  @has(node) and not @nodes[node].is_course
}

pub spec fn Network.is_cut_off(self, node: NodeId) -> Bool {
  @has(node) and @nodes[node].is_exhausted
}

pub spec fn Network.spare(self, node: NodeId) -> Int {
  if @has(node) { @nodes[node].spare_copies } else { 0 }
}

// A course's students, or an edition's copies, whether they're given out or spare.
pub spec fn Network.total(self, node: NodeId) -> Int { load(@links, node) + @spare(node) }

pub spec fn load(links: [Link], node: NodeId) -> Int {
  links.sum(link => if link.course == node or link.edition == node { link.students } else { 0 })
}

// A Map holds no more than this, so a desk can't have more copies.
pub spec fn Network.has_few_copies(self) -> Bool {
  every link in @links { @total(link.edition) <= 1 << 32 }
}

// It has the same nodes and links, though their numbers may differ.
pub spec fn Network.has_shape_of(self, other: Network) -> Bool {
  @nodes.size == other.nodes.size
    and @links.size == other.links.size
    and (every at, node in @nodes { node.is_course == other.nodes[at].is_course })
    and every at, link in @links {
      link.course == other.links[at].course and link.edition == other.links[at].edition
    }
}

pub spec fn Network.adds(self, before: Network, id: NodeId, node: Node) -> Bool {
  Int(id) == before.nodes.size and @nodes == before.nodes + [node] and @links == before.links
}

fn Network.add_node(edit self, take node: Node) -> NodeId {
  proved require node.links.is_empty(), not node.is_exhausted, node.price == 0
  proved require node.spare_copies == 0 or not node.is_course
  claim @adds(old self, result, old node)

  if @nodes.size == 1 << 32 { out_of_ids(self) }
  @nodes.push(node)
  NodeId.at(@nodes, @nodes.size - 1)
}

// The one panic that `allocate` allows. Such a desk would need hundreds of gigabytes.
pub fn out_of_ids(network: Network) -> never {
  proved require network.nodes.size == 1 << 32

  panic("there are over 2^32 courses and editions")
}

// Dijkstra's search for the nearest edition with a spare copy. Returns the best step to each node
// that it passed through, and the step to that edition if there is one.
fn Network.search(self, start: NodeId) -> (Map<NodeId, Step>, Step?) {
  proved require @is_course(start), not @is_cut_off(start)
  claim @is_tree(start, result.0), result.0.has(start)
  claim if result.1 is some(goal) { goal.is_goal and @is_step(start, result.0, goal) }
  claim if result.1 is none { @is_dead_end(result.0) }
  claim every _, step in result.0 { @counts_moves(start, step, @nodes.size) }
  claim if result.1 is some(goal) { @counts_moves(start, goal, @nodes.size) }
  claim never panics
  claim terminates

  var reached = Map<NodeId, Step>(), queue = Heap<Step>(), order = 0
  queue.push(Step { node: start, via: none, cost: 0, is_goal: false, order }, comes_first)
  spec var offered = SpecSet<NodeId>().with_key(start)  // The nodes that were ever queued.
  spec var crossed: [LinkId] = []  // No link is queued twice, so `order` can't overflow.
  while queue.pop(comes_first) is some(step) {
    decreases (@nodes.size - reached.size, queue.size)
    invariant reached.size <= @nodes.size
    invariant every _, best in reached { @counts_moves(start, best, reached.size) }
    invariant every queued in queue.items() { @counts_moves(start, queued, reached.size) }
    invariant order == crossed.size, crossed.all_distinct(via => via)
    invariant every via in crossed { @touches(reached, via) }
    invariant @is_tree(start, reached)
    invariant every queued in queue.items() { @is_step(start, reached, queued) }
    invariant offered.has(start), stays_queued(offered, reached, queue.items())
    invariant @leads_into(reached, offered)

    if step.is_goal { return (reached, step) }
    if reached.has(step.node) { continue }
    spec earlier = reached
    reached[step.node] = step
    proof pigeonhole_in_range(reached.keys(), node => Int(node), 0, @nodes.size)

    for at, via in @nodes[step.node].links {
      invariant every queued in queue.items() { @is_step(start, reached, queued) }
      invariant offered.has(start), stays_queued(offered, reached, queue.items())
      invariant @leads_into(earlier, offered)
      invariant every queued in queue.items() { @counts_moves(start, queued, reached.size) }
      invariant order == crossed.size, crossed.all_distinct(link => link)
      invariant every link in crossed {
        @touches(earlier, link) or @nodes[step.node].links[..at].has(link)
      }

      invariant every done in @nodes[step.node].links[..at] {
        if can_leave(@links[done], step.node) {
          @is_seen(reached, offered, @links[done].other_end(step.node))
        }
      }

      moves = @links[via].moves_to_leave(step.node) else continue
      node = @links[via].other_end(step.node)
      if @nodes[node].is_exhausted or reached.has(node) { continue }
      cost = step.cost + moves + @nodes[node].price - @nodes[step.node].price
      is_goal = @nodes[node].spare_copies > 0
      prove not crossed.has(via)
      proof pigeonhole_in_range(crossed, link => Int(link), 0, @links.size)
      spec crossed = crossed + [via]
      order += 1
      queue.push(Step { node, via, cost, is_goal, order }, comes_first)
      spec offered = offered.with_key(node)
    }

    prove every at, link in @links {
      if joins(link, step.node) and can_leave(link, step.node) {
        @is_seen(reached, offered, link.other_end(step.node))
      }
    } by {
      prove @nodes[step.node].links.has(LinkId(at))
    }
  }

  prove every node: NodeId {
    if offered.has(node) { reached.has(node) }
  }

  (reached, none)
}

fn Network.exhaust(edit self, reached: Map<NodeId, Step>) {
  proved require @is_dead_end(reached)
  proved require every node, _ in reached { @has(node) and @spare(node) == 0 }
  claim @links == old @links, @nodes.size == old @nodes.size
  claim every id: NodeId, node in @nodes {
    node == Node {
      ..(old @nodes)[Int(id)],
      is_exhausted: (old self).is_cut_off(id) or reached.has(id),
    }
  }

  for node, _ in reached { @nodes[node].is_exhausted = true }
}

// Here and below, `_start` is only for the proofs.
fn Network.raise_prices(edit self, _start: NodeId, reached: Map<NodeId, Step>, goal: Step) {
  proved require @spare(goal.node) > 0, @counts_moves(_start, goal, @nodes.size)
  proved require every node, step in reached {
    step.node == node and @spare(node) == 0 and @counts_moves(_start, step, @nodes.size)
  }

  claim never panics
  claim @links == old @links, @nodes.size == old @nodes.size
  claim every at, node in @nodes { node == Node { ..(old @nodes)[at], price: node.price } }

  for node, step in reached {
    invariant every id: NodeId, each in @nodes {
      each.price
        == (old self).nodes[id].price
          + if reached.get(id) is some(best) and not _rest.has(id) {
            goal.cost - best.cost
          } else {
            0
          }
    }

    @nodes[node].price += goal.cost - step.cost
  }
}

// Takes the goal's spare copy, and shifts one student along each link back to the start.
fn Network.follow_chain(edit self, _start: NodeId, reached: Map<NodeId, Step>, goal: Step) {
  proved require @is_course(_start), @is_tree(_start, reached)
  proved require goal.is_goal, @is_step(_start, reached, goal), @has_few_copies()
  claim never panics
  claim terminates
  claim @has_shape_of(old self)
  claim every at, node in @nodes { node.is_exhausted == (old @nodes)[at].is_exhausted }
  claim every node: NodeId { @total(node) == (old self).total(node) + Int(node == _start) }

  @nodes[goal.node].spare_copies -= 1
  var step = goal
  while step.via is some(via) {
    decreases rank(reached, step.node)
    invariant (old self).is_step(_start, reached, step)
    invariant step == goal or reached.get(step.node) == step
    invariant @links.size == old @links.size
    invariant every at, link in @links {
      link == Link { ..(old @links)[at], students: link.students }
    }

    // A link only changes once the chain has passed one of its ends.
    invariant every at, link in @links {
      link == (old @links)[at]
        or (not (old self).is_cut_off(link.course)
          and not (old self).is_cut_off(link.edition)
          and max(rank(reached, link.course), rank(reached, link.edition))
            > rank(reached, step.node))
    }

    // The chain's head is a course with a student too many, or an edition with a copy to give.
    invariant every node: NodeId {
      load(@links, node) - load(old @links, node)
        == Int(node == goal.node)
          + if node != step.node { 0 } else if (old self).is_course(node) { 1 } else { -1 }
    }

    proof load_has(old @links, Int(via))
    edit link = @links[via]
    if step.node == link.edition { link.students += 1 } else { link.students -= 1 }
    step = reached[link.other_end(step.node)]
  }
}

// A goal goes ahead of steps that cost the same, since it ends the search.
fn comes_first(a: Step, b: Step) -> Bool {
  (a.cost, not a.is_goal, a.order) < (b.cost, not b.is_goal, b.order)
}

fn Link.other_end(self, node: NodeId) -> NodeId {
  if node == @course { @edition } else { @course }
}

// Returns how the number of moves changes if a chain crosses this link from `node`, or none if it
// can't. From the course, one more student takes the edition. From the edition, one gives it up.
fn Link.moves_to_leave(self, node: NodeId) -> Int? {
  if node == @course {
    return if @students < @reserved { -1 } else { 0 }
  }

  if @students == 0 { return none }
  if @students <= @reserved { 1 } else { 0 }
}
