// What the search knows as it goes, for the proofs in network.stet.

part of network

// Each node lists the links that end at it, and no others.
spec fn Network.lists_its_links(self) -> Bool {
  (every id: NodeId, node in @nodes {
    node.links.all_distinct(via => via)
      and every via in node.links { @links.get(Int(via)) is some(link) and joins(link, id) }
  })
    and every at, link in @links {
      at < 1 << 32
        and @nodes.get(Int(link.course)) is some(course)
        and @nodes.get(Int(link.edition)) is some(edition)
        and course.links.has(LinkId(at))
        and edition.links.has(LinkId(at))
    }
}

spec fn joins(link: Link, node: NodeId) -> Bool { link.course == node or link.edition == node }

spec fn can_leave(link: Link, node: NodeId) -> Bool { node == link.course or link.students > 0 }

// How many nodes the search reached before this one.
spec fn rank(reached: Map<NodeId, Step>, node: NodeId) -> Int {
  reached.position(node) else reached.size
}

// The step is the start, or crosses a link from a node that's been reached.
spec fn Network.is_step(self, start: NodeId, reached: Map<NodeId, Step>, step: Step) -> Bool {
  @has(step.node)
    and not @is_cut_off(step.node)
    and step.is_goal == (@spare(step.node) > 0)
    and match step.via {
      none => step.node == start
      some(via) => @links.get(Int(via)) is some(link)
        and joins(link, step.node)
        and reached.has(link.other_end(step.node))
        and can_leave(link, link.other_end(step.node))
    }
}

// Each node was reached from an earlier one, so the steps lead back to the start.
spec fn Network.is_tree(self, start: NodeId, reached: Map<NodeId, Step>) -> Bool {
  every node, step in reached {
    step.node == node
      and not step.is_goal
      and @is_step(start, reached, step)
      and if step.via is some(via) {
        rank(reached, @links[via].other_end(node)) < rank(reached, node)
      }
  }
}

// Each node that was ever queued has been reached, or is still in the queue.
spec fn stays_queued(offered: SpecSet<NodeId>, reached: Map<NodeId, Step>, queue: [Step]) -> Bool {
  every node: NodeId {
    if offered.has(node) {
      reached.has(node) or queue.count(step => step.node == node) > 0
    }
  }
}

spec fn Network.is_seen(
  self,
  reached: Map<NodeId, Step>,
  offered: SpecSet<NodeId>,
  node: NodeId,
) -> Bool {
  reached.has(node) or offered.has(node) or @is_cut_off(node)
}

// Every link that can be crossed from a reached node leads to one that the search has seen.
spec fn Network.leads_into(self, reached: Map<NodeId, Step>, offered: SpecSet<NodeId>) -> Bool {
  every link in @links {
    (if reached.has(link.course) { @is_seen(reached, offered, link.edition) })
      and if reached.has(link.edition) and link.students > 0 {
        @is_seen(reached, offered, link.course)
      }
  }
}

// Every link that can be crossed from a reached node leads to another, or to an exhausted one.
spec fn Network.is_dead_end(self, reached: Map<NodeId, Step>) -> Bool {
  every link in @links {
    (if reached.has(link.course) { reached.has(link.edition) or @is_cut_off(link.edition) })
      and if reached.has(link.edition) and link.students > 0 {
        reached.has(link.course) or @is_cut_off(link.course)
      }
  }
}

spec fn is_within(number: Int, limit: Int) -> Bool { -limit <= number <= limit }

// Without the prices at its ends, a chain's cost is its moves, and each link makes at most one.
spec fn Network.counts_moves(self, start: NodeId, step: Step, links: Int) -> Bool {
  @has(start)
    and @has(step.node)
    and is_within(step.cost - @nodes[step.node].price + @nodes[start].price, links)
}

spec fn Network.touches(self, reached: Map<NodeId, Step>, via: LinkId) -> Bool {
  @links.get(Int(via)) is some(link) and (reached.has(link.course) or reached.has(link.edition))
}

proof fn load_has(links: [Link], at: Int) {
  require 0 <= at < links.size
  claim links[at].students <= load(links, links[at].edition)
}
