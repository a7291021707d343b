// How the plan's numbers follow from the desk's records, for the proofs in planner.stet.

part of planner

type Share = MapEntry<(Text, Text), Int>
type Request = MapEntry<Text, Text>

spec fn course_total(shares: [Share], course: Str) -> Int {
  shares.sum(share => if share.key.0 == course { share.value } else { 0 })
}

spec fn edition_total(shares: [Share], edition: Str) -> Int {
  shares.sum(share => if share.key.1 == edition { share.value } else { 0 })
}

// How many of these students are in a course, or how many of these barcodes are of an edition.
spec fn tally(records: Map<Text, Text>, keys: [Text], value: Str) -> Int {
  keys.count(key => records.get(key) == value)
}

spec fn stock(desk: Desk, edition: Str) -> Int {
  desk.copies.entry_list().count(entry => entry.value == edition)
}

// The student has collected an acceptable copy, so they have no part in the shares.
spec fn is_settled(desk: Desk, student: Str) -> Bool {
  rules.holds_acceptable_copy(desk, student)
    and desk.reservations.get(student) is some(reservation)
    and reservation.status is :collected
}

spec fn holds_edition(desk: Desk, student: Str, edition: Str) -> Bool {
  desk.reservations.get(student) is some(reservation)
    and desk.copies.get(reservation.barcode) == edition
}

spec fn collectors(desk: Desk, requests: [Request], course: Str) -> Int {
  requests.count(request => request.value == course and is_settled(desk, request.key))
}

spec fn collected_copies(desk: Desk, requests: [Request], edition: Str) -> Int {
  requests.count(
    request => is_settled(desk, request.key) and holds_edition(desk, request.key, edition)
  )
}

spec fn uncollected_copies(desk: Desk, edition: Str) -> Int {
  stock(desk, edition) - collected_copies(desk, desk.requests.entry_list(), edition)
}

spec fn accepts(desk: Desk, course: Str, edition: Str) -> Bool {
  desk.courses.get(course) is some(editions) and editions.has(edition)
}

// There's a share for each edition that a course accepts and for no other, and none is negative.
spec fn has_each_pair(desk: Desk, shares: Shares) -> Bool {
  (every pair, students in shares { accepts(desk, pair.0, pair.1) and students >= 0 })
    and every course, editions in desk.courses {
      every edition in editions { shares.has((course, edition)) }
    }
}

// Each course's shares add up to its served students, apart from those who have collected.
spec fn counts_students(desk: Desk, served: Set<Text>, shares: [Share]) -> Bool {
  every course: Text {
    course_total(shares, course) + collectors(desk, desk.requests.entry_list(), course)
      == tally(desk.requests, served.keys(), course)
  }
}

// Each name has a node of its own, and each link joins the nodes that its share names.
spec fn is_wired(
  network: Network,
  courses: Map<Text, NodeId>,
  editions: Map<Text, NodeId>,
  shares: [Share],
) -> Bool {
  (every _, node in courses { network.is_course(node) })
    and (every _, node in editions { network.is_edition(node) })
    and is_one_to_one(courses)
    and is_one_to_one(editions)
    and every at, link in network.links {
      shares.get(at) is some(share)
        and courses.get(share.key.0) == link.course
        and editions.get(share.key.1) == link.edition
    }
}

spec fn is_one_to_one(nodes: Map<Text, NodeId>) -> Bool {
  every name, node in nodes {
    every other, other_node in nodes { name == other or node != other_node }
  }
}

// The network accounts for each student who's served, and for each copy of an accepted edition.
spec fn Plan.is_for(self, desk: Desk) -> Bool {
  has_each_pair(desk, @reserved)
    and (every course: Text { @courses.has(course) == desk.courses.has(course) })
    and (every student in @served { desk.requests.has(student) })
    and (every student, _ in desk.reservations {
      if rules.holds_acceptable_copy(desk, student) { @served.has(student) }
    })
    and (every course, node in @courses {
      @network.total(node) + collectors(desk, desk.requests.entry_list(), course)
        == tally(desk.requests, @served.keys(), course)
    })
    and every edition, node in @editions {
      @network.total(node) == uncollected_copies(desk, edition)
    }
}

// No reshuffle can find a copy for one more student of this one's course.
spec fn Plan.is_stuck(self, desk: Desk, student: Str) -> Bool {
  desk.requests.get(student) is some(course)
    and @courses.get(course) is some(node)
    and @network.is_cut_off(node)
}

// The shares are the links' numbers of students, under the names in `pairs`.
spec fn reads_links(shares: [Share], pairs: [Share], network: Network) -> Bool {
  shares.size == network.links.size and pairs.size == shares.size and every at, share in shares {
    share.key == pairs[at].key and share.value == network.links[at].students
  }
}

proof fn loads_are_totals(
  network: Network,
  courses: Map<Text, NodeId>,
  editions: Map<Text, NodeId>,
  pairs: [Share],
  shares: [Share],
) {
  require is_wired(network, courses, editions, pairs), reads_links(shares, pairs, network)
  claim every course, node in courses {
    load(network.links, node) == course_total(shares, course)
  } by {
    sums_agree(
      network.links,
      link => if link.course == node or link.edition == node { link.students } else { 0 },
      shares,
      share => if share.key.0 == course { share.value } else { 0 },
    )
  }

  claim every edition, node in editions {
    load(network.links, node) == edition_total(shares, edition)
  } by {
    sums_agree(
      network.links,
      link => if link.course == node or link.edition == node { link.students } else { 0 },
      shares,
      share => if share.key.1 == edition { share.value } else { 0 },
    )
  }
}

proof fn sums_agree<A: Exact, B: Exact>(a: [A], f: fn(A) -> Int, b: [B], g: fn(B) -> Int) {
  require a.size == b.size, every at in 0..a.size { f(a[at]) == g(b[at]) }
  claim a.sum(f) == b.sum(g)
}
