// How the plan's numbers follow from the desk's records, for the proofs in planner.stet.

part of planner

type Share = MapEntry<(Text, Text), Int>
type Request = MapEntry<Text, Text>

spec fn course_total(shares: [Share], course: Str) -> Int {
  shares.sum(share => if share.key.0 == course { share.value } else { 0 })
}

spec fn edition_total(shares: [Share], edition: Str) -> Int {
  shares.sum(share => if share.key.1 == edition { share.value } else { 0 })
}

// How many of these students are in a course, or how many of these barcodes are of an edition.
spec fn tally(records: Map<Text, Text>, keys: [Text], value: Str) -> Int {
  keys.count(key => records.get(key) == value)
}

spec fn stock(desk: Desk, edition: Str) -> Int {
  desk.copies.entry_list().count(entry => entry.value == edition)
}

// The student has collected an acceptable copy, so they have no part in the shares.
spec fn is_settled(desk: Desk, student: Str) -> Bool {
  rules.holds_acceptable_copy(desk, student)
    and desk.reservations.get(student) is some(reservation)
    and reservation.status is :collected
}

spec fn holds_edition(desk: Desk, student: Str, edition: Str) -> Bool {
  desk.reservations.get(student) is some(reservation)
    and desk.copies.get(reservation.barcode) == edition
}

spec fn collectors(desk: Desk, requests: [Request], course: Str) -> Int {
  requests.count(request => request.value == course and is_settled(desk, request.key))
}

spec fn collected_copies(desk: Desk, requests: [Request], edition: Str) -> Int {
  requests.count(
    request => is_settled(desk, request.key) and holds_edition(desk, request.key, edition)
  )
}

spec fn uncollected_copies(desk: Desk, edition: Str) -> Int {
  stock(desk, edition) - collected_copies(desk, desk.requests.entry_list(), edition)
}

spec fn accepts(desk: Desk, course: Str, edition: Str) -> Bool {
  desk.courses.get(course) is some(editions) and editions.has(edition)
}

// There's a share for each edition that a course accepts and for no other, and none is negative.
spec fn has_each_pair(desk: Desk, shares: Shares) -> Bool {
  (every pair, students in shares { accepts(desk, pair.0, pair.1) and students >= 0 })
    and every course, editions in desk.courses {
      every edition in editions { shares.has((course, edition)) }
    }
}

// Each course's shares add up to its served students, apart from those who have collected.
spec fn counts_students(desk: Desk, served: Set<Text>, shares: [Share]) -> Bool {
  every course: Text {
    course_total(shares, course) + collectors(desk, desk.requests.entry_list(), course)
      == tally(desk.requests, served.keys(), course)
  }
}

// Each name has a node of its own, and each link joins the nodes that its share names.
spec fn is_wired(
  network: Network,
  courses: Map<Text, NodeId>,
  editions: Map<Text, NodeId>,
  shares: [Share],
) -> Bool {
  (every _, node in courses { network.is_course(node) })
    and (every _, node in editions { network.is_edition(node) })
    and is_one_to_one(courses)
    and is_one_to_one(editions)
    and every at, link in network.links {
      shares.get(at) is some(share)
        and courses.get(share.key.0) == link.course
        and editions.get(share.key.1) == link.edition
    }
}

spec fn is_one_to_one(nodes: Map<Text, NodeId>) -> Bool {
  every name, node in nodes {
    every other, other_node in nodes { name == other or node != other_node }
  }
}

// The network accounts for each student who's served, and for each copy of an accepted edition.
spec fn Plan.is_for(self, desk: Desk) -> Bool {
  has_each_pair(desk, @reserved)
    and (every course: Text { @courses.has(course) == desk.courses.has(course) })
    and includes_holders(desk, @served)
    and (every course, node in @courses {
      @network.total(node) + collectors(desk, desk.requests.entry_list(), course)
        == tally(desk.requests, @served.keys(), course)
    })
    and every edition, node in @editions {
      @network.total(node) == uncollected_copies(desk, edition)
    }
}

// No reshuffle can find a copy for one more student of this one's course.
spec fn Plan.is_stuck(self, desk: Desk, student: Str) -> Bool {
  desk.requests.get(student) is some(course) and @is_full(course)
}

// The shares are the links' numbers of students, under the names in `pairs`.
spec fn reads_links(shares: [Share], pairs: [Share], network: Network) -> Bool {
  shares.size == network.links.size and pairs.size == shares.size and every at, share in shares {
    share.key == pairs[at].key and share.value == network.links[at].students
  }
}

proof fn loads_are_totals(
  network: Network,
  courses: Map<Text, NodeId>,
  editions: Map<Text, NodeId>,
  pairs: [Share],
  shares: [Share],
) {
  require is_wired(network, courses, editions, pairs), reads_links(shares, pairs, network)
  claim every course, node in courses {
    load(network.links, node) == course_total(shares, course)
  } by {
    sums_agree(
      network.links,
      link => if link.course == node or link.edition == node { link.students } else { 0 },
      shares,
      share => if share.key.0 == course { share.value } else { 0 },
    )
  }

  claim every edition, node in editions {
    load(network.links, node) == edition_total(shares, edition)
  }
}

proof fn sums_agree<A: Exact, B: Exact>(a: [A], f: fn(A) -> Int, b: [B], g: fn(B) -> Int) {
  require a.size == b.size, every at in 0..a.size { f(a[at]) == g(b[at]) }
  claim a.sum(f) == b.sum(g)
}

// They have the same pairs, and each share is between zero and what it is in the whole.
spec fn is_part_of(shares: Shares, whole: Shares) -> Bool {
  every pair: (Text, Text) {
    shares.has(pair) == whole.has(pair)
      and 0 <= (shares.get(pair) else 0) <= (whole.get(pair) else 0)
  }
}

proof fn part_has_each_pair(desk: Desk, shares: Shares, whole: Shares) {
  require is_part_of(shares, whole), has_each_pair(desk, whole)
  claim has_each_pair(desk, shares)
}

// The student's course has a share of this copy's edition.
spec fn has_share(desk: Desk, shares: Shares, student: Str, barcode: Str) -> Bool {
  desk.requests.get(student) is some(course)
    and desk.copies.get(barcode) is some(edition)
    and shares.get((course, edition)) is some(students)
    and students > 0
}

spec fn can_keep(desk: Desk, shares: Shares, student: Str, barcode: Str) -> Bool {
  desk.reservations.get(student) is some(reservation)
    and reservation.barcode == barcode
    and rules.is_acceptable(desk, student, barcode)
    and (is_settled(desk, student) or has_share(desk, shares, student, barcode))
}

spec fn shelf(shelves: Map<Text, Deque<Text>>, edition: Str) -> [Text] {
  if shelves.get(edition) is some(barcodes) { barcodes.items() } else { [] }
}

spec fn untaken(copies: [MapEntry<Text, Text>], taken: Set<Text>, edition: Str) -> [Text] {
  copies
    .filter(entry => entry.value == edition and not taken.has(entry.key))
    .map(entry => entry.key)
}

proof fn tallies_grow(
  desk: Desk,
  before: Map<Text, Text>,
  after: Map<Text, Text>,
  student: Text,
  barcode: Text,
) {
  require after.entry_list() == before.entry_list() + [MapEntry { key: student, value: barcode }]
  claim every course: Text {
    tally(desk.requests, after.keys(), course)
      == tally(desk.requests, before.keys(), course) + Int(desk.requests.get(student) == course)
  }

  claim every edition: Text {
    tally(desk.copies, after.values(), edition)
      == tally(desk.copies, before.values(), edition) + Int(desk.copies.get(barcode) == edition)
  }
}

// Counting distinct keys is the same as counting their records.
proof fn tally_counts_records(records: Map<Text, Text>, keys: [Text], value: Text) {
  require keys.all_distinct(key => key)
  claim tally(records, keys, value)
    == records.entry_list().count(entry => entry.value == value and keys.has(entry.key))

  last = keys.last() else return
  earlier = keys[..keys.size - 1]
  tally_counts_records(records, earlier, value)
  prove keys == earlier + [last]
  if records.position(last) is some(at) {
    count_differs_at(
      records.entry_list(),
      at,
      entry => entry.value == value and keys.has(entry.key),
      entry => entry.value == value and earlier.has(entry.key),
    )
  } else {
    count_same(
      records.entry_list(),
      entry => entry.value == value and keys.has(entry.key),
      entry => entry.value == value and earlier.has(entry.key),
    )
  }
}

// The copies of an edition that are neither collected nor in a share.
spec fn slack(desk: Desk, shares: [Share], edition: Str) -> Int {
  uncollected_copies(desk, edition) - edition_total(shares, edition)
}

// The shares are just enough for the students who are served, and there are copies for them all.
spec fn is_balanced(desk: Desk, served: Set<Text>, shares: Shares) -> Bool {
  has_each_pair(desk, shares)
    and includes_holders(desk, served)
    and counts_students(desk, served, shares.entry_list())
    and every pair, _ in shares { slack(desk, shares.entry_list(), pair.1) >= 0 }
}

spec fn includes_holders(desk: Desk, served: Set<Text>) -> Bool {
  (every student in served { desk.requests.has(student) })
    and every student, _ in desk.reservations {
      if rules.holds_acceptable_copy(desk, student) { served.has(student) }
    }
}

// A student keeps a copy that they've collected, and any other comes out of a share.
spec fn may_get(desk: Desk, shares: Shares, student: Str, barcode: Str) -> Bool {
  rules.is_acceptable(desk, student, barcode)
    and if is_settled(desk, student) {
      desk.reservations[student].barcode == barcode
    } else {
      has_share(desk, shares, student, barcode)
    }
}

// The students of a course who are served, but not with the copy that they held.
spec fn needy(requests: [Request], served: Set<Text>, kept: Map<Text, Text>, course: Str) -> Int {
  requests.count(
    request => request.value == course and served.has(request.key) and not kept.has(request.key)
  )
}

// Each copy that's neither kept nor handed out is on its edition's shelf, once.
spec fn has_the_rest(
  shelves: Map<Text, Deque<Text>>,
  desk: Desk,
  taken: Set<Text>,
  handed: SpecMap<Text, Text>,
) -> Bool {
  opaque
  (every edition: Text { shelf(shelves, edition).all_distinct(barcode => barcode) })
    and every edition: Text {
      every barcode: Text {
        shelf(shelves, edition).has(barcode)
          == (desk.copies.get(barcode) == edition
            and not taken.has(barcode)
            and not handed.has(barcode))
      }
    }
}

proof fn hands_over(
  before: Map<Text, Deque<Text>>,
  after: Map<Text, Deque<Text>>,
  desk: Desk,
  taken: Set<Text>,
  handed: SpecMap<Text, Text>,
  edition: Text,
  barcode: Text,
  student: Text,
) {
  require has_the_rest(before, desk, taken, handed)
  require shelf(before, edition) == [barcode] + shelf(after, edition)
  require every other: Text {
    other == edition or shelf(after, other) == shelf(before, other)
  }

  claim desk.copies.get(barcode) == edition, not taken.has(barcode), not handed.has(barcode)
  claim has_the_rest(after, desk, taken, handed.with_entry(barcode, student))
}

proof fn shares_balance(plan: Plan, desk: Desk, shares: Shares) {
  require plan.is_for(desk),
    reads_links(shares.entry_list(), plan.reserved.entry_list(), plan.network)
  claim is_balanced(desk, plan.served, shares)
  claim every edition, node in plan.editions {
    slack(desk, shares.entry_list(), edition) == plan.network.spare(node)
  }

  loads_are_totals(
    plan.network,
    plan.courses,
    plan.editions,
    plan.reserved.entry_list(),
    shares.entry_list(),
  )
}

proof fn counts_the_needy(desk: Desk, served: Set<Text>, kept: Map<Text, Text>) {
  require every student, _ in kept { served.has(student) }
  claim every course: Text {
    needy(desk.requests.entry_list(), served, kept, course)
      == tally(desk.requests, served.keys(), course) - tally(desk.requests, kept.keys(), course)
  } by {
    tally_counts_records(desk.requests, served.keys(), course)
    tally_counts_records(desk.requests, kept.keys(), course)
  }
}

proof fn counts_the_untaken(desk: Desk, kept: Map<Text, Text>, taken: Set<Text>) {
  require rules.shares_no_copy(kept),
    every barcode: Text { taken.has(barcode) == kept.values().has(barcode) }
  claim every edition: Text {
    untaken(desk.copies.entry_list(), taken, edition).size
      == stock(desk, edition) - tally(desk.copies, kept.values(), edition)
  } by {
    tally_counts_records(desk.copies, kept.values(), edition)
  }
}

proof fn totals_cover(shares: Shares, course: Text, edition: Text) {
  require shares.has((course, edition)), every _, students in shares { students >= 0 }
  claim shares[(course, edition)] <= course_total(shares.entry_list(), course)
  claim shares[(course, edition)] <= edition_total(shares.entry_list(), edition)
}

proof fn nothing_is_left(desk: Desk, shares: Shares) {
  require has_each_pair(desk, shares),
    every course: Text { course_total(shares.entry_list(), course) == 0 }
  claim every edition: Text { edition_total(shares.entry_list(), edition) == 0 }

  prove every pair, students in shares { students == 0 } by { totals_cover(shares, pair.0, pair.1) }
}

proof fn stocks_the_shelves(shelves: Map<Text, Deque<Text>>, desk: Desk, taken: Set<Text>) {
  require every edition: Text {
    shelf(shelves, edition) == untaken(desk.copies.entry_list(), taken, edition)
  }

  claim has_the_rest(shelves, desk, taken, SpecMap<Text, Text>())
}

// Each copy in the arrangement is one that its student may get, and was kept or came from a shelf.
spec fn is_dealt(
  desk: Desk,
  planned: Shares,
  kept: Map<Text, Text>,
  taken: Set<Text>,
  handed: SpecMap<Text, Text>,
  arrangement: Map<Text, Text>,
) -> Bool {
  opaque
  (every student, barcode in arrangement {
    may_get(desk, planned, student, barcode)
      and if kept.has(student) {
        kept.get(student) == barcode
      } else {
        handed.get(barcode) == student and not taken.has(barcode)
      }
  }) and every barcode, student in handed { arrangement.get(student) == barcode }
}

proof fn deals_kept_copy(
  desk: Desk,
  planned: Shares,
  kept: Map<Text, Text>,
  taken: Set<Text>,
  handed: SpecMap<Text, Text>,
  before: Map<Text, Text>,
  after: Map<Text, Text>,
  student: Text,
) {
  require is_dealt(desk, planned, kept, taken, handed, before), not before.has(student)
  require kept.get(student) is some(barcode) and can_keep(desk, planned, student, barcode)
  require every name: Text {
    after.get(name) == if name == student { kept.get(student) } else { before.get(name) }
  }

  claim is_dealt(desk, planned, kept, taken, handed, after)
}

proof fn deals_free_copy(
  desk: Desk,
  planned: Shares,
  kept: Map<Text, Text>,
  taken: Set<Text>,
  handed: SpecMap<Text, Text>,
  before: Map<Text, Text>,
  after: Map<Text, Text>,
  student: Text,
  barcode: Text,
) {
  require is_dealt(desk, planned, kept, taken, handed, before), not before.has(student)
  require not kept.has(student), not taken.has(barcode), not handed.has(barcode)
  require has_each_pair(desk, planned),
    not is_settled(desk, student),
    has_share(desk, planned, student, barcode)
  require after.get(student) == barcode,
    every name: Text { name == student or after.get(name) == before.get(name) }
  claim is_dealt(desk, planned, kept, taken, handed.with_entry(barcode, student), after)
}

proof fn dealt_in_full(
  desk: Desk,
  planned: Shares,
  kept: Map<Text, Text>,
  taken: Set<Text>,
  handed: SpecMap<Text, Text>,
  arrangement: Map<Text, Text>,
  shelves: Map<Text, Deque<Text>>,
) {
  require is_dealt(desk, planned, kept, taken, handed, arrangement),
    has_the_rest(shelves, desk, taken, handed)
  require rules.shares_no_copy(kept),
    every barcode: Text { taken.has(barcode) == kept.values().has(barcode) }
  require every student, _ in kept { arrangement.has(student) }
  claim every student, barcode in arrangement { may_get(desk, planned, student, barcode) }
  claim rules.shares_no_copy(arrangement)
  claim every barcode, edition in desk.copies {
    if shelf(shelves, edition).size == 0 { rules.is_given(arrangement, barcode) }
  } by {
    prove if shelf(shelves, edition).size == 0 { not shelf(shelves, edition).has(barcode) }
  }
}

spec fn Plan.is_scarce(self, edition: Str) -> Bool {
  @editions.get(edition) is some(node) and @network.is_cut_off(node)
}

spec fn Plan.is_full(self, course: Str) -> Bool {
  @courses.get(course) is some(node) and @network.is_cut_off(node)
}

// A scarce edition has nothing spare, and only goes to full courses, which accept no other.
proof fn scarce_is_closed(plan: Plan, desk: Desk, shares: Shares, scarce: Set<Text>) {
  require plan.is_for(desk),
    reads_links(shares.entry_list(), plan.reserved.entry_list(), plan.network)
  require every edition: Text { scarce.has(edition) == plan.is_scarce(edition) }
  claim every edition: Text {
    if scarce.has(edition) { slack(desk, shares.entry_list(), edition) == 0 }
  }

  claim every pair, students in shares {
    if scarce.has(pair.1) and students > 0 { plan.is_full(pair.0) }
  }

  claim every course, editions in desk.courses {
    if plan.is_full(course) {
      every edition in editions { scarce.has(edition) }
    }
  }

  shares_balance(plan, desk, shares)
}

proof fn full_accepts_only_scarce(plan: Plan, desk: Desk) {
  require plan.is_for(desk)
  claim every course, editions in desk.courses {
    if plan.is_full(course) {
      every edition in editions { plan.is_scarce(edition) }
    }
  }
}

proof fn tally_fits_stock(desk: Desk, barcodes: [Text], edition: Text) {
  require barcodes.all_distinct(barcode => barcode)
  claim tally(desk.copies, barcodes, edition) <= stock(desk, edition)

  tally_counts_records(desk.copies, barcodes, edition)
}

proof fn has_few_copies(plan: Plan, desk: Desk) {
  require plan.is_for(desk)
  claim plan.network.has_few_copies()
}
