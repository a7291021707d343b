// Proposes an arrangement: puts the desk's records in a network, places the students in turn, and
// then turns each course's shares of the editions into actual copies.

part proofs/planner, proofs/shortage

import ./audit
import ./desk { Desk }
import ./network { Network, NodeId, load }
import ./rules

// The arrangement is in request order. `scarce` is the evidence that `audit.is_best` asks for.
pub data Proposal { arrangement: Map<Text, Text>, scarce: Set<Text> }

type Plan {
  network: Network,
  courses: Map<Text, NodeId>,
  editions: Map<Text, NodeId>,
  reserved: Shares,  // An entry for each of the network's links, in their order.
  served: Set<Text>,
}
  claim @reserved.size == @network.links.size
  claim is_wired(@network, @courses, @editions, @reserved.entry_list())

// The students who hold acceptable copies, the uncollected ones among those copies, and how many
// of each edition are left.
type Start { served: Set<Text>, reserved: Shares, spare: Map<Text, Int> }

// Numbers of students, by course and edition.
type Shares = Map<(Text, Text), Int>

// A student whose reservation is unacceptable is left out if there's no other copy for them.
pub fn propose(desk: Desk) -> Proposal {
  claim rules.gives_acceptable_copies(desk, result.arrangement)
  claim rules.shares_no_copy(result.arrangement)
  claim honors_acceptable_reservations(desk, result.arrangement)
  claim audit.is_evidence(desk, result.arrangement, result.scarce)
  claim rules.serves_in_turn(desk, result.arrangement)
  claim rules.is_in_request_order(desk, result.arrangement.keys())

  var plan = Plan.new(desk)

  // Promises go first, so that no newcomer can take the copy that one depends on.
  for student, _ in desk.requests {
    invariant plan.is_for(desk)
    invariant every other, _ in desk.requests {
      if _rest.has(other) or not desk.reservations.has(other) {
        plan.served.has(other) == rules.holds_acceptable_copy(desk, other)
      } else {
        plan.is_decided(desk, other)
      }
    }

    invariant every served in plan.served {
      rules.holds_acceptable_copy(desk, served)
        or (desk.reservations.has(served)
          and rules.turn(desk, served) < desk.requests.size - _rest.size())
    }

    if desk.reservations.has(student) and not plan.served.has(student) { plan.serve(desk, student) }
  }

  for student, _ in desk.requests {
    invariant plan.is_for(desk)
    invariant every other, _ in desk.requests {
      if _rest.has(other) and not desk.reservations.has(other) {
        not plan.served.has(other)
      } else {
        plan.is_decided(desk, other)
      }
    }

    invariant every served in plan.served {
      desk.reservations.has(served) or rules.turn(desk, served) < desk.requests.size - _rest.size()
    }

    if not desk.reservations.has(student) { plan.serve(desk, student) }
  }

  plan.proposal(desk)
}

// Whoever holds an acceptable copy has one, and it's the same one if they've collected it.
pub spec fn honors_acceptable_reservations(desk: Desk, arrangement: Map<Text, Text>) -> Bool {
  every student, reservation in desk.reservations {
    if rules.is_acceptable(desk, student, reservation.barcode) {
      arrangement.get(student) is some(barcode)
        and (reservation.status is :reserved or barcode == reservation.barcode)
    }
  }
}

// Collected copies and their holders are left out of the shares, so that no chain can move them.
fn Start.new(desk: Desk) -> Start {
  claim every student: Text {
    result.served.has(student) == rules.holds_acceptable_copy(desk, student)
  }

  claim has_each_pair(desk, result.reserved)
  claim every _, students in result.reserved { students <= desk.requests.size }
  claim every _, copies in result.spare { 0 <= copies <= desk.copies.size }
  claim never panics
  claim counts_students(desk, result.served, result.reserved.entry_list())
  claim every edition: Text {
    edition_total(result.reserved.entry_list(), edition) + (result.spare.get(edition) else 0)
      == uncollected_copies(desk, edition)
  }

  var served = Set<Text>(), reserved = empty_shares(desk), spare = count_copies(desk)
  spec var held: [Text] = []  // The barcodes that have been counted so far.
  for student, course in desk.requests {
    spec all = desk.requests.entry_list()

    invariant every other: Text {
      served.has(other) == (rules.holds_acceptable_copy(desk, other) and not _rest.has(other))
    }

    invariant has_each_pair(desk, reserved)
    invariant every _, students in reserved { students <= desk.requests.size - _rest.size() }
    invariant held.all_distinct(barcode => barcode)
    invariant every other, _ in _rest {
      if desk.reservations.get(other) is some(promise) { not held.has(promise.barcode) }
    }

    invariant every _, name in desk.copies { spare.has(name) }
    invariant every name: Text {
      (spare.get(name) else 0) == stock(desk, name) - tally(desk.copies, held, name)
    }

    invariant every _, copies in spare { 0 <= copies <= desk.copies.size }
    invariant every name: Text {
      course_total(reserved.entry_list(), name)
          + collectors(desk, all, name)
          - collectors(desk, _rest.entry_list(), name)
        == tally(desk.requests, served.keys(), name)
    }

    invariant every name: Text {
      edition_total(reserved.entry_list(), name) + (spare.get(name) else 0)
        == uncollected_copies(desk, name) + collected_copies(desk, _rest.entry_list(), name)
    }

    reservation = desk.reservations.get(student) else continue
    if not desk.can_use(student, reservation.barcode) { continue }
    edition = desk.copies[reservation.barcode]
    spec keys = served.keys()
    served.add(student)
    prove served.keys() == keys + [student]
    prove every name: Text {
      tally(desk.requests, served.keys(), name)
        == tally(desk.requests, keys, name) + Int(name == course)
    }

    spec held = held + [reservation.barcode]
    proof tally_fits_stock(desk, held, edition)
    spare[edition] -= 1
    prove is_settled(desk, student) == (reservation.status is :collected)
    if reservation.status is :reserved { add_to_share(edit reserved, course, edition, 1) }
  }

  Start { served, reserved, spare }
}

fn empty_shares(desk: Desk) -> Shares {
  claim has_each_pair(desk, result)
  claim every _, students in result { students == 0 }

  var shares = Shares()
  for course, accepted in desk.courses {
    for edition in accepted { shares[(course, edition)] = 0 }
  }

  shares
}

fn count_copies(desk: Desk) -> Map<Text, Int> {
  claim every edition: Text { (result.get(edition) else 0) == stock(desk, edition) }
  claim every _, edition in desk.copies { result.has(edition) }
  claim every _, copies in result { 0 <= copies <= desk.copies.size }

  var copies = Map<Text, Int>()
  for _, edition in desk.copies { copies.increment(edition) }
  copies
}

fn Plan.new(desk: Desk) -> Plan {
  claim result.is_for(desk)
  claim every student: Text {
    result.served.has(student) == rules.holds_acceptable_copy(desk, student)
  }

  Start { served, reserved, spare } = Start.new(desk)
  var network = Network.new(), courses = Map<Text, NodeId>(), editions = Map<Text, NodeId>()
  for course, _ in desk.courses {
    invariant network.links.is_empty(), is_wired(network, courses, editions, reserved.entry_list())
    invariant every node in network.nodes { not node.is_exhausted }
    invariant every name: Text {
      courses.has(name) == (desk.courses.has(name) and not _rest.has(name))
    }

    courses[course] = network.add_course()
  }

  for (course, edition), students in reserved {
    invariant network.links.size == reserved.size - _rest.size()
    invariant is_wired(network, courses, editions, reserved.entry_list())
    invariant every node in network.nodes { not node.is_exhausted }
    invariant every at, link in network.links { link.students == reserved.entry_list()[at].value }
    invariant every name, node in editions { network.spare(node) == (spare.get(name) else 0) }

    node = editions.get_or_insert_by(edition, () => network.add_edition(spare.get(edition) else 0))
    network.accept(courses[course], node, students)
  }

  proof loads_are_totals(network, courses, editions, reserved.entry_list(), reserved.entry_list())
  Plan { network, courses, editions, reserved, served }
}

// Serves one more student, unless no reshuffle can.
fn Plan.serve(edit self, desk: Desk, student: Str) {
  proved require @is_for(desk), desk.requests.has(student), not @served.has(student)
  proved require every served in @served { rules.is_ahead(desk, served, student) }
  claim @is_for(desk)
  claim @is_decided(desk, student)
  claim every other: Text {
    other == student or @served.has(other) == (old @served).has(other)
  }

  claim every other: Text {
    if (old self).is_decided(desk, other) { @is_decided(desk, other) }
  }

  proof has_few_copies(self, desk)
  if @network.place(@courses[desk.requests[student]]) {
    @served.add(student)
    proof still_would_displace(desk, (old @served).keys(), @served.keys())
  } else {
    proof stuck_would_displace(self, desk, student)
  }
}

fn Plan.proposal(self, desk: Desk) -> Proposal {
  proved require @is_for(desk)
  proved require every student, _ in desk.requests { @is_decided(desk, student) }

  claim rules.gives_acceptable_copies(desk, result.arrangement)
  claim rules.shares_no_copy(result.arrangement)
  claim honors_acceptable_reservations(desk, result.arrangement)
  claim audit.is_evidence(desk, result.arrangement, result.scarce)
  claim rules.serves_in_turn(desk, result.arrangement)
  claim rules.is_in_request_order(desk, result.arrangement.keys())

  shares = @shares()
  proof shares_balance(self, desk, shares)
  scarce = @scarce_editions()
  proof scarce_is_closed(self, desk, shares, scarce)
  arrangement = hand_out(desk, @served, shares)
  prove every student, _ in desk.requests {
    if audit.competes(desk, arrangement, scarce, student) { @is_stuck(desk, student) }
  }

  proof still_would_displace(desk, @served.keys(), arrangement.keys())
  Proposal { arrangement, scarce }
}

fn Plan.shares(self) -> Shares {
  claim reads_links(result.entry_list(), @reserved.entry_list(), @network)

  var shares = copy @reserved
  for at, link in @network.links { shares.value_at(at) = link.students }
  shares
}

fn Plan.scarce_editions(self) -> Set<Text> {
  claim every edition: Text { result.has(edition) == @is_scarce(edition) }

  Set.of(@editions.keys().filter(edition => @network.is_exhausted(@editions[edition])))
}

// Gives each served student their own copy if they can keep it, and otherwise the first free copy
// of the first edition that their course has a share of.
fn hand_out(desk: Desk, served: Set<Text>, take shares: Shares) -> Map<Text, Text> {
  proved require is_balanced(desk, served, shares)
  claim rules.is_in_request_order(desk, result.keys())
  claim every student: Text { result.has(student) == served.has(student) }
  claim every student, barcode in result { may_get(desk, old shares, student, barcode) }
  claim rules.shares_no_copy(result)
  claim every barcode, edition in desk.copies {
    if slack(desk, (old shares).entry_list(), edition) == 0 { rules.is_given(result, barcode) }
  }

  spec planned = shares
  kept = keep_reservations(desk, edit shares)
  taken = Set.of(kept.values())
  var shelves = free_copies(desk, taken), arrangement = Map<Text, Text>()
  proof counts_the_needy(desk, served, kept)
  proof counts_the_untaken(desk, kept, taken)
  proof stocks_the_shelves(shelves, desk, taken)
  spec var handed = SpecMap<Text, Text>()  // The student who got each copy from a shelf.
  for student, course in desk.requests {
    invariant rules.is_in_request_order(desk, arrangement.keys())
    invariant every given, _ in arrangement {
      rules.turn(desk, given) < desk.requests.size - _rest.size()
    }

    invariant every name: Text {
      arrangement.has(name) == (served.has(name) and not _rest.has(name))
    }

    invariant is_part_of(shares, planned)
    invariant every name: Text {
      course_total(shares.entry_list(), name) == needy(_rest.entry_list(), served, kept, name)
    }

    invariant every name: Text {
      shelf(shelves, name).size - edition_total(shares.entry_list(), name)
        == slack(desk, planned.entry_list(), name)
    }

    invariant has_the_rest(shelves, desk, taken, handed)
    invariant is_dealt(desk, planned, kept, taken, handed, arrangement)

    spec before = arrangement
    if kept.get(student) is some(barcode) {
      arrangement[student] = barcode
      proof deals_kept_copy(desk, planned, kept, taken, handed, before, arrangement, student)
    } else if served.has(student) {
      proof part_has_each_pair(desk, shares, planned)
      edition = first_share(desk, shares, course)
      proof totals_cover(shares, course, edition)
      add_to_share(edit shares, course, edition, -1)
      spec stocked = shelves
      barcode = take_copy(edit shelves, edition)
      proof hands_over(stocked, shelves, desk, taken, handed, edition, barcode, student)
      spec given = barcode
      arrangement[student] = barcode
      proof deals_free_copy(desk, planned, kept, taken, handed, before, arrangement, student, given)
      spec handed = handed.with_entry(given, student)
    }
  }

  proof part_has_each_pair(desk, shares, planned)
  proof nothing_is_left(desk, shares)
  proof dealt_in_full(desk, planned, kept, taken, handed, arrangement, shelves)
  arrangement
}

fn first_share(desk: Desk, shares: Shares, course: Str) -> Text {
  proved require has_each_pair(desk, shares), course_total(shares.entry_list(), course) > 0
  claim shares.get((course, result)) is some(students) and students > 0

  desk.courses[course].first_where(edition => shares[(course, edition)] > 0)
    else panic("a course has a share for each student who was placed")
}

fn take_copy(edit shelves: Map<Text, Deque<Text>>, edition: Str) -> Text {
  proved require shelf(shelves, edition).size > 0
  claim shelf(old shelves, edition) == [result] + shelf(shelves, edition)
  claim every other: Text {
    other == edition or shelf(shelves, other) == shelf(old shelves, other)
  }

  shelves[edition].pop_front() else panic("each share has a copy")
}

// Returns the reservations that stay as they are, and takes them out of the shares. If a course's
// share of an edition has shrunk, its earliest requests are the ones that stay.
fn keep_reservations(desk: Desk, edit shares: Shares) -> Map<Text, Text> {
  proved require has_each_pair(desk, shares)
  claim is_part_of(shares, old shares)
  claim every student, barcode in result { can_keep(desk, old shares, student, barcode) }
  claim every student, _ in desk.requests {
    if is_settled(desk, student) { result.has(student) }
  }

  claim every course: Text {
    course_total(shares.entry_list(), course) + tally(desk.requests, result.keys(), course)
      == course_total((old shares).entry_list(), course)
        + collectors(desk, desk.requests.entry_list(), course)
  }

  claim every edition: Text {
    edition_total(shares.entry_list(), edition) + tally(desk.copies, result.values(), edition)
      == edition_total((old shares).entry_list(), edition)
        + collected_copies(desk, desk.requests.entry_list(), edition)
  }

  var kept = Map<Text, Text>()
  for student, course in desk.requests {
    spec all = desk.requests.entry_list()

    invariant is_part_of(shares, old shares)
    invariant every holder, barcode in kept {
      can_keep(desk, old shares, holder, barcode) and not _rest.has(holder)
    }

    invariant every holder, _ in desk.requests {
      if is_settled(desk, holder) { kept.has(holder) or _rest.has(holder) }
    }

    invariant every name: Text {
      course_total(shares.entry_list(), name)
          + tally(desk.requests, kept.keys(), name)
          + collectors(desk, _rest.entry_list(), name)
        == course_total((old shares).entry_list(), name) + collectors(desk, all, name)
    }

    invariant every name: Text {
      edition_total(shares.entry_list(), name)
          + tally(desk.copies, kept.values(), name)
          + collected_copies(desk, _rest.entry_list(), name)
        == edition_total((old shares).entry_list(), name) + collected_copies(desk, all, name)
    }

    reservation = desk.reservations.get(student) else continue
    if not desk.can_use(student, reservation.barcode) { continue }
    if reservation.status is :reserved {
      edition = desk.copies[reservation.barcode]
      if shares[(course, edition)] == 0 { continue }
      add_to_share(edit shares, course, edition, -1)
    }

    prove is_settled(desk, student) == (reservation.status is :collected)
    spec before = kept
    kept[student] = reservation.barcode
    proof tallies_grow(desk, before, kept, student, reservation.barcode)
  }

  kept
}

fn add_to_share(edit shares: Shares, course: Str, edition: Str, change: Int) {
  proved require shares.get((course, edition)) is some(students)
    and 0 <= students + change <= Int.max_value()
  claim shares.get((course, edition)) == (old shares)[(course, edition)] + change
  claim every pair: (Text, Text) {
    pair == (course, edition) or shares.get(pair) == (old shares).get(pair)
  }

  claim every name: Text {
    course_total(shares.entry_list(), name)
      == course_total((old shares).entry_list(), name) + if name == course { change } else { 0 }
  }

  claim every name: Text {
    edition_total(shares.entry_list(), name)
      == edition_total((old shares).entry_list(), name) + if name == edition { change } else { 0 }
  }

  shares[(course, edition)] += change
}

// Returns each edition's barcodes that aren't taken, in the order that they were added.
fn free_copies(desk: Desk, taken: Set<Text>) -> Map<Text, Deque<Text>> {
  claim every edition: Text {
    shelf(result, edition) == untaken(desk.copies.entry_list(), taken, edition)
  }

  var shelves = Map<Text, Deque<Text>>()
  for barcode, edition in desk.copies {
    invariant every name: Text {
      shelf(shelves, name)
        == untaken(desk.copies.entry_list()[..desk.copies.size - _rest.size()], taken, name)
    }

    if not taken.has(barcode) { shelves.get_or_insert(edition, Deque()).push_back(barcode) }
  }

  shelves
}
