// Proposes an arrangement: puts the desk's records in a network, places the students in turn, and
// then turns each course's shares of the editions into actual copies.

import ./desk { Desk }
import ./network { Network, NodeId }
import ./rules

// The arrangement is in request order. `scarce` is the evidence that `audit.is_best` asks for.
pub data Proposal { arrangement: Map<Text, Text>, scarce: Set<Text> }

type Plan {
  network: Network,
  courses: Map<Text, NodeId>,
  editions: Map<Text, NodeId>,
  reserved: Shares,  // An entry for each of the network's links, in their order.
  served: Set<Text>,
}

// The students who hold acceptable copies, the uncollected ones among those copies, and how many
// of each edition are left.
type Start { served: Set<Text>, reserved: Shares, spare: Map<Text, Int> }

// Numbers of students, by course and edition.
type Shares = Map<(Text, Text), Int>

// A student whose reservation is unacceptable is left out if there's no other copy for them.
pub fn propose(desk: Desk) -> Proposal {
  claim rules.is_in_request_order(desk, result.arrangement.keys())

  var plan = Plan.new(desk)

  // Promises go first, so that no newcomer can take the copy that one depends on.
  for student, course in desk.requests {
    if desk.reservations.has(student) and not plan.served.has(student) {
      plan.serve(student, course)
    }
  }

  for student, course in desk.requests {
    if not desk.reservations.has(student) { plan.serve(student, course) }
  }

  Proposal {
    arrangement: hand_out(desk, plan.served, plan.shares()),
    scarce: plan.scarce_editions(),
  }
}

// Collected copies and their holders are left out of the shares, so that no chain can move them.
fn Start.new(desk: Desk) -> Start {
  var served = Set<Text>(), reserved = empty_shares(desk), spare = count_copies(desk)
  for student, course in desk.requests {
    reservation = desk.reservations.get(student) else continue
    if not desk.can_use(student, reservation.barcode) { continue }
    edition = desk.copies[reservation.barcode]
    served.add(student)
    spare[edition] -= 1
    if reservation.status is :reserved { reserved[(course, edition)] += 1 }
  }

  Start { served, reserved, spare }
}

fn empty_shares(desk: Desk) -> Shares {
  var shares = Shares()
  for course, accepted in desk.courses {
    for edition in accepted { shares[(course, edition)] = 0 }
  }

  shares
}

fn count_copies(desk: Desk) -> Map<Text, Int> {
  var copies = Map<Text, Int>()
  for _, edition in desk.copies { copies.increment(edition) }
  copies
}

fn Plan.new(desk: Desk) -> Plan {
  Start { served, reserved, spare } = Start.new(desk)
  var network = Network.new(), courses = Map<Text, NodeId>(), editions = Map<Text, NodeId>()
  for course, _ in desk.courses { courses[course] = network.add_course() }
  for (course, edition), students in reserved {
    node = editions.get_or_insert_by(edition, () => network.add_edition(spare.get(edition) else 0))
    network.accept(courses[course], node, students)
  }

  Plan { network, courses, editions, reserved, served }
}

// Serves one more student, unless no reshuffle can.
fn Plan.serve(edit self, student: Str, course: Str) {
  if @network.place(@courses[course]) { @served.add(student) }
}

fn Plan.shares(self) -> Shares {
  var shares = copy @reserved
  for at, link in @network.links { shares.value_at(at) = link.students }
  shares
}

fn Plan.scarce_editions(self) -> Set<Text> {
  Set.of(@editions.keys().filter(edition => @network.is_exhausted(@editions[edition])))
}

// Gives each served student their own copy if they can keep it, and otherwise the first free copy
// of the first edition that their course has a share of.
fn hand_out(desk: Desk, served: Set<Text>, take shares: Shares) -> Map<Text, Text> {
  claim rules.is_in_request_order(desk, result.keys())

  kept = keep_reservations(desk, edit shares)
  var shelves = free_copies(desk, Set.of(kept.values())), arrangement = Map<Text, Text>()
  for student, course in desk.requests {
    invariant rules.is_in_request_order(desk, arrangement.keys())
    invariant every given, _ in arrangement {
      rules.turn(desk, given) < desk.requests.size - _rest.size()
    }

    if kept.get(student) is some(barcode) {
      arrangement[student] = barcode
    } else if served.has(student) {
      edition = desk.courses[course].first_where(edition => shares[(course, edition)] > 0)
        else panic("a course has a share for each student who was placed")
      shares[(course, edition)] -= 1
      arrangement[student] = shelves[edition].pop_front() else panic("each share has a copy")
    }
  }

  arrangement
}

// Returns the reservations that stay as they are, and takes them out of the shares. If a course's
// share of an edition has shrunk, its earliest requests are the ones that stay.
fn keep_reservations(desk: Desk, edit shares: Shares) -> Map<Text, Text> {
  var kept = Map<Text, Text>()
  for student, course in desk.requests {
    reservation = desk.reservations.get(student) else continue
    if not desk.can_use(student, reservation.barcode) { continue }
    if reservation.status is :reserved {
      edit share = shares[(course, desk.copies[reservation.barcode])]
      if share == 0 { continue }
      share -= 1
    }

    kept[student] = reservation.barcode
  }

  kept
}

// Returns each edition's barcodes that aren't taken, in the order that they were added.
fn free_copies(desk: Desk, taken: Set<Text>) -> Map<Text, Deque<Text>> {
  var shelves = Map<Text, Deque<Text>>()
  for barcode, edition in desk.copies {
    if not taken.has(barcode) { shelves.get_or_insert(edition, Deque()).push_back(barcode) }
  }

  shelves
}
