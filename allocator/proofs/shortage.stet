// Why a student who can't be placed can't be served in any other way either: the full courses'
// students already need every copy of the editions that those courses accept.

part of planner

// The student is served, or else couldn't be except at the cost of someone who's ahead of them.
spec fn Plan.is_decided(self, desk: Desk, student: Str) -> Bool {
  @served.has(student)
    or (@is_stuck(desk, student) and rules.would_displace(desk, @served.keys(), student))
}

proof fn stuck_would_displace(plan: Plan, desk: Desk, student: Text) {
  require plan.is_for(desk), plan.is_stuck(desk, student), not plan.served.has(student)
  require every served in plan.served { rules.is_ahead(desk, served, student) }
  claim rules.would_displace(desk, plan.served.keys(), student)

  prove every other: Map<Text, Text> {
    if rules.is_possible(desk, other) and other.has(student) {
      any loser in plan.served.keys() { not other.has(loser) }
    }
  } by {
    someone_loses(plan, desk, student, other)
  }
}

proof fn still_would_displace(desk: Desk, served: [Text], more: [Text]) {
  require every student in served { more.has(student) }
  claim every student: Text {
    if rules.would_displace(desk, served, student) { rules.would_displace(desk, more, student) }
  }
}

proof fn someone_loses(plan: Plan, desk: Desk, student: Text, other: Map<Text, Text>) {
  require plan.is_for(desk), plan.is_stuck(desk, student), not plan.served.has(student)
  require rules.is_possible(desk, other), other.has(student)
  claim any loser in plan.served.keys() { not other.has(loser) }

  full = plan.courses.keys().filter(course => plan.is_full(course))
  scarce = plan.editions.keys().filter(edition => plan.is_scarce(edition))
  prove every course: Text { full.has(course) == plan.is_full(course) }
  prove every edition: Text { scarce.has(edition) == plan.is_scarce(edition) }
  no_copy_is_left(plan, desk, full, scarce)
  copies_limit_students(desk, other, scarce)
  full_accepts_only_scarce(plan, desk)

  if every served in plan.served.keys() { other.has(served) } {
    requests = desk.requests.entry_list()
    prove every name, course in desk.requests {
      if full.has(course) and other.has(name) { gets_one_of(desk, other, scarce, name) }
    }

    prove every name, _ in desk.requests {
      if is_settled_with(desk, scarce, name) { gets_one_of(desk, other, scarce, name) }
    }

    prove not is_settled(desk, student), gets_one_of(desk, other, scarce, student)
    prove every request in requests {
      Int(is_placed_in(desk, plan.served, full, request))
          + Int(is_settled_with(desk, scarce, request.key))
          + Int(request.key == student)
        <= Int(gets_one_of(desk, other, scarce, request.key))
    }

    prove requests.count(request => request.key == student) > 0
    counts_add_up(
      requests,
      request => is_placed_in(desk, plan.served, full, request),
      request => is_settled_with(desk, scarce, request.key),
      request => request.key == student,
      request => gets_one_of(desk, other, scarce, request.key),
    )
  }
}

spec fn is_placed_in(desk: Desk, served: Set<Text>, courses: [Text], request: Request) -> Bool {
  courses.has(request.value) and served.has(request.key) and not is_settled(desk, request.key)
}

spec fn is_settled_with(desk: Desk, editions: [Text], student: Str) -> Bool {
  is_settled(desk, student) and editions.has(desk.copies[desk.reservations[student].barcode])
}

spec fn gets_one_of(
  desk: Desk,
  arrangement: Map<Text, Text>,
  editions: [Text],
  student: Str,
) -> Bool {
  arrangement.get(student) is some(barcode)
    and desk.copies.get(barcode) is some(edition)
    and editions.has(edition)
}

spec fn placed_in(desk: Desk, served: Set<Text>, courses: [Text]) -> Int {
  desk.requests.entry_list().count(request => is_placed_in(desk, served, courses, request))
}

spec fn settled_with(desk: Desk, editions: [Text]) -> Int {
  desk.requests.entry_list().count(request => is_settled_with(desk, editions, request.key))
}

spec fn copies_of(desk: Desk, editions: [Text]) -> Int {
  desk.copies.entry_list().count(entry => editions.has(entry.value))
}

spec fn shares_of_courses(shares: [Share], courses: [Text]) -> Int {
  shares.sum(share => if courses.has(share.key.0) { share.value } else { 0 })
}

spec fn shares_of_editions(shares: [Share], editions: [Text]) -> Int {
  shares.sum(share => if editions.has(share.key.1) { share.value } else { 0 })
}

// Each scarce copy is collected, or goes to a student of a full course.
proof fn no_copy_is_left(plan: Plan, desk: Desk, full: [Text], scarce: [Text]) {
  require plan.is_for(desk)
  require full.all_distinct(course => course), scarce.all_distinct(edition => edition)
  require every course: Text { full.has(course) == plan.is_full(course) }
  require every edition: Text { scarce.has(edition) == plan.is_scarce(edition) }
  claim copies_of(desk, scarce) <= placed_in(desk, plan.served, full) + settled_with(desk, scarce)

  pairs = plan.reserved.entry_list()
  shares = range_list(0, pairs.size)
    .map(at => MapEntry { key: pairs[at].key, value: Int(plan.network.links[at].students) })
  loads_are_totals(plan.network, plan.courses, plan.editions, pairs, shares)
  prove every course in full {
    course_total(shares, course) == placed_in(desk, plan.served, [course])
  } by {
    counts_one_course(desk, plan.served, course)
  }

  prove every edition in scarce { slack(desk, shares, edition) == 0 }
  courses_add_up(desk, plan.served, shares, full)
  editions_add_up(desk, shares, scarce)
  prove every share in shares {
    share.value == 0 or (share.value > 0 and if scarce.has(share.key.1) { full.has(share.key.0) })
  }

  prove shares_of_editions(shares, scarce) <= shares_of_courses(shares, full)
}

proof fn counts_one_course(desk: Desk, served: Set<Text>, course: Text) {
  require includes_holders(desk, served)
  claim placed_in(desk, served, [course]) + collectors(desk, desk.requests.entry_list(), course)
    == tally(desk.requests, served.keys(), course)

  tally_counts_records(desk.requests, served.keys(), course)
}

proof fn courses_add_up(desk: Desk, served: Set<Text>, shares: [Share], courses: [Text]) {
  require courses.all_distinct(course => course)
  require every course in courses {
    course_total(shares, course) == placed_in(desk, served, [course])
  }

  claim shares_of_courses(shares, courses) == placed_in(desk, served, courses)

  last = courses.last() else return
  earlier = courses[..courses.size - 1]
  courses_add_up(desk, served, shares, earlier)
  prove courses == earlier + [last], not earlier.has(last)
  prove shares_of_courses(shares, courses)
    == shares_of_courses(shares, earlier) + course_total(shares, last)
}

proof fn editions_add_up(desk: Desk, shares: [Share], editions: [Text]) {
  require editions.all_distinct(edition => edition)
  require every edition in editions { slack(desk, shares, edition) == 0 }
  claim shares_of_editions(shares, editions) + settled_with(desk, editions)
    == copies_of(desk, editions)

  last = editions.last() else return
  earlier = editions[..editions.size - 1]
  editions_add_up(desk, shares, earlier)
  prove editions == earlier + [last], not earlier.has(last)
  prove shares_of_editions(shares, editions)
    == shares_of_editions(shares, earlier) + edition_total(shares, last)
  prove copies_of(desk, editions) == copies_of(desk, earlier) + stock(desk, last)
  prove settled_with(desk, editions)
    == settled_with(desk, earlier) + collected_copies(desk, desk.requests.entry_list(), last)
}

// No more students get one of these editions than there are copies of them.
proof fn copies_limit_students(desk: Desk, arrangement: Map<Text, Text>, editions: [Text]) {
  require rules.shares_no_copy(arrangement)
  claim desk.requests.entry_list()
      .count(request => gets_one_of(desk, arrangement, editions, request.key))
    <= copies_of(desk, editions)

  takers = desk.requests.entry_list()
    .filter(request => gets_one_of(desk, arrangement, editions, request.key))
  copies = desk.copies.entry_list().filter(entry => editions.has(entry.value))
  prove takers.all_distinct(request => request.key)
  pigeonhole(
    takers,
    request => arrangement.get(request.key) else "",
    copies.map(entry => entry.key),
  )
}

proof fn counts_add_up<T: Exact>(
  items: [T],
  first: fn(T) -> Bool,
  second: fn(T) -> Bool,
  third: fn(T) -> Bool,
  whole: fn(T) -> Bool,
) {
  require every item in items {
    Int(first(item)) + Int(second(item)) + Int(third(item)) <= Int(whole(item))
  }

  claim items.count(first) + items.count(second) + items.count(third) <= items.count(whole)
}
