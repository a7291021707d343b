// What the search knows as it goes, and why a dead end is final, for the proofs in holdings.stet.

part of holdings

spec fn Holdings.zone_of(self, holder: Int) -> Int? { @zones[@edition_held(holder)] }

spec fn Holdings.keeps_zones(self, arrangement: [Int]) -> Bool {
  every holder, held in arrangement {
    if @is_student(holder) { @zones[@edition_of[held]] == @zone_of(holder) }
  }
}

// How many editions the search reached before this one.
spec fn rank(reach: Reach, edition: Int) -> Int {
  reach.editions.find(edition) else reach.editions.size
}

// Each edition's taker is the start, or has an edition that was reached earlier.
spec fn Holdings.is_tree(self, start: Int, course: Int, reach: Reach) -> Bool {
  reach.takers.size == @zones.size and every edition, found in reach.takers {
    if found is some(taker) {
      @zones[edition] == @zone_of(start)
        and if taker == start {
          @accepted[course].has(edition)
        } else {
          @is_student(taker)
            and @allows(taker, edition)
            and rank(reach, @edition_held(taker)) < rank(reach, edition)
        }
    }
  }
}

// Each of these editions that's in the zone has been reached.
spec fn Holdings.covers(self, reached: [Int], zone: Int?, editions: [Int]) -> Bool {
  every edition in editions {
    if @zones[edition] == zone { reached.has(edition) }
  }
}

// The holder is a student, and each edition in the zone that they could take has been reached.
spec fn Holdings.is_confined(self, reached: [Int], zone: Int?, holder: Int) -> Bool {
  @is_student(holder) and every edition in 0..@zones.size {
    if @zones[edition] == zone and @allows(holder, edition) { reached.has(edition) }
  }
}

spec fn Holdings.is_dead_end(self, start: Int, course: Int, reach: Reach) -> Bool {
  not reach.editions.has(@edition_held(start))
    and @covers(reach.editions, @zone_of(start), @accepted[course])
    and every holder in 0..@needs.size {
      if reach.editions.has(@edition_held(holder)) {
        @is_confined(reach.editions, @zone_of(start), holder)
      }
    }
}

// A student gets one of these editions just if they have one now.
spec fn Holdings.keeps_apart(self, arrangement: [Int], editions: [Int]) -> Bool {
  every holder, held in arrangement {
    if @is_student(holder) {
      editions.has(@edition_of[held]) == editions.has(@edition_held(holder))
    }
  }
}

proof fn dead_end_is_closed(holdings: Holdings, start: Int, course: Int, reach: Reach) {
  require holdings.needs.get(start) == :acceptable_or_own(course), holdings.has_true_zones()
  require holdings.is_tree(start, course, reach), holdings.is_dead_end(start, course, reach)
  claim every arrangement: [Int] {
    if holdings.fits(arrangement) { holdings.keeps_apart(arrangement, reach.editions) }
  } by {
    leaves_no_room(holdings, arrangement, reach.editions)
  }

  claim holdings.rules_out(start, course)
}

// If those who have these editions all get them again, they use up every copy.
proof fn leaves_no_room(holdings: Holdings, arrangement: [Int], editions: [Int]) {
  require holdings.fits(arrangement)
  require every holder, held in arrangement {
    if editions.has(holdings.edition_held(holder)) {
      holdings.is_student(holder) and editions.has(holdings.edition_of[held])
    }
  }

  claim holdings.keeps_apart(arrangement, editions)

  copies = range_list(0, arrangement.size).filter(held => editions.has(holdings.edition_of[held]))
  prove every held in 0..arrangement.size {
    copies.has(held) == editions.has(holdings.edition_of[held])
  }

  prove copies.all_distinct(held => held)
  pigeonhole(copies, held => arrangement[holdings.holder_of[held]], copies)
}
