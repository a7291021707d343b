// Finds acceptable copies for holders of unacceptable ones, without leaving any holder with
// nothing.
//
// The network can't decide this, since there a student gives up an unacceptable copy before anyone
// knows that they'll get another. Here everyone always has a copy, and can only exchange it.
//
// Copies, editions and courses are numbered from 0. A holder has the number of their own copy.

// What a holder may end up with.
pub type Need =
  | anything  // Nobody was promised this copy, so its holder is only a stand-in.
  | own_copy  // It's collected.
  | acceptable(course: Int)
  | acceptable_or_own(course: Int)  // Any copy of their own edition will do until the end.

pub type Holdings {
  pub readonly edition_of: List<Int>,      // By copy.
  pub readonly accepted: List<List<Int>>,  // Each course's editions.
  pub readonly needs: List<Need>,          // By holder.
  pub readonly copy_of: List<Int>,         // What each holder has now.
  holder_of: List<Int>,                    // Who has each copy now.
  copies: List<List<Int>>,                 // By edition.

  // No arrangement takes a holder out of their edition's zone, so a search needn't leave it. A zone
  // is named for the holder whose failed search found it.
  zones: List<Int?>,
}

// The editions that a search has reached, in order, and for each a holder who could take a copy.
type Reach { editions: List<Int>, takers: List<Int?> }

// Everyone starts with their own copy.
pub fn Holdings.new(
  editions: Size,
  take edition_of: List<Int>,
  take accepted: List<List<Int>>,
  take needs: List<Need>,
) -> Holdings {
  var copies = List.filled(editions, List<Int>())
  for at, edition in edition_of { copies[edition].push(at) }
  own = List.filled_by(edition_of.size, at => at)
  zones = List<Int?>.filled(editions, none)
  Holdings { edition_of, accepted, needs, copy_of: own, holder_of: own, copies, zones }
}

// Gives a holder an acceptable copy for good, if they've none yet and any arrangement can.
pub fn Holdings.replace(edit self, holder: Int) {
  :acceptable_or_own(course) = @needs[holder] else return
  if not @accepted[course].has(@edition_held(holder)) {
    (reach, found) = @search(holder, course)
    last = found else {
      for edition in reach.editions { @zones[edition] = holder }
      return
    }

    @follow_chain(holder, reach, last)
  }

  @needs[holder] = :acceptable(course)
}

// Gives everyone who has a copy of their own edition their own copy.
pub fn Holdings.restore_own_copies(edit self) {
  for holder in 0..@needs.size {
    if @edition_held(holder) == @edition_of[holder] { @exchange(holder, @holder_of[holder]) }
  }
}

fn Holdings.edition_held(self, holder: Int) -> Int { @edition_of[@copy_of[holder]] }

// A breadth-first search for a chain of moves that ends at a free copy, or at the one that `start`
// gives up. Returns the editions that it reached, and that copy's holder if there's such a chain.
fn Holdings.search(self, start: Int, start_course: Int) -> (Reach, Int?) {
  home = @edition_held(start)
  zone = @zones[home]
  var reach = Reach { editions: [], takers: List<Int?>.filled(@zones.size, none) }
  var is_offered = List.filled(@accepted.size, false), done = 0
  @offer(edit reach, zone, start, @accepted[start_course])
  while done < reach.editions.size {
    for held in @copies[reach.editions[done]] {
      holder = @holder_of[held]
      need = @needs[holder]
      if need is :anything { return (reach, holder) }
      if need is :acceptable_or_own(_) { @offer(edit reach, zone, holder, [@edition_of[holder]]) }
      if need is :acceptable(course) | :acceptable_or_own(course) and not is_offered[course] {
        is_offered[course] = true
        @offer(edit reach, zone, holder, @accepted[course])
      }

      if reach.takers[home] is not none { return (reach, start) }
    }

    done += 1
  }

  (reach, none)
}

// Makes a holder the taker of each of these editions that's in the zone, and has none yet.
fn Holdings.offer(self, edit reach: Reach, zone: Int?, holder: Int, editions: [Int]) {
  for edition in editions {
    if reach.takers[edition] is none and @zones[edition] == zone {
      reach.takers[edition] = holder
      reach.editions.push(edition)
    }
  }
}

// `start` takes the copy at the chain's end, and exchanges their way back to an acceptable one.
fn Holdings.follow_chain(edit self, start: Int, reach: Reach, last: Int) {
  @exchange(start, last)
  loop {
    taker = reach.takers[@edition_held(start)]
      else panic("a chain stays in the editions that were reached")
    if taker == start { return }
    @exchange(start, taker)
  }
}

fn Holdings.exchange(edit self, holder: Int, other: Int) {
  @holder_of.swap(@copy_of[holder], @copy_of[other])
  @copy_of.swap(holder, other)
}
