// Finds acceptable copies for holders of unacceptable ones, and leaves no holder with nothing.
//
// The network can't decide this, since there a student gives up an unacceptable copy before anyone
// knows that they'll get another. Here everyone always has a copy, and can only exchange it.
//
// Copies, editions and courses are numbered from 0. A holder has the number of their own copy.

part proofs/holdings

// What a holder may end up with.
pub type Need =
  | anything  // Nobody was promised this copy, so its holder is only a stand-in.
  | own_copy  // It's collected.
  | acceptable(course: Int)
  | acceptable_or_own(course: Int)  // Any copy of their own edition will do until the end.

// What came of trying to replace a holder's copy.
pub type Replacement =
  | replaced
  | ruled_out   // No arrangement gives them an acceptable copy.
  | not_needed  // Their copy is collected, or they're already sure of an acceptable one.

pub type Holdings {
  pub readonly edition_of: List<Int>,      // By copy.
  pub readonly accepted: List<List<Int>>,  // Each course's editions.
  pub readonly needs: List<Need>,          // By holder.
  pub readonly copy_of: List<Int>,         // What each holder has now.
  holder_of: List<Int>,                    // Who has each copy now.
  copies: List<List<Int>>,                 // By edition.

  // No arrangement takes a holder out of their edition's zone, so a search needn't leave it. A zone
  // is named for the holder whose failed search found it.
  zones: List<Int?>,
}
  claim @copy_of.size == @needs.size, @holder_of.size == @needs.size, @zones.size == @copies.size
  claim is_numbered(@copies.size, @edition_of, @accepted, @needs)
  claim every holder, held in @copy_of { @holder_of.get(held) == holder }
  claim every held, holder in @holder_of { @copy_of.get(holder) == held }
  claim every held, edition in @edition_of { @copies[edition].has(held) }
  claim every edition, shelf in @copies {
    every held in shelf { @edition_of.get(held) == edition }
  }

// The editions that a search has reached, in order, and for each a holder who could take a copy.
type Reach { editions: List<Int>, takers: List<Int?> }
  claim @editions.all_distinct(edition => edition)
  claim every edition in @editions { 0 <= edition < @takers.size }
  claim every edition, taker in @takers { (taker is not none) == @editions.has(edition) }

// Everyone starts with their own copy.
pub fn Holdings.new(
  editions: Size,
  take edition_of: List<Int>,
  take accepted: List<List<Int>>,
  take needs: List<Need>,
) -> Holdings {
  proved require is_numbered(editions, edition_of, accepted, needs)
  claim result.edition_of == old edition_of,
    result.accepted == old accepted,
    result.needs == old needs
  claim every holder, held in result.copy_of { held == holder }
  claim result.has_true_zones()

  var copies = List.filled(editions, List<Int>())
  for at, edition in edition_of { copies[edition].push(at) }
  own = List.filled_by(edition_of.size, at => at)
  zones = List<Int?>.filled(editions, none)
  Holdings { edition_of, accepted, needs, copy_of: own, holder_of: own, copies, zones }
}

// Gives a holder an acceptable copy for good, if any arrangement can. Nobody else's need changes.
pub fn Holdings.replace(edit self, holder: Int) -> Replacement {
  proved require 0 <= holder < @needs.size, @meets_needs(), @has_true_zones()
  claim @meets_needs(), @has_true_zones()
  claim @edition_of == old @edition_of, @accepted == old @accepted, @needs.size == old @needs.size
  claim every other, need in @needs { other == holder or need == (old @needs)[other] }
  claim if (old @needs)[holder] is :acceptable_or_own(course) {
    (result is :replaced and @needs[holder] == :acceptable(course))
      or (result is :ruled_out
        and @needs[holder] == :acceptable_or_own(course)
        and (old self).rules_out(holder, course))
  } else {
    result is :not_needed and @needs[holder] == (old @needs)[holder]
  }

  claim never panics
  claim terminates

  :acceptable_or_own(course) = @needs[holder] else return :not_needed
  if not @accepted[course].has(@edition_held(holder)) {
    (reach, found) = @search(holder, course)
    last = found else {
      proof dead_end_is_closed(self, holder, course, reach)
      for at, edition in reach.editions {
        invariant every each, zone in @zones {
          zone == if reach.editions[..at].has(each) { some(holder) } else { (old @zones)[each] }
        }

        @zones[edition] = holder
      }

      return :ruled_out
    }

    @follow_chain(holder, reach, last)
  }

  @needs[holder] = :acceptable(course)
  :replaced
}

// Gives everyone who has a copy of their own edition their own copy.
pub fn Holdings.restore_own_copies(edit self) {
  claim @edition_of == old @edition_of, @accepted == old @accepted, @needs == old @needs
  claim every holder in 0..@needs.size { @edition_held(holder) == (old self).edition_held(holder) }
  claim every holder, held in @copy_of {
    held == holder or @edition_of[held] != @edition_of[holder]
  }

  for holder in 0..@needs.size {
    if @edition_held(holder) == @edition_of[holder] { @exchange(holder, @holder_of[holder]) }
  }
}

pub fn Holdings.edition_held(self, holder: Int) -> Int { @edition_of[@copy_of[holder]] }

// There's a need for each copy, and every edition and course that's named exists.
pub spec fn is_numbered(
  editions: Int,
  edition_of: [Int],
  accepted: [List<Int>],
  needs: [Need],
) -> Bool {
  needs.size == edition_of.size
    and (every edition in edition_of { 0 <= edition < editions })
    and (every listed in accepted {
      every edition in listed { 0 <= edition < editions }
    })
    and every need in needs {
      if need is :acceptable(course) | :acceptable_or_own(course) { 0 <= course < accepted.size }
    }
}

pub spec fn Holdings.allows(self, holder: Int, edition: Int) -> Bool {
  match @needs[holder] {
    :anything => true
    :own_copy => edition == @edition_of[holder]
    :acceptable(course) => @accepted[course].has(edition)
    :acceptable_or_own(course) => @accepted[course].has(edition) or edition == @edition_of[holder]
  }
}

pub spec fn Holdings.meets_needs(self) -> Bool {
  every holder in 0..@needs.size { @allows(holder, @edition_held(holder)) }
}

pub spec fn Holdings.is_student(self, holder: Int) -> Bool {
  0 <= holder < @needs.size and @needs[holder] is not :anything
}

// An arrangement lists each holder's copy. This one gives every student a different copy that meets
// their need.
pub spec fn Holdings.fits(self, arrangement: [Int]) -> Bool {
  arrangement.size == @needs.size and every holder, held in arrangement {
    if @is_student(holder) {
      0 <= held < @needs.size
        and @allows(holder, @edition_of[held])
        and every other, other_held in arrangement {
          if @is_student(other) { other == holder or other_held != held }
        }
    }
  }
}

// No arrangement that fits gives this holder a copy that the course accepts.
pub spec fn Holdings.rules_out(self, holder: Int, course: Int) -> Bool {
  every arrangement: [Int] {
    if @fits(arrangement) { not @accepted[course].has(@edition_of[arrangement[holder]]) }
  }
}

// No arrangement that fits takes a student out of their zone.
pub spec fn Holdings.has_true_zones(self) -> Bool {
  every arrangement: [Int] {
    if @fits(arrangement) { @keeps_zones(arrangement) }
  }
}

// A breadth-first search for a chain of moves that ends at a free copy, or at the one that `start`
// gives up. Returns the editions that it reached, and that copy's holder if there's such a chain.
fn Holdings.search(self, start: Int, start_course: Int) -> (Reach, Int?) {
  proved require @needs.get(start) == :acceptable_or_own(start_course), @meets_needs()
  proved require not @accepted[start_course].has(@edition_held(start))
  claim @is_tree(start, start_course, result.0)
  claim if result.1 is some(last) {
    (last == start or @needs.get(last) == :anything) and result.0.editions.has(@edition_held(last))
  } else {
    @is_dead_end(start, start_course, result.0)
  }

  claim never panics
  claim terminates

  home = @edition_held(start)
  zone = @zones[home]
  var reach = Reach { editions: [], takers: List<Int?>.filled(@zones.size, none) }
  var is_offered = List.filled(@accepted.size, false), done = 0
  @offer(edit reach, zone, start, @accepted[start_course])
  while done < reach.editions.size {
    decreases @zones.size - done

    proof pigeonhole_in_range(reach.editions, edition => edition, 0, @zones.size)
    edition = reach.editions[done]
    for at, held in @copies[edition] {
      invariant @is_tree(start, start_course, reach), not reach.editions.has(home)
      invariant every course, is_done in is_offered {
        if is_done { @covers(reach.editions, zone, @accepted[course]) }
      }

      invariant every earlier in reach.editions[..done] {
        every each in @copies[earlier] { @is_confined(reach.editions, zone, @holder_of[each]) }
      }

      invariant every each in @copies[edition][..at] {
        @is_confined(reach.editions, zone, @holder_of[each])
      }

      holder = @holder_of[held]
      need = @needs[holder]
      if need is :anything { return (reach, holder) }
      if need is :acceptable_or_own(_) { @offer(edit reach, zone, holder, [@edition_of[holder]]) }
      if need is :acceptable(course) | :acceptable_or_own(course) and not is_offered[course] {
        is_offered[course] = true
        @offer(edit reach, zone, holder, @accepted[course])
      }

      if reach.takers[home] is not none { return (reach, start) }
    }

    done += 1
  }

  (reach, none)
}

// Makes a holder the taker of each of these editions that's in the zone, and has none yet.
fn Holdings.offer(self, edit reach: Reach, zone: Int?, holder: Int, editions: [Int]) {
  proved require reach.takers.size == @zones.size,
    every edition in editions { 0 <= edition < @zones.size }
  claim reach.takers.size == @zones.size, (old reach.editions).is_prefix_of(reach.editions)
  claim every edition, taker in reach.takers {
    taker
      == if (old reach.takers)[edition] is none
          and editions.has(edition)
          and @zones[edition] == zone {
            some(holder)
          } else {
            (old reach.takers)[edition]
          }
  }

  claim never panics

  for edition in editions {
    if reach.takers[edition] is none and @zones[edition] == zone {
      reach.takers[edition] = holder
      reach.editions.push(edition)
    }
  }
}

// `start` takes the copy at the chain's end, and exchanges their way back to an acceptable one.
fn Holdings.follow_chain(edit self, start: Int, reach: Reach, last: Int) {
  proved require @needs.get(start) is some(:acceptable_or_own(course))
    and @is_tree(start, course, reach)
  proved require last == start or @needs.get(last) == :anything
  proved require reach.editions.has(@edition_held(last)), @meets_needs()
  claim identical(self, Holdings { ..old self, copy_of: @copy_of, holder_of: @holder_of })
  claim @meets_needs()
  claim if @needs[start] is :acceptable_or_own(course) {
    @accepted[course].has(@edition_held(start))
  }

  claim every holder in 0..@needs.size { @zone_of(holder) == (old self).zone_of(holder) }
  claim never panics
  claim terminates

  @exchange(start, last)
  loop {
    decreases rank(reach, @edition_held(start))
    invariant reach.editions.has(@edition_held(start))
    invariant every holder in 0..@needs.size {
      holder == start or @allows(holder, @edition_held(holder))
    }

    // A holder only moves once the chain has passed their edition.
    invariant every holder in 0..@needs.size {
      holder == start
        or @copy_of[holder] == (old @copy_of)[holder]
        or rank(reach, (old self).edition_held(holder)) >= rank(reach, @edition_held(start))
    }

    taker = reach.takers[@edition_held(start)]
      else panic("a chain stays in the editions that were reached")
    if taker == start { return }
    @exchange(start, taker)
  }
}

fn Holdings.exchange(edit self, holder: Int, other: Int) {
  proved require 0 <= holder < @needs.size, 0 <= other < @needs.size
  claim identical(self, Holdings { ..old self, copy_of: @copy_of, holder_of: @holder_of })
  claim @copy_of[holder] == (old @copy_of)[other], @copy_of[other] == (old @copy_of)[holder]
  claim every each, held in @copy_of {
    each == holder or each == other or held == (old @copy_of)[each]
  }

  @holder_of.swap(@copy_of[holder], @copy_of[other])
  @copy_of.swap(holder, other)
}
