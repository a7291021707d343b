// How the holdings' numbers follow from the desk's records, for the proofs in stranding.stet.

part of stranding

spec fn own_number(desk: Desk, copies: Copies, student: Str) -> Int {
  reservation = desk.reservations.get(student) else return -1
  copies.position(reservation.barcode) else -1
}

spec fn course_number(desk: Desk, student: Str) -> Int {
  course = desk.requests.get(student) else return -1
  desk.courses.position(course) else -1
}

// The student holds an unacceptable copy that they haven't collected.
spec fn is_movable_misfit(desk: Desk, student: Str) -> Bool {
  desk.reservations.has(student)
    and not desk.has_collected(student)
    and not rules.holds_acceptable_copy(desk, student)
}

spec fn holds_withdrawn_copy(desk: Desk, student: Str) -> Bool {
  desk.reservations.get(student) is some(reservation) and not desk.copies.has(reservation.barcode)
}

spec fn holders_of_withdrawn(desk: Desk) -> [Text] {
  desk.requests.keys().filter(student => holds_withdrawn_copy(desk, student))
}

spec fn lists_every_copy(desk: Desk, copies: Copies) -> Bool {
  (every barcode, _ in desk.copies { copies.has(barcode) })
    and (every _, reservation in desk.reservations { copies.has(reservation.barcode) })
    and every barcode, edition in copies { edition == desk.copies.get(barcode) }
}

spec fn accepts(editions: [Text], edition: Text?) -> Bool {
  edition is some(name) and editions.has(name)
}

// Each course accepts the same copies in both.
spec fn models(desk: Desk, copies: Copies, holdings: Holdings) -> Bool {
  lists_every_copy(desk, copies)
    and holdings.edition_of.size == copies.size
    and holdings.accepted.size == desk.courses.size
    and every course, listed in holdings.accepted {
      every at, edition in holdings.edition_of {
        listed.has(edition) == accepts(desk.courses.value_at(course), copies.value_at(at))
      }
    }
}

spec fn need_of(desk: Desk, replaced: [Text], student: Str) -> Need {
  if desk.has_collected(student) { return :own_copy }
  course = course_number(desk, student)
  if is_movable_misfit(desk, student) and not replaced.has(student) {
    :acceptable_or_own(course)
  } else {
    :acceptable(course)
  }
}

// Each student with a reservation has their need, and every other holder is a stand-in.
spec fn has_needs(desk: Desk, copies: Copies, holdings: Holdings, replaced: [Text]) -> Bool {
  holdings.needs.size == copies.size
    and (every student, _ in desk.reservations {
      holdings.needs.get(own_number(desk, copies, student)) == need_of(desk, replaced, student)
    })
    and every at, need in holdings.needs {
      need is :anything
        or any _, reservation in desk.reservations { reservation.barcode == copies.key_at(at) }
    }
}

spec fn lists_acceptable_copies(
  desk: Desk,
  copies: Copies,
  holdings: Holdings,
  served: Map<Text, Text>,
) -> Bool {
  (every student, _ in served { desk.reservations.has(student) })
    and every student, _ in desk.reservations {
      barcode = copies.key_at(holdings.copy_of[own_number(desk, copies, student)])
      served.get(student)
        == if rules.is_acceptable(desk, student, barcode) { some(barcode) } else { none }
    }
}

// The number of the copy that an arrangement gives to this holder, or -1 for a stand-in.
spec fn number_given(desk: Desk, copies: Copies, arrangement: Map<Text, Text>, holder: Int) -> Int {
  entry = desk.reservations.entry_list()
      .first_where(entry => own_number(desk, copies, entry.key) == holder)
    else return -1
  barcode = arrangement.get(entry.key) else return -1
  copies.position(barcode) else -1
}

proof fn ruled_out_is_irreplaceable(
  desk: Desk,
  copies: Copies,
  holdings: Holdings,
  replaced: [Text],
  student: Text,
) {
  require models(desk, copies, holdings),
    has_needs(desk, copies, holdings, replaced),
    desk.reservations.has(student)
  require every earlier in replaced {
    holds_withdrawn_copy(desk, earlier)
      or (desk.reservations.has(earlier) and rules.turn(desk, earlier) < rules.turn(desk, student))
  }

  require holdings.rules_out(own_number(desk, copies, student), course_number(desk, student))
  claim rules.is_irreplaceable(desk, replaced, student)
  claim if holds_withdrawn_copy(desk, student)
      and every earlier in replaced { holds_withdrawn_copy(desk, earlier) } {
    rules.has_no_tolerable_answer(desk)
  }

  prove every other: Map<Text, Text> {
    if rules.is_tolerable(desk, other)
        and every earlier in replaced { rules.gets_acceptable_copy(desk, other, earlier) } {
      not rules.gets_acceptable_copy(desk, other, student)
    }
  } by {
    numbers =
      range_list(0, holdings.needs.size).map(holder => number_given(desk, copies, other, holder))
    prove every name, _ in desk.reservations {
      other.get(name) is some(barcode)
        and copies.position(barcode) == numbers[own_number(desk, copies, name)]
    }

    prove holdings.fits(numbers)
  }
}

pub proof fn still_irreplaceable(desk: Desk, served: [Text], more: [Text]) {
  require every student in served {
    if desk.reservations.has(student) { more.has(student) }
  }

  claim every student: Text {
    if rules.is_irreplaceable(desk, served, student) { rules.is_irreplaceable(desk, more, student) }
  }
}

proof fn serves_the_replaced(
  desk: Desk,
  copies: Copies,
  holdings: Holdings,
  replaced: [Text],
  served: Map<Text, Text>,
) {
  require models(desk, copies, holdings),
    holdings.meets_needs(),
    has_needs(desk, copies, holdings, replaced)
  require every holder, at in holdings.copy_of {
    at == holder or holdings.edition_of[at] != holdings.edition_of[holder]
  }

  require lists_acceptable_copies(desk, copies, holdings, served)
  require every student in replaced { is_movable_misfit(desk, student) }
  claim strands_the_rest(desk, served)
  claim every student, _ in desk.reservations {
    if rules.holds_acceptable_copy(desk, student) or replaced.has(student) { served.has(student) }
  }

  prove every student, _ in desk.reservations {
    holder = own_number(desk, copies, student)
    holdings.allows(holder, holdings.edition_held(holder))
      and if desk.has_collected(student) or not served.has(student) {
        holdings.copy_of[holder] == holder
      }
  }
}
