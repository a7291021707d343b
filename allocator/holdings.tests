// There's one copy of each edition, with the same number.
fn one_of_each(take accepted: List<List<Int>>, take needs: List<Need>) -> Holdings {
  Holdings.new(needs.size, List.filled_by(needs.size, at => at), accepted, needs)
}

test "a chain of moves may end at a free copy" {
  var holdings = one_of_each([[1], [1, 2]], [:acceptable_or_own(0), :acceptable(1), :anything])
  holdings.replace(0)
  expect holdings.copy_of == [1, 2, 0]
}

test "a chain of moves may end at the copy that's given up, unless it needs a collected one" {
  (need, expected) = each((Need.acceptable(1), [1, 0]), (Need.own_copy, [0, 1]))
  var holdings = one_of_each([[1], [0, 1]], [:acceptable_or_own(0), need])
  holdings.replace(0)
  expect holdings.copy_of == expected
}

test "a holder who was only moved for another's sake can be sent back" {
  misfits = List.filled_by(3, course => Need.acceptable_or_own(course))
  var holdings =
    one_of_each([[2, 4], [3], [3], [4, 5]], misfits + [:anything, :acceptable(3), :anything])
  holdings.replace(0)
  expect holdings.copy_of[..3] == [2, 1, 3]
  holdings.replace(1)
  holdings.replace(2)
  expect holdings.copy_of[..3] == [4, 3, 2]
}

test "a failed search makes a zone, inside which holders can still exchange" {
  var holdings = one_of_each(
    [[1], [2], [1]],
    [:acceptable_or_own(0), :acceptable_or_own(1), :acceptable_or_own(2)],
  )
  holdings.replace(0)
  expect holdings.zones == [none, 0, 0]
  holdings.replace(1)
  expect holdings.copy_of == [0, 2, 1]
}
