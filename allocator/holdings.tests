// There's one copy of each edition, with the same number.
fn one_of_each(take accepted: List<List<Int>>, take needs: List<Need>) -> Holdings {
  Holdings.new(needs.size, List.filled_by(needs.size, at => at), accepted, needs)
}

test "a chain of moves may end at a free copy" {
  var holdings = one_of_each([[1], [1, 2]], [:acceptable_or_own(0), :acceptable(1), :anything])
  expect holdings.replace(0) == :replaced
  expect holdings.copy_of == [1, 2, 0]
}

test "a chain of moves may end at the copy that's given up, unless it needs a collected one" {
  (need, outcome, expected) = each(
    (Need.acceptable(1), Replacement.replaced, [1, 0]),
    (Need.own_copy, Replacement.ruled_out, [0, 1]),
  )
  var holdings = one_of_each([[1], [0, 1]], [:acceptable_or_own(0), need])
  expect holdings.replace(0) == outcome
  expect holdings.copy_of == expected
}

test "a holder who was only moved for another's sake can be sent back" {
  misfits = List.filled_by(3, course => Need.acceptable_or_own(course))
  var holdings =
    one_of_each([[2, 4], [3], [3], [4, 5]], misfits + [:anything, :acceptable(3), :anything])
  expect holdings.replace(0) == :replaced
  expect holdings.copy_of[..3] == [2, 1, 3]
  expect holdings.replace(1) == :replaced
  expect holdings.replace(2) == :ruled_out
  expect holdings.copy_of[..3] == [4, 3, 2]
}

test "a failed search makes a zone, inside which holders can still exchange" {
  var holdings = one_of_each(
    [[1], [2], [1]],
    [:acceptable_or_own(0), :acceptable_or_own(1), :acceptable_or_own(2)],
  )
  expect holdings.replace(0) == :ruled_out
  expect holdings.zones == [none, 0, 0]
  expect holdings.replace(1) == :replaced
  expect holdings.copy_of == [0, 2, 1]
}
