// Returns the look-alikes of a desk that owns the first editions, and accepts the second.
fn look_alikes_among(owned: List<Text>, accepted: List<Text>) -> List<List<Text>> {
  var desk = Desk.new()
  for at, edition in owned { desk.add_copy("c{at}", edition) }
  for at, edition in accepted { desk.accept_edition("k{at}", edition) }
  similar_editions(desk)
}

test "names that differ in hyphens, spaces or case look alike, in either file" {
  names: List<Text> = ["calc-8e", each("calc8e", "calc 8e", "CALC-8E", "-Calc - 8E")]
  split = each(0..3)
  expect look_alikes_among(copy names[..split], copy names[split..]) == [names]
}

test "each set is listed once, with each of its spellings once" {
  expect look_alikes_among(["a-1", "b-1", "c-1", "A1", "a-1"], ["b1", "c-1", "a 1", "A1", "d-1"])
    == [["a-1", "A1", "a 1"], ["b-1", "b1"]]
}

test "no other difference is overlooked" {
  other = each("éco_8e", "éco.8e", "éco\u{2013}8e", "éco\u{a0}8e", "éco\t8e", "Éco-8e", "éco-9e")
  expect look_alikes_among(["éco-8e"], [other]).is_empty()
}
