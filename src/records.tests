import ./helpers { above, coin, intrusive_coin, same, site, wall }

test "sound records are accepted, and so are none at all" {
  site([]).validate()
  site([7, -3], [above(7, -3)], [coin(7, 98)], [wall(-3, 64, 64), wall(7, none, none)]).validate()
}

test "a context that's listed twice is refused" {
  expect site([1, 2, 1]).validate() fails :repeated_context(2)
}

test "a record that names an unlisted context is refused" {
  expect site([1, 2], [above(1, 2), above(3, 2)]).validate() fails :unknown_context_in_note(1)
  expect site([1, 2], [same(1, 3)]).validate() fails :unknown_context_in_note(0)
  expect site([1], finds: [coin(1, 5), coin(3, 5)]).validate() fails :unknown_context_in_find(1)
  expect site([1], structures: [wall(3, 1, 2)]).validate() fails :unknown_context_in_structure(0)
}

test "an intrusive find isn't looked at" { site([1], finds: [intrusive_coin(3, 5)]).validate() }

test "a structure's dates can't be backward" {
  records = site([1], structures: [wall(1, -44, -27), wall(1, -27, -44)])
  expect records.validate() fails :structure_ends_before_it_begins(1)
}
