import ./helpers { above, same, site }

test "contexts are merged by way of others, whichever way round the notes are" {
  group_of = group_contexts(site([1, 2, 3, 4, 5], [same(1, 2), same(4, 3), same(2, 3)]))
  expect [2, 3, 4].all(context => group_of[context] == group_of[1])
  expect group_of[5] != group_of[1]
}

test "a note about order merges nothing" {
  group_of = group_contexts(site([1, 2], [above(1, 2), above(2, 1)]))
  expect group_of[1] != group_of[2]
}

test "a note that's repeated, or equates a context with itself, changes nothing" {
  group_of = group_contexts(site([1, 2, 3], [same(1, 2), same(2, 1), same(3, 3)]))
  expect group_of[1] == group_of[2] and group_of[3] != group_of[1]
}
