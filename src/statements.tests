import ./helpers { above, same, site }

fn loop_statements(notes: [Note]) -> List<List<List<Size>>> {
  find_draft_loops(site([1, 2, 3, 4, 5], notes))
    .map(found => found.statements.map(statement => statement.notes).sorted())
}

test "the four ways to write an order are one statement" {
  notes = [
    above(1, 2),
    Note { subject: 1, relation: :cuts, object: 2 },
    above(2, 1),
    Note { subject: 2, relation: :below, object: 1 },
    Note { subject: 2, relation: :cut_by, object: 1 },
  ]
  expect loop_statements(notes) == [[[0, 1, 3, 4], [2]]]
}

test "a \"same as\" is one statement either way round, and isn't one with an order" {
  expect loop_statements([same(1, 2), above(1, 2), same(2, 1)]) == [[[0, 2], [1]]]
}

test "notes about different contexts of one deposit are different statements" {
  expect loop_statements([same(1, 2), above(3, 1), above(3, 2), above(2, 3)]) == [[[2], [3]]]
}

test "a slip that's on both sheets makes one loop, which is the shortest" {
  long_way: List<Note> = [above(1, 3), above(3, 4), above(4, 5)]
  expect loop_statements(long_way + [above(1, 2), above(2, 5), above(5, 1), above(5, 1)])
    == [[[3], [4], [5, 6]]]
}

test "repeated notes are no loop" {
  expect loop_statements([above(1, 2), above(1, 2), same(2, 3), same(3, 2)]) == []
}

test "a statement is a suspect as a whole, though neither of its notes would clear the loop" {
  notes = [above(1, 2), above(1, 3), above(3, 2), above(2, 1), above(2, 1)]
  statements = [
    Statement { notes: [0], is_suspect: false },
    Statement { notes: [3, 4], is_suspect: true },
  ]
  expect find_draft_loops(site([1, 2, 3], notes)) == [DraftLoop { statements, contexts: [1, 2] }]
}
