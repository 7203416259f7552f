import ./helpers { above, same, site }

fn loop_notes(notes: [Note]) -> List<List<Size>> {
  find_loops(site([1, 2, 3, 4, 5, 6], notes)).map(found => found.notes.sorted())
}

test "a loop is given in order, without the notes that lead in or out" {
  notes = [above(4, 1), above(1, 2), above(3, 1), above(3, 5), above(2, 3)]
  expect find_loops(site([1, 2, 3, 4, 5], notes))
    == [Loop { notes: [1, 4, 2], contexts: [1, 2, 3] }]
}

test "a context that's noted as above itself is a loop" {
  expect loop_notes([above(1, 2), above(2, 2)]) == [[1]]
}

test "a loop includes the notes that merge its contexts" {
  expect loop_notes([same(1, 2), same(3, 2), above(1, 3), same(3, 4)]) == [[0, 1, 2]]
}

test "notes that only merge are no loop" {
  expect loop_notes([same(1, 2), same(2, 3), same(3, 1), same(4, 4)]) == []
}

test "separate mistakes are all reported, even in one area" {
  expect loop_notes([above(1, 2), above(2, 1), above(2, 3), above(3, 2)]) == [[0, 1], [2, 3]]
}

test "one wrong note is reported once, by its shortest loop" {
  long_way: List<Note> = [above(1, 2), above(2, 3), above(3, 4), above(4, 5)]
  expect loop_notes(long_way + [above(1, 6), above(6, 5), above(5, 1)]) == [[4, 5, 6]]
}

test "a wrong note that two contexts are the same is reported by its shortest loop too" {
  long_way: List<Note> = [above(1, 2), above(2, 3), above(3, 4), above(4, 5)]
  expect loop_notes(long_way + [above(1, 6), above(6, 5), same(1, 5)]) == [[4, 5, 6]]
}

test "a ring of notes that only merge isn't taken for a shorter loop" {
  round: List<Note> = [above(4, 7), above(7, 1), same(1, 2), same(2, 3), same(3, 4)]
  notes = round + [same(1, 5), same(5, 3), same(2, 6), same(6, 4)]
  expect find_loops(site([1, 2, 3, 4, 5, 6, 7], notes))
    == [Loop { notes: [0, 1, 2, 3, 4], contexts: [4, 7, 1, 2, 3] }]
}

test "notes that flatly contradict each other are paired, before either goes in a longer loop" {
  notes = [above(1, 2), above(2, 3), above(3, 1), above(1, 3), above(2, 1)]
  expect loop_notes(notes) == [[0, 4], [2, 3]]
}

test "the rule for a loop refuses notes that aren't a loop" {
  notes = [above(1, 2), above(2, 1), same(1, 2), same(2, 1)]
  expect Loop { notes: [0, 1], contexts: [1, 2] }.is_in(notes)
  expect not Loop { notes: [0, 1], contexts: [2, 1] }.is_in(notes)
  expect not Loop { notes: [0], contexts: [1] }.is_in(notes)
  expect not Loop { notes: [2, 3], contexts: [1, 2] }.is_in(notes)
  expect not Loop { notes: [0, 4], contexts: [1, 2] }.is_in(notes)
  expect not Loop { notes: [], contexts: [] }.is_in(notes)
}
