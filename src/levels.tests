import ./helpers { above, same, site }

fn laid_out(contexts: [Context], notes: [Note]) -> Layout {
  lay_out(site(contexts, notes)) else panic("the notes are circular")
}

test "a deposit is one level below the lowest of those above it" {
  layout = laid_out([4, 3, 2, 1], [above(1, 4), above(1, 2), above(2, 4)])
  expect layout.members == [[3], [1], [2], [4]] and layout.levels == [0, 0, 1, 2]
}

test "merged contexts take the orders of them all, and stay as they were listed" {
  layout = laid_out([20, 1, 2, 3], [above(1, 2), above(20, 3), same(2, 20)])
  expect layout.members == [[1], [20, 2], [3]] and layout.levels == [0, 1, 2]
  expect layout.deposit_of == Map.of_pairs([(1, 0), (20, 1), (2, 1), (3, 2)])
}

test "what lies above or cuts is higher, and what lies below or is cut is lower" {
  higher = Note { subject: 2, relation: each(:above, :cuts), object: 1 }
  lower = Note { subject: 2, relation: each(:below, :cut_by), object: 3 }
  expect laid_out([1, 2, 3], [higher, lower]).members == [[3], [2], [1]]
}

test "circular notes have no layout" {
  expect lay_out(site([1], [above(1, 1)])) is none
  expect lay_out(site([1, 2], [above(1, 2), same(2, 1)])) is none
  expect lay_out(site([1, 2, 3], [above(1, 2), above(2, 3), above(3, 1)])) is none
}
