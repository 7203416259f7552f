import ./helpers { above, same, site }
import ./levels { lay_out }

// Returns the positions of the notes that are still drawn.
fn kept_notes(contexts: [Context], notes: [Note]) -> List<Size> {
  layout = lay_out(site(contexts, notes)) else panic("the notes are circular")
  simplified_links(notes, layout).map(link => link.note)
}

test "a link that a longer chain implies is dropped" {
  expect kept_notes([1, 2, 3], [above(1, 3), above(2, 3), above(1, 2)]) == [2, 1]
}

test "both sides of a diamond stay, even if one is longer" {
  notes = [above(1, 2), above(1, 3), above(2, 4), above(3, 5), above(4, 5)]
  expect kept_notes([1, 2, 3, 4, 5], notes) == [0, 1, 2, 3, 4]
}

test "an order that's recorded twice is one link, which names the first note" {
  expect kept_notes([1, 2], [above(1, 2), Note { subject: 2, relation: :below, object: 1 }]) == [0]
}

test "merging can make a link redundant" {
  expect kept_notes([1, 2, 20, 3], [above(1, 3), above(1, 2), above(20, 3), same(2, 20)]) == [1, 2]
}

test "chains are followed from one batch into the next" {
  count = each(63, 64, 65, 66, 129, 200)
  var notes = List.filled_by(count - 1, at => above(at, at + 1))
  for at in 0..count - 2 { notes.extend([above(at, at + 2), above(at, count - 1)]) }
  expect kept_notes(List.filled_by(count, at => at), notes) == List.filled_by(count - 1, at => at)
}

test "pairs are joined by a link or by a chain, however many batches it crosses" {
  // The even deposits are one stack, and the odd ones another.
  links = List<Link>.filled_by(198, upper => Link { upper, lower: upper + 2, note: 0 })
  stride = each(1, 7, 67)
  asked = List<Size>.filled_by(199 / stride + 1, at => at * stride)
  joined = joined_pairs(links, List.filled_by(200, upper => asked.filter(_ => asked.has(upper))))
  for (upper, lower) in asked.flat_map(upper => asked.map(lower => (upper, lower))) {
    expect joined.has((upper, lower)) == (upper < lower and upper % 2 == lower % 2)
  }
}
