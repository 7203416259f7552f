import random
import ./helpers { above, same, site }

// The suspects of the loop that the first three notes make, through 1, 2 and 3.
fn suspects(round: [Note], others: [Note] = []) -> List<Size> {
  found = Loop { notes: [0, 1, 2], contexts: [1, 2, 3] }
  find_suspects(site([1, 2, 3, 4, 5], round + others), [found]).keys().sorted()
}

const orders: List<Note> = [above(1, 2), above(2, 3), above(3, 1)]

test "with no other notes, any note of a loop could be the wrong one" {
  expect suspects(orders) == [0, 1, 2]
  expect suspects([same(1, 2), above(2, 3), same(1, 3)]) == [0, 1, 2]
}

test "a note isn't a suspect if other notes lead round it" {
  expect suspects(orders, [above(1, 4), above(4, 2)]) == [1, 2]
  expect suspects(orders, [above(1, 3)]) == [2]
  expect suspects(orders, [above(2, 1)]) == [0]
  expect suspects(orders, [above(3, 2)]) == [1]
}

test "a loop has no suspect if there's a way round each note" {
  expect suspects(orders, [above(1, 3), above(2, 1)]) == []
}

test "a \"same as\" is the only suspect if other notes put its contexts in order" {
  round = [above(1, 2), same(2, 3), above(3, 1)]
  expect suspects(round, [above(3, 4), above(4, 2)]) == [1]

  // These lead round the "same as", and make another loop with it too.
  expect suspects(round, [above(2, 4), above(4, 3)]) == []
}

test "a ring of \"same as\" notes doesn't clear the order that it disagrees with" {
  expect suspects([above(1, 2), same(2, 3), same(3, 1)], [same(1, 4), same(4, 2)]) == [0]
}

test "the notes of other loops lead round nothing" {
  notes = orders + [above(1, 3), above(3, 4), above(4, 1)]
  loops = [
    Loop { notes: [0, 1, 2], contexts: [1, 2, 3] },
    Loop { notes: [3, 4, 5], contexts: [1, 3, 4] },
  ]
  expect find_suspects(site([1, 2, 3, 4], notes), loops).size == 6
}

// The suspects of the loop that a note makes with "2 above 1".
fn flat_suspects(first: Note, others: [Note]) -> List<Size> {
  found = Loop { notes: [0, 1], contexts: [1, 2] }
  round: List<Note> = [first, above(2, 1)]
  find_suspects(site([1, 2, 3], round + others), [found]).keys().sorted()
}

test "of two notes that flatly contradict each other, one is a suspect if the other may hold" {
  first = each(above(1, 2), same(1, 2))
  is_order = first.relation == :above
  expect flat_suspects(first, [above(1, 3), above(2, 3)]) == [0, 1]
  expect flat_suspects(first, [above(2, 3), above(3, 1)]) == [0]
  expect flat_suspects(first, [above(1, 3), above(3, 2)]) == if is_order { [1] } else { [] }
  expect flat_suspects(first, [same(1, 3), same(3, 2)]) == if is_order { [] } else { [1] }
}

test "short loops and long ones are judged alike" {
  var rng = random.new(1)
  for _ in 0..3000 {
    var links = List<Link>(), deposits = List<Size>(), depths = List<Size>()
    for upper in 0..8 {
      for lower in upper + 1..8 {
        if rng.below(6) == 0 { links.push(Link { upper, lower, note: 0 }) }
      }
    }

    for _ in 0..=rng.below(6) {
      deposits.push(rng.below(8))
      depths.push((depths.last() else 0) + rng.below(2))
    }

    loops = [PlacedLoop { notes: List<Size>.filled_by(deposits.size, at => at), deposits, depths }]
    expect short_loops.cuttable_notes(loops, links, 8)
      == long_loops.cuttable_notes(loops, links, 8).sorted()
  }
}
