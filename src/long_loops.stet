// Judges a long loop, by a few searches of the links between its contexts. The searches serve all
// of its steps together, however many there are.
import ./chains { Chains, Key }
import ./links { Link, reaches }
import ./placed_loops { PlacedLoop, are_cuttable, can_cut }

// Returns the notes at which each loop can be cut.
pub fn cuttable_notes(
  loops: [PlacedLoop],
  take links: List<Link>,
  deposit_count: Size,
) -> List<Size> {
  proved require every placed in loops { placed.fits(deposit_count) }
  proved require every link in links { link.lower < deposit_count }
  claim never panics
  claim terminates
  claim are_cuttable(result, loops, old links)

  if loops.is_empty() { return [] }

  chains = Chains.of(links, deposit_count)
  var notes = List<Size>()
  for placed in loops {
    notes.extend(placed.notes_at(cuttable_steps(placed.deposits, placed.depths, chains)))
  }

  notes
}

fn cuttable_steps(deposits: [Size], depths: [Size], chains: Chains) -> List<Size> {
  proved require depths.size == deposits.size
  proved require every deposit in deposits { deposit < chains.deposit_count }
  claim never panics
  claim terminates
  claim every at: Size {
    result.has(at) == (at < deposits.size and can_cut(at, deposits, depths, chains.links))
  }

  count = deposits.size
  in_order = List<Key>.filled_by(count, at => (at, 0))

  // A chain disagrees if it leads to a lesser depth, or to another deposit at the same depth.
  // That's when it leads to a higher place.
  places = List<Key>.filled_by(count, at => (depths[at], -deposits[at]))
  lowest_first = List<Key>.filled_by(count, at => (-depths[at], deposits[at]))

  span = chains.span(deposits)
  first_over = chains.least_leading_to(:down, deposits, in_order, span)
  lowest_over = chains.least_leading_to(:down, deposits, lowest_first, span)
  highest_under = chains.least_leading_to(:up, deposits, places, span)

  must_stay = List.filled_by(count, at => places[highest_under[at]] < places[at])
  must_move = List.filled_by(count, at => places[at] < places[lowest_over[at]])
  spec links = chains.links

  prove every b in 0..count {
    every a in 0..count {
      if reaches(links, deposits[a], deposits[b]) { first_over[b] <= a }
    }
  }

  // So what's asked of every two contexts can be asked of each one by itself.
  prove every at in 0..count {
    can_cut(at, deposits, depths, links) == divides(at, must_stay, must_move, first_over)
  }

  dividing_steps(must_stay, must_move, first_over)
}

// Whether the contexts up to this one can all move, while the others stay.
spec fn divides(at: Int, must_stay: [Bool], must_move: [Bool], first_over: [Size]) -> Bool {
  must_move.size == must_stay.size
    and first_over.size == must_stay.size
    and every other in 0..must_stay.size {
      if other <= at {
        not must_stay[other]
      } else {
        not must_move[other] and first_over[other] > at
      }
    }
}

fn dividing_steps(must_stay: [Bool], must_move: [Bool], first_over: [Size]) -> List<Size> {
  proved require must_move.size == must_stay.size and first_over.size == must_stay.size
  claim never panics
  claim every at: Size {
    result.has(at) == (at < must_stay.size and divides(at, must_stay, must_move, first_over))
  }

  // No step from `end` on divides them.
  var steps = List<Size>(), end = must_stay.find(true) else must_stay.size
  for at in reverse 0..must_stay.size {
    invariant every step in 0..at {
      (step < end)
        == ((every other in 0..=step { not must_stay[other] })
          and every other in at..must_stay.size {
            not must_move[other] and first_over[other] > step
          })
    }

    invariant every step: Size {
      steps.has(step)
        == (at <= step < must_stay.size and divides(step, must_stay, must_move, first_over))
    }

    if at < end { steps.push(at) }
    end = if must_move[at] { 0 } else { min(end, first_over[at]) }
  }

  steps
}
