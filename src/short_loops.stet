// Judges short loops, by looking at every two contexts in each. Which deposits are over which is
// found for all the loops together, in the batches of src/links.stet, so no loop needs a search.
part lemmas/short_loops

import ./links { Link, Pair, are_top_down, is_over, joined_pairs }
import ./placed_loops { PlacedLoop, are_cuttable, can_cut }

// Returns the notes at which each loop can be cut.
pub fn cuttable_notes(loops: [PlacedLoop], links: [Link], deposit_count: Size) -> List<Size> {
  proved require every placed in loops { placed.fits(deposit_count) }
  proved require are_top_down(links) and every link in links { link.lower < deposit_count }
  claim never panics
  claim terminates
  claim are_cuttable(result, loops, links)

  joined = joined_pairs(links, pairs_to_ask(loops, deposit_count))
  var notes = List<Size>()
  for done, placed in loops {
    invariant are_cuttable(notes, loops[..done], links)

    proof pairs_are_enough(placed.deposits, placed.depths, joined, links)
    notes.extend(placed.notes_at(cuttable_steps(placed.deposits, placed.depths, joined)))
  }

  notes
}

// Gives each deposit those that are in a loop with it, and could be beneath it.
fn pairs_to_ask(loops: [PlacedLoop], deposit_count: Size) -> List<List<Size>> {
  proved require every placed in loops { placed.fits(deposit_count) }
  claim never panics
  claim result.size == deposit_count and are_deposits(result)
  claim every placed in loops { are_asked(placed.deposits, result) }

  var asked_of = List<List<Size>>.filled(deposit_count, [])
  for placed in loops { ask_about(placed.deposits, edit asked_of) }

  asked_of
}

fn ask_about(deposits: [Size], edit asked_of: List<List<Size>>) {
  proved require are_deposits(asked_of) and every deposit in deposits { deposit < asked_of.size }
  claim never panics
  claim has_grown(asked_of, old asked_of) and are_asked(deposits, asked_of)

  for upper in deposits {
    asked_of[upper].extend(deposits.filter(lower => upper < lower))
  }
}

// Returns the steps of a loop that can each be cut. `joined` says which deposits are over which.
fn cuttable_steps(deposits: [Size], depths: [Size], joined: Set<Pair>) -> List<Size> {
  proved require depths.size == deposits.size
  claim never panics
  claim every at: Size {
    result.has(at)
      == (at < deposits.size and every a in 0..deposits.size {
        every b in 0..deposits.size { lets_cut(at, a, b, deposits, depths, joined) }
      })
  }

  var steps = List<Size>.filled_by(deposits.size, at => at)
  for a, upper in deposits {
    invariant every at: Size {
      steps.has(at)
        == (at < deposits.size and every done in 0..a {
          every b in 0..deposits.size { lets_cut(at, done, b, deposits, depths, joined) }
        })
    }

    spec before = steps
    for b, lower in deposits {
      invariant every at: Size {
        steps.has(at)
          == (before.has(at)
            and every done in 0..b { lets_cut(at, a, done, deposits, depths, joined) })
      }

      if upper == lower or (upper < lower and joined.has((upper, lower))) {
        fits_depths = depths[a] < depths[b] or (depths[a] == depths[b] and upper == lower)
        steps.retain(at => not (a <= at < b) and (fits_depths or b <= at < a))
      }
    }
  }

  steps
}
