// Finds the notes of a loop that could each be its only mistake.
//
// The notes that are in no loop have a sequence. Without one of its notes a loop is a path, and
// that note is a suspect if the sequence agrees with the path. To try each note in turn would take
// a search for each, and a loop can be thousands deep, so they're all judged together.
part lemmas/suspects

import ./areas { are_in_order, areas_outrank, find_areas, is_within_an_area, rank_by_area }
import ./chains { Chains }
import ./levels { Layout, lay_out }
import ./links { Link, Pair, is_over, joined_pairs, reaches, reaches_on, simplified_links }
import ./long_loops
import ./loops { Loop, have_note, leave_a_ranking, share_no_note }
import ./merging { is_grouping, noted_as_same, same_contexts_agree }
import ./placed_loops { can_cut }
import ./ranking { Ranking, can_be_ranked }
import ./records { Context, Note, Records, are_distinct }
import ./selection { leave_out }
import ./trails { leads }

// The most contexts in a loop that's judged pair by pair. It only affects speed.
const max_short = 32

// Whether some order of the contexts agrees with every note but this one of the loop that was
// `found`, and those of the other loops.
pub spec fn is_suspect(note: Size, found: Loop, loops: [Loop], records: Records) -> Bool {
  any ranking: Ranking {
    every at, other in records.notes {
      at == note
        or (have_note(loops, at) and not found.notes.has(at))
        or ranking.agrees_with(records, other)
    }
  }
}

// Returns each note of a loop without which, and without the other loops, there would be no loop.
pub fn find_suspects(records: Records, loops: [Loop]) -> Set<Size> {
  proved require records.are_usable() and records.are_few_enough()
  proved require every found in loops {
    found.is_in(records.notes) and are_distinct(found.contexts)
  }

  proved require share_no_note(loops) and leave_a_ranking(loops, records)
  claim never panics
  claim terminates
  claim every found in loops {
    every note in found.notes { result.has(note) == is_suspect(note, found, loops, records) }
  }

  var suspects = Set<Size>()
  if loops.is_empty() { return suspects }

  area_of = find_areas(records)
  rest = notes_among_loops(records, loops, area_of)
  proof rest_can_be_ranked(rest, loops, area_of, records)
  layout = lay_out(records.with_notes(rest)) else panic("no loop was left")
  chains = Chains.of(simplified_links(rest, layout), layout.members.size)
  prove is_sequence(layout.deposit_of, chains.links, rest, records)
  prove every found in loops {
    every context in found.contexts { layout.deposit_of.has(context) }
  } by {
    contexts_are_listed(found, records)
  }

  // One area may have thousands of short loops, as when a column was read backward. A search for
  // each would be slow, so their chains are traced together.
  partners_of = later_partners(loops, layout)
  joined = joined_pairs(chains.links, partners_of)
  for done, found in loops {
    invariant every note in suspects { have_note(loops[..done], note) }
    invariant every other in loops[..done] {
      every note in other.notes {
        suspects.has(note) == is_suspect(note, other, loops, records)
      }
    }

    turned = ending_with_an_order(found, records.notes)
    proof contexts_are_listed(turned, records)
    deposits = turned.contexts.map(context => layout.deposit_of[context])
    depths = count_orders(turned, records.notes)
    steps = if deposits.size <= max_short {
      prove are_partners(deposits, partners_of) by {
        prove every at, deposit in deposits { found.contexts.has(turned.contexts[at]) }
      }

      proof short_steps_are_exact(deposits, depths, joined, chains.links)
      short_clearing_steps(deposits, depths, joined)
    } else {
      long_loops.cuttable_steps(deposits, depths, chains)
    }

    prove every at, note in turned.notes {
      steps.has(at) == is_suspect(note, found, loops, records)
    } by {
      cut_is_exact(at, turned, deposits, depths, layout.deposit_of, chains.links, rest, records)
      cut_names_suspect(at, turned, found, loops, rest, area_of, records)
    }

    named = steps.map(at => turned.notes[at])
    prove every note in named { found.notes.has(note) }
    prove every note in found.notes { named.has(note) == is_suspect(note, found, loops, records) }
    suspects.extend(named)
  }

  suspects
}

// Returns the notes that are in no loop, apart from those that lead out of an area. No chain that
// takes one of those comes back, and to follow it would cost each loop all that's above or beneath
// it.
fn notes_among_loops(records: Records, loops: [Loop], area_of: Map<Context, Int>) -> List<Note> {
  proved require records.are_usable() and records.are_few_enough()
  claim never panics
  claim are_outside(result, loops, area_of, records)
  claim records.with_notes(result).are_usable() and records.with_notes(result).are_few_enough()

  looped = loops.flat_map(found => found.notes)
  prove every at: Size { looped.has(at) == have_note(loops, at) }
  var left_out = Set.of(looped)
  for at, note in records.notes {
    invariant every other, written in records.notes {
      left_out.has(other)
        == (looped.has(other) or (other < at and not is_within_an_area(written, area_of)))
    }

    if not is_within_an_area(note, area_of) { left_out.add(at) }
  }

  leave_out(records, left_out.keys()).notes
}

// Returns the same loop, begun at a step that leaves its last context strictly over its first.
fn ending_with_an_order(found: Loop, notes: [Note]) -> Loop {
  proved require found.is_in(notes) and are_distinct(found.contexts)
  claim never panics
  claim result.is_in(notes) and are_distinct(result.contexts)
  claim notes[result.notes[result.notes.size - 1]].relation != :same_as
  claim every note: Size { result.notes.has(note) == found.notes.has(note) }
  claim result.contexts.size == found.contexts.size
  claim every context in result.contexts { found.contexts.has(context) }

  last = found.notes.find_where(at => notes[at].relation != :same_as)
    else panic("every loop has an order")

  Loop {
    notes: found.notes[last + 1..] + found.notes[..last + 1],
    contexts: found.contexts[last + 1..] + found.contexts[..last + 1],
  }
}

// Gives each context of a loop its depth, which is how many of the steps before it are orders.
fn count_orders(found: Loop, notes: [Note]) -> List<Size> {
  proved require every note in found.notes { note < notes.size }
  claim never panics
  claim are_depths(result, found, notes)

  var depths = List<Size>(), depth = 0
  for note in found.notes {
    depths.push(depth)
    if notes[note].relation != :same_as { depth += 1 }
  }

  depths
}

// Gives each deposit those that are in a short loop with it, and could be beneath it.
fn later_partners(loops: [Loop], layout: Layout) -> List<List<Size>> {
  proved require layout.is_consistent() and every found in loops {
    every context in found.contexts { layout.deposit_of.has(context) }
  }

  claim never panics
  claim result.size == layout.members.size and are_deposits(result)
  claim every found in loops { has_partners(found, layout.deposit_of, result) }

  var partners_of = List<List<Size>>.filled(layout.members.size, [])
  for found in loops {
    invariant partners_of.size == layout.members.size and are_deposits(partners_of)

    if found.contexts.size > max_short { continue }
    add_partners(found.contexts.map(context => layout.deposit_of[context]), edit partners_of)
  }

  partners_of
}

fn add_partners(deposits: [Size], edit partners_of: List<List<Size>>) {
  proved require are_deposits(partners_of)
    and every deposit in deposits { deposit < partners_of.size }
  claim never panics
  claim has_grown(partners_of, old partners_of) and are_partners(deposits, partners_of)

  for upper in deposits {
    partners_of[upper].extend(deposits.filter(lower => upper < lower))
  }
}

// Does what `long_loops.cuttable_steps` does, where `joined` says which of the deposits are over
// which.
fn short_clearing_steps(deposits: [Size], depths: [Size], joined: Set<Pair>) -> List<Size> {
  proved require depths.size == deposits.size
  claim never panics
  claim every at: Size {
    result.has(at)
      == (at < deposits.size and every a in 0..deposits.size {
        every b in 0..deposits.size { lets_cut(at, a, b, deposits, depths, joined) }
      })
  }

  var steps = List<Size>.filled_by(deposits.size, at => at)
  for a, upper in deposits {
    invariant every at: Size {
      steps.has(at)
        == (at < deposits.size and every done in 0..a {
          every b in 0..deposits.size { lets_cut(at, done, b, deposits, depths, joined) }
        })
    }

    spec before = steps
    for b, lower in deposits {
      invariant every at: Size {
        steps.has(at)
          == (before.has(at)
            and every done in 0..b { lets_cut(at, a, done, deposits, depths, joined) })
      }

      if upper == lower or (upper < lower and joined.has((upper, lower))) {
        fits_depths = depths[a] < depths[b] or (depths[a] == depths[b] and upper == lower)
        steps.retain(at => not (a <= at < b) and (fits_depths or b <= at < a))
      }
    }
  }

  steps
}
