// Finds the notes of a loop that could each be its only mistake.
//
// The notes that are in no loop have a sequence, and each loop is placed in that. A loop that's cut
// at one of its notes is a path, and that note is a suspect if the sequence agrees with the path.
//
// There are two methods of judging where a loop can be cut. They give the same answer, but each
// would be slow at the other's job:
// - src/short_loops.stet looks at every two contexts of a loop, which is too many pairs if the loop
//   is thousands deep.
// - src/long_loops.stet makes a few searches for each loop. Those can cover its whole area, which
//   is too much if the area has thousands of loops, as when a column was read backward. A site has
//   room for far fewer long ones.
part lemmas/suspects

import ./areas { are_in_order, areas_outrank, find_areas, is_within_an_area, rank_by_area }
import ./levels { Layout, lay_out }
import ./links { Link, are_top_down, reaches, reaches_on, simplified_links }
import ./long_loops
import ./loops { Loop, have_note, leave_a_ranking, share_no_note }
import ./merging { is_grouping, noted_as_same, same_contexts_agree }
import ./placed_loops { PlacedLoop, are_cuttable, can_cut }
import ./ranking { Ranking, can_be_ranked }
import ./records { Context, Note, Records, are_distinct }
import ./selection { leave_out }
import ./short_loops
import ./trails { leads }

// The most contexts in a short loop. It only affects speed.
const max_short = 32

// Whether some order of the contexts agrees with every note but this one of the loop that was
// `found`, and those of the other loops.
pub spec fn is_suspect(note: Size, found: Loop, loops: [Loop], records: Records) -> Bool {
  any ranking: Ranking {
    every at, other in records.notes {
      at == note
        or (have_note(loops, at) and not found.notes.has(at))
        or ranking.agrees_with(records, other)
    }
  }
}

// Returns each note of a loop without which, and without the other loops, there would be no loop.
pub fn find_suspects(records: Records, loops: [Loop]) -> Set<Size> {
  proved require records.are_usable() and records.are_few_enough()
  proved require every found in loops {
    found.is_in(records.notes) and are_distinct(found.contexts)
  }

  proved require share_no_note(loops) and leave_a_ranking(loops, records)
  claim never panics
  claim terminates
  claim every found in loops {
    every note in found.notes { result.has(note) == is_suspect(note, found, loops, records) }
  }

  if loops.is_empty() { return Set() }

  Placement { loops: placed_loops, links, deposit_count } = take place_loops(records, loops)
  var short = List<PlacedLoop>(), long = List<PlacedLoop>()
  spec all = placed_loops
  for done, placed in take placed_loops {
    invariant every other in all[..done] { short.has(other) or long.has(other) }
    invariant (every other in short { all.has(other) }) and every other in long { all.has(other) }

    if placed.notes.size <= max_short { short.push(placed) } else { long.push(placed) }
  }

  var cuttable = short_loops.cuttable_notes(short, links, deposit_count)
  spec all_links = links
  cuttable.extend(long_loops.cuttable_notes(long, links, deposit_count))
  proof cuttable_notes_are_suspects(cuttable, all, all_links, loops, records)
  Set.of(cuttable)
}

// A site's loops, in order, and the links of the sequence that they're placed in.
type Placement { loops: List<PlacedLoop>, links: List<Link>, deposit_count: Size }

// Sequences the notes that are in no loop, and finds where each loop lies in that sequence.
fn place_loops(records: Records, loops: [Loop]) -> Placement {
  proved require records.are_usable() and records.are_few_enough()
  proved require every found in loops {
    found.is_in(records.notes) and are_distinct(found.contexts)
  }

  proved require leave_a_ranking(loops, records)
  claim never panics
  claim terminates
  claim are_top_down(result.links)
    and every link in result.links { link.lower < result.deposit_count }
  claim result.loops.size == loops.size and every at, placed in result.loops {
    placed.fits(result.deposit_count)
      and is_cut_at_suspects(placed, result.links, loops[at], loops, records)
  }

  area_of = find_areas(records)
  rest = unlooped_notes_within_areas(records, loops, area_of)
  proof rest_can_be_ranked(rest, loops, area_of, records)
  layout = lay_out(records.with_notes(rest)) else panic("no loop was left")
  links = simplified_links(rest, layout)
  prove is_sequence(layout.deposit_of, links, rest, records)

  var placed_loops = List<PlacedLoop>()
  for done, found in loops {
    invariant placed_loops.size == done and every at, placed in placed_loops {
      placed.fits(layout.members.size)
        and is_cut_at_suspects(placed, links, loops[at], loops, records)
    }

    turned = ending_with_an_order(found, records.notes)
    proof contexts_are_listed(turned, records)
    deposits = turned.contexts.map(context => layout.deposit_of[context])
    depths = count_orders(turned, records.notes)
    prove every at, note in turned.notes {
      can_cut(at, deposits, depths, links) == is_suspect(note, found, loops, records)
    } by {
      cut_is_exact(at, turned, deposits, depths, layout.deposit_of, links, rest, records)
      cut_names_suspect(at, turned, found, loops, rest, area_of, records)
    }

    placed_loops.push(PlacedLoop { notes: turned.notes, deposits, depths })
  }

  Placement { loops: placed_loops, links, deposit_count: layout.members.size }
}

// Returns the notes that are in no loop, apart from those that lead out of an area. No chain that
// takes one of those comes back, and to follow it would cost each loop all that's above or beneath
// it.
fn unlooped_notes_within_areas(
  records: Records,
  loops: [Loop],
  area_of: Map<Context, Int>,
) -> List<Note> {
  proved require records.are_usable() and records.are_few_enough()
  claim never panics
  claim are_outside(result, loops, area_of, records)
  claim records.with_notes(result).are_usable() and records.with_notes(result).are_few_enough()

  looped = loops.flat_map(found => found.notes)
  prove every at: Size { looped.has(at) == have_note(loops, at) }
  var left_out = Set.of(looped)
  for at, note in records.notes {
    invariant every other, written in records.notes {
      left_out.has(other)
        == (looped.has(other) or (other < at and not is_within_an_area(written, area_of)))
    }

    if not is_within_an_area(note, area_of) { left_out.add(at) }
  }

  leave_out(records, left_out.keys()).notes
}

// Returns the same loop, begun at a step that leaves its last context strictly over its first.
fn ending_with_an_order(found: Loop, notes: [Note]) -> Loop {
  proved require found.is_in(notes) and are_distinct(found.contexts)
  claim never panics
  claim result.is_in(notes) and are_distinct(result.contexts)
  claim notes[result.notes[result.notes.size - 1]].relation != :same_as
  claim every note: Size { result.notes.has(note) == found.notes.has(note) }
  claim result.contexts.size == found.contexts.size
  claim every context in result.contexts { found.contexts.has(context) }

  last = found.notes.find_where(at => notes[at].relation != :same_as)
    else panic("every loop has an order")

  Loop {
    notes: found.notes[last + 1..] + found.notes[..last + 1],
    contexts: found.contexts[last + 1..] + found.contexts[..last + 1],
  }
}

// Gives each context of a loop its depth, which is how many of the steps before it are orders.
fn count_orders(found: Loop, notes: [Note]) -> List<Size> {
  proved require every note in found.notes { note < notes.size }
  claim never panics
  claim are_depths(result, found, notes)

  var depths = List<Size>(), depth = 0
  for note in found.notes {
    depths.push(depth)
    if notes[note].relation != :same_as { depth += 1 }
  }

  depths
}
