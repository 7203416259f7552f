// Turns an excavation's records into an ordered sequence of deposits, known as a Harris matrix.
part src/promises, src/draft_promises, src/lemmas/harris, src/lemmas/draft

import ./src/conflicts { Conflict, find_conflicts }
import ./src/dating { End, Evidence, Limit, carry_limits, gather_evidence }
import ./src/levels { Layout, lay_out }
import ./src/links {
  Link, are_sorted, have_no_repeats, is_implied, reaches, reaches_on, simplified_links,
}
import ./src/loops {
  Loop, find_loops, leave_no_loop, loop_has_no_ranking, loops_defy_rankings, share_no_note,
}
import ./src/merging { is_grouping, noted_as_same }
import ./src/ranking { Ranking, can_be_ranked }
import ./src/records { BadRecord, Context, Records, are_distinct }
import ./src/selection { Selection, leave_out }
import ./src/set_aside { are_to_set_aside, is_doubted, is_in_a_tangle, notes_to_set_aside }
import ./src/statements {
  DraftLoop, clear_the_site, find_draft_loops, is_reported, name_their_suspects, share_no_statement,
}

// One box of the diagram.
pub data Deposit {
  // The contexts that the notes say are this one deposit, in the order that they were listed.
  contexts: List<Context>,
  // Its row, from 0 at the top. Levels are for drawing: only links say which deposit is the later.
  level: Size,
  // It can't have formed before this year, because of a find or a structure in or beneath it.
  not_before: Limit?,
  // It can't have formed after this year, because of a structure that it's part of or lies beneath.
  not_after: Limit?,
}

// What the records say about the order of a site. A deposit is named by its position in `deposits`.
pub data Sequence {
  // Level by level, from the top. Within a level, they're in the order that contexts were listed.
  deposits: List<Deposit>,
  // The deposit that each context is in.
  deposit_of: Map<Context, Size>,
  // The lines to draw, in order of their upper deposits and then their lower ones.
  links: List<Link>,
  // The dates that contradict the order. If there are any, some ranges end before they begin.
  conflicts: List<Conflict>,
}

// Why there's no sequence.
pub type Problem =
  | bad_record(BadRecord)
  // The notes contradict each other, so no sequence can keep them all. No two of these loops have a
  // note in common, so each needs its own correction, and the notes that are in none have no loop.
  | circular(List<Loop>)

// Works out a site's sequence. It keeps nothing of the records, and no state between calls.
// It takes up to 2^30 contexts and 2^30 notes, where a "same as" counts twice.
export fn build_sequence(records: Records) -> Sequence fails Problem {
  require records.are_few_enough()
  claim never panics
  claim terminates
  claim (fails :bad_record(_)) == not records.are_usable()
  claim if fails :bad_record(bad) { bad.is_in(records) }
  claim if succeeds { result.merges_as_noted(records) }
  claim if succeeds { result.keeps_every_order(records) }
  claim if succeeds { result.invents_no_order(records) }
  claim if succeeds { result.has_no_redundant_link() }
  claim if succeeds {
    result.names_first_notes(records) and are_sorted(result.links)
  }

  claim if succeeds { result.is_on_levels() }
  claim if succeeds { result.loses_no_find(records) }
  claim if succeeds { result.names_true_sources(records) }
  claim if succeeds { result.respects_every_date(records) }
  claim if succeeds { result.prefers_own_sources(records, :earliest) }
  claim if succeeds { result.prefers_own_sources(records, :latest) }
  claim if succeeds { result.lists_all_that_is_too_late(records) }
  claim if succeeds { result.has_only_true_conflicts(records) }
  claim if succeeds { result.blames_earliest_structures(records) }
  claim if succeeds { result.repeats_no_conflict() }
  claim if succeeds {
    result.conflicts.is_empty() == result.has_only_possible_ranges()
  }

  claim if succeeds {
    every conflict in result.conflicts { conflict.is_in(records) }
  }

  claim if fails :circular(loops) {
    loops.size > 0
      and every found in loops { found.is_in(records.notes) and are_distinct(found.contexts) }
  }

  claim if fails :circular(loops) { share_no_note(loops) and leave_no_loop(loops, records) }
  claim if succeeds {
    every other: Loop { not other.is_in(records.notes) }
  }

  records.validate() catch bad { fail :bad_record(bad) }
  layout = lay_out(records) else fail :circular(find_loops(records))
  links = simplified_links(records.notes, layout)
  count = layout.members.size
  earliest = gather_evidence(records, :earliest)
  latest = gather_evidence(records, :latest)
  not_before = carry_limits(:earliest, earliest, layout.deposit_of, count, links)
  not_after = carry_limits(:latest, latest, layout.deposit_of, count, links)
  conflicts = find_conflicts(records, earliest, layout.deposit_of, not_after)
  deposits = describe_deposits(layout, not_before, not_after)
  sequence = Sequence { deposits, deposit_of: layout.deposit_of, links, conflicts }
  proof sequence_rules_out_loops(sequence, records)
  proof conflicts_match_ranges(sequence, records)
  sequence
}

fn describe_deposits(layout: Layout, not_before: [Limit?], not_after: [Limit?]) -> List<Deposit> {
  proved require layout.members.size == layout.levels.size
  proved require not_before.size == layout.levels.size and not_after.size == layout.levels.size
  claim result.size == layout.levels.size and every at, deposit in result {
    deposit.contexts == layout.members[at]
      and deposit.level == layout.levels[at]
      and deposit.not_before == not_before[at]
      and deposit.not_after == not_after[at]
  }

  var deposits = List<Deposit>()
  deposits.reserve(layout.members.size)
  for at, contexts in layout.members {
    deposits.push(Deposit {
      contexts,
      level: layout.levels[at],
      not_before: not_before[at],
      not_after: not_after[at],
    })
  }

  deposits
}

// A sequence to work from while the notes that make loops are being checked.
pub data Draft {
  // What `build_sequence` gives without the notes that are set aside. It has every context, and
  // names a note by its position among all those that were passed.
  sequence: Sequence,
  // No two have a statement in common, and any loop in the notes shares one with one of these.
  loops: List<DraftLoop>,
  // The notes that the sequence doesn't use, in rising order. They're those of each loop's
  // suspects, or of the whole loop if it has none. If that would leave a loop, then it and all the
  // contexts that both lead to it and are led to from it are a tangle, and each statement of
  // `loops` that has both its contexts in one tangle is set aside too.
  set_aside: List<Size>,
}

// Works out a sequence even if the notes have loops, and names the notes to check. A wrong note may
// be kept if it closes no loop, or if there are more mistakes than loops.
// It has the same limits as `build_sequence`, and keeps nothing either.
export fn build_draft(records: Records) -> Draft fails BadRecord {
  require records.are_few_enough()
  claim never panics
  claim terminates
  claim fails == not records.are_usable()
  claim if fails BadRecord(bad) { bad.is_in(records) }
  claim if succeeds {
    every found in result.loops { found.is_in(records.notes) }
  }

  claim if succeeds {
    share_no_statement(result.loops) and result.misses_no_loop(records)
  }

  claim if succeeds { name_their_suspects(result.loops, records) }
  claim if succeeds { are_to_set_aside(result.set_aside, result.loops, records) }

  // So all that `build_sequence` promises is true of a draft, over the notes that it kept.
  claim if succeeds {
    rest = leave_out(records, result.set_aside)
    rest.is_from(records.notes, result.set_aside)
      and result.sequence.renumbers(build_sequence(records.with_notes(rest.notes)), rest.positions)
  }

  // Whatever the rules above say, no note may be lost unannounced, or used once it's set aside.
  claim if succeeds {
    result.keeps_other_notes(records) and result.names_only_kept_notes(records)
  }

  claim if succeeds { result.sequence.invents_no_order(records) }
  claim if succeeds { result.sequence.loses_no_find(records) }
  claim if succeeds {
    every note in result.set_aside { is_reported(note, result.loops) }
  }

  claim if succeeds { result.names_every_cure(records) }
  claim if succeeds { result.spares_other_statements(records) }

  records.validate()
  loops = find_draft_loops(records)
  set_aside = notes_to_set_aside(records, loops)
  kept = leave_out(records, set_aside)
  cleared = records.with_notes(kept.notes)
  prove can_be_ranked(cleared)
  sequence = build_sequence(cleared) catch _ { panic("the notes that are kept have no loop") }
  draft = Draft { sequence: sequence.with_notes_at(kept.positions), loops, set_aside }
  proof kept_notes_carry_over(draft, sequence, kept, records)
  proof loops_defy_rankings(records)
  proof cures_are_named(draft, records)
  proof others_are_spared(draft, records)
  draft
}

// Names each note by its item of `positions` instead.
fn Sequence.with_notes_at(self, positions: [Size]) -> Sequence {
  proved require every link in @links { link.note < positions.size }
  proved require every conflict in @conflicts {
    every note in conflict.notes { note < positions.size }
  }

  claim never panics
  claim result.renumbers(self, positions)

  links = @links.map(link => Link { ..link, note: positions[link.note] })
  conflicts = @conflicts.map(conflict => {
    Conflict { ..conflict, notes: conflict.notes.map(note => positions[note]) }
  })

  Sequence { ..self, links, conflicts }
}
