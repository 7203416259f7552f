// Decides which notes a draft does without.
import ./levels { Layout, lay_out, levels_follow }
import ./merging { is_grouping, noted_as_same }
import ./ranking { Ranking, can_be_ranked, can_be_ranked_without }
import ./records { Note, Records }
import ./selection { are_rising, leave_out }
import ./statements { DraftLoop, clear_the_site, is_reported }

// Whether a note is in a suspect, or in a loop that has none.
pub spec fn is_doubted(note: Int, loops: [DraftLoop]) -> Bool {
  any found in loops {
    any statement in found.statements {
      statement.notes.has(note)
        and (statement.is_suspect or every other in found.statements { not other.is_suspect })
    }
  }
}

spec fn allows_the_rest(ranking: Ranking, loops: [DraftLoop], records: Records) -> Bool {
  every at, note in records.notes { is_doubted(at, loops) or ranking.allows(records, note) }
}

// Whether both of a note's contexts are in one tangle of the notes that aren't doubted. That's when
// those notes lead both ways between them and the ends of some order, which is therefore in a loop.
pub spec fn is_in_a_tangle(note: Note, loops: [DraftLoop], records: Records) -> Bool {
  any at, order in records.notes {
    order.relation != :same_as and not is_doubted(at, loops) and every ranking: Ranking {
      if allows_the_rest(ranking, loops, records) {
        ranking.ties(records, order.subject, order.object)
          and ranking.ties(records, order.subject, note.subject)
          and ranking.ties(records, order.subject, note.object)
      }
    }
  }
}

// Whether these are the notes that are doubted, and the loops' other notes that are in a tangle.
pub spec fn are_to_set_aside(notes: [Size], loops: [DraftLoop], records: Records) -> Bool {
  are_rising(notes) and every at: Size {
    notes.has(at)
      == (is_doubted(at, loops)
        or (is_reported(at, loops)
          and records.notes.get(at) is some(note)
          and is_in_a_tangle(note, loops, records)))
  }
}

// Returns the notes in rising order. The others have no loop.
pub fn notes_to_set_aside(records: Records, loops: [DraftLoop]) -> List<Size> {
  proved require records.are_usable() and records.are_few_enough()
  proved require clear_the_site(loops, records)
  claim never panics
  claim terminates
  claim are_to_set_aside(result, loops, records) and can_be_ranked_without(result, records)

  // Each suspect was judged without the other loops, so what they keep can still make a new one.
  doubted = notes_of(loops, only_doubted: true)
  if has_loop_without(doubted, records) { notes_of(loops, only_doubted: false) } else { doubted }
}

fn notes_of(loops: [DraftLoop], only_doubted: Bool) -> List<Size> {
  claim never panics
  claim are_rising(result) and every note: Size {
    result.has(note)
      == if only_doubted { is_doubted(note, loops) } else { is_reported(note, loops) }
  }

  var notes = Set<Size>()
  for at, found in loops {
    invariant every note: Size {
      notes.has(note)
        == if only_doubted { is_doubted(note, loops[..at]) } else { is_reported(note, loops[..at]) }
    }

    only_suspects = only_doubted and found.statements.any(statement => statement.is_suspect)
    spec before = notes
    for done, statement in found.statements {
      invariant every note: Size {
        notes.has(note)
          == (before.has(note) or any other in found.statements[..done] {
            other.notes.has(note) and (other.is_suspect or not only_suspects)
          })
      }

      if statement.is_suspect or not only_suspects { notes.extend(statement.notes) }
    }
  }

  notes.keys().sorted()
}

fn has_loop_without(left_out: [Size], records: Records) -> Bool {
  proved require records.are_usable() and records.are_few_enough()
  claim never panics
  claim terminates
  claim result == not can_be_ranked_without(left_out, records)

  kept = leave_out(records, left_out).notes
  layout = lay_out(records.with_notes(kept)) else return true
  proof levels_are_a_ranking(layout, records.with_notes(kept))
  false
}

proof fn levels_are_a_ranking(layout: Layout, records: Records) {
  require records.are_usable() and is_grouping(layout.deposit_of, records.contexts, records.notes)
  require levels_follow(records.notes, layout.deposit_of, layout.levels)
  claim can_be_ranked(records)

  ranking = Ranking {
    ranks: records.contexts.map(
      context => layout.levels.get(layout.deposit_of.get(context) else 0) else 0
    ),
  }

  prove every at, note in records.notes { ranking.agrees_with(records, note) } by {
    if note.relation == :same_as { noted_as_same(records.notes, at) }
  }
}
