// Why what's true of the loops among the wordings is true of the notes that they stand for.
part of statements

spec fn Groups.is_expanded(self, plain: Loop, found: DraftLoop) -> Bool {
  found.contexts == plain.contexts
    and found.statements.size == plain.notes.size
    and every at, group in plain.notes {
      group < @notes_of.size and found.statements[at].notes == @notes_of[group]
    }
}

spec fn Groups.are_expanded(self, plain_loops: [Loop], loops: [DraftLoop]) -> Bool {
  loops.size == plain_loops.size
    and every at, found in loops { @is_expanded(plain_loops[at], found) }
}

proof fn loop_carries_over(groups: Groups, plain: Loop, found: DraftLoop, notes: [Note]) {
  require groups.are_of(notes) and groups.is_expanded(plain, found)
  require plain.is_in(groups.wordings) and are_distinct(plain.contexts)
  claim found.is_in(notes)
}

// A note is in a loop just when its wording is.
proof fn note_carries_over(
  groups: Groups,
  group: Size,
  at: Size,
  plain_loops: [Loop],
  loops: [DraftLoop],
  notes: [Note],
) {
  require groups.are_of(notes) and groups.are_expanded(plain_loops, loops)
  require at < notes.size and groups.wordings.get(group) == standard_wording(notes[at])
  claim every other, positions in groups.notes_of { positions.has(at) == (other == group) }
  claim every i, found in loops { found.has_note(at) == plain_loops[i].notes.has(group) }
  claim is_reported(at, loops) == have_note(plain_loops, group)
}

proof fn loops_carry_over(
  groups: Groups,
  plain_loops: [Loop],
  loops: [DraftLoop],
  records: Records,
) {
  require groups.are_of(records.notes) and groups.are_expanded(plain_loops, loops)
  require share_no_note(plain_loops)
    and leave_a_ranking(plain_loops, records.with_notes(groups.wordings))
  claim share_no_statement(loops) and clear_the_site(loops, records)
}

proof fn suspect_carries_over(
  groups: Groups,
  i: Size,
  j: Size,
  plain_loops: [Loop],
  loops: [DraftLoop],
  records: Records,
) {
  require groups.are_of(records.notes) and groups.are_expanded(plain_loops, loops)
  require i < loops.size and j < loops[i].statements.size
  claim loops[i].statements[j].would_clear(loops[i], loops, records) == is_suspect(
    plain_loops[i].notes[j],
    plain_loops[i],
    plain_loops,
    records.with_notes(groups.wordings),
  )

  (found, plain) = (loops[i], plain_loops[i])
  restated = records.with_notes(groups.wordings)
  prove every ranking: Ranking {
    (every at, note in records.notes {
      found.statements[j].notes.has(at)
        or (is_reported(at, loops) and not found.has_note(at))
        or ranking.agrees_with(records, note)
    })
      == every group, wording in restated.notes {
        group == plain.notes[j]
          or (have_note(plain_loops, group) and not plain.notes.has(group))
          or ranking.agrees_with(restated, wording)
      }
  } by {
    prove every group, positions in groups.notes_of {
      every at in positions {
        (found.statements[j].notes.has(at)
            or (is_reported(at, loops) and not found.has_note(at))
            or ranking.agrees_with(records, records.notes[at]))
          == (group == plain.notes[j]
            or (have_note(plain_loops, group) and not plain.notes.has(group))
            or ranking.agrees_with(restated, groups.wordings[group]))
      }
    } by {
      note_carries_over(groups, group, at, plain_loops, loops, records.notes)
    }
  }
}
