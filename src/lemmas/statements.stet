// Why what's true of the loops among the wordings is true of the notes that they stand for.
part of statements

spec fn Groups.is_expanded(self, plain: Loop, found: DraftLoop) -> Bool {
  found.contexts == plain.contexts
    and found.statements.size == plain.notes.size
    and every at, group in plain.notes {
      group < @notes_of.size and found.statements[at].notes == @notes_of[group]
    }
}

spec fn Groups.are_expanded(self, plain_loops: [Loop], loops: [DraftLoop]) -> Bool {
  loops.size == plain_loops.size
    and every at, found in loops { @is_expanded(plain_loops[at], found) }
}

proof fn wording_decides(a: Note, b: Note) {
  claim say_the_same(a, b) == (standard_wording(a) == standard_wording(b))
}

proof fn loop_carries_over(groups: Groups, plain: Loop, found: DraftLoop, notes: [Note]) {
  require groups.are_of(notes) and groups.is_expanded(plain, found)
  require plain.is_in(groups.wordings) and are_distinct(plain.contexts)
  claim found.is_in(notes)

  prove every step, statement in found.statements {
    statement.notes.size > 0 and every at in statement.notes {
      at < notes.size and standard_wording(notes[at]) == groups.wordings[plain.notes[step]]
    }
  }

  prove every step, statement in found.statements { statement.is_whole(notes) } by {
    first = notes[statement.notes[0]]
    prove standard_wording(first) == groups.wordings[plain.notes[step]]
    prove every at, note in notes { statement.notes.has(at) == say_the_same(first, note) } by {
      wording_decides(first, note)
    }
  }

  prove every step, statement in found.statements {
    (notes[statement.notes[0]].relation == :same_as)
      == (groups.wordings[plain.notes[step]].relation == :same_as)
  }
}

// A note is in a loop just when its wording is.
proof fn note_carries_over(
  groups: Groups,
  group: Size,
  at: Size,
  plain_loops: [Loop],
  loops: [DraftLoop],
  notes: [Note],
) {
  require groups.are_of(notes) and groups.are_expanded(plain_loops, loops)
  require at < notes.size and groups.wordings.get(group) == standard_wording(notes[at])
  claim every other, positions in groups.notes_of { positions.has(at) == (other == group) }
  claim every i, found in loops { found.has_note(at) == plain_loops[i].notes.has(group) }
  claim is_reported(at, loops) == have_note(plain_loops, group)

  prove every other, positions in groups.notes_of { positions.has(at) == (other == group) }
  prove every i, found in loops { found.has_note(at) == plain_loops[i].notes.has(group) } by {
    prove every j, statement in found.statements {
      statement.notes.has(at) == (plain_loops[i].notes[j] == group)
    }
  }
}

spec fn Groups.group_of(self, note: Note) -> Size { @wordings.find(standard_wording(note)) else 0 }

proof fn loops_carry_over(
  groups: Groups,
  plain_loops: [Loop],
  loops: [DraftLoop],
  records: Records,
) {
  require groups.are_of(records.notes) and groups.are_expanded(plain_loops, loops)
  require share_no_note(plain_loops)
    and leave_a_ranking(plain_loops, records.with_notes(groups.wordings))
  claim share_no_statement(loops) and clear_the_site(loops, records)

  prove every j in 0..loops.size {
    every i in 0..j {
      every at: Size { not (loops[i].has_note(at) and loops[j].has_note(at)) }
    }
  } by {
    if records.notes.get(at) is some(note) {
      note_carries_over(groups, groups.group_of(note), at, plain_loops, loops, records.notes)
    }
  }

  prove every at, note in records.notes {
    is_reported(at, loops) == have_note(plain_loops, groups.group_of(note))
      and groups.wordings.get(groups.group_of(note)) == standard_wording(note)
  } by {
    note_carries_over(groups, groups.group_of(note), at, plain_loops, loops, records.notes)
  }
}

proof fn suspect_carries_over(
  groups: Groups,
  i: Size,
  j: Size,
  plain_loops: [Loop],
  loops: [DraftLoop],
  records: Records,
) {
  require groups.are_of(records.notes) and groups.are_expanded(plain_loops, loops)
  require i < loops.size and j < loops[i].statements.size
  claim loops[i].statements[j].would_clear(loops[i], loops, records) == is_suspect(
    plain_loops[i].notes[j],
    plain_loops[i],
    plain_loops,
    records.with_notes(groups.wordings),
  )

  (found, plain) = (loops[i], plain_loops[i])
  restated = records.with_notes(groups.wordings)
  prove every ranking: Ranking {
    (every at, note in records.notes {
      found.statements[j].notes.has(at)
        or (is_reported(at, loops) and not found.has_note(at))
        or ranking.agrees_with(records, note)
    })
      == every group, wording in restated.notes {
        group == plain.notes[j]
          or (have_note(plain_loops, group) and not plain.notes.has(group))
          or ranking.agrees_with(restated, wording)
      }
  } by {
    prove every group, positions in groups.notes_of {
      every at in positions {
        (found.statements[j].notes.has(at)
            or (is_reported(at, loops) and not found.has_note(at))
            or ranking.agrees_with(records, records.notes[at]))
          == (group == plain.notes[j]
            or (have_note(plain_loops, group) and not plain.notes.has(group))
            or ranking.agrees_with(restated, groups.wordings[group]))
      }
    } by {
      note_carries_over(groups, group, at, plain_loops, loops, records.notes)
    }

    prove every at, note in records.notes { groups.notes_of[groups.group_of(note)].has(at) }
    prove every group, wording in restated.notes {
      groups.notes_of[group].has(groups.notes_of[group][0])
    }
  }
}
