// Why what's true of the loops among the wordings is true of the notes that they stand for.
part of statements

spec fn Catalog.is_expanded(self, plain: Loop, found: DraftLoop) -> Bool {
  found.contexts == plain.contexts
    and found.statements.size == plain.notes.size
    and every at, number in plain.notes {
      number < @notes_of.size and found.statements[at].notes == @notes_of[number]
    }
}

spec fn Catalog.are_expanded(self, plain_loops: [Loop], loops: [DraftLoop]) -> Bool {
  loops.size == plain_loops.size
    and every at, found in loops { @is_expanded(plain_loops[at], found) }
}

proof fn loop_carries_over(catalog: Catalog, plain: Loop, found: DraftLoop, notes: [Note]) {
  require catalog.is_of(notes) and catalog.is_expanded(plain, found)
  require plain.is_in(catalog.wordings) and are_distinct(plain.contexts)
  claim found.is_in(notes)
}

// A note is in a loop just when its wording is.
proof fn note_carries_over(
  catalog: Catalog,
  number: Size,
  at: Size,
  plain_loops: [Loop],
  loops: [DraftLoop],
  notes: [Note],
) {
  require catalog.is_of(notes) and catalog.are_expanded(plain_loops, loops)
  require at < notes.size and catalog.wordings.get(number) == standard_wording(notes[at])
  claim every other, positions in catalog.notes_of { positions.has(at) == (other == number) }
  claim every i, found in loops { found.has_note(at) == plain_loops[i].notes.has(number) }
  claim is_reported(at, loops) == have_note(plain_loops, number)
}

proof fn loops_carry_over(
  catalog: Catalog,
  plain_loops: [Loop],
  loops: [DraftLoop],
  records: Records,
) {
  require catalog.is_of(records.notes) and catalog.are_expanded(plain_loops, loops)
  require share_no_note(plain_loops)
    and leave_a_ranking(plain_loops, records.with_notes(catalog.wordings))
  claim share_no_statement(loops) and clear_the_site(loops, records)
}

proof fn suspect_carries_over(
  catalog: Catalog,
  i: Size,
  j: Size,
  plain_loops: [Loop],
  loops: [DraftLoop],
  records: Records,
) {
  require catalog.is_of(records.notes) and catalog.are_expanded(plain_loops, loops)
  require i < loops.size and j < loops[i].statements.size
  claim loops[i].statements[j].would_clear(loops[i], loops, records) == is_suspect(
    plain_loops[i].notes[j],
    plain_loops[i],
    plain_loops,
    records.with_notes(catalog.wordings),
  )

  (found, plain) = (loops[i], plain_loops[i])
  restated = records.with_notes(catalog.wordings)
  prove every ranking: Ranking {
    (every at, note in records.notes {
      found.statements[j].notes.has(at)
        or (is_reported(at, loops) and not found.has_note(at))
        or ranking.agrees_with(records, note)
    })
      == every number, wording in restated.notes {
        number == plain.notes[j]
          or (have_note(plain_loops, number) and not plain.notes.has(number))
          or ranking.agrees_with(restated, wording)
      }
  } by {
    prove every number, positions in catalog.notes_of {
      every at in positions {
        (found.statements[j].notes.has(at)
            or (is_reported(at, loops) and not found.has_note(at))
            or ranking.agrees_with(records, records.notes[at]))
          == (number == plain.notes[j]
            or (have_note(plain_loops, number) and not plain.notes.has(number))
            or ranking.agrees_with(restated, catalog.wordings[number]))
      }
    } by {
      note_carries_over(catalog, number, at, plain_loops, loops, records.notes)
    }
  }
}
