// Decides which notes a draft does without.
import ./levels { lay_out }
import ./records { Records }
import ./selection { leave_out }
import ./statements { DraftLoop }

// Returns the notes in rising order. The others have no loop.
pub fn notes_to_set_aside(records: Records, loops: [DraftLoop]) -> List<Size> {
  doubted = notes_of(loops, only_doubted: true)

  // Each suspect was judged without the other loops, so what they keep can still make a new one.
  rest = leave_out(records, doubted).notes
  is_enough = lay_out(records.with_notes(rest)) is not none
  notes = if is_enough { doubted } else { notes_of(loops, only_doubted: false) }
  notes.sorted()
}

// A statement is doubted if it's a suspect, or if its loop has none.
fn notes_of(loops: [DraftLoop], only_doubted: Bool) -> List<Size> {
  var notes = List<Size>()
  for found in loops {
    only_suspects = only_doubted and found.statements.any(statement => statement.is_suspect)
    for statement in found.statements {
      if statement.is_suspect or not only_suspects { notes.extend(statement.notes) }
    }
  }

  notes
}
