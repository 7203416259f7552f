// Leaves some of a site's notes out, and remembers where the others came from.
import ./records { Note }

// The notes that are kept, in order, and the position that each had.
pub data Selection { notes: List<Note>, positions: List<Size> }

pub fn leave_out(notes: [Note], left_out: Set<Size>) -> Selection {
  var kept = Selection { notes: [], positions: [] }
  for at, note in notes {
    if left_out.has(at) { continue }
    kept.notes.push(note)
    kept.positions.push(at)
  }

  kept
}
