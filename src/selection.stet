// Leaves some of a site's notes out, and remembers where the others came from.
import ./records { Note, Records }

// The notes that are kept, in order, and the position that each had.
pub data Selection { notes: List<Note>, positions: List<Size> }

pub spec fn are_rising(positions: [Size]) -> Bool {
  every j in 0..positions.size {
    every i in 0..j { positions[i] < positions[j] }
  }
}

// Whether this has, in order, each of these notes that isn't left out, and no other.
pub spec fn Selection.is_from(self, all: [Note], left_out: [Size]) -> Bool {
  @notes.size == @positions.size
    and are_rising(@positions)
    and (every at, position in @positions {
      position < all.size and not left_out.has(position) and @notes[at] == all[position]
    })
    and every position in 0..all.size { left_out.has(position) or @positions.has(position) }
}

pub fn leave_out(records: Records, left_out: [Size]) -> Selection {
  proved require records.are_usable() and records.are_few_enough()
  claim never panics
  claim result.is_from(records.notes, left_out) and result.notes.size <= records.notes.size
  claim every note in result.notes { records.notes.has(note) }
  claim every at, note in records.notes { left_out.has(at) or result.notes.has(note) }
  claim records.with_notes(result.notes).are_usable()
  claim records.with_notes(result.notes).are_few_enough()

  skipped = Set.of(left_out)
  var kept = Selection { notes: [], positions: [] }
  for at, note in records.notes {
    invariant kept.notes.count(other => other.relation == :same_as)
      <= records.notes[..at].count(other => other.relation == :same_as)

    if skipped.has(at) { continue }
    kept.notes.push(note)
    kept.positions.push(at)
  }

  kept
}
