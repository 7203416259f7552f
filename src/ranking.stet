// What it means for notes to have no loop. It's only for the proofs, and ties the stage that puts
// the deposits on levels to the one that finds loops.
import ./records { Context, Note, Records }

// A number for each of several things, by position.
pub spec data Ranking { ranks: List<Int> }

pub spec fn Ranking.at(self, position: Int) -> Int { @ranks.get(position) else 0 }

// Whether things that have the same number have the same rank.
pub spec fn Ranking.ties_alike(self, numbers: [Int]) -> Bool {
  every a in 0..numbers.size {
    every b in 0..numbers.size {
      if numbers[a] == numbers[b] { @at(a) == @at(b) }
    }
  }
}

pub spec fn Ranking.of_context(self, records: Records, context: Context) -> Int {
  @at(records.contexts.find_where(other => other == context) else 0)
}

// Whether a note's lower context has the larger rank, or for a "same as", the same rank.
pub spec fn agrees(note: Note, subject_rank: Int, object_rank: Int) -> Bool {
  match note.relation {
    :above | :cuts => subject_rank < object_rank
    :below | :cut_by => subject_rank > object_rank
    :same_as => subject_rank == object_rank
  }
}

pub spec fn Ranking.agrees_with(self, records: Records, note: Note) -> Bool {
  agrees(note, @of_context(records, note.subject), @of_context(records, note.object))
}

// Whether a note leads to no lesser rank. Contexts lead to each other, by some notes, exactly when
// they're tied in every ranking that allows those notes.
pub spec fn Ranking.allows(self, records: Records, note: Note) -> Bool {
  @agrees_with(records, note) or @ties(records, note.subject, note.object)
}

pub spec fn Ranking.ties(self, records: Records, a: Context, b: Context) -> Bool {
  @of_context(records, a) == @of_context(records, b)
}

// Whether some order of the contexts agrees with every note.
pub spec fn can_be_ranked(records: Records) -> Bool {
  any ranking: Ranking {
    every note in records.notes { ranking.agrees_with(records, note) }
  }
}

// The same, without the notes at these positions.
pub spec fn can_be_ranked_without(left_out: [Size], records: Records) -> Bool {
  any ranking: Ranking {
    every at, note in records.notes { left_out.has(at) or ranking.agrees_with(records, note) }
  }
}
