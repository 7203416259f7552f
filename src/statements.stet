// Finds loops among statements. Most relations are written on both context sheets, so one slip
// would otherwise make two loops, or a loop that names only one of the two notes to correct.
import ./loops { Loop, find_loops }
import ./records { Context, Note, Records }
import ./suspects { find_suspects }

// One step of a loop in a draft.
pub data Statement {
  // All the notes that say this same thing of the same two contexts, in rising order.
  notes: List<Size>,
  // Whether the site would have no loop without this, and without the other reported loops.
  is_suspect: Bool,
}

// Statements that together put a context over itself, so at least one of them is wrong.
pub data DraftLoop {
  // Each puts its item of `contexts` over the next, or equates them. The last leads to the first.
  statements: List<Statement>,
  contexts: List<Context>,
}

// Returns loops that have no statement in common, and without which there would be no loop.
pub fn find_draft_loops(records: Records) -> List<DraftLoop> {
  (wordings, notes_of) = group_notes(records.notes)
  restated = records.with_notes(wordings)
  plain_loops = find_loops(restated)
  suspects = find_suspects(restated, plain_loops)
  var loops = List<DraftLoop>()
  for found in plain_loops {
    statements = found.notes.map(at => {
      Statement { notes: notes_of[wordings[at]], is_suspect: suspects.has(at) }
    })

    loops.push(DraftLoop { statements, contexts: found.contexts })
  }

  loops
}

// Returns each statement's wording once, and the positions of the notes that have each wording.
fn group_notes(notes: [Note]) -> (List<Note>, Map<Note, List<Size>>) {
  var wordings = List<Note>(), notes_of = Map<Note, List<Size>>()
  for at, note in notes {
    wording = standard_wording(note)
    if not notes_of.has(wording) { wordings.push(wording) }
    notes_of.get_or_insert(wording, []).push(at)
  }

  (wordings, notes_of)
}

// Rewrites a note so that all those of one statement are equal.
fn standard_wording(note: Note) -> Note {
  (a, b) = (note.subject, note.object)
  match note.order() {
    some(order) => Note { subject: order.upper, relation: :above, object: order.lower }
    none => Note { subject: min(a, b), relation: :same_as, object: max(a, b) }
  }
}
