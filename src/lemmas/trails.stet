// How the notes give the steps, for the proofs.
part of trails

// Each way that a note leads is a step.
pub proof fn notes_are_steps(trails: Trails, records: Records) {
  require records.are_usable() and trails.follow(records)
  claim every at, note in records.notes {
    (subject, object) = (trails.position_of[note.subject], trails.position_of[note.object])
    (not leads(note, note.subject, note.object) or trails.steps.has(Step(at, subject, object)))
      and (not leads(note, note.object, note.subject)
        or trails.steps.has(Step(at, object, subject)))
  }
}
