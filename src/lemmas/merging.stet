// How being the same deposit follows from single "same as" notes.
part of merging

pub proof fn noted_as_same(notes: [Note], at: Int) {
  require 0 <= at < notes.size and notes[at].relation == :same_as
  claim are_same(notes, notes[at].subject, notes[at].object)

  earlier = notes[..notes.size - 1]
  same_as_itself(earlier, notes[at].subject)
  same_as_itself(earlier, notes[at].object)
  if at < earlier.size { noted_as_same(earlier, at) }
}

proof fn same_as_itself(notes: [Note], context: Context) { claim are_same(notes, context, context) }

// A value that's equal across each "same as" note is equal throughout a deposit.
pub proof fn same_contexts_agree(
  notes: [Note],
  a: Context,
  b: Context,
  value_of: fn(Context) -> Int,
) {
  require every note in notes {
    if note.relation == :same_as { value_of(note.subject) == value_of(note.object) }
  }

  claim if are_same(notes, a, b) { value_of(a) == value_of(b) }
  decreases notes.size

  if notes.last() is some(last) {
    earlier = notes[..notes.size - 1]
    same_contexts_agree(earlier, a, b, value_of)
    same_contexts_agree(earlier, a, last.subject, value_of)
    same_contexts_agree(earlier, a, last.object, value_of)
    same_contexts_agree(earlier, b, last.subject, value_of)
    same_contexts_agree(earlier, b, last.object, value_of)
  }
}
