// Draws sites that have just one mistake, to see that either call reports its shortest loop.
import /src/records { Note, Relation }
import ./digs { Dig, random_dig }
import ./model { distance, steps }

// A site whose only mistake is the note at `wrong`, and how many notes its shortest loop has.
pub data Trial { dig: Dig, wrong: Size, shortest: Int }

// Adds a note of this kind to a site that has no loop. Returns none if that doesn't make one.
pub fn one_wrong_note(seed: u64, deposit_size: Size, relation: Relation) -> Trial? {
  var dig = random_dig(seed, 24, 0, deposit_size)
  note = Note { subject: dig.contexts[0], relation, object: dig.contexts[1] }

  // With no way back there's no loop, and with two, the contexts were the same already.
  [way_back] =
    steps(note).filter_map(((from, to)) => distance(dig.notes, to, from)) else return none
  wrong = Int(seed) % (dig.notes.size + 1)
  dig.notes.insert(wrong, note)
  Trial { dig, wrong, shortest: way_back + 1 }
}
