// Decides which notes a draft does without. First come the notes that are doubted. An area that
// still has a loop without those is a tangle, and the reported statements in it go too.
part lemmas/set_aside

import ./areas {
  are_connected, are_in_order, areas_outrank, find_areas, is_within_an_area, rank_by_area,
}
import ./ranking { Ranking, can_be_ranked_without }
import ./records { Context, Note, Records }
import ./selection { are_rising, leave_out }
import ./statements { DraftLoop, clear_the_site, is_reported }

// Whether a note is in a suspect, or in a loop that has none.
pub spec fn is_doubted(note: Int, loops: [DraftLoop]) -> Bool {
  any found in loops {
    any statement in found.statements {
      statement.notes.has(note)
        and (statement.is_suspect or every other in found.statements { not other.is_suspect })
    }
  }
}

spec fn allows_the_rest(ranking: Ranking, loops: [DraftLoop], records: Records) -> Bool {
  every at, note in records.notes { is_doubted(at, loops) or ranking.allows(records, note) }
}

// Whether both of a note's contexts are in one tangle of the notes that aren't doubted. That's when
// those notes lead both ways between them and the ends of some order, which is therefore in a loop.
pub spec fn is_in_a_tangle(note: Note, loops: [DraftLoop], records: Records) -> Bool {
  any at, order in records.notes {
    order.relation != :same_as and not is_doubted(at, loops) and every ranking: Ranking {
      if allows_the_rest(ranking, loops, records) {
        ranking.ties(records, order.subject, order.object)
          and ranking.ties(records, order.subject, note.subject)
          and ranking.ties(records, order.subject, note.object)
      }
    }
  }
}

// Whether these are the notes that are doubted, and the loops' other notes that are in a tangle.
pub spec fn are_to_set_aside(notes: [Size], loops: [DraftLoop], records: Records) -> Bool {
  are_rising(notes) and every at: Size {
    notes.has(at)
      == (is_doubted(at, loops)
        or (is_reported(at, loops)
          and records.notes.get(at) is some(note)
          and is_in_a_tangle(note, loops, records)))
  }
}

// Returns the notes in rising order. The others have no loop.
pub fn notes_to_set_aside(records: Records, loops: [DraftLoop]) -> List<Size> {
  proved require records.are_usable() and records.are_few_enough()
  proved require every found in loops { found.is_in(records.notes) }
  proved require clear_the_site(loops, records)
  claim never panics
  claim terminates
  claim are_to_set_aside(result, loops, records) and can_be_ranked_without(result, records)

  doubted = doubted_notes(loops)

  // Each suspect was judged without the other loops, so what they keep can still make a new one.
  left_out = doubted.keys()
  prove every at: Size { left_out.has(at) == is_doubted(at, loops) }
  rest = leave_out(records, left_out).notes
  prove are_the_rest(rest, loops, records)
  area_of = find_areas(records.with_notes(rest))
  tangles = find_tangles(rest, area_of)
  proof tangles_are_exact(tangles, area_of, rest, loops, records)

  reported = reported_notes(loops)
  set_aside =
    reported.filter(at => doubted.has(at) or is_within(tangles, records.notes[at], area_of))
  prove every at, note in records.notes {
    set_aside.has(at)
      == (is_doubted(at, loops) or (is_reported(at, loops) and is_within(tangles, note, area_of)))
  } by {
    prove if is_doubted(at, loops) { is_reported(at, loops) }
    prove doubted.has(at) == is_doubted(at, loops) and reported.has(at) == is_reported(at, loops)
  }

  proof no_tangle_is_left(set_aside, tangles, area_of, rest, loops, records)
  set_aside
}

// Returns the areas that have a loop. In any other, the contexts are merely the same deposit.
fn find_tangles(notes: [Note], area_of: Map<Context, Int>) -> Set<Int> {
  proved require every note in notes { area_of.has(note.subject) }
  claim never panics
  claim are_tangles(result, notes, area_of)

  var tangles = Set<Int>()
  for note in notes {
    if note.relation != :same_as and is_within_an_area(note, area_of) {
      tangles.add(area_of[note.subject])
    }
  }

  tangles
}

fn is_within(areas: Set<Int>, note: Note, area_of: Map<Context, Int>) -> Bool {
  is_within_an_area(note, area_of) and area_of.get(note.subject) is some(area) and areas.has(area)
}

fn doubted_notes(loops: [DraftLoop]) -> Set<Size> {
  claim never panics
  claim every note: Size { result.has(note) == is_doubted(note, loops) }

  var notes = Set<Size>()
  for found in loops {
    has_suspect = found.statements.any(statement => statement.is_suspect)
    spec before = notes
    for done, statement in found.statements {
      invariant every note: Size {
        notes.has(note)
          == (before.has(note) or any other in found.statements[..done] {
            other.notes.has(note) and (other.is_suspect or not has_suspect)
          })
      }

      if statement.is_suspect or not has_suspect { notes.extend(statement.notes) }
    }
  }

  notes
}

fn reported_notes(loops: [DraftLoop]) -> List<Size> {
  claim never panics
  claim are_rising(result) and every note: Size { result.has(note) == is_reported(note, loops) }

  var notes = Set<Size>()
  for at, found in loops {
    invariant every note: Size { notes.has(note) == is_reported(note, loops[..at]) }

    spec before = notes
    for done, statement in found.statements {
      invariant every note: Size {
        notes.has(note)
          == (before.has(note) or any other in found.statements[..done] { other.notes.has(note) })
      }

      notes.extend(statement.notes)
    }
  }

  notes.keys().sorted()
}
