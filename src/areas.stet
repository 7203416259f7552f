// Divides a site into areas of contexts that all lead to each other, where an order leads downward
// and "same as" leads both ways. No loop leaves its area.
part lemmas/areas

import ./ranking { Ranking, agrees }
import ./records { Context, Note, Records }
import ./trails { Trails, notes_are_steps }

// Whether each context has a number, and no note leads to a lower one.
pub spec fn are_in_order(area_of: Map<Context, Int>, records: Records) -> Bool {
  (every context in records.contexts { area_of.has(context) }) and every note in records.notes {
    area_of.get(note.subject) is some(subject)
      and area_of.get(note.object) is some(object)
      and (subject == object or agrees(note, subject, object))
  }
}

// Whether contexts only share a number if they lead to each other.
pub spec fn are_connected(area_of: Map<Context, Int>, records: Records) -> Bool {
  every ranking: Ranking {
    if every note in records.notes { ranking.allows(records, note) } {
      every a in records.contexts {
        every b in records.contexts {
          if area_of.get(a) == area_of.get(b) { ranking.ties(records, a, b) }
        }
      }
    }
  }
}

// Gives each context the number of its area.
pub fn find_areas(records: Records) -> Map<Context, Int> {
  proved require records.are_usable() and records.are_few_enough()
  claim never panics
  claim terminates
  claim are_in_order(result, records) and are_connected(result, records)

  trails = Trails.of(records)
  numbers = trails.number_areas(List.filled(records.notes.size, false))
  var area_of = Map<Context, Int>()
  for at, context in records.contexts {
    invariant every i in 0..at { area_of.get(records.contexts[i]) == numbers[i] }

    area_of[context] = numbers[at]
  }

  proof notes_are_steps(trails, records)
  area_of
}

// Whether both of a note's contexts are in one area.
pub fn is_within_an_area(note: Note, area_of: Map<Context, Int>) -> Bool {
  area_of.get(note.subject) == area_of.get(note.object)
}
