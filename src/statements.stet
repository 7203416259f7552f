// Finds loops among statements. Most relations are written on both context sheets, so one slip
// would otherwise make two loops, or a loop that names only one of the two notes to correct.
part lemmas/statements

import ./loops { Loop, find_loops, have_note, leave_a_ranking, share_no_note }
import ./ranking { Ranking }
import ./records { Context, Note, Records, are_distinct }
import ./selection { are_rising }
import ./suspects { find_suspects, is_suspect }
import ./trails { leads }

// One step of a loop in a draft.
pub data Statement {
  // All the notes that say this same thing of the same two contexts, in rising order.
  notes: List<Size>,
  // Whether the site would have no loop without this, and without the other reported loops.
  is_suspect: Bool,
}

// Statements that together put a context over itself, so at least one of them is wrong.
pub data DraftLoop {
  // Each puts its item of `contexts` over the next, or equates them. The last leads to the first.
  statements: List<Statement>,
  contexts: List<Context>,
}

// Whether both put the same context over the same other, or both equate the same two.
pub spec fn say_the_same(a: Note, b: Note) -> Bool {
  (a.relation == :same_as) == (b.relation == :same_as)
    and leads(a, a.subject, a.object) == leads(b, a.subject, a.object)
    and leads(a, a.object, a.subject) == leads(b, a.object, a.subject)
}

// Whether it has, in rising order, all the notes that say the same as its first, and no others.
pub spec fn Statement.is_whole(self, notes: [Note]) -> Bool {
  @notes.size > 0
    and are_rising(@notes)
    and (every at in @notes { at < notes.size })
    and every at, note in notes { @notes.has(at) == say_the_same(notes[@notes[0]], note) }
}

// Whether these are whole statements that lead round a loop, which visits no context twice and
// doesn't merely say that contexts are the same.
pub spec fn DraftLoop.is_in(self, notes: [Note]) -> Bool {
  @statements.size == @contexts.size
    and are_distinct(@contexts)
    and (every at, statement in @statements {
      next = if at + 1 < @contexts.size { at + 1 } else { 0 }
      statement.is_whole(notes)
        and every note in statement.notes { leads(notes[note], @contexts[at], @contexts[next]) }
    })
    and any statement in @statements { notes[statement.notes[0]].relation != :same_as }
}

pub spec fn DraftLoop.has_note(self, note: Int) -> Bool {
  any statement in @statements { statement.notes.has(note) }
}

pub spec fn is_reported(note: Int, loops: [DraftLoop]) -> Bool {
  any found in loops { found.has_note(note) }
}

pub spec fn share_no_statement(loops: [DraftLoop]) -> Bool {
  every j in 0..loops.size {
    every i in 0..j {
      every note: Size { not (loops[i].has_note(note) and loops[j].has_note(note)) }
    }
  }
}

// Whether some order of the contexts agrees with every note that's in none of these.
pub spec fn clear_the_site(loops: [DraftLoop], records: Records) -> Bool {
  any ranking: Ranking {
    every at, note in records.notes { is_reported(at, loops) or ranking.agrees_with(records, note) }
  }
}

// Whether some order of the contexts agrees with every note but those of this statement of the loop
// that was `found`, and those of the other loops.
pub spec fn Statement.would_clear(
  self,
  found: DraftLoop,
  loops: [DraftLoop],
  records: Records,
) -> Bool {
  any ranking: Ranking {
    every at, note in records.notes {
      @notes.has(at)
        or (is_reported(at, loops) and not found.has_note(at))
        or ranking.agrees_with(records, note)
    }
  }
}

pub spec fn name_their_suspects(loops: [DraftLoop], records: Records) -> Bool {
  every found in loops {
    every statement in found.statements {
      statement.is_suspect == statement.would_clear(found, loops, records)
    }
  }
}

// Returns loops that have no statement in common, and without which there would be no loop.
pub fn find_draft_loops(records: Records) -> List<DraftLoop> {
  proved require records.are_usable() and records.are_few_enough()
  claim never panics
  claim terminates
  claim every found in result { found.is_in(records.notes) }
  claim share_no_statement(result) and clear_the_site(result, records)
  claim name_their_suspects(result, records)

  catalog = catalog_statements(records)
  restated = records.with_notes(catalog.wordings)
  plain_loops = find_loops(restated)
  suspects = find_suspects(restated, plain_loops)
  loops = plain_loops.map(found => catalog.expand(found, suspects))
  prove every at, found in loops { found.is_in(records.notes) } by {
    loop_carries_over(catalog, plain_loops[at], found, records.notes)
  }

  proof loops_carry_over(catalog, plain_loops, loops, records)
  prove every i, found in loops {
    every j, statement in found.statements {
      statement.is_suspect == statement.would_clear(found, loops, records)
    }
  } by {
    prove plain_loops.has(plain_loops[i]) and plain_loops[i].notes.has(plain_loops[i].notes[j])
    suspect_carries_over(catalog, i, j, plain_loops, loops, records)
  }

  loops
}

// A site's statements, by number. Each has one wording, and the positions of its notes.
type Catalog { wordings: List<Note>, notes_of: List<List<Size>> }

spec fn Catalog.is_of(self, notes: [Note]) -> Bool {
  @notes_of.size == @wordings.size
    and @wordings.all_distinct(wording => wording)
    and (every note in notes { @wordings.has(standard_wording(note)) })
    and every number, positions in @notes_of {
      positions.size > 0
        and are_rising(positions)
        and (every at in positions {
          at < notes.size and standard_wording(notes[at]) == @wordings[number]
        })
        and every at, note in notes {
          if standard_wording(note) == @wordings[number] { positions.has(at) }
        }
    }
}

fn catalog_statements(records: Records) -> Catalog {
  proved require records.are_usable() and records.are_few_enough()
  claim never panics
  claim result.is_of(records.notes)
  claim records.with_notes(result.wordings).are_usable()
  claim records.with_notes(result.wordings).are_few_enough()

  var catalog = Catalog { wordings: [], notes_of: [] }, number_of = Map<Note, Size>()
  for at, note in records.notes {
    invariant catalog.is_of(records.notes[..at]) and catalog.wordings.size <= at
    invariant every wording, number in number_of { catalog.wordings.get(number) == wording }
    invariant every wording in catalog.wordings {
      number_of.has(wording)
        and records.contexts.has(wording.subject)
        and records.contexts.has(wording.object)
    }

    invariant catalog.wordings.count(other => other.relation == :same_as)
      <= records.notes[..at].count(other => other.relation == :same_as)

    wording = standard_wording(note)
    if number_of.get(wording) is some(number) {
      catalog.notes_of[number].push(at)
    } else {
      number_of[wording] = catalog.wordings.size
      catalog.wordings.push(wording)
      catalog.notes_of.push([at])
    }
  }

  catalog
}

// Rewrites a note so that all those of one statement are equal.
fn standard_wording(note: Note) -> Note {
  (a, b) = (note.subject, note.object)
  match note.order() {
    some(order) => Note { subject: order.upper, relation: :above, object: order.lower }
    none => Note { subject: min(a, b), relation: :same_as, object: max(a, b) }
  }
}

// Turns a loop of wordings into one of statements.
fn Catalog.expand(self, found: Loop, suspects: Set<Size>) -> DraftLoop {
  proved require every number in found.notes { number < @notes_of.size }
  claim never panics
  claim @is_expanded(found, result)
  claim every at, statement in result.statements {
    statement.is_suspect == suspects.has(found.notes[at])
  }

  statements = found.notes.map(number => {
    Statement { notes: @notes_of[number], is_suspect: suspects.has(number) }
  })

  DraftLoop { statements, contexts: found.contexts }
}
