// Why a draft's sequence and its loops keep their promises.
part of harris

// To do without the other loops is to do without the rest of the cure, and more.
proof fn cures_are_named(draft: Draft, records: Records) {
  require share_no_statement(draft.loops) and name_their_suspects(draft.loops, records)
  require are_to_set_aside(draft.set_aside, draft.loops, records)
  claim draft.names_every_cure(records)

  loops = draft.loops
  prove every cure: Cure {
    every at, found in loops {
      if cure.clears(loops, records) {
        statement = found.statements[cure.steps[at]]
        statement.is_suspect and every note in statement.notes { draft.set_aside.has(note) }
      }
    }
  } by {
    chosen = found.statements[cure.steps[at]]
    prove every i, other in loops {
      every note in other.statements[cure.steps[i]].notes {
        i == at or (is_reported(note, loops) and not found.has_note(note))
      }
    }

    prove chosen.would_clear(found, loops, records) and found.statements.has(chosen)
  }
}

// A note is in only one statement of one loop, so nothing else can put it in doubt.
proof fn others_are_spared(draft: Draft, records: Records) {
  require every found in draft.loops { found.is_in(records.notes) }
  require share_no_statement(draft.loops) and name_their_suspects(draft.loops, records)
  require are_to_set_aside(draft.set_aside, draft.loops, records)
  claim draft.spares_other_statements(records)

  loops = draft.loops
  prove every i, found in loops {
    every statement in found.statements {
      every at in statement.notes {
        if not statement.is_suspect and any other in found.statements { other.is_suspect } {
          not is_doubted(at, loops)
        }
      }
    }
  } by {
    prove every j, other in loops { j == i or not other.has_note(at) }
    prove every other in found.statements {
      if other.notes.has(at) { not other.is_suspect }
    } by {
      prove statement.is_whole(records.notes) and other.is_whole(records.notes)
      prove every note in other.notes { statement.notes.has(note) }
    }
  }
}

proof fn kept_notes_carry_over(draft: Draft, plain: Sequence, kept: Selection, records: Records) {
  require records.are_usable() and kept.is_from(records.notes, draft.set_aside)
  require draft.sequence.renumbers(plain, kept.positions)
  require plain.merges_as_noted(records.with_notes(kept.notes))
  require plain.keeps_every_order(records.with_notes(kept.notes))
  require plain.invents_no_order(records.with_notes(kept.notes))
  claim draft.keeps_other_notes(records) and draft.names_only_kept_notes(records)
  claim draft.sequence.invents_no_order(records)

  prove every at, note in kept.notes {
    match note.order() {
      some(order) => draft.sequence.shows_over(order.upper, order.lower)
      none => plain.deposit_of.get(note.subject) is some(home)
        and plain.deposit_of.get(note.object) == home
    }
  } by {
    match note.order() {
      some(order) => same_ends_reach(
        plain.links,
        draft.sequence.links,
        plain.deposit_of[order.upper],
        plain.deposit_of[order.lower],
      )
      none => noted_as_same(kept.notes, at)
    }
  }
}

proof fn same_ends_reach(links: [Link], others: [Link], upper: Int, lower: Int) {
  require others.size == links.size and every at, link in links {
    others[at].upper == link.upper and others[at].lower == link.lower
  }

  require reaches(links, upper, lower)
  claim reaches(others, upper, lower)
  decreases max(lower, 0)

  if links.find_where(link => link.lower == lower and reaches(links, upper, link.upper))
      is some(at) {
    same_ends_reach(links, others, upper, links[at].upper)
  }
}
