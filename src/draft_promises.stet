// What `build_draft` promises, besides what src/statements.stet and src/set_aside.stet define.
part of harris

// Whether this is the `plain` sequence, but names each note by its item of `positions`.
spec fn Sequence.renumbers(self, plain: Sequence, positions: [Size]) -> Bool {
  @deposits == plain.deposits
    and identical(@deposit_of, plain.deposit_of)
    and @links.size == plain.links.size
    and (every at, link in plain.links {
      @links[at].upper == link.upper
        and @links[at].lower == link.lower
        and positions.get(link.note) == @links[at].note
    })
    and @conflicts.size == plain.conflicts.size
    and every at, conflict in plain.conflicts {
      renumbers_conflict(@conflicts[at], conflict, positions)
    }
}

spec fn renumbers_conflict(conflict: Conflict, plain: Conflict, positions: [Size]) -> Bool {
  conflict.structure == plain.structure
    and conflict.too_late == plain.too_late
    and conflict.notes.size == plain.notes.size
    and every at, note in plain.notes { positions.get(note) == conflict.notes[at] }
}

// Each note that isn't set aside is shown, by a chain of links or by a merge.
spec fn Draft.keeps_other_notes(self, records: Records) -> Bool {
  every at, note in records.notes {
    @set_aside.has(at) or match note.relation {
      :above | :cuts => @sequence.shows_over(note.subject, note.object)
      :below | :cut_by => @sequence.shows_over(note.object, note.subject)
      :same_as => @sequence.deposit_of.get(note.subject) is some(home)
        and @sequence.deposit_of.get(note.object) == home
    }
  }
}

spec fn Draft.names_only_kept_notes(self, records: Records) -> Bool {
  (every link in @sequence.links { not @set_aside.has(link.note) })
    and every conflict in @sequence.conflicts {
      every note in conflict.notes { note < records.notes.size and not @set_aside.has(note) }
    }
}

// Trouble elsewhere costs a loop nothing. If it has a suspect, then each of its other statements is
// kept, unless both its contexts are in one tangle.
spec fn Draft.spares_other_statements(self, records: Records) -> Bool {
  every found in @loops {
    every statement in found.statements {
      if not statement.is_suspect and any other in found.statements { other.is_suspect } {
        every at in statement.notes {
          not @set_aside.has(at)
            or (records.notes.get(at) is some(note) and is_in_a_tangle(note, @loops, records))
        }
      }
    }
  }
}

// Each loop in the notes has one that's in a reported loop.
spec fn Draft.misses_no_loop(self, records: Records) -> Bool {
  every other: Loop {
    if other.is_in(records.notes) {
      any note in other.notes { is_reported(note, @loops) }
    }
  }
}

// If the site would be clear without one statement of each loop, given by its position there, then
// those are all suspects and are set aside.
spec fn Draft.names_every_cure(self, records: Records) -> Bool {
  every cure: Cure {
    if cure.clears(@loops, records) {
      every at, found in @loops {
        statement = found.statements[cure.steps[at]]
        statement.is_suspect and every note in statement.notes { @set_aside.has(note) }
      }
    }
  }
}

spec data Cure { steps: List<Int> }

spec fn Cure.clears(self, loops: [DraftLoop], records: Records) -> Bool {
  @steps.size == loops.size
    and (every at, found in loops { 0 <= @steps[at] < found.statements.size })
    and any ranking: Ranking {
      every position, note in records.notes {
        ranking.agrees_with(records, note)
          or any at, found in loops { found.statements[@steps[at]].notes.has(position) }
      }
    }
}
