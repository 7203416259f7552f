// What `build_sequence` promises, in terms of the records that go in and the sequence that comes
// out.
part of harris

// Each context is in just one deposit, along with exactly those that the notes say are the same.
spec fn Sequence.merges_as_noted(self, records: Records) -> Bool {
  is_grouping(@deposit_of, records.contexts, records.notes)
    and (every context, at in @deposit_of {
      at < @deposits.size and @deposits[at].contexts.has(context)
    })
    and every at, deposit in @deposits {
      deposit.contexts.size > 0
        and every context in deposit.contexts { @deposit_of.get(context) == at }
    }
}

// Whether a chain of one or more links leads down from one context's deposit to the other's.
spec fn Sequence.shows_over(self, later: Context, earlier: Context) -> Bool {
  @deposit_of.get(later) is some(upper)
    and @deposit_of.get(earlier) is some(lower)
    and upper != lower
    and reaches(@links, upper, lower)
}

spec fn Sequence.keeps_every_order(self, records: Records) -> Bool {
  every note in records.notes {
    match note.relation {
      :above | :cuts => @shows_over(note.subject, note.object)
      :below | :cut_by => @shows_over(note.object, note.subject)
      :same_as => true
    }
  }
}

// Each link names a note that says just what the link shows.
spec fn Sequence.invents_no_order(self, records: Records) -> Bool {
  every link in @links {
    records.notes.get(link.note) is some(note)
      and @deposit_of.get(note.subject) is some(subject)
      and @deposit_of.get(note.object) is some(object)
      and match note.relation {
        :above | :cuts => link.upper == subject and link.lower == object
        :below | :cut_by => link.upper == object and link.lower == subject
        :same_as => false
      }
  }
}

spec fn Sequence.has_no_redundant_link(self) -> Bool {
  have_no_repeats(@links)
    and every link in @links { not is_implied(@links, link.upper, link.lower) }
}

// The deposits come level by level, and every link leads down to a later level.
spec fn Sequence.is_on_levels(self) -> Bool {
  (every at in 1..@deposits.size { @deposits[at - 1].level <= @deposits[at].level })
    and every link in @links {
      link.lower < @deposits.size and @deposits[link.upper].level < @deposits[link.lower].level
    }
}
