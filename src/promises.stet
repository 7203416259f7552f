// What `build_sequence` promises, in terms of the records that go in and the sequence that comes
// out.
part of harris

// Each listed context is given once, in one deposit, along with exactly those that the notes say
// are the same. No other context is given.
spec fn Sequence.merges_as_noted(self, records: Records) -> Bool {
  is_grouping(@deposit_of, records.contexts, records.notes)
    and (every context, at in @deposit_of {
      records.contexts.has(context) and at < @deposits.size and @deposits[at].contexts.has(context)
    })
    and every at, deposit in @deposits {
      deposit.contexts.size > 0
        and are_distinct(deposit.contexts)
        and every context in deposit.contexts { @deposit_of.get(context) == at }
    }
}

// Whether a chain of one or more links leads down from one context's deposit to the other's.
spec fn Sequence.shows_over(self, later: Context, earlier: Context) -> Bool {
  @deposit_of.get(later) is some(upper)
    and @deposit_of.get(earlier) is some(lower)
    and upper != lower
    and reaches(@links, upper, lower)
}

spec fn Sequence.keeps_every_order(self, records: Records) -> Bool {
  every note in records.notes {
    match note.relation {
      :above | :cuts => @shows_over(note.subject, note.object)
      :below | :cut_by => @shows_over(note.object, note.subject)
      :same_as => true
    }
  }
}

// Each link names a note that says just what the link shows.
spec fn Sequence.invents_no_order(self, records: Records) -> Bool {
  every link in @links {
    records.notes.get(link.note) is some(note)
      and @deposit_of.get(note.subject) is some(subject)
      and @deposit_of.get(note.object) is some(object)
      and match note.relation {
        :above | :cuts => link.upper == subject and link.lower == object
        :below | :cut_by => link.upper == object and link.lower == subject
        :same_as => false
      }
  }
}

// No earlier note than the one that a link names records the same order.
spec fn Sequence.names_first_notes(self, records: Records) -> Bool {
  every link in @links { link.has_no_earlier_note(records.notes, @deposit_of) }
}

spec fn Sequence.has_no_redundant_link(self) -> Bool {
  have_no_repeats(@links)
    and every link in @links { not is_implied(@links, link.upper, link.lower) }
}

// The deposits come level by level, and every link leads down to a later level.
spec fn Sequence.is_on_levels(self) -> Bool {
  (every at in 1..@deposits.size { @deposits[at - 1].level <= @deposits[at].level })
    and every link in @links {
      link.lower < @deposits.size and @deposits[link.upper].level < @deposits[link.lower].level
    }
}

// Whether a context is part of a deposit, or lies somewhere beneath it.
spec fn Sequence.is_in_or_beneath(self, context: Context, deposit: Int) -> Bool {
  @deposit_of.get(context) is some(home) and reaches(@links, deposit, home)
}

spec fn Sequence.is_in_or_above(self, context: Context, deposit: Int) -> Bool {
  @deposit_of.get(context) is some(home) and reaches(@links, home, deposit)
}

// No find is lost to a mistyped number: each is in a deposit, is intrusive or has the number 0.
spec fn Sequence.loses_no_find(self, records: Records) -> Bool {
  every find in records.finds {
    @deposit_of.has(find.context) or find.is_intrusive or find.context == 0
  }
}

// Each limit names a record that gives that very year and applies to the deposit. It's never an
// intrusive find, or an unstratified one, which is in no deposit.
spec fn Sequence.names_true_sources(self, records: Records) -> Bool {
  (every at, deposit in @deposits {
    if deposit.not_before is some(limit) {
      match limit.source {
        :find(i) => records.finds.get(i) is some(find)
          and not find.is_intrusive
          and find.earliest == limit.year
          and @is_in_or_beneath(find.context, at)
        :structure(i) => records.structures.get(i) is some(structure)
          and structure.earliest == limit.year
          and @is_in_or_beneath(structure.context, at)
      }
    }
  })
    and every at, deposit in @deposits {
      if deposit.not_after is some(limit) {
        limit.source is :structure(i)
          and records.structures.get(i) is some(structure)
          and structure.latest == limit.year
          and @is_in_or_above(structure.context, at)
      }
    }
}

// No deposit may be older than anything that it seals, or younger than a structure that seals it.
spec fn Sequence.respects_every_date(self, records: Records) -> Bool {
  (every find in records.finds {
    every at, deposit in @deposits {
      if not find.is_intrusive and @is_in_or_beneath(find.context, at) {
        deposit.not_before is some(limit) and limit.year >= find.earliest
      }
    }
  })
    and (every structure in records.structures {
      every at, deposit in @deposits {
        if structure.earliest is some(year) and @is_in_or_beneath(structure.context, at) {
          deposit.not_before is some(limit) and limit.year >= year
        }
      }
    })
    and every structure in records.structures {
      every at, deposit in @deposits {
        if structure.latest is some(year) and @is_in_or_above(structure.context, at) {
          deposit.not_after is some(limit) and limit.year <= year
        }
      }
    }
}

// If a find or a structure in a deposit gives the year of its limit, then one in it is named.
spec fn Sequence.prefers_own_sources(self, records: Records, end: End) -> Bool {
  every item: Evidence {
    if item.is_in(records, end)
        and @deposit_of.get(item.context) is some(home)
        and @deposits.get(home) is some(deposit)
        and deposit.limit_at(end) is some(limit)
        and limit.year == item.limit.year {
      match limit.source {
        :find(i) => records.finds.get(i) is some(find) and @deposit_of.get(find.context) == home
        :structure(i) => records.structures.get(i) is some(structure)
          and @deposit_of.get(structure.context) == home
      }
    }
  }
}

spec fn Deposit.limit_at(self, end: End) -> Limit? {
  if end == :earliest { @not_before } else { @not_after }
}

// Whether this dates from after the latest year of the deposit that it's in.
spec fn Sequence.is_too_late(self, item: Evidence) -> Bool {
  @deposit_of.get(item.context) is some(home)
    and @deposits.get(home) is some(deposit)
    and deposit.not_after is some(limit)
    and limit.year < item.limit.year
}

spec fn Sequence.lists_all_that_is_too_late(self, records: Records) -> Bool {
  every item: Evidence {
    if item.is_in(records, :earliest) and @is_too_late(item) {
      any conflict in @conflicts { conflict.too_late.has(item) }
    }
  }
}

// What a conflict lists is in the records, is never an intrusive or unstratified find, and really
// is too late.
spec fn Sequence.has_only_true_conflicts(self, records: Records) -> Bool {
  every conflict in @conflicts {
    conflict.too_late.size > 0
      and every item in conflict.too_late { item.is_in(records, :earliest) and @is_too_late(item) }
  }
}

// What's too late is listed under a structure that seals it, and no other that seals it has an
// earlier latest year.
spec fn Sequence.blames_earliest_structures(self, records: Records) -> Bool {
  every conflict in @conflicts {
    every item in conflict.too_late {
      @deposit_of.get(item.context) is some(home)
        and records.structures.get(conflict.structure) is some(blamed)
        and blamed.latest is some(year)
        and @is_in_or_above(blamed.context, home)
        and every other in records.structures {
          if other.latest is some(other_year) and @is_in_or_above(other.context, home) {
            year <= other_year
          }
        }
    }
  }
}

// No structure has two conflicts, and no find or structure is listed twice as too late.
spec fn Sequence.repeats_no_conflict(self) -> Bool {
  @conflicts.all_distinct(conflict => conflict.structure)
    and (every conflict in @conflicts { conflict.too_late.all_distinct(item => item.limit.source) })
    and every conflict in @conflicts {
      every other in @conflicts {
        conflict.structure == other.structure or every item in conflict.too_late {
          every other_item in other.too_late { item.limit.source != other_item.limit.source }
        }
      }
    }
}

spec fn Sequence.has_only_possible_ranges(self) -> Bool {
  every deposit in @deposits { deposit.has_possible_range() }
}

spec fn Deposit.has_possible_range(self) -> Bool {
  not (@not_before is some(first) and @not_after is some(last) and last.year < first.year)
}
