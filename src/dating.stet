// Carries the dates of finds and structures through the sequence.
part lemmas/dating

import ./links { Link, are_top_down, reaches, reaches_on }
import ./records { Context, Records, Structure, Year, unstratified }

// A find or a structure, by its position in the records.
pub type Source = find(Size) | structure(Size)

// One end of a deposit's date range, and what it comes from. The year itself is in the range.
pub data Limit { year: Year, source: Source }

// A limit on the context that its source is in.
pub data Evidence { context: Context, limit: Limit }

// Which end of a range a limit is. The earliest year is carried up, since nothing can be older than
// what it seals. The latest is carried down, since nothing can be younger than what seals it.
pub type End = earliest | latest

fn End.year_of(self, structure: Structure) -> Year? {
  if self == :earliest { structure.earliest } else { structure.latest }
}

// Whether the records give this limit.
pub spec fn Evidence.is_in(self, records: Records, end: End) -> Bool {
  match @limit.source {
    :find(at) => end == :earliest
      and records.finds.get(at) is some(find)
      and not find.is_intrusive
      and not find.is_unstratified(records)
      and find.context == @context
      and find.earliest == @limit.year
    :structure(at) => records.structures.get(at) is some(structure)
      and structure.context == @context
      and end.year_of(structure) == @limit.year
  }
}

// Returns all that the records say about one end. A find says nothing of the latest year, since it
// may have been old when it was buried.
pub fn gather_evidence(records: Records, end: End) -> List<Evidence> {
  claim every item: Evidence { result.has(item) == item.is_in(records, end) }
  claim result.all_distinct(item => item.limit.source)
  claim every at, structure in records.structures {
    if end.year_of(structure) is some(year) {
      result.has(Evidence {
        context: structure.context,
        limit: Limit { year, source: :structure(at) },
      })
    }
  }

  claim every at, find in records.finds {
    if end == :earliest and not find.is_intrusive and not find.is_unstratified(records) {
      result.has(Evidence {
        context: find.context,
        limit: Limit { year: find.earliest, source: :find(at) },
      })
    }
  }

  var evidence = List<Evidence>()
  for at, structure in records.structures {
    invariant every item: Evidence {
      evidence.has(item)
        == (item.is_in(records, end) and item.limit.source is :structure(i) and i < at)
    }

    year = end.year_of(structure) else continue
    evidence.push(Evidence {
      context: structure.context,
      limit: Limit { year, source: :structure(at) },
    })
  }

  if end == :latest { return evidence }

  // `Records.validate` accepts a find in 0 on any site. But it only gives a date where 0 is listed,
  // so here that has to be asked.
  can_be_unstratified = not records.contexts.has(unstratified)
  for at, find in records.finds {
    if find.is_intrusive or (can_be_unstratified and find.context == unstratified) { continue }
    evidence.push(Evidence {
      context: find.context,
      limit: Limit { year: find.earliest, source: :find(at) },
    })
  }

  evidence
}

// Whether `limit` rules out all that `year` would.
pub fn End.is_as_tight(self, limit: Limit?, year: Year) -> Bool {
  limit is some(known) and if self == :earliest { known.year >= year } else { known.year <= year }
}

// Whether evidence in the deposit `home` applies to `deposit`.
pub spec fn End.carries(self, links: [Link], home: Int, deposit: Int) -> Bool {
  if self == :earliest { reaches(links, deposit, home) } else { reaches(links, home, deposit) }
}

// Whether each limit comes from evidence that applies to its deposit.
pub spec fn End.are_justified(
  self,
  limits: [Limit?],
  evidence: [Evidence],
  deposit_of: Map<Context, Size>,
  links: [Link],
) -> Bool {
  every deposit, limit in limits {
    limit is none or any item in evidence {
      limit == item.limit
        and deposit_of.get(item.context) is some(home)
        and @carries(links, home, deposit)
    }
  }
}

// Whether each limit comes from its own deposit, or is the very one that a link leads down from.
pub spec fn are_own_or_inherited(
  limits: [Limit?],
  evidence: [Evidence],
  deposit_of: Map<Context, Size>,
  links: [Link],
) -> Bool {
  every deposit, limit in limits {
    limit is none
      or (any item in evidence {
        limit == item.limit and deposit_of.get(item.context) == deposit
      })
      or any link in links { link.lower == deposit and limits[link.upper] == limit }
  }
}

// Whether a limit that's no tighter than some of its deposit's own evidence is from its own too.
pub spec fn End.prefer_own(
  self,
  limits: [Limit?],
  evidence: [Evidence],
  deposit_of: Map<Context, Size>,
) -> Bool {
  every item in evidence {
    if deposit_of.get(item.context) is some(home)
        and home < limits.size
        and limits[home] is some(limit)
        and @is_as_tight(item.limit, limit.year) {
      any own in evidence { own.limit == limit and deposit_of.get(own.context) == home }
    }
  }
}

// Returns each deposit's tightest limit at one end. In a tie, its own evidence is named.
pub fn carry_limits(
  end: End,
  evidence: [Evidence],
  deposit_of: Map<Context, Size>,
  deposit_count: Size,
  links: [Link],
) -> List<Limit?> {
  proved require are_top_down(links) and every link in links { link.lower < deposit_count }
  proved require every item in evidence {
    deposit_of.get(item.context) is some(home) and home < deposit_count
  }

  claim never panics
  claim result.size == deposit_count
  claim end.are_justified(result, evidence, deposit_of, links)
  claim end.prefer_own(result, evidence, deposit_of)
  claim if end == :latest { are_own_or_inherited(result, evidence, deposit_of, links) }
  claim every item in evidence {
    deposit_of.get(item.context) is some(home)
      and home < deposit_count
      and every deposit, limit in result {
        if end.carries(links, home, deposit) { end.is_as_tight(limit, item.limit.year) }
      }
  }

  var limits = List<Limit?>.filled(deposit_count, none)
  for at, item in evidence {
    invariant end.hold_at_home(limits, evidence[..at], deposit_of)

    end.tighten(edit limits[deposit_of[item.context]], item.limit)
  }

  match end {
    :earliest => for at, link in reverse links {
      invariant end.hold_at_home(limits, evidence, deposit_of)
      invariant end.are_passed_on(limits, links[at..])

      prove every home in 0..deposit_count {
        if reaches(links, link.lower, home) { reaches(links, link.upper, home) }
      } by {
        reaches_on(links, link.upper, link.lower, home)
      }

      if limits[link.lower] is some(limit) { end.tighten(edit limits[link.upper], limit) }
    }
    :latest => for at, link in links {
      invariant end.hold_at_home(limits, evidence, deposit_of)
      invariant end.are_passed_on(limits, links[..at])
      invariant are_own_or_inherited(limits, evidence, deposit_of, links[..at])

      if limits[link.upper] is some(limit) { end.tighten(edit limits[link.lower], limit) }
    }
  }

  prove every home in 0..deposit_count {
    every deposit in 0..deposit_count {
      if end.carries(links, home, deposit) { end.is_passed(limits[home], limits[deposit]) }
    }
  } by {
    passed_along_chains(end, limits, links)
  }

  limits
}

fn End.tighten(self, edit limit: Limit?, other: Limit) {
  if not @is_as_tight(limit, other.year) { limit = other }
}
