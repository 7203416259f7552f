// Finds the dates that can't both be right, and the notes that set them against each other.
part lemmas/conflicts

import ./dating { Evidence, Limit }
import ./merging { is_grouping, noted_as_same, same_contexts_agree }
import ./records { Context, Note, Records }
import ./search { Search, branch_from, lead_to }
import ./trails { Bounds, Step, Trails }

// A dated structure seals something that's later than itself, so a date or a note is wrong, or a
// find is intrusive. There's one for each structure, however many finds it disagrees with.
pub data Conflict {
  structure: Size,
  // What lies in or beneath the structure, and dates from after its latest year.
  too_late: List<Evidence>,
  // The notes that put those there. Each leads on from the structure's context, or from one that an
  // earlier note has reached. None are needed for something in the structure's own context.
  notes: List<Size>,
}

// Whether the years do disagree, and the notes do lead from the structure to all that's too late.
pub fn Conflict.is_in(self, records: Records) -> Bool {
  structure = records.structures.get(@structure) else return false
  latest = structure.latest else return false
  (every count, at in @notes {
    records.notes.get(at) is some(note) and match note.order() {
      some(order) => @has_reached(records, structure.context, count, order.upper)
      none => @has_reached(records, structure.context, count, note.subject)
        or @has_reached(records, structure.context, count, note.object)
    }
  })
    and @too_late.all(item => {
      item.limit.year > latest
        and @has_reached(records, structure.context, @notes.size, item.context)
    })
}

// Whether a context is the one at the `top`, or is in one of the first `count` notes.
fn Conflict.has_reached(
  self,
  records: Records,
  top: Context,
  count: Size,
  context: Context,
) -> Bool {
  context == top or any at, position in @notes {
    at < count
      and records.notes.get(position) is some(note)
      and (note.subject == context or note.object == context)
  }
}

// Whether this is later than the deposit that it's in can be.
pub spec fn is_too_late(
  item: Evidence,
  deposit_of: Map<Context, Size>,
  not_after: [Limit?],
) -> Bool {
  deposit_of.get(item.context) is some(home)
    and home < not_after.size
    and not_after[home] is some(limit)
    and limit.year < item.limit.year
}

// Whether this structure gives the latest year of a context's deposit.
pub spec fn is_limited_by(
  structure: Int,
  context: Context,
  deposit_of: Map<Context, Size>,
  not_after: [Limit?],
) -> Bool {
  deposit_of.get(context) is some(home)
    and home < not_after.size
    and not_after[home] is some(limit)
    and limit.source is :structure(source)
    and source == structure
}

// Whether each latest year is that of a structure, which is in its deposit or has had it handed
// down.
pub spec fn are_handed_down(
  not_after: [Limit?],
  records: Records,
  deposit_of: Map<Context, Size>,
) -> Bool {
  is_grouping(deposit_of, records.contexts, records.notes)
    and (every context in records.contexts { deposit_of[context] < not_after.size })
    and every deposit, latest in not_after {
      if latest is some(limit) {
        limit.source is :structure(at)
          and records.structures.get(at) is some(structure)
          and structure.latest == limit.year
          and (deposit_of.get(structure.context) == deposit
            or any note in records.notes { hands_down(note, deposit, deposit_of, not_after) })
      }
    }
}

// Whether a note puts a deposit under an earlier one that has the very same limit.
pub spec fn hands_down(
  note: Note,
  deposit: Int,
  deposit_of: Map<Context, Size>,
  not_after: [Limit?],
) -> Bool {
  note.order() is some(order)
    and deposit_of.get(order.lower) is some(lower)
    and deposit_of.get(order.upper) is some(upper)
    and lower == deposit
    and upper < lower < not_after.size
    and not_after[upper] == not_after[lower]
}

// Lists each piece of `earliest` that's too late, under the structure that limits its deposit.
pub fn find_conflicts(
  records: Records,
  earliest: [Evidence],
  deposit_of: Map<Context, Size>,
  not_after: [Limit?],
) -> List<Conflict> {
  proved require records.are_usable() and records.are_few_enough()
  proved require are_handed_down(not_after, records, deposit_of)
  proved require every item in earliest { records.contexts.has(item.context) }
  proved require earliest.all_distinct(item => item.limit.source)
  claim never panics
  claim terminates
  claim every item in earliest {
    if is_too_late(item, deposit_of, not_after) {
      any conflict in result { conflict.too_late.has(item) }
    }
  }

  claim every conflict in result {
    conflict.too_late.size > 0 and every item in conflict.too_late {
      earliest.has(item)
        and is_too_late(item, deposit_of, not_after)
        and is_limited_by(conflict.structure, item.context, deposit_of, not_after)
    }
  }

  claim result.all_distinct(conflict => conflict.structure)
  claim every conflict in result { conflict.too_late.all_distinct(item => item.limit.source) }
  claim every conflict in result { conflict.is_in(records) }

  var too_late = List<List<Evidence>>.filled(records.structures.size, [])
  for at, item in earliest {
    invariant every other in earliest[..at] {
      if is_too_late(other, deposit_of, not_after) {
        any items in too_late { items.has(other) }
      }
    }

    invariant every items in too_late { items.all_distinct(other => other.limit.source) }
    invariant every structure, items in too_late {
      every other in items {
        earliest[..at].has(other)
          and is_too_late(other, deposit_of, not_after)
          and is_limited_by(structure, other.context, deposit_of, not_after)
      }
    }

    limit = not_after[deposit_of[item.context]] else continue
    :structure(structure) = limit.source else panic("only a structure gives a latest year")
    if limit.year < item.limit.year { too_late[structure].push(item) }
  }

  if too_late.all(items => items.is_empty()) { return [] }

  // A limit reaches a deposit by way of others that share it, so each search can keep to those, and
  // no context is visited twice.
  bounds = bounds_by_structure(records, deposit_of, not_after)
  trails = Trails.of(records)
  var conflicts = List<Conflict>(), search = Search.new(trails)
  for structure, items in too_late {
    invariant every conflict in conflicts {
      conflict.structure < structure and conflict.too_late == too_late[conflict.structure]
    }

    invariant search.fits(trails) and every conflict in conflicts { conflict.is_in(records) }
    invariant every done in too_late[..structure] {
      done.is_empty() or any conflict in conflicts { conflict.too_late == done }
    }

    if items.is_empty() { continue }
    search.explore(trails, bounds, trails.position_of[records.structures[structure].context])
    goals = items.map(item => trails.position_of[item.context])
    prove every goal in goals { search.reached(goal) } by {
      search_reaches(goal, structure, search, trails, bounds, records, deposit_of, not_after)
    }

    steps = search.trails_to_all(trails, bounds, goals)
    conflict = Conflict { structure, too_late: items, notes: steps.map(step => step.note) }
    proof branches_explain(conflict, steps, search.start, trails, records)
    conflicts.push(conflict)
  }

  conflicts
}

// Makes an area of the contexts that each structure limits, and one more of those with no limit.
fn bounds_by_structure(
  records: Records,
  deposit_of: Map<Context, Size>,
  not_after: [Limit?],
) -> Bounds {
  proved require every context in records.contexts {
    deposit_of.get(context) is some(home) and home < not_after.size
  }

  claim are_by_structure(result, records, deposit_of, not_after)

  Bounds {
    is_left_out: List.filled(records.notes.size, false),
    area_of: records.contexts.map(context => area_under(not_after[deposit_of[context]])),
  }
}

fn area_under(limit: Limit?) -> Int {
  if limit is some(known) and known.source is :structure(at) { at } else { -1 }
}

spec fn are_by_structure(
  bounds: Bounds,
  records: Records,
  deposit_of: Map<Context, Size>,
  not_after: [Limit?],
) -> Bool {
  bounds.is_left_out.size == records.notes.size
    and bounds.area_of.size == records.contexts.size
    and (every is_left_out in bounds.is_left_out { not is_left_out })
    and every at, context in records.contexts {
      deposit_of.get(context) is some(home)
        and home < not_after.size
        and bounds.area_of[at] == area_under(not_after[home])
    }
}
