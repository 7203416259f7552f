// Finds the dates that can't both be right, and the notes that set them against each other.
import ./dating { Evidence, Limit }
import ./records { Context, Records }
import ./trails { Trails }

// A dated structure seals something that's later than itself, so a date or a note is wrong, or a
// find is intrusive. There's one for each structure, however many finds it disagrees with.
pub data Conflict {
  structure: Size,
  // What lies in or beneath the structure, and dates from after its latest year.
  too_late: List<Evidence>,
  // The notes that put those there. Each leads on from the structure's context, or from one that an
  // earlier note has reached. None are needed for something in the structure's own context.
  notes: List<Size>,
}

// Whether the years do disagree, and the notes do lead from the structure to all that's too late.
pub fn Conflict.is_in(self, records: Records) -> Bool {
  structure = records.structures.get(@structure) else return false
  latest = structure.latest else return false
  var reached = Set.of([structure.context])
  for at in @notes {
    note = records.notes.get(at) else return false
    if note.order() is some(order) {
      if not reached.has(order.upper) { return false }
    } else if not reached.has(note.subject) and not reached.has(note.object) {
      return false
    }

    reached.extend([note.subject, note.object])
  }

  @too_late.all(item => item.limit.year > latest and reached.has(item.context))
}

// Whether this is later than the deposit that it's in can be.
pub spec fn is_too_late(
  item: Evidence,
  deposit_of: Map<Context, Size>,
  not_after: [Limit?],
) -> Bool {
  deposit_of.get(item.context) is some(home)
    and home < not_after.size
    and not_after[home] is some(limit)
    and limit.year < item.limit.year
}

// Whether this structure gives the latest year of a context's deposit.
pub spec fn is_limited_by(
  structure: Int,
  context: Context,
  deposit_of: Map<Context, Size>,
  not_after: [Limit?],
) -> Bool {
  deposit_of.get(context) is some(home)
    and home < not_after.size
    and not_after[home] is some(limit)
    and limit.source is :structure(source)
    and source == structure
}

// Lists each piece of `earliest` that's too late, under the structure that limits its deposit.
pub fn find_conflicts(
  records: Records,
  earliest: [Evidence],
  deposit_of: Map<Context, Size>,
  not_after: [Limit?],
) -> List<Conflict> {
  proved require records.are_usable()
  proved require earliest.all_distinct(item => item.limit.source)
  claim every item in earliest {
    if is_too_late(item, deposit_of, not_after) {
      any conflict in result { conflict.too_late.has(item) }
    }
  }

  claim every conflict in result {
    conflict.too_late.size > 0 and every item in conflict.too_late {
      earliest.has(item)
        and is_too_late(item, deposit_of, not_after)
        and is_limited_by(conflict.structure, item.context, deposit_of, not_after)
    }
  }

  claim result.all_distinct(conflict => conflict.structure)
  claim every conflict in result { conflict.too_late.all_distinct(item => item.limit.source) }
  claim every conflict in result { conflict.is_in(records) }

  var too_late = List<List<Evidence>>.filled(records.structures.size, [])
  for at, item in earliest {
    invariant every other in earliest[..at] {
      if is_too_late(other, deposit_of, not_after) {
        any items in too_late { items.has(other) }
      }
    }

    invariant every items in too_late { items.all_distinct(other => other.limit.source) }
    invariant every structure, items in too_late {
      every other in items {
        earliest[..at].has(other)
          and is_too_late(other, deposit_of, not_after)
          and is_limited_by(structure, other.context, deposit_of, not_after)
      }
    }

    limit = not_after[deposit_of[item.context]] else continue
    :structure(structure) = limit.source else panic("only a structure gives a latest year")
    if limit.year < item.limit.year { too_late[structure].push(item) }
  }

  if too_late.all(items => items.is_empty()) { return [] }

  // A limit reaches a deposit by way of others that share it, so each search can keep to those, and
  // no context is visited twice.
  limited_by = records.contexts.map(context => not_after[deposit_of[context]]?.source)
  trails = Trails.of(records)
  var conflicts = List<Conflict>(), search = trails.new_search()
  for structure, items in too_late {
    invariant every conflict in conflicts {
      conflict.structure < structure and conflict.too_late == too_late[conflict.structure]
    }

    invariant every done in too_late[..structure] {
      done.is_empty() or any conflict in conflicts { conflict.too_late == done }
    }

    if items.is_empty() { continue }
    notes = trails.notes_to_all(
      edit search,
      records.structures[structure].context,
      items.map(item => item.context),
      step => limited_by[step.to] == :structure(structure),
    )
    conflicts.push(Conflict { structure, too_late: items, notes })
  }

  if not conflicts.all(conflict => conflict.is_in(records)) {
    panic("a conflict doesn't match its notes")
  }

  conflicts
}
