// Why a search from a structure reaches all that the structure limits, and its notes explain that.
part of conflicts

// Whether a finished search began at this structure, and kept to the contexts that it limits.
spec fn is_search_from(
  structure: Int,
  search: Search,
  trails: Trails,
  bounds: Bounds,
  records: Records,
) -> Bool {
  trails.follow(records)
    and search.is_complete(trails, bounds)
    and records.structures.get(structure) is some(source)
    and records.contexts.get(search.start) == source.context
}

// A limit is handed down from its structure's deposit, one note at a time, and the search follows
// it.
proof fn search_reaches(
  at: Size,
  structure: Size,
  search: Search,
  trails: Trails,
  bounds: Bounds,
  records: Records,
  deposit_of: Map<Context, Size>,
  not_after: [Limit?],
) {
  require records.are_usable() and are_handed_down(not_after, records, deposit_of)
  require are_by_structure(bounds, records, deposit_of, not_after)
  require is_search_from(structure, search, trails, bounds, records)
  require at < records.contexts.size and bounds.area_of[at] == structure
  claim search.reached(at)
  decreases deposit_of[records.contexts[at]]

  home = deposit_of[records.contexts[at]]
  if records.notes.first_where(note => hands_down(note, home, deposit_of, not_after)) is some(note)
      and note.order() is some(order) {
    step = Step(
      records.notes.find(note) else 0,
      trails.position_of[order.upper],
      trails.position_of[order.lower],
    )

    search_reaches(step.from, structure, search, trails, bounds, records, deposit_of, not_after)
    prove step.is_in(records) and bounds.allow(step)
    search_crosses_deposit(step.to, at, search, trails, bounds, records, deposit_of, not_after)
  } else {
    search_crosses_deposit(search.start, at, search, trails, bounds, records, deposit_of, not_after)
  }
}

// The "same as" notes lead from any of a deposit's contexts to all the others.
proof fn search_crosses_deposit(
  from: Size,
  to: Size,
  search: Search,
  trails: Trails,
  bounds: Bounds,
  records: Records,
  deposit_of: Map<Context, Size>,
  not_after: [Limit?],
) {
  require records.are_usable() and is_grouping(deposit_of, records.contexts, records.notes)
  require are_by_structure(bounds, records, deposit_of, not_after)
  require trails.follow(records) and search.is_complete(trails, bounds) and search.reached(from)
  require from < records.contexts.size and to < records.contexts.size
  require deposit_of[records.contexts[from]] == deposit_of[records.contexts[to]]
  claim search.reached(to)

  prove every at, note in records.notes {
    if note.relation == :same_as {
      search.reached(trails.position_of[note.subject])
        == search.reached(trails.position_of[note.object])
    }
  } by {
    noted_as_same(records.notes, at)
    forward = Step(at, trails.position_of[note.subject], trails.position_of[note.object])

    backward = Step(at, forward.to, forward.from)
    prove forward.is_in(records) and bounds.allow(forward)
    prove backward.is_in(records) and bounds.allow(backward)
  }

  same_contexts_agree(
    records.notes,
    records.contexts[from],
    records.contexts[to],
    context => Int(search.reached(trails.position_of.get(context) else 0)),
  )
}

proof fn branches_explain(
  conflict: Conflict,
  steps: [Step],
  start: Size,
  trails: Trails,
  records: Records,
) {
  require trails.follow(records) and every step in steps { trails.steps.has(step) }
  require branch_from(steps, start) and conflict.notes == steps.map(step => step.note)
  require records.structures.get(conflict.structure) is some(structure)
    and records.contexts.get(start) == structure.context
    and structure.latest is some(year)
    and every item in conflict.too_late { year < item.limit.year }
  require every item in conflict.too_late {
    records.contexts.has(item.context) and lead_to(steps, start, trails.position_of[item.context])
  }

  claim conflict.is_in(records)
}
