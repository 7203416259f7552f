// A slow model of a site, which is written from SPEC.md and shares none of the library's code.
import /src/dating { Limit }
import /src/records { BadRecord, Context, Find, Note, Records }

// For each context, those that the notes put at or under it.
pub type Model { at_or_under: Map<Context, Set<Context>> }

// The ways that a note can be followed without going upward.
pub fn steps(note: Note) -> List<(Context, Context)> {
  match note.relation {
    :above | :cuts => [(note.subject, note.object)]
    :below | :cut_by => [(note.object, note.subject)]
    :same_as => [(note.subject, note.object), (note.object, note.subject)]
  }
}

pub fn Model.of(contexts: [Context], notes: [Note]) -> Model {
  var at_or_under = Map.of(contexts, context => (context, Set.of([context])))
  for (a, b) in notes.flat_map(steps) { at_or_under[a].add(b) }
  for via in contexts {
    further = copy at_or_under[via]
    for a in contexts {
      if at_or_under[a].has(via) { at_or_under[a].add_all(further) }
    }
  }

  Model { at_or_under }
}

pub fn Model.is_at_or_over(self, a: Context, b: Context) -> Bool { @at_or_under[a].has(b) }

pub fn Model.is_same(self, a: Context, b: Context) -> Bool {
  @is_at_or_over(a, b) and @is_at_or_over(b, a)
}

pub fn Model.is_over(self, a: Context, b: Context) -> Bool {
  @is_at_or_over(a, b) and not @is_same(a, b)
}

pub fn Model.is_circular(self, notes: [Note]) -> Bool {
  notes.any(note => note.relation != :same_as and @is_same(note.subject, note.object))
}

pub fn has_loop(contexts: [Context], notes: [Note]) -> Bool {
  Model.of(contexts, notes).is_circular(notes)
}

// For each order that's in a loop, the contexts that both lead to that loop and are led to from it.
pub fn tangles(contexts: [Context], notes: [Note]) -> List<List<Context>> {
  model = Model.of(contexts, notes)
  looped = notes.filter(note => model.is_circular([note]))
  looped.map(note => contexts.filter(context => model.is_same(context, note.subject)))
}

// A find in 0 is from no deposit, unless the site has given that number to one.
fn is_unstratified(find: Find, records: Records) -> Bool {
  find.context == 0 and records.contexts.all(context => context != 0)
}

// The limits that a context could rightly be given at each end, before the tightest is chosen.
pub fn Model.earliest_limits(self, records: Records, context: Context) -> List<Limit> {
  var limits = List<Limit>()
  for at, find in records.finds {
    if is_unstratified(find, records) { continue }
    if not find.is_intrusive and @is_at_or_over(context, find.context) {
      limits.push(Limit { year: find.earliest, source: :find(at) })
    }
  }

  for at, structure in records.structures {
    if structure.earliest is some(year) and @is_at_or_over(context, structure.context) {
      limits.push(Limit { year, source: :structure(at) })
    }
  }

  limits
}

pub fn Model.latest_limits(self, records: Records, context: Context) -> List<Limit> {
  var limits = List<Limit>()
  for at, structure in records.structures {
    if structure.latest is some(year) and @is_at_or_over(structure.context, context) {
      limits.push(Limit { year, source: :structure(at) })
    }
  }

  limits
}

// Every record that can't be used, in the order that they're passed.
pub fn bad_records(records: Records) -> List<BadRecord> {
  listed = records.contexts
  var bad = List<BadRecord>()
  for at, context in listed {
    if listed[..at].has(context) { bad.push(:repeated_context(at)) }
  }

  for at, note in records.notes {
    is_known = listed.has(note.subject) and listed.has(note.object)
    if not is_known { bad.push(:unknown_context_in_note(at)) }
  }

  for at, find in records.finds {
    if not (find.is_intrusive or is_unstratified(find, records) or listed.has(find.context)) {
      bad.push(:unknown_context_in_find(at))
    }
  }

  for at, structure in records.structures {
    if not listed.has(structure.context) { bad.push(:unknown_context_in_structure(at)) }
    if structure.earliest is some(first) and structure.latest is some(last) and first > last {
      bad.push(:structure_ends_before_it_begins(at))
    }
  }

  bad
}

// The fewest notes that lead from one context to another.
pub fn distance(notes: [Note], from: Context, to: Context) -> Int? {
  var reached = Set.of([from])
  for count in 0..=notes.size {
    if reached.has(to) { return count }
    reached.extend(notes.flat_map(steps).filter(step => reached.has(step.0)).map(step => step.1))
  }

  none
}
