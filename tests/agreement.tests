// Compares one answer of `build_sequence` with the slow model, for the tests in other files.
import /harris { Sequence, build_sequence }
import /src/dating { Limit, Source }
import /src/helpers { deposit_with }
import /src/loops { Loop }
import /src/records { Context, Note, Records }
import ./model { Model, bad_records, steps }

// Returns the kind of answer, so that a test can see that its sites aren't all alike.
pub fn expect_agreement(records: Records) -> ignorable Text {
  if bad_records(records).first() is some(first) {
    expect build_sequence(records) fails :bad_record(named) and named == first
    return "{first}".cut('(').0
  }

  model = Model.of(records.contexts, records.notes)
  sequence = build_sequence(records) catch :circular(loops) {
    expect model.is_circular(records.notes)
    expect_loops(records, loops)
    return if loops.size > 3 { "many loops" } else { "loops" }
  }

  expect not model.is_circular(records.notes)
  expect_order(records, model, sequence)
  expect_listing_order(records, sequence)
  expect_first_notes(records, sequence)
  expect_dates(records, model, sequence)
  expect_conflicts(records, model, sequence)
  if sequence.conflicts.is_empty() { "sound" } else { "conflicts" }
}

fn expect_order(records: Records, model: Model, sequence: Sequence) {
  listed = records.contexts.sorted()
  expect sequence.deposits.flat_map(deposit => deposit.contexts).sorted() == listed
  expect sequence.deposit_of.keys().sorted() == listed

  drawn = Set.of(sequence.links.map(link => (link.upper, link.lower)))
  expect drawn.size == sequence.links.size

  for a in records.contexts {
    at = sequence.deposit_of[a]
    expect sequence.deposits[at].contexts == records.contexts.filter(b => model.is_same(a, b))

    over = records.contexts.filter(b => model.is_over(b, a))
    levels = over.map(b => deposit_with(sequence, b).level)
    expect sequence.deposits[at].level == (levels.max() else -1) + 1

    for b in records.contexts {
      is_next = model.is_over(b, a) and not over.any(between => model.is_over(b, between))
      expect drawn.has((sequence.deposit_of[b], at)) == is_next
    }
  }
}

// The deposits come by level and then as they were listed, and the links by their two ends.
fn expect_listing_order(records: Records, sequence: Sequence) {
  places = sequence.deposits.map(deposit => {
    first = records.contexts.find_where(context => deposit.contexts.has(context))
    (deposit.level, first else panic("a deposit has no listed context"))
  })

  expect places.is_sorted()
  expect sequence.links.map(link => (link.upper, link.lower)).is_sorted()
}

fn expect_first_notes(records: Records, sequence: Sequence) {
  for link in sequence.links {
    (upper, lower) = (sequence.deposits[link.upper], sequence.deposits[link.lower])
    expect link.note == records.notes.find_where(note => {
      steps(note).any(((from, to)) => upper.contexts.has(from) and lower.contexts.has(to))
    })
  }
}

fn expect_dates(records: Records, model: Model, sequence: Sequence) {
  for context in records.contexts {
    deposit = deposit_with(sequence, context)
    earliest = model.earliest_limits(records, context)
    expect deposit.not_before?.year == earliest.map(limit => limit.year).max()
    if deposit.not_before is some(limit) { expect_source(records, model, context, limit, earliest) }

    latest = model.latest_limits(records, context)
    expect deposit.not_after?.year == latest.map(limit => limit.year).min()
    if deposit.not_after is some(limit) { expect_source(records, model, context, limit, latest) }
  }
}

// The source is one that applies, and in a tie it's in the deposit itself if any is.
fn expect_source(records: Records, model: Model, context: Context, named: Limit, limits: [Limit]) {
  expect limits.has(named)

  own = limits.filter(limit => model.is_same(context, context_of(records, limit.source)))
  if own.any(limit => limit.year == named.year) { expect own.has(named) }
}

fn context_of(records: Records, source: Source) -> Context {
  match source {
    :find(at) => records.finds[at].context
    :structure(at) => records.structures[at].context
  }
}

fn expect_conflicts(records: Records, model: Model, sequence: Sequence) {
  var too_late = Set<Limit>()
  for context in records.contexts {
    latest = model.latest_limits(records, context).map(limit => limit.year).min() else continue
    too_late.extend(model.earliest_limits(records, context).filter(limit => limit.year > latest))
  }

  listed = sequence.conflicts.flat_map(conflict => conflict.too_late.map(item => item.limit))
  expect Set.of(listed) == too_late and listed.size == too_late.size

  structures = sequence.conflicts.map(conflict => conflict.structure)
  expect Set.of(structures).size == structures.size

  for conflict in sequence.conflicts {
    structure = records.structures[conflict.structure]
    notes = conflict.notes.map(at => records.notes[at])
    goals = conflict.too_late.map(item => context_of(records, item.limit.source))
    expect conflict.too_late.all(item => structure.latest is some(year) and year < item.limit.year)
    expect conflict.too_late.map(item => item.context) == goals

    // No other structure over any of them has an earlier latest year.
    for goal in goals {
      expect structure.latest == model.latest_limits(records, goal).map(limit => limit.year).min()
    }

    // The notes that are given are enough, and each leads to something that's too late.
    shown = Model.of(records.contexts, notes)
    expect Set.of(conflict.notes).size == notes.size
    expect goals.all(goal => shown.is_at_or_over(structure.context, goal))
    for note in notes {
      expect goals.any(
        goal => shown.is_at_or_over(note.subject, goal) and shown.is_at_or_over(note.object, goal)
      )
    }
  }
}

fn expect_loops(records: Records, loops: [Loop]) {
  var reported = Set<Size>()
  for found in loops {
    expect Set.of(found.contexts).size == found.notes.size
    expect found.notes.any(note => records.notes[note].relation != :same_as)
    for at, note in found.notes {
      next = found.contexts[(at + 1) % found.contexts.size]
      expect steps(records.notes[note]).has((found.contexts[at], next))
      expect not reported.has(note)
      reported.add(note)
    }
  }

  var rest = List<Note>()
  for at, note in records.notes {
    if not reported.has(at) { rest.push(note) }
  }

  expect not Model.of(records.contexts, rest).is_circular(rest)
}
