// Compares the library with a slow model that's written from SPEC.md, and shares none of its code.
import /harris { Sequence, build_sequence }
import /src/dating { Limit, Source }
import /src/helpers { deposit_with }
import /src/loops { Loop }
import /src/records { BadRecord, Context, Find, Note, Records, Relation }
import ./digs { Dig, random_dig }

// For each context, those that the notes put at or under it.
type Model { at_or_under: Map<Context, Set<Context>> }

// The ways that a note can be followed without going upward.
pub fn steps(note: Note) -> List<(Context, Context)> {
  match note.relation {
    :above | :cuts => [(note.subject, note.object)]
    :below | :cut_by => [(note.object, note.subject)]
    :same_as => [(note.subject, note.object), (note.object, note.subject)]
  }
}

fn Model.of(contexts: [Context], notes: [Note]) -> Model {
  var at_or_under = Map.of(contexts, context => (context, Set.of([context])))
  for (a, b) in notes.flat_map(steps) { at_or_under[a].add(b) }
  for via in contexts {
    further = copy at_or_under[via]
    for a in contexts {
      if at_or_under[a].has(via) { at_or_under[a].add_all(further) }
    }
  }

  Model { at_or_under }
}

fn Model.is_at_or_over(self, a: Context, b: Context) -> Bool { @at_or_under[a].has(b) }

fn Model.is_same(self, a: Context, b: Context) -> Bool {
  @is_at_or_over(a, b) and @is_at_or_over(b, a)
}

fn Model.is_over(self, a: Context, b: Context) -> Bool {
  @is_at_or_over(a, b) and not @is_same(a, b)
}

fn Model.is_circular(self, notes: [Note]) -> Bool {
  notes.any(note => note.relation != :same_as and @is_same(note.subject, note.object))
}

pub fn has_loop(contexts: [Context], notes: [Note]) -> Bool {
  Model.of(contexts, notes).is_circular(notes)
}

// For each order that's in a loop, the contexts that both lead to that loop and are led to from it.
pub fn tangles(contexts: [Context], notes: [Note]) -> List<List<Context>> {
  model = Model.of(contexts, notes)
  looped = notes.filter(note => model.is_circular([note]))
  looped.map(note => contexts.filter(context => model.is_same(context, note.subject)))
}

fn expect_order(records: Records, model: Model, sequence: Sequence) {
  listed = records.contexts.sorted()
  expect sequence.deposits.flat_map(deposit => deposit.contexts).sorted() == listed
  expect sequence.deposit_of.keys().sorted() == listed

  drawn = Set.of(sequence.links.map(link => (link.upper, link.lower)))
  expect drawn.size == sequence.links.size

  for a in records.contexts {
    at = sequence.deposit_of[a]
    expect sequence.deposits[at].contexts == records.contexts.filter(b => model.is_same(a, b))

    over = records.contexts.filter(b => model.is_over(b, a))
    levels = over.map(b => deposit_with(sequence, b).level)
    expect sequence.deposits[at].level == (levels.max() else -1) + 1

    for b in records.contexts {
      is_next = model.is_over(b, a) and not over.any(between => model.is_over(b, between))
      expect drawn.has((sequence.deposit_of[b], at)) == is_next
    }
  }
}

// The deposits come by level and then as they were listed, and the links by their two ends.
fn expect_listing_order(records: Records, sequence: Sequence) {
  places = sequence.deposits.map(deposit => {
    first = records.contexts.find_where(context => deposit.contexts.has(context))
    (deposit.level, first else panic("a deposit has no listed context"))
  })

  expect places.is_sorted()
  expect sequence.links.map(link => (link.upper, link.lower)).is_sorted()
}

fn expect_first_notes(records: Records, sequence: Sequence) {
  for link in sequence.links {
    (upper, lower) = (sequence.deposits[link.upper], sequence.deposits[link.lower])
    expect link.note == records.notes.find_where(note => {
      steps(note).any(((from, to)) => upper.contexts.has(from) and lower.contexts.has(to))
    })
  }
}

// A find in 0 is from no deposit, unless the site has given that number to one.
fn is_unstratified(find: Find, records: Records) -> Bool {
  find.context == 0 and records.contexts.all(context => context != 0)
}

// The limits that a context could rightly be given at each end, before the tightest is chosen.
fn Model.earliest_limits(self, records: Records, context: Context) -> List<Limit> {
  var limits = List<Limit>()
  for at, find in records.finds {
    if is_unstratified(find, records) { continue }
    if not find.is_intrusive and @is_at_or_over(context, find.context) {
      limits.push(Limit { year: find.earliest, source: :find(at) })
    }
  }

  for at, structure in records.structures {
    if structure.earliest is some(year) and @is_at_or_over(context, structure.context) {
      limits.push(Limit { year, source: :structure(at) })
    }
  }

  limits
}

fn Model.latest_limits(self, records: Records, context: Context) -> List<Limit> {
  var limits = List<Limit>()
  for at, structure in records.structures {
    if structure.latest is some(year) and @is_at_or_over(structure.context, context) {
      limits.push(Limit { year, source: :structure(at) })
    }
  }

  limits
}

fn expect_dates(records: Records, model: Model, sequence: Sequence) {
  for context in records.contexts {
    deposit = deposit_with(sequence, context)
    earliest = model.earliest_limits(records, context)
    expect deposit.not_before?.year == earliest.map(limit => limit.year).max()
    if deposit.not_before is some(limit) { expect_source(records, model, context, limit, earliest) }

    latest = model.latest_limits(records, context)
    expect deposit.not_after?.year == latest.map(limit => limit.year).min()
    if deposit.not_after is some(limit) { expect_source(records, model, context, limit, latest) }
  }
}

// The source is one that applies, and in a tie it's in the deposit itself if any is.
fn expect_source(records: Records, model: Model, context: Context, named: Limit, limits: [Limit]) {
  expect limits.has(named)

  own = limits.filter(limit => model.is_same(context, context_of(records, limit.source)))
  if own.any(limit => limit.year == named.year) { expect own.has(named) }
}

fn context_of(records: Records, source: Source) -> Context {
  match source {
    :find(at) => records.finds[at].context
    :structure(at) => records.structures[at].context
  }
}

fn expect_conflicts(records: Records, model: Model, sequence: Sequence) {
  var too_late = Set<Limit>()
  for context in records.contexts {
    latest = model.latest_limits(records, context).map(limit => limit.year).min() else continue
    too_late.extend(model.earliest_limits(records, context).filter(limit => limit.year > latest))
  }

  listed = sequence.conflicts.flat_map(conflict => conflict.too_late.map(item => item.limit))
  expect Set.of(listed) == too_late and listed.size == too_late.size

  structures = sequence.conflicts.map(conflict => conflict.structure)
  expect Set.of(structures).size == structures.size

  for conflict in sequence.conflicts {
    structure = records.structures[conflict.structure]
    notes = conflict.notes.map(at => records.notes[at])
    goals = conflict.too_late.map(item => context_of(records, item.limit.source))
    expect conflict.too_late.all(item => structure.latest is some(year) and year < item.limit.year)
    expect conflict.too_late.map(item => item.context) == goals

    // No other structure over any of them has an earlier latest year.
    for goal in goals {
      expect structure.latest == model.latest_limits(records, goal).map(limit => limit.year).min()
    }

    // The notes that are given are enough, and each leads to something that's too late.
    shown = Model.of(records.contexts, notes)
    expect Set.of(conflict.notes).size == notes.size
    expect goals.all(goal => shown.is_at_or_over(structure.context, goal))
    for note in notes {
      expect goals.any(
        goal => shown.is_at_or_over(note.subject, goal) and shown.is_at_or_over(note.object, goal)
      )
    }
  }
}

fn expect_loops(records: Records, loops: [Loop]) {
  var reported = Set<Size>()
  for found in loops {
    expect Set.of(found.contexts).size == found.notes.size
    expect found.notes.any(note => records.notes[note].relation != :same_as)
    for at, note in found.notes {
      next = found.contexts[(at + 1) % found.contexts.size]
      expect steps(records.notes[note]).has((found.contexts[at], next))
      expect not reported.has(note)
      reported.add(note)
    }
  }

  var rest = List<Note>()
  for at, note in records.notes {
    if not reported.has(at) { rest.push(note) }
  }

  expect not Model.of(records.contexts, rest).is_circular(rest)
}

// Every record that can't be used, in the order that they're passed.
pub fn bad_records(records: Records) -> List<BadRecord> {
  listed = records.contexts
  var bad = List<BadRecord>()
  for at, context in listed {
    if listed[..at].has(context) { bad.push(:repeated_context(at)) }
  }

  for at, note in records.notes {
    is_known = listed.has(note.subject) and listed.has(note.object)
    if not is_known { bad.push(:unknown_context_in_note(at)) }
  }

  for at, find in records.finds {
    if not (find.is_intrusive or is_unstratified(find, records) or listed.has(find.context)) {
      bad.push(:unknown_context_in_find(at))
    }
  }

  for at, structure in records.structures {
    if not listed.has(structure.context) { bad.push(:unknown_context_in_structure(at)) }
    if structure.earliest is some(first) and structure.latest is some(last) and first > last {
      bad.push(:structure_ends_before_it_begins(at))
    }
  }

  bad
}

// Returns the kind of answer, so that a test can see that its sites aren't all alike.
pub fn expect_agreement(records: Records) -> ignorable Text {
  if bad_records(records).first() is some(first) {
    expect build_sequence(records) fails :bad_record(named) and named == first
    return "{first}".cut('(').0
  }

  model = Model.of(records.contexts, records.notes)
  sequence = build_sequence(records) catch :circular(loops) {
    expect model.is_circular(records.notes)
    expect_loops(records, loops)
    return if loops.size > 3 { "many loops" } else { "loops" }
  }

  expect not model.is_circular(records.notes)
  expect_order(records, model, sequence)
  expect_listing_order(records, sequence)
  expect_first_notes(records, sequence)
  expect_dates(records, model, sequence)
  expect_conflicts(records, model, sequence)
  if sequence.conflicts.is_empty() { "sound" } else { "conflicts" }
}

test "small sites agree with the model" {
  var answers = Map<Text, Int>()
  for seed in 0..1500 {
    answers.increment(expect_agreement(random_dig(u64(seed), 1 + seed % 11, seed % 4).records()))
  }

  expect ["sound", "conflicts", "loops"].all(kind => answers[kind] > 100)
}

test "sites of more than one batch agree with the model" {
  for seed in 0..12 {
    expect_agreement(random_dig(u64(seed), 100 + seed * 5, seed % 3).records())
  }
}

test "sites of every size up to two batches agree with the model" {
  count = each(12..=130)
  deposit_size = each(1, 2, 6)
  expect_agreement(random_dig(u64(count), count, 0, deposit_size).records())
}

test "sites with many mistakes agree with the model" {
  set_time_limit(120s)
  var answers = Map<Text, Int>()
  for seed in 0..300 {
    dig = random_dig(u64(seed), 6 + seed % 71, 4 + seed % 97, 1 + seed % 4)
    answers.increment(expect_agreement(dig.records()))
  }

  expect answers["many loops"] > 150
}

test "sites with bad records agree with the model" {
  var answers = Map<Text, Int>()
  for seed in 0..1500 {
    var dig = random_dig(u64(seed), 1 + seed % 13, seed % 2)
    dig.add_bad_records(u64(seed), 1 + seed % 5)
    answers.increment(expect_agreement(dig.records()))
  }

  kinds = [
    "repeated_context",
    "unknown_context_in_note",
    "unknown_context_in_find",
    "unknown_context_in_structure",
    "structure_ends_before_it_begins",
    "sound",
  ]
  expect kinds.all(kind => answers[kind] > 50)
}

type UpTo40 = Int where 0 <= it <= 40

// The seeds above never change. With these, `stet test --for 5m` goes on finding new sites.
test "a site from any seed agrees with the model" (seed: u64, size: UpTo40, mistakes: UpTo40) {
  for deposit_size in [1, 4] {
    expect_agreement(random_dig(seed, size + 1, 0, deposit_size).records())
    expect_agreement(random_dig(seed, size + 1, mistakes, deposit_size).records())
  }
}

type Few = Int where 0 <= it < 5

test "any notes at all agree with the model" (written: List<(Few, Relation, Few)>) {
  notes = written.map(((subject, relation, object)) => Note { subject, relation, object })
  expect_agreement(Dig { contexts: [3, 1, 4, 0, 2], notes }.records())
}

// The fewest notes that lead from one context to another.
pub fn distance(notes: [Note], from: Context, to: Context) -> Int? {
  var reached = Set.of([from])
  for count in 0..=notes.size {
    if reached.has(to) { return count }
    reached.extend(notes.flat_map(steps).filter(step => reached.has(step.0)).map(step => step.1))
  }

  none
}

// Adds a note of each kind in turn to a site that has no loop. Returns the kinds that made one.
fn expect_shortest_loops(sound: Dig, position: Size) -> List<Relation> {
  (subject, object) = (sound.contexts[0], sound.contexts[1])
  wrong = position % (sound.notes.size + 1)
  var circular = List<Relation>()
  for relation in Relation.all {
    note = Note { subject, relation, object }

    // With no way back there's no loop, and with two, the contexts were the same already.
    [way_back] =
      steps(note).filter_map(((from, to)) => distance(sound.notes, to, from)) else continue
    var dig = copy sound
    dig.notes.insert(wrong, note)
    expect build_sequence(dig.records()) fails :circular([only])
      and only.notes.has(wrong)
      and only.notes.size == way_back + 1
    circular.push(relation)
  }

  circular
}

test "one wrong note of any kind is reported once, in the shortest loop that there is" {
  set_time_limit(120s)
  deposit_size = each(1, 3)
  var circular = List<Relation>()
  for seed in 0..600 {
    circular.extend(expect_shortest_loops(random_dig(u64(seed), 24, 0, deposit_size), seed))
  }

  expect Relation.all.all(relation => circular.count(other => other == relation) > 50)
}
