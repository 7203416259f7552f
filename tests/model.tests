// Compares the library with a slow model that's written from SPEC.md, and shares none of its code.
// The contexts here are numbered from 0, so that they can index the model's tables.
import random
import /harris { Sequence, build_sequence }
import /src/dating { Limit, Source }
import /src/loops { Loop }
import /src/records { Context, Find, Note, Records, Relation, Structure }

// For each pair of contexts, whether the notes put the first at or over the second.
type Model { at_or_over: List<List<Bool>> }

// The ways that a note can be followed without going upward.
fn steps(note: Note) -> List<(Context, Context)> {
  match note.relation {
    :above | :cuts => [(note.subject, note.object)]
    :below | :cut_by => [(note.object, note.subject)]
    :same_as => [(note.subject, note.object), (note.object, note.subject)]
  }
}

fn Model.of(count: Size, notes: [Note]) -> Model {
  var at_or_over = List.filled_by(count, a => List.filled_by(count, b => a == b))
  for (a, b) in notes.flat_map(steps) { at_or_over[a][b] = true }
  for via in 0..count {
    for a in 0..count {
      if not at_or_over[a][via] { continue }
      for b in 0..count {
        if at_or_over[via][b] { at_or_over[a][b] = true }
      }
    }
  }

  Model { at_or_over }
}

fn Model.is_same(self, a: Context, b: Context) -> Bool { @at_or_over[a][b] and @at_or_over[b][a] }

fn Model.is_over(self, a: Context, b: Context) -> Bool { @at_or_over[a][b] and not @is_same(a, b) }

fn Model.is_circular(self, notes: [Note]) -> Bool {
  notes.any(note => note.relation != :same_as and @is_same(note.subject, note.object))
}

fn expect_order(records: Records, model: Model, sequence: Sequence) {
  listed = records.contexts.sorted()
  expect sequence.deposits.flat_map(deposit => deposit.contexts).sorted() == listed
  expect sequence.deposit_of.keys().sorted() == listed

  drawn = Set.of(sequence.links.map(link => (link.upper, link.lower)))
  expect drawn.size == sequence.links.size

  for a in records.contexts {
    at = sequence.deposit_of[a]
    expect sequence.deposits[at].contexts == records.contexts.filter(b => model.is_same(a, b))

    over = records.contexts.filter(b => model.is_over(b, a))
    levels = over.map(b => sequence.deposits[sequence.deposit_of[b]].level)
    expect sequence.deposits[at].level == (levels.max() else -1) + 1

    for b in records.contexts {
      is_next = model.is_over(b, a) and not over.any(between => model.is_over(b, between))
      expect drawn.has((sequence.deposit_of[b], at)) == is_next
    }
  }
}

// The deposits come by level and then as they were listed, and the links by their two ends.
fn expect_listing_order(records: Records, sequence: Sequence) {
  places = sequence.deposits.map(deposit => {
    first = records.contexts.find_where(context => deposit.contexts.has(context))
    (deposit.level, first else panic("a deposit has no listed context"))
  })

  expect places.is_sorted()
  expect sequence.links.map(link => (link.upper, link.lower)).is_sorted()
}

fn expect_first_notes(records: Records, sequence: Sequence) {
  for link in sequence.links {
    (upper, lower) = (sequence.deposits[link.upper], sequence.deposits[link.lower])
    expect link.note == records.notes.find_where(note => {
      steps(note).any(((from, to)) => upper.contexts.has(from) and lower.contexts.has(to))
    })
  }
}

// The limits that a context could rightly be given at each end, before the tightest is chosen.
fn Model.earliest_limits(self, records: Records, context: Context) -> List<Limit> {
  var limits = List<Limit>()
  for at, find in records.finds {
    if not find.is_intrusive and @at_or_over[context][find.context] {
      limits.push(Limit { year: find.earliest, source: :find(at) })
    }
  }

  for at, structure in records.structures {
    if structure.earliest is some(year) and @at_or_over[context][structure.context] {
      limits.push(Limit { year, source: :structure(at) })
    }
  }

  limits
}

fn Model.latest_limits(self, records: Records, context: Context) -> List<Limit> {
  var limits = List<Limit>()
  for at, structure in records.structures {
    if structure.latest is some(year) and @at_or_over[structure.context][context] {
      limits.push(Limit { year, source: :structure(at) })
    }
  }

  limits
}

fn expect_dates(records: Records, model: Model, sequence: Sequence) {
  for context in records.contexts {
    deposit = sequence.deposits[sequence.deposit_of[context]]
    earliest = model.earliest_limits(records, context)
    expect deposit.not_before?.year == earliest.map(limit => limit.year).max()
    if deposit.not_before is some(limit) { expect_source(records, model, context, limit, earliest) }

    latest = model.latest_limits(records, context)
    expect deposit.not_after?.year == latest.map(limit => limit.year).min()
    if deposit.not_after is some(limit) { expect_source(records, model, context, limit, latest) }
  }
}

// The source is one that applies, and in a tie it's in the deposit itself if any is.
fn expect_source(records: Records, model: Model, context: Context, named: Limit, limits: [Limit]) {
  expect limits.has(named)

  own = limits.filter(limit => model.is_same(context, context_of(records, limit.source)))
  if own.any(limit => limit.year == named.year) { expect own.has(named) }
}

fn context_of(records: Records, source: Source) -> Context {
  match source {
    :find(at) => records.finds[at].context
    :structure(at) => records.structures[at].context
  }
}

fn expect_conflicts(records: Records, model: Model, sequence: Sequence) {
  var too_late = Set<Limit>()
  for context in records.contexts {
    latest = model.latest_limits(records, context).map(limit => limit.year).min() else continue
    too_late.extend(model.earliest_limits(records, context).filter(limit => limit.year > latest))
  }

  listed = sequence.conflicts.flat_map(conflict => conflict.too_late.map(item => item.limit))
  expect Set.of(listed) == too_late and listed.size == too_late.size

  structures = sequence.conflicts.map(conflict => conflict.structure)
  expect Set.of(structures).size == structures.size

  for conflict in sequence.conflicts {
    structure = records.structures[conflict.structure]
    notes = conflict.notes.map(at => records.notes[at])
    goals = conflict.too_late.map(item => context_of(records, item.limit.source))
    expect conflict.too_late.all(item => structure.latest is some(year) and year < item.limit.year)
    expect conflict.too_late.map(item => item.context) == goals

    // No other structure over any of them has an earlier latest year.
    for goal in goals {
      expect structure.latest == model.latest_limits(records, goal).map(limit => limit.year).min()
    }

    // The notes that are given are enough, and each leads to something that's too late.
    shown = Model.of(records.contexts.size, notes).at_or_over
    expect Set.of(conflict.notes).size == notes.size
    expect goals.all(goal => shown[structure.context][goal])
    for note in notes {
      expect goals.any(goal => shown[note.subject][goal] and shown[note.object][goal])
    }
  }
}

fn expect_loops(records: Records, loops: [Loop]) {
  var reported = Set<Size>()
  for found in loops {
    expect Set.of(found.contexts).size == found.notes.size
    expect found.notes.any(note => records.notes[note].relation != :same_as)
    for at, note in found.notes {
      next = found.contexts[(at + 1) % found.contexts.size]
      expect steps(records.notes[note]).has((found.contexts[at], next))
      expect not reported.has(note)
      reported.add(note)
    }
  }

  var rest = List<Note>()
  for at, note in records.notes {
    if not reported.has(at) { rest.push(note) }
  }

  expect not Model.of(records.contexts.size, rest).is_circular(rest)
}

fn expect_agreement(records: Records) {
  model = Model.of(records.contexts.size, records.notes)
  sequence = build_sequence(records) catch :circular(loops) {
    expect model.is_circular(records.notes)
    expect_loops(records, loops)
    return
  }

  expect not model.is_circular(records.notes)
  expect_order(records, model, sequence)
  expect_listing_order(records, sequence)
  expect_first_notes(records, sequence)
  expect_dates(records, model, sequence)
  expect_conflicts(records, model, sequence)
}

type Dig {
  contexts: List<Context>,
  notes: List<Note> = [],
  finds: List<Find> = [],
  structures: List<Structure> = [],
}

fn Dig.records(self) -> Records {
  Records { contexts: @contexts, notes: @notes, finds: @finds, structures: @structures }
}

// Gives each context a true depth, and writes notes that agree with those, apart from `mistakes`.
fn random_dig(seed: u64, count: Size, mistakes: Size) -> Dig {
  var rng = random.new(seed), dig = Dig { contexts: List.filled_by(count, at => at) }
  rng.shuffle(edit dig.contexts)
  depths = List.filled_by(count, _ => rng.below(count))
  for _ in 0..rng.below(4 * count) {
    subject = rng.below(count)
    object = rng.below(count)
    relations: List<Relation> = match (depths[subject] - depths[object]).sign() {
      -1 => [:above, :cuts]
      1 => [:below, :cut_by]
      else => [:same_as]
    }

    dig.notes.push(Note { subject, relation: relations[rng.below(relations.size)], object })
  }

  for _ in 0..mistakes {
    relation = Relation.all[rng.below(Relation.all.size)]
    dig.notes.push(Note { subject: rng.below(count), relation, object: rng.below(count) })
  }

  // The years are few, and take no account of depth, so ties and conflicts are common.
  for _ in 0..rng.below(count + 1) {
    is_intrusive = rng.below(4) == 0
    dig.finds.push(Find { context: rng.below(count), earliest: rng.below(9) - 4, is_intrusive })
  }

  for _ in 0..rng.below(count / 2 + 2) {
    year = rng.below(9) - 4
    dig.structures.push(Structure {
      context: rng.below(count),
      earliest: if rng.below(4) == 0 { none } else { year },
      latest: if rng.below(4) == 0 { none } else { year + rng.below(5) },
    })
  }

  rng.shuffle(edit dig.notes)
  dig
}

test "small sites agree with the model" {
  for seed in 0..1500 {
    expect_agreement(random_dig(u64(seed), 1 + seed % 11, seed % 4).records())
  }
}

test "sites of more than one batch agree with the model" {
  for seed in 0..12 {
    expect_agreement(random_dig(u64(seed), 100 + seed * 5, seed % 3).records())
  }
}

type Few = Int where 0 <= it < 5

test "any notes at all agree with the model" (written: List<(Few, Relation, Few)>) {
  notes = written.map(((subject, relation, object)) => Note { subject, relation, object })
  expect_agreement(Dig { contexts: [3, 1, 4, 0, 2], notes }.records())
}

// The fewest notes that lead from one context to another.
fn distance(notes: [Note], from: Context, to: Context) -> Int? {
  var reached = Set.of([from])
  for count in 0..=notes.size {
    if reached.has(to) { return count }
    reached.extend(notes.flat_map(steps).filter(step => reached.has(step.0)).map(step => step.1))
  }

  none
}

test "one wrong note about order is reported once, in the shortest loop that there is" {
  var circular_count = 0
  for seed in 0..600 {
    var dig = random_dig(u64(seed), 24, 0)
    (subject, object) = (dig.contexts[0], dig.contexts[1])
    way_back = distance(dig.notes, object, subject) else continue
    wrong = seed % (dig.notes.size + 1)
    dig.notes.insert(wrong, Note { subject, relation: :above, object })
    expect build_sequence(dig.records()) fails :circular([only])
      and only.notes.has(wrong)
      and only.notes.size == way_back + 1
    circular_count += 1
  }

  expect circular_count > 50
}
