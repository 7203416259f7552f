// Draws sites at random, for the tests against the model.
import random { Rng }
import /src/records { Context, Find, Note, Records, Relation, Structure }

pub data Dig {
  contexts: List<Context>,
  notes: List<Note> = [],
  finds: List<Find> = [],
  structures: List<Structure> = [],
}

pub fn Dig.records(self) -> Records {
  Records { contexts: @contexts, notes: @notes, finds: @finds, structures: @structures }
}

// How many contexts or records to draw, in a test whose parameters are generated.
pub type UpTo20 = Int where 0 <= it <= 20
pub type UpTo40 = Int where 0 <= it <= 40

// One of so few contexts that generated notes often meet.
pub type Few = Int where 0 <= it < 5

pub fn dig_of_few(written: [(Few, Relation, Few)]) -> Dig {
  notes = written.map(((subject, relation, object)) => Note { subject, relation, object })
  Dig { contexts: [3, 1, 4, 0, 2], notes }
}

fn pick<T: Copy + Owned>(edit rng: Rng, items: [T]) -> T { items[rng.below(items.size)] }

// Some numbers could be mistaken for positions, and some for each other if they lost their top
// bits.
fn random_number(edit rng: Rng, count: Size) -> Context {
  small = rng.below(count + 1)
  pick(edit rng, [
    small,
    -small,
    1000 + small,
    small << 32,
    Int.min_value() + small,
    Int.max_value() - small,
  ])
}

// Gives each context a true depth, and writes notes that agree with those, apart from `mistakes`.
// About `deposit_size` contexts share each depth.
pub fn random_dig(seed: u64, count: Size, mistakes: Size, deposit_size: Size = 1) -> Dig {
  var rng = random.new(seed), depth_of = Map<Context, Int>()
  while depth_of.size < count {
    context = random_number(edit rng, count)
    depth_of[context] = rng.below(count.ceil_div(deposit_size))
  }

  contexts = depth_of.keys()
  var dig = Dig { contexts }
  for _ in 0..rng.below(4 * count) {
    (subject, object) = (pick(edit rng, contexts), pick(edit rng, contexts))
    relations: List<Relation> = match (depth_of[subject] - depth_of[object]).sign() {
      -1 => [:above, :cuts]
      1 => [:below, :cut_by]
      else => [:same_as]
    }

    dig.notes.push(Note { subject, relation: pick(edit rng, relations), object })
  }

  for subject in contexts {
    if rng.below(deposit_size) == 0 { continue }
    object = pick(edit rng, contexts.filter(other => depth_of[other] == depth_of[subject]))
    dig.notes.push(Note { subject, relation: :same_as, object })
  }

  for _ in 0..mistakes {
    (subject, object) = (pick(edit rng, contexts), pick(edit rng, contexts))
    dig.notes.push(Note { subject, relation: pick(edit rng, Relation.all), object })
  }

  rng.shuffle(edit dig.notes)
  dig.add_dates(edit rng)
  dig
}

// Draws small trenches that each have their own mistakes, and adds `joins` notes between any
// contexts.
pub fn random_trenches(seed: u64, count: Size, joins: Size) -> Dig {
  var rng = random.new(seed), dig = Dig { contexts: [] }
  for _ in 0..count {
    trench = random_dig(u64(rng.below(1 << 32)), 6 + rng.below(8), rng.below(30), 1 + rng.below(2))
    var number_of = Map<Context, Context>()
    for at, context in trench.contexts { number_of[context] = dig.contexts.size + at }
    dig.contexts.extend(number_of.values())
    for note in trench.notes {
      dig.notes.push(Note {
        ..note,
        subject: number_of[note.subject],
        object: number_of[note.object],
      })
    }
  }

  for _ in 0..joins {
    (subject, object) = (pick(edit rng, dig.contexts), pick(edit rng, dig.contexts))
    dig.notes.push(Note { subject, relation: pick(edit rng, Relation.all), object })
  }

  rng.shuffle(edit dig.notes)
  dig.add_dates(edit rng)
  dig
}

// Draws one loop through `count` contexts, and ways round some of its steps through other contexts.
pub fn random_ring(seed: u64, count: Size, ways_round: Size) -> Dig {
  var rng = random.new(seed), dig = Dig { contexts: List.filled_by(count + ways_round, at => at) }
  var steps = List.filled_by(count, at => (at, (at + 1) % count))
  for by_way_of in count..count + ways_round {
    from = rng.below(count)
    steps.extend([(from, by_way_of), (by_way_of, (from + 1 + rng.below(3)) % count)])
  }

  for (subject, object) in steps {
    dig.notes.push(Note {
      subject,
      relation: if rng.below(4) == 0 { :same_as } else { :above },
      object,
    })
  }

  rng.shuffle(edit dig.notes)
  dig
}

// The years are few, and take no account of depth, so ties and conflicts are common.
fn Dig.add_dates(edit self, edit rng: Rng) {
  for _ in 0..rng.below(@contexts.size + 1) {
    context = pick(edit rng, @contexts)
    @finds.push(Find { context, earliest: rng.below(9) - 4, is_intrusive: rng.below(4) == 0 })
  }

  for _ in 0..rng.below(@contexts.size / 2 + 2) {
    year = rng.below(9) - 4
    @structures.push(Structure {
      context: pick(edit rng, @contexts),
      earliest: if rng.below(4) == 0 { none } else { year },
      latest: if rng.below(4) == 0 { none } else { year + rng.below(5) },
    })
  }
}

// Adds records of any kind at any position. Most of them are bad, and the rest are near misses.
pub fn Dig.add_bad_records(edit self, seed: u64, count: Size) {
  var rng = random.new(seed)
  for _ in 0..count {
    numbers = [pick(edit rng, @contexts), random_number(edit rng, @contexts.size)]
    context = pick(edit rng, numbers)
    match rng.below(4) {
      0 => @contexts.insert(rng.below(@contexts.size + 1), context)
      1 => {
        relation = pick(edit rng, Relation.all)
        note = Note { subject: context, relation, object: pick(edit rng, numbers) }
        @notes.insert(rng.below(@notes.size + 1), note)
      }
      2 => {
        find = Find { context, earliest: 9, is_intrusive: rng.below(3) == 0 }
        @finds.insert(rng.below(@finds.size + 1), find)
      }
      else => {
        structure = Structure { context, earliest: 0, latest: -rng.below(2) }
        @structures.insert(rng.below(@structures.size + 1), structure)
      }
    }
  }
}

// Adds finds in 0, anywhere among the others. Returns the positions that those others then have.
pub fn Dig.add_finds_in_0(edit self, seed: u64, count: Size) -> ignorable List<Size> {
  var rng = random.new(seed), positions = List<Size>.filled_by(@finds.size, at => at)
  for _ in 0..count {
    at = rng.below(@finds.size + 1)
    years = [rng.below(9) - 4, 1600, Int.min_value(), Int.max_value()]
    find = Find { context: 0, earliest: pick(edit rng, years), is_intrusive: rng.below(4) == 0 }
    @finds.insert(at, find)
    for edit position in positions {
      if position >= at { position += 1 }
    }
  }

  positions
}

// Writes most notes again, as they might be on the other context's sheet.
pub fn Dig.fill_in_both_sheets(edit self, seed: u64) {
  var rng = random.new(seed)
  for note in copy @notes {
    relations: List<Relation> = match note.relation {
      :above | :cuts => [:below, :cut_by]
      :below | :cut_by => [:above, :cuts]
      :same_as => [:same_as]
    }

    other = Note { subject: note.object, relation: pick(edit rng, relations), object: note.subject }
    if rng.below(4) > 0 { @notes.insert(rng.below(@notes.size + 1), other) }
  }
}
