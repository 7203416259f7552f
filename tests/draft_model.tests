// Compares drafts with a slow model, which tries each rule of a draft just as it's worded.
import /harris { Draft, build_draft, build_sequence }
import /src/records { Note, Records, Relation }
import /src/statements { DraftLoop }
import ./agreement { expect_agreement }
import ./digs { Dig, Few, UpTo20, dig_of_few, random_dig, random_ring, random_trenches }
import ./model { bad_records, has_loop, steps, tangles }
import ./trials { one_wrong_note }

fn positions(notes: [Note]) -> List<Size> { List<Size>.filled_by(notes.size, at => at) }

// The notes that say the same as the one at a position.
fn statement_of(notes: [Note], position: Size) -> List<Size> {
  positions(notes).filter(at => steps(notes[at]).sorted() == steps(notes[position]).sorted())
}

fn notes_in(loops: [DraftLoop]) -> List<Size> {
  loops.flat_map(found => found.statements.flat_map(statement => statement.notes))
}

fn notes_without(records: Records, dropped: [Size]) -> List<Note> {
  positions(records.notes).filter(at => not dropped.has(at)).map(at => records.notes[at])
}

fn is_clear_without(records: Records, dropped: [Size]) -> Bool {
  not has_loop(records.contexts, notes_without(records, dropped))
}

fn expect_loops(records: Records, loops: [DraftLoop]) {
  for found in loops {
    expect Set.of(found.contexts).size == found.contexts.size
    expect found.statements.size == found.contexts.size
    expect notes_in([found]).any(at => records.notes[at].relation != :same_as)
    for at, statement in found.statements {
      next = found.contexts[(at + 1) % found.contexts.size]
      expect statement.notes == statement_of(records.notes, statement.notes[0])
      expect steps(records.notes[statement.notes[0]]).has((found.contexts[at], next))
    }
  }

  expect Set.of(notes_in(loops)).size == notes_in(loops).size
  expect is_clear_without(records, notes_in(loops))
}

fn expect_suspects(records: Records, loops: [DraftLoop]) {
  for at, found in loops {
    others = notes_in(loops[..at]) + notes_in(loops[at + 1..])
    for statement in found.statements {
      expect statement.is_suspect == is_clear_without(records, others + statement.notes)
    }
  }
}

// Returns the rule that decided it.
fn expect_set_aside(records: Records, draft: Draft) -> Text {
  var doubted = List<Size>(), rule = if draft.loops.is_empty() { "no loop" } else { "suspects" }
  for found in draft.loops {
    suspects = found.statements.filter(statement => statement.is_suspect)
    doubted.extend(suspects.flat_map(statement => statement.notes))
    if suspects.is_empty() {
      doubted.extend(notes_in([found]))
      rule = "no suspect"
    }
  }

  left = tangles(records.contexts, notes_without(records, doubted))
  tangled = notes_in(draft.loops).filter(at => {
    note = records.notes[at]
    not doubted.has(at) and left.any(tangle => tangle.has(note.subject) and tangle.has(note.object))
  })

  expect draft.set_aside == (doubted + tangled).sorted()
  if left.is_empty() { rule } else { "tangle" }
}

// A note that says nothing takes the place of each that's set aside, so no position changes.
fn expect_sequence(records: Records, draft: Draft) {
  var notes = copy records.notes
  for at in draft.set_aside {
    notes[at] = Note { subject: notes[at].subject, relation: :same_as, object: notes[at].subject }
  }

  expect draft.sequence == build_sequence(Records { ..records, notes })
  expect_agreement(Records { ..records, notes })
}

// Returns the kind of answer, so that a test can see that its sites aren't all alike.
fn expect_draft(records: Records) -> ignorable Text {
  if bad_records(records).first() is some(first) {
    expect build_draft(records) fails named and named == first
    return "bad record"
  }

  draft = build_draft(records)
  expect_loops(records, draft.loops)
  expect_suspects(records, draft.loops)
  expect_sequence(records, draft)
  expect_set_aside(records, draft)
}

fn dig_on_both_sheets(seed: u64, count: Size, mistakes: Size, deposit_size: Size) -> Dig {
  var dig = random_dig(seed, count, mistakes, deposit_size)
  dig.fill_in_both_sheets(seed)
  dig
}

test "drafts of small sites agree with the model" {
  set_time_limit(120s)
  var answers = Map<Text, Int>()
  for seed in 0..6000 {
    dig = dig_on_both_sheets(u64(seed), 1 + seed % 16, seed % 29, 1 + seed % 3)
    answers.increment(expect_draft(dig.records()))
  }

  expect ["no loop", "suspects", "no suspect", "tangle"].all(kind => answers[kind] > 20)
}

test "drafts of larger sites agree with the model" {
  set_time_limit(120s)
  for seed in 0..40 {
    expect_draft(dig_on_both_sheets(u64(seed), 30 + seed, 2 + seed % 19, 1 + seed % 3).records())
  }
}

test "drafts of several trenches agree with the model, whether or not they touch" {
  set_time_limit(120s)
  var answers = Map<Text, Int>()
  for seed in 0..1000 {
    answers.increment(expect_draft(random_trenches(u64(seed), 2 + seed % 3, seed % 4).records()))
  }

  expect answers["tangle"] > 20
}

test "drafts with a long loop agree with the model" {
  set_time_limit(120s)
  for seed in 0..40 {
    expect_draft(random_ring(u64(seed), 28 + seed % 16, seed % 7).records())
  }
}

test "a draft names the same bad record as the model" {
  var answers = Map<Text, Int>()
  for seed in 0..500 {
    var dig = random_dig(u64(seed), 1 + seed % 13, seed % 2)
    dig.add_bad_records(u64(seed), 1 + seed % 5)
    answers.increment(expect_draft(dig.records()))
  }

  expect answers["bad record"] > 200
}

test "a draft from any seed agrees with the model" (seed: u64, size: UpTo20, mistakes: UpTo20) {
  for deposit_size in [1, 4] {
    expect_draft(dig_on_both_sheets(seed, size + 1, mistakes, deposit_size).records())
  }
}

test "a draft of any notes at all agrees with the model" (written: List<(Few, Relation, Few)>) {
  expect_draft(dig_of_few(written).records())
}

test "one wrong statement of any kind is a suspect, in the shortest loop that there is" {
  set_time_limit(120s)
  deposit_size = each(1, 3)
  relation = each(Relation.all)
  var circular = 0
  for seed in 0..600 {
    trial = one_wrong_note(u64(seed), deposit_size, relation) else continue
    var dig = copy trial.dig
    dig.fill_in_both_sheets(u64(seed))
    wrong = dig.notes.find(trial.dig.notes[trial.wrong]) else panic("it was added")
    statement = statement_of(dig.notes, wrong)
    draft = build_draft(dig.records())
    expect draft.loops is [only]
      and only.statements.size == trial.shortest
      and only.statements.any(step => step.notes == statement and step.is_suspect)
    expect statement.all(note => draft.set_aside.has(note))
    circular += 1
  }

  expect circular > 50
}
