// Finds that come from no deposit, which have the context number 0.
import /harris { Draft, Sequence, build_draft, build_sequence }
import /src/conflicts { Conflict }
import /src/dating { Evidence, Limit }
import /src/helpers { above, coin, deposit_with, expect_refusal, intrusive_coin, site, wall }
import /src/records { BadRecord, Records }
import ./agreement { expect_agreement }
import ./digs { Dig, UpTo40, random_dig }

// The sequence of a site with no loop, which both calls have to give.
fn sequence_of(records: Records) -> Sequence {
  sequence = build_sequence(records)
  draft = build_draft(records)
  expect draft.sequence == sequence and draft.loops.is_empty() and draft.set_aside.is_empty()
  sequence
}

test "a coin off the spoil heap dates nothing, but is counted in positions" {
  sequence = sequence_of(site([1, 2], [above(1, 2)], [coin(0, 1600), coin(2, 98)]))
  expect sequence.deposits.size == 2 and sequence.links.size == 1
  expect sequence.deposits.all(
    deposit => deposit.not_before == Limit { year: 98, source: :find(1) }
  )
}

test "an unstratified find is in no conflict" {
  notes = [above(1, 2)]
  built = [wall(1, none, 100)]
  finds = [coin(0, 400), coin(2, 130), intrusive_coin(0, 500)]
  late = Evidence { context: 2, limit: Limit { year: 130, source: :find(1) } }
  expect sequence_of(site([1, 2], notes, finds, built)).conflicts
    == [Conflict { structure: 0, too_late: [late], notes: [0] }]

  sequence = sequence_of(site([1, 2], notes, [finds[0], finds[2]], built))
  expect sequence.conflicts.is_empty() and sequence.deposits.size == 2
  expect sequence.deposits.all(
    deposit => deposit.not_before is none and deposit.not_after?.year == 100
  )
}

test "a find with any other unlisted number is still refused, unless it's intrusive" {
  unlisted = each(9, -1, 1 << 32, Int.min_value(), Int.max_value())
  notes = [above(1, 2)]
  expect_refusal(
    site([1, 2], notes, [coin(0, 50), coin(unlisted, 60)]),
    :unknown_context_in_find(1),
  )
  expect sequence_of(site([1, 2], notes, [coin(0, 50), intrusive_coin(unlisted, 60)]))
    == sequence_of(site([1, 2], notes))
}

test "a note or a structure can't be unstratified" {
  finds = [coin(0, 50)]
  expect_refusal(site([1, 2], [above(1, 2), above(2, 0)], finds), :unknown_context_in_note(1))
  expect_refusal(
    site([1, 2], [above(1, 2)], finds, [wall(0, none, 100)]),
    :unknown_context_in_structure(0),
  )
}

test "a site with a loop may have unstratified finds" {
  notes = [above(1, 2), above(2, 3), above(3, 1), above(3, 4)]
  finds = [coin(0, 300), coin(4, 200)]
  records = site([1, 2, 3, 4], notes, finds)
  expect build_sequence(records) fails :circular([only]) and only.notes.sorted() == [0, 1, 2]

  draft = build_draft(records)
  deposits = records.contexts.map(context => deposit_with(draft.sequence, context))
  limit = Limit { year: 200, source: :find(1) }
  expect draft.set_aside == [0, 1, 2]
  expect deposits.map(deposit => deposit.not_before) == [none, none, limit, limit]
  expect deposits.all(deposit => deposit.not_after is none)
}

test "there can be unstratified finds before anything is dug" {
  expect sequence_of(site([], finds: [coin(0, -44), coin(0, 0)]))
    == Sequence { deposits: [], deposit_of: Map(), links: [], conflicts: [] }
}

test "on a site that lists 0, a find in it still gives dates and conflicts" {
  sequence = sequence_of(site([1, 0], [above(1, 0)], [coin(0, 130)], [wall(1, none, 100)]))
  limit = Limit { year: 130, source: :find(0) }
  expect sequence.deposits.map(deposit => deposit.not_before) == [limit, limit]
  expect sequence.conflicts
    == [Conflict { structure: 0, too_late: [Evidence { context: 0, limit }], notes: [0] }]
}

// Each of these names a find by its item of `positions` instead.
fn moved_limit(limit: Limit, positions: [Size]) -> Limit {
  if limit.source is :find(at) { Limit { ..limit, source: :find(positions[at]) } } else { limit }
}

fn moved_bad_record(bad: BadRecord, positions: [Size]) -> BadRecord {
  if bad is :unknown_context_in_find(at) { :unknown_context_in_find(positions[at]) } else { bad }
}

fn moved_sequence(take sequence: Sequence, positions: [Size]) -> Sequence {
  for edit deposit in sequence.deposits {
    deposit.not_before = deposit.not_before.map(limit => moved_limit(limit, positions))
  }

  for edit conflict in sequence.conflicts {
    for edit item in conflict.too_late { item.limit = moved_limit(item.limit, positions) }
  }

  sequence
}

fn expect_same_answers(before: Records, after: Records, positions: [Size]) {
  draft = build_draft(before) catch bad {
    expect_refusal(after, moved_bad_record(bad, positions))
    return
  }

  expect build_draft(after)
    == Draft { ..draft, sequence: moved_sequence(draft.sequence, positions) }
  sequence = build_sequence(before) catch :circular(loops) {
    expect build_sequence(after) fails :circular(others) and others == loops
    return
  }

  expect build_sequence(after) == moved_sequence(sequence, positions)
}

// Returns the kind of answer, so that a test can see that its sites aren't all alike.
fn expect_no_change(seed: u64, size: Size, added: Size) -> ignorable Text {
  var before = random_dig(seed, size, Int(seed % 3), 1 + Int(seed % 2))
  before.add_bad_records(seed, Int(seed % 5) / 2)
  var after = copy before
  positions = after.add_finds_in_0(seed, added)
  answer = expect_agreement(after.records())
  if before.contexts.has(0) { return "0 is listed" }
  expect_same_answers(before.records(), after.records(), positions)
  answer
}

test "adding unstratified finds changes nothing but the positions of the others" {
  set_time_limit(120s)
  var answers = Map<Text, Int>()
  for seed in 0..4000 {
    answers.increment(expect_no_change(u64(seed), 1 + seed % 13, 1 + seed % 7))
  }

  kinds = ["sound", "conflicts", "loops", "unknown_context_in_find", "0 is listed"]
  expect kinds.all(kind => answers[kind] > 50)
}

test "unstratified finds change no site from any seed" (seed: u64, size: UpTo40, added: UpTo40) {
  expect_no_change(seed, size + 1, added)
}
