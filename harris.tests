import ./src/helpers { above, coin, deposit_with, expect_refusal, intrusive_coin, same, site, wall }

test "a site with no records has an empty sequence" {
  expect build_sequence(site([]))
    == Sequence { deposits: [], deposit_of: Map(), links: [], conflicts: [] }
}

test "a floor that a pit has cut in two is one deposit" {
  cuts = records.Note { subject: 1002, relation: :cuts, object: 1003 }
  notes = [above(1002, 1005), cuts, above(1004, 1005), same(1003, 1004)]
  sequence = build_sequence(site([1005, 1004, 1003, 1002], notes))
  expect sequence.deposits.map(deposit => deposit.contexts) == [[1002], [1004, 1003], [1005]]
  expect sequence.links
    == [Link { upper: 0, lower: 1, note: 1 }, Link { upper: 1, lower: 2, note: 2 }]
}

test "a bad record is reported even if the notes are circular too" {
  records = site([1], [above(1, 1), above(1, 2)])
  expect build_sequence(records) fails :bad_record(:unknown_context_in_note(1))
}

test "of several bad records, either call names a note, then a find, and then a structure" {
  notes = [above(1, 2), above(2, 9)]
  finds = [coin(9, 98)]
  built = [wall(9, 200, 100)]
  expect_refusal(site([1, 2], notes, finds, built), :unknown_context_in_note(1))
  expect_refusal(site([1, 2], notes[..1], finds, built), :unknown_context_in_find(0))
  expect_refusal(site([1, 2], notes[..1], [], built), :unknown_context_in_structure(0))
}

test "a find that's too late for a structure still dates what's above it" {
  notes = [above(1, 2), above(2, 3)]
  sequence = build_sequence(site([1, 2, 3], notes, [coin(3, 1600)], [wall(2, none, 100)]))
  limit = Limit { year: 1600, source: :find(0) }
  expect sequence.deposits.map(deposit => deposit.not_before) == [limit, limit, limit]
  expect [1, 2, 3].map(context => deposit_with(sequence, context).not_after?.year)
    == [none, 100, 100]
  expect sequence.conflicts
    == [Conflict { structure: 0, too_late: [Evidence { context: 3, limit }], notes: [1] }]
}

// A floor that was built by 27 BC seals these finds.
fn under_a_floor(finds: [records.Find]) -> Sequence {
  build_sequence(site([1, 2], [above(1, 2)], finds, [wall(1, none, -27)]))
}

test "the year 0 is a real year" {
  sequence = under_a_floor([coin(2, 0), coin(2, -44)])
  for deposit in sequence.deposits {
    expect deposit.not_before == Limit { year: 0, source: :find(0) }
  }

  expect sequence.conflicts is [conflict]
    and conflict.too_late is [item]
    and item.limit.source == :find(0)
}

test "an undated find that's marked as intrusive gives no date, and keeps the others' positions" {
  sequence = under_a_floor([intrusive_coin(2, 0), coin(2, -44)])
  for deposit in sequence.deposits {
    expect deposit.not_before == Limit { year: -44, source: :find(1) }
  }

  expect sequence.conflicts.is_empty()
}
