import ./src/helpers { above, coin, intrusive_coin, same, site, wall }

test "a site with no records has an empty sequence" {
  expect build_sequence(site([]))
    == Sequence { deposits: [], deposit_of: Map(), links: [], conflicts: [] }
}

test "a floor that a pit has cut in two is one deposit" {
  cuts = records.Note { subject: 1002, relation: :cuts, object: 1003 }
  notes = [above(1002, 1005), cuts, above(1004, 1005), same(1003, 1004)]
  sequence = build_sequence(site([1005, 1004, 1003, 1002], notes))
  expect sequence.deposits.map(deposit => deposit.contexts) == [[1002], [1004, 1003], [1005]]
  expect sequence.links
    == [Link { upper: 0, lower: 1, note: 1 }, Link { upper: 1, lower: 2, note: 2 }]
}

test "a bad record is reported even if the notes are circular too" {
  records = site([1], [above(1, 1), above(1, 2)])
  expect build_sequence(records) fails :bad_record(:unknown_context_in_note(1))
}

// A floor that was built by 27 BC seals these finds.
fn under_a_floor(finds: [records.Find]) -> Sequence {
  build_sequence(site([1, 2], [above(1, 2)], finds, [wall(1, none, -27)]))
}

test "the year 0 is a real year" {
  sequence = under_a_floor([coin(2, 0), coin(2, -44)])
  for deposit in sequence.deposits {
    expect deposit.not_before == Limit { year: 0, source: :find(0) }
  }

  expect sequence.conflicts is [conflict]
    and conflict.too_late is [item]
    and item.limit.source == :find(0)
}

test "an undated find that's marked as intrusive gives no date, and keeps the others' positions" {
  sequence = under_a_floor([intrusive_coin(2, 0), coin(2, -44)])
  for deposit in sequence.deposits {
    expect deposit.not_before == Limit { year: -44, source: :find(1) }
  }

  expect sequence.conflicts.is_empty()
}
