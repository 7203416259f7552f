import ./src/helpers { above, same, site }

test "a site with no records has an empty sequence" {
  expect build_sequence(site([]))
    == Sequence { deposits: [], deposit_of: Map(), links: [], conflicts: [] }
}

test "a floor that a pit has cut in two is one deposit" {
  cuts = records.Note { subject: 1002, relation: :cuts, object: 1003 }
  notes = [above(1002, 1005), cuts, above(1004, 1005), same(1003, 1004)]
  sequence = build_sequence(site([1005, 1004, 1003, 1002], notes))
  expect sequence.deposits.map(deposit => deposit.contexts) == [[1002], [1004, 1003], [1005]]
  expect sequence.links
    == [Link { upper: 0, lower: 1, note: 1 }, Link { upper: 1, lower: 2, note: 2 }]
}

test "a bad record is reported even if the notes are circular too" {
  records = site([1], [above(1, 1), above(1, 2)])
  expect build_sequence(records) fails :bad_record(:unknown_context_in_note(1))
}
