// Why a sequence has conflicts exactly when some deposit's range is impossible, and has no loop.
part of harris

proof fn conflicts_match_ranges(sequence: Sequence, records: Records) {
  require sequence.merges_as_noted(records)
  require sequence.names_true_sources(records) and sequence.respects_every_date(records)
  require sequence.lists_all_that_is_too_late(records) and sequence.has_only_true_conflicts(records)
  claim sequence.conflicts.is_empty() == sequence.has_only_possible_ranges()

  if sequence.conflicts.is_empty() {
    prove every at in 0..sequence.deposits.size { sequence.deposits[at].has_possible_range() } by {
      range_is_possible(sequence, records, at)
    }
  }
}

// The structure behind a deposit's latest year also seals the source of its earliest year.
proof fn range_is_possible(sequence: Sequence, records: Records, at: Size) {
  require sequence.merges_as_noted(records) and at < sequence.deposits.size
  require sequence.names_true_sources(records) and sequence.respects_every_date(records)
  require sequence.lists_all_that_is_too_late(records) and sequence.conflicts.is_empty()
  claim sequence.deposits[at].has_possible_range()

  deposit = sequence.deposits[at]
  if deposit.not_before is some(first)
      and deposit.not_after is some(last)
      and last.source is :structure(sealing) {
    context = match first.source {
      :find(i) => records.finds[i].context
      :structure(i) => records.structures[i].context
    }

    item = Evidence { context, limit: first }
    sealed_by = records.structures[sealing].context
    home = sequence.deposit_of[context]
    reaches_on(sequence.links, sequence.deposit_of[sealed_by], at, home)
    prove sequence.is_in_or_above(sealed_by, home)
    prove item.is_in(records, :earliest) and not sequence.is_too_late(item)
  }
}

// The deposits' own numbers are a ranking that agrees with every note.
proof fn sequence_rules_out_loops(sequence: Sequence, records: Records) {
  require records.are_usable()
    and sequence.merges_as_noted(records)
    and sequence.keeps_every_order(records)
  claim every other: Loop { not other.is_in(records.notes) }

  prove every at, note in records.notes {
    if note.relation == :same_as {
      sequence.deposit_of[note.subject] == sequence.deposit_of[note.object]
    }
  } by {
    noted_as_same(records.notes, at)
  }

  prove every other: Loop { not other.is_in(records.notes) } by {
    if other.is_in(records.notes) {
      loop_has_no_ranking(other, records.notes, context => sequence.deposit_of.get(context) else 0)
    }
  }
}
