import /harris { build_sequence }
import ./helpers { above, coin, deposit_with, intrusive_coin, same, site, wall }
import ./records { Find }

// Context 1 lies over 2 and 3, which both lie over 4. Context 5 is the same as 3.
fn limits(context: Context, finds: [Find], structures: [Structure] = []) -> (Limit?, Limit?) {
  notes = [above(1, 2), above(1, 3), above(2, 4), above(3, 4), same(3, 5)]
  sequence = build_sequence(site([1, 2, 3, 4, 5], notes, finds, structures))
  deposit = deposit_with(sequence, context)
  (deposit.not_before, deposit.not_after)
}

test "a coin dates its own layer and those above, and gives no latest year" {
  expect limits(each(1, 2), [coin(2, 98)]) == (Limit { year: 98, source: :find(0) }, none)
  expect limits(each(3, 4), [coin(2, 98)]) == (none, none)
}

test "an old coin in a late layer doesn't make it older" {
  expect limits(1, [coin(1, -211), coin(4, -44)]).0 == Limit { year: -44, source: :find(1) }
}

test "a find dates the whole of a merged deposit" {
  expect limits(each(1, 3, 5), [coin(5, 98)]).0 == Limit { year: 98, source: :find(0) }
}

test "an intrusive find dates nothing, and doesn't hide the others" {
  expect limits(each(1, 4), [intrusive_coin(4, 1870)]) == (none, none)
  expect limits(1, [intrusive_coin(4, 1870), coin(4, 98)]).0 == Limit { year: 98, source: :find(1) }
}

test "a structure dates what's above it from one end, and what's beneath from the other" {
  built = [wall(2, 120, 130)]
  earliest = Limit { year: 120, source: :structure(0) }
  latest = Limit { year: 130, source: :structure(0) }
  expect limits(1, [], built) == (earliest, none)
  expect limits(2, [], built) == (earliest, latest)
  expect limits(3, [], built) == (none, none)
  expect limits(4, [], built) == (none, latest)
}

test "the earlier of two structures limits what they both seal" {
  built = [wall(2, none, 300), wall(3, none, 130)]
  expect limits(4, [], built) == (none, Limit { year: 130, source: :structure(1) })
}

test "in a tie, a deposit's own evidence is named" {
  expect limits(1, [coin(4, 98), coin(1, 98)]).0 == Limit { year: 98, source: :find(1) }
}

test "any year can be used" {
  year = each(Int.min_value(), 0, Int.max_value())
  expect limits(1, [coin(4, year)]).0?.year == year
  expect limits(4, [], [wall(1, none, year)]).1?.year == year
}
