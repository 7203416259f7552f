import /harris { build_sequence }
import ./dating { Source }
import ./helpers { above, coin, intrusive_coin, same, site, wall }
import ./records { Find, Note, Structure }

// Context 1 lies over 2, which is the same as 3. That lies over 4 and 5.
const trench: List<Note> = [above(3, 4), above(1, 2), same(3, 2), above(3, 5)]

// Returns each conflict's structure, what's too late for it, and its notes.
fn conflicts(finds: [Find], structures: [Structure]) -> List<(Size, List<Source>, List<Size>)> {
  sequence = build_sequence(site([1, 2, 3, 4, 5], trench, finds, structures))
  sequence.conflicts.map(
    found => (found.structure, found.too_late.map(item => item.limit.source), found.notes)
  )
}

test "a late coin under a dated floor is reported with the notes between them" {
  expect conflicts([coin(4, 131)], [wall(1, 120, 130)]) == [(0, [:find(0)], [1, 2, 0])]
}

test "a coin of the structure's last year is no conflict" {
  expect conflicts([coin(4, 130)], [wall(1, 120, 130)]) == []
}

test "a late coin is no conflict if it's intrusive, or isn't sealed" {
  expect conflicts([intrusive_coin(4, 330), coin(1, 330), coin(5, 330)], [wall(4, 120, 130)]) == []
}

test "a late coin in the structure itself needs no notes" {
  expect conflicts([coin(2, 330)], [wall(2, 120, 130)]) == [(0, [:find(0)], [])]
}

test "every late coin is listed, and a note that they share is given once" {
  finds = [coin(5, 200), coin(4, 98), coin(4, 330)]
  expect conflicts(finds, [wall(1, 120, 130)]) == [(0, [:find(0), :find(2)], [1, 2, 3, 0])]
}

test "two structures can conflict" {
  expect conflicts([], [wall(3, 200, 210), wall(2, 120, 130)]) == [(1, [:structure(0)], [2])]
}

test "a coin under two structures is listed once, for the earlier" {
  expect conflicts([coin(4, 330)], [wall(1, none, 200), wall(3, none, 130)])
    == [(1, [:find(0)], [0])]
}

test "the rule for a conflict refuses years that agree, and notes that don't lead there" {
  records = site([1, 2, 3, 4, 5], trench, [coin(4, 131)], [wall(1, 1, 130), wall(1, 1, 131)])
  too_late: List<Evidence> = [Evidence { context: 4, limit: Limit { year: 131, source: :find(0) } }]
  expect Conflict { structure: 0, too_late, notes: [1, 2, 0] }.is_in(records)
  expect not Conflict { structure: 1, too_late, notes: [1, 2, 0] }.is_in(records)
  expect not Conflict { structure: 0, too_late, notes: [1, 0] }.is_in(records)
  expect not Conflict { structure: 0, too_late, notes: [2, 0] }.is_in(records)
  expect not Conflict { structure: 0, too_late, notes: [1, 2, 3] }.is_in(records)
}
