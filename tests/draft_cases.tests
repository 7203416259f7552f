// Drafts of small sites whose answers were worked out by hand.
import /harris { Draft, build_draft, build_sequence }
import /src/helpers { above, coin, deposit_with, intrusive_coin, same, site, wall }
import /src/records { Note }

// Each loop's statements, or just its suspects. They're sorted, as a loop may begin at any step.
fn statements(draft: Draft, only_suspects: Bool = false) -> List<List<List<Size>>> {
  draft.loops
    .map(found => {
      wanted = found.statements.filter(statement => statement.is_suspect or not only_suspects)
      wanted.map(statement => statement.notes).sorted()
    })
    .sorted()
}

fn suspects(draft: Draft) -> List<List<List<Size>>> { statements(draft, only_suspects: true) }

// Each link's upper context, lower context and note. A deposit is named by its first context.
fn links(draft: Draft) -> List<(Int, Int, Size)> {
  deposits = draft.sequence.deposits
  draft.sequence.links.map(
    link => (deposits[link.upper].contexts[0], deposits[link.lower].contexts[0], link.note)
  )
}

fn linked_notes(draft: Draft) -> List<Size> { draft.sequence.links.map(link => link.note).sorted() }

fn levels(draft: Draft, contexts: [Int]) -> List<Size> {
  contexts.map(context => deposit_with(draft.sequence, context).level)
}

fn earliest_years(draft: Draft, contexts: [Int]) -> List<Int?> {
  contexts.map(context => deposit_with(draft.sequence, context).not_before?.year)
}

fn latest_years(draft: Draft, contexts: [Int]) -> List<Int?> {
  contexts.map(context => deposit_with(draft.sequence, context).not_after?.year)
}

test "a slip on both sheets" {
  notes = [
    above(1, 2),
    above(2, 5),
    above(1, 3),
    above(3, 4),
    above(4, 5),
    Note { subject: 5, relation: :cuts, object: 1 },
    Note { subject: 1, relation: :below, object: 5 },
  ]
  finds = [coin(5, 98)]
  records = site([1, 2, 3, 4, 5], notes, finds)
  draft = build_draft(records)
  expect statements(draft) == [[[0], [1], [5, 6]]] and draft.loops[0].contexts == [1, 2, 5]
  expect suspects(draft) == [[[5, 6]]] and draft.set_aside == [5, 6]
  expect levels(draft, records.contexts) == [0, 1, 1, 2, 3]
  expect earliest_years(draft, records.contexts) == [98, 98, 98, 98, 98]
  expect build_sequence(records) fails :circular([_, _])
}

test "nothing to choose between" {
  notes = [above(1, 2), above(2, 3), above(3, 1), above(3, 4)]
  draft = build_draft(site([1, 2, 3, 4], notes, [coin(4, 200)]))
  expect suspects(draft) == [[[0], [1], [2]]] and draft.set_aside == [0, 1, 2]
  expect links(draft) == [(3, 4, 3)]
  expect earliest_years(draft, [1, 2, 3, 4]) == [none, none, 200, 200]
}

test "a wrong \"same as\", and dates" {
  notes = [same(1, 4), same(4, 1), above(1, 2), above(2, 4), above(1, 3), above(3, 5), above(5, 4)]
  finds = [coin(2, 130), intrusive_coin(4, 400)]
  draft = build_draft(site([1, 2, 3, 4, 5], notes, finds, [wall(1, none, 100)]))
  expect statements(draft) == [[[0, 1], [2], [3]]] and suspects(draft) == [[[0, 1]]]
  expect draft.sequence.deposits.map(deposit => deposit.not_after?.year)
    == [100, 100, 100, 100, 100]
  expect earliest_years(draft, [1, 2, 3, 4, 5]) == [130, 130, none, none, none]
  expect draft.sequence.conflicts is [conflict]
    and conflict.too_late is [item]
    and item.limit.source == :find(0)
    and conflict.notes == [2]
}

test "two mistakes that touch" {
  notes = [
    above(1, 2),
    above(2, 1),
    above(2, 3),
    above(3, 2),
    above(1, 4),
    above(4, 2),
    above(2, 5),
    above(5, 3),
  ]
  draft = build_draft(site([1, 2, 3, 4, 5], notes))
  expect suspects(draft) == [[[1]], [[3]]]
  expect links(draft) == [(1, 4, 4), (4, 2, 5), (2, 5, 6), (5, 3, 7)]
}

test "a draft lacks a conflict that needs a note that's set aside" {
  notes = [above(1, 2), above(2, 3), above(3, 1)]
  finds = [coin(3, 130)]
  built = [wall(1, none, 100)]
  draft = build_draft(site([1, 2, 3], notes, finds, built))
  expect draft.set_aside == [0, 1, 2]
  expect draft.sequence.links.is_empty() and draft.sequence.conflicts.is_empty()
  expect earliest_years(draft, [1, 2, 3]) == [none, none, 130]
  expect latest_years(draft, [1, 2, 3]) == [100, none, none]

  expect build_draft(site([1, 2, 3], notes[..2], finds, built)).sequence.conflicts is [conflict]
    and conflict.too_late is [item]
    and item.limit.source == :find(0)
    and conflict.notes == [0, 1]
}

test "two slips outweigh a right note" {
  notes = [above(1, 2), above(2, 3), above(2, 4), above(3, 1), above(4, 1)]
  draft = build_draft(site([1, 2, 3, 4], notes, [coin(1, 1600)]))
  expect suspects(draft) == [[[0]]] and draft.set_aside == [0]
  expect levels(draft, [1, 2, 3, 4]) == [2, 0, 1, 1]
  expect earliest_years(draft, [1, 2, 3, 4]) == [1600, 1600, 1600, 1600]
}

test "the longest short loop and the shortest long one have the same kind of suspects" {
  count = each(32, 33)
  contexts = List.filled_by(count, at => at + 1) + [101, 102]
  round = List.filled_by(count, at => above(at + 1, (at + 1) % count + 1))
  draft = build_draft(site(contexts, round + [above(1, 101), above(101, 102), above(102, 3)]))
  looped = List<Size>.filled_by(count, at => at)
  expect statements(draft) is [only] and only.flat_map(notes => notes) == looped
  expect suspects(draft)[0].flat_map(notes => notes) == looped[2..]
    and draft.set_aside == looped[2..]
  expect linked_notes(draft) == [0, 1, count, count + 1, count + 2]
}

test "loops that meet at a floor" {
  notes = [
    above(2, 3),
    Note { subject: 3, relation: :cuts, object: 1 },
    above(4, 5),
    Note { subject: 5, relation: :cuts, object: 1 },
    above(1, 2),
    above(1, 4),
  ]
  records = site([1, 2, 3, 4, 5], notes)
  expect build_sequence(records) fails :circular(loops)
    and loops.map(found => found.notes.sorted()) == [[0, 1, 4], [2, 3, 5]]

  draft = build_draft(records)
  expect statements(draft) == [[[0], [1], [4]], [[2], [3], [5]]]
  expect suspects(draft) == statements(draft) and draft.set_aside == [0, 1, 2, 3, 4, 5]
  expect levels(draft, records.contexts) == [0, 0, 0, 0, 0]
}

test "a listed 0 can be in a loop" {
  draft = build_draft(site([0, 1, 2], [above(0, 1), above(1, 0), above(2, 0)], [coin(0, 98)]))
  expect draft.set_aside == [0, 1] and linked_notes(draft) == [2]
  expect earliest_years(draft, [0, 1, 2]) == [98, none, 98]
  expect latest_years(draft, [0, 1, 2]) == [none, none, none]
}

test "no suspect" {
  notes = [
    above(1, 2),
    above(3, 4),
    above(5, 6),
    above(2, 3),
    above(2, 5),
    above(4, 1),
    above(4, 5),
    above(6, 1),
    above(6, 3),
  ]
  draft = build_draft(site([1, 2, 3, 4, 5, 6], notes))
  expect suspects(draft) == [[]]
  expect draft.set_aside == statements(draft)[0].flat_map(statement => statement)
}

test "statements go by context" {
  draft = build_draft(site([1, 2, 3], [same(1, 2), above(3, 1), above(3, 2), above(2, 3)]))
  expect statements(draft) == [[[2], [3]]] and suspects(draft) == [[[3]]]
  expect draft.sequence.deposits.map(deposit => deposit.contexts) == [[3], [1, 2]]
  expect links(draft) == [(3, 1, 1)]
}

// Without the suspects of its two loops, 3, 4 and 5 are a tangle.
const muddle: List<Note> = [
  above(1, 3),
  above(2, 4),
  above(5, 1),
  above(3, 2),
  above(1, 4),
  above(3, 5),
  above(4, 3),
  same(5, 4),
  above(5, 2),
]

// Only its last note is wrong.
const other_trench: List<Note> = [
  above(11, 12),
  above(12, 14),
  above(11, 13),
  above(13, 14),
  above(14, 11),
]

test "the suspects aren't enough" {
  draft = build_draft(site([1, 2, 3, 4, 5], muddle))

  // Other loops would be right too, but it's these that leave notes 5, 6 and 7 as a loop.
  expect statements(draft) == [[[0], [2], [5]], [[1], [3], [6]]]
  expect suspects(draft) == [[[1]], [[2]]] and draft.set_aside == [1, 2, 5, 6]
  expect linked_notes(draft) == [0, 3, 4, 8]
  expect draft.sequence.deposits.map(deposit => deposit.contexts) == [[1], [3], [4, 5], [2]]
  expect levels(draft, [1, 2, 3, 4, 5]) == [0, 2, 1, 1, 1]
}

test "a muddle in one trench costs another nothing" {
  draft = build_draft(site([1, 2, 3, 4, 5, 11, 12, 13, 14], muddle + other_trench, [coin(14, 98)]))
  expect statements(draft)[2] == [[9], [10], [13]] and suspects(draft)[2] == [[13]]
  expect draft.set_aside == [1, 2, 5, 6, 13]
  expect linked_notes(draft) == [0, 3, 4, 8, 9, 10, 11, 12]
  expect earliest_years(draft, [11, 12, 13, 14]) == [98, 98, 98, 98]
}

test "a statement with only one context in a tangle is kept" {
  notes = muddle + other_trench + [same(11, 3)]
  draft = build_draft(site([1, 2, 3, 4, 5, 11, 12, 13, 14], notes, [coin(14, 98)]))
  expect draft.set_aside == [1, 2, 5, 6, 13]
  expect linked_notes(draft) == [0, 3, 4, 8, 9, 10, 11, 12]
  expect draft.sequence.deposit_of[3] == draft.sequence.deposit_of[11]
  expect earliest_years(draft, [1, 2, 4, 5]) == [98, none, none, none]
}

test "a note that leads from one tangle down to another is kept" {
  beneath =
    muddle.map(note => Note { ..note, subject: note.subject + 10, object: note.object + 10 })
  contexts = [1, 2, 3, 4, 5, 11, 12, 13, 14, 15]
  draft = build_draft(site(contexts, muddle + beneath + [above(3, 13)], [coin(12, 98)]))
  expect draft.set_aside == [1, 2, 5, 6, 10, 11, 14, 15]
  expect linked_notes(draft) == [0, 3, 4, 8, 9, 12, 13, 17, 18]
  expect earliest_years(draft, contexts) == [98, none, 98, none, none, 98, 98, 98, 98, 98]
  expect latest_years(draft, contexts).all(year => year is none)
}

test "a \"same as\" in a tangle is set aside" {
  notes = [
    above(4, 5),
    above(5, 1),
    above(4, 3),
    above(2, 4),
    above(3, 2),
    above(2, 5),
    above(1, 2),
    above(5, 3),
    same(1, 4),
  ]
  draft = build_draft(site([1, 2, 3, 4, 5], notes))
  expect statements(draft) == [[[0], [1], [8]], [[2], [3], [4]]]
  expect suspects(draft) == [[[1]], [[4]]] and draft.set_aside == [1, 3, 4, 8]
  expect draft.sequence.deposits.size == 5 and linked_notes(draft) == [0, 5, 6, 7]
}

test "contexts that are merely the same are no tangle" {
  notes = muddle + [same(11, 12)] + other_trench[1..]
  draft = build_draft(site([1, 2, 3, 4, 5, 11, 12, 13, 14], notes))
  expect statements(draft)[2] == [[9], [10], [13]] and draft.set_aside == [1, 2, 5, 6, 13]
}

const edges: List<Note> = [above(1, 1), same(1, 1), above(1, 2)]

test "a context that's above itself is its own suspect" {
  draft = build_draft(site([1, 2], edges))
  expect statements(draft) == [[[0]]] and suspects(draft) == [[[0]]]
  expect links(draft) == [(1, 2, 2)]
}

test "with no loop, nothing is set aside" {
  records = site([1, 2], edges[1..])
  expect build_draft(records)
    == Draft { sequence: build_sequence(records), loops: [], set_aside: [] }
}

test "a bad record is reported in place of a draft" {
  expect build_draft(site([1, 2], edges + [above(2, 9)])) fails :unknown_context_in_note(3)
}
