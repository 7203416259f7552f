// Finds which contexts are the same deposit. They're called a group until src/levels.stet has given
// the deposit its place in the sequence.
part lemmas/merging

import ./records { Context, Note, Records, are_distinct }

// Whether the "same as" notes make two contexts one deposit, directly or by way of others.
pub spec fn are_same(notes: [Note], a: Context, b: Context) -> Bool {
  last = notes.last() else return a == b
  earlier = notes[..notes.size - 1]
  are_same(earlier, a, b)
    or (last.relation == :same_as
      and ((are_same(earlier, a, last.subject) and are_same(earlier, b, last.object))
        or (are_same(earlier, a, last.object) and are_same(earlier, b, last.subject))))
}

// Whether every context has a number, which it shares with just those that are the same deposit.
pub spec fn is_grouping(number_of: Map<Context, Size>, contexts: [Context], notes: [Note]) -> Bool {
  (every context in contexts { number_of.has(context) }) and every a in contexts {
    every b in contexts { (number_of[a] == number_of[b]) == are_same(notes, a, b) }
  }
}

// Gives each context the number of its group. Those are below the count of contexts, with gaps.
pub fn group_contexts(records: Records) -> Map<Context, Size> {
  proved require records.are_usable()
  claim is_grouping(result, records.contexts, records.notes)
  claim every context in records.contexts { result[context] < records.contexts.size }

  var groups = Groups.of(records.contexts)
  for at, note in records.notes {
    invariant is_grouping(groups.group_of, records.contexts, records.notes[..at])

    if note.relation == :same_as { groups.join(note.subject, note.object) }
  }

  groups.group_of
}

type Groups { group_of: Map<Context, Size>, members: List<List<Context>> }
  claim every context, group in @group_of { group < @members.size and @members[group].has(context) }
  claim every group, contexts in @members {
    every context in contexts { @group_of.get(context) == group }
  }

// Puts each context in a group of its own.
fn Groups.of(contexts: [Context]) -> Groups {
  proved require are_distinct(contexts)
  claim every at, context in contexts { result.group_of.get(context) == at }

  var group_of = Map<Context, Size>(), members = List<List<Context>>()
  for at, context in contexts {
    invariant every i in 0..at {
      group_of.get(contexts[i]) == i and members[i] == [contexts[i]]
    }

    group_of[context] = at
    members.push([context])
  }

  Groups { group_of, members }
}

fn Groups.join(edit self, a: Context, b: Context) {
  proved require @group_of.has(a) and @group_of.has(b)
  spec before = old @group_of
  claim every context, group in before {
    @group_of.get(context)
      == if group == before[a] or group == before[b] { @group_of[a] } else { group }
  }

  claim @group_of[a] == before[a] or @group_of[a] == before[b]

  var kept = @group_of[a], emptied = @group_of[b]
  if kept == emptied { return }

  // If the smaller group always moves, no context moves more than a few times.
  if @members[kept].size < @members[emptied].size { swap(edit kept, edit emptied) }
  moved = replace(edit @members[emptied], [])
  for at, context in moved {
    invariant every other: Context {
      @group_of.get(other) == if moved[..at].has(other) { some(kept) } else { before.get(other) }
    }

    @group_of[context] = kept
  }

  @members[kept].extend(moved)
}
