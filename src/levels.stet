// Numbers the deposits from the top of the site down, and gives each its level.
import graph { Cycle, Graph }
import ./merging { group_contexts, is_grouping }
import ./records { Context, Note, Records, are_distinct }

// The deposits in order. `members` and `levels` have an item for each.
pub data Layout { deposit_of: Map<Context, Size>, members: List<List<Context>>, levels: List<Size> }

// Whether each context is in one deposit, each deposit has some, and the levels never fall.
pub spec fn Layout.is_consistent(self) -> Bool {
  @levels.size == @members.size
    and (every context, deposit in @deposit_of {
      deposit < @members.size and @members[deposit].has(context)
    })
    and (every deposit, contexts in @members {
      contexts.size > 0 and every context in contexts { @deposit_of.get(context) == deposit }
    })
    and every j in 0..@levels.size {
      every i in 0..j { @levels[i] <= @levels[j] }
    }
}

// Whether the deposits have no context but these, and none twice.
pub spec fn Layout.has_only(self, contexts: [Context]) -> Bool {
  (every context, _ in @deposit_of { contexts.has(context) })
    and every members in @members { are_distinct(members) }
}

// Whether each note's upper context is on an earlier level than its lower one.
pub spec fn levels_follow(notes: [Note], number_of: Map<Context, Size>, levels: [Size]) -> Bool {
  every note in notes {
    if note.order() is some(order) {
      number_of.get(order.upper) is some(upper)
        and number_of.get(order.lower) is some(lower)
        and upper < levels.size
        and lower < levels.size
        and levels[upper] < levels[lower]
    }
  }
}

// Returns none if the notes are circular.
pub fn lay_out(records: Records) -> Layout? {
  proved require records.are_usable()
  claim if result is some(layout) {
    layout.is_consistent()
      and layout.has_only(records.contexts)
      and is_grouping(layout.deposit_of, records.contexts, records.notes)
      and levels_follow(records.notes, layout.deposit_of, layout.levels)
  }

  group_of = group_contexts(records)
  levels = try level_groups(records.notes, group_of, records.contexts.size)
  number_deposits(
    records.contexts.sorted_by(context => levels[group_of[context]]),
    group_of,
    levels,
  )
}

// Puts each group one level below the lowest of those above it. Returns none if there's a loop.
fn level_groups(notes: [Note], group_of: Map<Context, Size>, group_count: Size) -> List<Size>? {
  claim if result is some(levels) {
    levels.size == group_count and levels_follow(notes, group_of, levels)
  }

  var upward = List<(Int, Int)>()
  for at, note in notes {
    invariant every earlier in notes[..at] {
      if earlier.order() is some(order) {
        group_of.get(order.lower) is some(lower)
          and group_of.get(order.upper) is some(upper)
          and upward.has((lower, upper))
      }
    }

    if note.order() is some(order) { upward.push((group_of[order.lower], group_of[order.upper])) }
  }

  overlying = Graph.from_edges(group_count, upward) else panic("over 2^30 contexts or notes")
  top_down = overlying.reverse_toposort() catch Cycle(_) { return none }
  var levels = List<Size>.filled(group_count, 0)
  for at, group in top_down {
    invariant every i in 0..at {
      every upper in overlying.successors(top_down[i]) { levels[upper] < levels[top_down[i]] }
    }

    uppers = overlying.successors(group)
    var level = levels[group]
    for upper in uppers { level = max(level, levels[upper] + 1) }

    prove if top_down[..at].has(group) { level == levels[group] }

    levels[group] = level
  }

  prove every group in 0..group_count {
    every upper in overlying.successors(group) { levels[upper] < levels[group] }
  }

  levels
}

// Numbers the groups in the order that their contexts first appear.
fn number_deposits(top_down: [Context], group_of: Map<Context, Size>, levels: [Size]) -> Layout {
  proved require every context in top_down {
    group_of.get(context) is some(group) and group < levels.size
  }

  proved require every j in 0..top_down.size {
    every i in 0..j {
      levels[group_of[top_down[i]]] <= levels[group_of[top_down[j]]]
    }
  }

  proved require are_distinct(top_down)
  claim result.is_consistent() and result.has_only(top_down)
  claim every context in top_down {
    result.deposit_of.get(context) is some(deposit)
      and result.levels[deposit] == levels[group_of[context]]
  }

  claim every a in top_down {
    every b in top_down {
      (result.deposit_of[a] == result.deposit_of[b]) == (group_of[a] == group_of[b])
    }
  }

  var layout = Layout { deposit_of: Map(), members: [], levels: [] }
  var deposit_of_group = Map<Size, Size>()
  spec var groups = List<Size>()
  for at, context in top_down {
    invariant layout.is_consistent() and groups.size == layout.levels.size
    invariant layout.has_only(top_down[..at])
    invariant every deposit, group in groups {
      deposit_of_group.get(group) == deposit
        and group < levels.size
        and layout.levels[deposit] == levels[group]
    }

    invariant every group, deposit in deposit_of_group {
      deposit < groups.size and groups[deposit] == group
    }

    invariant every other in top_down[..at] { layout.deposit_of.has(other) }
    invariant every other, deposit in layout.deposit_of { group_of.get(other) == groups[deposit] }
    invariant every level in layout.levels {
      at > 0 and level <= levels[group_of[top_down[at - 1]]]
    }

    group = group_of[context]
    if deposit_of_group.get(group) is some(deposit) {
      layout.deposit_of[context] = deposit
      layout.members[deposit].push(context)
    } else {
      deposit_of_group[group] = layout.members.size
      layout.deposit_of[context] = layout.members.size
      layout.members.push([context])
      layout.levels.push(levels[group])
      spec groups = groups + [group]
    }
  }

  layout
}
