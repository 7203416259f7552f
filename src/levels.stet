// Numbers the deposits from the top of the site down, and gives each its level.
part lemmas/levels

import graph { Graph }
import ./merging { group_contexts, is_grouping, same_contexts_agree }
import ./ranking { Ranking, can_be_ranked }
import ./records { Context, Note, Records, are_distinct, max_count }
import ./walk { Edge, falls_along, graph_of, is_whole, postorder }

// The deposits in order. `members` and `levels` have an item for each.
pub data Layout { deposit_of: Map<Context, Size>, members: List<List<Context>>, levels: List<Size> }

// Whether each context is in one deposit, each deposit has some, and the levels never fall.
pub spec fn Layout.is_consistent(self) -> Bool {
  @levels.size == @members.size
    and (every context, deposit in @deposit_of {
      deposit < @members.size and @members[deposit].has(context)
    })
    and (every deposit, contexts in @members {
      contexts.size > 0 and every context in contexts { @deposit_of.get(context) == deposit }
    })
    and every j in 0..@levels.size {
      every i in 0..j { @levels[i] <= @levels[j] }
    }
}

// Whether the deposits have no context but these, and none twice.
pub spec fn Layout.has_only(self, contexts: [Context]) -> Bool {
  (every context, _ in @deposit_of { contexts.has(context) })
    and every members in @members { are_distinct(members) }
}

// Whether each note's upper context is on an earlier level than its lower one.
pub spec fn levels_follow(notes: [Note], number_of: Map<Context, Size>, levels: [Size]) -> Bool {
  every note in notes {
    if note.order() is some(order) {
      number_of.get(order.upper) is some(upper)
        and number_of.get(order.lower) is some(lower)
        and upper < levels.size
        and lower < levels.size
        and levels[upper] < levels[lower]
    }
  }
}

// Returns none if the notes are circular.
pub fn lay_out(records: Records) -> Layout? {
  proved require records.are_usable() and records.are_few_enough()
  claim never panics
  claim if result is none { not can_be_ranked(records) }
  claim if result is some(layout) {
    layout.is_consistent()
      and layout.has_only(records.contexts)
      and is_grouping(layout.deposit_of, records.contexts, records.notes)
      and levels_follow(records.notes, layout.deposit_of, layout.levels)
  }

  group_of = group_contexts(records)
  upward = upward_edges(records.notes, group_of)
  overlying = graph_of(upward, records.contexts.size)
  proof ranking_carries_over(records, group_of, upward, overlying)
  levels = try level_groups(overlying)
  prove levels_follow(records.notes, group_of, levels)
  number_deposits(
    records.contexts.sorted_by(context => levels[group_of[context]]),
    group_of,
    levels,
  )
}

// Whether a note puts the group that an edge leads from under the one that it leads to.
spec fn gives_edge(note: Note, edge: Edge, group_of: Map<Context, Size>) -> Bool {
  note.order() is some(order)
    and group_of.get(order.lower) is some(lower)
    and group_of.get(order.upper) is some(upper)
    and edge.0 == lower
    and edge.1 == upper
}

fn upward_edges(notes: [Note], group_of: Map<Context, Size>) -> List<Edge> {
  proved require every note in notes { group_of.has(note.subject) and group_of.has(note.object) }
  claim never panics
  claim result.size <= notes.size
  claim every edge in result {
    any note in notes { gives_edge(note, edge, group_of) }
  }

  claim every note in notes {
    note.relation == :same_as or any edge in result { gives_edge(note, edge, group_of) }
  }

  var upward = List<Edge>()
  for note in notes {
    if note.order() is some(order) { upward.push((group_of[order.lower], group_of[order.upper])) }
  }

  upward
}

// Puts each group one level below the lowest of those above it. Returns none if there's a loop.
fn level_groups(overlying: Graph) -> List<Size>? {
  proved require is_whole(overlying)
  claim never panics
  claim if result is none {
    every ranking: Ranking { not falls_along(ranking, overlying) }
  }

  claim if result is some(levels) {
    levels.size == overlying.node_count and every group, level in levels {
      every upper in overlying.successors(group) { levels[upper] < level }
    }
  }

  top_down = postorder(overlying)
  var levels = List<Size>.filled(overlying.node_count, 0)
  var is_placed = List.filled(overlying.node_count, false)
  for at, group in top_down {
    invariant every level in levels { level <= at }
    invariant every other in 0..overlying.node_count {
      is_placed[other] == top_down[..at].has(other)
    }

    invariant every other in top_down[..at] {
      every upper in overlying.successors(other) {
        is_placed[upper] and levels[upper] < levels[other]
      }
    }

    uppers = overlying.successors(group)
    var level = levels[group]
    for done, upper in uppers {
      invariant level <= at + 1 and if is_placed[group] { level == levels[group] }
      invariant every other in uppers[..done] { is_placed[other] and levels[other] < level }

      if not is_placed[upper] { return none }
      level = max(level, levels[upper] + 1)
    }

    levels[group] = level
    is_placed[group] = true
  }

  levels
}

// Numbers the groups in the order that their contexts first appear.
fn number_deposits(top_down: [Context], group_of: Map<Context, Size>, levels: [Size]) -> Layout {
  proved require every context in top_down {
    group_of.get(context) is some(group) and group < levels.size
  }

  proved require every j in 0..top_down.size {
    every i in 0..j {
      levels[group_of[top_down[i]]] <= levels[group_of[top_down[j]]]
    }
  }

  proved require are_distinct(top_down)
  claim result.is_consistent() and result.has_only(top_down)
  claim every context in top_down {
    result.deposit_of.get(context) is some(deposit)
      and result.levels[deposit] == levels[group_of[context]]
  }

  claim every a in top_down {
    every b in top_down {
      (result.deposit_of[a] == result.deposit_of[b]) == (group_of[a] == group_of[b])
    }
  }

  var layout = Layout { deposit_of: Map(), members: [], levels: [] }
  var deposit_of_group = Map<Size, Size>()
  spec var groups = List<Size>()
  for at, context in top_down {
    invariant layout.is_consistent() and groups.size == layout.levels.size
    invariant layout.has_only(top_down[..at])
    invariant every deposit, group in groups {
      deposit_of_group.get(group) == deposit
        and group < levels.size
        and layout.levels[deposit] == levels[group]
    }

    invariant every group, deposit in deposit_of_group {
      deposit < groups.size and groups[deposit] == group
    }

    invariant every other in top_down[..at] { layout.deposit_of.has(other) }
    invariant every other, deposit in layout.deposit_of { group_of.get(other) == groups[deposit] }
    invariant every level in layout.levels {
      at > 0 and level <= levels[group_of[top_down[at - 1]]]
    }

    group = group_of[context]
    if deposit_of_group.get(group) is some(deposit) {
      layout.deposit_of[context] = deposit
      layout.members[deposit].push(context)
    } else {
      deposit_of_group[group] = layout.members.size
      layout.deposit_of[context] = layout.members.size
      layout.members.push([context])
      layout.levels.push(levels[group])
      spec groups = groups + [group]
    }
  }

  layout
}
