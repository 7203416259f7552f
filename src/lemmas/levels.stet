// Why the groups can be put on levels if the contexts can be ranked.
part of levels

// The contexts of a group all have the same rank, so the group can take that of its first.
proof fn ranking_carries_over(
  records: Records,
  group_of: Map<Context, Size>,
  upward: [Edge],
  overlying: Graph,
) {
  require records.are_usable() and is_grouping(group_of, records.contexts, records.notes)
  require every context in records.contexts { group_of[context] < records.contexts.size }
  require every edge in upward {
    any note in records.notes { gives_edge(note, edge, group_of) }
  }

  require every group in 0..overlying.node_count {
    every upper in overlying.successors(group) { upward.has((group, Int(upper))) }
  }

  claim if can_be_ranked(records) {
    any ranking: Ranking { falls_along(ranking, overlying) }
  }

  prove every ranking: Ranking {
    if records.notes.all(note => ranking.agrees_with(records, note)) {
      any other: Ranking { falls_along(other, overlying) }
    }
  } by {
    of_groups = Ranking {
      ranks: range_list(0, records.contexts.size)
        .map(group => ranking.of_context(records, first_in(group, records.contexts, group_of))),
    }

    prove every context in records.contexts {
      of_groups.at(group_of[context]) == ranking.of_context(records, context)
    } by {
      first = first_in(group_of[context], records.contexts, group_of)
      same_contexts_agree(
        records.notes,
        first,
        context,
        other => ranking.of_context(records, other),
      )
    }

    prove every edge in upward { of_groups.at(edge.1) < of_groups.at(edge.0) }
  }
}

spec fn first_in(group: Int, contexts: [Context], group_of: Map<Context, Size>) -> Context {
  contexts.first_where(context => group_of.get(context) is some(own) and own == group) else 0
}
