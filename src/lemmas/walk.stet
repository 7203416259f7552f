// Why Kosaraju's algorithm only gives the same number to nodes that reach each other. One node
// reaches another if no ranking can put it later without falling along some edge.
part of walk

spec fn never_falls(ranking: Ranking, edges: [Edge]) -> Bool {
  every edge in edges { ranking.at(edge.0) <= ranking.at(edge.1) }
}

spec fn never_falls_along(ranking: Ranking, graph: Graph, avoided: [Size]) -> Bool {
  every node in 0..graph.node_count {
    every next in graph.successors(node) {
      avoided.has(next) or ranking.at(node) <= ranking.at(next)
    }
  }
}

// Whether the root reaches each of these nodes without entering one that's avoided.
spec fn are_reached(nodes: [Size], root: Size, graph: Graph, avoided: [Size]) -> Bool {
  every ranking: Ranking {
    if never_falls_along(ranking, graph, avoided) {
      every node in nodes { ranking.at(root) <= ranking.at(node) }
    }
  }
}

// If a node has finished and its successor hasn't, that successor is on the walk's path. So it
// reaches whichever node is finishing.
spec fn are_nested(finished: [Size], ranking: Ranking, graph: Graph) -> Bool {
  every j in 0..finished.size {
    every i in 0..=j {
      finished[i] < graph.node_count and every next in graph.successors(finished[i]) {
        finished[..j].has(next) or ranking.at(next) <= ranking.at(finished[j])
      }
    }
  }
}

spec fn Walk.is_nested(self, graph: Graph) -> Bool {
  @finished.all_distinct(node => node)
    and @path.all_distinct(node => node)
    and (every node in @path { not @finished.has(node) })
    and every ranking: Ranking {
      if never_falls_along(ranking, graph, []) {
        are_nested(@finished, ranking, graph) and every j in 0..@path.size {
          every i in 0..j { ranking.at(@path[i]) <= ranking.at(@path[j]) }
        }
      }
    }
}

// Whether each edge of `backward` is one of `forward`, turned round.
spec fn are_opposite(forward: Graph, backward: Graph) -> Bool {
  forward.node_count == backward.node_count and every node in 0..backward.node_count {
    every other in backward.successors(node) {
      other < forward.node_count and any next in forward.successors(other) { next == node }
    }
  }
}

// The root is at `last` in the order. The members reach it, since the backward walk found them. And
// that walk can't leave the run of nodes that finished while the root was on the path, which it
// reaches.
proof fn members_are_tied(
  ranking: Ranking,
  members: [Size],
  earlier: [Size],
  order: [Size],
  last: Int,
  forward: Graph,
  backward: Graph,
) {
  require 0 <= last < order.size and order.all_distinct(node => node)
  require every node in 0..forward.node_count { earlier.has(node) or order[..last + 1].has(node) }
  require never_falls_along(ranking, forward, []) and are_nested(order, ranking, forward)
  require are_opposite(forward, backward) and are_reached(members, order[last], backward, earlier)
  claim every node in members {
    node >= forward.node_count or ranking.at(node) == ranking.at(order[last])
  }

  nodes = range_list(0, forward.node_count)
  upside_down = Ranking { ranks: nodes.map(node => -ranking.at(node)) }
  prove never_falls_along(upside_down, backward, earlier)

  run_last = Ranking { ranks: nodes.map(node => Int(is_in_run(node, order, last, ranking))) }
  prove every node in 0..forward.node_count {
    every next in forward.successors(node) {
      if is_in_run(next, order, last, ranking) and not earlier.has(node) {
        is_in_run(node, order, last, ranking)
      }
    }
  }

  prove never_falls_along(run_last, backward, earlier)
}

// Whether a node finished by `last`, and neither it nor any since has a lesser rank than that one.
spec fn is_in_run(node: Int, order: [Size], last: Int, ranking: Ranking) -> Bool {
  0 <= last < order.size and any at in 0..=last {
    order[at] == node and every j in at..=last { ranking.at(order[last]) <= ranking.at(order[j]) }
  }
}
