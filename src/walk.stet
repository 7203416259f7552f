// Walks a graph depth first. The graph library's own walks aren't proved never to panic, and its
// claims say nothing of a graph that has a cycle, which is when the answer matters most here.
part lemmas/walk

import graph { Graph }
import ./ranking { Ranking }
import ./records { max_count }

// Leads from one node to another.
pub type Edge = (Int, Int)

pub spec fn fit_a_graph(edges: [Edge], node_count: Int) -> Bool {
  node_count <= max_count
    and edges.size <= max_count
    and every edge in edges { 0 <= edge.0 < node_count and 0 <= edge.1 < node_count }
}

// Whether every edge leads to one of the graph's nodes.
pub spec fn is_whole(graph: Graph) -> Bool {
  every node in 0..graph.node_count {
    every next in graph.successors(node) { next < graph.node_count }
  }
}

pub fn graph_of(edges: [Edge], node_count: Size) -> Graph {
  proved require fit_a_graph(edges, node_count)
  claim never panics
  claim result.node_count == node_count and is_whole(result)
  claim every edge in edges {
    any next in result.successors(edge.0) { next == edge.1 }
  }

  claim every node in 0..node_count {
    every next in result.successors(node) { edges.has((node, Int(next))) }
  }

  Graph.from_edges(node_count, edges) else panic("the edges fit")
}

// Whether each edge leads to a lower rank, which shows that the graph has no cycle.
pub spec fn falls_along(ranking: Ranking, graph: Graph) -> Bool {
  every node in 0..graph.node_count {
    every next in graph.successors(node) { ranking.at(next) < ranking.at(node) }
  }
}

pub spec fn follow_their_successors(nodes: [Size], graph: Graph) -> Bool {
  every at, node in nodes {
    node < graph.node_count and every next in graph.successors(node) { nodes[..at].has(next) }
  }
}

// Returns every node. If there's no cycle, each comes after its successors.
pub fn postorder(graph: Graph) -> List<Size> {
  proved require is_whole(graph)
  claim never panics
  claim every node: Size { result.has(node) == (node < graph.node_count) }
  claim every ranking: Ranking {
    if falls_along(ranking, graph) { follow_their_successors(result, graph) }
  }

  claim result.all_distinct(node => node)
  claim every ranking: Ranking {
    if never_falls_along(ranking, graph, []) { are_nested(result, ranking, graph) }
  }

  var walk = Walk.new(graph)
  for root in 0..graph.node_count {
    invariant walk.is_sound(graph) and walk.path.is_empty() and walk.is_nested(graph)

    walk.visit(graph, root)
  }

  walk.finished
}

// Gives the same number to nodes that can reach each other, by Kosaraju's algorithm.
pub fn number_components(edges: [Edge], node_count: Size) -> List<Int> {
  proved require fit_a_graph(edges, node_count)
  claim never panics
  claim result.size == node_count and every edge in edges { result[edge.0] <= result[edge.1] }
  claim every ranking: Ranking {
    if never_falls(ranking, edges) { ranking.ties_alike(result) }
  }

  forward = graph_of(edges, node_count)
  order = postorder(forward)
  roots = order.reversed()
  reversed_edges = edges.map(edge => (edge.1, edge.0))
  backward = graph_of(reversed_edges, node_count)
  prove are_opposite(forward, backward)
  var walk = Walk.new(backward), numbers = List.filled(node_count, 0)
  for number, root in roots {
    invariant walk.is_sound(backward) and walk.path.is_empty()
    invariant every node in roots[..number] { walk.is_entered[node] }
    invariant every node in walk.finished {
      numbers[node] < number
        and every next in backward.successors(node) { numbers[next] <= numbers[node] }
    }

    invariant every ranking: Ranking {
      if never_falls(ranking, edges) {
        every node in walk.finished {
          roots.get(numbers[node]) is some(own) and ranking.at(node) == ranking.at(own)
        }
      }
    }

    spec before = numbers
    spec earlier = walk.finished
    prove every node in earlier {
      every next in backward.successors(node) { earlier.has(next) }
    }

    first = walk.finished.size
    walk.visit(backward, root)
    members = walk.finished[first..]

    // The walk has only found nodes that reach the root, and that finished no later than it.
    prove every node in members { node < node_count }
    prove are_reached(members, root, backward, earlier) and root == order[order.size - 1 - number]
    prove every node in 0..node_count {
      earlier.has(node) or order[..order.size - number].has(node)
    }

    prove every ranking: Ranking {
      if never_falls(ranking, edges) {
        every node in members { ranking.at(node) == ranking.at(root) }
      }
    } by {
      members_are_tied(ranking, members, earlier, order, order.size - 1 - number, forward, backward)
    }

    for at, member in members {
      invariant every node in 0..node_count {
        numbers[node] == if members[..at].has(node) { number } else { before[node] }
      }

      numbers[member] = number
    }
  }

  prove every edge in edges { numbers[edge.0] <= numbers[edge.1] } by {
    prove roots.has(edge.1) and walk.finished.has(edge.1)
  }

  numbers
}

type Walk {
  is_entered: List<Bool>,
  // How many of each node's edges are still to be followed. The last is followed first.
  edges_left: List<Size>,
  // The nodes that have been entered and not yet finished. Each has an edge to the next.
  path: List<Size> = [],
  finished: List<Size> = [],
}

spec fn Walk.is_sound(self, graph: Graph) -> Bool {
  @is_entered.size == graph.node_count
    and @edges_left.size == graph.node_count
    and (every node in @path { node < graph.node_count and @is_entered[node] })
    and (every node in @finished {
      node < graph.node_count and @is_entered[node] and @edges_left[node] == 0
    })
    and every node in 0..graph.node_count {
      (not @is_entered[node] or @path.has(node) or @finished.has(node))
        and @edges_left[node] <= graph.successors(node).size
        and every at, next in graph.successors(node) {
          at < @edges_left[node] or @is_entered.get(next) == true
        }
    }
}

// With no cycle, an edge can't lead back to the path, so a node finishes after its successors.
spec fn Walk.is_in_order(self, graph: Graph) -> Bool {
  every ranking: Ranking {
    if falls_along(ranking, graph) {
      follow_their_successors(@finished, graph) and every j in 0..@path.size {
        every i in 0..j { ranking.at(@path[j]) < ranking.at(@path[i]) }
      }
    }
  }
}

fn Walk.new(graph: Graph) -> Walk {
  claim result.is_sound(graph) and result.path.is_empty() and result.finished.is_empty()

  var edges_left = List<Size>()
  for node in 0..graph.node_count { edges_left.push(graph.successors(node).size) }
  Walk { is_entered: List.filled(graph.node_count, false), edges_left }
}

// Finishes the root and all that it leads to, apart from the nodes that are finished already.
fn Walk.visit(edit self, graph: Graph, root: Size) {
  proved require is_whole(graph)
    and @is_sound(graph)
    and @path.is_empty()
    and root < graph.node_count
  claim never panics
  claim terminates
  claim @is_sound(graph) and @path.is_empty() and @is_entered[root] and @follows_on(old self)
  claim if (old self).is_in_order(graph) { @is_in_order(graph) }
  claim if (old self).is_nested(graph) { @is_nested(graph) }
  spec earlier = old @finished
  claim are_reached(@finished[earlier.size..], root, graph, earlier)

  @enter(root)
  while @path.last() is some(node) {
    invariant @is_sound(graph) and @is_entered[root] and @follows_on(old self)
    invariant if (old self).is_nested(graph) { @is_nested(graph) }
    invariant are_reached(@path, root, graph, earlier)
    invariant are_reached(@finished[earlier.size..], root, graph, earlier)
    decreases (@edges_left.sum(), @path.size)

    if @edges_left[node] > 0 {
      @edges_left[node] -= 1
      @enter(graph.successors(node)[@edges_left[node]])
    } else {
      @finished.push(node)
      _ = @path.pop()
    }
  }
}

// Whether it has kept what an earlier walk had finished, and has entered none of that again.
spec fn Walk.follows_on(self, earlier: Walk) -> Bool {
  earlier.finished.is_prefix_of(@finished)
    and (every node in @path { not earlier.finished.has(node) })
    and every node in @finished[earlier.finished.size..] { not earlier.finished.has(node) }
}

fn Walk.enter(edit self, node: Size) {
  if @is_entered[node] { return }
  @is_entered[node] = true
  @path.push(node)
}
