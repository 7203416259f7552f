test "a node comes after its successors" {
  expect postorder(graph_of([(0, 2), (2, 1), (3, 0), (0, 1)], 4)) == [1, 2, 0, 3]
}

type Node = Int where 0 <= it < 8

// Components that were too large would keep every claim, and only make the search for loops slow.
test "the components are those that the graph library finds" (pairs: List<(Node, Node)>) {
  edges: List<Edge> = pairs.map(((from, to)) => (from, to))
  numbers = number_components(edges, 8)
  labels = graph_of(edges, 8).strongly_connected_components().labels
  for a in 0..8 {
    for b in 0..a {
      expect (numbers[a] == numbers[b]) == (labels[a] == labels[b])
    }
  }
}
