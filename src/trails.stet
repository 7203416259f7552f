// Follows the notes from context to context, to find those behind a contradiction. It works on the
// notes as they were written, so a trail includes the "same as" notes that it depends on.
import graph { Components, Network, Search }
import ./records { Context, Note, Records }

// One way to follow a note. `from` and `to` are positions in the list of contexts.
pub data Step { note: Size, from: Size, to: Size }

// Whether a note puts one context over another, or says that they're the same.
pub fn leads(note: Note, from: Context, to: Context) -> Bool {
  is_forward = note.subject == from and note.object == to
  is_backward = note.object == from and note.subject == to
  match note.relation {
    :above | :cuts => is_forward
    :below | :cut_by => is_backward
    :same_as => is_forward or is_backward
  }
}

// Every step that can be taken. The network's edges are numbered as `steps` is.
pub type Trails {
  pub readonly steps: List<Step>,
  position_of: Map<Context, Size>,
  network: Network,
}

pub fn Trails.of(records: Records) -> Trails {
  var position_of = Map<Context, Size>(), steps = List<Step>()
  for at, context in records.contexts { position_of[context] = at }
  for at, note in records.notes {
    if note.order() is some(order) {
      steps.push(Step { note: at, from: position_of[order.upper], to: position_of[order.lower] })
    } else {
      steps.push(Step { note: at, from: position_of[note.subject], to: position_of[note.object] })
      steps.push(Step { note: at, from: position_of[note.object], to: position_of[note.subject] })
    }
  }

  edges: List<(Int, Int)> = steps.map(step => (step.from, step.to))
  network =
    Network.from_edges(records.contexts.size, edges) else panic("over 2^30 contexts or steps")
  Trails { steps, position_of, network }
}

// Returns working memory for searches. Reusing it lets each cost only as much as it visits.
pub fn Trails.new_search(self) -> Search { Search.new(@network.graph.node_count) }

// Returns the cheapest trail between two contexts, if one costs no more than `max_cost`. A step
// whose cost is none can't be taken.
pub fn Trails.cheapest(
  self,
  edit search: Search,
  from: Size,
  to: Size,
  max_cost: Int,
  cost_of: fn(Step) -> u32?,
) -> List<Step>? {
  start_at(edit search, from)
  while search.next() is some((at, cost)) and cost <= max_cost {
    if at == to {
      return (try search.paths.path(to)).edges.map(edge => @steps[edge])
    }

    if cost < max_cost { @step_from(edit search, at, cost_of) }
  }

  none
}

// Returns the notes on the shortest trails from one context to several, each once and from the top.
// There has to be a trail to each.
pub fn Trails.notes_to_all(
  self,
  edit search: Search,
  from: Context,
  goals: [Context],
  may_take: fn(Step) -> Bool,
) -> List<Size> {
  start_at(edit search, @position_of[from])
  while search.next() is some((at, _)) {
    @step_from(edit search, at, step => if may_take(step) { 1 } else { none })
  }

  var notes = List<Size>(), joined = Set.of([@position_of[from]])
  for goal in goals {
    branch_start = notes.size
    var at = @position_of[goal]
    while joined.add(at) {
      (_, edge) = search.paths.last_step(at) else panic("there's a trail to each goal")
      notes.push(@steps[edge].note)
      at = @steps[edge].from
    }

    notes[branch_start..].reverse()
  }

  notes
}

fn start_at(edit search: Search, from: Size) {
  // allow(slow-guard): the list that it checks has one item.
  search.start([graph.Step { to: from, cost: 0 }])
}

fn Trails.step_from(self, edit search: Search, at: Size, cost_of: fn(Step) -> u32?) {
  for edge in @network.out_edges(at) {
    step = @steps[edge]
    if cost_of(step) is some(cost) { _ = search.relax(graph.Step { to: step.to, cost, edge }) }
  }
}

// Groups the contexts that have trails to each other, without the notes that are left out.
pub fn Trails.tangles(self, is_left_out: [Bool]) -> Components {
  remaining = graph.Graph.filled_by(@network.graph.node_count, (edit edges, at) => {
    for edge in @network.out_edges(at) {
      if not is_left_out[@steps[edge].note] { edges.add(@steps[edge].to) }
    }
  })

  remaining.strongly_connected_components()
}
