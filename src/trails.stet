// Follows the notes from context to context, to find those behind a contradiction. It works on the
// notes as they were written, so a trail includes the "same as" notes that it depends on.
import graph { Components, Network, Search }
import ./records { Context, Note, Records }

// One way to follow a note. `from` and `to` are positions in the list of contexts.
pub data Step { note: Size, from: Size, to: Size }

// Whether a note puts one context over another, or says that they're the same.
pub fn leads(note: Note, from: Context, to: Context) -> Bool {
  is_forward = note.subject == from and note.object == to
  is_backward = note.object == from and note.subject == to
  match note.relation {
    :above | :cuts => is_forward
    :below | :cut_by => is_backward
    :same_as => is_forward or is_backward
  }
}

// Whether the step's note does lead from the one context to the other.
pub spec fn Step.is_in(self, records: Records) -> Bool {
  @note < records.notes.size
    and @from < records.contexts.size
    and @to < records.contexts.size
    and leads(records.notes[@note], records.contexts[@from], records.contexts[@to])
}

// Whether the steps lead from one context to the other, each beginning where the last one ended.
pub spec fn is_trail(steps: [Step], from: Int, to: Int) -> Bool {
  if steps.is_empty() { return from == to }
  steps[0].from == from
    and steps[steps.size - 1].to == to
    and every at in 1..steps.size { steps[at - 1].to == steps[at].from }
}

// Every step that can be taken.
pub type Trails {
  pub readonly context_count: Size,
  pub readonly steps: List<Step>,
  pub readonly steps_from: List<List<Step>>,
  pub readonly position_of: Map<Context, Size>,
  network: Network,
}
  claim @steps_from.size == @context_count
  claim every step in @steps {
    step.from < @context_count and step.to < @context_count and @steps_from[step.from].has(step)
  }
  claim every at, steps in @steps_from {
    every step in steps { step.from == at and @steps.has(step) }
  }

// Whether these are all the steps that the notes allow, and no others.
pub spec fn Trails.follow(self, records: Records) -> Bool {
  @context_count == records.contexts.size
    and (every at, context in records.contexts { @position_of.get(context) == at })
    and every step: Step { @steps.has(step) == step.is_in(records) }
}

pub fn Trails.of(records: Records) -> Trails {
  proved require records.are_usable()
  claim result.follow(records)

  var position_of = Map<Context, Size>(), steps = List<Step>()
  for at, context in records.contexts {
    invariant every i in 0..at { position_of.get(records.contexts[i]) == i }

    position_of[context] = at
  }

  for at, note in records.notes {
    invariant every step: Step { steps.has(step) == (step.note < at and step.is_in(records)) }

    if note.order() is some(order) {
      steps.push(Step { note: at, from: position_of[order.upper], to: position_of[order.lower] })
    } else {
      steps.push(Step { note: at, from: position_of[note.subject], to: position_of[note.object] })
      steps.push(Step { note: at, from: position_of[note.object], to: position_of[note.subject] })
    }
  }

  edges: List<(Int, Int)> = steps.map(step => (step.from, step.to))
  network =
    Network.from_edges(records.contexts.size, edges) else panic("over 2^30 contexts or steps")
  context_count = records.contexts.size
  Trails {
    context_count,
    steps_from: group_by_start(steps, context_count),
    steps,
    position_of,
    network,
  }
}

fn group_by_start(steps: [Step], context_count: Size) -> List<List<Step>> {
  proved require every step in steps { step.from < context_count }
  claim result.size == context_count
  claim every step in steps { result[step.from].has(step) }
  claim every at, group in result {
    every step in group { step.from == at and steps.has(step) }
  }

  var groups = List<List<Step>>.filled(context_count, [])
  for step in steps { groups[step.from].push(step) }
  groups
}

// Where a trail may go. It takes no note that's left out, and stays in the area that it starts in.
pub data Bounds { is_left_out: List<Bool>, area_of: List<Int> }

pub spec fn Bounds.cover(self, step: Step) -> Bool {
  step.note < @is_left_out.size and step.from < @area_of.size and step.to < @area_of.size
}

pub spec fn Bounds.fit(self, trails: Trails) -> Bool {
  every step in trails.steps { @cover(step) }
}

pub spec fn Bounds.allow(self, step: Step) -> Bool {
  @cover(step) and not @is_left_out[step.note] and @area_of[step.from] == @area_of[step.to]
}

pub fn Bounds.is_open(self, step: Step) -> Bool {
  proved require @cover(step)
  claim result == @allow(step)

  not @is_left_out[step.note] and @area_of[step.from] == @area_of[step.to]
}

// Returns working memory for searches. Reusing it lets each cost only as much as it visits.
pub fn Trails.new_search(self) -> Search { Search.new(@network.graph.node_count) }

// Returns the cheapest trail between two contexts, if one costs no more than `max_cost`. A step
// whose cost is none can't be taken.
pub fn Trails.cheapest(
  self,
  edit search: Search,
  from: Size,
  to: Size,
  max_cost: Int,
  cost_of: fn(Step) -> u32?,
) -> List<Step>? {
  start_at(edit search, from)
  while search.next() is some((at, cost)) and cost <= max_cost {
    if at == to {
      return (try search.paths.path(to)).edges.map(edge => @steps[edge])
    }

    if cost < max_cost { @step_from(edit search, at, cost_of) }
  }

  none
}

fn start_at(edit search: Search, from: Size) {
  // allow(slow-guard): the list that it checks has one item.
  search.start([graph.Step { to: from, cost: 0 }])
}

fn Trails.step_from(self, edit search: Search, at: Size, cost_of: fn(Step) -> u32?) {
  for edge in @network.out_edges(at) {
    step = @steps[edge]
    if cost_of(step) is some(cost) { _ = search.relax(graph.Step { to: step.to, cost, edge }) }
  }
}

// Groups the contexts that have trails to each other, without the notes that are left out.
pub fn Trails.tangles(self, is_left_out: [Bool]) -> Components {
  remaining = graph.Graph.filled_by(@network.graph.node_count, (edit edges, at) => {
    for edge in @network.out_edges(at) {
      if not is_left_out[@steps[edge].note] { edges.add(@steps[edge].to) }
    }
  })

  remaining.strongly_connected_components()
}
