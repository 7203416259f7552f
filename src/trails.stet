// Follows the notes from context to context, to find those behind a contradiction. It works on the
// notes as they were written, so a trail includes the "same as" notes that it depends on.
part lemmas/trails

import graph
import ./ranking { Ranking }
import ./records { Context, Note, Records, max_count }
import ./walk { Edge, number_components }

// One way to follow a note. `from` and `to` are positions in the list of contexts.
// They're narrow because a search of a large site is limited by the memory that it reads.
pub data Step { note: u32, from: u32, to: u32 }

pub fn Step.new(note: Size, from: Size, to: Size) -> Step {
  require note < max_count and from < max_count and to < max_count

  Step { note: u32(note), from: u32(from), to: u32(to) }
}

// Whether a note puts one context over another, or says that they're the same.
pub fn leads(note: Note, from: Context, to: Context) -> Bool {
  is_forward = note.subject == from and note.object == to
  is_backward = note.object == from and note.subject == to
  match note.relation {
    :above | :cuts => is_forward
    :below | :cut_by => is_backward
    :same_as => is_forward or is_backward
  }
}

// Whether the step's note does lead from the one context to the other.
pub spec fn Step.is_in(self, records: Records) -> Bool {
  @note < records.notes.size
    and @from < records.contexts.size
    and @to < records.contexts.size
    and leads(records.notes[@note], records.contexts[@from], records.contexts[@to])
}

// Whether the steps lead from one context to the other, each beginning where the last one ended.
pub spec fn is_trail(steps: [Step], from: Int, to: Int) -> Bool {
  if steps.is_empty() { return from == to }
  steps[0].from == from
    and steps[steps.size - 1].to == to
    and every at in 1..steps.size { steps[at - 1].to == steps[at].from }
}

// Every step that can be taken.
pub type Trails {
  pub readonly context_count: Size,
  pub readonly steps: List<Step>,
  pub readonly steps_from: List<List<Step>>,
  pub readonly position_of: Map<Context, Size>,
}
  claim @context_count <= max_count and @steps.size <= max_count
  claim @steps_from.size == @context_count
  claim every step in @steps {
    step.from < @context_count and step.to < @context_count and @steps_from[step.from].has(step)
  }
  claim every at, steps in @steps_from {
    every step in steps { step.from == at and @steps.has(step) }
  }

// Whether these are all the steps that the notes allow, and no others.
pub spec fn Trails.follow(self, records: Records) -> Bool {
  records.are_few_enough()
    and @context_count == records.contexts.size
    and (every at, context in records.contexts { @position_of.get(context) == at })
    and every step: Step { @steps.has(step) == step.is_in(records) }
}

pub fn Trails.of(records: Records) -> Trails {
  proved require records.are_usable() and records.are_few_enough()
  claim never panics
  claim result.follow(records)

  var position_of = Map<Context, Size>(), steps = List<Step>()
  for at, context in records.contexts {
    invariant every i in 0..at { position_of.get(records.contexts[i]) == i }

    position_of[context] = at
  }

  for at, note in records.notes {
    invariant every step: Step { steps.has(step) == (step.note < at and step.is_in(records)) }
    invariant steps.size == at + records.notes[..at].count(other => other.relation == :same_as)

    if note.order() is some(order) {
      steps.push(Step(at, position_of[order.upper], position_of[order.lower]))
    } else {
      steps.push(Step(at, position_of[note.subject], position_of[note.object]))
      steps.push(Step(at, position_of[note.object], position_of[note.subject]))
    }
  }

  context_count = records.contexts.size
  Trails { context_count, steps_from: steps_by_start(steps, context_count), steps, position_of }
}

fn steps_by_start(steps: [Step], context_count: Size) -> List<List<Step>> {
  proved require every step in steps { step.from < context_count }
  claim result.size == context_count
  claim every step in steps { result[step.from].has(step) }
  claim every at, leaving in result {
    every step in leaving { step.from == at and steps.has(step) }
  }

  var steps_from = List<List<Step>>.filled(context_count, [])
  for step in steps { steps_from[step.from].push(step) }
  steps_from
}

// Where a trail may go. It takes no note that's left out, and stays in the area that it starts in.
pub data Bounds { is_left_out: List<Bool>, area_of: List<Int> }

pub spec fn Bounds.cover(self, step: Step) -> Bool {
  step.note < @is_left_out.size and step.from < @area_of.size and step.to < @area_of.size
}

pub spec fn Bounds.fit(self, trails: Trails) -> Bool {
  every step in trails.steps { @cover(step) }
}

pub spec fn Bounds.allow(self, step: Step) -> Bool {
  @cover(step) and not @is_left_out[step.note] and @area_of[step.from] == @area_of[step.to]
}

// Whether these have the same areas as `wider`, and leave out all that it does.
pub spec fn Bounds.are_within(self, wider: Bounds) -> Bool {
  @area_of == wider.area_of
    and @is_left_out.size == wider.is_left_out.size
    and every note, was_left_out in wider.is_left_out {
      if was_left_out { @is_left_out[note] }
    }
}

pub fn Bounds.is_open(self, step: Step) -> Bool {
  proved require @cover(step)
  claim result == @allow(step)

  not @is_left_out[step.note] and @area_of[step.from] == @area_of[step.to]
}

// Returns the notes on the cheapest trail between two contexts. Nothing is proved of its answer, so
// it's only for choosing which loops to try.
pub fn Trails.cheapest(
  self,
  edit search: graph.Search,
  bounds: Bounds,
  from: Size,
  to: Size,
  cost_of: fn(Step) -> u32,
) -> List<u32>? {
  proved require bounds.fit(self)
    and from < @context_count
    and search.paths.node_count == @context_count
  proved require bounds.is_left_out.size <= max_count
  claim never panics
  claim search.paths.node_count == @context_count

  // allow(slow-guard): the list that it checks has one item.
  search.start([graph.Step { to: from, cost: 0 }])
  for _ in 0..@context_count {
    (at, _) = try search.next()
    if at == to { return search.paths.path(to)?.edges }
    for step in @steps_from[at] {
      if not bounds.is_open(step) { continue }
      _ = search.relax(graph.Step { to: step.to, cost: cost_of(step), edge: step.note })
    }
  }

  none
}

// Gives each context the number of its area, which is the contexts that have trails to each other
// without the notes that are left out. No step leads to a lower number, so no loop leaves its area.
pub fn Trails.number_areas(self, is_left_out: [Bool]) -> List<Int> {
  proved require every step in @steps { step.note < is_left_out.size }
  claim never panics
  claim result.size == @context_count
  claim every step in @steps {
    is_left_out[step.note] or result[step.from] <= result[step.to]
  }

  claim every ranking: Ranking {
    if every step in @steps {
      is_left_out[step.note] or ranking.at(step.from) <= ranking.at(step.to)
    } {
      ranking.ties_alike(result)
    }
  }

  var edges = List<Edge>()
  edges.reserve(@steps.size)
  for at, step in @steps {
    invariant every other in @steps[..at] {
      is_left_out[other.note] or edges.has((other.from, other.to))
    }

    invariant every edge in edges {
      any other in @steps {
        not is_left_out[other.note] and edge.0 == other.from and edge.1 == other.to
      }
    }

    if not is_left_out[step.note] { edges.push((step.from, step.to)) }
  }

  number_components(edges, @context_count)
}
