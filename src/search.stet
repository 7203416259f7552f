// Finds the shortest trails from one context, breadth first. The graph library has a search too,
// but its claims don't say that it finds every trail, and a loop or a conflict mustn't be missed.
import ./trails { Bounds, Step, Trails, is_trail }

// What the last search reached. Reusing one lets each search cost only as much as it visits.
pub type Search {
  pub readonly start: Size,
  // The step that first led to each of the other contexts, nearest first.
  arrivals: List<Step>,
  // Where each context is in `arrivals`. For those that weren't reached, it has stale values.
  place_of: List<Size>,
}

pub fn Search.new(trails: Trails) -> Search {
  claim result.fits(trails)

  Search { start: 0, arrivals: [], place_of: List<Size>.filled(trails.context_count, 0) }
}

pub spec fn Search.fits(self, trails: Trails) -> Bool { @place_of.size == trails.context_count }

pub spec fn Search.reached(self, at: Int) -> Bool {
  at == @start
    or (@place_of.get(at) is some(place) and @arrivals.get(place) is some(step) and step.to == at)
}

pub fn Search.has_reached(self, at: Size) -> Bool {
  proved require at < @place_of.size
  claim result == @reached(at)

  at == @start or (@arrivals.get(@place_of[at]) is some(step) and step.to == at)
}

pub fn Search.contexts_reached(self) -> List<Size> {
  var contexts: List<Size> = [@start]
  for step in @arrivals { contexts.push(step.to) }
  contexts
}

// Whether each context was reached once, by an allowed step from one that was reached before it.
pub spec fn Search.is_sound(self, trails: Trails, bounds: Bounds) -> Bool {
  @fits(trails) and @start < trails.context_count and every place, step in @arrivals {
    trails.steps.has(step)
      and bounds.allow(step)
      and @place_of.get(step.to) == place
      and @reached(step.from)
      and (step.from == @start or @place_of[step.from] < place)
  }
}

// Whether no allowed step leads out of what was reached.
pub spec fn Search.is_complete(self, trails: Trails, bounds: Bounds) -> Bool {
  every step in trails.steps {
    if bounds.allow(step) and @reached(step.from) { @reached(step.to) }
  }
}

// Searches afresh from `start`. It stops early at the `goal`, or once it's `max_steps` away.
pub fn Search.explore(
  edit self,
  trails: Trails,
  bounds: Bounds,
  start: Size,
  goal: Size? = none,
  max_steps: Int = Int.max_value(),
) {
  proved require @fits(trails) and bounds.fit(trails) and start < trails.context_count
  proved require if goal is some(at) { at < trails.context_count }
  claim never panics
  claim terminates
  claim @start == start and @is_sound(trails, bounds)
  claim if max_steps == Int.max_value() {
    (goal is some(at) and @reached(at)) or @is_complete(trails, bounds)
  }

  @start = start
  @arrivals.clear()
  var frontier: List<Size> = [start], distance = 0
  while distance < max_steps and not frontier.is_empty() {
    // What's been reached is a tree, and the only steps that lead out of it are from the frontier.
    invariant @start == start and @is_sound(trails, bounds)
    invariant every step in trails.steps {
      if bounds.allow(step) and @reached(step.from) { @reached(step.to) or frontier.has(step.from) }
    }

    invariant distance + frontier.size <= @arrivals.size + 1

    if goal is some(at) and @has_reached(at) { return }
    frontier = @advance(trails, bounds, frontier)
    distance += 1
  }
}

// Takes each allowed step from the frontier. It returns the contexts that are new, in the order
// that they were listed, which breaks the ties between trails of the same length.
fn Search.advance(edit self, trails: Trails, bounds: Bounds, frontier: [Size]) -> List<Size> {
  proved require @is_sound(trails, bounds) and bounds.fit(trails)
  proved require every at in frontier { at < trails.context_count and @reached(at) }
  claim never panics
  claim @is_sound(trails, bounds) and @has_grown(old self, result)
  claim every step in trails.steps {
    if bounds.allow(step) and frontier.has(step.from) { @reached(step.to) }
  }

  var found = List<Size>()
  for at in frontier {
    for taken, step in trails.steps_from[at] {
      invariant @is_sound(trails, bounds) and @has_grown(old self, found)

      invariant every other in trails.steps_from[at][..taken] {
        if bounds.allow(other) { @reached(other.to) }
      }

      if bounds.is_open(step) and not @has_reached(step.to) {
        @arrive_by(step)
        found.push(step.to)
      }
    }
  }

  found.sort()
  found
}

// Whether it has reached just what it had before, and the contexts that were `found`.
spec fn Search.has_grown(self, before: Search, found: [Size]) -> Bool {
  @start == before.start
    and @arrivals.size == before.arrivals.size + found.size
    and every at: Size { @reached(at) == (before.reached(at) or found.has(at)) }
}

fn Search.arrive_by(edit self, step: Step) {
  @place_of[step.to] = @arrivals.size
  @arrivals.push(step)
}

// Returns the shortest trail from the start to a context that was reached. If that passes any of
// the `known` contexts, it returns only what follows the last of them.
pub fn Search.trail_to(
  self,
  trails: Trails,
  bounds: Bounds,
  goal: Size,
  known: Set<Size> = Set(),
) -> List<Step> {
  proved require @is_sound(trails, bounds) and @reached(goal)
  claim never panics
  claim terminates
  claim every step in result { trails.steps.has(step) and bounds.allow(step) }
  claim any from: Size {
    (from == @start or known.has(from)) and is_trail(result, from, goal)
  }

  claim result.all_distinct(step => step.from) and every step in result { step.from != goal }

  var backward = List<Step>(), at = goal
  while at != @start and not known.has(at) {
    invariant @reached(at) and is_trail(backward.reversed(), at, goal)
    invariant every step in backward { trails.steps.has(step) and bounds.allow(step) }
    invariant backward.all_distinct(step => step.from) and @turn_of(at) <= @turn_of(goal)
    invariant every step in backward { @turn_of(at) <= @turn_of(step.from) < @turn_of(goal) }
    decreases @turn_of(at)

    step = @arrivals[@place_of[at]]
    backward.push(step)
    at = step.from
  }

  backward.reversed()
}

// How many contexts were reached before this one.
spec fn Search.turn_of(self, at: Int) -> Int {
  if at == @start { 0 } else { (@place_of.get(at) else 0) + 1 }
}

// Returns the steps on the shortest trails to several contexts, each once and from the top.
pub fn Search.trails_to_all(self, trails: Trails, bounds: Bounds, goals: [Size]) -> List<Step> {
  proved require @is_sound(trails, bounds) and every goal in goals { @reached(goal) }
  claim never panics
  claim every step in result { trails.steps.has(step) }
  claim branch_from(result, @start) and every goal in goals { lead_to(result, @start, goal) }

  var steps = List<Step>(), joined = Set<Size>()
  for goal in goals {
    invariant branch_from(steps, @start) and every at in joined { lead_to(steps, @start, at) }

    branch = @trail_to(trails, bounds, goal, joined)
    for step in branch { joined.add(step.to) }
    steps.extend(branch)
  }

  steps
}

// Whether each step begins at the start, or where an earlier one ended.
pub spec fn branch_from(steps: [Step], start: Int) -> Bool {
  every at, step in steps { lead_to(steps[..at], start, step.from) }
}

pub spec fn lead_to(steps: [Step], start: Int, goal: Int) -> Bool {
  goal == start or any step in steps { step.to == goal }
}
