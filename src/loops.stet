// Finds the notes that make a sequence circular.
part lemmas/loops

import graph
import ./ranking { Ranking, agrees }
import ./records { Context, Note, Records, are_distinct, max_count }
import ./search { Search }
import ./trails { Bounds, Step, Trails, is_trail, leads, notes_are_steps }

// Notes that together put a context over itself, so at least one of them is wrong.
pub data Loop {
  // Each puts its item of `contexts` over the next, or equates them. The last leads to the first.
  notes: List<Size>,
  contexts: List<Context>,
}

// Whether these notes do lead round in a loop, and don't merely say that contexts are the same.
pub fn Loop.is_in(self, notes: [Note]) -> Bool {
  @notes.size == @contexts.size
    and (every at, note in @notes {
      next = if at + 1 < @contexts.size { at + 1 } else { 0 }
      note < notes.size and leads(notes[note], @contexts[at], @contexts[next])
    })
    and @notes.any(note => notes[note].relation != :same_as)
}

// Whether no note is in two of these loops.
pub spec fn share_no_note(loops: [Loop]) -> Bool {
  every j in 0..loops.size {
    every i in 0..j {
      every note in loops[i].notes { not loops[j].notes.has(note) }
    }
  }
}

// Whether every loop that's in the notes has a note in one of these.
pub spec fn leave_no_loop(loops: [Loop], records: Records) -> Bool {
  every other: Loop {
    if other.is_in(records.notes) { other.shares_a_note_with(loops) }
  }
}

pub spec fn Loop.shares_a_note_with(self, loops: [Loop]) -> Bool {
  any note in @notes {
    any found in loops { found.notes.has(note) }
  }
}

pub spec fn have_note(loops: [Loop], note: Int) -> Bool {
  any found in loops { found.notes.has(note) }
}

// Whether some order of the contexts agrees with every note that's in none of these.
pub spec fn leave_a_ranking(loops: [Loop], records: Records) -> Bool {
  any ranking: Ranking {
    every at, note in records.notes { have_note(loops, at) or ranking.agrees_with(records, note) }
  }
}

// Returns loops that have no note in common, and without whose notes there would be no loop.
// Listing every loop would be no help, since one wrong note can close millions.
pub fn find_loops(records: Records) -> List<Loop> {
  proved require records.are_usable() and records.are_few_enough()
  claim never panics
  claim terminates
  claim every found in result { found.is_in(records.notes) and are_distinct(found.contexts) }
  claim share_no_note(result) and leave_no_loop(result, records)
  claim leave_a_ranking(result, records)

  trails = Trails.of(records)
  orders = about_order(trails.steps, records.notes)
  var finder = Finder.new(trails, records.notes.size), loops = List<Loop>()

  // Two notes that flatly contradict each other are the easiest to check, so they're paired first.
  var partners = Partners.of(trails, finder.bounds)
  for step in orders {
    invariant finder.fits(trails) and are_used_up(loops, finder.bounds.is_left_out, records.notes)
    invariant partners.are_in(trails)

    if partners.flat_contradiction(trails, finder.bounds, step) is some(steps) {
      use_up(steps, trails, records, edit finder.bounds, edit loops)
    }
  }

  for at, step in orders {
    invariant finder.fits(trails) and are_used_up(loops, finder.bounds.is_left_out, records.notes)
    invariant every done in orders[..at] { is_settled(done, trails, finder.bounds.is_left_out) }

    while finder.next_loop(trails, records.notes, step) is some(steps) {
      invariant finder.fits(trails) and are_used_up(loops, finder.bounds.is_left_out, records.notes)
      invariant every done in orders[..at] { is_settled(done, trails, finder.bounds.is_left_out) }
      decreases finder.bounds.is_left_out.count(is_used => not is_used)

      spec before = finder.bounds
      use_up(steps, trails, records, edit finder.bounds, edit loops)
      proof stay_settled(orders[..at], trails, before, finder.bounds)
    }
  }

  proof no_loop_is_left(loops, orders, trails, finder.bounds.is_left_out, records)
  loops
}

// Leaves out the steps that only say two contexts are the same.
fn about_order(steps: [Step], notes: [Note]) -> List<Step> {
  proved require every step in steps { step.note < notes.size }
  claim never panics
  claim every step: Step {
    result.has(step) == (steps.has(step) and notes[step.note].relation != :same_as)
  }

  var orders = List<Step>()
  for step in steps {
    if notes[step.note].relation != :same_as { orders.push(step) }
  }

  orders
}

// Whether any of the steps says more than that two contexts are the same.
fn have_an_order(steps: [Step], notes: [Note]) -> Bool {
  steps.any(step => notes.get(step.note) is some(note) and note.relation != :same_as)
}

// Whether these are true loops that share no note, and their notes are the ones that are used.
spec fn are_used_up(loops: [Loop], is_used: [Bool], notes: [Note]) -> Bool {
  (every found in loops { found.is_in(notes) and are_distinct(found.contexts) })
    and share_no_note(loops)
    and is_used.size == notes.size
    and every note: Size {
      (is_used.get(note) == true) == any found in loops { found.notes.has(note) }
    }
}

// Whether the steps are all allowed, and come back to where they began without crossing themselves.
spec fn go_round(steps: [Step], trails: Trails, bounds: Bounds) -> Bool {
  steps.size > 0
    and is_trail(steps, steps[0].from, steps[0].from)
    and steps.all_distinct(step => step.from)
    and every step in steps { trails.steps.has(step) and bounds.allow(step) }
}

// Reports a loop, and leaves its notes out of later searches.
fn use_up(
  steps: [Step],
  trails: Trails,
  records: Records,
  edit bounds: Bounds,
  edit loops: List<Loop>,
) {
  proved require records.are_usable() and trails.follow(records)
  proved require are_used_up(loops, bounds.is_left_out, records.notes)
  proved require go_round(steps, trails, bounds) and have_an_order(steps, records.notes)
  claim never panics
  claim are_used_up(loops, bounds.is_left_out, records.notes) and bounds.are_within(old bounds)
  claim bounds.is_left_out.count(is_used => not is_used)
    < (old bounds).is_left_out.count(is_used => not is_used)

  for at, step in steps {
    invariant every note, is_used in bounds.is_left_out {
      is_used == ((old bounds).is_left_out[note] or any other in steps[..at] { other.note == note })
    }

    invariant bounds.is_left_out.count(is_used => not is_used) + min(at, 1)
      <= (old bounds).is_left_out.count(is_used => not is_used)

    bounds.is_left_out[step.note] = true
  }

  found = Loop {
    notes: steps.map(step => step.note),
    contexts: steps.map(step => records.contexts[step.from]),
  }

  prove found.is_in(records.notes)
  loops.push(found)
}

// The steps that could still be paired, by their two ends, and with the earliest note last. To
// search for a partner instead would go through all of a wide layer's notes for each one that leads
// to it.
type Partners { steps_between: Map<(u32, u32), List<Step>> }

spec fn Partners.are_in(self, trails: Trails) -> Bool {
  every ends, steps in @steps_between {
    every step in steps {
      trails.steps.has(step) and step.from == ends.0 and step.to == ends.1
    }
  }
}

fn Partners.of(trails: Trails, bounds: Bounds) -> Partners {
  proved require bounds.fit(trails)
  claim result.are_in(trails)

  var partners = Partners { steps_between: Map() }
  for step in reverse trails.steps {
    if bounds.is_open(step) {
      partners.steps_between.get_or_insert((step.from, step.to), []).push(step)
    }
  }

  partners
}

// Returns the loop that a step makes by itself, or with the first unused note that leads straight
// back.
fn Partners.flat_contradiction(
  edit self,
  trails: Trails,
  bounds: Bounds,
  step: Step,
) -> List<Step>? {
  proved require @are_in(trails) and bounds.fit(trails) and trails.steps.has(step)
  claim never panics
  claim terminates
  claim @are_in(trails)
  claim if result is some(steps) { go_round(steps, trails, bounds) and steps[0] == step }

  if not bounds.is_open(step) { return none }
  if step.from == step.to { return [step] }

  edit ways_back = @steps_between.get((step.to, step.from)) else return none
  while ways_back.pop() is some(back) {
    if bounds.is_open(back) { return [step, back] }
  }

  none
}

type Finder {
  // It leaves out the notes that are used. Areas come apart as notes are used, so the ones here may
  // be too large, which leads to searches that find nothing.
  bounds: Bounds,
  // How many more steps such searches may try before the areas are worked out again. That takes a
  // pass over the whole site, so it waits until they've wasted as much.
  spare_steps: Size,
  search: Search,
  weighted_search: graph.Search,
}

fn Finder.new(trails: Trails, note_count: Size) -> Finder {
  proved require note_count <= max_count and every step in trails.steps { step.note < note_count }
  claim result.fits(trails) and result.bounds.is_left_out.size == note_count
  claim not result.bounds.is_left_out.has(true)

  is_left_out = List.filled(note_count, false)
  Finder {
    bounds: Bounds { area_of: trails.number_areas(is_left_out), is_left_out },
    spare_steps: trails.steps.size,
    search: Search.new(trails),
    weighted_search: graph.Search.new(trails.context_count),
  }
}

spec fn Finder.fits(self, trails: Trails) -> Bool {
  areas_hold_loops(@bounds, trails)
    and @bounds.is_left_out.size <= max_count
    and @search.fits(trails)
    and @weighted_search.paths.node_count == trails.context_count
}

// If `step` is in a loop, returns that one, or a shorter one that has one of its notes.
fn Finder.next_loop(edit self, trails: Trails, notes: [Note], step: Step) -> List<Step>? {
  proved require @fits(trails) and @bounds.is_left_out.size == notes.size
  proved require trails.steps.has(step) and notes[step.note].relation != :same_as
  claim never panics
  claim @fits(trails) and @bounds.is_left_out == old @bounds.is_left_out
  claim if result is some(steps) {
    go_round(steps, trails, @bounds) and have_an_order(steps, notes)
  }

  claim if result is none { is_settled(step, trails, @bounds.is_left_out) }

  proof settled_by_bounds(step, trails, @bounds)
  if not @bounds.is_open(step) { return none }
  first = @shortest_through(trails, step, Int.max_value()) else {
    @count_wasted_search(trails)
    return none
  }

  @shortened(trails, notes, first)
}

fn Finder.count_wasted_search(edit self, trails: Trails) {
  proved require @fits(trails) and @search.is_sound(trails, @bounds)
  claim never panics
  claim @fits(trails) and @bounds.is_left_out == old @bounds.is_left_out

  for at in @search.contexts_reached() {
    tried = trails.steps_from[at].size
    if tried > @spare_steps {
      @bounds.area_of = trails.number_areas(@bounds.is_left_out)
      @spare_steps = trails.steps.size
      return
    }

    @spare_steps -= tried
  }
}

// Returns the shortest loop that begins with `first`, if there's one with at most `max_more`
// others.
fn Finder.shortest_through(edit self, trails: Trails, first: Step, max_more: Int) -> List<Step>? {
  proved require @fits(trails) and trails.steps.has(first)
  claim never panics
  claim @fits(trails) and @bounds == old @bounds and @search.is_sound(trails, @bounds)
  claim if result is some(steps) {
    steps.size > 0
      and steps[0] == first
      and is_trail(steps, first.from, first.from)
      and steps.all_distinct(step => step.from)
      and every step in steps {
        step == first or (trails.steps.has(step) and @bounds.allow(step))
      }
  }

  claim if result is none and max_more == Int.max_value() {
    is_settled(first, trails, @bounds.is_left_out)
  } by {
    settled_by_search(first, @search, trails, @bounds)
  }

  @search.explore(trails, @bounds, first.to, first.from, max_more)
  if not @search.has_reached(first.from) { return none }
  var steps = @search.trail_to(trails, @bounds, first.from)
  steps.insert(0, first)
  steps
}

// The loop that's found first may reach the wrong note by a long way round, and someone will have
// to check each note in it. So this looks for a shorter loop through each unavoidable step.
fn Finder.shortened(edit self, trails: Trails, notes: [Note], steps: [Step]) -> List<Step> {
  proved require @fits(trails) and @bounds.is_left_out.size == notes.size
  proved require go_round(steps, trails, @bounds) and have_an_order(steps, notes)
  claim never panics
  claim @fits(trails) and @bounds == old @bounds
  claim go_round(result, trails, old @bounds) and have_an_order(result, notes)

  unavoidable = @unavoidable_steps(trails, steps)

  // A note that has been tried can't be in a shorter loop, so it's left out. By going backward,
  // each search soon meets one of those, and doesn't go round the whole loop again.
  var best = copy steps
  @bounds.is_left_out[steps[0].note] = true
  for step in reverse unavoidable {
    invariant @fits(trails) and differ_only_in(steps, @bounds, old @bounds)

    // Whichever steps are tried, the best so far is a real loop of notes that aren't used.
    invariant go_round(best, trails, old @bounds) and have_an_order(best, notes)

    // It's left out before its own search, or a "same as" would lead straight back.
    @bounds.is_left_out[step.note] = true
    shorter = @shortest_through(trails, step, best.size - 2) else continue
    if have_an_order(shorter, notes) {
      best = shorter
    } else {
      // A ring of "same as" notes is no loop, so this note may yet be in a shorter one.
      @bounds.is_left_out[step.note] = false
    }
  }

  for at, step in steps {
    invariant @fits(trails) and differ_only_in(steps[at..], @bounds, old @bounds)

    @bounds.is_left_out[step.note] = false
  }

  best
}

spec fn differ_only_in(steps: [Step], bounds: Bounds, before: Bounds) -> Bool {
  bounds.are_within(before) and every note, is_left_out in bounds.is_left_out {
    is_left_out == before.is_left_out[note] or any step in steps { step.note == note }
  }
}

// Returns the steps of a loop, after its first, that a second way round couldn't avoid. If one
// wrong note has caused all the area's loops, then every way round takes it.
fn Finder.unavoidable_steps(edit self, trails: Trails, steps: [Step]) -> List<Step> {
  proved require @fits(trails) and go_round(steps, trails, @bounds)
  claim never panics
  claim @fits(trails) and @bounds == old @bounds
  claim every step in result { steps.has(step) }

  taken = Map.of(steps, step => (step.note, step))
  other_way = trails.cheapest(edit @weighted_search, @bounds, steps[0].to, steps[0].from, step => {
    if taken.has(step.note) { u32.max_value() } else { 1 }
  })

  // The loop itself is a way round, so one is found. But this only saves work, so if none were,
  // it would still be right to try them all.
  notes = other_way else return copy steps[1..]
  notes.filter_map(note => taken.get(note))
}
