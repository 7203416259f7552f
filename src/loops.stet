// Finds the notes that make a sequence circular.
import graph { Components, Search }
import ./records { Context, Note, Records }
import ./trails { Step, Trails, leads }

// Notes that together put a context over itself, so at least one of them is wrong.
pub data Loop {
  // Each puts its item of `contexts` over the next, or equates them. The last leads to the first.
  notes: List<Size>,
  contexts: List<Context>,
}

// Whether these notes do lead round in a loop, and don't merely say that contexts are the same.
pub fn Loop.is_in(self, notes: [Note]) -> Bool {
  @notes.size == @contexts.size
    and (every at, note in @notes {
      next = if at + 1 < @contexts.size { at + 1 } else { 0 }
      note < notes.size and leads(notes[note], @contexts[at], @contexts[next])
    })
    and @notes.any(note => notes[note].relation != :same_as)
}

// Returns loops that have no note in common, and without whose notes there would be no loop.
// Listing every loop would be no help, since one wrong note can close millions.
pub fn find_loops(records: Records) -> List<Loop> {
  proved require records.are_usable()
  claim every found in result { found.is_in(records.notes) }

  trails = Trails.of(records)
  orders = trails.steps.filter(step => records.notes[step.note].relation != :same_as)
  is_used = List.filled(records.notes.size, false)
  var finder = Finder { tangles: trails.tangles(is_used), is_used, search: trails.new_search() }
  var loops = List<Loop>()

  // Two notes that flatly contradict each other are the easiest to check, so they're paired first.
  for step in orders {
    if finder.may_be_in_loop(step) and finder.shortest_through(trails, step, 2) is some(steps) {
      loops.push(finder.use_up(steps, records.contexts))
    }
  }

  for step in orders {
    while finder.may_be_in_loop(step) {
      if finder.shortest_through(trails, step, Int.max_value()) is some(first) {
        steps = finder.shortened(trails, records.notes, first)
        loops.push(finder.use_up(steps, records.contexts))
      } else {
        finder.tangles = trails.tangles(finder.is_used)
      }
    }
  }

  if not loops.all(found => found.is_in(records.notes)) { panic("a loop doesn't match its notes") }
  loops
}

// A loop stays inside one of the `tangles`. They come apart as notes are used, but are only worked
// out again when they've led to a search that found nothing.
type Finder { is_used: List<Bool>, tangles: Components, search: Search }

fn Finder.may_be_in_loop(self, step: Step) -> Bool { is_open(step, @is_used, @tangles) }

fn is_open(step: Step, is_used: [Bool], tangles: Components) -> Bool {
  not is_used[step.note] and tangles.labels[step.from] == tangles.labels[step.to]
}

fn Finder.use_up(edit self, steps: [Step], contexts: [Context]) -> Loop {
  for step in steps { @is_used[step.note] = true }
  Loop { notes: steps.map(step => step.note), contexts: steps.map(step => contexts[step.from]) }
}

// Returns the shortest loop that begins with `first`, if there's one of at most `max_steps`.
fn Finder.shortest_through(edit self, trails: Trails, first: Step, max_steps: Int) -> List<Step>? {
  var steps = try trails.cheapest(edit @search, first.to, first.from, max_steps - 1, step => {
    if is_open(step, @is_used, @tangles) { 1 } else { none }
  })

  steps.insert(0, first)
  steps
}

// The loop that's found first may reach the wrong note by a long way round, and someone will have
// to check each note in it. So this looks for a shorter loop through each note that's suspect.
fn Finder.shortened(edit self, trails: Trails, notes: [Note], steps: [Step]) -> List<Step> {
  suspects = @suspects(trails, steps).filter(step => notes[step.note].relation != :same_as)

  // A note that has been tried can't be in a shorter loop, so it's set aside. By going backward,
  // each search soon meets one of those, and doesn't go round the whole loop again.
  var best = copy steps
  @is_used[steps[0].note] = true
  for step in reverse suspects {
    if @shortest_through(trails, step, best.size - 1) is some(shorter) { best = shorter }
    @is_used[step.note] = true
  }

  for step in steps { @is_used[step.note] = false }
  best
}

// Returns the steps of a loop, after its first, that a second way round couldn't avoid. If one
// wrong note has caused the whole tangle, then every way round takes it.
fn Finder.suspects(edit self, trails: Trails, steps: [Step]) -> List<Step> {
  taken = Set.of(steps.map(step => step.note))
  other_way = trails.cheapest(edit @search, steps[0].to, steps[0].from, Int.max_value(), step => {
    if not is_open(step, @is_used, @tangles) { return none }
    if taken.has(step.note) { u32.max_value() } else { 1 }
  }) else panic("the loop itself is a way round")

  other_way.filter(step => taken.has(step.note))
}
