// Finds the notes that make a sequence circular.
import graph { Components, Search }
import ./records { Context, Note, Records }
import ./trails { Step, Trails, leads }

// Notes that together put a context over itself, so at least one of them is wrong.
pub data Loop {
  // Each puts its item of `contexts` over the next, or equates them. The last leads to the first.
  notes: List<Size>,
  contexts: List<Context>,
}

// Whether these notes do lead round in a loop, and don't merely say that contexts are the same.
pub fn Loop.is_in(self, notes: [Note]) -> Bool {
  @notes.size == @contexts.size
    and (every at, note in @notes {
      next = if at + 1 < @contexts.size { at + 1 } else { 0 }
      note < notes.size and leads(notes[note], @contexts[at], @contexts[next])
    })
    and @notes.any(note => notes[note].relation != :same_as)
}

// Returns loops that have no note in common, and without whose notes there would be no loop.
// Listing every loop would be no help, since one wrong note can close millions.
pub fn find_loops(records: Records) -> List<Loop> {
  claim every found in result { found.is_in(records.notes) }

  trails = Trails.of(records)
  is_used = List.filled(records.notes.size, false)
  var finder = Finder { tangles: trails.tangles(is_used), is_used, search: trails.new_search() }
  var loops = List<Loop>()
  for step in trails.steps {
    if records.notes[step.note].relation == :same_as { continue }
    while finder.may_be_in_loop(step) {
      if finder.shortest_through(trails, step, Int.max_value()) is some(first) {
        steps = finder.shortened(trails, records.notes, first)
        for used in steps { finder.is_used[used.note] = true }
        loops.push(Loop {
          notes: steps.map(used => used.note),
          contexts: steps.map(used => records.contexts[used.from]),
        })
      } else {
        finder.tangles = trails.tangles(finder.is_used)
      }
    }
  }

  if not loops.all(found => found.is_in(records.notes)) { panic("a loop doesn't match its notes") }
  loops
}

// A loop stays inside one of the `tangles`. They come apart as notes are used, but are only worked
// out again when they've led to a search that found nothing.
type Finder { is_used: List<Bool>, tangles: Components, search: Search }

fn Finder.may_be_in_loop(self, step: Step) -> Bool { is_open(step, @is_used, @tangles) }

fn is_open(step: Step, is_used: [Bool], tangles: Components) -> Bool {
  not is_used[step.note] and tangles.labels[step.from] == tangles.labels[step.to]
}

// Returns the shortest loop that begins with `first`, if there's one of at most `max_steps`.
fn Finder.shortest_through(edit self, trails: Trails, first: Step, max_steps: Int) -> List<Step>? {
  var steps = try trails.shortest(
    edit @search,
    first.to,
    first.from,
    max_steps - 1,
    step => is_open(step, @is_used, @tangles),
  )
  steps.insert(0, first)
  steps
}

// The loop that's found first may reach the wrong note by a long way round, and someone will have
// to check each note in it. So this returns the shortest loop through any of its notes about order.
fn Finder.shortened(edit self, trails: Trails, notes: [Note], steps: [Step]) -> List<Step> {
  // A note that has been tried can't be in a shorter loop, so it's set aside. By going backward,
  // each search meets one of those at once, and doesn't go round the whole loop again.
  var best = copy steps
  @is_used[steps[0].note] = true
  for step in reverse steps[1..] {
    if notes[step.note].relation == :same_as { continue }
    if @shortest_through(trails, step, best.size - 1) is some(shorter) { best = shorter }
    @is_used[step.note] = true
  }

  for step in steps { @is_used[step.note] = false }
  best
}
