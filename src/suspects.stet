// Finds the notes of a loop that could each be its only mistake.
//
// The notes that are in no loop have a sequence. Without one of its notes a loop is a path, and
// that note is a suspect if the sequence agrees with the path. To try each note in turn would take
// a search for each, and a loop can be thousands deep, so they're all judged together.
import ./chains { Chains, Key }
import ./levels { lay_out }
import ./links { simplified_links }
import ./loops { Loop }
import ./records { Context, Note, Records }
import ./selection { leave_out }

// Returns each note of a loop without which, and without the other loops, there would be no loop.
pub fn find_suspects(records: Records, loops: [Loop]) -> Set<Size> {
  var suspects = Set<Size>()
  if loops.is_empty() { return suspects }

  rest = leave_out(records.notes, Set.of(loops.flat_map(found => found.notes))).notes
  layout = lay_out(Records { ..records, notes: rest }) else panic("no loop was left")
  chains = Chains.of(simplified_links(rest, layout), layout.members.size)
  for found in loops {
    turned = ending_with_an_order(found, records.notes)
    deposits = turned.contexts.map(context => layout.deposit_of[context])
    for at in clearing_steps(deposits, count_orders(turned, records.notes), chains) {
      suspects.add(turned.notes[at])
    }
  }

  suspects
}

// Returns the same loop, begun at a step that leaves its last context strictly over its first.
fn ending_with_an_order(found: Loop, notes: [Note]) -> Loop {
  last = found.notes.find_where(at => notes[at].relation != :same_as)
    else panic("every loop has an order")

  Loop {
    notes: found.notes[last + 1..] + found.notes[..last + 1],
    contexts: found.contexts[last + 1..] + found.contexts[..last + 1],
  }
}

// Gives each context of a loop its depth, which is how many of the steps before it are orders.
fn count_orders(found: Loop, notes: [Note]) -> List<Size> {
  var depths = List<Size>(), depth = 0
  for at in found.notes {
    depths.push(depth)
    if notes[at].relation != :same_as { depth += 1 }
  }

  depths
}

// Returns the steps of a loop that could each be cut to leave no loop. Step n leads on from
// context n, and cutting it moves the contexts up to n beneath all the others.
//
// So no chain may lead from a context that's moved to one that isn't, and a chain that disagrees
// with the depths has to lead from one that isn't moved to one that is.
fn clearing_steps(deposits: [Size], depths: [Size], chains: Chains) -> List<Size> {
  count = deposits.size
  in_order = List<Key>.filled_by(count, at => (at, 0))

  // A chain disagrees if it leads to a lesser depth, or to another deposit at the same depth.
  // That's when it leads to a higher place.
  places = List<Key>.filled_by(count, at => (depths[at], -deposits[at]))
  lowest_first = List<Key>.filled_by(count, at => (-depths[at], deposits[at]))

  span = chains.span(deposits)
  first_over = chains.least_leading_to(:down, deposits, in_order, span)
  lowest_over = chains.least_leading_to(:down, deposits, lowest_first, span)
  highest_under = chains.least_leading_to(:up, deposits, places, span)

  var first_to_stay = count
  for at in reverse 0..count {
    if places[highest_under[at]] < places[at] { first_to_stay = at }
  }

  var steps = List<Size>(), first_over_the_rest = count
  for at in reverse 0..count {
    if at < first_to_stay and at < first_over_the_rest { steps.push(at) }
    if places[at] < places[lowest_over[at]] { break }  // This one has to move.
    first_over_the_rest = min(first_over_the_rest, first_over[at])
  }

  steps
}
