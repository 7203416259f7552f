// Why no loop is left once each note about order has been tried. A step that's in no loop has a
// ranking that rises across it and falls across no other. The sum of those rises across them all.
part of loops

spec fn is_left_out(step: Step, is_used: [Bool]) -> Bool { is_used.get(step.note) == true }

spec fn never_falls(ranking: Ranking, trails: Trails, is_used: [Bool]) -> Bool {
  every step in trails.steps {
    is_left_out(step, is_used) or ranking.at(step.from) <= ranking.at(step.to)
  }
}

spec fn rises(ranking: Ranking, step: Step, is_used: [Bool]) -> Bool {
  is_left_out(step, is_used) or ranking.at(step.from) < ranking.at(step.to)
}

// Whether a step is used, or is in no loop of the notes that aren't.
spec fn is_settled(step: Step, trails: Trails, is_used: [Bool]) -> Bool {
  any ranking: Ranking {
    never_falls(ranking, trails, is_used) and rises(ranking, step, is_used)
  }
}

// Whether no loop can leave an area, since no step leads back to an earlier one.
spec fn areas_hold_loops(bounds: Bounds, trails: Trails) -> Bool {
  every step in trails.steps {
    bounds.cover(step)
      and (bounds.is_left_out[step.note] or bounds.area_of[step.from] <= bounds.area_of[step.to])
  }
}

proof fn settled_by_bounds(step: Step, trails: Trails, bounds: Bounds) {
  require areas_hold_loops(bounds, trails) and trails.steps.has(step)
  claim bounds.allow(step) or is_settled(step, trails, bounds.is_left_out)

  ranking = Ranking { ranks: bounds.area_of }
  prove never_falls(ranking, trails, bounds.is_left_out)
  prove bounds.allow(step) or rises(ranking, step, bounds.is_left_out)
}

// Within an area, what a search reached can be ranked after what it didn't.
proof fn settled_by_search(step: Step, search: Search, trails: Trails, bounds: Bounds) {
  require areas_hold_loops(bounds, trails) and trails.steps.has(step)
  require search.is_complete(trails, bounds)
    and search.reached(step.to)
    and not search.reached(step.from)
  claim is_settled(step, trails, bounds.is_left_out)

  ranking = Ranking {
    ranks: range_list(0, bounds.area_of.size)
      .map(at => 2 * (bounds.area_of.get(at) else 0) + Int(search.reached(at))),
  }

  prove never_falls(ranking, trails, bounds.is_left_out)
    and rises(ranking, step, bounds.is_left_out)
}

// Using more notes makes no new loop.
proof fn stay_settled(steps: [Step], trails: Trails, before: Bounds, after: Bounds) {
  require after.are_within(before)
    and every step in steps { is_settled(step, trails, before.is_left_out) }
  claim every step in steps { is_settled(step, trails, after.is_left_out) }
}

spec fn ranks_all(ranking: Ranking, steps: [Step], trails: Trails, is_used: [Bool]) -> Bool {
  never_falls(ranking, trails, is_used) and every step in steps { rises(ranking, step, is_used) }
}

spec fn are_settled_together(steps: [Step], trails: Trails, is_used: [Bool]) -> Bool {
  any ranking: Ranking { ranks_all(ranking, steps, trails, is_used) }
}

proof fn settled_together(steps: [Step], trails: Trails, is_used: [Bool]) {
  require every step in steps { trails.steps.has(step) and is_settled(step, trails, is_used) }
  claim are_settled_together(steps, trails, is_used)
  decreases steps.size

  if steps.last() is some(last) {
    earlier = steps[..steps.size - 1]
    settled_together(earlier, trails, is_used)
    prove every a: Ranking {
      every b: Ranking {
        if ranks_all(a, earlier, trails, is_used)
            and never_falls(b, trails, is_used)
            and rises(b, last, is_used) {
          are_settled_together(steps, trails, is_used)
        }
      }
    } by {
      sum = Ranking { ranks: range_list(0, trails.context_count).map(at => a.at(at) + b.at(at)) }
      prove ranks_all(sum, steps, trails, is_used)
    }
  } else {
    prove ranks_all(Ranking { ranks: [] }, steps, trails, is_used)
  }
}

proof fn no_loop_is_left(
  loops: [Loop],
  orders: [Step],
  trails: Trails,
  is_used: [Bool],
  records: Records,
) {
  require records.are_usable()
    and trails.follow(records)
    and are_used_up(loops, is_used, records.notes)
  require every step in trails.steps {
    records.notes[step.note].relation == :same_as or orders.has(step)
  }

  require every step in orders { trails.steps.has(step) and is_settled(step, trails, is_used) }
  claim leave_no_loop(loops, records) and leave_a_ranking(loops, records)

  settled_together(orders, trails, is_used)
  prove every ranking: Ranking {
    if ranks_all(ranking, orders, trails, is_used) {
      leave_no_loop(loops, records) and leave_a_ranking(loops, records)
    }
  } by {
    prove every at, note in records.notes { is_used[at] or ranking.agrees_with(records, note) } by {
      notes_are_steps(trails, records)
    }

    loops_defy_rankings(records)
  }
}

// Ranks can't rise all the way round a loop, so one of its notes disagrees with them.
pub proof fn loop_has_no_ranking(found: Loop, notes: [Note], rank_of: fn(Context) -> Int) {
  require found.is_in(notes)
  claim any at in found.notes {
    not agrees(notes[at], rank_of(notes[at].subject), rank_of(notes[at].object))
  }

  if found.notes.all(
    at => agrees(notes[at], rank_of(notes[at].subject), rank_of(notes[at].object))
  ) {
    contexts = found.contexts
    prove every j in 1..contexts.size { rank_of(contexts[j - 1]) <= rank_of(contexts[j]) } by {
      prove leads(notes[found.notes[j - 1]], contexts[j - 1], contexts[j])
    }

    prove every j in 0..contexts.size {
      every i in 0..=j { rank_of(contexts[i]) <= rank_of(contexts[j]) }
    }

    prove leads(notes[found.notes[contexts.size - 1]], contexts[contexts.size - 1], contexts[0])
    prove every context in contexts { rank_of(context) == rank_of(contexts[0]) }
  }
}

// The same, for every loop and every ranking at once.
pub proof fn loops_defy_rankings(records: Records) {
  claim every ranking: Ranking {
    every found: Loop {
      if found.is_in(records.notes) {
        any at in found.notes { not ranking.agrees_with(records, records.notes[at]) }
      }
    }
  } by {
    loop_has_no_ranking(found, records.notes, context => ranking.of_context(records, context))
  }
}
