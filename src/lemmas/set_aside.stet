// Why the areas that have an order are the tangles, and why no loop outlasts their statements.
part of set_aside

// Whether these are the notes that aren't doubted.
spec fn are_the_rest(rest: [Note], loops: [DraftLoop], records: Records) -> Bool {
  (every at, note in records.notes { is_doubted(at, loops) or rest.has(note) })
    and every note in rest {
      any at, other in records.notes { other == note and not is_doubted(at, loops) }
    }
}

spec fn are_tangles(tangles: Set<Int>, notes: [Note], area_of: Map<Context, Int>) -> Bool {
  (every area in tangles {
    any note in notes {
      note.relation != :same_as
        and area_of.get(note.subject) == area
        and area_of.get(note.object) == area
    }
  })
    and every note in notes {
      if note.relation != :same_as and is_within_an_area(note, area_of) {
        is_within(tangles, note, area_of)
      }
    }
}

proof fn tangles_are_exact(
  tangles: Set<Int>,
  area_of: Map<Context, Int>,
  rest: [Note],
  loops: [DraftLoop],
  records: Records,
) {
  require records.are_usable() and rest.size <= records.notes.size
  require are_the_rest(rest, loops, records) and are_tangles(tangles, rest, area_of)
  require are_in_order(area_of, records.with_notes(rest))
  require are_connected(area_of, records.with_notes(rest))
  claim every note in records.notes {
    is_within(tangles, note, area_of) == is_in_a_tangle(note, loops, records)
  }

  by_area = Ranking { ranks: records.contexts.map(context => area_of.get(context) else 0) }
  prove every context in records.contexts {
    by_area.of_context(records, context) == area_of[context]
  }

  prove allows_the_rest(by_area, loops, records)
}

// What's left of a tangle is in no reported loop, so the ranking that clears the site will do
// there.
proof fn no_tangle_is_left(
  set_aside: [Size],
  tangles: Set<Int>,
  area_of: Map<Context, Int>,
  rest: [Note],
  loops: [DraftLoop],
  records: Records,
) {
  require records.are_usable() and rest.size <= records.notes.size
  require are_the_rest(rest, loops, records) and are_tangles(tangles, rest, area_of)
  require are_in_order(area_of, records.with_notes(rest)) and clear_the_site(loops, records)
  require every at, note in records.notes {
    if is_doubted(at, loops) or (is_reported(at, loops) and is_within(tangles, note, area_of)) {
      set_aside.has(at)
    }
  }

  claim can_be_ranked_without(set_aside, records)

  prove every clear: Ranking {
    if every at, note in records.notes {
      is_reported(at, loops) or clear.agrees_with(records, note)
    } {
      can_be_ranked_without(set_aside, records)
    }
  } by {
    inner = Ranking {
      ranks: records.contexts.map(context => {
        if tangles.has(area_of.get(context) else 0) {
          clear.of_context(records, context)
        } else {
          0
        }
      }),
    }

    prove every context in records.contexts {
      inner.of_context(records, context)
        == if tangles.has(area_of[context]) { clear.of_context(records, context) } else { 0 }
    }

    areas_outrank(inner, area_of, records)
    prove every at, note in records.notes {
      set_aside.has(at) or rank_by_area(inner, area_of, records).agrees_with(records, note)
    }
  }
}
