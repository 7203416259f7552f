// Why the chains between a loop's contexts decide which of its notes are suspects.
part of suspects

// Whether these notes are in no loop, and include all such notes that stay in one area.
spec fn are_outside(
  rest: [Note],
  loops: [Loop],
  area_of: Map<Context, Int>,
  records: Records,
) -> Bool {
  (every at, note in records.notes {
    have_note(loops, at) or not is_within_an_area(note, area_of) or rest.has(note)
  })
    and every note in rest {
      any at, other in records.notes { other == note and not have_note(loops, at) }
    }
}

proof fn rest_can_be_ranked(
  rest: [Note],
  loops: [Loop],
  area_of: Map<Context, Int>,
  records: Records,
) {
  require are_outside(rest, loops, area_of, records) and leave_a_ranking(loops, records)
  claim can_be_ranked(records.with_notes(rest))
}

// Whether the deposits and links show all that these notes say, and nothing else.
spec fn is_sequence(
  deposit_of: Map<Context, Size>,
  links: [Link],
  rest: [Note],
  records: Records,
) -> Bool {
  is_grouping(deposit_of, records.contexts, rest)
    and (every link in links { link.is_recorded(rest, deposit_of) })
    and every note in rest {
      records.contexts.has(note.subject)
        and records.contexts.has(note.object)
        and if note.order() is some(order) {
          deposit_of[order.upper] < deposit_of[order.lower]
            and reaches(links, deposit_of[order.upper], deposit_of[order.lower])
        }
    }
}

spec fn are_depths(depths: [Size], found: Loop, notes: [Note]) -> Bool {
  depths.size == found.notes.size and every at in 1..depths.size {
    notes.get(found.notes[at - 1]) is some(note)
      and depths[at] == depths[at - 1] + Int(note.relation != :same_as)
  }
}

// Whether the loop that was `found` is placed so that it can be cut at just its suspects.
spec fn is_cut_at_suspects(
  placed: PlacedLoop,
  links: [Link],
  found: Loop,
  loops: [Loop],
  records: Records,
) -> Bool {
  every note: Size {
    placed.can_cut_at(note, links)
      == (found.notes.has(note) and is_suspect(note, found, loops, records))
  }
}

// Whether a ranking agrees with the `rest`, and with each step of a loop but the one that's cut.
spec fn fits_cut(ranking: Ranking, cut: Int, turned: Loop, rest: [Note], records: Records) -> Bool {
  (every note in rest { ranking.agrees_with(records, note) }) and every at, note in turned.notes {
    at == cut or (note < records.notes.size and ranking.agrees_with(records, records.notes[note]))
  }
}

// Whether a loop ends with an order, and its contexts are in these deposits and at these depths.
spec fn is_measured(
  turned: Loop,
  deposits: [Size],
  depths: [Size],
  deposit_of: Map<Context, Size>,
  records: Records,
) -> Bool {
  turned.is_in(records.notes)
    and records.notes[turned.notes[turned.notes.size - 1]].relation != :same_as
    and are_depths(depths, turned, records.notes)
    and deposits.size == turned.contexts.size
    and every at, context in turned.contexts {
      records.contexts.has(context) and deposit_of.get(context) == deposits[at]
    }
}

proof fn contexts_are_listed(found: Loop, records: Records) {
  require records.are_usable() and found.is_in(records.notes)
  claim every at, context in found.contexts { records.contexts.has(context) } by {
    prove records.notes.has(records.notes[found.notes[at]])
  }
}

proof fn cut_is_exact(
  cut: Size,
  turned: Loop,
  deposits: [Size],
  depths: [Size],
  deposit_of: Map<Context, Size>,
  links: [Link],
  rest: [Note],
  records: Records,
) {
  require is_sequence(deposit_of, links, rest, records)
  require is_measured(turned, deposits, depths, deposit_of, records) and cut < deposits.size
  claim can_cut(cut, deposits, depths, links)
    == any ranking: Ranking { fits_cut(ranking, cut, turned, rest, records) }

  if can_cut(cut, deposits, depths, links) {
    cut_has_ranking(cut, turned, deposits, depths, deposit_of, links, rest, records)
  } else {
    prove every ranking: Ranking { not fits_cut(ranking, cut, turned, rest, records) } by {
      if fits_cut(ranking, cut, turned, rest, records) {
        ranking_allows_cut(ranking, cut, turned, deposits, depths, deposit_of, links, rest, records)
      }
    }
  }
}

// Ranks rise along each chain, and along the path that's left of the loop.
proof fn ranking_allows_cut(
  ranking: Ranking,
  cut: Size,
  turned: Loop,
  deposits: [Size],
  depths: [Size],
  deposit_of: Map<Context, Size>,
  links: [Link],
  rest: [Note],
  records: Records,
) {
  require is_sequence(deposit_of, links, rest, records)
  require is_measured(turned, deposits, depths, deposit_of, records) and cut < deposits.size
  require fits_cut(ranking, cut, turned, rest, records)
  claim can_cut(cut, deposits, depths, links)

  last = deposits.size - 1
  ranks = turned.contexts.map(context => ranking.of_context(records, context))
  prove every a in 0..=last {
    every b in 0..=last {
      if reaches(links, deposits[a], deposits[b]) {
        compare_alike(deposits[a], deposits[b], ranks[a], ranks[b])
      }
    }
  } by {
    ranks_follow_chain(
      ranking,
      turned.contexts[a],
      turned.contexts[b],
      deposit_of,
      links,
      rest,
      records,
    )
  }

  prove every b in 0..=last {
    every a in 0..=b {
      if b <= cut or cut < a { compare_alike(depths[a], depths[b], ranks[a], ranks[b]) }
    }
  } by {
    ranks_follow_path(ranking, a, b, cut, turned, depths, rest, records)
  }

  prove leads(records.notes[turned.notes[last]], turned.contexts[last], turned.contexts[0])
}

// Whether the first of each pair is less than the second, or the first of each equals it.
spec fn compare_alike(a: Int, b: Int, rank_a: Int, rank_b: Int) -> Bool {
  (a < b and rank_a < rank_b) or (a == b and rank_a == rank_b)
}

proof fn ranks_follow_chain(
  ranking: Ranking,
  upper: Context,
  lower: Context,
  deposit_of: Map<Context, Size>,
  links: [Link],
  rest: [Note],
  records: Records,
) {
  require is_sequence(deposit_of, links, rest, records)
  require every note in rest { ranking.agrees_with(records, note) }
  require records.contexts.has(upper) and records.contexts.has(lower)
  require reaches(links, deposit_of[upper], deposit_of[lower])
  claim compare_alike(
    deposit_of[upper],
    deposit_of[lower],
    ranking.of_context(records, upper),
    ranking.of_context(records, lower),
  )
  decreases deposit_of[lower]

  if links.first_where(
    link => link.lower == deposit_of[lower] and reaches(links, deposit_of[upper], link.upper)
  ) is some(link) and rest[link.note].order() is some(order) {
    ranks_follow_chain(ranking, upper, order.upper, deposit_of, links, rest, records)
    same_contexts_agree(rest, order.lower, lower, context => ranking.of_context(records, context))
  } else {
    same_contexts_agree(rest, upper, lower, context => ranking.of_context(records, context))
  }
}

proof fn ranks_follow_path(
  ranking: Ranking,
  a: Size,
  b: Size,
  cut: Size,
  turned: Loop,
  depths: [Size],
  rest: [Note],
  records: Records,
) {
  require turned.is_in(records.notes) and are_depths(depths, turned, records.notes)
  require fits_cut(ranking, cut, turned, rest, records)
  require a <= b < depths.size and (b <= cut or cut < a)
  claim compare_alike(
    depths[a],
    depths[b],
    ranking.of_context(records, turned.contexts[a]),
    ranking.of_context(records, turned.contexts[b]),
  )
  decreases b

  if a < b {
    ranks_follow_path(ranking, a, b - 1, cut, turned, depths, rest, records)
  }
}

// More than the number of any deposit.
const far = (1 << 56) + 1

// The deposits' numbers are a ranking for the rest. Each of the loop's deposits is pushed down to
// the rank that its place in the path calls for, and takes with it all that's beneath it.
proof fn cut_has_ranking(
  cut: Size,
  turned: Loop,
  deposits: [Size],
  depths: [Size],
  deposit_of: Map<Context, Size>,
  links: [Link],
  rest: [Note],
  records: Records,
) {
  require is_sequence(deposit_of, links, rest, records)
  require is_measured(turned, deposits, depths, deposit_of, records) and cut < deposits.size
  require can_cut(cut, deposits, depths, links)
  claim any ranking: Ranking { fits_cut(ranking, cut, turned, rest, records) }

  count = deposits.size
  pushes = range_list(0, count).map(at => wanted_rank(at, cut, depths) - (deposits.get(at) else 0))
  ranking = Ranking {
    ranks: records.contexts.map(
      context => pushed(deposit_of.get(context) else 0, deposits, pushes, links)
    ),
  }

  prove every at, note in rest { ranking.agrees_with(records, note) } by {
    if note.order() is some(order) {
      pushed_in_order(deposit_of[order.upper], deposit_of[order.lower], deposits, pushes, links)
    } else {
      noted_as_same(rest, at)
    }
  }

  prove every b, context in turned.contexts {
    ranking.of_context(records, context) == wanted_rank(b, cut, depths)
  } by {
    prove reaches(links, deposits[b], deposits[b])
    prove every a in 0..count {
      if reaches(links, deposits[a], deposits[b]) { pushes[a] <= pushes[b] }
    }
  }

  prove every at, note in turned.notes {
    at == cut or ranking.agrees_with(records, records.notes[note])
  } by {
    next = if at + 1 < count { at + 1 } else { 0 }
    prove leads(records.notes[note], turned.contexts[at], turned.contexts[next])
    prove ranking.of_context(records, turned.contexts[at]) == wanted_rank(at, cut, depths)
    prove ranking.of_context(records, turned.contexts[next]) == wanted_rank(next, cut, depths)
  }
}

spec fn wanted_rank(at: Int, cut: Int, depths: [Size]) -> Int {
  far * (1 + (depths.get(at) else 0) + if at <= cut { far } else { 0 })
}

spec fn pushed(deposit: Int, deposits: [Size], pushes: [Int], links: [Link]) -> Int {
  deposit + greatest_push(deposit, deposits, pushes, links, deposits.size)
}

// The greatest push that any of the first `count` deposits gives this one.
spec fn greatest_push(
  deposit: Int,
  deposits: [Size],
  pushes: [Int],
  links: [Link],
  count: Int,
) -> Int {
  decreases max(count, 0)
  claim result >= 0 and every at in 0..count {
    if reaches(links, deposits.get(at) else 0, deposit) { (pushes.get(at) else 0) <= result }
  }

  claim result == 0 or any at in 0..count {
    reaches(links, deposits.get(at) else 0, deposit) and (pushes.get(at) else 0) == result
  }

  if count <= 0 { return 0 }
  earlier = greatest_push(deposit, deposits, pushes, links, count - 1)
  if reaches(links, deposits.get(count - 1) else 0, deposit) {
    max(earlier, pushes.get(count - 1) else 0)
  } else {
    earlier
  }
}

proof fn pushed_in_order(upper: Int, lower: Int, deposits: [Size], pushes: [Int], links: [Link]) {
  require upper < lower and reaches(links, upper, lower)
  claim pushed(upper, deposits, pushes, links) < pushed(lower, deposits, pushes, links)

  prove every at in 0..deposits.size {
    if reaches(links, deposits.get(at) else 0, upper) {
      reaches(links, deposits.get(at) else 0, lower)
    }
  } by {
    reaches_on(links, deposits.get(at) else 0, upper, lower)
  }
}

// A loop has no note twice, so to cut a step is to do without its note.
proof fn cut_names_suspect(
  cut: Size,
  turned: Loop,
  found: Loop,
  loops: [Loop],
  rest: [Note],
  area_of: Map<Context, Int>,
  records: Records,
) {
  require turned.is_in(records.notes) and are_distinct(turned.contexts) and cut < turned.notes.size
  require every note: Size { turned.notes.has(note) == found.notes.has(note) }
  require loops.has(found) and are_outside(rest, loops, area_of, records)
  require records.are_usable() and are_in_order(area_of, records)
  claim is_suspect(turned.notes[cut], found, loops, records)
    == any ranking: Ranking { fits_cut(ranking, cut, turned, rest, records) }

  // The notes that lead from one area to another agree with the order of the areas.
  prove every inner: Ranking {
    if fits_cut(inner, cut, turned, rest, records) {
      is_suspect(turned.notes[cut], found, loops, records)
    }
  } by {
    areas_outrank(inner, area_of, records)
    prove every at, other in records.notes {
      at == turned.notes[cut]
        or (have_note(loops, at) and not found.notes.has(at))
        or rank_by_area(inner, area_of, records).agrees_with(records, other)
    }
  }
}

// A note is in only one loop, so no other can be cut there.
proof fn cuttable_notes_are_suspects(
  cuttable: [Size],
  placed_loops: [PlacedLoop],
  links: [Link],
  loops: [Loop],
  records: Records,
) {
  require share_no_note(loops) and are_cuttable(cuttable, placed_loops, links)
  require placed_loops.size == loops.size and every at, placed in placed_loops {
    is_cut_at_suspects(placed, links, loops[at], loops, records)
  }

  claim every at, found in loops {
    every note in found.notes {
      cuttable.has(note) == is_suspect(note, found, loops, records)
    }
  } by {
    prove every other, placed in placed_loops { other == at or not placed.can_cut_at(note, links) }
  }
}
