// Why each area can be put in order by itself.
part of areas

// Ranks the contexts by their areas, and within each as `inner` does.
pub spec fn rank_by_area(inner: Ranking, area_of: Map<Context, Int>, records: Records) -> Ranking {
  width = 2 * bound(inner.ranks)
  Ranking {
    ranks: records.contexts.map(
      context => (area_of.get(context) else 0) * width + inner.of_context(records, context)
    ),
  }
}

spec fn bound(ranks: [Int]) -> Int {
  claim result > 0 and every rank in ranks { -result < rank < result }

  last = ranks.last() else return 1
  max(bound(ranks[..ranks.size - 1]), max(last, -last) + 1)
}

pub proof fn areas_outrank(inner: Ranking, area_of: Map<Context, Int>, records: Records) {
  require records.are_usable() and every context in records.contexts { area_of.has(context) }
  claim every note in records.notes {
    rank_by_area(inner, area_of, records).agrees_with(records, note)
      == if is_within_an_area(note, area_of) {
        inner.agrees_with(records, note)
      } else {
        agrees(note, area_of[note.subject], area_of[note.object])
      }
  }
}
