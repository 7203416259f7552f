// Why the pairs that are asked about are enough to judge a loop.
part of short_loops

spec fn are_deposits(asked_of: [List<Size>]) -> Bool {
  every asked in asked_of {
    every lower in asked { lower < asked_of.size }
  }
}

spec fn has_grown(asked_of: [List<Size>], before: [List<Size>]) -> Bool {
  asked_of.size == before.size and are_deposits(asked_of) and every upper, asked in before {
    every lower in asked { asked_of[upper].has(lower) }
  }
}

// Whether each of these deposits is asked about each later one.
spec fn are_asked(deposits: [Size], asked_of: [List<Size>]) -> Bool {
  every upper in deposits {
    every lower in deposits {
      upper >= lower or (upper < asked_of.size and asked_of[upper].has(lower))
    }
  }
}

// What `can_cut` asks of two contexts, where `joined` stands for the chains.
spec fn lets_cut(
  at: Int,
  a: Int,
  b: Int,
  deposits: [Size],
  depths: [Size],
  joined: Set<Pair>,
) -> Bool {
  depths.size == deposits.size
    and 0 <= a < deposits.size
    and 0 <= b < deposits.size
    and if deposits[a] == deposits[b]
        or (deposits[a] < deposits[b] and joined.has((deposits[a], deposits[b]))) {
          not (a <= at < b)
            and (b <= at < a
              or depths[a] < depths[b]
              or (depths[a] == depths[b] and deposits[a] == deposits[b]))
        }
}

proof fn pairs_are_enough(deposits: [Size], depths: [Size], joined: Set<Pair>, links: [Link]) {
  require depths.size == deposits.size and every upper in deposits {
    every lower in deposits {
      if upper < lower { joined.has((upper, lower)) == is_over(links, upper, lower) }
    }
  }

  claim every at: Size {
    can_cut(at, deposits, depths, links) == every a in 0..deposits.size {
      every b in 0..deposits.size { lets_cut(at, a, b, deposits, depths, joined) }
    }
  }
}
