// Follows chains of links between a few deposits. A site may have thousands of loops to ask about,
// so each question only costs as much as the part of the site that's between its deposits.
part lemmas/chains

import ./links { Link, reaches, reaches_on }

pub type Way = down | up

// Whether two deposits are the same, or a chain of links leads this way from one to the other.
pub spec fn Way.leads(self, links: [Link], from: Int, to: Int) -> Bool {
  if self == :down { reaches(links, from, to) } else { reaches(links, to, from) }
}

// Compared by its first number, and then by its second.
pub type Key = (Int, Int)

// The links of a sequence, by the deposit at each end.
pub type Chains {
  pub readonly deposit_count: Size,
  pub readonly links: List<Link>,
  lowers_of: List<List<Size>>,
  uppers_of: List<List<Size>>,
}
  claim @lowers_of.size == @deposit_count and @uppers_of.size == @deposit_count
  claim list_ends(@lowers_of, @uppers_of, @links)

// Whether these list the far end of each link, and nothing else.
spec fn list_ends(lowers_of: [List<Size>], uppers_of: [List<Size>], links: [Link]) -> Bool {
  (every link in links {
    link.lower < lowers_of.size
      and link.lower < uppers_of.size
      and lowers_of[link.upper].has(link.lower)
      and uppers_of[link.lower].has(link.upper)
  })
    and (every upper, lowers in lowers_of {
      every lower in lowers {
        any link in links { link.upper == upper and link.lower == lower }
      }
    })
    and every lower, uppers in uppers_of {
      every upper in uppers {
        any link in links { link.upper == upper and link.lower == lower }
      }
    }
}

pub fn Chains.of(take links: List<Link>, deposit_count: Size) -> Chains {
  proved require every link in links { link.lower < deposit_count }
  claim never panics
  claim result.links == old links and result.deposit_count == deposit_count

  var lowers_of = List<List<Size>>.filled(deposit_count, [])
  var uppers_of = List<List<Size>>.filled(deposit_count, [])
  for link in links {
    lowers_of[link.upper].push(link.lower)
    uppers_of[link.lower].push(link.upper)
  }

  Chains { deposit_count, links, lowers_of, uppers_of }
}

// Whether a set has each deposit that's at or under one of these, and is no later than another.
pub spec fn spans(span: Set<Size>, deposits: [Size], links: [Link]) -> Bool {
  every upper in deposits {
    every lower in deposits {
      every other: Size {
        if reaches(links, upper, other) and other <= lower { span.has(other) }
      }
    }
  }
}

// Returns these deposits, all that are on a chain from one of them to another, and maybe some more.
pub fn Chains.span(self, deposits: [Size]) -> Set<Size> {
  proved require every deposit in deposits { deposit < @deposit_count }
  claim never panics
  claim terminates
  claim spans(result, deposits, @links)

  last = deposits.max() else 0
  var span = Map<Size, Size>()
  for at, deposit in deposits {
    invariant every done in deposits[..at] { span.has(done) }
    invariant every link in @links {
      if span.has(link.upper) and link.lower <= last { span.has(link.lower) }
    }

    @spread(:down, deposit, at, edit span, other => other <= last)
  }

  prove every upper in deposits {
    every other: Size {
      if reaches(@links, upper, other) and other <= last { span.has(other) }
    }
  } by {
    spreads_down(span, last, @links, upper, other)
  }

  Set.of(span.keys())
}

// For each of `deposits`, looks at those that lead to it going this way, including itself, and
// gives the position of the one whose key is least.
pub fn Chains.least_leading_to(
  self,
  way: Way,
  deposits: [Size],
  keys: [Key],
  span: Set<Size>,
) -> List<Size> {
  proved require every deposit in deposits { deposit < @deposit_count }
  proved require keys.size == deposits.size and spans(span, deposits, @links)
  claim never panics
  claim terminates
  claim result.size == deposits.size and every to, least in result {
    least < deposits.size and way.leads(@links, deposits[least], deposits[to])
  }

  claim every to, least in result {
    every from, deposit in deposits {
      if way.leads(@links, deposit, deposits[to]) { keys[least] <= keys[from] }
    }
  }

  sources = List<Size>.filled_by(deposits.size, at => at).sorted_by(at => keys[at])
  var source_of = Map<Size, Size>()
  for done, at in sources {
    invariant every deposit, source in source_of {
      sources[..done].has(source) and way.leads(@links, deposits[source], deposit)
    }

    invariant every source in sources[..done] {
      is_within(deposits[source], keys[source], source_of, keys)
    }

    invariant are_passed_on(way, source_of, keys, span, @links)

    prove every source in sources[..done] { keys[source] <= keys[at] }
    @spread(way, deposits[at], at, edit source_of, other => span.has(other))
  }

  prove every from in 0..deposits.size { sources.has(from) }
  prove every from, start in deposits {
    every goal in deposits {
      if way.leads(@links, start, goal) { is_within(goal, keys[from], source_of, keys) }
    }
  } by {
    passed_along_chain(way, start, goal, keys[from], source_of, keys, span, @links)
  }

  deposits.map(deposit => source_of[deposit])
}

// Gives `source` to `start` and to all that it leads to, apart from those that have one already.
fn Chains.spread(
  self,
  way: Way,
  start: Size,
  source: Size,
  edit source_of: Map<Size, Size>,
  may_enter: pure fn(Size) -> Bool,
) {
  proved require start < @deposit_count and may_enter(start)
  spec before = old source_of
  claim never panics
  claim terminates
  claim source_of.has(start) and every deposit, given in before { source_of.get(deposit) == given }
  claim every deposit, given in source_of {
    before.has(deposit) or (given == source and way.leads(@links, start, deposit))
  }

  claim every link in @links {
    (from, to) = way.ends_of(link)
    if source_of.has(from) and not before.has(from) and may_enter(to) { source_of.has(to) }
  }

  next_of = if way == :down { @lowers_of } else { @uppers_of }
  var waiting: List<Size> = [start]
  spec var is_new = range_list(0, @deposit_count).map(_ => true)
  while waiting.pop() is some(deposit) {
    invariant source_of.has(start) or waiting.has(start)
    invariant every other in waiting { other < @deposit_count and way.leads(@links, start, other) }
    invariant every other, given in before { source_of.get(other) == given }
    invariant every other, given in source_of {
      before.has(other) or (given == source and way.leads(@links, start, other))
    }

    invariant every link in @links {
      (from, to) = way.ends_of(link)
      if source_of.has(from) and not before.has(from) and may_enter(to) {
        source_of.has(to) or waiting.has(to)
      }
    }

    invariant is_new.size == @deposit_count
    invariant every other in 0..@deposit_count { is_new[other] or source_of.has(other) }
    decreases (is_new.count(is_left => is_left), waiting.size)

    if not may_enter(deposit) or source_of.has(deposit) { continue }
    source_of[deposit] = source
    spec is_new = is_new.with_item_at(deposit, false)
    prove every next in next_of[deposit] {
      next < @deposit_count and way.leads(@links, start, next)
    } by {
      leads_on(way, self, start, deposit, next)
    }

    waiting.extend(next_of[deposit])
  }
}
