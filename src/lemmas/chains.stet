// Why what spreads across each link spreads along whole chains.
part of chains

spec fn Way.ends_of(self, link: Link) -> (Size, Size) {
  if self == :down { (link.upper, link.lower) } else { (link.lower, link.upper) }
}

// Whether a deposit has a source, whose key is at most this one.
spec fn is_within(deposit: Size, key: Key, source_of: Map<Size, Size>, keys: [Key]) -> Bool {
  source_of.get(deposit) is some(source) and source < keys.size and keys[source] <= key
}

spec fn are_passed_on(
  way: Way,
  source_of: Map<Size, Size>,
  keys: [Key],
  span: Set<Size>,
  links: [Link],
) -> Bool {
  every link in links {
    (from, to) = way.ends_of(link)
    if source_of.get(from) is some(source) and span.has(to) {
      source < keys.size and is_within(to, keys[source], source_of, keys)
    }
  }
}

proof fn leads_on(way: Way, chains: Chains, start: Size, deposit: Size, next: Size) {
  require deposit < chains.deposit_count and way.leads(chains.links, start, deposit)
  require if way == :down {
    chains.lowers_of[deposit].has(next)
  } else {
    chains.uppers_of[deposit].has(next)
  }

  claim next < chains.deposit_count and way.leads(chains.links, start, next)

  if way == :up { reaches_on(chains.links, next, deposit, start) }
}

proof fn spreads_down(span: Map<Size, Size>, last: Int, links: [Link], upper: Size, lower: Size) {
  require every link in links {
    if span.has(link.upper) and link.lower <= last { span.has(link.lower) }
  }

  require span.has(upper) and reaches(links, upper, lower) and lower <= last
  claim span.has(lower)
  decreases lower

  if links.first_where(link => link.lower == lower and reaches(links, upper, link.upper))
      is some(link) {
    spreads_down(span, last, links, upper, link.upper)
  }
}

proof fn passed_along_chain(
  way: Way,
  from: Size,
  to: Size,
  key: Key,
  source_of: Map<Size, Size>,
  keys: [Key],
  span: Set<Size>,
  links: [Link],
) {
  require are_passed_on(way, source_of, keys, span, links) and way.leads(links, from, to)
  require every other: Size {
    if reaches(links, min(from, to), other) and other <= max(from, to) { span.has(other) }
  }

  require is_within(from, key, source_of, keys)
  claim is_within(to, key, source_of, keys)
  decreases from + to

  (upper, lower) = (min(from, to), max(from, to))
  if links.first_where(link => link.lower == lower and reaches(links, upper, link.upper))
      is some(link) {
    match way {
      :down => passed_along_chain(way, from, link.upper, key, source_of, keys, span, links)
      :up => passed_along_chain(way, link.upper, to, key, source_of, keys, span, links)
    }
  }
}
