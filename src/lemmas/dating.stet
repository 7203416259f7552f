// Why passing limits across single links carries them along whole chains.
part of dating

// Whether each piece of evidence limits the deposit that it's in.
spec fn End.hold_at_home(
  self,
  limits: [Limit?],
  evidence: [Evidence],
  deposit_of: Map<Context, Size>,
) -> Bool {
  every item in evidence {
    deposit_of.get(item.context) is some(home)
      and home < limits.size
      and @is_as_tight(limits[home], item.limit.year)
  }
}

spec fn End.is_passed(self, from: Limit?, to: Limit?) -> Bool {
  if from is some(limit) { @is_as_tight(to, limit.year) } else { true }
}

spec fn End.is_passed_between(self, upper: Limit?, lower: Limit?) -> Bool {
  if self == :earliest { @is_passed(lower, upper) } else { @is_passed(upper, lower) }
}

spec fn End.are_passed_on(self, limits: [Limit?], links: [Link]) -> Bool {
  every link in links {
    link.lower < limits.size and @is_passed_between(limits[link.upper], limits[link.lower])
  }
}

proof fn passed_along_chains(end: End, limits: [Limit?], links: [Link]) {
  require end.are_passed_on(limits, links)
  claim every upper in 0..limits.size {
    every lower in 0..limits.size {
      if reaches(links, upper, lower) { end.is_passed_between(limits[upper], limits[lower]) }
    }
  }

  prove every upper in 0..limits.size {
    every lower in 0..limits.size {
      if reaches(links, upper, lower) { end.is_passed_between(limits[upper], limits[lower]) }
    }
  } by {
    passed_along_chain(end, limits, links, upper, lower)
  }
}

proof fn passed_along_chain(end: End, limits: [Limit?], links: [Link], upper: Int, lower: Int) {
  require end.are_passed_on(limits, links)
  require 0 <= upper <= lower < limits.size and reaches(links, upper, lower)
  claim end.is_passed_between(limits[upper], limits[lower])
  decreases lower

  if links.first_where(link => link.lower == lower and reaches(links, upper, link.upper))
      is some(link) {
    passed_along_chain(end, limits, links, upper, link.upper)
  }
}
