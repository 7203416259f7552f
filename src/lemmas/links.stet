// Facts about chains of links, for the proofs.
part of links

// Two chains that meet make one.
pub proof fn reaches_on(links: [Link], upper: Int, middle: Int, lower: Int) {
  require reaches(links, upper, middle) and reaches(links, middle, lower)
  claim reaches(links, upper, lower)
  decreases max(lower, 0)

  if middle != lower {
    if links.first_where(link => link.lower == lower and reaches(links, middle, link.upper))
        is some(link) {
      reaches_on(links, upper, middle, link.upper)
    }
  }
}

// Leaving out implied links neither breaks a chain nor makes one.
proof fn still_reaches(links: [Link], kept: [Link], upper: Int, lower: Int) {
  require every link in kept { links.has(link) }
  require every link in links { kept.has(link) or is_implied(links, link.upper, link.lower) }
  claim reaches(kept, upper, lower) == reaches(links, upper, lower)
  decreases max(lower - upper, 0)

  if upper < lower {
    prove every link in links {
      if link.lower == lower {
        reaches(kept, upper, link.upper) == reaches(links, upper, link.upper)
      }
    } by {
      still_reaches(links, kept, upper, link.upper)
    }

    prove every link in links {
      if link.lower == lower and reaches(links, upper, link.upper) { reaches(kept, upper, lower) }
    } by {
      if links.first_where(
        other => other.lower == lower
          and other.upper != link.upper
          and reaches(links, link.upper, other.upper)
      ) is some(other) {
        reaches_on(links, upper, link.upper, other.upper)
        prove reaches(links, other.upper, lower)
        still_reaches(links, kept, other.upper, lower)
      }
    }
  }
}

proof fn chain_begins_with_a_link(links: [Link], upper: Int, lower: Int) {
  require is_over(links, upper, lower)
  claim any link in links { link.upper == upper }
  decreases max(lower, 0)

  if links.first_where(link => link.lower == lower and is_over(links, upper, link.upper))
      is some(link) {
    chain_begins_with_a_link(links, upper, link.upper)
  }
}
