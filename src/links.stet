// Reduces the recorded orders to the fewest links that still imply them all.
part lemmas/links

import ./levels { Layout, levels_follow }
import ./records { Context, Note }

// A line of the diagram, from one deposit down to another.
pub data Link {
  upper: Size,
  lower: Size,
  // The first note that records this order.
  note: Size,
} where upper < lower

// Whether `upper` is `lower`, or a chain of links leads down from it to `lower`.
pub spec fn reaches(links: [Link], upper: Int, lower: Int) -> Bool {
  decreases max(lower, 0)
  claim if result { upper <= lower }

  upper == lower or any link in links { link.lower == lower and reaches(links, upper, link.upper) }
}

pub spec fn is_over(links: [Link], upper: Int, lower: Int) -> Bool {
  upper != lower and reaches(links, upper, lower)
}

// Whether a chain of two or more links already leads from `upper` to `lower`.
pub spec fn is_implied(links: [Link], upper: Int, lower: Int) -> Bool {
  any link in links {
    link.lower == lower and link.upper != upper and reaches(links, upper, link.upper)
  }
}

// Whether the links into each deposit come before those out of it, so one pass can follow a chain.
pub spec fn are_top_down(links: [Link]) -> Bool {
  every j in 0..links.size {
    every i in 0..j { links[i].upper <= links[j].upper }
  }
}

// Whether the note that a link names does put its upper deposit over its lower one.
pub spec fn Link.is_recorded(self, notes: [Note], deposit_of: Map<Context, Size>) -> Bool {
  @note < notes.size
    and notes[@note].order() is some(order)
    and deposit_of.get(order.upper) == @upper
    and deposit_of.get(order.lower) == @lower
}

pub spec fn Link.has_no_earlier_note(self, notes: [Note], deposit_of: Map<Context, Size>) -> Bool {
  every at, note in notes {
    if at < @note and note.order() is some(order) {
      deposit_of.get(order.upper) != @upper or deposit_of.get(order.lower) != @lower
    }
  }
}

// Whether they're in order of their upper deposits, and then their lower ones, with none repeated.
pub spec fn are_sorted(links: [Link]) -> Bool {
  are_top_down(links) and every j in 0..links.size {
    every i in 0..j {
      links[i].upper != links[j].upper or links[i].lower < links[j].lower
    }
  }
}

// Whether no two links join the same deposits.
pub spec fn have_no_repeats(links: [Link]) -> Bool {
  every j in 0..links.size {
    every i in 0..j {
      links[i].upper != links[j].upper or links[i].lower != links[j].lower
    }
  }
}

// Returns the links to draw, in order of their upper deposits and then their lower ones.
pub fn simplified_links(notes: [Note], layout: Layout) -> List<Link> {
  proved require layout.is_consistent() and levels_follow(notes, layout.deposit_of, layout.levels)
  claim every note in notes {
    if note.order() is some(order) {
      reaches(result, layout.deposit_of[order.upper], layout.deposit_of[order.lower])
    }
  }

  claim every link in result { link.is_recorded(notes, layout.deposit_of) }
  claim every link in result { link.has_no_earlier_note(notes, layout.deposit_of) }
  claim every link in result { not is_implied(result, link.upper, link.lower) }
  claim are_sorted(result)

  recorded = recorded_links(notes, layout.deposit_of)
  kept = without_implied(recorded, layout.members.size)
  prove every link in recorded { reaches(kept, link.upper, link.lower) } by {
    still_reaches(recorded, kept, link.upper, link.lower)
  }

  prove every link in kept { not is_implied(kept, link.upper, link.lower) } by {
    prove every other in kept {
      if reaches(kept, link.upper, other.upper) { reaches(recorded, link.upper, other.upper) }
    }
  }

  kept
}

// Returns one link for each pair of deposits that some note orders.
fn recorded_links(notes: [Note], deposit_of: Map<Context, Size>) -> List<Link> {
  claim every note in notes {
    if note.order() is some(order) {
      any link in result {
        deposit_of.get(order.upper) == link.upper and deposit_of.get(order.lower) == link.lower
      }
    }
  }

  claim every link in result { link.is_recorded(notes, deposit_of) }
  claim every link in result { link.has_no_earlier_note(notes, deposit_of) }
  claim are_sorted(result)

  var links = List<Link>(), seen = Set<(Size, Size)>()
  for at, note in notes {
    invariant every earlier in notes[..at] {
      if earlier.order() is some(order) {
        deposit_of.get(order.upper) is some(upper)
          and deposit_of.get(order.lower) is some(lower)
          and seen.has((upper, lower))
      }
    }

    invariant every link in links {
      link.is_recorded(notes, deposit_of) and seen.has((link.upper, link.lower))
    }

    invariant every pair in seen {
      any link in links { link.upper == pair.0 and link.lower == pair.1 }
    }

    invariant have_no_repeats(links)

    order = note.order() else continue
    link = Link { upper: deposit_of[order.upper], lower: deposit_of[order.lower], note: at }
    if seen.add((link.upper, link.lower)) { links.push(link) }
  }

  links.sort_by(link => (link.upper, link.lower))
  links
}

fn without_implied(links: [Link], deposit_count: Size) -> List<Link> {
  proved require are_sorted(links)
  proved require every link in links { link.lower < deposit_count }
  claim never panics
  claim every link in result {
    links.has(link) and not is_implied(links, link.upper, link.lower)
  }

  claim every link in links {
    result.has(link) or is_implied(links, link.upper, link.lower)
  }

  claim are_sorted(result)

  var kept = List<Link>(), tracer = Tracer {}
  for at, link in links {
    invariant every other in kept {
      links[..at].has(other) and not is_implied(links, other.upper, other.lower)
    }

    // The tracer keeps up with the links, so it only leaves a batch at a deposit's first one.
    invariant tracer.is_traced(links, deposit_count)
      and (at == 0 or tracer.covers(links[at - 1].upper))

    tracer.move_to(links, at, deposit_count)
    if not tracer.is_far_above(link.upper, link.lower) { kept.push(link) }
  }

  kept
}

// An upper deposit and a lower one, which no link need join.
pub type Pair = (Size, Size)

// Finds whether each deposit is over each of those that are `asked_of` it. However many there are,
// that takes about as long as it did to drop the implied links. The set may have other pairs too.
pub fn joined_pairs(links: [Link], asked_of: [List<Size>]) -> Set<Pair> {
  proved require are_top_down(links) and every link in links { link.lower < asked_of.size }
  proved require every asked in asked_of {
    every lower in asked { lower < asked_of.size }
  }

  claim never panics
  claim every upper, asked in asked_of {
    every lower in asked { result.has((upper, lower)) == is_over(links, upper, lower) }
  }

  var joined = Set<Pair>(), tracer = Tracer {}
  for at, link in links {
    invariant every pair in joined { is_over(links, pair.0, pair.1) }
    invariant every other in links[..at] {
      every lower in asked_of[other.upper] {
        if lower == other.lower or is_implied(links, other.upper, lower) {
          joined.has((other.upper, lower))
        }
      }
    }

    if asked_of[link.upper].is_empty() { continue }
    joined.add((link.upper, link.lower))

    // The longer chains from a deposit are all found at its first link.
    if at > 0 and links[at - 1].upper == link.upper { continue }
    tracer.move_to(links, at, asked_of.size)

    asked = asked_of[link.upper]
    spec before = joined
    for done, lower in asked {
      invariant every pair in before { joined.has(pair) }
      invariant every pair in joined { is_over(links, pair.0, pair.1) }
      invariant every other in asked[..done] {
        if is_implied(links, link.upper, other) { joined.has((link.upper, other)) }
      }

      if tracer.is_far_above(link.upper, lower) { joined.add((link.upper, lower)) }
    }
  }

  prove every upper, asked in asked_of {
    every lower in asked {
      if is_over(links, upper, lower) { joined.has((upper, lower)) }
    }
  } by {
    chain_begins_with_a_link(links, upper, lower)
  }

  joined
}

// Deposits are traced in batches, one to each bit of a word. A bit for every pair of deposits would
// be no faster, and would take memory by the square of the site's size.
const batch_size = 64

type Batch = u64

fn has_bit(batch: Batch, index: Int) -> Bool {
  require 0 <= index < batch_size

  ((batch >> index) & 1) == 1
}

// Works down the links, with one batch traced at a time. That's the deposits from `first` up to
// `end`, so a new tracer has none.
type Tracer { first: Size = 0, end: Int = 0, far_above: List<Batch> = [] }

fn Tracer.covers(self, deposit: Int) -> Bool { @first <= deposit < @end }

// Whether it has the right answer for each deposit that it covers.
spec fn Tracer.is_traced(self, links: [Link], deposit_count: Int) -> Bool {
  every upper in @first..@end {
    @far_above.size == deposit_count
      and upper - @first < batch_size
      and every lower, batch in @far_above {
        has_bit(batch, upper - @first) == is_implied(links, upper, lower)
      }
  }
}

// Covers a link's upper deposit. A new batch can only begin at a deposit's first link.
fn Tracer.move_to(edit self, links: [Link], at: Size, deposit_count: Size) {
  proved require are_top_down(links) and every link in links { link.lower < deposit_count }
  proved require at < links.size and @is_traced(links, deposit_count)
  proved require @covers(links[at].upper) or at == 0 or links[at - 1].upper != links[at].upper
  claim never panics
  claim @is_traced(links, deposit_count) and @covers(links[at].upper)

  first = links[at].upper
  if @covers(first) { return }
  self = Tracer { first, end: first + batch_size, far_above: trace_batch(links, at, deposit_count) }
}

// Whether `upper` lies two or more links above `lower`.
fn Tracer.is_far_above(self, upper: Size, lower: Size) -> Bool {
  proved require @first <= upper < @first + batch_size and lower < @far_above.size

  has_bit(@far_above[lower], upper - @first)
}

// Says, for each deposit, which of a batch lie two or more links above it. The batch begins with
// the upper deposit of the link at `start`.
fn trace_batch(links: [Link], start: Size, deposit_count: Size) -> List<Batch> {
  require start < links.size
  proved require are_top_down(links)
  proved require every link in links[..start] { link.upper < links[start].upper }
  proved require every link in links { link.lower < deposit_count }
  claim never panics
  claim result.size == deposit_count
  claim every deposit, batch in result {
    every index in 0..batch_size {
      has_bit(batch, index) == is_implied(links, links[start].upper + index, deposit)
    }
  }

  first = links[start].upper
  var above = List<Batch>.filled(deposit_count, 0), far_above = List<Batch>.filled(deposit_count, 0)
  for at in start..links.size {
    invariant every deposit, batch in above {
      every index in 0..batch_size {
        has_bit(batch, index) == any link in links[..at] {
          link.lower == deposit and reaches(links, first + index, link.upper)
        }
      }
    }

    invariant every deposit, batch in far_above {
      every index in 0..batch_size {
        has_bit(batch, index) == any link in links[..at] {
          link.lower == deposit
            and link.upper != first + index
            and reaches(links, first + index, link.upper)
        }
      }
    }

    link = links[at]
    inherited = above[link.upper]

    // The links into the upper deposit have all been followed, so what it passes on is complete.
    prove every other in links {
      if other.lower == link.upper { links[..at].has(other) }
    }

    far_above[link.lower] = union(far_above[link.lower], inherited)
    above[link.lower] = union(above[link.lower], union(inherited, only(link.upper - first)))
  }

  far_above
}

fn union(a: Batch, b: Batch) -> Batch {
  claim every index in 0..64 {
    has_bit(result, index) == (has_bit(a, index) or has_bit(b, index))
  }

  a | b
}

// Returns a batch with just that bit, or an empty one for a deposit that's past the batch's end.
fn only(index: Size) -> Batch {
  claim every other in 0..64 { has_bit(result, other) == (other == index) }

  if index < batch_size { u64(1) << index } else { 0 }
}
