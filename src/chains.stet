// Follows chains of links between a few deposits. A site may have thousands of loops to ask about,
// so each question only costs as much as the part of the site that's between its deposits.
import ./links { Link }

pub type Way = down | up

// Compared by its first number, and then by its second.
pub type Key = (Int, Int)

// The links of a sequence, by the deposit at each end.
pub type Chains { lowers_of: List<List<Size>>, uppers_of: List<List<Size>> }

pub fn Chains.of(links: [Link], deposit_count: Size) -> Chains {
  var lowers_of = List<List<Size>>.filled(deposit_count, [])
  var uppers_of = List<List<Size>>.filled(deposit_count, [])
  for link in links {
    lowers_of[link.upper].push(link.lower)
    uppers_of[link.lower].push(link.upper)
  }

  Chains { lowers_of, uppers_of }
}

// Returns these deposits, all that are on a chain from one of them to another, and maybe some more.
pub fn Chains.span(self, deposits: [Size]) -> Set<Size> {
  last = deposits.max() else 0
  var span = Map<Size, Size>()
  for at, deposit in deposits {
    @spread(:down, deposit, at, edit span, other => other <= last)
  }

  Set.of(span.keys())
}

// For each of `deposits`, looks at those that lead to it going this way, including itself, and
// gives the position of the one whose key is least.
pub fn Chains.least_leading_to(
  self,
  way: Way,
  deposits: [Size],
  keys: [Key],
  span: Set<Size>,
) -> List<Size> {
  var source_of = Map<Size, Size>()
  for at in List<Size>.filled_by(deposits.size, at => at).sorted_by(at => keys[at]) {
    @spread(way, deposits[at], at, edit source_of, other => span.has(other))
  }

  deposits.map(deposit => source_of[deposit])
}

// Gives `source` to `start` and to all that it leads to, apart from those that have one already.
fn Chains.spread(
  self,
  way: Way,
  start: Size,
  source: Size,
  edit source_of: Map<Size, Size>,
  may_enter: fn(Size) -> Bool,
) {
  next_of = if way == :down { @lowers_of } else { @uppers_of }
  var waiting: List<Size> = [start]
  while waiting.pop() is some(deposit) {
    if source_of.has(deposit) { continue }
    source_of[deposit] = source
    for next in next_of[deposit] {
      if may_enter(next) { waiting.push(next) }
    }
  }
}
