// The question that both ways of judging a loop answer: which of its steps can be cut?
import ./links { Link, reaches }

// Whether a chain leads from one of a loop's contexts to another, and disagrees with their depths.
spec fn disagrees(a: Int, b: Int, deposits: [Size], depths: [Size], links: [Link]) -> Bool {
  depths.size == deposits.size
    and 0 <= a < deposits.size
    and 0 <= b < deposits.size
    and reaches(links, deposits[a], deposits[b])
    and (depths[b] < depths[a] or (depths[b] == depths[a] and deposits[a] < deposits[b]))
}

// Whether a step of a loop could be cut to leave no loop. Step n leads on from context n, and
// cutting it moves the contexts up to n beneath all the others.
//
// So no chain may lead from a context that's moved to one that isn't, and a chain that disagrees
// with the depths has to lead from one that isn't moved to one that is.
pub spec fn can_cut(at: Int, deposits: [Size], depths: [Size], links: [Link]) -> Bool {
  every a in 0..deposits.size {
    every b in 0..deposits.size {
      not (a <= at < b and reaches(links, deposits[a], deposits[b]))
        and (b <= at < a or not disagrees(a, b, deposits, depths, links))
    }
  }
}
