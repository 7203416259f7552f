// What both methods of judging a loop are given, and the question that they both answer.
import ./links { Link, reaches }

// A loop, placed in the sequence of the notes that are in no loop. It's turned so that its last
// note is an order, and each list has an item for each of its contexts.
pub data PlacedLoop {
  // The note that leads on from each context.
  notes: List<Size>,
  deposits: List<Size>,
  // How many of the steps before each context are orders.
  depths: List<Size>,
}

pub spec fn PlacedLoop.fits(self, deposit_count: Int) -> Bool {
  @deposits.size == @notes.size
    and @depths.size == @notes.size
    and every deposit in @deposits { deposit < deposit_count }
}

pub fn PlacedLoop.notes_at(self, steps: [Size]) -> List<Size> {
  proved require every at in steps { at < @notes.size }
  claim never panics
  claim every note: Size {
    result.has(note) == any at, own in @notes { own == note and steps.has(at) }
  }

  steps.map(at => @notes[at])
}

// Whether these are just the notes at which their loops can be cut.
pub spec fn are_cuttable(notes: [Size], loops: [PlacedLoop], links: [Link]) -> Bool {
  every note: Size {
    notes.has(note) == any placed in loops { placed.can_cut_at(note, links) }
  }
}

pub spec fn PlacedLoop.can_cut_at(self, note: Int, links: [Link]) -> Bool {
  any at, own in @notes { own == note and can_cut(at, @deposits, @depths, links) }
}

// Whether a step of a loop could be cut to leave no loop. Step n leads on from context n, and
// cutting it moves the contexts up to n beneath all the others.
//
// So no chain may lead from a context that's moved to one that isn't, and a chain that disagrees
// with the depths has to lead from one that isn't moved to one that is.
pub spec fn can_cut(at: Int, deposits: [Size], depths: [Size], links: [Link]) -> Bool {
  every a in 0..deposits.size {
    every b in 0..deposits.size {
      not (a <= at < b and reaches(links, deposits[a], deposits[b]))
        and (b <= at < a or not disagrees(a, b, deposits, depths, links))
    }
  }
}

// Whether a chain leads from one of a loop's contexts to another, and disagrees with their depths.
spec fn disagrees(a: Int, b: Int, deposits: [Size], depths: [Size], links: [Link]) -> Bool {
  depths.size == deposits.size
    and 0 <= a < deposits.size
    and 0 <= b < deposits.size
    and reaches(links, deposits[a], deposits[b])
    and (depths[b] < depths[a] or (depths[b] == depths[a] and deposits[a] < deposits[b]))
}
