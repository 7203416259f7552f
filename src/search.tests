import ./helpers { above, same, site }
import ./records { Note }

// There are two ways from 0 down to 3, and the shorter is by way of 4, which is the same as 3.
const notes: List<Note> = [above(0, 1), above(1, 2), above(2, 3), above(0, 4), same(3, 4)]

fn trench() -> Trails { Trails.of(site([0, 1, 2, 3, 4], notes)) }

fn everywhere() -> Bounds {
  Bounds { is_left_out: List.filled(5, false), area_of: List.filled(5, 0) }
}

fn way_down(bounds: Bounds, max_steps: Int = 9, known: Set<Size> = Set()) -> List<Size>? {
  var search = Search.new(trench())
  search.explore(trench(), bounds, 0, 3, max_steps)
  if not search.has_reached(3) { return none }
  search.trail_to(trench(), bounds, 3, known).map(step => step.note)
}

test "the shortest trail is found, if it's short enough" {
  expect way_down(everywhere(), 2) == [3, 4]
  expect way_down(everywhere(), 1) is none
}

test "a trail avoids the notes that are left out, and stays in its area" {
  expect way_down(Bounds { ..everywhere(), is_left_out: [false, false, false, false, true] })
    == [0, 1, 2]
  expect way_down(Bounds { ..everywhere(), area_of: [0, 0, 0, 0, 1] }) == [0, 1, 2]
  expect way_down(Bounds { ..everywhere(), area_of: [0, 1, 0, 0, 1] }) is none
}

test "a trail begins at the last context that's known" {
  expect way_down(everywhere(), known: Set<Size>.of([4])) == [4]
}

test "a search forgets what the one before it reached" {
  var search = Search.new(trench())
  search.explore(trench(), everywhere(), 0)
  search.explore(trench(), everywhere(), 2)
  expect [0, 1, 2, 3, 4].filter(at => search.has_reached(at)) == [2, 3, 4]
  expect search.contexts_reached() == [2, 3, 4]
}
