// Finds where the ways from several tiles to the supply meet the way from one of them, the origin.
//
// A climb and the origin's advance in turns, so the work depends on how far apart they are, and not
// on how far away the supply is. A climb also stops where it meets an earlier one.
import ./grid { Cell }
import ./tree { Mark, Tree }

// It takes `steps` to get to the origin's way, `height` steps up from the origin. The last of them
// is from `via`.
pub data Approach { steps: Int, height: Int, via: Cell }

// A climb that has met the origin's way. Its tiles begin at `first` in the trail.
data Climb { first: Size, approach: Approach }

pub type Climbs {
  // The origin's way, as far as it has been needed.
  spine: List<Cell>,
  trail: List<Cell>,
  done: List<Climb>,
}

const spine_mark: Mark = 1
const first_climb_mark = 2

pub fn Climbs.new() -> Climbs { Climbs { spine: [], trail: [], done: [] } }

// The tree has marks on it from this call until `finish`.
pub fn Climbs.start(edit self, edit tree: Tree, origin: Cell) {
  @spine.push(origin)
  tree.set_mark(origin, spine_mark)
}

pub fn Climbs.finish(edit self, edit tree: Tree) {
  unmark(edit tree, edit @spine, 0)
  unmark(edit tree, edit @trail, 0)
  @done.clear()
}

// Returns none if the steps or the height would be over `max_climb`.
pub fn Climbs.approach(edit self, edit tree: Tree, from: Cell, max_climb: Int) -> Approach? {
  first = @trail.size
  mark = u8(first_climb_mark + @done.size)
  var cell = from, top = @spine[@spine.size - 1], steps = 0
  while tree.mark(cell) == 0 or tree.mark(cell) == mark {
    if steps > max_climb {
      unmark(edit tree, edit @trail, first)
      return none
    }

    // A climb that has got to the supply waits there.
    if tree.mark(cell) == 0 {
      tree.set_mark(cell, mark)
      @trail.push(cell)
    }

    cell = tree.feeder(cell)
    steps += 1
    if @spine.size > steps or top == tree.board.supply { continue }
    top = tree.feeder(top)
    if tree.mark(top) == mark {
      unmark(edit tree, edit @trail, first + position(@trail[first..], top))
      cell = top
    }

    tree.set_mark(top, spine_mark)
    @spine.push(top)
  }

  length = @trail.size - first
  approach = if tree.mark(cell) == spine_mark {
    Approach { steps: length, height: position(@spine, cell), via: @trail.last() else from }
  } else {
    met = @done[tree.mark(cell) - first_climb_mark]
    Approach {
      ..met.approach,
      steps: length + met.approach.steps - position(@trail[met.first..], cell),
    }
  }

  if length > 0 { @done.push(Climb { first, approach }) }
  if approach.steps <= max_climb and approach.height <= max_climb { approach } else { none }
}

fn position(way: [Cell], cell: Cell) -> Int {
  way.find(cell) else panic("a marked tile is on its way")
}

fn unmark(edit tree: Tree, edit way: List<Cell>, keep: Int) {
  for cell in way[keep..] { tree.set_mark(cell, 0) }
  way.truncate(keep)
}
