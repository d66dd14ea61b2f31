// The hidden wiring: a tree that starts at the supply and reaches every tile of the outline.
import random { Rng }
import ../board { Board }
import ../grid { Cell }
import ./outline { Outline }
import ../tile { Side }

// The edge between a cell and its neighbor on one side.
pub data Edge { cell: Cell, side: Side }

// Laying a wire on `added` closes a loop, and taking away `removed` opens it again. `removed` is on
// the way from `added.cell` to the supply.
pub data Swap { added: Edge, removed: Edge }

pub type Tree {
  pub readonly board: Board,
  // The side that each tile gets its power from.
  feeds: List<Side>,
  // Scratch space for `each_swap`, which leaves it all false.
  is_climbed: List<Bool>,
}

// Grows a tree from the supply, a wire at a time. Half of the wires continue from the newest tile,
// which makes winding runs, and the others branch off anywhere.
pub fn Tree.grow(outline: Outline, edit rng: Rng) -> Tree {
  grid = outline.grid
  var tree = Tree {
    board: Board { grid, wires: List.filled(grid.cell_count(), 0), supply: outline.middle },
    feeds: List.filled(grid.cell_count(), :north),
    is_climbed: List.filled(grid.cell_count(), false),
  }

  // A cross looks the same however it's turned, which is dull, so it's a last resort.
  var frontier = List<Edge>(), would_cross = List<Edge>()
  var newest_count = tree.add_exits(outline, outline.middle, edit frontier)
  loop {
    is_last_resort = frontier.is_empty()
    edge = if is_last_resort {
      would_cross.pop() else break
    } else {
      choices = if newest_count > 0 and rng.below(2) == 0 { newest_count } else { frontier.size }
      frontier.swap_remove(frontier.size - 1 - rng.below(choices))
    }

    newest_count = 0
    next = grid.neighbor(edge.cell, edge.side)
    if tree.reaches(next) { continue }
    if tree.board.wires[edge.cell].count_ones() == 3 and not is_last_resort {
      would_cross.push(edge)
      continue
    }

    tree.toggle(edge)
    tree.feeds[next] = edge.side.opposite()
    newest_count = tree.add_exits(outline, next, edit frontier)
  }

  tree
}

// Visits each swap that lays a wire on a bare edge between two tiles, unless that closes a loop
// that's too long to find in `max_climb` steps from each end.
pub fn Tree.each_swap(edit self, edge: Edge, max_climb: Int, visit: fn(Swap)) {
  grid = @board.grid
  ends = [edge, Edge { cell: grid.neighbor(edge.cell, edge.side), side: edge.side.opposite() }]
  meeting = @meeting_point([ends[0].cell, ends[1].cell], max_climb) else return
  for added in ends {
    var cell = added.cell
    while cell != meeting {
      visit(Swap { added, removed: Edge { cell, side: @feeds[cell] } })
      cell = @feeder(cell)
    }
  }
}

// The tiles that a swap changes. One that's at an end of both edges is listed twice.
pub fn Tree.ends(self, swap: Swap) -> [Cell; 4] {
  Swap { added, removed } = swap
  grid = @board.grid
  [
    added.cell,
    grid.neighbor(added.cell, added.side),
    removed.cell,
    grid.neighbor(removed.cell, removed.side),
  ]
}

pub fn Tree.wires_gained(self, swap: Swap, cell: Cell) -> Int {
  ends = @ends(swap)
  Int(ends[..2].has(cell)) - Int(ends[2..].has(cell))
}

pub fn Tree.apply(edit self, swap: Swap) {
  @toggle(swap.added)
  @toggle(swap.removed)

  // Power now runs the other way between the two edges.
  var cell = swap.added.cell, feed = swap.added.side
  loop {
    old_feed = replace(edit @feeds[cell], feed)
    if cell == swap.removed.cell { break }
    cell = @board.grid.neighbor(cell, old_feed)
    feed = old_feed.opposite()
  }
}

// Returns the tile where two tiles' ways to the supply meet. They climb in turns, so the work
// depends on how far apart they are, and not on how far away the supply is.
fn Tree.meeting_point(edit self, starts: [Cell; 2], max_climb: Int) -> Cell? {
  var tops = starts, meeting: Cell? = none, climb = 0
  for start in starts { @is_climbed[start] = true }
  while meeting is none and climb < max_climb {
    for edit top in tops {
      if top == @board.supply or meeting is not none { continue }
      top = @feeder(top)
      if replace(edit @is_climbed[top], true) { meeting = top }
    }

    climb += 1
  }

  for start in starts {
    var cell = start
    while replace(edit @is_climbed[cell], false) and cell != @board.supply { cell = @feeder(cell) }
  }

  meeting
}

fn Tree.feeder(self, cell: Cell) -> Cell { @board.grid.neighbor(cell, @feeds[cell]) }

fn Tree.reaches(self, cell: Cell) -> Bool { @board.wires[cell] != 0 }

// Adds the edges from a cell to tiles that haven't been reached, and returns how many there are.
fn Tree.add_exits(self, outline: Outline, cell: Cell, edit frontier: List<Edge>) -> Int {
  size_before = frontier.size
  for side in Side.all {
    next = outline.grid.neighbor(cell, side)
    if outline.has(next) and not @reaches(next) { frontier.push(Edge { cell, side }) }
  }

  frontier.size - size_before
}

// Lays a wire across a bare edge, or takes one away.
fn Tree.toggle(edit self, edge: Edge) {
  @board.wires[edge.cell] ^= edge.side.bit
  @board.wires[@board.grid.neighbor(edge.cell, edge.side)] ^= edge.side.opposite().bit
}
