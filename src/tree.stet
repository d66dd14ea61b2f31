// The hidden wiring: a tree that starts at the supply and reaches every tile of the outline.
import random { Rng }
import ./board { Board }
import ./grid { Cell }
import ./outline { Outline }
import ./tile { Side }

// The edge between a cell and its neighbor on one side.
pub data Edge { cell: Cell, side: Side }

pub type Tree { pub readonly board: Board }

// Grows a tree from the supply, a wire at a time. Half of the wires continue from the newest tile,
// which makes winding runs, and the others branch off anywhere.
pub fn Tree.grow(outline: Outline, edit rng: Rng) -> Tree {
  grid = outline.grid
  var tree = Tree {
    board: Board { grid, wires: List.filled(grid.cell_count(), 0), supply: outline.middle },
  }

  // A cross looks the same however it's turned, which is dull, so it's a last resort.
  var frontier = List<Edge>(), would_cross = List<Edge>()
  var newest_count = tree.add_exits(outline, outline.middle, edit frontier)
  loop {
    is_last_resort = frontier.is_empty()
    edge = if is_last_resort {
      would_cross.pop() else break
    } else {
      choices = if newest_count > 0 and rng.below(2) == 0 { newest_count } else { frontier.size }
      frontier.swap_remove(frontier.size - 1 - rng.below(choices))
    }

    newest_count = 0
    next = grid.neighbor(edge.cell, edge.side)
    if tree.reaches(next) { continue }
    if tree.board.wires[edge.cell].count_ones() == 3 and not is_last_resort {
      would_cross.push(edge)
      continue
    }

    tree.toggle(edge)
    newest_count = tree.add_exits(outline, next, edit frontier)
  }

  tree
}

fn Tree.reaches(self, cell: Cell) -> Bool { @board.wires[cell] != 0 }

// Adds the edges from a cell to tiles that haven't been reached, and returns how many there are.
fn Tree.add_exits(self, outline: Outline, cell: Cell, edit frontier: List<Edge>) -> Int {
  size_before = frontier.size
  for side in Side.all {
    next = outline.grid.neighbor(cell, side)
    if outline.has(next) and not @reaches(next) { frontier.push(Edge { cell, side }) }
  }

  frontier.size - size_before
}

// Lays a wire across a bare edge, or takes one away.
fn Tree.toggle(edit self, edge: Edge) {
  @board.wires[edge.cell] ^= edge.side.bit
  @board.wires[@board.grid.neighbor(edge.cell, edge.side)] ^= edge.side.opposite().bit
}
