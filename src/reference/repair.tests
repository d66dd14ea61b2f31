// Rewires a tree until its tiles can be solved by deduction.
//
// Solving the board again after each change would take quadratic time. Instead, whenever the solver
// is stuck, a wire is moved between two edges that it hasn't decided. All that it knows is then
// still true, so it carries on from there. A few of its deductions may have relied on a tile that
// has changed, so the passes are repeated until one gets through without help.
import random { Rng }
import ../board { Board }
import ../grid { Cell }
import ../solver as fast { Difficulty }
import ./solver { Solver }
import ../tile { Side, Sides, each_side }
import ./tree { Edge, Swap, Tree }

// How far a repair looks for a wire to move.
const patch_size = 8
const short_climb = 48

// What a swap costs: a cross is dull, and a changed elbow may undo a deduction.
const cross_cost = 1000
const half_known_elbow_cost = 100

// The most that chance adds to a swap's cost. At first it only breaks ties. But two repairs can
// each be the cheapest way to undo the other, so in later passes it outweighs the costs.
fn noise_in(pass: Int) -> Int { half_known_elbow_cost + pass.pow(3) }

// Each pass needs a small fraction of the last one's repairs, so even a huge board takes few.
const max_passes = 60

// Returns a solver that solved the final tree without help, or none if it didn't come to that.
pub fn repair(edit tree: Tree, difficulty: Difficulty, edit rng: Rng) -> Solver? {
  for pass in 0..max_passes {
    var solver = Solver.new(tree.board, difficulty)
    if rewire_where_stuck(edit tree, edit solver, pass, edit rng) == 0 { return solver }
  }

  none
}

// Makes one pass over the board, and returns how many times the solver was stuck.
fn rewire_where_stuck(edit tree: Tree, edit solver: Solver, pass: Int, edit rng: Rng) -> Int {
  var stall_count = 0, stuck: Cell = 0, given_away = List<Cell>()
  loop {
    solver.deduce()

    // This tile's north and west edges are decided, so it's a lamp or a tee that can't tell east
    // from south. With a wire more or less, it has only one way to lie.
    stuck = solver.first_unsettled(stuck) else break
    stall_count += 1
    found = choose_swap(
      edit tree,
      stuck,
      short_climb,
      noise_in(pass),
      edit rng,
      (_, cell) => solver.undecided_sides(cell),
    )
    if found is some(swap) {
      tree.apply(swap)
      for cell in tree.ends(swap) { solver.replace_tile(cell, tree.board.wires[cell]) }
    } else {
      solver.give_away(stuck, tree.board.wires[stuck])
      given_away.push(stuck)
    }
  }

  // These need a decided edge to change, which had to wait until the solver was finished.
  for cell in given_away { rewire_at(edit tree, cell, edit rng, pass) }
  stall_count
}

// Gives a tile a wire more or less, if its outline allows that.
pub fn rewire_at(edit tree: Tree, cell: Cell, edit rng: Rng, pass: Int = 0) {
  found = choose_swap(edit tree, cell, Int.max_value(), noise_in(pass), edit rng, sides_with_tiles)
  if found is some(swap) { tree.apply(swap) }
}

pub fn sides_with_tiles(board: Board, cell: Cell) -> Sides {
  var sides: Sides = 0
  for side in Side.all {
    if board.wires[board.grid.neighbor(cell, side)] != 0 { sides |= side.bit }
  }

  sides
}

// Picks a swap that gives the stuck tile a wire more or less, and only changes edges that are free.
pub fn choose_swap(
  edit tree: Tree,
  stuck: Cell,
  max_climb: Int,
  noise: Int,
  edit rng: Rng,
  free_sides: fn(Board, Cell) -> Sides,
) -> Swap? {
  var swaps = List<Swap>()
  for edge in bare_edges_near(tree.board, stuck, free_sides) {
    tree.each_swap(edge, max_climb, swap => swaps.push(swap))
  }

  var best: Swap? = none, least_cost = Int.max_value()
  for swap in swaps {
    if tree.wires_gained(swap, stuck) == 0 { continue }
    if not tile.has(free_sides(tree.board, swap.removed.cell), swap.removed.side) { continue }
    var cost = rng.below(noise)
    for cell in tree.ends(swap) {
      gained = tree.wires_gained(swap, cell)
      cost += cost_of_change(tree.board.wires[cell], gained, free_sides(tree.board, cell))
    }

    if cost < least_cost { (best, least_cost) = (swap, cost) }
  }

  best
}

fn cost_of_change(wires: Sides, gained: Int, free: Sides) -> Int {
  if wires.count_ones() + gained == 4 { return cross_cost }

  // An unsettled tile has only told its neighbors something if it's an elbow, which passes on that
  // one of two opposite sides has a wire.
  if wires.count_ones() == 2 and free != 15 { half_known_elbow_cost } else { 0 }
}

// Lists the free edges with no wire in the patch of tiles that free edges link to the stuck one.
fn bare_edges_near(board: Board, stuck: Cell, free_sides: fn(Board, Cell) -> Sides) -> List<Edge> {
  var patch: List<Cell> = [stuck], edges = List<Edge>(), at = 0
  while at < min(patch.size, patch_size) {
    cell = patch[at]
    each_side(free_sides(board, cell), side => {
      next = board.grid.neighbor(cell, side)
      if not tile.has(board.wires[cell], side) and not patch[..at].has(next) {
        edges.push(Edge { cell, side })
      }

      patch.push_unique(next)
    })

    at += 1
  }

  edges
}
