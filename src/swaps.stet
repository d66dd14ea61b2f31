// Picks a swap that gives a stuck tile a wire more or less, and only changes edges that are free.
//
// Each swap that would do draws a random number, in a fixed order, and the cheapest wins.
import random { Rng }
import ./board { Board }
import ./climbs { Approach, Climbs }
import ./grid { Cell }
import ./tile { Side, Sides, each_side }
import ./tree { Edge, Swap, Tree }

// How far a repair looks for a wire to move.
const patch_size = 8
const short_climb = 48

// What a swap costs: a cross is dull, and a changed elbow may undo a deduction.
const cross_cost = 1000
pub const half_known_elbow_cost = 100

// This keeps its lists from one search to the next.
pub type SwapSearch { climbs: Climbs, patch: List<Cell> }

pub fn SwapSearch.new() -> SwapSearch { SwapSearch { climbs: Climbs.new(), patch: [] } }

// The best swap so far, and the most that chance adds to a cost.
type Contest { noise: Int, best: Swap? = none, least_cost: Int = Int.max_value() }

// Looks among the short loops, for a swap that only changes the free sides.
pub fn SwapSearch.nearby(
  edit self,
  edit tree: Tree,
  stuck: Cell,
  noise: Int,
  edit rng: Rng,
  free_sides: fn(Cell) -> Sides,
) -> Swap? {
  @choose(edit tree, stuck, false, noise, edit rng, (_, cell) => free_sides(cell))
}

// Looks among all loops, with every edge between two tiles free.
pub fn SwapSearch.anywhere(
  edit self,
  edit tree: Tree,
  stuck: Cell,
  noise: Int,
  edit rng: Rng,
) -> Swap? {
  @choose(edit tree, stuck, true, noise, edit rng, sides_with_tiles)
}

fn sides_with_tiles(board: Board, cell: Cell) -> Sides {
  var sides: Sides = 0
  for side in Side.all {
    sides |= side.bit * u8(board.wires[board.grid.neighbor(cell, side)] != 0)
  }

  sides
}

inline fn SwapSearch.choose(
  edit self,
  edit tree: Tree,
  stuck: Cell,
  is_all_free: Bool,
  noise: Int,
  edit rng: Rng,
  free_sides: fn(Board, Cell) -> Sides,
) -> Swap? {
  grid = tree.board.grid
  max_climb = if is_all_free { Int.max_value() } else { short_climb }
  var contest = Contest { noise }
  @climbs.start(edit tree, stuck)

  // The tile gains a wire if the new one is its own, and any wire but its own is taken away.
  each_side(free_sides(tree.board, stuck) & ~tree.board.wires[stuck], side => {
    next = grid.neighbor(stuck, side)
    way = @climbs.approach(edit tree, next, max_climb) else return
    (outward, inward) = (Edge { cell: stuck, side }, Edge { cell: next, side: side.opposite() })
    runs = [
      Run { added: outward, from: tree.feeder(stuck), size: way.height - 1 },
      Run { added: inward, from: next, size: way.steps - Int(way.height == 0) },
    ]

    for run in runs {
      if is_all_free and way.steps > 0 {
        contest.enter_long_run(tree, run, edit rng)
      } else {
        contest.enter_run(tree, run, edit rng, free_sides)
      }
    }
  })

  // It loses one if the new wire's loop passes through it, which takes two wires.
  @patch.clear()
  if tree.board.wires[stuck].count_ones() > 1 { @patch.push(stuck) }
  var at = 0
  while at < min(@patch.size, patch_size) {
    cell = @patch[at]
    each_side(free_sides(tree.board, cell), side => {
      next = grid.neighbor(cell, side)
      seen_at = @patch.find(next) else @patch.size
      if seen_at == @patch.size { @patch.push(next) }
      if at == 0 or seen_at < at or tile.has(tree.board.wires[cell], side) { return }
      near = @climbs.approach(edit tree, cell, max_climb) else return
      far = @climbs.approach(edit tree, next, max_climb) else return
      if not passes_origin(near, far, max_climb) { return }
      ends = [(Edge { cell, side }, near), (Edge { cell: next, side: side.opposite() }, far)]
      for (added, way) in ends {
        if way.height > 0 { continue }
        size = 1 + Int(near.height + far.height > 0)
        contest.enter_run(tree, Run { added, from: way.via, size }, edit rng, free_sides)
      }
    })

    at += 1
  }

  @climbs.finish(edit tree)
  contest.best
}

// Whether the loop through two tiles has the origin on it, and is short enough.
fn passes_origin(near: Approach, far: Approach, max_climb: Int) -> Bool {
  if near.height == 0 and far.height == 0 { return near.via != far.via }
  (near.height == 0 and near.steps + far.height <= max_climb)
    or (far.height == 0 and far.steps + near.height <= max_climb)
}

// The swaps that lay one wire, and take away one of `size` on the way from a tile to the supply.
data Run { added: Edge, from: Cell, size: Int }

fn Contest.enter_run(
  edit self,
  tree: Tree,
  run: Run,
  edit rng: Rng,
  free_sides: fn(Board, Cell) -> Sides,
) {
  var cell = run.from
  for _ in 0..run.size {
    swap = Swap { added: run.added, removed: tree.feed(cell) }
    if tile.has(free_sides(tree.board, cell), swap.removed.side) {
      @enter(tree, swap, rng.below(@noise), free_sides)
    }

    cell = tree.feeder(cell)
  }
}

// Only the run's first wire may touch the new one, so the others cost at least what laying it does.
// Few of them then draw a number that's low enough to need a look.
fn Contest.enter_long_run(edit self, tree: Tree, run: Run, edit rng: Rng) {
  var least = 0, cell = run.from, cell_at = 0
  for end in [run.added.cell, tree.board.grid.neighbor(run.added.cell, run.added.side)] {
    least += cost_of_change(tree.board.wires[end], 1, sides_with_tiles(tree.board, end))
  }

  for at in 0..run.size {
    chance = rng.below(@noise)
    if at > 0 and chance + least >= @least_cost { continue }
    for _ in cell_at..at { cell = tree.feeder(cell) }
    cell_at = at
    @enter(tree, Swap { added: run.added, removed: tree.feed(cell) }, chance, sides_with_tiles)
  }
}

fn Contest.enter(
  edit self,
  tree: Tree,
  swap: Swap,
  chance: Int,
  free_sides: fn(Board, Cell) -> Sides,
) {
  if chance >= @least_cost { return }
  var cost = chance
  for cell in tree.ends(swap) {
    gained = tree.wires_gained(swap, cell)
    cost += cost_of_change(tree.board.wires[cell], gained, free_sides(tree.board, cell))
  }

  if cost < @least_cost { (@best, @least_cost) = (swap, cost) }
}

fn cost_of_change(wires: Sides, gained: Int, free: Sides) -> Int {
  // An unsettled tile has only told its neighbors something if it's an elbow, which passes on that
  // one of two opposite sides has a wire.
  cross_cost * Int(wires.count_ones() + gained == 4)
    + half_known_elbow_cost * Int((wires.count_ones() == 2) & (free != 15))
}
