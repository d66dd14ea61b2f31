// Rewires a tree until its tiles can be solved by deduction.
//
// Solving the board again after each change would take quadratic time. Instead, whenever the solver
// is stuck, a wire is moved between two edges that it hasn't decided. All that it knows is then
// still true, so it carries on from there. A few of its deductions may have relied on a tile that
// has changed, so the passes are repeated until one gets through without help.
import random { Rng }
import ./grid { Cell, Grid }
import ./solver { Difficulty, Solver, Step }
import ./swaps { SwapSearch, half_known_elbow_cost }
import ./sweep { Sweep }
import ./tree { Tree }
import ./trials { Finding }

// The most that chance adds to a swap's cost. At first it only breaks ties. But two repairs can
// each be the cheapest way to undo the other, so in later passes it outweighs the costs.
fn noise_in(pass: Int) -> Int { half_known_elbow_cost + pass.pow(3) }

// Each pass needs a small fraction of the last one's repairs, so even a huge board takes few.
const max_passes = 60

// This keeps its memory from one tree to the next, so they all have to have the same outline.
pub type Repairer {
  pub readonly solver: Solver,
  search: SwapSearch,
  // The tiles where this pass got stuck, and found no wire to move nearby.
  unrepaired: List<Cell> = [],
}

pub fn Repairer.new(grid: Grid, difficulty: Difficulty) -> Repairer {
  Repairer { solver: Solver.on_grid(grid, difficulty), search: SwapSearch.new() }
}

// Returns whether it came to a tree that the solver solved without help. The solver then has the
// steps that it took.
pub fn Repairer.repair(edit self, edit tree: Tree, edit rng: Rng) -> Bool {
  for pass in 0..max_passes {
    @solver.restart(tree)
    stall_count =
      @rewire_where_stuck(edit tree, pass, edit rng, (edit solver, now) => solver.deduce(now))
    if stall_count == 0 { return true }
  }

  false
}

// Makes the same repairs as `repair`, much faster if the board is large, but keeps no steps.
pub fn Repairer.repair_by_sweeps(edit self, edit tree: Tree, edit rng: Rng) -> Bool {
  var sweep = Sweep(@solver.allowed)
  for pass in 0..max_passes {
    if sweep.run(tree) { @solver.resume(tree, sweep) } else { @solver.restart(tree) }
    stall_count = @rewire_where_stuck(edit tree, pass, edit rng, (edit solver, now) => {
      solver.deduce_in_parts(now, (_, findings) => sweep.learn(now, findings))
    })

    if stall_count == 0 { return true }
  }

  false
}

// Solves a repaired tree from the start, and passes on the steps in parts.
pub fn Repairer.solve(edit self, tree: Tree, on_steps: fn([Step], [Finding])) {
  @solver.restart(tree)
  @solver.deduce_in_parts(tree, on_steps)
}

// Makes one pass over the board, and returns how many times the solver was stuck.
fn Repairer.rewire_where_stuck(
  edit self,
  edit tree: Tree,
  pass: Int,
  edit rng: Rng,
  deduce: fn(edit Solver, Tree),
) -> Int {
  var stall_count = 0, stuck: Cell = 0
  @unrepaired.clear()
  loop {
    deduce(edit @solver, tree)

    // This tile's north and west edges are decided, so it's a lamp or a tee that can't tell east
    // from south. With a wire more or less, it has only one way to lie.
    stuck = @solver.first_unsettled(stuck) else break
    stall_count += 1
    found = @search.nearby(
      edit tree,
      stuck,
      noise_in(pass),
      edit rng,
      cell => @solver.undecided_sides(cell),
    )
    if found is some(swap) {
      tree.apply(swap)
      for cell in tree.ends(swap) { @solver.replace_tile(tree, cell) }
    } else {
      // This lets the solver go on to the rest of the board.
      @solver.settle(stuck)
      @unrepaired.push(stuck)
    }
  }

  // These need a decided edge to change, which had to wait until the solver was finished.
  for at in 0..@unrepaired.size { @rewire_at(edit tree, @unrepaired[at], edit rng, pass) }
  stall_count
}

// Gives a tile a wire more or less, if its outline allows that.
pub fn Repairer.rewire_at(edit self, edit tree: Tree, cell: Cell, edit rng: Rng, pass: Int = 0) {
  if @search.anywhere(edit tree, cell, noise_in(pass), edit rng) is some(swap) { tree.apply(swap) }
}
