// Deduces a board's turns without guessing. It always uses the simplest reasoning that makes
// progress, so the hardest that it used is the hardest that the board needs.
import ./grid { Cell, Grid }
import ./groups { Groups }
import ./hint { Trial }
import ./planes { Planes, each_cell }
import ./tile { Facts, Options, Side, Sides, common_facts, each_option, each_side, fitting }
import ./tree { Tree }

// Easy only fits tiles to their neighbors, medium adds the test for loops, and hard adds the test
// for sealed groups.
pub type Difficulty = easy | medium | hard

// A reader is never asked to trace a loop or a sealed group of more tiles than this.
pub const max_traced = 24

// A tile lost some turns, by a trial or because they didn't fit.
pub data Step { cell: Cell, trial: Box<Trial>? = none }

pub type Solver {
  grid: Grid,
  // How many tiles have one wire. These are the lamps, and sometimes the supply.
  leaf_count: Int,
  allowed: Difficulty,
  pub readonly needed: Difficulty = :easy,
  planes: Planes,
  // For each word, the east and south wires that the groups know of.
  joined: List<[u64; 2]>,
  groups: Groups,
  // A test is only tried again on a tile whose groups have changed, so the work stays linear.
  loop_suspects: List<Cell> = [],
  seal_suspects: List<Cell> = [],
  // The tiles from here on haven't had their first test for sealed groups.
  untested: Cell = 0,
  // These only tell the whole story if no tile has been replaced or given away.
  pub readonly steps: List<Step> = [],
}

pub fn Solver.new(tree: Tree, allowed: Difficulty) -> Solver {
  board = tree.board
  Solver {
    grid: board.grid,
    leaf_count: board.wires.count(wires => wires.count_ones() == 1),
    allowed,
    planes: Planes.new(tree),
    joined: List.filled(board.grid.word_count(), [0, 0]),
    groups: Groups.new(board),
  }
}

pub fn Solver.options(self, cell: Cell) -> Options { @planes.options(cell) }

pub fn Solver.undecided_sides(self, cell: Cell) -> Sides { @planes.undecided_sides(cell) }

pub fn Solver.first_unsettled(self, from: Cell) -> Cell? { @planes.first_unsettled(from) }

// Frees the solver's memory, which is most of what a large board takes.
pub fn Solver.into_steps(take self) -> List<Step> { take @steps }

// Deduces all that the difficulty allows.
pub fn Solver.deduce(edit self) {
  loop {
    @planes.propagate((at, cells) => each_cell(at, cells, cell => @steps.push(Step { cell })))
    if @allowed is :easy { return }
    @join_new_wires()
    (cell, trial) = @next_trial() else return
    if trial.fault is :seals_group {
      @needed = :hard
    } else if @needed is :easy {
      @needed = :medium
    }

    @planes.rule_out(cell, trial.supposed)
    @steps.push(Step { cell, trial: Box.of(trial) })
  }
}

// Puts another tile in a cell. Its wires have to agree with all the edges that have been decided.
// Earlier deductions are kept, though they may have relied on the old tile.
pub fn Solver.replace_tile(edit self, cell: Cell, wires: Sides) {
  (old_count, new_count) = (@wire_count(cell), wires.count_ones())
  @planes.set_options(cell, wires, fitting(tile.turns_of(wires), common_facts(@options(cell))))
  @leaf_count += Int(new_count == 1) - Int(old_count == 1)
  @groups.add_open_ends(cell, new_count - old_count)
  if @allowed is not :easy { @loop_suspects.push(cell) }
  @suspect_seals_around(cell)
  @steps.clear()
}

// Tells the solver how a tile lies, so that it can go on to the rest of the board.
pub fn Solver.give_away(edit self, cell: Cell, wires: Sides) {
  @planes.set_options(cell, wires, tile.only(wires))
  @steps.clear()
}

fn Solver.wire_count(self, cell: Cell) -> Int { @options(cell).trailing_zeros().count_ones() }

fn Solver.join_new_wires(edit self) {
  var wires = List<(Cell, Side)>()
  while @planes.pop_changed() is some(at) {
    for i, side in [Side.east, Side.south] {
      certain = @planes.words[at].certain(Int(side))
      each_cell(at, certain & ~@joined[at][i], cell => wires.push((cell, side)))
      @joined[at][i] = certain
    }
  }

  for (cell, side) in wires {
    // Any loop that this makes possible needs a new wire at a tile of the smaller group.
    @groups.join(cell, side, moved => {
      if @planes.is_settled(moved) { return }
      each_side(
        @planes.undecided_sides(moved),
        way => @loop_suspects.push(@grid.neighbor(moved, way)),
      )
    })

    @suspect_seals_around(cell)
  }
}

// A group can only be sealed by one tile's turn if that tile has all of its open ends, or if it has
// one open end and that's next to the tile.
fn Solver.suspect_seals_around(edit self, member: Cell) {
  if @allowed is not :hard { return }
  group = @groups.of(member)
  if group.size >= max_traced or group.open_ends is not 1..=3 { return }
  holder = group.average_end()
  if @planes.is_settled(holder) { return }
  @seal_suspects.push(holder)
  if group.open_ends == 1 {
    for side in Side.all { @seal_suspects.push(@grid.neighbor(holder, side)) }
  }
}

// A suspect stays in its list until it has no more trials.
fn Solver.next_trial(edit self) -> (Cell, Trial)? {
  while @loop_suspects.last() is some(cell) {
    if @loop_trial(cell) is some(trial) { return (cell, trial) }
    _ = @loop_suspects.pop()
  }

  if @allowed is not :hard { return none }
  while @seal_suspects.last() is some(cell) {
    if @seal_trial(cell) is some(trial) { return (cell, trial) }
    _ = @seal_suspects.pop()
  }

  while @first_unsettled(@untested) is some(cell) {
    @untested = cell
    if @seal_trial(cell) is some(trial) { return (cell, trial) }
    @untested += 1
  }

  @untested = u32(@grid.cell_count())
  none
}

// Looks for a new wire to a tile that's already joined to this one, or else for two new wires to
// tiles that are already joined to each other.
fn Solver.loop_trial(self, cell: Cell) -> Trial? {
  if @planes.is_settled(cell) { return none }
  undecided = @undecided_sides(cell)
  for side in Side.all {
    if not tile.has(undecided, side) { continue }
    if @groups.path(cell, @grid.neighbor(cell, side), max_traced) is some(group) {
      return Trial { supposed: side.bit, fault: :closes_loop, group }
    }
  }

  options = @options(cell)
  for (first, second) in side_pairs {
    supposed = first.bit | second.bit
    if supposed & ~undecided != 0 or fitting(options, Facts { wired: supposed }) == 0 { continue }
    (from, to) = (@grid.neighbor(cell, first), @grid.neighbor(cell, second))
    var group = @groups.path(from, to, max_traced - 1) else continue
    group.insert(0, cell)
    return Trial { supposed, fault: :closes_loop, group }
  }

  none
}

const side_pairs: [(Side, Side); 6] = [
  (:north, :east),
  (:north, :south),
  (:north, :west),
  (:east, :south),
  (:east, :west),
  (:south, :west),
]

// Looks for a turn that would use up every open end of the groups that it joins. There are no loop
// trials left, so those groups are all different.
fn Solver.seal_trial(self, cell: Cell) -> Trial? {
  if @planes.is_settled(cell) { return none }
  var found: Trial? = none
  each_option(@options(cell), wires => {
    supposed = wires & ~@groups.laid(cell)
    if found is none and @seals(cell, supposed) {
      var group = List<Cell>()
      @groups.list(cell, edit group)
      each_side(supposed, side => @groups.list(@grid.neighbor(cell, side), edit group))

      // With a leaf on each side of the seal, the side that lacks the supply has a dark lamp.
      if group.count(member => @wire_count(member) == 1) < @leaf_count {
        found = Trial { supposed, fault: :seals_group, group: group.sorted() }
      }
    }
  })

  found
}

fn Solver.seals(self, cell: Cell, supposed: Sides) -> Bool {
  own = @groups.of(cell)
  var size = Int(own.size), is_closed = own.open_ends == supposed.count_ones()
  each_side(supposed, side => {
    other = @groups.of(@grid.neighbor(cell, side))
    size += other.size
    is_closed = is_closed and other.open_ends == 1
  })

  is_closed and size <= max_traced
}
