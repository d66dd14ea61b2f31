// Deduces a board's turns without guessing. It always uses the simplest reasoning that makes
// progress, so the hardest that it used is the hardest that the board needs.
//
// The order of its steps is the order of the hints, so a seed's page depends on it.
import ./grid { Cell, Grid }
import ./groups { Group, Groups, Wire }
import ./paths { max_traced, path }
import ./planes { Planes, list_cells }
import ./sweep { Sweep }
import ./tile { Options, Sides, common_facts, fitting }
import ./tree { Tree }
import ./trials { Finding, loop_trial, possible_loops, seal_trial }
import ./word { east, leaves, south }

// Easy only fits tiles to their neighbors, medium adds the test for loops, and hard adds the test
// for sealed groups.
pub type Difficulty = easy | medium | hard

// Some cells of a word lost turns that didn't fit. A step with no cells stands for the next
// finding.
pub data Step { word: u32, cells: u64 }

// A tile to test for loops. If it has `sides`, it stands for its neighbors on those sides. It was
// then in the smaller group when a wire was laid from `start`, which is in that group too, to
// `end`.
data Suspect { cell: Cell, sides: Sides = 0, start: Cell = 0, end: Cell = 0 }

// A tile that may have a trial, beside one that a join moved to the larger group.
data Neighbor { cell: Cell, moved: Cell }

// Wires are laid once there are this many. The last word may have added two for each cell.
const wire_batch = 128
const wire_room = wire_batch + 2 * 64 + 4

// Each method has to be given the tree that the solver was started on.
pub type Solver {
  pub readonly allowed: Difficulty,
  pub readonly needed: Difficulty = :easy,
  // The order of the steps doesn't matter after a sweep, since they won't be explained.
  keeps_order: Bool = true,
  // How many tiles have one wire. These are the lamps, and sometimes the supply. After a sweep,
  // it only matters that there are many.
  leaf_count: Int = 0,
  planes: Planes,
  // For each word, the east and south wires that the groups know of.
  joined: List<[u64; 2]>,
  groups: Groups,
  // Scratch space for a batch of joins.
  wires: List<Wire> = List.filled(wire_room, Wire { first: 0, second: 0 }),
  made: List<(Group, Cell)> = List.filled(wire_room, (Group { totals: 0 }, 0)),
  // Scratch space for `name_neighbors`.
  neighbors: List<Neighbor> = [],
  // A test is only tried again on a tile whose groups have changed, so the work stays linear.
  loop_suspects: List<Suspect> = [],
  seal_suspects: List<Cell> = [],
  // The tiles from here on haven't had their first test for sealed groups.
  untested: Cell = 0,
  // These only tell the whole story if no tile has been replaced, or settled by `settle`.
  pub readonly steps: List<Step> = [],
  pub readonly findings: List<Finding> = [],
}

pub fn Solver.new(tree: Tree, allowed: Difficulty) -> Solver {
  var solver = Solver.on_grid(tree.board.grid, allowed)
  solver.restart(tree)
  solver
}

// Returns a solver that has no tiles until it's restarted.
pub fn Solver.on_grid(grid: Grid, allowed: Difficulty) -> Solver {
  word_count = if allowed is :easy { 0 } else { grid.word_count() }
  Solver {
    allowed,
    planes: Planes.blank(grid.word_count(), u16(grid.words_per_row())),
    joined: List.filled(word_count, [0, 0]),
    groups: Groups.new(64 * word_count),
  }
}

// Starts again, on another tree with the same outline.
pub fn Solver.restart(edit self, tree: Tree) {
  @planes.restart(tree)
  @separate_groups(tree)
  (@needed, @untested, @keeps_order) = (:easy, 0, true)
  @forget_steps()
}

fn Solver.separate_groups(edit self, tree: Tree) {
  @leaf_count = 0
  @groups.clear()
  for at, edit joined in @joined {
    joined = [0, 0]
    word = @planes.words[at]
    @leaf_count += leaves(word.wires).count_ones()
    count = word.tiles().bit_width().round_up(8)
    @groups.separate(u32(64 * at), tree.board.wires[64 * at..][..count])
  }
}

// Goes on from where a sweep stopped. The solver has to be new, or to have settled every tile.
//
// It only looks at the tiles that a trial about an unsettled one could name, and the wires between
// them. Any group that this cuts short is too large to be sealed, and has an open end to spare.
pub fn Solver.resume(edit self, tree: Tree, sweep: Sweep) {
  (@needed, @untested, @keeps_order) = (:easy, 0, false)
  @leaf_count = tree.board.grid.cell_count()
  @forget_steps()
  @groups.clear()
  near = sweep.near_unsettled(tree, match @allowed {
    :easy => 0
    :medium => max_traced / 2
    :hard => max_traced - 1
  })

  for at, cells in near {
    if cells == 0 { continue }
    @planes.set_word(tree, at, sweep.turns_in_word(at))
    if @allowed is :easy { continue }
    to_east = (cells >> 1) | (near[at + 1] <<% 63)
    @joined[at] = [~(cells & to_east), ~(cells & near[at + @planes.words_per_row])]
    @groups.separate(u32(64 * at), tree.board.wires[64 * at..][..64])
  }
}

fn Solver.forget_steps(edit self) {
  @steps.clear()
  @findings.clear()
}

pub fn Solver.options(self, cell: Cell) -> Options { @planes.options(cell) }

pub inline fn Solver.undecided_sides(self, cell: Cell) -> Sides { @planes.undecided_sides(cell) }

pub fn Solver.first_unsettled(self, from: Cell) -> Cell? { @planes.first_unsettled(from) }

// Deduces all that the difficulty allows.
pub fn Solver.deduce(edit self, tree: Tree) {
  while not @deduce_some(tree, Int.max_value()) {}
}

// A part of the steps is small enough to stay in the cache.
const steps_per_part = 2048

// The same, but it passes on the steps and their findings in parts, and keeps none.
pub inline fn Solver.deduce_in_parts(edit self, tree: Tree, on_steps: fn([Step], [Finding])) {
  loop {
    is_done = @deduce_some(tree, steps_per_part)
    on_steps(@steps, @findings)
    @forget_steps()
    if is_done { return }
  }
}

// Returns false if it stopped early, once it had about this many steps.
fn Solver.deduce_some(edit self, tree: Tree, step_count: Int) -> Bool {
  while @steps.size < step_count {
    if not @fit(step_count) { return false }
    match @allowed {
      :easy => return true
      :medium => @join_new_wires(false)
      :hard => @join_new_wires(true)
    }

    finding = @next_loop(tree) else @next_seal(tree) else return true
    if finding.fault is :seals_group {
      @needed = :hard
    } else if @needed is :easy {
      @needed = :medium
    }

    @planes.rule_out(finding.cell, finding.supposed)
    @steps.push(Step { word: 0, cells: 0 })
    @findings.push(finding)
  }

  false
}

fn Solver.fit(edit self, max_visits: Int) -> Bool {
  is_cached = @planes.words.size <= cached_words
  @planes.propagate(max_visits, (at, cells) => {
    @steps.push(Step { word: u32(at), cells })

    // These cells are about to be joined.
    if is_cached { return }
    @groups.prefetch(64 * at + cells.trailing_zeros())
    @groups.prefetch(64 * at + cells.bit_width())
  })
}

// A board with this few words stays in the cache.
const cached_words = 1024

// Takes a cell's new tile from the tree. Its wires have to agree with all the edges that have been
// decided. Earlier deductions are kept, though they may have relied on the old tile.
pub fn Solver.replace_tile(edit self, tree: Tree, cell: Cell) {
  wires = tree.board.wires[cell]
  (old_count, new_count) = (@planes.wires(cell).count_ones(), wires.count_ones())
  @planes.set_options(cell, wires, fitting(tile.turns_of(wires), common_facts(@options(cell))))
  @forget_steps()
  if @allowed is :easy { return }
  @leaf_count += Int(new_count == 1) - Int(old_count == 1)
  group = @groups.add_open_ends(cell, new_count - old_count)
  @loop_suspects.push(Suspect { cell })
  if @allowed is :hard and is_nearly_sealed(group) {
    suspect_seals(@planes, group, cell, edit @seal_suspects)
  }
}

// Tells the solver how a tile lies, which it then doesn't have to deduce.
pub fn Solver.settle(edit self, cell: Cell) {
  wires = @planes.wires(cell)
  @planes.set_options(cell, wires, tile.only(wires))
  @forget_steps()
}

// Lays the wires that have become certain: a word's east wires, then its south wires, and so on.
inline fn Solver.join_new_wires(edit self, is_hard: Bool) {
  stride = u32(@planes.words_per_row) * 64
  var count: Size = 0
  while @planes.pop_changed() is some(at) {
    for i in 0..2 {
      (side, offset) = if i == 0 { (east, u32(1)) } else { (south, stride) }
      new_wires = @planes.words[at].certain(side) & ~@joined[at][i]
      @joined[at][i] |= new_wires
      count += list_cells(at, new_wires, edit @wires[count..], first => Wire {
        first,
        second: first + offset,
      })
    }

    if count >= wire_batch {
      @join_wires(count, is_hard)
      count = 0
    }
  }

  @join_wires(count, is_hard)
  @groups.finish()
}

fn Solver.join_wires(edit self, count: Size, is_hard: Bool) {
  wires = @wires[..count]
  if not is_hard {
    @groups.join(
      wires,
      false,
      @planes,
      (cell, start, end) => suspect_loops(@planes, cell, start, end, edit @loop_suspects),
      (_, _) => {},
    )
    return
  }

  @groups.join(
    wires,
    true,
    @planes,
    (cell, start, end) => suspect_loops(@planes, cell, start, end, edit @loop_suspects),
    (at, group) => { @made[at] = (group, wires[at].first) },
  )

  // The groups are sifted afterward, since a branch on each would be slow.
  var near_count: Size = 0
  for at in 0..count {
    made = @made[at]
    @made[near_count] = made
    near_count += Int(is_nearly_sealed(made.0))
  }

  for (group, member) in @made[..near_count] {
    suspect_seals(@planes, group, member, edit @seal_suspects)
  }
}

// Any loop that a wire makes possible needs a new wire at a tile of the smaller group.
inline fn suspect_loops(
  planes: Planes,
  moved: Cell,
  start: Cell,
  end: Cell,
  edit suspects: List<Suspect>,
) {
  suspects.push(Suspect { cell: moved, sides: planes.undecided_sides(moved), start, end })
}

// A group can only be sealed by one tile's turn if that tile has all of its open ends, or if it has
// one open end and that's next to the tile.
inline fn is_nearly_sealed(group: Group) -> Bool {
  (group.size() < max_traced) & (group.open_ends() > 0) & (group.open_ends() <= 3)
}

inline fn suspect_seals(planes: Planes, group: Group, member: Cell, edit suspects: List<Cell>) {
  holder = group.average_end(member)
  if planes.is_settled(holder) { return }
  suspects.push(holder)
  if group.open_ends() == 1 {
    stride = u32(planes.words_per_row) * 64
    for next in [holder - stride, holder + 1, holder + stride, holder - 1] { suspects.push(next) }
  }
}

// A suspect stays in its list until it has no more trials.
fn Solver.next_loop(edit self, tree: Tree) -> Finding? {
  while @loop_suspects.last() is some(suspect) {
    if suspect.sides != 0 {
      @name_neighbors(tree)
    } else if @loop_at(tree, suspect.cell) is some(finding) {
      return finding
    } else {
      _ = @loop_suspects.pop()
    }
  }

  none
}

fn Solver.loop_at(self, tree: Tree, cell: Cell) -> Finding? {
  if @planes.is_settled(cell) { return none }
  possible = possible_loops(tree, @planes, @groups, cell)
  loop_trial(tree, @planes, cell, possible, from => tree.feeder(from))
}

// Replaces the last join's suspects with those of their neighbors that may have a trial. Any trial
// that another gains from now on is found through the later join that gives it one.
fn Solver.name_neighbors(edit self, tree: Tree) {
  count = @loop_suspects.size
  Suspect { start, end, .. } = @loop_suspects[count - 1]
  var first = count
  while first > 0
      and @loop_suspects[first - 1].start == start
      and @loop_suspects[first - 1].end == end {
    first -= 1
  }

  @neighbors.clear()
  for at in first..count {
    moved = @loop_suspects[at].cell
    var unsettled: Sides = 0
    for side in 0..4 {
      unsettled |= u8(not @planes.is_settled(tree.beside(moved, side))) << side
    }

    tile.each_side(unsettled & @loop_suspects[at].sides, side => {
      cell = tree.beside(moved, Int(side))
      if possible_loops(tree, @planes, @groups, cell) != 0 {
        @neighbors.push(Neighbor { cell, moved })
      }
    })
  }

  if @keeps_order and are_beside_several(@neighbors) {
    @neighbors = @neighbors.filter(neighbor => @loop_at(tree, neighbor.cell) is not none)
    if are_beside_several(@neighbors) {
      @neighbors.sort_by(neighbor => walk_order(tree, start, neighbor.moved))
    }
  }

  @loop_suspects.truncate(first)
  for neighbor in @neighbors { @loop_suspects.push(Suspect { cell: neighbor.cell }) }
}

// Each moved tile's neighbors are listed together, so it's enough to compare the first and the
// last.
fn are_beside_several(neighbors: [Neighbor]) -> Bool {
  neighbors.size > 1 and neighbors[0].moved != neighbors[neighbors.size - 1].moved
}

// Sorts tiles as a depth-first walk from `start` meets them, if it tries west, south, east and then
// north.
fn walk_order(tree: Tree, start: Cell, cell: Cell) -> List<u8> {
  way = path(tree, start, cell)
  List.filled_by(way.size - 1, at => {
    var rank: u8 = 0
    for side in 0..4 {
      rank += u8(tree.beside(way[at], side) == way[at + 1]) * u8(3 - side)
    }

    rank
  })
}

fn Solver.next_seal(edit self, tree: Tree) -> Finding? {
  if @allowed is not :hard { return none }
  while @seal_suspects.last() is some(cell) {
    if @seal_at(tree, cell) is some(finding) { return finding }
    _ = @seal_suspects.pop()
  }

  while @first_unsettled(@untested) is some(cell) {
    @untested = cell
    if @seal_at(tree, cell) is some(finding) { return finding }
    @untested += 1
  }

  @untested = u32(tree.board.grid.cell_count())
  none
}

inline fn Solver.seal_at(self, tree: Tree, cell: Cell) -> Finding? {
  if @planes.is_settled(cell) { return none }
  seal_trial(tree, @planes, @groups, @leaf_count, cell)
}
