// Gives the solver a head start on a large board.
//
// A repair pass only needs to know where deduction gets stuck, and that doesn't depend on the order
// of the steps. So a sweep takes all the steps that it can, in whatever order is fastest: it fits
// tiles in blocks, makes the two commonest trials a block at a time, and repeats the other trials
// of earlier passes. It may miss some steps, but takes none that the solver wouldn't.
import ./blocks { Blocks }
import ./lessons { Lesson }
import ./paths { max_traced }
import ./solver { Difficulty }
import ./tree { Tree }
import ./trials { Finding }
import ./word

pub type Sweep {
  allowed: Difficulty,
  blocks: Blocks = Blocks(),
  // These are in the order of their blocks, and `starts` has where each block's begin.
  lessons: List<Lesson> = [],
  starts: List<u32> = [],
  new_lessons: List<Lesson> = [],
  // Whether each block may be able to go further, and whether it has unsettled tiles.
  is_stale: List<Bool> = [],
  is_open: List<Bool> = [],
  // A plane of the cells that the last sweep didn't settle.
  pub readonly unsettled: List<u64> = [],
}

pub fn Sweep.new(allowed: Difficulty) -> Sweep { Sweep { allowed } }

// The tree has to be as it was when the solver made the findings, and to have been swept before.
pub fn Sweep.learn(edit self, tree: Tree, findings: [Finding]) {
  for finding in findings {
    is_common = finding.group.size == if finding.fault is :closes_loop { 4 } else { 2 }
    if not is_common { @new_lessons.push(Lesson(tree, @blocks, finding)) }
  }
}

// How many rows of blocks below its own a lesson may look at.
const rows_ahead = 2

// Returns whether the solver can go on from here.
pub fn Sweep.run(edit self, tree: Tree) -> Bool {
  row_count = @blocks.cover(tree.board.grid)
  per_row = @blocks.per_row
  @sort_lessons()
  @is_stale.grow_to(@blocks.size(), false)
  @is_open.grow_to(@blocks.size(), false)

  // Each row of blocks is filled just before it's needed, so that it's still in the cache.
  for row in -rows_ahead..row_count {
    if row + rows_ahead < row_count { @blocks.fill_row(tree, row + rows_ahead) }
    if row < 0 { continue }
    (first, end) = ((row + 1) * per_row, (row + 2) * per_row)
    if @allowed is :hard {
      for at in first..end { @blocks.rule_out_pairs(at) }
    }

    for at in @starts[first]..@starts[end] { @lessons.prefetch(at) }
    @is_stale[first..end].fill(true)
    @settle_stale(first, end)
  }

  // A trial may have been waiting for a wire in another block.
  var open_blocks = List<u32>(), has_changed = true
  for at, is_open in @is_open {
    if is_open { open_blocks.push(u32(at)) }
  }

  while has_changed {
    has_changed = false
    for at in open_blocks {
      if not @try_trials(at) { continue }
      (@is_stale[at], has_changed) = (true, true)
      @settle_stale(at, @blocks.size())
    }

    open_blocks.retain(at => @is_open[at])
  }

  @note_unsettled(tree, open_blocks)
  @has_many_settled_leaves(tree)
}

// Drops the lessons that the last sweep didn't use, and merges in the new ones from the back.
fn Sweep.sort_lessons(edit self) {
  @lessons.retain(lesson => lesson.was_used)
  order =
    List.filled_by(@new_lessons.size, at => (u64(@new_lessons[at].block) << 32) | u64(at)).sorted()
  var old_count = @lessons.size
  @lessons.extend(@new_lessons)
  for done, key in reverse order {
    lesson = @new_lessons[u32.wrap(key)]
    while old_count > 0 and @lessons[old_count - 1].block > lesson.block {
      old_count -= 1
      @lessons[old_count + done + 1] = @lessons[old_count]
    }

    @lessons[old_count + done] = lesson
  }

  @new_lessons = []
  @starts.clear()
  for at, edit lesson in @lessons {
    (lesson.was_used, lesson.ready) = (false, 0)
    @starts.grow_to(lesson.block + 1, u32(at))
  }

  @starts.grow_to(@blocks.size() + 1, u32(@lessons.size))
}

// Always works on the first stale block, so that it stays within a few rows of them. None is before
// `first`, and it leaves those from `end` on.
fn Sweep.settle_stale(edit self, first: Int, end: Int) {
  per_row = @blocks.per_row
  var from = first, until = min(first + per_row, end)
  while @is_stale[from..until].find(true) is some(ahead) {
    at = from + ahead
    @is_stale[at] = false
    loop {
      @blocks.narrow(at)
      @is_open[at] = not @blocks.is_settled(at)
      if not (@is_open[at] and @try_trials(at)) { break }
    }

    sides = @blocks.stale_sides(at)
    for side, offset in [-per_row, 1, per_row, -1] {
      @is_stale[at + offset] |= (sides >> side) & 1 == 1
    }

    from = if @is_stale[at - per_row] { at - per_row } else { at - 1 }
    until = min(max(until, at + per_row + 1), end)
  }
}

// Returns whether a block has lost any turns, and so has to be narrowed again.
fn Sweep.try_trials(edit self, at: Int) -> Bool {
  @allowed is not :easy and (@blocks.rule_out_squares(at) or @apply_lessons(at))
}

fn Sweep.apply_lessons(edit self, at: Int) -> Bool {
  var has_changed = false
  for first in @starts[at]..@starts[at + 1] by 64 {
    edit lessons = @lessons[first..min(first + 64, @starts[at + 1])]

    // Most of them are sifted out without a branch.
    var candidates: u64 = 0
    for i, lesson in lessons { candidates |= u64(lesson.may_apply(@blocks)) << i }
    while candidates != 0 {
      has_changed |= lessons[candidates.trailing_zeros()].apply(edit @blocks)
      candidates &= candidates - 1
    }
  }

  has_changed
}

fn Sweep.note_unsettled(edit self, tree: Tree, open_blocks: [u32]) {
  @unsettled.clear()
  @unsettled.grow_to(tree.board.grid.word_count(), 0)
  for at in open_blocks {
    (block_row, column) = (at / @blocks.per_row - 1, at % @blocks.per_row)
    for row in 0..min(16, tree.board.grid.height + 2 - 16 * block_row) {
      [a, b, c] = @blocks.turns(at, row)
      place = ((16 * block_row + row) * @blocks.per_row + column) / 2
      @unsettled[place] |= u64(a | b | c) << (32 * (column % 2))
    }
  }
}

// A sealed group is only a trial if it leaves out a leaf, so with few leaves, the order of the
// steps may matter. A settled leaf is never replaced, so there will be more than any traced group
// has.
fn Sweep.has_many_settled_leaves(self, tree: Tree) -> Bool {
  var count = 0
  for at in tree.board.grid.words_per_row()..@unsettled.size {
    count += (word.leaves(tree.wires_in_word(at)) & ~@unsettled[at]).count_ones()
    if count > max_traced { return true }
  }

  false
}

// The planes for one, two and three turns of a word's cells.
pub fn Sweep.turns_in_word(self, at: Int) -> [u64; 3] {
  var turns = [u64(0); 3]
  if @unsettled[at] == 0 { return turns }
  spot = @blocks.spot(u32(64 * at))
  for half in 0..2 {
    for turn, cells in @blocks.turns(spot.block + half, spot.row) {
      turns[turn] |= u64(cells) << (32 * half)
    }
  }

  turns
}

// Returns a plane of the tiles that at most this many wires lead to from an unsettled one.
pub simd fn Sweep.near_unsettled(self, tree: Tree, wire_count: Int) -> List<u64> {
  row = tree.board.grid.words_per_row()
  var near = copy @unsettled, further = copy @unsettled
  for _ in 0..wire_count {
    size = near.size - 2 * row
    (above, below) = (near[..size], near[2 * row..][..size])
    (before, here, after) = (near[row - 1..][..size], near[row..][..size], near[row + 1..][..size])
    (north, south) = (tree.south[..size], tree.south[row..][..size])
    (east_before, east) = (tree.east[row - 1..][..size], tree.east[row..][..size])
    for at, edit cells in further[row..][..size] {
      from_west = ((here[at] & east[at]) <<% 1) | ((before[at] & east_before[at]) >> 63)
      from_east = ((here[at] >> 1) | (after[at] <<% 63)) & east[at]
      cells = here[at] | from_west | from_east | (above[at] & north[at]) | (below[at] & south[at])
    }

    swap(edit near, edit further)
  }

  near
}
