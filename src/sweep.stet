// Gives the solver a head start on a large board.
//
// A repair pass only needs to know where deduction gets stuck, and that doesn't depend on the order
// of the steps. So a sweep takes all the steps that it can, in whatever order is fastest: it fits
// tiles in blocks, and repeats the trials of earlier passes. It may miss some, but takes none that
// the solver wouldn't.
import ./blocks { Blocks }
import ./lessons { Lesson }
import ./paths { max_traced }
import ./tree { Tree }
import ./trials { Finding }
import ./word

pub type Sweep {
  blocks: Blocks = Blocks(),
  // These are in the order of their blocks, and `starts` has where each block's begin.
  lessons: List<Lesson> = [],
  starts: List<u32> = [],
  new_lessons: List<Lesson> = [],
  // Whether each block may be able to go further.
  is_stale: List<Bool> = [],
  // A plane of the cells that the last sweep didn't settle.
  pub readonly unsettled: List<u64> = [],
}

pub fn Sweep.new() -> Sweep { Sweep {} }

// The tree has to be as it was when the solver made the findings, and to have been swept before.
pub fn Sweep.learn(edit self, tree: Tree, findings: [Finding]) {
  for finding in findings { @new_lessons.push(Lesson(tree, @blocks, finding)) }
}

// Returns whether the solver can go on from here.
pub fn Sweep.run(edit self, tree: Tree) -> Bool {
  @blocks.restart(tree)
  @sort_lessons()
  (first, end) = (@blocks.per_row, @blocks.size() - @blocks.per_row)
  @is_stale.grow_to(@blocks.size(), false)
  @is_stale[first..end].fill(true)
  @settle_stale()

  // A lesson may have been waiting for a wire in another block.
  var open_blocks = List<u32>(), has_changed = true
  for at in first..end {
    if not @blocks.is_settled(at) { open_blocks.push(u32(at)) }
  }

  while has_changed {
    has_changed = false
    for at in open_blocks {
      if @apply_lessons(at) { (@is_stale[at], has_changed) = (true, true) }
    }

    @settle_stale()
    open_blocks.retain(at => not @blocks.is_settled(at))
  }

  @note_unsettled(tree, open_blocks)
  @has_many_settled_leaves(tree)
}

// Drops the lessons that the last sweep didn't use, and merges in the new ones from the back.
fn Sweep.sort_lessons(edit self) {
  @lessons.retain(lesson => lesson.was_used)
  order =
    List.filled_by(@new_lessons.size, at => (u64(@new_lessons[at].block) << 32) | u64(at)).sorted()
  var old_count = @lessons.size
  @lessons.extend(@new_lessons)
  for done, key in reverse order {
    lesson = @new_lessons[u32.wrap(key)]
    while old_count > 0 and @lessons[old_count - 1].block > lesson.block {
      old_count -= 1
      @lessons[old_count + done + 1] = @lessons[old_count]
    }

    @lessons[old_count + done] = lesson
  }

  @new_lessons = []
  @starts.clear()
  for at, edit lesson in @lessons {
    lesson.was_used = false
    @starts.grow_to(lesson.block + 1, u32(at))
  }

  @starts.grow_to(@blocks.size() + 1, u32(@lessons.size))
}

// Always works on the first stale block, so that it stays within a few rows of them.
fn Sweep.settle_stale(edit self) {
  per_row = @blocks.per_row
  var from = 0
  while @is_stale[from..].find(true) is some(ahead) {
    at = from + ahead
    @is_stale[at] = false
    @blocks.narrow(at)
    while @apply_lessons(at) { @blocks.narrow(at) }
    sides = @blocks.stale_sides(at)
    for side, offset in [-per_row, 1, per_row, -1] {
      @is_stale[at + offset] |= (sides >> side) & 1 == 1
    }

    from = if @is_stale[at - per_row] { at - per_row } else { at - 1 }
  }
}

fn Sweep.apply_lessons(edit self, at: Int) -> Bool {
  var has_changed = false
  for edit lesson in @lessons[@starts[at]..@starts[at + 1]] {
    has_changed |= lesson.apply(edit @blocks)
  }

  has_changed
}

fn Sweep.note_unsettled(edit self, tree: Tree, open_blocks: [u32]) {
  @unsettled.clear()
  @unsettled.grow_to(tree.board.grid.word_count(), 0)
  for at in open_blocks {
    (block_row, column) = (at / @blocks.per_row - 1, at % @blocks.per_row)
    for row in 0..min(16, tree.board.grid.height + 2 - 16 * block_row) {
      [a, b, c] = @blocks.turns(at, row)
      place = ((16 * block_row + row) * @blocks.per_row + column) / 4
      @unsettled[place] |= u64(a | b | c) << (16 * (column % 4))
    }
  }
}

// A sealed group is only a trial if it leaves out a leaf, so with few leaves, the order of the
// steps may matter. A settled leaf is never replaced, so there will be more than any traced group
// has.
fn Sweep.has_many_settled_leaves(self, tree: Tree) -> Bool {
  var count = 0
  for at in tree.board.grid.words_per_row()..@unsettled.size {
    count += (word.leaves(tree.wires_in_word(at)) & ~@unsettled[at]).count_ones()
    if count > max_traced { return true }
  }

  false
}

// The planes for one, two and three turns of a word's cells.
pub fn Sweep.turns_in_word(self, at: Int) -> [u64; 3] {
  var turns = [u64(0); 3]
  if @unsettled[at] == 0 { return turns }
  spot = @blocks.spot(u32(64 * at))
  for quarter in 0..4 {
    for turn, cells in @blocks.turns(spot.block + quarter, spot.row) {
      turns[turn] |= u64(cells) << (16 * quarter)
    }
  }

  turns
}

// Returns a plane of the tiles that at most this many wires lead to from an unsettled one.
pub simd fn Sweep.near_unsettled(self, tree: Tree, wire_count: Int) -> List<u64> {
  row = tree.board.grid.words_per_row()
  var near = copy @unsettled, further = copy @unsettled
  for _ in 0..wire_count {
    size = near.size - 2 * row
    (above, below) = (near[..size], near[2 * row..][..size])
    (before, here, after) = (near[row - 1..][..size], near[row..][..size], near[row + 1..][..size])
    (north, south) = (tree.south[..size], tree.south[row..][..size])
    (east_before, east) = (tree.east[row - 1..][..size], tree.east[row..][..size])
    for at, edit cells in further[row..][..size] {
      from_west = ((here[at] & east[at]) <<% 1) | ((before[at] & east_before[at]) >> 63)
      from_east = ((here[at] >> 1) | (after[at] <<% 63)) & east[at]
      cells = here[at] | from_west | from_east | (above[at] & north[at]) | (below[at] & south[at])
    }

    swap(edit near, edit further)
  }

  near
}
