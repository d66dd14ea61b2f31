// Turns the solver's steps into hints, and leaves out the ones that lead nowhere.
import ./board { Board }
import ./grid { Cell }
import ./hint { Hint, Hints, Trial, Ways, unused_bit, ways_left, ways_of }
import ./planes { list_cells }
import ./reasons { fit_reason, trial_reason }
import ./solver { Step }
import ./tile { turns_of }
import ./trials { Finding }

// Cells are explained once there are this many. The last step may have added a word of them.
const cell_batch = 256
const cell_room = cell_batch + 64 + 4

// How many hints ahead a loop asks for the memory that it will need.
const look_ahead = 32

// This keeps its lists from one board to the next.
pub type Explainer {
  stride: u16 = 0,
  // What the hints so far have shown about each cell.
  known: List<Ways> = [],
  hints: List<Hint> = [],
  // There's one for each hint that has a trial.
  findings: List<Finding> = [],
  // Scratch space for a batch.
  cells: List<Cell> = List.filled(cell_room, 0),
  batch: List<Hint> = List.filled(cell_room, Hint(0, 0)),
}

pub fn Explainer.new() -> Explainer { Explainer {} }

const all_ways: List<Ways> = List.filled_by(16, wires => ways_of(turns_of(u8(wires))))

pub simd fn Explainer.start(edit self, board: Board) {
  @stride = board.grid.stride
  @hints.clear()
  @findings.clear()
  @known.grow_to(board.wires.size, 0)
  var table = [u8(0); 16]
  for wires in 0..16 { table[wires] = all_ways[wires] }
  edit known = @known[..board.wires.size]
  for cell, wires in board.wires { known[cell] = table[wires] & 63 }
}

// Adds a hint for each step that says something new. The findings are those that the steps stand
// for.
pub fn Explainer.add(edit self, steps: [Step], findings: [Finding]) {
  var count: Size = 0, finding_count = 0
  for step in steps {
    count += list_cells(step.word, step.cells, edit @cells[count..], cell => cell)
    @known.prefetch(64 * Int(step.word) - @stride)
    @known.prefetch(64 * Int(step.word) + @stride)
    if (count < cell_batch) & (step.cells != 0) { continue }
    @add_fits(replace(edit count, 0))
    if step.cells == 0 {
      @add_trial(findings[finding_count])
      finding_count += 1
    }
  }

  @add_fits(count)
}

inline fn around(known: [Ways], cell: Cell, stride: u16) -> [Ways; 4] {
  at = Int(cell)
  [known[at - stride], known[at + 1], known[at + stride], known[at - 1]]
}

fn Explainer.add_fits(edit self, count: Size) {
  edit known = @known[..]
  edit batch = @batch[..count]
  stride = @stride
  for at, cell in @cells[..count] {
    reason = fit_reason(known[cell], around(known, cell, stride))
    batch[at] = Hint(cell, reason)
    known[cell] = ways_left(reason)
  }

  // A step that says nothing new has no facts.
  kept = keep_if(edit batch, hint => hint.sides() != 0)
  @hints.extend(batch[..kept])
}

// Moves the hints that pass a test to the front, with no branch, and returns how many there are.
inline fn keep_if(edit hints: [Hint], test: fn(Hint) -> Bool) -> Size {
  var kept: Size = 0
  for at in 0..hints.size {
    hint = hints[at]
    hints[kept] = hint
    kept += Int(test(hint))
  }

  kept
}

fn Explainer.add_trial(edit self, finding: Finding) {
  cell = finding.cell
  is_seal = finding.fault is :seals_group
  reason = trial_reason(@known[cell], around(@known, cell, @stride), finding.supposed, is_seal)
  if replace(edit @known[cell], ways_left(reason)) == ways_left(reason) { return }
  @hints.push(Hint(cell, reason))
  @findings.push(finding)
}

// Works backward, keeping the hint that settles each tile and the hints that a kept one relies on.
// It returns how many of those have a trial. No more steps can be added after this.
pub fn Explainer.mark_unused(edit self) -> Int {
  // The bytes of `known` aren't needed any more, so they say whether a cell's next hint is wanted.
  edit is_wanted = @known[..]
  is_wanted.fill(1)
  edit hints = @hints[..]
  stride = Int(@stride)
  var finding_at = @findings.size, trial_count = 0
  for at in reverse 0..hints.size {
    coming = Int(hints[max(at - look_ahead, 0)].cell())
    is_wanted.prefetch(coming - stride)
    is_wanted.prefetch(coming + stride)
    hint = hints[at]
    cell = Int(hint.cell())
    is_kept = is_wanted[cell]
    hints[at].reason = hint.reason | (u16(is_kept ^ 1) << unused_bit)
    is_wanted[cell - stride] |= is_kept & hint.sides()
    is_wanted[cell + 1] |= is_kept & (hint.sides() >> 1)
    is_wanted[cell + stride] |= is_kept & (hint.sides() >> 2)
    is_wanted[cell - 1] |= is_kept & (hint.sides() >> 3)
    if hint.has_trial() {
      finding_at -= 1
      trial_count += is_kept
      for member in @findings[finding_at].group.tiles() { is_wanted[member] |= is_kept }

      // A finding with nothing supposed is left out too.
      @findings[finding_at].supposed *= is_kept
    }

    // The tile's own wires in a trial are also known from their other ends.
    is_wanted[cell] = is_kept & u8(hint.is_narrowed())
  }

  trial_count
}

// Returns the hints that `mark_unused` kept.
pub fn Explainer.into_hints(take self) -> Hints {
  var list = take @hints
  list.truncate(keep_if(edit list, hint => hint.reason & (1 << unused_bit) == 0))
  trials = @findings.filter_map(finding => {
    if finding.supposed == 0 { return none }
    var group = copy finding.group.tiles()
    if finding.fault is :seals_group { group.sort() }
    Trial { supposed: finding.supposed, fault: finding.fault, group }
  })

  Hints { list, trials }
}
