// Checks that a puzzle is the one that the editor asked for.
import masks
import ./board { Board }
import ./hint { Trial }
import ./outline { Outline }
import ./rules { fills, suits }
import ./solver { Difficulty }

pub simd fn has_outline(board: Board, outline: Outline) -> Bool {
  claim if result { fills(board, outline) }

  if board.grid != outline.grid or board.wires.size != 64 * outline.tiles.size { return false }
  for at, expected in outline.tiles {
    cells = board.wires[64 * at..][..64]
    if masks.bitmask_x64(k => cells[k] != 0) != expected { return false }
  }

  true
}

pub fn has_difficulty(trials: [Trial], difficulty: Difficulty) -> Bool {
  claim result == suits(trials, difficulty)

  if trials.any(trial => trial.fault is :seals_group) { return difficulty is :hard }
  if trials.is_empty() { difficulty is :easy } else { difficulty is :medium }
}
