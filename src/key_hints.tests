import ./maker
import ./outline { Outline, Shape }
import ./plain
import ./samples { Magazine }
import ./solver { Difficulty }

test "a plain reader can verify each key hint, and ends at the solution" (
  shape: Shape,
  width: Magazine,
  height: Magazine,
  difficulty: Difficulty,
  seed: u64,
) {
  puzzle = maker.make(Outline.of_shape(shape, width, height), difficulty, seed) catch :no_board {
    return
  }

  grid = puzzle.board.grid
  var choices = plain.all_choices(plain.tiles_of(puzzle.board))
  for key in key_hints_for(puzzle) {
    plain.drop_misfits(edit choices)
    place = (grid.column(key.cell), grid.row(key.cell))
    (from, left) = (plain.listed(key.from), plain.listed(key.left))
    expect from == choices[place] and left.size < from.size
    for wires in from {
      expect left.has(wires) or match puzzle.trials[key.trial_at].fault {
        :closes_loop => plain.closes_loop(choices, place, wires)
        :seals_group => plain.seals_group(edit choices, place, wires)
      }
    }

    choices[place] = left
  }

  plain.drop_misfits(edit choices)
  for (column, row), left in choices {
    expect left == [Int(puzzle.solution[grid.cell(column, row)])]
  }
}

fn hard_square(side: Int) -> Puzzle {
  maker.make(Outline.of_shape(:rectangle, side, side), :hard, 1)
}

test "the key hints come to the same conclusions as the whole list's, in the same order" {
  puzzle = hard_square(each(7, 10, 40, 130))
  expect key_hints_for(puzzle).map(key => (key.cell, key.left))
    == puzzle.hints.filter(hint => hint.has_trial()).map(hint => (hint.cell(), hint.left()))
}

test "key hints are refused if they stop short, come too early or say nothing new" {
  puzzle = hard_square(10)
  (board, trials, solution) = (puzzle.board, puzzle.trials, puzzle.solution)
  hints = puzzle.hints.filter(hint => hint.has_trial())
  expect follow(board, [], hints, trials, solution) is not none
  expect follow(board, [], hints[..14], trials[..14], solution) is none
  expect follow(board, [], hints.reversed(), trials.reversed(), solution) is none
  expect follow(board, [], hints + [hints[14]], trials + [trials[14]], solution) is none
}
