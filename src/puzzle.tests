import ./hint { Hints }
import ./plain
import ./reference/hints { reference_hints }
import ./samples { needs_fitting, needs_loop, needs_seal, two_solutions }

fn passes(outline: Outline, difficulty: Difficulty, board: Board, hints: Hints) -> Bool {
  Puzzle.checked(outline, difficulty, board, hints.list, hints.trials, board.wires) is not none
}

// Lists the difficulties that a board could be published at.
fn published_as(rows: [Str]) -> List<Difficulty> {
  (outline, board) = (plain.outline_of(rows), plain.board_of(rows))
  hints = reference_hints(board, :hard)
  Difficulty.all.filter(difficulty => passes(outline, difficulty, board, hints))
}

test "a board is published only if it has one solution" {
  expect published_as(needs_loop) != []
  expect published_as(two_solutions) == []
}

test "a board is published only at the difficulty of its hints" {
  expect published_as(needs_fitting) == [:easy]
  expect published_as(needs_loop) == [:medium]
  expect published_as(needs_seal) == [:hard]
}

test "a sound board isn't published for another outline" {
  board = plain.board_of(needs_fitting)
  expect not passes(Outline.of_shape(:rectangle, 3, 2), :easy, board, reference_hints(board, :easy))
}

test "a board whose tiles are all forced into a loop isn't published" {
  board = plain.board_of(["┌┐", "└┘"])
  hints = reference_hints(board, :easy)
  expect check_hints.lead_to(board, hints.list, hints.trials, board.wires)
  expect not passes(Outline.of_shape(:rectangle, 2, 2), :easy, board, hints)
}

test "a board with a tile in the padding isn't published" {
  var board = plain.board_of(["╶─"])
  board.wires[board.supply + 2] = 8
  expect check_solution.solves(board, board.wires) and not has_blank_padding(board)
  expect not passes(Outline.of_shape(:rectangle, 2, 1), :easy, board, reference_hints(board, :easy))
}

test "a hint may name 24 tiles and no more" {
  board = plain.board_of(needs_loop)
  var hints = reference_hints(board, :medium)
  size = each(24, 25)

  // A tile that's named again changes nothing else that's checked.
  again = hints.trials[0].group[0]
  hints.trials[0].group.grow_to(size, again)
  expect passes(plain.outline_of(needs_loop), :medium, board, hints) == (size == 24)
}

test "only a tile that lies as in the solution is published as given" {
  (outline, solved) = (plain.outline_of(needs_fitting), plain.board_of(needs_fitting))
  hints = reference_hints(solved, :easy)
  (right, wrong, gap) = (solved.grid.cell(0, 0), solved.grid.cell(2, 0), solved.grid.cell(0, 1))
  var board = copy solved
  board.wires[wrong] = tile.turned(board.wires[wrong], 1)
  cell = each(right, wrong, gap)
  puzzle = Puzzle.checked(outline, :easy, board, hints.list, hints.trials, solved.wires, [cell])
  expect (puzzle is not none) == (cell == right)
}
