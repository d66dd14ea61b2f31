import ./hint { Fault, Trial, options_of }
import ./key_hints { KeyHint }
import ./maker
import ./outline { Outline }
import ./sheet { Sheet }
import ./solver { Difficulty }
import ./wording { Names }

const longest_title = "Turn the Wires Home (medium, seed 18446744073709551615)"

fn puzzle_of(width: Int, height: Int, difficulty: Difficulty) -> Puzzle {
  maker.make(Outline.of_shape(:rectangle, width, height), difficulty, 1)
}

test "a page has room for 28 columns and 40 rows, and so has the solution's" {
  expect has_room_for_board(Grid(25, 25), longest_title)
    and has_room_for_board(Grid(28, 40), longest_title)
  expect not has_room_for_board(Grid(29, 40), longest_title)
    and not has_room_for_board(Grid(28, 41), longest_title)
  expect solution_page(puzzle_of(28, 40, :easy), longest_title).contains(">Solution</text>")
}

test "no key hint of a 10 by 10 takes more than three lines, and 16 of those fit" {
  set_time_limit(120s)
  board = puzzle_of(10, 10, :easy).board
  names = Names(board)

  // These are the 24 longest names that one group could have.
  group = List.filled_by(24, at => board.grid.cell(at % 10, 9 - at / 10))
  fault = each(Fault.all)
  for ways in 0..u8(64) {
    from = options_of(ways)
    for supposed in 1..u8(15) {
      trial = Trial { supposed, fault, group }
      key = KeyHint { cell: group[0], from, left: trial.survivors(from), trial_at: 0 }
      if key.left == 0 or key.left == from { continue }
      var sheet = Sheet()
      wording.write_key_hint(names, 16, key, trial, edit sheet)

      // Any tile may be the supply, whose name is three letters longer than a tee's.
      hint = sheet.text().utf8_lossy().trim().replace(" the ", " the big")
      expect wrap(:body, hint, indent: 4).size <= 3
    }
  }

  lines = hint_lines(puzzle_of(10, 10, :hard), HintChoice { kind: :key, limit: 1 })
      .filter(line => line.style is not :body)
    + List.filled(16 * 3, Line { style: :body, indent: 0, text: "text" })
  expect lines.size == 2 + 48
    and arrange(opening(longest_title, board.grid, []), board.grid, lines) is not none
}

test "a page with too many hints says just how many would fit" {
  (puzzle, kind) = each(
    (puzzle_of(10, 10, :hard), HintKind.full),
    (puzzle_of(25, 25, :hard), HintKind.key),
    (puzzle_of(4, 40, :easy), HintKind.key),
  )

  most = most_hints(puzzle, "Title", kind)
  fullest = puzzle_page(puzzle, "Title", HintChoice { kind, limit: most })
  expect fullest.contains(kind.heading) == (most > 0)
  too_many: [Size?; 3] = [most + 1, puzzle.hints.size, none]
  for limit in too_many {
    expect puzzle_page(puzzle, "Title", HintChoice { kind, limit }) fails TooManyHints { most }
  }
}

test "the given tiles are listed and shaded on the puzzle's page, and not on the solution's" {
  outline = Outline.of_shape(:rectangle, 10, 10)
  given = List.filled_by(40, at => outline.grid.cell(at % 10, at / 10))
  puzzle = maker.make(outline, :easy, 1, given)
  page = puzzle_page(puzzle, "Title", HintChoice { kind: :full, limit: 0 })
  expect page.contains(">Already turned the right way: A1, B1, ") and page.contains(">and J4.<")
  expect page.count(`class="given"`) == 40
  expect solution_page(puzzle, "Title") == solution_page(puzzle_of(10, 10, :easy), "Title")
}

test "the largest board has room for one line of given tiles" {
  grid = Grid(28, 40)
  given = List.filled_by(20, column => grid.cell(column, 0))
  expect has_room_with_list(grid, longest_title, given[..10])
    and not has_room_with_list(grid, longest_title, given)
}
