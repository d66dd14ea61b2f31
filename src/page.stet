// Lays out a puzzle's page, a part at a time.
import ./grid { Cell, Grid }
import ./hint { Hint }
import ./key_hints { KeyHint, key_hints_for }
import ./picture
import ./puzzle { Puzzle }
import ./rules { is_hint_at, trial_count }
import ./sheet { Sheet }
import ./tile { Sides }
import ./wording { Cited, Latest, Names }

// A part is small enough to stay in the cache until it has been printed.
const hints_per_part = 128
const cells_per_part = 2000

const instructions: List<Text> = [
  "Turn the tiles until the supply {picture.supply} reaches every lamp {picture.lamp},",
  "with no loose ends and no loops. North is up.",
]

// Returns the lines between the title and the board.
pub fn introduction(grid: Grid, given: [Cell]) -> List<Text> {
  claim before wording.series(listed, _) {
    listed.size == given.size
      and every at in 0..given.size { listed[at].bytes == grid.spelling(given[at]) }
  }

  if given.is_empty() { return instructions }
  names = given.map(cell => grid.name(cell))
  instructions + ["Already turned the right way: {wording.series(names, "and")}."]
}

// Key hints are just those that rule out a loop or a sealed group.
pub table HintKind | heading: Str {
  full             | "Hints"
  key              | "Key hints"
}

// Returns the line that comes between the heading and the hints.
pub fn preface(puzzle: Puzzle, kind: HintKind) -> Str? {
  if kind is :full { return none }
  if puzzle.trials.is_empty() {
    "Fitting tiles to their neighbors and the border solves this board."
  } else {
    "Before each hint, and after the last, fit tiles to their neighbors and the border until stuck."
  }
}

// Prints the board, its first hints, and perhaps its solution.
pub fn print_page<E>(
  puzzle: Puzzle,
  title: Str,
  kind: HintKind,
  hint_count: Size,
  has_solution: Bool,
  print: fn([u8]) fails E,
) {
  // The lines are numbered from 1, and each has the hint and the trial that were checked together.
  claim before wording.put_line(_, _, number, hint, _, trial) {
    number == wording.put_line.calls.size + 1
      and is_hint_at(puzzle.hints, puzzle.trials, number - 1, hint, trial)
  }

  claim if succeeds {
    wording.put_line.calls.size
      == if kind is :full { min(hint_count, puzzle.hints.size) } else { 0 }
  }

  // The same goes for key hints.
  claim before wording.write_key_hint(_, number, key, trial, _) {
    number == wording.write_key_hint.calls.size + 1 and any key_hints_for(checked) returned all {
      checked == puzzle
        and number <= all.size
        and key == all[number - 1]
        and trial == puzzle.trials[key.trial_at]
    }
  }

  claim if succeeds {
    wording.write_key_hint.calls.size
      == if kind is :key { min(hint_count, key_hints_for(puzzle).size) } else { 0 }
  }

  // Just the puzzle's given tiles are listed.
  claim before introduction(grid, listed) { grid == puzzle.board.grid and listed == puzzle.given }
  claim if succeeds { introduction.calls.size == 1 }

  // These are checked before anything is printed.
  keys = if kind is :key and hint_count > 0 { key_hints_for(puzzle) } else { List<KeyHint>() }
  var sheet = Sheet()
  sheet.add_text("{title}\n{introduction(puzzle.board.grid, puzzle.given).join("\n")}\n\n")
  print_picture(puzzle, puzzle.board.wires, edit sheet, print)

  if hint_count > 0 {
    sheet.add_text("\n{kind.heading}\n\n")
    if preface(puzzle, kind) is some(line) { sheet.add_text("{line}\n") }
    if not keys.is_empty() { sheet.add_text("\n") }
    match kind {
      :full => print_hints(puzzle, puzzle.hints.first_items(hint_count), edit sheet, print)
      :key => print_key_hints(puzzle, keys.first_items(hint_count), edit sheet, print)
    }
  }

  if has_solution {
    sheet.add_text("\nSolution\n\n")
    print_picture(puzzle, puzzle.solution, edit sheet, print)
  }

  print(sheet.text())
}

// Returns the hints that `print_page` would print.
pub fn hint_lines(puzzle: Puzzle, kind: HintKind, count: Size) -> List<Text> {
  var sheet = Sheet(), bytes = List<u8>()
  match kind {
    :full =>
      print_hints(puzzle, puzzle.hints.first_items(count), edit sheet, part => bytes.extend(part))
    :key => {
      keys = key_hints_for(puzzle)
      print_key_hints(puzzle, keys.first_items(count), edit sheet, part => bytes.extend(part))
    }
  }

  bytes.extend(sheet.text())
  text = bytes.into_text() else panic("a hint isn't text")
  text.lines().map(line => copy line)
}

fn print_picture<E>(puzzle: Puzzle, wiring: [Sides], edit sheet: Sheet, print: fn([u8]) fails E) {
  grid = puzzle.board.grid
  rows = cells_per_part.ceil_div(grid.width)
  for start in 0..grid.height by rows {
    picture.draw(puzzle.board, wiring, start, min(start + rows, grid.height), edit sheet)
    sheet.print_blocks(print)
  }
}

fn print_hints<E>(puzzle: Puzzle, hints: [Hint], edit sheet: Sheet, print: fn([u8]) fails E) {
  claim if succeeds { wording.put_line.calls.size == hints.size }
  claim before wording.put_line(_, _, number, hint, _, trial) {
    number == wording.put_line.calls.size + 1
      and is_hint_at(hints, puzzle.trials, number - 1, hint, trial)
  }

  names = Names(puzzle.board)
  var latest = Latest(puzzle.board.grid, hints.size)
  var cited = [Cited {}; hints_per_part]
  var trial_at = 0
  for start in 0..hints.size by hints_per_part {
    invariant trial_at == trial_count(hints[..start]) and wording.put_line.calls.size == start

    part = hints[start..].first_items(hints_per_part)
    latest.cite(hints[start..], start + 1, edit cited[..part.size])
    trial_at += wording.write_hints(
      names,
      part,
      start + 1,
      cited,
      puzzle.trials[trial_at..],
      edit sheet,
    )
    sheet.print_blocks(print)
  }
}

fn print_key_hints<E>(puzzle: Puzzle, keys: [KeyHint], edit sheet: Sheet, print: fn([u8]) fails E) {
  claim if succeeds { wording.write_key_hint.calls.size == keys.size }
  claim before wording.write_key_hint(_, number, key, trial, _) {
    number == wording.write_key_hint.calls.size + 1
      and number <= keys.size
      and key == keys[number - 1]
      and key.trial_at < puzzle.trials.size
      and trial == puzzle.trials[key.trial_at]
  }

  names = Names(puzzle.board)
  for at, key in keys {
    wording.write_key_hint(names, at + 1, key, puzzle.trials[key.trial_at], edit sheet)
    sheet.print_blocks(print)
  }
}
