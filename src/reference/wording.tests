// Puts hints into English.
import ../board { Board }
import ../grid { Cell }
import ./hint { Hint, Trial }
import ./picture { glyph }
import ../tile { Options, Side, Sides, common_facts, each_option, each_side, turns_of }

pub fn write_hints<E>(board: Board, hints: [Hint], print_line: fn(Str) fails E) {
  // The number of the latest hint about each tile, or 0 if there hasn't been one.
  var latest = List.filled(board.wires.size, 0), line = ""
  for at, hint in hints {
    line.clear()
    line.add("{at + 1}. The {tile_name(board, hint.cell)} at ")
    line.add(board.grid.name(hint.cell))
    add_premises(board, hint, latest, edit line)
    if hint.trial is some(trial) { add_trial(board, trial, edit line) }
    add_conclusion(hint.left, edit line)
    print_line(line)
    latest[hint.cell] = at + 1
  }
}

fn tile_name(board: Board, cell: Cell) -> Str {
  if cell == board.supply { return "supply" }
  match board.wires[cell] {
    1 | 2 | 4 | 8 => "lamp"
    5 | 10 => "straight"
    3 | 6 | 9 | 12 => "elbow"
    7 | 11 | 13 | 14 => "tee"
    else => panic("only a tile that can be turned has a hint")
  }
}

// Finishes the sentence that names the tile.
fn add_premises(board: Board, hint: Hint, latest: [Int], edit line: Text) {
  grid = board.grid
  var border: Sides = 0
  each_side(hint.facts.bare, side => {
    if board.wires[grid.neighbor(hint.cell, side)] == 0 { border |= side.bit }
  })

  neighbors = hint.facts.sides() & ~border
  is_narrowed = hint.from != turns_of(board.wires[hint.cell])
  var series = Series { size: Int(is_narrowed) + Int(border != 0) + neighbors.count_ones() }
  line.add(if series.size == 0 { " needs a closer look" } else { " " })
  if is_narrowed {
    series.next(edit line)
    line.add("is ")
    add_options(hint.from, edit line)
    line.add(" (hint {latest[hint.cell]})")
  }

  var verb = "has "[..]
  if border != 0 {
    series.next(edit line)
    line.add("{replace(edit verb, "")}the border to its ")
    add_sides(border, "and", edit line)
  }

  each_side(neighbors, side => {
    next = grid.neighbor(hint.cell, side)
    series.next(edit line)
    line.add(replace(edit verb, ""))
    line.add(if tile.has(hint.facts.wired, side) { "a wire from " } else { "no wire from " })
    line.add(grid.name(next))

    // A cross is the only tile that tells its neighbors anything before it has had a hint.
    if latest[next] == 0 { line.add(" (a cross)") } else { line.add(" (hint {latest[next]})") }
  })

  line.add(".")
}

fn add_trial(board: Board, trial: Trial, edit line: Text) {
  line.add(" Pointing ")
  add_sides(trial.supposed, "and", edit line)
  line.add(match trial.fault {
    :closes_loop => " would close a loop through "
    :seals_group => " would seal off "
  })

  var series = Series { size: trial.group.size }
  for member in trial.group {
    series.next(edit line)
    line.add(board.grid.name(member))
  }

  line.add(".")
}

fn add_conclusion(left: Options, edit line: Text) {
  facts = common_facts(left)
  if left.count_ones() == 1 {
    line.add(" So it points ")
    add_sides(facts.wired, "and", edit line)
    line.add(": {glyph(facts.wired)}.")
    return
  }

  line.add(" So it is ")
  add_options(left, edit line)
  if facts.wired != 0 {
    line.add(", and points ")
    add_sides(facts.wired, "and", edit line)
  }

  if facts.bare != 0 {
    line.add(if facts.wired != 0 { " but not " } else { ", and doesn't point " })
    add_sides(facts.bare, "or", edit line)
  }

  line.add(".")
}

fn add_sides(sides: Sides, conjunction: Str, edit line: Text) {
  var series = Series { size: sides.count_ones(), conjunction }
  each_side(sides, side => {
    series.next(edit line)
    line.add(side.name)
  })
}

fn add_options(options: Options, edit line: Text) {
  var series = Series { size: options.count_ones(), conjunction: "or" }
  each_option(options, wires => {
    series.next(edit line)
    line.add(glyph(wires))
  })
}

// Punctuates a list such as "a, b and c".
type Series { size: Int, conjunction: Str = "and", done: Int = 0 }

// Adds what comes before the next item.
fn Series.next(edit self, edit line: Text) {
  if @done > 0 {
    if @done < @size - 1 { line.add(", ") } else { line.add(" {@conjunction} ") }
  }

  @done += 1
}
