// The puzzle's rules, written slowly from SPEC.md for the tests. It shares no logic with the
// program: a tile is just a number with a bit for north, east, south and west.
import ./board { Board }
import ./grid { Grid }
import ./outline { Outline }
import ./tile { Side, Sides }
import ./tree { Tree }

pub type Place = (Int, Int)
pub type Tiles = Map<Place, Int>

pub fn tiles_of(board: Board) -> Tiles {
  var tiles = Tiles()
  for row in 0..board.grid.height {
    for column in 0..board.grid.width {
      wires = board.wires[board.grid.cell(column, row)]
      if wires != 0 { tiles[(column, row)] = wires }
    }
  }

  tiles
}

pub fn beside(place: Place, side: Int) -> Place {
  (place.0 + [0, 1, 0, -1][side], place.1 + [-1, 0, 1, 0][side])
}

pub fn points(wires: Int, side: Int) -> Bool { (wires >> (side % 4)) % 2 == 1 }

// A connected board has no loops if it has one wire fewer than it has tiles.
pub fn is_solved(tiles: Tiles) -> Bool {
  var reached = [tiles.keys()[0]].map(place => place), at = 0, ends = 0
  while at < reached.size {
    for side in 0..4 {
      if not points(tiles[reached[at]], side) { continue }
      next = beside(reached[at], side)
      if not points(tiles.get(next) else 0, side + 2) { return false }
      reached.push_unique(next)
      ends += 1
    }

    at += 1
  }

  reached.size == tiles.size and ends == 2 * (tiles.size - 1)
}

// Reads rows of box-drawing characters. The first tile is the supply.
pub fn board_of(rows: [Str]) -> Board {
  grid = Grid.new(rows[0].char_count(), rows.size)
  var wires = List.filled(grid.cell_count(), Sides(0))
  for row, text in rows {
    for column, symbol in text.char_list() {
      found = " ╵╶└╷│┌├╴┘─┴┐┤┬┼".char_list().find(symbol) else panic("not a tile")
      wires[grid.cell(column, row)] = u8(found)
    }
  }

  supply = wires.find_where(tile => tile != 0) else panic("no tiles")
  Board { grid, wires, supply: u32(supply) }
}

pub fn outline_of(rows: [Str]) -> Outline {
  drawing =
    rows.map(row => row.char_list().map(symbol => if symbol == ' ' { "." } else { "#" }).join(""))
  Outline.of_drawing(drawing.join("\n"))
}

// The rows have to show a solved board.
pub fn tree_of(rows: [Str]) -> Tree {
  board = board_of(rows)
  var feeds = List.filled(board.wires.size, u8(0))
  var reached = [board.supply].map(cell => cell)
  var at = 0
  while at < reached.size {
    for side in Side.all {
      next = board.grid.neighbor(reached[at], side)
      if not points(board.wires[reached[at]], Int(side)) or reached.has(next) { continue }
      feeds[next] = u8(Int(side.opposite()))
      reached.push(next)
    }

    at += 1
  }

  tree = Tree.of_feeds(outline_of(rows), board.supply, feeds)
  if tree.board != board { panic("not a tree") }
  tree
}

test "a solved board has no loose end, loop or unreached tile" {
  expect is_solved(tiles_of(board_of(["┌┐", "╵╵"])))
  expect not is_solved(tiles_of(board_of(["┌┐", "╵╴"])))
  expect not is_solved(tiles_of(board_of(["┌┐", "└┘"])))
  expect not is_solved(tiles_of(board_of(["╷╷", "╵╵"])))
}

// The ways that each tile may still lie.
pub type Choices = Map<Place, List<Int>>

pub fn turns(wires: Int) -> List<Int> {
  var all = [wires].map(first => first), next = wires
  for _ in 0..3 {
    next = next * 2 % 16 + next / 8
    all.push_unique(next)
  }

  all.sorted()
}

// A given tile stays as it lies.
pub fn all_choices(tiles: Tiles, given: [Place] = []) -> Choices {
  var choices = Map.of_pairs(tiles.map((place, wires) => (place, turns(wires))))
  for place in given { choices[place] = [tiles[place]] }
  choices
}

// Drops the choices that no choice of a neighbor fits, until there are none.
pub fn drop_misfits(edit choices: Choices) {
  var has_changed = true
  while has_changed {
    has_changed = false
    for place in choices.keys() {
      kept = choices[place].filter(wires => [0, 1, 2, 3].all(side => {
        others = choices.get(beside(place, side)) else return not points(wires, side)
        others.any(other => points(other, side + 2) == points(wires, side))
      }))

      if kept.size < choices[place].size { has_changed = true }
      choices[place] = kept
    }
  }
}

pub fn listed(options: u16) -> List<Int> {
  List.filled_by(16, wires => wires).filter(wires => (options >> wires) % 2 == 1)
}

// Whether there has to be a wire on this side.
pub fn is_certain(choices: Choices, place: Place, side: Int) -> Bool {
  choices[place].all(wires => points(wires, side))
    or (choices.get(beside(place, side)) is some(others)
      and others.all(wires => points(wires, side + 2)))
}

// The tiles that certain wires join to one tile, with the number of wires on the way to each.
fn distances_from(choices: Choices, start: Place) -> Map<Place, Int> {
  var distances = Map.of_pairs([(start, 0)]), queue: List<Place> = [start], at = 0
  while at < queue.size {
    for side in 0..4 {
      next = beside(queue[at], side)
      if distances.has(next) or not is_certain(choices, queue[at], side) { continue }
      distances[next] = distances[queue[at]] + 1
      queue.push(next)
    }

    at += 1
  }

  distances
}

const max_traced = 24

// Whether the wires that this choice adds would close a loop that a reader can trace.
pub fn closes_loop(choices: Choices, place: Place, wires: Int) -> Bool {
  reached = [0, 1, 2, 3]
    .filter(side => points(wires, side) and not is_certain(choices, place, side))
    .map(side => beside(place, side))
  reached.any(start => {
    distances = distances_from(choices, start)
    (distances.get(place) is some(back) and back + 1 <= max_traced)
      or reached.any(
        end => end != start and distances.get(end) is some(across) and across + 2 <= max_traced
      )
  })
}

// Whether this choice would finish a group that a reader can trace, and leave out a tile that has
// one wire.
pub fn seals_group(edit choices: Choices, place: Place, wires: Int) -> Bool {
  before = replace(edit choices[place], [wires])
  group = distances_from(choices, place).keys()
  is_finished = group.all(member => {
    [0, 1, 2, 3].count(side => is_certain(choices, member, side)) == choices[member][0].count_ones()
  })

  choices[place] = before
  leaves_one_out = choices.any((other, left) => left[0].count_ones() == 1 and not group.has(other))
  is_finished and group.size <= max_traced and leaves_one_out
}

// Deduces all that it can. Level 0 is easy, 1 is medium and 2 is hard.
pub fn deduce(tiles: Tiles, level: Int, given: [Place] = []) -> Choices {
  var choices = all_choices(tiles, given), has_changed = true
  while has_changed {
    has_changed = false
    drop_misfits(edit choices)
    for place in choices.keys() {
      if choices[place].size == 1 { continue }
      for wires in copy choices[place] {
        is_wrong = (level >= 1 and closes_loop(choices, place, wires))
          or (level >= 2 and seals_group(edit choices, place, wires))
        if is_wrong {
          choices[place].retain(other => other != wires)
          has_changed = true
        }
      }
    }
  }

  choices
}

// Returns the lowest level that solves the board.
pub fn level_of(tiles: Tiles, given: [Place] = []) -> Int? {
  [0, 1, 2].find_where(level => deduce(tiles, level, given).all((_, left) => left.size == 1))
}

// Counts the solutions by trying every turn of every tile.
pub fn count_solutions(tiles: Tiles) -> Int {
  var placed = Tiles()
  count_completions(tiles, tiles.keys(), edit placed)
}

fn count_completions(tiles: Tiles, unplaced: [Place], edit placed: Tiles) -> Int {
  place = unplaced.first() else return Int(is_solved(placed))
  var count = 0
  for wires in turns(tiles[place]) {
    has_loose_end = [0, 1, 2, 3].any(side => {
      next = beside(place, side)
      if not tiles.has(next) { return points(wires, side) }
      placed.get(next) is some(other) and points(other, side + 2) != points(wires, side)
    })

    if has_loose_end { continue }
    placed[place] = wires
    count += count_completions(tiles, unplaced[1..], edit placed)
    _ = placed.swap_remove(place)
  }

  count
}

test "solutions are counted without turns that look the same" {
  expect count_solutions(tiles_of(board_of(["╷│╷"]))) == 1
  expect count_solutions(tiles_of(board_of(["╶┐┌╴", "┌┤├┐", "╵└┘╵"]))) == 2
  expect count_solutions(tiles_of(board_of(["┌┐", "└┘"]))) == 0
}
