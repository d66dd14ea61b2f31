// The puzzle's rules, written slowly from SPEC.md for the tests. It shares no logic with the
// program: a tile is just a number with a bit for north, east, south and west.
import ./board { Board }
import ./grid { Grid }
import ./tile { Sides }

pub type Place = (Int, Int)
pub type Tiles = Map<Place, Int>

pub fn tiles_of(board: Board) -> Tiles {
  var tiles = Tiles()
  for row in 0..board.grid.height {
    for column in 0..board.grid.width {
      wires = board.wires[board.grid.cell(column, row)]
      if wires != 0 { tiles[(column, row)] = wires }
    }
  }

  tiles
}

pub fn beside(place: Place, side: Int) -> Place {
  (place.0 + [0, 1, 0, -1][side], place.1 + [-1, 0, 1, 0][side])
}

pub fn points(wires: Int, side: Int) -> Bool { (wires >> (side % 4)) % 2 == 1 }

// A connected board has no loops if it has one wire fewer than it has tiles.
pub fn is_solved(tiles: Tiles) -> Bool {
  var reached = [tiles.keys()[0]].map(place => place), at = 0, ends = 0
  while at < reached.size {
    for side in 0..4 {
      if not points(tiles[reached[at]], side) { continue }
      next = beside(reached[at], side)
      if not points(tiles.get(next) else 0, side + 2) { return false }
      reached.push_unique(next)
      ends += 1
    }

    at += 1
  }

  reached.size == tiles.size and ends == 2 * (tiles.size - 1)
}

// Reads rows of box-drawing characters. The first tile is the supply.
pub fn board_of(rows: [Str]) -> Board {
  grid = Grid.new(rows[0].char_count(), rows.size)
  var wires = List.filled(grid.cell_count(), Sides(0))
  for row, text in rows {
    for column, symbol in text.char_list() {
      found = " ╵╶└╷│┌├╴┘─┴┐┤┬┼".char_list().find(symbol) else panic("not a tile")
      wires[grid.cell(column, row)] = u8(found)
    }
  }

  supply = wires.find_where(tile => tile != 0) else panic("no tiles")
  Board { grid, wires, supply: u32(supply) }
}

test "a solved board has no loose end, loop or unreached tile" {
  expect is_solved(tiles_of(board_of(["┌┐", "╵╵"])))
  expect not is_solved(tiles_of(board_of(["┌┐", "╵╴"])))
  expect not is_solved(tiles_of(board_of(["┌┐", "└┘"])))
  expect not is_solved(tiles_of(board_of(["╷╷", "╵╵"])))
}

// The ways that each tile may still lie.
pub type Choices = Map<Place, List<Int>>

pub fn turns(wires: Int) -> List<Int> {
  var all = [wires].map(first => first), next = wires
  for _ in 0..3 {
    next = next * 2 % 16 + next / 8
    all.push_unique(next)
  }

  all.sorted()
}

pub fn all_choices(tiles: Tiles) -> Choices {
  Map.of_pairs(tiles.map((place, wires) => (place, turns(wires))))
}

// Drops the choices that no choice of a neighbor fits, until there are none.
pub fn drop_misfits(edit choices: Choices) {
  var has_changed = true
  while has_changed {
    has_changed = false
    for place in choices.keys() {
      kept = choices[place].filter(wires => [0, 1, 2, 3].all(side => {
        others = choices.get(beside(place, side)) else return not points(wires, side)
        others.any(other => points(other, side + 2) == points(wires, side))
      }))

      if kept.size < choices[place].size { has_changed = true }
      choices[place] = kept
    }
  }
}

pub fn listed(options: u16) -> List<Int> {
  List.filled_by(16, wires => wires).filter(wires => (options >> wires) % 2 == 1)
}
