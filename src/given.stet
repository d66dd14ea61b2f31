// Reads the editor's list of the tiles that are given, already turned the right way.
import system { unquoted_line }
import ./grid { Cell, Grid, column_named }
import ./outline { Outline }

// A name is kept as it was typed. Its message escapes only what a terminal can't safely show.
pub type BadList = empty | malformed(Text) | no_tile(Text)

pub BadList is Shown {
  fn text(self) -> LogLine {
    match self {
      :empty => "--given needs the name of at least one tile"
      :malformed(name) =>
        unquoted_line("--given takes names such as A1,C3, and \"{name}\" isn't one")
      :no_tile(name) => unquoted_line("--given names {name}, where there's no tile")
    }
  }
}

// The name is the cell's in the hints, but for its small letters.
spec fn is_name_of(grid: Grid, name: Str, cell: Cell) -> Bool {
  opaque
  grid.shows(cell) and name.bytes.map(byte => byte.upper_ascii()) == grid.spelling(cell)
}

// Returns each tile that the names stand for once, row by row and left to right.
pub fn tiles_named(outline: Outline, names: [Text]) -> List<Cell> {
  claim if succeeds {
    (every name in names {
      any cell in result { is_name_of(outline.grid, name, cell) }
    })
      and (every cell in result {
        any name in names { is_name_of(outline.grid, name, cell) }
      })
  }

  claim if succeeds {
    every cell in result { outline.covers(cell) }
  }

  claim if succeeds {
    every at in 1..result.size { result[at - 1] < result[at] }
  }

  if names == [""] { fail BadList.empty }
  var cells = List<Cell>()
  for at, name in names {
    invariant cells.size == at and every done in 0..at {
      is_name_of(outline.grid, names[done], cells[done]) and outline.covers(cells[done])
    }

    cells.push(tile_named(outline, name))
  }

  cells.sort()
  cells.dedup()
  cells
}

const letter = ascii_set_where(byte => byte is 'A'..='Z')

fn tile_named(outline: Outline, name: Str) -> Cell {
  claim if succeeds {
    is_name_of(outline.grid, name, result) and outline.covers(result)
  }

  capitals = name.upper_ascii().into_bytes()
  letter_count = capitals.skip(0, letter)
  (letters, digits) = (capitals[..letter_count], capitals[letter_count..])
  number = digits.parse_size_clamped() else fail BadList.malformed(name)
  if letters.is_empty() or digits[0] == '0' { fail BadList.malformed(name) }
  proof one_decimal(digits)

  grid = outline.grid
  column = column_named(letters, grid.width) else fail BadList.no_tile(name)
  if number > grid.height { fail BadList.no_tile(name) }
  cell = grid.cell(column, number - 1)
  if not outline.has(cell) { fail BadList.no_tile(name) }
  cell
}
