// Reads the editor's list of the tiles that are given, already turned the right way.
import system { unquoted_line }
import ./grid { Cell, column_named }
import ./outline { Outline }

// A name is kept as it was typed. Its message escapes only what a terminal can't safely show.
pub type BadList = empty | malformed(Text) | no_tile(Text)

pub BadList is Shown {
  fn text(self) -> LogLine {
    match self {
      :empty => "--given needs the name of at least one tile"
      :malformed(name) =>
        unquoted_line("--given takes names such as A1,C3, and \"{name}\" isn't one")
      :no_tile(name) => unquoted_line("--given names {name}, where there's no tile")
    }
  }
}

// Returns each tile that the names stand for once, row by row and left to right.
pub fn tiles_named(outline: Outline, names: [Text]) -> List<Cell> {
  if names == [""] { fail BadList.empty }
  var cells = List<Cell>()
  for name in names { cells.push(tile_named(outline, name)) }
  cells.sort()
  cells.dedup()
  cells
}

const letter = ascii_set_where(byte => byte is 'A'..='Z')

fn tile_named(outline: Outline, name: Str) -> Cell {
  capitals = name.upper_ascii().into_bytes()
  letter_count = capitals.skip(0, letter)
  (letters, digits) = (capitals[..letter_count], capitals[letter_count..])
  number = digits.parse_size_clamped() else fail BadList.malformed(name)
  if letters.is_empty() or digits[0] == '0' { fail BadList.malformed(name) }

  grid = outline.grid
  column = column_named(letters, grid.width) else fail BadList.no_tile(name)
  if number > grid.height { fail BadList.no_tile(name) }
  cell = grid.cell(column, number - 1)
  if not outline.has(cell) { fail BadList.no_tile(name) }
  cell
}
