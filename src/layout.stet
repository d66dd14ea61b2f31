// Places a board and its text on a printed page. Lengths are in hundredths of a millimeter, from
// the page's top left corner.
import ./grid { Grid }
import ./typeset { Line, Style, margin, page_height, page_width, text_width }

const min_side = 600
const max_side = 1400

// The border's stroke is centered on the tiles' edges, so half of it lies outside them.
pub const border_width = 60

// The space between the tiles and the rows' numbers or the columns' letters.
pub const label_gap = 100

// The room above the tiles, for the columns' letters and a space that sets the board off.
const letters_height = 100 + Style.body.height + label_gap

// The room on the tiles' left. They're centered, so as much stays empty on their right.
fn numbers_width(grid: Grid) -> Int { "{grid.height}".size * Style.body.advance + label_gap }

pub data Placed { top: Int, line: Line }

// `left` and `top` are the corner of cell A1, and `side` is a tile's.
pub type Layout {
  pub readonly grid: Grid,
  pub readonly left: Int,
  pub readonly top: Int,
  pub readonly side: Int,
  pub readonly above: List<Placed>,
  pub readonly below: List<Placed>,
}

// Puts the board between two runs of lines, with the largest tiles that leave room for them.
// Returns none if even the smallest don't.
pub fn arrange(above: [Line], grid: Grid, below: [Line]) -> Layout? {
  top = margin + height_of(above) + letters_height
  room_down = page_height - margin - height_of(below) - border_width / 2 - top
  room_across = text_width - 2 * numbers_width(grid)
  side = min(max_side, min(room_across / grid.width, room_down / grid.height))
  if side < min_side { return none }
  Layout {
    grid,
    left: (page_width - side * grid.width) / 2,
    top,
    side,
    above: stacked(above, margin),
    below: stacked(below, top + side * grid.height + border_width / 2),
  }
}

fn height_of(lines: [Line]) -> Int { lines.sum(line => line.style.height) }

fn stacked(lines: [Line], start: Int) -> List<Placed> {
  var placed = List<Placed>(), top = start
  for line in lines {
    placed.push(Placed { top, line })
    top += line.style.height
  }

  placed
}
