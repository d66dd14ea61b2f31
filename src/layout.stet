// Places a board and its text on a printed page. Lengths are in hundredths of a millimeter, from
// the page's top left corner.
import ./grid { Grid }
import ./typeset { Line, Style, margin, page_height, page_width, text_width }

const min_side = 600
const max_side = 1400

// The border's stroke is centered on the tiles' edges, so half of it lies outside them.
pub const border_width = 60

// The space between the tiles and the rows' numbers or the columns' letters.
pub const label_gap = 100

// The room above the tiles, for the columns' letters and a space that sets the board off.
const letters_height = 100 + Style.body.height + label_gap

// The room on the tiles' left. They're centered, so as much stays empty on their right.
fn numbers_width(grid: Grid) -> Int { "{grid.height}".size * Style.body.advance + label_gap }

pub data Placed { top: Int, line: Line }

// `left` and `top` are the corner of cell A1, and `side` is a tile's.
pub type Layout {
  pub readonly grid: Grid,
  pub readonly left: Int,
  pub readonly top: Int,
  pub readonly side: Int,
  pub readonly above: List<Placed>,
  pub readonly below: List<Placed>,
}
  // Tiles are from 6 to 14 mm a side, and the board is centered, to the nearest unit.
  claim 600 <= @side <= 1400 and 0 <= 21_000 - (2 * @left + @side * @grid.width) <= 1
  // The board's labels and its border are within the margins.
  claim @left - numbers_width(@grid) >= 1500 and @top - letters_height >= 1500
  claim @left + @side * @grid.width + border_width / 2 <= 19_500
  claim @top + @side * @grid.height + border_width / 2 <= 28_200
  // Each line has a band to itself, between the board and a margin.
  claim are_between(@above, 1500, @top - letters_height)
  claim are_between(@below, @top + @side * @grid.height + border_width / 2, 28_200)

spec fn are_between(lines: [Placed], top: Int, bottom: Int) -> Bool {
  (every placed in lines {
    top <= placed.top and placed.top + placed.line.style.height <= bottom
  })
    and every at in 1..lines.size {
      lines[at - 1].top + lines[at - 1].line.style.height <= lines[at].top
    }
}

spec fn has_lines(placed: [Placed], lines: [Line]) -> Bool {
  placed.size == lines.size and every at in 0..lines.size { placed[at].line == lines[at] }
}

// Whether the text and the labeled board take at most 180 by 267 mm, with tiles of this side.
spec fn fits(above: [Line], grid: Grid, below: [Line], side: Int) -> Bool {
  side * grid.width + 2 * numbers_width(grid) <= 18_000
    and height_of(above) + letters_height + side * grid.height + border_width / 2 + height_of(below)
      <= 26_700
}

// Puts the board between two runs of lines, with the largest tiles that leave room for them.
// Returns none if even the smallest don't.
pub fn arrange(above: [Line], grid: Grid, below: [Line]) -> Layout? {
  claim (result is none) == not fits(above, grid, below, 600)
  claim if result is some(layout) {
    layout.grid == grid
      and has_lines(layout.above, above)
      and has_lines(layout.below, below)
      and (layout.side == 1400 or not fits(above, grid, below, layout.side + 1))
  }

  top = margin + height_of(above) + letters_height
  room_down = page_height - margin - height_of(below) - border_width / 2 - top
  room_across = text_width - 2 * numbers_width(grid)
  side = min(max_side, min(room_across / grid.width, room_down / grid.height))
  if side < min_side { return none }
  Layout {
    grid,
    left: (page_width - side * grid.width) / 2,
    top,
    side,
    above: stacked(above, margin),
    below: stacked(below, top + side * grid.height + border_width / 2),
  }
}

fn height_of(lines: [Line]) -> Int { lines.sum(line => line.style.height) }

fn stacked(lines: [Line], start: Int) -> List<Placed> {
  claim has_lines(result, lines) and are_between(result, start, start + height_of(lines))

  var placed = List<Placed>(), top = start
  for at, line in lines {
    invariant top == start + lines[..at].sum(done => done.style.height) and top >= start
    invariant has_lines(placed, lines[..at]) and are_between(placed, start, top)

    placed.push(Placed { top, line })
    top += line.style.height
  }

  placed
}
