// Draws a page that has been laid out, as an SVG file. Lengths are in hundredths of a millimeter
// until they're written.
import markup
import ./board { Board }
import ./grid { Cell, column_name }
import ./layout { Layout, Placed, border_width, label_gap }
import ./picture
import ./tile { Side, Sides, has }
import ./typeset { Style, is_symbol, margin, symbol_columns }

// typeset.stet relies on the width of these fonts' letters.
const fonts = "DejaVu Sans Mono, Menlo, Liberation Mono, Courier New, Courier, monospace"

const outline_width = 20

// The board's tiles are turned as in `wiring`.
pub fn document(layout: Layout, board: Board, wiring: [Sides], shaded: [Cell] = []) -> Text {
  above = layout.above.map(placed => draw_line(placed))
  below = layout.below.map(placed => draw_line(placed))
  shades =
    shaded.map(cell => draw_shade(square_at(layout, board.grid.column(cell), board.grid.row(cell))))
  page: Html = """
    <svg xmlns="http://www.w3.org/2000/svg" width="210mm" height="297mm" viewBox="0 0 210 297"
      font-family="{fonts}" text-rendering="geometricPrecision">
    <rect width="210" height="297" fill="white"/>
    {above}{draw_labels(layout)}{shades}{draw_board(layout, board, wiring)}{below}</svg>
    """
  "{page.xml()}\n"
}

fn mm(length: Int) -> F64 { F64(length) / 100.0 }

// The place of a tile, on the board or in a line of text.
data Square { left: Int, top: Int, side: Int }

fn Square.middle(self) -> (Int, Int) { (@left + @side / 2, @top + @side / 2) }

// Returns the ends of one edge.
fn Square.edge(self, side: Side) -> ((Int, Int), (Int, Int)) {
  (right, bottom) = (@left + @side, @top + @side)
  match side {
    :north => ((@left, @top), (right, @top))
    :east => ((right, @top), (right, bottom))
    :south => ((@left, bottom), (right, bottom))
    :west => ((@left, @top), (@left, bottom))
  }
}

fn point(at: (Int, Int)) -> Text { "{mm(at.0)} {mm(at.1)}" }

fn square_at(layout: Layout, column: Int, row: Int) -> Square {
  side = layout.side
  Square { left: layout.left + column * side, top: layout.top + row * side, side }
}

fn draw_board(layout: Layout, board: Board, wiring: [Sides]) -> List<Html> {
  grid = board.grid
  var parts = List<Html>(), outlines = List<Html>(), border = List<Text>()
  for row in 0..grid.height {
    for column in 0..grid.width {
      (cell, square) = (grid.cell(column, row), square_at(layout, column, row))
      if wiring[cell] == 0 { continue }
      parts.push(draw_wires(square, wiring[cell]))
      if cell == board.supply { parts.push(draw_supply(square)) }
      if board.is_lamp(cell) { parts.push(draw_lamp(square)) }
      outlines.push(draw_outline(square))
      for side in Side.all {
        (from, to) = square.edge(side)
        if wiring[grid.neighbor(cell, side)] == 0 { border.push("M{point(from)}L{point(to)}") }
      }
    }
  }

  // The outlines lie over the wires, so they show where two wires meet.
  parts.append(outlines)
  parts.push("""
    <path class="border" d="{border.join("")}" fill="none" stroke="#444"
      stroke-width="{mm(border_width)}" stroke-linecap="square"/>\n
    """)
  parts
}

fn draw_shade(square: Square) -> Html {
  """
    <rect class="given" x="{mm(square.left)}" y="{mm(square.top)}" width="{mm(square.side)}"
      height="{mm(square.side)}" fill="#ddd"/>\n
    """
}

fn draw_outline(square: Square) -> Html {
  """
    <rect class="tile" x="{mm(square.left)}" y="{mm(square.top)}" width="{mm(square.side)}"
      height="{mm(square.side)}" fill="none" stroke="#888" stroke-width="{mm(outline_width)}"/>\n
    """
}

// The first two wires are one stroke, so that an elbow has a clean corner.
fn draw_wires(square: Square, wires: Sides) -> Html {
  middle = point(square.middle())
  var path = ""
  for at, side in Side.all.filter(side => has(wires, side)) {
    (from, to) = square.edge(side)
    end = point(((from.0 + to.0) / 2, (from.1 + to.1) / 2))
    path.add(if at == 1 { "L{end}" } else { "M{end}L{middle}" })
  }

  width = mm(max(square.side / 8, 50))
  """
    <path class="wires" d="{path}" fill="none" stroke="black" stroke-width="{width}"/>\n
    """
}

fn draw_lamp(square: Square) -> Html {
  (x, y) = square.middle()
  """
    <circle class="lamp" cx="{mm(x)}" cy="{mm(y)}" r="{mm(square.side / 5)}" fill="white"
      stroke="black" stroke-width="{mm(square.side / 16)}"/>\n
    """
}

fn draw_supply(square: Square) -> Html {
  ((x, y), half) = (square.middle(), square.side / 4)
  """
    <rect class="supply" x="{mm(x - half)}" y="{mm(y - half)}" width="{mm(2 * half)}"
      height="{mm(2 * half)}" fill="black"/>\n
    """
}

fn draw_labels(layout: Layout) -> List<Html> {
  style = Style.body
  letters = List.filled_by(layout.grid.width, column => {
    (x, _) = square_at(layout, column, 0).middle()
    y = layout.top - label_gap - style.height + style.baseline
    draw_text(style, x, y, "middle", column_name(column))
  })

  numbers = List.filled_by(layout.grid.height, row => {
    (_, y) = square_at(layout, 0, row).middle()
    draw_text(style, layout.left - label_gap, y + half_capital(style), "end", "{row + 1}")
  })

  letters + numbers
}

// How far the middle of a capital or a digit is above the baseline.
fn half_capital(style: Style) -> Int { style.size * 35 / 100 }

fn draw_line(placed: Placed) -> Html {
  style = placed.line.style
  y = placed.top + style.baseline
  var parts = List<Html>()
  for run in placed.line.runs() {
    x = margin + run.column * style.advance
    symbols = run.text.char_list().filter(is_symbol)
    if symbols.is_empty() { parts.push(draw_text(style, x, y, "start", run.text)) }
    for at, symbol in symbols {
      middle = x + (2 * at + 1) * symbol_columns * style.advance / 2
      parts.push(draw_symbol(symbol, middle, y - half_capital(style), style.size))
    }
  }

  "<g>\n{parts}</g>\n"
}

fn draw_text(style: Style, x: Int, y: Int, anchor: Str, text: Str) -> Html {
  """
    <text x="{mm(x)}" y="{mm(y)}" font-size="{mm(style.size)}" font-weight="{style.weight}"
      text-anchor="{anchor}">{text}</text>\n
    """
}

// Draws a symbol around a point, about `size` wide.
fn draw_symbol(symbol: Char, x: Int, y: Int, size: Int) -> Html {
  // A lamp or the supply is drawn without its tile, which is twice as wide.
  unseen_tile = Square { left: x - size, top: y - size, side: 2 * size }
  if "{symbol}" == picture.lamp { return draw_lamp(unseen_tile) }
  if "{symbol}" == picture.supply { return draw_supply(unseen_tile) }
  wires = picture.wires_of_glyph("{symbol}") else panic("there's no drawing for this symbol")
  square = Square { left: x - size / 2, top: y - size / 2, side: size }
  "{draw_wires(square, wires)}{draw_outline(square)}"
}
