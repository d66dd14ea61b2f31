import ./reference/outline as reference

fn Outline.rows(self) -> List<Text> {
  List.filled_by(@grid.height, row => {
    List
      .filled_by(@grid.width, column => if @has(@grid.cell(column, row)) { "#" } else { "." })
      .join("")
  })
}

test "the built-in shapes" {
  expect Outline.of_shape(:rectangle, 3, 2).rows() == ["###", "###"]
  expect Outline.of_shape(:oval, 6, 4).rows() == [".####.", "######", "######", ".####."]
  expect Outline.of_shape(:diamond, 5, 5).rows() == ["..#..", ".###.", "#####", ".###.", "..#.."]
  expect Outline.of_shape(:frame, 5, 3).rows() == ["#####", "##.##", "#####"]
  expect Outline.of_shape(:house, 5, 5).rows() == ["..#..", ".###.", "#####", ".###.", ".###."]
  expect Outline.of_shape(:bulb, 7, 7).rows()
    == [".#####.", "#######", "#######", "#######", "..###..", "..###..", "..###.."]
}

test "a built-in shape can be had at any size but 1 by 1" {
  for shape in Shape.all {
    expect Outline.of_shape(shape, 1, 1) fails :too_few_tiles
    for width in 1..14 {
      for height in 1..14 {
        if width * height > 1 {
          expect Outline.of_shape(shape, width, height).tile_count >= 2
        }
      }
    }
  }
}

test "a drawing may be ragged, and have either kind of line end" {
  outline = Outline.of_drawing(" #\r\n###  \n.#\n\n")
  expect outline.rows() == [".#.", "###", ".#."]
  expect outline.tile_count == 5 and outline.grid.name(outline.middle) == "B2"
}

test "a bad drawing is refused" {
  expect Outline.of_drawing(each("", "\n\n", "...", "#")) fails :too_few_tiles
  expect Outline.of_drawing(each("#.#", "#.\n.#", "##\n\n##")) fails :in_pieces
  expect Outline.of_drawing(each("#x", "#\t#", "█#")) fails :unknown_symbol
  expect Outline.of_drawing(each("#".repeat(65_001), "#\n".repeat(65_001))) fails :too_large
}

fn expect_same(outline: Outline, expected: reference.Outline) {
  expect outline.grid == expected.grid and outline.middle == expected.middle
  expect outline.tile_count == expected.tile_count
  for cell in 0..u32(outline.grid.cell_count()) { expect outline.has(cell) == expected.has(cell) }
}

type Few = Int where 2 <= it <= 200

test "a shape has the reference's tiles and middle" (shape: Shape, width: Few, height: Few) {
  expect_same(
    Outline.of_shape(shape, width, height),
    reference.Outline.of_shape(shape, width, height),
  )
}

test "so does a drawing, or it has the same problem" (gaps: [[u8; 6]; 6], indent: u8) {
  drawing = gaps
    .map(row => " ".repeat(indent) + row.map(gap => if gap % 4 == 1 { "." } else { "#" }).join(""))
    .join("\n")
  expected = reference.Outline.of_drawing(drawing) catch problem {
    expect Outline.of_drawing(drawing) fails found and found == problem
    return
  }

  expect_same(Outline.of_drawing(drawing), expected)
}

test "a drawing's blank rows and columns at the top and left keep their places" {
  expect Outline.of_drawing("\n  ##\n  #.").rows() == ["....", "..##", "..#."]
}
