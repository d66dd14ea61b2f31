const step = "#####..\n#######\n#######\n..#####\n"

fn names_in(outline: Outline, list: Str) -> List<Text> {
  tiles_named(outline, list.split(',').map(name => copy name)).map(cell => outline.grid.name(cell))
}

test "tiles come row by row, whatever their order or case, and a repeat counts once" {
  outline = Outline.of_shape(:rectangle, 28, 12)
  expect names_in(outline, "c3,D1,a2,B1,d1") == ["B1", "D1", "A2", "C3"]
  expect names_in(outline, "A10,aA2,D2,Ab1,Z1,AA2") == ["Z1", "AB1", "D2", "AA2", "A10"]
}

test "each tile of the widest and the tallest board can be named" {
  (width, height) = each((65_000, 1), (1, 65_000))
  outline = Outline.of_shape(:rectangle, width, height)
  for at in 0..65_000 {
    cell = outline.grid.cell(at % width, at / width)
    expect tile_named(outline, outline.grid.name(cell)) == cell
  }
}

test "a name that isn't written as in the hints is malformed" {
  name =
    each("", "A", "1", "3C", "a1b", "A0", "A01", "A+1", "A-1", " A1", "A1 ", "A1;B2", "É1", "A１")
  expect names_in(Outline.of_drawing(step), "B2,{name}") fails BadList.malformed(name)
}

// A row takes 64 cells, so BM1 would have A2's number.
test "a gap has no tile, and nor has a cell beyond the board, however far" {
  name =
    each("F1", "a4", "H1", "A5", "A6", "BM1", "A67108865", "{"z".repeat(99)}1", "A{"9".repeat(99)}")
  expect names_in(Outline.of_drawing(step), "B2,{name}") fails BadList.no_tile(name)
}

test "the first bad name is reported, whatever is wrong with it" {
  outline = Outline.of_drawing(step)
  expect names_in(outline, "A1,b4,F1,3C") fails BadList.no_tile("b4")
  expect names_in(outline, "A1,3c,F1,?") fails BadList.malformed("3c")
  expect names_in(outline, "") fails BadList.empty
}

test "a text of two characters is accepted just if it's a tile's name" {
  outline = Outline.of_drawing(step)
  var accepted = 0
  for first in 0..u8(128) {
    for second in 0..u8(128) {
      name = "{Char(first)}{Char(second)}"
      cell = tile_named(outline, name) catch _ { continue }
      expect outline.grid.name(cell) == name.upper_ascii()
      accepted += 1
    }
  }

  expect accepted == 2 * outline.tile_count
}
