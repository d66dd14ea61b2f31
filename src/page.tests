import ./hint_section { hints_per_part }
import ./maker
import ./outline { Outline }

fn printed_hints(puzzle: Puzzle, limit: Size?) -> List<Text> {
  var page = List<u8>()
  print_page(puzzle, "Title", HintChoice { kind: :full, limit }, false, part => page.extend(part))
  (_, hints) = page.cut_bytes("\nHints\n\n")
  (hints else return []).utf8_lossy().lines().map(line => copy line)
}

test "hints that are cut short are the first of the whole list, wherever a part ends" {
  puzzle = maker.make(Outline.of_shape(:rectangle, 20, 20), :hard, 1)
  all = printed_hints(puzzle, none)
  expect all.size == puzzle.hints.size and all.size > 3 * hints_per_part
  expect all.count(line => line.contains(" would ")) == puzzle.trials.size
  expect printed_hints(puzzle, puzzle.hints.size) == all
  for count in [0, 1, hints_per_part - 1, hints_per_part, hints_per_part + 1, 3 * hints_per_part] {
    expect printed_hints(puzzle, count) == all[..count]
    section = HintSection.of(puzzle, HintChoice { kind: :full, limit: count })
    expect (section?.lines() else []) == all[..count]
  }
}

test "given tiles are listed after the instructions, as hints list tiles" {
  outline = Outline.of_shape(:rectangle, 7, 7)
  cells = [outline.grid.cell(0, 0), outline.grid.cell(3, 0), outline.grid.cell(2, 2)]
  (count, line) = each(
    (0, ""),
    (1, "Already turned the right way: A1.\n"),
    (2, "Already turned the right way: A1 and D1.\n"),
    (3, "Already turned the right way: A1, D1 and C3.\n"),
  )

  puzzle = maker.make(outline, :easy, 1, cells[..count])
  var page = List<u8>()
  print_page(
    puzzle,
    "Title",
    HintChoice { kind: :full, limit: 0 },
    false,
    part => page.extend(part),
  )
  expect page.contains(" North is up.\n{line}\n    A   B")
}
