import ./hint { Fault }
import ./plain

test "a board has only the outline that it fills exactly" {
  board = plain.board_of(["╶┬╴", " ╵ "])
  expect has_outline(board, Outline.of_drawing("###\n.#."))
  other = each("###\n##.", "##.\n.#.", "###\n#..", "###", "###\n.#.\n.#.", "####\n.#..")
  expect not has_outline(board, Outline.of_drawing(other))
}

test "a tile that's missing or extra is noticed in any word of a row" {
  outline = Outline.of_shape(:rectangle, 130, 2)
  board = plain.board_of(["─".repeat(130), "─".repeat(130)])
  expect has_outline(board, outline)
  for cell in 0..board.wires.size {
    var damaged = copy board
    damaged.wires[cell] ^= 10
    expect not has_outline(damaged, outline)
  }
}

fn difficulties_of(faults: [Fault]) -> List<Difficulty> {
  trials = faults.map(fault => Trial { supposed: 1, fault, group: [] })
  Difficulty.all.filter(difficulty => has_difficulty(trials, difficulty))
}

test difficulties_of {
  []                                         => [:easy]
  [:closes_loop, :closes_loop]               => [:medium]
  [:seals_group]                             => [:hard]
  [:closes_loop, :seals_group, :closes_loop] => [:hard]
}
