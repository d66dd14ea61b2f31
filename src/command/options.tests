// Choosing a puzzle by its seed, outline and difficulty.
import server/scenarios { CommandResult, run_command }
import ../main { file_names, refusal, shows, with_tool }
import ../outline { Problem, Shape }
import ../solver { Difficulty }

const readme: Str = embed "../../README.md"

test "the README's first example runs exactly as shown" with scenarios {
  (arguments, expected) = ("--width 4 --height 3 --seed 2 --solution", shows("readme_example"))
  expect readme.contains("    tmp/wires {arguments}\n")
  expect readme.contains("```text\n{expected.stdout}```\n")
  with_tool(() => { expect run_command(arguments) == expected })
}

test "a seed gives the same puzzle again" with scenarios {
  with_tool(() => {
    first = run_command("--outline oval --seed 5")
    expect first.exit_code == 0
    expect run_command("--outline oval --seed 5") == first
    expect run_command("--outline oval --seed 6") != first
  })
}

test "the seed that a page prints makes that page again" with scenarios {
  with_tool(() => {
    options = "--outline house --difficulty hard --solution"
    first = run_command(options)
    seed = first.stdout.lines()[0]
        .strip_prefix("Turn the Wires Home (hard, seed ")
        ?.strip_suffix(")")
      else panic("no seed in the title")
    expect run_command("{options} --seed {seed}") == first
    expect run_command(options) != first
  })
}

test "each outline has a board of each difficulty at the default size" with scenarios {
  arguments = "--outline {each(Shape.all)} --difficulty {each(Difficulty.all)} --seed 1"
  with_tool(() => { expect run_command(arguments).exit_code == 0 })
}

test "a narrow column and a small frame get their boards" with scenarios {
  arguments = each("--width 3 --height 60 -d hard -s 3", "--outline frame --width 6 -s 1")
  with_tool(() => { expect run_command(arguments).exit_code == 0 })
}

test "a drawing's blank margins are labeled and move the supply, and a cross gets no hint"
    with scenarios {
  with_tool(() => {
    expect run_command("--drawing plus.txt --difficulty easy --seed 1 --solution")
      == shows("drawing_with_margins_and_cross")
  })
}

test "a bad outline is refused" with scenarios {
  with_tool(() => {
    expect run_command("--width 1") == refusal(Problem.too_few_tiles.message)
    expect run_command("--drawing pieces") == refusal(Problem.in_pieces.message)
    expect run_command("--drawing missing") == refusal("\"missing\": no such file or folder")
    for arguments in ["--width 0", "--height 65001", "--outline egg", "--drawing tee --width 3"] {
      result = run_command(arguments)
      expect result.exit_code == 2 and result.stdout == ""
    }
  })
}

test "it says so if the outline has no board of that difficulty" with scenarios {
  with_tool(() => {
    message = "no hard board was found for this outline, so try another seed, size or difficulty"
    expect run_command("--drawing tee --difficulty hard")
      == CommandResult { exit_code: 1, stderr: "wires: {message}\n" }
  })
}

test "of several reasons to refuse a run, the first is reported, and no file is written"
    with scenarios {
  all_tiles = "A1,A2,A3,B1,B2,B3,C1,C2,C3,D1,D2,D3"
  long_list = List.filled_by(20, row => "A{row + 1}").join(",")
  no_board = "no hard board was found for this outline, so try another seed, size or difficulty"
  (arguments, exit_code, message) = each(
    (
      "--drawing pieces -s 1 --given 3C --print ..",
      2,
      `--print needs a file's name, and ".." is a folder's`,
    ),
    ("--drawing pieces -s 1 --given 3C --print issue", 2, "{Problem.in_pieces.message}"),
    ("-w 40 --height 1 -d hard -s 1 --print issue", 4, "the board is too large for the page"),
    (
      "-w 4 --height 40 -d easy -s 1 --hints 0 --print issue --given {long_list}",
      4,
      "too many given tiles for the page, so name fewer",
    ),
    ("--drawing tee -d hard -s 1", 1, no_board),
    ("--drawing tee -d hard -s 1 --given A1,B1,C1,B2 --print issue", 1, no_board),
    (
      "-w 4 --height 3 -d medium -s 2 --given {all_tiles}",
      2,
      "--given leaves the reader nothing to turn, so name fewer tiles",
    ),
  )

  with_tool(() => {
    before = file_names()
    expect run_command(arguments) == CommandResult { exit_code, stderr: "wires: {message}\n" }
    expect file_names() == before
  })
}
