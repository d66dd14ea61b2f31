// These tests run the real main on a simulated machine.
import random
import server/scenarios { CommandResult, main_host, read_file, run_command, write_file }
import ./board { Board }
import ./plain
import ./reference/outline as reference_outline
import ./reference/page as reference

fn with_tool(scene: fn()) {
  files = [
    ("tee", "###\n.#.\n"),
    ("pieces", "#.#\n"),
    ("plus.txt", "\n...#\n..###\n...#.\n...##\n"),
    ("step.txt", "#####..\n#######\n#######\n..#####\n"),
  ]

  scenarios.run(main, autostart: false, files: files.map(x => (x.0, x.1.bytes)), scene)
}

// An editor may keep just a puzzle's seed, so a change that alters one of these has to be
// deliberate.
const pages = embed "../test/pages/"

// A run that prints just this page of test/pages.
fn shows(name: Str) -> CommandResult {
  (_, page) = pages.first_where(file => file.0 == "{name}.txt") else panic("no such page")
  CommandResult { stdout: page.utf8_lossy() }
}

fn refusal(message: Str) -> CommandResult {
  CommandResult { exit_code: 2, stderr: "wires: {message}\n" }
}

test "a seed gives the same puzzle again" with scenarios {
  with_tool(() => {
    first = run_command("--outline oval --seed 5")
    expect first.exit_code == 0
    expect run_command("--outline oval --seed 5") == first
    expect run_command("--outline oval --seed 6") != first
  })
}

test "the seed that a page prints makes that page again" with scenarios {
  with_tool(() => {
    options = "--outline house --difficulty hard --solution"
    first = run_command(options)
    seed = first.stdout.lines()[0]
        .strip_prefix("Turn the Wires Home (hard, seed ")
        ?.strip_suffix(")")
      else panic("no seed in the title")
    expect run_command("{options} --seed {seed}") == first
    expect run_command(options) != first
  })
}

test "a bad outline is refused" with scenarios {
  with_tool(() => {
    expect run_command("--width 1") == refusal(Problem.too_few_tiles.message)
    expect run_command("--drawing pieces") == refusal(Problem.in_pieces.message)
    expect run_command("--drawing missing") == refusal("\"missing\": no such file or folder")
    for arguments in ["--width 0", "--height 65001", "--outline egg", "--drawing tee --width 3"] {
      result = run_command(arguments)
      expect result.exit_code == 2 and result.stdout == ""
    }
  })
}

test "it says so if the outline has no board of that difficulty" with scenarios {
  with_tool(() => {
    message = "no hard board was found for this outline, so try another seed, size or difficulty"
    expect run_command("--drawing tee --difficulty hard")
      == CommandResult { exit_code: 1, stderr: "wires: {message}\n" }
  })
}

test "a narrow column and a small frame get their boards" with scenarios {
  arguments = each("--width 3 --height 60 -d hard -s 3", "--outline frame --width 6 -s 1")
  with_tool(() => { expect run_command(arguments).exit_code == 0 })
}

test "the hints can be cut short, and the solution added" with scenarios {
  with_tool(() => {
    puzzle = run_command("--drawing tee -d easy -s 1 --hints 0").stdout
    expect puzzle.starts_with("Turn the Wires Home (easy, seed 1)\n")
      and not puzzle.contains("Hints")

    first_hint =
      "1. The lamp at A1 has the border to its north, south and west. So it points east: ╺."
    expect run_command("--drawing tee -d easy -s 1 --hints 1").stdout
      == "{puzzle}\nHints\n\n{first_hint}\n"
    expect run_command("--drawing tee -d easy -s 1 --hints 99")
      == run_command("--drawing tee -d easy -s 1")

    solution = """
          A   B   C
        ·   ·   ·   ·
      1   ○━━━■━━━○
        ·   · ┃ ·   ·
      2       ○
            ·   ·
      """
    expect run_command("--drawing tee -d easy -s 1 --hints 0 --solution").stdout
      == "{puzzle}\nSolution\n\n{solution}\n"
  })
}

test "each outline has a board of each difficulty at the default size" with scenarios {
  arguments = "--outline {each(Shape.all)} --difficulty {each(Difficulty.all)} --seed 1"
  with_tool(() => { expect run_command(arguments).exit_code == 0 })
}

test "the README's example" with scenarios {
  with_tool(() => {
    expect run_command("--width 4 --height 3 --seed 2 --solution") == shows("readme_example")
  })
}

test "a hard house has hints about loops and about sealed groups" with scenarios {
  with_tool(() => {
    expect run_command("--outline house --width 6 --difficulty hard --seed 2 --solution")
      == shows("hard_house_with_solution")
  })
}

test "a drawing's blank margins are labeled and move the supply, and a cross gets no hint"
    with scenarios {
  with_tool(() => {
    expect run_command("--drawing plus.txt --difficulty easy --seed 1 --solution")
      == shows("drawing_with_margins_and_cross")
  })
}

test "the editor's examples of key hints, which --print doesn't change" with scenarios {
  (arguments, page) = each(
    ("--width 5 --difficulty hard --seed 4", "key_hints_of_hard_board"),
    (
      "--outline frame --width 9 --difficulty medium --seed 2 --hints 1 --solution",
      "first_key_hint_with_solution",
    ),
    ("--drawing step.txt --difficulty easy --seed 1", "key_hints_of_easy_board"),
    ("--width 10 --difficulty hard --seed 1", "key_hints_of_ten_by_ten"),
    ("--width 25 --difficulty medium --seed 1 --hints 0", "large_board_without_hints"),
  )

  with_tool(() => {
    expect run_command("{arguments} --key-hints") == shows(page)
    expect run_command("{arguments} --key-hints --print issue") == shows(page)
    expect read_file("issue.svg") is not none and read_file("issue-solution.svg") is not none
  })
}

test "an easy board's key hints are one line, unless no hints are wanted" with scenarios {
  with_tool(() => {
    arguments = "--drawing step.txt -d easy -s 1"
    expect run_command("{arguments} --key-hints --hints 1") == shows("key_hints_of_easy_board")
    expect run_command("{arguments} --key-hints --hints 0") == run_command("{arguments} --hints 0")
  })
}

fn write_old_pages() {
  write_file("issue.svg", "old puzzle")
  write_file("issue-solution.svg", "old solution")
}

fn has_old_pages() -> Bool {
  read_file("issue.svg") == "old puzzle" and read_file("issue-solution.svg") == "old solution"
}

test "old pages are replaced, and --solution changes neither" with scenarios {
  with_tool(() => {
    write_old_pages()
    expect run_command("-w 4 -s 2 --print issue").exit_code == 0
    expect run_command("-w 4 -s 2 --print other --solution").exit_code == 0
    expect read_file("issue.svg") == read_file("other.svg")
    expect read_file("issue-solution.svg") == read_file("other-solution.svg")
    expect read_file("issue.svg") != read_file("issue-solution.svg")
  })
}

test "a page that doesn't fit prints nothing, and touches neither file" with scenarios {
  (arguments, message) = each(
    ("--width 10 --difficulty hard", "too many hints for the page, so try --hints 37"),
    ("--width 4 --height 40 -d easy --key-hints", "too many hints for the page, so try --hints 0"),
    ("--width 40 --difficulty easy --hints 0", "the board is too large for the page"),
    ("--width 40 --difficulty easy", "the board is too large for the page"),
    ("--width 40 --height 1 --difficulty hard", "the board is too large for the page"),
  )

  with_tool(() => {
    write_old_pages()
    expect run_command("{arguments} --seed 1 --print issue")
      == CommandResult { exit_code: 4, stderr: "wires: {message}\n" }
    expect has_old_pages()
  })
}

test "with no seed, the advice names the seed too" with scenarios {
  with_tool(() => {
    result = run_command("--width 10 --difficulty hard --print issue")
    expect result.exit_code == 4 and result.stdout == ""
    expect result.stderr.starts_with("wires: too many hints for the page, so try --seed ")
  })
}

test "adding the advised options prints the page, and one more hint wouldn't" with scenarios {
  set_time_limit(120s)
  board = each("", "-w 10 -d hard", "-w 25 --key-hints", "-w 25 -d hard --key-hints --given M13")
  command = "{board} {each("", "--hints 99", "--seed 7")} --print issue"
  with_tool(() => {
    for _ in 0..3 {
      refused = run_command(command)
      (_, some(advice)) = refused.stderr.trim().cut_text(", so try ") else panic("no advice")
      (_, some(count)) = advice.cut_text("--hints ") else panic("no number")
      expect refused.exit_code == 4 and run_command("{command} {advice}").exit_code == 0
      one_more = 1 + (count.to_int() else panic("the number isn't last"))
      expect run_command("{command} {advice} --hints {one_more}").stderr.ends_with(" {count}\n")
    }
  })
}

fn needs_file_name(name: Str) -> CommandResult {
  refusal("--print needs a file's name, and \"{name}\" is a folder's")
}

test "a folder isn't a name for the pages, but they can be called the same" with scenarios {
  with_tool(() => {
    write_file("pages/old.txt", "kept\n")
    expect run_command("-w 5 -d hard -s 4 --key-hints --print pages/") == needs_file_name("pages/")
    expect read_file("pages/.svg") is none and read_file("pages/-solution.svg") is none
    expect run_command("-w 5 -d hard -s 4 --key-hints --print pages").exit_code == 0
    expect read_file("pages.svg") is not none and read_file("pages-solution.svg") is not none
  })
}

fn file_names() -> List<Text> {
  var names = List<Text>()
  main_host().edit_disk((edit disk) => { names = disk.files.keys().sorted() })
  names
}

test "a name is refused unless it ends in a file's, which both pages are then called"
    with scenarios {
  folder = each("", "./", "pages/", "pages//", "pages/../", "/here/pages/./")
  (last, is_file_name) = each(
    ("", false),
    (".", false),
    ("..", false),
    ("q/", false),
    (`a\"b/.`, false),
    ("q", true),
    ("q.", true),
    ("q..", true),
    (".q", true),
    ("...", true),
  )

  name = "{folder}{last}"
  if name == "" { return }  // The library refuses this one, in its own words.
  with_tool(() => {
    write_file("pages/old.txt", "kept\n")
    before = file_names()
    result = run_command("-w 4 -s 2 --print '{name}'")
    added = file_names().filter(path => not before.has(path))
    if is_file_name {
      expect result.exit_code == 0
      expect added.map(path => copy path.split('/').last() else "").sorted()
        == ["{last}-solution.svg", "{last}.svg"]
    } else {
      expect result == needs_file_name(name) and added == []
    }
  })
}

test "a page in a missing folder is named, and nothing is printed" with scenarios {
  with_tool(() => {
    expect run_command("--width 5 --difficulty hard --seed 4 --key-hints --print missing/issue")
      == CommandResult {
        exit_code: 3,
        stderr: "wires: \"missing/issue.svg\": no such file or folder\n",
      }
  })
}

test "if either page can't be written, it's named and both old ones stay" with scenarios {
  name = each("issue.svg", "issue-solution.svg")
  with_tool(() => {
    write_old_pages()
    main_host().edit_disk((edit disk) => { disk.denied = [name] })
    expect run_command("-w 4 -s 2 --print issue")
      == CommandResult { exit_code: 3, stderr: "wires: \"{name}\": access is denied\n" }
    expect has_old_pages()
  })
}

test "two runs with one name leave the pages of one of them" with scenarios {
  with_tool(() => {
    scenarios.check_concurrent("-w 4 -s 1 --print issue", "-w 4 -s 2 --print issue")
  })
}

test "a disk with room for just one page leaves both old ones" with scenarios {
  with_tool(() => {
    expect run_command("-w 4 -s 2 --print other").exit_code == 0
    size = (read_file("other.svg") else panic("no page")).size
    write_old_pages()
    main_host().edit_disk((edit disk) => { disk.free_bytes = size + 100 })
    result = run_command("-w 4 -s 2 --print issue")
    expect result.exit_code == 3 and result.stdout == "" and has_old_pages()
  })
}

test "the editor's examples of given tiles" with scenarios {
  (arguments, page) = each(
    ("--width 4 --height 3 --difficulty easy --seed 2 --given C1", "given_single_tile"),
    (
      "--width 5 --difficulty medium --seed 3 --given c3,D1,a2,B1,d1 --key-hints --solution",
      "given_unordered_with_repeat",
    ),
    (
      "--width 6 --difficulty hard --seed 1 --given F6,A1 --key-hints --print issue",
      "given_corners_with_key_hints",
    ),
    (
      "--width 28 --height 2 --difficulty easy --seed 5 --given AA2,D2,AB1,Z1 --hints 0",
      "given_past_column_z",
    ),
    ("--drawing step.txt --difficulty easy --seed 1 --given G4,E1 --hints 2", "given_in_drawing"),
    (
      "--width 10 --difficulty hard --seed 1 --given F2 --key-hints --print issue",
      "given_tile_drops_key_hints",
    ),
    (
      "-w 6 --difficulty hard --seed 3 --given C4 --key-hints --hints 2 --solution",
      "given_with_first_key_hints",
    ),
    ("--width 5 --difficulty hard --seed 6 --given D4", "given_with_full_hints"),
  )

  with_tool(() => { expect run_command(arguments) == shows(page) })
}

test "the tiles of several lists are all given" with scenarios {
  with_tool(() => {
    expect run_command("-o oval -w 7 -d hard -s 3 --given e7,C1 --given A4,c1 --key-hints")
      == shows("given_in_two_lists")
    page = run_command("-w 5 -s 3 --given c3,B1 --given A2,b1")
    expect page.exit_code == 0 and page == run_command("-w 5 -s 3 --given B1,A2,C3")
  })
}

test "a list that can't be used is refused with the reason, and touches no file" with scenarios {
  (arguments, message) = each(
    ("--drawing step.txt --given A1,F1", "--given names F1, where there's no tile"),
    ("--width 5 --given B2,a6 --key-hints", "--given names a6, where there's no tile"),
    ("--width 5 --given A1,3C", `--given takes names such as A1,C3, and "3C" isn't one`),
    ("--given -A1", `--given takes names such as A1,C3, and "-A1" isn't one`),
    (`--given 'a\1'`, `--given takes names such as A1,C3, and "a\1" isn't one`),
    ("--given 'A1, B2'", `--given takes names such as A1,C3, and " B2" isn't one`),
    ("--given A1,", `--given takes names such as A1,C3, and "" isn't one`),
    ("--given ''", "--given needs the name of at least one tile"),
    ("--width 40 --given A41", "--given names A41, where there's no tile"),
    (
      "--drawing tee --given A1,B1,C1,B2",
      "--given leaves the reader nothing to turn, so name fewer tiles",
    ),
  )

  with_tool(() => {
    write_old_pages()
    command = "{arguments} --difficulty easy --seed 1"
    expect run_command(command) == refusal(message)
    expect run_command("{command} --print issue") == refusal(message)
    expect has_old_pages()
  })
}

fn too_easy(level: Difficulty) -> CommandResult {
  refusal("--given would make the board {level}, so try other tiles or another seed")
}

test "a list that leaves the board easier is refused, before too many hints" with scenarios {
  (arguments, level) = each(
    ("--width 7 --difficulty hard --seed 96 --given D3", Difficulty.easy),
    ("--width 6 --difficulty hard --seed 7 --given B3", Difficulty.medium),
    ("--width 7 --difficulty medium --seed 5 --given C4", Difficulty.easy),
  )

  with_tool(() => {
    write_old_pages()
    for more in ["", "--key-hints", "--hints 0", "--print issue", "--hints 0 --print issue"] {
      expect run_command("{arguments} {more}") == too_easy(level)
    }

    expect has_old_pages()
  })
}

test "as a list grows, it's refused just if a plain reader who uses it finds the board easier" (
  shape: Shape,
  width: Magazine,
  seed: u64,
) with scenarios {
  set_time_limit(120s)
  asked = each(Difficulty.all)
  usual = maker.make(Outline.of_shape(shape, width, 7), asked, seed) catch :no_board { return }
  (grid, tiles) = (usual.board.grid, plain.tiles_of(usual.board))
  solved = plain.tiles_of(Board { ..usual.board, wires: usual.solution })
  var places = solved.keys(), rng = random.new(seed)
  rng.shuffle(edit places)
  with_tool(() => {
    for count in [1, 2, 4, 7, 11, 16, 24, places.size] {
      given = places.first_items(count)
      found = Difficulty.all[plain.level_of(solved, given) else panic("the reader is stuck")]
      list = given.map(place => grid.name(grid.cell(place.0, place.1))).join(",")
      result = run_command("-o {shape} -w {width} --height 7 -d {asked} -s {seed} --given {list}")
      if tiles.all((place, wires) => wires == solved[place] or given.has(place)) {
        expect result == refusal("--given leaves the reader nothing to turn, so name fewer tiles")
      } else if found == asked {
        expect result.exit_code == 0 and result.stdout.starts_with("Turn the Wires Home ({found},")
      } else {
        expect result == too_easy(found)
      }
    }
  })
}

test "a page with no room for the list says so, unless it has none for the board" with scenarios {
  (height, message) = each(
    (40, "too many given tiles for the page, so name fewer"),
    (41, "the board is too large for the page"),
  )

  list = List.filled_by(20, row => "A{row + 1}").join(",")
  with_tool(() => {
    write_old_pages()
    expect run_command("-w 4 --height {height} -d easy -s 1 --hints 0 --given {list} --print issue")
      == CommandResult { exit_code: 4, stderr: "wires: {message}\n" }
    expect has_old_pages()
  })
}

test "of several reasons to refuse a run, the first is reported, and no file is written"
    with scenarios {
  all_tiles = "A1,A2,A3,B1,B2,B3,C1,C2,C3,D1,D2,D3"
  long_list = List.filled_by(20, row => "A{row + 1}").join(",")
  no_board = "no hard board was found for this outline, so try another seed, size or difficulty"
  (arguments, exit_code, message) = each(
    (
      "--drawing pieces -s 1 --given 3C --print ..",
      2,
      `--print needs a file's name, and ".." is a folder's`,
    ),
    ("--drawing pieces -s 1 --given 3C --print issue", 2, "{Problem.in_pieces.message}"),
    ("-w 40 --height 1 -d hard -s 1 --print issue", 4, "the board is too large for the page"),
    (
      "-w 4 --height 40 -d easy -s 1 --hints 0 --print issue --given {long_list}",
      4,
      "too many given tiles for the page, so name fewer",
    ),
    ("--drawing tee -d hard -s 1", 1, no_board),
    ("--drawing tee -d hard -s 1 --given A1,B1,C1,B2 --print issue", 1, no_board),
    (
      "-w 4 --height 3 -d medium -s 2 --given {all_tiles}",
      2,
      "--given leaves the reader nothing to turn, so name fewer tiles",
    ),
  )

  with_tool(() => {
    before = file_names()
    expect run_command(arguments) == CommandResult { exit_code, stderr: "wires: {message}\n" }
    expect file_names() == before
  })
}

fn expect_reference_page(
  shape: Shape,
  width: Length,
  height: Length,
  level: Difficulty,
  seed: u64,
) {
  outline = reference_outline.Outline.of_shape(shape, width, height)
  expected = reference.page(outline, level, seed) else ""
  arguments = "-o {shape} -w {width} --height {height} -d {level} -s {seed} --solution"
  with_tool(() => { expect run_command(arguments).stdout == expected })
}

type Magazine = Int where 7 <= it <= 14

test "a magazine's page is the reference's" (
  shape: Shape,
  width: Magazine,
  height: Magazine,
  level: Difficulty,
  seed: u64,
) with scenarios {
  expect_reference_page(shape, width, height, level, seed)
}

test "so is a wide, tall or large one" with scenarios {
  set_time_limit(120s)
  (shape, width, height) = each((Shape.rectangle, 710, 4), (:frame, 6, 300), (:oval, 140, 110))
  expect_reference_page(shape, width, height, each(Difficulty.all), 1)
}
