// Giving tiles with --given.
import random
import server/scenarios { CommandResult, run_command }
import ../board { Board }
import ../main { has_old_pages, refusal, shows, with_tool, write_old_pages }
import ../maker
import ../outline { Outline, Shape }
import ../plain
import ../samples { Magazine }
import ../solver { Difficulty }

test "the editor's examples of given tiles" with scenarios {
  (arguments, page) = each(
    ("--width 4 --height 3 --difficulty easy --seed 2 --given C1", "given_single_tile"),
    (
      "--width 5 --difficulty medium --seed 3 --given c3,D1,a2,B1,d1 --key-hints --solution",
      "given_unordered_with_repeat",
    ),
    (
      "--width 6 --difficulty hard --seed 1 --given F6,A1 --key-hints --print issue",
      "given_corners_with_key_hints",
    ),
    (
      "--width 28 --height 2 --difficulty easy --seed 5 --given AA2,D2,AB1,Z1 --hints 0",
      "given_past_column_z",
    ),
    ("--drawing step.txt --difficulty easy --seed 1 --given G4,E1 --hints 2", "given_in_drawing"),
    (
      "--width 10 --difficulty hard --seed 1 --given F2 --key-hints --print issue",
      "given_tile_drops_key_hints",
    ),
    (
      "-w 6 --difficulty hard --seed 3 --given C4 --key-hints --hints 2 --solution",
      "given_with_first_key_hints",
    ),
    ("--width 5 --difficulty hard --seed 6 --given D4", "given_with_full_hints"),
  )

  with_tool(() => { expect run_command(arguments) == shows(page) })
}

test "the tiles of several lists are all given" with scenarios {
  with_tool(() => {
    expect run_command("-o oval -w 7 -d hard -s 3 --given e7,C1 --given A4,c1 --key-hints")
      == shows("given_in_two_lists")
    page = run_command("-w 5 -s 3 --given c3,B1 --given A2,b1")
    expect page.exit_code == 0 and page == run_command("-w 5 -s 3 --given B1,A2,C3")
  })
}

test "a list that can't be used is refused with the reason, and touches no file" with scenarios {
  (arguments, message) = each(
    ("--drawing step.txt --given A1,F1", "--given names F1, where there's no tile"),
    ("--width 5 --given B2,a6 --key-hints", "--given names a6, where there's no tile"),
    ("--width 5 --given A1,3C", `--given takes names such as A1,C3, and "3C" isn't one`),
    ("--given -A1", `--given takes names such as A1,C3, and "-A1" isn't one`),
    (`--given 'a\1'`, `--given takes names such as A1,C3, and "a\1" isn't one`),
    ("--given 'A1, B2'", `--given takes names such as A1,C3, and " B2" isn't one`),
    ("--given A1,", `--given takes names such as A1,C3, and "" isn't one`),
    ("--given ''", "--given needs the name of at least one tile"),
    ("--width 40 --given A41", "--given names A41, where there's no tile"),
    (
      "--drawing tee --given A1,B1,C1,B2",
      "--given leaves the reader nothing to turn, so name fewer tiles",
    ),
  )

  with_tool(() => {
    write_old_pages()
    command = "{arguments} --difficulty easy --seed 1"
    expect run_command(command) == refusal(message)
    expect run_command("{command} --print issue") == refusal(message)
    expect has_old_pages()
  })
}

fn too_easy(level: Difficulty) -> CommandResult {
  refusal("--given would make the board {level}, so try other tiles or another seed")
}

test "a list that leaves the board easier is refused, before too many hints" with scenarios {
  (arguments, level) = each(
    ("--width 7 --difficulty hard --seed 96 --given D3", Difficulty.easy),
    ("--width 6 --difficulty hard --seed 7 --given B3", Difficulty.medium),
    ("--width 7 --difficulty medium --seed 5 --given C4", Difficulty.easy),
  )

  with_tool(() => {
    write_old_pages()
    for more in ["", "--key-hints", "--hints 0", "--print issue", "--hints 0 --print issue"] {
      expect run_command("{arguments} {more}") == too_easy(level)
    }

    expect has_old_pages()
  })
}

test "as a list grows, it's refused just if a plain reader who uses it finds the board easier" (
  shape: Shape,
  width: Magazine,
  seed: u64,
) with scenarios {
  set_time_limit(120s)
  asked = each(Difficulty.all)
  usual = maker.make(Outline.of_shape(shape, width, 7), asked, seed) catch :no_board { return }
  (grid, tiles) = (usual.board.grid, plain.tiles_of(usual.board))
  solved = plain.tiles_of(Board { ..usual.board, wires: usual.solution })
  var places = solved.keys(), rng = random.new(seed)
  rng.shuffle(edit places)
  with_tool(() => {
    for count in [1, 2, 4, 7, 11, 16, 24, places.size] {
      given = places.first_items(count)
      found = Difficulty.all[plain.level_of(solved, given) else panic("the reader is stuck")]
      list = given.map(place => grid.name(grid.cell(place.0, place.1))).join(",")
      result = run_command("-o {shape} -w {width} --height 7 -d {asked} -s {seed} --given {list}")
      if tiles.all((place, wires) => wires == solved[place] or given.has(place)) {
        expect result == refusal("--given leaves the reader nothing to turn, so name fewer tiles")
      } else if found == asked {
        expect result.exit_code == 0 and result.stdout.starts_with("Turn the Wires Home ({found},")
      } else {
        expect result == too_easy(found)
      }
    }
  })
}

test "a page with no room for the list says so, unless it has none for the board" with scenarios {
  (height, message) = each(
    (40, "too many given tiles for the page, so name fewer"),
    (41, "the board is too large for the page"),
  )

  list = List.filled_by(20, row => "A{row + 1}").join(",")
  with_tool(() => {
    write_old_pages()
    expect run_command("-w 4 --height {height} -d easy -s 1 --hints 0 --given {list} --print issue")
      == CommandResult { exit_code: 4, stderr: "wires: {message}\n" }
    expect has_old_pages()
  })
}
