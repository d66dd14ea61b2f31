// Choosing the hints, and adding the solution.
import server/scenarios { read_file, run_command }
import ../main { shows, with_tool }

test "a hard house has hints about loops and about sealed groups" with scenarios {
  with_tool(() => {
    expect run_command("--outline house --width 6 --difficulty hard --seed 2 --solution")
      == shows("hard_house_with_solution")
  })
}

test "the hints can be cut short, and the solution added" with scenarios {
  with_tool(() => {
    puzzle = run_command("--drawing tee -d easy -s 1 --hints 0").stdout
    expect puzzle.starts_with("Turn the Wires Home (easy, seed 1)\n")
      and not puzzle.contains("Hints")

    first_hint =
      "1. The lamp at A1 has the border to its north, south and west. So it points east: ╺."
    expect run_command("--drawing tee -d easy -s 1 --hints 1").stdout
      == "{puzzle}\nHints\n\n{first_hint}\n"
    expect run_command("--drawing tee -d easy -s 1 --hints 99")
      == run_command("--drawing tee -d easy -s 1")

    solution = """
          A   B   C
        ·   ·   ·   ·
      1   ○━━━■━━━○
        ·   · ┃ ·   ·
      2       ○
            ·   ·
      """
    expect run_command("--drawing tee -d easy -s 1 --hints 0 --solution").stdout
      == "{puzzle}\nSolution\n\n{solution}\n"
  })
}

test "the editor's examples of key hints, which --print doesn't change" with scenarios {
  (arguments, page) = each(
    ("--width 5 --difficulty hard --seed 4", "key_hints_of_hard_board"),
    (
      "--outline frame --width 9 --difficulty medium --seed 2 --hints 1 --solution",
      "first_key_hint_with_solution",
    ),
    ("--drawing step.txt --difficulty easy --seed 1", "key_hints_of_easy_board"),
    ("--width 10 --difficulty hard --seed 1", "key_hints_of_ten_by_ten"),
    ("--width 25 --difficulty medium --seed 1 --hints 0", "large_board_without_hints"),
  )

  with_tool(() => {
    expect run_command("{arguments} --key-hints") == shows(page)
    expect run_command("{arguments} --key-hints --print issue") == shows(page)
    expect read_file("issue.svg") is not none and read_file("issue-solution.svg") is not none
  })
}

test "an easy board's key hints are one line, unless no hints are wanted" with scenarios {
  with_tool(() => {
    arguments = "--drawing step.txt -d easy -s 1"
    expect run_command("{arguments} --key-hints --hints 1") == shows("key_hints_of_easy_board")
    expect run_command("{arguments} --key-hints --hints 0") == run_command("{arguments} --hints 0")
  })
}
