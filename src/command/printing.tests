// Saving the magazine's pages with --print. test/pair.py tries what a simulated disk can't show.
import server/scenarios { CommandResult, main_host, read_file, run_command, write_file }
import ../main { file_names, has_old_pages, refusal, with_tool, write_old_pages }

test "old pages are replaced, and --solution changes neither" with scenarios {
  with_tool(() => {
    write_old_pages()
    expect run_command("-w 4 -s 2 --print issue").exit_code == 0
    expect run_command("-w 4 -s 2 --print other --solution").exit_code == 0
    expect read_file("issue.svg") == read_file("other.svg")
    expect read_file("issue-solution.svg") == read_file("other-solution.svg")
    expect read_file("issue.svg") != read_file("issue-solution.svg")
  })
}

test "a page that doesn't fit prints nothing, and touches neither file" with scenarios {
  (arguments, message) = each(
    ("--width 10 --difficulty hard", "too many hints for the page, so try --hints 37"),
    ("--width 4 --height 40 -d easy --key-hints", "too many hints for the page, so try --hints 0"),
    ("--width 40 --difficulty easy --hints 0", "the board is too large for the page"),
    ("--width 40 --difficulty easy", "the board is too large for the page"),
    ("--width 40 --height 1 --difficulty hard", "the board is too large for the page"),
  )

  with_tool(() => {
    write_old_pages()
    expect run_command("{arguments} --seed 1 --print issue")
      == CommandResult { exit_code: 4, stderr: "wires: {message}\n" }
    expect has_old_pages()
  })
}

test "with no seed, the advice names the seed too" with scenarios {
  with_tool(() => {
    result = run_command("--width 10 --difficulty hard --print issue")
    expect result.exit_code == 4 and result.stdout == ""
    expect result.stderr.starts_with("wires: too many hints for the page, so try --seed ")
  })
}

test "adding the advised options prints the page, and one more hint wouldn't" with scenarios {
  set_time_limit(120s)
  board = each("", "-w 10 -d hard", "-w 25 --key-hints", "-w 25 -d hard --key-hints --given M13")
  command = "{board} {each("", "--hints 99", "--seed 7")} --print issue"
  with_tool(() => {
    for _ in 0..3 {
      refused = run_command(command)
      (_, some(advice)) = refused.stderr.trim().cut_text(", so try ") else panic("no advice")
      (_, some(count)) = advice.cut_text("--hints ") else panic("no number")
      expect refused.exit_code == 4 and run_command("{command} {advice}").exit_code == 0
      one_more = 1 + (count.to_int() else panic("the number isn't last"))
      expect run_command("{command} {advice} --hints {one_more}").stderr.ends_with(" {count}\n")
    }
  })
}

fn needs_file_name(name: Str) -> CommandResult {
  refusal("--print needs a file's name, and \"{name}\" is a folder's")
}

test "a folder isn't a name for the pages, but they can be called the same" with scenarios {
  with_tool(() => {
    write_file("pages/old.txt", "kept\n")
    expect run_command("-w 5 -d hard -s 4 --key-hints --print pages/") == needs_file_name("pages/")
    expect read_file("pages/.svg") is none and read_file("pages/-solution.svg") is none
    expect run_command("-w 5 -d hard -s 4 --key-hints --print pages").exit_code == 0
    expect read_file("pages.svg") is not none and read_file("pages-solution.svg") is not none
  })
}

test "a name is refused unless it ends in a file's, which both pages are then called"
    with scenarios {
  folder = each("", "./", "pages/", "pages//", "pages/../", "/here/pages/./")
  (last, is_file_name) = each(
    ("", false),
    (".", false),
    ("..", false),
    ("q/", false),
    (`a\"b/.`, false),
    ("q", true),
    ("q.", true),
    ("q..", true),
    (".q", true),
    ("...", true),
  )

  name = "{folder}{last}"
  if name == "" { return }  // The library refuses this one, in its own words.
  with_tool(() => {
    write_file("pages/old.txt", "kept\n")
    before = file_names()
    result = run_command("-w 4 -s 2 --print '{name}'")
    added = file_names().filter(path => not before.has(path))
    if is_file_name {
      expect result.exit_code == 0
      expect added.map(path => copy path.split('/').last() else "").sorted()
        == ["{last}-solution.svg", "{last}.svg"]
    } else {
      expect result == needs_file_name(name) and added == []
    }
  })
}

test "a page in a missing folder is named, and nothing is printed" with scenarios {
  with_tool(() => {
    expect run_command("--width 5 --difficulty hard --seed 4 --key-hints --print missing/issue")
      == CommandResult {
        exit_code: 3,
        stderr: "wires: \"missing/issue.svg\": no such file or folder\n",
      }
  })
}

test "if either page can't be written, it's named and both old ones stay" with scenarios {
  name = each("issue.svg", "issue-solution.svg")
  with_tool(() => {
    write_old_pages()
    main_host().edit_disk((edit disk) => { disk.denied = [name] })
    expect run_command("-w 4 -s 2 --print issue")
      == CommandResult { exit_code: 3, stderr: "wires: \"{name}\": access is denied\n" }
    expect has_old_pages()
  })
}

test "two runs with one name leave the pages of one of them" with scenarios {
  with_tool(() => {
    scenarios.check_concurrent("-w 4 -s 1 --print issue", "-w 4 -s 2 --print issue")
  })
}

test "a disk with room for just one page leaves both old ones" with scenarios {
  with_tool(() => {
    expect run_command("-w 4 -s 2 --print other").exit_code == 0
    size = (read_file("other.svg") else panic("no page")).size
    write_old_pages()
    main_host().edit_disk((edit disk) => { disk.free_bytes = size + 100 })
    result = run_command("-w 4 -s 2 --print issue")
    expect result.exit_code == 3 and result.stdout == "" and has_old_pages()
  })
}
