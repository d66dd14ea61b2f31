// Runs the real main on a simulated machine, for the tests in src/command.
import server/scenarios { CommandResult, main_host, read_file, write_file }

pub fn with_tool(scene: fn()) {
  files = [
    ("tee", "###\n.#.\n"),
    ("pieces", "#.#\n"),
    ("plus.txt", "\n...#\n..###\n...#.\n...##\n"),
    ("step.txt", "#####..\n#######\n#######\n..#####\n"),
  ]

  scenarios.run(main, autostart: false, files: files.map(x => (x.0, x.1.bytes)), scene)
}

// An editor may keep just a puzzle's seed, so a change that alters one of these has to be
// deliberate.
const pages = embed "../test/pages/"

// A run that prints just this page of test/pages.
pub fn shows(name: Str) -> CommandResult {
  (_, page) = pages.first_where(file => file.0 == "{name}.txt") else panic("no such page")
  CommandResult { stdout: page.utf8_lossy() }
}

pub fn refusal(message: Str) -> CommandResult {
  CommandResult { exit_code: 2, stderr: "wires: {message}\n" }
}

pub fn write_old_pages() {
  write_file("issue.svg", "old puzzle")
  write_file("issue-solution.svg", "old solution")
}

pub fn has_old_pages() -> Bool {
  read_file("issue.svg") == "old puzzle" and read_file("issue-solution.svg") == "old solution"
}

pub fn file_names() -> List<Text> {
  var names = List<Text>()
  main_host().edit_disk((edit disk) => { names = disk.files.keys().sorted() })
  names
}
