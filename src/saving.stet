// Saves the two pages of --print NAME. No other module changes a file.
import cli
import file_changes
import file_details
import io
import system { unquoted_line }

// A folder's name would hide the puzzle, as pages/ would in pages/.svg.
pub fn is_folder_name(name: Str) -> Bool { name.split('/').last() is some("" | "." | "..") }

fn puzzle_path(name: cli.File) -> Path { "{name.path()}.svg" }
fn solution_path(name: cli.File) -> Path { "{name.path()}-solution.svg" }

// A link leads both pages to this file, so one of them would be lost.
pub data OneFile { path: Text }

pub OneFile is Shown {
  fn text(self) -> LogLine {
    unquoted_line("\"{@path}\": a link leads both pages to this file")
  }
}

fn folder_of(file: Path) -> Path { file.parent() else "." }

// Whether a folder's owner, its group or anyone else may enter it but not list it. Each of the
// three has a bit for entering, two places below its bit for listing.
fn lets_enter_but_not_list(mode: Int) -> Bool {
  (may_enter, may_list) = (mode & 0o111, (mode & 0o444) >> 2)
  may_enter & ~may_list != 0
}

// Waits until no other run is saving this file. The lock is on a folder, so that it leaves nothing
// behind. Only those who may list a folder can lock it. So if someone could save there and not lock
// it, every run locks one further up.
fn wait_for_turn(file: Path) -> io.Lock {
  var folder = folder_of(file)
  while file_details.metadata(folder, follow: true) is some(found)
      and lets_enter_but_not_list(found.mode)
      and not io.is_same_file(folder, "{folder}/..") {
    folder = "{folder}/.."
  }

  io.lock("{folder}/")
}

// Whether two files, which needn't exist, have the same name in the same folder.
fn are_in_one_place(first: Path, second: Path) -> Bool {
  first.name() == second.name() and io.is_same_file(folder_of(first), folder_of(second))
}

// A file that may be written can still refuse to be replaced, as a colleague's does in a sticky
// folder. The sure way to find out is to move it, and put it straight back.
fn check_replaceable(file: Path) {
  aside: Path = "{folder_of(file)}/.wires-{Random.below(Int.max_value())}"
  io.rename(file, aside, durable: false) catch io.Error { reason: :missing, .. } { return }
  io.rename(aside, file, durable: false)
}

// Replaces both pages or neither, so that a puzzle is never beside another's solution. The
// solution's save is inside the puzzle's, and comes after all that could stop the puzzle's.
pub fn save_pages(name: cli.File, puzzle_page: Str, solution_page: Str) {
  // package.stet can't limit the program to these two names.
  claim before file_changes.save_by_writer(path, _, _) { identical(path, puzzle_path(name)) }
  claim never uses files except [
    file_changes.save_by_writer,
    file_changes.Writer.add,
    file_changes.Writer.sync,
    file_details.metadata,
    file_details.resolve_link,
    io.is_same_file,
    io.lock,
    io.rename,
    io.save,
  ]
  claim before io.save(path, _, _) { identical(path, solution_path(name)) }
  claim before io.rename(from, to, _) {
    any file_details.resolve_link(path) returned file {
      identical(path, puzzle_path(name)) and (identical(from, file) or identical(to, file))
    }
  }

  // The solution's page isn't replaced until the run has had the lock, and has checked that the
  // puzzle's can be.
  claim before io.save(_, _, _) { wait_for_turn returned _ and check_replaceable returned _ }

  puzzle_file = file_details.resolve_link(puzzle_path(name))
  if are_in_one_place(puzzle_file, file_details.resolve_link(solution_path(name))) {
    fail OneFile { path: puzzle_file.display() }
  }

  _turn = wait_for_turn(puzzle_file) catch e { fail io.error(puzzle_file, e.reason) }
  file_changes.save_by_writer(puzzle_path(name), (edit out) => {
    out.add(puzzle_page)
    out.sync()
    check_replaceable(puzzle_file)
    io.save(solution_path(name), solution_page)
  })
}
