// wires [OPTIONS]
//
// Makes a rotating-wire puzzle, and prints it.
import cli
import io
import system { Fs }
import ./given { tiles_named }
import ./grid { Cell, Grid, Length }
import ./hint_section { HintChoice }
import ./magazine
import ./maker
import ./outline { Outline, Problem, Shape }
import ./page
import ./refusal { Refusal }
import ./saving { OneFile, is_folder_name, save_pages }
import ./solver { Difficulty }

// Makes a puzzle whose tiles must be turned until one supply reaches every lamp without loops.
data Options {
  outline: Shape?,                   // the board's shape, a rectangle by default
  width: Length?,                    // columns, 7 by default
  height: Length?,                   // rows, the same as the width by default
  drawing: cli.File?,                // read the outline from a file, with # for a tile
  difficulty: Difficulty = :medium,  // the hardest reasoning that the board needs
  seed: u64?,                        // make the same puzzle again
  given: List<cli.AnyText>,          // print these tiles already turned the right way
  hints: Size?,                      // print only the first N hints
  key_hints: Bool,                   // print only the hints about loops and sealed groups
  solution: Bool,                    // print the solution too
  print: cli.File?,                  // also write NAME.svg and NAME-solution.svg, for A4 paper
}
  where drawing is none or (outline is none and width is none and height is none),
    "a drawing has its own outline, width and height"

Options is cli.Cli {
  outline as "-o --outline",
  width as "-w --width",
  difficulty as "-d --difficulty",
  seed as "-s --seed",
  given as "--given A1,C3",
  print as "--print NAME"
}

// No file is read but the drawing. package.stet can't say so, since it lets the program read
// wherever it may write. Saving a page looks at the old one's permissions, but not at its contents.
claim never uses files except [io.read_text, save_pages]
claim never uses Fs.read except [io.read_text]

claim before io.read_text(path, _) {
  any cli.read<Options>(_, _, _, _, _) returned asked {
    asked.drawing is some(file) and identical(path, file.path())
  }
}

const default_width = 7

fn chosen_outline(options: Options) -> Outline {
  claim if succeeds {
    if options.drawing is some(file) {
      any io.read_text(path, _) returned drawing {
        identical(path, file.path()) and outline.is_drawn_by(result, drawing)
      }
    } else {
      any Outline.of_shape(shape, width, height) returned built {
        built == result
          and shape == (options.outline else :rectangle)
          and width == (options.width else 7)
          and height == (options.height else width)
      }
    }
  }

  if options.drawing is some(file) { return Outline.of_drawing(io.read_text(file.path())) }
  width = options.width else default_width
  Outline.of_shape(options.outline else :rectangle, width, options.height else width)
}

fn given_names(options: Options) -> List<Text> {
  options.given.flat_map(list => list.text().split(',').map(name => copy name))
}

// The list is only blamed if the board would fit without it.
fn check_room(grid: Grid, title: Str, given: [Cell]) {
  if magazine.has_room_with_list(grid, title, given) { return }
  if magazine.has_room_for_board(grid, title) { fail Refusal.list_too_long }
  fail Refusal.board_too_large
}

fn main() -> u8 {
  // Only a puzzle of the outline and the difficulty on the command line is printed.
  claim before page.print_page(printed, _, _, _, _) {
    any cli.read<Options>(_, _, _, _, _) returned asked {
      printed.difficulty == asked.difficulty and any chosen_outline(options) returned chosen {
        options == asked and printed.outline == chosen
      }
    }
  }

  // The reader has something to do, and gets just the help that the editor chose to give.
  claim before page.print_page(printed, _, choice, has_solution, _) {
    printed.board.wires != printed.solution
      and any cli.read<Options>(_, _, _, _, _) returned asked {
        choice.limit == asked.hints
          and (choice.kind is :key) == asked.key_hints
          and has_solution == asked.solution
      }
  }

  // The given tiles are those that the command line names.
  claim before page.print_page(printed, _, _, _, _) {
    any cli.read<Options>(_, _, _, _, _) returned asked {
      any tiles_named(shape, names) returned cells {
        shape == printed.outline and names == given_names(asked) and cells == printed.given
      }
    }
  }

  // The files have the pages of the terminal's puzzle, with its title and its choice of hints.
  claim before page.print_page(printed, heading, choice, _, _) {
    every save_pages(_, puzzle_page, solution_page) returned _ {
      (any magazine.puzzle_page(shown, its_title, its_choice) returned text {
        text == puzzle_page and shown == printed and its_title == heading and its_choice == choice
      })
        and any magazine.solution_page(solved, its_title) returned text {
          text == solution_page and solved == printed and its_title == heading
        }
    }
  }

  // No file is touched unless the page fits, and nothing is printed unless the files were saved.
  claim before save_pages(_, _, _) { magazine.puzzle_page returned _ }
  claim before page.print_page(_, _, _, _, _) {
    any cli.read<Options>(_, _, _, _, _) returned asked {
      (save_pages returned _) == (asked.print is not none)
    }
  }

  // A seed on the command line is the one that's used.
  claim before maker.make(_, _, used, _) {
    any cli.read<Options>(_, _, _, _, _) returned asked { used == (asked.seed else used) }
  }

  options = cli.read<Options>("wires") catch e { return cli.report(e) }
  run(options) catch refusal { return io.report(refusal.exit().code, "wires: {refusal}") }
  0
}

// The first step that fails is the one that's reported, so a user would notice another order.
fn run(options: Options) {
  if options.print is some(name) and is_folder_name(name.text()) {
    fail Refusal.folder_name(name.text())
  }

  outline = chosen_outline(options) catch e {
    match e {
      io.Error(error) => fail Refusal.unreadable_drawing(error)
      Problem(problem) => fail Refusal.bad_outline(problem)
    }
  }

  given = tiles_named(outline, given_names(options)) catch e { fail Refusal.bad_list(e) }
  seed = options.seed else u64(Random.below(1_000_000_000))
  title = "Turn the Wires Home ({options.difficulty}, seed {seed})"
  if options.print is not none { check_room(outline.grid, title, given) }
  puzzle = maker.make(outline, options.difficulty, seed, given) catch e {
    match e {
      :no_board => fail Refusal.no_board(options.difficulty)
      :nothing_to_turn => fail Refusal.nothing_to_turn
      :too_easy(needed) => fail Refusal.too_easy(needed)
    }
  }

  choice = HintChoice { kind: if options.key_hints { :key } else { :full }, limit: options.hints }
  if options.print is some(name) {
    puzzle_page = magazine.puzzle_page(puzzle, title, choice) catch e {
      fail Refusal.too_many_hints(e.most, if options.seed is none { seed } else { none })
    }

    save_pages(name, puzzle_page, magazine.solution_page(puzzle, title)) catch e {
      match e {
        OneFile(problem) => fail Refusal.one_file(problem)
        io.Error(error) => fail Refusal.not_saved(error)
      }
    }
  }

  io.with_stdout(add => {
    page.print_page(puzzle, title, choice, options.solution, add)
  }) catch e {
    fail Refusal.output_lost(e)
  }
}
