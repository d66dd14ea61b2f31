// Each way that a run can fail once its options have been read, with its exit code and its message.
import io
import system { unquoted_line }
import ./given { BadList }
import ./outline { Problem }
import ./saving { OneFile }
import ./solver { Difficulty }

pub type Refusal =
  | folder_name(Text)
  | unreadable_drawing(io.Error)
  | bad_outline(Problem)
  | bad_list(BadList)
  | board_too_large
  | list_too_long
  | no_board(Difficulty)
  | nothing_to_turn
  | too_easy(Difficulty)
  // `most` hints would fit. That's for one puzzle, so if its seed was random, it's advised too.
  | too_many_hints(most: Size, random_seed: u64?)
  | one_file(OneFile)
  | not_saved(io.Error)
  | output_lost(io.Error)

pub table Exit | code: u8 {
  not_found    | 1
  bad_request  | 2
  not_written  | 3
  does_not_fit | 4
}

pub fn Refusal.exit(self) -> Exit {
  match self {
    :no_board(_) => :not_found
    :folder_name(_) | :unreadable_drawing(_) | :bad_outline(_) => :bad_request
    :bad_list(_) | :nothing_to_turn | :too_easy(_) => :bad_request
    :one_file(_) | :not_saved(_) | :output_lost(_) => :not_written
    :board_too_large | :list_too_long | :too_many_hints(_, _) => :does_not_fit
  }
}

pub Refusal is Shown {
  fn text(self) -> LogLine {
    match self {
      :folder_name(name) =>
        unquoted_line("--print needs a file's name, and \"{name}\" is a folder's")
      :unreadable_drawing(error) | :not_saved(error) => "{error}"
      :bad_outline(problem) => problem.message
      :bad_list(problem) => "{problem}"
      :board_too_large => "the board is too large for the page"
      :list_too_long => "too many given tiles for the page, so name fewer"
      :no_board(asked) =>
        "no {asked} board was found for this outline, so try another seed, size or difficulty"
      :nothing_to_turn => "--given leaves the reader nothing to turn, so name fewer tiles"
      :too_easy(needed) =>
        "--given would make the board {needed}, so try other tiles or another seed"
      :too_many_hints(most, none) => "too many hints for the page, so try --hints {most}"
      :too_many_hints(most, some(seed)) =>
        "too many hints for the page, so try --seed {seed} --hints {most}"
      :one_file(problem) => "{problem}"
      :output_lost(error) => "the output is incomplete: {error}"
    }
  }
}
