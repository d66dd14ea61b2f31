// Decides what a page says under its board. The terminal's page and the printed one both show this.
import ./hint { Hint }
import ./key_hints { KeyHint, key_hints_for }
import ./puzzle { Puzzle }
import ./rules { is_hint_at, trial_count }
import ./sheet { Sheet }
import ./wording { Cited, Latest, Names }

// A part is small enough to stay in the cache until it has been printed.
pub const hints_per_part = 128

// Key hints are just those that rule out a loop or a sealed group.
pub table HintKind | heading: Str {
  full             | "Hints"
  key              | "Key hints"
}

// The hints that the editor asked for. With no limit, that's all of their kind.
pub data HintChoice { kind: HintKind, limit: Size? = none }

// How many hints are asked for, if there are this many of the kind.
pub spec fn HintChoice.count_of(self, available: Size) -> Size {
  if @limit is some(limit) { min(limit, available) } else { available }
}

// A heading, perhaps a line of preface, and then the hints, which are numbered from 1.
pub type HintSection {
  pub readonly heading: Str,
  pub readonly preface: Str?,
  puzzle: read Puzzle,
  chosen: Chosen,
}

type Chosen = full([Hint]) | key(List<KeyHint>)

// Returns none if no hints are wanted, since the page then has no heading or preface either.
pub fn HintSection.of(puzzle: Puzzle, choice: HintChoice) -> HintSection? {
  if choice.limit == 0 { return none }
  heading = choice.kind.heading
  match choice.kind {
    :full => {
      hints = puzzle.hints.first_items(choice.limit else puzzle.hints.size)
      HintSection { heading, preface: none, puzzle, chosen: :full(hints) }
    }
    :key => {
      var keys = key_hints_for(puzzle)
      if choice.limit is some(limit) { keys.truncate(limit) }
      HintSection { heading, preface: key_preface(puzzle), puzzle, chosen: :key(keys) }
    }
  }
}

fn key_preface(puzzle: Puzzle) -> Str {
  if puzzle.trials.is_empty() {
    "Fitting tiles to their neighbors and the border solves this board."
  } else {
    "Before each hint, and after the last, fit tiles to their neighbors and the border until stuck."
  }
}

// An easy board has no key hints, so its section ends with the preface.
pub fn HintSection.is_empty(self) -> Bool {
  match @chosen {
    :full(hints) => hints.is_empty()
    :key(keys) => keys.is_empty()
  }
}

// Adds a line to the sheet for each hint, and prints the sheet as it fills.
pub fn HintSection.print<E>(self, edit sheet: Sheet, print: fn([u8]) fails E) {
  match @chosen {
    :full(hints) => print_hints(@puzzle, hints, edit sheet, print)
    :key(keys) => print_key_hints(@puzzle, keys, edit sheet, print)
  }
}

// Returns the lines that `print` would print.
pub fn HintSection.lines(self) -> List<Text> {
  var sheet = Sheet(), bytes = List<u8>()
  @print(edit sheet, part => bytes.extend(part))
  bytes.extend(sheet.text())
  text = bytes.into_text() else panic("a hint isn't text")
  text.lines().map(line => copy line)
}

fn print_hints<E>(puzzle: Puzzle, hints: [Hint], edit sheet: Sheet, print: fn([u8]) fails E) {
  claim if succeeds { wording.put_line.calls.size == hints.size }
  claim before wording.put_line(_, _, number, hint, _, trial) {
    number == wording.put_line.calls.size + 1
      and is_hint_at(hints, puzzle.trials, number - 1, hint, trial)
  }

  names = Names(puzzle.board)
  var latest = Latest(puzzle.board.grid, hints.size)
  var cited = [Cited {}; hints_per_part]
  var trial_at = 0
  for start in 0..hints.size by hints_per_part {
    invariant trial_at == trial_count(hints[..start]) and wording.put_line.calls.size == start

    part = hints[start..].first_items(hints_per_part)
    latest.cite(hints[start..], start + 1, edit cited[..part.size])
    trial_at += wording.write_hints(
      names,
      part,
      start + 1,
      cited,
      puzzle.trials[trial_at..],
      edit sheet,
    )
    sheet.print_blocks(print)
  }
}

fn print_key_hints<E>(puzzle: Puzzle, keys: [KeyHint], edit sheet: Sheet, print: fn([u8]) fails E) {
  claim if succeeds { wording.write_key_hint.calls.size == keys.size }
  claim before wording.write_key_hint(_, number, key, trial, _) {
    number == wording.write_key_hint.calls.size + 1
      and number <= keys.size
      and key == keys[number - 1]
      and key.trial_at < puzzle.trials.size
      and trial == puzzle.trials[key.trial_at]
  }

  names = Names(puzzle.board)
  for at, key in keys {
    wording.write_key_hint(names, at + 1, key, puzzle.trials[key.trial_at], edit sheet)
    sheet.print_blocks(print)
  }
}
