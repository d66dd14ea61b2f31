// Puts hints into English.
import ./board { Board }
import ./grid { Cell, Grid, column_name }
import ./hint { Hint, Kind, Trial, Ways, kind_number, options_of, ways_left, ways_of }
import ./key_hints { KeyHint }
import ./picture { glyph }
import ./rules { is_hint_at, trial_count }
import ./sheet { Piece, Sheet, piece, put, put_number, put_text }
import ./tile { Options, Side, Sides, common_facts, each_option, each_side }

// The names of a board's columns, and of its rows, counting the blank one at the top.
pub type Names { stride: u16, supply: Cell, columns: List<Piece<8>>, rows: List<Piece<8>> }

pub fn Names.new(board: Board) -> Names {
  grid = board.grid
  Names {
    stride: grid.stride,
    supply: board.supply,
    columns: List.filled_by(grid.width, column => piece<8>(column_name(column))),
    rows: List.filled_by(grid.height + 1, row => piece<8>("{row}")),
  }
}

inline fn Names.put(self, edit out: [u8], at: Int, column: Int, row: Int) -> Int {
  middle = put(edit out, at, @columns[column])
  put(edit out, middle, @rows[row])
}

// The numbers of the latest earlier hints about a hint's four neighbors, and then its own tile. A
// tile that hasn't had one has 0.
pub data Cited { numbers: [Size; 5] = [0; 5] }

// The number of the latest hint about each cell. `high` is empty if they all fit in 32 bits.
pub type Latest { stride: u16, low: List<u32>, high: List<u8> }

pub fn Latest.new(grid: Grid, last_number: Size) -> Latest {
  high_count = if last_number > u32.max_value() { grid.cell_count() } else { 0 }
  Latest {
    stride: grid.stride,
    low: List.filled(grid.cell_count(), 0),
    high: List.filled(high_count, 0),
  }
}

// How many hints ahead `cite` asks for the memory that it will need.
const look_ahead = 32

// Looks up what the first of these hints cite, and notes their own numbers.
pub simd fn Latest.cite(edit self, hints: [Hint], first_number: Size, edit cited: [Cited]) {
  require cited.size <= hints.size

  offsets = [-Int(@stride), 1, @stride, -1, 0]
  edit low = @low[..]
  for at, hint in hints[..cited.size] {
    coming = Int(hints[min(at + look_ahead, hints.size - 1)].cell())
    for offset in [offsets[0], 0, offsets[2]] { low.prefetch(coming + offset) }
    cell = Int(hint.cell())
    for k in 0..5 { cited[at].numbers[k] = low[cell + offsets[k]] }
    low[cell] = u32.wrap(first_number + at)
  }

  if @high.is_empty() { return }
  for at, hint in hints[..cited.size] {
    for k in 0..5 {
      cited[at].numbers[k] += Int(@high[hint.cell() + offsets[k]]) << 32
    }

    @high[hint.cell()] = u8((first_number + at) >> 32)
  }
}

// No hint's line is longer. That has room for the largest numbers and a trial of 24 tiles.
const line_bytes = 1024

// Adds a line for each hint, and returns how many of the trials went with them.
pub simd fn write_hints(
  names: Names,
  hints: [Hint],
  first_number: Size,
  cited: [Cited],
  trials: [Trial],
  edit sheet: Sheet,
) -> Int {
  claim result == trial_count(hints)
  claim put_line.calls.size == hints.size
  claim before put_line(_, _, number, hint, _, trial) {
    number == first_number + put_line.calls.size
      and is_hint_at(hints, trials, number - first_number, hint, trial)
  }

  var trial_at = 0
  for index, hint in hints {
    // The page counts trials just as the check did.
    invariant trial_at == trial_count(hints[..index])

    trial: read Trial? = if hint.has_trial() { trials[trial_at] } else { none }
    sheet.add(
      line_bytes,
      (edit out) => put_line(edit out, names, first_number + index, hint, cited[index], trial),
    )
    trial_at += Int(hint.has_trial())
  }

  trial_at
}

inline fn put_line(
  edit out: [u8],
  names: Names,
  number: Size,
  hint: Hint,
  cited: Cited,
  trial: read Trial?,
) -> Int {
  cell = hint.cell()
  (column, row) = (Int(cell % names.stride), Int(cell / names.stride))
  ways = ways_left(hint.reason)
  var at = put_number(edit out, 0, number)
  at = put(edit out, at, openings[names.kind(cell, ways)])
  at = names.put(edit out, at, column, row)
  at = put_premises(edit out, at, names, hint, column, row, cited)
  if trial is some(argument) { at = put_trial(edit out, at, names, argument) }
  put(edit out, at, conclusions[ways])
}

pub fn write_key_hint(names: Names, number: Size, key: KeyHint, trial: Trial, edit sheet: Sheet) {
  from = ways_of(key.from)
  sheet.add(line_bytes, (edit out) => {
    var at = put_number(edit out, 0, number)
    at = put(edit out, at, key_openings[names.kind(key.cell, from)])
    at = names.put(edit out, at, key.cell % names.stride, key.cell / names.stride)
    at = put_text(edit out, at, " as ")
    at = put(edit out, at, option_lists[from])
    at = put_trial(edit out, at, names, trial)
    put(edit out, at, conclusions[ways_of(key.left)])
  })
}

// What a tile can be called. The supply isn't called by its kind, so its name comes after theirs.
const tile_names: List<Text> = Kind.all.map(kind => copy kind.name) + ["supply"]

// Returns the position in `tile_names` of what a tile is called.
inline fn Names.kind(self, cell: Cell, ways: Ways) -> Int {
  if cell == @supply { Kind.all.size } else { kind_number(ways) }
}

const openings: List<Piece<32>> = tile_names.map(name => piece<32>(". The {name} at "))

const key_openings: List<Piece<64>> =
  tile_names.map(name => piece<64>(". Fitting leaves the {name} at "))

// What comes before an item of a list such as "a, b and c", and before a list that follows a name.
const separators: [Str; 3] = [" ", ", ", " and "]

inline fn separator(done: Int, size: Int) -> Int {
  Int(done > 0) + Int((done > 0) & (done == size - 1))
}

// By separator, then whether it's the first that the tile has, and then whether there's a wire.
const wire_clauses: List<Piece<32>> = List.filled_by(12, at => {
  piece<32>("{separators[at / 4]}{["", "has "][at / 2 % 2]}{["no", "a"][at % 2]} wire from ")
})

const side_lists: List<Piece<32>> =
  List.filled_by(16, sides => piece<32>(side_list(u8(sides), "and")))

const option_lists: List<Piece<32>> =
  List.filled_by(64, ways => piece<32>(option_list(options_of(u8(ways)))))

const hint_opening: Piece<8> = piece<8>(" (hint ")

const column_steps: [Int; 4] = [0, 1, 0, -1]
const row_steps: [Int; 4] = [-1, 0, 1, 0]

// Goes on with the sentence that names the tile, as far as its period.
inline fn put_premises(
  edit out: [u8],
  start: Int,
  names: Names,
  hint: Hint,
  column: Int,
  row: Int,
  cited: Cited,
) -> Int {
  // Of the cells that haven't had a hint, only a blank one tells a neighbor that there's no wire,
  // and only a cross that there is one.
  facts = hint.facts()
  var unhinted: Sides = 0
  for side in 0..4 { unhinted |= u8(cited.numbers[side] == 0) << side }
  border = facts.bare & unhinted
  var neighbors = facts.sides() & ~border, at = start, done = 0, is_first = true
  size = Int(hint.is_narrowed()) + Int(border != 0) + neighbors.count_ones()
  if size == 0 { return put_text(edit out, at, " needs a closer look") }
  if hint.is_narrowed() {
    at = put(edit out, at, is_opening)
    at = put(edit out, at, option_lists[hint.ways_from()])
    at = put_citation(edit out, at, cited.numbers[4])
    done = 1
  }

  if border != 0 {
    at = put(edit out, at, border_clauses[separator(done, size)])
    at = put(edit out, at, side_lists[border])
    (done, is_first) = (done + 1, false)
  }

  while neighbors != 0 {
    side = neighbors.trailing_zeros() & 3
    neighbors &= neighbors - 1
    at = put(
      edit out,
      at,
      wire_clauses[4 * separator(done, size) + 2 * Int(is_first) + ((facts.wired >> side) & 1)],
    )
    at = names.put(edit out, at, column + column_steps[side], row + row_steps[side])
    number = cited.numbers[side]
    at = if number == 0 {
      put_text(edit out, at, " (a cross)")
    } else {
      put_citation(edit out, at, number)
    }

    (done, is_first) = (done + 1, false)
  }

  at
}

const is_opening: Piece<8> = piece<8>(" is ")

const border_clauses: List<Piece<32>> =
  separators.map(before => piece<32>("{before}has the border to its "))

inline fn put_citation(edit out: [u8], start: Int, number: Size) -> Int {
  var at = put(edit out, start, hint_opening)
  at = put_number(edit out, at, number)
  out[at] = ')'
  at + 1
}

fn put_trial(edit out: [u8], start: Int, names: Names, trial: Trial) -> Int {
  var at = put_text(edit out, start, ". Pointing ")
  at = put(edit out, at, side_lists[trial.supposed])
  at = put_text(edit out, at, match trial.fault {
    :closes_loop => " would close a loop through"
    :seals_group => " would seal off"
  })

  for done, member in trial.group {
    at = put_text(edit out, at, separators[separator(done, trial.group.size)])
    at = names.put(edit out, at, member % names.stride, member / names.stride)
  }

  at
}

// Each ends the sentence before it, and its own line.
const conclusions: List<Piece<96>> = List.filled_by(64, ways => {
  piece<96>(if ways % 16 == 0 { "" } else { ".{conclusion(options_of(u8(ways)))}\n" })
})

fn conclusion(left: Options) -> Text {
  facts = common_facts(left)
  wired = side_list(facts.wired, "and")
  if left.count_ones() == 1 { return " So it points {wired}: {glyph(facts.wired)}." }
  var text = " So it is {option_list(left)}"
  if facts.wired != 0 { text.add(", and points {wired}") }
  if facts.bare != 0 {
    text.add(if facts.wired != 0 { " but not " } else { ", and doesn't point " })
    text.add(side_list(facts.bare, "or"))
  }

  "{text}."
}

fn side_list(sides: Sides, conjunction: Str) -> Text {
  var names = List<Text>()
  each_side(sides, side => names.push(side.name))
  series(names, conjunction)
}

fn option_list(options: Options) -> Text {
  var glyphs = List<Text>()
  each_option(options, wires => glyphs.push(glyph(wires)))
  series(glyphs, "or")
}

pub fn series(items: [Text], conjunction: Str) -> Text {
  [.., last] = items else return ""
  if items.size == 1 { last } else { "{items[..items.size - 1].join(", ")} {conjunction} {last}" }
}
