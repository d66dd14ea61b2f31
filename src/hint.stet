// A hint is a short argument about one tile, which a reader can check.
import ./grid { Cell }
import ./tile { Facts, Options, Sides, allows, fitting, only }

// Before the hint, the tile is known to lie in one of the ways in `from`. Its neighbors give it
// `facts`, and a trial may rule out more. That leaves the ways in `left`.
//
// A large board has millions of hints, so each is packed into six bytes. The trials are in a list
// of their own, in the same order.
pub data Hint { cell_low: u16, cell_high: u16, reason: Reason }

// The low six bits are the Ways that are left, and the other fields start at these bits.
pub type Reason = u16

const lost_bit = 6         // the four low bits of the Ways that the tile had lost before
const sides_bit = 10       // the Sides that there are facts about
const trial_bit = 14       // whether there's a trial
pub const unused_bit = 15  // set by explain.stet, on a hint that it's going to leave out

// Options in six bits. The top two are a Kind's position, and the others choose among its tiles.
pub type Ways = u8 where it < 64

// A hint calls a tile by its kind's name. A straight has just two turns, so the cross and the blank
// cell, which get no hints, fill its row.
pub table Kind | tiles: [Sides; 4] {
  lamp         | [1, 2, 4, 8]
  elbow        | [3, 6, 9, 12]
  tee          | [7, 11, 13, 14]
  straight     | [5, 10, 15, 0]
}

// Returns the position in `Kind.all`.
pub inline fn kind_number(ways: Ways) -> Int { ways / 16 }

const kind_mask = 0b11_0000
const straight_kind: Ways = u8(16 * Int(Kind.straight))

const options_by_ways: List<Options> = List.filled_by(64, ways => {
  var options: Options = 0
  for at in 0..4 {
    options |= only(Kind.all[ways / 16].tiles[at]) * u16((ways >> at) & 1)
  }

  options
})

pub inline fn options_of(ways: Ways) -> Options { options_by_ways[ways] }

// The options have to be turns of one tile.
pub fn ways_of(options: Options) -> Ways {
  var kind = 0
  for row in 1..4 {
    kind += row * Int(options & options_by_ways[16 * row + 15] != 0)
  }

  var ways = 16 * kind
  for at in 0..4 { ways |= Int(allows(options, Kind.all[kind].tiles[at])) << at }
  u8(ways)
}

// The facts are the ones about `sides` that hold for all that's left.
pub fn reason_of(from: Options, sides: Sides, has_trial: Bool, left: Options) -> Reason {
  lost = ways_of(tile.turns_of(u8(left.trailing_zeros()))) & ~ways_of(from)
  u16(ways_of(left))
    | (u16(lost) << lost_bit)
    | (u16(sides) << sides_bit)
    | (u16(has_trial) << trial_bit)
}

pub inline fn ways_left(reason: Reason) -> Ways { u8(reason & 63) }

pub inline fn Hint.new(cell: Cell, reason: Reason) -> Hint {
  Hint { cell_low: u16.wrap(cell), cell_high: u16(cell >> 16), reason }
}

pub inline fn Hint.cell(self) -> Cell { u32(@cell_low) | (u32(@cell_high) << 16) }

pub inline fn Hint.left(self) -> Options { options_of(ways_left(@reason)) }

pub inline fn Hint.from(self) -> Options { options_of(@ways_from()) }

pub inline fn Hint.ways_from(self) -> Ways {
  // A straight's turns are the first two tiles of its kind, and any other tile's are all four.
  kind = @reason & kind_mask
  all_turns = if kind == straight_kind { straight_kind | 0b0011 } else { kind | 0b1111 }
  u8(all_turns & ~((@reason >> lost_bit) & 15))
}

// Whether the hint goes on from an earlier one about the same tile.
pub inline fn Hint.is_narrowed(self) -> Bool { (@reason >> lost_bit) & 15 != 0 }

pub inline fn Hint.sides(self) -> Sides { u8((@reason >> sides_bit) & 15) }

pub inline fn Hint.facts(self) -> Facts {
  wires = u8(@left().trailing_zeros() & 15)
  Facts { wired: @sides() & wires, bare: @sides() & ~wires }
}

pub inline fn Hint.has_trial(self) -> Bool { (@reason >> trial_bit) & 1 == 1 }

// An argument that a tile doesn't have wires on all of the `supposed` sides: if it did, the tiles
// of `group` would be a loop, or be sealed off from the rest.
pub data Trial { supposed: Sides, fault: Fault, group: List<Cell> }

pub type Fault = closes_loop | seals_group

// Returns the options that the trial doesn't rule out.
pub fn Trial.survivors(self, options: Options) -> Options {
  claim every wires: Sides {
    allows(result, wires) == (allows(options, wires) and wires & @supposed != @supposed)
  }

  options & ~fitting(options, Facts { wired: @supposed })
}

// All of a puzzle's hints, and a trial for each that has one.
pub data Hints { list: List<Hint> = [], trials: List<Trial> = [] }

test "a hint gives back what it was made of" (cell: Cell, has_trial: Bool) {
  for wires in 1..u8(15) {
    all_turns = tile.turns_of(wires)
    for side in tile.Side.all {
      facts = Facts { wired: wires & side.bit, bare: ~wires & side.bit }
      left = fitting(all_turns, facts)
      for from in [all_turns, left] {
        hint = Hint(cell, reason_of(from, side.bit, has_trial, left))
        expect hint.cell() == cell and hint.from() == from and hint.left() == left
        expect hint.facts() == facts and hint.has_trial() == has_trial
        expect hint.is_narrowed() == (from != all_turns)
      }
    }
  }
}
