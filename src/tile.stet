// One square tile: its sides, its wires, and the ways that it can be turned.

// The sides go clockwise, so a quarter turn moves each wire to the next one.
pub table Side | bit: Sides {
  north        | 1
  east         | 2
  south        | 4
  west         | 8
}

// A set of sides, with a bit for each. A tile is the set of sides that its wires reach.
pub type Sides = u8 where it < 16

// A set of ways that a tile could lie. Bit n stands for the tile whose wires are the Sides n, so
// turns that look the same are one member.
pub type Options = u16

pub table Side.opposite(self) -> Side {
  :north => :south
  :east  => :west
  :south => :north
  :west  => :east
}

pub fn has(sides: Sides, side: Side) -> Bool { sides & side.bit != 0 }

pub inline fn each_side(sides: Sides, visit: fn(Side)) {
  var remaining = sides
  while remaining != 0 {
    visit(Side.all[remaining.trailing_zeros()])
    remaining &= remaining - 1
  }
}

// Turns a bit plane for each side into the Sides of 64 cells.
pub simd fn unslice(planes: [u64; 4], edit cells: [Sides]) {
  require cells.size == 64

  for at in 0..64 by 8 {
    var eight: u64 = 0
    for side in 0..4 { eight |= spread_bits[u8.wrap(planes[side] >> at)] <<% side }
    bytes = eight.le_bytes()
    for k in 0..8 { cells[at + k] = bytes[k] & 15 }
  }
}

// Each bit of the index is the low bit of one byte.
const spread_bits: List<u64> = List.filled_by(256, bits => {
  var spread: u64 = 0
  for at in 0..8 { spread |= u64((bits >> at) & 1) << (8 * at) }
  spread
})

// Turns a tile clockwise.
pub fn turned(wires: Sides, quarters: Int) -> Sides {
  require 0 <= quarters < 4

  ((wires << quarters) | (wires >> (4 - quarters))) & 15
}

// Whether `wires` is what some number of quarter turns makes of `tile`.
pub spec fn is_turn(tile: Sides, wires: Sides) -> Bool {
  once = quarter_turn(tile)
  twice = quarter_turn(once)
  wires == tile or wires == once or wires == twice or wires == quarter_turn(twice)
}

spec fn quarter_turn(wires: Sides) -> Sides {
  (if has(wires, :north) { Side.east.bit } else { 0 })
    | (if has(wires, :east) { Side.south.bit } else { 0 })
    | (if has(wires, :south) { Side.west.bit } else { 0 })
    | (if has(wires, :west) { Side.north.bit } else { 0 })
}

pub fn only(wires: Sides) -> Options { u16(1) << wires }

pub fn allows(options: Options, wires: Sides) -> Bool { (options >> wires) & 1 == 1 }

pub fn turns_of(wires: Sides) -> Options {
  claim every other: Sides { allows(result, other) == is_turn(wires, other) }

  only(wires) | only(turned(wires, 1)) | only(turned(wires, 2)) | only(turned(wires, 3))
}

pub inline fn each_option(options: Options, visit: fn(Sides)) {
  var remaining = options
  while remaining != 0 {
    visit(u8(remaining.trailing_zeros()))
    remaining &= remaining - 1
  }
}

// Every way that any tile could lie with a wire on this side.
pub table with_wire(side: Side) -> Options {
  :north => 0xaaaa
  :east  => 0xcccc
  :south => 0xf0f0
  :west  => 0xff00
}

// What's known about a tile's sides: some have a wire, and some are bare.
pub data Facts { wired: Sides = 0, bare: Sides = 0 }

pub fn Facts.sides(self) -> Sides { @wired | @bare }

pub spec fn has_facts(wires: Sides, facts: Facts) -> Bool {
  wires & facts.wired == facts.wired and wires & facts.bare == 0
}

// Returns what all of the options agree on.
pub fn common_facts(options: Options) -> Facts {
  var facts = Facts {}
  for side in Side.all {
    facts.wired |= side.bit * u8(options & ~with_wire(side) == 0)
    facts.bare |= side.bit * u8(options & with_wire(side) == 0)
  }

  facts
}

// Returns the options that agree with the facts.
pub fn fitting(options: Options, facts: Facts) -> Options {
  claim every wires: Sides {
    allows(result, wires) == (allows(options, wires) and has_facts(wires, facts))
  }

  options & with_all_wired[facts.wired] & with_all_bare[facts.bare]
}

const with_all_wired: [Options; 16] = [
  0xffff, 0xaaaa, 0xcccc, 0x8888, 0xf0f0, 0xa0a0, 0xc0c0, 0x8080,
  0xff00, 0xaa00, 0xcc00, 0x8800, 0xf000, 0xa000, 0xc000, 0x8000,
]

const with_all_bare: [Options; 16] = [
  0xffff, 0x5555, 0x3333, 0x1111, 0x0f0f, 0x0505, 0x0303, 0x0101,
  0x00ff, 0x0055, 0x0033, 0x0011, 0x000f, 0x0005, 0x0003, 0x0001,
]
