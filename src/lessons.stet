// What a finding teaches: a trial that can be repeated on a later tree without searching for it,
// wherever the wires that it needs are certain again.
import ./blocks { Blocks, Spot }
import ./paths { max_traced }
import ./tile { Side, Sides }
import ./tree { Tree }
import ./trials { Finding }
import ./word { east, south }

// From the lowest bits up, a member has its column and its row, in six bits each and counted from
// `reach` before the lesson's tile. Then come whether it needs a certain wire to the east and to
// the south, and one less than the most wires that it may have.
type Member = u16

const reach = 32

pub data Lesson {
  block: u32,
  column: u8,
  row: u8,
  supposed: Sides,
  was_used: Bool = false,
  size: u8,
  // The members before this one have been found to be as they need to be, in this sweep.
  ready: u8 = 0,
  members: [Member; max_traced] = [0; max_traced],
}

// The tree has to be as it was when the solver made the finding.
pub fn Lesson.new(tree: Tree, blocks: Blocks, finding: Finding) -> Lesson {
  spot = blocks.spot(finding.cell)
  tiles = finding.group.tiles()
  var lesson = Lesson {
    block: u32(spot.block),
    column: u8(spot.column),
    row: u8(spot.row),
    supposed: finding.supposed,
    size: finding.group.size,
  }

  // A loop that supposes two of the tile's wires doesn't use any other.
  is_all_supposed = finding.fault is :closes_loop and finding.supposed.count_ones() == 2
  unneeded: Sides = if is_all_supposed { 15 } else { finding.supposed }
  stride = u32(tree.board.grid.stride)
  for at, cell in tiles {
    wires = tree.board.wires[cell]
    var needed = 0
    for i, side in [Side.east, Side.south] {
      next = tree.beside(cell, Int(side))
      is_unneeded = ((cell == finding.cell) & tile.has(unneeded, side))
        | ((next == finding.cell) & tile.has(unneeded, side.opposite()))
      needed |= Int(tile.has(wires, side) & finding.group.has(next) & (not is_unneeded)) << i
    }

    // A group is only sealed again if none of its tiles has gained a wire.
    most_wires = if finding.fault is :seals_group { wires.count_ones() } else { 4 }
    place = u32(Int(cell) - finding.cell + reach * (Int(stride) + 1))
    lesson.members[at] = u16(
      Int(place % stride) | (Int(place / stride) << 6) | (needed << 12) | ((most_wires - 1) << 14)
    )
  }

  lesson
}

// Whether the tile is unsettled, and the first member that wasn't ready now has its wires.
pub inline fn Lesson.may_apply(self, blocks: Blocks) -> Bool {
  [a, b, c] = blocks.turns(@block, @row)
  (not @was_used) & (((a | b | c) >> @column) & 1 == 1) & @has_wires(blocks, @members[@ready])
}

inline fn Lesson.spot_of(self, member: Member) -> Spot {
  Spot {
    block: @block,
    column: Int(@column) + (member & 63) - reach,
    row: Int(@row) + ((member >> 6) & 63) - reach,
  }
}

inline fn Lesson.has_wires(self, blocks: Blocks, member: Member) -> Bool {
  spot = @spot_of(member)
  u8((member >> 12) & 3) & ~(blocks.certain(spot, east) | (blocks.certain(spot, south) << 1)) == 0
}

// Rules out the supposed wires if the trial holds, and returns whether it does.
pub inline fn Lesson.apply(edit self, edit blocks: Blocks) -> Bool {
  for at in @ready..@size {
    member = @members[at]
    most_wires = (member >> 14) + 1
    @ready = at
    if not @has_wires(blocks, member) { return false }
    if most_wires < 4 and blocks.wires(@spot_of(member)).count_ones() > most_wires { return false }
  }

  blocks.rule_out(Spot { block: @block, column: @column, row: @row }, @supposed)
  @was_used = true
  true
}
