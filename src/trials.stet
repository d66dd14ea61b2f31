// The tests for loops and sealed groups, on one unsettled tile. All tiles have to fit their
// neighbors first, so that an undecided side always has a tile beyond it.
import ./grid { Cell }
import ./groups { Groups, first_slot }
import ./hint { Fault }
import ./paths { Traced, max_traced }
import ./planes { Planes }
import ./tile { Facts, Side, Sides, each_option, each_side, fitting }
import ./tree { Tree }

// If the tile had wires on all of the supposed sides, the group would have the fault.
pub data Finding { cell: Cell, supposed: Sides, fault: Fault, group: Traced }

// The sides of a tile, one at a time and then in pairs.
pub const suppositions: [Sides; 10] = [1, 2, 4, 8, 3, 5, 9, 6, 10, 12]

// Returns a bit for each supposition that would make a loop, of whatever length: a new wire to a
// tile that's already joined to this one, or two to tiles that are already joined to each other.
pub inline fn possible_loops(tree: Tree, planes: Planes, groups: Groups, cell: Cell) -> u16 {
  undecided = planes.undecided_sides(cell)
  own = groups.label(cell)
  var labels = [own; 4], found: u16 = 0
  for side in 0..4 {
    // Tiles that are alone may have the same label, so each side gets one of its own.
    label = groups.label(tree.beside(cell, side))
    labels[side] = if label < first_slot { u32.max_value() - u32(side) } else { label }
  }

  for at in 0..4 { found |= u16(labels[at] == own) << at }
  for at in 0..6 {
    found |= u16(labels[side_pairs[at].0] == labels[side_pairs[at].1]) << (4 + at)
  }

  found & within_sides[undecided]
}

const side_pairs: [(Int, Int); 6] = [(0, 1), (0, 2), (0, 3), (1, 2), (1, 3), (2, 3)]

// For each set of sides, a bit for each supposition that's only about them.
pub const within_sides: List<u16> = List.filled_by(16, sides => {
  var found: u16 = 0
  for at, supposed in suppositions { found |= u16(supposed & ~u8(sides) == 0) << at }
  found
})

// Returns the first of the possible loops that the tile could close, and that a reader can trace.
pub inline fn loop_trial(
  tree: Tree,
  planes: Planes,
  cell: Cell,
  possible: u16,
  climb: fn(Cell) -> Cell,
) -> Finding? {
  var remaining = possible
  while remaining != 0 {
    supposed = suppositions[remaining.trailing_zeros()]
    remaining &= remaining - 1
    var group = Traced {}, from = cell
    if supposed.count_ones() == 2 {
      if fitting(planes.options(cell), Facts { wired: supposed }) == 0 { continue }
      group.push(cell)
      from = tree.beside(cell, supposed.trailing_zeros())
    }

    if group.add_path(from, tree.beside(cell, supposed.bit_width() - 1), climb) {
      return Finding { cell, supposed, fault: :closes_loop, group }
    }
  }

  none
}

// Looks for a turn that would use up every open end of the groups that it joins. There are no loop
// trials left, so those groups are all different. `leaf_count` is how many tiles have one wire.
pub fn seal_trial(
  tree: Tree,
  planes: Planes,
  groups: Groups,
  leaf_count: Int,
  cell: Cell,
) -> Finding? {
  undecided = planes.undecided_sides(cell)
  own = groups.of(cell)
  if (own.size() >= max_traced)
      | (own.open_ends() != (planes.wires(cell) & undecided).count_ones()) {
    return none
  }

  var sizes = [0; 4], too_open: Sides = 0
  for side in 0..4 {
    other = groups.of(tree.beside_if(cell, side, undecided))
    sizes[side] = other.size()
    too_open |= u8(other.open_ends() != 1) << side
  }

  var found: Finding? = none
  each_option(fitting(planes.options(cell), Facts { bare: too_open & undecided }), wires => {
    supposed = wires & undecided
    var size = Int(own.size())
    for side in 0..4 { size += sizes[side] * ((supposed >> side) & 1) }
    if size > max_traced or found is not none { return }
    group = sealed_group(tree, planes, cell, wires, size)

    // With a leaf on each side of the seal, the side that lacks the supply has a dark lamp.
    if size < leaf_count
        or group.tiles().count(member => planes.wires(member).count_ones() == 1) < leaf_count {
      found = Finding { cell, supposed, fault: :seals_group, group }
    }
  })

  found
}

// Lists the tiles that would be joined to one if it had these wires.
fn sealed_group(tree: Tree, planes: Planes, cell: Cell, wires: Sides, size: Int) -> Traced {
  var group = Traced {}, onward = [Sides(0); max_traced], at = 0
  group.push(cell)
  onward[0] = wires
  while group.size < size {
    each_side(onward[at], side => {
      next = tree.beside(group.cells[at], Int(side))
      onward[group.size] = planes.wires(next) & ~planes.undecided_sides(next) & ~side.opposite().bit
      group.push(next)
    })

    at += 1
  }

  group
}
