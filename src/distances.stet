// Counts the wires between the supply and each tile. Nothing relies on this being right, since
// wrong distances fail the check that uses them.
import ./grid { Cell, Grid }
import ./tile { Sides, each_side }

// How many tiles ahead the search asks for the memory that it will need.
const look_ahead = 16

// The wiring can't have loose ends. The search goes outward a step at a time, so that its tiles
// don't wait for each other. It keeps a tile as its cell times 16, plus the side that it was
// reached by.
pub simd fn distances_from(supply: Cell, grid: Grid, wiring: [Sides]) -> List<u32> {
  claim result.size == wiring.size

  steps = steps_by_sides(grid)
  var distances = List.filled(wiring.size, u32(0)), distance: u32 = 0
  var ring = List.filled(1 + look_ahead, 16 * Int(supply)), next = List<Int>(), size = 1, total = 0

  // Only a loop leads to more tiles than there are.
  while size > 0 and total + size <= wiring.size {
    next.grow_to(3 * size + 4 + look_ahead, 0)
    var next_size: Size = 0
    for at in 0..size {
      wiring.prefetch(ring[at + look_ahead] >> 4)
      distances.prefetch(ring[at + look_ahead] >> 4)
      reached = ring[at]
      distances[reached >> 4] = distance
      onward = wiring[reached >> 4] & ~u8(reached & 15)
      edit four = next[next_size..][..4]
      for k in 0..4 { four[k] = (reached & ~15) + steps[onward][k] }
      next_size += onward.count_ones()
    }

    swap(edit ring, edit next)
    (size, total, distance) = (next_size, total + size, distance + 1)
  }

  distances
}

fn steps_by_sides(grid: Grid) -> [[i32; 4]; 16] {
  var steps = [[i32(0); 4]; 16]
  for sides in 0..16 {
    var count = 0
    each_side(u8(sides), side => {
      steps[sides][count] = i32(16 * grid.offset(side) + side.opposite().bit)
      count += 1
    })
  }

  steps
}
