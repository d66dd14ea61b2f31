// Finds the way between two tiles of a tree, by climbing from both toward the supply.
import ./grid { Cell }
import ./tree { Tree }

// A reader is never asked to trace a loop or a sealed group of more tiles than this.
pub const max_traced = 24

// The tiles of a loop or a sealed group.
pub data Traced { cells: [Cell; max_traced] = [0; max_traced], size: u8 = 0 }

pub inline fn Traced.push(edit self, cell: Cell) {
  @cells[@size] = cell
  @size += 1
}

pub inline fn Traced.tiles(self) -> [Cell] { @cells[..@size] }

// The unused places hold cell 0, so don't ask about that one.
pub inline fn Traced.has(self, cell: Cell) -> Bool {
  var count: u32 = 0
  for at in 0..max_traced { count += u32(@cells[at] == cell) }
  count != 0
}

// Adds the tiles from one to another, if there's a way and it fits. `climb` gives the next tile
// toward the supply, or the same one if it can't go on.
pub inline fn Traced.add_path(edit self, from: Cell, to: Cell, climb: fn(Cell) -> Cell) -> Bool {
  var outward = [from; max_traced], back = [to; max_traced], climbed = 0

  // Most loops are short, so it's worth looking early.
  for limit in [3, 7, max_traced - 1] {
    for at in climbed..limit {
      (outward[at + 1], back[at + 1]) = (climb(outward[at]), climb(back[at]))
    }

    climbed = limit
    (up, down) = meeting(outward[..limit + 1], back[..limit + 1]) else continue
    if @size + up + down >= max_traced { return false }
    for at in 0..up + 1 { @push(outward[at]) }
    for at in reverse 0..down { @push(back[at]) }
    return true
  }

  false
}

// Returns the tiles from one to another, however many there are.
pub fn path(tree: Tree, from: Cell, to: Cell) -> List<Cell> {
  var outward: List<Cell> = [from], back: List<Cell> = [to]
  loop {
    for _ in 0..outward.size + 6 {
      outward.push(tree.feeder(outward[outward.size - 1]))
      back.push(tree.feeder(back[back.size - 1]))
    }

    (up, down) = meeting(outward, back) else continue
    outward.truncate(up + 1)
    for cell in reverse back[..down] { outward.push(cell) }
    return outward
  }
}

// Returns how far along each of two climbs they meet. They go on together from there, so if they
// have met, one has passed the other's last tile.
inline fn meeting(first: [Cell], second: [Cell]) -> (Int, Int)? {
  top = if second.has(first[first.size - 1]) {
    first[first.size - 1]
  } else {
    second[second.size - 1]
  }

  var up = try first.find(top), down = try second.find(top)
  while up > 0 and down > 0 and first[up - 1] == second[down - 1] {
    (up, down) = (up - 1, down - 1)
  }

  (up, down)
}
