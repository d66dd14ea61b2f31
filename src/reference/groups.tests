// The groups of tiles that certain wires have joined so far.
//
// Each group is kept as a rooted tree, so the path between two of its tiles is quick to find. When
// two groups join, the smaller one is hung from the larger, so a tile moves at most log n times.
import ../board { Board }
import ../grid { Cell, Grid }
import ../tile { Side, Sides, each_side }

// `laid` has the tile's certain wires, and `up` is the one that leads to the root.
data Member { root: Cell, depth: u32 = 0, laid: Sides = 0, up: Side = :north }

// An open end is a wire that a member has, but whose side isn't certain yet. `end_sum` adds up the
// cell of each one.
pub data Group { size: u32, open_ends: u32, end_sum: Int }

// If one tile has all of the open ends, this is that tile.
pub fn Group.average_end(self) -> Cell {
  require @open_ends > 0

  u32(@end_sum / @open_ends)
}

pub type Groups {
  grid: Grid,
  members: List<Member>,
  by_root: List<Group>,
  moving: List<(Cell, Side)> = [],
}

pub fn Groups.new(board: Board) -> Groups {
  Groups {
    grid: board.grid,
    members: List.filled_by(board.wires.size, cell => Member { root: u32(cell) }),
    by_root: List.filled_by(board.wires.size, cell => {
      ends = board.wires[cell].count_ones()
      Group { size: 1, open_ends: u32(ends), end_sum: ends * cell }
    }),
  }
}

pub fn Groups.of(self, cell: Cell) -> Group { @by_root[@members[cell].root] }

pub fn Groups.laid(self, cell: Cell) -> Sides { @members[cell].laid }

// Lays a wire between two groups, and visits each tile of the smaller one.
pub fn Groups.join(edit self, cell: Cell, side: Side, on_move: fn(Cell)) {
  require @members[cell].root != @members[@grid.neighbor(cell, side)].root

  next = @grid.neighbor(cell, side)
  (first, second) = (@of(cell), @of(next))
  @members[cell].laid |= side.bit
  @members[next].laid |= side.opposite().bit
  @moving.push(if first.size < second.size { (cell, side) } else { (next, side.opposite()) })
  while @moving.pop() is some((moved, up)) {
    parent = @members[@grid.neighbor(moved, up)]
    laid = @members[moved].laid
    @members[moved] = Member { root: parent.root, depth: parent.depth + 1, laid, up }
    each_side(laid & ~up.bit, down => @moving.push((@grid.neighbor(moved, down), down.opposite())))
    on_move(moved)
  }

  @by_root[@members[cell].root] = Group {
    size: first.size + second.size,
    open_ends: first.open_ends + second.open_ends - 2,
    end_sum: first.end_sum + second.end_sum - cell - next,
  }
}

// Notes that a tile has gained wires, or lost some if the count is negative.
pub fn Groups.add_open_ends(edit self, cell: Cell, count: Int) {
  edit group = @by_root[@members[cell].root]
  group.open_ends = u32(group.open_ends + count)
  group.end_sum += count * cell
}

// Returns the tiles along the wires from one tile to another, if there are at most `max_size`.
pub fn Groups.path(self, from: Cell, to: Cell, max_size: Int) -> List<Cell>? {
  if @members[from].root != @members[to].root { return none }
  var outward = List<Cell>(), back = List<Cell>(), first = from, last = to
  while first != last {
    if outward.size + back.size + 1 >= max_size { return none }
    if @members[first].depth > @members[last].depth {
      outward.push(first)
      first = @grid.neighbor(first, @members[first].up)
    } else {
      back.push(last)
      last = @grid.neighbor(last, @members[last].up)
    }
  }

  outward.push(first)
  for cell in reverse back { outward.push(cell) }
  outward
}

// Adds the tiles of a cell's group to a small list that doesn't have any of them.
pub fn Groups.list(self, start: Cell, edit cells: List<Cell>) {
  cells.push(start)
  each_side(@laid(start), side => {
    next = @grid.neighbor(start, side)
    if not cells.has(next) { @list(next, edit cells) }
  })
}
