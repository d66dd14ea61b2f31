// The groups of tiles that certain wires have joined so far.
//
// Only unsettled tiles are asked about, or get new wires. So a group lists just those, and labels
// them again when it joins a larger one. The solver wanders over a board that's far larger than the
// cache, so a cell has nothing but its label, and slots are used again as soon as they can be.
import ./grid { Cell }
import ./planes { Planes }
import ./tile { Sides }

// A group's totals share one number, so that a join adds them all at once. The low 32 bits are its
// size. The next 8 count its open ends, which are wires that a member has, but whose sides aren't
// certain yet. The top 24 are the low bits of the sum of those ends' cells. The last two overflow
// in a large group, and are only read in one that a reader could trace.
pub data Group { totals: u64 }

pub inline fn Group.size(self) -> u32 { u32.wrap(@totals) }

pub inline fn Group.open_ends(self) -> u8 { u8.wrap(@totals >> 32) }

// If one tile has all of the open ends, this is that tile. There have to be one to three of them,
// so that their sum is within 2^23 of that many times any member.
pub inline fn Group.average_end(self, member: Cell) -> Cell {
  near = Int(member) *% @open_ends()
  sum = near +% ((Int.wrap(@totals) -% (near <<% 40)) >> 40)
  u32.wrap(u64.wrap(sum *% 2).mul_high(half_reciprocals[@open_ends() & 3]))
}

// 2^63 divided by 1, 2 and 3, rounded up.
const half_reciprocals: [u64; 4] = [0, 1 << 63, 1 << 62, (1 << 63) / 3 + 1]

// What an open end at this cell adds to a group's totals.
inline fn open_end(cell: Cell) -> u64 { (u64(cell) <<% 40) | (1 << 32) }

// A tile that's alone has its number of wires as its label. Any other has its group's slot.
pub type Label = u32

pub const first_slot = 5

// `members` begins a list that has at least the group's unsettled tiles, and 0 ends it. Once a
// group has joined a larger one, its size is 0, and the rest of its totals are that group's label.
data Slot { totals: u64, members: u32 = 0 }
data Member { cell: Cell, next: u32 }

// A wire to lay, from its north or west end.
pub data Wire { first: Cell, second: Cell }

pub type Groups {
  labels: List<Label>,
  slots: List<Slot>,
  free: List<Label> = [],
  // The slots of groups that have joined others, which settled tiles may still lead to.
  retired: List<Label> = [],
  members: List<Member>,
}

pub fn Groups.new(cell_count: Size) -> Groups {
  Groups {
    labels: List.filled(cell_count, 0),
    slots: List.filled_by(first_slot, wires => Slot { totals: (u64(wires) << 32) | 1 }),
    members: [Member { cell: 0, next: 0 }],
  }
}

// Forgets all groups.
pub fn Groups.clear(edit self) {
  @members.truncate(1)
  @slots.truncate(first_slot)
  @free.clear()
}

// Leaves each of these tiles alone in a group, which has to be done before it's used.
pub simd fn Groups.separate(edit self, first: Cell, tiles: [Sides]) {
  edit labels = @labels[first..][..tiles.size]
  for at, wires in tiles { labels[at] = wire_counts[wires] }
}

const wire_counts: [u8; 16] = [0, 1, 1, 2, 1, 2, 2, 3, 1, 2, 2, 3, 2, 3, 3, 4]

pub inline fn Groups.prefetch(self, cell: Int) { @labels.prefetch(cell) }

// These two are for unsettled tiles, once all certain wires have been laid.
pub inline fn Groups.label(self, cell: Cell) -> Label { @labels[cell] }

pub inline fn Groups.of(self, cell: Cell) -> Group { @labeled(@labels[cell], cell) }

inline fn Groups.labeled(self, label: Label, cell: Cell) -> Group {
  lone_ends = if label < first_slot { label } else { 0 }
  Group { totals: @slots[label].totals +% (u64(lone_ends *% cell) <<% 40) }
}

// Follows a label that may have gone out of date since `finish` was last called.
inline fn Groups.current(self, label: Label) -> Label {
  var found = label
  while u32.wrap(@slots[found].totals) == 0 { found = u32(@slots[found].totals >> 32) }
  found
}

// Lays each wire, between two groups. `on_move` gets each unsettled tile of the smaller, or of the
// second if they're the same size, and then the wire's ends, starting from that group. `on_join`
// gets the wire's position and the new group. Only sizes are kept up unless it `counts_ends`.
pub inline fn Groups.join(
  edit self,
  wires: [Wire],
  counts_ends: Bool,
  planes: Planes,
  on_move: fn(Cell, Cell, Cell),
  on_join: fn(Int, Group),
) {
  while @free.size < wires.size {
    @free.push(u32(@slots.size))
    @slots.push(Slot { totals: 0 })
  }

  var free_count = @free.size
  for at, wire in wires {
    Wire { first, second } = wire
    (first_label, second_label) = (@labels[first], @labels[second])
    ends = if counts_ends { open_end(first) +% open_end(second) } else { 0 }
    if min(first_label, second_label) >= first_slot {
      on_join(at, @merge(wire, ends, planes, on_move))
      continue
    }

    // Most wires only add one tile to a group, which takes a slot if it was one tile too.
    is_second_alone = second_label < first_slot
    lone = if is_second_alone { second } else { first }
    anchor = first ^ second ^ lone
    lone_label = @labels[lone]
    old_label = @current(first_label ^ second_label ^ lone_label)
    is_new = old_label < first_slot
    spare = @free[free_count - 1]
    label = if is_new { spare } else { old_label }
    free_count -= Int(is_new)
    totals = if counts_ends {
      @labeled(old_label, anchor).totals +% (open_end(lone) *% lone_label) +% 1 -% ends
    } else {
      @slots[old_label].totals +% 1
    }

    @slots[label] = Slot { totals, members: @slots[old_label].members }
    (@labels[first], @labels[second]) = (label, label)
    if (planes.unsettled_bit(lone) | (planes.unsettled_bit(anchor) & u64(is_new))) != 0 {
      if is_new and not planes.is_settled(anchor) { @add_member(label, anchor) }
      if not planes.is_settled(lone) {
        @add_member(label, lone)
        on_move(lone, lone, anchor)
      }
    }

    on_join(at, Group { totals })
  }

  @free.truncate(free_count)
}

inline fn Groups.add_member(edit self, label: Label, cell: Cell) {
  @members.push(Member { cell, next: @slots[label].members })
  @slots[label].members = u32(@members.size - 1)
}

// Joins two groups that both have slots.
inline fn Groups.merge(
  edit self,
  wire: Wire,
  ends: u64,
  planes: Planes,
  on_move: fn(Cell, Cell, Cell),
) -> Group {
  Wire { first, second } = wire
  (first_label, second_label) = (@current(@labels[first]), @current(@labels[second]))
  (first_totals, second_totals) = (@slots[first_label].totals, @slots[second_label].totals)
  is_first_smaller = u32.wrap(first_totals) < u32.wrap(second_totals)
  smaller = if is_first_smaller { first_label } else { second_label }
  larger = first_label ^ second_label ^ smaller
  totals = first_totals +% second_totals -% ends
  @slots[larger].totals = totals
  @slots[smaller].totals = u64(larger) << 32
  @retired.push(smaller)
  (@labels[first], @labels[second]) = (larger, larger)

  var moving = @slots[smaller].members
  while moving != 0 {
    Member { cell, next } = @members[moving]
    if not planes.is_settled(cell) {
      @labels[cell] = larger
      @members[moving].next = replace(edit @slots[larger].members, moving)
      start = if is_first_smaller { first } else { second }
      on_move(cell, start, first ^ second ^ start)
    }

    moving = next
  }

  Group { totals }
}

// Call this once all certain wires have been laid.
pub inline fn Groups.finish(edit self) {
  @free.extend(@retired)
  @retired.clear()
}

// Notes that a tile has gained wires, or lost some if the count is negative, and returns its group.
// The tile has to have been unsettled when wires were last laid.
pub fn Groups.add_open_ends(edit self, cell: Cell, count: Int) -> Group {
  label = @labels[cell]
  if label < first_slot {
    @labels[cell] = u32(label + count)
  } else {
    @slots[label].totals +%= u64.wrap(count) *% open_end(cell)
  }

  @of(cell)
}
