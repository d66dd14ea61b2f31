// Why the masks in fitting.stet drop just the turns that would leave a loose end.
part of fitting

// The cell fits, or is waiting to be fitted.
spec fn is_covered(grid: Grid, known: [Options], waiting: [Cell], cell: Int) -> Bool {
  fits_at(grid, known, cell) or (0 <= cell <= u32.max_value() and waiting.has(u32(cell)))
}

proof fn fit_is_exact(grid: Grid, known: [Options], cell: Int, options: Options) {
  require grid.stride <= cell < known.size - grid.stride
  claim fits_between(grid, known, cell, options)
    == (options & ~meeting(known[cell - grid.stride], :north) == 0
      and options & ~meeting(known[cell + 1], :east) == 0
      and options & ~meeting(known[cell + grid.stride], :south) == 0
      and options & ~meeting(known[cell - 1], :west) == 0)

  // Each side is a case of the lemma below.
  all_meet_is_exact(options, :north, known[cell - grid.stride])
  all_meet_is_exact(options, :east, known[cell + 1])
  all_meet_is_exact(options, :south, known[cell + grid.stride])
  all_meet_is_exact(options, :west, known[cell - 1])
}

proof fn all_meet_is_exact(options: Options, side: Side, neighbor: Options) {
  claim all_meet(options, side, neighbor) == (options & ~meeting(neighbor, side) == 0)
}

proof fn fewer_meet_less(fewer: Options, neighbor: Options, side: Side) {
  require fewer & ~neighbor == 0
  claim meeting(fewer, side) & ~meeting(neighbor, side) == 0
}
