import ./outline { Shape }

test "the slow steps, which are almost never needed, grow the same tree" (shape: Shape, seed: u64) {
  outline = Outline.of_shape(shape, 30, 20)
  var rng = random.new(seed), slow_rng = random.new(seed), slow = Growth.new(outline)
  slow.reach(outline.middle)
  loop {
    if slow.size > 0 {
      slow.step(edit slow_rng)
    } else {
      slow.lay(slow.would_cross.pop() else break)
    }
  }

  expect feeds_for(outline, edit rng) == slow.cells.map(cell => cell >> feed_shift)
  expect rng.next() == slow_rng.next()
}
