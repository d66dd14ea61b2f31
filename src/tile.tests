fn listed(options: Options) -> List<Sides> {
  var all = List<Sides>()
  each_option(options, wires => all.push(wires))
  all
}

test "a quarter turn moves each wire clockwise" {
  expect turned(Side.north.bit, 1) == Side.east.bit
  expect turned(Side.south.bit | Side.west.bit, 1) == Side.west.bit | Side.north.bit
  expect turned(Side.east.bit, 3) == Side.north.bit
}

test "turns that look the same count once" {
  expect listed(turns_of(0b0001)) == [1, 2, 4, 8]
  expect listed(turns_of(0b0011)) == [3, 6, 9, 12]
  expect listed(turns_of(0b0101)) == [5, 10]
  expect listed(turns_of(0b0111)) == [7, 11, 13, 14]
  expect listed(turns_of(0b1111)) == [15]
}

test "an option fits if it has every known wire and none on a bare side" {
  facts = Facts { wired: u8(each(0..16)), bare: u8(each(0..16)) }
  expect listed(fitting(0xffff, facts)) == listed(0xffff)
    .filter(wires => wires & facts.wired == facts.wired and wires & facts.bare == 0)
}

test "a fact is common if every option has it" (options: Options, side: Side) {
  facts = common_facts(options)
  expect has(facts.wired, side) == listed(options).all(wires => has(wires, side))
  expect has(facts.bare, side) == listed(options).all(wires => not has(wires, side))
}
