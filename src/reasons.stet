// Works out why a tile loses some turns, from what's known of it and its four neighbors, and cites
// no more than it has to. Without a trial there are few enough cases to work them all out ahead.
import ./hint { Reason, Ways, options_of, reason_of }
import ./tile { Facts, Options, Side, Sides, common_facts, each_side, fitting, turns_of }

// What a neighbor tells a tile about the edge between them.
table Told       | is_wired: Bool | is_bare: Bool | is_settled: Bool {
  nothing        | false          | false         | false
  wire_so_far    | true           | false         | false
  no_wire_so_far | false          | true          | false
  wire           | true           | false         | true
  no_wire        | false          | true          | true
  border         | false          | true          | true
}

fn told_by(neighbor: Options, side: Side) -> Told {
  facts = common_facts(neighbor)
  is_settled = neighbor.count_ones() == 1
  if neighbor == tile.only(0) { return :border }
  if tile.has(facts.wired, side.opposite()) {
    return if is_settled { :wire } else { :wire_so_far }
  }

  if tile.has(facts.bare, side.opposite()) {
    return if is_settled { :no_wire } else { :no_wire_so_far }
  }

  :nothing
}

// What all four neighbors tell is a number in base 6, with a digit for each side.
const tellings = 6 * 6 * 6 * 6

const digits: List<u16> = List.filled_by(4 * 64, at => {
  u16(Int(told_by(options_of(u8(at % 64)), Side.all[at / 64])) * 6.pow(at / 64))
})

inline fn telling(around: [Ways; 4]) -> Int {
  var sum = 0
  for side in 0..4 { sum += digits[64 * side + around[side]] }
  sum
}

data View { facts: Facts = Facts {}, unsettled: Sides = 0, border: Sides = 0 }

const views: List<View> = List.filled_by(tellings, number => {
  var view = View {}
  for side in Side.all {
    told = Told.all[number / 6.pow(Int(side)) % 6]
    view.facts.wired |= side.bit * u8(told.is_wired)
    view.facts.bare |= side.bit * u8(told.is_bare)
    view.unsettled |= side.bit * u8(not told.is_settled)
    view.border |= side.bit * u8(told is :border)
  }

  view
})

const fit_reasons: List<Reason> = List.filled_by(64 * tellings, at => {
  reason_for(u8(at / tellings), views[at % tellings], 0xffff, false)
})

// In both of these, the ways left are those that were known if there's nothing new to say.
pub inline fn fit_reason(known: Ways, around: [Ways; 4]) -> Reason {
  fit_reasons[Int(known) * tellings + telling(around)]
}

pub fn trial_reason(known: Ways, around: [Ways; 4], supposed: Sides, is_seal: Bool) -> Reason {
  reason_for(known, views[telling(around)], ~fitting(0xffff, Facts { wired: supposed }), is_seal)
}

// `survivors` are the options that a trial doesn't rule out, or all of them if there's none.
fn reason_for(ways: Ways, view: View, survivors: Options, is_seal: Bool) -> Reason {
  known = options_of(ways)
  var facts = view.facts
  left = fitting(known & survivors, facts)
  all_turns = turns_of(u8(known.trailing_zeros() % 16))

  // The table also has entries for cases that can't arise, where no tile fits.
  if left == known or left == 0 or known & ~all_turns != 0 { return ways }

  // A hint is easier to follow if it doesn't lean on an earlier one about the same tile.
  from = if fitting(all_turns & survivors, facts) == left { all_turns } else { known }

  // A sealed group takes up all of the tile's wires, so the reader needs the ones already found.
  optional = if is_seal { facts.bare } else { facts.sides() }

  // The facts that are hardest to see on the page are the first to go.
  for sides in [view.unsettled, ~(view.unsettled | view.border) & 15, view.border] {
    each_side(sides & optional, side => {
      fewer = Facts { wired: facts.wired & ~side.bit, bare: facts.bare & ~side.bit }
      if fitting(from & survivors, fewer) == left { facts = fewer }
    })
  }

  reason_of(from, facts.sides(), survivors != 0xffff, left)
}
