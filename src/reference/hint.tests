// A hint is a short argument about one tile, which a reader can check.
import ../grid { Cell }
import ../tile { Facts, Options, Sides, fitting }

// Before the hint, the tile is known to lie in one of the ways in `from`. Its neighbors give it
// `facts`, and a trial may rule out more. That leaves the ways in `left`.
pub data Hint { cell: Cell, from: Options, facts: Facts, trial: Box<Trial>?, left: Options }

// An argument that a tile doesn't have wires on all of the `supposed` sides: if it did, the tiles
// of `group` would be a loop, or be sealed off from the rest.
pub data Trial { supposed: Sides, fault: Fault, group: List<Cell> }

pub type Fault = closes_loop | seals_group

// Returns the options that the trial doesn't rule out.
pub fn Trial.survivors(self, options: Options) -> Options {
  options & ~fitting(options, Facts { wired: @supposed })
}
