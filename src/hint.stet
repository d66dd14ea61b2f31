import ./grid { Cell }
import ./tile { Sides }

pub type Fault = closes_loop | seals_group

// An argument that a tile doesn't have wires on all of the `supposed` sides: if it did, the tiles
// of `group` would be a loop, or be sealed off from the rest.
pub data Trial { supposed: Sides, fault: Fault, group: List<Cell> }
