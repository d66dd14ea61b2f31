import ./grid { Cell, Grid }
import ./tile { Sides }

// Tiles as they lie on a grid, whether they're solved or scrambled. A cell with no tile has no
// wires.
pub data Board { grid: Grid, wires: List<Sides>, supply: Cell }
  where wires.size == grid.cell_count()

// Every tile with one wire is a lamp, unless it's the supply.
pub fn Board.is_lamp(self, cell: Cell) -> Bool {
  cell != @supply and @wires[cell].count_ones() == 1
}
