// The boards and sizes that the tests of several modules share.

// Each board is drawn solved, as plain.board_of reads it.
pub const needs_fitting: [Str; 2] = ["╶┬╴", " ╵ "]
pub const needs_loop: [Str; 3] = ["╶┬┐╷", "╶┤├┤", "╶┘╵╵"]
pub const needs_seal: [Str; 4] = ["╷╶┬╴", "└┬┤╷", "╶┤├┘", "╶┘└╴"]
pub const two_solutions: [Str; 3] = ["╶┐┌╴", "┌┤├┐", "╵└┘╵"]

// The side of a board that the plain versions can get through quickly.
pub type Small = Int where 2 <= it <= 12

// The side of a board that a magazine might print.
pub type Magazine = Int where 7 <= it <= 14
