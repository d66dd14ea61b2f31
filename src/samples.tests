// What the tests of several modules share.

// The side of a board that a magazine might print.
pub type Magazine = Int where 7 <= it <= 14
