// The part of the page that has been written and not yet printed.
//
// The page is made of short pieces whose sizes can't be predicted. So each is copied at a fixed
// size, and the next one overwrites what was too much. The `put` functions take the position to
// write at, and return the one after their piece.

// The most that a `put` writes past its piece.
const slack = 128

// A file takes writes of this size much faster if each starts at a multiple of it.
const block_size = 1 << 17

pub type Sheet { bytes: List<u8>, size: Size = 0 }

// Memory that isn't written to costs nothing.
pub fn Sheet.new() -> Sheet { Sheet { bytes: List.filled(2 * block_size, 0) } }

pub fn Sheet.text(self) -> [u8] { @bytes[..@size] }

// `fill` is given room for `most` bytes, and returns how many it wrote.
pub inline fn Sheet.add(edit self, most: Size, fill: fn(edit [u8]) -> Int) {
  if @bytes.size < @size + most + slack { @bytes.grow_to(@size + most + slack, 0) }
  @size += fill(edit @bytes[@size..][..most + slack])
}

pub fn Sheet.add_text(edit self, text: Str) {
  @add(text.size, (edit out) => put_text(edit out, 0, text))
}

// Prints all whole blocks, and keeps the rest.
pub fn Sheet.print_blocks<E>(edit self, print: fn([u8]) fails E) {
  whole = @size - @size % block_size
  if whole == 0 { return }
  print(@bytes[..whole])
  @size -= whole
  @bytes.copy_items(whole, 0, @size)
}

// Text of less than n bytes, with its size in the last.
pub data Piece<n> { bytes: [u8; n] }

pub fn piece<n>(text: Str) -> Piece<n> {
  require text.size < n, n <= slack

  var bytes = [u8(0); n]
  bytes[..text.size].copy_from(text)
  bytes[n - 1] = u8(text.size)
  Piece { bytes }
}

pub inline fn put<n>(edit out: [u8], at: Int, piece: Piece<n>) -> Int {
  out[at..][..n].copy_from(piece.bytes)
  at + piece.bytes[n - 1]
}

pub fn put_text(edit out: [u8], at: Int, text: Str) -> Int {
  out[at..][..text.size].copy_from(text)
  at + text.size
}

const four_digits: List<u32> =
  List.filled_by(10_000, number => number.zero_pad(4).bytes.load_le32(0))

const eight_zeros: u64 = 0x3030_3030_3030_3030

inline fn eight_digits(number: u32) -> u64 {
  u64(four_digits[number / 10_000]) | (u64(four_digits[number % 10_000]) << 32)
}

// The number can't be 0.
pub inline fn put_number(edit out: [u8], at: Int, number: Size) -> Int {
  if number >= 100_000_000 { return put_text(edit out, at, "{number}") }
  digits = eight_digits(u32(number))
  zeros = ((digits ^ eight_zeros).trailing_zeros() / 8) & 7
  out.store_le64(at, digits >> (8 * zeros))
  at + 8 - zeros
}

test "a number is written in full, without leading zeros" (drawn: u32) {
  for number in [
    1,
    9,
    10,
    9_999,
    10_000,
    10_001,
    99_999_999,
    100_000_000,
    1 << 40,
    Int(drawn) + 1,
  ] {
    var sheet = Sheet()
    sheet.add(20, (edit out) => put_number(edit out, 0, number))
    expect sheet.text() == "{number}".bytes
  }
}

test "whole blocks are printed, and the rest is kept in order" {
  var sheet = Sheet(), printed = List<u8>(), expected = ""
  for size in [5, block_size - 6, 1, 3 * block_size + 7, 2] {
    text = "{size}-".repeat(size)[..size]
    sheet.add_text(text)
    expected.add(text)
    sheet.print_blocks(block => printed.extend(block))
    expect printed.size == expected.size - expected.size % block_size
  }

  expect concat([printed, sheet.text()]) == expected.bytes
}
