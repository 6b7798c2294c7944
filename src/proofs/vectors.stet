// Why three swaps of corners transpose a square of bits.

part of vectors

// Lane k of vector i, once the corners are swapped.
spec fn swapped(tile: Tile, corner: Int, low_bits: u16, i: Int, k: Int) -> u16 {
  opaque

  require corner is 1 | 2 | 4, 0 <= i < 8, 0 <= k < lanes

  if has_corner(i, corner) {
    ((tile[i - corner][k] >> corner) & low_bits) | (tile[i][k] & ~low_bits)
  } else {
    (tile[i][k] & low_bits) | ((tile[i + corner][k] <<% corner) & ~low_bits)
  }
}

// The index has the bit that's worth `corner`.
spec fn has_corner(index: Int, corner: Int) -> Bool {
  if corner == 1 { index % 2 >= 1 } else if corner == 2 { index % 4 >= 2 } else { index % 8 >= 4 }
}

// Which of the four pairs vector i is in.
spec fn pair_of(i: Int, corner: Int) -> Int {
  opaque

  claim if 0 <= i < 8 { 0 <= result < 4 }

  if corner == 1 { i / 2 } else if corner == 2 { i / 4 * 2 + i % 2 } else { i % 4 }
}

proof fn pair_has_two_vectors(pair: Int, corner: Int, upper: Int) {
  require corner is 1 | 2 | 4, 0 <= pair < 4, upper == pair / corner * 2 * corner + pair % corner
  claim not has_corner(upper, corner) and has_corner(upper + corner, corner)

  claim every i in 0..8 {
    (pair_of(i, corner) == pair) == (i == upper or i == upper + corner)
  }
}

// A vector's index and a bit's, once they've traded their bits that are worth `corner`.
spec fn traded(i: Int, j: Int, corner: Int) -> (Int, Int) {
  opaque

  if has_corner(i, corner) == has_corner(j, corner) { return (i, j) }
  if has_corner(i, corner) { (i - corner, j + corner) } else { (i + corner, j - corner) }
}

proof fn swap_trades_bits(tile: Tile, corner: Int, low_bits: u16, i: Int, k: Int, j: Int) {
  require (corner, low_bits) is (1, 0x5555) | (2, 0x3333) | (4, 0x0f0f)
  require 0 <= i < 8, 0 <= k < lanes, 0 <= j < 16

  spec from = traded(i, j, corner)
  claim 0 <= from.0 < 8 and 0 <= from.1 < 16
  claim bit(swapped(tile, corner, low_bits, i, k), j) == bit(tile[from.0][k], from.1)

  upper = if has_corner(i, corner) { i - corner } else { i }
  masks_swap_bits(tile[upper][k], tile[upper + corner][k], corner, low_bits, j)
}

proof fn masks_swap_bits(upper: u16, lower: u16, corner: Int, low_bits: u16, j: Int) {
  require (corner, low_bits) is (1, 0x5555) | (2, 0x3333) | (4, 0x0f0f), 0 <= j < 16
  claim bit((upper & low_bits) | ((lower <<% corner) & ~low_bits), j)
    == if has_corner(j, corner) { bit(lower, j - corner) } else { bit(upper, j) }
  claim bit(((upper >> corner) & low_bits) | (lower & ~low_bits), j)
    == if has_corner(j, corner) { bit(lower, j) } else { bit(upper, j + corner) }
}

proof fn three_trades_transpose(i: Int, j: Int) {
  require 0 <= i < 8, 0 <= j < 16

  spec once = traded(i, j, 4)
  spec twice = traded(once.0, once.1, 2)
  claim traded(twice.0, twice.1, 1) == (j % 8, j / 8 * 8 + i)
}
