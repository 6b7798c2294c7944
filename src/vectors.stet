// The shuffles that reordering and splitting are built from. Each transpose undoes itself.

import ./wall { colors }

// The samples in a vector. It fills one register with AVX-512, and two with AVX2.
pub const lanes = 32

// Four squares of 8 by 8 samples, side by side. The quickest shuffles stay within a square.
pub type Tile = [[u16; lanes]; 8]

// Swaps the rows and columns of each square, in a tile whose vectors have n lanes.
pub inline fn transpose_samples<n>(tile: [[u16; n]; 8]) -> [[u16; n]; 8] {
  require n % 8 == 0
  claim every i in 0..8 {
    every k in 0..n { result[i][k] == tile[k % 8][k / 8 * 8 + i] }
  }

  riffle(riffle(riffle(tile)))
}

// Interleaves the tile's first four vectors with its last four.
inline fn riffle<n>(tile: [[u16; n]; 8]) -> [[u16; n]; 8] {
  require n % 8 == 0

  var out = [[u16(0); n]; 8]
  for i in 0..8 {
    for k in 0..n {
      from = k / 8 * 8 + i % 2 * 4 + k % 8 / 2
      out[i][k] = if k % 2 == 0 { tile[i / 2][from] } else { tile[i / 2 + 4][from] }
    }
  }

  out
}

// The eight vectors have eight bytes in each position. This swaps bit j of vector i's byte with
// bit i of vector j's, in all 64 positions at once.
pub inline fn transpose_bits(tile: Tile) -> Tile {
  tested claim every i in 0..8 {
    every k in 0..lanes {
      every j in 0..16 {
        (result[i][k] >> j) & 1 == (tile[j % 8][k] >> (j / 8 * 8 + i)) & 1
      }
    }
  }

  swap_corners(swap_corners(swap_corners(tile, 1, 0x5555), 2, 0x3333), 4, 0x0f0f)
}

// Swaps the off-diagonal corners of each square of bits whose side is twice `corner`.
inline fn swap_corners(tile: Tile, corner: Int, low_bits: u16) -> Tile {
  require corner is 1 | 2 | 4

  var out: Tile = [[0; lanes]; 8]
  for pair in 0..4 {
    upper = pair / corner * 2 * corner + pair % corner
    lower = upper + corner
    for k in 0..lanes {
      out[upper][k] = (tile[upper][k] & low_bits) | ((tile[lower][k] <<% corner) & ~low_bits)
      out[lower][k] = ((tile[upper][k] >> corner) & low_bits) | (tile[lower][k] & ~low_bits)
    }
  }

  out
}

// Turns the samples of n pixels into a vector for each color, which may run from the last pixel to
// the first. Each lane has a different color in each of the three vectors. So one color's samples
// can be blended into one vector without moving, and then put in order by a single shuffle.
pub inline fn separate_colors<n>(
  mixed: [[u16; n]; colors],
  is_reversed: Bool,
) -> [[u16; n]; colors] {
  require n % colors != 0

  var parts = [[u16(0); n]; colors]
  for color in 0..colors {
    var blended = [u16(0); n]
    for k in 0..n { blended[k] = mixed[vector_with(color, k, n)][k] }
    for k in 0..n {
      pixel = if is_reversed { n - 1 - k } else { k }
      parts[color][k] = blended[(colors * pixel + color) % n]
    }
  }

  parts
}

// Undoes `separate_colors`.
pub inline fn mix_colors<n>(parts: [[u16; n]; colors], is_reversed: Bool) -> [[u16; n]; colors] {
  require n % colors != 0

  var spread = [[u16(0); n]; colors], mixed = [[u16(0); n]; colors]
  for color in 0..colors {
    for k in 0..n {
      pixel = (vector_with(color, k, n) * n + k) / colors
      spread[color][k] = parts[color][if is_reversed { n - 1 - pixel } else { pixel }]
    }
  }

  for i in 0..colors {
    for k in 0..n { mixed[i][k] = spread[(i * n + k) % colors][k] }
  }

  mixed
}

// Of three vectors of n mixed samples, the one that has this color in this lane.
inline fn vector_with(color: Size, lane: Size, n: Size) -> Size { (color + 2 * lane) * n % colors }
