// The shuffles that reordering and splitting are built from. Each transpose undoes itself.

part proofs/vectors

import ./light { bit }
import ./wall { colors }

// The samples in a vector. It fills one register with AVX-512, and two with AVX2.
pub const lanes = 32

// Four squares of 8 by 8 samples, side by side. The quickest shuffles stay within a square.
pub type Tile = [[u16; lanes]; 8]

// Swaps the rows and columns of each square, in a tile whose vectors have n lanes.
pub inline fn transpose_samples<n>(tile: [[u16; n]; 8]) -> [[u16; n]; 8] {
  require n % 8 == 0
  claim every i in 0..8 {
    every k in 0..n { result[i][k] == tile[k % 8][k / 8 * 8 + i] }
  }

  riffle(riffle(riffle(tile)))
}

// Interleaves the tile's first four vectors with its last four.
inline fn riffle<n>(tile: [[u16; n]; 8]) -> [[u16; n]; 8] {
  require n % 8 == 0

  var out = [[u16(0); n]; 8]
  for i in 0..8 {
    for k in 0..n {
      from = k / 8 * 8 + i % 2 * 4 + k % 8 / 2
      out[i][k] = if k % 2 == 0 { tile[i / 2][from] } else { tile[i / 2 + 4][from] }
    }
  }

  out
}

// The eight vectors have eight bytes in each position. This swaps bit j of vector i's byte with
// bit i of vector j's, in all 64 positions at once.
pub inline fn transpose_bits(tile: Tile) -> Tile {
  claim is_bit_transpose(result, tile)

  twos = swap_corners(tile, 1, 0x5555)
  fours = swap_corners(twos, 2, 0x3333)
  eights = swap_corners(fours, 4, 0x0f0f)
  prove every i in 0..8 {
    every k in 0..lanes {
      every j in 0..16 { bit(eights[i][k], j) == bit(tile[j % 8][k], j / 8 * 8 + i) }
    }
  } by {
    (i4, j4) = traded(i, j, 4)
    (i2, j2) = traded(i4, j4, 2)
    swap_trades_bits(fours, 4, 0x0f0f, i, k, j)
    swap_trades_bits(twos, 2, 0x3333, i4, k, j4)
    swap_trades_bits(tile, 1, 0x5555, i2, k, j2)
    three_trades_transpose(i, j)
  }

  eights
}

pub spec fn is_bit_transpose(after: Tile, tile: Tile) -> Bool {
  every i in 0..8 {
    every k in 0..lanes {
      every j in 0..16 { bit(after[i][k], j) == bit(tile[j % 8][k], j / 8 * 8 + i) }
    }
  }
}

// Swaps the off-diagonal corners of each square of bits whose side is twice `corner`.
inline fn swap_corners(tile: Tile, corner: Int, low_bits: u16) -> Tile {
  require corner is 1 | 2 | 4
  claim every i in 0..8 {
    every k in 0..lanes { result[i][k] == swapped(tile, corner, low_bits, i, k) }
  }

  var out: Tile = [[0; lanes]; 8]
  for pair in 0..4 {
    upper = pair / corner * 2 * corner + pair % corner
    lower = upper + corner
    proof pair_has_two_vectors(pair, corner, upper)
    for k in 0..lanes {
      invariant every i in 0..8 {
        every lane in 0..lanes {
          if pair_of(i, corner) < pair or (pair_of(i, corner) == pair and lane < k) {
            out[i][lane] == swapped(tile, corner, low_bits, i, lane)
          }
        }
      }

      out[upper][k] = (tile[upper][k] & low_bits) | ((tile[lower][k] <<% corner) & ~low_bits)
      out[lower][k] = ((tile[upper][k] >> corner) & low_bits) | (tile[lower][k] & ~low_bits)
      prove out[upper][k] == swapped(tile, corner, low_bits, upper, k)
      prove out[lower][k] == swapped(tile, corner, low_bits, lower, k)
    }
  }

  out
}

// Turns the samples of n pixels into a vector for each color, which may run from the last pixel to
// the first. Each lane has a different color in each of the three vectors. So one color's samples
// can be blended into one vector without moving, and then put in order by a single shuffle.
pub inline fn separate_colors<n>(
  mixed: [[u16; n]; colors],
  is_reversed: Bool,
) -> [[u16; n]; colors] {
  require n % colors != 0
  claim every color in 0..colors {
    every k in 0..n {
      at = colors * (if is_reversed { n - 1 - k } else { k }) + color
      result[color][k] == mixed[at / n][at % n]
    }
  }

  var parts = [[u16(0); n]; colors]
  for color in 0..colors {
    var blended = [u16(0); n]
    for k in 0..n { blended[k] = mixed[vector_with(color, k, n)][k] }
    for k in 0..n {
      pixel = if is_reversed { n - 1 - k } else { k }
      parts[color][k] = blended[(colors * pixel + color) % n]
    }
  }

  parts
}

// Undoes `separate_colors`.
pub inline fn mix_colors<n>(parts: [[u16; n]; colors], is_reversed: Bool) -> [[u16; n]; colors] {
  require n % colors != 0
  claim every i in 0..colors {
    every k in 0..n {
      pixel = (i * n + k) / colors
      result[i][k] == parts[(i * n + k) % colors][if is_reversed { n - 1 - pixel } else { pixel }]
    }
  }

  var spread = [[u16(0); n]; colors], mixed = [[u16(0); n]; colors]
  for color in 0..colors {
    for k in 0..n {
      pixel = (vector_with(color, k, n) * n + k) / colors
      spread[color][k] = parts[color][if is_reversed { n - 1 - pixel } else { pixel }]
    }
  }

  for i in 0..colors {
    for k in 0..n { mixed[i][k] = spread[(i * n + k) % colors][k] }
  }

  mixed
}

// Of three vectors of n mixed samples, the one that has this color in this lane. In vector i,
// that lane has sample i * n + lane. So, modulo 3, i * n has to be color - lane, which is written
// as color + 2 * lane to keep it from going negative. Multiplying by n then gives i, since n * n is
// 1 for any n that isn't a multiple of 3.
inline fn vector_with(color: Size, lane: Size, n: Size) -> Size { (color + 2 * lane) * n % colors }
