// The transposes that both reordering and splitting are built from. Each one undoes itself.

// The samples in a vector. It fills one register with AVX-512, and two with AVX2.
pub const lanes = 32

// Four squares of 8 by 8 samples, side by side. The quickest shuffles stay within a square.
pub type Tile = [[u16; lanes]; 8]

// Swaps the rows and columns of each square, in a tile whose vectors have n lanes.
pub inline fn transpose_samples<n>(tile: [[u16; n]; 8]) -> [[u16; n]; 8] {
  require n % 8 == 0
  tested claim every i in 0..8 {
    every k in 0..n { result[i][k] == tile[k % 8][k / 8 * 8 + i] }
  }

  riffle(riffle(riffle(tile)))
}

// Interleaves the tile's first four vectors with its last four.
inline fn riffle<n>(tile: [[u16; n]; 8]) -> [[u16; n]; 8] {
  require n % 8 == 0

  var out = [[u16(0); n]; 8]
  for i in 0..8 {
    for k in 0..n {
      from = k / 8 * 8 + i % 2 * 4 + k % 8 / 2
      out[i][k] = if k % 2 == 0 { tile[i / 2][from] } else { tile[i / 2 + 4][from] }
    }
  }

  out
}

// The eight vectors have eight bytes in each position. This swaps bit j of vector i's byte with
// bit i of vector j's, in all 64 positions at once.
pub inline fn transpose_bits(tile: Tile) -> Tile {
  tested claim every i in 0..8 {
    every k in 0..lanes {
      every j in 0..16 {
        (result[i][k] >> j) & 1 == (tile[j % 8][k] >> (j / 8 * 8 + i)) & 1
      }
    }
  }

  swap_corners(swap_corners(swap_corners(tile, 1, 0x5555), 2, 0x3333), 4, 0x0f0f)
}

// Swaps the off-diagonal corners of each square of bits whose side is twice `corner`.
inline fn swap_corners(tile: Tile, corner: Int, low_bits: u16) -> Tile {
  require corner is 1 | 2 | 4

  var out: Tile = [[0; lanes]; 8]
  for pair in 0..4 {
    upper = pair / corner * 2 * corner + pair % corner
    lower = upper + corner
    for k in 0..lanes {
      out[upper][k] = (tile[upper][k] & low_bits) | ((tile[lower][k] <<% corner) & ~low_bits)
      out[lower][k] = ((tile[upper][k] >> corner) & low_bits) | (tile[lower][k] & ~low_bits)
    }
  }

  out
}
