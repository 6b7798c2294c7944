// Splits a run of samples into bit planes, and merges them again. The planes come one after
// another, lowest first, and sample i is bit i % 8 of byte i / 8 in each.

import ./budget
import ./vectors { Tile, blank_tile, lanes }
import ./wall { Depth }

// A tile's samples fill this many bytes of each plane.
const tile_bytes = 16
const tile_samples = 8 * tile_bytes

// Returns the OR of the samples, which tells the caller whether any was too bright for the depth.
pub simd fn split(samples: [u16], depth: Depth, edit planes: [u8]) -> u16 {
  require samples.size % 8 == 0, planes.size == depth * (samples.size / 8)

  size = samples.size / 8
  if size < tile_bytes { return split_short(samples, depth, edit planes) }

  var seen = [u16(0); lanes]
  for start in 0..size by tile_bytes {
    // The last tile overlaps the one before, if it has to.
    at = min(start, size - tile_bytes)
    prefetch_next_run(planes, depth, at)
    tile = load_tile(samples[8 * at..8 * at + tile_samples])
    for i in 0..8 {
      for k in 0..lanes { seen[k] |= tile[i][k] }
    }

    // Lane k of vector p now has a byte of plane p, and above it one of plane p + 8.
    bits = vectors.transpose_bits(vectors.transpose_samples(tile))
    for plane in 0..16 {
      if plane >= depth { break }
      edit out = planes[plane * size + at..plane * size + at + tile_bytes]
      for k in 0..lanes { out[k] = u8.wrap(bits[plane % 8][k] >> (plane / 8 * 8)) }
    }
  }

  var all: u16 = 0
  for k in 0..lanes { all |= seen[k] }
  all
}

// In a feed, the next run's planes come right after these. Each tile asks for its share of them.
inline fn prefetch_next_run(planes: [u8], depth: Depth, at: Size) {
  for line in 0..4 { planes.prefetch(planes.size + depth * at + 64 * line) }
}

// Each square of the tile gets 64 samples, with 8 in each row.
inline fn load_tile(samples: [u16]) -> Tile {
  require samples.size == tile_samples

  var tile = blank_tile
  for i in 0..8 {
    for k in 0..lanes {
      tile[i][k] = if k < 8 { samples[8 * i + k] } else { samples[56 + 8 * i + k] }
    }
  }

  tile
}

// For a run that's shorter than a tile.
fn split_short(samples: [u16], depth: Depth, edit planes: [u8]) -> u16 {
  size = samples.size / 8
  var all: u16 = 0
  planes.fill(0)
  for i, sample in samples {
    all |= sample
    for plane in 0..depth {
      planes[plane * size + i / 8] |= u8((sample >> plane) & 1) << (i % 8)
    }
  }

  all
}

// Undoes `split`.
pub simd fn merge(planes: [u8], depth: Depth, edit samples: [u16]) {
  require samples.size % 8 == 0, planes.size == depth * (samples.size / 8)

  size = samples.size / 8
  if size < tile_bytes { return merge_short(planes, depth, edit samples) }

  kept_bits = budget.full_brightness(depth)
  for start in 0..size by tile_bytes {
    at = min(start, size - tile_bytes)
    prefetch_next_run(planes, depth, at)
    var bits = blank_tile
    for plane in 0..16 {
      // A plane past the depth is read as the last one and masked, since a branch here would push
      // the tile out of its registers.
      from = min(plane, depth - 1) * size + at
      bytes = planes[from..from + tile_bytes]
      for k in 0..lanes { bits[plane % 8][k] |= u16(bytes[k]) << (plane / 8 * 8) }
    }

    var tile = vectors.transpose_samples(vectors.transpose_bits(bits))
    for i in 0..8 {
      for k in 0..lanes { tile[i][k] &= kept_bits }
    }

    store_tile(tile, edit samples[8 * at..8 * at + tile_samples])
  }
}

inline fn store_tile(tile: Tile, edit samples: [u16]) {
  require samples.size == tile_samples

  for i in 0..8 {
    for k in 0..8 { samples[8 * i + k] = tile[i][k] }
    for k in 0..8 { samples[64 + 8 * i + k] = tile[i][8 + k] }
  }
}

fn merge_short(planes: [u8], depth: Depth, edit samples: [u16]) {
  size = samples.size / 8
  for i, edit sample in samples {
    sample = 0
    for plane in 0..depth {
      sample |= u16((planes[plane * size + i / 8] >> (i % 8)) & 1) << plane
    }
  }
}
