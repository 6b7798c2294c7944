// Splits a panel's samples into bit planes, and merges them again. Each scan step's planes come one
// after another, lowest first, and the step's sample i is bit i % 8 of byte i / 8 in each.

import ./budget
import ./lookahead { Lookahead }
import ./vectors { Tile, lanes }
import ./wall { Depth, colors, max_length }

// A batch is two tiles, whose samples fill one vector of each plane.
const batch_bytes = 2 * lanes
pub const batch_samples = 8 * batch_bytes
const tile_samples = 8 * lanes

type PlaneBytes = [u8; batch_bytes]

// The bytes in one plane of one scan step.
pub type PlaneSize = Int where 1 <= it <= colors * max_length * max_length / 8

// Splits `steps` scan steps into the start of `planes`, and may spoil the bytes just after them.
// `samples` needs a batch to spare at its end. Returns the OR of the samples that it read, which
// tells the caller whether any was too bright for the depth. `frame` is only prefetched from.
pub simd fn split(
  samples: [u16],
  steps: Size,
  size: PlaneSize,
  depth: Depth,
  edit planes: [u8],
  frame: [u16],
  coming: Lookahead,
) -> u16 {
  require planes.size >= steps * depth * size, samples.size >= 8 * steps * size + batch_samples

  var ahead = copy coming
  var seen = [u16(0); lanes], spare = [u8(0); 16 * batch_bytes]
  for step in 0..steps {
    for start in 0..size by batch_bytes {
      at = batch_start(start, size)
      from = 8 * (step * size + at)
      to = step * size * depth + at
      ahead.pace_planes(frame, planes, 8 * min(size, batch_bytes))
      batch = samples[from..from + batch_samples]
      has_room = to + span(size, depth) <= planes.size
      edit out = if has_room { planes[to..] } else { spare[..] }
      split_batch(batch, size, depth, edit out, edit seen)
      if not has_room {
        planes[to..to + depth * size].copy_from(spare[..depth * size])
      }
    }
  }

  var all: u16 = 0
  for k in 0..lanes { all |= seen[k] }
  all
}

// A step's last batch overlaps the one before. If its planes are shorter than one batch, each runs
// over into the next, which is then written on top of it.
inline fn batch_start(start: Size, size: PlaneSize) -> Size {
  max(min(start, size - batch_bytes), 0)
}

// The bytes from the start of a batch's first plane to the end of its last.
inline fn span(size: PlaneSize, depth: Depth) -> Size { (depth - 1) * size + batch_bytes }

inline fn split_batch(
  samples: [u16],
  size: PlaneSize,
  depth: Depth,
  edit planes: [u8],
  edit seen: [u16; lanes],
) {
  require samples.size == batch_samples, span(size, depth) <= planes.size

  first = split_tile(samples[..tile_samples], edit seen)
  second = split_tile(samples[tile_samples..], edit seen)
  for plane in 0..16 {
    if plane >= depth { break }
    var bytes: PlaneBytes = [0; batch_bytes]
    for k in 0..batch_bytes {
      lane = k % 4 * 8 + k % lanes / 4
      pair = if k < lanes { first[plane % 8][lane] } else { second[plane % 8][lane] }
      bytes[k] = u8.wrap(pair >> (plane / 8 * 8))
    }

    edit out = planes[plane * size..plane * size + batch_bytes]
    for k in 0..batch_bytes { out[k] = bytes[k] }
  }
}

// In the result, lane k of vector p has byte `k % 8 * 4 + k / 8` of plane p, and above it the same
// byte of plane p + 8.
inline fn split_tile(samples: [u16], edit seen: [u16; lanes]) -> Tile {
  require samples.size == tile_samples

  var tile: Tile = [[0; lanes]; 8]
  for i in 0..8 {
    for k in 0..lanes { tile[i][k] = samples[lanes * i + k] }
    for k in 0..lanes { seen[k] |= tile[i][k] }
  }

  vectors.transpose_bits(vectors.transpose_samples(tile))
}

// Undoes `split`, and may spoil the batch that `samples` has to spare.
pub simd fn merge(
  planes: [u8],
  steps: Size,
  size: PlaneSize,
  depth: Depth,
  edit samples: [u16],
  frame: [u16],
  coming: Lookahead,
) {
  require planes.size >= steps * depth * size, samples.size >= 8 * steps * size + batch_samples

  var ahead = copy coming
  var spare = [u8(0); 16 * batch_bytes]
  for step in 0..steps {
    for start in 0..size by batch_bytes {
      at = batch_start(start, size)
      from = step * size * depth + at
      to = 8 * (step * size + at)
      ahead.pace_planes(frame, planes, 8 * min(size, batch_bytes))
      has_room = from + span(size, depth) <= planes.size
      if not has_room {
        spare[..depth * size].copy_from(planes[from..from + depth * size])
      }

      batch = if has_room { planes[from..] } else { spare[..] }
      merge_batch(batch, size, depth, edit samples[to..to + batch_samples])
    }
  }
}

inline fn merge_batch(planes: [u8], size: PlaneSize, depth: Depth, edit samples: [u16]) {
  require samples.size == batch_samples, span(size, depth) <= planes.size

  var tiles: [Tile; 2] = [[[0; lanes]; 8]; 2]
  for plane in 0..8 {
    low = load_plane(planes, size, depth, plane)
    high = load_plane(planes, size, depth, plane + 8)
    for half in 0..2 {
      var pairs: PlaneBytes = [0; batch_bytes]
      for k in 0..batch_bytes {
        byte = half * lanes + k / 2 % 8 * 4 + k / 16
        pairs[k] = if k % 2 == 0 { low[byte] } else { high[byte] }
      }

      for k in 0..lanes {
        tiles[half][plane][k] = u16(pairs[2 * k]) | (u16(pairs[2 * k + 1]) << 8)
      }
    }
  }

  kept_bits = budget.full_brightness(depth)
  for half in 0..2 {
    tile = vectors.transpose_samples(vectors.transpose_bits(tiles[half]))
    for i in 0..8 {
      for k in 0..lanes {
        samples[half * tile_samples + i * lanes + k] = tile[i][k] & kept_bits
      }
    }
  }
}

// A plane past the depth is read as the last one, and masked later, since a branch here would push
// the tiles out of their registers.
inline fn load_plane(planes: [u8], size: PlaneSize, depth: Depth, plane: Size) -> PlaneBytes {
  from = min(plane, depth - 1) * size
  source = planes[from..from + batch_bytes]
  var bytes: PlaneBytes = [0; batch_bytes]
  for k in 0..batch_bytes { bytes[k] = source[k] }
  bytes
}
