// Splits a panel's samples into bit planes, and merges them again. Each scan step's planes come one
// after another, lowest first, and the step's sample i is bit i % 8 of byte i / 8 in each.

part proofs/planes

import ./budget
import ./light { bit, ticks_on }
import ./lookahead { PlanesLookahead }
import ./vectors { Tile, lanes }
import ./wall { Depth, colors, max_length }

// A batch is two tiles, whose samples fill one vector of each plane.
const batch_bytes = 2 * lanes
pub const batch_samples = 8 * batch_bytes
const tile_samples = 8 * lanes

type PlaneBytes = [u8; batch_bytes]

// The bytes in one plane of one scan step.
pub type PlaneSize = Int where 1 <= it <= colors * max_length * max_length / 8

// Each sample of each step is what its bits in the planes add up to.
pub spec fn add_up_to(planes: [u8], samples: [u16], steps: Int, size: Int, depth: Int) -> Bool {
  opaque

  every step in 0..steps {
    every i in 0..8 * size {
      samples.get(8 * step * size + i) is some(sample)
        and sample == ticks_on(planes, step * size * depth + i / 8, i % 8, size, depth)
    }
  }
}

// Splits `steps` scan steps into the start of `planes`, and may spoil the bytes just after them.
// `samples` needs a batch to spare at its end. Returns the OR of the samples that it read, which
// tells the caller whether any was too bright for the depth.
pub simd fn split(
  samples: [u16],
  steps: Size,
  size: PlaneSize,
  depth: Depth,
  edit planes: [u8],
  coming: PlanesLookahead,
) -> u16 {
  require planes.size >= steps * depth * size, samples.size >= 8 * steps * size + batch_samples
  claim if result < 1 << depth {
    add_up_to(planes[..steps * depth * size], samples, steps, size, depth)
  }

  var ahead = copy coming
  var seen = [u16(0); lanes], spare = [u8(0); 16 * batch_bytes]
  for step in 0..steps {
    invariant is_split_up_to(planes, samples, size, depth, step, 0)
    invariant has_seen(seen, samples, 8 * step * size)

    for start in 0..size by batch_bytes {
      invariant is_split_up_to(planes, samples, size, depth, step, start)

      spec (planes_before, seen_before) = (planes, seen)
      at = batch_start(start, size)
      from = 8 * (step * size + at)
      to = step * size * depth + at
      ahead.pace(planes, 8 * min(size, batch_bytes))
      batch = samples[from..from + batch_samples]
      has_room = to + span(size, depth) <= planes.size
      proof step_is_inside(step, steps, size, depth)
      edit out = if has_room { planes[to..] } else { spare[..] }
      split_batch(batch, size, depth, edit out, edit seen)
      if not has_room {
        planes[to..to + depth * size].copy_from(spare[..depth * size])
      }

      proof one_more_batch_is_split(planes_before, planes, samples, size, depth, step, start, at)
      proof one_more_batch_is_seen(
        seen_before,
        seen,
        samples,
        8 * (step * size + start),
        from,
        8 * (step * size + min(start + batch_bytes, size)),
      )
    }
  }

  var all: u16 = 0
  for k in 0..lanes {
    invariant every lane in 0..k { seen[lane] <= all }

    all |= seen[k]
  }

  proof if all < 1 << depth { split_planes_add_up(planes, samples, steps, size, depth) }
  all
}

// A step's last batch overlaps the one before. If its planes are shorter than one batch, each runs
// over into the next, which is then written on top of it.
inline fn batch_start(start: Size, size: PlaneSize) -> Size {
  max(min(start, size - batch_bytes), 0)
}

// The bytes from the start of a batch's first plane to the end of its last.
inline fn span(size: PlaneSize, depth: Depth) -> Size { (depth - 1) * size + batch_bytes }

inline fn split_batch(
  samples: [u16],
  size: PlaneSize,
  depth: Depth,
  edit planes: [u8],
  edit seen: [u16; lanes],
) {
  require samples.size == batch_samples, span(size, depth) <= planes.size
  claim has_batch(planes, samples, size, depth)
  claim only_batch_differs(planes, old planes, size, depth)
  claim every k in 0..lanes { seen[k] >= (old seen)[k] }
  claim every i in 0..batch_samples { samples[i] <= seen[i % lanes] }

  first = split_tile(samples[..tile_samples], edit seen)
  second = split_tile(samples[tile_samples..], edit seen)
  for plane in 0..16 {
    if plane >= depth { break }
    var bytes: PlaneBytes = [0; batch_bytes]
    for k in 0..batch_bytes {
      lane = k % 4 * 8 + k % lanes / 4
      pair = if k < lanes { first[plane % 8][lane] } else { second[plane % 8][lane] }
      bytes[k] = u8.wrap(pair >> (plane / 8 * 8))
    }

    prove every k in 0..batch_bytes { is_plane_byte(bytes[k], samples, k, plane) } by {
      tiles_have_byte(first, second, samples, plane, k, bytes[k])
    }

    edit out = planes[plane * size..plane * size + batch_bytes]
    for k in 0..batch_bytes { out[k] = bytes[k] }
  }
}

// In the result, lane k of vector p has byte `k % 8 * 4 + k / 8` of plane p, and above it the same
// byte of plane p + 8.
inline fn split_tile(samples: [u16], edit seen: [u16; lanes]) -> Tile {
  require samples.size == tile_samples
  claim is_split_of(result, samples)
  claim every k in 0..lanes { seen[k] >= (old seen)[k] }
  claim every i in 0..tile_samples { samples[i] <= seen[i % lanes] }

  var tile: Tile = [[0; lanes]; 8]
  for i in 0..8 {
    invariant every done in 0..i {
      every k in 0..lanes {
        tile[done][k] == samples[lanes * done + k] and tile[done][k] <= seen[k]
      }
    }

    for k in 0..lanes { tile[i][k] = samples[lanes * i + k] }
    for k in 0..lanes { seen[k] |= tile[i][k] }
  }

  vectors.transpose_bits(vectors.transpose_samples(tile))
}

// Undoes `split`, and may spoil the batch that `samples` has to spare.
pub simd fn merge(
  planes: [u8],
  steps: Size,
  size: PlaneSize,
  depth: Depth,
  edit samples: [u16],
  coming: PlanesLookahead,
) {
  require planes.size >= steps * depth * size, samples.size >= 8 * steps * size + batch_samples
  claim add_up_to(planes[..steps * depth * size], samples, steps, size, depth)

  var ahead = copy coming
  var spare = [u8(0); 16 * batch_bytes]
  for step in 0..steps {
    invariant every i in 0..8 * step * size { samples[i] < 1 << depth }

    for start in 0..size by batch_bytes {
      invariant is_split_up_to(planes, samples, size, depth, step, start)
      invariant every i in 0..8 * (step * size + min(start, size)) { samples[i] < 1 << depth }

      spec before = samples
      at = batch_start(start, size)
      from = step * size * depth + at
      to = 8 * (step * size + at)
      ahead.pace(planes, 8 * min(size, batch_bytes))
      has_room = from + span(size, depth) <= planes.size
      if not has_room {
        spare[..depth * size].copy_from(planes[from..from + depth * size])
      }

      batch = if has_room { planes[from..] } else { spare[..] }
      merge_batch(batch, size, depth, edit samples[to..to + batch_samples])
      proof if not has_room {
        copy_has_batch(
          planes[from..],
          planes[from..],
          spare,
          samples[to..to + batch_samples],
          size,
          depth,
        )
      }

      proof one_more_batch_is_merged(planes, before, samples, size, depth, step, start, at)
    }
  }

  proof split_planes_add_up(planes, samples, steps, size, depth)
}

inline fn merge_batch(planes: [u8], size: PlaneSize, depth: Depth, edit samples: [u16]) {
  require samples.size == batch_samples, span(size, depth) <= planes.size
  claim has_batch(planes, samples, size, depth)
  claim every sample in samples { sample < 1 << depth }

  var tiles: [Tile; 2] = [[[0; lanes]; 8]; 2]
  for plane in 0..8 {
    invariant every h in 0..2 {
      every p in 0..plane { are_pairs(tiles[h][p], planes, size, depth, h, p) }
    }

    low = load_plane(planes, size, depth, plane)
    high = load_plane(planes, size, depth, plane + 8)
    for half in 0..2 {
      invariant every h in 0..2 {
        every p in 0..plane + Int(h < half) { are_pairs(tiles[h][p], planes, size, depth, h, p) }
      }

      var pairs: PlaneBytes = [0; batch_bytes]
      for k in 0..batch_bytes {
        byte = half * lanes + k / 2 % 8 * 4 + k / 16
        pairs[k] = if k % 2 == 0 { low[byte] } else { high[byte] }
      }

      for k in 0..lanes {
        tiles[half][plane][k] = u16(pairs[2 * k]) | (u16(pairs[2 * k + 1]) << 8)
      }

      prove are_pairs(tiles[half][plane], planes, size, depth, half, plane)
    }
  }

  kept_bits = budget.full_brightness(depth)
  for half in 0..2 {
    invariant every at in 0..half * tile_samples { is_sample(samples[at], planes, size, depth, at) }

    bits = vectors.transpose_bits(tiles[half])
    tile = vectors.transpose_samples(bits)
    for i in 0..8 {
      invariant every at in 0..half * tile_samples + i * lanes {
        is_sample(samples[at], planes, size, depth, at)
      }

      for k in 0..lanes {
        invariant every at in 0..half * tile_samples + i * lanes + k {
          is_sample(samples[at], planes, size, depth, at)
        }

        proof transposes_merge(planes, size, depth, tiles[half], bits, half, i, k)
        samples[half * tile_samples + i * lanes + k] = tile[i][k] & kept_bits
      }
    }
  }

  proof samples_make_batch(planes, samples, size, depth)
}

// A plane past the depth is read as the last one, and masked later, since a branch here would push
// the tiles out of their registers.
inline fn load_plane(planes: [u8], size: PlaneSize, depth: Depth, plane: Size) -> PlaneBytes {
  claim every k in 0..batch_bytes { result[k] == loaded(planes, size, depth, plane, k) }

  from = min(plane, depth - 1) * size
  source = planes[from..from + batch_bytes]
  var bytes: PlaneBytes = [0; batch_bytes]
  for k in 0..batch_bytes { bytes[k] = source[k] }
  bytes
}
