// Why splitting and merging put each bit in its place.

part of planes

// The byte has this plane's bits of the samples from `8 * group` on.
spec fn is_plane_byte(byte: u8, samples: [u16], group: Int, plane: Int) -> Bool {
  opaque

  0 <= group
    and 8 * group + 8 <= samples.size
    and every j in 0..8 { bit(byte, j) == bit(samples[8 * group + j], plane) }
}

spec fn is_split_of(tile: Tile, samples: [u16]) -> Bool {
  opaque

  samples.size == tile_samples and every p in 0..8 {
    every k in 0..lanes {
      every j in 0..16 {
        bit(tile[p][k], j) == bit(samples[8 * (k % 8 * 4 + k / 8) + j % 8], j / 8 * 8 + p)
      }
    }
  }
}

proof fn half_has_bit(pair: u16, half: Int, j: Int) {
  require 0 <= half < 2, 0 <= j < 8
  claim bit(u8.wrap(pair >> (half * 8)), j) == bit(pair, half * 8 + j)
}

proof fn tiles_have_byte(first: Tile, second: Tile, samples: [u16], plane: Int, k: Int, byte: u8) {
  spec lane = k % 4 * 8 + k % lanes / 4

  require samples.size == batch_samples, 0 <= plane < 16, 0 <= k < batch_bytes
  require is_split_of(first, samples[..tile_samples]), is_split_of(second, samples[tile_samples..])

  spec pair = if k < lanes { first[plane % 8][lane] } else { second[plane % 8][lane] }

  require byte == u8.wrap(pair >> (plane / 8 * 8))

  claim is_plane_byte(byte, samples, k, plane)

  prove every j in 0..8 { bit(byte, j) == bit(samples[8 * k + j], plane) } by {
    half_has_bit(pair, plane / 8, j)
  }
}

// Each plane starts with the batch's bits, or as many as it has room for.
spec fn has_batch(planes: [u8], batch: [u16], size: Int, depth: Int) -> Bool {
  opaque

  every plane in 0..depth {
    every k in 0..min(size, batch_bytes) {
      0 <= plane * size + k < planes.size
        and is_plane_byte(planes[plane * size + k], batch, k, plane)
    }
  }
}

spec fn only_batch_differs(planes: [u8], before: [u8], size: Int, depth: Int) -> Bool {
  opaque

  planes.size == before.size and every plane in 0..depth - 1 {
    every k in batch_bytes..size {
      if 0 <= plane * size + k < planes.size {
        planes[plane * size + k] == before[plane * size + k]
      }
    }
  }
}

spec fn has_byte(
  planes: [u8],
  samples: [u16],
  size: Int,
  depth: Int,
  step: Int,
  plane: Int,
  k: Int,
) -> Bool {
  opaque

  at = step * size * depth + plane * size + k
  0 <= at < planes.size and is_plane_byte(planes[at], samples, step * size + k, plane)
}

// The planes agree with the samples in all the steps before this one, and in its first `bytes`.
spec fn is_split_up_to(
  planes: [u8],
  samples: [u16],
  size: Int,
  depth: Int,
  step: Int,
  bytes: Int,
) -> Bool {
  opaque

  every s in 0..step + 1 {
    every plane in 0..depth {
      every k in 0..size {
        if s < step or k < bytes { has_byte(planes, samples, size, depth, s, plane, k) }
      }
    }
  }
}

spec fn has_seen(seen: [u16; lanes], samples: [u16], count: Int) -> Bool {
  opaque

  every i in 0..count {
    i < samples.size and any k in 0..lanes { samples[i] <= seen[k] }
  }
}

proof fn one_more_batch_is_seen(
  before: [u16; lanes],
  seen: [u16; lanes],
  samples: [u16],
  count: Int,
  from: Int,
  next: Int,
) {
  require has_seen(before, samples, count),
    0 <= from <= count,
    next <= from + batch_samples <= samples.size
  require every k in 0..lanes { seen[k] >= before[k] }
  require every i in 0..batch_samples { samples[from..from + batch_samples][i] <= seen[i % lanes] }
  claim has_seen(seen, samples, next)
}

proof fn step_is_inside(step: Int, steps: Int, size: Int, depth: Int) {
  require 0 <= step < steps, size >= 1, depth >= 1
  claim step * size * depth + depth * size <= steps * depth * size
  claim step * size + size <= steps * size
}

proof fn copy_has_batch(
  planes: [u8],
  before: [u8],
  spare: [u8],
  batch: [u16],
  size: Int,
  depth: Int,
) {
  require 1 <= size < batch_bytes, depth >= 1, depth * size <= min(planes.size, spare.size)
  require planes.size == before.size
  require planes[..depth * size] == spare[..depth * size], has_batch(spare, batch, size, depth)
  claim has_batch(planes, batch, size, depth), only_batch_differs(planes, before, size, depth)
}

proof fn one_more_batch_is_split(
  before: [u8],
  planes: [u8],
  samples: [u16],
  size: Int,
  depth: Int,
  step: Int,
  start: Int,
  at: Int,
) {
  spec from = 8 * (step * size + at)
  spec to = step * size * depth + at

  require 0 <= start < size, depth >= 1, step >= 0, at == max(min(start, size - batch_bytes), 0)
  require to <= planes.size, planes.size == before.size, from + batch_samples <= samples.size
  require is_split_up_to(before, samples, size, depth, step, start)
  require every i in 0..to { planes[i] == before[i] }
  require has_batch(planes[to..], samples[from..from + batch_samples], size, depth)
  require only_batch_differs(planes[to..], before[to..], size, depth)

  claim is_split_up_to(planes, samples, size, depth, step, start + batch_bytes)
  claim if start + batch_bytes >= size { is_split_up_to(planes, samples, size, depth, step + 1, 0) }

  prove every s in 0..step + 1 {
    every plane in 0..depth {
      every k in 0..size {
        if s < step or k < start + batch_bytes {
          has_byte(planes, samples, size, depth, s, plane, k)
        }
      }
    }
  } by {
    if s < step or k < at {
      prove has_byte(before, samples, size, depth, s, plane, k)
      if s == step and plane > 0 {
        gap_is_kept(planes[to..], before[to..], size, depth, plane - 1, size + k - at)
      }
    }
  }
}

proof fn gap_is_kept(planes: [u8], before: [u8], size: Int, depth: Int, plane: Int, k: Int) {
  require only_batch_differs(planes, before, size, depth),
    0 <= plane < depth - 1,
    batch_bytes <= k < size
  require plane * size + k < planes.size
  claim planes[plane * size + k] == before[plane * size + k]
}

proof fn batch_has_byte(
  planes: [u8],
  samples: [u16],
  size: Int,
  depth: Int,
  step: Int,
  at: Int,
  plane: Int,
  k: Int,
) {
  spec from = 8 * (step * size + at)
  spec to = step * size * depth + at

  require step >= 0, 0 <= plane < depth, 0 <= at <= k < min(size, at + batch_bytes)
  require to <= planes.size, from + batch_samples <= samples.size
  require has_batch(planes[to..], samples[from..from + batch_samples], size, depth)

  claim has_byte(planes, samples, size, depth, step, plane, k)
}

proof fn one_more_batch_is_merged(
  planes: [u8],
  before: [u16],
  samples: [u16],
  size: Int,
  depth: Int,
  step: Int,
  start: Int,
  at: Int,
) {
  spec from = step * size * depth + at
  spec to = 8 * (step * size + at)

  require 0 <= start < size, depth >= 1, step >= 0, at == max(min(start, size - batch_bytes), 0)
  require from <= planes.size, samples.size == before.size, to + batch_samples <= samples.size
  require is_split_up_to(planes, before, size, depth, step, start)
  require every i in 0..to { samples[i] == before[i] }
  require has_batch(planes[from..], samples[to..to + batch_samples], size, depth)

  claim is_split_up_to(planes, samples, size, depth, step, start + batch_bytes)
  claim if start + batch_bytes >= size { is_split_up_to(planes, samples, size, depth, step + 1, 0) }

  prove every s in 0..step + 1 {
    every plane in 0..depth {
      every k in 0..size {
        if s < step or k < start + batch_bytes {
          has_byte(planes, samples, size, depth, s, plane, k)
        }
      }
    }
  } by {
    if s == step and k >= at {
      batch_has_byte(planes, samples, size, depth, step, at, plane, k)
    } else {
      prove has_byte(planes, before, size, depth, s, plane, k)
    }
  }
}

proof fn low_bits_add_up(sample: u16, count: Int) {
  require 0 <= count < 16
  claim sample % (1 << (count + 1))
    == sample % (1 << count) + if bit(sample, count) == 1 { 1 << count } else { 0 }
}

// An LED that has a sample's low bits is on for as many ticks as they're worth.
proof fn bits_add_up(planes: [u8], at: Int, place: Int, size: Int, depth: Int, sample: u16) {
  require 0 <= depth <= 16
  require every plane in 0..depth {
    bit(planes.get(at + plane * size) else 0, place) == bit(sample, plane)
  }

  claim ticks_on(planes, at, place, size, depth) == sample % (1 << depth)

  if depth > 0 {
    bits_add_up(planes, at, place, size, depth - 1, sample)
    low_bits_add_up(sample, depth - 1)
  }
}

proof fn split_planes_add_up(planes: [u8], samples: [u16], steps: Int, size: Int, depth: Depth) {
  require steps >= 0,
    size >= 1,
    steps * depth * size <= planes.size,
    8 * steps * size <= samples.size
  require is_split_up_to(planes, samples, size, depth, steps, 0)
  require every i in 0..8 * steps * size { samples[i] < 1 << depth }
  claim add_up_to(planes[..steps * depth * size], samples, steps, size, depth)

  block = planes[..steps * depth * size]
  prove every step in 0..steps {
    every i in 0..8 * size {
      samples.get(8 * step * size + i) is some(sample)
        and sample == ticks_on(block, step * size * depth + i / 8, i % 8, size, depth)
    }
  } by {
    at = step * size * depth + i / 8
    wanted = samples[8 * step * size + i]
    prove every plane in 0..depth {
      bit(block.get(at + plane * size) else 0, i % 8) == bit(wanted, plane)
    } by {
      prove has_byte(planes, samples, size, depth, step, plane, i / 8)
    }

    bits_add_up(block, at, i % 8, size, depth, wanted)
  }
}

// What `load_plane` reads.
spec fn loaded(planes: [u8], size: Int, depth: Int, plane: Int, k: Int) -> u8 {
  opaque

  planes.get(min(plane, depth - 1) * size + k) else 0
}

// Each lane has a byte of this plane, and above it the same byte of the eighth plane on.
spec fn are_pairs(
  vector: [u16; lanes],
  planes: [u8],
  size: Int,
  depth: Int,
  half: Int,
  plane: Int,
) -> Bool {
  every k in 0..lanes {
    byte = half * lanes + k % 8 * 4 + k / 8
    vector[k]
      == loaded(planes, size, depth, plane, byte)
        + 256 * loaded(planes, size, depth, plane + 8, byte)
  }
}

// The sample has the bits of the batch's LED number `at`, and no others.
spec fn is_sample(sample: u16, planes: [u8], size: Int, depth: Depth, at: Int) -> Bool {
  opaque

  sample < 1 << depth and every plane in 0..depth {
    bit(sample, plane) == bit(loaded(planes, size, depth, plane, at / 8), at % 8)
  }
}

proof fn pair_has_bit(pair: u16, low: u8, high: u8, j: Int) {
  require pair == low + 256 * high, 0 <= j < 8
  claim bit(pair, j) == bit(low, j), bit(pair, 8 + j) == bit(high, j)
}

proof fn mask_keeps_bit(word: u16, depth: Depth, plane: Int) {
  require 0 <= plane < depth
  claim bit(word & budget.full_brightness(depth), plane) == bit(word, plane)
  claim word & budget.full_brightness(depth) < 1 << depth
}

proof fn transposes_merge(
  planes: [u8],
  size: Int,
  depth: Depth,
  pairs: Tile,
  bits: Tile,
  half: Int,
  i: Int,
  k: Int,
) {
  spec lane = k / 8 * 8 + i
  spec at = half * tile_samples + i * lanes + k

  require 0 <= half < 2, 0 <= i < 8, 0 <= k < lanes, vectors.is_bit_transpose(bits, pairs)
  require every p in 0..8 { are_pairs(pairs[p], planes, size, depth, half, p) }

  claim is_sample(bits[k % 8][lane] & budget.full_brightness(depth), planes, size, depth, at)

  word = bits[k % 8][lane]
  prove every plane in 0..depth {
    bit(word & budget.full_brightness(depth), plane)
      == bit(loaded(planes, size, depth, plane, at / 8), at % 8)
  } by {
    mask_keeps_bit(word, depth, plane)
    pair_has_bit(
      pairs[plane % 8][lane],
      loaded(planes, size, depth, plane % 8, at / 8),
      loaded(planes, size, depth, plane % 8 + 8, at / 8),
      k % 8,
    )
  }
}

proof fn samples_make_batch(planes: [u8], samples: [u16], size: Int, depth: Depth) {
  require samples.size == batch_samples, size >= 1, (depth - 1) * size + batch_bytes <= planes.size
  require every at in 0..batch_samples { is_sample(samples[at], planes, size, depth, at) }
  claim has_batch(planes, samples, size, depth)
  claim every at in 0..batch_samples { samples[at] < 1 << depth }
}

pub proof fn sample_adds_up(
  planes: [u8],
  samples: [u16],
  steps: Int,
  size: Int,
  depth: Int,
  step: Int,
  i: Int,
) {
  require add_up_to(planes, samples, steps, size, depth), 0 <= step < steps, 0 <= i < 8 * size
  claim samples.get(8 * step * size + i) is some(sample)
    and sample == ticks_on(planes, step * size * depth + i / 8, i % 8, size, depth)
}
