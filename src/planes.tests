import random
import ./wall { Model, Panel }

fn noise(count: Size, seed: Int) -> List<u16> {
  var rng = random.new(u64(seed))
  List.filled_by(count, _ => u16(rng.below(1 << 16)))
}

fn plain_split(samples: [u16], depth: Depth) -> List<u8> {
  var planes = List<u8>()
  for plane in 0..depth {
    for eight in samples.chunks(8) {
      var byte = 0
      for sample in reverse eight { byte = 2 * byte + Int(sample) / (1 << plane) % 2 }
      planes.push(u8(byte))
    }
  }

  planes
}

fn with_spare(samples: [u16]) -> List<u16> { samples.list() + List.filled(batch_samples, u16(0)) }

fn any_lookahead() -> PlanesLookahead {
  model = Model { width: 100, height: 100, scan_steps: 1, shortest_hold_ns: 0 }
  panel = Panel { model, x: 0, y: 0 }
  lookahead.for_merging(panel, 8, [], 100, 0)
}

// Every size up to a little over one batch, and those around the end of a second.
const sizes: List<Int> = List.filled_by(70, i => i + 1) + [127, 128, 129, 150]

test "the lowest plane comes first, and the first sample is the lowest bit" {
  var planes = [u8(0xff); 3]
  expect split(with_spare([1, 2, 4, 0, 0, 0, 0, 7]), 1, 1, 3, edit planes, any_lookahead()) == 7
  expect planes == [0x81, 0x82, 0x84]
}

test "a split matches the plain one, at every depth and around each batch's end" {
  size = each(sizes)
  for depth in 1..=16 {
    samples = noise(2 * 8 * size, 100 * depth + size)
    var planes = List.filled(2 * depth * size, u8(0xa5))
    _ = split(with_spare(samples), 2, size, depth, edit planes, any_lookahead())
    expect planes == samples.chunks(8 * size).map(step => plain_split(step, depth)).flatten()
  }
}

test "each bit of each sample lands in one place, and is seen" {
  size = each(3, 65)
  plane = each(0..16)
  for i in 0..8 * size {
    var samples = List.filled(8 * size + batch_samples, u16(0))
    var planes = List.filled(16 * size, u8(0))
    samples[i] = 1 << plane
    expect split(samples, 1, size, 16, edit planes, any_lookahead()) == 1 << plane
    expect planes[plane * size + i / 8] == 1 << (i % 8) and planes.count(byte => byte != 0) == 1
  }
}

test "a merge returns the bits that the planes kept" {
  size = each(sizes)
  for depth in 1..=16 {
    samples = noise(2 * 8 * size, 100 * depth + size)
    planes = samples.chunks(8 * size).map(step => plain_split(step, depth)).flatten()
    var merged = List.filled(samples.size + batch_samples, u16(0xa5a5))
    merge(planes, 2, size, depth, edit merged, any_lookahead())
    expect merged[..samples.size] == samples.map(sample => u16(Int(sample) % (1 << depth)))
  }
}
