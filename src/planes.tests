import random

fn noise(count: Size, seed: Int) -> List<u16> {
  var rng = random.new(u64(seed))
  List.filled_by(count, _ => u16(rng.below(1 << 16)))
}

fn plain_split(samples: [u16], depth: Depth) -> List<u8> {
  var planes = List<u8>()
  for plane in 0..depth {
    for eight in samples.chunks(8) {
      var byte = 0
      for sample in reverse eight { byte = 2 * byte + Int(sample) / (1 << plane) % 2 }
      planes.push(u8(byte))
    }
  }

  planes
}

test "the lowest plane comes first, and the first sample is the lowest bit" {
  var planes = [u8(0xff); 3]
  expect split([1, 2, 4, 0, 0, 0, 0, 7], 3, edit planes) == 7
  expect planes == [0x81, 0x82, 0x84]
}

test "a split matches the plain one, at every depth and around each tile's end" {
  for depth in 1..=16 {
    for size in 0..50 {
      samples = noise(8 * size, 100 * depth + size)
      var planes = List.filled(depth * size, u8(0xa5))
      _ = split(samples, depth, edit planes)
      expect planes == plain_split(samples, depth)
    }
  }
}

test "each bit of each sample lands in one place, and is seen" {
  size = each(3, 17)
  for i in 0..8 * size {
    for plane in 0..16 {
      var samples = List.filled(8 * size, u16(0)), planes = List.filled(16 * size, u8(0))
      samples[i] = 1 << plane
      expect split(samples, 16, edit planes) == 1 << plane
      expect planes[plane * size + i / 8] == 1 << (i % 8) and planes.count(byte => byte != 0) == 1
    }
  }
}

test "a merge returns the bits that the planes kept" {
  for depth in 1..=16 {
    for size in 0..50 {
      samples = noise(8 * size, 100 * depth + size)
      var merged = List.filled(samples.size, u16(0xa5a5))
      merge(plain_split(samples, depth), depth, edit merged)
      expect merged == samples.map(sample => u16(Int(sample) % (1 << depth)))
    }
  }
}
