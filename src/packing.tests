import random

const plenty = 10_000_000

fn is_valid(output_of: [Int], sizes: [Int], capacities: [Int]) -> Bool {
  var room = copy capacities
  for chain, size in sizes { room[output_of[chain]] -= size }
  output_of.size == sizes.size and room.all(bytes => bytes >= 0)
}

// Tries every output for every chain.
fn has_any_division(sizes: [Int], edit room: [Int]) -> Bool {
  size = sizes.first() else return true
  for output in 0..room.size {
    if room[output] < size { continue }
    room[output] -= size
    is_found = has_any_division(sizes[1..], edit room)
    room[output] += size
    if is_found { return true }
  }

  false
}

fn expect_packed(sizes: [Int], capacities: [Int]) {
  expect pack(sizes, capacities, plenty) is :packed(output_of)
    and is_valid(output_of, sizes, capacities)
}

test "loads are even when there's room to spare" {
  expect pack([5, 5, 5, 5], [100, 100], plenty) == :packed([0, 1, 0, 1])
}

test "the search finds a division that the quick rule misses" {
  expect spread([3, 3, 2, 2, 2], [6, 6]) is none
  expect_packed([3, 3, 2, 2, 2], [6, 6])
  expect_packed([3, 0, 3, 2, 2, 2], [6, 0, 6])
}

test "enough room in all isn't always enough" {
  expect pack([4, 4, 4], [6, 6], plenty) == :impossible
  expect pack(List.filled(201, 40), List.filled(100, 119), plenty) == :impossible
}

test "nothing needs no outputs, but even an empty chain needs one" {
  expect pack([], [], plenty) == :packed([])
  expect pack([0], [], plenty) == :impossible
  expect pack([0], [0], plenty) == :packed([0])
}

test "a search that runs out of steps says so" {
  expect pack([3, 3, 2, 2, 2], [6, 6], 2) == :undecided
}

test "the answer is the same as from trying every division" {
  var rng = random.new(each(0..4)), searched = 0, refused = 0
  for _ in 0..1000 {
    sizes = List.filled_by(1 + rng.below(9), _ => rng.below(14))

    // The outputs have only just enough room in all, and are often alike.
    outputs = 1 + rng.below(4)
    variety = 1 + 3 * rng.below(3)
    least = max(sizes.sum().ceil_div(outputs) - variety / 3, 0)
    capacities = List.filled_by(outputs, _ => least + rng.below(variety))

    var room = copy capacities
    if has_any_division(sizes, edit room) {
      expect_packed(sizes, capacities)
      searched += Int(spread(sizes, capacities) is none)
    } else {
      expect pack(sizes, capacities, plenty) == :impossible
      refused += 1
    }
  }

  expect searched > 30 and refused > 30
}

test "the answer is the same at the largest sizes, however many outputs there are" (seed: u64) {
  var rng = random.new(seed)
  sizes = List.filled_by(1 + rng.below(9), _ => 4 + rng.below(10))
  outputs = 2 + rng.below(3)
  capacities = List.filled_by(outputs, _ => sizes.sum().ceil_div(outputs) + rng.below(3))

  // A capacity can be up to 2^59. The spare outputs only have room for the tiny chains.
  scale = (1 << 59) / max(capacities.max() else 0, 4)
  tiny = List.filled_by(rng.below(3), _ => 1 + rng.below(3))
  spare = List.filled(1 + rng.below(300), 4 * scale - 1)
  vast_sizes = sizes.map(size => size * scale) + tiny
  vast_capacities = capacities.map(capacity => capacity * scale) + spare

  var room = copy capacities
  if has_any_division(sizes, edit room) {
    expect_packed(vast_sizes, vast_capacities)
  } else {
    expect pack(vast_sizes, vast_capacities, plenty) == :impossible
  }
}

test "outputs that were cut up into chains can be filled again to the last byte" {
  var rng = random.new(each(0..20)), sizes = List<Int>()
  capacities = List.filled_by(12, _ => 40 + 20 * rng.below(2))
  for capacity in capacities {
    var room = capacity
    while room > 0 {
      size = min(room, 8 + rng.below(16))
      sizes.push(size)
      room -= size
    }
  }

  expect_packed(sizes, capacities)
}
