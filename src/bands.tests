import random
import ./wall { Model }

fn block_at(x: Int, y: Int, height: Int) -> Block {
  model = Model { width: 1, height, scan_steps: 1, shortest_hold_ns: 0 }
  Block { panel: Panel { model, x, y }, output: 0, start: 0 }
}

fn edges(bands: [Band]) -> List<(Int, Int)> { bands.map(band => (Int(band.top), Int(band.bottom))) }

test "a grid is cut between its rows of panels" {
  blocks = List.filled_by(8, i => block_at(i % 2, i / 2 * 10, 10))
  expect edges(cut(blocks, 45, 1)) == [(0, 10), (10, 20), (20, 30), (30, 45)]
  expect edges(cut(blocks, 45, 11)) == [(0, 20), (20, 45)]
}

test "staggered panels are cut through" {
  blocks = List.filled_by(8, i => block_at(i % 2, i * 5, 10))
  expect edges(cut(blocks, 45, 1)) == [(0, 20), (20, 45)]
  expect cut(blocks, 45, 1).map(band => band.lit_pixels()) == [35, 45]
}

test "the bands have each row once, and just the panels that show their rows" (seed: u64) {
  var rng = random.new(seed)
  blocks = List.filled_by(rng.below(30), x => block_at(x, rng.below(90), 1 + rng.below(10)))
  var next_row = 0
  for band in cut(blocks, 100, 1 + rng.below(20)) {
    expect band.top == next_row and band.bottom > band.top
    expect band.blocks
      == blocks.filter(block => block.panel.y < band.bottom and block.bottom() > band.top)
    next_row = band.bottom
  }

  expect next_row == 100
}
