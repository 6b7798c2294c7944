import random
import ./planning
import ./wall { Chain, FrameRate, Model, Output }

// It's one LED wide, so its block has 3 bytes for each row.
fn panel_at(x: Int, y: Int, height: Int) -> Panel {
  Panel { model: Model { width: 1, height, scan_steps: 1, shortest_hold_ns: 0 }, x, y }
}

fn plan_of(panels: [Panel], height: Int) -> Plan {
  setup = Wall {
    width: 30,
    height,
    frame_rate: FrameRate { frames: 24 },
    chains: [Chain { panels }],
    outputs: [Output { bits_per_second: 1_000_000_000 }],
  }

  planning.new_plan(setup, 1, 1000)
}

fn edges(bands: [Band]) -> List<(Int, Int)> { bands.map(band => (Int(band.top), Int(band.bottom))) }

test "a grid is cut between its rows of panels" {
  plan = plan_of(List.filled_by(8, i => panel_at(i % 2, i / 2 * 10, 10)), 45)
  expect edges(cut(plan, 1)) == [(0, 10), (10, 20), (20, 30), (30, 45)]
  expect edges(cut(plan, 11)) == [(0, 20), (20, 45)]
  expect cut(plan, 11)[1].blocks.map(block => block.start) == [120, 150, 180, 210]
}

test "staggered panels are cut through" {
  plan = plan_of(List.filled_by(8, i => panel_at(i % 2, i * 5, 10)), 45)
  expect edges(cut(plan, 1)) == [(0, 20), (20, 45)]
  expect cut(plan, 1).map(band => band.lit_pixels()) == [35, 45]
}

test "the bands have each row once, and just the panels that show their rows" (seed: u64) {
  var rng = random.new(seed)
  panels = List.filled_by(rng.below(30), x => panel_at(x, rng.below(90), 1 + rng.below(10)))
  plan = plan_of(panels, 100)
  var next_row = 0
  for band in cut(plan, 1 + rng.below(20)) {
    expect band.top == next_row and band.bottom > band.top
    expect band.blocks.map(block => copy block.panel)
      == panels.filter(panel => panel.y < band.bottom and bottom_of(panel) > band.top)
    next_row = band.bottom
  }

  expect next_row == 100
}
