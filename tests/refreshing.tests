import random
import ../lightwall { Depth, FrameRate, Model, Percent, Plan, Wall }
import ./draw
import ./refused { refusal, slower }
import ./slow_model
import ./walls { film_wall, gigabit, micro, small_wall }

fn passes_at(refresh_hz: Int, depth: Depth) -> Int {
  lightwall.plan(Wall { ..small_wall(), refresh_hz }, depth).passes()
}

test passes_at {
  4000, 3 => 4
  0, 3    => 1
  1000, 3 => 1
  1001, 3 => 2
  2001, 3 => 4
  4001, 3 => 4
  4001, 4 => 8
  4000, 2 => 2
  4000, 1 => 1
}

test "a frame rate isn't rounded to count the passes" {
  // 128 passes of 23.976 frames a second are 3,068.9 Hz.
  expect lightwall.plan(film_wall(3068, 0), 16).passes() == 128
  expect lightwall.plan(film_wall(3069, 0), 16).passes() == 256
  expect lightwall.plan(film_wall(1_000_000, 0), 16).passes() == 32_768
}

test "hold times are each plane's total for the frame" {
  plan = lightwall.plan(small_wall(), 3)
  expect plan.frame_ps() == 1000 * micro
  expect plan.hold_times_ps(0, 0) == [60 * micro, 120 * micro, 240 * micro]
}

test "dark time limits the depth, and each depth is judged with its own passes" {
  expect lightwall.plan(small_wall(shortest_hold_ns: 60_000), 3).depth == 3

  slow = small_wall(shortest_hold_ns: 60_001)
  expect refusal(slow, 3) == slower(2, passes: 2)
  expect lightwall.plan(slow, 2).passes() == 2
  expect lightwall.plan(slow, 2).hold_times_ps(0, 0)[0] == 153_333_333

  dark = small_wall(dark_time_ns: 499_999)
  expect refusal(dark, 3) == slower(1, passes: 1)
  expect lightwall.plan(dark, 1).hold_times_ps(0, 0) == [1000]
  expect lightwall.plan(small_wall(dark_time_ns: 500_000), 3) fails :undrivable
}

test "a slower depth isn't called the deepest if the search gave up on the next" {
  model = Model { width: 64, height: 32, scan_steps: 16, shortest_hold_ns: 20 }
  var wall = walls.column_wall(List.filled_by(50, at => 94 + at), List.filled(11, gigabit), model)
  wall.frame_rate = FrameRate { frames: 24 }
  expect lightwall.plan(wall, 12) fails :undecided(some(11))

  wall.refresh_hz = 30_000
  expect refusal(wall, 12) == slower(11, passes: 1024, is_deepest: false)
}

test "a slower depth's message warns of the refresh rate" {
  expect "{slower(9, passes: 256)}"
    == "a depth of 9 fits, but with only 256 passes a frame, "
      + "the wall would refresh more slowly than was asked"
}

test "a real panel is refreshed for a camera" {
  plan = lightwall.plan(film_wall(3840, 500), 16)
  expect plan.frame_ps() == 41_708_333_333
  expect plan.passes() == 256
  expect plan.hold_times_ps(0, 0)[0] == 26_975
  expect lightwall.plan(film_wall(3840, 3000), 16) fails :too_deep(15)
}

test "dark times that add up to more than an Int holds are refused" {
  model = Model {
    width: 1,
    height: 1,
    scan_steps: 1 << 20,
    shortest_hold_ns: 0,
    dark_time_ns: u32.max_value(),
  }

  slowest = FrameRate { frames: 1, seconds: 1 << 20 }
  wall = Wall { ..walls.one_panel(model), frame_rate: slowest, refresh_hz: 1_000_000 }
  expect lightwall.plan(wall, 16) fails :undrivable
}

// Each hold's plane, and its start in microseconds. Every hold lasts one dimmed tick.
fn small_holds(brightness_percent: Percent, pass: Size, step: Size) -> List<(Int, Int)> {
  holds = lightwall.plan(Wall { ..small_wall(), brightness_percent }, 3).holds(0, 0, pass, step)
  dimmed_tick = 60 * micro * brightness_percent / 100
  expect holds.all(hold => hold.length_ps == dimmed_tick and hold.start_ps % micro == 0)
  holds.map(hold => (hold.plane, hold.start_ps / micro))
}

test small_holds {
  100, 0, 0 => [(2, 20)]
  100, 0, 1 => [(2, 100)]
  100, 1, 0 => [(1, 180), (2, 240)]
  100, 1, 1 => [(1, 320), (2, 380)]
  100, 2, 0 => [(0, 460), (2, 520)]
  100, 2, 1 => [(0, 600), (2, 660)]
  100, 3, 0 => [(1, 740), (2, 800)]
  100, 3, 1 => [(1, 880), (2, 940)]
  50, 0, 0  => [(2, 20)]
  50, 0, 1  => [(2, 100)]
  50, 1, 0  => [(1, 180), (2, 240)]
  50, 1, 1  => [(1, 320), (2, 380)]
  50, 2, 0  => [(0, 460), (2, 520)]
  50, 2, 1  => [(0, 600), (2, 660)]
  50, 3, 0  => [(1, 740), (2, 800)]
  50, 3, 1  => [(1, 880), (2, 940)]
}

fn expect_holds_as_scanned(plan: Plan, chain: Int, position: Int) {
  passes = slow_model.scan(plan, chain, position)
  expect plan.passes() == passes.size and plan.frame_ps() == slow_model.frame_ps(plan.wall)
  for pass, steps in passes {
    for step, holds in steps { expect plan.holds(chain, position, pass, step) == holds }
  }
}

test "a plan's holds are those of a panel that goes through the frame" (seed: u64, depth: Depth) {
  var rng = random.new(seed)
  plan = lightwall.plan(draw.with_any_timing(draw.any_wall(edit rng), 128, edit rng), depth)
  for chain, cable in plan.wall.chains {
    for position in 0..cable.panels.size { expect_holds_as_scanned(plan, chain, position) }
  }
}

test "the longest frame is timed, with the fewest passes and with the most" {
  slowest = FrameRate { frames: 1, seconds: 1 << 20 }
  wall = Wall {
    ..small_wall(dark_time_ns: u32.max_value()),
    frame_rate: slowest,
    refresh_hz: each(0, 1_000_000),
    brightness_percent: each(100, 99),
  }

  expect_holds_as_scanned(lightwall.plan(wall, each(1, 16)), 0, 0)
}
