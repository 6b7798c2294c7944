import ../lightwall { Depth, FrameRate, Model, Wall }
import ./stage { film_wall, micro, small_wall }

fn passes_at(refresh_hz: Int, depth: Depth) -> Int {
  lightwall.plan(Wall { ..small_wall(), refresh_hz }, depth).passes()
}

test passes_at {
  4000, 3 => 4
  0, 3    => 1
  1000, 3 => 1
  1001, 3 => 2
  2001, 3 => 4
  4001, 3 => 4
  4001, 4 => 8
  4000, 2 => 2
  4000, 1 => 1
}

test "a frame rate isn't rounded to count the passes" {
  // 128 passes of 23.976 frames a second are 3,068.9 Hz.
  expect lightwall.plan(film_wall(3068, 0), 16).passes() == 128
  expect lightwall.plan(film_wall(3069, 0), 16).passes() == 256
  expect lightwall.plan(film_wall(1_000_000, 0), 16).passes() == 32_768
}

test "hold times are each plane's total for the frame" {
  plan = lightwall.plan(small_wall(), 3)
  expect plan.frame_ps() == 1000 * micro
  expect plan.hold_times_ps(0, 0) == [60 * micro, 120 * micro, 240 * micro]
}

test "dark time limits the depth, and each depth is judged with its own passes" {
  expect lightwall.plan(small_wall(shortest_hold_ns: 60_000), 3).depth == 3

  slow = small_wall(shortest_hold_ns: 60_001)
  expect lightwall.plan(slow, 3) fails :too_deep(2)
  expect lightwall.plan(slow, 2).passes() == 2
  expect lightwall.plan(slow, 2).hold_times_ps(0, 0)[0] == 153_333_333

  dark = small_wall(dark_time_ns: 499_999)
  expect lightwall.plan(dark, 3) fails :too_deep(1)
  expect lightwall.plan(dark, 1).hold_times_ps(0, 0) == [1000]
  expect lightwall.plan(small_wall(dark_time_ns: 500_000), 3) fails :undrivable
}

test "a real panel is refreshed for a camera" {
  plan = lightwall.plan(film_wall(3840, 500), 16)
  expect plan.frame_ps() == 41_708_333_333
  expect plan.passes() == 256
  expect plan.hold_times_ps(0, 0)[0] == 26_975
  expect lightwall.plan(film_wall(3840, 3000), 16) fails :too_deep(15)
}

test "dark times that add up to more than an Int holds are refused" {
  model = Model {
    width: 1,
    height: 1,
    scan_steps: 1 << 20,
    shortest_hold_ns: 0,
    dark_time_ns: u32.max_value(),
  }

  slowest = FrameRate { frames: 1, seconds: 1 << 20 }
  expect lightwall.plan(stage.one_panel_wall(model, slowest, 1_000_000), 16) fails :undrivable
}
