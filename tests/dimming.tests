import random
import ../lightwall { Banding, Depth, DepthError, Hold, Model, Panel, Percent, Plan, Shutter, Wall }
import ./draw
import ./refused { refusal, slower }
import ./walls { film_wall, micro, small_frame, small_wall }

fn dimmed_plan(wall: Wall, brightness_percent: Percent, depth: Depth = 3) -> Plan {
  lightwall.plan(Wall { ..wall, brightness_percent }, depth)
}

fn dimmed_refusal(wall: Wall, brightness_percent: Percent, depth: Depth = 3) -> DepthError? {
  refusal(Wall { ..wall, brightness_percent }, depth)
}

fn small_hold_times(percent: Percent) -> List<Int> {
  plan = dimmed_plan(small_wall(), percent)
  expect plan.passes() == 4 and plan.frame_ps() == 1000 * micro
  plan.hold_times_ps(0, 0)
}

test small_hold_times {
  100 => [60 * micro, 120 * micro, 240 * micro]
  50  => [30 * micro, 60 * micro, 120 * micro]
  1   => [600_000, 1_200_000, 2_400_000]
}

test "a wall is at 100 percent unless it's dimmed" { expect small_wall().brightness_percent == 100 }

test "dimming changes neither a feed nor its preview" {
  plan = dimmed_plan(small_wall(), 50)
  feeds = lightwall.convert(plan, small_frame)
  expect feeds == lightwall.convert(lightwall.plan(small_wall(), 3), small_frame)
  expect lightwall.preview(plan, feeds) == small_frame
}

test "a hold of several ticks is lit from its start, for as many dimmed ticks" {
  wall = Wall { ..small_wall(), refresh_hz: 0 }
  expect lightwall.plan(wall, 3).hold_times_ps(0, 0)[0] == 68_571_428

  plan = dimmed_plan(wall, 50)
  expect plan.holds(0, 0, 0, 0) == [
    Hold { plane: 0, start_ps: 20_000_000, length_ps: 34_285_714 },
    Hold { plane: 1, start_ps: 88_571_428, length_ps: 68_571_428 },
    Hold { plane: 2, start_ps: 225_714_284, length_ps: 137_142_856 },
  ]
  expect plan.holds(0, 0, 0, 1)[0].start_ps == 519_999_996
}

fn two_model_wall(second_shortest_hold_ns: u32 = 0) -> Wall {
  var wall = Wall { ..small_wall(), width: 2 }
  model = Model { width: 1, height: 2, scan_steps: 1, shortest_hold_ns: second_shortest_hold_ns }
  wall.chains[0].panels.push(Panel { model, x: 1, y: 0 })
  wall
}

test "each model's own tick is dimmed, and rounded down" {
  plan = dimmed_plan(two_model_wall(), 33)
  expect plan.hold_times_ps(0, 0)[0] == 19_800_000
  expect plan.hold_times_ps(0, 1)[0] == 47_142_856

  feeds = lightwall.convert(plan, List.filled(12, u16(7)))
  shutter = Shutter { opens_ps: 123 * micro, length_ps: 1000 * micro }
  row = List.filled(3, 138_600_000) + List.filled(3, 329_999_992)
  expect lightwall.exposure(plan, feeds, shutter) == row + row
}

test "a real panel is dimmed" {
  plan = dimmed_plan(film_wall(3840, 500), 90, 16)
  expect plan.hold_times_ps(0, 0)[0] == 24_277
  expect plan.hold_times_ps(0, 0)[15] == 795_508_736
  expect lightwall.banding(plan, 0, 0, Shutter { opens_ps: 0, length_ps: 20_854_166_666 })
    == Banding { least_ps: 795_484_459, greatest_ps: 795_569_579 }
}

test "a depth is refused if a dimmed tick is briefer than a panel can manage" {
  expect dimmed_plan(small_wall(shortest_hold_ns: 30_000), 50).depth == 3
  expect dimmed_refusal(small_wall(shortest_hold_ns: 30_001), 50) == slower(2, passes: 2)
  expect dimmed_refusal(two_model_wall(47_143), 33) == slower(2, passes: 2)
  expect dimmed_refusal(small_wall(shortest_hold_ns: 4800), 1) == slower(1, passes: 1)
  expect dimmed_plan(small_wall(shortest_hold_ns: 4801), 1) fails :undrivable

  real = film_wall(3840, 500)
  expect dimmed_plan(real, 75, 16).depth == 16
  expect dimmed_plan(real, each(74, 50), 16) fails :too_deep(15)
  expect dimmed_plan(real, 10, 16) fails :too_deep(13)
}

test "a depth is refused if a dimmed tick rounds down to no time at all" {
  // Its tick at a depth of 16 is 14 ps.
  wall = Wall { ..small_wall(dark_time_ns: 499_050), refresh_hz: 0 }
  expect dimmed_plan(wall, 8, 16).hold_times_ps(0, 0)[0] == 1
  expect dimmed_plan(wall, 7, 16) fails :too_deep(15)
}

// At 7,680 Hz, its dark times take up most of the frame.
fn mostly_dark_wall() -> Wall {
  var wall = film_wall(7680, 1500)
  wall.chains[0].panels[0].model.scan_steps = 44
  wall
}

// How long white is lit for a crew that asks for a depth of 16, and follows README.md's fallback.
fn white_ps_after_fallback(wall: Wall, percent: Percent) -> Int {
  plan = dimmed_plan(wall, percent, 16) catch DepthError(:too_deep(fits) | :undecided(some(fits))) {
    dimmed_plan(wall, percent, fits)
  }

  plan.hold_times_ps(0, 0).sum()
}

test "README.md's fallback doesn't brighten a wall that's turned down" {
  expect white_ps_after_fallback(mostly_dark_wall(), 12) == 21_589_392
  expect white_ps_after_fallback(mostly_dark_wall(), 11) fails DepthError(_)
}

test "a depth with fewer passes isn't reported as too deep, but can be asked for outright" {
  wall = mostly_dark_wall()
  expect dimmed_plan(wall, 100, 16) fails :too_deep(13)
  expect dimmed_plan(wall, 12, 16) fails :too_deep(10)
  expect dimmed_refusal(wall, 11, 16) == slower(9, passes: 256)
  expect dimmed_plan(wall, 11, 9).hold_times_ps(0, 0).sum() == 62_030_801
}

test "whether a depth is slower depends on the refresh rate" {
  expect dimmed_plan(film_wall(3840, 500), 1, 16) fails :too_deep(9)
  expect dimmed_refusal(film_wall(7680, 500), 1, 16) == slower(9, passes: 256)
  expect dimmed_plan(film_wall(3840, 500), 100, 8).passes() == 128
}

test "any wall has the feeds and the preview of 100 percent" (
  seed: u64,
  depth: Depth,
  percent: Percent,
) {
  var rng = random.new(seed)
  wall = draw.with_any_timing(draw.any_wall(edit rng), 128, edit rng)
  (dimmed, full) = (dimmed_plan(wall, percent, depth), dimmed_plan(wall, 100, depth))
  frame = draw.any_frame(wall, depth, edit rng)
  expect lightwall.convert(dimmed, frame) == lightwall.convert(full, frame)

  feeds = draw.any_feeds(full, edit rng)
  expect lightwall.preview(dimmed, feeds) == lightwall.preview(full, feeds)
}
