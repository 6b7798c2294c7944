const film = FrameRate { frames: 24_000, seconds: 1001 }
const video = FrameRate { frames: 60 }

test "a capacity is rounded down to whole bytes" {
  expect capacity(Output { bits_per_second: 1_000_000_000 }, film) == 5_213_541
  expect capacity(Output { bits_per_second: 480 }, video) == 1
  expect capacity(Output { bits_per_second: 479 }, video) == 0
}

test "the fastest output and the slowest frames don't overflow" {
  slowest = FrameRate { frames: 1, seconds: 1 << 20 }
  expect capacity(Output { bits_per_second: 1 << 42 }, slowest) == 1 << 59
}

// The tick for one pass of video at 100 percent, if the panel can hold it.
fn usable_tick_ps(model: Model, depth: Depth) -> Int? {
  workload = Workload { rate: video, depth, passes: 1 }
  if workload.suits(model, 100) { workload.tick_ps(model) } else { none }
}

test "a panel that's too slow for 16 planes can show 15" {
  model = Model { width: 64, height: 32, scan_steps: 16, shortest_hold_ns: 16 }
  expect usable_tick_ps(model, 16) is none
  expect usable_tick_ps(model, 15) == 31_790
  expect usable_tick_ps(Model { ..model, shortest_hold_ns: 15 }, 16) == 15_894
}

test "a tick is never zero" {
  model = Model { width: 1, height: 1, scan_steps: 1 << 20, shortest_hold_ns: 0 }
  expect usable_tick_ps(model, 16) is none
}

test "a step's planes add up to full brightness" (depth: Depth) {
  var ticks = 0
  for plane in 0..depth { ticks += hold_ticks(plane) }
  expect ticks == full_brightness(depth)
}

test "a hold of more picoseconds than a u32 has doesn't overflow" {
  model = Model { width: 1, height: 1, scan_steps: 1, shortest_hold_ns: 5_000_000 }
  expect usable_tick_ps(model, 2) == 5_555_555_555
  expect usable_tick_ps(Model { ..model, shortest_hold_ns: u32.max_value() }, 1) is none
}
