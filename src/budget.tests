const film = FrameRate { frames: 24_000, seconds: 1001 }
const video = FrameRate { frames: 60 }

test "a capacity is rounded down to whole bytes" {
  expect capacity(Output { bits_per_second: 1_000_000_000 }, film) == 5_213_541
  expect capacity(Output { bits_per_second: 480 }, video) == 1
  expect capacity(Output { bits_per_second: 479 }, video) == 0
}

test "the fastest output and the slowest frames don't overflow" {
  slowest = FrameRate { frames: 1, seconds: 1 << 20 }
  expect capacity(Output { bits_per_second: 1 << 42 }, slowest) == 1 << 59
}

test "a panel that's too slow for 16 planes can show 15" {
  model = Model { width: 64, height: 32, scan_steps: 16, shortest_hold_ns: 16 }
  expect tick_ps(model, video, 16) is none
  expect tick_ps(model, video, 15) == 31_790
  expect tick_ps(Model { ..model, shortest_hold_ns: 15 }, video, 16) == 15_894
}

test "a tick is never zero" {
  model = Model { width: 1, height: 1, scan_steps: 1 << 20, shortest_hold_ns: 0 }
  expect tick_ps(model, video, 16) is none
}

test "a step's planes add up to full brightness" (depth: Depth) {
  var ticks = 0
  for plane in 0..depth { ticks += hold_ticks(plane) }
  expect ticks == full_brightness(depth)
}

test "a hold of more picoseconds than a u32 has doesn't overflow" {
  model = Model { width: 1, height: 1, scan_steps: 1, shortest_hold_ns: 5_000_000 }
  expect tick_ps(model, video, 2) == 5_555_555_555
  expect tick_ps(Model { ..model, shortest_hold_ns: u32.max_value() }, video, 1) is none
}
