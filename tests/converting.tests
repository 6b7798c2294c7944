import random
import ../lightwall { Chain, Depth, FrameRate, Model, Output, Panel, Wall }
import ../src/feeds as feeding
import ./draw
import ./slow_model
import ./walls { model_of, one_chain }

test "a feed that was worked out by hand" {
  // The panel is turned right, so its row 0 is the frame's right column, read downward.
  wall = one_chain(2, 2, [Panel { model: model_of(2, 2, 2), x: 0, y: 0, rotation: :right }])
  frame: List<u16> = [1, 0, 0, 0, 2, 0, 0, 0, 3, 3, 1, 0]
  feeds = lightwall.convert(lightwall.plan(wall, 2), frame)
  expect feeds.size == 1
  expect feeds[0][..6] == [0b10, 0b10, 0b00, 0b10, 0b01, 0b00]
  expect feeds[0][6..] == [0b01, 0b00, 0b10, 0b00, 0b00, 0b10]
}

fn expect_exact_light(seed: u64, depth: Depth) {
  var rng = random.new(seed)
  wall = draw.any_wall(edit rng)
  frame = draw.any_frame(wall, depth, edit rng)
  plan = lightwall.plan(wall, depth)
  playback = slow_model.play(plan, lightwall.convert(plan, frame))
  expect playback.stray_bits == 0
  expect playback.light == slow_model.visible_part(wall, frame)
}

test "each LED is on for exactly its pixel's brightness, at every depth" {
  depth = each(1..=16)
  expect_exact_light(u64(depth), depth)
}

test "each LED is on for exactly its pixel's brightness, on any wall" (seed: u64, depth: Depth) {
  expect_exact_light(seed, depth)
}

test "each LED is exact, however short the runs that its chain is cut into" (
  seed: u64,
  depth: Depth,
) {
  var rng = random.new(seed)
  wall = draw.any_mosaic(1 + rng.below(90), 1 + rng.below(90), edit rng)
  frame = draw.any_frame(wall, depth, edit rng)
  plan = lightwall.plan(wall, depth)
  var feeds = draw.any_feeds(plan, edit rng)
  feeding.write(plan, frame, edit feeds, run_pixels: 1 << rng.below(12))
  expect slow_model.play(plan, feeds)
    == slow_model.Playback { light: slow_model.visible_part(wall, frame), stray_bits: 0 }
}

test "each LED is exact, on a wall with several runs and bands of the usual size" {
  set_time_limit(120s)
  var rng = random.new(each(0..4))
  wall = draw.any_mosaic(701, 603, edit rng)
  frame = draw.any_frame(wall, 2, edit rng)
  plan = lightwall.plan(wall, 2)
  feeds = lightwall.convert(plan, frame)
  light = slow_model.visible_part(wall, frame)
  expect slow_model.play(plan, feeds) == slow_model.Playback { light, stray_bits: 0 }

  var picture = List.filled(frame.size, u16(9))
  lightwall.preview_into(plan, feeds, edit picture)
  expect picture == light
}

test "every 16-bit brightness is exact" {
  wall = one_chain(128, 176, [Panel { model: model_of(176, 128, 16), x: 0, y: 0, rotation: :left }])
  frame = List.filled_by(3 * 128 * 176, i => u16(i % 65_536))
  plan = lightwall.plan(wall, 16)
  expect slow_model.play(plan, lightwall.convert(plan, frame)).light == frame
}

test "feeds from another wall can be reused" (seed: u64) {
  var rng = random.new(seed), feeds = List<List<u8>>()
  for depth in [9, 16, 3] {
    wall = draw.any_wall(edit rng)
    frame = draw.any_frame(wall, depth, edit rng)
    plan = lightwall.plan(wall, depth)
    lightwall.convert_into(plan, frame, edit feeds)
    expect feeds == lightwall.convert(plan, frame)
  }
}

test "a pixel that's too bright is refused, and leaves the feeds dark" {
  panel = Panel { model: model_of(each(2, 20), 4, 2), x: 0, y: 0 }
  plan = lightwall.plan(one_chain(40, 4, [panel, Panel { ..panel, x: 20 }]), 10)
  var frame = List.filled(3 * 40 * 4, u16(1023))
  var feeds = lightwall.convert(plan, frame)
  frame[3 * (2 * 40 + 21) + each(0..3)] = 1024
  expect lightwall.convert_into(plan, frame, edit feeds) fails :too_bright(21, 2)
  expect feeds == [List.filled(plan.routes[0].size, u8(0))]
}

test "one sample that's too bright darkens every feed, if a panel shows it" (seed: u64) {
  var rng = random.new(seed)
  depth = 1 + rng.below(15)
  wall = draw.any_mosaic(1 + rng.below(90), 1 + rng.below(90), edit rng)
  plan = lightwall.plan(wall, depth)
  var frame = draw.any_frame(wall, depth, edit rng)
  var feeds = draw.any_feeds(plan, edit rng)
  (x, y) = (rng.below(wall.width), rng.below(wall.height))
  at = 3 * (y * wall.width + x) + rng.below(3)
  frame[at] = u16(1) << (depth + rng.below(16 - depth))
  if slow_model.visible_part(wall, frame)[at] == 0 {
    expect lightwall.convert(plan, frame) succeeds
    return
  }

  expect feeding.write(plan, frame, edit feeds, run_pixels: 200) fails :too_bright(bad_x, bad_y)
    and bad_x == x
    and bad_y == y
  expect feeds == plan.routes.map(route => List.filled(route.size, u8(0)))
}

test "a chain that's converted in several runs reports its first panel that's too bright" {
  panels = List.filled_by(4, i => Panel { model: model_of(256, 256, 32), x: 768 - 256 * i, y: 0 })
  plan = lightwall.plan(one_chain(1024, 256, panels), 1)
  var frame = List.filled(3 * 1024 * 256, u16(0))
  frame[0] = 2
  frame[3 * (1024 + 600)] = 2
  expect lightwall.convert(plan, frame) fails :too_bright(600, 1)
}

test "of two outputs with a pixel that's too bright, the first is reported" {
  chains = [1, 0].map(x => Chain { panels: [Panel { model: model_of(1, 1, 1), x, y: 0 }] })
  outputs = List.filled(2, Output { bits_per_second: 1000 })
  plan = lightwall.plan(Wall { ..one_chain(2, 1, []), chains, outputs }, 1)
  expect plan.routes.map(route => route.chains) == [[0], [1]]
  expect lightwall.convert(plan, [2, 0, 0, 0, 0, 2]) fails :too_bright(1, 0)
}

test "a pixel that no panel shows may be too bright" {
  plan = lightwall.plan(one_chain(2, 1, [Panel { model: model_of(1, 1, 1), x: 0, y: 0 }]), 1)
  expect lightwall.convert(plan, [1, 0, 1, 9, 9, 9]) == [[1, 0, 1]]
}

test "a frame of the wrong size is refused" {
  plan = lightwall.plan(one_chain(2, 2, []), 8)
  expect lightwall.convert(plan, List.filled(each(0, 11, 13), u16(0))) fails :wrong_frame_size(12)
}

test "a refused frame leaves dark feeds of the plan's sizes, whatever was passed in" {
  plan = lightwall.plan(one_chain(2, 1, [Panel { model: model_of(1, 1, 1), x: 0, y: 0 }]), 1)
  var feeds = List.filled(each(0, 1, 3), List.filled(each(0, 2, 9), u8(7)))
  expect lightwall.convert_into(plan, List.filled(each(5, 6), u16(2)), edit feeds) fails _
  expect feeds == [[0, 0, 0]]
}
