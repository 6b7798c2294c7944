import random
import ../lightwall { Chain, Depth, FrameRate, Model, Output, Panel, Rotation, Wall }
import ../src/feeds as feeding
import ./draw
import ./slow_model

test "the preview of a frame's feeds is the frame, where there are panels" (
  seed: u64,
  depth: Depth,
) {
  var rng = random.new(seed)
  wall = draw.any_wall(edit rng)
  frame = draw.any_frame(wall, depth, edit rng)
  plan = lightwall.plan(wall, depth)
  expect lightwall.preview(plan, lightwall.convert(plan, frame))
    == slow_model.visible_part(wall, frame)
}

test "the preview of any bytes is what the panels would show" (seed: u64, depth: Depth) {
  var rng = random.new(seed)
  plan = lightwall.plan(draw.any_wall(edit rng), depth)
  feeds = draw.any_feeds(plan, edit rng)
  expect lightwall.preview(plan, feeds) == slow_model.play(plan, feeds).light
}

test "a reused preview is what the panels would show, however thin its bands" (
  seed: u64,
  depth: Depth,
) {
  var rng = random.new(seed)
  wall = draw.any_mosaic(1 + rng.below(90), 1 + rng.below(90), edit rng)
  plan = lightwall.plan(wall, depth)
  feeds = draw.any_feeds(plan, edit rng)
  var picture = draw.any_frame(wall, 16, edit rng)
  feeding.read(plan, feeds, edit picture, band_pixels: 1 << rng.below(11))
  expect picture == slow_model.play(plan, feeds).light
}

// Its panels are staggered, and it's wide enough to be drawn in several bands.
fn staggered_wall(rotation: Rotation) -> Wall {
  model = Model { width: 40, height: 33, scan_steps: 11, shortest_hold_ns: 0 }
  panels = List.filled_by(10, i => Panel { model, x: 500 * (i % 2), y: 21 * i, rotation })
  Wall {
    width: 540,
    height: 230,
    frame_rate: FrameRate { frames: 24 },
    chains: [Chain { panels: panels[..3] }, Chain { panels: panels[3..] }],
    outputs: List.filled(2, Output { bits_per_second: 1_000_000_000 }),
  }
}

test "a panel that's in two bands is drawn whole" {
  var rng = random.new(1)
  wall = staggered_wall(each(Rotation.all))
  frame = draw.any_frame(wall, 12, edit rng)
  plan = lightwall.plan(wall, 12)
  expect lightwall.preview(plan, lightwall.convert(plan, frame))
    == slow_model.visible_part(wall, frame)
}

test "a frame that's reused keeps nothing of the last picture" (seed: u64) {
  var rng = random.new(seed), picture = List.filled(rng.below(9), u16(1))
  for depth in [16, 5] {
    wall = draw.any_wall(edit rng)
    frame = draw.any_frame(wall, depth, edit rng)
    plan = lightwall.plan(wall, depth)
    lightwall.preview_into(plan, lightwall.convert(plan, frame), edit picture)
    expect picture == slow_model.visible_part(wall, frame)
  }
}

test "callers can compare plans, and take one apart" {
  setup = staggered_wall(:left)
  plan = lightwall.plan(setup, 12)
  expect plan == lightwall.plan(setup, 12) and plan != lightwall.plan(setup, 11)

  // A new field would stop this from compiling.
  lightwall.Plan { wall, depth, routes } = plan
  expect wall == setup and depth == 12 and routes.size == 2
}

test "feeds that don't match the plan are refused" {
  var rng = random.new(1)
  plan = lightwall.plan(draw.any_wall(edit rng), 8)
  feeds = plan.routes.map(route => List.filled(route.size, u8(0)))
  expect lightwall.preview(plan, feeds[1..]) fails :wrong_feed_count(count) and count == feeds.size

  var changed = copy feeds
  if each(true, false) { changed[0].push(0) } else { _ = changed[0].pop() }
  expect lightwall.preview(plan, changed) fails :wrong_feed_size(0, size) and size == feeds[0].size

  var picture: List<u16> = [7]
  expect lightwall.preview_into(plan, changed, edit picture) fails :wrong_feed_size(0, _)
  expect picture == [7]
}

test "a feed of the wrong size is refused, whichever output it's for" {
  plan = lightwall.plan(staggered_wall(:upright), 1)
  var feeds = plan.routes.map(route => List.filled(route.size, u8(0))), picture: List<u16> = [7]
  output = each(0..2)
  if each(true, false) { feeds[output].push(0) } else { _ = feeds[output].pop() }
  expect lightwall.preview_into(plan, feeds, edit picture) fails :wrong_feed_size(named, size)
    and named == output
    and size == plan.routes[output].size
  expect picture == [7]
}
