import random
import ../lightwall { Depth }
import ./stage

test "the preview of a frame's feeds is the frame, where there are panels" (
  seed: u64,
  depth: Depth,
) {
  var rng = random.new(seed)
  wall = stage.any_wall(edit rng)
  frame = stage.any_frame(wall, depth, edit rng)
  plan = lightwall.plan(wall, depth)
  expect lightwall.preview(plan, lightwall.convert(plan, frame)) == stage.visible_part(wall, frame)
}

test "the preview of any bytes is what the panels would show" (seed: u64, depth: Depth) {
  var rng = random.new(seed)
  plan = lightwall.plan(stage.any_wall(edit rng), depth)
  feeds = plan.routes.map(route => List.filled_by(route.size, _ => u8(rng.below(256))))
  expect lightwall.preview(plan, feeds) == stage.expose(plan, feeds).light
}

test "feeds that don't match the plan are refused" {
  var rng = random.new(1)
  plan = lightwall.plan(stage.any_wall(edit rng), 8)
  feeds = plan.routes.map(route => List.filled(route.size, u8(0)))
  expect lightwall.preview(plan, feeds[1..]) fails :wrong_feed_count(count) and count == feeds.size

  var changed = copy feeds
  if each(true, false) { changed[0].push(0) } else { _ = changed[0].pop() }
  expect lightwall.preview(plan, changed) fails :wrong_feed_size(0, size) and size == feeds[0].size
}
