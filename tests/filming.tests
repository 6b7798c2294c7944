import random
import ../lightwall { Banding, Depth, FrameRate, Percent, Shutter, Wall }
import ./draw
import ./refused { message }
import ./slow_model
import ./walls { film_wall, micro, small_frame, small_wall }

fn shutter_of(opens_us: Int, length_us: Int) -> Shutter {
  Shutter { opens_ps: opens_us * micro, length_ps: length_us * micro }
}

fn banding_of(least_us: Int, greatest_us: Int) -> Banding {
  Banding { least_ps: least_us * micro, greatest_ps: greatest_us * micro }
}

fn exposure_us(wall: Wall, frame: [u16], shutter: Shutter) -> List<Int> {
  plan = lightwall.plan(wall, 3)
  seen = lightwall.exposure(plan, lightwall.convert(plan, frame), shutter)
  expect seen.all(time => time % micro == 0)
  seen.map(time => time / micro)
}

// The exposure of the small frame, in microseconds, and the panel's banding.
fn small_film(brightness_percent: Percent, opens_us: Int, length_us: Int) -> (List<Int>, Banding) {
  wall = Wall { ..small_wall(), brightness_percent }
  shutter = shutter_of(opens_us, length_us)
  banding = lightwall.banding(lightwall.plan(wall, 3), 0, 0, shutter)
  (exposure_us(wall, small_frame, shutter), banding)
}

test small_film {
  100, 0, 1000  => ([420, 60, 120, 240, 300, 0], banding_of(420, 420))
  100, 0, 500   => ([220, 40, 60, 120, 120, 0], banding_of(180, 220))
  100, 500, 500 => ([200, 20, 60, 120, 180, 0], banding_of(200, 240))
  100, 900, 150 => ([30, 0, 0, 60, 60, 0], banding_of(30, 100))
  100, 0, 0     => ([0, 0, 0, 0, 0, 0], banding_of(0, 0))
  50, 0, 1000   => ([210, 30, 60, 120, 150, 0], banding_of(210, 210))
  50, 0, 500    => ([120, 30, 30, 60, 60, 0], banding_of(90, 120))
  50, 500, 500  => ([90, 0, 30, 60, 90, 0], banding_of(90, 120))
  50, 900, 150  => ([30, 0, 0, 30, 30, 0], banding_of(30, 40))
  50, 50, 50    => ([0, 0, 0, 0, 0, 0], banding_of(0, 0))
}

test "a step with no LEDs doesn't count toward the banding" {
  var wall = Wall { ..small_wall(), height: 1 }
  wall.chains[0].panels[0].model.height = 1
  expect lightwall.banding(lightwall.plan(wall, 3), 0, 0, shutter_of(0, 500))
    == banding_of(220, 220)
}

test "refreshing a real panel evens out what a 180-degree shutter sees" {
  shutter = Shutter { opens_ps: 0, length_ps: 20_854_166_666 }
  expect lightwall.banding(lightwall.plan(film_wall(0, 0), 16), 0, 0, shutter)
    == Banding { least_ps: 0, greatest_ps: 1_895_796_480 }
  expect lightwall.banding(lightwall.plan(film_wall(3840, 500), 16), 0, 0, shutter)
    == Banding { least_ps: 883_889_825, greatest_ps: 883_980_341 }
}

test "a shutter that opens outside the frame is refused" {
  plan = lightwall.plan(small_wall(), 3)
  opens_ps = each(1000 * micro, -1, Int.min_value(), Int.max_value())
  shutter = Shutter { opens_ps, length_ps: each(0, 1, Int.max_value()) }
  expect lightwall.banding(plan, 0, 0, shutter) fails :bad_opening(1_000_000_000)

  feeds = if each(true, false) { lightwall.convert(plan, small_frame) } else { [] }
  expect lightwall.exposure(plan, feeds, shutter) fails :bad_opening(1_000_000_000)
}

test "a shutter that's open for more than a frame, or for less than no time, is refused" {
  plan = lightwall.plan(small_wall(), 3)
  length_ps = each(1_000_000_001, -1, Int.min_value(), Int.max_value())
  shutter = Shutter { opens_ps: each(0, 999_999_999), length_ps }
  expect lightwall.banding(plan, 0, 0, shutter) fails :bad_length(1_000_000_000)

  feeds = if each(true, false) { lightwall.convert(plan, small_frame) } else { [] }
  expect lightwall.exposure(plan, feeds, shutter) fails :bad_length(1_000_000_000)
}

test "a refused shutter's message gives its range" {
  plan = lightwall.plan(Wall { ..small_wall(), brightness_percent: 50 }, 3)
  feeds = lightwall.convert(plan, List.filled(6, u16(7)))
  expect message(() => lightwall.exposure(plan, feeds, shutter_of(1000, 150)))
    == "a shutter should open at a time from 0 to 999999999 ps"

  too_long = Shutter { opens_ps: 0, length_ps: 1_000_000_001 }
  expect message(() => lightwall.exposure(plan, feeds, too_long))
    == "a shutter should stay open for 0 to 1000000000 ps"
}

test "banding is the least and the most that any of a panel's rows is seen" (
  seed: u64,
  depth: Depth,
) {
  var rng = random.new(seed)
  plan = lightwall.plan(draw.with_any_timing(draw.any_wall(edit rng), 128, edit rng), depth)
  shutter = draw.any_shutter(plan, edit rng)
  for chain, cable in plan.wall.chains {
    for position, panel in cable.panels {
      times = slow_model.seen_times(plan, chain, position, shutter)
      rows = List.filled_by(panel.model.height, row => times[row % times.size].sum())
      banding = lightwall.banding(plan, chain, position, shutter)
      expect rows.min() == banding.least_ps and rows.max() == banding.greatest_ps
    }
  }
}

test "a refresh rate and a dark time don't change the feeds" {
  plain = Wall { ..small_wall(dark_time_ns: 0), refresh_hz: 0 }
  expect lightwall.convert(lightwall.plan(small_wall(), 3), small_frame)
    == lightwall.convert(lightwall.plan(plain, 3), small_frame)
}

test "a turned panel's steps turn with it, and a gap gets no light" {
  var wall = Wall { ..small_wall(), width: 3, height: 1 }
  wall.chains[0].panels[0].rotation = :right
  expect exposure_us(wall, List.filled(9, u16(7)), shutter_of(0, 500))
    == [180, 180, 180, 220, 220, 220, 0, 0, 0]
}

test "a turned, dimmed panel is filmed past the frame's end" {
  (white, shutter) = (List.filled(6, u16(7)), shutter_of(900, 150))
  var wall = Wall { ..small_wall(), brightness_percent: 50 }
  wall.chains[0].panels[0].rotation = :upside_down
  expect exposure_us(wall, white, shutter) == [40, 40, 40, 30, 30, 30]

  wall.chains[0].panels[0].rotation = :left
  expect exposure_us(Wall { ..wall, width: 2, height: 1 }, white, shutter)
    == [30, 30, 30, 40, 40, 40]
}

test "an exposure of a flat dark frame shows stripes that the banding doesn't" {
  plan = lightwall.plan(film_wall(3840, 500), 16)
  feeds = lightwall.convert(plan, List.filled(176 * 176 * 3, u16(15)))
  seen = lightwall.exposure(plan, feeds, Shutter { opens_ps: 0, length_ps: plan.frame_ps() / 2 })
  expect seen.min() == 188_825 and seen.max() == 215_800
}

test "two models that preview alike are lit for different times" {
  var wall = walls.column_wall([2], [walls.gigabit])
  wall.chains[0].panels[1].model.scan_steps = 11
  plan = lightwall.plan(wall, 16)
  frame = List.filled(wall.width * wall.height * 3, u16(1000))
  feeds = lightwall.convert(plan, frame)
  expect lightwall.preview(plan, feeds) == frame

  seen = lightwall.exposure(plan, feeds, Shutter { opens_ps: 0, length_ps: plan.frame_ps() })
  expect seen.first() == 26_975_000 and seen.last() == 55_903_000
}

test "an exposure refuses feeds as a preview does" {
  plan = lightwall.plan(small_wall(), 3)
  expect lightwall.exposure(plan, [], shutter_of(0, 0)) fails :wrong_feed_count(1)
  expect lightwall.exposure(plan, [[]], shutter_of(0, 500)) fails :wrong_feed_size(0, 18)
}

test "the exposure of any bytes is what a camera would see" (seed: u64, depth: Depth) {
  var rng = random.new(seed)
  wall = if each(true, false) { draw.any_wall(edit rng) } else { draw.any_mosaic(24, 24, edit rng) }

  plan = lightwall.plan(draw.with_any_timing(wall, 128, edit rng), depth)
  feeds = draw.any_feeds(plan, edit rng)
  shutter = draw.any_shutter(plan, edit rng)
  expect lightwall.exposure(plan, feeds, shutter) == slow_model.exposure(plan, feeds, shutter)
}

test "the longest frame is exposed, with the fewest passes and with the most" {
  var rng = random.new(1), wall = small_wall(dark_time_ns: u32.max_value())
  wall.frame_rate = FrameRate { frames: 1, seconds: 1 << 20 }
  wall.refresh_hz = each(0, 1_000_000)
  wall.brightness_percent = each(100, 99)
  plan = lightwall.plan(wall, each(1, 16))
  feeds = draw.any_feeds(plan, edit rng)
  latest = Shutter { opens_ps: plan.frame_ps() - 1, length_ps: plan.frame_ps() }
  for shutter in [latest, draw.any_shutter(plan, edit rng), draw.any_shutter(plan, edit rng)] {
    expect lightwall.exposure(plan, feeds, shutter) == slow_model.exposure(plan, feeds, shutter)
  }
}
