import random
import ../lightwall { Banding, Depth, Shutter, Wall }
import ./stage { film_wall, micro, small_wall }

fn shutter_of(opens_us: Int, length_us: Int) -> Shutter {
  Shutter { opens_ps: opens_us * micro, length_ps: length_us * micro }
}

fn banding_of(least_us: Int, greatest_us: Int) -> Banding {
  Banding { least_ps: least_us * micro, greatest_ps: greatest_us * micro }
}

fn small_banding(opens_us: Int, length_us: Int) -> Banding {
  lightwall.banding(lightwall.plan(small_wall(), 3), 0, 0, shutter_of(opens_us, length_us))
}

test small_banding {
  0, 1000  => banding_of(420, 420)
  0, 500   => banding_of(180, 220)
  500, 500 => banding_of(200, 240)
  900, 150 => banding_of(30, 100)
  0, 0     => banding_of(0, 0)
}

test "a step with no LEDs doesn't count toward the banding" {
  var wall = Wall { ..small_wall(), height: 1 }
  wall.chains[0].panels[0].model.height = 1
  expect lightwall.banding(lightwall.plan(wall, 3), 0, 0, shutter_of(0, 500))
    == banding_of(220, 220)
}

test "refreshing a real panel evens out what a 180-degree shutter sees" {
  shutter = Shutter { opens_ps: 0, length_ps: 20_854_166_666 }
  expect lightwall.banding(lightwall.plan(film_wall(0, 0), 16), 0, 0, shutter)
    == Banding { least_ps: 0, greatest_ps: 1_895_796_480 }
  expect lightwall.banding(lightwall.plan(film_wall(3840, 500), 16), 0, 0, shutter)
    == Banding { least_ps: 883_889_825, greatest_ps: 883_980_341 }
}

test "a shutter that opens outside the frame is refused" {
  plan = lightwall.plan(small_wall(), 3)
  opens_ps = each(1000 * micro, -1, Int.min_value(), Int.max_value())
  shutter = Shutter { opens_ps, length_ps: each(0, 1, Int.max_value()) }
  expect lightwall.banding(plan, 0, 0, shutter) fails :bad_opening(1_000_000_000)
}

test "a shutter that's open for more than a frame, or for less than no time, is refused" {
  plan = lightwall.plan(small_wall(), 3)
  length_ps = each(1_000_000_001, -1, Int.min_value(), Int.max_value())
  shutter = Shutter { opens_ps: each(0, 999_999_999), length_ps }
  expect lightwall.banding(plan, 0, 0, shutter) fails :bad_length(1_000_000_000)
}

test "banding is the least and the most that any of a panel's rows is seen" (
  seed: u64,
  depth: Depth,
) {
  var rng = random.new(seed)
  plan = lightwall.plan(stage.with_any_timing(stage.any_wall(edit rng), 128, edit rng), depth)
  shutter = stage.any_shutter(plan, edit rng)
  for chain, cable in plan.wall.chains {
    for position, panel in cable.panels {
      times = stage.seen_times(plan, chain, position, shutter)
      rows = List.filled_by(panel.model.height, row => times[row % times.size].sum())
      banding = lightwall.banding(plan, chain, position, shutter)
      expect rows.min() == banding.least_ps and rows.max() == banding.greatest_ps
    }
  }
}
