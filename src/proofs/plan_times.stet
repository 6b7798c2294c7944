// Why turning a wall down can't brighten it, so long as it keeps its passes.

part of plans

// With the same passes, two plans have the same time for their holds, whatever their depths.
pub proof fn lower_percent_is_dimmer(before: Plan, after: Plan, chain: Size, position: Size) {
  spec (percent, lower) = (before.wall.brightness_percent, after.wall.brightness_percent)

  require lower < percent, after.wall == Wall { ..before.wall, brightness_percent: lower }
  require chain < before.wall.chains.size, position < before.wall.chains[chain].panels.size

  spec model = before.wall.chains[chain].panels[position].model

  require after.passes() == before.passes(), model.shortest_hold_ns >= 1

  spec holds = before.hold_times_ps(chain, position)
  spec lower_holds = after.hold_times_ps(chain, position)
  claim lower_holds.sum() <= holds.sum()

  (white, lower_white) = ((1 << before.depth) - 1, (1 << after.depth) - 1)
  (tick, lower_tick) = (timetable_of(before, model).tick_ps, timetable_of(after, model).tick_ps)
  doubling_holds_add_up(holds, holds[0])
  doubling_holds_add_up(lower_holds, lower_holds[0])
  fitting_ticks_take_less(
    model,
    before.wall.frame_rate,
    before.passes(),
    after.depth,
    lower_tick,
    before.depth,
    tick + 1,
  )
  rounding_loses_under_a_percent(white, tick, percent, lower_white, lower_tick, lower)
}

proof fn fitting_ticks_take_less(
  model: Model,
  rate: wall.FrameRate,
  passes: Int,
  depth: Depth,
  tick: Int,
  other_depth: Depth,
  other_tick: Int,
) {
  require budget.can_scan(model, rate, depth, passes, tick),
    not budget.can_scan(model, rate, other_depth, passes, other_tick)
  claim ((1 << depth) - 1) * tick < ((1 << other_depth) - 1) * other_tick
}

proof fn doubling_holds_add_up(holds: [Int], tick: Int) {
  require holds.size <= deepest, every plane, hold in holds { hold == tick * (1 << plane) }
  claim holds.sum() == ((1 << holds.size) - 1) * tick

  if holds.size > 0 { doubling_holds_add_up(holds[..holds.size - 1], tick) }
}

// A dimmed tick of a nanosecond or more loses less to rounding than to one percent of dimming.
proof fn rounding_loses_under_a_percent(
  white: Int,
  tick: Int,
  percent: Percent,
  lower_white: Int,
  lower_tick: Int,
  lower: Percent,
) {
  require white > 0, lower_white > 0, lower_tick >= 0, lower < percent
  require tick * percent / 100 >= 1000, lower_white * lower_tick < white * (tick + 1)
  claim lower_white * (lower_tick * lower / 100) <= white * (tick * percent / 100)

  // At the lower percent, even a tick that's a picosecond longer is dimmed to no more than before.
  prove (tick + 1) * lower <= 100 * (tick * percent / 100)
  prove lower_white * lower_tick * lower <= white * (tick + 1) * lower
}
