// Facts about a plan's routes, and about the depths that don't fit.

part of planning

// No chain is sent twice, by one output or by two.
pub proof fn chain_has_one_slot(
  plan: Plan,
  output: Int,
  slot: Int,
  other_output: Int,
  other_slot: Int,
) {
  require 0 <= output < plan.routes.size, 0 <= slot < plan.routes[output].chains.size
  require 0 <= other_output < plan.routes.size,
    0 <= other_slot < plan.routes[other_output].chains.size

  spec chain = plan.routes[output].chains[slot]
  claim if plan.routes[other_output].chains[other_slot] == chain {
    output == other_output and slot == other_slot
  }

  prove times_sent(plan.routes, chain) == 1
}

pub proof fn chain_is_sent(plan: Plan, chain: Int) {
  require 0 <= chain < plan.wall.chains.size
  claim any route in plan.routes { route.chains.has(chain) }

  prove times_sent(plan.routes, chain) == 1
}

proof fn bytes_are_the_same(
  setup: Wall,
  depth: Depth,
  output_of: [Int],
  sizes: [Int],
  output: Int,
  count: Int,
) {
  require 0 <= count <= sizes.size,
    every chain, size in sizes { size == chain_size(setup, chain, depth) }
  claim bytes_given(setup, depth, output_of, output, count)
    == packing.bytes_on(output, range_list(0, count), output_of, sizes)

  if count > 0 {
    bytes_are_the_same(setup, depth, output_of, sizes, output, count - 1)
  }
}

proof fn carrying_is_division(
  setup: Wall,
  depth: Depth,
  output_of: [Int],
  sizes: [Int],
  capacities: [Int],
) {
  require can_carry(setup, depth, output_of),
    sizes.size == setup.chains.size,
    capacities.size == setup.outputs.size
  require every chain, size in sizes { size == chain_size(setup, chain, depth) }
  require every output, capacity in capacities {
    not budget.can_send(setup.outputs[output], setup.frame_rate, capacity + 1)
  }

  claim packing.is_division(output_of, sizes, capacities)

  prove every output, capacity in capacities {
    packing.bytes_on(output, range_list(0, sizes.size), output_of, sizes) <= capacity
  } by {
    bytes_are_the_same(setup, depth, output_of, sizes, output, sizes.size)
  }
}

proof fn deeper_feeds_are_larger(
  setup: Wall,
  depth: Depth,
  deeper: Depth,
  output_of: [Int],
  output: Int,
  count: Int,
) {
  require depth <= deeper, count <= setup.chains.size
  claim bytes_given(setup, depth, output_of, output, count)
    <= bytes_given(setup, deeper, output_of, output, count)

  if count > 0 {
    deeper_feeds_are_larger(setup, depth, deeper, output_of, output, count - 1)
  }
}

// A shallower depth has no more passes, and so no more dark times. The same tick does for it.
proof fn shallower_is_slower(setup: Wall, depth: Depth, deeper: Depth) {
  require depth <= deeper, can_time(setup, deeper, setup.brightness_percent)
  claim can_time(setup, depth, setup.brightness_percent)

  (few, many) = (budget.passes(setup, depth), budget.passes(setup, deeper))
  prove every model: Model {
    every tick: Int {
      if tick > 0 and budget.can_scan(model, setup.frame_rate, deeper, many, tick) {
        budget.can_scan(model, setup.frame_rate, depth, few, tick)
      }
    }
  }
}

proof fn deeper_is_quicker(setup: Wall, depth: Depth) {
  spec percent = setup.brightness_percent
  claim every deeper: Depth {
    if deeper >= depth and can_time(setup, deeper, percent) { can_time(setup, depth, percent) }
  } by {
    shallower_is_slower(setup, depth, deeper)
  }
}

proof fn shallower_is_easier(setup: Wall, depth: Depth, deeper: Depth) {
  require depth <= deeper, can_drive(setup, deeper)
  claim can_drive(setup, depth)

  unfold can_drive(setup, deeper)
  shallower_is_slower(setup, depth, deeper)

  prove every output_of: List<Int> {
    if can_carry(setup, deeper, output_of) { can_carry(setup, depth, output_of) }
  } by {
    prove every index, output in setup.outputs {
      budget.can_send(
        output,
        setup.frame_rate,
        bytes_given(setup, depth, output_of, index, output_of.size),
      )
    } by {
      deeper_feeds_are_larger(setup, depth, deeper, output_of, index, output_of.size)
    }
  }
}

proof fn deeper_is_harder(setup: Wall, depth: Depth) {
  require not can_drive(setup, depth)
  claim every deeper: Depth { deeper < depth or not can_drive(setup, deeper) } by {
    shallower_is_easier(setup, depth, deeper)
  }
}

// Each route has the chains that the division gives it, out of the first `count`.
spec fn follow(routes: [Route], output_of: [Int], count: Int) -> Bool {
  every output, route in routes { route.chains == chains_given(output_of, output, count) }
}

spec fn chains_given(output_of: [Int], output: Int, count: Int) -> [Int] {
  if count <= 0 { return [] }
  last = count - 1
  before = chains_given(output_of, output, last)
  if output_of.get(last) == output { before + [last] } else { before }
}

// The routes follow the division for this depth, or if none is found, the deepest that is.
spec fn are_found(setup: Wall, depth: Depth, steps: Int, routes: [Route]) -> Bool {
  any used: Depth {
    is_packed(setup, used, steps)
      and (used == depth
        or (not is_packed(setup, depth, steps)
          and every deeper: Depth { deeper <= used or not is_packed(setup, deeper, steps) }))
      and divide(setup, used, steps) is :packed(output_of)
      and follow(routes, output_of, output_of.size)
  }
}

pub proof fn search_ignores_dimming(setup: Wall, full: Wall, steps: Int) {
  require full == Wall { ..setup, brightness_percent: 100 }
  claim wall.is_laid_out(full) == wall.is_laid_out(setup)
  claim wall.has_good_cabling(full) == wall.has_good_cabling(setup)
  claim every depth: Depth { can_time(full, depth, 100) == can_time(setup, depth, 100) }
  claim every depth: Depth {
    if divide(full, depth, steps) returns a and divide(setup, depth, steps) returns b { a == b }
  }
}

// With the same passes, two plans have the same time for their holds, whatever their depths.
pub proof fn lower_percent_is_dimmer(before: Plan, after: Plan, chain: Size, position: Size) {
  spec (percent, lower) = (before.wall.brightness_percent, after.wall.brightness_percent)

  require lower < percent, after.wall == Wall { ..before.wall, brightness_percent: lower }
  require chain < before.wall.chains.size, position < before.wall.chains[chain].panels.size

  spec model = before.wall.chains[chain].panels[position].model

  require after.passes() == before.passes(), model.shortest_hold_ns >= 1

  spec holds = before.hold_times_ps(chain, position)
  spec lower_holds = after.hold_times_ps(chain, position)
  claim lower_holds.sum() <= holds.sum()

  (white, lower_white) = ((1 << before.depth) - 1, (1 << after.depth) - 1)
  (tick, lower_tick) = (timetable_of(before, model).tick_ps, timetable_of(after, model).tick_ps)
  doubling_holds_add_up(holds, holds[0])
  doubling_holds_add_up(lower_holds, lower_holds[0])
  fitting_ticks_take_less(
    model,
    before.wall.frame_rate,
    before.passes(),
    after.depth,
    lower_tick,
    before.depth,
    tick + 1,
  )
  rounding_loses_under_a_percent(white, tick, percent, lower_white, lower_tick, lower)
}

proof fn fitting_ticks_take_less(
  model: Model,
  rate: wall.FrameRate,
  passes: Int,
  depth: Depth,
  tick: Int,
  other_depth: Depth,
  other_tick: Int,
) {
  require budget.can_scan(model, rate, depth, passes, tick),
    not budget.can_scan(model, rate, other_depth, passes, other_tick)
  claim ((1 << depth) - 1) * tick < ((1 << other_depth) - 1) * other_tick
}

proof fn doubling_holds_add_up(holds: [Int], tick: Int) {
  require holds.size <= deepest, every plane, hold in holds { hold == tick * (1 << plane) }
  claim holds.sum() == ((1 << holds.size) - 1) * tick

  if holds.size > 0 { doubling_holds_add_up(holds[..holds.size - 1], tick) }
}

// A dimmed tick of a nanosecond or more loses less to rounding than to one percent of dimming.
proof fn rounding_loses_under_a_percent(
  white: Int,
  tick: Int,
  percent: Percent,
  lower_white: Int,
  lower_tick: Int,
  lower: Percent,
) {
  require white > 0, lower_white > 0, lower_tick >= 0, lower < percent
  require tick * percent / 100 >= 1000, lower_white * lower_tick < white * (tick + 1)
  claim lower_white * (lower_tick * lower / 100) <= white * (tick * percent / 100)

  // At the lower percent, even a tick that's a picosecond longer is dimmed to no more than before.
  prove (tick + 1) * lower <= 100 * (tick * percent / 100)
  prove lower_white * lower_tick * lower <= white * (tick + 1) * lower
}
