import sim
import ../lightwall {
  Chain, Depth, DepthError, FrameRate, Model, Output, Panel, PanelId, Percent, Plan, Wall,
}
import ./refused { message }
import ./slow_model
import ./walls { byte_wall, strip }

test "an output can be filled to its last byte, and no further" {
  plan = lightwall.plan(byte_wall([2, 1], [90]), 10)
  expect plan.depth == 10
  expect plan.routes == [lightwall.Route { chains: [0, 1], size: 90, capacity: 90 }]
  expect lightwall.plan(byte_wall([2, 1], [89]), 10) fails :too_deep(9)
}

test "the depth that fits takes account of chains being whole" {
  // There are bytes enough for a depth of 16, but one output has to take two chains.
  expect lightwall.plan(byte_wall([1, 1, 1], [72, 72]), 16) fails :too_deep(12)
}

test "a wall that fits no depth says so" {
  expect lightwall.plan(byte_wall([1], [2]), 8) fails :undrivable
  expect lightwall.plan(byte_wall([1], []), 8) fails :undrivable
}

test "a wall with no chains needs no outputs" {
  expect lightwall.plan(byte_wall([], []), 16).routes.is_empty()
}

test "a bad layout is refused" {
  row = List.filled_by(126, at => Panel { model: strip, x: 8 * at, y: 0 })
  expect lightwall.plan(walls.one_chain(1000, 1000, row), 1) fails :off_frame(PanelId {
    chain: 0,
    position: 125,
  })
}

test "a panel that sticks out is reported before an overlap" {
  panels = [0, 0, 2].map(x => Panel { model: walls.model_of(1, 1, 1), x, y: 0 })
  expect message(() => lightwall.plan(walls.one_chain(2, 1, panels), 1))
    == "panel 2 of chain 0 sticks out of the frame"
}

test "padding counts as data" {
  // Its rows take 2 bytes, and its 3 steps have room for 6 rows.
  odd = Model { width: 9, height: 5, scan_steps: 3, shortest_hold_ns: 0 }
  expect lightwall.plan(byte_wall([1], [9999], odd), 4).routes[0].size == 2 * 6 * 3 * 4
}

test "one slow panel limits the depth" {
  // 20 ms holds 1,023 ticks of 19 us, but not 2,047.
  var wall = byte_wall([2, 2], [9999])
  wall.chains[1].panels[1].model.shortest_hold_ns = 19_000
  expect lightwall.plan(wall, 16) fails :too_deep(10)
}

test "each plane is held twice as long as the last, and together they fill the frame" {
  var wall = byte_wall([2], [9999], Model { ..strip, height: 4 })
  wall.chains[0].panels[1].model.scan_steps = 4
  plan = lightwall.plan(wall, 3)
  expect plan.hold_times_ps(0, 0) == [2_857_142_857, 5_714_285_714, 11_428_571_428]
  expect plan.hold_times_ps(0, 1) == [714_285_714, 1_428_571_428, 2_857_142_856]
}

test "a depth isn't called the deepest if the search gave up on the next" {
  wall = byte_wall([3, 3, 2, 2, 2], [180, 180])
  expect lightwall.plan(wall, 10).routes.map(route => route.size) == [180, 180]
  expect lightwall.plan(wall, 10, max_search_steps: 0) fails :undecided(some(8))
  expect lightwall.plan(wall, 8, max_search_steps: 0).depth == 8
  tight = byte_wall([3, 3, 2, 2, 2], [18, 18])
  expect lightwall.plan(tight, 1, max_search_steps: 0) fails :undecided(none)
}

// The search runs out of steps at a depth of 14, but not at 15.
fn awkward_wall(model: Model = strip) -> Wall {
  kinds = [333, 344, 377, 406, 408, 424, 436, 463, 498, 513, 527, 530, 544, 545, 559, 566]
  counts = [8, 4, 3, 2, 3, 3, 4, 7, 6, 3, 4, 2, 6, 5, 4, 9]
  lengths = List.filled_by(kinds.size, kind => List.filled(counts[kind], kinds[kind])).flatten()
  capacities = List.filled_by(28, output => 3 * 12_553 * (1 + output % 2))
  byte_wall(lengths, capacities, model)
}

test "a wall that can be planned at one depth can be at the one below" {
  wall = awkward_wall()
  panels = wall.chains.sum(chain => chain.panels.size)
  expect lightwall.plan(wall, 15).depth == 15
  plan = lightwall.plan(wall, 14)
  expect plan.depth == 14 and plan.routes.sum(route => route.size) == 3 * 14 * panels
}

test "dimming keeps the routes that were found at a depth which it rules out" {
  // The tick is 610 ns at a depth of 15, and 1,220 ns at 14.
  wall = awkward_wall(Model { ..strip, shortest_hold_ns: 600 })
  dimmed = Wall { ..wall, brightness_percent: 50 }
  expect lightwall.plan(dimmed, 14).routes == lightwall.plan(wall, 14).routes
  expect lightwall.plan(dimmed, 15) fails :too_deep(14)
}

test "a depth that dimming rules out isn't left undecided" {
  // The tick is 78 us at a depth of 8, and 39 us at 9.
  wall = byte_wall([3, 3, 2, 2, 2], [180, 180], Model { ..strip, shortest_hold_ns: 19_000 })
  at = [50, 25, 1].map(brightness_percent => Wall { ..wall, brightness_percent })
  expect lightwall.plan(at[0], 10, max_search_steps: 0) fails :undecided(some(8))
  expect lightwall.plan(at[1], 10, max_search_steps: 0) fails :too_deep(8)
  expect lightwall.plan(at[2], 10, max_search_steps: 0) fails :too_deep(3)

  tight = byte_wall([3, 3, 2, 2, 2], [18, 18], Model { ..strip, shortest_hold_ns: 200_001 })
  expect lightwall.plan(tight, 1, max_search_steps: 0) fails :undecided(none)
  expect lightwall.plan(
    Wall { ..tight, brightness_percent: 1 },
    1,
    max_search_steps: 0,
  ) fails :undrivable
}

// The largest panel for its area, and the slowest frames. An output sends so many of its 16-bit
// blocks in a frame.
fn vast_wall(lengths: [Int], blocks: [Int]) -> Wall {
  model = Model { width: 1 << 20, height: 1, scan_steps: 1 << 20, shortest_hold_ns: 0 }
  var chains = List<Chain>(), top = 0
  for length in lengths {
    chains.push(Chain { panels: List.filled_by(length, at => Panel { model, x: 0, y: top + at }) })
    top += length
  }

  Wall {
    width: 1 << 20,
    height: 1 << 20,
    frame_rate: FrameRate { frames: 1, seconds: 1 << 20 },
    chains,
    outputs: blocks.map(count => Output { bits_per_second: count * (3 << 24) }),
  }
}

test "outputs that can send more bytes between them than an Int holds are planned" {
  blocks = List.filled(2, 2400) + List.filled(4000, 400)
  plan = lightwall.plan(vast_wall([1200, 1200, 800, 800, 800], blocks), 16)
  expect plan.routes[..2].map(route => route.size) == [2400 * (3 << 41), 2400 * (3 << 41)]
}

test "outputs that have room for more of the smallest chain than an Int holds are planned" {
  var wall = vast_wall([9000], List.filled(9000, 8999))
  wall.chains.push(Chain { panels: [Panel { model: strip, x: 0, y: 9000 }] })
  expect lightwall.plan(wall, 16) fails :too_deep(15)
}

// Expects the wall to be refused just as the slow model says. Returns its plan at the depth that
// fits, if any does.
fn plan_as_modeled(wall: Wall, depth: Depth, max_search_steps: Size? = none) -> Plan? {
  if slow_model.refusal(wall, depth) is some(expected) {
    expect plan_within(wall, depth, max_search_steps) fails DepthError(error) and error == expected
  }

  fits = try slow_model.deepest_fit(wall, depth)
  plan = plan_within(wall, fits, max_search_steps)
  expect plan.depth == fits
  plan
}

// With none, the search has the package's default limit.
fn plan_within(wall: Wall, depth: Depth, max_search_steps: Size?) -> Plan {
  steps = max_search_steps else return lightwall.plan(wall, depth)
  lightwall.plan(wall, depth, steps)
}

test "a plan is sound, and a refusal has the deepest depth that fits" (depth: Depth) {
  lengths = List.filled_by(Sim.below(7), _ => Sim.below(6))
  capacities = List.filled_by(1 + Sim.below(3), _ => Sim.below(300))
  plan = plan_as_modeled(byte_wall(lengths, capacities), depth) else return
  sent = plan.routes.flat_map(route => route.chains)
  expect sent.sorted() == List.filled_by(lengths.size, chain => chain)
  for output, route in plan.routes {
    expect route.size == route.chains.sum(chain => 3 * lengths[chain] * plan.depth)
    expect route.size <= capacities[output] and route.capacity == capacities[output]
  }
}

test "a dimmed wall has the routes of 100 percent, or else the deepest depth that fits" (
  depth: Depth,
  percent: Percent,
) {
  lengths = List.filled_by(Sim.below(6), _ => 1 + Sim.below(5))
  capacities = List.filled_by(1 + Sim.below(3), _ => Sim.below(600))
  hold_ns = Sim.below(1 << Sim.below(25))
  wall = byte_wall(lengths, capacities, Model { ..strip, shortest_hold_ns: u32(hold_ns) })
  dimmed = plan_as_modeled(Wall { ..wall, brightness_percent: percent }, depth) else return
  expect dimmed.routes == lightwall.plan(wall, dimmed.depth).routes
}

test "a depth is reported as slower just when it has fewer passes, whatever limited it" (
  depth: Depth,
  percent: Percent,
) {
  lengths = List.filled_by(1 + Sim.below(4), _ => 1 + Sim.below(5))
  capacities = List.filled_by(1 + Sim.below(3), _ => Sim.below(600))
  (hold_ns, dark_ns) = (1 + Sim.below(1 << Sim.below(20)), Sim.below(1 << Sim.below(20)))
  model = Model { ..strip, shortest_hold_ns: u32(hold_ns), dark_time_ns: u32(dark_ns) }
  wall = Wall {
    ..byte_wall(lengths, capacities, model),
    refresh_hz: Sim.below(1 << Sim.below(20)),
    brightness_percent: percent,
  }

  plan = plan_as_modeled(wall, depth) else return
  expect plan.passes() == slow_model.pass_count(wall, plan.depth)
}

test "a cabled wall keeps its routes, or else is told the deepest depth that fits them" (
  depth: Depth,
) {
  lengths = List.filled_by(Sim.below(7), _ => Sim.below(6))
  var plane_sizes = List.filled(1 + Sim.below(3), 0)
  cabling = lengths.map(_ => Sim.below(plane_sizes.size))
  var chains = List.filled(plane_sizes.size, List<Int>())
  for chain, output in cabling {
    chains[output].push(chain)
    plane_sizes[output] += 3 * lengths[chain]
  }

  // At some depth, each output is full to its last byte, or is a byte short.
  capacities = plane_sizes.map(size => max(size * Sim.below(20) - Sim.below(2), 0))
  wall = Wall { ..byte_wall(lengths, capacities), cabling }
  plan = plan_as_modeled(wall, depth, max_search_steps: 0) else return
  expect plan.routes.map(route => route.chains) == chains
}

test "the largest wall can be cabled to one output without an overflow" {
  wall = Wall { ..vast_wall([1 << 19, 1 << 19], [1 << 16, 1 << 16]), cabling: [1, 1] }
  expect lightwall.plan(wall, 16) fails :too_deep(1)
}
