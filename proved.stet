// Laws that take more than one call to state. The package's users can't import this file.
// They're in the order of README.md's list of what's proved.

import ./lightwall { DepthError, FeedError, FrameError }
import ./src/budget
import ./src/camera { Shutter, ShutterError }
import ./src/depth_search
import ./src/exposing { time_at }
import ./src/light { bit, sample_at }
import ./src/plans { Plan }
import ./src/timetable_spec
import ./src/wall { Depth, Panel, PanelId, Percent, Wall, colors }

// Planning

// A crew that has been given a plan, or told of a depth that fits, gets a plan whenever it asks for
// that depth or a shallower one.
pub fn asking_for_less_works(wall: Wall, depth: Depth, less: Depth, steps: Size) -> Bool {
  claim result

  fits = lightwall.plan(wall, depth, steps).depth catch e {
    match e {
      DepthError(:too_deep(reported) | :undecided(some(reported))) => reported
      DepthError(:slower_refresh(slower)) => slower.depth
      else => return true
    }
  }

  if less <= fits {
    _ = lightwall.plan(wall, less, steps) catch _ { return false }
  }

  true
}

// Converting and previewing

// The claims on feeds count ticks. By the plan's own hold times, an LED whose bits are anywhere in
// any block is on for that many times the first hold.
pub proof fn ticks_are_real_time(
  plan: Plan,
  chain: Size,
  position: Size,
  block: [u8],
  at: Int,
  place: Int,
  size: Int,
) {
  require chain < plan.wall.chains.size, position < plan.wall.chains[chain].panels.size

  spec holds = plan.hold_times_ps(chain, position)
  claim time_on(block, at, place, size, holds)
    == light.ticks_on(block, at, place, size, plan.depth) * holds[0]

  doubling_holds_count_ticks(block, at, place, size, holds, holds[0])
}

// The sum of the holds of the planes in which the LED's bit is set.
spec fn time_on(block: [u8], at: Int, place: Int, size: Int, holds: [Int]) -> Int {
  hold = holds.last() else return 0
  plane = holds.size - 1
  is_on = bit(block.get(at + plane * size) else 0, place) == 1
  time_on(block, at, place, size, holds[..plane]) + if is_on { hold } else { 0 }
}

proof fn doubling_holds_count_ticks(
  block: [u8],
  at: Int,
  place: Int,
  size: Int,
  holds: [Int],
  tick: Int,
) {
  require every plane, hold in holds { hold == tick * (1 << plane) }
  claim time_on(block, at, place, size, holds)
    == light.ticks_on(block, at, place, size, holds.size) * tick

  if holds.size > 0 {
    doubling_holds_count_ticks(block, at, place, size, holds[..holds.size - 1], tick)
  }
}

// No two of a panel's LEDs show the same pixel.
pub proof fn leds_have_their_own_pixels(panel: Panel, a: (Int, Int), b: (Int, Int)) {
  require 0 <= a.0 < panel.model.width, 0 <= a.1 < panel.model.height
  require 0 <= b.0 < panel.model.width, 0 <= b.1 < panel.model.height
  claim if a != b {
    panel.frame_position(a.0, a.1) != panel.frame_position(b.0, b.1)
  }
}

// Nothing of a picture is lost or moved on its way to the wall, and no light is added.
pub fn round_trip(plan: Plan, frame: [u16]) -> List<u16> fails FrameError | FeedError {
  spec width = plan.wall.width
  claim never fails FeedError
  claim if succeeds {
    every x in 0..width {
      every y in 0..plan.wall.height {
        every color in 0..colors {
          shown = sample_at(result, width, x, y, color)
          if plan.wall.covers(x, y) {
            shown == sample_at(frame, width, x, y, color)
          } else {
            shown == 0
          }
        }
      }
    }
  }

  feeds = lightwall.convert(plan, frame)
  picture = lightwall.preview(plan, feeds)
  proof light.feeds_show_one_picture(plan, feeds, picture, frame)
  picture
}

// Refreshing

// A step's holds don't overlap, come after a dark time, end within the frame, and aren't too brief.
pub proof fn holds_suit_their_panel(
  plan: Plan,
  chain: Size,
  position: Size,
  pass: Size,
  step: Size,
) {
  require chain < plan.wall.chains.size, position < plan.wall.chains[chain].panels.size

  spec model = plan.wall.chains[chain].panels[position].model

  require pass < plan.passes(), step < model.scan_steps

  spec holds = plan.holds(chain, position, pass, step)
  claim every j in 0..holds.size {
    every i in 0..j { holds[i].start_ps + holds[i].length_ps <= holds[j].start_ps }
  }

  claim every hold in holds { hold.start_ps >= 1000 * model.dark_time_ns }
  claim every hold in holds { hold.start_ps + hold.length_ps <= plan.frame_ps() }
  claim every hold in holds { hold.length_ps >= max(1000 * model.shortest_hold_ns, 1) }

  scan = plans.timetable_of(plan, model)
  timetable_spec.holds_fit_step(scan, pass, step, holds)
  timetable_spec.step_is_in_frame(scan, pass, step)
}

// There's a whole dark time between any hold and those of any later step.
pub proof fn steps_are_a_dark_time_apart(
  plan: Plan,
  chain: Size,
  position: Size,
  pass: Size,
  step: Size,
  later_pass: Size,
  later_step: Size,
) {
  require chain < plan.wall.chains.size, position < plan.wall.chains[chain].panels.size

  spec model = plan.wall.chains[chain].panels[position].model

  require later_pass < plan.passes(), step < model.scan_steps, later_step < model.scan_steps
  require pass < later_pass or (pass == later_pass and step < later_step)

  spec holds = plan.holds(chain, position, pass, step)
  spec later_holds = plan.holds(chain, position, later_pass, later_step)
  claim every hold in holds {
    every later in later_holds {
      hold.start_ps + hold.length_ps + 1000 * model.dark_time_ns <= later.start_ps
    }
  }

  scan = plans.timetable_of(plan, model)
  timetable_spec.holds_fit_step(scan, pass, step, holds)
  timetable_spec.holds_fit_step(scan, later_pass, later_step, later_holds)
  timetable_spec.steps_are_in_order(scan, pass, step, later_pass, later_step)
}

// Dimming

// Two plans that differ only in brightness have the same passes and frame. Each hold of either is
// in the other, where it starts at the same time and lasts as many of that plan's dimmed ticks.
pub proof fn dimming_moves_no_hold(
  plan: Plan,
  other: Plan,
  chain: Size,
  position: Size,
  pass: Size,
  step: Size,
) {
  require other.depth == plan.depth,
    other.wall == Wall { ..plan.wall, brightness_percent: other.wall.brightness_percent }
  require chain < plan.wall.chains.size, position < plan.wall.chains[chain].panels.size

  spec model = plan.wall.chains[chain].panels[position].model

  require pass < plan.passes(), step < model.scan_steps

  spec scan = plans.timetable_of(plan, model)
  spec other_scan = plans.timetable_of(other, model)
  claim other.passes() == plan.passes() and other.frame_ps() == plan.frame_ps()
  claim if plan.holds(chain, position, pass, step) returns holds
      and other.holds(chain, position, pass, step) returns other_holds {
    every hold in holds {
      any twin in other_holds {
        twin.plane == hold.plane
          and twin.start_ps == hold.start_ps
          and twin.length_ps == hold.length_ps / scan.dimmed_tick_ps * other_scan.dimmed_tick_ps
      }
    }
  }

  timetable_spec.holds_have_twins(
    scan,
    other_scan,
    pass,
    step,
    plan.holds(chain, position, pass, step),
    other.holds(chain, position, pass, step),
  )
}

// A wall that gets a plan when it's dimmed gets one at 100 percent, which sends the same chains on
// each output.
pub fn dimming_keeps_routes(wall: Wall, depth: Depth, steps: Size) -> ProofOnly<Bool> {
  claim result

  undimmed = Wall { ..wall, brightness_percent: 100 }
  proof depth_search.search_ignores_dimming(wall, undimmed, steps)
  dimmed = lightwall.plan(wall, depth, steps) catch _ { return proof_only(true) }
  full = lightwall.plan(undimmed, depth, steps) catch _ { return proof_only(false) }
  proof_only(
    dimmed.routes.size == full.routes.size
      and every output, route in dimmed.routes { route.chains == full.routes[output].chains },
  )
}

// A crew that asks for the same depth, and follows README.md's fallback, never lights white for
// longer by turning the wall down.
pub fn dimming_never_brightens(
  wall: Wall,
  lower: Percent,
  depth: Depth,
  steps: Size,
  chain: Size,
  position: Size,
) -> Bool {
  require lower < wall.brightness_percent
  require chain < wall.chains.size, position < wall.chains[chain].panels.size
  require wall.chains[chain].panels[position].model.shortest_hold_ns >= 1
  claim result

  before = plan_with_fallback(wall, depth, steps) catch _ { return true }
  dimmed = Wall { ..wall, brightness_percent: lower }
  after = plan_with_fallback(dimmed, depth, steps) catch _ { return true }
  proof plans.lower_percent_is_dimmer(before, after, chain, position)
  after.hold_times_ps(chain, position).sum() <= before.hold_times_ps(chain, position).sum()
}

fn plan_with_fallback(wall: Wall, depth: Depth, steps: Size) -> Plan {
  claim if succeeds {
    result.wall == wall and result.passes() == budget.passes(wall, depth)
  }

  lightwall.plan(wall, depth, steps) catch DepthError(:too_deep(fits) | :undecided(some(fits))) {
    lightwall.plan(wall, fits, steps)
  }
}

// Filming

// A shutter that's open for a whole frame sees each LED for its sample times its panel's dimmed
// tick, whenever it opens. This returns the preview and the exposure.
pub fn film_whole_frame(
  plan: Plan,
  feeds: [List<u8>],
  opens_ps: Int,
  id: PanelId,
) -> (List<u16>, List<Int>) fails ShutterError | FeedError {
  require id.chain < plan.wall.chains.size, id.position < plan.wall.chains[id.chain].panels.size

  spec panel = plan.wall.chains[id.chain].panels[id.position]
  spec tick = plan.hold_times_ps(id.chain, id.position)[0]
  claim if succeeds {
    every x in 0..plan.wall.width {
      every y in 0..plan.wall.height {
        every color in 0..colors {
          if panel.covers(x, y) {
            sample_at(result.0, plan.wall.width, x, y, color) is some(brightness)
              and time_at(result.1, plan.wall.width, x, y, color) == brightness * tick
          }
        }
      }
    }
  }

  shutter = Shutter { opens_ps, length_ps: plan.frame_ps() }
  picture = lightwall.preview(plan, feeds)
  seen = lightwall.exposure(plan, feeds, shutter)
  spec dimmed_tick = plans.timetable_of(plan, panel.model).dimmed_tick_ps
  proof exposing.whole_frame_sees_panel(plan, feeds, picture, shutter, seen, id, panel, dimmed_tick)
  (picture, seen)
}

// Cutting a shutter in two gives exposures that add up to its own.
pub fn exposures_add_up(
  plan: Plan,
  feeds: [List<u8>],
  whole: Shutter,
  cut_ps: Int,
) -> ProofOnly<Bool> fails ShutterError | FeedError {
  require 0 <= cut_ps <= whole.length_ps
  claim if succeeds { result }

  all = lightwall.exposure(plan, feeds, whole)
  first = Shutter { ..whole, length_ps: cut_ps }
  second = Shutter {
    opens_ps: (whole.opens_ps + cut_ps) % plan.frame_ps(),
    length_ps: whole.length_ps - cut_ps,
  }

  early = lightwall.exposure(plan, feeds, first)
  late = lightwall.exposure(plan, feeds, second)

  picture = lightwall.preview(plan, feeds)
  prove every at in 0..all.size { all[at] == early[at] + late[at] } by {
    exposing.samples_add_up(plan, picture, whole, first, second, all, early, late, at)
  }

  proof_only(every at in 0..all.size { all[at] == early[at] + late[at] })
}
