// Works out when a panel holds each plane. A frame can have 2^35 steps, so nothing here goes
// through them. Times are picoseconds from the frame's start. Its claims compare it with
// timetable_spec.stet, which says what the answers should be.

part proofs/timetable

import ./budget { Plane, Workload }
import ./timetable_spec
import ./wall { Depth, Length, Model, Wall }

// A stretch of time for which one scan step shows one plane.
pub data Hold { plane: Int, start_ps: Int, length_ps: Int }

// How one model of panel spends a frame.
pub type Timetable {
  pub readonly steps: Length,
  pub readonly depth: Depth,
  // The lowest plane that's held in every pass. Those below it take turns: pass 0 has none of them,
  // and each other pass has exactly one.
  pub readonly steady: Plane,
  pub readonly dark_ps: Size,
  // Holds are spaced in ticks, and lit for as many dimmed ticks.
  pub readonly tick_ps: Int,
  pub readonly dimmed_tick_ps: Int,
  pub readonly frame_ps: Int,
}
  claim @steady < @depth and 0 < @dimmed_tick_ps <= @tick_ps
  claim @steps * ((1 << @steady) * @dark_ps + ((1 << @depth) - 1) * @tick_ps) <= @frame_ps

// Returns none if the model is too slow for this depth, at the wall's brightness.
pub fn Timetable.of(setup: Wall, depth: Depth, model: Model) -> Timetable? {
  claim never panics

  tick_ps = try Workload.of(setup, depth).tick_ps(model)
  dimmed_tick_ps = try budget.dimmed_tick_ps(model, tick_ps, setup.brightness_percent)
  Timetable {
    steps: model.scan_steps,
    depth,
    steady: budget.lowest_steady_plane(setup, depth),
    dark_ps: budget.dark_ps(model),
    tick_ps,
    dimmed_tick_ps,
    frame_ps: budget.frame_ps(setup.frame_rate),
  }
}

pub fn Timetable.passes(self) -> Int { 1 << @steady }

// The holds of one step in one pass, in order.
pub fn Timetable.holds(self, pass: Int, step: Int) -> List<Hold> {
  require 0 <= pass < @passes(), 0 <= step < @steps
  claim timetable_spec.are_holds_of(self, pass, step, result)

  List.filled_by(@depth, plane => @hold(pass, step, plane)).filter(hold => hold.length_ps > 0)
}

// Its length is 0 in a pass that skips the plane.
fn Timetable.hold(self, pass: Int, step: Int, plane: Plane) -> Hold {
  proved require 0 <= pass < @passes(), plane < @depth
  claim result.plane == plane and timetable_spec.is_hold_of(self, pass, step, result)

  below = @ticks_below(pass, plane)
  step_start = @pass_start_ps(pass) + step * @step_ps(pass)
  Hold {
    plane,
    start_ps: step_start + @dark_ps + below * @tick_ps,
    length_ps: (@ticks_below(pass, plane + 1) - below) * @dimmed_tick_ps,
  }
}

// The ticks that each step of a pass spends on the planes below this one.
fn Timetable.ticks_below(self, pass: Int, plane: Int) -> Int {
  proved require 0 <= pass < @passes(), 0 <= plane <= @depth
  claim result == timetable_spec.ticks_below(self, pass, plane)

  if plane >= @steady {
    proof timetable_spec.steady_planes_double(self, pass, plane)
    return (1 << (plane - @steady)) - Int(pass == 0)
  }

  // The more often 2 divides a pass, the lower is the plane whose turn it is.
  proof timetable_spec.low_planes_take_turns(self, pass, plane)
  Int(pass > 0 and pass % (1 << (@steady - plane)) == 0)
}

fn Timetable.step_ps(self, pass: Int) -> Int {
  proved require 0 <= pass < @passes()
  claim result == timetable_spec.step_ps(self, pass)

  @dark_ps + @ticks_below(pass, @depth) * @tick_ps
}

// All the passes after the first are equally long.
fn Timetable.pass_start_ps(self, pass: Int) -> Int {
  proved require 0 <= pass < @passes()
  claim result == timetable_spec.pass_start(self, pass)

  if pass == 0 { return 0 }
  proof timetable_spec.later_passes_are_alike(self, pass)
  @steps * (@step_ps(0) + (pass - 1) * @step_ps(1))
}

// How long a step has held a plane by this time, which may be before the frame or after it.
pub fn Timetable.held_by(self, step: Int, plane: Plane, time_ps: Int) -> Int {
  require 0 <= step < @steps, plane < @depth
  claim result == timetable_spec.held_until(self, step, plane, time_ps, @passes())

  pass = @pass_at(time_ps)
  proof past_passes_count_whole(self, step, plane, time_ps, pass)
  proof timetable_spec.later_passes_add_nothing(self, step, plane, time_ps, pass + 1, @passes())
  hold = @hold(pass, step, plane)
  @ticks_before(pass, plane) * @dimmed_tick_ps + (time_ps - hold.start_ps).clamp(0, hold.length_ps)
}

// The last pass that has started by this time, or else the first.
fn Timetable.pass_at(self, time_ps: Int) -> Int {
  claim 0 <= result < @passes()
  claim result == 0 or timetable_spec.pass_start(self, result) <= time_ps
  claim result == @passes() - 1 or time_ps < timetable_spec.pass_start(self, result + 1)

  if @passes() == 1 or time_ps < @pass_start_ps(1) { return 0 }
  pass = min(1 + (time_ps - @pass_start_ps(1)) / (@steps * @step_ps(1)), @passes() - 1)
  proof timetable_spec.later_passes_are_alike(self, pass)
  pass
}

// The ticks that a plane gets in the passes before this one. Its ticks are spread evenly, so that's
// those passes' share of them, to the nearest tick, with a half rounded down.
fn Timetable.ticks_before(self, pass: Int, plane: Plane) -> Int {
  proved require 0 <= pass < @passes()
  claim result == share(self, pass, plane)

  ((pass << plane) + (@passes() - 1) / 2) >> @steady
}
