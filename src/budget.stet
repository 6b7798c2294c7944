// Works out what fits in one frame: the bytes on an output, and the planes' times on a panel.

import ./fit_spec
import ./wall { Depth, FrameRate, Model, Output, Percent, Wall, deepest }

const ps_per_second = 1_000_000_000_000
const ps_per_ns = 1000

// Plane p shows bit p of each brightness.
pub type Plane = Int where 0 <= it < deepest

// How many times a panel goes through its scan steps in one frame. The top plane needs a tick in
// each.
pub type Passes = Int where 1 <= it <= 1 << (deepest - 1)

// The most whole bytes that the output can send in one frame.
pub fn capacity(output: Output, rate: FrameRate) -> Int {
  claim can_send(output, rate, result) and not can_send(output, rate, result + 1)

  output.bits_per_second * rate.seconds / (8 * rate.frames)
}

// Sending this many bytes for every frame stays within the output's rate.
pub spec fn can_send(output: Output, rate: FrameRate, bytes: Int) -> Bool {
  bytes * 8 * rate.frames <= output.bits_per_second * rate.seconds
}

// The whole picoseconds in one frame.
pub fn frame_ps(rate: FrameRate) -> Int {
  claim result * rate.frames <= 1_000_000_000_000 * rate.seconds < (result + 1) * rate.frames

  ps_per_second * rate.seconds / rate.frames
}

// The lowest plane that's held in every pass. It gets a tick in each, so a frame has as many passes
// as this plane has ticks.
pub fn lowest_steady_plane(setup: Wall, depth: Depth) -> Plane {
  claim result < depth
  claim result == depth - 1 or reaches_refresh(setup, 1 << result)
  claim every lower in 0..result { not reaches_refresh(setup, 1 << lower) }

  FrameRate { frames, seconds } = setup.frame_rate
  for plane in 0..depth - 1 {
    if (1 << plane) * frames >= setup.refresh_hz * seconds { return plane }
  }

  depth - 1
}

pub fn passes(setup: Wall, depth: Depth) -> Passes { 1 << lowest_steady_plane(setup, depth) }

// This many passes in each frame give the refresh rate that the wall asks for, or more.
pub spec fn reaches_refresh(setup: Wall, passes: Int) -> Bool {
  passes * setup.frame_rate.frames >= setup.refresh_hz * setup.frame_rate.seconds
}

// What a wall asks of each of its panels at one depth: so many planes, in so many passes a frame.
pub data Workload { rate: FrameRate, depth: Depth, passes: Passes }

pub fn Workload.of(setup: Wall, depth: Depth) -> Workload {
  Workload { rate: setup.frame_rate, depth, passes: passes(setup, depth) }
}

// A panel's tick, which is the picoseconds for which it holds plane 0 at 100 percent. It's as long
// as the frame allows. Returns none if the dark times alone would overrun the frame.
pub fn Workload.tick_ps(self, model: Model) -> Int? {
  claim if result is some(tick) {
    tick >= 0
      and can_scan(model, @rate, @depth, @passes, tick)
      and not can_scan(model, @rate, @depth, @passes, tick + 1)
  }

  claim if result is none { not can_scan(model, @rate, @depth, @passes, 0) }

  dark_per_frame = i128(@passes * model.scan_steps) * dark_ps(model)
  if dark_per_frame > frame_ps(@rate) { return none }

  ticks_per_frame = model.scan_steps * full_brightness(@depth)
  (frame_ps(@rate) - Int(dark_per_frame)) / ticks_per_frame
}

// The panel has a tick, and can still hold it when it's dimmed to this percent.
pub fn Workload.suits(self, model: Model, percent: Percent) -> Bool {
  claim result == any tick: Int {
    can_hold(model, tick * percent / 100) and can_scan(model, @rate, @depth, @passes, tick)
  }

  @tick_ps(model) is some(tick) and dimmed_tick_ps(model, tick, percent) is not none
}

pub fn are_panels_fast_enough(setup: Wall, depth: Depth, percent: Percent) -> Bool {
  claim result == fit_spec.can_time(setup, depth, percent)

  workload = Workload.of(setup, depth)
  setup.chains.all(chain => chain.panels.all(panel => workload.suits(panel.model, percent)))
}

// Returns none if the panel can't light a plane so briefly.
pub fn dimmed_tick_ps(model: Model, tick: Int, percent: Percent) -> Int? {
  proved require tick >= 0
  claim (result is not none) == can_hold(model, tick * percent / 100)
  claim if result is some(dimmed) { dimmed == tick * percent / 100 }

  // The hundreds are scaled apart, since the longest tick times a percentage doesn't fit in an Int.
  dimmed = tick / 100 * percent + tick % 100 * percent / 100
  if dimmed > 0 and dimmed >= ps_per_ns * Int(model.shortest_hold_ns) { dimmed } else { none }
}

pub fn dark_ps(model: Model) -> Size { ps_per_ns * Int(model.dark_time_ns) }

pub spec fn can_hold(model: Model, picoseconds: Int) -> Bool {
  picoseconds > 0 and picoseconds >= 1000 * model.shortest_hold_ns
}

// With this tick, all the planes and dark times of all the scan steps are over before the next
// frame is due.
pub spec fn can_scan(model: Model, rate: FrameRate, depth: Depth, passes: Int, tick: Int) -> Bool {
  per_step = passes * 1000 * model.dark_time_ns + ((1 << depth) - 1) * tick
  model.scan_steps * per_step * rate.frames <= 1_000_000_000_000 * rate.seconds
}

// The brightness of an LED that's on in every plane.
pub fn full_brightness(depth: Depth) -> u16 { u16((1 << depth) - 1) }

// The number of ticks for which a plane is held.
pub fn hold_ticks(plane: Plane) -> u16 { u16(1) << plane }
