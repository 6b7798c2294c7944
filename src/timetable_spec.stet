// Says when a panel holds each plane, by the timetable in README.md, and what a shutter sees of
// that. Only claims use this, and it should never be merged with the code that it judges.

part proofs/timetable_spec

import ./camera { Shutter }
import ./light
import ./timetable { Hold, Timetable }

// The ticks for which each step of a pass holds a plane.
pub spec fn ticks_held(scan: Timetable, pass: Int, plane: Int) -> Int {
  opaque

  claim result >= 0

  if not 0 <= plane < 16 { return 0 }
  if 1 << plane >= scan.passes() { return (1 << plane) / scan.passes() }
  gap = scan.passes() / (1 << plane)
  Int(pass % gap == gap / 2)
}

// The ticks that each step of a pass spends on the planes below this one.
pub spec fn ticks_below(scan: Timetable, pass: Int, plane: Int) -> Int {
  claim result >= 0

  if plane <= 0 {
    0
  } else {
    ticks_below(scan, pass, plane - 1) + ticks_held(scan, pass, plane - 1)
  }
}

// A step is the dark time and then its planes' ticks, with no gaps. Dimming doesn't shorten it.
pub spec fn step_ps(scan: Timetable, pass: Int) -> Int {
  scan.dark_ps + ticks_below(scan, pass, scan.depth) * scan.tick_ps
}

pub spec fn pass_start(scan: Timetable, pass: Int) -> Int {
  claim result >= 0

  if pass <= 0 {
    0
  } else {
    pass_start(scan, pass - 1) + scan.steps * step_ps(scan, pass - 1)
  }
}

// This is when its dark time starts.
pub spec fn step_start(scan: Timetable, pass: Int, step: Int) -> Int {
  pass_start(scan, pass) + step * step_ps(scan, pass)
}

pub spec fn hold_start(scan: Timetable, pass: Int, step: Int, plane: Int) -> Int {
  opaque

  step_start(scan, pass, step) + scan.dark_ps + ticks_below(scan, pass, plane) * scan.tick_ps
}

pub spec fn hold_length(scan: Timetable, pass: Int, plane: Int) -> Int {
  opaque

  claim result >= 0

  ticks_held(scan, pass, plane) * scan.dimmed_tick_ps
}

pub spec fn is_hold_of(scan: Timetable, pass: Int, step: Int, hold: Hold) -> Bool {
  0 <= hold.plane < scan.depth
    and hold.start_ps == hold_start(scan, pass, step, hold.plane)
    and hold.length_ps == hold_length(scan, pass, hold.plane)
}

// The list has each plane that this step holds in this pass, lowest first, and no other.
pub spec fn are_holds_of(scan: Timetable, pass: Int, step: Int, holds: [Hold]) -> Bool {
  (every hold in holds { is_hold_of(scan, pass, step, hold) and hold.length_ps > 0 })
    and (every j in 0..holds.size {
      every i in 0..j { holds[i].plane < holds[j].plane }
    })
    and every plane in 0..scan.depth {
      hold_length(scan, pass, plane) == 0 or any hold in holds { hold.plane == plane }
    }
}

// How long a step holds a plane between two times, in the first so many passes.
pub spec fn held_between(
  scan: Timetable,
  step: Int,
  plane: Int,
  from: Int,
  to: Int,
  passes: Int,
) -> Int {
  if passes <= 0 { return 0 }
  last = passes - 1
  start = hold_start(scan, last, step, plane)
  end = start + hold_length(scan, last, plane)
  held_between(scan, step, plane, from, to, last) + max(min(end, to) - max(start, from), 0)
}

// How long a step holds a plane while the shutter is open, in this frame and in the next.
pub spec fn plane_seen(scan: Timetable, step: Int, plane: Int, shutter: Shutter) -> Int {
  opaque

  (opens, closes) = (shutter.opens_ps, shutter.opens_ps + shutter.length_ps)
  held_between(scan, step, plane, opens, closes, scan.passes())
    + held_between(scan, step, plane, opens - scan.frame_ps, closes - scan.frame_ps, scan.passes())
}

// How long the shutter sees an LED of this step lit, in the first so many planes.
pub spec fn led_seen(
  scan: Timetable,
  step: Int,
  brightness: u16,
  shutter: Shutter,
  planes: Int,
) -> Int {
  opaque

  if planes <= 0 { return 0 }
  top = planes - 1
  is_on = light.bit(brightness, top) == 1
  led_seen(scan, step, brightness, shutter, top)
    + if is_on { plane_seen(scan, step, top, shutter) } else { 0 }
}

// The second part opens as the first closes, which may be in the next frame.
pub spec fn is_cut(whole: Shutter, first: Shutter, second: Shutter, frame_ps: Int) -> Bool {
  camera.fits(whole, frame_ps)
    and first.opens_ps == whole.opens_ps
    and 0 <= first.length_ps <= whole.length_ps
    and second.opens_ps == (first.opens_ps + first.length_ps) % frame_ps
    and second.length_ps == whole.length_ps - first.length_ps
}
