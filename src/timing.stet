// Says when a panel holds each plane, by the timetable in README.md. Only claims use this, and it
// should never be merged with the code that it judges.

part proofs/timing

import ./timetable { Hold, Timetable }

// The ticks for which each step of a pass holds a plane.
pub spec fn ticks_held(scan: Timetable, pass: Int, plane: Int) -> Int {
  opaque

  claim result >= 0

  if not 0 <= plane < 16 { return 0 }
  if 1 << plane >= scan.passes() { return (1 << plane) / scan.passes() }
  gap = scan.passes() / (1 << plane)
  Int(pass % gap == gap / 2)
}

// The ticks that each step of a pass spends on the planes below this one.
pub spec fn ticks_below(scan: Timetable, pass: Int, plane: Int) -> Int {
  claim result >= 0

  if plane <= 0 {
    0
  } else {
    ticks_below(scan, pass, plane - 1) + ticks_held(scan, pass, plane - 1)
  }
}

// A step is the dark time and then its planes, with no gaps.
pub spec fn step_ps(scan: Timetable, pass: Int) -> Int {
  scan.dark_ps + ticks_below(scan, pass, scan.depth) * scan.tick_ps
}

pub spec fn pass_start(scan: Timetable, pass: Int) -> Int {
  claim result >= 0

  if pass <= 0 {
    0
  } else {
    pass_start(scan, pass - 1) + scan.steps * step_ps(scan, pass - 1)
  }
}

// This is when its dark time starts.
pub spec fn step_start(scan: Timetable, pass: Int, step: Int) -> Int {
  pass_start(scan, pass) + step * step_ps(scan, pass)
}

pub spec fn hold_start(scan: Timetable, pass: Int, step: Int, plane: Int) -> Int {
  opaque

  step_start(scan, pass, step) + scan.dark_ps + ticks_below(scan, pass, plane) * scan.tick_ps
}

pub spec fn hold_length(scan: Timetable, pass: Int, plane: Int) -> Int {
  opaque

  claim result >= 0

  ticks_held(scan, pass, plane) * scan.tick_ps
}

pub spec fn is_hold_of(scan: Timetable, pass: Int, step: Int, hold: Hold) -> Bool {
  0 <= hold.plane < scan.depth
    and hold.start_ps == hold_start(scan, pass, step, hold.plane)
    and hold.length_ps == hold_length(scan, pass, hold.plane)
}

// The list has each plane that this step holds in this pass, lowest first, and no other.
pub spec fn are_holds_of(scan: Timetable, pass: Int, step: Int, holds: [Hold]) -> Bool {
  (every hold in holds { is_hold_of(scan, pass, step, hold) and hold.length_ps > 0 })
    and (every j in 0..holds.size {
      every i in 0..j { holds[i].plane < holds[j].plane }
    })
    and every plane in 0..scan.depth {
      hold_length(scan, pass, plane) == 0 or any hold in holds { hold.plane == plane }
    }
}
