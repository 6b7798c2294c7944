// Works out how much of a panel's timetable a camera's shutter sees.

part proofs/camera

import ./budget { Plane }
import ./light
import ./plans { Plan }
import ./timetable { Timetable }
import ./timetable_spec
import ./wall { Model, deepest }

// It opens this long after a frame starts. Past that frame's end, it sees the same frame again.
pub data Shutter { opens_ps: Int, length_ps: Int }

// Each case has the frame's length.
pub type ShutterError = bad_opening(Int) | bad_length(Int)

ShutterError is Shown {
  fn text(self) -> Text {
    match self {
      :bad_opening(frame_ps) => "a shutter should open at a time from 0 to {frame_ps - 1} ps"
      :bad_length(frame_ps) => "a shutter should stay open for 0 to {frame_ps} ps"
    }
  }
}

// The least and the greatest exposure among a panel's LEDs, when all are at full brightness.
pub data Banding { least_ps: Int, greatest_ps: Int }

// For each plane of one scan step, the picoseconds for which a shutter sees it. It's 0 for those
// past the plan's depth.
pub type PlaneTimes = [Int; deepest]

pub spec fn fits(shutter: Shutter, frame_ps: Int) -> Bool {
  0 <= shutter.opens_ps < frame_ps and 0 <= shutter.length_ps <= frame_ps
}

// The shutter does have this fault.
pub spec fn has_fault(shutter: Shutter, frame_ps: Int, fault: ShutterError) -> Bool {
  match fault {
    :bad_opening(limit) => limit == frame_ps and not 0 <= shutter.opens_ps < limit
    :bad_length(limit) => limit == frame_ps and not 0 <= shutter.length_ps <= limit
  }
}

pub fn check(plan: Plan, shutter: Shutter) fails ShutterError {
  frame_ps = plan.frame_ps()
  if not 0 <= shutter.opens_ps < frame_ps { fail :bad_opening(frame_ps) }
  if not 0 <= shutter.length_ps <= frame_ps { fail :bad_length(frame_ps) }
}

pub fn plane_times(scan: Timetable, step: Int, shutter: Shutter) -> PlaneTimes {
  proved require 0 <= step < scan.steps, fits(shutter, scan.frame_ps)
  claim are_times_of(scan, step, shutter, result)

  var times = [0; deepest]
  for plane in 0..scan.depth { times[plane] = seen_ps(scan, step, plane, shutter) }

  times
}

fn seen_ps(scan: Timetable, step: Int, plane: Plane, shutter: Shutter) -> Int {
  proved require 0 <= step < scan.steps, plane < scan.depth, fits(shutter, scan.frame_ps)
  claim result == timetable_spec.plane_seen(scan, step, plane, shutter)

  proof timetable_spec.seen_is_a_difference(scan, step, plane, shutter)
  (opens_ps, closes_ps) = (shutter.opens_ps, shutter.opens_ps + shutter.length_ps)
  in_next_frame = scan.held_by(step, plane, closes_ps - scan.frame_ps)
  scan.held_by(step, plane, closes_ps) - scan.held_by(step, plane, opens_ps) + in_next_frame
}

// How long the shutter sees each LED in one of a panel's own rows, at full brightness.
spec fn row_seen(scan: Timetable, row: Int, shutter: Shutter) -> Int {
  opaque

  timetable_spec.led_seen(
    scan,
    row % scan.steps,
    budget.full_brightness(scan.depth),
    shutter,
    scan.depth,
  )
}

// The banding has the least and the greatest for a panel of this many rows.
pub spec fn is_banding_of(scan: Timetable, rows: Int, shutter: Shutter, range: Banding) -> Bool {
  (every row in 0..rows {
    range.least_ps <= row_seen(scan, row, shutter) <= range.greatest_ps
  })
    and (any row in 0..rows { row_seen(scan, row, shutter) == range.least_ps })
    and any row in 0..rows { row_seen(scan, row, shutter) == range.greatest_ps }
}

pub fn banding(plan: Plan, model: Model, shutter: Shutter) -> Banding {
  proved require fits(shutter, plan.frame_ps())
  claim is_banding_of(plans.timetable_of(plan, model), model.height, shutter, result)

  scan = plans.timetable_of(plan, model)
  var least_ps = brightest_ps(scan, 0, shutter), greatest_ps = least_ps
  for step in 1..model.lit_steps() {
    // So far, this is the banding of a panel with one row in each step before this one.
    invariant is_banding_of(scan, step, shutter, Banding { least_ps, greatest_ps })

    exposure_ps = brightest_ps(scan, step, shutter)
    least_ps = min(least_ps, exposure_ps)
    greatest_ps = max(greatest_ps, exposure_ps)
  }

  prove every row in 0..model.height {
    least_ps <= row_seen(scan, row, shutter) <= greatest_ps
  } by {
    prove row_seen(scan, row, shutter) == row_seen(scan, row % scan.steps, shutter)
  }

  Banding { least_ps, greatest_ps }
}

// The exposure of an LED that's on in every plane of this step.
fn brightest_ps(scan: Timetable, step: Int, shutter: Shutter) -> Int {
  proved require 0 <= step < scan.steps, fits(shutter, scan.frame_ps)
  claim result == row_seen(scan, step, shutter)

  times = plane_times(scan, step, shutter)
  proof full_brightness_has_every_plane(scan, step, shutter, times, scan.depth)
  times[..scan.depth].sum()
}
