// Works out how much of a panel's timetable a camera's shutter sees.

import ./budget { Plane }
import ./planning { Plan }
import ./timetable { Timetable }
import ./wall { Model, deepest }

// It opens this long after a frame starts. Past that frame's end, it sees the same frame again.
pub data Shutter { opens_ps: Int, length_ps: Int }

// Each case has the frame's length.
pub type ShutterError = bad_opening(Int) | bad_length(Int)

ShutterError is Shown {
  fn text(self) -> Text {
    match self {
      :bad_opening(frame_ps) => "a shutter should open at a time from 0 to {frame_ps - 1} ps"
      :bad_length(frame_ps) => "a shutter should stay open for 0 to {frame_ps} ps"
    }
  }
}

// The least and the greatest exposure among a panel's LEDs, when all are at full brightness.
pub data Banding { least_ps: Int, greatest_ps: Int }

// For each plane of one scan step, the picoseconds for which a shutter sees it. It's 0 for those
// past the plan's depth.
pub type PlaneTimes = [Int; deepest]

pub fn check(plan: Plan, shutter: Shutter) fails ShutterError {
  frame_ps = plan.frame_ps()
  if not 0 <= shutter.opens_ps < frame_ps { fail :bad_opening(frame_ps) }
  if not 0 <= shutter.length_ps <= frame_ps { fail :bad_length(frame_ps) }
}

pub fn plane_times(timetable: Timetable, step: Int, shutter: Shutter) -> PlaneTimes {
  var times = [0; deepest]
  for plane in 0..timetable.depth { times[plane] = seen_ps(timetable, step, plane, shutter) }
  times
}

fn seen_ps(timetable: Timetable, step: Int, plane: Plane, shutter: Shutter) -> Int {
  closes_ps = shutter.opens_ps + shutter.length_ps
  in_next_frame = timetable.held_by(step, plane, closes_ps - timetable.frame_ps)
  timetable.held_by(step, plane, closes_ps)
    - timetable.held_by(step, plane, shutter.opens_ps)
    + in_next_frame
}

pub fn banding(plan: Plan, model: Model, shutter: Shutter) -> Banding {
  timetable = planning.timetable_of(plan, model)
  var least_ps = plane_times(timetable, 0, shutter).sum(), greatest_ps = least_ps
  for step in 1..model.lit_steps() {
    full_ps = plane_times(timetable, step, shutter).sum()
    least_ps = min(least_ps, full_ps)
    greatest_ps = max(greatest_ps, full_ps)
  }

  Banding { least_ps, greatest_ps }
}
