// Why a plane's time so far can be found from one pass.

part of timetable

spec fn share(scan: Timetable, passes: Int, plane: Plane) -> Int {
  opaque

  (passes * (1 << plane) + (scan.passes() - 1) / 2) / scan.passes()
}

proof fn share_grows(scan: Timetable, pass: Int, plane: Plane) {
  require 0 <= pass
  claim share(scan, pass + 1, plane)
      == share(scan, pass, plane) + timetable_spec.ticks_held(scan, pass, plane) by {
    cases scan.steady
  }
}

proof fn past_passes_count_whole(scan: Timetable, step: Int, plane: Plane, time: Int, passes: Int) {
  require 0 <= step < scan.steps, plane < scan.depth, 0 <= passes
  require passes == 0 or timetable_spec.pass_start(scan, passes) <= time
  claim timetable_spec.held_until(scan, step, plane, time, passes)
    == share(scan, passes, plane) * scan.dimmed_tick_ps

  if passes > 0 {
    last = passes - 1
    timetable_spec.hold_is_in_its_pass(scan, last, step, plane)
    past_passes_count_whole(scan, step, plane, time, last)
    share_grows(scan, last, plane)
  }
}

pub proof fn frame_has_whole_plane(scan: Timetable, step: Int, plane: Plane, time: Int) {
  require 0 <= step < scan.steps, plane < scan.depth, scan.frame_ps <= time
  claim timetable_spec.held_until(scan, step, plane, time, scan.passes())
    == (1 << plane) * scan.dimmed_tick_ps

  timetable_spec.passes_fit_frame(scan)
  past_passes_count_whole(scan, step, plane, time, scan.passes())
}
