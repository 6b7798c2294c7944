// Why an LED's exposure follows from the times for which its planes are seen.

part of camera

pub spec fn are_times_of(scan: Timetable, step: Int, shutter: Shutter, times: PlaneTimes) -> Bool {
  opaque

  every plane in 0..deepest {
    times[plane]
      == if plane < scan.depth { timetable_spec.plane_seen(scan, step, plane, shutter) } else { 0 }
  }
}

proof fn full_brightness_has_every_plane(
  scan: Timetable,
  step: Int,
  shutter: Shutter,
  times: PlaneTimes,
  planes: Int,
) {
  require are_times_of(scan, step, shutter, times), 0 <= planes <= scan.depth

  spec full = budget.full_brightness(scan.depth)
  claim timetable_spec.led_seen(scan, step, full, shutter, planes) == times[..planes].sum()

  if planes > 0 {
    full_brightness_has_every_plane(scan, step, shutter, times, planes - 1)
    prove light.bit(full, planes - 1) == 1
  }
}
