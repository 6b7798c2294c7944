// Why a timetable can be worked out without going through its passes.

part of timetable_spec

// The low planes take turns, so no pass has two of them.
pub proof fn low_planes_take_turns(scan: Timetable, pass: Int, plane: Int) {
  require 0 <= pass < scan.passes(), 0 <= plane <= scan.steady
  claim ticks_below(scan, pass, plane) == Int(pass > 0 and pass % (1 << (scan.steady - plane)) == 0)

  if plane > 0 {
    low_planes_take_turns(scan, pass, plane - 1)
    low_plane_has_its_turn(scan, pass, plane - 1)
    multiple_is_odd_or_even(pass, scan.steady - plane)
  }
}

proof fn low_plane_has_its_turn(scan: Timetable, pass: Int, plane: Int) {
  require 0 <= plane < scan.steady
  claim ticks_held(scan, pass, plane)
    == Int(pass % (1 << (scan.steady - plane)) == 1 << (scan.steady - plane - 1))

  powers_divide(scan.steady, plane)
}

proof fn multiple_is_odd_or_even(n: Int, power: Int) {
  require 0 <= n, 0 <= power < 16
  claim Int(n % (1 << power) == 0)
    == Int(n % (1 << (power + 1)) == 0) + Int(n % (1 << (power + 1)) == 1 << power)
}

proof fn powers_divide(high: Int, low: Int) {
  require 0 <= low <= high <= 16
  claim (1 << high) / (1 << low) == 1 << (high - low)
}

pub proof fn steady_planes_double(scan: Timetable, pass: Int, plane: Int) {
  require 0 <= pass < scan.passes(), scan.steady <= plane <= 16
  claim ticks_below(scan, pass, plane) == (1 << (plane - scan.steady)) - Int(pass == 0)

  if plane == scan.steady {
    low_planes_take_turns(scan, pass, plane)
  } else {
    steady_planes_double(scan, pass, plane - 1)
    powers_divide(plane - 1, scan.steady)
  }
}

pub proof fn later_passes_are_alike(scan: Timetable, pass: Int) {
  require 0 < pass <= scan.passes()
  claim pass_start(scan, pass) == scan.steps * (step_ps(scan, 0) + (pass - 1) * step_ps(scan, 1))

  if pass > 1 {
    later_passes_are_alike(scan, pass - 1)
    steady_planes_double(scan, pass - 1, scan.depth)
  }
}

pub proof fn planes_are_in_order(scan: Timetable, pass: Int, plane: Int, later: Int) {
  require 0 <= plane < later
  claim ticks_below(scan, pass, plane) + ticks_held(scan, pass, plane)
    <= ticks_below(scan, pass, later)

  if plane < later - 1 { planes_are_in_order(scan, pass, plane, later - 1) }
}

pub proof fn passes_are_in_order(scan: Timetable, pass: Int, later: Int) {
  require 0 <= pass <= later
  claim pass_start(scan, pass) <= pass_start(scan, later)

  if pass < later { passes_are_in_order(scan, pass, later - 1) }
}

pub proof fn passes_fit_frame(scan: Timetable) {
  claim pass_start(scan, scan.passes()) <= scan.frame_ps

  later_passes_are_alike(scan, scan.passes())
  if scan.passes() > 1 { steady_planes_double(scan, 1, scan.depth) }
  prove scan.passes() * (1 << (scan.depth - scan.steady)) == 1 << scan.depth
}

pub proof fn hold_is_in_its_step(scan: Timetable, pass: Int, step: Int, plane: Int) {
  require 0 <= plane < scan.depth
  claim step_start(scan, pass, step) + scan.dark_ps <= hold_start(scan, pass, step, plane)
  claim hold_start(scan, pass, step, plane) + hold_length(scan, pass, plane)
    <= step_start(scan, pass, step + 1)

  planes_are_in_order(scan, pass, plane, scan.depth)
}

pub proof fn step_is_in_its_pass(scan: Timetable, pass: Int, step: Int) {
  require 0 <= pass, 0 <= step < scan.steps
  claim pass_start(scan, pass) <= step_start(scan, pass, step)
  claim step_start(scan, pass, step + 1) <= pass_start(scan, pass + 1)
}

pub proof fn steps_are_in_order(
  scan: Timetable,
  pass: Int,
  step: Int,
  later_pass: Int,
  later_step: Int,
) {
  require 0 <= pass, 0 <= step < scan.steps, 0 <= later_step < scan.steps
  require pass < later_pass or (pass == later_pass and step < later_step)
  claim step_start(scan, pass, step + 1) <= step_start(scan, later_pass, later_step)

  if pass < later_pass { passes_are_in_order(scan, pass + 1, later_pass) }
}

pub proof fn step_is_in_frame(scan: Timetable, pass: Int, step: Int) {
  require 0 <= pass < scan.passes(), 0 <= step < scan.steps
  claim 0 <= step_start(scan, pass, step), step_start(scan, pass, step + 1) <= scan.frame_ps

  step_is_in_its_pass(scan, pass, step)
  passes_fit_frame(scan)
}

pub proof fn holds_fit_step(scan: Timetable, pass: Int, step: Int, holds: [Hold]) {
  require are_holds_of(scan, pass, step, holds)
  claim every hold in holds {
    step_start(scan, pass, step) + scan.dark_ps <= hold.start_ps
      and hold.start_ps + hold.length_ps <= step_start(scan, pass, step + 1)
  } by {
    hold_is_in_its_step(scan, pass, step, hold.plane)
  }

  claim every hold in holds { hold.length_ps >= scan.dimmed_tick_ps }
  claim every j in 0..holds.size {
    every i in 0..j { holds[i].start_ps + holds[i].length_ps <= holds[j].start_ps }
  } by {
    planes_are_in_order(scan, pass, holds[i].plane, holds[j].plane)
  }
}

pub proof fn hold_is_in_its_pass(scan: Timetable, pass: Int, step: Int, plane: Int) {
  require 0 <= pass, 0 <= step < scan.steps, 0 <= plane < scan.depth
  claim pass_start(scan, pass) <= hold_start(scan, pass, step, plane)
  claim hold_start(scan, pass, step, plane) + hold_length(scan, pass, plane)
    <= pass_start(scan, pass + 1)

  hold_is_in_its_step(scan, pass, step, plane)
}

// How long a step has held a plane by this time, in the first so many passes.
pub spec fn held_until(scan: Timetable, step: Int, plane: Int, time: Int, passes: Int) -> Int {
  if passes <= 0 { return 0 }
  last = passes - 1
  so_far = max(time - hold_start(scan, last, step, plane), 0)
  held_until(scan, step, plane, time, last) + min(so_far, hold_length(scan, last, plane))
}

pub proof fn later_passes_add_nothing(
  scan: Timetable,
  step: Int,
  plane: Int,
  time: Int,
  begun: Int,
  passes: Int,
) {
  require 0 <= step < scan.steps, 0 <= plane < scan.depth, 0 <= begun <= passes
  require begun == passes or time <= pass_start(scan, begun)
  claim held_until(scan, step, plane, time, passes) == held_until(scan, step, plane, time, begun)

  if begun < passes {
    later_passes_add_nothing(scan, step, plane, time, begun, passes - 1)
    passes_are_in_order(scan, begun, passes - 1)
  }
}

proof fn between_is_a_difference(
  scan: Timetable,
  step: Int,
  plane: Int,
  from: Int,
  to: Int,
  passes: Int,
) {
  require from <= to
  claim held_between(scan, step, plane, from, to, passes)
    == held_until(scan, step, plane, to, passes) - held_until(scan, step, plane, from, passes)

  if passes > 0 {
    between_is_a_difference(scan, step, plane, from, to, passes - 1)
  }
}

pub proof fn seen_is_a_difference(scan: Timetable, step: Int, plane: Int, shutter: Shutter) {
  require 0 <= step < scan.steps, 0 <= plane < scan.depth, camera.fits(shutter, scan.frame_ps)

  spec closes = shutter.opens_ps + shutter.length_ps
  claim plane_seen(scan, step, plane, shutter)
    == held_until(scan, step, plane, closes, scan.passes())
      - held_until(scan, step, plane, shutter.opens_ps, scan.passes())
      + held_until(scan, step, plane, closes - scan.frame_ps, scan.passes())

  (opens, frame) = (shutter.opens_ps, scan.frame_ps)
  between_is_a_difference(scan, step, plane, opens, closes, scan.passes())
  later_passes_add_nothing(scan, step, plane, opens - frame, 0, scan.passes())
}

pub proof fn whole_frame_sees_every_tick(
  scan: Timetable,
  step: Int,
  brightness: u16,
  shutter: Shutter,
  planes: Int,
) {
  require 0 <= step < scan.steps, 0 <= planes <= scan.depth
  require camera.fits(shutter, scan.frame_ps), shutter.length_ps == scan.frame_ps
  claim led_seen(scan, step, brightness, shutter, planes)
    == Int(brightness) % (1 << planes) * scan.dimmed_tick_ps

  if planes > 0 {
    top = planes - 1
    whole_frame_sees_every_tick(scan, step, brightness, shutter, top)
    seen_is_a_difference(scan, step, top, shutter)
    timetable.frame_has_whole_plane(scan, step, top, shutter.opens_ps + shutter.length_ps)
    one_more_bit(brightness, top)
  }
}

proof fn one_more_bit(word: u16, place: Int) {
  require 0 <= place < 16
  claim Int(word) % (1 << (place + 1))
    == Int(word) % (1 << place) + if light.bit(word, place) == 1 { 1 << place } else { 0 }
}

pub proof fn parts_add_up(
  scan: Timetable,
  step: Int,
  brightness: u16,
  whole: Shutter,
  first: Shutter,
  second: Shutter,
  planes: Int,
) {
  require 0 <= step < scan.steps,
    0 <= planes <= scan.depth,
    is_cut(whole, first, second, scan.frame_ps)
  claim led_seen(scan, step, brightness, whole, planes)
    == led_seen(scan, step, brightness, first, planes)
      + led_seen(scan, step, brightness, second, planes)

  if planes > 0 {
    parts_add_up(scan, step, brightness, whole, first, second, planes - 1)
    parts_of_plane_add_up(scan, step, planes - 1, whole, first, second)
  }
}

proof fn parts_of_plane_add_up(
  scan: Timetable,
  step: Int,
  plane: Int,
  whole: Shutter,
  first: Shutter,
  second: Shutter,
) {
  require 0 <= step < scan.steps,
    0 <= plane < scan.depth,
    is_cut(whole, first, second, scan.frame_ps)
  claim plane_seen(scan, step, plane, whole)
    == plane_seen(scan, step, plane, first) + plane_seen(scan, step, plane, second)

  seen_is_a_difference(scan, step, plane, whole)
  seen_is_a_difference(scan, step, plane, first)
  seen_is_a_difference(scan, step, plane, second)

  (cut, closes) = (first.opens_ps + first.length_ps, whole.opens_ps + whole.length_ps)
  if cut < scan.frame_ps {
    later_passes_add_nothing(scan, step, plane, cut - scan.frame_ps, 0, scan.passes())
  } else {
    prove second.opens_ps == cut - scan.frame_ps
    timetable.frame_has_whole_plane(scan, step, plane, cut)
    timetable.frame_has_whole_plane(scan, step, plane, closes)
    later_passes_add_nothing(scan, step, plane, closes - 2 * scan.frame_ps, 0, scan.passes())
  }
}

// The timetables differ in nothing but their dimmed ticks.
pub spec fn are_spaced_alike(scan: Timetable, other: Timetable) -> Bool {
  scan.steps == other.steps
    and scan.depth == other.depth
    and scan.steady == other.steady
    and scan.dark_ps == other.dark_ps
    and scan.tick_ps == other.tick_ps
}

proof fn ticks_ignore_dimming(scan: Timetable, other: Timetable, pass: Int, plane: Int) {
  require are_spaced_alike(scan, other)
  claim ticks_held(scan, pass, plane) == ticks_held(other, pass, plane)
  claim ticks_below(scan, pass, plane) == ticks_below(other, pass, plane)

  if plane > 0 { ticks_ignore_dimming(scan, other, pass, plane - 1) }
}

proof fn hold_ignores_dimming(scan: Timetable, other: Timetable, pass: Int, step: Int, plane: Int) {
  require are_spaced_alike(scan, other)
  claim hold_start(other, pass, step, plane) == hold_start(scan, pass, step, plane)
  claim hold_length(other, pass, plane)
    == hold_length(scan, pass, plane) / scan.dimmed_tick_ps * other.dimmed_tick_ps
  claim (hold_length(other, pass, plane) == 0) == (hold_length(scan, pass, plane) == 0)

  ticks_ignore_dimming(scan, other, pass, plane)
}

pub proof fn holds_have_twins(
  scan: Timetable,
  other: Timetable,
  pass: Int,
  step: Int,
  holds: [Hold],
  other_holds: [Hold],
) {
  require are_spaced_alike(scan, other)
  require are_holds_of(scan, pass, step, holds), are_holds_of(other, pass, step, other_holds)
  claim every hold in holds {
    any twin in other_holds {
      twin.plane == hold.plane
        and twin.start_ps == hold.start_ps
        and twin.length_ps == hold.length_ps / scan.dimmed_tick_ps * other.dimmed_tick_ps
    }
  } by {
    hold_ignores_dimming(scan, other, pass, step, hold.plane)
  }
}
