// Why each pixel finds the times of its own scan step, and why those give its exposure.

part of exposing

spec fn index_at(of_pixel: [u32], width: Int, x: Int, y: Int) -> u32? {
  opaque

  of_pixel.get(y * width + x)
}

spec fn is_led_marked(
  width: Int,
  panel: Panel,
  first: Int,
  of_pixel: [u32],
  row: Int,
  column: Int,
) -> Bool {
  opaque

  if not (0 <= row < panel.model.height and 0 <= column < panel.model.width) { return false }
  (x, y) = panel.frame_position(column, row)
  index_at(of_pixel, width, x, y) is some(index) and index == first + row % panel.model.scan_steps
}

// Each of the panel's LEDs before this row and column has its step's index.
spec fn is_marked(
  width: Int,
  panel: Panel,
  first: Int,
  of_pixel: [u32],
  rows: Int,
  columns: Int,
) -> Bool {
  opaque

  every row in 0..panel.model.height {
    every column in 0..panel.model.width {
      if row < rows or (row == rows and column < columns) {
        is_led_marked(width, panel, first, of_pixel, row, column)
      }
    }
  }
}

spec fn only_panel_differs(width: Int, panel: Panel, before: [u32], after: [u32]) -> Bool {
  opaque

  every x in 0..width {
    every y in 0..wall.max_length {
      panel.covers(x, y) or index_at(after, width, x, y) == index_at(before, width, x, y)
    }
  }
}

proof fn one_more_led_is_marked(
  setup: Wall,
  panel: Panel,
  first: Int,
  before: [u32],
  after: [u32],
  row: Int,
  column: Int,
  index: u32,
) {
  require setup.frames(panel), 0 <= row < panel.model.height, 0 <= column < panel.model.width
  require is_marked(setup.width, panel, first, before, row, column),
    index == first + row % panel.model.scan_steps

  spec pixel = panel.frame_position(column, row)
  spec at = pixel.1 * setup.width + pixel.0

  require 0 <= at < before.size, after == before.with_item_at(at, index)

  claim is_marked(setup.width, panel, first, after, row, column + 1)
  claim only_panel_differs(setup.width, panel, before, after)
}

// Each panel before this one is marked.
spec fn are_marked(
  setup: Wall,
  firsts: Map<Model, Int>,
  of_pixel: [u32],
  chain: Int,
  position: Int,
) -> Bool {
  opaque

  every id: PanelId {
    if setup.panel(id) is some(panel)
        and (id.chain < chain or (id.chain == chain and id.position < position)) {
      firsts.get(panel.model) is some(first)
        and is_marked(setup.width, panel, first, of_pixel, panel.model.height, 0)
    }
  }
}

proof fn one_more_is_marked(
  setup: Wall,
  id: PanelId,
  panel: Panel,
  firsts: Map<Model, Int>,
  before: [u32],
  after: [u32],
) {
  require wall.is_laid_out(setup), setup.panel(id) == panel
  require are_marked(setup, firsts, before, id.chain, id.position),
    only_panel_differs(setup.width, panel, before, after)
  require firsts.get(panel.model) is some(own)
    and is_marked(setup.width, panel, own, after, panel.model.height, 0)
  claim are_marked(setup, firsts, after, id.chain, id.position + 1)
}

// The times of the model's steps are in the list, from the index `first` on.
spec fn has_times(
  plan: Plan,
  model: Model,
  shutter: Shutter,
  times: [PlaneTimes],
  first: Int,
) -> Bool {
  opaque

  Timetable.of(plan.wall, plan.depth, model) is some(scan)
    and scan.steps == model.scan_steps
    and 0 <= first <= times.size - model.lit_steps()
    and every step in 0..model.lit_steps() {
      camera.are_times_of(scan, step, shutter, times[first + step])
    }
}

spec fn have_times(
  plan: Plan,
  shutter: Shutter,
  times: [PlaneTimes],
  firsts: Map<Model, Int>,
) -> Bool {
  every model, first in firsts { has_times(plan, model, shutter, times, first) }
}

proof fn times_are_added(
  plan: Plan,
  model: Model,
  shutter: Shutter,
  times: [PlaneTimes],
  firsts: Map<Model, Int>,
  more: [PlaneTimes],
) {
  require have_times(plan, shutter, times, firsts), has_times(plan, model, shutter, more, 0)
  claim have_times(plan, shutter, times + more, firsts)
  claim has_times(plan, model, shutter, times + more, times.size)
}

spec fn are_steps_of(plan: Plan, shutter: Shutter, times: [PlaneTimes], of_pixel: [u32]) -> Bool {
  every id: PanelId {
    if plan.wall.panel(id) is some(panel) {
      any first: Int {
        has_times(plan, panel.model, shutter, times, first)
          and is_marked(plan.wall.width, panel, first, of_pixel, panel.model.height, 0)
      }
    }
  }
}

spec fn lit_in(brightness: u16, times: PlaneTimes, planes: Int) -> Int {
  opaque

  claim if brightness == 0 { result == 0 }

  if not 0 < planes <= deepest { return 0 }
  top = planes - 1
  lit_in(brightness, times, top) + if light.bit(brightness, top) == 1 { times[top] } else { 0 }
}

proof fn times_give_exposure(
  scan: Timetable,
  step: Int,
  brightness: u16,
  shutter: Shutter,
  times: PlaneTimes,
  planes: Int,
) {
  require camera.are_times_of(scan, step, shutter, times), 0 <= planes <= deepest
  claim lit_in(brightness, times, planes)
    == timetable_spec.led_seen(scan, step, brightness, shutter, min(planes, scan.depth))

  if planes > 0 {
    times_give_exposure(scan, step, brightness, shutter, times, planes - 1)
  }
}

spec fn are_samples_lit(picture: [u16], times: [PlaneTimes], of_pixel: [u32], seen: [Int]) -> Bool {
  seen.size == picture.size and every at in 0..picture.size {
    at / colors < of_pixel.size
      and of_pixel[at / colors] < times.size
      and seen[at] == lit_in(picture[at], times[of_pixel[at / colors]], deepest)
  }
}

proof fn sample_is_lit(
  setup: Wall,
  picture: [u16],
  times: [PlaneTimes],
  of_pixel: [u32],
  seen: [Int],
  x: Int,
  y: Int,
  color: Int,
) {
  require are_samples_lit(picture, times, of_pixel, seen),
    picture.size == colors * setup.width * setup.height
  require 0 <= x < setup.width, 0 <= y < setup.height, 0 <= color < colors
  claim sample_at(picture, setup.width, x, y, color) is some(brightness)
    and index_at(of_pixel, setup.width, x, y) is some(index)
    and index < times.size
    and time_at(seen, setup.width, x, y, color) == lit_in(brightness, times[index], deepest)

  at = (y * setup.width + x) * colors + color
  prove 0 <= at < picture.size and at / colors == y * setup.width + x
}

proof fn samples_expose_panel(
  plan: Plan,
  scan: Timetable,
  panel: Panel,
  first: Int,
  picture: [u16],
  shutter: Shutter,
  times: [PlaneTimes],
  of_pixel: [u32],
  seen: [Int],
) {
  spec width = plan.wall.width

  require are_samples_lit(picture, times, of_pixel, seen),
    picture.size == colors * width * plan.wall.height
  require plan.wall.frames(panel), Timetable.of(plan.wall, plan.depth, panel.model) == scan
  require has_times(plan, panel.model, shutter, times, first),
    is_marked(width, panel, first, of_pixel, panel.model.height, 0)

  claim is_panel_exposed(scan, panel, width, picture, shutter, seen)

  prove every column in 0..panel.model.width {
    every row in 0..panel.model.height {
      every color in 0..colors {
        (x, y) = panel.frame_position(column, row)
        sample_at(picture, width, x, y, color) is some(brightness)
          and time_at(seen, width, x, y, color)
            == timetable_spec.led_seen(scan, row % scan.steps, brightness, shutter, scan.depth)
      }
    }
  } by {
    pixel = panel.frame_position(column, row)
    step = row % panel.model.scan_steps
    sample_is_lit(plan.wall, picture, times, of_pixel, seen, pixel.0, pixel.1, color)
    prove is_led_marked(width, panel, first, of_pixel, row, column)
    sample = sample_at(picture, width, pixel.0, pixel.1, color) else 0
    times_give_exposure(scan, step, sample, shutter, times[first + step], deepest)
  }
}

proof fn samples_make_exposure(
  plan: Plan,
  picture: [u16],
  shutter: Shutter,
  times: [PlaneTimes],
  of_pixel: [u32],
  seen: [Int],
) {
  spec width = plan.wall.width

  require are_samples_lit(picture, times, of_pixel, seen),
    picture.size == colors * width * plan.wall.height
  require are_steps_of(plan, shutter, times, of_pixel),
    light.is_black_between_panels(plan.wall, picture)

  claim is_exposure_of(plan, picture, shutter, seen)

  prove every panel: Panel {
    every first: Int {
      if plan.wall.frames(panel)
          and has_times(plan, panel.model, shutter, times, first)
          and is_marked(width, panel, first, of_pixel, panel.model.height, 0) {
        Timetable.of(plan.wall, plan.depth, panel.model) is some(scan)
          and is_panel_exposed(scan, panel, width, picture, shutter, seen)
      }
    }
  } by {
    if Timetable.of(plan.wall, plan.depth, panel.model) is some(found) {
      samples_expose_panel(plan, found, panel, first, picture, shutter, times, of_pixel, seen)
    }
  }
}

pub proof fn pixel_is_exposed(
  plan: Plan,
  picture: [u16],
  shutter: Shutter,
  seen: [Int],
  id: PanelId,
  panel: Panel,
  x: Int,
  y: Int,
  color: Int,
) {
  require is_exposure_of(plan, picture, shutter, seen), plan.wall.panel(id) == panel
  require panel.covers(x, y), 0 <= color < colors
  claim Timetable.of(plan.wall, plan.depth, panel.model) is some(scan)
    and sample_at(picture, plan.wall.width, x, y, color) is some(brightness)
    and time_at(seen, plan.wall.width, x, y, color) == timetable_spec.led_seen(
      scan,
      light.led_at(panel, x, y).1 % scan.steps,
      brightness,
      shutter,
      scan.depth,
    )

  if Timetable.of(plan.wall, plan.depth, panel.model) is some(found) {
    (column, row) = light.led_at(panel, x, y)
    led_is_exposed(found, panel, plan.wall.width, picture, shutter, seen, column, row, color)
  }
}

proof fn led_is_exposed(
  scan: Timetable,
  panel: Panel,
  width: Int,
  picture: [u16],
  shutter: Shutter,
  seen: [Int],
  column: Int,
  row: Int,
  color: Int,
) {
  require is_panel_exposed(scan, panel, width, picture, shutter, seen)
  require 0 <= column < panel.model.width, 0 <= row < panel.model.height, 0 <= color < colors

  spec pixel = panel.frame_position(column, row)
  claim sample_at(picture, width, pixel.0, pixel.1, color) is some(brightness)
    and time_at(seen, width, pixel.0, pixel.1, color)
      == timetable_spec.led_seen(scan, row % scan.steps, brightness, shutter, scan.depth)
}

pub proof fn samples_add_up(
  plan: Plan,
  picture: [u16],
  whole: Shutter,
  first: Shutter,
  second: Shutter,
  all: [Int],
  early: [Int],
  late: [Int],
  at: Int,
) {
  require timetable_spec.is_cut(whole, first, second, plan.frame_ps()), 0 <= at < all.size
  require is_exposure_of(plan, picture, whole, all),
    is_exposure_of(plan, picture, first, early),
    is_exposure_of(plan, picture, second, late)
  claim all[at] == early[at] + late[at]

  width = plan.wall.width
  (x, y, color) = (at / colors % width, at / colors / width, at % colors)
  prove time_at(all, width, x, y, color) == all[at]
  prove time_at(early, width, x, y, color) == early[at]
  prove time_at(late, width, x, y, color) == late[at]
  prove every id: PanelId {
    if plan.wall.panel(id) is some(panel) and panel.covers(x, y) { all[at] == early[at] + late[at] }
  } by {
    if plan.wall.panel(id) is some(found) {
      pixel_is_exposed(plan, picture, whole, all, id, found, x, y, color)
      if Timetable.of(plan.wall, plan.depth, found.model) is some(scan)
          and sample_at(picture, width, x, y, color) is some(brightness) {
        timetable_spec.parts_add_up(
          scan,
          light.led_at(found, x, y).1 % scan.steps,
          brightness,
          whole,
          first,
          second,
          scan.depth,
        )
      }
    }
  }
}

pub proof fn whole_frame_sees_panel(
  plan: Plan,
  feeds: [List<u8>],
  picture: [u16],
  shutter: Shutter,
  seen: [Int],
  id: PanelId,
  panel: Panel,
  tick: Int,
) {
  require light.feeds_show(plan, feeds, picture), is_exposure_of(plan, picture, shutter, seen)
  require camera.fits(shutter, plan.frame_ps()), shutter.length_ps == plan.frame_ps()
  require plan.wall.panel(id) == panel
  require Timetable.of(plan.wall, plan.depth, panel.model) is some(own)
    and own.dimmed_tick_ps == tick

  spec width = plan.wall.width
  claim every x in 0..width {
    every y in 0..plan.wall.height {
      every color in 0..colors {
        if panel.covers(x, y) {
          sample_at(picture, width, x, y, color) is some(brightness)
            and time_at(seen, width, x, y, color) == brightness * tick
        }
      }
    }
  } by {
    if Timetable.of(plan.wall, plan.depth, panel.model) is some(scan) {
      (column, row) = light.led_at(panel, x, y)
      sample = sample_at(picture, width, x, y, color) else 0
      timetable_spec.whole_frame_sees_every_tick(
        scan,
        row % scan.steps,
        sample,
        shutter,
        scan.depth,
      )
      light.shown_sample_fits_depth(plan, feeds, picture, id, panel, column, row, color)
    }
  }
}
