// Turns a preview into an exposure. A sample's bits are the planes in which its LED is lit, so its
// exposure is the time for which the shutter sees those planes of its scan step.

part proofs/exposing

import parallel
import ./camera { PlaneTimes, Shutter }
import ./light { sample_at }
import ./plans { Plan }
import ./timetable { Timetable }
import ./timetable_spec
import ./wall { Model, Panel, PanelId, Wall, colors, deepest }

// One color of the pixel at x and y, in an exposure of this width.
pub spec fn time_at(seen: [Int], width: Int, x: Int, y: Int, color: Int) -> Int? {
  opaque

  seen.get((y * width + x) * colors + color)
}

// Each sample has the time for which the shutter sees its LED lit, or 0 if it has none.
pub spec fn is_exposure_of(plan: Plan, picture: [u16], shutter: Shutter, seen: [Int]) -> Bool {
  seen.size == colors * plan.wall.width * plan.wall.height
    and are_gaps_unlit(plan.wall, seen)
    and every id: PanelId {
      if plan.wall.panel(id) is some(panel) {
        Timetable.of(plan.wall, plan.depth, panel.model) is some(scan)
          and is_panel_exposed(scan, panel, plan.wall.width, picture, shutter, seen)
      }
    }
}

spec fn is_panel_exposed(
  scan: Timetable,
  panel: Panel,
  width: Int,
  picture: [u16],
  shutter: Shutter,
  seen: [Int],
) -> Bool {
  opaque

  every column in 0..panel.model.width {
    every row in 0..panel.model.height {
      every color in 0..colors {
        (x, y) = panel.frame_position(column, row)
        sample_at(picture, width, x, y, color) is some(brightness)
          and time_at(seen, width, x, y, color)
            == timetable_spec.led_seen(scan, row % scan.steps, brightness, shutter, scan.depth)
      }
    }
  }
}

spec fn are_gaps_unlit(setup: Wall, seen: [Int]) -> Bool {
  opaque

  every x in 0..setup.width {
    every y in 0..setup.height {
      every color in 0..colors {
        setup.covers(x, y) or time_at(seen, setup.width, x, y, color) == 0
      }
    }
  }
}

pub fn expose(plan: Plan, picture: [u16], shutter: Shutter) -> List<Int> {
  proved require camera.fits(shutter, plan.frame_ps())
  proved require picture.size == colors * plan.wall.width * plan.wall.height
  proved require light.is_black_between_panels(plan.wall, picture)
  claim is_exposure_of(plan, picture, shutter, result)

  Steps { times, of_pixel } = find_steps(plan, shutter)
  seen = parallel.filled_by(picture.size, at => lit_ps(picture[at], times[of_pixel[at / colors]]))
  proof samples_make_exposure(plan, picture, shutter, times, of_pixel, seen)
  seen
}

fn lit_ps(brightness: u16, times: PlaneTimes) -> Int {
  claim result == lit_in(brightness, times, deepest)

  var lit = 0
  for plane in 0..deepest { lit += Int((brightness >> plane) & 1) * times[plane] }

  lit
}

// What a shutter sees of each scan step of each model, and for each pixel, its step's index there.
data Steps { times: List<PlaneTimes>, of_pixel: List<u32> }

fn find_steps(plan: Plan, shutter: Shutter) -> Steps {
  proved require camera.fits(shutter, plan.frame_ps())
  claim are_steps_of(plan, shutter, result.times, result.of_pixel)

  // A pixel with no panel is left with the first, which is never seen.
  var times: List<PlaneTimes> = [[0; deepest]]
  var of_pixel = List.filled(plan.wall.width * plan.wall.height, u32(0))
  var firsts = Map<Model, Int>()
  for chain, cable in plan.wall.chains {
    invariant have_times(plan, shutter, times, firsts)
    invariant are_marked(plan.wall, firsts, of_pixel, chain, 0)

    for position, panel in cable.panels {
      invariant are_marked(plan.wall, firsts, of_pixel, chain, position)

      if not firsts.has(panel.model) {
        more = step_times(plan, panel.model, shutter)
        proof times_are_added(plan, panel.model, shutter, times, firsts, more)
        firsts[panel.model] = times.size
        times.append(more)
      }

      spec before = of_pixel
      spec id = PanelId { chain, position }
      prove plan.wall.panel(id) == panel
      mark_steps(plan.wall, panel, firsts[panel.model], edit of_pixel)
      proof one_more_is_marked(plan.wall, id, panel, firsts, before, of_pixel)
    }
  }

  Steps { times, of_pixel }
}

fn step_times(plan: Plan, model: Model, shutter: Shutter) -> List<PlaneTimes> {
  proved require camera.fits(shutter, plan.frame_ps())
  claim has_times(plan, model, shutter, result, 0)

  scan = plans.timetable_of(plan, model)
  parallel.filled_by(model.lit_steps(), step => camera.plane_times(scan, step, shutter))
}

// `first` is the index of the panel's step 0.
fn mark_steps(setup: Wall, panel: Panel, first: Int, edit of_pixel: [u32]) {
  proved require setup.frames(panel)
  claim is_marked(setup.width, panel, first, of_pixel, panel.model.height, 0)
  claim only_panel_differs(setup.width, panel, old of_pixel, of_pixel)

  for row in 0..panel.model.height {
    index = u32(first + row % panel.model.scan_steps)
    for column in 0..panel.model.width {
      // Each LED has its own pixel, so marking one spoils none of those before it.
      invariant is_marked(setup.width, panel, first, of_pixel, row, column)
        and only_panel_differs(setup.width, panel, old of_pixel, of_pixel)

      spec before = of_pixel
      (x, y) = panel.frame_position(column, row)
      of_pixel[y * setup.width + x] = index
      proof one_more_led_is_marked(setup, panel, first, before, of_pixel, row, column, index)
    }
  }
}
