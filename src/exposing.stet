// Turns a preview into an exposure. A sample's bits are the planes in which its LED is lit, so its
// exposure is the time for which the shutter sees those planes of its scan step.

import parallel
import ./camera { PlaneTimes, Shutter }
import ./planning { Plan }
import ./wall { Model, Panel, Wall, colors, deepest }

pub fn expose(plan: Plan, picture: [u16], shutter: Shutter) -> List<Int> {
  proved require camera.fits(shutter, plan.frame_ps())

  Steps { times, of_pixel } = find_steps(plan, shutter)
  parallel.filled_by(picture.size, at => lit_ps(picture[at], times[of_pixel[at / colors]]))
}

fn lit_ps(brightness: u16, times: PlaneTimes) -> Int {
  var lit = 0
  for plane in 0..deepest { lit += Int((brightness >> plane) & 1) * times[plane] }
  lit
}

// What a shutter sees of each scan step of each model, and for each pixel, its step's index there.
data Steps { times: List<PlaneTimes>, of_pixel: List<u32> }

fn find_steps(plan: Plan, shutter: Shutter) -> Steps {
  proved require camera.fits(shutter, plan.frame_ps())

  // A pixel with no panel is left with the first, which is never seen.
  var times: List<PlaneTimes> = [[0; deepest]]
  var of_pixel = List.filled(plan.wall.width * plan.wall.height, u32(0))
  var firsts = Map<Model, Int>()
  for chain in plan.wall.chains {
    for panel in chain.panels {
      if not firsts.has(panel.model) {
        firsts[panel.model] = times.size
        times.append(step_times(plan, panel.model, shutter))
      }

      mark_steps(plan.wall, panel, firsts[panel.model], edit of_pixel)
    }
  }

  Steps { times, of_pixel }
}

fn step_times(plan: Plan, model: Model, shutter: Shutter) -> List<PlaneTimes> {
  proved require camera.fits(shutter, plan.frame_ps())

  timetable = planning.timetable_of(plan, model)
  parallel.filled_by(model.lit_steps(), step => camera.plane_times(timetable, step, shutter))
}

// `first` is the index of the panel's step 0.
fn mark_steps(setup: Wall, panel: Panel, first: Int, edit of_pixel: [u32]) {
  for row in 0..panel.model.height {
    index = u32(first + row % panel.model.scan_steps)
    for column in 0..panel.model.width {
      (x, y) = panel.frame_position(column, row)
      of_pixel[y * setup.width + x] = index
    }
  }
}
