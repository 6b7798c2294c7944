// Cuts frames into feeds for a wall of rotated LED panels.

pub module

import ./src/budget
import ./src/camera
import ./src/exposing
import ./src/feeds as feeding
import ./src/fit_spec
import ./src/light
import ./src/planning
import ./src/plans
import ./src/refusals { is_decided, reported_depth }
import ./src/timetable
import ./src/wall as walls

pub type Length = walls.Length
pub type Coordinate = walls.Coordinate
pub type Depth = walls.Depth
pub type Percent = walls.Percent
pub type Model = walls.Model
pub type Rotation = walls.Rotation
pub type Panel = walls.Panel
pub type Chain = walls.Chain
pub type Output = walls.Output
pub type FrameRate = walls.FrameRate
pub type Wall = walls.Wall
pub type PanelId = walls.PanelId
pub type LayoutError = walls.LayoutError
pub type CablingError = walls.CablingError
pub type Route = plans.Route
pub type Plan = plans.Plan
pub type Hold = timetable.Hold
pub type DepthError = refusals.DepthError
pub type SlowerDepth = refusals.SlowerDepth
pub type FrameError = feeding.FrameError
pub type FeedError = feeding.FeedError
pub type Shutter = camera.Shutter
pub type ShutterError = camera.ShutterError
pub type Banding = camera.Banding

// Divides the wall's chains among its outputs, by its cabling if it gives one. If the wall can't be
// driven at this depth, the DepthError has the depth that fits. Dividing can take a search, which
// is given `max_search_steps` for each depth that it tries. The default is usually under a tenth of
// a second's worth, but with hundreds of outputs it can take a second and 200 MB.
pub fn plan(take wall: Wall, depth: Depth, max_search_steps: Size = 20_000_000) -> Plan
    fails LayoutError | CablingError | DepthError {
  claim if succeeds { result.wall == old wall and result.depth == depth }
  claim (fails LayoutError) == (not walls.is_laid_out(old wall))
  claim if fails LayoutError(fault) { walls.has_fault(old wall, fault) }

  // A bad cabling is reported after a bad layout, and before a depth.
  claim if walls.is_laid_out(old wall) {
    (fails CablingError) == not walls.has_good_cabling(old wall)
  }

  claim if fails CablingError(fault) { walls.has_cabling_fault(old wall, fault) }

  // A depth that's reported fits, and it's only called the deepest if it is.
  claim if fails DepthError(error) and reported_depth(error) is some(fits) {
    fits < depth and fit_spec.can_drive(old wall, fits)
  }

  claim if fails DepthError(error) and is_decided(error) {
    fit_spec.none_fit_beyond(old wall, reported_depth(error) else 0)
  }

  // A depth is reported as slower just when it has fewer passes, and the wall then does miss its
  // refresh rate.
  claim if fails DepthError(:too_deep(fits) | :undecided(some(fits))) {
    budget.passes(old wall, fits) == budget.passes(old wall, depth)
  }

  claim if fails DepthError.slower_refresh(slower) {
    slower.passes == budget.passes(old wall, slower.depth)
      and slower.passes < budget.passes(old wall, depth)
      and not budget.reaches_refresh(old wall, slower.passes)
  }

  // A crew is never told that a wall which would work can't.
  spec is_sound = walls.is_laid_out(old wall) and walls.has_good_cabling(old wall)
  claim if is_sound and fit_spec.can_drive(old wall, depth) {
    succeeds or (fails DepthError(error) and not is_decided(error))
  }

  // Only a wall that comes near to filling its outputs is ever left undecided.
  claim if is_sound and fit_spec.fits_easily(old wall, depth) { succeeds }

  // A wall that gives its cabling never is, whatever the search's limit.
  claim if fails DepthError(error) and (old wall).cabling is not none { is_decided(error) }

  planning.new_plan(wall, depth, max_search_steps)
}

// Returns a feed for each of the wall's outputs. The frame's rows go from the top, and each pixel
// is a red, a green and a blue sample. A sample that's too bright for the plan's depth is refused.
pub fn convert(plan: Plan, frame: [u16]) -> List<List<u8>> fails FrameError {
  claim if succeeds { feeding.are_within_capacity(plan, result) }
  claim if succeeds {
    light.feeds_show(plan, result, frame) and feeding.have_planned_sizes(plan, result)
  }

  claim if succeeds {
    frame.size == walls.colors * plan.wall.width * plan.wall.height
  }

  claim if fails fault { feeding.has_fault(plan, frame, fault) }

  var feeds = List<List<u8>>()
  convert_into(plan, frame, edit feeds)
  feeds
}

// Like `convert`, but faster for video, since it reuses the memory of the feeds that it's given. If
// it fails, it leaves them dark, so that half a frame can't be sent by mistake.
pub fn convert_into(plan: Plan, frame: [u16], edit feeds: List<List<u8>>) fails FrameError {
  claim feeding.are_within_capacity(plan, feeds)
  claim feeding.have_planned_sizes(plan, feeds)
  claim if succeeds { light.feeds_show(plan, feeds, frame) }
  claim if succeeds {
    frame.size == walls.colors * plan.wall.width * plan.wall.height
  }

  claim if fails fault {
    feeding.has_fault(plan, frame, fault) and feeding.are_dark(feeds)
  }

  feeding.write(plan, frame, edit feeds)
}

// Returns the frame that these feeds would put on the wall. It's black where there's no panel.
pub fn preview(plan: Plan, feeds: [List<u8>]) -> List<u16> fails FeedError {
  claim succeeds == feeding.have_planned_sizes(plan, feeds)
  claim if succeeds { light.is_picture_of(plan, feeds, result) }
  claim if fails fault { feeding.have_fault(plan, feeds, fault) }

  var frame = List<u16>()
  preview_into(plan, feeds, edit frame)
  frame
}

// Like `preview`, but faster for video, since it reuses the memory of the frame that it's given. If
// it fails, it leaves that as it was.
pub fn preview_into(plan: Plan, feeds: [List<u8>], edit frame: List<u16>) fails FeedError {
  claim succeeds == feeding.have_planned_sizes(plan, feeds)
  claim if succeeds { light.is_picture_of(plan, feeds, frame) }
  claim if fails fault {
    feeding.have_fault(plan, feeds, fault) and frame == old frame
  }

  feeding.read(plan, feeds, edit frame)
}

// Returns, for each sample of the frame, the picoseconds for which these feeds light its LED while
// the shutter is open. It's 0 where there's no panel.
pub fn exposure(plan: Plan, feeds: [List<u8>], shutter: Shutter) -> List<Int>
    fails ShutterError | FeedError {
  spec is_shutter_good = camera.fits(shutter, plan.frame_ps())
  claim succeeds == (is_shutter_good and feeding.have_planned_sizes(plan, feeds))
  claim if succeeds {
    exposing.is_exposure_of(plan, preview(plan, feeds), shutter, result)
  }

  // A bad shutter is reported even if the feeds are bad too.
  claim (fails ShutterError) == not is_shutter_good
  claim if fails ShutterError(fault) { camera.has_fault(shutter, plan.frame_ps(), fault) }
  claim if fails FeedError(fault) { feeding.have_fault(plan, feeds, fault) }

  camera.check(plan, shutter)
  exposing.expose(plan, preview(plan, feeds), shutter)
}

// Returns the least and the greatest exposure among a panel's LEDs, when all are at full
// brightness.
pub fn banding(plan: Plan, chain: Size, position: Size, shutter: Shutter) -> Banding
    fails ShutterError {
  require chain < plan.wall.chains.size, position < plan.wall.chains[chain].panels.size

  spec model = plan.wall.chains[chain].panels[position].model
  claim succeeds == camera.fits(shutter, plan.frame_ps())
  claim if fails fault { camera.has_fault(shutter, plan.frame_ps(), fault) }
  claim if succeeds {
    camera.is_banding_of(plans.timetable_of(plan, model), model.height, shutter, result)
  }

  camera.check(plan, shutter)
  camera.banding(plan, plan.wall.chains[chain].panels[position].model, shutter)
}
