// Checks a wall, and then gives it a plan at the depth that it asks for, or the reason why not.

import ./budget
import ./depth_search { Finding, gets_plan }
import ./fit_spec { can_drive, fits_easily, none_fit_beyond }
import ./plans { Plan }
import ./refusals { DepthError, SlowerDepth, is_decided, reported_depth }
import ./wall { CablingError, Depth, LayoutError, Wall }

pub fn new_plan(take setup: Wall, depth: Depth, max_search_steps: Int) -> Plan
    fails LayoutError | CablingError | DepthError {
  claim if succeeds { result.depth == depth and result.wall == old setup }
  claim (fails LayoutError) == not wall.is_laid_out(old setup)
  claim if fails LayoutError(fault) { wall.has_fault(old setup, fault) }
  claim if wall.is_laid_out(old setup) {
    (fails CablingError) == not wall.has_good_cabling(old setup)
  }

  claim if fails CablingError(fault) { wall.has_cabling_fault(old setup, fault) }

  spec is_sound = wall.is_laid_out(old setup) and wall.has_good_cabling(old setup)
  claim if succeeds { can_drive(old setup, depth) }
  claim if is_sound and fits_easily(old setup, depth) { succeeds }
  claim if fails DepthError(error) and is_decided(error) {
    none_fit_beyond(old setup, reported_depth(error) else 0)
  }

  claim if fails DepthError(error) and (old setup).cabling is not none { is_decided(error) }

  // A depth that's reported is less than was asked for, and asking for it gets a plan.
  claim if fails DepthError(error) and reported_depth(error) is some(fits) {
    fits < depth and can_drive(old setup, fits) and gets_plan(old setup, fits, max_search_steps)
  }

  claim if fails DepthError(:too_deep(fits) | :undecided(some(fits))) {
    budget.passes(old setup, fits) == budget.passes(old setup, depth)
  }

  claim if fails DepthError.slower_refresh(slower) {
    slower.passes == budget.passes(old setup, slower.depth)
      and slower.passes < budget.passes(old setup, depth)
  }

  claim if is_sound { succeeds == gets_plan(old setup, depth, max_search_steps) }
  claim if succeeds {
    depth_search.are_found(old setup, depth, max_search_steps, result.routes)
  }

  wall.check_layout(setup)
  wall.check_cabling(setup)
  finding = depth_search.deepest_plan(setup, depth, max_search_steps)
  if finding.plan is some(plan) and plan.depth == depth { return plan }
  fail refusal(finding, depth)
}

// The failure for a search that didn't reach the depth that was asked for.
fn refusal(finding: Finding, asked: Depth) -> DepthError {
  plan = finding.plan else return if finding.is_deepest { :undrivable } else { :undecided(none) }
  (depth, passes) = (plan.depth, plan.passes())
  if passes < budget.passes(plan.wall, asked) {
    return :slower_refresh(SlowerDepth { depth, passes, is_deepest: finding.is_deepest })
  }

  if finding.is_deepest { :too_deep(depth) } else { :undecided(depth) }
}
