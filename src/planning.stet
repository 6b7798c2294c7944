// Decides whether a wall can be driven at a depth, and which chains each output then carries.

part proofs/planning

import ./budget
import ./fit_spec { can_carry, can_drive, can_time, fits_easily, keeps_cabling, none_fit_beyond }
import ./packing { Packing }
import ./plans { Plan, Route }
import ./refusals { DepthError, SlowerDepth, is_decided, reported_depth }
import ./wall { CablingError, Depth, LayoutError, Wall, deepest }

pub fn new_plan(take setup: Wall, depth: Depth, max_search_steps: Int) -> Plan
    fails LayoutError | CablingError | DepthError {
  claim if succeeds { result.depth == depth and result.wall == old setup }
  claim (fails LayoutError) == not wall.is_laid_out(old setup)
  claim if fails LayoutError(fault) { wall.has_fault(old setup, fault) }
  claim if wall.is_laid_out(old setup) {
    (fails CablingError) == not wall.has_good_cabling(old setup)
  }

  claim if fails CablingError(fault) { wall.has_cabling_fault(old setup, fault) }

  spec is_sound = wall.is_laid_out(old setup) and wall.has_good_cabling(old setup)
  claim if succeeds { can_drive(old setup, depth) }
  claim if is_sound and fits_easily(old setup, depth) { succeeds }
  claim if fails DepthError(error) and is_decided(error) {
    none_fit_beyond(old setup, reported_depth(error) else 0)
  }

  claim if fails DepthError(error) and (old setup).cabling is not none { is_decided(error) }

  // A depth that's reported is less than was asked for, and asking for it gets a plan.
  claim if fails DepthError(error) and reported_depth(error) is some(fits) {
    fits < depth and can_drive(old setup, fits) and gets_plan(old setup, fits, max_search_steps)
  }

  claim if fails DepthError(:too_deep(fits) | :undecided(some(fits))) {
    budget.passes(old setup, fits) == budget.passes(old setup, depth)
  }

  claim if fails DepthError.slower_refresh(slower) {
    slower.passes == budget.passes(old setup, slower.depth)
      and slower.passes < budget.passes(old setup, depth)
  }

  claim if is_sound { succeeds == gets_plan(old setup, depth, max_search_steps) }
  claim if succeeds { are_found(old setup, depth, max_search_steps, result.routes) }

  wall.check_layout(setup)
  wall.check_cabling(setup)
  timed = deepest_timed(setup, depth) else fail DepthError.undrivable
  (plan, is_deepest) = route_chains(setup, timed, max_search_steps)
  if plan.depth == depth { return plan }

  passes = plan.passes()
  if passes < budget.passes(plan.wall, depth) {
    fail DepthError.slower_refresh(SlowerDepth { depth: plan.depth, passes, is_deepest })
  }

  fail if is_deepest { DepthError.too_deep(plan.depth) } else { DepthError.undecided(plan.depth) }
}

// The panels are fast enough for this depth or a deeper one, and a division is found for one too.
spec fn gets_plan(setup: Wall, depth: Depth, max_search_steps: Int) -> Bool {
  (any deeper: Depth {
    deeper >= depth and can_time(setup, deeper, setup.brightness_percent)
  }) and is_divided(setup, depth, max_search_steps)
}

spec fn is_divided(setup: Wall, depth: Depth, max_search_steps: Int) -> Bool {
  any deeper: Depth {
    deeper >= depth and is_packed(setup, deeper, max_search_steps)
  }
}

spec fn is_packed(setup: Wall, depth: Depth, max_search_steps: Int) -> Bool {
  can_time(setup, depth, 100) and divide(setup, depth, max_search_steps) is :packed(_)
}

// The greatest depth, up to this one, that the panels are fast enough for once they're dimmed.
fn deepest_timed(setup: Wall, depth: Depth) -> Depth? {
  spec percent = setup.brightness_percent
  claim if result is some(timed) { timed <= depth and can_time(setup, timed, percent) }
  claim result == depth or every deeper: Depth {
    (result is some(timed) and deeper <= timed) or not can_time(setup, deeper, percent)
  }

  proof fit_spec.deeper_is_quicker(setup, depth)
  for tried in reverse 1..depth + 1 {
    if budget.are_panels_fast_enough(setup, tried, setup.brightness_percent) { return tried }
  }

  none
}

// Returns the deepest plan that it finds, up to this depth, and whether the depths between are
// ruled out. It searches just as it would at 100 percent, so that dimming never changes a depth's
// routes. They may come from the division for a depth that dimming rules out.
fn route_chains(take setup: Wall, depth: Depth, max_search_steps: Int) -> (Plan, Bool)
    fails DepthError {
  proved require can_time(setup, depth, setup.brightness_percent), wall.is_laid_out(setup)
  claim (succeeds and result.0.depth == depth) == is_divided(old setup, depth, max_search_steps)
  claim if succeeds and result is (plan, is_deepest) {
    plan.wall == old setup
      and plan.depth <= depth
      and can_drive(old setup, plan.depth)
      and is_divided(old setup, plan.depth, max_search_steps)
      and if plan.depth == depth {
        is_deepest and are_found(old setup, depth, max_search_steps, plan.routes)
      } else {
        not is_deepest or none_fit_beyond(old setup, plan.depth)
      }
  }

  claim if (old setup).cabling is not none {
    (succeeds and result.1) or fails DepthError.undrivable
  }

  claim if fails error { reported_depth(error) is none }
  claim if fails DepthError.undrivable { none_fit_beyond(old setup, 0) }

  requested = divide(setup, depth, max_search_steps)
  if requested is :packed(output_of) { return (plans.of_division(setup, depth, output_of), true) }

  // This starts from the deepest of all, since the search can run out of steps at one depth and not
  // at a deeper one, whose division then does for both. What's impossible at one depth is
  // impossible at all deeper ones, so only the last miss matters.
  var is_next_ruled_out = true
  for tried in reverse 1..deepest + 1 {
    invariant not is_next_ruled_out or none_fit_beyond(setup, tried - 1)

    // The first division that's found is the deepest that any request could get.
    invariant every deeper: Depth {
      deeper < tried or not is_packed(setup, deeper, max_search_steps)
    }

    division = if tried == depth {
      copy requested
    } else if budget.are_panels_fast_enough(setup, tried, 100) {
      divide(setup, tried, max_search_steps)
    } else {
      Packing.impossible
    }

    match division {
      :packed(output_of) => {
        // A depth that's only reported has its division checked too.
        proof fit_spec.shallower_is_slower(setup, min(tried, depth), depth)
        return (
          plans.of_division(setup, min(tried, depth), output_of),
          tried > depth or is_next_ruled_out,
        )
      }
      :impossible => {
        proof fit_spec.deeper_is_harder(setup, tried)
        is_next_ruled_out = true
      }
      :undecided => is_next_ruled_out = false
    }
  }

  fail if is_next_ruled_out { DepthError.undrivable } else { DepthError.undecided(none) }
}

fn divide(setup: Wall, depth: Depth, max_steps: Int) -> Packing {
  claim if result is :impossible { not can_drive(setup, depth) }
  claim if fits_easily(setup, depth) { result is :packed(_) }
  claim if result is :packed(output_of) { keeps_cabling(setup, output_of) }
  claim if result is :undecided { setup.cabling is none }

  sizes = setup.chains.map(chain => chain.size(depth))
  capacities = setup.outputs.map(output => budget.capacity(output, setup.frame_rate))
  prove every output_of: List<Int> {
    if can_carry(setup, depth, output_of) { packing.is_division(output_of, sizes, capacities) }
  } by {
    fit_spec.carrying_is_division(setup, depth, output_of, sizes, capacities)
  }

  match setup.cabling {
    some(cabling) => packing.pack_as_given(cabling, sizes, capacities)
    none => packing.pack(sizes, capacities, max_steps)
  }
}
