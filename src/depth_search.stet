// Finds the deepest plan for a wall, up to the depth that's asked for. Dimming only lowers that
// ceiling, in `deepest_timed`. A cabling only changes how one depth is divided, in `divide`.

part proofs/depth_search

import ./budget
import ./fit_spec { can_carry, can_drive, can_time, fits_easily, keeps_cabling, none_fit_beyond }
import ./packing { Packing }
import ./plans { Plan, Route }
import ./wall { Depth, Wall, deepest }

pub data Finding {
  plan: Plan?,
  // Every deeper depth is ruled out, up to the one that was asked for. This is false if the search
  // for a division ran out of steps at the next.
  is_deepest: Bool,
}

// The panels are fast enough for this depth or a deeper one, and a division is found for one too.
pub spec fn gets_plan(setup: Wall, depth: Depth, max_search_steps: Int) -> Bool {
  (any deeper: Depth {
    deeper >= depth and can_time(setup, deeper, setup.brightness_percent)
  }) and is_divided(setup, depth, max_search_steps)
}

spec fn is_divided(setup: Wall, depth: Depth, max_search_steps: Int) -> Bool {
  any deeper: Depth {
    deeper >= depth and is_packed(setup, deeper, max_search_steps)
  }
}

spec fn is_packed(setup: Wall, depth: Depth, max_search_steps: Int) -> Bool {
  can_time(setup, depth, 100) and divide(setup, depth, max_search_steps) is :packed(_)
}

// The routes follow the division for this depth, or if none is found, the deepest that is.
pub spec fn are_found(setup: Wall, depth: Depth, steps: Int, routes: [Route]) -> Bool {
  any used: Depth {
    is_packed(setup, used, steps)
      and (used == depth
        or (not is_packed(setup, depth, steps)
          and every deeper: Depth { deeper <= used or not is_packed(setup, deeper, steps) }))
      and divide(setup, used, steps) is :packed(output_of)
      and plans.follow(routes, output_of, output_of.size)
  }
}

pub fn deepest_plan(take setup: Wall, asked: Depth, max_search_steps: Int) -> Finding {
  proved require wall.is_laid_out(setup)
  claim (result.plan?.depth == asked) == gets_plan(old setup, asked, max_search_steps)
  claim if fits_easily(old setup, asked) { result.plan?.depth == asked }
  claim if result.plan is some(plan) {
    plan.wall == old setup
      and plan.depth <= asked
      and can_drive(old setup, plan.depth)
      and gets_plan(old setup, plan.depth, max_search_steps)
      and (plan.depth < asked or are_found(old setup, asked, max_search_steps, plan.routes))
  }

  claim if result.is_deepest and result.plan?.depth != asked {
    none_fit_beyond(old setup, result.plan?.depth else 0)
  }

  claim if (old setup).cabling is not none { result.is_deepest }

  ceiling = deepest_timed(setup, asked) else return Finding { plan: none, is_deepest: true }
  at_ceiling = divide(setup, ceiling, max_search_steps)
  if at_ceiling is :packed(output_of) {
    proof packed_gets_plan(setup, ceiling, ceiling, max_search_steps)
    return Finding { plan: plans.of_division(setup, ceiling, output_of), is_deepest: true }
  }

  // This starts above the ceiling, since the search can run out of steps at one depth and not at a
  // deeper one, whose division then does for both. It tries each depth that the panels could manage
  // at 100 percent, so that dimming never changes a depth's routes.
  var are_deeper_ruled_out = true
  for tried in reverse 1..deepest + 1 {
    // What's impossible at one depth is impossible at any deeper, so only the last miss counts.
    invariant not are_deeper_ruled_out or none_fit_beyond(setup, tried - 1)

    // The first division that's found is the deepest that any request could get.
    invariant every deeper: Depth {
      deeper < tried or not is_packed(setup, deeper, max_search_steps)
    }

    division = if tried == ceiling {
      copy at_ceiling
    } else if budget.are_panels_fast_enough(setup, tried, 100) {
      divide(setup, tried, max_search_steps)
    } else {
      Packing.impossible
    }

    match division {
      :packed(output_of) => {
        // A depth that's only reported has its division checked too, by making its plan.
        depth = min(tried, ceiling)
        proof fit_spec.shallower_is_slower(setup, depth, ceiling)
        plan = plans.of_division(setup, depth, output_of)
        return Finding { plan, is_deepest: depth == ceiling or are_deeper_ruled_out }
      }
      :impossible => {
        proof fit_spec.deeper_is_harder(setup, tried)
        are_deeper_ruled_out = true
      }
      :undecided => are_deeper_ruled_out = false
    }
  }

  Finding { plan: none, is_deepest: are_deeper_ruled_out }
}

// The greatest depth, up to this one, that the panels are fast enough for once they're dimmed.
fn deepest_timed(setup: Wall, depth: Depth) -> Depth? {
  spec percent = setup.brightness_percent
  claim if result is some(timed) { timed <= depth and can_time(setup, timed, percent) }
  claim result == depth or every deeper: Depth {
    (result is some(timed) and deeper <= timed) or not can_time(setup, deeper, percent)
  }

  proof fit_spec.deeper_is_quicker(setup, depth)
  for tried in reverse 1..depth + 1 {
    if budget.are_panels_fast_enough(setup, tried, setup.brightness_percent) { return tried }
  }

  none
}

// Divides the chains among the outputs at one depth, by the wall's cabling if it gives one.
fn divide(setup: Wall, depth: Depth, max_steps: Int) -> Packing {
  claim if result is :impossible { not can_drive(setup, depth) }
  claim if fits_easily(setup, depth) { result is :packed(_) }
  claim if result is :packed(output_of) { keeps_cabling(setup, output_of) }
  claim if result is :undecided { setup.cabling is none }

  sizes = setup.chains.map(chain => chain.size(depth))
  capacities = setup.outputs.map(output => budget.capacity(output, setup.frame_rate))
  prove every output_of: List<Int> {
    if can_carry(setup, depth, output_of) { packing.is_division(output_of, sizes, capacities) }
  } by {
    fit_spec.carrying_is_division(setup, depth, output_of, sizes, capacities)
  }

  match setup.cabling {
    some(cabling) => packing.pack_as_given(cabling, sizes, capacities)
    none => packing.pack(sizes, capacities, max_steps)
  }
}
