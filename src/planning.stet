// Decides whether a wall can be driven at a depth, and which chains each output then carries.

part proofs/planning

import ./budget { Workload }
import ./packing { Packing }
import ./timetable { Hold, Timetable }
import ./timetable_spec
import ./wall { CablingError, Depth, LayoutError, Model, Panel, Percent, Wall, deepest }

// What one output sends for each frame.
pub data Route {
  chains: List<Int>,  // Their indexes in the wall, in the order that they're sent.
  size: Int,          // The bytes in the feed.
  capacity: Int,      // The bytes that the output could send.
}

// A wall that can be driven at this depth. It has a route for each of the wall's outputs.
pub type Plan {
  pub readonly wall: Wall,
  pub readonly depth: Depth,
  pub readonly routes: List<Route>,
}
  claim @routes.size == @wall.outputs.size
  claim wall.is_laid_out(@wall)

  // No output has more to send than it can in one frame.
  claim every output, route in @routes {
    budget.can_send(@wall.outputs[output], @wall.frame_rate, route.size)
  }

  // A route's capacity is the most that its output can send.
  claim every output, route in @routes {
    budget.can_send(@wall.outputs[output], @wall.frame_rate, route.capacity)
      and not budget.can_send(@wall.outputs[output], @wall.frame_rate, route.capacity + 1)
  }

  // A feed has room for just its chains, and no chain is left out or sent twice.
  claim every route in @routes {
    route.size == route.chains.sum(chain => chain_size(@wall, chain, @depth))
  }
  claim every chain in 0..@wall.chains.size { times_sent(@routes, chain) == 1 }
  claim every route in @routes {
    every chain in route.chains { 0 <= chain < @wall.chains.size }
  }

  // A wall that gives its cabling never has a chain moved.
  claim if @wall.cabling is some(cabling) { are_cabled_as(@routes, cabling) }

  // Each output sends its chains in the wall's order.
  claim every route in @routes { are_in_order(route.chains) }

  claim every chain in @wall.chains {
    every panel in chain.panels {
      Workload.of(@wall, @depth).suits(panel.model, @wall.brightness_percent)
    }
  }

spec fn chain_size(setup: Wall, chain: Int, depth: Depth) -> Int {
  if 0 <= chain < setup.chains.size { wall.size_of(setup.chains[chain].panels, depth) } else { 0 }
}

spec fn are_cabled_as(routes: [Route], cabling: [Int]) -> Bool {
  every output, route in routes {
    every chain in route.chains { cabling.get(chain) == output }
  }
}

spec fn are_in_order(chains: [Int]) -> Bool {
  every at in 1..chains.size { chains[at - 1] < chains[at] }
}

spec fn times_sent(routes: [Route], chain: Int) -> Int {
  routes.sum(route => route.chains.count(each => each == chain))
}

// What it means for a depth to fit: each panel has a tick that suits it once it's dimmed, and
// there's some way to give each chain an output, which has to be the wall's cabling if it gives
// one. This names neither the search nor the code that works out the limits. It does name the
// number of passes, which the claims on `Plan.passes` settle.
pub spec fn can_drive(setup: Wall, depth: Depth) -> Bool {
  opaque

  can_time(setup, depth, setup.brightness_percent)
    and any output_of: List<Int> { can_carry(setup, depth, output_of) }
}

pub spec fn none_fit_beyond(setup: Wall, depth: Int) -> Bool {
  every deeper: Depth { deeper <= depth or not can_drive(setup, deeper) }
}

// The panels are fast enough, any chain may go to any output, and the outputs are far enough from
// full that no search is needed.
pub spec fn fits_easily(setup: Wall, depth: Depth) -> Bool {
  can_time(setup, depth, setup.brightness_percent)
    and setup.cabling is none
    and packing.is_roomy(
      setup.chains.map(chain => wall.size_of(chain.panels, depth)),
      setup.outputs.map(output => budget.capacity(output, setup.frame_rate)),
    )
}

spec fn can_time(setup: Wall, depth: Depth, percent: Percent) -> Bool {
  opaque

  every chain in setup.chains {
    every panel in chain.panels {
      any tick: Int {
        budget.can_hold(panel.model, tick * percent / 100)
          and budget.can_scan(
            panel.model,
            setup.frame_rate,
            depth,
            budget.passes(setup, depth),
            tick,
          )
      }
    }
  }
}

spec fn can_carry(setup: Wall, depth: Depth, output_of: [Int]) -> Bool {
  opaque

  output_of.size == setup.chains.size
    and keeps_cabling(setup, output_of)
    and (every output in output_of { 0 <= output < setup.outputs.size })
    and every index, output in setup.outputs {
      budget.can_send(
        output,
        setup.frame_rate,
        bytes_given(setup, depth, output_of, index, output_of.size),
      )
    }
}

spec fn keeps_cabling(setup: Wall, output_of: [Int]) -> Bool {
  if setup.cabling is some(cabling) { output_of == cabling } else { true }
}

// The bytes that an output gets from the first `count` chains.
spec fn bytes_given(setup: Wall, depth: Depth, output_of: [Int], output: Int, count: Int) -> Int {
  if count <= 0 { return 0 }
  last = count - 1
  bytes_given(setup, depth, output_of, output, last)
    + if output_of.get(last) == output { chain_size(setup, last, depth) } else { 0 }
}

// The deepest depth that was found to fit, when it has fewer passes than the one that was asked
// for. `is_deepest` is false if the search ran out of steps at the next.
pub data SlowerDepth { depth: Depth, passes: Int, is_deepest: Bool }

pub type DepthError =
  | too_deep(Depth)  // This is the deepest that fits.
  // This is the deepest that was found to fit, before the search ran out of steps.
  | undecided(Depth?)
  // This takes the place of those two, so that a crew can't fall back to such a depth unawares.
  // With fewer passes there are fewer dark times, so the wall may be brighter too.
  | slower_refresh(SlowerDepth)
  | undrivable  // Not even a depth of 1 fits.

DepthError is Shown {
  fn text(self) -> Text {
    ran_out = "the search for a division of the chains used up its max_search_steps"
    match self {
      :too_deep(depth) => "the deepest that the wall can be driven at is a depth of {depth}"
      :undecided(some(depth)) => "a depth of {depth} fits, but for the next, {ran_out}"
      :undecided(none) => "no depth was found to fit, and {ran_out}"
      :slower_refresh(slower) => {
        passes = slower.passes.with_noun("pass", "passes")
        "a depth of {slower.depth} fits, but with only {passes} a frame, "
          + "the wall would refresh more slowly than was asked"
      }
      :undrivable => "the wall can't be driven at any depth"
    }
  }
}

// The depth that the failure says does fit, if any.
spec fn reported_depth(error: DepthError) -> Depth? {
  match error {
    :too_deep(depth) | :undecided(some(depth)) => depth
    :slower_refresh(slower) => slower.depth
    :undecided(none) | :undrivable => none
  }
}

// The failure says that nothing deeper than its depth fits, or else that nothing does.
spec fn is_decided(error: DepthError) -> Bool {
  match error {
    :too_deep(_) | :undrivable => true
    :slower_refresh(slower) => slower.is_deepest
    :undecided(_) => false
  }
}

pub fn new_plan(take setup: Wall, depth: Depth, max_search_steps: Int) -> Plan
    fails LayoutError | CablingError | DepthError {
  claim if succeeds { result.depth == depth and result.wall == old setup }
  claim (fails LayoutError) == not wall.is_laid_out(old setup)
  claim if fails LayoutError(fault) { wall.has_fault(old setup, fault) }
  claim if wall.is_laid_out(old setup) {
    (fails CablingError) == not wall.has_good_cabling(old setup)
  }

  claim if fails CablingError(fault) { wall.has_cabling_fault(old setup, fault) }

  spec is_sound = wall.is_laid_out(old setup) and wall.has_good_cabling(old setup)
  claim if succeeds { can_drive(old setup, depth) }
  claim if is_sound and fits_easily(old setup, depth) { succeeds }
  claim if fails DepthError(error) and is_decided(error) {
    none_fit_beyond(old setup, reported_depth(error) else 0)
  }

  claim if fails DepthError(error) and (old setup).cabling is not none { is_decided(error) }

  // A depth that's reported is less than was asked for, and asking for it gets a plan.
  claim if fails DepthError(error) and reported_depth(error) is some(fits) {
    fits < depth and can_drive(old setup, fits) and gets_plan(old setup, fits, max_search_steps)
  }

  claim if fails DepthError(:too_deep(fits) | :undecided(some(fits))) {
    budget.passes(old setup, fits) == budget.passes(old setup, depth)
  }

  claim if fails DepthError.slower_refresh(slower) {
    slower.passes == budget.passes(old setup, slower.depth)
      and slower.passes < budget.passes(old setup, depth)
  }

  claim if is_sound { succeeds == gets_plan(old setup, depth, max_search_steps) }
  claim if succeeds { are_found(old setup, depth, max_search_steps, result.routes) }

  wall.check_layout(setup)
  wall.check_cabling(setup)
  timed = deepest_timed(setup, depth) else fail DepthError.undrivable
  (plan, is_deepest) = route_chains(setup, timed, max_search_steps)
  if plan.depth == depth { return plan }

  passes = plan.passes()
  if passes < budget.passes(plan.wall, depth) {
    fail DepthError.slower_refresh(SlowerDepth { depth: plan.depth, passes, is_deepest })
  }

  fail if is_deepest { DepthError.too_deep(plan.depth) } else { DepthError.undecided(plan.depth) }
}

// The panels are fast enough for this depth or a deeper one, and a division is found for one too.
spec fn gets_plan(setup: Wall, depth: Depth, max_search_steps: Int) -> Bool {
  (any deeper: Depth {
    deeper >= depth and can_time(setup, deeper, setup.brightness_percent)
  }) and is_divided(setup, depth, max_search_steps)
}

spec fn is_divided(setup: Wall, depth: Depth, max_search_steps: Int) -> Bool {
  any deeper: Depth {
    deeper >= depth and is_packed(setup, deeper, max_search_steps)
  }
}

spec fn is_packed(setup: Wall, depth: Depth, max_search_steps: Int) -> Bool {
  can_time(setup, depth, 100) and divide(setup, depth, max_search_steps) is :packed(_)
}

// The greatest depth, up to this one, that the panels are fast enough for once they're dimmed.
fn deepest_timed(setup: Wall, depth: Depth) -> Depth? {
  spec percent = setup.brightness_percent
  claim if result is some(timed) { timed <= depth and can_time(setup, timed, percent) }
  claim result == depth or every deeper: Depth {
    (result is some(timed) and deeper <= timed) or not can_time(setup, deeper, percent)
  }

  proof deeper_is_quicker(setup, depth)
  for tried in reverse 1..depth + 1 {
    if are_panels_fast_enough(setup, tried, setup.brightness_percent) { return tried }
  }

  none
}

// Returns the deepest plan that it finds, up to this depth, and whether the depths between are
// ruled out. It searches just as it would at 100 percent, so that dimming never changes a depth's
// routes. They may come from the division for a depth that dimming rules out.
fn route_chains(take setup: Wall, depth: Depth, max_search_steps: Int) -> (Plan, Bool)
    fails DepthError {
  proved require can_time(setup, depth, setup.brightness_percent), wall.is_laid_out(setup)
  claim (succeeds and result.0.depth == depth) == is_divided(old setup, depth, max_search_steps)
  claim if succeeds and result is (plan, is_deepest) {
    plan.wall == old setup
      and plan.depth <= depth
      and can_drive(old setup, plan.depth)
      and is_divided(old setup, plan.depth, max_search_steps)
      and if plan.depth == depth {
        is_deepest and are_found(old setup, depth, max_search_steps, plan.routes)
      } else {
        not is_deepest or none_fit_beyond(old setup, plan.depth)
      }
  }

  claim if (old setup).cabling is not none {
    (succeeds and result.1) or fails DepthError.undrivable
  }

  claim if fails error { reported_depth(error) is none }
  claim if fails DepthError.undrivable { none_fit_beyond(old setup, 0) }

  requested = divide(setup, depth, max_search_steps)
  if requested is :packed(output_of) { return (Plan.of(setup, depth, output_of), true) }

  // This starts from the deepest of all, since the search can run out of steps at one depth and not
  // at a deeper one, whose division then does for both. What's impossible at one depth is
  // impossible at all deeper ones, so only the last miss matters.
  var is_next_ruled_out = true
  for tried in reverse 1..deepest + 1 {
    invariant not is_next_ruled_out or none_fit_beyond(setup, tried - 1)

    // The first division that's found is the deepest that any request could get.
    invariant every deeper: Depth {
      deeper < tried or not is_packed(setup, deeper, max_search_steps)
    }

    division = if tried == depth {
      copy requested
    } else if are_panels_fast_enough(setup, tried, 100) {
      divide(setup, tried, max_search_steps)
    } else {
      Packing.impossible
    }

    match division {
      :packed(output_of) => {
        // A depth that's only reported has its division checked too.
        proof shallower_is_slower(setup, min(tried, depth), depth)
        return (Plan.of(setup, min(tried, depth), output_of), tried > depth or is_next_ruled_out)
      }
      :impossible => {
        proof deeper_is_harder(setup, tried)
        is_next_ruled_out = true
      }
      :undecided => is_next_ruled_out = false
    }
  }

  fail if is_next_ruled_out { DepthError.undrivable } else { DepthError.undecided(none) }
}

fn divide(setup: Wall, depth: Depth, max_steps: Int) -> Packing {
  claim if result is :impossible { not can_drive(setup, depth) }
  claim if fits_easily(setup, depth) { result is :packed(_) }
  claim if result is :packed(output_of) { keeps_cabling(setup, output_of) }
  claim if result is :undecided { setup.cabling is none }

  sizes = setup.chains.map(chain => chain.size(depth))
  capacities = setup.outputs.map(output => budget.capacity(output, setup.frame_rate))
  prove every output_of: List<Int> {
    if can_carry(setup, depth, output_of) { packing.is_division(output_of, sizes, capacities) }
  } by {
    carrying_is_division(setup, depth, output_of, sizes, capacities)
  }

  match setup.cabling {
    some(cabling) => packing.pack_as_given(cabling, sizes, capacities)
    none => packing.pack(sizes, capacities, max_steps)
  }
}

fn are_panels_fast_enough(setup: Wall, depth: Depth, percent: Percent) -> Bool {
  claim result == can_time(setup, depth, percent)

  workload = Workload.of(setup, depth)
  setup.chains.all(chain => chain.panels.all(panel => workload.suits(panel.model, percent)))
}

// The search only proposes a division. This checks it, so that a slip there can't overload an
// output.
fn Plan.of(take setup: Wall, depth: Depth, output_of: [Int]) -> Plan {
  require output_of.size == setup.chains.size
  proved require are_panels_fast_enough(setup, depth, setup.brightness_percent),
    wall.is_laid_out(setup),
    keeps_cabling(setup, output_of)
  claim result.depth == depth and result.wall == old setup
  claim can_drive(old setup, depth)
  claim follow(result.routes, output_of, output_of.size)

  var routes = setup.outputs.map(output => {
    Route { chains: [], size: 0, capacity: budget.capacity(output, setup.frame_rate) }
  })

  for index, chain in setup.chains {
    invariant follow(routes, output_of, index)
    invariant every route in routes {
      are_in_order(route.chains) and every earlier in route.chains { earlier < index }
    }

    invariant every other: Int { times_sent(routes, other) == Int(0 <= other < index) }
    invariant every output, route in routes {
      route.size == bytes_given(setup, depth, output_of, output, index)
        and budget.can_send(setup.outputs[output], setup.frame_rate, route.size)
    }

    edit route = routes[output_of[index]]
    route.chains.push(index)
    route.size += chain.size(depth)
    if route.size > route.capacity { panic("the division of the chains overloads an output") }
  }

  prove can_carry(setup, depth, output_of)
  Plan { wall: setup, depth, routes }
}

// Each chain's output. A wall that's given this as its cabling keeps these routes.
pub fn Plan.cabling(self) -> List<Int> {
  claim result.size == @wall.chains.size and are_cabled_as(@routes, result)

  var cabling = List.filled(@wall.chains.size, 0)
  for output, route in @routes {
    for slot, chain in route.chains {
      invariant cabling.size == @wall.chains.size and are_cabled_as(@routes[..output], cabling)
      invariant every earlier in route.chains[..slot] { cabling.get(earlier) == output }

      prove times_sent(@routes, chain) == 1
      cabling[chain] = output
    }
  }

  cabling
}

// How many times each panel goes through its scan steps in one frame.
pub fn Plan.passes(self) -> Int {
  claim any power in 0..@depth { result == 1 << power }
  claim result == 1 << (@depth - 1) or budget.reaches_refresh(@wall, result)
  claim result == 1 or not budget.reaches_refresh(@wall, result / 2)

  budget.passes(@wall, @depth)
}

// The length of a frame, rounded down to whole picoseconds.
pub fn Plan.frame_ps(self) -> Int {
  claim result == 1_000_000_000_000 * @wall.frame_rate.seconds / @wall.frame_rate.frames

  budget.frame_ps(@wall.frame_rate)
}

// The picoseconds for which a panel holds each plane of each scan step, starting with plane 0. Each
// is the total for all the passes of a frame, at the wall's brightness.
pub fn Plan.hold_times_ps(self, chain: Size, position: Size) -> List<Int> {
  require chain < @wall.chains.size, position < @wall.chains[chain].panels.size
  spec panel = @wall.chains[chain].panels[position]
  claim never panics
  claim result.size == @depth
  claim every plane, hold in result { hold == result[0] * (1 << plane) }
  claim every hold in result { budget.can_hold(panel.model, hold) }

  // What's dimmed is the longest tick that fits. A shorter one would keep every other rule.
  spec full_tick = timetable_of(self, panel.model).tick_ps
  claim result[0] == full_tick * @wall.brightness_percent / 100
  claim budget.can_scan(panel.model, @wall.frame_rate, @depth, @passes(), full_tick)
  claim not budget.can_scan(panel.model, @wall.frame_rate, @depth, @passes(), full_tick + 1)

  tick = timetable_of(self, @wall.chains[chain].panels[position].model).dimmed_tick_ps
  List.filled_by(@depth, plane => tick * budget.hold_ticks(plane))
}

// A panel's holds in one scan step of one pass, in order.
pub fn Plan.holds(self, chain: Size, position: Size, pass: Size, step: Size) -> List<Hold> {
  require chain < @wall.chains.size, position < @wall.chains[chain].panels.size
  require pass < @passes(), step < @wall.chains[chain].panels[position].model.scan_steps
  spec model = @wall.chains[chain].panels[position].model
  claim timetable_spec.are_holds_of(timetable_of(self, model), pass, step, result)

  timetable_of(self, @wall.chains[chain].panels[position].model).holds(pass, step)
}

// The model has to be on the plan's wall. This isn't a method, since the package's users could call
// that.
pub fn timetable_of(plan: Plan, model: Model) -> Timetable {
  claim result.steps == model.scan_steps and result.dark_ps == 1000 * model.dark_time_ns
  claim result.dimmed_tick_ps == result.tick_ps * plan.wall.brightness_percent / 100
  claim result.depth == plan.depth
    and result.passes() == plan.passes()
    and result.frame_ps == plan.frame_ps()

  Timetable.of(plan.wall, plan.depth, model) else panic("a plan's panels are fast enough")
}
