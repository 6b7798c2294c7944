// A plan, and the rules that every plan keeps. `of_division` is the only way to make one.

part plan_times, proofs/plans, proofs/plan_times

import ./budget { Workload }
import ./fit_spec { bytes_given, can_carry, can_drive, chain_size, keeps_cabling }
import ./timetable { Hold, Timetable }
import ./timetable_spec
import ./wall { Depth, Model, Percent, Wall, deepest }

// What one output sends for each frame.
pub data Route {
  chains: List<Int>,  // Their indexes in the wall, in the order that they're sent.
  size: Int,          // The bytes in the feed.
  capacity: Int,      // The bytes that the output could send.
}

// A wall that can be driven at this depth. It has a route for each of the wall's outputs.
pub type Plan {
  pub readonly wall: Wall,
  pub readonly depth: Depth,
  pub readonly routes: List<Route>,
}
  claim @routes.size == @wall.outputs.size
  claim wall.is_laid_out(@wall)

  // No output has more to send than it can in one frame.
  claim every output, route in @routes {
    budget.can_send(@wall.outputs[output], @wall.frame_rate, route.size)
  }

  // A route's capacity is the most that its output can send.
  claim every output, route in @routes {
    budget.can_send(@wall.outputs[output], @wall.frame_rate, route.capacity)
      and not budget.can_send(@wall.outputs[output], @wall.frame_rate, route.capacity + 1)
  }

  // A feed has room for just its chains, and no chain is left out or sent twice.
  claim every route in @routes {
    route.size == route.chains.sum(chain => chain_size(@wall, chain, @depth))
  }
  claim every chain in 0..@wall.chains.size { times_sent(@routes, chain) == 1 }
  claim every route in @routes {
    every chain in route.chains { 0 <= chain < @wall.chains.size }
  }

  // A wall that gives its cabling never has a chain moved.
  claim if @wall.cabling is some(cabling) { are_cabled_as(@routes, cabling) }

  // Each output sends its chains in the wall's order.
  claim every route in @routes { are_in_order(route.chains) }

  claim every chain in @wall.chains {
    every panel in chain.panels {
      Workload.of(@wall, @depth).suits(panel.model, @wall.brightness_percent)
    }
  }

spec fn are_cabled_as(routes: [Route], cabling: [Int]) -> Bool {
  every output, route in routes {
    every chain in route.chains { cabling.get(chain) == output }
  }
}

spec fn are_in_order(chains: [Int]) -> Bool {
  every at in 1..chains.size { chains[at - 1] < chains[at] }
}

spec fn times_sent(routes: [Route], chain: Int) -> Int {
  routes.sum(route => route.chains.count(each => each == chain))
}

// Each route has the chains that the division gives it, out of the first `count`.
pub spec fn follow(routes: [Route], output_of: [Int], count: Int) -> Bool {
  every output, route in routes { route.chains == chains_given(output_of, output, count) }
}

spec fn chains_given(output_of: [Int], output: Int, count: Int) -> [Int] {
  if count <= 0 { return [] }
  last = count - 1
  before = chains_given(output_of, output, last)
  if output_of.get(last) == output { before + [last] } else { before }
}

// The search only proposes a division. This checks it, so that a slip there can't overload an
// output. It isn't a method, since the package's users could call that.
pub fn of_division(take setup: Wall, depth: Depth, output_of: [Int]) -> Plan {
  require output_of.size == setup.chains.size
  proved require budget.are_panels_fast_enough(setup, depth, setup.brightness_percent),
    wall.is_laid_out(setup),
    keeps_cabling(setup, output_of)
  claim result.depth == depth and result.wall == old setup
  claim can_drive(old setup, depth)
  claim follow(result.routes, output_of, output_of.size)

  var routes = setup.outputs.map(output => {
    Route { chains: [], size: 0, capacity: budget.capacity(output, setup.frame_rate) }
  })

  for index, chain in setup.chains {
    invariant follow(routes, output_of, index)
    invariant every route in routes {
      are_in_order(route.chains) and every earlier in route.chains { earlier < index }
    }

    invariant every other: Int { times_sent(routes, other) == Int(0 <= other < index) }
    invariant every output, route in routes {
      route.size == bytes_given(setup, depth, output_of, output, index)
        and budget.can_send(setup.outputs[output], setup.frame_rate, route.size)
    }

    edit route = routes[output_of[index]]
    route.chains.push(index)
    route.size += chain.size(depth)
    if route.size > route.capacity { panic("the division of the chains overloads an output") }
  }

  prove can_carry(setup, depth, output_of)
  Plan { wall: setup, depth, routes }
}

// Each chain's output. A wall that's given this as its cabling keeps these routes.
pub fn Plan.cabling(self) -> List<Int> {
  claim result.size == @wall.chains.size and are_cabled_as(@routes, result)

  var cabling = List.filled(@wall.chains.size, 0)
  for output, route in @routes {
    for slot, chain in route.chains {
      invariant cabling.size == @wall.chains.size and are_cabled_as(@routes[..output], cabling)
      invariant every earlier in route.chains[..slot] { cabling.get(earlier) == output }

      prove times_sent(@routes, chain) == 1
      cabling[chain] = output
    }
  }

  cabling
}
