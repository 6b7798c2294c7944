// Facts about a plan's routes.

part of plans

// No chain is sent twice, by one output or by two.
pub proof fn chain_has_one_slot(
  plan: Plan,
  output: Int,
  slot: Int,
  other_output: Int,
  other_slot: Int,
) {
  require 0 <= output < plan.routes.size, 0 <= slot < plan.routes[output].chains.size
  require 0 <= other_output < plan.routes.size,
    0 <= other_slot < plan.routes[other_output].chains.size

  spec chain = plan.routes[output].chains[slot]
  claim if plan.routes[other_output].chains[other_slot] == chain {
    output == other_output and slot == other_slot
  }

  prove times_sent(plan.routes, chain) == 1
}

pub proof fn chain_is_sent(plan: Plan, chain: Int) {
  require 0 <= chain < plan.wall.chains.size
  claim any route in plan.routes { route.chains.has(chain) }

  prove times_sent(plan.routes, chain) == 1
}
