// Laws that take more than one call to state. The package's users can't import this file.

import ./src/planning { Plan }
import ./src/wall { Panel }

// Lighting an LED in the planes of its brightness's bits keeps it on for that many ticks.
pub fn time_lit(plan: Plan, chain: Size, position: Size, brightness: u16) -> (Int, Int) {
  require chain < plan.wall.chains.size, position < plan.wall.chains[chain].panels.size
  require brightness < 1 << plan.depth
  claim result.0 == brightness * result.1

  holds = plan.hold_times_ps(chain, position)
  var lit = 0
  for plane, hold in holds {
    invariant lit == Int(brightness) % (1 << plane) * holds[0]

    if Int(brightness) / (1 << plane) % 2 == 1 { lit += hold }
  }

  (lit, holds[0])
}

// No two of a panel's LEDs show the same pixel.
pub proof fn leds_have_their_own_pixels(panel: Panel, a: (Int, Int), b: (Int, Int)) {
  require 0 <= a.0 < panel.model.width, 0 <= a.1 < panel.model.height
  require 0 <= b.0 < panel.model.width, 0 <= b.1 < panel.model.height
  claim if a != b {
    panel.frame_position(a.0, a.1) != panel.frame_position(b.0, b.1)
  }
}
