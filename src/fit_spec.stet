// Says what it means for a depth to fit a wall. Only claims use this, and it should never be merged
// with the code that it judges.

part proofs/fit_spec

import ./budget
import ./packing
import ./wall { Depth, Model, Percent, Wall }

// What it means for a depth to fit: each panel has a tick that suits it once it's dimmed, and
// there's some way to give each chain an output, which has to be the wall's cabling if it gives
// one. This names neither the search nor the code that works out the limits. It does name the
// number of passes, which the claims on `Plan.passes` settle.
pub spec fn can_drive(setup: Wall, depth: Depth) -> Bool {
  opaque

  can_time(setup, depth, setup.brightness_percent)
    and any output_of: List<Int> { can_carry(setup, depth, output_of) }
}

pub spec fn none_fit_beyond(setup: Wall, depth: Int) -> Bool {
  every deeper: Depth { deeper <= depth or not can_drive(setup, deeper) }
}

// The panels are fast enough, any chain may go to any output, and the outputs are far enough from
// full that no search is needed.
pub spec fn fits_easily(setup: Wall, depth: Depth) -> Bool {
  can_time(setup, depth, setup.brightness_percent)
    and setup.cabling is none
    and packing.is_roomy(
      setup.chains.map(chain => wall.size_of(chain.panels, depth)),
      setup.outputs.map(output => budget.capacity(output, setup.frame_rate)),
    )
}

pub spec fn can_time(setup: Wall, depth: Depth, percent: Percent) -> Bool {
  opaque

  every chain in setup.chains {
    every panel in chain.panels {
      any tick: Int {
        budget.can_hold(panel.model, tick * percent / 100)
          and budget.can_scan(
            panel.model,
            setup.frame_rate,
            depth,
            budget.passes(setup, depth),
            tick,
          )
      }
    }
  }
}

pub spec fn can_carry(setup: Wall, depth: Depth, output_of: [Int]) -> Bool {
  opaque

  output_of.size == setup.chains.size
    and keeps_cabling(setup, output_of)
    and (every output in output_of { 0 <= output < setup.outputs.size })
    and every index, output in setup.outputs {
      budget.can_send(
        output,
        setup.frame_rate,
        bytes_given(setup, depth, output_of, index, output_of.size),
      )
    }
}

pub spec fn keeps_cabling(setup: Wall, output_of: [Int]) -> Bool {
  if setup.cabling is some(cabling) { output_of == cabling } else { true }
}

// The bytes that an output gets from the first `count` chains.
pub spec fn bytes_given(
  setup: Wall,
  depth: Depth,
  output_of: [Int],
  output: Int,
  count: Int,
) -> Int {
  if count <= 0 { return 0 }
  last = count - 1
  bytes_given(setup, depth, output_of, output, last)
    + if output_of.get(last) == output { chain_size(setup, last, depth) } else { 0 }
}

pub spec fn chain_size(setup: Wall, chain: Int, depth: Depth) -> Int {
  if 0 <= chain < setup.chains.size { wall.size_of(setup.chains[chain].panels, depth) } else { 0 }
}
