// Cuts a feed into runs of panels, so that each core can convert its own part of it.

import ./light { panels_of, start_of }
import ./wall { Depth, Wall }

// Much shorter runs would spend their time making scratch space, and much longer ones would leave
// cores idle.
pub const usual_pixels = 1 << 17

// The panels of one chain, from the position `first` up to `end`.
pub data Run { chain: Size, first: Size, end: Size }

// A feed's runs, with where each starts in the feed, and then where the last one ends.
pub data Runs { runs: List<Run>, bounds: List<Int> }

// Some run has this panel of the chain `chains[slot]`, and starts where its first block does.
pub spec fn is_in_a_run(
  runs: [Run],
  bounds: [Int],
  setup: Wall,
  depth: Depth,
  chains: [Int],
  slot: Int,
  position: Int,
) -> Bool {
  opaque

  any index in 0..min(runs.size, bounds.size) {
    run = runs[index]
    chains.get(slot) == Int(run.chain)
      and run.first <= position < run.end
      and bounds[index] == start_of(setup, depth, chains, slot, run.first)
  }
}

// Each panel before this one is in a run.
pub spec fn are_in_runs(
  runs: [Run],
  bounds: [Int],
  setup: Wall,
  depth: Depth,
  chains: [Int],
  slots: Int,
  positions: Int,
) -> Bool {
  every slot in 0..chains.size {
    every position in 0..panels_of(setup, chains[slot]).size {
      if slot < slots or (slot == slots and position < positions) {
        is_in_a_run(runs, bounds, setup, depth, chains, slot, position)
      }
    }
  }
}

// `chains` are those of one output. A run ends with its chain, or once it has enough pixels.
pub fn of_feed(setup: Wall, depth: Depth, chains: [Int], enough_pixels: Size) -> Runs {
  claim result.bounds.size == result.runs.size + 1
  claim are_in_runs(result.runs, result.bounds, setup, depth, chains, chains.size, 0)

  var runs = List<Run>(), bounds: List<Int> = [0], bytes = 0
  for slot, chain in chains {
    invariant bounds.size == runs.size + 1
      and bounds[runs.size] == bytes
      and bytes == start_of(setup, depth, chains, slot, 0)

    panels = setup.chains[chain].panels
    var first = 0, pixels = 0
    for position, panel in panels {
      invariant 0 <= first <= position and (position < panels.size or first == position)
      invariant bytes == start_of(setup, depth, chains, slot, position)
      invariant bounds.size == runs.size + 1
        and bounds[runs.size] == start_of(setup, depth, chains, slot, first)
      invariant are_in_runs(runs, bounds, setup, depth, chains, slot, first)

      proof light.next_block_follows(setup, depth, chains, slot, position)
      bytes += panel.model.block_size(depth)
      pixels += panel.model.width * panel.model.height
      if pixels >= enough_pixels or position == panels.size - 1 {
        run = Run { chain, first, end: position + 1 }
        proof one_more_run(runs, bounds, run, bytes, setup, depth, chains, slot)
        runs.push(run)
        bounds.push(bytes)
        (first, pixels) = (position + 1, 0)
      }
    }
  }

  Runs { runs, bounds }
}

proof fn one_more_run(
  runs: [Run],
  bounds: [Int],
  run: Run,
  bound: Int,
  setup: Wall,
  depth: Depth,
  chains: [Int],
  slot: Int,
) {
  require 0 <= slot < chains.size, chains[slot] == run.chain
  require bounds.size == runs.size + 1,
    bounds[runs.size] == start_of(setup, depth, chains, slot, run.first)
  require are_in_runs(runs, bounds, setup, depth, chains, slot, run.first)
  claim are_in_runs(runs + [run], bounds + [bound], setup, depth, chains, slot, run.end)
}
