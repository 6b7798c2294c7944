// Cuts a feed into runs of panels, so that each core can convert its own part of it.

import ./wall { Depth, Wall }

// Much shorter runs would spend their time making scratch space, and much longer ones would leave
// cores idle.
pub const usual_pixels = 1 << 17

// The panels of one chain, from the position `first` up to `end`.
pub data Run { chain: Size, first: Size, end: Size }

// A feed's runs, with where each starts in the feed, and then where the last one ends.
pub data Runs { runs: List<Run>, bounds: List<Int> }

// `chains` are those of one output. A run ends with its chain, or once it has enough pixels.
pub fn of_feed(setup: Wall, depth: Depth, chains: [Int], enough_pixels: Size) -> Runs {
  var runs = List<Run>(), bounds: List<Int> = [0], bytes = 0
  for chain in chains {
    panels = setup.chains[chain].panels
    var first = 0, pixels = 0
    for position, panel in panels {
      bytes += panel.model.block_size(depth)
      pixels += panel.model.width * panel.model.height
      if pixels >= enough_pixels or position == panels.size - 1 {
        runs.push(Run { chain, first, end: position + 1 })
        bounds.push(bytes)
        (first, pixels) = (position + 1, 0)
      }
    }
  }

  Runs { runs, bounds }
}
