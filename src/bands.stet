// Cuts a wall's frame into bands of whole rows, so that each core can draw its own part of a
// preview.

import ./wall { Depth, Panel, Wall }

// Fewer pixels than this take less time to draw than to hand to another core.
const least_pixels = 1 << 15

// A panel, and where its block starts in one output's feed.
pub data Block { panel: Panel, output: Size, start: Size }

// The rows from `top` up to `bottom`, and each panel that shows any of them, from left to right.
pub data Band { top: Size, bottom: Size, blocks: List<Block> }

// `routes` has the chains of each output.
pub fn of_wall(setup: Wall, depth: Depth, routes: [List<Int>]) -> List<Band> {
  var blocks = List<Block>()
  for output, chains in routes {
    var start = 0
    for chain in chains {
      for panel in setup.chains[chain].panels {
        blocks.push(Block { panel, output, start })
        start += panel.model.block_size(depth)
      }
    }
  }

  cut(blocks, setup.height, least_pixels.ceil_div(setup.width))
}

// A panel that's in two bands is decoded twice. So a band ends between panels, unless they're so
// staggered that it has grown to twice the height of the tallest.
fn cut(take blocks: List<Block>, height: Size, least_rows: Size) -> List<Band> {
  tallest = blocks.map(block => block.panel.hung_height()).max() else 0
  blocks.sort_by_int(block => block.panel.y)

  var bands = List<Band>(), current = List<Block>(), top = 0, lowest_edge = 0
  for block in blocks {
    y = block.panel.y
    if y - top >= least_rows and (y >= lowest_edge or y - top >= 2 * tallest) {
      carried = current.filter(earlier => earlier.bottom() > y)
      bands.push(Band.of(top, y, replace(edit current, carried)))
      top = y
    }

    current.push(block)
    lowest_edge = max(lowest_edge, block.bottom())
  }

  bands.push(Band.of(top, height, current))
  bands
}

// The number of the band's pixels that a panel shows.
pub fn Band.lit_pixels(self) -> Int {
  @blocks.sum(block => {
    block.panel.hung_width() * (min(block.bottom(), @bottom) - max(block.panel.y, @top))
  })
}

fn Block.bottom(self) -> Size { @panel.y + @panel.hung_height() }

fn Band.of(top: Size, bottom: Size, take blocks: List<Block>) -> Band {
  blocks.sort_by_int(block => block.panel.x)
  blocks.shrink_to_fit()
  Band { top, bottom, blocks }
}
