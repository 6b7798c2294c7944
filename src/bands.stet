// Cuts a wall's frame into bands of whole rows, so that each core can draw its own part of a
// preview. This is done for each preview, so it takes two passes over the panels and no sort.

import ./planning { Plan }
import ./wall { Panel, Wall }

// Fewer pixels than this take less time to draw than to hand to another core.
pub const usual_pixels = 1 << 15

// A panel, and where its block starts in one output's feed.
pub data Block { panel: read Panel, output: Int, start: Int }

// The rows from `top` up to `bottom`, and each panel that shows any of them.
pub data Band { top: Size, bottom: Size, blocks: List<Block> }

pub fn of_plan(plan: Plan, least_pixels: Size) -> List<Band> {
  cut(plan, least_pixels.ceil_div(plan.wall.width))
}

fn cut(plan: Plan, least_rows: Size) -> List<Band> {
  var bands = List<Band>(), band_of_row = List.filled(plan.wall.height, u32(0)), top = 0
  for bottom in bottoms(plan.wall, least_rows) {
    band_of_row[top..bottom].fill(u32(bands.size))
    bands.push(Band { top, bottom, blocks: [] })
    top = bottom
  }

  for output, route in plan.routes {
    var start = 0
    for chain in route.chains {
      for panel in plan.wall.chains[chain].panels {
        for band in band_of_row[panel.y]..=band_of_row[bottom_of(panel) - 1] {
          bands[band].blocks.push(Block { panel, output, start })
        }

        start += panel.model.block_size(plan.depth)
      }
    }
  }

  bands
}

// Where each band ends. A panel that's in two bands is decoded twice. So a band ends between
// panels, unless they're so staggered that it has grown to twice the height of the tallest.
fn bottoms(setup: Wall, least_rows: Size) -> List<Int> {
  // For each row, the height of the tallest panel whose top is there.
  var heights = List.filled(setup.height, u32(0))
  for chain in setup.chains {
    for panel in chain.panels {
      heights[panel.y] = max(heights[panel.y], u32(panel.hung_height()))
    }
  }

  tallest = Int(heights.max() else 0)
  var ends = List<Int>(), top = 0, lowest_edge = 0
  for y, height in heights {
    if height == 0 { continue }
    if y - top >= least_rows and (y >= lowest_edge or y - top >= 2 * tallest) {
      ends.push(y)
      top = y
    }

    lowest_edge = max(lowest_edge, y + height)
  }

  ends.push(setup.height)
  ends
}

// The number of the band's pixels that a panel shows.
pub fn Band.lit_pixels(self) -> Int {
  @blocks.sum(block => {
    block.panel.hung_width() * (min(bottom_of(block.panel), @bottom) - max(block.panel.y, @top))
  })
}

fn bottom_of(panel: Panel) -> Size { panel.y + panel.hung_height() }
