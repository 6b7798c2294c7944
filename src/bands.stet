// Cuts a wall's frame into bands of whole rows, so that each core can draw its own part of a
// preview. This is done for each preview, so it takes two passes over the panels and no sort.

part proofs/bands

import ./light { Place, start_of }
import ./plans { Plan }
import ./wall { Panel, Wall, are_apart }

// Fewer pixels than this take less time to draw than to hand to another core.
pub const usual_pixels = 1 << 15

// A panel, and where its block starts in one output's feed.
pub data Block { panel: read Panel, output: Int, start: Int }

// The rows from `top` up to `bottom`, and each panel that shows any of them.
pub data Band { top: Size, bottom: Size, blocks: List<Block> }

// The bands have each of the frame's rows once, in order, and each has the right blocks.
pub spec fn are_bands_of(plan: Plan, bands: [Band]) -> Bool {
  are_stacked(bands, plan.wall.height)
    and every band in bands { has_blocks(plan, band, plan.routes.size, 0, 0) }
}

pub fn of_plan(plan: Plan, least_pixels: Size) -> List<Band> {
  require least_pixels > 0
  claim are_bands_of(plan, result)

  cut(plan, least_pixels.ceil_div(plan.wall.width))
}

fn cut(plan: Plan, least_rows: Size) -> List<Band> {
  proved require least_rows > 0
  claim are_bands_of(plan, result)

  var bands = List<Band>(), band_of_row = List.filled(plan.wall.height, u32(0)), top = 0
  ends = bottoms(plan.wall, least_rows)
  for index, bottom in ends {
    invariant bands.size == index and top == if index == 0 { 0 } else { ends[index - 1] }
    invariant every i, band in bands {
      band.bottom == ends[i]
        and band.top == (if i == 0 { 0 } else { ends[i - 1] })
        and band.blocks.is_empty()
    }

    invariant finds_bands(band_of_row, bands, top)

    band_of_row[top..bottom].fill(u32(bands.size))
    bands.push(Band { top, bottom, blocks: [] })
    top = bottom
  }

  spec empty = bands
  prove are_stacked(empty, plan.wall.height)
  for output, route in plan.routes {
    invariant have_same_rows(bands, empty)
      and every band in bands { has_blocks(plan, band, output, 0, 0) }

    var start = 0
    proof light.feed_starts(plan.wall, plan.depth, route.chains)
    for slot, chain in route.chains {
      invariant have_same_rows(bands, empty)
        and every band in bands { has_blocks(plan, band, output, slot, 0) }
      invariant start == start_of(plan.wall, plan.depth, route.chains, slot, 0)

      for position, panel in plan.wall.chains[chain].panels {
        invariant have_same_rows(bands, empty)
          and every band in bands { has_blocks(plan, band, output, slot, position) }
        invariant start == start_of(plan.wall, plan.depth, route.chains, slot, position)

        spec before = bands
        spec place = Place { output, slot, position }
        block = Block { panel, output, start }
        prove is_block_at(plan, block, place)
        (first, last) = (Int(band_of_row[panel.y]), Int(band_of_row[bottom_of(panel) - 1]))
        for index in first..last + 1 {
          invariant have_same_rows(bands, empty) and gain_block(bands, before, block, first, index)

          bands[index].blocks.push(block)
        }

        prove every index, band in bands { has_blocks(plan, band, output, slot, position + 1) } by {
          panel_is_in_bands(empty, band_of_row, plan.wall.height, panel, index)
          one_more_block(plan, before[index], band, block, place)
        }

        proof light.next_block_follows(plan.wall, plan.depth, route.chains, slot, position)
        start += panel.model.block_size(plan.depth)
      }

      proof light.next_chain_follows(plan.wall, plan.depth, route.chains, slot)
      prove every band in bands { has_blocks(plan, band, output, slot + 1, 0) } by {
        chain_is_done(plan, band, output, slot)
      }
    }

    prove every band in bands { has_blocks(plan, band, output + 1, 0, 0) } by {
      output_is_done(plan, band, output)
    }
  }

  bands
}

// Where each band ends. A panel that's in two bands is decoded twice. So a band ends between
// panels, unless they're so staggered that it has grown to twice the height of the tallest.
fn bottoms(setup: Wall, least_rows: Size) -> List<Int> {
  proved require least_rows > 0
  claim result.last() == Int(setup.height) and are_rising(result, setup.height)

  // For each row, the height of the tallest panel whose top is there.
  var heights = List.filled(setup.height, u32(0))
  for chain in setup.chains {
    for panel in chain.panels {
      heights[panel.y] = max(heights[panel.y], u32(panel.hung_height()))
    }
  }

  tallest = Int(heights.max() else 0)
  var ends = List<Int>(), top = 0, lowest_edge = 0
  for y, height in heights {
    invariant are_rising(ends, top) and 0 <= top < setup.height

    if height == 0 { continue }
    if y - top >= least_rows and (y >= lowest_edge or y - top >= 2 * tallest) {
      ends.push(y)
      top = y
    }

    lowest_edge = max(lowest_edge, y + height)
  }

  ends.push(setup.height)
  ends
}

// The number of the band's pixels that a panel shows.
pub fn Band.lit_pixels(self) -> Int {
  claim result == @exact_lit_pixels()

  @blocks.sum(block => {
    block.panel.hung_width() * (min(bottom_of(block.panel), @bottom) - max(block.panel.y, @top))
  })
}

fn bottom_of(panel: Panel) -> Size { panel.y + panel.hung_height() }
