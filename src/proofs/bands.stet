// Why each band has just the blocks that show its rows, and why counting its pixels finds any gap.

part of bands

spec fn are_rising(ends: [Int], most: Int) -> Bool {
  every j in 0..ends.size {
    0 < ends[j] <= most and every i in 0..j { ends[i] < ends[j] }
  }
}

pub spec fn are_stacked(bands: [Band], height: Int) -> Bool {
  bands.size > 0
    and bands[0].top == 0
    and bands[bands.size - 1].bottom == height
    and (every i in 1..bands.size { bands[i].top == bands[i - 1].bottom })
    and (every band in bands { band.top < band.bottom <= height })
    and every j in 0..bands.size {
      every i in 0..j { bands[i].bottom <= bands[j].top }
    }
}

spec fn finds_bands(band_of_row: [u32], bands: [Band], rows: Int) -> Bool {
  rows <= band_of_row.size and every y in 0..rows {
    band_of_row[y] < bands.size and bands[band_of_row[y]].top <= y < bands[band_of_row[y]].bottom
  }
}

spec fn have_same_rows(bands: [Band], others: [Band]) -> Bool {
  bands.size == others.size and every i, band in bands {
    band.top == others[i].top and band.bottom == others[i].bottom
  }
}

spec fn gain_block(bands: [Band], before: [Band], block: Block, first: Int, end: Int) -> Bool {
  bands.size == before.size and every i, band in bands {
    identical(
      band.blocks,
      if first <= i < end { before[i].blocks + [block] } else { before[i].blocks },
    )
  }
}

pub spec fn Band.touches(self, panel: Panel) -> Bool {
  panel.y < @bottom and @top < panel.y + panel.hung_height()
}

pub spec fn is_block_at(plan: Plan, block: Block, place: Place) -> Bool {
  place.panel(plan) is some(panel)
    and block.panel == panel
    and block.output == place.output
    and block.start == place.start(plan)
}

pub spec fn are_blocks_apart(blocks: [Block]) -> Bool {
  every j in 0..blocks.size {
    every i in 0..j { are_apart(blocks[i].panel, blocks[j].panel) }
  }
}

// Of the panels that are sent before this one, the band has a block for just those that it touches.
pub spec fn has_blocks(plan: Plan, band: Band, output: Int, slot: Int, position: Int) -> Bool {
  opaque

  are_blocks_apart(band.blocks)
    and (every block in band.blocks {
      band.touches(block.panel)
        and plan.wall.frames(block.panel)
        and light.is_on_wall(plan.wall, block.panel)
    })
    and every place: Place {
      if place.panel(plan) is some(panel) {
        if place.is_before(output, slot, position) {
          not band.touches(panel) or any block in band.blocks { is_block_at(plan, block, place) }
        } else {
          every block in band.blocks { are_apart(block.panel, panel) }
        }
      }
    }
}

proof fn panel_is_in_bands(
  bands: [Band],
  band_of_row: [u32],
  height: Int,
  panel: Panel,
  index: Int,
) {
  require are_stacked(bands, height),
    finds_bands(band_of_row, bands, height),
    bottom_of(panel) <= height,
    0 <= index < bands.size
  claim bands[index].touches(panel)
    == (band_of_row[panel.y] <= index <= band_of_row[bottom_of(panel) - 1])
}

proof fn one_more_block(plan: Plan, before: Band, band: Band, block: Block, place: Place) {
  require has_blocks(plan, before, place.output, place.slot, place.position),
    is_block_at(plan, block, place)
  require band.top == before.top, band.bottom == before.bottom
  require identical(
    band.blocks,
    if band.touches(block.panel) { before.blocks + [block] } else { before.blocks },
  )
  claim has_blocks(plan, band, place.output, place.slot, place.position + 1)

  prove every other: Place {
    if other != place and other.panel(plan) is some(panel) { are_apart(block.panel, panel) }
  } by {
    light.places_are_apart(plan, place, other)
  }
}

proof fn chain_is_done(plan: Plan, band: Band, output: Int, slot: Int) {
  require 0 <= output < plan.routes.size, 0 <= slot < plan.routes[output].chains.size

  spec count = light.panels_of(plan.wall, plan.routes[output].chains[slot]).size

  require has_blocks(plan, band, output, slot, count)

  claim has_blocks(plan, band, output, slot + 1, 0)
}

proof fn output_is_done(plan: Plan, band: Band, output: Int) {
  require 0 <= output < plan.routes.size,
    has_blocks(plan, band, output, plan.routes[output].chains.size, 0)
  claim has_blocks(plan, band, output + 1, 0, 0)
}

// The index of the band that has row y.
pub spec fn band_with_row(bands: [Band], y: Int, count: Int) -> Int {
  require 0 < count <= bands.size
  claim 0 <= result < count
  claim result == 0 or bands[result].top <= y
  claim result == count - 1 or y < bands[result + 1].top

  if count == 1 or bands[count - 1].top <= y {
    count - 1
  } else {
    band_with_row(bands, y, count - 1)
  }
}

// The panel's pixels that are in the rows from `top` up to y, or in row y and left of x.
spec fn pixels_before(panel: Panel, top: Int, x: Int, y: Int) -> Int {
  opaque

  rows = max(min(panel.y + panel.hung_height(), y) - max(panel.y, top), 0)
  in_last_row = if panel.y <= y < panel.y + panel.hung_height() {
    max(min(x - panel.x, panel.hung_width()), 0)
  } else {
    0
  }

  panel.hung_width() * rows + in_last_row
}

spec fn lit_before(blocks: [Block], top: Int, x: Int, y: Int) -> Int {
  opaque

  blocks.sum(block => pixels_before(block.panel, top, x, y))
}

pub spec fn is_lit(blocks: [Block], x: Int, y: Int) -> Bool {
  any block in blocks { block.panel.covers(x, y) }
}

proof fn one_more_pixel(blocks: [Block], top: Int, x: Int, y: Int) {
  require are_blocks_apart(blocks)
  claim lit_before(blocks, top, x + 1, y)
    == lit_before(blocks, top, x, y) + Int(is_lit(blocks, x, y))

  if blocks.size > 0 {
    rest = blocks[..blocks.size - 1]
    panel = blocks[blocks.size - 1].panel
    one_more_pixel(rest, top, x, y)
    prove pixels_before(panel, top, x + 1, y)
      == pixels_before(panel, top, x, y) + Int(panel.covers(x, y))
  }
}

// Each pixel is counted once at most, and the one at `gap` isn't counted.
proof fn gap_is_not_counted(
  blocks: [Block],
  top: Int,
  width: Int,
  gap: (Int, Int),
  x: Int,
  y: Int,
) {
  require are_blocks_apart(blocks),
    every block in blocks { block.panel.x + block.panel.hung_width() <= width }
  require 0 <= x <= width,
    top <= y,
    0 <= gap.0 < width,
    top <= gap.1,
    not is_lit(blocks, gap.0, gap.1)
  decreases (y - top, x)
  claim lit_before(blocks, top, x, y) + Int(gap.1 < y or (gap.1 == y and gap.0 < x))
    <= (y - top) * width + x

  if x > 0 {
    gap_is_not_counted(blocks, top, width, gap, x - 1, y)
    one_more_pixel(blocks, top, x - 1, y)
  } else if y > top {
    gap_is_not_counted(blocks, top, width, gap, width, y - 1)
  }
}

// A band with a pixel that no panel shows has fewer lit pixels than it has room for.
pub proof fn gap_is_found(plan: Plan, band: Band, x: Int, y: Int) {
  require has_blocks(plan, band, plan.routes.size, 0, 0)
  require 0 <= x < plan.wall.width, band.top <= y < band.bottom, not is_lit(band.blocks, x, y)
  claim band.exact_lit_pixels() < (band.bottom - band.top) * plan.wall.width

  gap_is_not_counted(band.blocks, band.top, plan.wall.width, (x, y), 0, band.bottom)
}

spec fn Band.pixels_of(self, panel: Panel) -> Int {
  panel.hung_width() * (min(panel.y + panel.hung_height(), @bottom) - max(panel.y, @top))
}

pub spec fn Band.exact_lit_pixels(self) -> Int { @blocks.sum(block => @pixels_of(block.panel)) }
