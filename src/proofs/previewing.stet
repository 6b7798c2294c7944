// Why the bands that are drawn make up the picture that the feeds show.

part of feeds

// The band is one of the plan's, and its rows have this many samples.
spec fn fits_band(plan: Plan, band: Band, samples: Int) -> Bool {
  opaque

  row_bands.has_blocks(plan, band, plan.routes.size, 0, 0)
    and band.top < band.bottom <= plan.wall.height
    and samples == (band.bottom - band.top) * plan.wall.width * colors
}

spec fn are_gaps_black(plan: Plan, band: Band, rows: [u16]) -> Bool {
  opaque

  every x in 0..plan.wall.width {
    every y in band.top..band.bottom {
      every color in 0..colors {
        row_bands.is_lit(band.blocks, x, y)
          or sample_at(rows, plan.wall.width, x, y - band.top, color) == 0
      }
    }
  }
}

spec fn is_block_drawn(
  plan: Plan,
  band: Band,
  block: Block,
  feeds: [List<u8>],
  rows: [u16],
) -> Bool {
  end = block.start + block.panel.model.block_size(plan.depth)
  0 <= block.output < feeds.size
    and 0 <= block.start
    and end <= feeds[block.output].size
    and light.block_shows(
      feeds[block.output][block.start..end],
      block.panel,
      plan.depth,
      rows,
      plan.wall.width,
      band.top,
      band.bottom,
    )
}

spec fn are_blocks_drawn(
  plan: Plan,
  band: Band,
  count: Int,
  feeds: [List<u8>],
  rows: [u16],
) -> Bool {
  opaque

  every i in 0..min(count, band.blocks.size) {
    is_block_drawn(plan, band, band.blocks[i], feeds, rows)
  }
}

spec fn is_band_drawn(plan: Plan, band: Band, feeds: [List<u8>], rows: [u16]) -> Bool {
  are_blocks_drawn(plan, band, band.blocks.size, feeds, rows) and are_gaps_black(plan, band, rows)
}

proof fn block_fits_rows(plan: Plan, band: Band, position: Int, samples: Int) {
  require fits_band(plan, band, samples), 0 <= position < band.blocks.size
  claim plan.wall.frames(band.blocks[position].panel), band.bottom <= plan.wall.height
  claim band.top + samples / (colors * plan.wall.width) == band.bottom
}

proof fn gaps_start_black(plan: Plan, band: Band, rows: [u16]) {
  require fits_band(plan, band, rows.size)
  require band.exact_lit_pixels() * colors >= rows.size or every sample in rows { sample == 0 }
  claim are_gaps_black(plan, band, rows)

  prove every x in 0..plan.wall.width {
    every y in band.top..band.bottom {
      every color in 0..colors {
        row_bands.is_lit(band.blocks, x, y)
          or sample_at(rows, plan.wall.width, x, y - band.top, color) == 0
      }
    }
  } by {
    row_bands.gap_is_found(plan, band, x, y)
  }
}

proof fn other_panel_is_kept(
  block: [u8],
  kept: Panel,
  drawn: Panel,
  depth: Depth,
  before: [u16],
  rows: [u16],
  width: Int,
  top: Int,
  bottom: Int,
) {
  require light.block_shows(block, kept, depth, before, width, top, bottom),
    kept.x + kept.hung_width() <= width
  require reorder.only_panel_differs(rows, before, drawn, width, top, bottom),
    wall.are_apart(kept, drawn)
  claim light.block_shows(block, kept, depth, rows, width, top, bottom)
}

proof fn one_more_block_is_drawn(
  plan: Plan,
  band: Band,
  count: Int,
  feeds: [List<u8>],
  before: [u16],
  rows: [u16],
) {
  require fits_band(plan, band, rows.size), 0 <= count < band.blocks.size

  spec block = band.blocks[count]
  spec size = block.panel.model.block_size(plan.depth)

  require are_blocks_drawn(plan, band, count, feeds, before)
  require reorder.only_panel_differs(
    rows, before, block.panel, plan.wall.width, band.top, band.bottom,
  )
  require 0 <= block.output < feeds.size, 0 <= block.start <= feeds[block.output].size - size
  require light.block_shows(
    feeds[block.output][block.start..][..size],
    block.panel,
    plan.depth,
    rows,
    plan.wall.width,
    band.top,
    band.bottom,
  )

  claim are_blocks_drawn(plan, band, count + 1, feeds, rows)
  claim if are_gaps_black(plan, band, before) { are_gaps_black(plan, band, rows) }

  prove every i in 0..count { is_block_drawn(plan, band, band.blocks[i], feeds, rows) } by {
    kept = band.blocks[i]
    bytes = feeds[kept.output][kept.start..kept.start + kept.panel.model.block_size(plan.depth)]
    other_panel_is_kept(
      bytes, kept.panel, block.panel, plan.depth, before, rows, plan.wall.width, band.top,
      band.bottom,
    )
  }
}

// The band's rows are the frame's samples from `start` up to `end`.
spec fn has_bounds(plan: Plan, band: Band, start: Int, end: Int) -> Bool {
  opaque

  start == band.top * plan.wall.width * colors and end == band.bottom * plan.wall.width * colors
}

spec fn are_bounds_of(plan: Plan, bands: [Band], bounds: [Int]) -> Bool {
  bounds.size == bands.size + 1 and every i, band in bands {
    0 <= bounds[i] <= bounds[i + 1] <= bounds[bands.size]
      and has_bounds(plan, band, bounds[i], bounds[i + 1])
      and fits_band(plan, band, bounds[i + 1] - bounds[i])
  }
}

proof fn bounds_are_rows(plan: Plan, bands: [Band], bounds: [Int]) {
  require row_bands.are_bands_of(plan, bands),
    bounds.size == bands.size + 1,
    bounds[bands.size] == frame_size(plan)
  require every i, band in bands { bounds[i] == band.top * plan.wall.width * colors }
  claim are_bounds_of(plan, bands, bounds)
}

proof fn band_has_sample(
  plan: Plan,
  band: Band,
  start: Int,
  end: Int,
  frame: [u16],
  x: Int,
  y: Int,
  color: Int,
) {
  require has_bounds(plan, band, start, end), 0 <= start <= end <= frame.size
  require 0 <= x < plan.wall.width, band.top <= y < band.bottom, 0 <= color < colors
  claim sample_at(frame, plan.wall.width, x, y, color)
    == sample_at(frame[start..end], plan.wall.width, x, y - band.top, color)
}

proof fn band_shows_panel(
  plan: Plan,
  band: Band,
  feeds: [List<u8>],
  rows: [u16],
  place: Place,
  panel: Panel,
) {
  require row_bands.has_blocks(plan, band, plan.routes.size, 0, 0),
    is_band_drawn(plan, band, feeds, rows)
  require place.panel(plan) == panel, band.touches(panel)

  spec start = place.start(plan)
  spec end = start + panel.model.block_size(plan.depth)
  claim 0 <= place.output < feeds.size
    and 0 <= start
    and end <= feeds[place.output].size
    and light.block_shows(
      feeds[place.output][start..end],
      panel,
      plan.depth,
      rows,
      plan.wall.width,
      band.top,
      band.bottom,
    )
}

spec fn are_bands_drawn(
  plan: Plan,
  bands: [Band],
  bounds: [Int],
  feeds: [List<u8>],
  frame: [u16],
) -> Bool {
  row_bands.are_bands_of(plan, bands)
    and are_bounds_of(plan, bands, bounds)
    and bounds[bands.size] == frame.size
    and every i, band in bands {
      is_band_drawn(plan, band, feeds, frame[bounds[i]..bounds[i + 1]])
    }
}

proof fn bands_show_panel(
  plan: Plan,
  bands: [Band],
  bounds: [Int],
  feeds: [List<u8>],
  frame: [u16],
  place: Place,
  panel: Panel,
) {
  require are_bands_drawn(plan, bands, bounds, feeds, frame),
    place.panel(plan) == panel,
    feeds.size == plan.routes.size
  claim shows_panel(plan, feeds[place.output], place.start(plan), panel, frame)

  light.place_is_on_wall(plan, place, panel)
  highest = row_bands.band_with_row(bands, panel.y, bands.size)
  band_shows_panel(
    plan,
    bands[highest],
    feeds,
    frame[bounds[highest]..bounds[highest + 1]],
    place,
    panel,
  )
  block =
    feeds[place.output][place.start(plan)..place.start(plan) + panel.model.block_size(plan.depth)]
  prove every column in 0..panel.model.width {
    every row in 0..panel.model.height {
      every color in 0..colors {
        (x, y) = panel.frame_position(column, row)
        sample_at(frame, plan.wall.width, x, y, color) is some(sample)
          and sample == light.led_ticks(block, panel.model, plan.depth, column, row, color)
      }
    }
  } by {
    pixel = panel.frame_position(column, row)
    i = row_bands.band_with_row(bands, pixel.1, bands.size)
    rows = frame[bounds[i]..bounds[i + 1]]
    band_shows_panel(plan, bands[i], feeds, rows, place, panel)
    band_has_sample(plan, bands[i], bounds[i], bounds[i + 1], frame, pixel.0, pixel.1, color)
  }
}

proof fn gap_is_black(plan: Plan, band: Band, rows: [u16], x: Int, y: Int, color: Int) {
  require row_bands.has_blocks(plan, band, plan.routes.size, 0, 0), are_gaps_black(plan, band, rows)
  require 0 <= x < plan.wall.width,
    band.top <= y < band.bottom,
    0 <= color < colors,
    not plan.wall.covers(x, y)
  claim sample_at(rows, plan.wall.width, x, y - band.top, color) == 0
}

proof fn bands_make_picture(
  plan: Plan,
  bands: [Band],
  bounds: [Int],
  feeds: [List<u8>],
  frame: [u16],
) {
  require are_bands_drawn(plan, bands, bounds, feeds, frame), feeds.size == plan.routes.size
  claim light.feeds_show(plan, feeds, frame), light.is_black_between_panels(plan.wall, frame)

  prove every output, route in plan.routes {
    light.feed_shows(plan, route.chains, feeds[output], frame)
  } by {
    prove every slot in 0..route.chains.size {
      every position in 0..panels_of(plan.wall, route.chains[slot]).size {
        start = start_of(plan.wall, plan.depth, route.chains, slot, position)
        shows_panel(
          plan,
          feeds[output],
          start,
          panels_of(plan.wall, route.chains[slot])[position],
          frame,
        )
      }
    } by {
      place = Place { output, slot, position }
      bands_show_panel(
        plan,
        bands,
        bounds,
        feeds,
        frame,
        place,
        panels_of(plan.wall, route.chains[slot])[position],
      )
    }
  }

  prove every x in 0..plan.wall.width {
    every y in 0..plan.wall.height {
      every color in 0..colors {
        plan.wall.covers(x, y) or sample_at(frame, plan.wall.width, x, y, color) == 0
      }
    }
  } by {
    i = row_bands.band_with_row(bands, y, bands.size)
    gap_is_black(plan, bands[i], frame[bounds[i]..bounds[i + 1]], x, y, color)
  }
}
