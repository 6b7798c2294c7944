// Converts frames to feeds and back. A feed is its route's chains, one after another, a chain is a
// block for each of its panels, and a block is the planes of each of the panel's scan steps.

part proofs/converting, proofs/previewing

import parallel
import ./bands as row_bands { Band, Block }
import ./budget
import ./light { Place, panels_of, sample_at, shows_panel, start_of }
import ./lookahead
import ./planes
import ./plans { Plan, Route }
import ./reorder { Wire }
import ./runs as running { Run, Runs }
import ./wall { Depth, Panel, PanelId, colors }

pub type FrameError =
  | wrong_frame_size(Size)  // The samples that a frame should have.
  | too_bright(Size, Size)  // The x and y of a pixel that needs more bits than the plan's depth.

FrameError is Shown {
  fn text(self) -> Text {
    match self {
      :wrong_frame_size(size) => "a frame should have {size} samples"
      :too_bright(x, y) => "the pixel at {x}, {y} is too bright for the plan's depth"
    }
  }
}

pub type FeedError =
  | wrong_feed_count(Size)      // The feeds that there should be.
  | wrong_feed_size(Size, Int)  // An output, and the bytes that its feed should have.

FeedError is Shown {
  fn text(self) -> Text {
    match self {
      :wrong_feed_count(count) => "there should be {count.with_noun("feed", "feeds")}"
      :wrong_feed_size(output, size) => "the feed for output {output} should have {size} bytes"
    }
  }
}

// Each output has one feed, and can send it in one frame.
pub spec fn are_within_capacity(plan: Plan, feeds: [List<u8>]) -> Bool {
  feeds.size == plan.wall.outputs.size and every output, feed in feeds {
    budget.can_send(plan.wall.outputs[output], plan.wall.frame_rate, feed.size)
  }
}

// Each feed has the size that its route gives.
pub spec fn have_planned_sizes(plan: Plan, feeds: [List<u8>]) -> Bool {
  feeds.size == plan.routes.size
    and every output, route in plan.routes { feeds[output].size == route.size }
}

pub spec fn are_dark(feeds: [List<u8>]) -> Bool {
  every feed in feeds {
    every byte in feed { byte == 0 }
  }
}

// The frame does have this fault.
pub spec fn has_fault(plan: Plan, frame: [u16], fault: FrameError) -> Bool {
  opaque

  match fault {
    :wrong_frame_size(size) =>
      size == colors * plan.wall.width * plan.wall.height and frame.size != size
    :too_bright(x, y) => plan.wall.covers(x, y) and is_too_bright(plan, frame, x, y)
  }
}

spec fn is_too_bright(plan: Plan, frame: [u16], x: Int, y: Int) -> Bool {
  any color in 0..colors {
    sample_at(frame, plan.wall.width, x, y, color) is some(sample) and sample >= 1 << plan.depth
  }
}

// `run_pixels` is how much a core takes at a time, which changes no result.
pub fn write(
  plan: Plan,
  frame: [u16],
  edit feeds: List<List<u8>>,
  run_pixels: Size = running.usual_pixels,
) fails FrameError {
  claim are_within_capacity(plan, feeds)
  claim have_planned_sizes(plan, feeds)
  claim if succeeds {
    frame.size == colors * plan.wall.width * plan.wall.height
      and light.feeds_show(plan, feeds, frame)
  }

  claim if fails fault { has_fault(plan, frame, fault) and are_dark(feeds) }

  feeds.truncate(plan.routes.size)
  feeds.grow_to(plan.routes.size, [])

  // Brightness is checked on the way, since a pass of its own would read the whole frame again.
  // Each pass keeps its problem instead of failing, so that every feed gets its size.
  is_size_right = frame.size == frame_size(plan)
  var problems = List<FrameError?>.filled(feeds.size, none)
  parallel.each_index(feeds.size, output => {
    invariant every done in 0..output { feeds[done].size == plan.routes[done].size }
    invariant every problem in problems {
      if problem is some(fault) { has_fault(plan, frame, fault) }
    }

    invariant every done in 0..output {
      if is_size_right and problems[done] is none {
        light.feed_shows(plan, plan.routes[done].chains, feeds[done], frame)
      }
    }

    edit feed = feeds[output]
    route = plan.routes[output]
    resize(edit feed, route.size)
    if is_size_right {
      write_feed(plan, route, frame, edit feed, run_pixels) catch e { problems[output] = e }
    }
  })

  if not is_size_right { problems.push(FrameError.wrong_frame_size(frame_size(plan))) }
  for problem in problems {
    if problem is some(e) {
      for edit feed in feeds { feed.fill(0) }
      fail e
    }
  }
}

fn resize(edit feed: List<u8>, size: Size) {
  claim feed.size == size

  // Growing would write zeros, even to pages that come clear from the system.
  if feed.is_empty() { feed = List.filled(size, 0) }
  feed.truncate(size)
  feed.grow_to(size, 0)
}

fn write_feed(plan: Plan, route: Route, frame: [u16], edit feed: [u8], run_pixels: Size)
    fails FrameError {
  claim if succeeds { light.feed_shows(plan, route.chains, feed, frame) }
  claim if fails fault { has_fault(plan, frame, fault) }

  // A pass returns its problem, since a proof can't follow parallel passes that fail.
  Runs { runs, bounds } = running.of_feed(plan.wall, plan.depth, route.chains, run_pixels)
  problems = parallel.map_parts(
    edit feed,
    bounds,
    (index, edit blocks) => write_run(plan, runs[index], frame, edit blocks),
  )
  prove every problem in problems {
    if problem is some(fault) { has_fault(plan, frame, fault) }
  }

  prove every index in 0..runs.size {
    if problems[index] is none {
      run_shows(plan, runs[index], feed[bounds[index]..bounds[index + 1]], frame)
    }
  }

  for problem in problems {
    if problem is some(e) { fail e }
  }

  proof runs_show_feed(plan, route.chains, runs, bounds, feed, frame)
}

fn write_run(plan: Plan, run: Run, frame: [u16], edit blocks: [u8]) -> FrameError? {
  claim if result is some(fault) {
    has_fault(plan, frame, fault)
  } else {
    run_shows(plan, run, blocks, frame)
  }

  panels = plan.wall.chains[run.chain].panels[run.first..run.end]
  var wire = Wire(panels[0].model), at = 0
  (frame_width, depth) = (plan.wall.width, plan.depth)
  for position, panel in panels {
    invariant at == wall.size_of(panels[..position], depth)
      and panels_show(plan, panels, position, blocks, frame)

    spec before = blocks
    if wire.model != panel.model { wire = Wire(panel.model) }
    edit block = blocks[at..]
    ahead_of_gather = lookahead.for_reordering(panel, frame_width, block, depth)
    wire.gather(frame, frame_width, panel, ahead_of_gather)

    next = panels.get(position + 1) else panel
    ahead_of_split = lookahead.for_splitting(panel, depth, next, frame, frame_width)
    (steps, size) = (panel.model.scan_steps, wire.plane_size)
    seen = planes.split(wire.samples, steps, size, depth, edit block, ahead_of_split)
    if seen > budget.full_brightness(depth) {
      prove plan.wall.panel(PanelId { chain: run.chain, position: run.first + position }) == panel
      return first_too_bright(plan, panel, frame)
    }

    prove steps * depth * size == panel.model.block_size(depth)
    proof wire_shows(
      block[..steps * depth * size],
      wire.samples,
      panel,
      depth,
      frame,
      frame_width,
      0,
      panel.y + panel.hung_height(),
    )
    proof one_more_panel_shows(plan, panels, position, before, blocks, frame)
    at += steps * depth * size
  }

  none
}

fn frame_size(plan: Plan) -> Size { plan.wall.width * plan.wall.height * colors }

fn first_too_bright(plan: Plan, panel: Panel, frame: [u16]) -> FrameError {
  claim result is :too_bright(x, y) and panel.covers(x, y) and is_too_bright(plan, frame, x, y)

  for y in panel.y..panel.y + panel.hung_height() {
    for x in panel.x..panel.x + panel.hung_width() {
      at = (y * plan.wall.width + x) * colors
      if frame[at..at + colors].any(sample => sample > budget.full_brightness(plan.depth)) {
        return :too_bright(x, y)
      }
    }
  }

  panic("one of the panel's samples was too bright")
}

// The feeds do have this fault.
pub spec fn have_fault(plan: Plan, feeds: [List<u8>], fault: FeedError) -> Bool {
  match fault {
    :wrong_feed_count(count) => count == plan.routes.size and feeds.size != count
    :wrong_feed_size(output, size) => output < min(feeds.size, plan.routes.size)
      and size == plan.routes[output].size
      and feeds[output].size != size
  }
}

// `band_pixels` is how much a core takes at a time, which changes no result.
pub fn read(
  plan: Plan,
  feeds: [List<u8>],
  edit frame: List<u16>,
  band_pixels: Size = row_bands.usual_pixels,
) fails FeedError {
  require band_pixels > 0
  claim succeeds == have_planned_sizes(plan, feeds)
  claim if succeeds { light.is_picture_of(plan, feeds, frame) }
  claim if fails fault { have_fault(plan, feeds, fault) and frame == old frame }

  if feeds.size != plan.routes.size { fail :wrong_feed_count(plan.routes.size) }
  for output, route in plan.routes {
    invariant every done in 0..output { feeds[done].size == plan.routes[done].size }

    if feeds[output].size != route.size { fail :wrong_feed_size(output, route.size) }
  }

  // A large new list is black already, and its pages are first touched by the cores that draw it.
  is_new = frame.size != frame_size(plan)
  if is_new { frame = List.filled(frame_size(plan), 0) }

  bands = row_bands.of_plan(plan, band_pixels)
  var bounds = bands.map(band => band.top * plan.wall.width * colors)
  bounds.push(frame.size)
  proof bounds_are_rows(plan, bands, bounds)
  parallel.parts(edit frame, bounds, (index, edit rows) => {
    invariant every done in 0..index {
      is_band_drawn(plan, bands[done], feeds, frame[bounds[done]..bounds[done + 1]])
    }

    invariant if is_new {
      every at in bounds[index]..frame.size { frame[at] == 0 }
    }

    read_band(plan, bands[index], feeds, edit rows, is_new)
  })

  proof bands_make_picture(plan, bands, bounds, feeds, frame)
}

fn read_band(plan: Plan, band: Band, feeds: [List<u8>], edit rows: [u16], is_black: Bool) {
  proved require fits_band(plan, band, rows.size)
  spec is_as_told = not is_black or every sample in old rows { sample == 0 }
  claim if is_as_told { is_band_drawn(plan, band, feeds, rows) }

  if not is_black and band.lit_pixels() * colors < rows.size { rows.fill(0) }
  proof if is_as_told { gaps_start_black(plan, band, rows) }
  read_blocks(plan, band, feeds, edit rows)
}

fn read_blocks(plan: Plan, band: Band, feeds: [List<u8>], edit rows: [u16]) {
  proved require fits_band(plan, band, rows.size)
  claim are_blocks_drawn(plan, band, band.blocks.size, feeds, rows)
  claim if are_gaps_black(plan, band, old rows) { are_gaps_black(plan, band, rows) }

  first = band.blocks.first() else return
  var wire = Wire(first.panel.model)
  (frame_width, depth) = (plan.wall.width, plan.depth)
  for position, block in band.blocks {
    // Panels don't overlap, so drawing one spoils none of those before it.
    invariant are_blocks_drawn(plan, band, position, feeds, rows)

    spec before = rows
    proof block_fits_rows(plan, band, position, rows.size)
    panel = block.panel
    if wire.model != panel.model { wire = Wire(panel.model) }
    ahead_of_merge = lookahead.for_merging(panel, depth, rows, frame_width, band.top)
    (steps, size) = (panel.model.scan_steps, wire.plane_size)
    planes.merge(
      feeds[block.output][block.start..],
      steps,
      size,
      depth,
      edit wire.samples,
      ahead_of_merge,
    )

    next = band.blocks.get(position + 1) else block
    next_block = feeds[next.output][next.start..]
    ahead_of_scatter = lookahead.for_reordering(panel, frame_width, next_block, depth)
    wire.scatter(panel, frame_width, band.top, edit rows, ahead_of_scatter)
    prove steps * depth * size == panel.model.block_size(depth)
    proof wire_shows(
      feeds[block.output][block.start..][..steps * depth * size],
      wire.samples,
      panel,
      depth,
      rows,
      frame_width,
      band.top,
      band.bottom,
    )
    proof one_more_block_is_drawn(plan, band, position, feeds, before, rows)
  }
}
