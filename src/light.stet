// Says what light a feed puts on the wall, by the layout in README.md. Only claims use this, and it
// should never be merged with the code that it judges.

part proofs/light

import ./plans { Plan }
import ./wall { Depth, Model, Panel, PanelId, Wall, colors }

// A sample's or a byte's bit, counting from the lowest.
pub spec fn bit(word: u16, place: Int) -> Int {
  opaque

  claim 0 <= result <= 1

  if 0 <= place < 16 { Int((word >> place) & 1) } else { 0 }
}

// The ticks for which an LED is on, if plane p is held for 2^p. Its bit is at `place` in the byte
// `at` of the lowest plane, and the planes are `size` bytes apart.
pub spec fn ticks_on(planes: [u8], at: Int, place: Int, size: Int, depth: Int) -> Int {
  opaque

  if depth <= 0 { return 0 }
  top = depth - 1
  is_on = bit(planes.get(at + top * size) else 0, place) == 1
  ticks_on(planes, at, place, size, top) + if is_on { 1 << top } else { 0 }
}

// One color of the pixel at x and y, in a frame of this width.
pub spec fn sample_at(frame: [u16], width: Int, x: Int, y: Int, color: Int) -> u16? {
  opaque

  frame.get((y * width + x) * colors + color)
}

// The ticks for which a panel's block lights one color of the LED at its own column and row.
pub spec fn led_ticks(
  block: [u8],
  model: Model,
  depth: Depth,
  column: Int,
  row: Int,
  color: Int,
) -> Int {
  opaque

  step = row % model.scan_steps
  line = row / model.scan_steps * colors + color
  plane_size = model.rows_lit() * colors * model.line_size()
  at = step * plane_size * depth + line * model.line_size() + column / 8
  ticks_on(block, at, column % 8, plane_size, depth)
}

// Each of the panel's LEDs is on for as many ticks as the sample at its place says. This only looks
// at the frame's rows from `top` up to `bottom`, and `rows` start at `top`.
pub spec fn block_shows(
  block: [u8],
  panel: Panel,
  depth: Depth,
  rows: [u16],
  width: Int,
  top: Int,
  bottom: Int,
) -> Bool {
  opaque

  every column in 0..panel.model.width {
    every row in 0..panel.model.height {
      every color in 0..colors {
        (x, y) = panel.frame_position(column, row)
        if top <= y < bottom {
          sample_at(rows, width, x, y - top, color) is some(sample)
            and sample == led_ticks(block, panel.model, depth, column, row, color)
        }
      }
    }
  }
}

// The feed has a block for this panel at `start`, which shows its part of the frame.
pub spec fn shows_panel(plan: Plan, feed: [u8], start: Int, panel: Panel, frame: [u16]) -> Bool {
  opaque

  end = start + panel.model.block_size(plan.depth)
  0 <= start
    and end <= feed.size
    and block_shows(
      feed[start..end],
      panel,
      plan.depth,
      frame,
      plan.wall.width,
      0,
      plan.wall.height,
    )
}

pub spec fn panels_of(setup: Wall, chain: Int) -> [Panel] {
  if 0 <= chain < setup.chains.size { setup.chains[chain].panels } else { [] }
}

// Where a panel's block starts in the feed for `chains`. It's in the chain `chains[slot]`.
pub spec fn start_of(setup: Wall, depth: Depth, chains: [Int], slot: Int, position: Int) -> Int {
  opaque

  if not 0 <= slot <= chains.size { return 0 }
  panels = panels_of(setup, chains.get(slot) else -1)
  chains[..slot].sum(chain => wall.size_of(panels_of(setup, chain), depth))
    + wall.size_of(panels[..max(min(position, panels.size), 0)], depth)
}

pub spec fn feed_shows(plan: Plan, chains: [Int], feed: [u8], frame: [u16]) -> Bool {
  opaque

  every slot in 0..chains.size {
    every position in 0..panels_of(plan.wall, chains[slot]).size {
      start = start_of(plan.wall, plan.depth, chains, slot, position)
      shows_panel(plan, feed, start, panels_of(plan.wall, chains[slot])[position], frame)
    }
  }
}

// Each LED of the wall is on for as many ticks as the frame's sample at its place says.
pub spec fn feeds_show(plan: Plan, feeds: [List<u8>], frame: [u16]) -> Bool {
  feeds.size == plan.routes.size
    and every output, route in plan.routes { feed_shows(plan, route.chains, feeds[output], frame) }
}

pub spec fn is_black_between_panels(setup: Wall, frame: [u16]) -> Bool {
  opaque

  every x in 0..setup.width {
    every y in 0..setup.height {
      every color in 0..colors {
        setup.covers(x, y) or sample_at(frame, setup.width, x, y, color) == 0
      }
    }
  }
}

// The frame is just what the feeds put on the wall.
pub spec fn is_picture_of(plan: Plan, feeds: [List<u8>], frame: [u16]) -> Bool {
  frame.size == colors * plan.wall.width * plan.wall.height
    and feeds_show(plan, feeds, frame)
    and is_black_between_panels(plan.wall, frame)
}
