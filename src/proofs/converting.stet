// Why the blocks that are written, a run at a time, show the frame.

part of feeds

// This joins the two stages, for previews too.
proof fn wire_shows(
  block: [u8],
  wire: [u16],
  panel: Panel,
  depth: Depth,
  rows: [u16],
  width: Int,
  top: Int,
  bottom: Int,
) {
  spec model = panel.model

  require planes.add_up_to(block, wire, model.scan_steps, model.plane_size(), depth)
  require reorder.matches_frame(wire, panel, rows, width, top, bottom)

  claim light.block_shows(block, panel, depth, rows, width, top, bottom)

  unfold reorder.matches_frame(wire, panel, rows, width, top, bottom)
  prove every column in 0..model.width {
    every row in 0..model.height {
      every color in 0..colors {
        wire.get(reorder.line_start(model, row, color) + column) is some(sample)
          and sample == light.led_ticks(block, model, depth, column, row, color)
      }
    }
  } by {
    step = row % model.scan_steps
    line = (row / model.scan_steps * colors + color) * model.line_size()
    reorder.line_is_in_plane(model, row, color)
    planes.sample_adds_up(
      block,
      wire,
      model.scan_steps,
      model.plane_size(),
      depth,
      step,
      8 * line + column,
    )
    prove (8 * line + column) / 8 == line + column / 8 and (8 * line + column) % 8 == column % 8
    unfold reorder.line_start(model, row, color)
    unfold light.led_ticks(block, model, depth, column, row, color)
  }
}

// The first `count` panels' blocks are right.
spec fn panels_show(plan: Plan, panels: [Panel], count: Int, blocks: [u8], frame: [u16]) -> Bool {
  opaque

  every position in 0..min(count, panels.size) {
    shows_panel(plan, blocks, wall.size_of(panels[..position], plan.depth), panels[position], frame)
  }
}

proof fn one_more_panel_shows(
  plan: Plan,
  panels: [Panel],
  count: Int,
  before: [u8],
  blocks: [u8],
  frame: [u16],
) {
  require 0 <= count < panels.size, panels_show(plan, panels, count, before, frame)

  spec panel = panels[count]
  spec at = wall.size_of(panels[..count], plan.depth)
  spec size = panel.model.block_size(plan.depth)

  require blocks.size == before.size,
    at + size <= blocks.size,
    every i in 0..at { blocks[i] == before[i] }
  require light.block_shows(
    blocks[at..][..size],
    panel,
    plan.depth,
    frame,
    plan.wall.width,
    0,
    panel.y + panel.hung_height(),
  )

  claim panels_show(plan, panels, count + 1, blocks, frame)
  claim wall.size_of(panels[..count + 1], plan.depth) == at + size

  light.one_more_block(panels, plan.depth, count)
  prove blocks[at..][..size] == blocks[at..at + size]
  prove light.block_shows(
    blocks[at..][..size],
    panel,
    plan.depth,
    frame,
    plan.wall.width,
    0,
    plan.wall.height,
  ) by {
    unfold light.block_shows(
      blocks[at..][..size],
      panel,
      plan.depth,
      frame,
      plan.wall.width,
      0,
      panel.y + panel.hung_height(),
    )
  }

  prove shows_panel(plan, blocks, at, panel, frame)
  prove every position in 0..count {
    shows_panel(plan, blocks, wall.size_of(panels[..position], plan.depth), panels[position], frame)
  } by {
    unfold panels_show(plan, panels, count, before, frame)
    start = wall.size_of(panels[..position], plan.depth)
    light.one_more_block(panels, plan.depth, position)
    light.sizes_add(panels, plan.depth, position + 1, count)
    light.same_block_shows(plan, before, start, blocks, start, panels[position], frame)
  }
}

spec fn run_shows(plan: Plan, run: Run, blocks: [u8], frame: [u16]) -> Bool {
  opaque

  panels = panels_of(plan.wall, run.chain)
  run.first <= run.end <= panels.size
    and panels_show(plan, panels[run.first..run.end], run.end - run.first, blocks, frame)
}

proof fn run_shows_panel(
  plan: Plan,
  chains: [Int],
  slot: Int,
  position: Int,
  run: Run,
  from: Int,
  to: Int,
  feed: [u8],
  frame: [u16],
) {
  require 0 <= slot < chains.size, chains[slot] == run.chain, run.first <= position < run.end

  spec panels = panels_of(plan.wall, chains[slot])

  require position < panels.size, from == start_of(plan.wall, plan.depth, chains, slot, run.first)
  require 0 <= from <= to <= feed.size, run_shows(plan, run, feed[from..to], frame)

  spec start = start_of(plan.wall, plan.depth, chains, slot, position)
  claim shows_panel(plan, feed, start, panels[position], frame)

  unfold run_shows(plan, run, feed[from..to], frame)
  own = panels[run.first..run.end]
  unfold panels_show(plan, own, run.end - run.first, feed[from..to], frame)
  prove own[..position - run.first] == panels[run.first..position]
    and own[position - run.first] == panels[position]
  light.blocks_follow(plan.wall, plan.depth, chains, slot, run.first, position)
  light.same_block_shows(plan, feed[from..to], start - from, feed, start, panels[position], frame)
}

proof fn runs_show_feed(
  plan: Plan,
  chains: [Int],
  runs: [Run],
  bounds: [Int],
  feed: [u8],
  frame: [u16],
) {
  require bounds.size == runs.size + 1,
    running.are_in_runs(runs, bounds, plan.wall, plan.depth, chains, chains.size, 0)
  require every index in 0..runs.size {
    0 <= bounds[index] <= bounds[index + 1] <= feed.size
      and run_shows(plan, runs[index], feed[bounds[index]..bounds[index + 1]], frame)
  }

  claim light.feed_shows(plan, chains, feed, frame)

  prove every slot in 0..chains.size {
    every position in 0..panels_of(plan.wall, chains[slot]).size {
      start = start_of(plan.wall, plan.depth, chains, slot, position)
      shows_panel(plan, feed, start, panels_of(plan.wall, chains[slot])[position], frame)
    }
  } by {
    prove running.is_in_a_run(runs, bounds, plan.wall, plan.depth, chains, slot, position)
    unfold running.is_in_a_run(runs, bounds, plan.wall, plan.depth, chains, slot, position)
    prove every index in 0..runs.size {
      if chains[slot] == runs[index].chain and runs[index].first <= position < runs[index].end {
        bounds[index] != start_of(plan.wall, plan.depth, chains, slot, runs[index].first)
      }
    } by {
      run_shows_panel(
        plan,
        chains,
        slot,
        position,
        runs[index],
        bounds[index],
        bounds[index + 1],
        feed,
        frame,
      )
    }
  }
}
