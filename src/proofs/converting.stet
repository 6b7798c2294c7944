// Why the blocks that are written, a run at a time, show the frame.

part of feeds

// This joins the two stages, for previews too.
proof fn wire_shows(
  block: [u8],
  wire: [u16],
  panel: Panel,
  depth: Depth,
  rows: [u16],
  width: Int,
  top: Int,
  bottom: Int,
) {
  spec model = panel.model

  require planes.add_up_to(block, wire, model.scan_steps, model.plane_size(), depth)
  require reorder.matches_frame(wire, panel, rows, width, top, bottom)

  claim light.block_shows(block, panel, depth, rows, width, top, bottom)

  prove every column in 0..model.width {
    every row in 0..model.height {
      every color in 0..colors {
        wire.get(reorder.line_start(model, row, color) + column) is some(sample)
          and sample == light.led_ticks(block, model, depth, column, row, color)
      }
    }
  } by {
    step = row % model.scan_steps
    line = (row / model.scan_steps * colors + color) * model.line_size()
    planes.sample_adds_up(
      block,
      wire,
      model.scan_steps,
      model.plane_size(),
      depth,
      step,
      8 * line + column,
    )
  }
}

// The first `count` panels' blocks are right.
spec fn panels_show(plan: Plan, panels: [Panel], count: Int, blocks: [u8], frame: [u16]) -> Bool {
  opaque

  every position in 0..min(count, panels.size) {
    shows_panel(plan, blocks, wall.size_of(panels[..position], plan.depth), panels[position], frame)
  }
}

proof fn one_more_panel_shows(
  plan: Plan,
  panels: [Panel],
  count: Int,
  before: [u8],
  blocks: [u8],
  frame: [u16],
) {
  require 0 <= count < panels.size, panels_show(plan, panels, count, before, frame)

  spec panel = panels[count]
  spec at = wall.size_of(panels[..count], plan.depth)
  spec size = panel.model.block_size(plan.depth)

  require blocks.size == before.size,
    at + size <= blocks.size,
    every i in 0..at { blocks[i] == before[i] }
  require light.block_shows(
    blocks[at..][..size],
    panel,
    plan.depth,
    frame,
    plan.wall.width,
    0,
    panel.y + panel.hung_height(),
  )

  claim panels_show(plan, panels, count + 1, blocks, frame)
  claim wall.size_of(panels[..count + 1], plan.depth) == at + size

  prove every position in 0..count {
    shows_panel(plan, blocks, wall.size_of(panels[..position], plan.depth), panels[position], frame)
  }
}

spec fn run_shows(plan: Plan, run: Run, blocks: [u8], frame: [u16]) -> Bool {
  opaque

  panels = panels_of(plan.wall, run.chain)
  run.first <= run.end <= panels.size
    and panels_show(plan, panels[run.first..run.end], run.end - run.first, blocks, frame)
}

proof fn run_shows_panel(
  plan: Plan,
  chains: [Int],
  slot: Int,
  position: Int,
  run: Run,
  from: Int,
  to: Int,
  feed: [u8],
  frame: [u16],
) {
  require 0 <= slot < chains.size, chains[slot] == run.chain, run.first <= position < run.end

  spec panels = panels_of(plan.wall, chains[slot])

  require position < panels.size, from == start_of(plan.wall, plan.depth, chains, slot, run.first)
  require 0 <= from <= to <= feed.size, run_shows(plan, run, feed[from..to], frame)

  spec start = start_of(plan.wall, plan.depth, chains, slot, position)
  claim shows_panel(plan, feed, start, panels[position], frame)

  own = panels[run.first..run.end]
  unfold panels_show(plan, own, run.end - run.first, feed[from..to], frame)
  light.blocks_follow(plan.wall, plan.depth, chains, slot, run.first, position)
}

proof fn runs_show_feed(
  plan: Plan,
  chains: [Int],
  runs: [Run],
  bounds: [Int],
  feed: [u8],
  frame: [u16],
) {
  require bounds.size == runs.size + 1,
    running.are_in_runs(runs, bounds, plan.wall, plan.depth, chains, chains.size, 0)
  require every index in 0..runs.size {
    0 <= bounds[index] <= bounds[index + 1] <= feed.size
      and run_shows(plan, runs[index], feed[bounds[index]..bounds[index + 1]], frame)
  }

  claim light.feed_shows(plan, chains, feed, frame)

  prove every slot in 0..chains.size {
    every position in 0..panels_of(plan.wall, chains[slot]).size {
      start = start_of(plan.wall, plan.depth, chains, slot, position)
      shows_panel(plan, feed, start, panels_of(plan.wall, chains[slot])[position], frame)
    }
  } by {
    prove running.is_in_a_run(runs, bounds, plan.wall, plan.depth, chains, slot, position)
    prove every index in 0..runs.size {
      if chains[slot] == runs[index].chain and runs[index].first <= position < runs[index].end {
        bounds[index] != start_of(plan.wall, plan.depth, chains, slot, runs[index].first)
      }
    } by {
      run_shows_panel(
        plan,
        chains,
        slot,
        position,
        runs[index],
        bounds[index],
        bounds[index + 1],
        feed,
        frame,
      )
    }
  }
}
