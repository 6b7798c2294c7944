// Facts about where the blocks are in a feed.

part of light

pub proof fn one_more_block(panels: [Panel], depth: Depth, position: Int) {
  require 0 <= position < panels.size
  claim size_of(panels[..position + 1], depth)
    == size_of(panels[..position], depth) + panels[position].model.block_size(depth)
}

pub proof fn sizes_add(panels: [Panel], depth: Depth, first: Int, end: Int) {
  require 0 <= first <= end <= panels.size
  claim size_of(panels[..end], depth)
    == size_of(panels[..first], depth) + size_of(panels[first..end], depth)
}

pub proof fn feed_starts(setup: Wall, depth: Depth, chains: [Int]) {
  claim start_of(setup, depth, chains, 0, 0) == 0
}

pub proof fn blocks_follow(
  setup: Wall,
  depth: Depth,
  chains: [Int],
  slot: Int,
  first: Int,
  end: Int,
) {
  require 0 <= slot < chains.size

  spec panels = panels_of(setup, chains[slot])

  require 0 <= first <= end <= panels.size

  claim start_of(setup, depth, chains, slot, end)
    == start_of(setup, depth, chains, slot, first) + size_of(panels[first..end], depth)

  sizes_add(panels, depth, first, end)
}

pub proof fn next_block_follows(
  setup: Wall,
  depth: Depth,
  chains: [Int],
  slot: Int,
  position: Int,
) {
  require 0 <= slot < chains.size

  spec panels = panels_of(setup, chains[slot])

  require 0 <= position < panels.size

  claim start_of(setup, depth, chains, slot, position + 1)
    == start_of(setup, depth, chains, slot, position) + panels[position].model.block_size(depth)

  one_more_block(panels, depth, position)
}

pub proof fn next_chain_follows(setup: Wall, depth: Depth, chains: [Int], slot: Int) {
  require 0 <= slot < chains.size
  claim start_of(setup, depth, chains, slot + 1, 0)
    == start_of(setup, depth, chains, slot, panels_of(setup, chains[slot]).size)
}

// What a block shows depends only on its own bytes.
pub proof fn same_block_shows(
  plan: Plan,
  feed: [u8],
  start: Int,
  other: [u8],
  other_start: Int,
  panel: Panel,
  frame: [u16],
) {
  spec size = panel.model.block_size(plan.depth)

  require shows_panel(plan, feed, start, panel, frame)
  require if 0 <= start <= feed.size - size {
    0 <= other_start <= other.size - size
      and other[other_start..other_start + size] == feed[start..start + size]
  }

  claim shows_panel(plan, other, other_start, panel, frame)

  unfold shows_panel(plan, feed, start, panel, frame)
}
