// Facts about where the blocks are in a feed.

part of light

pub proof fn one_more_block(panels: [Panel], depth: Depth, position: Int) {
  require 0 <= position < panels.size
  claim wall.size_of(panels[..position + 1], depth)
    == wall.size_of(panels[..position], depth) + panels[position].model.block_size(depth)
}

pub proof fn sizes_add(panels: [Panel], depth: Depth, first: Int, end: Int) {
  require 0 <= first <= end <= panels.size
  claim wall.size_of(panels[..end], depth)
    == wall.size_of(panels[..first], depth) + wall.size_of(panels[first..end], depth)
}

pub proof fn feed_starts(setup: Wall, depth: Depth, chains: [Int]) {
  claim start_of(setup, depth, chains, 0, 0) == 0
}

pub proof fn blocks_follow(
  setup: Wall,
  depth: Depth,
  chains: [Int],
  slot: Int,
  first: Int,
  end: Int,
) {
  require 0 <= slot < chains.size

  spec panels = panels_of(setup, chains[slot])

  require 0 <= first <= end <= panels.size

  claim start_of(setup, depth, chains, slot, end)
    == start_of(setup, depth, chains, slot, first) + wall.size_of(panels[first..end], depth)

  sizes_add(panels, depth, first, end)
}

pub proof fn next_block_follows(
  setup: Wall,
  depth: Depth,
  chains: [Int],
  slot: Int,
  position: Int,
) {
  require 0 <= slot < chains.size

  spec panels = panels_of(setup, chains[slot])

  require 0 <= position < panels.size

  claim start_of(setup, depth, chains, slot, position + 1)
    == start_of(setup, depth, chains, slot, position) + panels[position].model.block_size(depth)
}

pub proof fn next_chain_follows(setup: Wall, depth: Depth, chains: [Int], slot: Int) {
  require 0 <= slot < chains.size
  claim start_of(setup, depth, chains, slot + 1, 0)
    == start_of(setup, depth, chains, slot, panels_of(setup, chains[slot]).size)
}

// Names a panel by where it's sent: in the chain `plan.routes[output].chains[slot]`.
pub spec data Place { output: Int, slot: Int, position: Int }

pub spec fn Place.is_in(self, plan: Plan) -> Bool {
  0 <= @output < plan.routes.size
    and 0 <= @slot < plan.routes[@output].chains.size
    and 0 <= @position < panels_of(plan.wall, plan.routes[@output].chains[@slot]).size
}

pub spec fn Place.panel(self, plan: Plan) -> Panel? {
  opaque

  claim (result is not none) == @is_in(plan)

  if @is_in(plan) {
    panels_of(plan.wall, plan.routes[@output].chains[@slot])[@position]
  } else {
    none
  }
}

pub spec fn Place.start(self, plan: Plan) -> Int {
  opaque

  if @is_in(plan) {
    start_of(plan.wall, plan.depth, plan.routes[@output].chains, @slot, @position)
  } else {
    0
  }
}

pub spec fn Place.is_before(self, output: Int, slot: Int, position: Int) -> Bool {
  @output < output
    or (@output == output and (@slot < slot or (@slot == slot and @position < position)))
}

spec fn Place.id(self, plan: Plan) -> PanelId {
  require @is_in(plan)

  PanelId { chain: plan.routes[@output].chains[@slot], position: @position }
}

// The panel is inside the frame, and its pixels count as covered.
pub spec fn is_on_wall(setup: Wall, panel: Panel) -> Bool {
  opaque

  setup.frames(panel) and any id: PanelId { setup.panel(id) == panel }
}

pub proof fn place_is_on_wall(plan: Plan, place: Place, panel: Panel) {
  require place.panel(plan) == panel
  claim is_on_wall(plan.wall, panel), plan.wall.frames(panel)

  place_has_id(plan, place)
}

proof fn place_has_id(plan: Plan, place: Place) {
  require place.is_in(plan)
  claim plan.wall.panel(place.id(plan)) == place.panel(plan)
}

pub proof fn places_are_apart(plan: Plan, place: Place, other_place: Place) {
  claim if place != other_place
      and place.panel(plan) is some(panel)
      and other_place.panel(plan) is some(other) {
    wall.are_apart(panel, other)
  }

  if place.is_in(plan) and other_place.is_in(plan) {
    place_has_id(plan, place)
    plans.chain_has_one_slot(plan, place.output, place.slot, other_place.output, other_place.slot)
  }
}

// The panel's own column and row for a pixel that it covers.
pub spec fn led_at(panel: Panel, x: Int, y: Int) -> (Int, Int) {
  opaque

  claim if panel.covers(x, y) {
    0 <= result.0 < panel.model.width
      and 0 <= result.1 < panel.model.height
      and panel.frame_position(result.0, result.1) == (x, y)
  }

  (across, down) = (x - panel.x, y - panel.y)
  (last_column, last_row) = (panel.model.width - 1, panel.model.height - 1)
  match panel.rotation {
    :upright => (across, down)
    :right => (down, last_row - across)
    :upside_down => (last_column - across, last_row - down)
    :left => (last_column - down, across)
  }
}

proof fn block_shows_one_sample(
  block: [u8],
  panel: Panel,
  depth: Depth,
  frame: [u16],
  other: [u16],
  width: Int,
  height: Int,
  x: Int,
  y: Int,
  color: Int,
) {
  require block_shows(block, panel, depth, frame, width, 0, height),
    block_shows(block, panel, depth, other, width, 0, height)
  require panel.covers(x, y), y < height, 0 <= color < colors
  claim sample_at(frame, width, x, y, color) == sample_at(other, width, x, y, color)

  (column, row) = led_at(panel, x, y)
  prove panel.frame_position(column, row) == (x, y)
}

proof fn feeds_show_one_sample(
  plan: Plan,
  feeds: [List<u8>],
  frame: [u16],
  other: [u16],
  id: PanelId,
  panel: Panel,
  x: Int,
  y: Int,
  color: Int,
) {
  require feeds_show(plan, feeds, frame), feeds_show(plan, feeds, other)
  require plan.wall.panel(id) == panel,
    panel.covers(x, y),
    y < plan.wall.height,
    0 <= color < colors
  claim sample_at(frame, plan.wall.width, x, y, color)
    == sample_at(other, plan.wall.width, x, y, color)

  plans.chain_is_sent(plan, id.chain)
  output = plan.routes.find_where(route => route.chains.has(id.chain)) else 0
  chains = plan.routes[output].chains
  slot = chains.find_where(chain => chain == id.chain) else 0
  start = start_of(plan.wall, plan.depth, chains, slot, id.position)
  prove shows_panel(plan, feeds[output], start, panel, frame)

  prove shows_panel(plan, feeds[output], start, panel, other)

  block = feeds[output][start..start + panel.model.block_size(plan.depth)]
  block_shows_one_sample(
    block, panel, plan.depth, frame, other, plan.wall.width, plan.wall.height, x, y, color,
  )
}

// The feeds settle every pixel that has a panel, since each panel has a block in one of them.
pub proof fn feeds_show_one_picture(plan: Plan, feeds: [List<u8>], frame: [u16], other: [u16]) {
  spec width = plan.wall.width

  require feeds_show(plan, feeds, frame), feeds_show(plan, feeds, other)

  claim every x in 0..width {
    every y in 0..plan.wall.height {
      every color in 0..colors {
        if plan.wall.covers(x, y) {
          sample_at(frame, width, x, y, color) == sample_at(other, width, x, y, color)
        }
      }
    }
  } by {
    prove every id: PanelId {
      not (plan.wall.panel(id) is some(panel) and panel.covers(x, y))
    } by {
      if plan.wall.panel(id) is some(found) {
        feeds_show_one_sample(plan, feeds, frame, other, id, found, x, y, color)
      }
    }
  }
}

proof fn ticks_fit_depth(planes: [u8], at: Int, place: Int, size: Int, depth: Int) {
  require 0 <= depth <= 16
  claim ticks_on(planes, at, place, size, depth) < 1 << depth

  if depth > 0 { ticks_fit_depth(planes, at, place, size, depth - 1) }
}

proof fn led_fits_depth(
  block: [u8],
  model: Model,
  depth: Depth,
  column: Int,
  row: Int,
  color: Int,
) {
  claim led_ticks(block, model, depth, column, row, color) < 1 << depth

  line = row / model.scan_steps * colors + color
  size = model.rows_lit() * colors * model.line_size()
  at = row % model.scan_steps * size * depth + line * model.line_size() + column / 8
  ticks_fit_depth(block, at, column % 8, size, depth)
}

pub proof fn shown_sample_fits_depth(
  plan: Plan,
  feeds: [List<u8>],
  frame: [u16],
  id: PanelId,
  panel: Panel,
  column: Int,
  row: Int,
  color: Int,
) {
  require feeds_show(plan, feeds, frame), plan.wall.panel(id) == panel
  require 0 <= column < panel.model.width, 0 <= row < panel.model.height, 0 <= color < colors

  spec pixel = panel.frame_position(column, row)
  claim sample_at(frame, plan.wall.width, pixel.0, pixel.1, color) is some(sample)
    and sample < 1 << plan.depth

  plans.chain_is_sent(plan, id.chain)
  output = plan.routes.find_where(route => route.chains.has(id.chain)) else 0
  chains = plan.routes[output].chains
  slot = chains.find_where(chain => chain == id.chain) else 0
  start = start_of(plan.wall, plan.depth, chains, slot, id.position)
  prove shows_panel(plan, feeds[output], start, panel, frame)
  prove plan.wall.frames(panel)

  block = feeds[output][start..start + panel.model.block_size(plan.depth)]
  led_fits_depth(block, panel.model, plan.depth, column, row, color)
}
