// Describes a wall: its panels, where and how they hang, and what they're plugged into.

part proofs/layout

// A frame this wide and tall would take 6 TB. The bound keeps each size and offset inside an Int.
pub const max_length = 1 << 20

// Red, green and blue, in that order.
pub const colors = 3

// A sample is a u16.
pub const deepest = 16

pub type Length = Int where 1 <= it <= max_length
pub type Coordinate = Int where 0 <= it < max_length

// The number of bits in each color's brightness, which is also the number of planes.
pub type Depth = Int where 1 <= it <= deepest

// How brightly a wall is lit, out of its full power.
pub type Percent = Int where 1 <= it <= 100

// A kind of panel, measured the right way up.
pub data Model {
  width: Length,
  height: Length,
  // 16 for a "1/16 scan" panel, whose step s lights the rows s, s + 16, s + 32 and so on.
  scan_steps: Length,
  // The briefest time for which the panel can light a plane.
  shortest_hold_ns: u32,
  // How long the panel has to be dark at the start of each scan step.
  dark_time_ns: u32 = 0,
}

// How far a panel is turned clockwise, as seen from the front.
pub type Rotation = upright | right | upside_down | left

// `x` and `y` are the frame's pixel at the panel's top left corner, as it hangs.
pub data Panel { model: Model, x: Coordinate, y: Coordinate, rotation: Rotation = :upright }

// The panels on one cable, starting with the one nearest the output.
pub data Chain { panels: List<Panel> }

// The rate is what's left for pixels, after the link's own headers. Its bound is 4 Tbit/s.
pub data Output { bits_per_second: Int where 0 <= it <= 1 << 42 }

// So many frames in so many seconds. Film's 23.976 is 24,000 in 1,001.
pub data FrameRate {
  frames: Int where 1 <= it <= 1 << 20,
  seconds: Int where 1 <= it <= 1 << 20 = 1,
}

// `width` and `height` are those of the frames that it shows.
pub data Wall {
  width: Length,
  height: Length,
  frame_rate: FrameRate,
  chains: List<Chain>,
  outputs: List<Output>,
  // How many times a second each panel should be scanned. It's always scanned once a frame or more.
  refresh_hz: Int where 0 <= it <= 1_000_000 = 0,
  // Dims the whole wall, by ending each hold early. That can cost depth, since no hold may be
  // briefer than its panel's shortest.
  brightness_percent: Percent = 100,
  // For each chain, the output that it's plugged into. With none, each plan chooses the outputs.
  cabling: List<Int>? = none,
}

// Names the panel `wall.chains[chain].panels[position]`.
pub data PanelId { chain: Size, position: Size }

PanelId is Shown {
  fn text(self) -> Text { "panel {@position} of chain {@chain}" }
}

pub type LayoutError = off_frame(PanelId) | overlap(PanelId, PanelId)

LayoutError is Shown {
  fn text(self) -> Text {
    match self {
      :off_frame(panel) => "{panel} sticks out of the frame"
      :overlap(first, second) => "{first} overlaps {second}"
    }
  }
}

pub type CablingError =
  | wrong_cabling_count(Size)  // The entries that there should be.
  | no_such_output(Size)       // The first chain whose output doesn't exist.

CablingError is Shown {
  fn text(self) -> Text {
    match self {
      :wrong_cabling_count(count) => "the cabling should have {count.with_noun("entry", "entries")}"
      :no_such_output(chain) => "chain {chain} is cabled to an output that doesn't exist"
    }
  }
}

// The number of rows that a scan step has room for. The last of them may be past the panel's edge.
pub fn Model.rows_lit(self) -> Length {
  claim (result - 1) * @scan_steps < @height <= result * @scan_steps

  @height.ceil_div(@scan_steps)
}

// The number of scan steps that have LEDs. Any others come after them.
pub fn Model.lit_steps(self) -> Length { min(@scan_steps, @height) }

// A line is one color of one row, with a bit for each LED, padded to whole bytes.
pub fn Model.line_size(self) -> Length {
  claim 8 * (result - 1) < @width <= 8 * result

  @width.ceil_div(8)
}

// The bytes in one plane of one scan step.
pub fn Model.plane_size(self) -> Size { @rows_lit() * colors * @line_size() }

// The bytes that the panel is sent for each frame.
pub fn Model.block_size(self, depth: Depth) -> Size { @scan_steps * depth * @plane_size() }

pub fn Chain.size(self, depth: Depth) -> Int {
  claim result == size_of(@panels, depth)

  @panels.sum(panel => panel.model.block_size(depth))
}

pub fn Panel.is_sideways(self) -> Bool { @rotation is :right | :left }

// The number of the frame's columns that the panel covers.
pub fn Panel.hung_width(self) -> Length {
  if @is_sideways() { @model.height } else { @model.width }
}

// The number of the frame's rows that the panel covers.
pub fn Panel.hung_height(self) -> Length {
  if @is_sideways() { @model.width } else { @model.height }
}

// The panel hangs in front of this pixel of the frame.
pub spec fn Panel.covers(self, x: Int, y: Int) -> Bool {
  @x <= x < @x + @hung_width() and @y <= y < @y + @hung_height()
}

// Returns the x and y in the frame of the LED at the panel's own column and row.
pub fn Panel.frame_position(self, column: Int, row: Int) -> (Int, Int) {
  require 0 <= column < @model.width, 0 <= row < @model.height
  claim @x <= result.0 < @x + @hung_width() and @y <= result.1 < @y + @hung_height()

  last_column = @model.width - 1
  last_row = @model.height - 1
  match @rotation {
    :upright => (@x + column, @y + row)
    :right => (@x + last_row - row, @y + column)
    :upside_down => (@x + last_column - column, @y + last_row - row)
    :left => (@x + row, @y + last_column - column)
  }
}

// No pixel is behind both panels.
pub spec fn are_apart(a: Panel, b: Panel) -> Bool {
  a.x + a.hung_width() <= b.x
    or b.x + b.hung_width() <= a.x
    or a.y + a.hung_height() <= b.y
    or b.y + b.hung_height() <= a.y
}

pub spec fn Wall.frames(self, panel: Panel) -> Bool {
  panel.x + panel.hung_width() <= @width and panel.y + panel.hung_height() <= @height
}

pub spec fn Wall.panel(self, id: PanelId) -> Panel? {
  opaque

  if id.chain < @chains.size { @chains[id.chain].panels.get(id.position) } else { none }
}

// Some panel hangs in front of this pixel of the frame.
pub spec fn Wall.covers(self, x: Int, y: Int) -> Bool {
  opaque

  any id: PanelId { @panel(id) is some(panel) and panel.covers(x, y) }
}

// Each panel is inside the frame, and apart from every other.
pub spec fn is_laid_out(wall: Wall) -> Bool {
  opaque

  every id: PanelId {
    if wall.panel(id) is some(panel) {
      wall.frames(panel) and every other_id: PanelId {
        if other_id != id and wall.panel(other_id) is some(other) { are_apart(panel, other) }
      }
    }
  }
}

// The wall does have this fault.
pub spec fn has_fault(wall: Wall, fault: LayoutError) -> Bool {
  match fault {
    :off_frame(id) => wall.panel(id) is some(panel) and not wall.frames(panel)
    :overlap(id, other_id) => id != other_id
      and wall.panel(id) is some(panel)
      and wall.panel(other_id) is some(other)
      and not are_apart(panel, other)
  }
}

type Hung = (PanelId, Panel)

// Two panels can't hang in one place, so an overlap is a slip that leaves a hole somewhere else.
pub fn check_layout(wall: Wall) fails LayoutError {
  claim succeeds == is_laid_out(wall)
  claim if fails fault { has_fault(wall, fault) }

  var hung = framed_panels(wall)
  spec unsorted = hung
  hung.sort_by(((_, panel)) => (panel.x, panel.y))
  proof order_is_ignored(wall, unsorted, hung)
  if find_overlap(hung) is some((first, second)) { fail :overlap(first.0, second.0) }
}

fn framed_panels(wall: Wall) -> List<Hung> fails LayoutError {
  claim if succeeds { lists_panels(result, wall, wall.chains.size, 0) }
  claim if fails fault { has_fault(wall, fault) }

  var hung = List<Hung>()
  for chain, cable in wall.chains {
    for position, panel in cable.panels {
      invariant lists_panels(hung, wall, chain, position)

      id = PanelId { chain, position }
      if panel.x + panel.hung_width() > wall.width { fail :off_frame(id) }
      if panel.y + panel.hung_height() > wall.height { fail :off_frame(id) }
      hung.push((id, panel))
    }
  }

  hung
}

// Sweeps from left to right. `front` has the last panel that was met at each height, from the top.
fn find_overlap(hung: [Hung]) -> (Hung, Hung)? {
  proved require every j in 0..hung.size {
    every i in 0..j { hung[i].1.x <= hung[j].1.x }
  }

  claim if result is none { are_all_apart(hung, hung.size) }
  claim if result is some((first, second)) {
    not are_apart(first.1, second.1)
      and any j in 0..hung.size { hung[j] == second and is_among(first, hung, j) }
  }

  var front = List<Hung>()
  for at, (id, panel) in hung {
    invariant is_front(front, hung, at) and are_all_apart(hung, at)

    first = front.partition_point(((_, other)) => other.y + other.hung_height() <= panel.y)
    end = front.partition_point(((_, other)) => other.y < panel.y + panel.hung_height())
    proof front_is_cut(front, hung, at, first, end)
    for index in first..end {
      invariant every i in first..index { right_of(front[i]) <= panel.x }

      (_, other) = front[index]
      if other.x + other.hung_width() > panel.x { return (front[index], (id, panel)) }
    }

    // The sweep has passed those panels, so no later one can overlap them.
    if first == end {
      front.insert(first, (id, panel))
    } else {
      front[first] = (id, panel)
      front.remove_range(first + 1, end)
    }
  }

  none
}

// The wall gives no cabling, or gives each chain an output that exists.
pub spec fn has_good_cabling(wall: Wall) -> Bool {
  if wall.cabling is some(cabling) {
    cabling.size == wall.chains.size and every output in cabling { 0 <= output < wall.outputs.size }
  } else {
    true
  }
}

// The wall's cabling does have this fault, and none that comes before it.
pub spec fn has_cabling_fault(wall: Wall, fault: CablingError) -> Bool {
  cabling = wall.cabling else return false
  match fault {
    :wrong_cabling_count(count) => count == wall.chains.size and cabling.size != count
    :no_such_output(chain) => chain < cabling.size == wall.chains.size
      and not 0 <= cabling[chain] < wall.outputs.size
      and every earlier in 0..chain { 0 <= cabling[earlier] < wall.outputs.size }
  }
}

pub fn check_cabling(wall: Wall) fails CablingError {
  claim succeeds == has_good_cabling(wall)
  claim if fails fault { has_cabling_fault(wall, fault) }

  cabling = wall.cabling else return
  if cabling.size != wall.chains.size { fail :wrong_cabling_count(wall.chains.size) }
  for chain, output in cabling {
    if not 0 <= output < wall.outputs.size { fail :no_such_output(chain) }
  }
}

// The bytes in these panels' blocks.
pub spec fn size_of(panels: [Panel], depth: Depth) -> Int {
  opaque

  claim result >= 0

  panels.sum(panel => panel.model.block_size(depth))
}
