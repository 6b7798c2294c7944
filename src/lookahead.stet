// Asks for memory before it's needed, which changes no result. A panel's rows are too short, and
// too far apart in the frame, for the processor to see the next one coming.
//
// Converting goes through a panel's rows, then its block of a feed, then the next panel's rows, and
// so on. Previewing is the same, but starts with a block. A lookahead keeps a steady lead along
// that path, so that memory is busy during both stages. A burst of requests would stall, and a much
// longer lead would push what's in use out of the cache.

import ./planes
import ./wall { Depth, Length, Panel, colors }

const samples_per_cache_line = 32

const lead_bytes = 8192
const lead_samples = 6144

// A sideways panel is read this many rows at a time, so a shorter lead would be none.
const least_sideways_lead = 32

// A place in the largest frame, or in its block, with room to add to it.
type Offset = Int where 0 <= it < 1 << 48

// Some rows of a frame and some bytes of a block, which are still to be asked for.
type Wanted {
  row_start: Size,
  rows_end: Offset,
  row_size: Offset,
  stride: Offset,
  across: Size = 0,
  byte: Size,
  bytes_end: Offset,
  // How far a block gets in the time that a frame gets through a cache line.
  bytes_per_line: Int where 0 <= it <= 64,
}

// Each stage's lookahead borrows the memory that the stage after it will need.
pub type ReorderLookahead { wanted: Wanted, next_block: [u8] }
pub type PlanesLookahead { wanted: Wanted, next_rows: [u16] }

// The rest of the panel's rows, counted from its top left pixel, and then the start of the block
// that's written or read next.
pub fn for_reordering(
  panel: Panel,
  frame_width: Length,
  next_block: [u8],
  depth: Depth,
) -> ReorderLookahead {
  stride = colors * frame_width
  wanted = Wanted {
    row_start: lead_rows(panel) * stride,
    rows_end: panel.hung_height() * stride,
    row_size: row_size(panel, frame_width),
    stride,
    byte: 0,
    bytes_end: min(lead_bytes, lit_bytes(panel, depth)),
    bytes_per_line: samples_per_cache_line * depth / 8,
  }

  ReorderLookahead { wanted, next_block }
}

// A panel is split after it's gathered, so the rows that come next are the next panel's.
pub fn for_splitting(
  panel: Panel,
  depth: Depth,
  next: Panel,
  frame: [u16],
  frame_width: Length,
) -> PlanesLookahead {
  wanted = block_then_rows(lit_bytes(panel, depth), depth, next, frame_width, 0)
  PlanesLookahead { wanted, next_rows: frame }
}

// A panel is merged before it's scattered, so the rows that come next are its own. `rows` are the
// frame's from `top` on.
pub fn for_merging(
  panel: Panel,
  depth: Depth,
  rows: [u16],
  frame_width: Length,
  top: Size,
) -> PlanesLookahead {
  wanted = block_then_rows(lit_bytes(panel, depth), depth, panel, frame_width, top)
  PlanesLookahead { wanted, next_rows: rows }
}

// The rest of a block, and then the first rows of `next`, counted from the frame's row `top`.
fn block_then_rows(
  block_size: Offset,
  depth: Depth,
  next: Panel,
  frame_width: Length,
  top: Size,
) -> Wanted {
  stride = colors * frame_width
  row_start = max(next.y - top, 0) * stride + colors * next.x
  Wanted {
    row_start,
    rows_end: row_start + lead_rows(next) * stride,
    row_size: row_size(next, frame_width),
    stride,
    byte: lead_bytes,
    bytes_end: block_size,
    bytes_per_line: samples_per_cache_line * depth / 8,
  }
}

// The size of the panel's block, apart from its padding, which would take a division to work out.
fn lit_bytes(panel: Panel, depth: Depth) -> Size {
  colors * panel.model.width * panel.model.height * depth / 8
}

// A row that starts in the middle of a cache line may reach into one more.
fn row_size(panel: Panel, frame_width: Length) -> Size {
  is_aligned = (panel.x | frame_width) % samples_per_cache_line == 0
  colors * panel.hung_width() + if is_aligned { 0 } else { samples_per_cache_line / 2 }
}

fn lead_rows(panel: Panel) -> Length {
  if colors * panel.model.width * panel.model.height <= lead_samples { return panel.hung_height() }
  least = if panel.is_sideways() { least_sideways_lead } else { 1 }
  min(max(lead_samples / (colors * panel.hung_width()), least), panel.hung_height())
}

// Keeps up with reordering that's about to go through so many of the frame's samples.
pub inline fn ReorderLookahead.pace(edit self, frame: [u16], samples: Size) {
  if @wanted.row_start < @wanted.rows_end {
    @wanted.ask_for_rows(frame, samples)
  } else if @wanted.byte < @wanted.bytes_end {
    @wanted.ask_for_bytes(@next_block, samples)
  }
}

// Keeps up with splitting or merging that's about to go through so many samples, up to a batch.
pub inline fn PlanesLookahead.pace(edit self, block: [u8], samples: Size) {
  if @wanted.byte < @wanted.bytes_end {
    // This asks for a whole batch even if there are fewer samples, since a constant count lets the
    // prefetches be unrolled. It only makes the lead grow, on a panel whose steps are that short.
    @wanted.ask_for_bytes(block, planes.batch_samples)
  } else if @wanted.row_start < @wanted.rows_end {
    @wanted.ask_for_rows(@next_rows, samples)
  }
}

// A row is asked for three cache lines at a time, which is a whole number of pixels.
inline fn Wanted.ask_for_rows(edit self, frame: [u16], samples: Size) {
  var owed = Int(samples)
  while owed > 0 {
    at = @row_start + min(@across, @row_size - 2 * samples_per_cache_line - 1)
    for line in 0..colors { frame.prefetch(at + line * samples_per_cache_line) }
    owed -= colors * samples_per_cache_line
    @across += colors * samples_per_cache_line
    if @across >= @row_size { (@row_start, @across) = (@row_start + @stride, 0) }
  }
}

inline fn Wanted.ask_for_bytes(edit self, block: [u8], samples: Size) {
  lines = (samples + samples_per_cache_line - 1) / samples_per_cache_line
  for line in 0..lines { block.prefetch(@byte + line * @bytes_per_line) }
  @byte += lines * @bytes_per_line
}
