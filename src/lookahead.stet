// Asks for memory before it's needed, which changes no result. A panel's rows are too short, and
// too far apart in the frame, for the processor to see the next one coming.
//
// Converting goes through a panel's rows, then its block of a feed, then the next panel's rows, and
// so on. Previewing is the same, but starts with a block. A Lookahead keeps a steady lead along
// that path, so that memory is busy during both stages. A burst of requests would stall, and a much
// longer lead would push what's in use out of the cache.

import ./wall { Depth, Length, Panel, colors }

const samples_per_cache_line = 32

const lead_bytes = 8192
const lead_samples = 6144

// A sideways panel is read this many rows at a time, so a shorter lead would be none.
const least_sideways_lead = 32

// A place in the largest frame, or in its block, with room to add to it.
type Offset = Int where 0 <= it < 1 << 48

// Some rows of a frame and some bytes of a block, which are still to be asked for.
pub type Lookahead {
  row_start: Size,
  rows_end: Offset,
  row_size: Offset,
  stride: Offset,
  across: Size = 0,
  byte: Size,
  bytes_end: Offset,
  // How far a block gets in the time that a frame gets through a cache line.
  bytes_per_line: Int where 0 <= it <= 64,
}

// For while the panel is reordered: the rest of its rows, and then the start of a block. The rows
// are counted from its top left pixel.
pub fn Lookahead.for_reordering(panel: Panel, frame_width: Length, depth: Depth) -> Lookahead {
  stride = colors * frame_width
  Lookahead {
    row_start: lead_rows(panel) * stride,
    rows_end: panel.hung_height() * stride,
    row_size: row_size(panel, frame_width),
    stride,
    byte: 0,
    bytes_end: min(lead_bytes, lit_bytes(panel, depth)),
    bytes_per_line: samples_per_cache_line * depth / 8,
  }
}

// For while the panel's planes are split or merged: the rest of its block, and then the first rows
// of `next`. The rows are counted from the frame's row `top`.
pub fn Lookahead.for_planes(
  panel: Panel,
  next: Panel,
  frame_width: Length,
  top: Size,
  depth: Depth,
) -> Lookahead {
  stride = colors * frame_width
  row_start = max(next.y - top, 0) * stride + colors * next.x
  Lookahead {
    row_start,
    rows_end: row_start + lead_rows(next) * stride,
    row_size: row_size(next, frame_width),
    stride,
    byte: lead_bytes,
    bytes_end: lit_bytes(panel, depth),
    bytes_per_line: samples_per_cache_line * depth / 8,
  }
}

// The size of the panel's block, apart from its padding, which would take a division to work out.
fn lit_bytes(panel: Panel, depth: Depth) -> Size {
  colors * panel.model.width * panel.model.height * depth / 8
}

// A row that starts in the middle of a cache line may reach into one more.
fn row_size(panel: Panel, frame_width: Length) -> Size {
  is_aligned = (panel.x | frame_width) % samples_per_cache_line == 0
  colors * panel.hung_width() + if is_aligned { 0 } else { samples_per_cache_line / 2 }
}

fn lead_rows(panel: Panel) -> Length {
  if colors * panel.model.width * panel.model.height <= lead_samples { return panel.hung_height() }
  least = if panel.is_sideways() { least_sideways_lead } else { 1 }
  min(max(lead_samples / (colors * panel.hung_width()), least), panel.hung_height())
}

// Keeps up with reordering that's about to go through so many of the frame's samples.
pub inline fn Lookahead.pace_reordering(edit self, frame: [u16], block: [u8], samples: Size) {
  if @row_start < @rows_end {
    @ask_for_rows(frame, samples)
  } else if @byte < @bytes_end {
    @ask_for_bytes(block, samples)
  }
}

// Keeps up with splitting or merging that's about to go through so many samples.
pub inline fn Lookahead.pace_planes(edit self, frame: [u16], block: [u8], samples: Size) {
  if @byte < @bytes_end {
    @ask_for_bytes(block, 512)
  } else if @row_start < @rows_end {
    @ask_for_rows(frame, samples)
  }
}

// A row is asked for three cache lines at a time, which is a whole number of pixels.
inline fn Lookahead.ask_for_rows(edit self, frame: [u16], samples: Size) {
  var owed = Int(samples)
  while owed > 0 {
    at = @row_start + min(@across, @row_size - 2 * samples_per_cache_line - 1)
    for line in 0..colors { frame.prefetch(at + line * samples_per_cache_line) }
    owed -= colors * samples_per_cache_line
    @across += colors * samples_per_cache_line
    if @across >= @row_size { (@row_start, @across) = (@row_start + @stride, 0) }
  }
}

inline fn Lookahead.ask_for_bytes(edit self, block: [u8], samples: Size) {
  lines = (samples + samples_per_cache_line - 1) / samples_per_cache_line
  for line in 0..lines { block.prefetch(@byte + line * @bytes_per_line) }
  @byte += lines * @bytes_per_line
}
