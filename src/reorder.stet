// Moves a panel's pixels between a frame and wire order, which is by scan step, then by row within
// the step, then by color, and then by the panel's own column. Each line is padded to a multiple of
// 8 samples, so a sample in wire order stands for one bit of each plane.

import ./vectors
import ./wall { Length, Model, Panel, colors, max_length }

const lanes = 16

type Tile = [[u16; lanes]; 8]

const blank_tile: Tile = [[0; lanes]; 8]

// A panel's rows are too short, and too far apart in the frame, for the processor to see the next
// one coming. So each is asked for this many rows early.
const rows_ahead = 8
const samples_per_cache_line = 32

// The samples from one row of a frame to the next, going down or up.
type Stride = Int where -colors * max_length <= it <= colors * max_length

// The samples in one of the model's panels, with its padding.
pub fn wire_size(model: Model) -> Size { 8 * model.block_size(1) }

// Where one color of one of the panel's own rows starts, in wire order.
fn line_start(model: Model, row: Int, color: Int) -> Size {
  row_on_wire = row % model.scan_steps * model.rows_lit() + row / model.scan_steps
  (row_on_wire * colors + color) * 8 * model.line_size()
}

fn pixel_start(frame_width: Length, position: (Int, Int)) -> Size {
  (position.1 * frame_width + position.0) * colors
}

// The vector code needs a whole tile, since it finishes a line by overlapping the tile before.
fn is_smaller_than_tile(model: Model) -> Bool { model.width < lanes or colors * model.height < 8 }

// Copies the panel's pixels into `wire`, and leaves the padding as it was.
pub fn gather(frame: [u16], frame_width: Length, panel: Panel, edit wire: [u16]) {
  require wire.size == wire_size(panel.model)

  if is_smaller_than_tile(panel.model) {
    each_sample(frame_width, panel, (in_frame, on_wire) => { wire[on_wire] = frame[in_frame] })
  } else if panel.is_sideways() {
    gather_columns(frame, frame_width, panel, edit wire)
  } else {
    gather_rows(frame, frame_width, panel, edit wire)
  }
}

// Undoes `gather`, for the part of the panel that's in `rows`, which are the frame's from `top` on.
// It leaves the rest of them as they were.
pub fn scatter(wire: [u16], panel: Panel, frame_width: Length, top: Size, edit rows: [u16]) {
  require wire.size == wire_size(panel.model)

  row_size = colors * frame_width
  first = max(top - panel.y, 0)
  end = min(top + rows.size / row_size - panel.y, panel.hung_height())
  corner = pixel_start(frame_width, (panel.x, panel.y + first - top))
  if is_smaller_than_tile(panel.model) or (panel.is_sideways() and end - first < lanes) {
    each_sample(frame_width, panel, (in_frame, on_wire) => {
      at = in_frame - top * row_size
      if 0 <= at < rows.size { rows[at] = wire[on_wire] }
    })
  } else if panel.is_sideways() {
    scatter_columns(wire, panel, first, end, frame_width, edit rows[corner..])
  } else {
    scatter_rows(wire, panel, first, end, frame_width, edit rows[corner..])
  }
}

// Visits each of the panel's samples, with its index in the frame and in wire order.
fn each_sample(frame_width: Length, panel: Panel, visit: fn(Size, Size)) {
  for row in 0..panel.model.height {
    for color in 0..colors {
      line = line_start(panel.model, row, color)
      for column in 0..panel.model.width {
        visit(pixel_start(frame_width, panel.frame_position(column, row)) + color, line + column)
      }
    }
  }
}

// For a panel whose rows are rows of the frame. Shuffles pull each row's colors apart.
simd fn gather_rows(frame: [u16], frame_width: Length, panel: Panel, edit wire: [u16]) {
  require not is_smaller_than_tile(panel.model)

  model = panel.model
  is_flipped = panel.rotation is :upside_down
  for down in 0..model.height {
    from = pixel_start(frame_width, (panel.x, panel.y + down))
    pixels = frame[from..from + colors * model.width]
    row = if is_flipped { model.height - 1 - down } else { down }
    to = line_start(model, row, 0)
    stride = 8 * model.line_size()
    edit lines = wire[to..to + colors * stride]
    for start in 0..model.width by lanes {
      across = min(start, model.width - lanes)
      ahead = from + colors * (rows_ahead * frame_width + across)
      frame.prefetch(ahead)
      frame.prefetch(ahead + samples_per_cache_line)
      for color in 0..colors {
        var line = [u16(0); lanes]
        if is_flipped {
          at = color * stride + model.width - lanes - across
          for k in 0..lanes { line[k] = pixels[colors * (across + lanes - 1 - k) + color] }
          for k in 0..lanes { lines[at + k] = line[k] }
        } else {
          at = color * stride + across
          for k in 0..lanes { line[k] = pixels[colors * (across + k) + color] }
          for k in 0..lanes { lines[at + k] = line[k] }
        }
      }
    }
  }
}

// Draws the panel's hung rows from `first` up to `end`. `frame` starts at the first of their
// pixels.
simd fn scatter_rows(
  wire: [u16],
  panel: Panel,
  first: Size,
  end: Size,
  frame_width: Length,
  edit frame: [u16],
) {
  require not is_smaller_than_tile(panel.model)

  model = panel.model
  is_flipped = panel.rotation is :upside_down
  for down in first..end {
    to = pixel_start(frame_width, (0, down - first))
    edit pixels = frame[to..to + colors * model.width]
    row = if is_flipped { model.height - 1 - down } else { down }
    from = line_start(model, row, 0)
    stride = 8 * model.line_size()
    lines = wire[from..from + colors * stride]
    for start in 0..model.width by lanes {
      across = min(start, model.width - lanes)
      var parts = [[u16(0); lanes]; colors]
      for color in 0..colors {
        if is_flipped {
          at = color * stride + model.width - lanes - across
          for k in 0..lanes { parts[color][k] = lines[at + lanes - 1 - k] }
        } else {
          for k in 0..lanes { parts[color][k] = lines[color * stride + across + k] }
        }
      }

      for k in 0..lanes {
        for color in 0..colors { pixels[colors * (across + k) + color] = parts[color][k] }
      }
    }
  }
}

// For a panel whose rows are columns of the frame. Each column of samples is one of its lines, so
// a transpose both turns the picture and pulls the colors apart.
simd fn gather_columns(frame: [u16], frame_width: Length, panel: Panel, edit wire: [u16]) {
  require not is_smaller_than_tile(panel.model)

  model = panel.model
  (origin, stride) = column_walk(frame_width, panel)
  all_lines = column_lines(panel)
  for strip in 0..colors * model.height by 8 {
    across = min(strip, colors * model.height - 8)
    lines = all_lines[across..across + 8]
    for start in 0..model.width by lanes {
      column = min(start, model.width - lanes)
      tile = load_strip(frame, origin + across + column * stride, stride)
      turned = vectors.transpose_samples(tile)
      for i in 0..8 {
        edit out = wire[lines[i] + column..lines[i] + column + lanes]
        for k in 0..lanes { out[k] = turned[i][k] }
      }
    }
  }
}

simd fn scatter_columns(
  wire: [u16],
  panel: Panel,
  first: Size,
  end: Size,
  frame_width: Length,
  edit frame: [u16],
) {
  require not is_smaller_than_tile(panel.model)

  model = panel.model
  count = end - first
  is_right = panel.rotation is :right
  skipped = if is_right { first } else { model.width - end }
  origin = if is_right { 0 } else { pixel_start(frame_width, (0, count - 1)) }
  stride = if is_right { colors * frame_width } else { -colors * frame_width }
  all_lines = column_lines(panel)
  for strip in 0..colors * model.height by 8 {
    across = min(strip, colors * model.height - 8)
    lines = all_lines[across..across + 8]
    for start in 0..count by lanes {
      column = min(start, count - lanes)
      var tile = blank_tile
      for i in 0..8 {
        from = lines[i] + skipped + column
        line = wire[from..from + lanes]
        for k in 0..lanes { tile[i][k] = line[k] }
      }

      at = origin + across + column * stride
      store_strip(vectors.transpose_samples(tile), edit frame, at, stride)
    }
  }
}

// Loads 8 samples from each of 16 rows. The first 8 rows go in the tile's first square.
inline fn load_strip(frame: [u16], at: Size, stride: Stride) -> Tile {
  require 0 <= at + 15 * stride <= frame.size - 8, at <= frame.size - 8

  var tile = blank_tile
  for i in 0..8 {
    near = at + i * stride
    far = at + (i + 8) * stride
    for k in 0..lanes {
      tile[i][k] = if k < 8 { frame[near + k] } else { frame[far + k - 8] }
    }
  }

  tile
}

inline fn store_strip(tile: Tile, edit frame: [u16], at: Size, stride: Stride) {
  require 0 <= at + 15 * stride <= frame.size - 8, at <= frame.size - 8

  for i in 0..8 {
    for k in 0..8 { frame[at + i * stride + k] = tile[i][k] }
    for k in 0..8 { frame[at + (i + 8) * stride + k] = tile[i][8 + k] }
  }
}

// Returns where a sideways panel's column 0 starts in the frame, and how far on each next one does.
fn column_walk(frame_width: Length, panel: Panel) -> (Size, Stride) {
  if panel.rotation is :right {
    (pixel_start(frame_width, (panel.x, panel.y)), colors * frame_width)
  } else {
    (pixel_start(frame_width, (panel.x, panel.y + panel.model.width - 1)), -colors * frame_width)
  }
}

// Returns the start of the line for each column of samples in a sideways panel, from left to right.
fn column_lines(panel: Panel) -> List<Size> {
  model = panel.model
  var lines = List<Size>()
  for across in 0..model.height {
    row = if panel.rotation is :right { model.height - 1 - across } else { across }
    red = line_start(model, row, 0)
    for color in 0..colors { lines.push(red + color * 8 * model.line_size()) }
  }

  lines
}
