// Moves a panel's pixels between a frame and wire order, which is by scan step, then by row within
// the step, then by color, and then by the panel's own column. Each line is padded to a multiple of
// 8 samples, so a sample in wire order stands for one bit of each plane.

part proofs/wire, proofs/gathering, proofs/scattering

import ./light { sample_at }
import ./lookahead { ReorderLookahead }
import ./planes
import ./vectors
import ./wall { Depth, Length, Model, Panel, colors, max_length }

// The samples from one row of a frame to the next, going down or up.
type Stride = Int where -colors * max_length <= it <= colors * max_length

// Room for one panel's samples in wire order. Panels of one model can use it in turn.
pub type Wire {
  pub readonly model: Model,
  pub readonly plane_size: planes.PlaneSize,
  // Padding has to be dark, so `gather` never writes to it. There's a batch to spare at the end.
  pub samples: List<u16>,
  // Where each color of each of the panel's own rows starts: from its top, and from its bottom.
  lines_down: List<Size>,
  lines_up: List<Size>,
}
  claim @plane_size == @model.plane_size()
  claim are_lines_of(@lines_down, @model, true) and are_lines_of(@lines_up, @model, false)

// Where one color of one of the panel's own rows starts, in wire order.
pub spec fn line_start(model: Model, row: Int, color: Int) -> Int {
  opaque

  step = row % model.scan_steps
  line = row / model.scan_steps * colors + color
  8 * (step * model.plane_size() + line * model.line_size())
}

// Each of the panel's LEDs has the same sample on the wire as in the frame, as far as it's in the
// frame's rows from `top` up to `bottom`. `rows` start at `top`.
pub spec fn matches_frame(
  wire: [u16],
  panel: Panel,
  rows: [u16],
  frame_width: Int,
  top: Int,
  bottom: Int,
) -> Bool {
  opaque

  every column in 0..panel.model.width {
    every row in 0..panel.model.height {
      every color in 0..colors {
        (x, y) = panel.frame_position(column, row)
        if top <= y < bottom {
          sample_at(rows, frame_width, x, y - top, color)
            == wire.get(line_start(panel.model, row, color) + column)
        }
      }
    }
  }
}

pub spec fn only_panel_differs(
  rows: [u16],
  before: [u16],
  panel: Panel,
  frame_width: Int,
  top: Int,
  bottom: Int,
) -> Bool {
  opaque

  every x in 0..frame_width {
    every y in top..bottom {
      every color in 0..colors {
        panel.covers(x, y)
          or sample_at(rows, frame_width, x, y - top, color)
            == sample_at(before, frame_width, x, y - top, color)
      }
    }
  }
}

pub fn Wire.new(model: Model) -> Wire {
  claim result.model == model

  var lines_down = List.filled(colors * model.height, Size(0)), lines_up = copy lines_down
  plane_size = model.plane_size()
  for step in 0..min(model.scan_steps, model.height) {
    var line = 8 * step * plane_size, row = step
    while row < model.height {
      invariant row >= 0 and step_of(model, row) == step and line == line_start(model, row, 0)

      proof lines_follow(model, row)
      spec (down_before, up_before) = (lines_down, lines_up)
      for color in 0..colors {
        lines_down[colors * row + color] = line
        lines_up[colors * (model.height - 1 - row) + color] = line
        line += 8 * model.line_size()
      }

      proof one_more_row(down_before, up_before, lines_down, lines_up, model, step, row)
      row += model.scan_steps
    }
  }

  samples = List.filled(8 * model.scan_steps * plane_size + planes.batch_samples, u16(0))
  Wire { model, plane_size, samples, lines_down, lines_up }
}

// How some of a panel's lines lie in a frame, from its top left pixel there.
type Patch {
  lines: [Size],      // Where each starts on the wire, from the frame's top or its left.
  length: Length,     // The samples in each.
  is_reversed: Bool,  // They run leftward or upward in the frame.
  stride: Stride,
  coming: ReorderLookahead,
}

// Copies the panel's pixels from the frame.
pub fn Wire.gather(
  edit self,
  frame: [u16],
  frame_width: Length,
  panel: Panel,
  coming: ReorderLookahead,
) {
  require panel.model == @model
  claim @model == old @model
  claim matches_frame(@samples, panel, frame, frame_width, 0, panel.y + panel.hung_height())

  area = frame[(panel.y * frame_width + panel.x) * colors..]
  patch = Patch {
    lines: if starts_with_row_0(panel) { @lines_down[..] } else { @lines_up[..] },
    length: @model.width,
    is_reversed: is_reversed(panel),
    stride: colors * frame_width,
    coming,
  }

  proof lines_are_laid_out(patch, @model, starts_with_row_0(panel))
  match (panel.is_sideways(), lanes_for(patch, panel)) {
    (true, 32) => gather_columns<32>(area, patch, edit @samples)
    (true, 16) => gather_columns<16>(area, patch, edit @samples)
    (true, 8) => gather_columns<8>(area, patch, edit @samples)
    (true, _) => gather_small_columns(area, patch, edit @samples)
    (false, 32) => gather_rows<32>(area, patch, edit @samples)
    (false, 16) => gather_rows<16>(area, patch, edit @samples)
    (false, 8) => gather_rows<8>(area, patch, edit @samples)
    (false, _) => gather_rows<1>(area, patch, edit @samples)
  }

  proof gathered_matches_frame(@samples, patch, panel, frame, frame_width)
}

// Undoes `gather`, for the part of the panel that's in `rows`, which are the frame's from `top` on.
// It leaves the rest of them as they were.
pub fn Wire.scatter(
  self,
  panel: Panel,
  frame_width: Length,
  top: Size,
  edit rows: [u16],
  coming: ReorderLookahead,
) {
  spec bottom = top + old rows.size / (colors * frame_width)
  require panel.model == @model
  proved require panel.x + panel.hung_width() <= frame_width, bottom <= max_length
  claim matches_frame(@samples, panel, rows, frame_width, top, bottom)
  claim only_panel_differs(rows, old rows, panel, frame_width, top, bottom)

  stride = colors * frame_width
  first = max(top - panel.y, 0)
  end = min(top + rows.size / stride - panel.y, panel.hung_height())
  edit area = rows[(panel.y + first - top) * stride + colors * panel.x..]

  // Leaving out some of the frame's rows shortens a sideways panel's lines, and drops another's.
  lines = if starts_with_row_0(panel) { @lines_down[..] } else { @lines_up[..] }
  (shown, skipped, length) = if panel.is_sideways() {
    (lines, if is_reversed(panel) { @model.width - end } else { first }, end - first)
  } else {
    (lines[colors * first..colors * end], 0, Int(@model.width))
  }

  wire = @samples[skipped..]
  patch = Patch { lines: shown, length, is_reversed: is_reversed(panel), stride, coming }
  proof if not panel.is_sideways() {
    some_rows_are_laid_out(patch, lines, @model, starts_with_row_0(panel), first, end)
  }

  match (panel.is_sideways(), lanes_for(patch, panel)) {
    (true, 32) => scatter_columns<32>(wire, patch, edit area)
    (true, 16) => scatter_columns<16>(wire, patch, edit area)
    (true, 8) => scatter_columns<8>(wire, patch, edit area)
    (true, _) => scatter_small_columns(wire, patch, edit area)
    (false, 32) => scatter_rows<32>(wire, patch, edit area)
    (false, 16) => scatter_rows<16>(wire, patch, edit area)
    (false, 8) => scatter_rows<8>(wire, patch, edit area)
    (false, _) => scatter_rows<1>(wire, patch, edit area)
  }

  proof scattered_matches_frame(
    @samples,
    lines,
    patch,
    panel,
    old rows,
    rows,
    frame_width,
    top,
    bottom,
  )
}

// The panel's own row 0 hangs at its top or its left.
fn starts_with_row_0(panel: Panel) -> Bool { panel.rotation is :upright | :left }

// The panel's own column 0 hangs at its right or its bottom.
fn is_reversed(panel: Panel) -> Bool { panel.rotation is :upside_down | :left }

// The vector code finishes a line by overlapping the vector before, so the line has to fill one.
fn lanes_for(patch: Patch, panel: Panel) -> Int {
  if patch.length < 8 or (panel.is_sideways() and patch.lines.size < 8) { return 1 }
  if patch.length < 16 { 8 } else if patch.length < 32 { 16 } else { 32 }
}

// Where n samples start in a line, if they're `offset` from its top or left end in the frame.
inline fn Patch.column(self, offset: Int, n: Int) -> Int {
  if @is_reversed { @length - n - offset } else { offset }
}

// For a sideways panel that's too small for vectors.
fn gather_small_columns(area: [u16], patch: Patch, edit wire: [u16]) {
  proved require are_lines_apart(patch)
  claim is_gathered(wire, patch, area, true, patch.length, 0, 0)

  for down in 0..patch.length {
    for across, line in patch.lines {
      invariant is_gathered(wire, patch, area, true, down, across, down + 1)

      wire[line + patch.column(down, 1)] = area[down * patch.stride + across]
    }
  }
}

fn scatter_small_columns(wire: [u16], patch: Patch, edit area: [u16]) {
  proved require patch.width(true) <= patch.stride
  claim is_scattered(area, old area, patch, wire, true, patch.length, 0, 0)

  for down in 0..patch.length {
    for across, line in patch.lines {
      invariant is_scattered(area, old area, patch, wire, true, down, across, down + 1)

      area[down * patch.stride + across] = wire[line + patch.column(down, 1)]
    }
  }
}

// For a panel whose rows are rows of the frame. Shuffles pull each row's colors apart.
simd fn gather_rows<n>(area: [u16], patch: Patch, edit wire: [u16]) {
  require 0 < n <= patch.length
  proved require are_lines_apart(patch), are_colors_together(patch)
  claim is_gathered(wire, patch, area, false, patch.length, 0, 0)

  var ahead = copy patch.coming
  Patch { lines, length, stride, .. } = patch
  line_size = (length + 7) / 8 * 8
  for down in 0..lines.size / colors {
    spec before = wire
    pixels = area[down * stride..down * stride + colors * length]
    edit out = wire[lines[colors * down]..lines[colors * down] + colors * line_size]
    for start in 0..length by n {
      spec out_before = out
      across = min(start, length - n)
      ahead.pace(area, colors * n)
      var mixed = [[u16(0); n]; colors]
      for i in 0..colors {
        for k in 0..n { mixed[i][k] = pixels[colors * across + i * n + k] }
      }

      // Each direction has its own call, so that its shuffles are known when it's compiled.
      if patch.is_reversed {
        store_three(vectors.separate_colors(mixed, true), edit out, length - n - across, line_size)
      } else {
        store_three(vectors.separate_colors(mixed, false), edit out, across, line_size)
      }

      // Whichever way the row runs, each line now has its color of these n pixels.
      prove every color in 0..colors {
        every k in 0..n {
          out[line_at(color, line_size) + patch.column(across, n) + k]
            == pixels[colors * (across + if patch.is_reversed { n - 1 - k } else { k }) + color]
        }
      } by {
        cases patch.is_reversed
      }

      proof more_pixels_are_separated(out_before, out, patch, pixels, start, across, n)
    }

    proof one_more_row_is_gathered(before, wire, patch, area, down)
  }
}

// Stores three vectors, whose starts are `spacing` apart. They may be a row's lines on the wire, or
// lie end to end as n pixels of the frame.
inline fn store_three<n>(parts: [[u16; n]; colors], edit out: [u16], at: Size, spacing: Size) {
  require at + 2 * spacing + n <= out.size
  proved require n <= spacing
  claim every color in 0..colors {
    every k in 0..n { out[line_at(color, spacing) + at + k] == parts[color][k] }
  }

  claim every i in 0..out.size { is_in_lines(i - at, spacing, n) or out[i] == (old out)[i] }

  for color in 0..colors {
    for k in 0..n { out[color * spacing + at + k] = parts[color][k] }
  }
}

simd fn scatter_rows<n>(wire: [u16], patch: Patch, edit area: [u16]) {
  require 0 < n <= patch.length
  proved require patch.width(false) <= patch.stride, are_colors_together(patch)
  claim is_scattered(area, old area, patch, wire, false, patch.height(false), 0, 0)

  var ahead = copy patch.coming
  Patch { lines, length, stride, .. } = patch
  line_size = (length + 7) / 8 * 8
  for down in 0..lines.size / colors {
    source = wire[lines[colors * down]..lines[colors * down] + colors * line_size]
    for start in 0..length by n {
      invariant is_scattered(area, old area, patch, wire, false, down, colors * start, down + 1)

      spec before = area
      across = min(start, length - n)
      ahead.pace(area, colors * n)
      to = down * stride + colors * across
      edit pixels = area[to..to + colors * n]
      column = patch.column(across, n)
      var parts = [[u16(0); n]; colors]
      for color in 0..colors {
        for k in 0..n { parts[color][k] = source[color * line_size + column + k] }
      }

      prove every color in 0..colors {
        every k in 0..n {
          parts[color][k] == source[line_at(color, line_size) + column + k]
        }
      }

      // Each direction has its own call, so that its shuffles are known when it's compiled.
      if patch.is_reversed {
        store_three(vectors.mix_colors(parts, true), edit pixels, 0, spacing: n)
      } else {
        store_three(vectors.mix_colors(parts, false), edit pixels, 0, spacing: n)
      }

      spec mixed = vectors.mix_colors(parts, patch.is_reversed)
      prove every i in 0..colors * n {
        patch.on_wire(wire, false, down, colors * across + i) == pixels[i]
      } by {
        prove pixels[i] == mixed[i / n][i % n]
        prove pixels[i]
          == parts[i % colors][if patch.is_reversed { n - 1 - i / colors } else { i / colors }]
        row_is_on_wire(patch, wire, down, across + i / colors, i % colors)
      }

      proof pixels_are_painted(before, area, patch, wire, down, colors * across, colors * n)
    }
  }
}

// For a panel whose rows are columns of the frame. Each column of samples is one of its lines, so
// a transpose both turns the picture and pulls the colors apart.
simd fn gather_columns<n>(area: [u16], patch: Patch, edit wire: [u16]) {
  require n > 0, n % 8 == 0, n <= patch.length, patch.lines.size >= 8
  proved require are_lines_apart(patch)
  claim is_gathered(wire, patch, area, true, patch.length, 0, 0)

  var ahead = copy patch.coming
  Patch { lines, length, .. } = patch
  for start in 0..length by n {
    invariant is_gathered(wire, patch, area, true, start, 0, 0)

    down = min(start, length - n)
    (origin, step) = patch.column_walk(down, n)
    column = patch.column(down, n)
    for strip in 0..lines.size by 8 {
      across = min(strip, lines.size - 8)
      ahead.pace(area, 8 * n)
      turned = vectors.transpose_samples(load_strip<n>(area, origin + across, step))
      prove every i in 0..8 {
        every k in 0..n {
          patch.in_area(area, true, across + i, column + k) == turned[i][k]
        }
      } by {
        walk_finds_sample(patch, area, down, n, across, i, k)
      }

      for i in 0..8 {
        invariant is_gathered(wire, patch, area, true, start, across + i, down + n)

        edit out = wire[lines[across + i] + column..lines[across + i] + column + n]
        for k in 0..n { out[k] = turned[i][k] }
      }
    }
  }
}

simd fn scatter_columns<n>(wire: [u16], patch: Patch, edit area: [u16]) {
  require n > 0, n % 8 == 0, n <= patch.length, patch.lines.size >= 8
  proved require patch.width(true) <= patch.stride
  claim is_scattered(area, old area, patch, wire, true, patch.length, 0, 0)

  var ahead = copy patch.coming
  Patch { lines, length, .. } = patch
  for start in 0..length by n {
    down = min(start, length - n)
    (origin, step) = patch.column_walk(down, n)
    column = patch.column(down, n)
    for strip in 0..lines.size by 8 {
      invariant is_scattered(area, old area, patch, wire, true, start, strip, down + n)

      spec before = area
      across = min(strip, lines.size - 8)
      ahead.pace(area, 8 * n)
      var tile = [[u16(0); n]; 8]
      for i in 0..8 {
        invariant every done in 0..i {
          every k in 0..n {
            in_line(wire, patch, across + done, column + k) == tile[done][k]
          }
        }

        line = wire[lines[across + i] + column..lines[across + i] + column + n]
        for k in 0..n { tile[i][k] = line[k] }
      }

      store_strip(vectors.transpose_samples(tile), edit area, origin + across, step)

      proof strip_is_painted(before, area, patch, wire, down, n, across)
    }
  }
}

// For the n rows of the frame from `down` on, returns where the first of them in wire order starts,
// and how far on each next one does.
inline fn Patch.column_walk(self, down: Int, n: Int) -> (Int, Stride) {
  if @is_reversed { ((down + n - 1) * @stride, -@stride) } else { (down * @stride, @stride) }
}

// Loads 8 samples from each of n rows. The first 8 rows go in the tile's first square.
inline fn load_strip<n>(frame: [u16], at: Size, stride: Stride) -> [[u16; n]; 8] {
  require n > 0, n % 8 == 0
  require 0 <= at + (n - 1) * stride <= frame.size - 8, at <= frame.size - 8
  claim every i in 0..8 {
    every k in 0..n {
      in_strip(frame, at, stride, k / 8 * 8 + i, k % 8) == result[i][k]
    }
  }

  var tile = [[u16(0); n]; 8]
  for i in 0..8 {
    for square in 0..n / 8 {
      invariant every done in 0..i + 1 {
        every k in 0..n {
          if done < i or k < 8 * square {
            in_strip(frame, at, stride, k / 8 * 8 + done, k % 8) == tile[done][k]
          }
        }
      }

      from = at + (8 * square + i) * stride
      for k in 0..8 { tile[i][8 * square + k] = frame[from + k] }
      prove every k in 0..8 {
        in_strip(frame, at, stride, 8 * square + i, k) == tile[i][8 * square + k]
      }
    }
  }

  tile
}

inline fn store_strip<n>(tile: [[u16; n]; 8], edit frame: [u16], at: Size, stride: Stride) {
  require n > 0, n % 8 == 0
  require 0 <= at + (n - 1) * stride <= frame.size - 8, at <= frame.size - 8
  proved require stride.abs() >= 8
  claim every row in 0..n {
    every k in 0..8 {
      in_strip(frame, at, stride, row, k) == tile[row % 8][row / 8 * 8 + k]
    }
  }

  claim only_strip_differs(frame, old frame, at, stride, n)

  for square in 0..n / 8 {
    for i in 0..8 {
      invariant every row in 0..8 * square + i {
        every k in 0..8 {
          in_strip(frame, at, stride, row, k) == tile[row % 8][row / 8 * 8 + k]
        }
      }

      spec before = frame
      to = at + (8 * square + i) * stride
      for k in 0..8 { frame[to + k] = tile[i][8 * square + k] }
      proof one_more_row_of_strip(old frame, before, frame, at, stride, 8 * square + i)
    }
  }
}
