// Why scattering puts each LED's sample at its own place in the frame, and changes no other.

part of reorder

// The samples that the patch has in each row of the frame.
spec fn Patch.width(self, is_sideways: Bool) -> Int {
  if is_sideways { @lines.size } else { colors * @length }
}

spec fn Patch.height(self, is_sideways: Bool) -> Int {
  if is_sideways { @length } else { @lines.size / colors }
}

spec fn in_row(area: [u16], stride: Int, down: Int, across: Int) -> u16? {
  opaque

  area.get(down * stride + across)
}

spec fn in_line(wire: [u16], patch: Patch, line: Int, column: Int) -> u16? {
  opaque

  wire.get((patch.lines.get(line) else 0) + column)
}

// The sample of the wire that belongs at this place in the area.
spec fn Patch.on_wire(self, wire: [u16], is_sideways: Bool, down: Int, across: Int) -> u16? {
  opaque

  if is_sideways {
    in_line(wire, self, across, @along(down))
  } else {
    in_line(wire, self, colors * down + across % colors, @along(across / colors))
  }
}

// The patch's first `done` rows are right, and so are the first `samples` of each row above
// `further`. What's outside the patch is as it was.
spec fn is_scattered(
  area: [u16],
  original: [u16],
  patch: Patch,
  wire: [u16],
  is_sideways: Bool,
  done: Int,
  samples: Int,
  further: Int,
) -> Bool {
  every down in 0..max_length {
    every across in 0..patch.stride {
      sample = in_row(area, patch.stride, down, across)
      if down >= patch.height(is_sideways) or across >= patch.width(is_sideways) {
        sample == in_row(original, patch.stride, down, across)
      } else if down < done or (down < further and across < samples) {
        sample == patch.on_wire(wire, is_sideways, down, across)
      } else {
        true
      }
    }
  }
}

// One rectangle has been copied from the wire, and nothing else has changed.
spec fn is_painted(
  before: [u16],
  area: [u16],
  patch: Patch,
  wire: [u16],
  is_sideways: Bool,
  top: Int,
  bottom: Int,
  left: Int,
  right: Int,
) -> Bool {
  every down in 0..max_length {
    every across in 0..patch.stride {
      in_row(area, patch.stride, down, across)
        == if top <= down < bottom and left <= across < right {
          patch.on_wire(wire, is_sideways, down, across)
        } else {
          in_row(before, patch.stride, down, across)
        }
    }
  }
}

proof fn pixels_are_painted(
  before: [u16],
  area: [u16],
  patch: Patch,
  wire: [u16],
  row: Int,
  left: Int,
  count: Int,
) {
  spec to = row * patch.stride + left

  require row >= 0,
    left >= 0,
    count >= 0,
    left + count <= patch.stride,
    area.size == before.size,
    to + count <= area.size
  require every i in 0..area.size { to <= i < to + count or area[i] == before[i] }
  require every i in 0..count {
    patch.on_wire(wire, false, row, left + i) == area[to..to + count][i]
  }

  claim is_painted(before, area, patch, wire, false, row, row + 1, left, left + count)
}

proof fn row_is_on_wire(patch: Patch, wire: [u16], down: Int, pixel: Int, color: Int) {
  require are_colors_together(patch),
    0 <= down < patch.lines.size / colors,
    0 <= pixel < patch.length,
    0 <= color < colors
  claim patch.on_wire(wire, false, down, colors * pixel + color)
    == wire.get(patch.lines[colors * down] + line_at(color, patch.padded()) + patch.along(pixel))
}

spec fn is_in_strip_row(i: Int, at: Int, stride: Int, row: Int) -> Bool {
  opaque

  at + row * stride <= i < at + row * stride + 8
}

spec fn only_strip_differs(frame: [u16], before: [u16], at: Int, stride: Int, rows: Int) -> Bool {
  opaque

  frame.size == before.size and every i in 0..frame.size {
    frame[i] == before[i] or any row in 0..rows { is_in_strip_row(i, at, stride, row) }
  }
}

proof fn one_more_row_of_strip(
  original: [u16],
  before: [u16],
  frame: [u16],
  at: Int,
  stride: Int,
  rows: Int,
) {
  spec to = at + rows * stride

  require rows >= 0,
    stride >= 8 or stride <= -8,
    0 <= to <= frame.size - 8,
    frame.size == before.size
  require only_strip_differs(before, original, at, stride, rows)
  require every i in 0..frame.size { to <= i < to + 8 or frame[i] == before[i] }

  claim only_strip_differs(frame, original, at, stride, rows + 1)
  claim every k in 0..8 { in_strip(frame, at, stride, rows, k) == frame[to + k] }
  claim every row in 0..rows {
    every k in 0..8 {
      in_strip(frame, at, stride, row, k) == in_strip(before, at, stride, row, k)
    }
  }
}

proof fn strip_is_painted(
  before: [u16],
  area: [u16],
  patch: Patch,
  wire: [u16],
  top: Int,
  n: Int,
  left: Int,
) {
  require top >= 0, 0 < n <= patch.length - top, 0 <= left <= patch.stride - 8

  spec walk = patch.column_walk(top, n)
  spec column = patch.column(top, n)

  require only_strip_differs(area, before, walk.0 + left, walk.1, n)
  require every row in 0..n {
    every k in 0..8 {
      in_strip(area, walk.0 + left, walk.1, row, k) == in_line(wire, patch, left + k, column + row)
    }
  }

  claim is_painted(before, area, patch, wire, true, top, top + n, left, left + 8)

  prove every down in 0..max_length {
    every across in 0..patch.stride {
      (top <= down < top + n and left <= across < left + 8)
        or in_row(area, patch.stride, down, across) == in_row(before, patch.stride, down, across)
    }
  } by {
    i = down * patch.stride + across
    prove every row in 0..n { not is_in_strip_row(i, walk.0 + left, walk.1, row) } by {
      other = patch.along(column + row)
      prove walk.0 + row * walk.1 == other * patch.stride
    }
  }
}

proof fn some_rows_are_laid_out(
  patch: Patch,
  lines: [Size],
  model: Model,
  is_downward: Bool,
  first: Int,
  end: Int,
) {
  require are_lines_of(lines, model, is_downward), patch.length == model.width
  require 0 <= first <= end,
    colors * end <= lines.size,
    patch.lines == lines[colors * first..colors * end]
  claim are_colors_together(patch)
}

// The patch is the part of the panel that's in the frame's rows from `top` up to `bottom`.
spec fn is_patch_of(
  patch: Patch,
  lines: [Size],
  panel: Panel,
  frame_width: Int,
  top: Int,
  bottom: Int,
) -> Bool {
  first = max(top - panel.y, 0)
  end = min(bottom - panel.y, panel.hung_height())
  are_lines_of(lines, panel.model, starts_with_row_0(panel))
    and patch.is_reversed == is_reversed(panel)
    and patch.stride == colors * frame_width
    and if panel.is_sideways() {
      patch.lines == lines and patch.length == end - first
    } else {
      first <= end
        and colors * end <= lines.size
        and patch.lines == lines[colors * first..colors * end]
        and patch.length == panel.model.width
    }
}

// The samples at the start of each line that are outside those rows.
spec fn skipped_samples(panel: Panel, top: Int, bottom: Int) -> Int {
  if not panel.is_sideways() { return 0 }
  if is_reversed(panel) {
    max(panel.y + panel.model.width - bottom, 0)
  } else {
    max(top - panel.y, 0)
  }
}

proof fn led_is_on_wire(
  samples: [u16],
  lines: [Size],
  patch: Patch,
  panel: Panel,
  frame_width: Int,
  top: Int,
  bottom: Int,
  column: Int,
  row: Int,
  color: Int,
) {
  require 0 <= column < panel.model.width, 0 <= row < panel.model.height, 0 <= color < colors

  spec skipped = skipped_samples(panel, top, bottom)
  spec place = panel.frame_position(column, row)

  require is_patch_of(patch, lines, panel, frame_width, top, bottom),
    skipped <= samples.size,
    top <= place.1 < bottom

  spec down = place.1 - max(top, panel.y)
  spec across = colors * (place.0 - panel.x) + color
  claim patch.on_wire(samples[skipped..], panel.is_sideways(), down, across)
    == samples.get(line_start(panel.model, row, color) + column)

  line = line_of(panel, row, color)
    - if panel.is_sideways() { 0 } else { colors * max(top - panel.y, 0) }
  prove column >= skipped and patch.lines.get(line) == lines[line_of(panel, row, color)]
}

proof fn scattered_matches_frame(
  samples: [u16],
  lines: [Size],
  patch: Patch,
  panel: Panel,
  before: [u16],
  rows: [u16],
  frame_width: Length,
  top: Int,
  bottom: Int,
) {
  spec skipped = skipped_samples(panel, top, bottom)
  spec first_y = max(top, panel.y)
  spec corner = (first_y - top) * patch.stride + colors * panel.x

  require is_patch_of(patch, lines, panel, frame_width, top, bottom), skipped <= samples.size
  require 0 <= top, bottom <= max_length, panel.x + panel.hung_width() <= frame_width
  require 0 <= corner <= rows.size, rows.size == before.size
  require every i in 0..corner { rows[i] == before[i] }
  require is_scattered(
    rows[corner..],
    before[corner..],
    patch,
    samples[skipped..],
    panel.is_sideways(),
    patch.height(panel.is_sideways()),
    0,
    0,
  )

  claim matches_frame(samples, panel, rows, frame_width, top, bottom)
  claim only_panel_differs(rows, before, panel, frame_width, top, bottom)

  prove every column in 0..panel.model.width {
    every row in 0..panel.model.height {
      every color in 0..colors {
        (x, y) = panel.frame_position(column, row)
        if top <= y < bottom {
          sample_at(rows, frame_width, x, y - top, color)
            == samples.get(line_start(panel.model, row, color) + column)
        }
      }
    }
  } by {
    led_is_on_wire(samples, lines, patch, panel, frame_width, top, bottom, column, row, color)
  }

  prove every x in 0..frame_width {
    every y in top..bottom {
      every color in 0..colors {
        panel.covers(x, y)
          or sample_at(rows, frame_width, x, y - top, color)
            == sample_at(before, frame_width, x, y - top, color)
      }
    }
  } by {
    // A pixel that's left of the panel is at the end of the area's row before.
    (down, across) = if x < panel.x {
      (y - first_y - 1, colors * (x + frame_width - panel.x) + color)
    } else {
      (y - first_y, colors * (x - panel.x) + color)
    }

    if down >= 0 {
      area_has_sample(rows, frame_width, x, y - top, color, corner, down, across)
    }
  }
}

proof fn area_has_sample(
  rows: [u16],
  frame_width: Length,
  x: Int,
  y: Int,
  color: Int,
  corner: Int,
  down: Int,
  across: Int,
) {
  spec stride = colors * frame_width

  require 0 <= corner <= rows.size, down >= 0, across >= 0
  require corner + down * stride + across == (y * frame_width + x) * colors + color

  claim sample_at(rows, frame_width, x, y, color) == in_row(rows[corner..], stride, down, across)
}
