// Why gathering gives each LED the sample at its own place in the frame.

part of reorder

// The sample of the area that belongs at this column of this line.
spec fn Patch.in_area(self, area: [u16], is_sideways: Bool, line: Int, column: Int) -> u16? {
  opaque

  if is_sideways {
    area.get(@along(column) * @stride + line)
  } else {
    area.get(line / colors * @stride + colors * @along(column) + line % colors)
  }
}

// All the lines are right as far as `done` from the patch's top or left, and the first `lines` of
// them as far as `further`.
spec fn is_gathered(
  wire: [u16],
  patch: Patch,
  area: [u16],
  is_sideways: Bool,
  done: Int,
  lines: Int,
  further: Int,
) -> Bool {
  every line in 0..patch.lines.size {
    every column in 0..patch.length {
      if patch.along(column) < done or (line < lines and patch.along(column) < further) {
        has_sample(wire, patch, area, is_sideways, line, column)
      }
    }
  }
}

spec fn has_sample(
  wire: [u16],
  patch: Patch,
  area: [u16],
  is_sideways: Bool,
  line: Int,
  column: Int,
) -> Bool {
  opaque

  0 <= line < patch.lines.size
    and 0 <= patch.lines[line] + column < wire.size
    and patch.in_area(area, is_sideways, line, column) == wire[patch.lines[line] + column]
}

spec fn in_strip(frame: [u16], at: Int, stride: Int, row: Int, k: Int) -> u16? {
  opaque

  frame.get(at + row * stride + k)
}

proof fn walk_finds_sample(
  patch: Patch,
  area: [u16],
  down: Int,
  n: Int,
  across: Int,
  i: Int,
  k: Int,
) {
  require 0 <= down, 0 <= k < n <= patch.length - down

  spec walk = patch.column_walk(down, n)
  claim in_strip(area, walk.0 + across, walk.1, k, i)
    == patch.in_area(area, true, across + i, patch.column(down, n) + k)
}

// A row's three lines have the colors of its first `done` pixels.
spec fn is_separated(out: [u16], patch: Patch, pixels: [u16], done: Int) -> Bool {
  opaque

  every color in 0..colors {
    every pixel in 0..min(done, patch.length) { has_color(out, patch, pixels, pixel, color) }
  }
}

spec fn has_color(out: [u16], patch: Patch, pixels: [u16], pixel: Int, color: Int) -> Bool {
  opaque

  out.get(line_at(color, patch.padded()) + patch.along(pixel)) == pixels.get(colors * pixel + color)
}

proof fn more_pixels_are_separated(
  before: [u16],
  out: [u16],
  patch: Patch,
  pixels: [u16],
  start: Int,
  across: Int,
  n: Int,
) {
  require 0 < n <= patch.length, start >= 0, across == min(start, patch.length - n)

  spec at = patch.column(across, n)

  require out.size == colors * patch.padded(),
    before.size == out.size,
    pixels.size == colors * patch.length
  require is_separated(before, patch, pixels, start)
  require every i in 0..out.size {
    is_in_lines(i - at, patch.padded(), n) or out[i] == before[i]
  }

  require every color in 0..colors {
    every k in 0..n {
      out[line_at(color, patch.padded()) + at + k]
        == pixels[colors * (across + if patch.is_reversed { n - 1 - k } else { k }) + color]
    }
  }

  claim is_separated(out, patch, pixels, start + n)
  claim if start + n >= patch.length { is_separated(out, patch, pixels, patch.length) }
}

proof fn one_more_row_is_gathered(
  before: [u16],
  wire: [u16],
  patch: Patch,
  area: [u16],
  down: Int,
) {
  require are_lines_apart(patch), are_colors_together(patch), 0 <= down < patch.lines.size / colors

  spec at = patch.lines[colors * down]
  spec end = at + colors * patch.padded()
  spec from = down * patch.stride

  require wire.size == before.size, end <= wire.size, 0 <= from <= area.size - colors * patch.length
  require is_gathered(before, patch, area, false, 0, colors * down, patch.length)
  require every i in 0..wire.size { at <= i < end or wire[i] == before[i] }
  require is_separated(wire[at..end], patch, area[from..from + colors * patch.length], patch.length)

  claim is_gathered(wire, patch, area, false, 0, colors * (down + 1), patch.length)

  row_has_three_lines(patch, down)
}

proof fn gathered_matches_frame(
  wire: [u16],
  patch: Patch,
  panel: Panel,
  frame: [u16],
  frame_width: Length,
) {
  spec corner = (panel.y * frame_width + panel.x) * colors

  require corner <= frame.size, are_lines_of(patch.lines, panel.model, starts_with_row_0(panel))
  require patch.length == panel.model.width,
    patch.is_reversed == is_reversed(panel),
    patch.stride == colors * frame_width
  require is_gathered(wire, patch, frame[corner..], panel.is_sideways(), patch.length, 0, 0)

  claim matches_frame(wire, panel, frame, frame_width, 0, panel.y + panel.hung_height())

  area = frame[corner..]
  prove every column in 0..panel.model.width {
    every row in 0..panel.model.height {
      every color in 0..colors {
        (x, y) = panel.frame_position(column, row)
        sample_at(frame, frame_width, x, y, color)
          == wire.get(line_start(panel.model, row, color) + column)
      }
    }
  } by {
    place = panel.frame_position(column, row)
    line = line_of(panel, row, color)
    prove has_sample(wire, patch, area, panel.is_sideways(), line, column)
    at = (place.1 - panel.y) * patch.stride + colors * (place.0 - panel.x) + color
    prove patch.in_area(area, panel.is_sideways(), line, column) == area.get(at) by {
      cases panel.rotation
    }

    prove corner + at == (place.1 * frame_width + place.0) * colors + color
    unfold sample_at(frame, frame_width, place.0, place.1, color)
  }
}
