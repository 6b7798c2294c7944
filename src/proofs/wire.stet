// Why a Wire's tables have the start of each line, and no two lines share a sample.

part of reorder

// The panel's own row that an entry of a table is for.
spec fn row_of(model: Model, is_downward: Bool, line: Int) -> Int {
  if is_downward { line / colors } else { model.height - 1 - line / colors }
}

spec fn are_lines_of(lines: [Size], model: Model, is_downward: Bool) -> Bool {
  opaque

  lines.size == colors * model.height and every line in 0..lines.size {
    lines[line] == line_start(model, row_of(model, is_downward, line), line % colors)
  }
}

spec fn step_of(model: Model, row: Int) -> Int {
  opaque

  claim if row >= 0 { 0 <= result <= row and result < model.scan_steps }

  row % model.scan_steps
}

// The table is right for the rows of earlier steps, and for this step's rows before `next`.
spec fn is_filled(lines: [Size], model: Model, is_downward: Bool, step: Int, next: Int) -> Bool {
  lines.size == colors * model.height and every line in 0..lines.size {
    row = row_of(model, is_downward, line)
    if step_of(model, row) < step or (step_of(model, row) == step and row < next) {
      lines[line] == line_start(model, row, line % colors)
    }
  }
}

spec fn has_lines(down: [Size], up: [Size], model: Model, step: Int, next: Int) -> Bool {
  is_filled(down, model, true, step, next) and is_filled(up, model, false, step, next)
}

proof fn lines_follow(model: Model, row: Int) {
  require row >= 0

  spec red = line_start(model, row, 0)
  claim line_start(model, row, 1) == red + 8 * model.line_size()
  claim line_start(model, row, 2) == red + 16 * model.line_size()
  claim line_start(model, row + model.scan_steps, 0) == red + 24 * model.line_size()
  claim step_of(model, row + model.scan_steps) == step_of(model, row)
}

proof fn one_more_row(
  down_before: [Size],
  up_before: [Size],
  down: [Size],
  up: [Size],
  model: Model,
  step: Int,
  row: Int,
) {
  require 0 <= row < model.height, step_of(model, row) == step
  require has_lines(down_before, up_before, model, step, row)
  require down.size == down_before.size, up.size == up_before.size
  require every line in 0..down.size {
    down[line]
      == if row_of(model, true, line) == row {
        line_start(model, row, line % colors)
      } else {
        down_before[line]
      }
  }

  require every line in 0..up.size {
    up[line]
      == if row_of(model, false, line) == row {
        line_start(model, row, line % colors)
      } else {
        up_before[line]
      }
  }

  claim has_lines(down, up, model, step, row + model.scan_steps)
}

// The samples in a line, with its padding.
spec fn Patch.padded(self) -> Int { (@length + 7) / 8 * 8 }

spec fn are_lines_apart(patch: Patch) -> Bool {
  opaque

  every a in 0..patch.lines.size {
    every b in 0..patch.lines.size {
      a == b
        or patch.lines[a] + patch.padded() <= patch.lines[b]
        or patch.lines[b] + patch.padded() <= patch.lines[a]
    }
  }
}

spec fn are_colors_together(patch: Patch) -> Bool {
  opaque

  patch.lines.size % colors == 0 and every line in 0..patch.lines.size {
    line % colors == 0 or patch.lines[line] == patch.lines[line - 1] + patch.padded()
  }
}

proof fn two_lines_are_apart(model: Model, row: Int, color: Int, other_row: Int, other_color: Int) {
  require 0 <= row < model.height,
    0 <= other_row < model.height,
    0 <= color < colors,
    0 <= other_color < colors
  require row != other_row or color != other_color

  spec gap = line_start(model, row, color) - line_start(model, other_row, other_color)
  claim gap >= 8 * model.line_size() or gap <= -8 * model.line_size()

  // Lines of one step follow each other, and those of different steps are in different planes.
  steps = model.scan_steps
  if row % steps == other_row % steps {
    (line, other) = (row / steps * colors + color, other_row / steps * colors + other_color)
    prove line != other
    scaling_keeps_order(line, other, model.line_size())
    scaling_keeps_order(other, line, model.line_size())
  } else {
    line_is_in_plane(model, row, color)
    line_is_in_plane(model, other_row, other_color)
    scaling_keeps_order(row % steps, other_row % steps, model.plane_size())
    scaling_keeps_order(other_row % steps, row % steps, model.plane_size())
  }
}

proof fn line_is_in_plane(model: Model, row: Int, color: Int) {
  require 0 <= row < model.height, 0 <= color < colors

  spec start = (row / model.scan_steps * colors + color) * model.line_size()
  claim 0 <= start <= model.plane_size() - model.line_size()
}

proof fn lines_are_laid_out(patch: Patch, model: Model, is_downward: Bool) {
  require are_lines_of(patch.lines, model, is_downward), patch.length == model.width
  claim are_lines_apart(patch), are_colors_together(patch)

  prove every a in 0..patch.lines.size {
    every b in 0..patch.lines.size {
      a == b
        or patch.lines[a] + patch.padded() <= patch.lines[b]
        or patch.lines[b] + patch.padded() <= patch.lines[a]
    }
  } by {
    two_lines_are_apart(
      model,
      row_of(model, is_downward, a),
      a % colors,
      row_of(model, is_downward, b),
      b % colors,
    )
  }
}

proof fn row_has_three_lines(patch: Patch, down: Int) {
  require are_colors_together(patch), 0 <= down < patch.lines.size / colors
  claim every color in 0..colors {
    patch.lines[colors * down + color]
      == patch.lines[colors * down] + line_at(color, patch.padded())
  }
}

// Where a color's line starts in its row. It has no product, which keeps the proofs linear.
spec fn line_at(color: Int, line_size: Int) -> Int {
  if color == 0 { 0 } else if color == 1 { line_size } else { 2 * line_size }
}

// This sample of a row is among the first n of one of its three lines.
spec fn is_in_lines(at: Int, line_size: Int, n: Int) -> Bool {
  0 <= at < n or 0 <= at - line_size < n or 0 <= at - 2 * line_size < n
}

// How far a line's column is from the patch's top or left, and also the other way round.
spec fn Patch.along(self, column: Int) -> Int {
  if @is_reversed { @length - 1 - column } else { column }
}

// The entry of a panel's table of lines for one color of one of its own rows.
spec fn line_of(panel: Panel, row: Int, color: Int) -> Int {
  colors * (if starts_with_row_0(panel) { row } else { panel.model.height - 1 - row }) + color
}
