import ./wall { Rotation }

const padding: u16 = 0xffff

fn model_of(width: Length, height: Length, scan_steps: Length) -> Model {
  Model { width, height, scan_steps, shortest_hold_ns: 0 }
}

// Each sample is its own index.
fn numbered_frame(width: Int, height: Int) -> List<u16> {
  List.filled_by(width * height * colors, i => u16(i))
}

fn gathered(frame: [u16], frame_width: Length, panel: Panel) -> Wire {
  var wire = Wire(panel.model)
  wire.samples.fill(padding)
  wire.gather(frame, frame_width, panel, lookahead.for_reordering(panel, frame_width, [], 16))
  wire
}

// The plain version. It visits each of the panel's samples, with its index in the frame and in wire
// order.
fn each_sample(frame_width: Length, panel: Panel, visit: fn(Int, Int)) {
  model = panel.model
  for row in 0..model.height {
    row_on_wire = row % model.scan_steps * model.rows_lit() + row / model.scan_steps
    for color in 0..colors {
      line = (row_on_wire * colors + color) * 8 * model.line_size()
      for column in 0..model.width {
        (x, y) = panel.frame_position(column, row)
        visit((y * frame_width + x) * colors + color, line + column)
      }
    }
  }
}

test "a step's rows come together, and each color has a padded line" {
  wire = gathered(numbered_frame(2, 3), 2, Panel { model: model_of(2, 3, 2), x: 0, y: 0 })
  lines = wire.samples[..96].chunks(8).map(line => line.filter(sample => sample != padding))
  expect lines[..6] == [[0, 3], [1, 4], [2, 5], [12, 15], [13, 16], [14, 17]]
  expect lines[6..] == [[6, 9], [7, 10], [8, 11], [], [], []]
}

test "the vector code agrees with moving one sample at a time" {
  rotation = each(Rotation.all)
  width = each(1, 7, 8, 9, 15, 16, 17, 24, 31, 32, 41, 64, 75)
  for height in [1, 2, 3, 8, 13] {
    // The panel reaches the frame's last sample.
    panel = Panel { model: model_of(width, height, 1 + height / 3), x: 3, y: 2, rotation }
    frame_width = 3 + panel.hung_width()
    frame = numbered_frame(frame_width, 2 + panel.hung_height())
    wire = gathered(frame, frame_width, panel)
    var expected = List.filled(wire.samples.size, padding)
    each_sample(frame_width, panel, (in_frame, on_wire) => { expected[on_wire] = frame[in_frame] })
    expect wire.samples == expected

    coming = lookahead.for_reordering(panel, frame_width, [], 16)
    var restored = List.filled(frame.size, padding), wanted = copy restored
    each_sample(frame_width, panel, (in_frame, _) => { wanted[in_frame] = frame[in_frame] })
    wire.scatter(panel, frame_width, 0, edit restored, coming)
    expect restored == wanted

    // It's the same in two bands, wherever they meet.
    for top in 3..2 + panel.hung_height() by 5 {
      restored.fill(padding)
      wire.scatter(panel, frame_width, 0, edit restored[..top * frame_width * colors], coming)
      wire.scatter(panel, frame_width, top, edit restored[top * frame_width * colors..], coming)
      expect restored == wanted
    }
  }
}
