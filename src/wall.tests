import sim

const tile = Model { width: 4, height: 2, scan_steps: 1, shortest_hold_ns: 0 }

fn wall_of(panels: [Panel]) -> Wall {
  chains = panels.map(panel => Chain { panels: [panel] })
  Wall { width: 10, height: 8, frame_rate: FrameRate { frames: 24 }, chains, outputs: [] }
}

fn first_of(chain: Size) -> PanelId { PanelId { chain, position: 0 } }

table top_row_ends(rotation: Rotation) -> ((Int, Int), (Int, Int)) {
  :upright     => ((10, 20), (13, 20))
  :right       => ((11, 20), (11, 23))
  :upside_down => ((13, 21), (10, 21))
  :left        => ((10, 23), (10, 20))
}

test "a panel's top row turns clockwise with it" {
  panel = Panel { model: tile, x: 10, y: 20, rotation: each(Rotation.all) }
  expect (panel.frame_position(0, 0), panel.frame_position(3, 0)) == top_row_ends(panel.rotation)
}

test "a panel that fits upright can stick out when it's turned" {
  check_layout(wall_of([Panel { model: tile, x: 6, y: 6 }]))
  turned = Panel { model: tile, x: 6, y: 6, rotation: :left }
  expect check_layout(wall_of([turned])) fails :off_frame(PanelId { chain: 0, position: 0 })
}

test "panels may touch, but not overlap" {
  corner = Panel { model: tile, x: 0, y: 0 }
  check_layout(wall_of([corner, Panel { ..corner, x: 4 }, Panel { ..corner, y: 2 }]))
  check_layout(wall_of([corner, Panel { ..corner, x: 3, y: 1 }])) catch e {
    expect e == :overlap(first_of(0), first_of(1))
    expect "{e}" == "panel 0 of chain 0 overlaps panel 0 of chain 1"
    return
  }

  panic("the overlap was accepted")
}

test "a layout is accepted exactly when each LED has a pixel to itself" (count: u8) {
  panels = List.filled_by(count % 5, _ => Panel {
    model: tile,
    x: Sim.below(9),
    y: Sim.below(8),
    rotation: Rotation.all[Sim.below(4)],
  })

  var pixels = Set<(Int, Int)>()
  for panel in panels {
    for led in 0..8 {
      (x, y) = panel.frame_position(led % 4, led / 4)
      if x < 10 and y < 8 { pixels.add((x, y)) }
    }
  }

  var is_accepted = true
  check_layout(wall_of(panels)) catch _ { is_accepted = false }
  expect is_accepted == (pixels.size == 8 * panels.size)
}

test "a wall that's filled at random takes each panel that has room" (_run: u64) {
  var panels = List<Panel>(), covered = Set<(Int, Int)>()
  for _ in 0..60 {
    model = Model { ..tile, width: 1 + Sim.below(4), height: 1 + Sim.below(4) }
    panel = Panel { model, x: Sim.below(7), y: Sim.below(5) }
    pixels = List.filled_by(model.width * model.height, led => {
      (panel.x + led % model.width, panel.y + led / model.width)
    })

    if pixels.any(pixel => covered.has(pixel)) {
      expect check_layout(wall_of(panels + [panel])) fails :overlap(_, _)
    } else {
      panels.push(panel)
      covered.extend(pixels)
      check_layout(wall_of(panels))
    }
  }
}
