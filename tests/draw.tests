// Draws random walls, frames, feeds and shutters. These are only inputs, so they may ask a plan for
// anything, as `any_time` does for its holds.
import random { Rng }
import ../lightwall { Chain, Depth, FrameRate, Model, Output, Panel, Plan, Rotation, Shutter, Wall }
import ./slow_model { frame_ps }
import ./walls { gigabit }

// The side of a cell in `any_wall`'s grid.
const cell = 44

// A wall of mixed models and rotations. Its panels hang in the cells of a grid, in no order.
pub fn any_wall(edit rng: Rng) -> Wall {
  models = List.filled_by(2, _ => Model {
    width: 1 + rng.below(cell - 2),
    height: 1 + rng.below(cell - 2),
    scan_steps: 1 + rng.below(9),
    shortest_hold_ns: 0,
  })

  var chains = List.filled(1 + rng.below(4), Chain { panels: [] })
  var cells: List<Int> = [0, 1, 2, 3, 4, 5]
  rng.shuffle(edit cells)
  for at in cells[..1 + rng.below(6)] {
    panel = Panel {
      model: models[rng.below(2)],
      x: at % 3 * cell + rng.below(3),
      y: at / 3 * cell + rng.below(3),
      rotation: Rotation.all[rng.below(4)],
    }

    chains[rng.below(chains.size)].panels.push(panel)
  }

  outputs = List.filled(1 + rng.below(3), Output { bits_per_second: gigabit })
  Wall { width: 3 * cell, height: 2 * cell, frame_rate: FrameRate { frames: 24 }, chains, outputs }
}

// A wall that's cut up into staggered panels. None, one or several of them are then left out, so
// that some rows of the frame have gaps and others have none.
pub fn any_mosaic(width: Int, height: Int, edit rng: Rng) -> Wall {
  var panels = List<Panel>()
  cut_up(Area { x: 0, y: 0, width, height }, 2 + rng.below(5), edit rng, edit panels)
  rng.shuffle(edit panels)

  var chains = List.filled(1 + rng.below(3), Chain { panels: [] })
  for panel in panels[min(rng.below(4), panels.size)..] {
    chains[rng.below(chains.size)].panels.push(panel)
  }

  outputs = List.filled(1 + rng.below(3), Output { bits_per_second: gigabit })
  Wall { width, height, frame_rate: FrameRate { frames: 24 }, chains, outputs }
}

data Area { x: Int, y: Int, width: Int, height: Int }

fn cut_up(area: Area, levels: Int, edit rng: Rng, edit panels: List<Panel>) {
  Area { x, y, width, height } = area
  if levels == 0 or min(width, height) == 1 {
    rotation = Rotation.all[rng.below(4)]
    (columns, rows) = if rotation is :right | :left { (height, width) } else { (width, height) }
    scan_steps = 1 + rng.below(9)
    model = Model { width: columns, height: rows, scan_steps, shortest_hold_ns: 0 }
    panels.push(Panel { model, x, y, rotation })
  } else if rng.below(3) == 0 {
    left = 1 + rng.below(width - 1)
    cut_up(Area { ..area, width: left }, levels - 1, edit rng, edit panels)
    cut_up(Area { ..area, x: x + left, width: width - left }, levels - 1, edit rng, edit panels)
  } else {
    top = 1 + rng.below(height - 1)
    cut_up(Area { ..area, height: top }, levels - 1, edit rng, edit panels)
    cut_up(Area { ..area, y: y + top, height: height - top }, levels - 1, edit rng, edit panels)
  }
}

// Gives the wall a frame rate and a refresh rate of up to so many passes, and its panels one of two
// dark times. Half the time, it's dimmed too. It still fits at any depth, if it has no more than 9
// steps to a panel.
pub fn with_any_timing(take wall: Wall, most_passes: Int, edit rng: Rng) -> Wall {
  rate = FrameRate { frames: 20_000 + rng.below(10_000), seconds: 1001 }
  wall.frame_rate = rate
  wall.refresh_hz = rng.below(most_passes * rate.frames / rate.seconds) >> rng.below(8)

  dark_times = [0, 1].map(_ => u32(rng.below(3_000_000 / most_passes) * rng.below(3) / 2))
  for edit chain in wall.chains {
    for edit panel in chain.panels { panel.model.dark_time_ns = dark_times[rng.below(2)] }
  }

  if rng.below(2) == 0 { wall.brightness_percent = 1 + rng.below(99) }
  wall
}

// It often opens or closes at the edge of a frame or of a hold, or a picosecond to either side.
pub fn any_shutter(plan: Plan, edit rng: Rng) -> Shutter {
  opens_ps = any_time(plan, edit rng)
  length_ps = (any_time(plan, edit rng) - opens_ps).floor_mod(frame_ps(plan.wall))
  Shutter { opens_ps, length_ps: if rng.below(8) == 0 { frame_ps(plan.wall) } else { length_ps } }
}

fn any_time(plan: Plan, edit rng: Rng) -> Int {
  var time = rng.below(frame_ps(plan.wall)) * min(rng.below(4), 1)
  if rng.below(2) == 0 and plan.wall.chains[0].panels.first() is some(panel) {
    holds = plan.holds(0, 0, rng.below(plan.passes()), rng.below(panel.model.scan_steps))
    hold = holds[rng.below(holds.size)]
    time = hold.start_ps + rng.below(2) * hold.length_ps
  }

  (time + rng.below(3) - 1).floor_mod(frame_ps(plan.wall))
}

pub fn any_feeds(plan: Plan, edit rng: Rng) -> List<List<u8>> {
  plan.routes.map(route => List.filled_by(route.size, _ => u8(rng.below(256))))
}

pub fn any_frame(wall: Wall, depth: Depth, edit rng: Rng) -> List<u16> {
  List.filled_by(3 * wall.width * wall.height, _ => u16(rng.below(1 << depth)))
}
