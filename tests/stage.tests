// Random walls, and a slow model of real panels that's written from README.md. The model calls none
// of the package's code, apart from asking the plan for its routes and hold times.
import random { Rng }
import ../lightwall {
  Chain, Depth, DepthError, FrameRate, Hold, Model, Output, Panel, Plan, Rotation, Shutter,
  SlowerDepth, Wall,
}

const cell = 44

// The picoseconds in a microsecond.
pub const micro = 1_000_000

pub const gigabit = 1_000_000_000

const film_rate = FrameRate { frames: 24_000, seconds: 1001 }

const film_model = Model {
  width: 176,
  height: 176,
  scan_steps: 22,
  shortest_hold_ns: 20,
  dark_time_ns: 500,
}

// One panel of two LEDs and two steps. At a depth of 3, it has 4 passes and a tick of 60 us.
pub fn small_wall(shortest_hold_ns: u32 = 0, dark_time_ns: u32 = 20_000) -> Wall {
  model = Model { width: 1, height: 2, scan_steps: 2, shortest_hold_ns, dark_time_ns }
  one_panel_wall(model, FrameRate { frames: 1000 }, 4000)
}

// One real panel, at film's frame rate.
pub fn film_wall(refresh_hz: Int, dark_time_ns: u32) -> Wall {
  one_panel_wall(Model { ..film_model, dark_time_ns }, film_rate, refresh_hz)
}

pub fn one_panel_wall(model: Model, frame_rate: FrameRate, refresh_hz: Int) -> Wall {
  Wall {
    width: model.width,
    height: model.height,
    frame_rate,
    chains: [Chain { panels: [Panel { model, x: 0, y: 0 }] }],
    outputs: [Output { bits_per_second: 1_000_000_000 }],
    refresh_hz,
  }
}

// Each chain is a column of panels, and each output sends so many bits a second.
pub fn column_wall(lengths: [Int], rates: [Int], model: Model = film_model) -> Wall {
  chains = List.filled_by(lengths.size, column => Chain {
    panels: List.filled_by(lengths[column], row => {
      Panel { model, x: column * model.width, y: row * model.height }
    }),
  })

  Wall {
    width: lengths.size * model.width,
    height: (lengths.max() else 0) * model.height,
    frame_rate: film_rate,
    chains,
    outputs: rates.map(bits_per_second => Output { bits_per_second }),
    refresh_hz: 3840,
  }
}

// Why the wall gets no plan at this depth, if it doesn't.
pub fn refusal(wall: Wall, depth: Depth) -> DepthError? {
  _ = lightwall.plan(wall, depth) catch DepthError(error) { return error }
  none
}

pub fn slower(depth: Depth, passes: Int, is_deepest: Bool = true) -> DepthError {
  :slower_refresh(SlowerDepth { depth, passes, is_deepest })
}

// A wall of mixed models and rotations. Its panels hang in the cells of a grid, in no order.
pub fn any_wall(edit rng: Rng) -> Wall {
  models = List.filled_by(2, _ => Model {
    width: 1 + rng.below(cell - 2),
    height: 1 + rng.below(cell - 2),
    scan_steps: 1 + rng.below(9),
    shortest_hold_ns: 0,
  })

  var chains = List.filled(1 + rng.below(4), Chain { panels: [] })
  var cells: List<Int> = [0, 1, 2, 3, 4, 5]
  rng.shuffle(edit cells)
  for at in cells[..1 + rng.below(6)] {
    panel = Panel {
      model: models[rng.below(2)],
      x: at % 3 * cell + rng.below(3),
      y: at / 3 * cell + rng.below(3),
      rotation: Rotation.all[rng.below(4)],
    }

    chains[rng.below(chains.size)].panels.push(panel)
  }

  outputs = List.filled(1 + rng.below(3), Output { bits_per_second: 1_000_000_000 })
  Wall { width: 3 * cell, height: 2 * cell, frame_rate: FrameRate { frames: 24 }, chains, outputs }
}

// A wall that's cut up into staggered panels. None, one or several of them are then left out, so
// that some rows of the frame have gaps and others have none.
pub fn any_mosaic(width: Int, height: Int, edit rng: Rng) -> Wall {
  var panels = List<Panel>()
  cut_up(Area { x: 0, y: 0, width, height }, 2 + rng.below(5), edit rng, edit panels)
  rng.shuffle(edit panels)

  var chains = List.filled(1 + rng.below(3), Chain { panels: [] })
  for panel in panels[min(rng.below(4), panels.size)..] {
    chains[rng.below(chains.size)].panels.push(panel)
  }

  outputs = List.filled(1 + rng.below(3), Output { bits_per_second: 1_000_000_000 })
  Wall { width, height, frame_rate: FrameRate { frames: 24 }, chains, outputs }
}

data Area { x: Int, y: Int, width: Int, height: Int }

fn cut_up(area: Area, levels: Int, edit rng: Rng, edit panels: List<Panel>) {
  Area { x, y, width, height } = area
  if levels == 0 or min(width, height) == 1 {
    rotation = Rotation.all[rng.below(4)]
    (columns, rows) = if rotation is :right | :left { (height, width) } else { (width, height) }
    scan_steps = 1 + rng.below(9)
    model = Model { width: columns, height: rows, scan_steps, shortest_hold_ns: 0 }
    panels.push(Panel { model, x, y, rotation })
  } else if rng.below(3) == 0 {
    left = 1 + rng.below(width - 1)
    cut_up(Area { ..area, width: left }, levels - 1, edit rng, edit panels)
    cut_up(Area { ..area, x: x + left, width: width - left }, levels - 1, edit rng, edit panels)
  } else {
    top = 1 + rng.below(height - 1)
    cut_up(Area { ..area, height: top }, levels - 1, edit rng, edit panels)
    cut_up(Area { ..area, y: y + top, height: height - top }, levels - 1, edit rng, edit panels)
  }
}

// Gives the wall a frame rate and a refresh rate of up to so many passes, and its panels one of two
// dark times. Half the time, it's dimmed too. It still fits at any depth, if it has no more than 9
// steps to a panel.
pub fn with_any_timing(take wall: Wall, most_passes: Int, edit rng: Rng) -> Wall {
  rate = FrameRate { frames: 20_000 + rng.below(10_000), seconds: 1001 }
  wall.frame_rate = rate
  wall.refresh_hz = rng.below(most_passes * rate.frames / rate.seconds) >> rng.below(8)

  dark_times = [0, 1].map(_ => u32(rng.below(3_000_000 / most_passes) * rng.below(3) / 2))
  for edit chain in wall.chains {
    for edit panel in chain.panels { panel.model.dark_time_ns = dark_times[rng.below(2)] }
  }

  if rng.below(2) == 0 { wall.brightness_percent = 1 + rng.below(99) }
  wall
}

// It often opens or closes at the edge of a frame or of a hold, or a picosecond to either side.
pub fn any_shutter(plan: Plan, edit rng: Rng) -> Shutter {
  opens_ps = any_time(plan, edit rng)
  length_ps = (any_time(plan, edit rng) - opens_ps).floor_mod(frame_ps(plan.wall))
  Shutter { opens_ps, length_ps: if rng.below(8) == 0 { frame_ps(plan.wall) } else { length_ps } }
}

fn any_time(plan: Plan, edit rng: Rng) -> Int {
  var time = rng.below(frame_ps(plan.wall)) * min(rng.below(4), 1)
  if rng.below(2) == 0 and plan.wall.chains[0].panels.first() is some(panel) {
    holds = plan.holds(0, 0, rng.below(plan.passes()), rng.below(panel.model.scan_steps))
    hold = holds[rng.below(holds.size)]
    time = hold.start_ps + rng.below(2) * hold.length_ps
  }

  (time + rng.below(3) - 1).floor_mod(frame_ps(plan.wall))
}

pub fn any_feeds(plan: Plan, edit rng: Rng) -> List<List<u8>> {
  plan.routes.map(route => List.filled_by(route.size, _ => u8(rng.below(256))))
}

pub fn any_frame(wall: Wall, depth: Depth, edit rng: Rng) -> List<u16> {
  List.filled_by(3 * wall.width * wall.height, _ => u16(rng.below(1 << depth)))
}

// The frame, with black wherever there's no panel.
pub fn visible_part(wall: Wall, frame: [u16]) -> List<u16> {
  var visible = List.filled(frame.size, u16(0))
  for panel in wall.chains.flat_map(chain => chain.panels) {
    for led in 0..panel.model.width * panel.model.height {
      at = 3 * pixel_of(wall, panel, led % panel.model.width, led / panel.model.width)
      visible[at..at + 3].copy_from(frame[at..at + 3])
    }
  }

  visible
}

// Finds an LED by turning its panel a quarter at a time.
fn pixel_of(wall: Wall, panel: Panel, column: Int, row: Int) -> Int {
  var x = column, y = row, width = Int(panel.model.width), height = Int(panel.model.height)
  for _ in 0..Int(panel.rotation) { (x, y, width, height) = (height - 1 - y, x, height, width) }
  (panel.y + y) * wall.width + panel.x + x
}

pub data Exposure {
  light: List<u16>,  // For each sample, how long its LED was on, in its panel's briefest holds.
  stray_bits: Int,   // The bits that were set for no LED.
}

// A wall that gives its cabling is plugged in that way, whatever its plan says.
fn chains_on(plan: Plan, output: Int) -> List<Int> {
  cabling = plan.wall.cabling else return plan.routes[output].chains
  List.filled_by(cabling.size, chain => chain).filter(chain => cabling[chain] == output)
}

// Plays the feeds a bit at a time, as the panels would.
pub fn expose(plan: Plan, feeds: [List<u8>]) -> Exposure {
  wall = plan.wall
  var light = List.filled(3 * wall.width * wall.height, u16(0)), stray_bits = 0
  expect feeds.size == wall.outputs.size
  for output, feed in feeds {
    var bit = 0
    for chain in chains_on(plan, output) {
      for position, panel in wall.chains[chain].panels {
        Model { width, height, scan_steps, .. } = panel.model
        holds = plan.hold_times_ps(chain, position)
        for step in 0..scan_steps {
          for hold in holds {
            expect hold % holds[0] == 0
            for line in 0..3 * height.ceil_div(scan_steps) {
              row = step + line / 3 * scan_steps
              for column in 0..width.round_up(8) {
                is_on = (feed[bit / 8] >> (bit % 8)) & 1 == 1
                bit += 1
                if not is_on { continue }
                if row < height and column < width {
                  light[3 * pixel_of(wall, panel, column, row) + line % 3] += u16(hold / holds[0])
                } else {
                  stray_bits += 1
                }
              }
            }
          }
        }
      }
    }

    expect bit == 8 * feed.size
    expect bit * wall.frame_rate.frames
      <= wall.outputs[output].bits_per_second * wall.frame_rate.seconds
  }

  Exposure { light, stray_bits }
}

pub fn frame_ps(wall: Wall) -> Int {
  1_000_000_000_000 * wall.frame_rate.seconds / wall.frame_rate.frames
}

pub fn pass_count(wall: Wall, depth: Depth) -> Int {
  var count = 1
  while count * wall.frame_rate.frames < wall.refresh_hz * wall.frame_rate.seconds { count *= 2 }
  min(count, 1 << (depth - 1))
}

// Goes through a frame with a clock, as a panel would. It returns the holds of each step of each
// pass.
pub fn scan(plan: Plan, chain: Int, position: Int) -> List<List<List<Hold>>> {
  wall = plan.wall
  model = wall.chains[chain].panels[position].model

  count = pass_count(wall, plan.depth)
  dark = count * model.scan_steps * 1000 * Int(model.dark_time_ns)
  tick = (frame_ps(wall) - dark) / (model.scan_steps * ((1 << plan.depth) - 1))
  dimmed_tick = Int(i128(tick) * wall.brightness_percent / 100)
  expect plan.hold_times_ps(chain, position)[0] == dimmed_tick
  expect dimmed_tick >= max(1000 * Int(model.shortest_hold_ns), 1)

  var passes = List.filled(count, List.filled(model.scan_steps, List<Hold>())), now = 0
  for pass in 0..count {
    for step in 0..model.scan_steps {
      now += 1000 * Int(model.dark_time_ns)
      for plane in 0..plan.depth {
        gap = count / (1 << plane)
        ticks = if 1 << plane >= count { (1 << plane) / count } else { Int(pass % gap == gap / 2) }
        if ticks == 0 { continue }
        passes[pass][step].push(Hold { plane, start_ps: now, length_ps: ticks * dimmed_tick })
        now += ticks * tick
      }
    }
  }

  // It all fits in the frame, and wouldn't if each tick took a picosecond more.
  expect now <= frame_ps(wall) < now + model.scan_steps * ((1 << plan.depth) - 1)
  passes
}

// For each of a panel's steps and planes, how long it's held while the shutter is open.
pub fn seen_times(plan: Plan, chain: Int, position: Int, shutter: Shutter) -> List<List<Int>> {
  passes = scan(plan, chain, position)
  var times = List.filled(passes[0].size, List.filled(plan.depth, 0))
  for frame_start in [0, frame_ps(plan.wall)] {
    for steps in passes {
      for step, holds in steps {
        for hold in holds {
          start = frame_start + hold.start_ps
          seen_until = min(start + hold.length_ps, shutter.opens_ps + shutter.length_ps)
          times[step][hold.plane] += max(seen_until - max(start, shutter.opens_ps), 0)
        }
      }
    }
  }

  times
}

// For each sample, how long its LED is lit while the shutter is open.
pub fn film(plan: Plan, feeds: [List<u8>], shutter: Shutter) -> List<Int> {
  light = expose(plan, feeds).light
  var seen = List.filled(light.size, 0)
  for chain, cable in plan.wall.chains {
    for position, panel in cable.panels {
      times = seen_times(plan, chain, position, shutter)
      for row in 0..panel.model.height {
        for sample in 0..3 * panel.model.width {
          at = 3 * pixel_of(plan.wall, panel, sample / 3, row) + sample % 3
          for plane, time in times[row % times.size] {
            if Int(light[at]) / (1 << plane) % 2 == 1 { seen[at] += time }
          }
        }
      }
    }
  }

  seen
}
