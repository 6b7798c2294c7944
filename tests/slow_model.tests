// A slow model of real panels, which is written from README.md. It calls none of the package's
// code, apart from asking a plan for its routes and hold times, and should never be merged with it.
import ../lightwall { Depth, DepthError, Hold, Model, Panel, Plan, Shutter, SlowerDepth, Wall }

// The frame, with black wherever there's no panel.
pub fn visible_part(wall: Wall, frame: [u16]) -> List<u16> {
  var visible = List.filled(frame.size, u16(0))
  for panel in wall.chains.flat_map(chain => chain.panels) {
    for led in 0..panel.model.width * panel.model.height {
      at = 3 * pixel_of(wall, panel, led % panel.model.width, led / panel.model.width)
      visible[at..at + 3].copy_from(frame[at..at + 3])
    }
  }

  visible
}

// Finds an LED by turning its panel a quarter at a time.
fn pixel_of(wall: Wall, panel: Panel, column: Int, row: Int) -> Int {
  var x = column, y = row, width = Int(panel.model.width), height = Int(panel.model.height)
  for _ in 0..Int(panel.rotation) { (x, y, width, height) = (height - 1 - y, x, height, width) }
  (panel.y + y) * wall.width + panel.x + x
}

// What the panels do with some feeds. Its `light` is what a preview should be.
pub data Playback {
  light: List<u16>,  // For each sample, how long its LED was on, in its panel's briefest holds.
  stray_bits: Int,   // The bits that were set for no LED.
}

// A wall that gives its cabling is plugged in that way, whatever its plan says.
fn chains_on(plan: Plan, output: Int) -> List<Int> {
  cabling = plan.wall.cabling else return plan.routes[output].chains
  List.filled_by(cabling.size, chain => chain).filter(chain => cabling[chain] == output)
}

// Plays the feeds a bit at a time, as the panels would.
pub fn play(plan: Plan, feeds: [List<u8>]) -> Playback {
  wall = plan.wall
  var light = List.filled(3 * wall.width * wall.height, u16(0)), stray_bits = 0
  expect feeds.size == wall.outputs.size
  for output, feed in feeds {
    var bit = 0
    for chain in chains_on(plan, output) {
      for position, panel in wall.chains[chain].panels {
        Model { width, height, scan_steps, .. } = panel.model
        holds = plan.hold_times_ps(chain, position)
        for step in 0..scan_steps {
          for hold in holds {
            expect hold % holds[0] == 0
            for line in 0..3 * height.ceil_div(scan_steps) {
              row = step + line / 3 * scan_steps
              for column in 0..width.round_up(8) {
                is_on = (feed[bit / 8] >> (bit % 8)) & 1 == 1
                bit += 1
                if not is_on { continue }
                if row < height and column < width {
                  light[3 * pixel_of(wall, panel, column, row) + line % 3] += u16(hold / holds[0])
                } else {
                  stray_bits += 1
                }
              }
            }
          }
        }
      }
    }

    expect bit == 8 * feed.size
    expect bit * wall.frame_rate.frames
      <= wall.outputs[output].bits_per_second * wall.frame_rate.seconds
  }

  Playback { light, stray_bits }
}

pub fn frame_ps(wall: Wall) -> Int {
  1_000_000_000_000 * wall.frame_rate.seconds / wall.frame_rate.frames
}

pub fn pass_count(wall: Wall, depth: Depth) -> Int {
  var count = 1
  while count * wall.frame_rate.frames < wall.refresh_hz * wall.frame_rate.seconds { count *= 2 }
  min(count, 1 << (depth - 1))
}

// A panel's tick, and its dimmed tick.
fn ticks_of(wall: Wall, depth: Depth, model: Model) -> (Int, Int) {
  dark = pass_count(wall, depth) * model.scan_steps * 1000 * Int(model.dark_time_ns)
  tick = (frame_ps(wall) - dark) / (model.scan_steps * ((1 << depth) - 1))
  (tick, Int(i128(tick) * wall.brightness_percent / 100))
}

fn is_fast_enough(wall: Wall, depth: Depth, model: Model) -> Bool {
  (_, dimmed_tick) = ticks_of(wall, depth, model)
  dimmed_tick >= max(1000 * Int(model.shortest_hold_ns), 1)
}

// Goes through a frame with a clock, as a panel would. It returns the holds of each step of each
// pass.
pub fn scan(plan: Plan, chain: Int, position: Int) -> List<List<List<Hold>>> {
  wall = plan.wall
  model = wall.chains[chain].panels[position].model

  count = pass_count(wall, plan.depth)
  (tick, dimmed_tick) = ticks_of(wall, plan.depth, model)
  expect plan.hold_times_ps(chain, position)[0] == dimmed_tick
  expect is_fast_enough(wall, plan.depth, model)

  var passes = List.filled(count, List.filled(model.scan_steps, List<Hold>())), now = 0
  for pass in 0..count {
    for step in 0..model.scan_steps {
      now += 1000 * Int(model.dark_time_ns)
      for plane in 0..plan.depth {
        gap = count / (1 << plane)
        ticks = if 1 << plane >= count { (1 << plane) / count } else { Int(pass % gap == gap / 2) }
        if ticks == 0 { continue }
        passes[pass][step].push(Hold { plane, start_ps: now, length_ps: ticks * dimmed_tick })
        now += ticks * tick
      }
    }
  }

  // It all fits in the frame, and wouldn't if each tick took a picosecond more.
  expect now <= frame_ps(wall) < now + model.scan_steps * ((1 << plan.depth) - 1)
  passes
}

// For each of a panel's steps and planes, how long it's held while the shutter is open.
pub fn seen_times(plan: Plan, chain: Int, position: Int, shutter: Shutter) -> List<List<Int>> {
  passes = scan(plan, chain, position)
  var times = List.filled(passes[0].size, List.filled(plan.depth, 0))
  for frame_start in [0, frame_ps(plan.wall)] {
    for steps in passes {
      for step, holds in steps {
        for hold in holds {
          start = frame_start + hold.start_ps
          seen_until = min(start + hold.length_ps, shutter.opens_ps + shutter.length_ps)
          times[step][hold.plane] += max(seen_until - max(start, shutter.opens_ps), 0)
        }
      }
    }
  }

  times
}

// For each sample, how long its LED is lit while the shutter is open.
pub fn exposure(plan: Plan, feeds: [List<u8>], shutter: Shutter) -> List<Int> {
  light = play(plan, feeds).light
  var seen = List.filled(light.size, 0)
  for chain, cable in plan.wall.chains {
    for position, panel in cable.panels {
      times = seen_times(plan, chain, position, shutter)
      for row in 0..panel.model.height {
        for sample in 0..3 * panel.model.width {
          at = 3 * pixel_of(plan.wall, panel, sample / 3, row) + sample % 3
          for plane, time in times[row % times.size] {
            if Int(light[at]) / (1 << plane) % 2 == 1 { seen[at] += time }
          }
        }
      }
    }
  }

  seen
}

// Why a wall with a good layout and cabling gets no plan at this depth, if it doesn't. This tries
// every division of the chains, so it's never undecided.
pub fn refusal(wall: Wall, depth: Depth) -> DepthError? {
  fits = deepest_fit(wall, depth) else return :undrivable
  if fits == depth { return none }

  passes = pass_count(wall, fits)
  if passes == pass_count(wall, depth) { return :too_deep(fits) }
  :slower_refresh(SlowerDepth { depth: fits, passes, is_deepest: true })
}

// The deepest depth that fits, up to the one that's asked for.
pub fn deepest_fit(wall: Wall, asked: Depth) -> Depth? {
  carried = divisions(wall).map(output_of => deepest_carried(wall, output_of)).max() else 0
  panels = wall.chains.flat_map(chain => chain.panels)
  for depth in reverse 1..min(asked, carried) + 1 {
    if panels.all(panel => is_fast_enough(wall, depth, panel.model)) { return depth }
  }

  none
}

// The wall's cabling, or else every way to give each chain an output.
fn divisions(wall: Wall) -> List<List<Int>> {
  if wall.cabling is some(cabling) { return [cabling] }
  outputs = wall.outputs.size
  List.filled_by(outputs.pow(wall.chains.size), choice => {
    List.filled_by(wall.chains.size, chain => choice / outputs.pow(chain) % outputs)
  })
}

// The most planes that every output can send of its chains, from 0 to 16.
fn deepest_carried(wall: Wall, output_of: [Int]) -> Int {
  var plane_bits = List.filled(wall.outputs.size, 0), depth = 16
  for chain, output in output_of {
    for panel in wall.chains[chain].panels {
      Model { width, height, scan_steps, .. } = panel.model
      plane_bits[output] += 3 * height.round_up(scan_steps) * width.round_up(8)
    }
  }

  for output, bits in plane_bits {
    room = wall.outputs[output].bits_per_second * wall.frame_rate.seconds / wall.frame_rate.frames
    if bits > 0 { depth = min(depth, room / bits) }
  }

  depth
}
