// A slow model of real panels, which is written from README.md. It calls none of the package's
// code, apart from asking a plan for its routes and hold times, and should never be merged with it.
import ../lightwall { Depth, Hold, Model, Panel, Plan, Shutter, Wall }

// The frame, with black wherever there's no panel.
pub fn visible_part(wall: Wall, frame: [u16]) -> List<u16> {
  var visible = List.filled(frame.size, u16(0))
  for panel in wall.chains.flat_map(chain => chain.panels) {
    for led in 0..panel.model.width * panel.model.height {
      at = 3 * pixel_of(wall, panel, led % panel.model.width, led / panel.model.width)
      visible[at..at + 3].copy_from(frame[at..at + 3])
    }
  }

  visible
}

// Finds an LED by turning its panel a quarter at a time.
fn pixel_of(wall: Wall, panel: Panel, column: Int, row: Int) -> Int {
  var x = column, y = row, width = Int(panel.model.width), height = Int(panel.model.height)
  for _ in 0..Int(panel.rotation) { (x, y, width, height) = (height - 1 - y, x, height, width) }
  (panel.y + y) * wall.width + panel.x + x
}

// What the panels do with some feeds. Its `light` is what a preview should be.
pub data Playback {
  light: List<u16>,  // For each sample, how long its LED was on, in its panel's briefest holds.
  stray_bits: Int,   // The bits that were set for no LED.
}

// A wall that gives its cabling is plugged in that way, whatever its plan says.
fn chains_on(plan: Plan, output: Int) -> List<Int> {
  cabling = plan.wall.cabling else return plan.routes[output].chains
  List.filled_by(cabling.size, chain => chain).filter(chain => cabling[chain] == output)
}

// Plays the feeds a bit at a time, as the panels would.
pub fn play(plan: Plan, feeds: [List<u8>]) -> Playback {
  wall = plan.wall
  var light = List.filled(3 * wall.width * wall.height, u16(0)), stray_bits = 0
  expect feeds.size == wall.outputs.size
  for output, feed in feeds {
    var bit = 0
    for chain in chains_on(plan, output) {
      for position, panel in wall.chains[chain].panels {
        Model { width, height, scan_steps, .. } = panel.model
        holds = plan.hold_times_ps(chain, position)
        for step in 0..scan_steps {
          for hold in holds {
            expect hold % holds[0] == 0
            for line in 0..3 * height.ceil_div(scan_steps) {
              row = step + line / 3 * scan_steps
              for column in 0..width.round_up(8) {
                is_on = (feed[bit / 8] >> (bit % 8)) & 1 == 1
                bit += 1
                if not is_on { continue }
                if row < height and column < width {
                  light[3 * pixel_of(wall, panel, column, row) + line % 3] += u16(hold / holds[0])
                } else {
                  stray_bits += 1
                }
              }
            }
          }
        }
      }
    }

    expect bit == 8 * feed.size
    expect bit * wall.frame_rate.frames
      <= wall.outputs[output].bits_per_second * wall.frame_rate.seconds
  }

  Playback { light, stray_bits }
}

pub fn frame_ps(wall: Wall) -> Int {
  1_000_000_000_000 * wall.frame_rate.seconds / wall.frame_rate.frames
}

pub fn pass_count(wall: Wall, depth: Depth) -> Int {
  var count = 1
  while count * wall.frame_rate.frames < wall.refresh_hz * wall.frame_rate.seconds { count *= 2 }
  min(count, 1 << (depth - 1))
}

// Goes through a frame with a clock, as a panel would. It returns the holds of each step of each
// pass.
pub fn scan(plan: Plan, chain: Int, position: Int) -> List<List<List<Hold>>> {
  wall = plan.wall
  model = wall.chains[chain].panels[position].model

  count = pass_count(wall, plan.depth)
  dark = count * model.scan_steps * 1000 * Int(model.dark_time_ns)
  tick = (frame_ps(wall) - dark) / (model.scan_steps * ((1 << plan.depth) - 1))
  dimmed_tick = Int(i128(tick) * wall.brightness_percent / 100)
  expect plan.hold_times_ps(chain, position)[0] == dimmed_tick
  expect dimmed_tick >= max(1000 * Int(model.shortest_hold_ns), 1)

  var passes = List.filled(count, List.filled(model.scan_steps, List<Hold>())), now = 0
  for pass in 0..count {
    for step in 0..model.scan_steps {
      now += 1000 * Int(model.dark_time_ns)
      for plane in 0..plan.depth {
        gap = count / (1 << plane)
        ticks = if 1 << plane >= count { (1 << plane) / count } else { Int(pass % gap == gap / 2) }
        if ticks == 0 { continue }
        passes[pass][step].push(Hold { plane, start_ps: now, length_ps: ticks * dimmed_tick })
        now += ticks * tick
      }
    }
  }

  // It all fits in the frame, and wouldn't if each tick took a picosecond more.
  expect now <= frame_ps(wall) < now + model.scan_steps * ((1 << plan.depth) - 1)
  passes
}

// For each of a panel's steps and planes, how long it's held while the shutter is open.
pub fn seen_times(plan: Plan, chain: Int, position: Int, shutter: Shutter) -> List<List<Int>> {
  passes = scan(plan, chain, position)
  var times = List.filled(passes[0].size, List.filled(plan.depth, 0))
  for frame_start in [0, frame_ps(plan.wall)] {
    for steps in passes {
      for step, holds in steps {
        for hold in holds {
          start = frame_start + hold.start_ps
          seen_until = min(start + hold.length_ps, shutter.opens_ps + shutter.length_ps)
          times[step][hold.plane] += max(seen_until - max(start, shutter.opens_ps), 0)
        }
      }
    }
  }

  times
}

// For each sample, how long its LED is lit while the shutter is open.
pub fn exposure(plan: Plan, feeds: [List<u8>], shutter: Shutter) -> List<Int> {
  light = play(plan, feeds).light
  var seen = List.filled(light.size, 0)
  for chain, cable in plan.wall.chains {
    for position, panel in cable.panels {
      times = seen_times(plan, chain, position, shutter)
      for row in 0..panel.model.height {
        for sample in 0..3 * panel.model.width {
          at = 3 * pixel_of(plan.wall, panel, sample / 3, row) + sample % 3
          for plane, time in times[row % times.size] {
            if Int(light[at]) / (1 << plane) % 2 == 1 { seen[at] += time }
          }
        }
      }
    }
  }

  seen
}
