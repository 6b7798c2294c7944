// Drives a 4K backdrop of large panels, and then of small ones, in each rotation. It checks that
// the preview has every sample and that exposures add up, and prints the best times. Build it to
// get times that mean anything. Its argument is how many frames to time.
import random
import ../lightwall {
  Chain, Depth, FrameRate, Model, Output, Panel, Percent, Rotation, Shutter, Wall,
}

const width = 3872
const height = 2112

// Each column of panels is a chain.
fn backdrop(side: Int, rotation: Rotation, dark_time_ns: u32 = 0) -> Wall {
  scan_steps = if side == 176 { 22 } else { 16 }
  model = Model { width: side, height: side, scan_steps, shortest_hold_ns: 20, dark_time_ns }
  chains = List.filled_by(width / side, column => Chain {
    panels: List.filled_by(height / side, row => Panel {
      model,
      x: column * side,
      y: row * side,
      rotation,
    }),
  })

  Wall {
    width,
    height,
    frame_rate: FrameRate { frames: 24_000, seconds: 1001 },
    chains,
    outputs: List.filled(11, Output { bits_per_second: 1_000_000_000 }),
  }
}

fn best_time<E>(repeats: Int, work: fn() fails E) -> Duration fails E {
  var best = 1h
  for _ in 0..repeats {
    start = Clock.monotonic()
    work()
    best = min(best, Clock.monotonic() - start)
  }

  best
}

fn drive(side: Int, rotation: Rotation, depth: Depth, frame: [u16], repeats: Int) {
  plan = lightwall.plan(backdrop(side, rotation), depth)
  var feeds = List<List<u8>>(), picture = List.filled(frame.size, u16(1))
  converting = best_time(repeats, () => lightwall.convert_into(plan, frame, edit feeds))
  previewing = best_time(repeats, () => lightwall.preview_into(plan, feeds, edit picture))
  if picture != frame { panic("the reused preview isn't the frame") }
  if lightwall.preview(plan, feeds) != frame { panic("the new preview isn't the frame") }
  Console.print("{side} LEDs, {depth} bits, {rotation}: convert {converting}, preview {previewing}")
}

// Films two halves of a frame at 256 passes, of which the second runs into the next frame.
fn film(side: Int, rotation: Rotation, depth: Depth, percent: Percent, frame: [u16], repeats: Int) {
  wall = backdrop(side, rotation, dark_time_ns: 500)
  plan = lightwall.plan(Wall { ..wall, refresh_hz: 3840, brightness_percent: percent }, depth)
  feeds = lightwall.convert(plan, frame)
  first = Shutter { opens_ps: plan.frame_ps() / 3, length_ps: plan.frame_ps() / 2 }
  second = Shutter {
    opens_ps: first.opens_ps + first.length_ps,
    length_ps: plan.frame_ps() - first.length_ps,
  }

  var early = List<Int>()
  exposing = best_time(repeats, () => { early = lightwall.exposure(plan, feeds, first) })
  late = lightwall.exposure(plan, feeds, second)
  tick = plan.hold_times_ps(0, 0)[0]
  for at, sample in frame {
    if early[at] + late[at] != sample * tick { panic("the exposures don't add up to the frame") }
  }

  Console.print(
    "{side} LEDs, {depth} bits, {rotation}, {plan.passes()} passes, {percent}%: exposure {exposing}"
  )
}

fn main() {
  repeats = match Env.args() {
    [count] => count.to_int() else panic("the argument should be a number of frames")
    else => 1
  }

  var rng = random.new(1)
  for depth in [16, 10] {
    frame = List.filled_by(3 * width * height, _ => u16(rng.below(1 << depth)))
    for side in [176, 32] {
      for rotation in Rotation.all { drive(side, rotation, depth, frame, repeats) }
      for percent in [100, 75] {
        film(side, if depth == 16 { :right } else { :upright }, depth, percent, frame, repeats)
      }
    }
  }
}
