// Drives a 4K backdrop of 264 panels in each rotation, checks that the preview has every sample,
// and prints the best times. Build it to get times that mean anything. Its argument is how many
// frames to time.
import random
import ../lightwall { Chain, Depth, FrameRate, Model, Output, Panel, Rotation, Wall }

const side = 176
const columns = 22
const rows = 12

// Each column of panels is a chain.
fn backdrop(rotation: Rotation) -> Wall {
  model = Model { width: side, height: side, scan_steps: 22, shortest_hold_ns: 20 }
  chains = List.filled_by(columns, column => Chain {
    panels: List.filled_by(rows, row => Panel { model, x: column * side, y: row * side, rotation }),
  })

  Wall {
    width: columns * side,
    height: rows * side,
    frame_rate: FrameRate { frames: 24_000, seconds: 1001 },
    chains,
    outputs: List.filled(11, Output { bits_per_second: 1_000_000_000 }),
  }
}

fn best_time<E>(repeats: Int, work: fn() fails E) -> Duration fails E {
  var best = 1h
  for _ in 0..repeats {
    start = Clock.monotonic()
    work()
    best = min(best, Clock.monotonic() - start)
  }

  best
}

fn drive(rotation: Rotation, depth: Depth, frame: [u16], repeats: Int) {
  plan = lightwall.plan(backdrop(rotation), depth)
  var feeds = List<List<u8>>(), picture = List<u16>()
  converting = best_time(repeats, () => lightwall.convert_into(plan, frame, edit feeds))
  previewing = best_time(repeats, () => { picture = lightwall.preview(plan, feeds) })
  if picture != frame { panic("the preview isn't the frame") }
  Console.print("{depth} bits, {rotation}: convert {converting}, preview {previewing}")
}

fn main() {
  repeats = match Env.args() {
    [count] => count.to_int() else panic("the argument should be a number of frames")
    else => 1
  }

  var rng = random.new(1)
  for depth in [16, 10] {
    frame = List.filled_by(3 * columns * side * rows * side, _ => u16(rng.below(1 << depth)))
    for rotation in Rotation.all { drive(rotation, depth, frame, repeats) }
  }
}
