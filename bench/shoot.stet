// Times a film shoot's video on two 4K backdrops: every frame is converted, and every second one is
// previewed. Build it to get times that mean anything. With the argument `fresh`, it calls
// `convert` and `preview`, which don't reuse memory.
import random { Rng }
import ../lightwall { Chain, Depth, FrameRate, Model, Output, Panel, Rotation, Wall }

const film = FrameRate { frames: 24_000, seconds: 1001 }
const gigabit = Output { bits_per_second: 1_000_000_000 }
const frames = 480
const picture_count = 8

// 264 square panels, with a chain for each column.
fn large_panels(edit rng: Rng) -> Wall {
  model = Model { width: 176, height: 176, scan_steps: 22, shortest_hold_ns: 20 }
  chains = List.filled_by(22, column => Chain {
    panels: List.filled_by(12, row => {
      Panel { model, x: 176 * column, y: 176 * row, rotation: Rotation.all[rng.below(4)] }
    }),
  })

  Wall { width: 3872, height: 2112, frame_rate: film, chains, outputs: List.filled(11, gigabit) }
}

// 4,080 oblong panels, hung in pairs that make a square, in 120 chains of 22 to 46.
fn small_panels(edit rng: Rng) -> Wall {
  model = Model { width: 64, height: 32, scan_steps: 16, shortest_hold_ns: 20 }
  var panels = List<Panel>()
  for x in 0..3840 by 64 {
    for y in 0..2176 by 64 {
      is_sideways = rng.below(2) == 1
      for offset in [0, 32] {
        rotation = Rotation.all[2 * rng.below(2) + Int(is_sideways)]
        (right, down) = if is_sideways { (offset, 0) } else { (0, offset) }
        panels.push(Panel { model, x: x + right, y: y + down, rotation })
      }
    }
  }

  var chains = List<Chain>()
  for two_chains in panels.chunks(68) {
    cut = 22 + rng.below(25)
    chains.push(Chain { panels: two_chains[..cut] })
    chains.push(Chain { panels: two_chains[cut..] })
  }

  Wall { width: 3840, height: 2176, frame_rate: film, chains, outputs: List.filled(8, gigabit) }
}

fn picture(wall: Wall, depth: Depth, seed: u32) -> List<u16> {
  List.filled_by(3 * wall.width * wall.height, i => {
    u16.wrap(((u32.wrap(i) +% seed) *% 0x9e37_79b1) >> (32 - depth))
  })
}

fn shoot(wall: Wall, depth: Depth, is_reusing: Bool, edit rng: Rng) {
  pictures = List.filled_by(picture_count, _ => picture(wall, depth, u32(rng.below(1 << 32))))
  start = Clock.monotonic()
  plan = lightwall.plan(wall, depth)
  planning = Clock.monotonic() - start

  var feeds = List<List<u8>>(), shown = List<u16>(), converting = 0s, previewing = 0s
  for number in 0..frames {
    frame = pictures[number % picture_count]
    before = Clock.monotonic()
    if is_reusing {
      lightwall.convert_into(plan, frame, edit feeds)
    } else {
      feeds = lightwall.convert(plan, frame)
    }

    between = Clock.monotonic()
    converting += between - before
    if number % 2 == 1 { continue }

    if is_reusing {
      lightwall.preview_into(plan, feeds, edit shown)
    } else {
      shown = lightwall.preview(plan, feeds)
    }

    previewing += Clock.monotonic() - between
    probe = rng.below(frame.size)
    if shown[probe] != frame[probe] { panic("the preview isn't the frame") }
  }

  Log.line(
    "{depth} bits: plan {planning}, convert {converting / frames}, preview {previewing * 2 / frames}"
  )
}

fn main() {
  is_reusing = match Env.args() {
    [] => true
    ["fresh"] => false
    else => panic("the only argument is `fresh`")
  }

  var rng = random.new(1)
  shoot(large_panels(edit rng), 16, is_reusing, edit rng)
  shoot(small_panels(edit rng), 10, is_reusing, edit rng)
}
