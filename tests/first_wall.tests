// Follows the wall of README.md's first example through the calls.
import ../lightwall { FrameRate, Model, Output, Panel, Wall }
import ./refused { message }
import ./walls

fn first_wall() -> Wall {
  model = Model { width: 64, height: 32, scan_steps: 16, shortest_hold_ns: 20 }
  panels = [Panel { model, x: 0, y: 0 }, Panel { model, x: 64, y: 0, rotation: :right }]
  Wall {
    ..walls.one_chain(96, 64, panels),
    frame_rate: FrameRate { frames: 24_000, seconds: 1001 },
    outputs: [Output { bits_per_second: 4_000_000 }],
  }
}

test "the first wall's output limits its depth" {
  expect message(() => lightwall.plan(first_wall(), 16))
    == "the deepest that the wall can be driven at is a depth of 13"
  expect lightwall.plan(first_wall(), 13).routes
    == [lightwall.Route { chains: [0], size: 19_968, capacity: 20_854 }]
  expect message(() => lightwall.plan(Wall { ..first_wall(), outputs: [] }, each(13, 16)))
    == "the wall can't be driven at any depth"
}

test "white sets every bit of the first wall's feed, and leaves its gap black" {
  plan = lightwall.plan(first_wall(), 13)
  feeds = lightwall.convert(plan, List.filled(96 * 64 * 3, u16(8191)))
  expect feeds == [List.filled(19_968, u8(255))]

  expected = List.filled_by(96 * 64 * 3, at => {
    (x, y) = (at / 3 % 96, at / 3 / 96)
    if x < 64 and y >= 32 { u16(0) } else { u16(8191) }
  })

  expect lightwall.preview(plan, feeds) == expected
}

test "a refused frame's message says what's wrong" {
  plan = lightwall.plan(first_wall(), 13)
  expect message(() => lightwall.convert(plan, [0])) == "a frame should have 18432 samples"

  var frame = List.filled(96 * 64 * 3, u16(0))
  frame[3 * (40 * 96 + 70)] = 8192
  expect message(() => lightwall.convert(plan, frame))
    == "the pixel at 70, 40 is too bright for the plan's depth"
}
