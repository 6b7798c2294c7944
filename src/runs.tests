import ./wall { Chain, FrameRate, Model, Panel }

test "a long chain is cut, a run never spans two chains, and an empty chain has none" {
  model = Model { width: 256, height: 256, scan_steps: 1, shortest_hold_ns: 0 }
  chains = [1, 0, 5].map(count => Chain { panels: List.filled(count, Panel { model, x: 0, y: 0 }) })
  setup = Wall { width: 256, height: 256, frame_rate: FrameRate { frames: 1 }, chains, outputs: [] }
  Runs { runs, bounds } = of_feed(setup, 8, [2, 1, 0], usual_pixels)
  expect runs.map(run => [run.chain, run.first, run.end])
    == [[2, 0, 2], [2, 2, 4], [2, 4, 5], [0, 0, 1]]
  expect bounds == [0, 2, 4, 5, 6].map(panels => panels * 3 * 256 * 256)
}
