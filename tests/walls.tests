// Fixed walls, for the cases that are worked out by hand.
import ../lightwall { Chain, FrameRate, Model, Output, Panel, Wall }

// The picoseconds in a microsecond.
pub const micro = 1_000_000

pub const gigabit = 1_000_000_000

const film_rate = FrameRate { frames: 24_000, seconds: 1001 }

const film_model = Model {
  width: 176,
  height: 176,
  scan_steps: 22,
  shortest_hold_ns: 20,
  dark_time_ns: 500,
}

// Each of its planes takes 3 bytes.
pub const strip = Model { width: 8, height: 1, scan_steps: 1, shortest_hold_ns: 0 }

// A picture for `small_wall`, at a depth of 3.
pub const small_frame: List<u16> = [7, 1, 2, 4, 5, 0]

// One panel of two LEDs and two steps. At a depth of 3, it has 4 passes and a tick of 60 us.
pub fn small_wall(shortest_hold_ns: u32 = 0, dark_time_ns: u32 = 20_000) -> Wall {
  model = Model { width: 1, height: 2, scan_steps: 2, shortest_hold_ns, dark_time_ns }
  Wall { ..one_panel(model), frame_rate: FrameRate { frames: 1000 }, refresh_hz: 4000 }
}

// One real panel, at film's frame rate.
pub fn film_wall(refresh_hz: Int, dark_time_ns: u32) -> Wall {
  Wall { ..one_panel(Model { ..film_model, dark_time_ns }), frame_rate: film_rate, refresh_hz }
}

pub fn one_panel(model: Model) -> Wall {
  one_chain(model.width, model.height, [Panel { model, x: 0, y: 0 }])
}

pub fn one_chain(width: Int, height: Int, panels: [Panel]) -> Wall {
  Wall {
    width,
    height,
    frame_rate: FrameRate { frames: 24 },
    chains: [Chain { panels }],
    outputs: [Output { bits_per_second: gigabit }],
  }
}

// Each chain is a column of panels, and each output sends so many bits a second.
pub fn column_wall(lengths: [Int], rates: [Int], model: Model = film_model) -> Wall {
  chains = List.filled_by(lengths.size, column => Chain {
    panels: List.filled_by(lengths[column], row => {
      Panel { model, x: column * model.width, y: row * model.height }
    }),
  })

  // Even a wall with no panels has a pixel.
  Wall {
    width: max(lengths.size * model.width, 1),
    height: max((lengths.max() else 0) * model.height, 1),
    frame_rate: film_rate,
    chains,
    outputs: rates.map(bits_per_second => Output { bits_per_second }),
    refresh_hz: 3840,
  }
}

// A `column_wall` with easy sums. It has one pass in each frame of 20 ms, and each output sends so
// many bytes in that time.
pub fn byte_wall(lengths: [Int], capacities: [Int], model: Model = strip) -> Wall {
  rates = capacities.map(bytes => bytes * 8 * 50)
  Wall { ..column_wall(lengths, rates, model), frame_rate: FrameRate { frames: 50 }, refresh_hz: 0 }
}

// It has no shortest hold and no dark time.
pub fn model_of(width: Int, height: Int, scan_steps: Int) -> Model {
  Model { width, height, scan_steps, shortest_hold_ns: 0 }
}
