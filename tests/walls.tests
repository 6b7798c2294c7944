// Fixed walls, for the cases that are worked out by hand.
import ../lightwall { Chain, FrameRate, Model, Output, Panel, Wall }

// The picoseconds in a microsecond.
pub const micro = 1_000_000

pub const gigabit = 1_000_000_000

const film_rate = FrameRate { frames: 24_000, seconds: 1001 }

const film_model = Model {
  width: 176,
  height: 176,
  scan_steps: 22,
  shortest_hold_ns: 20,
  dark_time_ns: 500,
}

// One panel of two LEDs and two steps. At a depth of 3, it has 4 passes and a tick of 60 us.
pub fn small_wall(shortest_hold_ns: u32 = 0, dark_time_ns: u32 = 20_000) -> Wall {
  model = Model { width: 1, height: 2, scan_steps: 2, shortest_hold_ns, dark_time_ns }
  one_panel_wall(model, FrameRate { frames: 1000 }, 4000)
}

// One real panel, at film's frame rate.
pub fn film_wall(refresh_hz: Int, dark_time_ns: u32) -> Wall {
  one_panel_wall(Model { ..film_model, dark_time_ns }, film_rate, refresh_hz)
}

pub fn one_panel_wall(model: Model, frame_rate: FrameRate, refresh_hz: Int) -> Wall {
  Wall {
    width: model.width,
    height: model.height,
    frame_rate,
    chains: [Chain { panels: [Panel { model, x: 0, y: 0 }] }],
    outputs: [Output { bits_per_second: 1_000_000_000 }],
    refresh_hz,
  }
}

// Each chain is a column of panels, and each output sends so many bits a second.
pub fn column_wall(lengths: [Int], rates: [Int], model: Model = film_model) -> Wall {
  chains = List.filled_by(lengths.size, column => Chain {
    panels: List.filled_by(lengths[column], row => {
      Panel { model, x: column * model.width, y: row * model.height }
    }),
  })

  Wall {
    width: lengths.size * model.width,
    height: (lengths.max() else 0) * model.height,
    frame_rate: film_rate,
    chains,
    outputs: rates.map(bits_per_second => Output { bits_per_second }),
    refresh_hz: 3840,
  }
}
