// Works out what fits in one frame: the bytes on an output, and the planes' times on a panel.

import ./wall { Depth, FrameRate, Model, Output }

const ps_per_second = 1_000_000_000_000
const ps_per_ns = 1000

// Plane p shows bit p of each brightness.
pub type Plane = Int where 0 <= it < 16

// The most whole bytes that the output can send in one frame.
pub fn capacity(output: Output, rate: FrameRate) -> Int {
  claim can_send(output, rate, result) and not can_send(output, rate, result + 1)

  output.bits_per_second * rate.seconds / (8 * rate.frames)
}

// Sending this many bytes for every frame stays within the output's rate.
pub spec fn can_send(output: Output, rate: FrameRate, bytes: Int) -> Bool {
  bytes * 8 * rate.frames <= output.bits_per_second * rate.seconds
}

// Returns the tick, which is the picoseconds for which plane 0 is held. It is as long as the frame
// allows. Returns none if the panel cannot light a plane so briefly.
pub fn tick_ps(model: Model, rate: FrameRate, depth: Depth) -> Int? {
  claim if result is some(tick) {
    can_hold(model, tick)
      and can_scan(model, rate, depth, tick)
      and not can_scan(model, rate, depth, tick + 1)
  }

  claim if result is none {
    every tick: Int {
      not (can_hold(model, tick) and can_scan(model, rate, depth, tick))
    }
  }

  ticks_per_frame = model.scan_steps * full_brightness(depth)
  tick = ps_per_second * rate.seconds / (ticks_per_frame * rate.frames)
  if tick > 0 and tick >= ps_per_ns * Int(model.shortest_hold_ns) { tick } else { none }
}

pub spec fn can_hold(model: Model, picoseconds: Int) -> Bool {
  picoseconds > 0 and picoseconds >= 1000 * model.shortest_hold_ns
}

// With this tick, all the planes of all the scan steps are over before the next frame is due.
pub spec fn can_scan(model: Model, rate: FrameRate, depth: Depth, tick: Int) -> Bool {
  tick * (model.scan_steps * ((1 << depth) - 1) * rate.frames) <= 1_000_000_000_000 * rate.seconds
}

// The brightness of an LED that's on in every plane.
pub fn full_brightness(depth: Depth) -> u16 { u16((1 << depth) - 1) }

// The number of ticks for which a plane is held.
pub fn hold_ticks(plane: Plane) -> u16 { u16(1) << plane }
