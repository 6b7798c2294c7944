// Says what light a feed puts on the wall, by the layout in README.md. Only claims use this, and it
// should never be merged with the code that it judges.

import ./wall { Depth, Model, Panel, colors }

// A sample's or a byte's bit, counting from the lowest.
pub spec fn bit(word: u16, place: Int) -> Int {
  opaque

  claim 0 <= result <= 1

  if 0 <= place < 16 { Int((word >> place) & 1) } else { 0 }
}

// The ticks for which an LED is on, if plane p is held for 2^p. Its bit is at `place` in the byte
// `at` of the lowest plane, and the planes are `size` bytes apart.
pub spec fn ticks_on(planes: [u8], at: Int, place: Int, size: Int, depth: Int) -> Int {
  opaque

  if depth <= 0 { return 0 }
  top = depth - 1
  is_on = bit(planes.get(at + top * size) else 0, place) == 1
  ticks_on(planes, at, place, size, top) + if is_on { 1 << top } else { 0 }
}

// One color of the pixel at x and y, in a frame of this width.
pub spec fn sample_at(frame: [u16], width: Int, x: Int, y: Int, color: Int) -> u16? {
  opaque

  frame.get((y * width + x) * colors + color)
}
