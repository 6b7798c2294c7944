# Notes

## Open questions about the spec
- **Which panels?** SPEC.md names no protocol. The feeds are bare bit planes in a layout of our own
  (README.md), for panels that each keep their part of a frame and scan it by themselves.
- **May a chain be cut between outputs?** We take a chain to be one cable, so it goes whole to one
  output. An output may carry several chains, one after another.
- **Does a panel's speed limit the depth too?** SPEC.md only speaks of the outputs' capacity. A
  plane that's too brief for its panel would spoil the brightness, so that limits the depth as well.

## Rules that must always hold
1. The timed planes add up to each pixel's exact requested brightness.
2. Every pixel lights at its own place in the picture, however its panel is hung.
3. No output is assigned more data than it can send in one frame, and every chain is on exactly one
   output.
4. A panel has time to show all of its planes in one frame, and none is briefer than it can manage.
5. If the wall can't be driven at the requested depth, the depth that's reported does fit, and it's
   only called the deepest if it is.
6. The preview shows what the feeds would put on the wall.

## Other rules
- Panels may leave gaps, but one that overlaps another or sticks out of the frame is refused.
- A pixel that no panel shows is ignored, whatever its value.
- A chain with no panels takes no data, but still needs an output.
