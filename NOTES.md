# Notes

## Open questions about the spec
- **Which panels?** SPEC.md names no protocol. The feeds are bare bit planes in a layout of our own
  (README.md), for panels that each keep their part of a frame and scan it by themselves. They're
  taken to need no dark time between planes or scan steps, so the holds fill the whole frame.
- **Should panels with different scan steps be lit for the same time?** Each panel has its own tick,
  so one sample lights an LED of a 1/16 scan panel twice as long as one of a 1/32, and the preview
  shows them alike. We take the panels to be calibrated to match. If they aren't, the wall would have
  bright patches. One tick for the whole wall would even the times, and dim the 1/16 panels by half.
- **Must the reported depth be the deepest?** Dividing chains is bin packing, so the search has a
  limit. At that limit `plan` fails with `undecided`, whose depth fits but may not be the deepest, and
  the requested depth may fit too. That happened to 1 in 20 drawn walls that mix models, and to none
  with one model. Without the limit the answer would be exact, but `plan` could take any time.
- **May a chain be cut between outputs?** We take a chain to be one cable, so it goes whole to one
  output. An output may carry several chains, one after another.
- **Does a panel's speed limit the depth too?** SPEC.md only speaks of the outputs' capacity. A
  plane that's too brief for its panel would spoil the brightness, so that limits the depth as well.

## Rules that must always hold
1. The timed planes add up to each pixel's exact requested brightness.
2. Every pixel lights at its own place in the picture, however its panel is hung.
3. No output is assigned more data than it can send in one frame, and every chain is on exactly one
   output.
4. A panel has time to show all of its planes in one frame, and none is briefer than it can manage.
5. If the wall can't be driven at the requested depth, the depth that's reported does fit, and it's
   only called the deepest if it is. A wall that gets a plan at one depth gets one at each shallower.
6. The preview shows what the feeds would put on the wall.

## Other rules
- Panels may leave gaps, but one that overlaps another or sticks out of the frame is refused.
- A pixel that no panel shows is ignored, whatever its value.
- A chain with no panels takes no data, but still needs an output.
