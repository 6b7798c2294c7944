# Notes

## Open questions about the spec
None.

## Rules that must always hold
They hold at every refresh rate, dark time and wall's brightness, and with or without a cabling.

1. The timed planes add up to each pixel's exact requested brightness.
2. Every pixel lights at its own place in the picture, however its panel is hung.
3. No output is assigned more data than it can send in one frame, and every chain is on exactly one
   output.
4. A panel's holds never overlap each other or a dark time, all end within the frame, and none is
   briefer than it can manage.
5. If the wall can't be driven at the requested depth, the depth that's reported does fit, and it's
   only called the deepest if it is. A wall that gets a plan at one depth gets one at each shallower.
6. The preview shows what the feeds would put on the wall.
7. Exposure is exact. A shutter that's open for a whole frame sees each LED for its sample times its
   panel's dimmed tick, whenever it opens. Cutting any shutter in two gives exposures that add up to
   its own.
8. Dimming never moves the start of a hold.
9. A depth that's reported as `too_deep` or `undecided` has as many passes as the one asked for.
10. If a crew asks for the same depth and follows README.md's fallback, turning the brightness down
    never lights white for longer, on any panel whose shortest hold is 1 ns or more.
11. A wall that gives its cabling never has a chain moved.

## Other rules
- The feeds' layout is our own, and follows no maker's protocol.
- If a wall gives no cabling, the search for a division of its chains has a limit, and may be cut
  short.
- A chain goes whole to one output. An output may carry several chains, one after another.
- A panel's speed and its dark time limit the depth, as the outputs' capacity does. Each depth is
  judged with its own number of passes, and its own dimmed tick.
- A panel is dark at the start of each scan step of each pass, for its model's dark time. It's only
  dark between a step's planes if the wall is dimmed. A step that lights no LED takes its time too.
- Panels may leave gaps, but one that overlaps another or sticks out of the frame is refused.
- A pixel that no panel shows is ignored, whatever its value.
- A chain with no panels takes no data, but still needs an output.
