# Notes

## Open questions about the spec
None.

## Rules that must always hold
They hold at every refresh rate, dark time and wall's brightness, and with or without a cabling.

1. The timed planes add up to each pixel's exact requested brightness.
2. Every pixel lights at its own place in the picture, however its panel is hung.
3. No output is assigned more data than it can send in one frame. Every chain is on exactly one
   output, and a wall that gives its cabling never has a chain moved.
4. A panel's holds never overlap each other or a dark time, all end within the frame, and none is
   briefer than it can manage.
5. If the wall can't be driven at the requested depth, the depth that's reported does fit, and it's
   only called the deepest if it is. If it's reported as `too_deep` or `undecided`, it has as many
   passes as the one asked for. A wall that gets a plan at one depth gets one at each shallower.
6. The preview shows what the feeds would put on the wall.
7. Exposure is exact. A shutter that's open for a whole frame sees each LED for its sample times its
   panel's dimmed tick, whenever it opens. Cutting any shutter in two gives exposures that add up to
   its own.
8. Dimming never moves the start of a hold. If a crew asks for the same depth and follows README.md's
   fallback, turning the brightness down never lights white for longer, on any panel whose shortest
   hold is 1 ns or more.

## Other rules
- The feeds' layout is our own, and follows no maker's protocol.
- A scan step that lights no LED takes its time like any other.
- A chain with no panels takes no data, but still needs an output.
