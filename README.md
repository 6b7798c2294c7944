# lightwall

A Stet package that cuts a frame into feeds for a wall of rotated LED panels. It divides the wall's
chains among its outputs, checks their capacity, turns each frame into timed bit planes, and rebuilds
a preview from the feeds. It does no input or output itself.

Add it to a project with `stet add PATH/TO/THIS/FOLDER crew/lightwall`, and then:

```stet
import crew/lightwall { Chain, DepthError, FrameRate, Model, Output, Panel, Wall }

fn main() {
  model = Model { width: 64, height: 32, scan_steps: 16, shortest_hold_ns: 20 }
  panels: List<Panel> = [
    Panel { model, x: 0, y: 0 },
    Panel { model, x: 64, y: 0, rotation: :right },
  ]

  wall = Wall {
    width: 96,
    height: 64,
    frame_rate: FrameRate { frames: 24_000, seconds: 1001 },
    chains: [Chain { panels }],
    outputs: [Output { bits_per_second: 4_000_000 }],
  }

  plan = lightwall.plan(wall, 16) catch DepthError(:too_deep(depth) | :undecided(some(depth))) {
    lightwall.plan(wall, depth)
  }

  white = u16((1 << plan.depth) - 1)
  frame = List.filled(96 * 64 * 3, white)
  feeds = lightwall.convert(plan, frame)  // Send feeds[i] on output i.
  picture = lightwall.preview(plan, feeds)

  // This prints "depth 13, 19968 bytes, 8191".
  Console.print("depth {plan.depth}, {feeds[0].size} bytes, {picture[0]}")
}
```

demo/main.stet is a longer example, which draws what four turned panels are sent. Build and run it
with `stet build demo/main.stet -o tmp/demo && tmp/demo`.

## Calls

| Call | What it does |
|-|-|
| `plan(wall, depth)` | Checks the wall, and divides its chains. The depth is 1 to 16 bits for each color. |
| `plan.routes` | For each output, its `chains`, its feed's `size` and its `capacity`, in bytes a frame. |
| `plan.hold_times_ps(chain, position)` | How many picoseconds that panel holds each plane. |
| `convert(plan, frame)` | Returns a feed for each output. |
| `convert_into(plan, frame, edit feeds)` | The same, reusing the feeds' memory. If it fails, they're dark. |
| `preview(plan, feeds)` | Returns the frame that the feeds would show, with black between panels. |
| `preview_into(plan, feeds, edit frame)` | The same, reusing the frame's memory. If it fails, that's unchanged. |

A frame is `u16` samples: rows from the top, and red, green and blue for each pixel. A sample is a
linear brightness below 2 to the power of the plan's depth. A brighter one is refused as
`too_bright(x, y)`, and is never rounded, so scale and gamma-correct a picture first.

A panel's `x` and `y` are its top left corner as it hangs. Its `rotation` is `:upright`, `:right` (a
quarter turn clockwise, seen from the front), `:upside_down` or `:left`. A chain may mix models.
src/wall.stet has each field and its range.

The depth is limited by the outputs' capacity and by each panel's shortest hold. `plan` fails with:

| Failure | Meaning |
|-|-|
| `too_deep(depth)` | This is the deepest that fits. |
| `undrivable` | Not even a depth of 1 fits. |
| `undecided(depth?)` | This depth, if any, fits. The search for a division at the next one was cut short, as can happen when chains of many sizes nearly fill the outputs, so catch it along with `too_deep`. A larger `max_search_steps` may settle it. |
| `off_frame(panel)`, `overlap(panel, panel)` | The layout is wrong. |

## A feed's layout

A feed has no headers. From the outside in, it is:

1. each chain of the output's route, in order;
2. each panel of the chain, starting with the nearest;
3. each scan step `s`, from 0;
4. each plane `p`, from 0, which has bit `p` of each brightness and is held for `2^p` ticks;
5. each row that the step lights: the panel's own rows `s`, `s + scan_steps` and so on;
6. red, green and blue;
7. a bit for each of the panel's own columns, starting with the lowest bit of the first byte.

Zeros pad each line to whole bytes, and each step to the same number of rows. A panel's tick is the
longest that lets it show every plane of every step in one frame.

## Speed

For video, call `convert_into` and `preview_into`, since new memory has to be cleared first. All four
calls use every core. These are milliseconds for a frame, on four cores of an AMD EPYC with AVX-512,
with panels hung in a mix of rotations:

| Wall | `convert_into` | `preview_into` | `convert` | `preview` |
|-|-|-|-|-|
| 3872 by 2112 at 16 bits, 264 panels of 176 by 176 | 1.9 | 1.8 | 2.2 | 2.8 |
| 3840 by 2176 at 10 bits, 4,080 panels of 64 by 32 | 1.4 | 1.5 | 1.6 | 2.8 |

Most of that is waiting for memory. On one core the first two calls take 3.5 to 5 ms, and with only
AVX2 they take 2 to 2.7 ms on four. Each busy core needs scratch space for one panel's samples.

A wall that's one huge panel uses just one core. Previews are slower where panels are staggered,
since some are then decoded twice. Panels under 8 LEDs wide, and sideways ones under 3 high, are
reordered without vectors.

To time your machine, run `stet build bench/shoot.stet -o tmp/shoot && tmp/shoot`, which plays a shot
of 480 frames on each wall. Add the argument `fresh` for the last two columns.

## What's proved

These hold for every wall, depth, frame and feed, on any call that returns. They're proved of the
tuned code itself, with its vectors, runs and bands.

**Converting**
- Each LED's planes add up to exactly the brightness of the pixel at its own place, however its panel
  is hung, and whatever reused feeds held before.
- No feed is longer than its output can send in one frame.
- A frame is only refused if it has the wrong size, or if the pixel that's named is behind a panel
  and too bright. That pixel is checked on every such call. Every feed is then dark.

**Previewing**
- For any bytes, the preview has the brightness that each LED would show, and is black where there's
  no panel, whatever a reused frame held before.
- So the preview of a frame's feeds is that frame, wherever there's a panel.
- Feeds are refused just when their count or one's size is wrong, and the frame is then unchanged.

**Planning**
- No plan gives an output more than it can send in one frame, and a depth that's reported does fit.
  These hold because the search's division is checked on every call of `plan`.
- A plan has every chain on exactly one output, and a route's `capacity` is the most that its output
  can send.
- In a plan, each plane is held twice as long as the one before, none is too brief for its panel, and
  all of a panel's steps fit in a frame, as they wouldn't with a longer tick. By those holds, an LED
  is on for exactly its brightness in its own panel's ticks.
- After `too_deep`, no deeper depth fits, by any division of the chains or any tick. After
  `undrivable`, none fits at all. A depth that's reported is less than the one requested.
- A layout is refused just when a panel overlaps another or sticks out of the frame, and the panels
  that are named do.
- A wall with a good layout that fits gets a plan, or else `undecided`. It always gets a plan if the
  outputs' total capacity is enough for all the chains, and for the largest again on each output but
  one.
- If `plan` has succeeded at a depth, or reported it, it succeeds at that depth and at every
  shallower one, given the same `max_search_steps`.

The claims are in lightwall.stet and proved.stet, and on `Plan` in src/planning.stet. src/proofs/ has
only the reasons, which a reader can skip.

### Where the proofs stop

They take these definitions as given, so those are what a reviewer has to read. The tests compare the
code with a slow model and hand-worked cases that share none of them.

| What it means | Where it's defined |
|-|-|
| A feed's layout, and the light that it gives | src/light.stet |
| Which way each rotation turns, which pixels a panel covers, and a block's size | src/wall.stet |
| That a depth fits | `can_drive` in src/planning.stet, and the spec functions in src/budget.stet |
| That it fits with room to spare | `fits_easily` in src/planning.stet, and `is_roomy` in src/packing.stet |

Nothing proves that `plan`, `convert` or `preview` returns without a panic. Indexes and sums that
aren't proved safe are checked as the code runs.

## What's only tested

- That the calls don't panic. A slow model of the panels plays random walls' feeds a bit at a time.
  Those walls mix models and rotations, have gaps or none, and are cut into many runs and bands. A
  script converts and previews 4K frames.
- That a feed's padding is zeros.
- That the search's divisions pass their check, and that it settles small walls without running out
  of steps. Small walls are compared with trying every division.
- Which pixel is named when several are too bright.
