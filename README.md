# lightwall

This Stet package is for programmers who drive a film crew's backdrop of LED panels. You describe
the wall and give it a frame, and it returns the bytes to send, however each panel is turned. It can
also rebuild a preview from those bytes, and work out what a camera's shutter would see of them. It
does no input or output itself.

## How a wall works

A **chain** is a run of panels on one cable. Each chain is plugged, whole, into one **output**, which
can send only so many bits a second and may carry several chains. The bytes that an output sends for
one frame are its **feed**.

An LED is either on or off, so a panel shows brightness as time. A frame has a **sample** for each
color of each pixel, and the **depth** is the number of bits in a sample. Each of those bits gets a
**plane**, which is an on-or-off picture. The lowest plane is shown for one **tick**, and each other
for twice as long as the one before, so the planes add up to the sample's exact brightness.

A panel lights only a few rows at a time, and each such group is a **scan step**. Going through all
the steps once is a **pass**, and a frame may be shown in many passes so that it films evenly. Each
step begins with a **dark time**, in which the panel switches rows. It then shows some planes, each
for a stretch of time that's called a **hold**. A panel can't manage a hold that's too brief.

A **plan** settles all this for one wall at one depth. It has a **route** for each output, which
lists that output's chains. A greater depth needs more bytes and briefer holds, so a wall may not
manage the depth that you ask for.

## Converting a frame

Add the package to a project with `stet add PATH/TO/THIS/FOLDER crew/lightwall`. Plan the wall once,
and then convert each frame. To try it, save this there as main.stet, and run `stet run main.stet`:

```stet
import crew/lightwall { Chain, DepthError, FrameRate, Model, Output, Panel, Wall }

fn main() {
  model = Model { width: 64, height: 32, scan_steps: 16, shortest_hold_ns: 20 }
  panels: List<Panel> = [
    Panel { model, x: 0, y: 0 },
    Panel { model, x: 64, y: 0, rotation: :right },
  ]

  wall = Wall {
    width: 96,
    height: 64,
    frame_rate: FrameRate { frames: 24_000, seconds: 1001 },
    chains: [Chain { panels }],
    outputs: [Output { bits_per_second: 4_000_000 }],
  }

  // This output is too slow for 16 bits, so fall back to the depth that fits.
  plan = lightwall.plan(wall, 16) catch DepthError(:too_deep(depth) | :undecided(some(depth))) {
    lightwall.plan(wall, depth)
  }

  white = u16((1 << plan.depth) - 1)
  frame = List.filled(96 * 64 * 3, white)
  feeds = lightwall.convert(plan, frame)  // Send feeds[i] on output i.
  picture = lightwall.preview(plan, feeds)

  // This prints "depth 13, 19968 bytes, 8191".
  Console.print("depth {plan.depth}, {feeds[0].size} bytes, {picture[0]}")
}
```

`plan` never lowers the depth by itself, since you have to scale your samples to match. It fails, and
reports a depth that fits. The `catch` above is the usual **fallback**, which asks again for that
depth. `too_deep` means that no deeper one fits. `undecided` means that one might, but the search for
a way to divide the chains among the outputs was cut short.

demo/main.stet is a longer example, which draws what four turned panels are sent. Build and run it
with `stet build demo/main.stet -o tmp/demo && tmp/demo`.

## Checking a shutter

A panel that's scanned once a frame has half its rows filmed black by a 180-degree shutter. Give the
wall a `refresh_hz`, and it's scanned many times a frame. This crew checks that before it shoots:

```stet
import crew/lightwall { Chain, FrameRate, Model, Output, Panel, Shutter, Wall }

fn main() {
  model = Model { width: 176, height: 176, scan_steps: 22, shortest_hold_ns: 20, dark_time_ns: 500 }
  for refresh_hz in [0, 3840] {
    wall = Wall {
      width: 176,
      height: 176,
      frame_rate: FrameRate { frames: 24_000, seconds: 1001 },
      chains: [Chain { panels: [Panel { model, x: 0, y: 0 }] }],
      outputs: [Output { bits_per_second: 1_000_000_000 }],
      refresh_hz,
    }

    plan = lightwall.plan(wall, 16)
    shutter = Shutter { opens_ps: 0, length_ps: plan.frame_ps() / 2 }  // 180 degrees.

    // The nearer these two are, the more evenly the panel films.
    banding = lightwall.banding(plan, 0, 0, shutter)
    Console.print("{refresh_hz} Hz: white gets {banding.least_ps} to {banding.greatest_ps} ps")

    // An exposure is what the camera gets of a real picture, with a time for each sample.
    feeds = lightwall.convert(plan, List.filled(176 * 176 * 3, u16(1000)))
    seen = lightwall.exposure(plan, feeds, shutter)
    Console.print("  gray gets {seen[0]} ps at the top, and {seen[seen.size - 1]} at the bottom")
  }
}
```

```text
0 Hz: white gets 0 to 1895272200 ps
  gray gets 28920000 ps at the top, and 0 at the bottom
3840 Hz: white gets 883889825 to 883980341 ps
  gray gets 13551041 ps at the top, and 13487500 at the bottom
```

**A banding judges only white,** and shadows can film in stripes when white doesn't. To see them,
take an exposure of a flat dark frame. At 3,840 Hz, this panel's whites differ by 0.01 percent, but
rows of a flat sample of 15 get from 188,825 to 215,800 ps. Check a shutter again after dimming, too.

## Dimming a wall

Give the wall a `brightness_percent`, from 1 to 100. It's 100 unless it's set. Each hold then starts
when it did, and ends early. At a given depth, the passes, the frame's length, the routes, the feeds
and the previews are as at 100 percent, so the frame's samples need no scaling.

**Dimming can cost depth,** since no hold may be briefer than its panel's `shortest_hold_ns`, or take
no time at all. `plan` then fails, and reports the depth that fits, if any does. Once a panel is at
its limit, each halving of the brightness costs about a bit:

```stet
import crew/lightwall { Chain, DepthError, FrameRate, Model, Output, Panel, Wall }

fn main() {
  model = Model { width: 176, height: 176, scan_steps: 22, shortest_hold_ns: 20, dark_time_ns: 500 }
  for brightness_percent in [100, 75, 50, 10] {
    wall = Wall {
      width: 176,
      height: 176,
      frame_rate: FrameRate { frames: 24_000, seconds: 1001 },
      chains: [Chain { panels: [Panel { model, x: 0, y: 0 }] }],
      outputs: [Output { bits_per_second: 1_000_000_000 }],
      refresh_hz: 3840,
      brightness_percent,
    }

    plan = lightwall.plan(wall, 16) catch DepthError(:too_deep(depth) | :undecided(some(depth))) {
      lightwall.plan(wall, depth)
    }

    white_ps = plan.hold_times_ps(0, 0).sum()
    Console.print("{brightness_percent}%: depth {plan.depth}, white is lit for {white_ps} ps")
  }
}
```

```text
100%: depth 16, white is lit for 1767806625 ps
75%: depth 16, white is lit for 1325838585 ps
50%: depth 15, white is lit for 883889825 ps
10%: depth 13, white is lit for 176778162 ps
```

If the depth that fits has fewer passes than the one asked for, `plan` fails with `slower_refresh`,
which that fallback doesn't catch. You can still ask for that depth outright, but **such a plan
refreshes more slowly, and may be brighter,** since it has fewer dark times. Give the panel above 44
scan steps and a dark time of 1,500 ns, and ask for 7,680 Hz. At 12 percent and a depth of 10, white
is lit for 21.6 µs a frame. At 11 percent and a depth of 9, it's lit for 62.0 µs.

## Keeping the cabling

Unless a wall gives its `cabling`, each plan divides the chains afresh. **The routes may then change
with the depth or with the wall,** as when dimming costs a bit or a panel is taken off. A chain that
has moved gets the wrong data, or none, until its cable is moved too, and a preview can't show that.

A cabling is a list with one output for each chain. Every plan then puts each chain on just that
output, and each output sends its chains in the wall's order. A depth only fits if it fits that
cabling. This crew cables its wall by the first plan, and keeps it that way when it dims:

```stet
import crew/lightwall { Chain, DepthError, FrameRate, Model, Output, Panel, Wall }

fn main() {
  model = Model { width: 176, height: 176, scan_steps: 22, shortest_hold_ns: 20, dark_time_ns: 500 }
  var wall = Wall {
    width: 3 * 176,
    height: 22 * 176,
    frame_rate: FrameRate { frames: 24_000, seconds: 1001 },
    chains: List.filled_by(3, column => Chain {
      panels: List.filled_by(22, row => Panel { model, x: 176 * column, y: 176 * row }),
    }),
    outputs: [Output { bits_per_second: 1_000_000_000 }, Output { bits_per_second: 2_500_000_000 }],
    refresh_hz: 3840,
  }

  first = lightwall.plan(wall, 16)
  Console.print("100%: depth {first.depth}, on outputs {first.cabling()}")

  wall.cabling = first.cabling()  // Without this, chain 2 would move to output 1.
  wall.brightness_percent = 50
  dimmed = lightwall.plan(wall, 16) catch DepthError(:too_deep(depth) | :undecided(some(depth))) {
    lightwall.plan(wall, depth)
  }

  Console.print("50%: depth {dimmed.depth}, on outputs {dimmed.cabling()}")
}
```

```text
100%: depth 16, on outputs [1, 1, 0]
50%: depth 15, on outputs [1, 1, 0]
```

## Calls

| Call | What it does |
|-|-|
| `plan(wall, depth)` | Checks the wall, and divides its chains. The depth is 1 to 16 bits for each color. |
| `plan.routes` | Lists each output's `chains`, its feed's `size` and its `capacity`, in bytes a frame. |
| `plan.cabling()` | Returns each chain's output, to give to a wall as its `cabling`. |
| `plan.hold_times_ps(chain, position)` | Returns how many picoseconds that panel holds each plane of a step, in a whole frame, once dimmed. |
| `plan.passes()` | Returns how many times each panel is scanned in a frame. |
| `plan.frame_ps()` | Returns a frame's length in picoseconds, rounded down. |
| `plan.holds(chain, position, pass, step)` | That step's holds in order, each with its `plane`, `start_ps` and `length_ps`. |
| `convert(plan, frame)` | Returns a feed for each output. |
| `convert_into(plan, frame, edit feeds)` | Does the same, reusing the feeds' memory. If it fails, they're dark. |
| `preview(plan, feeds)` | Returns the frame that the feeds would show, with black between panels. |
| `preview_into(plan, feeds, edit frame)` | Does the same, reusing the frame's memory. If it fails, that's unchanged. |
| `exposure(plan, feeds, shutter)` | Returns, for each sample, the picoseconds for which the shutter sees its LED lit, or 0 between panels. |
| `banding(plan, chain, position, shutter)` | Returns the `least_ps` and `greatest_ps` exposure among that panel's LEDs at full brightness. |

A frame is `u16` samples: rows from the top, and red, green and blue for each pixel. A sample is a
linear brightness below 2 to the power of the plan's depth. A brighter one is refused as
`too_bright(x, y)`, and is never rounded, so scale and gamma-correct a picture first. A pixel that no
panel shows is ignored, whatever its value.

A panel's `x` and `y` are its top left corner as it hangs. Its `rotation` is `:upright`, `:right` (a
quarter turn clockwise, seen from the front), `:upside_down` or `:left`. Panels may leave gaps, but
may not overlap or stick out of the frame. src/wall.stet has each field and its range.

A chain may mix models, but **the crew has to calibrate them to match.** Each has its own tick, so two
that preview alike may be lit for different times. On the panel above, at 3,840 Hz and a depth of 16,
a sample of 1,000 gets 27.0 µs a frame with 22 scan steps, and 55.9 µs with 11.

A shutter's `opens_ps` is from 0 to just under `plan.frame_ps()`, and its `length_ps` is from 0 to
that whole length. Past the frame's end, it sees the same frame start again. Any other shutter fails
with a `ShutterError`, `bad_opening(frame_ps)` or else `bad_length(frame_ps)`. After that check,
`exposure` refuses feeds as `preview` does. A panel, pass or step that doesn't exist is a panic.

The depth is limited by the outputs' capacity, by any cabling, by each panel's shortest hold and dark
time, and by the wall's brightness. Each depth is judged with its own passes and its own dimmed tick.
`plan` fails with:

| Failure | Meaning |
|-|-|
| `too_deep(depth)` | This is the deepest that fits. |
| `undrivable` | Not even a depth of 1 fits. |
| `undecided(depth?)` | This depth, if any, fits. The search for a division at the next one was cut short, as can happen when chains of several sizes nearly fill the outputs, so catch it along with `too_deep`. A larger `max_search_steps` may settle it. |
| `slower_refresh(slower)` | This takes the place of `too_deep` or `undecided` when their depth has fewer passes than the one asked for, whatever limited it. `slower` has that `depth`, its `passes`, and `is_deepest`, which is false if the search was cut short. |
| `off_frame(panel)`, `overlap(panel, panel)` | The layout is wrong. This is reported first. |
| `wrong_cabling_count(count)`, `no_such_output(chain)` | The cabling should have this many entries, or else this is the first chain whose output doesn't exist. These are a `CablingError`, and are reported before a depth. |

## A feed's layout

A feed has no headers. From the outside in, it is:

1. each chain of the output's route, in order;
2. each panel of the chain, starting with the nearest;
3. each scan step `s`, from 0;
4. each plane `p`, from 0, which has bit `p` of each brightness and is held for `2^p` ticks in all;
5. each row that the step lights: the panel's own rows `s`, `s + scan_steps` and so on;
6. red, green and blue;
7. a bit for each of the panel's own columns, starting with the lowest bit of the first byte.

Zeros pad each line to whole bytes, and each step to the same number of rows. A feed is the same at
any refresh rate and wall's brightness, since panels repeat and time the planes themselves.

## A panel's timetable

A wall's `refresh_hz`, of up to 1,000,000, and a model's `dark_time_ns` are both 0 unless they're set.

A frame is shown in N passes. N is the least power of two for which N times the frame rate reaches
the refresh rate, but at most `2^(depth-1)`. So a shallow plan may refresh more slowly than was asked.

Each pass, from 0, goes through all the scan steps in order. Each step begins with the dark time, and
then holds its planes, lowest first, with no gaps at 100 percent:

- If `2^p` is at least N, plane `p` is held in every pass, for `2^p / N` ticks.
- Otherwise, with `g = N / 2^p`, it's held for one tick in passes `g/2`, `g/2 + g`, `g/2 + 2g` and so
  on, and takes no time in the others.

A panel's tick is the longest with which all this fits in the frame. What's left at the end is dark.

Its dimmed tick is that tick times `brightness_percent`, divided by 100 and rounded down to a whole
picosecond. Each hold starts as above, and lasts as many dimmed ticks as it has ticks. The panel is
dark for the time that this frees.

## Speed

For video, call `convert_into` and `preview_into`, since new memory has to be cleared first. All four
calls use every core. These are milliseconds for a frame, on four cores of an AMD EPYC with AVX-512,
with panels hung in a mix of rotations:

| Wall | `convert_into` | `preview_into` | `convert` | `preview` |
|-|-|-|-|-|
| 3872 by 2112 at 16 bits, 264 panels of 176 by 176 | 1.9 | 1.8 | 2.2 | 2.8 |
| 3840 by 2176 at 10 bits, 4,080 panels of 64 by 32 | 1.4 | 1.5 | 1.6 | 2.8 |

Most of that is waiting for memory. On one core the first two calls take 3.5 to 5 ms, and with only
AVX2 they take 2 to 2.7 ms on four. Each busy core needs scratch space for one panel's samples.

A wall that's one huge panel uses just one core. Previews are slower where panels are staggered,
since some are then decoded twice. Panels under 8 LEDs wide, and sideways ones under 3 high, are
reordered without vectors.

An `exposure` of the first wall at 256 passes takes 75 to 115 ms, or 240 ms on one core, and more
passes take no longer. Its result is 200 MB, and it needs 80 MB more while it works. Each different
model adds a little for each of its scan steps, as does a `banding`: under a microsecond.

To time your machine, run `stet build bench/shoot.stet -o tmp/shoot && tmp/shoot`, which plays a shot
of 480 frames on each wall. Add the argument `fresh` for the last two columns. Build
test/full_size.stet in the same way to time exposures.

## What's proved

These hold for every wall, depth, refresh rate, dark time, brightness, cabling, frame, feed and
shutter, on any call that returns. They're proved of the fast code itself, which uses vectors and
every core. Where a rule is "checked on every call", the code tests its own answer, and would panic
if it were wrong.

**Planning**

A depth *fits* if every panel is fast enough for it at the wall's brightness, and the chains can be
divided whole among the outputs without overloading one. If the wall gives its cabling, that's the
only division that counts.

- No plan gives an output more than it can send in one frame, and a depth that's reported does fit.
  For both, the outputs' loads are checked on every call.
- A plan has every chain on exactly one output, and a route's `capacity` is the most that its output
  can send.
- If a wall gives its cabling, every plan has each chain on just that output. With or without one,
  each output sends its chains in the wall's order, and `plan.cabling()` gives each chain's output.
- A panel's tick is the longest with which all its planes and dark times fit in the frame.
- Over a frame, plane 0 is held for one dimmed tick, and each other plane for twice as long as the one
  before. So an LED is on for exactly its sample times its panel's dimmed tick.
- After `too_deep`, or a `slower_refresh` that `is_deepest`, no deeper depth fits, by any division of
  the chains or any tick. After `undrivable`, none fits at all. A depth that's reported is less than
  the one requested.
- A depth that's reported as `too_deep` or `undecided` has as many passes as the one requested. A
  `slower_refresh` gives its depth's passes, which are fewer, and don't reach `refresh_hz`.
- A layout is refused just when a panel overlaps another or sticks out of the frame. The failure names
  panels that are at fault.
- With a good layout, a cabling is refused just when it has the wrong number of entries, or else an
  output that doesn't exist. That failure names the first chain at fault.
- If the layout and any cabling are good and the depth fits, `plan` succeeds, unless its search gives
  up and says so. It never gives up on such a wall if there's room to spare: with n outputs, enough in
  all for every chain and n - 1 more of the largest.
- It never gives up on a wall that gives its cabling, whatever its `max_search_steps`. So a depth
  that's reported for one is always the deepest.
- If `plan` has succeeded at a depth, or reported it, it succeeds at that depth and at every
  shallower one, given the same `max_search_steps`.

**Converting**
- Each LED's planes add up to exactly the brightness of the pixel at its own place, however its panel
  is hung, and whatever reused feeds held before.
- No feed is longer than its output can send in one frame.
- A frame is only refused if it has the wrong size, or if a panel shows a pixel that's too bright.
  That the pixel named is too bright is checked on every call.
- When `convert_into` refuses a frame, it leaves every feed dark.

**Previewing**
- For any bytes, the preview has the brightness that each LED would show, and is black where there's
  no panel, whatever a reused frame held before.
- So the preview of a frame's feeds is that frame, wherever there's a panel.
- Feeds are refused just when there are too many or too few, or one has the wrong size. A reused frame
  is then unchanged.

**Refreshing**
- The passes, the frame's length and each step's holds are those of the timetable above. So a plan
  reaches `refresh_hz`, unless that would take more than `2^(depth-1)` passes.
- A panel's holds never overlap, all end within the frame, and none is briefer than its
  `shortest_hold_ns`. There's a whole dark time before the first, and between those of any two steps.

**Dimming**
- At a given depth, dimming changes neither the passes nor the frame's length. It adds no hold, drops
  none and moves the start of none. A hold of n ticks at 100 percent lasts n dimmed ticks.
- A wall that gets a plan when it's dimmed gets one at 100 percent, with the same chains on each output
  in the same order.
- If a crew asks for the same depth and follows the fallback above, turning the brightness down never
  lights white for longer, on any panel whose `shortest_hold_ns` is 1 or more.

**Filming**
- An exposure is the time for which each LED is lit while the shutter is open, even if it stays open
  past the frame's end. It's 0 where there's no panel.
- A shutter that's open for a whole frame sees each LED for its sample times its panel's dimmed tick,
  whenever it opens. Cutting any shutter in two gives exposures that add up to its own.
- A banding is exactly the least and the greatest exposure among a panel's LEDs, when it shows white.
- A shutter is refused just when it's out of range, whatever the feeds. With a good shutter, feeds
  are refused just when a preview would refuse them.

The claims are in lightwall.stet and proved.stet, and on `Plan` in src/plans.stet. src/proofs/ has
only the reasons, which a reader can skip.

### Where the proofs stop

They take these definitions as given, so those are what a reviewer has to read. The tests compare the
code with a slow model and hand-worked cases that share none of them.

| What it means | Where it's defined |
|-|-|
| A feed's layout, and the light that it gives | src/light.stet |
| That feeds are dark, the right size or within capacity, and that a frame is at fault | The spec functions in src/feeds.stet |
| Which way each rotation turns, which pixels a panel covers, a good layout or cabling, and the bytes that a panel takes | src/wall.stet |
| A panel's timetable, and how much of it a shutter sees | src/timetable_spec.stet |
| An exposure, a banding, and a shutter that's in range | The spec functions in src/exposing.stet and src/camera.stet |
| That a depth fits | `can_drive` in src/fit_spec.stet, and the spec functions in src/budget.stet |
| The depth that a failure reports, and whether it's called the deepest | The spec functions in src/refusals.stet |
| That it fits with room to spare | `fits_easily` in src/fit_spec.stet, and `is_roomy` in src/packing.stet |

Nothing proves that `plan`, `holds`, `convert`, `preview`, `exposure` or `banding` returns without a
panic. Indexes and sums that aren't proved safe are checked as the code runs.

## What's only tested

- The calls don't panic. A slow model of the panels plays random walls' feeds a bit at a time. Those
  walls mix models and rotations, have gaps or none, and are split among cores in many ways. It also
  goes through their timetables a hold at a time, up to the longest frame and the most passes. A
  script converts, previews and exposes 4K frames.
- A feed's padding is zeros.
- A dimmed wall's feeds and previews equal those at 100 percent, byte for byte.
- The search's divisions pass their check, and it settles small walls without running out of steps.
  Small walls are compared with trying every division.

Only tests cover the failures' messages, and which pixel is named when several are too bright.

To check all this yourself, run `stet prove --thorough` and then `stet test --thorough --scripts`.
