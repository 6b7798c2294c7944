# Reviews

## 2027-01-08, after dimming

**No bug found.** These were tried in an optimized build, from a separate project that added the
package as README.md says:

- README.md's three examples, which print what it shows.
- 16,000 random walls, against a new slow model of README.md's rules. They mixed models, rotations,
  gaps, empty chains, dark times, passes and brightness. Outputs were filled to the last byte or were
  a bit a second short, and frames went from the briefest to the longest. Every reported depth, feed
  byte, preview, sampled hold, exposure, banding and too-bright pixel agreed. So did two things that
  are only tested: padding was zeros in reused feeds, and dimmed feeds equaled those at 100 percent.
- 1,200 walls that were cut from a known division of the chains, and about 3,400 more whose outputs
  were nearly full, many with ties. None with a known division was wrongly told `too_deep`. With the
  default `max_search_steps`, no `plan` took over half a second.
- Panels 2^20 long in each rotation, 2^20 scan steps, a million panels, staggered strips, a 16K wall
  and walls with nothing on them. Nothing panicked. The slowest call was the 16K exposure, at 2.3 s.
- Editing a plan's wall from outside the package, or building a plan there. Neither compiles.

### For the owner to decide

README.md or NOTES.md names each of these, and each could hurt a crew.

1. **Should `plan` refuse a refresh rate that it can't reach?** Today it succeeds, and only
   `plan.passes()` shows the shortfall. README.md's 176 by 176 panel, asked for 3,840 Hz at 23.976
   frames a second, gets 3,069 Hz at a depth of 8, and 767 Hz at 6. Its rows then differ by 1.6 and 6.5
   percent in a 180-degree shutter, against 0.01 percent at 16. Dimming can lead there too: asked for
   7,680 Hz at 1 percent, README.md's `catch` falls back to a depth of 9, and gets 6,138 Hz.
2. **Is it acceptable that dimming costs depth?** This is the open question in NOTES.md. The same
   panel drops to 15 bits at 74 percent, 13 at 18 percent, 11 at 4 percent and 9 at 1 percent. The
   crew then has to scale its samples down, which the ticket set out to spare it.
3. **Should the search go on longer by default?** A wall that fits can lose a bit to `undecided`, as 55
   of the 1,200 with a known division did. For one example, take 50 chains of 94, 95 and so on up to
   143 panels, each 64 by 32 with 16 scan steps, on 11 outputs of 1 Gbit/s at 24 frames a second. At a
   depth of 12 that's 95 percent full, and gets `undecided(11)`. With a `max_search_steps` of 10^9, it
   gets a plan in 78 ms. Walls with only six sizes of chain met this too, from 138 chains up.

## 2027-01-08, a second look

**No bug found.** This looked where the review above didn't, mostly from a separate project:

- Other builds: plain, release, `--no-avx512`, `--min` on one core, `--dev`, Wasm and JavaScript.
  Between them, 2,350 random walls of staggered panels, up to 256 a side, agreed with a new slow model
  on feeds, previews and whole-frame exposures. Arm, Mac and Windows couldn't be built, so are untried.
- One set of feeds and one preview, reused from each of those walls to the next, whose depth, outputs
  and shape changed. Too-bright pixels were named on a panel, and ignored in a gap.
- Eight callers at once, and 200 that a deadline cut off. No answer was wrong, then or afterward.
- 20,000 walls on three outputs of mixed speeds, some of them 0, against trying every division. Every
  depth agreed, and none was `undecided`.
- Changing one thing at a time: each brightness from 1 to 100, the depth, a sample, the shutter and a
  chain's length. That gave most of the questions below.
- Speed. bench/shoot.stet takes about as long as before dimming. A 4K wall of 4,080 different models
  converts in 2.5 ms, against 1.8 with one. 100,000 chains on 10,000 outputs are planned in 0.2 s.
- For question 3 above, six more `undecided` walls with a `max_search_steps` of 10^9. Five stayed
  undecided, after 2 to 3 s each, so a larger default would only help some.

### For the owner to decide

None of these breaks a rule in SPEC.md, README.md or NOTES.md, but each could hurt a crew. They use
README.md's 176 by 176 panel at 23.976 frames a second, 3,840 Hz and a depth of 16, except as stated.

4. **Should a crew be able to keep its cabling?** A new plan may move chains to other outputs, though
   the old routes still fit, and only `plan.routes` shows it. Take three chains of 22 panels, on outputs
   of 1 and 2.5 Gbit/s. The routes are `[2]` and `[0, 1]`. At 50 percent, README.md's `catch` falls back
   to a depth of 15, and they become `[]` and `[0, 1, 2]`. Unless the crew moves a cable, a third of the
   wall then gets no data, which a preview can't show. README.md only promises the same routes at a
   given depth. Likewise, with four chains of 12 on four 1 Gbit/s outputs, taking a panel off chain 0
   moves all four.
5. **Is it acceptable that turning the brightness down can brighten the wall?** The same fallback can
   halve the passes, and so the time spent dark. Give the panel 44 scan steps and a dark time of
   1,500 ns, and ask for 7,680 Hz. At 12 percent it gets 10 bits, and white is lit for 21.6 µs a frame.
   At 11 percent it gets 9 bits, and 62.0 µs. With 1,000 ns, going from 5 percent to 4 is 27 percent
   brighter. README.md's own panel did this at 30,720 Hz, and not at 3,840, 7,680 or 15,360.
6. **Should `banding` cover shadows too?** It judges only white, though README.md offers it as how
   evenly a panel films. With README.md's own 180-degree shutter it shows 0.01 percent. Yet a flat
   sample of 1 is seen for 26,975 ps in some rows and 0 in others. Rows differ by 100 percent at a
   sample of 3, 14 percent at 15 and 2 percent at 101. A brighter sample can also film darker: with
   172.8 degrees opening at 5 ms, the top row gets 431,600 ps at 31, and 404,625 at 32. `exposure` does
   show all this.
7. **Can a crew be relied on to calibrate mixed models?** NOTES.md assumes so, and README.md just says
   that a chain may mix them. With one panel of 22 scan steps and one of 11, a flat sample of 1,000 is
   lit for 27.0 µs a frame on the first and 55.9 µs on the second. A preview shows them alike.
