# Reviews

## 2027-01-08, after dimming

**No bug found.** These were tried in an optimized build, from a separate project that added the
package as README.md says:

- README.md's three examples, which print what it shows.
- 16,000 random walls, against a new slow model of README.md's rules. They mixed models, rotations,
  gaps, empty chains, dark times, passes and brightness. Outputs were filled to the last byte or were
  a bit a second short, and frames went from the briefest to the longest. Every reported depth, feed
  byte, preview, sampled hold, exposure, banding and too-bright pixel agreed. So did two things that
  are only tested: padding was zeros in reused feeds, and dimmed feeds equaled those at 100 percent.
- 1,200 walls that were cut from a known division of the chains, and about 3,400 more whose outputs
  were nearly full, many with ties. None with a known division was wrongly told `too_deep`. With the
  default `max_search_steps`, no `plan` took over half a second.
- Panels 2^20 long in each rotation, 2^20 scan steps, a million panels, staggered strips, a 16K wall
  and walls with nothing on them. Nothing panicked. The slowest call was the 16K exposure, at 2.3 s.
- Editing a plan's wall from outside the package, or building a plan there. Neither compiles.

### For the owner to decide

README.md or NOTES.md names each of these, and each could hurt a crew.

1. **Should `plan` refuse a refresh rate that it can't reach?** Today it succeeds, and only
   `plan.passes()` shows the shortfall. README.md's 176 by 176 panel, asked for 3,840 Hz at 23.976
   frames a second, gets 3,069 Hz at a depth of 8, and 767 Hz at 6. Its rows then differ by 1.6 and 6.5
   percent in a 180-degree shutter, against 0.01 percent at 16. Dimming can lead there too: asked for
   7,680 Hz at 1 percent, README.md's `catch` falls back to a depth of 9, and gets 6,138 Hz.
2. **Is it acceptable that dimming costs depth?** This is the open question in NOTES.md. The same
   panel drops to 15 bits at 74 percent, 13 at 18 percent, 11 at 4 percent and 9 at 1 percent. The
   crew then has to scale its samples down, which the ticket set out to spare it.
3. **Should the search go on longer by default?** A wall that fits can lose a bit to `undecided`, as 55
   of the 1,200 with a known division did. For one example, take 50 chains of 94, 95 and so on up to
   143 panels, each 64 by 32 with 16 scan steps, on 11 outputs of 1 Gbit/s at 24 frames a second. At a
   depth of 12 that's 95 percent full, and gets `undecided(11)`. With a `max_search_steps` of 10^9, it
   gets a plan in 78 ms. Walls with only six sizes of chain met this too, from 138 chains up.
