// The ways in which a depth is refused.

import ./wall { Depth }

// The deepest depth that was found to fit, when it has fewer passes than the one that was asked
// for. `is_deepest` is false if the search ran out of steps at the next.
pub data SlowerDepth { depth: Depth, passes: Int, is_deepest: Bool }

pub type DepthError =
  | too_deep(Depth)  // This is the deepest that fits.
  // This is the deepest that was found to fit, before the search ran out of steps.
  | undecided(Depth?)
  // This takes the place of those two, so that a crew can't fall back to such a depth unawares.
  // With fewer passes there are fewer dark times, so the wall may be brighter too.
  | slower_refresh(SlowerDepth)
  | undrivable  // Not even a depth of 1 fits.

DepthError is Shown {
  fn text(self) -> Text {
    ran_out = "the search for a division of the chains used up its max_search_steps"
    match self {
      :too_deep(depth) => "the deepest that the wall can be driven at is a depth of {depth}"
      :undecided(some(depth)) => "a depth of {depth} fits, but for the next, {ran_out}"
      :undecided(none) => "no depth was found to fit, and {ran_out}"
      :slower_refresh(slower) => {
        passes = slower.passes.with_noun("pass", "passes")
        "a depth of {slower.depth} fits, but with only {passes} a frame, "
          + "the wall would refresh more slowly than was asked"
      }
      :undrivable => "the wall can't be driven at any depth"
    }
  }
}

// The depth that the failure says does fit, if any.
pub spec fn reported_depth(error: DepthError) -> Depth? {
  match error {
    :too_deep(depth) | :undecided(some(depth)) => depth
    :slower_refresh(slower) => slower.depth
    :undecided(none) | :undrivable => none
  }
}

// The failure says that nothing deeper than its depth fits, or else that nothing does.
pub spec fn is_decided(error: DepthError) -> Bool {
  match error {
    :too_deep(_) | :undrivable => true
    :slower_refresh(slower) => slower.is_deepest
    :undecided(_) => false
  }
}
