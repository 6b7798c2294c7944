// Turns a refusal of a depth into a value, so that a test can compare it.
import ../lightwall { Depth, DepthError, SlowerDepth, Wall }

// Why the wall gets no plan at this depth, if it doesn't.
pub fn refusal(wall: Wall, depth: Depth) -> DepthError? {
  _ = lightwall.plan(wall, depth) catch DepthError(error) { return error }
  none
}

pub fn slower(depth: Depth, passes: Int, is_deepest: Bool = true) -> DepthError {
  :slower_refresh(SlowerDepth { depth, passes, is_deepest })
}
