// Turns a refusal into a value, so that a test can compare it.
import ../lightwall { Depth, DepthError, SlowerDepth, Wall }

// Why the wall gets no plan at this depth, if it doesn't.
pub fn refusal(wall: Wall, depth: Depth) -> DepthError? {
  _ = lightwall.plan(wall, depth) catch DepthError(error) { return error }
  none
}

pub fn slower(depth: Depth, passes: Int, is_deepest: Bool = true) -> DepthError {
  :slower_refresh(SlowerDepth { depth, passes, is_deepest })
}

// The message of the call's failure, if it fails.
pub fn message<T, E: Shown>(call: fn() -> T fails E) -> Text? {
  _ = call() catch e { return "{e}" }
  none
}
