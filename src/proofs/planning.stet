// Why dimming never changes a depth's routes.

part of planning

// The routes follow the division for this depth, or if none is found, the deepest that is.
spec fn are_found(setup: Wall, depth: Depth, steps: Int, routes: [Route]) -> Bool {
  any used: Depth {
    is_packed(setup, used, steps)
      and (used == depth
        or (not is_packed(setup, depth, steps)
          and every deeper: Depth { deeper <= used or not is_packed(setup, deeper, steps) }))
      and divide(setup, used, steps) is :packed(output_of)
      and plans.follow(routes, output_of, output_of.size)
  }
}

pub proof fn search_ignores_dimming(setup: Wall, full: Wall, steps: Int) {
  require full == Wall { ..setup, brightness_percent: 100 }
  claim wall.is_laid_out(full) == wall.is_laid_out(setup)
  claim wall.has_good_cabling(full) == wall.has_good_cabling(setup)
  claim every depth: Depth { can_time(full, depth, 100) == can_time(setup, depth, 100) }
  claim every depth: Depth {
    if divide(full, depth, steps) returns a and divide(setup, depth, steps) returns b { a == b }
  }
}
