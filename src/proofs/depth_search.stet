// Why a division that's found gets a plan, and why dimming never changes a depth's routes.

part of depth_search

proof fn packed_gets_plan(setup: Wall, depth: Depth, packed: Depth, steps: Int) {
  require depth <= packed, can_time(setup, depth, setup.brightness_percent)
  require is_packed(setup, packed, steps)
  claim gets_plan(setup, depth, steps)
}

pub proof fn search_ignores_dimming(setup: Wall, full: Wall, steps: Int) {
  require full == Wall { ..setup, brightness_percent: 100 }
  claim wall.is_laid_out(full) == wall.is_laid_out(setup)
  claim wall.has_good_cabling(full) == wall.has_good_cabling(setup)
  claim every depth: Depth { can_time(full, depth, 100) == can_time(setup, depth, 100) }
  claim every depth: Depth {
    if divide(full, depth, steps) returns a and divide(setup, depth, steps) returns b { a == b }
  }
}
