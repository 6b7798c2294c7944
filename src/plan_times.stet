// The calls that ask a plan about its panels' timetables.

part of plans

// How many times each panel goes through its scan steps in one frame.
pub fn Plan.passes(self) -> Int {
  claim any power in 0..@depth { result == 1 << power }
  claim result == 1 << (@depth - 1) or budget.reaches_refresh(@wall, result)
  claim result == 1 or not budget.reaches_refresh(@wall, result / 2)

  budget.passes(@wall, @depth)
}

// The length of a frame, rounded down to whole picoseconds.
pub fn Plan.frame_ps(self) -> Int {
  claim result == 1_000_000_000_000 * @wall.frame_rate.seconds / @wall.frame_rate.frames

  budget.frame_ps(@wall.frame_rate)
}

// The picoseconds for which a panel holds each plane of each scan step, starting with plane 0. Each
// is the total for all the passes of a frame, at the wall's brightness.
pub fn Plan.hold_times_ps(self, chain: Size, position: Size) -> List<Int> {
  require chain < @wall.chains.size, position < @wall.chains[chain].panels.size
  spec panel = @wall.chains[chain].panels[position]
  claim never panics
  claim result.size == @depth
  claim every plane, hold in result { hold == result[0] * (1 << plane) }
  claim every hold in result { budget.can_hold(panel.model, hold) }

  // What's dimmed is the longest tick that fits. A shorter one would keep every other rule.
  spec full_tick = timetable_of(self, panel.model).tick_ps
  claim result[0] == full_tick * @wall.brightness_percent / 100
  claim budget.can_scan(panel.model, @wall.frame_rate, @depth, @passes(), full_tick)
  claim not budget.can_scan(panel.model, @wall.frame_rate, @depth, @passes(), full_tick + 1)

  tick = timetable_of(self, @wall.chains[chain].panels[position].model).dimmed_tick_ps
  List.filled_by(@depth, plane => tick * budget.hold_ticks(plane))
}

// A panel's holds in one scan step of one pass, in order.
pub fn Plan.holds(self, chain: Size, position: Size, pass: Size, step: Size) -> List<Hold> {
  require chain < @wall.chains.size, position < @wall.chains[chain].panels.size
  require pass < @passes(), step < @wall.chains[chain].panels[position].model.scan_steps
  spec model = @wall.chains[chain].panels[position].model
  claim timetable_spec.are_holds_of(timetable_of(self, model), pass, step, result)

  timetable_of(self, @wall.chains[chain].panels[position].model).holds(pass, step)
}

// The model has to be on the plan's wall. This isn't a method, since the package's users could call
// that.
pub fn timetable_of(plan: Plan, model: Model) -> Timetable {
  claim result.steps == model.scan_steps and result.dark_ps == 1000 * model.dark_time_ns
  claim result.dimmed_tick_ps == result.tick_ps * plan.wall.brightness_percent / 100
  claim result.depth == plan.depth
    and result.passes() == plan.passes()
    and result.frame_ps == plan.frame_ps()

  Timetable.of(plan.wall, plan.depth, model) else panic("a plan's panels are fast enough")
}
