// Divides chains among outputs. This is bin packing, so a quick rule is tried first, and then a
// search that either finds a division or shows that there's none.

pub type Packing =
  | packed(List<Int>)  // Each chain's output.
  | impossible
  | undecided  // The search ran out of steps.

// `sizes` has each chain's bytes, and `capacities` each output's.
pub fn pack(sizes: [Int], capacities: [Int], max_steps: Int) -> Packing {
  if spread(sizes, capacities) is some(output_of) { return :packed(output_of) }
  if capacities.is_empty() { return :impossible }

  var search = Search.new(sizes, capacities)
  search.run(sizes.size, max_steps)
}

// Gives each chain, largest first, to the output with the most room. That keeps the loads even.
fn spread(sizes: [Int], capacities: [Int]) -> List<Int>? {
  var room = copy capacities, output_of = List.filled(sizes.size, 0)
  for chain in indexes(sizes.size).sorted_by(chain => -sizes[chain]) {
    output = try room.find_max_by(bytes => bytes)
    if room[output] < sizes[chain] { return none }
    room[output] -= sizes[chain]
    output_of[chain] = output
  }

  output_of
}

fn indexes(count: Size) -> List<Int> { List.filled_by(count, index => index) }

// Chains of one size are interchangeable, so the search only counts them.
type Group { size: Int, chains: List<Int> }

type Bin {
  output: Int,
  capacity: Int,
  // For each group, how many of its chains this bin and the later ones could hold between them.
  slots: List<Int>,
}

// What the search is trying in one bin.
type Load {
  counts: List<Int>,  // The chains that it takes from each group.
  room: Int,
  slack: Int,      // The room that this bin and the later ones may leave unused between them.
  required: Int?,  // A group that it has to take from.
}

// Fills one bin at a time, and goes back to try another load when the rest can't be filled.
type Search {
  groups: List<Group>,  // Largest first.
  bins: List<Bin>,      // Smallest first, since those have the fewest loads to try.
  left: List<Int>,      // The chains of each group that are in no load.
  loads: List<Load> = [],
  // Each is a bin, and a `left` that can't go from there.
  dead_ends: Set<(Int, List<Int>)> = Set(),
}

fn Search.new(sizes: [Int], capacities: [Int]) -> Search {
  // An empty chain is in no group, and goes to output 0.
  var groups = List<Group>(), unit = 0
  for chain in indexes(sizes.size).sorted_by(chain => -sizes[chain]) {
    size = sizes[chain]
    if size == 0 { break }
    if groups.last()?.size != size { groups.push(Group { size, chains: [] }) }
    groups[groups.size - 1].chains.push(chain)
    unit = unit.gcd(size)
  }

  var bins = List<Bin>(), slots = List.filled(groups.size, 0)
  for output in indexes(capacities.size).sorted_by(output => -capacities[output]) {
    // Every load is a multiple of the unit, so what's over could never be used.
    capacity = capacities[output] / unit * unit
    for at, group in groups { slots[at] += capacity / group.size }
    bins.push(Bin { output, capacity, slots })
  }

  bins.reverse()
  left = groups.map(group => group.chains.size)
  Search { groups, bins, left }
}

fn Search.run(edit self, chain_count: Size, max_steps: Int) -> Packing {
  // Trying a load takes a step for each group, in time and in what `dead_ends` may keep.
  for _ in 0..max_steps / @groups.size {
    if @is_last_load_worth_keeping() {
      if @left.all(count => count == 0) { return :packed(@output_of(chain_count)) }
      if @start_next_bin() { continue }
    }

    if not @back_up() { return :impossible }
  }

  :undecided
}

// If there's any division, there's one in which no bin has room to take a chain from a later bin,
// or to swap one of its own for a larger one.
fn Search.is_last_load_worth_keeping(self) -> Bool {
  load = @loads.last() else return true
  if load.room > load.slack { return false }

  var smallest_left: Int? = none
  for at, group in @groups {
    if load.counts[at] > 0 and smallest_left is some(larger) and larger - group.size <= load.room {
      return false
    }

    if @left[at] > 0 { smallest_left = group.size }
  }

  not (smallest_left is some(size) and size <= load.room)
}

// Returns false if the chains that are left are known not to fit in the bins that are left.
fn Search.start_next_bin(edit self) -> Bool {
  bin = @bins.get(@loads.size) else return false
  var at_least_as_large = 0
  for group, count in @left {
    at_least_as_large += count
    if at_least_as_large > bin.slots[group] { return false }
  }

  if @dead_ends.has((@loads.size, @left)) { return false }

  slack = if @loads.last() is some(load) {
    load.slack - load.room
  } else {
    @bins.sum(each => each.capacity) - @groups.sum(group => group.size * group.chains.size)
  }

  if slack < 0 { return false }

  // If the bins that are left are all alike, the largest chain may as well go in this one.
  are_alike = bin.capacity == @bins[@bins.size - 1].capacity
  required = if are_alike { @left.find_where(count => count > 0) } else { none }
  @loads.push(Load { counts: List.filled(@left.size, 0), room: bin.capacity, slack, required })
  @fill_from(0)
  true
}

// Adds all that fits to the last load, from the group `first` on.
fn Search.fill_from(edit self, first: Int) {
  for group in first..@groups.size {
    @move(group, min(@left[group], @loads[@loads.size - 1].room / @groups[group].size))
  }
}

// Moves chains into the last load, or out of it if the count is negative.
fn Search.move(edit self, group: Int, count: Int) {
  edit load = @loads[@loads.size - 1]
  load.counts[group] += count
  load.room -= count * @groups[group].size
  @left[group] -= count
}

// Changes the last load that has another to try, and drops those after it. Returns false if none
// has.
fn Search.back_up(edit self) -> Bool {
  while not @loads.is_empty() {
    if @try_next_load() { return true }
    _ = @loads.pop()
    @dead_ends.add((@loads.size, copy @left))
  }

  false
}

// Takes one of the smallest chains out of the last load, and refills it with smaller ones. If no
// such load could be worth keeping, this empties it and returns false.
fn Search.try_next_load(edit self) -> Bool {
  last = @loads.size - 1
  var smaller_bytes = 0
  for group in reverse 0..@groups.size {
    size = @groups[group].size
    count = @loads[last].counts[group]
    if count > 0 {
      least_room = @loads[last].room + size - smaller_bytes
      is_needed = count == 1 and @loads[last].required == group
      if least_room < size and least_room <= @loads[last].slack and not is_needed {
        @move(group, -1)
        @fill_from(group + 1)
        return true
      }

      @move(group, -count)
    }

    smaller_bytes += @left[group] * size
  }

  false
}

fn Search.output_of(self, chain_count: Size) -> List<Int> {
  var output_of = List.filled(chain_count, 0)
  for at, group in @groups {
    var next = 0
    for bin, load in @loads {
      for chain in group.chains[next..next + load.counts[at]] {
        output_of[chain] = @bins[bin].output
      }

      next += load.counts[at]
    }
  }

  output_of
}
