// Divides chains among outputs. This is bin packing, so a quick rule is tried first, and then a
// search that either finds a division or shows that there's none.

part proofs/spreading, proofs/puzzle, proofs/pruning, proofs/searching, proofs/grouping

pub type Packing =
  | packed(List<Int>)  // Each chain's output.
  | impossible
  | undecided  // The search ran out of steps.

// Each chain has an output, and no output gets more than its capacity.
pub spec fn is_division(output_of: [Int], sizes: [Int], capacities: [Int]) -> Bool {
  opaque

  output_of.size == sizes.size
    and (every output in output_of { 0 <= output < capacities.size })
    and every output, capacity in capacities {
      bytes_on(output, range_list(0, sizes.size), output_of, sizes) <= capacity
    }
}

// The bytes that an output gets from these chains.
pub spec fn bytes_on(output: Int, chains: [Int], output_of: [Int], sizes: [Int]) -> Int {
  opaque

  chains.sum(chain => share(output, chain, output_of, sizes))
}

pub spec fn are_amounts(amounts: [Int]) -> Bool {
  every amount in amounts { amount >= 0 }
}

// The outputs have room for all the chains, and for the largest again on each output but one.
pub spec fn is_roomy(sizes: [Int], capacities: [Int]) -> Bool {
  capacities.size > 0 and every size in sizes {
    sizes.sum() + (capacities.size - 1) * size <= capacities.sum()
  }
}

spec fn share(output: Int, chain: Int, output_of: [Int], sizes: [Int]) -> Int {
  if output_of.get(chain) == output { sizes.get(chain) else 0 } else { 0 }
}

// `sizes` has each chain's bytes, and `capacities` each output's.
pub fn pack(sizes: [Int], capacities: [Int], max_steps: Int) -> Packing {
  proved require are_amounts(sizes), are_amounts(capacities)
  claim if result is :impossible {
    every output_of: List<Int> { not is_division(output_of, sizes, capacities) }
  }

  claim if is_roomy(sizes, capacities) { result is :packed(_) }

  if spread(sizes, capacities) is some(output_of) { return :packed(output_of) }
  if capacities.is_empty() { return :impossible }

  var search = Search.new(sizes, capacities)
  search.run(sizes.size, max_steps)
}

// Like `pack`, but this is the only division that may be used.
pub fn pack_as_given(output_of: [Int], sizes: [Int], capacities: [Int]) -> Packing {
  require output_of.size == sizes.size
  claim match result {
    :packed(given) => given == output_of
    :impossible => not is_division(output_of, sizes, capacities)
    :undecided => false
  }

  var room = copy capacities
  for chain, output in output_of {
    invariant room.size == capacities.size and every at, bytes in room {
      bytes == capacities[at] - bytes_on(at, range_list(0, chain), output_of, sizes)
    }

    room[output] -= sizes[chain]
  }

  if room.all(bytes => bytes >= 0) { :packed(output_of) } else { :impossible }
}

// Gives each chain, largest first, to the output with the most room. That keeps the loads even.
fn spread(sizes: [Int], capacities: [Int]) -> List<Int>? {
  proved require are_amounts(sizes)
  claim if is_roomy(sizes, capacities) { result is not none }

  var room = copy capacities, output_of = List.filled(sizes.size, 0)
  order = largest_first(sizes)
  for at, chain in order {
    // The room that's gone is just that of the chains before this one.
    invariant room.size == capacities.size
      and room.sum() == capacities.sum() - bytes_in(order[..at], sizes)

    output = try room.find_max_by(bytes => bytes)
    proof if is_roomy(sizes, capacities) {
      next_chain_has_room(sizes, capacities, order, at, room, room[output])
    }

    if room[output] < sizes[chain] { return none }
    room[output] -= sizes[chain]
    output_of[chain] = output
  }

  output_of
}

// The indexes of the amounts, starting with the largest's.
fn largest_first(amounts: [Int]) -> List<Int> {
  claim is_permutation(result, range_list(0, amounts.size)) and is_largest_first(result, amounts)

  indexes = List.filled_by(amounts.size, index => index)
  indexes.sorted_by(index => -amounts[index])
}

// Chains of one size are interchangeable, so the search only counts them.
type Group { size: Int, chains: List<Int> }

// A total over the outputs. Each capacity fits in an Int, but there's no limit on their number.
type Total = i128

type Bin {
  output: Int,
  capacity: Int,
  // For each group, how many of its chains this bin and the later ones could hold between them.
  slots: List<Total>,
}

// What the search is trying in one bin.
type Load {
  counts: List<Int>,  // The chains that it takes from each group.
  room: Int,
  slack: Total,  // The room that this bin and the later ones may leave unused between them.
  required: Int?,  // A group that it has to take from.
  offered: ProofOnly<List<Int>>,  // The chains of each group that are in no earlier load.
}

// Fills one bin at a time, and goes back to try another load when the rest can't be filled.
type Search {
  groups: List<Group>,  // Largest first.
  bins: List<Bin>,      // Smallest first, since those have the fewest loads to try.
  left: List<Int>,      // The chains of each group that are in no load.
  loads: List<Load> = [],
  // Each is a bin, and a `left` that can't go from there.
  dead_ends: Set<(Int, List<Int>)> = Set(),
}

fn Search.new(sizes: [Int], capacities: [Int]) -> Search {
  proved require are_amounts(sizes), are_amounts(capacities)
  claim result.is_sound() and result.loads.is_empty()
  claim if result.is_at_dead_end() {
    every output_of: List<Int> { not is_division(output_of, sizes, capacities) }
  }

  order = largest_first(sizes)
  (groups, unit) = group_chains(sizes, order)
  bins = make_bins(capacities, groups, unit)
  left = groups.map(group => group.chains.size)
  spec puzzle = Puzzle { groups, bins }
  prove every output_of: List<Int> {
    if is_division(output_of, sizes, capacities) { not puzzle.is_stuck(0, left) }
  } by {
    division_solves_puzzle(puzzle, left, unit, order, output_of, sizes, capacities)
  }

  Search { groups, bins, left }
}

// Returns the groups, and a unit that all their sizes are multiples of. An empty chain is in no
// group, and goes to output 0.
fn group_chains(sizes: [Int], order: [Int]) -> (List<Group>, Int) {
  proved require are_amounts(sizes), is_largest_first(order, sizes)
  claim are_largest_first(result.0)
    and are_groups_of(result.0, sizes)
    and are_multiples(result.0, result.1)
  claim chains_of(result.0).is_prefix_of(order)

  var groups = List<Group>(), unit = 0
  for at, chain in order {
    invariant are_largest_first(groups)
      and are_groups_of(groups, sizes)
      and are_multiples(groups, unit)
    invariant chains_of(groups) == order[..at]
    invariant if groups.last() is some(group) {
      at > 0 and group.size == count_at(sizes, order[at - 1])
    }

    spec before = groups
    size = sizes[chain]
    if size == 0 { break }
    if groups.last()?.size != size { groups.push(Group { size, chains: [] }) }
    groups[groups.size - 1].chains.push(chain)
    prove every group in before { is_multiple(group.size, unit.gcd(size)) } by {
      multiple_of_multiple(group.size, unit, unit.gcd(size))
    }

    unit = unit.gcd(size)
  }

  (groups, unit)
}

fn make_bins(capacities: [Int], groups: [Group], unit: Int) -> List<Bin> {
  proved require are_amounts(capacities), are_largest_first(groups), unit >= 0
  claim Puzzle { groups, bins: result }.is_valid() and are_bins_of(result, capacities, unit)

  var bins = List<Bin>(), slots = List<Total>.filled(groups.size, 0)
  order = largest_first(capacities)
  for done, output in order {
    invariant bins.size == done and slots.size == groups.size
    invariant every at in 0..groups.size { slots[at] == slots_before(bins, done, at) }

    // Every load is a multiple of the unit, so what's over could never be used.
    capacity = capacities[output] / unit * unit
    for at, group in groups { slots[at] += capacity / group.size }

    bins.push(Bin { output, capacity, slots })
  }

  spec descending = bins
  bins.reverse()
  proof reversed_bins_are_valid(descending, Puzzle { groups, bins }, order, capacities, unit)
  bins
}

fn Search.run(edit self, chain_count: Size, max_steps: Int) -> Packing {
  proved require @is_sound()
  claim if result is :impossible { (old self).puzzle().is_stuck(0, (old self).offered(0)) }

  // Trying a load takes a step for each group, in time and in what `dead_ends` may keep.
  for _ in 0..max_steps / @groups.size {
    // No load that has been passed over could have led to a division.
    invariant @is_sound() and @is_same_search(old self)

    if @is_last_load_worth_keeping() {
      if @left.all(count => count == 0) { return :packed(@output_of(chain_count)) }
      if @start_next_bin() { continue }
    }

    if not @back_up() { return :impossible }
  }

  :undecided
}

// If there's any division, there's one in which no bin has room to take a chain from a later bin,
// or to swap one of its own for a larger one.
fn Search.is_last_load_worth_keeping(self) -> Bool {
  proved require @is_sound()
  claim if not result { @is_at_dead_end() }

  load = @loads.last() else return true
  proof if load.room > load.slack { wasteful_load_is_dead_end(self) }
  if load.room > load.slack { return false }

  var smallest_left: Int? = none
  spec var smallest = 0
  for at, group in @groups {
    invariant if smallest_left is some(size) {
      0 <= smallest < at
        and @left.get(smallest) is some(count)
        and count > 0
        and @groups[smallest].size == size
    }

    if load.counts[at] > 0 and smallest_left is some(larger) and larger - group.size <= load.room {
      proof bettered_load_is_dead_end(self, smallest, at)
      return false
    }

    if @left[at] > 0 {
      smallest_left = group.size
      spec smallest = at
    }
  }

  proof if smallest_left is some(least) and least <= load.room {
    bettered_load_is_dead_end(self, smallest, @groups.size)
  }

  not (smallest_left is some(size) and size <= load.room)
}

// Returns false if the chains that are left are known not to fit in the bins that are left.
fn Search.start_next_bin(edit self) -> Bool {
  proved require @is_sound(), any count in @left { count != 0 }
  claim @is_sound() and @is_same_search(old self)
  claim if not result { @is_at_dead_end() }

  proof next_bin_facts(self)
  bin = @bins.get(@loads.size) else return false
  var at_least_as_large = 0
  for group, count in @left {
    at_least_as_large += count
    proof chains_need_slots(@puzzle(), @loads.size, @left, group)
    if at_least_as_large > bin.slots[group] { return false }
  }

  if @dead_ends.has((@loads.size, @left)) { return false }

  slack = if @loads.last() is some(load) {
    load.slack - load.room
  } else {
    @bins.sum(each => i128(each.capacity)) - @groups.sum(group => group.size * group.chains.size)
  }

  proof chains_need_room(@puzzle(), @loads.size, @left)
  if slack < 0 { return false }

  // If the bins that are left are all alike, the largest chain may as well go in this one.
  are_alike = bin.capacity == @bins[@bins.size - 1].capacity
  required = if are_alike { @left.find_where(count => count > 0) } else { none }
  counts = List.filled(@left.size, 0)
  load = Load { counts, room: bin.capacity, slack, required, offered: proof_only(@left) }
  proof empty_load_is_valid(@puzzle(), @loads.size, load)
  @loads.push(load)
  @fill_from(0)
  true
}

// Adds all that fits to the last load, from the group `first` on.
fn Search.fill_from(edit self, first: Int) {
  proved require @has_valid_load(),
    0 <= first <= @groups.size,
    @has_tried_better(first),
    @is_empty_from(first)
  claim @has_valid_load() and @only_last_load_differs(old self) and @has_tried_better(@groups.size)

  for group in first..@groups.size {
    spec (load, left) = (@loads[@loads.size - 1], @left)
    count = min(@left[group], @loads[@loads.size - 1].room / @groups[group].size)
    proof taking_all_is_best(@puzzle(), @loads.size - 1, load, left, group, count)
    @move(group, count)
  }
}

// Moves chains into the last load, or out of it if the count is negative.
fn Search.move(edit self, group: Int, count: Int) {
  spec before = (old @loads)[old @loads.size - 1]
  proved require @has_valid_load() and @puzzle().can_move(before, @left, group, count)
  claim @has_valid_load() and @only_last_load_differs(old self)
  claim @loads[@loads.size - 1].counts == added(before.counts, group, count)

  edit load = @loads[@loads.size - 1]
  load.counts[group] += count
  load.room -= count * @groups[group].size
  @left[group] -= count
  proof move_is_valid(
    @puzzle(),
    @loads.size - 1,
    before,
    old @left,
    @loads[@loads.size - 1],
    @left,
    group,
    count,
  )
}

// Changes the last load that has another to try, and drops those after it. Returns false if none
// has.
fn Search.back_up(edit self) -> Bool {
  proved require @is_sound(), @is_at_dead_end()
  claim @is_sound() and @is_same_search(old self)
  claim if not result { @loads.is_empty() and @is_at_dead_end() }

  while not @loads.is_empty() {
    invariant @is_sound() and @is_same_search(old self) and @is_at_dead_end()

    if @try_next_load() { return true }

    _ = @loads.pop()
    @dead_ends.add((@loads.size, copy @left))
  }

  false
}

// Takes one of the smallest chains out of the last load, and refills it with smaller ones. If no
// such load could be worth keeping, this empties it and returns false.
fn Search.try_next_load(edit self) -> Bool {
  proved require @has_valid_load(), @has_tried_better(@groups.size), @is_at_dead_end()
  claim @has_valid_load() and @only_last_load_differs(old self)
  claim if result {
    @has_tried_better(@groups.size)
  } else {
    @left == @offered(@loads.size - 1) and @puzzle().is_stuck(@loads.size - 1, @left)
  }

  last = @loads.size - 1
  spec (puzzle, tried) = (@puzzle(), @loads[last])
  proof dead_end_is_ruled_out(puzzle, last, tried, @left)
  var smaller_bytes = 0
  for group in reverse 0..@groups.size {
    invariant is_cut_from(@loads[last].counts, tried.counts, group)
    invariant puzzle.none_cover(last, tried.offered, tried.counts, group)
    invariant smaller_bytes
      == puzzle.bytes(tried.offered) - puzzle.bytes_before(tried.offered, group)

    spec load = @loads[last]
    size = @groups[group].size
    count = @loads[last].counts[group]
    if count > 0 {
      least_room = @loads[last].room + size - smaller_bytes
      is_needed = count == 1 and @loads[last].required == group
      if least_room < size and least_room <= @loads[last].slack and not is_needed {
        @move(group, -1)
        proof one_fewer_is_next(
          puzzle,
          last,
          tried.offered,
          tried.counts,
          @loads[last].counts,
          group,
        )
        @fill_from(group + 1)
        return true
      }

      proof fewer_are_ruled_out(puzzle, last, load, @left, tried.counts, group)
      @move(group, -count)
    }

    proof group_facts(puzzle, last, @loads[last], @left, group)
    smaller_bytes += @left[group] * size
  }

  proof all_are_ruled_out(puzzle, last, @loads[last], @left, tried.counts)
  false
}

fn Search.output_of(self, chain_count: Size) -> List<Int> {
  var output_of = List.filled(chain_count, 0)
  for at, group in @groups {
    var next = 0
    for bin, load in @loads {
      for chain in group.chains[next..next + load.counts[at]] {
        output_of[chain] = @bins[bin].output
      }

      next += load.counts[at]
    }
  }

  output_of
}
