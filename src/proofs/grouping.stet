// Why any division of the chains would solve the puzzle that the search is given.

part of packing

spec fn is_largest_first(order: [Int], amounts: [Int]) -> Bool {
  every j in 0..order.size {
    every i in 0..j { count_at(amounts, order[i]) >= count_at(amounts, order[j]) }
  }
}

spec fn chains_of(groups: [Group]) -> [Int] {
  last = groups.last() else return []
  chains_of(groups[..groups.size - 1]) + last.chains
}

spec fn are_groups_of(groups: [Group], sizes: [Int]) -> Bool {
  every group in groups {
    every chain in group.chains { sizes.get(chain) == group.size }
  }
}

spec fn is_multiple(amount: Int, unit: Int) -> Bool {
  opaque

  unit > 0 and amount % unit == 0
}

spec fn are_multiples(groups: [Group], unit: Int) -> Bool {
  unit >= 0 and every group in groups { is_multiple(group.size, unit) }
}

proof fn multiple_of_multiple(amount: Int, unit: Int, smaller: Int) {
  require is_multiple(amount, unit), smaller > 0, unit % smaller == 0
  claim is_multiple(amount, smaller)
}

spec fn usable(capacity: Int, unit: Int) -> Int {
  opaque

  if unit > 0 { capacity / unit * unit } else { 0 }
}

proof fn more_is_more_usable(less: Int, more: Int, unit: Int) {
  require 0 <= less <= more
  claim 0 <= usable(less, unit) <= usable(more, unit)
}

spec fn fitting(capacity: Int, group: Group) -> Int {
  if group.size == 0 { 0 } else { capacity / group.size }
}

spec fn slots_before(bins: [Bin], bin: Int, group: Int) -> Int {
  if 0 < bin <= bins.size { count_at(bins[bin - 1].slots, group) } else { 0 }
}

spec fn are_slots_summed(bins: [Bin], groups: [Group]) -> Bool {
  every i, bin in bins {
    bin.slots.size == groups.size and every at in 0..groups.size {
      bin.slots[at] == slots_before(bins, i, at) + fitting(bin.capacity, groups[at])
    }
  }
}

spec fn are_bins_of(bins: [Bin], capacities: [Int], unit: Int) -> Bool {
  (every bin in bins {
    0 <= bin.output < capacities.size and bin.capacity == usable(capacities[bin.output], unit)
  }) and every output in 0..capacities.size { bin_for(bins, output) < bins.size }
}

spec fn bin_for(bins: [Bin], output: Int) -> Int {
  opaque

  claim 0 <= result <= bins.size
  claim if result < bins.size {
    bins[result].output == output
  } else {
    every bin in bins { bin.output != output }
  }

  bins.find_where(bin => bin.output == output) else bins.size
}

proof fn reversed_bins_are_valid(
  descending: [Bin],
  puzzle: Puzzle,
  order: [Int],
  capacities: [Int],
  unit: Int,
) {
  spec bins = puzzle.bins

  require are_amounts(capacities),
    are_largest_first(puzzle.groups),
    are_slots_summed(descending, puzzle.groups)
  require is_permutation(order, range_list(0, capacities.size)), is_largest_first(order, capacities)
  require descending.size == order.size, bins.size == order.size
  require every i, bin in descending {
    bin.output == order[i] and bin.capacity == usable(count_at(capacities, order[i]), unit)
  }

  require every i, bin in bins { bin == descending[bins.size - 1 - i] }

  claim puzzle.is_valid(), are_bins_of(bins, capacities, unit)

  last = bins.size - 1

  prove every j in 0..bins.size {
    every i in 0..j + 1 { 0 <= bins[i].capacity <= bins[j].capacity }
  } by {
    more_is_more_usable(
      count_at(capacities, order[last - i]),
      count_at(capacities, order[last - j]),
      unit,
    )
  }

  prove every bin in 0..bins.size {
    every group in 0..puzzle.groups.size { puzzle.has_slots(bin, group) }
  } by {
    prove puzzle.slots(bin + 1, group) == slots_before(descending, last - bin, group)
  }
}

// The number of these chains whose outputs' bins are from `first` up to `end`.
spec fn count_in(chains: [Int], bins: [Bin], output_of: [Int], first: Int, end: Int) -> Int {
  claim result >= 0

  chain = chains.last() else return 0
  count_in(chains[..chains.size - 1], bins, output_of, first, end)
    + Int(first <= bin_for(bins, count_at(output_of, chain)) < end)
}

spec fn Puzzle.counts_in(self, output_of: [Int], first: Int, end: Int) -> [Int] {
  opaque

  claim result.size == @groups.size
  claim every i in 0..@groups.size {
    result[i] == count_in(@groups[i].chains, @bins, output_of, first, end)
  }

  @groups.map(group => count_in(group.chains, @bins, output_of, first, end))
}

proof fn group_is_on_output(
  chains: [Int],
  size: Int,
  bins: [Bin],
  bin: Int,
  output_of: [Int],
  sizes: [Int],
) {
  require 0 <= bin < bins.size,
    size >= 0,
    output_of.size == sizes.size,
    every chain in chains { sizes.get(chain) == size }
  claim count_in(chains, bins, output_of, bin, bin + 1) * size
    <= bytes_on(bins[bin].output, chains, output_of, sizes)

  if chains.size > 0 {
    rest = chains[..chains.size - 1]
    group_is_on_output(rest, size, bins, bin, output_of, sizes)
  }
}

proof fn load_is_on_output(puzzle: Puzzle, bin: Int, output_of: [Int], sizes: [Int], end: Int) {
  require 0 <= bin < puzzle.bins.size, 0 <= end <= puzzle.groups.size
  require are_largest_first(puzzle.groups),
    are_groups_of(puzzle.groups, sizes),
    output_of.size == sizes.size

  spec output = puzzle.bins[bin].output
  claim puzzle.bytes_before(puzzle.counts_in(output_of, bin, bin + 1), end)
    <= bytes_on(output, chains_of(puzzle.groups[..end]), output_of, sizes)

  if end > 0 {
    group = puzzle.groups[end - 1]
    load_is_on_output(puzzle, bin, output_of, sizes, end - 1)
    group_is_on_output(group.chains, group.size, puzzle.bins, bin, output_of, sizes)
  }
}

proof fn some_chains_weigh_less(
  output: Int,
  chains: [Int],
  order: [Int],
  output_of: [Int],
  sizes: [Int],
) {
  require are_amounts(sizes),
    chains.is_prefix_of(order),
    is_permutation(order, range_list(0, sizes.size))
  claim bytes_on(output, chains, output_of, sizes)
    <= bytes_on(output, range_list(0, sizes.size), output_of, sizes)
}

proof fn load_is_multiple(puzzle: Puzzle, counts: [Int], unit: Int, end: Int) {
  require are_multiples(puzzle.groups, unit), unit > 0, 0 <= end <= puzzle.groups.size
  claim is_multiple(puzzle.bytes_before(counts, end), unit)

  if end > 0 { load_is_multiple(puzzle, counts, unit, end - 1) }
}

proof fn multiple_is_usable(bytes: Int, capacity: Int, unit: Int) {
  require is_multiple(bytes, unit), bytes <= capacity, capacity >= 0
  claim bytes <= usable(capacity, unit)
}

proof fn loads_that_fit_work(puzzle: Puzzle, output_of: [Int], bin: Int) {
  spec end = puzzle.bins.size
  spec offered = puzzle.counts_in(output_of, bin, end)

  require 0 <= bin <= end,
    every i in 0..end {
      puzzle.bytes(puzzle.counts_in(output_of, i, i + 1)) <= puzzle.bins[i].capacity
    }

  decreases end - bin

  claim not puzzle.is_stuck(bin, offered)

  stuck_means(puzzle, bin, offered)
  if bin < end {
    choice = Choice {
      taken: puzzle.counts_in(output_of, bin, bin + 1),
      left: puzzle.counts_in(output_of, bin + 1, end),
    }

    loads_that_fit_work(puzzle, output_of, bin + 1)
    prove every i in 0..offered.size { choice.taken[i] + choice.left[i] == offered[i] }
  }
}

proof fn division_solves_puzzle(
  puzzle: Puzzle,
  left: [Int],
  unit: Int,
  order: [Int],
  output_of: [Int],
  sizes: [Int],
  capacities: [Int],
) {
  require is_division(output_of, sizes, capacities),
    are_amounts(sizes),
    are_amounts(capacities),
    puzzle.are_all_chains(left)
  require are_largest_first(puzzle.groups),
    are_groups_of(puzzle.groups, sizes),
    are_multiples(puzzle.groups, unit)
  require chains_of(puzzle.groups).is_prefix_of(order),
    is_permutation(order, range_list(0, sizes.size))
  require are_bins_of(puzzle.bins, capacities, unit)
  claim not puzzle.is_stuck(0, left)

  prove every i in 0..puzzle.bins.size {
    puzzle.bytes(puzzle.counts_in(output_of, i, i + 1)) <= puzzle.bins[i].capacity
  } by {
    (counts, output) = (puzzle.counts_in(output_of, i, i + 1), puzzle.bins[i].output)
    if puzzle.groups.size > 0 {
      unfold is_multiple(puzzle.groups[0].size, unit)
      load_is_on_output(puzzle, i, output_of, sizes, puzzle.groups.size)
      some_chains_weigh_less(output, chains_of(puzzle.groups), order, output_of, sizes)
      load_is_multiple(puzzle, counts, unit, puzzle.groups.size)
      multiple_is_usable(puzzle.bytes(counts), capacities[output], unit)
    }
  }

  loads_that_fit_work(puzzle, output_of, 0)
  all = puzzle.counts_in(output_of, 0, puzzle.bins.size)
  prove every i in 0..all.size { all[i] == left[i] }
}
