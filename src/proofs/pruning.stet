// Why each of the search's shortcuts loses no division.

part of packing

proof fn chains_need_room(puzzle: Puzzle, bin: Int, offered: [Int]) {
  require 0 <= bin <= puzzle.bins.size, offered.size == puzzle.groups.size
  decreases puzzle.bins.size - bin
  claim if puzzle.slack(bin, offered) < 0 { puzzle.is_stuck(bin, offered) }

  stuck_means(puzzle, bin, offered)
  if bin < puzzle.bins.size and puzzle.slack(bin, offered) < 0 {
    prove every choice: Choice { not puzzle.works(bin, offered, choice) } by {
      chains_need_room(puzzle, bin + 1, choice.left)
      split_adds_up(puzzle, offered, choice.taken, choice.left, offered.size)
    }
  }
}

proof fn large_chains_weigh_more(puzzle: Puzzle, counts: [Int], group: Int, end: Int) {
  require puzzle.is_valid(),
    counts.size == puzzle.groups.size,
    0 <= group < counts.size,
    0 <= end <= counts.size
  require every count in counts { count >= 0 }
  claim tally(counts, min(end, group + 1)) * puzzle.size(group) <= puzzle.bytes_before(counts, end)

  if end > 0 { large_chains_weigh_more(puzzle, counts, group, end - 1) }
}

proof fn chains_need_slots(puzzle: Puzzle, bin: Int, offered: [Int], group: Int) {
  require puzzle.is_valid(),
    0 <= bin <= puzzle.bins.size,
    0 <= group < offered.size,
    offered.size == puzzle.groups.size
  decreases puzzle.bins.size - bin
  claim if tally(offered, group + 1) > puzzle.slots(bin, group) { puzzle.is_stuck(bin, offered) }

  stuck_means(puzzle, bin, offered)
  if bin < puzzle.bins.size and tally(offered, group + 1) > puzzle.slots(bin, group) {
    prove puzzle.has_slots(bin, group)
    unfold puzzle.has_slots(bin, group)
    prove every choice: Choice { not puzzle.works(bin, offered, choice) } by {
      chains_need_slots(puzzle, bin + 1, choice.left, group)
      large_chains_weigh_more(puzzle, choice.taken, group, offered.size)
    }
  }
}

// One chain of the first group is exchanged for one of the second.
spec fn exchanged(counts: [Int], given: Int, got: Int) -> [Int] {
  added(added(counts, given, -1), got, 1)
}

proof fn bytes_are_exchanged(puzzle: Puzzle, counts: [Int], given: Int, got: Int) {
  require counts.size == puzzle.groups.size, given >= 0, got >= 0
  claim puzzle.bytes(exchanged(counts, given, got))
    == puzzle.bytes(counts) - puzzle.size(given) + puzzle.size(got)

  bytes_are_added(puzzle, added(counts, given, -1), got, 1, counts.size)
}

// A smaller chain, or none, can go wherever a larger one did.
proof fn smaller_is_easier(puzzle: Puzzle, bin: Int, offered: [Int], larger: Int, smaller: Int) {
  spec easier = exchanged(offered, larger, smaller)

  require puzzle.is_valid(), 0 <= bin <= puzzle.bins.size, offered.size == puzzle.groups.size
  require 0 <= larger < smaller <= offered.size, offered[larger] > 0
  decreases puzzle.bins.size - bin

  claim if puzzle.is_stuck(bin, easier) { puzzle.is_stuck(bin, offered) }

  stuck_means(puzzle, bin, easier)
  if bin < puzzle.bins.size and puzzle.is_stuck(bin, easier) {
    prove every choice: Choice { not puzzle.works(bin, offered, choice) } by {
      if choice.taken[larger] > 0 {
        bytes_are_exchanged(puzzle, choice.taken, larger, smaller)
        sizes_fall(puzzle, larger, smaller)
        unfold puzzle.works(bin, easier, Choice {
          ..choice,
          taken: exchanged(choice.taken, larger, smaller),
        })
      } else {
        smaller_is_easier(puzzle, bin + 1, choice.left, larger, smaller)
        unfold puzzle.works(bin, easier, Choice {
          ..choice,
          left: exchanged(choice.left, larger, smaller),
        })
      }
    }
  }
}

// The bin takes a larger chain from a later bin, in place of a smaller one or of none.
spec fn Choice.bettered(self, larger: Int, smaller: Int) -> Choice {
  Choice { taken: exchanged(@taken, smaller, larger), left: exchanged(@left, larger, smaller) }
}

proof fn bettered_choice_works(
  puzzle: Puzzle,
  bin: Int,
  offered: [Int],
  choice: Choice,
  larger: Int,
  smaller: Int,
) {
  require puzzle.is_valid(),
    puzzle.works(bin, offered, choice),
    0 <= larger < smaller <= puzzle.groups.size
  require count_at(choice.left, larger) > 0,
    smaller == puzzle.groups.size or count_at(choice.taken, smaller) > 0
  require puzzle.bytes(choice.taken) + puzzle.size(larger) - puzzle.size(smaller)
    <= puzzle.capacity(bin)
  claim puzzle.works(bin, offered, choice.bettered(larger, smaller))

  bytes_are_exchanged(puzzle, choice.taken, smaller, larger)
  smaller_is_easier(puzzle, bin + 1, choice.left, larger, smaller)
}

spec fn Puzzle.are_alike(self, first: Int) -> Bool {
  every bin in max(first, 0)..@bins.size { @bins[bin].capacity == @capacity(first) }
}

spec fn joined(a: [Int], b: [Int]) -> [Int] {
  opaque

  claim result.size == a.size
  claim every i in 0..a.size { result[i] == a[i] + count_at(b, i) }

  range_list(0, a.size).map(i => count_at(a, i) + count_at(b, i))
}

// Bins that are alike can trade loads, so any one chain may as well go in the first of them.
proof fn first_bin_may_take_it(puzzle: Puzzle, bin: Int, offered: [Int], group: Int) {
  require 0 <= bin <= puzzle.bins.size,
    puzzle.are_alike(bin),
    0 <= group < offered.size,
    offered[group] > 0
  require every choice: Choice {
    if puzzle.works(bin, offered, choice) { count_at(choice.taken, group) == 0 }
  }

  decreases puzzle.bins.size - bin
  claim puzzle.is_stuck(bin, offered)

  prove every first: Choice { not puzzle.works(bin, offered, first) } by {
    prove every second: Choice {
      if puzzle.works(bin + 1, first.left, second) { count_at(second.taken, group) == 0 }
    } by {
      loads_can_trade(puzzle, bin, offered, first, second)
    }

    first_bin_may_take_it(puzzle, bin + 1, first.left, group)
  }
}

proof fn loads_can_trade(puzzle: Puzzle, bin: Int, offered: [Int], first: Choice, second: Choice) {
  spec rest = joined(first.taken, second.left)

  require puzzle.are_alike(bin),
    puzzle.works(bin, offered, first),
    puzzle.works(bin + 1, first.left, second)

  claim puzzle.works(bin, offered, Choice { taken: second.taken, left: rest })

  unfold puzzle.works(bin + 1, rest, Choice { taken: first.taken, left: second.left })
  stuck_means(puzzle, bin + 1, rest)
}

// A bin's loads are tried from the best down, where a better one has more of some group, and no
// fewer of any larger group.

// It has at least these counts of the groups before `end`.
spec fn Choice.covers(self, counts: [Int], end: Int) -> Bool {
  every i in 0..end {
    i < @taken.size and i < counts.size and @taken[i] >= counts[i]
  }
}

spec fn Puzzle.none_cover(self, bin: Int, offered: [Int], counts: [Int], end: Int) -> Bool {
  opaque

  every choice: Choice {
    not (@works(bin, offered, choice) and choice.covers(counts, end))
  }
}

// No choice works that's better by having more of this group.
spec fn Puzzle.none_beat(self, bin: Int, offered: [Int], counts: [Int], group: Int) -> Bool {
  opaque

  every choice: Choice {
    not (@works(bin, offered, choice)
      and choice.covers(counts, group)
      and count_at(choice.taken, group) > count_at(counts, group))
  }
}

spec fn Puzzle.none_are_better(self, bin: Int, offered: [Int], counts: [Int], end: Int) -> Bool {
  every group in 0..end { @none_beat(bin, offered, counts, group) }
}

proof fn later_counts_are_ignored(
  puzzle: Puzzle,
  bin: Int,
  offered: [Int],
  counts: [Int],
  others: [Int],
  end: Int,
) {
  require puzzle.none_are_better(bin, offered, counts, end),
    end <= counts.size,
    others.size == counts.size
  require every i in 0..end { others[i] == counts[i] }
  claim every group in 0..end { puzzle.none_beat(bin, offered, others, group) }
}

// A choice with fewer of this group than `counts` leaves at least this much room, if it has the
// same of the larger groups.
spec fn Puzzle.least_room(self, bin: Int, offered: [Int], counts: [Int], group: Int) -> Int {
  smaller_bytes = @bytes(offered) - @bytes_before(offered, group + 1)
  @capacity(bin) - @bytes_before(counts, group + 1) + @size(group) - smaller_bytes
}

// Such a choice either wastes too much room, or has room to be bettered until it has as many.
proof fn roomy_choice_fails(
  puzzle: Puzzle,
  bin: Int,
  offered: [Int],
  counts: [Int],
  group: Int,
  choice: Choice,
) {
  spec room = puzzle.least_room(bin, offered, counts, group)

  require puzzle.is_valid(), 0 <= group < counts.size, counts.size == puzzle.groups.size
  require puzzle.none_are_better(bin, offered, counts, group),
    puzzle.none_cover(bin, offered, counts, group + 1)
  require counts[group] <= count_at(offered, group)
  require room >= puzzle.size(group) or room > puzzle.slack(bin, offered)
  decreases max(counts[group] - count_at(choice.taken, group), 0)

  claim not (puzzle.works(bin, offered, choice) and choice.covers(counts, group))

  if puzzle.works(bin, offered, choice) and choice.covers(counts, group) {
    unfold puzzle.works(bin, offered, choice)

    fewer_weigh_less(puzzle, added(choice.taken, group, 1), counts, 0, group + 1)
    bytes_are_added(puzzle, choice.taken, group, 1, group + 1)
    fewer_weigh_less(puzzle, choice.taken, offered, group + 1, offered.size)
    if room >= puzzle.size(group) {
      bettered_choice_works(puzzle, bin, offered, choice, group, offered.size)
      roomy_choice_fails(puzzle, bin, offered, counts, group, choice.bettered(group, offered.size))
    } else {
      split_adds_up(puzzle, offered, choice.taken, choice.left, offered.size)
      chains_need_room(puzzle, bin + 1, choice.left)
    }
  }
}
