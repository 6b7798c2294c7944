// What the search is trying to solve. A list of counts has a number of chains for each group.

part of packing

spec data Puzzle { groups: List<Group>, bins: List<Bin> }

spec fn Puzzle.size(self, group: Int) -> Int {
  if 0 <= group < @groups.size { @groups[group].size } else { 0 }
}

spec fn Puzzle.capacity(self, bin: Int) -> Int {
  if 0 <= bin < @bins.size { @bins[bin].capacity } else { 0 }
}

spec fn Puzzle.slots(self, bin: Int, group: Int) -> Int {
  if 0 <= bin < @bins.size { count_at(@bins[bin].slots, group) } else { 0 }
}

spec fn count_at(counts: [Int], group: Int) -> Int {
  if 0 <= group < counts.size { counts[group] } else { 0 }
}

spec fn are_largest_first(groups: [Group]) -> Bool {
  every j in 0..groups.size {
    groups[j].size > 0 and every i in 0..j { groups[i].size >= groups[j].size }
  }
}

spec fn Puzzle.has_slots(self, bin: Int, group: Int) -> Bool {
  opaque

  @size(group) > 0 and @slots(bin, group) == @slots(bin + 1, group) + @capacity(bin) / @size(group)
}

spec fn Puzzle.is_valid(self) -> Bool {
  opaque

  are_largest_first(@groups)
    and (every j in 0..@bins.size {
      @bins[j].capacity >= 0 and every i in 0..j { @bins[i].capacity <= @bins[j].capacity }
    })
    and every bin in 0..@bins.size {
      every group in 0..@groups.size { @has_slots(bin, group) }
    }
}

// The bytes in the chains of the groups before `end`.
spec fn Puzzle.bytes_before(self, counts: [Int], end: Int) -> Int {
  if end <= 0 {
    0
  } else {
    @bytes_before(counts, end - 1) + count_at(counts, end - 1) * @size(end - 1)
  }
}

spec fn Puzzle.bytes(self, counts: [Int]) -> Int { @bytes_before(counts, @groups.size) }

// The chains in the groups before `end`.
spec fn tally(counts: [Int], end: Int) -> Int {
  if end <= 0 { 0 } else { tally(counts, end - 1) + count_at(counts, end - 1) }
}

spec fn Puzzle.room_from(self, bin: Int) -> Int {
  decreases @bins.size - bin

  if bin >= @bins.size { 0 } else { @capacity(bin) + @room_from(bin + 1) }
}

spec fn Puzzle.slack(self, bin: Int, offered: [Int]) -> Int { @room_from(bin) - @bytes(offered) }

// The counts that one bin takes, and those that it leaves.
spec data Choice { taken: List<Int>, left: List<Int> }

spec fn Puzzle.is_split(self, offered: [Int], taken: [Int], left: [Int]) -> Bool {
  offered.size == @groups.size
    and taken.size == offered.size
    and left.size == offered.size
    and every i in 0..offered.size {
      taken[i] >= 0 and left[i] >= 0 and taken[i] + left[i] == offered[i]
    }
}

// The bin has room for what it takes, and the later bins for what it leaves.
spec fn Puzzle.works(self, bin: Int, offered: [Int], choice: Choice) -> Bool {
  opaque

  @has_room(bin, offered, choice) and not @is_stuck(bin + 1, choice.left)
}

// There's no way to put these chains in this bin and the later ones.
spec fn Puzzle.is_stuck(self, bin: Int, offered: [Int]) -> Bool {
  opaque

  every filling: Filling { not @is_filled(bin, offered, filling.choices) }
}

// A choice for each bin from some bin on.
spec data Filling { choices: List<Choice> }

spec fn Puzzle.is_filled(self, bin: Int, offered: [Int], choices: [Choice]) -> Bool {
  opaque

  decreases @bins.size - bin

  if bin >= @bins.size {
    return every count in offered { count == 0 }
  }

  choices.size > 0
    and @has_room(bin, offered, choices[0])
    and @is_filled(bin + 1, choices[0].left, choices[1..])
}

spec fn Puzzle.has_room(self, bin: Int, offered: [Int], choice: Choice) -> Bool {
  0 <= bin < @bins.size
    and @is_split(offered, choice.taken, choice.left)
    and @bytes(choice.taken) <= @capacity(bin)
}

proof fn stuck_means(puzzle: Puzzle, bin: Int, offered: [Int]) {
  claim if bin >= puzzle.bins.size {
    puzzle.is_stuck(bin, offered) == any count in offered { count != 0 }
  } by {
    unfold puzzle.is_stuck(bin, offered)
    unfold puzzle.is_filled(bin, offered, [])
    filled_is_not_stuck(puzzle, bin, offered, Filling { choices: [] })
  }

  claim if puzzle.is_stuck(bin, offered) {
    every choice: Choice { not puzzle.works(bin, offered, choice) }
  } by {
    prove every choice: Choice { not puzzle.works(bin, offered, choice) } by {
      unfold puzzle.works(bin, offered, choice)
      prove every later: Filling { not puzzle.is_filled(bin + 1, choice.left, later.choices) } by {
        choices = [choice] + later.choices
        prove choices[1..] == later.choices
        unfold puzzle.is_filled(bin, offered, choices)
        filled_is_not_stuck(puzzle, bin, offered, Filling { choices })
      }

      unfold puzzle.is_stuck(bin + 1, choice.left)
    }
  }

  claim if bin < puzzle.bins.size
      and every choice: Choice { not puzzle.works(bin, offered, choice) } {
    puzzle.is_stuck(bin, offered)
  } by {
    prove every filling: Filling { not puzzle.is_filled(bin, offered, filling.choices) } by {
      unfold puzzle.is_filled(bin, offered, filling.choices)
      filled_is_not_stuck(puzzle, bin + 1, filling.choices[0].left, Filling {
        choices: filling.choices[1..],
      })

      unfold puzzle.works(bin, offered, filling.choices[0])
    }

    unfold puzzle.is_stuck(bin, offered)
  }
}

proof fn filled_is_not_stuck(puzzle: Puzzle, bin: Int, offered: [Int], filling: Filling) {
  claim not (puzzle.is_filled(bin, offered, filling.choices) and puzzle.is_stuck(bin, offered))
}

// So many more in one group. A group past the last stands for no chain at all.
spec fn added(counts: [Int], group: Int, more: Int) -> [Int] {
  opaque

  claim result.size == counts.size
  claim every i in 0..counts.size {
    result[i] == counts[i] + if i == group { more } else { 0 }
  }

  if 0 <= group < counts.size { counts.with_item_at(group, counts[group] + more) } else { counts }
}

proof fn bytes_are_added(puzzle: Puzzle, counts: [Int], group: Int, more: Int, end: Int) {
  require 0 <= end <= counts.size, group >= 0
  claim puzzle.bytes_before(added(counts, group, more), end)
    == puzzle.bytes_before(counts, end) + if group < end { more * puzzle.size(group) } else { 0 }

  if end > 0 { bytes_are_added(puzzle, counts, group, more, end - 1) }
}

proof fn split_adds_up(puzzle: Puzzle, offered: [Int], taken: [Int], left: [Int], end: Int) {
  require puzzle.is_split(offered, taken, left), 0 <= end <= offered.size
  claim puzzle.bytes_before(offered, end)
    == puzzle.bytes_before(taken, end) + puzzle.bytes_before(left, end)
  claim tally(offered, end) == tally(taken, end) + tally(left, end)

  if end > 0 { split_adds_up(puzzle, offered, taken, left, end - 1) }
}

proof fn sizes_fall(puzzle: Puzzle, larger: Int, smaller: Int) {
  require puzzle.is_valid(), 0 <= larger <= smaller, larger < puzzle.groups.size
  claim puzzle.size(larger) > 0 and puzzle.size(larger) >= puzzle.size(smaller)
}

proof fn fewer_weigh_less(puzzle: Puzzle, fewer: [Int], more: [Int], first: Int, end: Int) {
  require puzzle.is_valid(),
    0 <= first <= end <= min(puzzle.groups.size, min(fewer.size, more.size))
  require every i in first..end { fewer[i] <= more[i] }
  claim puzzle.bytes_before(fewer, end) - puzzle.bytes_before(fewer, first)
    <= puzzle.bytes_before(more, end) - puzzle.bytes_before(more, first)

  if end > first { fewer_weigh_less(puzzle, fewer, more, first, end - 1) }
}

proof fn none_weigh_nothing(puzzle: Puzzle, counts: [Int], first: Int, end: Int) {
  require 0 <= first <= end <= counts.size, every i in first..end { counts[i] == 0 }
  claim puzzle.bytes_before(counts, end) == puzzle.bytes_before(counts, first)

  if end > first { none_weigh_nothing(puzzle, counts, first, end - 1) }
}
