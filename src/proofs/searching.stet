// Why the search passes over no load that would work. For each bin, every load that's better than
// the one that it's trying has been ruled out.

part of packing

spec fn Search.puzzle(self) -> Puzzle { Puzzle { groups: @groups, bins: @bins } }

// The chains that are in no load before this bin's.
spec fn Search.offered(self, bin: Int) -> [Int] {
  if 0 <= bin < @loads.size { @loads[bin].offered } else { @left }
}

// The load's fields mean what their comments say.
spec fn Puzzle.is_load(self, bin: Int, load: Load, left: [Int]) -> Bool {
  opaque

  0 <= bin < @bins.size
    and @is_split(load.offered, load.counts, left)
    and load.room == @capacity(bin) - @bytes(load.counts)
    and load.room >= 0
    and load.slack == @slack(bin, load.offered)
    and @may_require(bin, load)
}

spec fn Puzzle.may_require(self, bin: Int, load: Load) -> Bool {
  group = load.required else return true
  @are_alike(bin) and every i in 0..min(group, load.offered.size) { load.offered[i] == 0 }
}

spec fn Search.is_sound(self) -> Bool {
  opaque

  puzzle = @puzzle()
  puzzle.is_valid()
    and puzzle.are_all_chains(@offered(0))
    and @left.size == @groups.size
    and (every count in @left { count >= 0 })
    and (every bin, load in @loads { puzzle.is_best_load(bin, load, @offered(bin + 1)) })
    and every dead_end in @dead_ends { puzzle.is_stuck(dead_end.0, dead_end.1) }
}

spec fn Puzzle.is_best_load(self, bin: Int, load: Load, left: [Int]) -> Bool {
  @is_load(bin, load, left) and @none_are_better(bin, load.offered, load.counts, @groups.size)
}

spec fn Search.is_same_search(self, before: Search) -> Bool {
  @puzzle() == before.puzzle() and @offered(0) == before.offered(0)
}

spec fn Search.is_at_dead_end(self) -> Bool { @puzzle().is_stuck(@loads.size, @left) }

spec fn Search.has_valid_load(self) -> Bool {
  @puzzle().is_valid()
    and @loads.size > 0
    and @puzzle().is_load(@loads.size - 1, @loads[@loads.size - 1], @left)
}

spec fn Search.has_tried_better(self, end: Int) -> Bool {
  @loads.last() is some(load)
    and @puzzle().none_are_better(@loads.size - 1, load.offered, load.counts, end)
}

spec fn Search.is_empty_from(self, first: Int) -> Bool {
  @loads.last() is some(load)
    and every group in max(first, 0)..load.counts.size { load.counts[group] == 0 }
}

spec fn Search.only_last_load_differs(self, before: Search) -> Bool {
  last = @loads.size - 1
  @puzzle() == before.puzzle()
    and identical(@dead_ends, before.dead_ends)
    and @loads.size == before.loads.size
    and @offered(last) == before.offered(last)
    and every bin in 0..last { identical(@loads[bin], before.loads[bin]) }
}

// The counts are the same before `end`, and zero from there on.
spec fn is_cut_from(counts: [Int], whole: [Int], end: Int) -> Bool {
  counts.size == whole.size and every i in 0..counts.size {
    counts[i] == if i < end { whole[i] } else { 0 }
  }
}

proof fn last_load_facts(search: Search) {
  require search.is_sound(), search.loads.size > 0
  claim search.has_valid_load(), search.has_tried_better(search.groups.size)
}

proof fn group_facts(puzzle: Puzzle, bin: Int, load: Load, left: [Int], group: Int) {
  require puzzle.is_valid(), puzzle.is_load(bin, load, left), 0 <= group < puzzle.groups.size
  claim load.counts.size == puzzle.groups.size,
    left.size == puzzle.groups.size,
    load.room >= 0,
    puzzle.size(group) > 0
  claim count_at(load.counts, group) >= 0, count_at(left, group) >= 0
  claim count_at(load.offered, group) == count_at(load.counts, group) + count_at(left, group)
}

proof fn wasteful_load_is_dead_end(search: Search) {
  require search.is_sound(), search.loads.last() is some(load) and load.room > load.slack
  claim search.is_at_dead_end()

  next_bin_facts(search)
  chains_need_room(search.puzzle(), search.loads.size, search.left)
}

proof fn bettered_load_is_dead_end(search: Search, larger: Int, smaller: Int) {
  spec puzzle = search.puzzle()
  spec bin = search.loads.size - 1

  require search.is_sound(), bin >= 0, 0 <= larger < smaller <= search.groups.size

  spec load = search.loads[bin]

  require count_at(search.left, larger) > 0,
    smaller == search.groups.size or count_at(load.counts, smaller) > 0
  require puzzle.size(larger) - puzzle.size(smaller) <= load.room

  claim search.is_at_dead_end()

  last_load_facts(search)
  choice = Choice { taken: load.counts, left: search.left }
  if not search.is_at_dead_end() {
    bettered_choice_works(puzzle, bin, load.offered, choice, larger, smaller)
  }
}

proof fn room_is_summed(puzzle: Puzzle, bin: Int) {
  require 0 <= bin <= puzzle.bins.size
  decreases puzzle.bins.size - bin
  claim puzzle.room_from(bin) == puzzle.bins[bin..].sum(each => each.capacity)

  if bin < puzzle.bins.size { room_is_summed(puzzle, bin + 1) }
}

spec fn Puzzle.are_all_chains(self, counts: [Int]) -> Bool {
  opaque

  counts.size == @groups.size and every i, group in @groups { counts[i] == group.chains.size }
}

proof fn next_bin_facts(search: Search) {
  spec puzzle = search.puzzle()
  spec bin = search.loads.size

  require search.is_sound()

  claim puzzle.is_valid(), bin <= search.bins.size, search.left.size == search.groups.size
  claim every count in search.left { count >= 0 }
  claim if search.dead_ends.has((bin, search.left)) { search.is_at_dead_end() }
  claim if bin == search.bins.size and any count in search.left { count != 0 } {
    search.is_at_dead_end()
  }

  claim puzzle.slack(bin, search.left)
    == if search.loads.last() is some(load) {
      load.slack - load.room
    } else {
      search.bins.sum(each => each.capacity)
        - search.groups.sum(group => group.size * group.chains.size)
    }

  unfold search.is_sound()
  if bin > 0 {
    last_load_facts(search)
    last = search.loads[bin - 1]
    unfold puzzle.is_load(bin - 1, last, search.left)
    split_adds_up(puzzle, last.offered, last.counts, search.left, search.left.size)
  } else {
    room_is_summed(puzzle, 0)
  }
}

proof fn empty_load_is_valid(puzzle: Puzzle, bin: Int, load: Load) {
  require puzzle.is_valid(), 0 <= bin < puzzle.bins.size
  require load.offered.size == puzzle.groups.size, every count in load.offered { count >= 0 }
  require load.counts.size == puzzle.groups.size, every count in load.counts { count == 0 }
  require load.room == puzzle.capacity(bin), load.slack == puzzle.slack(bin, load.offered)
  require if load.required is some(group) {
    puzzle.capacity(bin) == puzzle.capacity(puzzle.bins.size - 1)
      and every i in 0..min(group, load.offered.size) { load.offered[i] == 0 }
  }

  claim puzzle.is_load(bin, load, load.offered)
}

spec fn Puzzle.can_move(self, load: Load, left: [Int], group: Int, count: Int) -> Bool {
  0 <= group < @groups.size
    and -count_at(load.counts, group) <= count <= count_at(left, group)
    and count * @size(group) <= load.room
}

proof fn move_is_valid(
  puzzle: Puzzle,
  bin: Int,
  before: Load,
  left_before: [Int],
  load: Load,
  left: [Int],
  group: Int,
  count: Int,
) {
  require puzzle.is_load(bin, before, left_before),
    puzzle.can_move(before, left_before, group, count)
  require load.offered == before.offered,
    load.slack == before.slack,
    load.required == before.required
  require load.counts == added(before.counts, group, count),
    left == added(left_before, group, -count)
  require load.room == before.room - count * puzzle.size(group)
  claim puzzle.is_load(bin, load, left)

  bytes_are_added(puzzle, before.counts, group, count, puzzle.groups.size)
}

proof fn taking_all_is_best(
  puzzle: Puzzle,
  bin: Int,
  load: Load,
  left: [Int],
  group: Int,
  count: Int,
) {
  spec filled = added(load.counts, group, count)

  require puzzle.is_valid(), puzzle.is_load(bin, load, left), 0 <= group < puzzle.groups.size
  require puzzle.none_are_better(bin, load.offered, load.counts, group),
    every i in group..load.counts.size { load.counts[i] == 0 }
  require puzzle.size(group) != 0
    and count == min(count_at(left, group), load.room / puzzle.size(group))

  claim puzzle.can_move(load, left, group, count),
    puzzle.none_are_better(bin, load.offered, filled, group + 1)

  sizes_fall(puzzle, group, group)
  later_counts_are_ignored(puzzle, bin, load.offered, load.counts, filled, group)
  prove every choice: Choice {
    not (puzzle.works(bin, load.offered, choice)
      and choice.covers(filled, group)
      and count_at(choice.taken, group) > count)
  } by {
    fewer_weigh_less(puzzle, added(load.counts, group, count + 1), choice.taken, 0, left.size)
    bytes_are_added(puzzle, load.counts, group, count + 1, left.size)
  }
}

proof fn dead_end_is_ruled_out(puzzle: Puzzle, bin: Int, load: Load, left: [Int]) {
  require puzzle.is_best_load(bin, load, left), puzzle.is_stuck(bin + 1, left)
  claim puzzle.none_cover(bin, load.offered, load.counts, puzzle.groups.size),
    load.counts.size == puzzle.groups.size

  prove every choice: Choice {
    not (puzzle.works(bin, load.offered, choice) and choice.covers(load.counts, left.size))
  }
}

proof fn one_fewer_is_next(
  puzzle: Puzzle,
  bin: Int,
  offered: [Int],
  tried: [Int],
  counts: [Int],
  group: Int,
) {
  require 0 <= group < tried.size,
    counts.size == tried.size,
    counts[group] == tried[group] - 1,
    tried[group] > 0
  require every i in 0..group { counts[i] == tried[i] }
  require puzzle.none_are_better(bin, offered, tried, group),
    puzzle.none_cover(bin, offered, tried, group + 1)
  claim puzzle.none_are_better(bin, offered, counts, group + 1)
}

proof fn fewer_are_ruled_out(
  puzzle: Puzzle,
  bin: Int,
  load: Load,
  left: [Int],
  tried: [Int],
  group: Int,
) {
  spec smaller_bytes = puzzle.bytes(load.offered) - puzzle.bytes_before(load.offered, group + 1)
  spec room = load.room + puzzle.size(group) - smaller_bytes
  spec is_roomy = room >= puzzle.size(group) or room > load.slack

  require puzzle.is_valid(),
    puzzle.is_load(bin, load, left),
    0 <= group < tried.size,
    is_cut_from(load.counts, tried, group + 1)
  require puzzle.none_are_better(bin, load.offered, tried, group),
    puzzle.none_cover(bin, load.offered, tried, group + 1)
  require is_roomy or (tried[group] == 1 and load.required == group)

  claim puzzle.none_cover(bin, load.offered, tried, group)

  if is_roomy {
    none_weigh_nothing(puzzle, load.counts, group + 1, left.size)
    prove every choice: Choice {
      not (puzzle.works(bin, load.offered, choice) and choice.covers(tried, group))
    } by {
      roomy_choice_fails(puzzle, bin, load.offered, tried, group, choice)
    }
  } else {
    first_bin_may_take_it(puzzle, bin, load.offered, group)
    stuck_means(puzzle, bin, load.offered)
  }
}

proof fn all_are_ruled_out(puzzle: Puzzle, bin: Int, load: Load, left: [Int], tried: [Int]) {
  require puzzle.is_load(bin, load, left),
    is_cut_from(load.counts, tried, 0),
    puzzle.none_cover(bin, load.offered, tried, 0)
  claim left == load.offered, puzzle.is_stuck(bin, load.offered)
}
