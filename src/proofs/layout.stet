// Why the sweep finds an overlap just when there is one.

part of wall

spec fn right_of(entry: Hung) -> Int { entry.1.x + entry.1.hung_width() }
spec fn bottom_of(entry: Hung) -> Int { entry.1.y + entry.1.hung_height() }

spec fn is_among(entry: Hung, hung: [Hung], count: Int) -> Bool {
  any i in 0..min(count, hung.size) { hung[i] == entry }
}

spec fn is_before(id: PanelId, chain: Int, position: Int) -> Bool {
  id.chain < chain or (id.chain == chain and id.position < position)
}

// The list has each panel before this one once, and they're all inside the frame.
spec fn lists_panels(hung: [Hung], wall: Wall, chain: Int, position: Int) -> Bool {
  opaque

  hung.all_distinct(entry => entry.0)
    and (every entry in hung {
      wall.panel(entry.0) == entry.1
        and wall.frames(entry.1)
        and is_before(entry.0, chain, position)
    })
    and every id: PanelId {
      if is_before(id, chain, position) and wall.panel(id) is not none {
        any entry in hung { entry.0 == id }
      }
    }
}

proof fn one_more_is_listed(hung: [Hung], wall: Wall, id: PanelId, panel: Panel) {
  require lists_panels(hung, wall, id.chain, id.position),
    wall.panel(id) == panel,
    wall.frames(panel)
  claim lists_panels(hung + [(id, panel)], wall, id.chain, id.position + 1)

  unfold lists_panels(hung, wall, id.chain, id.position)
}

proof fn chain_is_listed(hung: [Hung], wall: Wall, chain: Int) {
  require 0 <= chain < wall.chains.size,
    lists_panels(hung, wall, chain, wall.chains[chain].panels.size)
  claim lists_panels(hung, wall, chain + 1, 0)

  unfold lists_panels(hung, wall, chain, wall.chains[chain].panels.size)
  prove every id: PanelId {
    if id.chain == chain and wall.panel(id) is not none {
      id.position < wall.chains[chain].panels.size
    }
  }
}

proof fn order_is_ignored(wall: Wall, unsorted: [Hung], hung: [Hung]) {
  require is_permutation(hung, unsorted), lists_panels(unsorted, wall, wall.chains.size, 0)
  claim lists_panels(hung, wall, wall.chains.size, 0)

  unfold lists_panels(unsorted, wall, wall.chains.size, 0)
  permutation_distinct(hung, unsorted, entry => entry.0)
  permutation_has_same_items(hung, unsorted)
  permutation_has_same_items(unsorted, hung)
}

spec fn are_all_apart(hung: [Hung], count: Int) -> Bool {
  opaque

  every j in 0..min(count, hung.size) {
    every i in 0..j { are_apart(hung[i].1, hung[j].1) }
  }
}

proof fn apart_is_laid_out(wall: Wall, hung: [Hung]) {
  require lists_panels(hung, wall, wall.chains.size, 0), are_all_apart(hung, hung.size)
  claim is_laid_out(wall)

  unfold lists_panels(hung, wall, wall.chains.size, 0)
  unfold are_all_apart(hung, hung.size)
  prove every id: PanelId {
    if wall.panel(id) is not none { id.chain < wall.chains.size }
  }
}

// The front is some of the first `count` panels, each below the last. All the others end before
// any later panel starts.
spec fn is_front(front: [Hung], hung: [Hung], count: Int) -> Bool {
  opaque

  (every j in 0..front.size {
    every i in 0..j { bottom_of(front[i]) <= front[j].1.y }
  })
    and (every entry in front { is_among(entry, hung, count) })
    and every i in 0..min(count, hung.size) {
      is_among(hung[i], front, front.size)
        or right_of(hung[i]) <= hung[min(count, hung.size) - 1].1.x
    }
}

// Just the front's panels from `first` up to `end` share a row with this one.
spec fn is_cut_at(front: [Hung], entry: Hung, first: Int, end: Int) -> Bool {
  0 <= first <= end <= front.size and every i in 0..front.size {
    (i < first) == (bottom_of(front[i]) <= entry.1.y)
      and (i < end) == (front[i].1.y < bottom_of(entry))
  }
}

proof fn front_is_cut(front: [Hung], hung: [Hung], at: Int, first: Int, end: Int) {
  require 0 <= at < hung.size,
    is_front(front, hung, at),
    0 <= first <= front.size,
    0 <= end <= front.size
  require first == 0 or bottom_of(front[first - 1]) <= hung[at].1.y
  require first == front.size or bottom_of(front[first]) > hung[at].1.y
  require end == 0 or front[end - 1].1.y < bottom_of(hung[at])
  require end == front.size or front[end].1.y >= bottom_of(hung[at])
  claim is_cut_at(front, hung[at], first, end)
  claim every entry in front { is_among(entry, hung, at) }

  unfold is_front(front, hung, at)
}

proof fn front_moves_on(
  before: [Hung],
  front: [Hung],
  hung: [Hung],
  at: Int,
  first: Int,
  end: Int,
) {
  require 0 <= at < hung.size, at == 0 or hung[at - 1].1.x <= hung[at].1.x
  require is_front(before, hung, at),
    are_all_apart(hung, at),
    is_cut_at(before, hung[at], first, end)
  require every i in first..end { right_of(before[i]) <= hung[at].1.x }
  require front == before[..first] + [hung[at]] + before[end..]
  claim is_front(front, hung, at + 1), are_all_apart(hung, at + 1)

  unfold is_front(before, hung, at)
  unfold are_all_apart(hung, at)
  prove every i in 0..at { are_apart(hung[i].1, hung[at].1) }
  prove front[first] == hung[at]
  prove every i in 0..before.size {
    first <= i < end or before[i] == front[if i < first { i } else { i - end + first + 1 }]
  }
}
