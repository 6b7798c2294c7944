// Why the sweep finds an overlap just when there is one.

part of wall

spec fn right_of(entry: Hung) -> Int { entry.1.x + entry.1.hung_width() }
spec fn bottom_of(entry: Hung) -> Int { entry.1.y + entry.1.hung_height() }

spec fn is_among(entry: Hung, hung: [Hung], count: Int) -> Bool {
  any i in 0..min(count, hung.size) { hung[i] == entry }
}

spec fn is_before(id: PanelId, chain: Int, position: Int) -> Bool {
  id.chain < chain or (id.chain == chain and id.position < position)
}

// The list has each panel before this one once, and they're all inside the frame.
spec fn lists_panels(hung: [Hung], wall: Wall, chain: Int, position: Int) -> Bool {
  opaque

  hung.all_distinct(entry => entry.0)
    and (every entry in hung {
      wall.panel(entry.0) == entry.1
        and wall.frames(entry.1)
        and is_before(entry.0, chain, position)
    })
    and every id: PanelId {
      if is_before(id, chain, position) and wall.panel(id) is not none {
        any entry in hung { entry.0 == id }
      }
    }
}

proof fn order_is_ignored(wall: Wall, unsorted: [Hung], hung: [Hung]) {
  require is_permutation(hung, unsorted), lists_panels(unsorted, wall, wall.chains.size, 0)
  claim lists_panels(hung, wall, wall.chains.size, 0)
}

spec fn are_all_apart(hung: [Hung], count: Int) -> Bool {
  opaque

  every j in 0..min(count, hung.size) {
    every i in 0..j { are_apart(hung[i].1, hung[j].1) }
  }
}

// The front is some of the first `count` panels, each below the last. All the others end before
// any later panel starts.
spec fn is_front(front: [Hung], hung: [Hung], count: Int) -> Bool {
  opaque

  (every j in 0..front.size {
    every i in 0..j { bottom_of(front[i]) <= front[j].1.y }
  })
    and (every entry in front { is_among(entry, hung, count) })
    and every i in 0..min(count, hung.size) {
      is_among(hung[i], front, front.size)
        or right_of(hung[i]) <= hung[min(count, hung.size) - 1].1.x
    }
}

// Just the front's panels from `first` up to `end` share a row with this one.
spec fn is_cut_at(front: [Hung], entry: Hung, first: Int, end: Int) -> Bool {
  0 <= first <= end <= front.size and every i in 0..front.size {
    (i < first) == (bottom_of(front[i]) <= entry.1.y)
      and (i < end) == (front[i].1.y < bottom_of(entry))
  }
}

proof fn front_is_cut(front: [Hung], hung: [Hung], at: Int, first: Int, end: Int) {
  require 0 <= at < hung.size,
    is_front(front, hung, at),
    0 <= first <= front.size,
    0 <= end <= front.size
  require first == 0 or bottom_of(front[first - 1]) <= hung[at].1.y
  require first == front.size or bottom_of(front[first]) > hung[at].1.y
  require end == 0 or front[end - 1].1.y < bottom_of(hung[at])
  require end == front.size or front[end].1.y >= bottom_of(hung[at])
  claim is_cut_at(front, hung[at], first, end)
  claim every entry in front { is_among(entry, hung, at) }
}
