// Why the quick rule can't miss when the outputs have room to spare.

part of packing

spec fn bytes_in(chains: [Int], sizes: [Int]) -> Int { chains.sum(chain => count_at(sizes, chain)) }

// If even the `most` room were too little for the next chain, then all of it would be less than a
// roomy wall has left.
proof fn next_chain_has_room(
  sizes: [Int],
  capacities: [Int],
  order: [Int],
  at: Int,
  room: [Int],
  most: Int,
) {
  require are_amounts(sizes), is_roomy(sizes, capacities)
  require is_permutation(order, range_list(0, sizes.size)), 0 <= at < order.size
  require room.size == capacities.size,
    room.sum() == capacities.sum() - bytes_in(order[..at], sizes)
  require every bytes in room { bytes <= most }
  claim count_at(sizes, order[at]) <= most

  size = count_at(sizes, order[at])
  prove room.size * size <= room.sum()
}
