// Why fitting the outputs is a packing problem, and why a deeper depth is never easier.

part of fit_spec

proof fn bytes_are_the_same(
  setup: Wall,
  depth: Depth,
  output_of: [Int],
  sizes: [Int],
  output: Int,
  count: Int,
) {
  require 0 <= count <= sizes.size,
    every chain, size in sizes { size == chain_size(setup, chain, depth) }
  claim bytes_given(setup, depth, output_of, output, count)
    == packing.bytes_on(output, range_list(0, count), output_of, sizes)

  if count > 0 {
    bytes_are_the_same(setup, depth, output_of, sizes, output, count - 1)
  }
}

pub proof fn carrying_is_division(
  setup: Wall,
  depth: Depth,
  output_of: [Int],
  sizes: [Int],
  capacities: [Int],
) {
  require can_carry(setup, depth, output_of),
    sizes.size == setup.chains.size,
    capacities.size == setup.outputs.size
  require every chain, size in sizes { size == chain_size(setup, chain, depth) }
  require every output, capacity in capacities {
    not budget.can_send(setup.outputs[output], setup.frame_rate, capacity + 1)
  }

  claim packing.is_division(output_of, sizes, capacities)

  prove every output, capacity in capacities {
    packing.bytes_on(output, range_list(0, sizes.size), output_of, sizes) <= capacity
  } by {
    bytes_are_the_same(setup, depth, output_of, sizes, output, sizes.size)
  }
}

proof fn deeper_feeds_are_larger(
  setup: Wall,
  depth: Depth,
  deeper: Depth,
  output_of: [Int],
  output: Int,
  count: Int,
) {
  require depth <= deeper, count <= setup.chains.size
  claim bytes_given(setup, depth, output_of, output, count)
    <= bytes_given(setup, deeper, output_of, output, count)

  if count > 0 {
    deeper_feeds_are_larger(setup, depth, deeper, output_of, output, count - 1)
  }
}

// A shallower depth has no more passes, and so no more dark times. The same tick does for it.
pub proof fn shallower_is_slower(setup: Wall, depth: Depth, deeper: Depth) {
  require depth <= deeper, can_time(setup, deeper, setup.brightness_percent)
  claim can_time(setup, depth, setup.brightness_percent)

  (few, many) = (budget.passes(setup, depth), budget.passes(setup, deeper))
  prove every model: Model {
    every tick: Int {
      if tick > 0 and budget.can_scan(model, setup.frame_rate, deeper, many, tick) {
        budget.can_scan(model, setup.frame_rate, depth, few, tick)
      }
    }
  }
}

pub proof fn deeper_is_quicker(setup: Wall, depth: Depth) {
  spec percent = setup.brightness_percent
  claim every deeper: Depth {
    if deeper >= depth and can_time(setup, deeper, percent) { can_time(setup, depth, percent) }
  } by {
    shallower_is_slower(setup, depth, deeper)
  }
}

proof fn shallower_is_easier(setup: Wall, depth: Depth, deeper: Depth) {
  require depth <= deeper, can_drive(setup, deeper)
  claim can_drive(setup, depth)

  unfold can_drive(setup, deeper)
  shallower_is_slower(setup, depth, deeper)

  prove every output_of: List<Int> {
    if can_carry(setup, deeper, output_of) { can_carry(setup, depth, output_of) }
  } by {
    prove every index, output in setup.outputs {
      budget.can_send(
        output,
        setup.frame_rate,
        bytes_given(setup, depth, output_of, index, output_of.size),
      )
    } by {
      deeper_feeds_are_larger(setup, depth, deeper, output_of, index, output_of.size)
    }
  }
}

pub proof fn deeper_is_harder(setup: Wall, depth: Depth) {
  require not can_drive(setup, depth)
  claim every deeper: Depth { deeper < depth or not can_drive(setup, deeper) } by {
    shallower_is_easier(setup, depth, deeper)
  }
}
