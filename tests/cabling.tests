import random
import ../lightwall { CablingError, Depth, DepthError, PanelId, Percent, Shutter, Wall }
import ./draw
import ./refused { message, refusal, slower }
import ./slow_model
import ./walls { gigabit }

// Three chains of 22 panels, on a slow output and a fast one.
fn three_chain_wall(take cabling: List<Int>?) -> Wall {
  Wall { ..walls.column_wall([22, 22, 22], [gigabit, 2_500_000_000]), cabling }
}

test "a wall gives no cabling unless it's set" { expect walls.small_wall().cabling is none }

// Each output's chains, and the bytes in its feed.
fn loads(wall: Wall, depth: Depth) -> List<(List<Int>, Int)> {
  lightwall.plan(wall, depth).routes.map(route => (route.chains, route.size))
}

test "dimming moves no chain of a cabled wall" {
  (free, cabled) = (three_chain_wall(none), three_chain_wall([1, 1, 0]))
  for wall in [free, cabled] {
    expect loads(wall, 16) == [([2], 4_088_832), ([0, 1], 8_177_664)]
    expect lightwall.plan(Wall { ..wall, brightness_percent: 50 }, 16) fails :too_deep(15)
  }

  expect loads(Wall { ..free, brightness_percent: 50 }, 15) == [([], 0), ([0, 1, 2], 11_499_840)]
  expect loads(Wall { ..cabled, brightness_percent: 50 }, 15)
    == [([2], 3_833_280), ([0, 1], 7_666_560)]
}

test "a crew can keep its first plan's cabling, however far it dims" {
  first = lightwall.plan(three_chain_wall(none), 16)
  expect first.cabling() == [1, 1, 0]

  wall = Wall { ..first.wall, cabling: first.cabling(), brightness_percent: each(1..=100) }
  plan = lightwall.plan(wall, 16) catch DepthError(:too_deep(depth)) { lightwall.plan(wall, depth) }
  expect plan.routes.map(route => route.chains) == [[2], [0, 1]]
}

test "taking a panel off moves no chain of a cabled wall" {
  var wall = walls.column_wall([11, 12, 12, 12], [gigabit; 4])
  expect lightwall.plan(wall, 16).routes.map(route => route.chains) == [[1], [2], [3], [0]]

  wall.cabling = [0, 1, 2, 3]
  expect loads(wall, 16) == [([0], 2_044_416), ([1], 2_230_272), ([2], 2_230_272), ([3], 2_230_272)]

  plan = lightwall.plan(wall, 16)
  var frame = List.filled_by(3 * wall.width * wall.height, at => u16(1 + at % 65_521))
  picture = lightwall.preview(plan, lightwall.convert(plan, frame))
  for y in 11 * 176..wall.height { frame[3 * wall.width * y..][..3 * 176].fill(0) }
  expect picture == frame
}

test "a depth only fits if it fits the cabling" {
  wall = three_chain_wall([0, 0, 1])
  expect lightwall.plan(wall, 16) fails :too_deep(10)
  expect lightwall.plan(wall, 16, max_search_steps: 0) fails :too_deep(10)
  expect loads(wall, 10) == [([0, 1], 5_111_040), ([2], 2_555_520)]

  crowded = three_chain_wall([0, 0, 0])
  expect refusal(crowded, 16) == slower(6, passes: 32)
  expect lightwall.plan(Wall { ..crowded, refresh_hz: 0 }, 16) fails :too_deep(6)
}

fn dimmed_refusal(refresh_hz: Int, brightness_percent: Percent) -> DepthError? {
  refusal(Wall { ..three_chain_wall([0, 0, 1]), refresh_hz, brightness_percent }, 16)
}

// The cabling limits the depth at 2 percent, and dimming does at 1.
test dimmed_refusal {
  3840, 2 => :too_deep(10)
  3840, 1 => :too_deep(9)
  7680, 2 => :too_deep(10)
  7680, 1 => slower(9, passes: 256)
}

test "a cabled wall is planned at the depth that dimming leaves" {
  expect loads(Wall { ..three_chain_wall([0, 0, 1]), brightness_percent: 1 }, 9)
    == [([0, 1], 4_599_936), ([2], 2_299_968)]
}

test "a cabling settles what the search can't" {
  ran_out = "the search for a division of the chains used up its max_search_steps"
  wall = walls.byte_wall([3, 3, 2, 2, 2], [180, 180])
  expect message(() => lightwall.plan(wall, 10, max_search_steps: 0))
    == "a depth of 8 fits, but for the next, {ran_out}"

  even = lightwall.plan(Wall { ..wall, cabling: [0, 0, 1, 1, 1] }, 10, max_search_steps: 0)
  expect even.routes.map(route => route.size) == [180, 180]

  uneven = Wall { ..wall, cabling: [0, 1, 0, 1, 0] }
  expect lightwall.plan(uneven, 10, max_search_steps: 0) fails :too_deep(8)

  tight = walls.byte_wall([3, 3, 2, 2, 2], [18, 18])
  expect message(() => lightwall.plan(tight, 1, max_search_steps: 0))
    == "no depth was found to fit, and {ran_out}"
}

test "an output that no chain is cabled to has an empty feed" {
  var wall = Wall { ..walls.one_panel(walls.model_of(1, 1, 1)), cabling: [1] }
  wall.outputs.push(wall.outputs[0])
  plan = lightwall.plan(wall, 1)
  feeds = lightwall.convert(plan, [1, 0, 1])
  expect feeds == [[], [1, 0, 1]]
  expect message(() => lightwall.preview(plan, feeds.reversed()))
    == "the feed for output 0 should have 0 bytes"
  expect message(() => lightwall.preview(plan, feeds[1..])) == "there should be 2 feeds"
  expect message(() => lightwall.plan(Wall { ..wall, cabling: [] }, 1))
    == "the cabling should have 1 entry"
}

test "a wall with no chains has a cabling with no entries, and stays black" {
  wall = Wall { ..walls.one_chain(1, 1, []), chains: [], cabling: [] }
  plan = lightwall.plan(wall, 16)
  expect plan.cabling().is_empty()

  feeds = lightwall.convert(plan, [9, 9, 9])
  expect feeds == [[]]
  expect lightwall.preview(plan, feeds) == [0, 0, 0]
  expect lightwall.exposure(plan, feeds, Shutter { opens_ps: 0, length_ps: plan.frame_ps() })
    == [0, 0, 0]
  expect message(() => lightwall.preview(plan, [])) == "there should be 1 feed"
  expect message(() => lightwall.plan(Wall { ..wall, cabling: [0] }, 16))
    == "the cabling should have 0 entries"
}

test "a chain isn't moved off an output that can send nothing" {
  var wall = three_chain_wall([1, 1, 0])
  wall.outputs[0].bits_per_second = 0
  expect lightwall.plan(wall, 16) fails :undrivable
  expect lightwall.plan(Wall { ..wall, cabling: none }, 16).depth == 16

  wall.chains[2].panels.clear()
  expect loads(wall, 16) == [([2], 0), ([0, 1], 8_177_664)]
}

test "any cabled wall shows its frame, on panels that are plugged in as it says" (
  seed: u64,
  depth: Depth,
) {
  var rng = random.new(seed)
  var wall = draw.with_any_timing(draw.any_wall(edit rng), 128, edit rng)
  wall.cabling = wall.chains.map(_ => rng.below(wall.outputs.size))
  plan = lightwall.plan(wall, depth)
  expect plan.cabling() == wall.cabling

  frame = draw.any_frame(wall, depth, edit rng)
  feeds = lightwall.convert(plan, frame)
  expect slow_model.play(plan, feeds).light == slow_model.visible_part(wall, frame)
  expect lightwall.preview(plan, feeds) == slow_model.visible_part(wall, frame)
}

fn cabling_fault(cabling: [Int]) -> CablingError? {
  _ = lightwall.plan(three_chain_wall(cabling), 16) catch CablingError(fault) { return fault }
  none
}

test cabling_fault {
  [1, 1, 0]    => none
  []           => :wrong_cabling_count(3)
  [1, 1]       => :wrong_cabling_count(3)
  [1, 1, 0, 0] => :wrong_cabling_count(3)
  [5, 5]       => :wrong_cabling_count(3)
  [1, 2, 2]    => :no_such_output(1)
  [1, 1, -1]   => :no_such_output(2)
}

test "a chain with no panels still needs an output that exists" {
  var wall = three_chain_wall([1, 2, 2])
  wall.chains[1].panels.clear()
  expect lightwall.plan(wall, 16) fails :no_such_output(1)
}

test "a bad cabling is reported before a depth, and after a bad layout" {
  var wall = three_chain_wall([1, 2, 2])
  for edit output in wall.outputs { output.bits_per_second = 0 }
  expect lightwall.plan(wall, 16) fails :no_such_output(1)

  wall.chains[0].panels[1].y -= 1
  expect lightwall.plan(wall, 16) fails :overlap(
    PanelId { chain: 0, position: 0 },
    PanelId { chain: 0, position: 1 },
  )
}

test "a bad cabling's message says what's wrong" {
  expect "{CablingError.wrong_cabling_count(3)}" == "the cabling should have 3 entries"
  expect "{CablingError.no_such_output(1)}" == "chain 1 is cabled to an output that doesn't exist"
}
