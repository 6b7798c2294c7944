import ../lightwall { CablingError, PanelId, Wall }
import ./stage { gigabit }

// Three chains of 22 panels, on a slow output and a fast one.
fn three_chain_wall(take cabling: List<Int>?) -> Wall {
  Wall { ..stage.column_wall([22, 22, 22], [gigabit, 2_500_000_000]), cabling }
}

test "a wall gives no cabling unless it's set" { expect stage.small_wall().cabling is none }

fn cabling_fault(cabling: [Int]) -> CablingError? {
  _ = lightwall.plan(three_chain_wall(cabling), 16) catch CablingError(fault) { return fault }
  none
}

test cabling_fault {
  [1, 1, 0]    => none
  []           => :wrong_cabling_count(3)
  [1, 1]       => :wrong_cabling_count(3)
  [1, 1, 0, 0] => :wrong_cabling_count(3)
  [5, 5]       => :wrong_cabling_count(3)
  [1, 2, 2]    => :no_such_output(1)
  [1, 1, -1]   => :no_such_output(2)
}

test "a chain with no panels still needs an output that exists" {
  var wall = three_chain_wall([1, 2, 2])
  wall.chains[1].panels.clear()
  expect lightwall.plan(wall, 16) fails :no_such_output(1)
}

test "a bad cabling is reported before a depth, and after a bad layout" {
  var wall = three_chain_wall([1, 2, 2])
  for edit output in wall.outputs { output.bits_per_second = 0 }
  expect lightwall.plan(wall, 16) fails :no_such_output(1)

  wall.chains[0].panels[1].y -= 1
  expect lightwall.plan(wall, 16) fails :overlap(
    PanelId { chain: 0, position: 0 },
    PanelId { chain: 0, position: 1 },
  )
}

test "a bad cabling's message says what's wrong" {
  expect "{CablingError.wrong_cabling_count(3)}" == "the cabling should have 3 entries"
  expect "{CablingError.no_such_output(1)}" == "chain 1 is cabled to an output that doesn't exist"
}
