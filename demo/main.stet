// Shows an arrow on each of four panels that are hung four different ways.
import ../lightwall {
  Chain, Depth, DepthError, FrameRate, Model, Output, Panel, Plan, Rotation, Wall,
}

const side = 8

const arrow: List<Text> = [
  "   ##   ",
  "  ####  ",
  " ###### ",
  "## ## ##",
  "   ##   ",
  "   ##   ",
  "   ##   ",
  "   ##   ",
]

fn small_wall() -> Wall {
  // This lights rows 0 and 4 together, then rows 1 and 5, and so on.
  model = Model { width: side, height: side, scan_steps: 4, shortest_hold_ns: 50 }
  panels = Rotation.all.map(rotation => Panel { model, x: side * Int(rotation), y: 0, rotation })
  Wall {
    width: 4 * side,
    height: side,
    frame_rate: FrameRate { frames: 24 },
    chains: [
      Chain { panels: panels[..2] },
      Chain { panels: [panels[2]] },
      Chain { panels: [panels[3]] },
    ],
    outputs: [Output { bits_per_second: 115_200 }, Output { bits_per_second: 115_200 }],
  }
}

// A row of white arrows, which all point up.
fn draw(wall: Wall, depth: Depth) -> List<u16> {
  white = u16((1 << depth) - 1)
  var frame = List<u16>()
  for y in 0..wall.height {
    for x in 0..wall.width {
      frame.grow_by(3, if arrow[y][x % side] == '#' { white } else { 0 })
    }
  }

  frame
}

// Prints a square of characters for each panel.
fn print_panels(is_lit: fn(Int, Int, Int) -> Bool) {
  for row in 0..side {
    var line = ""
    for panel in 0..4 {
      line.add("  ")
      for column in 0..side {
        line.add(if is_lit(panel, column, row) { "##" } else { ". " })
      }
    }

    Console.print(line.trim_end())
  }
}

// Reads the red of plane 0 straight from the feeds. The chains happen to go out in order.
fn print_first_planes(plan: Plan, feeds: [List<u8>]) {
  bytes = feeds.join([])
  print_panels((panel, column, row) => {
    // Each plane has a byte for each color of its step's two rows.
    step = 4 * panel + row % 4
    red = bytes[step * plan.depth * 6 + row / 4 * 3]
    (red >> column) & 1 == 1
  })
}

fn main() {
  wall = small_wall()
  plan = lightwall.plan(wall, 16) catch DepthError(:too_deep(depth) | :undecided(some(depth))) {
    Console.print("A depth of 16 is too much for this wall, but {depth} fits.")
    lightwall.plan(wall, depth)
  }

  for output, route in plan.routes {
    Console.print(
      "Output {output} sends chains {route.chains}: {route.size} of {route.capacity} bytes."
    )
  }

  holds = plan.hold_times_ps(0, 0)
  Console.print("Planes are held from {holds[0] / 1000} ns to {holds[plan.depth - 1] / 1000} ns.")

  feeds = lightwall.convert(plan, draw(wall, plan.depth))
  Console.print(
    "\nWhat the panels are sent, when hung {Rotation.all.map(each => each.name).join(", ")}:"
  )
  print_first_planes(plan, feeds)

  picture = lightwall.preview(plan, feeds)
  Console.print("\nWhat the camera sees:")
  print_panels((panel, x, y) => picture[3 * (y * wall.width + panel * side + x)] > 0)
}
