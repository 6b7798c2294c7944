// Cuts frames into feeds for a wall of rotated LED panels.

pub module

import ./src/planning
import ./src/wall as walls

pub type Length = walls.Length
pub type Coordinate = walls.Coordinate
pub type Depth = walls.Depth
pub type Model = walls.Model
pub type Rotation = walls.Rotation
pub type Panel = walls.Panel
pub type Chain = walls.Chain
pub type Output = walls.Output
pub type FrameRate = walls.FrameRate
pub type Wall = walls.Wall
pub type PanelId = walls.PanelId
pub type LayoutError = walls.LayoutError
pub type Route = planning.Route
pub type Plan = planning.Plan
pub type DepthError = planning.DepthError

// Divides the wall's chains among its outputs. If the wall can't be driven at this depth, the
// DepthError has the depth that fits. Dividing can take a search, which is given `max_search_steps`
// for each depth that it tries. The default is about a tenth of a second's worth.
pub fn plan(take wall: Wall, depth: Depth, max_search_steps: Size = 20_000_000) -> Plan
    fails LayoutError | DepthError {
  planning.new_plan(wall, depth, max_search_steps)
}
