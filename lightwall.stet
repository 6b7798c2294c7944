// Cuts frames into feeds for a wall of rotated LED panels.

pub module

import ./src/wall

pub type Length = wall.Length
pub type Coordinate = wall.Coordinate
pub type Depth = wall.Depth
pub type Model = wall.Model
pub type Rotation = wall.Rotation
pub type Panel = wall.Panel
pub type Chain = wall.Chain
pub type Output = wall.Output
pub type FrameRate = wall.FrameRate
pub type Wall = wall.Wall
pub type PanelId = wall.PanelId
pub type LayoutError = wall.LayoutError
