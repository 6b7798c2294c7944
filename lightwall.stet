// Cuts frames into feeds for a wall of rotated LED panels.

pub module
