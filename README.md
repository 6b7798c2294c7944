# lightwall

A Stet package that cuts a frame into feeds for a wall of rotated LED panels.
