// The cart's headings, in radians, named for the way that the toddler then faces.
import math { pi }

// A cart starts with him facing south, so east is the quarter turn back from there.
pub const facing_east = -pi
pub const facing_south = -pi / 2.0
pub const facing_west = 0.0
pub const facing_north = pi / 2.0
