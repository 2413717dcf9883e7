// Positions on the map.

// A position in the caller's unit of length. x grows to the east, and y to the north.
pub data Point { x: F64, y: F64 }

pub fn Point.is_finite(self) -> Bool { @x.is_finite() and @y.is_finite() }
