// Places on the part, in millimeters.

pub data Vector { x: F64, y: F64, z: F64 }
pub Vector is vector

// A kilometer. Some bound is needed to keep distances from overflowing.
pub const max_coordinate = 1_000_000.0

pub type Point = Vector
  where it.x.abs() <= max_coordinate
    and it.y.abs() <= max_coordinate
    and it.z.abs() <= max_coordinate
