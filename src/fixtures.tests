// Helpers that the tests share.
import ./geometry { Point, Vector }

pub fn at(x: F64, y: F64, z: F64 = 0.0) -> Point { Vector { x, y, z } }
