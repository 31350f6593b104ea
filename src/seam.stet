// A seam as it's drawn.
import ./geometry { Point }

pub type Chain = List<Point> where it.size >= 2

// Corners are places rather than positions in the chain. So a closed seam that's marked at one end
// has a corner at both, and reversing the points can't move a corner.
pub data Seam { name: Text, points: Chain, corners: List<Point> }
