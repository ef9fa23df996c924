// Positions and velocities on the sea, seen from above.
import vectors { Vec2 }

pub type Point = Vec2<F64>

pub const origin = Point { x: 0.0, y: 0.0 }

pub fn point(x: F64, y: F64) -> Point { Point { x, y } }

// The point at a length of one in this direction.
pub fn toward(angle: F64) -> Point { point(angle.cos(), angle.sin()) }

pub fn distance(from: Point, to: Point) -> F64 { (to - from).length() }
