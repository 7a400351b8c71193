// Positions round the carousel, whose center is the drawing's origin. Place 0 is at the top.
import math { tau }
import ../rules/belt { place_count }

pub data Point { x: F64, y: F64 }

pub fn degrees(place: F64) -> F64 { place * 360.0 / F64(place_count) }

pub fn point(place: F64, radius: F64) -> Point {
  angle = place * tau / F64(place_count)
  Point { x: radius * angle.sin(), y: -radius * angle.cos() }
}

// The two numbers, as a path or a transform takes them.
pub fn Point.pair(self) -> Text { "{@x.to_fixed(1)} {@y.to_fixed(1)}" }
