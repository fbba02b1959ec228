// The way from a point to an edge. The foot is where that way meets the edge's line squarely.
//
// Each answer has a rounding of its own, and the last digit can decide whether a click is on a
// slanted edge, or whether a gap loses an inch. So don't work one of them out from another.
import ./places { Point, Vector, dot, turn, vector_of }

// `ahead` is how far the foot is from `start` toward `end`, and `span` is how far `end` is. Both
// are multiplied by the edge's length, which makes them whole numbers.
pub type Approach { point: Point, start: Point, end: Point, ahead: Int, span: Int }

pub fn Approach.new(point: Point, start: Point, end: Point) -> Approach {
  Approach { point, start, end, ahead: dot(start, end, point), span: dot(start, end, end) }
}

// Whether no part of the edge is nearer than its start.
pub fn Approach.is_to_start(self) -> Bool { @ahead <= 0 }

// Whether the foot is on the edge, and at neither end.
pub fn Approach.is_to_side(self) -> Bool { 0 < @ahead < @span }

// These four need an edge that has some length.
fn Approach.part_along(self) -> F64 { F64(@ahead) / F64(@span) }

pub fn Approach.foot(self) -> Vector {
  start = vector_of(@start)
  start.moved(start.direction_to(vector_of(@end)), F64(@ahead) / F64(@span).sqrt())
}

pub fn Approach.foot_to_nearest_inch(self) -> Point { @start.toward(@end, @part_along()) }

// A distance that's a whole number comes out exactly, so that rounding down can't lose an inch.
pub fn Approach.inches_to_foot(self) -> F64 {
  F64(turn(@start.peg(), @end.peg(), @point.peg()).abs()) / F64(@span).sqrt()
}

// To the nearest place on the edge, which may be one of its ends.
pub fn Approach.inches_to_edge(self) -> F64 {
  if @span == 0 { return @point.distance_to(@start) }
  part = @part_along().clamp(0.0, 1.0)
  across = F64(@point.x - @start.x) - part * F64(@end.x - @start.x)
  down = F64(@point.y - @start.y) - part * F64(@end.y - @start.y)
  across.hypot(down)
}
