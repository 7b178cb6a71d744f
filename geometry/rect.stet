// Level rectangles and straight lines, and whether they're clear of discs and of each other. Each
// test is false if a number is NaN.

import vectors { vec2 }
import ./disc { Disc, Point }

pub data Extent { width: F64, height: F64 }

// y grows downward, so the top is the least y.
pub data Rect { left: F64, top: F64, width: F64, height: F64 }

pub data Line { from: Point, to: Point }

pub fn Extent.is_usable(self) -> Bool {
  0.0 < @width < F64.infinity() and 0.0 < @height < F64.infinity()
}

pub fn Extent.at(self, left: F64, top: F64) -> Rect {
  Rect { left, top, width: @width, height: @height }
}

pub fn Extent.around(self, center: Point) -> Rect {
  @at(center.x - @width / 2.0, center.y - @height / 2.0)
}

pub fn Rect.right(self) -> F64 { @left + @width }
pub fn Rect.bottom(self) -> F64 { @top + @height }
pub fn Rect.center(self) -> Point { vec2(@left + @width / 2.0, @top + @height / 2.0) }

pub fn Rect.corners(self) -> [Point; 4] {
  [vec2(@left, @top), vec2(@right(), @top), vec2(@left, @bottom()), vec2(@right(), @bottom())]
}

// It's on the rectangle's edge, unless the point is inside.
pub fn Rect.nearest_to(self, point: Point) -> Point {
  vec2(max(@left, min(point.x, @right())), max(@top, min(point.y, @bottom())))
}

pub fn Rect.has_on_edge(self, point: Point) -> Bool {
  @left <= point.x <= @right()
    and @top <= point.y <= @bottom()
    and (point.x == @left or point.x == @right() or point.y == @top or point.y == @bottom())
}

// These two aren't methods, since the package's users get a Rect's methods, and have no Disc.
pub fn is_inside(rect: Rect, disc: Disc) -> Bool {
  rect.corners().all(corner => (corner - disc.center).length() <= disc.radius)
}

pub fn is_outside(rect: Rect, disc: Disc) -> Bool {
  (rect.nearest_to(disc.center) - disc.center).length() >= disc.radius
}

// Rectangles that only touch miss each other.
pub fn Rect.misses(self, other: Rect) -> Bool {
  @right() <= other.left
    or other.right() <= @left
    or @bottom() <= other.top
    or other.bottom() <= @top
}

pub fn Line.length(self) -> F64 { (@to - @from).length() }

// The line may end on the rectangle or run along it, but not graze a corner on its way past.
pub fn Line.misses(self, rect: Rect) -> Bool {
  (low, high) = (@from.min(@to), @from.max(@to))
  high.x <= rect.left
    or rect.right() <= low.x
    or high.y <= rect.top
    or rect.bottom() <= low.y
    or @has_on_one_side(rect.corners())
}

// Lines that touch count as meeting, since a reader couldn't tell which one goes where.
pub fn Line.avoids(self, other: Line) -> Bool {
  (low, high) = (@from.min(@to), @from.max(@to))
  (other_low, other_high) = (other.from.min(other.to), other.from.max(other.to))
  high.x < other_low.x
    or other_high.x < low.x
    or high.y < other_low.y
    or other_high.y < low.y
    or @has_on_one_side([other.from, other.to])
    or other.has_on_one_side([@from, @to])
}

// These four aren't methods either, so that they stay private to the package.
pub fn clears_point(line: Line, point: Point, margin: F64) -> Bool {
  (along, toward) = (line.to - line.from, point - line.from)
  (reach, whole) = (along.dot(toward), along.length_squared())
  share = if reach <= 0.0 { 0.0 } else if reach >= whole { 1.0 } else { reach / whole }
  (toward - along * share).length() >= margin
}

// Shapes with straight sides that don't meet are nearest at an end or a corner.
pub fn clears_line(line: Line, other: Line, margin: F64) -> Bool {
  line.avoids(other)
    and clears_point(line, other.from, margin)
    and clears_point(line, other.to, margin)
    and clears_point(other, line.from, margin)
    and clears_point(other, line.to, margin)
}

pub fn clears_rect(line: Line, rect: Rect, margin: F64) -> Bool {
  line.misses(rect)
    and rect.corners().all(corner => clears_point(line, corner, margin))
    and [line.from, line.to].all(end => (rect.nearest_to(end) - end).length() >= margin)
}

pub fn clears_disc(rect: Rect, disc: Disc, margin: F64) -> Bool {
  is_outside(rect, Disc { ..disc, radius: disc.radius + margin })
}

fn Line.has_on_one_side(self, points: [Point]) -> Bool {
  points.all(point => @side_of(point) > 0) or points.all(point => @side_of(point) < 0)
}

// Returns 1 or -1, or 0 if the point is so nearly in line that rounding could put it on either
// side.
fn Line.side_of(self, point: Point) -> Int {
  (along, toward) = (@to - @from, point - @from)
  (plus, minus) = (along.x * toward.y, along.y * toward.x)
  rounding = 4.0 * F64.epsilon() * (plus.abs() + minus.abs())
  if plus - minus > rounding { 1 } else if minus - plus > rounding { -1 } else { 0 }
}
