// Measures how far apart shapes are, with geometry that shares no code with the package's.

import vectors { Vec2, vec2 }
import venn { Circle, Line, Rect }

pub fn cross(a: Line, b: Line) -> Bool {
  (along_a, along_b, apart) = (a.to - a.from, b.to - b.from, b.from - a.from)
  turn = along_a.cross(along_b)

  // Lines that are parallel but for rounding have no crossing point to solve for.
  turn.abs() > 1e-9 * along_a.length() * along_b.length()
    and 0.0 < apart.cross(along_b) / turn < 1.0
    and 0.0 < apart.cross(along_a) / turn < 1.0
}

// Clips the line to the box, less a margin, and says whether any of it is left.
pub fn passes_through(line: Line, box: Rect, margin: F64) -> Bool {
  var enters = 0.0, leaves = 1.0
  for (from, to, start, size) in [
    (line.from.x, line.to.x, box.left, box.width),
    (line.from.y, line.to.y, box.top, box.height),
  ] {
    (low, high) = (start + margin, start + size - margin)
    if low >= high or (from == to and not low < from < high) { return false }
    if from == to { continue }
    (a, b) = ((low - from) / (to - from), (high - from) / (to - from))
    enters = max(enters, min(a, b))
    leaves = min(leaves, max(a, b))
  }

  enters < leaves
}

pub fn to_point(line: Line, point: Vec2<F64>) -> F64 {
  (along, from_start, from_end) = (line.to - line.from, point - line.from, point - line.to)
  if along.dot(from_start) <= 0.0 { return from_start.length() }
  if along.dot(from_end) >= 0.0 { return from_end.length() }
  along.cross(from_start).abs() / along.length()
}

pub fn to_line(line: Line, other: Line) -> F64 {
  if cross(line, other) { return 0.0 }
  min(
    min(to_point(line, other.from), to_point(line, other.to)),
    min(to_point(other, line.from), to_point(other, line.to)),
  )
}

pub fn to_edge(line: Line, box: Rect) -> F64 {
  (right, bottom) = (box.left + box.width, box.top + box.height)
  corners = [
    vec2(box.left, box.top),
    vec2(right, box.top),
    vec2(right, bottom),
    vec2(box.left, bottom),
  ]
  var least = F64.infinity()
  for i, from in corners {
    least = min(least, to_line(line, Line { from, to: corners[(i + 1) % 4] }))
  }

  least
}

// It's negative if they overlap.
pub fn box_to_circle(box: Rect, circle: Circle) -> F64 {
  dx = max(box.left - circle.x, circle.x - (box.left + box.width))
  dy = max(box.top - circle.y, circle.y - (box.top + box.height))
  max(dx, 0.0).hypot(max(dy, 0.0)) - circle.radius
}

// Returns how far inside the rim the box's farthest corner is. It's negative if that's outside.
pub fn depth_in_circle(box: Rect, circle: Circle) -> F64 {
  (half_width, half_height) = (box.width / 2.0, box.height / 2.0)
  (dx, dy) = ((box.left + half_width - circle.x).abs(), (box.top + half_height - circle.y).abs())
  circle.radius - (dx + half_width).hypot(dy + half_height)
}

pub fn box_to_box(a: Rect, b: Rect) -> F64 {
  dx = max(a.left - (b.left + b.width), b.left - (a.left + a.width))
  dy = max(a.top - (b.top + b.height), b.top - (a.top + a.height))
  max(dx, 0.0).hypot(max(dy, 0.0))
}
