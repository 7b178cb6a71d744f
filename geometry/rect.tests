// On a small grid, shapes often touch or lie in line, and trying many points gives an exact answer.

type Step = Int where 0 <= it <= 4
type Side = Int where 1 <= it <= 3
data GridRect { left: Step, top: Step, width: Side, height: Side }
data GridLine { from: (Step, Step), to: (Step, Step) }

fn point_at(spot: (Step, Step)) -> Point { vec2(F64(spot.0), F64(spot.1)) }

fn GridRect.rect(self) -> Rect {
  Rect { left: F64(@left), top: F64(@top), width: F64(@width), height: F64(@height) }
}

fn GridLine.line(self) -> Line { Line { from: point_at(@from), to: point_at(@to) } }

// Returns the points that cut the line into this many parts, with their coordinates times as many.
fn GridLine.points(self, parts: Size) -> List<(Int, Int)> {
  List.filled_by(
    parts + 1,
    i => (@from.0 * (parts - i) + @to.0 * i, @from.1 * (parts - i) + @to.1 * i),
  )
}

// Returns each point of the grid that's in the rectangle or on its edge.
fn GridRect.points(self) -> List<(Int, Int)> {
  List.filled_by(
    (@width + 1) * (@height + 1),
    i => (@left + i % (@width + 1), @top + i / (@width + 1)),
  )
}

test "a rectangle is inside or outside a disc if all of its points are" (shape: GridRect) {
  (x, y, radius) = (each(0..7), each(0..7), each(0..6))
  disc = Disc { center: vec2(F64(x), F64(y)), radius: F64(radius) }
  squares = shape.points().map(point => (point.0 - x).pow(2) + (point.1 - y).pow(2))
  expect is_inside(shape.rect(), disc) == squares.all(square => square <= radius * radius)
  expect is_outside(shape.rect(), disc) == squares.all(square => square >= radius * radius)
}

test "rectangles miss each other if they share no cell" (a: GridRect, b: GridRect) {
  shared = a.points().filter(point => b.points().has(point))
  expect a.rect().misses(b.rect()) != shared.any(((x, y)) => shared.has((x + 1, y + 1)))
}

test "a line never misses a rectangle that it enters, and always one that it doesn't touch" (
  shape: GridRect,
) {
  (left, top) = (24 * shape.left, 24 * shape.top)
  (right, bottom) = (left + 24 * shape.width, top + 24 * shape.height)
  for line in all_lines() {
    points = line.points(24)
    if line.line().misses(shape.rect()) {
      expect not points.any(((x, y)) => left < x < right and top < y < bottom)
    } else {
      expect points.any(((x, y)) => left <= x <= right and top <= y <= bottom)
    }
  }
}

fn all_lines() -> List<GridLine> {
  List.filled_by(625, i => GridLine { from: (i % 5, i / 5 % 5), to: (i / 25 % 5, i / 125) })
}

fn GridLine.holds(self, x: Int, y: Int, parts: Int) -> Bool {
  (ax, ay, bx, by) =
    (@from.0 * parts - x, @from.1 * parts - y, @to.0 * parts - x, @to.1 * parts - y)
  ax * by == ay * bx and ax * bx + ay * by <= 0
}

// Two lines of the grid can only meet at an end, or at a fraction of the way whose denominator is
// at most 32.
fn GridLine.meets(self, other: GridLine) -> Bool {
  for parts in 17..=32 {
    if @points(parts).any(((x, y)) => other.holds(x, y, parts)) { return true }
  }

  @holds(other.from.0, other.from.1, 1) or @holds(other.to.0, other.to.1, 1)
}

test "lines avoid each other if they have no point in common" (
  line: GridLine,
  others: List<GridLine>,
) {
  for other in others { expect line.line().avoids(other.line()) != line.meets(other) }
}

test "a line may end on a rectangle, or run along it" {
  rect = Rect { left: 1.0, top: 1.0, width: 2.0, height: 2.0 }
  expect Line { from: vec2(2.0, 1.0), to: vec2(5.0, 0.0) }.misses(rect)
  expect Line { from: vec2(3.0, 0.0), to: vec2(3.0, 5.0) }.misses(rect)
}

test "rounding doesn't part lines that overlap" {
  // All of these points are exactly on y = 3x, but their differences round.
  [a, b, c, d] = [1.0 + 2.0.powi(-50), 9.0, 100.0, 1000.0].map(x => vec2(x, 3.0 * x)) else {
    panic("there are four")
  }

  expect not Line { from: a, to: d }.avoids(Line { from: b, to: c })
}

fn GridLine.samples(self) -> List<Point> {
  @points(60).map(((x, y)) => vec2(F64(x), F64(y)) * (1.0 / 60.0))
}

// Each point of a line is within 0.05 of a sample.
fn expect_distance(is_clear_by: fn(F64) -> Bool, ours: [Point], theirs: [Point]) {
  var least = F64.infinity()
  for a in ours {
    for b in theirs { least = min(least, (a - b).length()) }
  }

  expect not is_clear_by(least + 1e-9)
  expect least <= 0.1 or is_clear_by(least - 0.1)
}

test "a line clears a point, a line or a rectangle by the least distance between them" (
  line: GridLine,
  other: GridLine,
  shape: GridRect,
) {
  (ours, point, rect) = (line.samples(), point_at(other.from), shape.rect())
  expect_distance(margin => clears_point(line.line(), point, margin), ours, [point])
  expect_distance(margin => clears_line(line.line(), other.line(), margin), ours, other.samples())
  expect_distance(
    margin => clears_rect(line.line(), rect, margin),
    ours,
    ours.map(each => rect.nearest_to(each)),
  )
}
