// Puts clusters side by side in rows, as large as a frame allows.

import math
import vectors { vec2 }
import ../geometry/disc { Disc, Point }

// The room between clusters, as a share of the mean radius.
const gap_share = 0.3

// Clusters lie level, unless standing them up makes the picture this much larger.
const worth_standing = 1.1

// Keeps rounding from pushing a rim out of the frame.
const safety = 1.0 - 1e-9

// The discs are in the order that they were given. The scale is what lengths were multiplied by.
pub data Packed { clusters: List<List<Disc>>, scale: F64 }

// A cluster's bounding box.
data Bounds { middle: Point, size: Point }

// Where each box's middle is, relative to the middle of them all.
data Rows { middles: List<Point>, size: Point }

// Centers the picture on a point. There has to be a cluster, and each has to have some area.
// allow(slow-guard): it goes through the clusters anyway.
pub fn pack(clusters: [List<Disc>], middle: Point, frame: Point) -> Packed {
  require not clusters.is_empty(), every discs in clusters { not discs.is_empty() }

  // Every disc of every cluster is scaled by the same number.
  claim result.clusters.size == clusters.size
    and every i, discs in clusters { is_scaled(discs, result.clusters[i], result.scale) }

  leveled = clusters.map(level)
  boxes = leveled.map(bounds_of)
  radii = clusters.flat_map(discs => discs.map(disc => disc.radius))
  gap = gap_share * math.sum(radii) / F64(radii.size)

  lying = best_rows(boxes, gap, frame)
  standing = best_rows(boxes, gap, transposed(frame))
  should_stand = standing.scale_in(transposed(frame)) > lying.scale_in(frame) * worth_standing
  rows = if should_stand { standing } else { lying }
  scale = rows.scale_in(if should_stand { transposed(frame) } else { frame }) * safety

  placed = List.filled_by(leveled.size, i => leveled[i].map(disc => {
    offset = (disc.center - boxes[i].middle + rows.middles[i]) * scale
    Disc {
      center: middle + if should_stand { transposed(offset) } else { offset },
      radius: disc.radius * scale,
    }
  }))

  Packed { clusters: placed, scale }
}

pub spec fn is_scaled(before: [Disc], after: [Disc], scale: F64) -> Bool {
  after.size == before.size
    and every i, disc in before { identical(after[i].radius, disc.radius * scale) }
}

fn transposed(point: Point) -> Point { vec2(point.y, point.x) }

// Turns a cluster so that the two discs that reach furthest are level, the earlier one on the left,
// with most of the rest below them.
fn level(discs: [Disc]) -> List<Disc> {
  proved require not discs.is_empty()

  claim result.size == discs.size
    and every i, disc in discs { identical(result[i].radius, disc.radius) }

  var origin = discs[0].center, axis = vec2(1.0, 0.0), widest = 0.0
  for at, right in discs {
    for left in discs[..at] {
      width = left.radius + left.distance_to(right) + right.radius

      // Rounding mustn't choose between pairs that are as wide as each other.
      if width > widest * (1.0 + 1e-6)
          and (right.center - left.center).normalize() is some(toward) {
        origin = left.center
        axis = toward
        widest = width
      }
    }
  }

  down = if math.sum_of(discs, disc => axis.cross(disc.center - origin)) < 0.0 { -1.0 } else { 1.0 }
  discs.map(disc => {
    offset = disc.center - origin
    Disc { center: vec2(axis.dot(offset), down * axis.cross(offset)), radius: disc.radius }
  })
}

fn bounds_of(discs: [Disc]) -> Bounds {
  proved require not discs.is_empty()

  var low = discs[0].center, high = discs[0].center
  for disc in discs {
    low = vec2(min(low.x, disc.center.x - disc.radius), min(low.y, disc.center.y - disc.radius))
    high = vec2(max(high.x, disc.center.x + disc.radius), max(high.y, disc.center.y + disc.radius))
  }

  Bounds { middle: (low + high) * 0.5, size: high - low }
}

fn Rows.scale_in(self, frame: Point) -> F64 { min(frame.x / @size.x, frame.y / @size.y) }

// Takes the tallest boxes first, and tries every number of them in the first row.
fn best_rows(boxes: [Bounds], gap: F64, frame: Point) -> Rows {
  proved require not boxes.is_empty()

  claim result.middles.size == boxes.size

  order = List.filled_by(boxes.size, i => i).sorted_by(i => -boxes[i].size.y)
  var width = boxes[order[0]].size.x
  var best = fill_rows(boxes, order, gap, width)
  for i in order[1..] {
    width += gap + boxes[i].size.x
    rows = fill_rows(boxes, order, gap, width)
    if rows.scale_in(frame) >= best.scale_in(frame) { best = rows }
  }

  best
}

// Starts a new row whenever the next box would make this one too wide. Each row is centered.
fn fill_rows(boxes: [Bounds], order: [Int], gap: F64, max_width: F64) -> Rows {
  proved require every i in order { 0 <= i < boxes.size }

  claim result.middles.size == boxes.size

  var middles = List.filled(boxes.size, vec2(0.0, 0.0))
  var size = vec2(0.0, -gap), start = 0
  while start < order.size {
    decreases order.size - start

    first = boxes[order[start]].size
    var end = start + 1, width = first.x
    while end < order.size and width + (gap + boxes[order[end]].size.x) <= max_width {
      width += gap + boxes[order[end]].size.x
      end += 1
    }

    var left = -width / 2.0
    for i in order[start..end] {
      middles[i] = vec2(left + boxes[i].size.x / 2.0, size.y + gap + first.y / 2.0)
      left += boxes[i].size.x + gap
    }

    size = vec2(max(size.x, width), size.y + gap + first.y)
    start = end
  }

  Rows { middles: middles.map(middle => middle - vec2(0.0, size.y / 2.0)), size }
}
