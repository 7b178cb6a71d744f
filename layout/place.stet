// Makes a first arrangement, by putting each circle where it best suits those before it.

import math { tau }
import vectors { vec2 }
import ../geometry/disc { Disc, Point, heading, rim_of }
import ./cluster { Cluster }

// A circle's places are drawn from this many of those before it, and judged against all of them.
const anchor_count = 8
const angles_around_anchor = 12

// Starts with one circle, and goes on to whichever shares the most with those before it, after
// multiplying by its bias.
pub fn placing_order(cluster: Cluster, first: Size, biases: [F64]) -> List<Size> {
  require first < cluster.size(), biases.size == cluster.size()

  claim are_circles(result, cluster)

  var order: List<Size> = [first]
  var waiting = List.filled_by(cluster.size(), i => Size(i)).filter(i => i != first)
  var pulls = cluster.shared[first].map(count => F64(count))
  while waiting.find_max_by(i => pulls[i] * biases[i]) is some(at) {
    decreases waiting.size

    next = waiting.remove(at)
    order.push(next)
    for i, count in cluster.shared[next] { pulls[i] += F64(count) }
  }

  order
}

spec fn are_circles(circles: [Size], cluster: Cluster) -> Bool {
  every circle in circles { circle < cluster.size() }
}

// Returns each circle's center.
pub fn place(cluster: Cluster, order: [Size]) -> List<Point> {
  require every circle in order { circle < cluster.size() }

  claim result.size == cluster.size()

  var centers = List.filled(cluster.size(), vec2(0.0, 0.0))
  for at, circle in order {
    placed = order[..at]
    best = places_to_try(cluster, centers, placed, circle)
      .min_by(point => strain_at(cluster, centers, placed, circle, point))

    // There's nothing to try for the first circle, which stays at the origin.
    if best is some(point) { centers[circle] = point }
  }

  centers
}

// Returns points that are at the ideal distance from one placed circle, or from two.
fn places_to_try(cluster: Cluster, centers: [Point], placed: [Size], circle: Size) -> List<Point> {
  proved require centers.size == cluster.size(),
    are_circles(placed, cluster),
    circle < cluster.size()

  closest = placed.reversed().sorted_by(other => -cluster.shared[circle][other])
  orbits = closest.first_items(anchor_count).map(anchor => {
    span = cluster.ideal_span(circle, anchor)
    radius = if cluster.ties[circle][anchor] is :apart { span.near } else { span.far }
    Disc { center: centers[anchor], radius }
  })

  var points = List<Point>()
  for at, orbit in orbits {
    for i in 0..angles_around_anchor {
      points.push(orbit.center + heading(tau * F64(i) / F64(angles_around_anchor)) * orbit.radius)
    }

    for other in orbits[..at] {
      :crossing(half_angle) =
        rim_of(orbit.radius, other.radius, orbit.distance_to(other)) else continue
      toward = other.center - orbit.center
      for turn in [half_angle, -half_angle] {
        points.push(orbit.center + heading(toward.y.atan2(toward.x) + turn) * orbit.radius)
      }
    }
  }

  points
}

// How badly a point suits a circle. Among points that suit it equally, the least crowded wins.
fn strain_at(
  cluster: Cluster,
  centers: [Point],
  placed: [Size],
  circle: Size,
  point: Point,
) -> F64 {
  proved require centers.size == cluster.size(),
    are_circles(placed, cluster),
    circle < cluster.size()

  radius = cluster.radii[circle]
  var strain = 0.0, crowding = 0.0
  for other in placed {
    distance = (point - centers[other]).length()
    strain += (cluster.ideal_span(circle, other).excess(distance) / radius).powi(2)
    touching = radius + cluster.radii[other]
    if cluster.ties[circle][other] is :apart { crowding += touching / (touching + distance) }
  }

  strain + 1e-6 * crowding
}
