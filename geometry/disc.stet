// Circles, and how two of them overlap.

import math { pi }
import vectors { Vec2, vec2 }

pub type Point = Vec2<F64>
pub data Disc { center: Point, radius: F64 }

// Where one disc's rim lies, with respect to another disc.
pub type Rim =
  | same
  | outside
  | inside
  // The rim is inside for this angle on either side of the direction to the other's center.
  | crossing(F64)

// Returns the point at this angle on a circle of radius 1.
pub fn heading(angle: F64) -> Point { vec2(angle.cos(), angle.sin()) }

pub fn radius_for(area: F64) -> F64 { (area / pi).sqrt() }

pub fn Disc.distance_to(self, other: Disc) -> F64 { (other.center - @center).length() }

// Floats seldom have a point that's exactly on a rim, so this allows for rounding.
pub fn is_on_rim(point: Point, disc: Disc) -> Bool {
  if disc.radius == 0.0 { return point == disc.center }
  rounding = 1e-14 * (disc.center.x.abs() + disc.center.y.abs() + disc.radius)
  ((point - disc.center).length() - disc.radius).abs() <= rounding
}

pub fn rim_of(radius: F64, other_radius: F64, distance: F64) -> Rim {
  sum = radius + other_radius
  difference = radius - other_radius
  if distance == 0.0 and difference == 0.0 { return :same }
  if distance >= sum or distance <= difference { return :outside }
  if distance <= -difference { return :inside }

  // These are the crossing point's coordinates, times twice the distance. The law of cosines would
  // lose every digit for circles that nearly touch, and the two discs could then disagree.
  along = distance * distance + difference * sum
  across = ((sum + distance) * (sum - distance)).sqrt()
    * ((distance + difference) * (distance - difference)).sqrt()
  :crossing(across.atan2(along))
}

// The area between an arc and its chord.
pub fn segment_area(radius: F64, angle: F64) -> F64 {
  radius * radius * (angle - angle.sin()) / 2.0
}

// The area that two discs have in common.
pub fn shared_area(radius: F64, other_radius: F64, distance: F64) -> F64 {
  area_beyond_chord(radius, other_radius, distance)
    + area_beyond_chord(other_radius, radius, distance)
}

fn area_beyond_chord(radius: F64, other_radius: F64, distance: F64) -> F64 {
  match rim_of(radius, other_radius, distance) {
    :same => pi * radius * radius / 2.0
    :outside => 0.0
    :inside => pi * radius * radius
    :crossing(angle) => segment_area(radius, 2.0 * angle)
  }
}

// Returns the distance between two discs' centers at which they have this area in common.
pub fn ideal_distance(radius: F64, other_radius: F64, area: F64) -> F64 {
  var near = (radius - other_radius).abs(), far = radius + other_radius

  // Each pass finds one bit, and a float has 53.
  for _ in 0..53 {
    middle = (near + far) / 2.0
    if shared_area(radius, other_radius, middle) > area { near = middle } else { far = middle }
  }

  (near + far) / 2.0
}
