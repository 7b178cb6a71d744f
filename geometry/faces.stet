// Splits some discs into faces. A face is all that's inside certain discs and outside the rest, so
// it may have holes, or be in several pieces.

import math { tau }
import vectors { vec2 }
import ../counting/sets { Members, are_positions, is_region }
import ./disc { Disc, Point, Rim, heading, rim_of, segment_area }

// An arc of a disc's rim that no other rim crosses. It runs toward greater angles, and its ends are
// relative to the disc's center.
pub data Arc { disc: Size, start: F64, sweep: F64, from: Point, to: Point }

// The side is 1 if the face is inside the arc's disc, and -1 if it's outside.
pub data Edge { arc: Arc, side: F64 }

pub data Face { edges: List<Edge> = [] }

pub fn Face.is_among(self, disc_count: Int) -> Bool {
  not @edges.is_empty() and @edges.all(edge => edge.arc.disc < disc_count)
}

// Each face is named as a region is, and has edges, which are on discs that exist.
pub spec fn are_faces(faces: Map<Members, Face>, disc_count: Int) -> Bool {
  every members, face in faces { is_region(members, disc_count) and face.is_among(disc_count) }
}

// A place where a rim enters or leaves another disc.
data Crossing { angle: F64, other: Size }

// Returns each face under the positions of the discs that it's inside.
pub fn find_faces(discs: [Disc]) -> Map<Members, Face> {
  claim are_faces(result, discs.size)

  var faces = Map<Members, Face>()
  for position, disc in discs {
    if disc.radius > 0.0 { walk_rim(discs, position, edit faces) }
  }

  faces
}

// Gives each arc of one rim to the faces on either side of it.
fn walk_rim(discs: [Disc], position: Size, edit faces: Map<Members, Face>) {
  proved require position < discs.size, are_faces(faces, discs.size)

  claim are_faces(faces, discs.size)

  disc = discs[position]

  // The discs that the two sides of the rim are in, at the angle 0.
  var outer = List<Int>(), inner = List<Int>()
  var crossings = List<Crossing>()
  for other_position, other in discs {
    invariant are_positions(inner, other_position) and are_positions(outer, other_position)
    invariant other_position <= position or inner.has(position)
    invariant every crossing in crossings {
      crossing.other < discs.size and crossing.other != position
    }

    // A rim is its own disc's, whatever the floats say, so the face inside it always has a member.
    rim = if other_position == position {
      Rim.same
    } else {
      rim_of(disc.radius, other.radius, disc.distance_to(other))
    }

    match rim {
      :same => {
        // Discs that coincide have one rim, which the first of them walks.
        if other_position < position { return }
        inner.push(other_position)
      }
      :outside => {}
      :inside => {
        outer.push(other_position)
        inner.push(other_position)
      }
      :crossing(half_angle) => {
        toward = other.center - disc.center
        enters = (toward.y.atan2(toward.x) - half_angle).floor_mod(tau)
        var leaves = enters + 2.0 * half_angle
        if leaves >= tau {
          leaves -= tau
          outer.push(other_position)
          inner.push(other_position)
        }

        crossings.push(Crossing { angle: enters, other: other_position })
        crossings.push(Crossing { angle: leaves, other: other_position })
      }
    }
  }

  if crossings.is_empty() {
    bottom = vec2(0.0, disc.radius)
    whole = Arc { disc: position, start: tau / 4.0, sweep: tau, from: bottom, to: bottom }
    add_arc(edit faces, whole, inner, outer)
    return
  }

  crossings.sort_by(crossing => crossing.angle)
  var start = crossings[crossings.size - 1].angle - tau
  var from = heading(start) * disc.radius
  for crossing in crossings {
    invariant are_positions(inner, discs.size) and are_positions(outer, discs.size)
    invariant inner.has(position) and are_faces(faces, discs.size)

    to = heading(crossing.angle) * disc.radius
    arc = Arc { disc: position, start, sweep: crossing.angle - start, from, to }

    // There's no face between rims that cross this one at the same point.
    if arc.sweep > 0.0 { add_arc(edit faces, arc, inner, outer) }
    toggle(edit inner, crossing.other)
    toggle(edit outer, crossing.other)
    start = crossing.angle
    from = to
  }
}

fn add_arc(edit faces: Map<Members, Face>, arc: Arc, inner: Members, outer: Members) {
  claim every count: Size {
    if are_faces(old faces, count)
        and arc.disc < count
        and is_region(inner, count)
        and are_positions(outer, count) {
      are_faces(faces, count)
    }
  }

  faces.get_or_insert(inner, Face {}).edges.push(Edge { arc, side: 1.0 })
  if not outer.is_empty() {
    faces.get_or_insert(outer, Face {}).edges.push(Edge { arc, side: -1.0 })
  }
}

fn toggle(edit members: Members, member: Int) {
  claim every count: Size {
    if are_positions(old members, count) and 0 <= member < count { are_positions(members, count) }
  }

  claim every other in old members { other == member or members.has(other) }

  at = members.partition_point(each => each < member)
  if members.get(at) == member { members.remove(at) } else { members.insert(at, member) }
}

// Adds up the polygon of the edges' chords, and what each arc adds to it or takes away. Rounding
// can leave the area of a face that's only a point at or just below 0.
// allow(slow-guard): it goes through the edges anyway.
pub fn Face.area(self, discs: [Disc]) -> F64 {
  require @is_among(discs.size)

  // Measuring from one of its own corners keeps a small face from being lost in a large one's
  // digits.
  corner = @edges[0].arc
  var area = 0.0
  for edge in @edges {
    disc = discs[edge.arc.disc]
    center = disc.center - discs[corner.disc].center - corner.from
    triangle = (center + edge.arc.from).cross(center + edge.arc.to) / 2.0
    area += edge.side * (triangle + segment_area(disc.radius, edge.arc.sweep))
  }

  area
}

// How fast the face's area grows at this edge, as the edge's disc moves along each axis.
pub fn Edge.growth(self) -> Point {
  chord = @arc.to - @arc.from
  vec2(chord.y, -chord.x) * @side
}
