// Finds the roomiest point of a face. The largest circle that fits in a face touches one of its
// edges, so it's enough to search along those. Unlike a search over a grid, that's as quick and as
// sure for a thin crescent as for a whole disc.

import math { pi }
import ../counting/sets { Members }
import ./disc { Disc, Point, heading }
import ./faces { Edge, Face }

// The room is the radius of a circle around the point that stays inside the face.
pub data Spot { point: Point, room: F64 }

// Each round tries this many angles on either side of the best so far, and then looks closer.
const steps = 6
const rounds = 4

// Rounding mustn't choose between spots that are as good as each other, as all around a ring.
const noticeably_more = 1.0 + 1e-9

// A disc whose rim bounds a face. The side is 1 if the face is inside it, and -1 if it's outside.
data Wall { disc: Disc, side: F64 }

// The room is 0 if no point was found in the face.
// allow(slow-guard): it goes through the edges anyway.
pub fn roomiest_spot(discs: [Disc], members: Members, face: Face) -> Spot {
  require members.size > 0, 0 <= members[0] < discs.size, face.is_among(discs.size)

  claim if result.room > 0.0 { has_room(discs, members, result.point, result.room) }

  is_member = List.filled_by(discs.size, position => members.has(position))
  var walls = List<Wall>()
  for edge in face.edges { walls.push_unique(wall_at(discs, edge)) }

  var best = Spot { point: discs[members[0]].center, room: 0.0 }
  for edge in face.edges {
    invariant if best.room > 0.0 { has_room(discs, members, best.point, best.room) }

    // A long edge may pass several roomy places, so it's searched in stretches, the middle one
    // first.
    count = 1 + 2 * [0.5, 1.0, 1.5].count(half_turns => edge.arc.sweep > half_turns * pi)
    sweep = edge.arc.sweep / F64(count)
    for i in 0..count {
      invariant if best.room > 0.0 { has_room(discs, members, best.point, best.room) }

      middle = edge.arc.start + (F64((i + count / 2) % count) + 0.5) * sweep
      point = best_along(walls, wall_at(discs, edge), middle, sweep)

      // The search only proposes a point. Its room is measured afresh, against every disc.
      room = room_at(discs, is_member, point)
      if room > best.room * noticeably_more { best = Spot { point, room } }
    }
  }

  best
}

fn wall_at(discs: [Disc], edge: Edge) -> Wall {
  proved require edge.arc.disc < discs.size

  Wall { disc: discs[edge.arc.disc], side: edge.side }
}

fn best_along(walls: [Wall], own: Wall, middle: F64, sweep: F64) -> Point {
  var angle = middle, reach = sweep / 2.0
  var best = spot_touching(walls, own, angle)
  for _ in 0..rounds {
    around = angle
    reach /= F64(steps + 1)
    for step in -steps..=steps {
      tried = around + F64(step) * reach
      spot = spot_touching(walls, own, tried)
      if spot.room > best.room * noticeably_more {
        best = spot
        angle = tried
      }
    }
  }

  best.point
}

// Grows a circle from one wall's point at this angle into the face, until it meets another wall.
fn spot_touching(walls: [Wall], own: Wall, angle: F64) -> Spot {
  outward = heading(angle)
  start = own.disc.center + outward * own.disc.radius
  inward = outward * -own.side
  var room = if own.side > 0.0 { own.disc.radius } else { F64.infinity() }
  for wall in walls {
    Wall { disc, side } = wall
    if disc == own.disc { continue }

    // This solves for the radius at which the two circles are tangent.
    offset = start - disc.center
    depth = side * (disc.radius * disc.radius - offset.length_squared())
    approach = 2.0 * (disc.radius + side * inward.dot(offset))
    if depth <= 0.0 { return Spot { point: start, room: 0.0 } }
    if approach > 0.0 { room = min(room, depth / approach) }
  }

  Spot { point: start + inward * room, room }
}

// Returns the distance to the nearest rim, or a negative number if the point is outside the face.
fn room_at(discs: [Disc], is_member: [Bool], point: Point) -> F64 {
  proved require is_member.size == discs.size
  claim if result > 0.0 {
    every i, disc in discs { result <= clearance(disc, is_member[i], point) }
  }

  claim if result > 0.0 {
    result == F64.infinity()
      or any i, disc in discs { result == clearance(disc, is_member[i], point) }
  }

  var room = F64.infinity()
  for position, disc in discs {
    invariant if room > 0.0 {
      every i in 0..position { room <= clearance(discs[i], is_member[i], point) }
    }

    if disc.radius == 0.0 and not is_member[position] { continue }
    depth = disc.radius - (point - disc.center).length()
    room = min(room, if is_member[position] { depth } else { -depth })
  }

  room
}

// The point is inside the discs of these members and outside the rest, and the nearest rim is
// exactly this far away.
pub spec fn has_room(discs: [Disc], members: Members, point: Point, room: F64) -> Bool {
  room > 0.0
    and (every i, disc in discs { room <= clearance(disc, members.has(i), point) })
    and any i, disc in discs { room == clearance(disc, members.has(i), point) }
}

// How far a point is from a disc's rim. It's negative if the point is on the wrong side.
spec fn clearance(disc: Disc, should_be_inside: Bool, point: Point) -> F64 {
  distance = (point - disc.center).length()
  if should_be_inside { return disc.radius - distance }
  if disc.radius == 0.0 { F64.infinity() } else { -(disc.radius - distance) }
}
