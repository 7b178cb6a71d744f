import random
import vectors { vec2 }
import ./faces { find_faces }
import ./model { GridDiscs, discs_at, distance_to_rims, on_grid }

fn spot_in(discs: [Disc], members: Members) -> Spot {
  roomiest_spot(discs, members, find_faces(discs)[members])
}

fn Spot.is_at(self, x: F64, y: F64, room: F64) -> Bool {
  @point.x.is_near(x, 1e-9) and @point.y.is_near(y, 1e-9) and @room.is_near(room, 1e-9)
}

test "a disc, a lens and a crescent are labeled in their middles" {
  expect spot_in(on_grid([(1, 2, 3)]), [0]).is_at(1.0, 2.0, 3.0)
  pair = on_grid([(0, 0, 2), (3, 0, 2)])
  expect spot_in(pair, [0, 1]).is_at(1.5, 0.0, 0.5)
  expect spot_in(pair, [0]).is_at(-0.5, 0.0, 1.5)
}

test "a ring is labeled at its top, however thin it is" {
  width = each(0.5, 1e-5)
  discs = [1.0, 1.0 - width].map(radius => Disc { center: vec2(0.0, 0.0), radius })
  expect spot_in(discs, [0]).is_at(0.0, width / 2.0 - 1.0, width / 2.0)
}

test "a spot is in its face, and no point of a fine grid has much more room" (spots: GridDiscs) {
  discs = on_grid(spots)
  found =
    Map.of_pairs(find_faces(discs).keys().map(members => (copy members, spot_in(discs, members))))
  for members, spot in found {
    if spot.room > 1e-9 {
      expect discs_at(discs, spot.point.x, spot.point.y) == members
      expect distance_to_rims(discs, spot.point.x, spot.point.y).is_near(spot.room, 1e-12)
    }
  }

  for column in 0..60 {
    for row in 0..60 {
      (x, y) = (F64(column) * 0.301 - 6.007, F64(row) * 0.301 - 6.003)
      members = discs_at(discs, x, y)
      if not members.is_empty() {
        expect found[members].room >= 0.98 * distance_to_rims(discs, x, y)
      }
    }
  }
}

test "the roomier of two places along one rim is found" {
  expect spot_in(on_grid([(2, 4, 6), (5, 2, 2), (0, 5, 2)]), [0]).room > 2.48
}

test "a face with dozens of holes and bites is labeled in its roomiest part" {
  var rng = random.new(each(0..20))
  discs = [Disc { center: vec2(0.0, 0.0), radius: 1.0 }] + List.filled_by(40, _ => {
    center = vec2(2.0 * rng.float() - 1.0, 2.0 * rng.float() - 1.0)
    Disc { center, radius: 0.3 * rng.float().powi(2) }
  })

  room = spot_in(discs, [0]).room
  for spot in 0..10_000 {
    (x, y) = (F64(spot % 100) / 50.0 - 1.0, F64(spot / 100) / 50.0 - 1.0)
    if discs_at(discs, x, y) == [0] { expect room >= 0.98 * distance_to_rims(discs, x, y) }
  }
}
