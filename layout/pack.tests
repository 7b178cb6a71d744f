fn packed_in(clusters: [List<Disc>], width: F64, height: F64) -> Packed {
  pack(clusters, vec2(width, height) * 0.5, vec2(width, height))
}

fn disc_at(x: F64, y: F64, radius: F64) -> Disc { Disc { center: vec2(x, y), radius } }

test "a pair lies level in a wide frame, and stands in a tall one" {
  pair: List<Disc> = [disc_at(0.0, 0.0, 2.0), disc_at(-1.2, 1.6, 2.0)]
  expect (packed_in([pair], 60.0, 40.0).clusters[0][0].center - vec2(20.0, 20.0)).length() < 1e-6
  expect (packed_in([pair], 40.0, 60.0).clusters[0][0].center - vec2(20.0, 20.0)).length() < 1e-6
}

test "four equal discs make a row in a strip, and two rows in a square" {
  four = List.filled(4, List.filled(1, disc_at(0.0, 0.0, 1.0)))
  expect packed_in(four, 89.0, 20.0).scale.is_near(10.0, 1e-6)
  expect packed_in(four, 43.0, 43.0).scale.is_near(10.0, 1e-6)
}

type Shape = List<(i8, i8, u8)> where 1 <= it.size <= 4

test "clusters keep their shapes, fill the frame and never touch" (
  first: Shape,
  others: List<Shape>,
  width: u8,
  height: u8,
) {
  clusters = ([first] + others).map(
    shape => shape.map(((x, y, radius)) => disc_at(F64(x), F64(y), F64(radius) + 1.0))
  )
  frame = vec2(F64(width) + 1.0, F64(height) + 1.0)
  packed = packed_in(clusters, frame.x, frame.y)
  var least_margin = F64.infinity()
  for c, discs in packed.clusters {
    for i, disc in discs {
      (x, y) = (disc.center.x, disc.center.y)
      least_margin = min(least_margin, min(min(x, frame.x - x), min(y, frame.y - y)) - disc.radius)
      expect disc.radius == clusters[c][i].radius * packed.scale
      for j, other in discs {
        expect disc.distance_to(other)
          .is_near(clusters[c][i].distance_to(clusters[c][j]) * packed.scale, 1e-9)
      }

      for earlier in packed.clusters[..c] {
        expect earlier.all(other => disc.distance_to(other) > disc.radius + other.radius)
      }
    }
  }

  expect 0.0 <= least_margin < 1e-6
}
