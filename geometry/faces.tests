import math { pi }
import ./model { GridDiscs, areas_by_rows, on_grid }

fn areas_of(discs: [Disc]) -> Map<Members, F64> {
  Map.of_pairs(find_faces(discs).map((members, face) => (copy members, face.area(discs))))
}

test "three discs through each other's centers share a Reuleaux triangle" {
  centers = [vec2(0.0, 0.0), vec2(1.0, 0.0), vec2(0.5, 0.75.sqrt())]
  areas = areas_of(centers.map(center => Disc { center, radius: 1.0 }))
  expect areas.size == 7
  expect areas[[0, 1, 2]].is_near((pi - 3.0.sqrt()) / 2.0, 1e-14)
  expect areas[[0, 2]].is_near(pi / 6.0, 1e-14)
}

test "a disc inside another leaves a hole" {
  areas = areas_of(on_grid([(0, 0, 3), (1, 0, 1)]))
  expect areas.size == 2
    and areas[[0]].is_near(8.0 * pi, 1e-13)
    and areas[[0, 1]].is_near(pi, 1e-14)
}

test "discs that coincide have no face of their own" {
  expect areas_of(on_grid([(0, 0, 2), (3, 0, 2), (0, 0, 2)])).keys().sorted()
    == [[0, 1, 2], [0, 2], [1]]
}

test "a speck on a large rim keeps its digits" {
  speck = Disc { center: heading(1.0) * 1e9, radius: 1.0 }
  areas = areas_of([Disc { center: vec2(0.0, 0.0), radius: 1e9 }, speck])
  expect areas[[1]].is_near(pi / 2.0, 1e-5) and areas[[0, 1]].is_near(pi / 2.0, 1e-5)
}

test "areas agree with those found row by row" (spots: GridDiscs) {
  discs = on_grid(spots)
  areas = areas_of(discs)
  estimates = areas_by_rows(discs, -6.0, 12.0, 900)
  for members in areas.keys() + estimates.keys() {
    expect (areas.get(members) else 0.0).is_near(estimates.get(members) else 0.0, 0.01)
  }
}

test "an edge's growth says how the area changes as a disc moves" {
  discs = on_grid([(0, 0, 3), (3, 1, 2), (1, 3, 2)])
  (moving, step) = (each(0..3), each(vec2(1e-7, 0.0), vec2(0.0, 1e-7)))
  var moved = copy discs
  moved[moving].center += step
  after = areas_of(moved)
  for members, face in find_faces(discs) {
    var expected = face.area(discs)
    for edge in face.edges {
      if edge.arc.disc == moving { expected += edge.growth().dot(step) }
    }

    expect after[members].is_near(expected, 1e-12)
  }
}
