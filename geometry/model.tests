// A slow, plain way to measure discs, which shares nothing with the package's own.

import vectors { vec2 }
import ./disc { Disc }

// Discs on a coarse grid often touch, coincide or cross three at a point.
pub type Step = Int where 0 <= it <= 6
pub type GridDiscs = List<(Step, Step, Step)> where it.size <= 5

pub fn on_grid(spots: GridDiscs) -> List<Disc> {
  spots.map(((x, y, radius)) => Disc { center: vec2(F64(x), F64(y)), radius: F64(radius) })
}

// Returns the positions of the discs that a point is in.
pub fn discs_at(discs: [Disc], x: F64, y: F64) -> List<Int> {
  List
    .filled_by(discs.size, i => i)
    .filter(i => (x - discs[i].center.x).hypot(y - discs[i].center.y) < discs[i].radius)
}

pub fn distance_to_rims(discs: [Disc], x: F64, y: F64) -> F64 {
  distances = discs
    .filter(disc => disc.radius > 0.0)
    .map(disc => ((x - disc.center.x).hypot(y - disc.center.y) - disc.radius).abs())
  distances.min_by(distance => distance) else F64.infinity()
}

// Estimates each region's area by cutting the band from top to bottom into rows.
pub fn areas_by_rows(discs: [Disc], top: F64, bottom: F64, rows: Int) -> Map<List<Int>, F64> {
  height = (bottom - top) / F64(rows)
  var areas = Map<List<Int>, F64>()
  for row in 0..rows {
    y = top + (F64(row) + 0.5) * height
    var cuts = List<F64>()
    for disc in discs {
      squared = disc.radius.powi(2) - (y - disc.center.y).powi(2)
      if squared > 0.0 {
        cuts.extend([disc.center.x - squared.sqrt(), disc.center.x + squared.sqrt()])
      }
    }

    cuts.sort_by(x => x)
    for i in 1..cuts.size {
      members = discs_at(discs, (cuts[i - 1] + cuts[i]) / 2.0, y)
      if not members.is_empty() {
        areas.get_or_insert(members, 0.0) += (cuts[i] - cuts[i - 1]) * height
      }
    }
  }

  areas
}
