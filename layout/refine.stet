// Finds the arrangement of a cluster whose regions come closest to their wanted sizes.

part least_squares

import math
import random
import vectors { vec2 }
import ../counting/sets { Members }
import ../geometry/disc { Disc, Point }
import ../geometry/faces { Face, are_faces, find_faces }
import ./cluster { Cluster, Span }
import ./place { place, placing_order }

// What a missing or false region adds to a score, however small the region is.
const fault_cost = 0.002

// How hard two circles that have parted are pulled back. Any pull will do where nothing resists it,
// and a strong one would bend the rest of a picture that can't be made true.
const parted_pull = 0.1

// A nudge moves a circle by about this share of its radius.
const nudge_share = 0.1

// A score under this is perfect but for rounding, so no other start could do better.
const perfect_score = 1e-12

// The work of one attempt grows faster than the square of the number of circles, so the attempts
// times that square are kept to this budget. There's always one, and never more than the most.
const work_budget = 1500
const most_attempts = 24

// What's done to the circles after they're placed one by one, and before they're refined.
type StartKind = as_placed | relaxed | nudged_and_relaxed

// Refining only finds the best arrangement near its start, so this tries several starts. The same
// cluster always gets the same answer.
pub fn arrange(cluster: Cluster) -> List<Disc> {
  // It only moves circles, and never resizes one to make it fit.
  claim result.size == cluster.size()
    and every i, disc in result { identical(disc.radius, cluster.radii[i]) }

  var rng = random.new(0)

  // Any arrangement beats this pile, unless its score is NaN. Even then, every circle has a center.
  var best = List.filled(cluster.size(), vec2(0.0, 0.0)), best_score = F64.infinity()
  for attempt in 0..attempts_for(cluster.size()) {
    start = start_for(cluster, attempt, edit rng)

    // Refining can lose a small region that the start had, so the start competes too.
    for centers in [copy start, refine(cluster, start)] {
      centers_score = score(cluster, centers)
      if centers_score < best_score {
        best = centers
        best_score = centers_score
      }
    }

    if best_score < perfect_score { break }
  }

  cluster.discs(best)
}

fn attempts_for(circles: Size) -> Int {
  proved require circles > 0

  (work_budget / circles / circles).clamp(1, most_attempts)
}

// Each attempt places the circles in a new order, and they take turns to come first.
fn start_for(cluster: Cluster, attempt: Size, edit rng: random.Rng) -> List<Point> {
  claim result.size == cluster.size()

  biases = List.filled_by(cluster.size(), _ => rng.normal().exp())
  placed = place(cluster, placing_order(cluster, attempt % cluster.size(), biases))
  match start_kind(attempt) {
    :as_placed => placed
    :relaxed => relax(cluster, placed)
    :nudged_and_relaxed => relax(cluster, nudged(cluster, placed, edit rng))
  }
}

fn start_kind(attempt: Size) -> StartKind {
  // The first isn't nudged, so that a chain stays straight.
  if attempt == 0 { return :relaxed }

  // Relaxing usually helps, but it leads many starts to the same place, so half go without.
  if attempt % 2 == 0 { :nudged_and_relaxed } else { :as_placed }
}

// Placing often puts every center on one line. Every pull is then along that line too, so a ring
// could never bend to close, and its last circle would settle inside one of the others.
fn nudged(cluster: Cluster, centers: [Point], edit rng: random.Rng) -> List<Point> {
  proved require centers.size == cluster.size()

  List.filled_by(centers.size, i => {
    centers[i] + vec2(rng.normal(), rng.normal()) * (nudge_share * cluster.radii[i])
  })
}

// Brings every pair as near as it can to its ideal distance.
fn relax(cluster: Cluster, take start: List<Point>) -> List<Point> {
  proved require start.size == cluster.size()

  claim result.size == cluster.size()

  minimize(start, smallest_set(cluster), centers => pair_residuals(cluster, centers))
}

// Brings every region as near as it can to its wanted size.
fn refine(cluster: Cluster, take start: List<Point>) -> List<Point> {
  proved require start.size == cluster.size()

  claim result.size == cluster.size()

  minimize(start, smallest_set(cluster), centers => {
    discs = cluster.discs(centers)
    region_residuals(cluster, discs, find_faces(discs)) + parted_residuals(cluster, centers)
  })
}

fn smallest_set(cluster: Cluster) -> F64 {
  F64(
    List.filled_by(cluster.size(), i => cluster.shared[i][i]).min()
      else panic("a cluster has a circle")
  )
}

// It's 0 for a perfect picture.
fn score(cluster: Cluster, centers: [Point]) -> F64 {
  proved require centers.size == cluster.size()

  discs = cluster.discs(centers)
  faces = find_faces(discs)
  faults = faces.count((members, _) => not cluster.regions.has(members))
    + cluster.regions.count((members, _) => not faces.has(members))
  sum_of_squares(region_residuals(cluster, discs, faces)) / F64(cluster.item_count())
    + fault_cost * F64(faults)
}

fn pair_residuals(cluster: Cluster, centers: [Point]) -> List<Residual> {
  proved require centers.size == cluster.size()

  claim only_move(result, centers.size)

  var residuals = List<Residual>()
  for a in 0..centers.size {
    for b in 0..a {
      span = cluster.ideal_span(a, b)
      if span.near < (centers[a] - centers[b]).length() < span.far { continue }
      residuals.push(distance_residual(centers, a, b, span, 1.0))
    }
  }

  residuals
}

// A region that isn't drawn has no slope, so its residual can't bring it back. These pull on each
// pair that's apart though it should overlap, or nested though it should cross.
fn parted_residuals(cluster: Cluster, centers: [Point]) -> List<Residual> {
  proved require centers.size == cluster.size()

  claim only_move(result, centers.size)

  var residuals = List<Residual>()
  for a in 0..centers.size {
    for b in 0..a {
      distance = (centers[a] - centers[b]).length()
      are_apart = distance >= cluster.radii[a] + cluster.radii[b]
      are_nested = distance <= (cluster.radii[a] - cluster.radii[b]).abs()
      have_parted = match cluster.ties[a][b] {
        :apart => false
        :nested => are_apart
        :crossing(_) => are_apart or are_nested
      }

      if have_parted {
        residuals.push(distance_residual(centers, a, b, cluster.ideal_span(a, b), parted_pull))
      }
    }
  }

  residuals
}

fn distance_residual(centers: [Point], a: Size, b: Size, span: Span, weight: F64) -> Residual {
  proved require a < centers.size, b < centers.size

  claim every slope in result.slopes { slope.point < centers.size }

  offset = centers[a] - centers[b]

  // Any direction will do to part two circles that have the same center.
  rate = (offset.normalize() else vec2(1.0, 0.0)) * weight
  slopes: List<Slope> = [Slope { point: a, rate }, Slope { point: b, rate: -rate }]
  Residual { value: span.excess(offset.length()) * weight, slopes }
}

// Compares the square roots of the areas. Comparing the areas themselves would let large regions
// crush small ones, and would hardly mind a sliver that should be empty.
fn region_residuals(cluster: Cluster, discs: [Disc], faces: Map<Members, Face>) -> List<Residual> {
  proved require are_faces(faces, discs.size)

  claim only_move(result, discs.size)

  var residuals = List<Residual>()
  for members, face in faces {
    wanted = F64(cluster.regions.get(members) else 0).sqrt()
    area = face.area(discs)
    if area <= 0.0 {
      residuals.push(Residual { value: -wanted })
      continue
    }

    drawn = area.sqrt()
    slopes =
      face.edges.map(edge => Slope { point: edge.arc.disc, rate: edge.growth() * (0.5 / drawn) })
    residuals.push(Residual { value: drawn - wanted, slopes })
  }

  for members, count in cluster.regions {
    if not faces.has(members) { residuals.push(Residual { value: -F64(count).sqrt() }) }
  }

  residuals
}
