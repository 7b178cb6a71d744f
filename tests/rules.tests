// Checks the rules in NOTES.md on whole diagrams, from what a user gets back.

import math { pi }
import vectors { vec2 }
import venn { Canvas, Diagram, Sets }
import ../geometry/disc { Disc }
import ../geometry/model { areas_by_rows, discs_at }

const names: List<Text> = ["a", "b", "c", "d", "e"]

// A region of five sets, as a number with a bit for each.
type Combination = Int where 1 <= it < 32
type Digits = Int where 0 <= it <= 16

fn names_in(combination: Int) -> List<Text> {
  [0, 1, 2, 3, 4].filter(i => (combination >> i) % 2 == 1).map(i => names[i])
}

// Takes the count of each combination's region.
fn sets_with(counts: [Int]) -> Sets {
  Sets.from_counts(List.filled_by(31, i => {
    overlap = i + 1
    (
      names_in(overlap),
      List.filled_by(32, home => if (home & overlap) == overlap { counts[home] } else { 0 }).sum(),
    )
  }))
}

fn expect_rules(counts: [Int], canvas: Canvas) {
  diagram = venn.lay_out(sets_with(counts), canvas)
  expect_exact_counts(diagram, counts)
  expect_circles_to_scale(diagram, counts, canvas)
  expect_clusters_apart(diagram, counts)
  expect_true_report(diagram, canvas)
}

fn expect_exact_counts(diagram: Diagram, counts: [Int]) {
  for combination in 1..32 {
    listed = diagram.regions.filter(region => region.sets == names_in(combination))
    expect listed.size <= 1 and listed.sum(region => region.wanted) == counts[combination]
  }
}

fn expect_circles_to_scale(diagram: Diagram, counts: [Int], canvas: Canvas) {
  for i, circle in diagram.circles {
    size = List.filled_by(32, home => counts[home] * ((home >> i) % 2)).sum()
    area = F64(size) * diagram.area_per_item
    expect circle.name == names[i] and (circle.radius > 0.0) == (size > 0)
    expect (pi * circle.radius * circle.radius).is_near(area, area * 1e-12)

    margin = canvas.padding + circle.radius
    expect margin <= circle.x <= canvas.width - margin
    expect margin <= circle.y <= canvas.height - margin
  }
}

fn expect_clusters_apart(diagram: Diagram, counts: [Int]) {
  for i, circle in diagram.circles {
    var cluster = 1 << i
    for _ in names {
      for home in 1..32 {
        if counts[home] > 0 and (home & cluster) != 0 { cluster |= home }
      }
    }

    for j, other in diagram.circles {
      if (cluster >> j) % 2 == 0 and circle.radius > 0.0 and other.radius > 0.0 {
        expect (circle.x - other.x).hypot(circle.y - other.y) > circle.radius + other.radius
      }
    }
  }
}

fn expect_true_report(diagram: Diagram, canvas: Canvas) {
  discs =
    diagram.circles.map(circle => Disc { center: vec2(circle.x, circle.y), radius: circle.radius })
  rows = 1000
  estimates = areas_by_rows(discs, 0.0, canvas.height, rows)

  // Each rim can throw the estimate off by about one row's worth of its width.
  row_height = canvas.height / F64(rows)
  slack = row_height
    * math.sum_of(discs, disc => min(disc.radius, (disc.radius * row_height).sqrt())) * 2.0
  for region in diagram.regions {
    members = region.sets.map(name => names.find(name) else panic("unknown set"))
    expect (region.drawn * diagram.area_per_item).is_near(estimates.get(members) else 0.0, slack)
    if region.label is some(label) { expect discs_at(discs, label.x, label.y) == members }
  }

  for members, area in estimates {
    region = diagram.regions.first_where(region => region.sets == members.map(i => names[i]))
    expect region is not none or area < slack * 1e-9
  }

  // Wherever a dot fits well clear of the rims, its region is visible, and has to have a label.
  dot = min(canvas.width, canvas.height) / 1000.0
  for spot in 0..900 {
    (x, y) = (canvas.width * F64(spot % 30) / 30.0, canvas.height * F64(spot / 30) / 30.0)
    here = discs_at(discs, x, y).map(i => names[i])
    is_clear =
      discs.all(disc => ((x - disc.center.x).hypot(y - disc.center.y) - disc.radius).abs() > dot)
    if is_clear and not here.is_empty() {
      expect diagram.regions.any(region => region.sets == here and region.label is not none)
    }
  }

  // The drawn sizes of a set's regions add up to the set's, far more exactly than rows can show.
  for circle in diagram.circles {
    parts = diagram.regions.filter(region => region.sets.has(circle.name))
    size = F64(parts.sum(region => region.wanted))
    expect math.sum_of(parts, region => region.drawn).is_near(size, size * 1e-4)
  }
}

test "the rules hold for small counts, with many ties" (
  homes: List<Combination>,
  width: u8,
  height: u8,
) {
  counts = List.filled_by(32, combination => homes.count(home => home == combination))
  expect_rules(counts, Canvas { width: F64(width) + 3.0, height: F64(height) + 3.0, padding: 1.0 })
}

test "the rules hold for counts of very different sizes" (regions: List<(Combination, Digits)>) {
  var counts = List.filled(32, 0)
  for (combination, digits) in regions { counts[combination] = 10.pow(digits) }
  expect_rules(counts, Canvas { width: 600.0, height: 400.0 })
}

test "the rules hold on the most extreme canvases" {
  (width, height) = each((1e100, 1e100), (1e-100, 1e-100), (1e6, 1.0), (1.0, 1e6), (1.0, 1.0))
  unit = each(1, 10.pow(17))
  counts =
    List.filled_by(32, home => if home < 8 or home == 8 or home == 24 { home * unit } else { 0 })
  expect_rules(counts, Canvas { width, height })
}

test "two sets are always drawn right, unless a part is too thin to see" (
  a: u32,
  b: u32,
  both: u32,
) {
  sets = Sets.from_counts([(["a"], Int(a) + both), (["b"], Int(b) + both), (["a", "b"], Int(both))])
  diagram = venn.lay_out(sets, Canvas { width: 600.0, height: 400.0 })
  expect diagram.wrong_regions().all(region => region.fault == :missing)
  expect diagram.regions.all(
    region => region.drawn.is_near(F64(region.wanted), 1e-4 * F64(region.wanted))
  )
}
