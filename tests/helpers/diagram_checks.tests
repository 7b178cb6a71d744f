// Checks the rules for circles and regions on a whole diagram, from what a user gets back.

import math { pi }
import vectors { vec2 }
import venn { Canvas, Diagram, Fault, Options, Region }
import ../../geometry/disc { Disc }
import ../../geometry/model { areas_by_rows, discs_at, distance_to_rims }
import ./combinations { names, names_in, set_count }

pub fn expect_rules_of(diagram: Diagram, counts: [Int], canvas: Canvas, options: Options) {
  expect_exact_counts(diagram, counts)
  expect_circles_to_scale(diagram, counts, canvas)
  expect_clusters_apart(diagram, counts)
  expect_true_sizes(diagram, canvas)
  expect_true_labels(diagram, canvas, options.min_width else panic("a test gives its min_width"))
  expect_true_faults(diagram, options.tolerance)
}

fn expect_exact_counts(diagram: Diagram, counts: [Int]) {
  for combination in 1..counts.size {
    sets = names_in(combination)
    listed = diagram.regions.filter(region => region.sets == sets)
    expect listed.size <= 1 and listed.sum(region => region.wanted) == counts[combination]
  }

  expect diagram.regions.all(region => region.wanted > 0 or region.drawn > 0.0)
  expect diagram.regions.map(region => region.sets.size).is_sorted()
}

fn expect_circles_to_scale(diagram: Diagram, counts: [Int], canvas: Canvas) {
  expect diagram.circles.size == set_count(counts)
  for i, circle in diagram.circles {
    size = List.filled_by(counts.size, home => counts[home] * ((home >> i) % 2)).sum()
    area = F64(size) * diagram.area_per_item
    expect circle.name == names[i] and (circle.radius > 0.0) == (size > 0)
    expect (pi * circle.radius * circle.radius).is_near(area, area * 1e-12)

    margin = canvas.padding + circle.radius
    expect margin <= circle.x <= canvas.width - margin
    expect margin <= circle.y <= canvas.height - margin
  }
}

fn expect_clusters_apart(diagram: Diagram, counts: [Int]) {
  for i, circle in diagram.circles {
    var cluster = 1 << i
    for _ in names {
      for home in 1..counts.size {
        if counts[home] > 0 and (home & cluster) != 0 { cluster |= home }
      }
    }

    for j, other in diagram.circles {
      if (cluster >> j) % 2 == 0 and circle.radius > 0.0 and other.radius > 0.0 {
        expect (circle.x - other.x).hypot(circle.y - other.y) > circle.radius + other.radius
      }
    }
  }
}

fn expect_true_sizes(diagram: Diagram, canvas: Canvas) {
  discs = discs_of(diagram)
  rows = 1000
  estimates = areas_by_rows(discs, 0.0, canvas.height, rows)

  // Each rim can throw the estimate off by about one row's worth of its width.
  row_height = canvas.height / F64(rows)
  slack = row_height
    * math.sum_of(discs, disc => min(disc.radius, (disc.radius * row_height).sqrt())) * 2.0
  for region in diagram.regions {
    members = members_of(region)
    expect (region.drawn * diagram.area_per_item).is_near(estimates.get(members) else 0.0, slack)
  }

  for members, area in estimates {
    region = diagram.regions.first_where(region => region.sets == members.map(i => names[i]))
    expect region is not none or area < slack * 1e-9
  }

  // The drawn sizes of a set's regions add up to the set's, far more exactly than rows can show.
  for circle in diagram.circles {
    parts = diagram.regions.filter(region => region.sets.has(circle.name))
    size = F64(parts.sum(region => region.wanted))
    expect math.sum_of(parts, region => region.drawn).is_near(size, size * 1e-4)
  }
}

fn expect_true_labels(diagram: Diagram, canvas: Canvas, min_width: F64) {
  discs = discs_of(diagram)
  rounding = 1e-15 * max(canvas.width, canvas.height)
  for region in diagram.regions {
    label = region.label else continue
    expect discs_at(discs, label.x, label.y) == members_of(region)
    expect label.room.is_near(distance_to_rims(discs, label.x, label.y), rounding)
    expect label.room > 0.0 and label.room >= min_width / 2.0
  }

  // Wherever a dot of that width fits, its region is visible, and has to have a label. The search
  // for a label may fall short of the most room by 2%.
  for spot in 0..900 {
    (x, y) = (canvas.width * F64(spot % 30) / 30.0, canvas.height * F64(spot / 30) / 30.0)
    here = discs_at(discs, x, y).map(i => names[i])
    room = 0.98 * distance_to_rims(discs, x, y) - rounding
    if room > min_width / 2.0 and not here.is_empty() {
      expect diagram.regions.any(
        region => region.sets == here and region.label is some(label) and label.room >= room
      )
    }
  }
}

fn expect_true_faults(diagram: Diagram, tolerance: F64) {
  var wrong = List<Region>()
  for region in diagram.regions {
    wanted = F64(region.wanted)
    is_close = (region.drawn - wanted).abs() <= tolerance * wanted
    expect region.fault == fault_for(region.wanted > 0, region.label is not none, is_close)
    if region.fault is not none { wrong.push(region) }
  }

  expect diagram.wrong_regions() == wrong
}

table fault_for(has_items: Bool, is_seen: Bool, is_close: Bool) -> Fault? {
  false | _     | _     => :drawn_though_empty
  true  | false | _     => :missing
  true  | true  | false => :wrong_size
  true  | true  | true  => none
}

pub fn expect_same_arrangement(diagram: Diagram, full: Diagram, canvas: Canvas, rounding: F64) {
  share = (diagram.area_per_item / full.area_per_item).sqrt()
  middle = vec2(canvas.width, canvas.height) * 0.5
  for i, circle in diagram.circles {
    was = vec2(full.circles[i].x, full.circles[i].y)
    expect (vec2(circle.x, circle.y) - middle.mix(was, share)).length() <= rounding
  }
}

fn members_of(region: Region) -> List<Int> {
  region.sets.map(name => names.find(name) else panic("unknown set"))
}

fn discs_of(diagram: Diagram) -> List<Disc> {
  diagram.circles.map(circle => Disc { center: vec2(circle.x, circle.y), radius: circle.radius })
}
