// Checks the rules in NOTES.md on whole diagrams, from what a user gets back.

import math { pi }
import random
import vectors { vec2 }
import venn { Canvas, Diagram, Fault, Options, Region, Sets }
import ../geometry/disc { Disc }
import ../geometry/model { areas_by_rows, discs_at, distance_to_rims }
import ./helpers/canvases { Setting, awkward_canvases, screen }

pub const names: List<Text> = ["a", "b", "c", "d", "e", "f", "g", "h", "i"]

// A combination of sets is a number with a bit for each. A list of counts has the count of each
// combination's region, so n sets need 2^n of them.
fn set_count(counts: [Int]) -> Int { positions_in(counts.size - 1).size }

fn positions_in(combination: Int) -> List<Int> {
  List.filled_by(names.size, i => i).filter(i => (combination >> i) % 2 == 1)
}

pub fn names_in(combination: Int) -> List<Text> { positions_in(combination).map(i => names[i]) }

fn members_of(region: Region) -> List<Int> {
  region.sets.map(name => names.find(name) else panic("unknown set"))
}

pub fn discs_of(diagram: Diagram) -> List<Disc> {
  diagram.circles.map(circle => Disc { center: vec2(circle.x, circle.y), radius: circle.radius })
}

pub fn sets_with(counts: [Int]) -> Sets {
  Sets.from_counts(List.filled_by(counts.size - 1, i => {
    overlap = i + 1
    parts = List.filled_by(counts.size, home => if (home & overlap) == overlap {
      counts[home]
    } else {
      0
    })

    (names_in(overlap), parts.sum())
  }))
}

fn expect_rules(counts: [Int], canvas: Canvas) {
  // The defaults are written out here, so that a change to the package's is noticed.
  defaults = Options { tolerance: 0.05, min_width: min(canvas.width, canvas.height) / 1000.0 }
  expect_rules_of(venn.lay_out(sets_with(counts), canvas), counts, canvas, defaults)
}

pub fn expect_rules_of(diagram: Diagram, counts: [Int], canvas: Canvas, options: Options) {
  expect_exact_counts(diagram, counts)
  expect_circles_to_scale(diagram, counts, canvas)
  expect_clusters_apart(diagram, counts)
  expect_true_sizes(diagram, canvas)
  expect_true_labels(diagram, canvas, options.min_width else panic("a test gives its min_width"))
  expect_true_faults(diagram, options.tolerance)
}

fn expect_exact_counts(diagram: Diagram, counts: [Int]) {
  for combination in 1..counts.size {
    sets = names_in(combination)
    listed = diagram.regions.filter(region => region.sets == sets)
    expect listed.size <= 1 and listed.sum(region => region.wanted) == counts[combination]
  }

  expect diagram.regions.all(region => region.wanted > 0 or region.drawn > 0.0)
  expect diagram.regions.map(region => region.sets.size).is_sorted()
}

fn expect_circles_to_scale(diagram: Diagram, counts: [Int], canvas: Canvas) {
  expect diagram.circles.size == set_count(counts)
  for i, circle in diagram.circles {
    size = List.filled_by(counts.size, home => counts[home] * ((home >> i) % 2)).sum()
    area = F64(size) * diagram.area_per_item
    expect circle.name == names[i] and (circle.radius > 0.0) == (size > 0)
    expect (pi * circle.radius * circle.radius).is_near(area, area * 1e-12)

    margin = canvas.padding + circle.radius
    expect margin <= circle.x <= canvas.width - margin
    expect margin <= circle.y <= canvas.height - margin
  }
}

fn expect_clusters_apart(diagram: Diagram, counts: [Int]) {
  for i, circle in diagram.circles {
    var cluster = 1 << i
    for _ in names {
      for home in 1..counts.size {
        if counts[home] > 0 and (home & cluster) != 0 { cluster |= home }
      }
    }

    for j, other in diagram.circles {
      if (cluster >> j) % 2 == 0 and circle.radius > 0.0 and other.radius > 0.0 {
        expect (circle.x - other.x).hypot(circle.y - other.y) > circle.radius + other.radius
      }
    }
  }
}

fn expect_true_sizes(diagram: Diagram, canvas: Canvas) {
  discs = discs_of(diagram)
  rows = 1000
  estimates = areas_by_rows(discs, 0.0, canvas.height, rows)

  // Each rim can throw the estimate off by about one row's worth of its width.
  row_height = canvas.height / F64(rows)
  slack = row_height
    * math.sum_of(discs, disc => min(disc.radius, (disc.radius * row_height).sqrt())) * 2.0
  for region in diagram.regions {
    members = members_of(region)
    expect (region.drawn * diagram.area_per_item).is_near(estimates.get(members) else 0.0, slack)
  }

  for members, area in estimates {
    region = diagram.regions.first_where(region => region.sets == members.map(i => names[i]))
    expect region is not none or area < slack * 1e-9
  }

  // The drawn sizes of a set's regions add up to the set's, far more exactly than rows can show.
  for circle in diagram.circles {
    parts = diagram.regions.filter(region => region.sets.has(circle.name))
    size = F64(parts.sum(region => region.wanted))
    expect math.sum_of(parts, region => region.drawn).is_near(size, size * 1e-4)
  }
}

fn expect_true_labels(diagram: Diagram, canvas: Canvas, min_width: F64) {
  discs = discs_of(diagram)
  rounding = 1e-15 * max(canvas.width, canvas.height)
  for region in diagram.regions {
    label = region.label else continue
    expect discs_at(discs, label.x, label.y) == members_of(region)
    expect label.room.is_near(distance_to_rims(discs, label.x, label.y), rounding)
    expect label.room > 0.0 and label.room >= min_width / 2.0
  }

  // Wherever a dot of that width fits, its region is visible, and has to have a label. The search
  // for a label may fall short of the most room by 2%.
  for spot in 0..900 {
    (x, y) = (canvas.width * F64(spot % 30) / 30.0, canvas.height * F64(spot / 30) / 30.0)
    here = discs_at(discs, x, y).map(i => names[i])
    room = 0.98 * distance_to_rims(discs, x, y) - rounding
    if room > min_width / 2.0 and not here.is_empty() {
      expect diagram.regions.any(
        region => region.sets == here and region.label is some(label) and label.room >= room
      )
    }
  }
}

fn expect_true_faults(diagram: Diagram, tolerance: F64) {
  var wrong = List<Region>()
  for region in diagram.regions {
    wanted = F64(region.wanted)
    is_close = (region.drawn - wanted).abs() <= tolerance * wanted
    expect region.fault == fault_for(region.wanted > 0, region.label is not none, is_close)
    if region.fault is not none { wrong.push(region) }
  }

  expect diagram.wrong_regions() == wrong
}

table fault_for(has_items: Bool, is_seen: Bool, is_close: Bool) -> Fault? {
  false | _     | _     => :drawn_though_empty
  true  | false | _     => :missing
  true  | true  | false => :wrong_size
  true  | true  | true  => none
}

// A combination of five sets.
type Combination = Int where 1 <= it < 32
type Digits = Int where 0 <= it <= 16

test "the rules hold for small counts, with many ties" (
  homes: List<Combination>,
  width: u8,
  height: u8,
) {
  counts = List.filled_by(32, combination => homes.count(home => home == combination))
  expect_rules(counts, Canvas { width: F64(width) + 3.0, height: F64(height) + 3.0, padding: 1.0 })
}

test "the rules hold for counts of very different sizes" (regions: List<(Combination, Digits)>) {
  var counts = List.filled(32, 0)
  for (combination, digits) in regions { counts[combination] = 10.pow(digits) }
  expect_rules(counts, screen)
}

test "the rules hold on the most extreme canvases" {
  canvas = each(awkward_canvases[..] + [Canvas { width: 1.0, height: 1.0 }])
  unit = each(1, 10.pow(17))
  counts =
    List.filled_by(32, home => if home < 8 or home == 8 or home == 24 { home * unit } else { 0 })
  expect_rules(counts, canvas)
}

test "the rules hold for very different sizes, on canvases with few digits to spare" (
  regions: List<(Combination, Digits)>,
) {
  var counts = List.filled(32, 0)
  for (combination, digits) in regions { counts[combination] = 10.pow(digits) }
  expect_rules(counts, each(awkward_canvases))
}

pub type SetCount = Int where 1 <= it <= 9

// Returns up to 24 combinations. They're of few sets for some seeds, which makes chains and
// separate clusters, and of many for others, which makes tangles.
pub fn random_homes(edit rng: random.Rng, sets: SetCount) -> List<Int> {
  most_sets = 1 + rng.below(sets)
  List.filled_by(1 + rng.below(24), _ => {
    var home = 0
    for _ in 0..=rng.below(most_sets) { home |= 1 << rng.below(sets) }
    home
  })
}

test "the rules hold for up to nine sets of items, with any options" (seed: u32, setting: Setting) {
  var rng = random.new(seed)
  sets = SetCount(1 + rng.below(9))
  var counts = List.filled(1 << sets, 0)
  var lists = List.filled_by(sets, i => (copy names[i], List<Text>()))
  for home in random_homes(edit rng, sets) {
    for _ in 0..=rng.below(5) {
      counts[home] += 1

      // A set may list an item twice.
      for set in positions_in(home) {
        lists[set].1.grow_by(1 + rng.below(2), "item {counts[home]} of {home}")
      }
    }
  }

  for edit list in lists { rng.shuffle(edit list.1) }
  (canvas, options) = (setting.canvas(), setting.options())
  diagram = venn.lay_out(Sets.from_items(lists), canvas, options)
  expect_rules_of(diagram, counts, canvas, options)
  expect diagram == venn.lay_out(sets_with(counts), canvas, options)
}

test "the rules hold for up to nine sets of very different sizes, with any options" (
  seed: u32,
  setting: Setting,
) {
  var rng = random.new(seed)
  sets = SetCount(1 + rng.below(9))
  most_digits = 1 + rng.below(17)
  var counts = List.filled(1 << sets, 0)
  for home in random_homes(edit rng, sets) {
    counts[home] = 1 + rng.below(10.pow(1 + rng.below(most_digits)))
  }

  (canvas, options) = (setting.canvas(), setting.options())
  expect_rules_of(venn.lay_out(sets_with(counts), canvas, options), counts, canvas, options)
}

test "two sets are always drawn right, unless a part is too thin to see" (
  a: u32,
  b: u32,
  both: u32,
) {
  sets = Sets.from_counts([(["a"], Int(a) + both), (["b"], Int(b) + both), (["a", "b"], Int(both))])
  diagram = venn.lay_out(sets, screen)
  expect diagram.wrong_regions().all(region => region.fault == :missing)
  expect diagram.regions.all(
    region => region.drawn.is_near(F64(region.wanted), 1e-4 * F64(region.wanted))
  )
}
