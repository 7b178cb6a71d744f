// Sizes and positions circles so that their overlaps approximate those of some sets, and reports
// every region that the picture gets wrong.
//
//     sets = venn.Sets.from_counts([(["tea"], 120), (["coffee"], 200), (["tea", "coffee"], 45)])
//     diagram = venn.lay_out(sets, venn.Canvas { width: 600.0, height: 400.0 })
//     for region in diagram.wrong_regions() { Log.line("{region}") }

pub module

must not panic

import vectors { vec2 }
import ./captions/caption
import ./captions/request
import ./captions/rules { are_right, can_be_asked_for, is_subject_of, keeps_size }
import ./captions/scene { Scene }
import ./counting/sets as counting
import ./geometry/disc { Disc }
import ./geometry/rect
import ./geometry/to_scale {
  has_area_for, is_as_chosen, is_ordinary, is_radius_at, is_radius_for, radius_gives_area,
}
import ./layout/canvas as drawing
import ./layout/cluster { are_clusters_apart }
import ./report

pub type Sets = counting.Sets
pub type SetsError = counting.SetsError
pub type Canvas = drawing.Canvas
pub type Region = report.Region
pub type Label = report.Label
pub type Fault = report.Fault
pub type Subject = request.Subject
pub type BadCaptionSize = request.BadCaptionSize
pub type Caption = caption.Caption
pub type Placement = caption.Placement
pub type Reason = caption.Reason
pub type Extent = rect.Extent
pub type Rect = rect.Rect
pub type Line = rect.Line

pub data Options {
  // A region is the wrong size if it's off by more than this share of its wanted size.
  tolerance: F64 = 0.05,
  // A region can't be seen unless it's this wide somewhere, in the canvas's units. The default is a
  // thousandth of the canvas's shorter side.
  min_width: F64? = none,
  // The area that stands for one item, in the canvas's units squared. Give diagrams the same one to
  // compare them. By default the picture is as large as fits, and a larger one is refused.
  area_per_item: F64? = none,
}

claim Options {}.tolerance == 0.05
  and Options {}.min_width is none
  and Options {}.area_per_item is none

fn Options.min_width_on(self, canvas: Canvas) -> F64 {
  // Both calls' claims use this function, so it's this claim that holds them to the default.
  claim identical(result, @min_width else (min(canvas.width, canvas.height) / 1000.0))

  @min_width else (min(canvas.width, canvas.height) / 1000.0)
}

pub data Circle { name: Text, x: F64, y: F64, radius: F64 }

pub data Diagram {
  // There's one for each set, in order. An empty set's has a radius of 0.
  circles: List<Circle>,
  // These are all the regions that have items or are drawn, starting with those of the fewest sets.
  regions: List<Region>,
  // The area of the canvas that stands for one item. It's 0 if there are no items.
  area_per_item: F64,
}

pub type LayoutError =
  | bad_canvas
  | bad_tolerance
  | bad_min_width
  | bad_area_per_item
  // A circle would leave the canvas or enter its padding.
  | area_per_item_too_large
  // Rounding would make unrelated circles touch, or lose the digits of an area.
  | area_per_item_too_small

pub LayoutError is Shown {
  fn text(self) -> Text {
    match self {
      :bad_canvas => "the canvas needs sides from 1e-100 to 1e100, and padding of 0 or more that leaves a millionth of its longer side each way"
      :bad_tolerance => "the tolerance has to be 0 or more"
      :bad_min_width => "min_width has to be 0 or more"
      :bad_area_per_item => "area_per_item has to be finite and above 0"
      :area_per_item_too_large => "area_per_item is too large for these sets to fit on the canvas (without it, the diagram reports the largest that fits)"
      :area_per_item_too_small =>
        "area_per_item is too small for floats to place and measure these circles"
    }
  }
}

// Circles often can't show four or more sets truly, nor even three, so look at `wrong_regions`.
// The same arguments always give the same diagram.
pub fn lay_out(sets: Sets, canvas: Canvas, options: Options = Options {}) -> Diagram
    fails LayoutError {
  // Any sets can be laid out, however badly circles suit them, though not at every scale.
  claim if succeeds { are_valid(canvas, options) }
  claim if are_valid(canvas, options) {
    succeeds
      or (options.area_per_item is not none
        and fails :area_per_item_too_large | :area_per_item_too_small)
  }

  // The circles are to one scale, and every region is reported as they show it.
  claim if succeeds {
    result.is_faithful(sets, options.min_width_on(canvas), options.tolerance)
  }

  // A chosen scale is the one that's reported and drawn, but for rounding.
  claim if succeeds and options.area_per_item is some(area) {
    is_as_chosen(result.area_per_item, area, sets.total)
  }

  // Each radius then comes from its set's size and that scale, whatever else is drawn.
  claim if succeeds and options.area_per_item is some(area) {
    every set, circle in result.circles { is_radius_at(circle.radius, sets.size_of(set), area) }
  }

  // However large a scale is chosen, no circle leaves the canvas or enters its padding.
  claim if succeeds and options.area_per_item is not none {
    every circle in result.circles {
      canvas.padding <= circle.x - circle.radius
        and canvas.padding <= circle.y - circle.radius
        and circle.x + circle.radius <= canvas.width - canvas.padding
        and circle.y + circle.radius <= canvas.height - canvas.padding
    }
  }

  picture = full_picture(sets, canvas, options)
  diagram_of(sets, picture, options.min_width_on(canvas), options.tolerance)
}

pub data Captioned {
  diagram: Diagram,
  // The names come first, in the sets' order, and then the counts, in the regions' order.
  captions: List<Caption>,
}

// Lays out a diagram, and places names and counts on it. `size_of` is asked about the name of each
// set and the count of each region that has items. It returns the caption's size in the canvas's
// units, or none to skip it. Unless you choose its `area_per_item`, the picture shrinks, to 70% at
// the least, if that places more captions.
pub fn lay_out_with_captions(
  sets: Sets,
  canvas: Canvas,
  size_of: pure fn(Subject) -> Extent?,
  options: Options = Options {},
) -> Captioned fails LayoutError | BadCaptionSize {
  spec is_valid = are_valid(canvas, options) and every subject: Subject {
    if can_be_asked_for(subject, sets) and size_of(subject) is some(size) {
      size.width.is_finite() and size.width > 0.0 and size.height.is_finite() and size.height > 0.0
    }
  }

  claim if succeeds { is_valid }
  claim if is_valid {
    succeeds
      or (options.area_per_item is not none
        and fails :area_per_item_too_large | :area_per_item_too_small)
  }

  // Every caption that's asked for comes back exactly once, and no other does.
  claim if succeeds {
    every subject: Subject {
      (any each in result.captions { each.subject == subject })
        == (can_be_asked_for(subject, sets) and size_of(subject) is not none)
    }
  }

  claim if succeeds { result.captions.all_distinct(each => each.subject) }
  claim if succeeds {
    every each in result.captions { keeps_size(each.placement, size_of(each.subject)) }
  }

  // The captions keep every rule in captions/rules.stet, on the circles that are returned. A
  // request says which set or region its caption is for.
  claim if succeeds {
    discs = discs_of(result.diagram.circles)
    drawn = report.measure(discs, result.diagram.area_per_item, options.min_width_on(canvas))
    any asked: List<request.Request> {
      (every each in asked { is_subject_of(each.subject, each.owner, sets) })
        and are_right(result.captions, asked, Scene { canvas, discs, drawn })
    }
  }

  // Whatever its size, the diagram is as true as a plain one.
  claim if succeeds {
    result.diagram.is_faithful(sets, options.min_width_on(canvas), options.tolerance)
  }

  // At a chosen scale, asking for captions changes nothing in the diagram.
  claim if succeeds and options.area_per_item is not none {
    identical(result.diagram, lay_out(sets, canvas, options))
  }

  requests = request.ask(sets, size_of)
  full = full_picture(sets, canvas, options)
  min_width = options.min_width_on(canvas)
  may_shrink = options.area_per_item is none
  (picture, captions) = caption.fit(sets, canvas, full, min_width, requests, may_shrink)
  Captioned { diagram: diagram_of(sets, picture, min_width, options.tolerance), captions }
}

spec fn are_valid(canvas: Canvas, options: Options) -> Bool {
  canvas.is_usable()
    and options.tolerance >= 0.0
    and (options.min_width else 0.0) >= 0.0
    and if options.area_per_item is some(area) { area.is_finite() and area > 0.0 }
}

// Returns the picture before any shrinking for captions.
fn full_picture(sets: Sets, canvas: Canvas, options: Options) -> drawing.Picture fails LayoutError {
  if not canvas.is_usable() { fail LayoutError.bad_canvas }
  if not (options.tolerance >= 0.0) { fail LayoutError.bad_tolerance }
  if not (options.min_width_on(canvas) >= 0.0) { fail LayoutError.bad_min_width }

  area = options.area_per_item else return drawing.draw(sets, canvas)
  if not (0.0 < area < F64.infinity()) { fail LayoutError.bad_area_per_item }

  at_chosen_scale(drawing.draw(sets, canvas), sets, canvas, area)
}

// Rounding can push a rim out of a frame that it just fits. This share of the scale brings it back.
const a_hair_less = 1.0 - 1e-14

// A picture that doesn't fit is refused, since a smaller one couldn't be compared with others.
fn at_chosen_scale(
  full: drawing.Picture,
  sets: Sets,
  canvas: Canvas,
  area_per_item: F64,
) -> drawing.Picture fails LayoutError {
  proved require full.is_to_scale(sets), if sets.total == 0 { full.scale == 0.0 }

  claim if succeeds { result.is_to_scale(sets) and result.is_on(canvas) }
  claim if succeeds {
    is_as_chosen(result.area_per_item(), area_per_item, sets.total)
  }

  scale = area_per_item.sqrt()
  var picture = full.at_scale(sets, canvas, scale)
  if not picture.is_on(canvas) { picture = full.at_scale(sets, canvas, scale * a_hair_less) }
  if not picture.is_on(canvas) { fail LayoutError.area_per_item_too_large }

  has_lost_digits = sets.total > 0 and area_per_item < F64.smallest_normal()
  if has_lost_digits or not are_clusters_apart(sets, picture.discs) {
    fail LayoutError.area_per_item_too_small
  }

  picture
}

fn diagram_of(sets: Sets, picture: drawing.Picture, min_width: F64, tolerance: F64) -> Diagram {
  proved require picture.is_to_scale(sets)

  claim identical(discs_of(result.circles), picture.discs)
  claim identical(result.area_per_item, picture.area_per_item())
  claim result.is_faithful(sets, min_width, tolerance)

  circles = List.filled_by(sets.names.size, i => {
    disc = picture.discs[i]
    Circle { name: sets.names[i], x: disc.center.x, y: disc.center.y, radius: disc.radius }
  })

  prove every set, circle in circles {
    if is_ordinary(picture.area_per_item()) {
      has_area_for(circle.radius, sets.size_of(set), picture.area_per_item())
    }
  } by {
    radius_gives_area(circle.radius, sets.size_of(set), picture.scale)
  }

  drawn = report.measure(discs_of(circles), picture.area_per_item(), min_width)
  regions = report.compare(sets, drawn, tolerance)
  Diagram { circles, regions, area_per_item: picture.area_per_item() }
}

// This is what both calls claim of every diagram that they return.
spec fn Diagram.is_faithful(self, sets: Sets, min_width: F64, tolerance: F64) -> Bool {
  @is_to_scale(sets) and @reports_every_region(sets, min_width, tolerance)
}

// Each set has a circle, whose radius is worked out from the set's exact size and one scale that
// they all share. So each circle's area is in proportion to its set's size, to 14 digits.
spec fn Diagram.is_to_scale(self, sets: Sets) -> Bool {
  @circles.map(circle => circle.name) == sets.names
    and (any scale: F64 {
      identical(@area_per_item, scale * scale)
        and every set, circle in @circles { is_radius_for(circle.radius, sets.size_of(set), scale) }
    })
    and if is_ordinary(@area_per_item) {
      every set, circle in @circles {
        has_area_for(circle.radius, sets.size_of(set), @area_per_item)
      }
    }
}

// Each region that has items or is drawn is listed, with its exact count, the size and the label
// that are measured on these circles, and the fault that follows from those. So whatever the
// circles leave out, or make up, is reported.
spec fn Diagram.reports_every_region(self, sets: Sets, min_width: F64, tolerance: F64) -> Bool {
  drawn = report.measure(discs_of(@circles), @area_per_item, min_width)
  @regions.sum(region => region.wanted) == sets.total
    and report.is_report_of(@regions, sets, drawn)
    and every region in @regions { report.is_judged_fairly(region, tolerance) }
}

fn discs_of(circles: [Circle]) -> List<Disc> {
  claim result.size == circles.size and every i, disc in result {
    identical(
      (disc.center.x, disc.center.y, disc.radius),
      (circles[i].x, circles[i].y, circles[i].radius),
    )
  }

  circles.map(circle => Disc { center: vec2(circle.x, circle.y), radius: circle.radius })
}

// Returns the regions that are missing, drawn though empty, or the wrong size.
pub fn Diagram.wrong_regions(self) -> List<Region> {
  claim result.size == @regions.count(region => region.fault is not none)
  claim every wrong in result {
    wrong.fault is not none and any region in @regions { identical(wrong, region) }
  }

  claim every region in @regions {
    if region.fault is not none {
      any wrong in result { identical(wrong, region) }
    }
  }

  @regions.filter(region => region.fault is not none)
}
