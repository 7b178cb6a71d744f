// Sizes and positions circles so that their overlaps approximate those of some sets, and reports
// every region that the picture gets wrong.
//
//     sets = venn.Sets.from_counts([(["tea"], 120), (["coffee"], 200), (["tea", "coffee"], 45)])
//     diagram = venn.lay_out(sets, venn.Canvas { width: 600.0, height: 400.0 })
//     for region in diagram.wrong_regions() { Log.line("{region}") }

pub module

must not panic

part options, diagram, chosen_scale

import vectors { vec2 }
import ./captions/caption
import ./captions/request
import ./captions/rules { are_right, can_be_asked_for, is_subject_of, keeps_size }
import ./captions/scene { Scene }
import ./counting/sets as counting
import ./geometry/disc { Disc }
import ./geometry/rect
import ./geometry/to_scale {
  has_area_for, is_as_chosen, is_ordinary, is_radius_at, is_radius_for, radius_gives_area,
}
import ./layout/canvas as drawing
import ./layout/cluster { are_clusters_apart }
import ./report

pub type Sets = counting.Sets
pub type SetsError = counting.SetsError
pub type Canvas = drawing.Canvas
pub type Region = report.Region
pub type Label = report.Label
pub type Fault = report.Fault
pub type Subject = request.Subject
pub type BadCaptionSize = request.BadCaptionSize
pub type Caption = caption.Caption
pub type Placement = caption.Placement
pub type Reason = caption.Reason
pub type Extent = rect.Extent
pub type Rect = rect.Rect
pub type Line = rect.Line

// Circles often can't show four or more sets truly, nor even three, so look at `wrong_regions`.
// The same arguments always give the same diagram.
pub fn lay_out(sets: Sets, canvas: Canvas, options: Options = Options {}) -> Diagram
    fails LayoutError {
  // Any sets can be laid out, however badly circles suit them, though not at every scale.
  claim if succeeds { are_valid(canvas, options) }
  claim if are_valid(canvas, options) {
    succeeds
      or (options.area_per_item is not none
        and fails :area_per_item_too_large | :area_per_item_too_small)
  }

  // The circles are to one scale, and every region is reported as they show it.
  claim if succeeds {
    result.is_faithful(sets, options.min_width_on(canvas), options.tolerance)
  }

  // A chosen scale is the one that's reported and drawn, but for rounding.
  claim if succeeds and options.area_per_item is some(area) {
    is_as_chosen(result.area_per_item, area, sets.total)
  }

  // Each radius then comes from its set's size and that scale, whatever else is drawn.
  claim if succeeds and options.area_per_item is some(area) {
    every set, circle in result.circles { is_radius_at(circle.radius, sets.size_of(set), area) }
  }

  // However large a scale is chosen, no circle leaves the canvas or enters its padding.
  claim if succeeds and options.area_per_item is not none {
    every circle in result.circles {
      canvas.padding <= circle.x - circle.radius
        and canvas.padding <= circle.y - circle.radius
        and circle.x + circle.radius <= canvas.width - canvas.padding
        and circle.y + circle.radius <= canvas.height - canvas.padding
    }
  }

  picture = full_picture(sets, canvas, options)
  diagram_of(sets, picture, options.min_width_on(canvas), options.tolerance)
}

pub data Captioned {
  diagram: Diagram,
  // The names come first, in the sets' order, and then the counts, in the regions' order.
  captions: List<Caption>,
}

// Lays out a diagram, and places names and counts on it. `size_of` is asked about the name of each
// set and the count of each region that has items. It returns the caption's size in the canvas's
// units, or none to skip it. Unless you choose its `area_per_item`, the picture shrinks, to 70% at
// the least, if that places more captions.
pub fn lay_out_with_captions(
  sets: Sets,
  canvas: Canvas,
  size_of: pure fn(Subject) -> Extent?,
  options: Options = Options {},
) -> Captioned fails LayoutError | BadCaptionSize {
  spec is_valid = are_valid(canvas, options) and every subject: Subject {
    if can_be_asked_for(subject, sets) and size_of(subject) is some(size) {
      size.width.is_finite() and size.width > 0.0 and size.height.is_finite() and size.height > 0.0
    }
  }

  claim if succeeds { is_valid }
  claim if is_valid {
    succeeds
      or (options.area_per_item is not none
        and fails :area_per_item_too_large | :area_per_item_too_small)
  }

  // Every caption that's asked for comes back exactly once, and no other does.
  claim if succeeds {
    every subject: Subject {
      (any each in result.captions { each.subject == subject })
        == (can_be_asked_for(subject, sets) and size_of(subject) is not none)
    }
  }

  claim if succeeds { result.captions.all_distinct(each => each.subject) }
  claim if succeeds {
    every each in result.captions { keeps_size(each.placement, size_of(each.subject)) }
  }

  // The captions keep every rule in captions/rules.stet, on the circles that are returned. A
  // request says which set or region its caption is for.
  claim if succeeds {
    discs = discs_of(result.diagram.circles)
    drawn = report.measure(discs, result.diagram.area_per_item, options.min_width_on(canvas))
    any asked: List<request.Request> {
      (every each in asked { is_subject_of(each.subject, each.owner, sets) })
        and are_right(result.captions, asked, Scene { canvas, discs, drawn })
    }
  }

  // Whatever its size, the diagram is as true as a plain one.
  claim if succeeds {
    result.diagram.is_faithful(sets, options.min_width_on(canvas), options.tolerance)
  }

  // At a chosen scale, asking for captions changes nothing in the diagram.
  claim if succeeds and options.area_per_item is not none {
    identical(result.diagram, lay_out(sets, canvas, options))
  }

  requests = request.ask(sets, size_of)
  full = full_picture(sets, canvas, options)
  min_width = options.min_width_on(canvas)
  may_shrink = options.area_per_item is none
  (picture, captions) = caption.fit(sets, canvas, full, min_width, requests, may_shrink)
  Captioned { diagram: diagram_of(sets, picture, min_width, options.tolerance), captions }
}

// Returns the picture before any shrinking for captions.
fn full_picture(sets: Sets, canvas: Canvas, options: Options) -> drawing.Picture fails LayoutError {
  if not canvas.is_usable() { fail LayoutError.bad_canvas }
  if not (options.tolerance >= 0.0) { fail LayoutError.bad_tolerance }
  if not (options.min_width_on(canvas) >= 0.0) { fail LayoutError.bad_min_width }

  area = options.area_per_item else return drawing.draw(sets, canvas)
  if not (0.0 < area < F64.infinity()) { fail LayoutError.bad_area_per_item }

  at_chosen_scale(drawing.draw(sets, canvas), sets, canvas, area)
}
