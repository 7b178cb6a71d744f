// Checks the rules for captions on a whole diagram, with geometry that shares no code with the
// package's.

import vectors { Vec2, vec2 }
import venn {
  Canvas, Caption, Captioned, Diagram, Extent, Line, Options, Rect, Region, Sets, Subject,
}
import ./distances { cross, passes_through }

// Asks for every caption, and checks that they keep the rules.
pub fn with_every_caption(
  sets: Sets,
  canvas: Canvas,
  size_of: pure fn(Subject) -> Extent,
  options: Options = Options {},
) -> Captioned {
  result = venn.lay_out_with_captions(sets, canvas, subject => size_of(subject), options)
  sizes = Map.of(subjects_of(result.diagram), subject => (copy subject, size_of(subject)))
  expect_caption_rules(result, sizes, canvas)
  result
}

pub fn with_ordinary_captions(
  sets: Sets,
  canvas: Canvas,
  options: Options = Options {},
) -> Captioned {
  with_every_caption(sets, canvas, ordinary_size, options)
}

fn ordinary_size(subject: Subject) -> Extent {
  Extent { width: if subject is :name(_) { 100.0 } else { 50.0 }, height: 16.0 }
}

pub fn subjects_of(diagram: Diagram) -> List<Subject> {
  diagram.circles.filter(circle => circle.radius > 0.0).map(circle => Subject.name(circle.name))
    + diagram.regions
      .filter(region => region.wanted > 0)
      .map(region => Subject.count(region.sets, region.wanted))
}

// The sizes are in the order that the captions should come back.
pub fn expect_caption_rules(result: Captioned, sizes: Map<Subject, Extent>, canvas: Canvas) {
  rounding = 1e-14 * max(canvas.width, canvas.height)
  expect result.captions.map(caption => caption.subject) == sizes.keys()
  expect_no_collisions(result.captions, canvas, rounding)
  for i, caption in result.captions {
    expect_right_place(result.diagram, sizes, caption, rounding)
    expect line_clears_labels(result.diagram, caption, rounding)
    for j, other in result.captions {
      expect i == j or line_clears_caption(result.diagram, caption, other, rounding)
    }
  }
}

// Returns how far the box is from leaving a region, which is negative if it has. With no sets, the
// region is what's outside every circle.
pub fn clearance(diagram: Diagram, sets: [Text], box: Rect) -> F64 {
  var least = F64.infinity()
  for circle in diagram.circles.filter(circle => circle.radius > 0.0) {
    room = if sets.has(circle.name) {
      distances.depth_in_circle(box, circle)
    } else {
      distances.box_to_circle(box, circle)
    }

    least = min(least, room)
  }

  least
}

pub fn box_of(caption: Caption) -> Rect? {
  match caption.placement {
    :inside(box) | :callout(box, _) => box
    :left_out(_) => none
  }
}

fn expect_no_collisions(captions: [Caption], canvas: Canvas, rounding: F64) {
  boxes = captions.filter_map(box_of)
  for i, a in boxes {
    expect canvas.padding <= a.left and a.left + a.width <= canvas.width - canvas.padding
    expect canvas.padding <= a.top and a.top + a.height <= canvas.height - canvas.padding
    for b in boxes[..i] {
      expect min(a.left + a.width, b.left + b.width) <= max(a.left, b.left)
        or min(a.top + a.height, b.top + b.height) <= max(a.top, b.top)
    }
  }

  var lines = List<Line>()
  for caption in captions {
    :callout(_, line) = caption.placement else continue
    expect not boxes.any(box => passes_through(line, box, rounding))
    expect not lines.any(other => cross(line, other))
    lines.push(line)
  }
}

// Returns the region that a caption belongs in, if it has items.
fn home_of(diagram: Diagram, subject: Subject) -> Region? {
  sets: List<Text> = match subject {
    :name(name) => [name]
    :count(sets, _) => sets
  }

  diagram.regions.first_where(region => region.sets == sets and region.wanted > 0)
}

fn label_point(diagram: Diagram, subject: Subject) -> Vec2<F64>? {
  label = try home_of(diagram, subject)?.label
  vec2(label.x, label.y)
}

fn box_at(center: Vec2<F64>, width: F64, height: F64) -> Rect {
  Rect { left: center.x - width / 2.0, top: center.y - height / 2.0, width, height }
}

// Returns where the rules put a caption's center if it's inside, for boxes that need this
// clearance.
fn inside_center(
  diagram: Diagram,
  sizes: Map<Subject, Extent>,
  subject: Subject,
  needed: F64,
) -> Vec2<F64>? {
  (region, point) = (try home_of(diagram, subject), try label_point(diagram, subject))
  name = if region.sets.size == 1 { sizes.get(:name(region.sets[0])) } else { none }
  if name is some(upper) and sizes.get(:count(region.sets, region.wanted)) is some(lower) {
    both = box_at(point, max(upper.width, lower.width), upper.height + lower.height)
    if clearance(diagram, region.sets, both) >= needed {
      shift = if subject is :name(_) { -lower.height } else { upper.height }
      return point + vec2(0.0, shift / 2.0)
    }

    if subject is :name(_) { return none }
  }

  size = try sizes.get(subject)
  fits = clearance(diagram, region.sets, box_at(point, size.width, size.height)) >= needed
  if fits { point } else { none }
}

fn expect_right_place(
  diagram: Diagram,
  sizes: Map<Subject, Extent>,
  caption: Caption,
  rounding: F64,
) {
  Caption { subject, placement } = caption
  home = home_of(diagram, subject)
  expect (placement is :left_out(:cant_be_seen))
    == (subject is :count(_, _) and home?.fault == :missing)
  if box_of(caption) is some(box) {
    expect sizes.get(subject) == Extent { width: box.width, height: box.height }
  }

  // A box that only just fits may go either way.
  centers = [-rounding, rounding].map(needed => inside_center(diagram, sizes, subject, needed))
  if placement is :inside(box) {
    center = vec2(box.left + box.width / 2.0, box.top + box.height / 2.0)
    expect centers.any(each => each is some(point) and (point - center).length() <= rounding)
    expect home is some(region) and clearance(diagram, region.sets, box) >= -rounding
  } else {
    expect centers[1] is none
  }

  :callout(box, line) = placement else return
  expect clearance(diagram, [], box) >= -rounding

  // The line starts in the box, and doesn't pass through it, so it starts on its edge.
  expect box.left <= line.from.x <= box.left + box.width
  expect box.top <= line.from.y <= box.top + box.height
  match subject {
    :count(_, _) => expect label_point(diagram, subject) == line.to
    :name(name) => {
      circle = diagram.circles.first_where(circle => circle.name == name) else panic("unknown set")
      expect (line.to.x - circle.x).hypot(line.to.y - circle.y).is_near(circle.radius, rounding)

      quarter = min(box.width, box.height) / 4.0 - rounding
      expect (line.to - line.from).length() >= quarter
        or diagram.circles.all(
          other => other.name == name or distances.box_to_circle(box, other) >= quarter
        )
    }
  }
}

fn margin_of(diagram: Diagram, subject: Subject, box: Rect) -> F64 {
  eighth = min(box.width, box.height) / 8.0
  if subject is :name(_) { return eighth }
  label = home_of(diagram, subject)?.label else panic("a count that's placed can be seen")
  min(eighth, label.room / 2.0)
}

// Whether a caption's line keeps its margin from another's box and line.
pub fn line_clears_caption(
  diagram: Diagram,
  caption: Caption,
  other: Caption,
  rounding: F64,
) -> Bool {
  :callout(box, line) = caption.placement else return true
  other_box = box_of(other) else return true
  margin = margin_of(diagram, caption.subject, box)
  if distances.to_edge(line, other_box) < margin - rounding { return false }

  :callout(_, other_line) = other.placement else return true
  distances.to_line(line, other_line)
    >= min(margin, margin_of(diagram, other.subject, other_box)) - rounding
}

pub fn line_clears_labels(diagram: Diagram, caption: Caption, rounding: F64) -> Bool {
  :callout(box, line) = caption.placement else return true
  margin = margin_of(diagram, caption.subject, box)
  diagram.regions.all(region => {
    label = region.label else return true
    distances.to_point(line, vec2(label.x, label.y)) >= min(margin, label.room / 2.0) - rounding
      or caption.subject == :count(region.sets, region.wanted)
  })
}
