// Checks the rule for a callout's gap against a slow search, which tries every place on a grid.

import random
import vectors { vec2 }
import venn { Canvas, Caption, Diagram, Line, Rect, Subject }
import ./helpers/canvases { padded_square }
import ./helpers/caption_checks { line_clears_caption, line_clears_labels, with_ordinary_captions }
import ./helpers/combinations { SetCount }
import ./helpers/distances { passes_through }
import ./helpers/generators { audience }

// These are for boxes that are 16 high.
const gap = 4.0
const detour = 32.0

// The search may miss a place with less than this to spare.
const spare = 0.25

fn has_gap(box: Rect, diagram: Diagram, others: [Caption], needed: F64) -> Bool {
  diagram.circles.all(circle => distances.box_to_circle(box, circle) >= needed)
    and others.all(other => {
      :callout(other_box, line) = other.placement else return true
      distances.box_to_box(box, other_box) >= needed and distances.to_edge(line, box) >= needed
    })
}

// Returns the lines to a name's rim or a count's point, from a box's nearest point and its corners.
fn lines_from(box: Rect, diagram: Diagram, subject: Subject, placed: Line) -> List<Line> {
  (center, radius) = match diagram.circles.first_where(circle => subject == :name(circle.name)) {
    some(circle) => (vec2(circle.x, circle.y), circle.radius)
    none => (placed.to, 0.0)
  }

  var starts = copy box.corners()[..]
  starts.push(box.nearest_to(center))
  starts.map(from => Line { from, to: center.mix(from, radius / (from - center).length()) })
}

fn place_with_gap(diagram: Diagram, caption: Caption, others: [Caption]) -> Rect? {
  :callout(placed_box, placed_line) = caption.placement else return none
  for top in 10..=374 {
    for left in 10..390 {
      box = Rect { ..placed_box, left: F64(left), top: F64(top) }
      if box.right() > 390.0 or not has_gap(box, diagram, others, gap + spare) { continue }

      for line in lines_from(box, diagram, caption.subject, placed_line) {
        if line.length() + spare >= placed_line.length() + detour
            or passes_through(line, box, 1e-9) {
          continue
        }

        moved = Caption { ..caption, placement: :callout(box, line) }
        if line_clears_labels(diagram, moved, -spare)
            and others.all(other => line_clears_caption(diagram, moved, other, -spare)) {
          return box
        }
      }
    }
  }

  none
}

// Captions that are inside get room first, then names, and then counts, largest first.
fn turn_of(caption: Caption) -> (Int, Int) {
  if caption.placement is :inside(_) { return (0, 0) }
  if caption.subject is :count(_, count) { (2, -count) } else { (1, 0) }
}

test "a callout only goes without its gap if no place close by has room for it" {
  set_time_limit(120s)
  channels = SetCount(each(3, 4))
  var rng = random.new(1)
  for _ in 0..200 {
    result = with_ordinary_captions(audience(edit rng, channels), padded_square)
    in_turn = result.captions.sorted_by(turn_of)
    for i, caption in in_turn {
      :callout(box, _) = caption.placement else continue
      if not has_gap(box, result.diagram, in_turn[..i], gap - 1e-9) {
        expect place_with_gap(result.diagram, caption, in_turn[..i]) == none
      }
    }
  }
}
