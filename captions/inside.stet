// Finds the captions that fit inside their own regions.

import vectors { vec2 }
import ../counting/sets { Members, Sets }
import ../geometry/rect { Extent, Rect }
import ./request { Request }
import ./scene { Scene }

// Returns each box under the position of its request.
pub fn inside_boxes(sets: Sets, scene: Scene, requests: [Request]) -> Map<Int, Rect> {
  claim every at, _ in result { 0 <= at < requests.size }

  var boxes = Map<Int, Rect>()
  for at, request in requests {
    if request.owner is :region(members)
        and centered_in(scene, members, request.size) is some(box) {
      boxes[at] = box
    }
  }

  // A count that's stacked under a name moves down from where it would be alone.
  for at, request in requests {
    if request.owner is not :set(_) { continue }

    // A set with no items of its own may still be drawn with room there, but its name stays out.
    home = request.owner.home()
    if not sets.counts.has(home) { continue }

    if requests.find_where(other => other.owner is :region(members) and members == home)
        is some(count) {
      (top, bottom) = stacked_in(scene, home, request.size, requests[count].size) else continue
      boxes[at] = top
      boxes[count] = bottom
    } else if centered_in(scene, home, request.size) is some(box) {
      boxes[at] = box
    }
  }

  boxes
}

// Returns the box that's centered on a region's label point, if it's wholly in the region.
fn centered_in(scene: Scene, members: Members, size: Extent) -> Rect? {
  label = try scene.label_of(members)
  box = size.around(vec2(label.x, label.y))
  if scene.is_in_region(box, members) { box } else { none }
}

fn stacked_in(scene: Scene, members: Members, upper: Extent, lower: Extent) -> (Rect, Rect)? {
  both = Extent { width: max(upper.width, lower.width), height: upper.height + lower.height }
  around = try centered_in(scene, members, both)
  top = upper.at(around.left + (both.width - upper.width) / 2.0, around.top)
  (top, lower.at(around.left + (both.width - lower.width) / 2.0, top.bottom()))
}
