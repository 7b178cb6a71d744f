// Decides where each caption goes, and how far the picture shrinks to make room.

import ../counting/sets { Members, Sets }
import ../geometry/rect { Line, Rect }
import ../layout/canvas { Canvas, Picture }
import ../report { Drawn }
import ./callout { find_callout }
import ./inside { inside_boxes }
import ./page { Mark, Page }
import ./request { Request, Subject }
import ./rules { are_right, is_subject_of, margin_of }
import ./scene { Scene }

pub type Reason =
  // The caption is the count of a region that's missing.
  | cant_be_seen
  | no_room

pub Reason is Shown {
  fn text(self) -> Text {
    match self {
      :cant_be_seen => "can't be seen"
      :no_room => "no room"
    }
  }
}

pub type Placement =
  // The box is wholly in the region that's counted, or that has only the named set's items.
  | inside(Rect)
  // The box is outside every circle. The line runs from its edge to the region's label point, or to
  // the named set's rim.
  | callout(Rect, Line)
  | left_out(Reason)

pub data Caption { subject: Subject, placement: Placement }

const smaller_shares = [0.95, 0.9, 0.85, 0.8, 0.75, 0.7]

// Returns the picture at the largest of the sizes that place the most captions, and the captions.
pub fn fit(
  sets: Sets,
  canvas: Canvas,
  full: Picture,
  min_width: F64,
  requests: [Request],
  may_shrink: Bool,
) -> (Picture, List<Caption>) {
  claim may_shrink or identical(result.0, full)
  claim if full.is_to_scale(sets) { result.0.is_to_scale(sets) }
  claim are_right(result.1, requests, Scene.new(canvas, result.0, min_width))

  var best_picture = full
  var best = place(sets, Scene.new(canvas, full, min_width), requests)
  if not may_shrink { return (best_picture, captions_on(best)) }

  // Shrinking can't bring a missing region into sight.
  most = requests.count(request => not is_hidden(best.scene, request))
  for share in smaller_shares {
    invariant identical(best.scene, Scene.new(canvas, best_picture, min_width))
    invariant identical(best.requests, requests)

    if best.marks.size >= most { break }

    picture = full.shrunk(sets, canvas, share)
    page = place(sets, Scene.new(canvas, picture, min_width), requests)
    if page.marks.size > best.marks.size {
      best_picture = picture
      best = page
    }
  }

  (best_picture, captions_on(best))
}

fn place(sets: Sets, take scene: Scene, requests: [Request]) -> Page {
  claim identical(result.scene, old scene) and identical(result.requests, requests)

  var page = Page.new(scene, requests)
  for at, box in inside_boxes(sets, page.scene, requests) { page.add_if_allowed(at, box, none) }

  waiting = List
    .filled_by(requests.size, at => at)
    .filter(at => not page.marks.has(at) and not is_hidden(page.scene, requests[at]))
  for at in waiting.sorted_by(at => priority_of(requests[at].subject)) {
    if find_callout(page, requests[at]) is some((box, line)) { page.add_if_allowed(at, box, line) }
  }

  page
}

// The least gets room first. Sorting is stable, so ties stay in the requests' order.
fn priority_of(subject: Subject) -> (Int, i128) {
  match subject {
    :name(_) => (0, 0)
    :count(_, count) => (1, -i128(count))
  }
}

// Returns a caption for each request, in the same order.
fn captions_on(page: Page) -> List<Caption> {
  claim are_right(result, page.requests, page.scene)

  // The margins that the page checked are those of the rule.
  prove every at, mark in page.marks {
    if mark.leader is some(leader) {
      identical(leader.margin, margin_of(mark.box, page.requests[at].owner, page.scene))
    }
  }

  List.filled_by(page.requests.size, at => {
    Caption {
      subject: page.requests[at].subject,
      placement: placement_of(page.requests[at], page.marks.get(at), page.scene),
    }
  })
}

fn placement_of(request: Request, mark: Mark?, scene: Scene) -> Placement {
  Mark { box, leader } =
    mark else return :left_out(if is_hidden(scene, request) { :cant_be_seen } else { :no_room })

  if leader?.line is some(line) { :callout(box, line) } else { :inside(box) }
}

fn is_hidden(scene: Scene, request: Request) -> Bool {
  request.owner is :region(members) and scene.label_of(members) is none
}
