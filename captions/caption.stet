// Decides where each caption goes, and how far the picture shrinks to make room.

import ../counting/sets { Sets }
import ../geometry/rect { Line, Rect }
import ../layout/canvas { Canvas, Picture }
import ../report
import ./callout { find_callout }
import ./inside { inside_boxes }
import ./page { Mark, Page, Scene }
import ./request { Request, Subject }

pub type Reason =
  // The caption is the count of a region that's missing.
  | cant_be_seen
  | no_room

pub Reason is Shown {
  fn text(self) -> Text {
    match self {
      :cant_be_seen => "can't be seen"
      :no_room => "no room"
    }
  }
}

pub type Placement =
  // The box is wholly in the region that's counted, or that has only the named set's items.
  | inside(Rect)
  // The box is outside every circle. The line runs from its edge to the region's label point, or to
  // the named set's rim.
  | callout(Rect, Line)
  | left_out(Reason)

pub data Caption { subject: Subject, placement: Placement }

const smaller_shares = [0.95, 0.9, 0.85, 0.8, 0.75, 0.7]

// Returns the picture at the largest of the sizes that place the most captions, and the captions.
pub fn fit(
  sets: Sets,
  canvas: Canvas,
  full: Picture,
  min_width: F64,
  requests: [Request],
) -> (Picture, List<Caption>) {
  var best_picture = full
  var best = place(scene_of(sets, canvas, full, min_width), requests)

  // Shrinking can't bring a missing region into sight.
  most = requests.count(request => not is_hidden(best.scene, request))
  for share in smaller_shares {
    if best.marks.size >= most { break }

    picture = full.shrunk(sets, canvas, share)
    page = place(scene_of(sets, canvas, picture, min_width), requests)
    if page.marks.size > best.marks.size {
      best_picture = picture
      best = page
    }
  }

  (best_picture, captions_on(best, requests))
}

fn scene_of(sets: Sets, canvas: Canvas, picture: Picture, min_width: F64) -> Scene {
  drawn = report.measure(picture.discs, picture.area_per_item(), min_width)
  Scene.new(sets, canvas, picture.discs, drawn)
}

fn place(take scene: Scene, requests: [Request]) -> Page {
  var page = Page.new(scene)
  for at, box in inside_boxes(page.scene, requests) {
    page.add_if_allowed(at, requests[at].owner, Mark { box, line: none })
  }

  waiting = List
    .filled_by(requests.size, at => at)
    .filter(at => not page.marks.has(at) and not is_hidden(page.scene, requests[at]))
  for at in waiting.sorted_by(at => priority_of(requests[at].subject)) {
    if find_callout(page, requests[at]) is some(mark) {
      page.add_if_allowed(at, requests[at].owner, mark)
    }
  }

  page
}

// The least gets room first. Sorting is stable, so ties stay in the requests' order.
fn priority_of(subject: Subject) -> (Int, Int) {
  match subject {
    :name(_) => (0, 0)
    :count(_, count) => (1, -count)
  }
}

// Returns a caption for each request, in the same order.
fn captions_on(page: Page, requests: [Request]) -> List<Caption> {
  List.filled_by(requests.size, at => Caption {
    subject: requests[at].subject,
    placement: match page.marks.get(at) {
      some(mark) => if mark.line is some(line) {
        :callout(mark.box, line)
      } else {
        :inside(mark.box)
      }
      none => :left_out(if is_hidden(page.scene, requests[at]) { :cant_be_seen } else { :no_room })
    },
  })
}

fn is_hidden(scene: Scene, request: Request) -> Bool {
  request.owner is :region(members) and not scene.labels.has(members)
}
