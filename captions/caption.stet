// Decides where each caption goes.

import ../geometry/rect { Line, Rect }
import ./callout { find_callout }
import ./inside { inside_boxes }
import ./page { Mark, Page, Scene }
import ./request { Request, Subject }

pub type Reason =
  // The caption is the count of a region that's missing.
  | cant_be_seen
  | no_room

pub Reason is Shown {
  fn text(self) -> Text {
    match self {
      :cant_be_seen => "can't be seen"
      :no_room => "no room"
    }
  }
}

pub type Placement =
  // The box is wholly in the region that's counted, or that has only the named set's items.
  | inside(Rect)
  // The box is outside every circle. The line runs from its edge to the region's label point, or to
  // the named set's rim.
  | callout(Rect, Line)
  | left_out(Reason)

pub data Caption { subject: Subject, placement: Placement }

pub fn place(take scene: Scene, requests: [Request]) -> Page {
  var page = Page.new(scene)
  for at, box in inside_boxes(page.scene, requests) {
    page.add_if_allowed(at, requests[at].owner, Mark { box, line: none })
  }

  waiting = List
    .filled_by(requests.size, at => at)
    .filter(at => not page.marks.has(at) and not is_hidden(page.scene, requests[at]))
  for at in waiting.sorted_by(at => priority_of(requests[at].subject)) {
    if find_callout(page, requests[at]) is some(mark) {
      page.add_if_allowed(at, requests[at].owner, mark)
    }
  }

  page
}

// The least gets room first. Sorting is stable, so ties stay in the requests' order.
fn priority_of(subject: Subject) -> (Int, Int) {
  match subject {
    :name(_) => (0, 0)
    :count(_, count) => (1, -count)
  }
}

// Returns a caption for each request, in the same order.
pub fn captions_on(page: Page, requests: [Request]) -> List<Caption> {
  List.filled_by(requests.size, at => Caption {
    subject: requests[at].subject,
    placement: match page.marks.get(at) {
      some(mark) => if mark.line is some(line) {
        :callout(mark.box, line)
      } else {
        :inside(mark.box)
      }
      none => :left_out(if is_hidden(page.scene, requests[at]) { :cant_be_seen } else { :no_room })
    },
  })
}

fn is_hidden(scene: Scene, request: Request) -> Bool {
  request.owner is :region(members) and not scene.labels.has(members)
}
