// Decides where each caption goes.

import ../geometry/rect { Rect }
import ./inside { inside_boxes }
import ./page { Page, Scene }
import ./request { Request, Subject }

pub type Reason =
  // The caption is the count of a region that's missing.
  | cant_be_seen
  | no_room

pub Reason is Shown {
  fn text(self) -> Text {
    match self {
      :cant_be_seen => "can't be seen"
      :no_room => "no room"
    }
  }
}

pub type Placement =
  // The box is wholly in the region that's counted, or that has only the named set's items.
  | inside(Rect)
  | left_out(Reason)

pub data Caption { subject: Subject, placement: Placement }

pub fn place(take scene: Scene, requests: [Request]) -> Page {
  var page = Page.new(scene)
  for at, box in inside_boxes(page.scene, requests) { page.add_if_allowed(at, box) }
  page
}

// Returns a caption for each request, in the same order.
pub fn captions_on(page: Page, requests: [Request]) -> List<Caption> {
  List.filled_by(requests.size, at => Caption {
    subject: requests[at].subject,
    placement: match page.boxes.get(at) {
      some(box) => :inside(box)
      none => :left_out(if is_hidden(page.scene, requests[at]) { :cant_be_seen } else { :no_room })
    },
  })
}

fn is_hidden(scene: Scene, request: Request) -> Bool {
  request.owner is :region(members) and not scene.labels.has(members)
}
