// Holds the captions that have been placed on a picture, and refuses any that would collide.

import ../counting/sets { Members, Sets }
import ../geometry/disc { Disc }
import ../geometry/rect { Rect, is_inside, is_outside }
import ../layout/canvas { Canvas }
import ../report { Drawn, Label }

// A picture without its captions. It has the label of each region that has items and can be seen.
pub data Scene { canvas: Canvas, discs: List<Disc>, labels: Map<Members, Label> }

pub fn Scene.new(
  sets: Sets,
  canvas: Canvas,
  take discs: List<Disc>,
  drawn: Map<Members, Drawn>,
) -> Scene {
  var labels = Map<Members, Label>()
  for members, shown in drawn {
    if sets.counts.has(members) and shown.label is some(label) { labels[members] = label }
  }

  Scene { canvas, discs, labels }
}

pub fn Scene.is_in_region(self, box: Rect, members: Members) -> Bool {
  for set, disc in @discs {
    is_right = if members.has(set) { is_inside(box, disc) } else { is_outside(box, disc) }
    if not is_right { return false }
  }

  true
}

// Each box is under the position of its request.
pub type Page { pub readonly scene: Scene, pub readonly boxes: Map<Int, Rect> }

pub fn Page.new(take scene: Scene) -> Page { Page { scene, boxes: Map() } }

pub fn Page.add_if_allowed(edit self, at: Int, box: Rect) {
  if @scene.canvas.holds(box) and @boxes.all((_, other) => box.misses(other)) { @boxes[at] = box }
}
