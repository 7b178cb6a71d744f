// A picture without its captions, and what placing them needs to know about it.

import vectors { vec2 }
import ../counting/sets { Members }
import ../geometry/disc { Disc }
import ../geometry/rect { Rect, is_inside, is_outside }
import ../layout/canvas { Canvas, Picture }
import ../report { Drawn, Label }
import ./request { Owner }

pub data Scene {
  canvas: Canvas,
  discs: List<Disc>,
  // Every region that's drawn, even if it's empty.
  drawn: Map<Members, Drawn>,
}

pub fn Scene.new(canvas: Canvas, picture: Picture, min_width: F64) -> Scene {
  drawn = report.measure(picture.discs, picture.area_per_item(), min_width)
  Scene { canvas, discs: picture.discs, drawn }
}

// It's none if the region can't be seen.
pub fn Scene.label_of(self, members: Members) -> Label? { @drawn.get(members)?.label }

pub fn Scene.is_in_region(self, box: Rect, members: Members) -> Bool {
  claim result == every set, disc in @discs {
    if members.has(set) { is_inside(box, disc) } else { is_outside(box, disc) }
  }

  for set, disc in @discs {
    is_right = if members.has(set) { is_inside(box, disc) } else { is_outside(box, disc) }
    if not is_right { return false }
  }

  true
}

// Returns the disc on whose rim a callout's line ends. A count's is its label point, with no
// radius, and is none if its region is missing.
pub fn Scene.target_of(self, owner: Owner) -> Disc? {
  match owner {
    :set(set) => @discs.get(set)
    :region(members) => {
      label = try @label_of(members)
      Disc { center: vec2(label.x, label.y), radius: 0.0 }
    }
  }
}

// Returns how far the line from a box has to stay from what's around it. A count's line has to get
// into its region, so its margin is less if that's narrow.
pub fn Scene.margin_for(self, owner: Owner, box: Rect) -> F64 {
  most = min(box.width, box.height) / 8.0
  :region(members) = owner else return most
  label = @label_of(members) else return most
  min(most, label.room / 2.0)
}
