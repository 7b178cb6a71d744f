// Holds the captions that have been placed on a picture. It refuses any that would collide, crowd a
// line or point at the wrong thing, so it takes nothing on trust from the code that proposes them.

import vectors { vec2 }
import ../counting/sets { Members }
import ../geometry/disc { Disc, is_on_rim }
import ../geometry/rect {
  Line, Rect, clears_disc, clears_line, clears_point, clears_rect, is_inside, is_outside,
}
import ../layout/canvas { Canvas, Picture }
import ../report { Drawn, Label }
import ./request { Owner, Request }

// A picture without its captions.
pub data Scene {
  canvas: Canvas,
  discs: List<Disc>,
  // Every region that's drawn, even if it's empty.
  drawn: Map<Members, Drawn>,
}

pub fn Scene.new(canvas: Canvas, picture: Picture, min_width: F64) -> Scene {
  drawn = report.measure(picture.discs, picture.area_per_item(), min_width)
  Scene { canvas, discs: picture.discs, drawn }
}

// It's none if the region can't be seen.
pub fn Scene.label_of(self, members: Members) -> Label? { @drawn.get(members)?.label }

pub fn Scene.is_in_region(self, box: Rect, members: Members) -> Bool {
  claim result == every set, disc in @discs {
    if members.has(set) { is_inside(box, disc) } else { is_outside(box, disc) }
  }

  for set, disc in @discs {
    is_right = if members.has(set) { is_inside(box, disc) } else { is_outside(box, disc) }
    if not is_right { return false }
  }

  true
}

// Returns the disc on whose rim a callout's line ends. A count's is its label point, with no
// radius, and is none if its region is missing.
pub fn Scene.target_of(self, owner: Owner) -> Disc? {
  match owner {
    :set(set) => @discs.get(set)
    :region(members) => {
      label = try @label_of(members)
      Disc { center: vec2(label.x, label.y), radius: 0.0 }
    }
  }
}

// Returns how far the line from a box has to stay from what's around it. A count's line has to get
// into its region, so its margin is less if that's narrow.
pub fn Scene.margin_for(self, owner: Owner, box: Rect) -> F64 {
  most = min(box.width, box.height) / 8.0
  :region(members) = owner else return most
  label = @label_of(members) else return most
  min(most, label.room / 2.0)
}

// A caption that's placed. It's a callout if it has a leader.
pub data Mark { box: Rect, leader: Leader? }

// A callout's line, and how far it has to stay from what's around it.
pub data Leader { line: Line, margin: F64 }

pub fn Scene.is_true_to(self, request: Request, mark: Mark) -> Bool {
  if mark.box.width != request.size.width or mark.box.height != request.size.height { return false }
  Leader { line, margin } = mark.leader else return @is_in_region(mark.box, request.owner.home())
  target = @target_of(request.owner) else return false
  mark.box.has_on_edge(line.from)
    and is_on_rim(line.to, target)
    and @is_off_other_labels(request.owner, line, margin)
    and @discs.all(disc => is_outside(mark.box, disc))
    and not (request.owner is :set(set) and @could_name_another(set, mark.box, line))
}

// Whether a name is right beside another set's circle, with a line that's too short to see.
fn Scene.could_name_another(self, own: Size, box: Rect, line: Line) -> Bool {
  visible = min(box.width, box.height) / 4.0
  if line.length() >= visible { return false }

  for set, disc in @discs {
    if set != own and not clears_disc(box, disc, visible) { return true }
  }

  false
}

// A region's own line may have to end at its label point, and a caller may mark an empty one there.
fn Scene.is_off_other_labels(self, owner: Owner, line: Line, margin: F64) -> Bool {
  @drawn.all((members, shown) => {
    label = shown.label else return true
    clears_point(line, vec2(label.x, label.y), min(margin, label.room / 2.0))
      or (owner is :region(own) and own == members)
  })
}

pub fn Mark.line_misses(self, box: Rect) -> Bool { @leader?.line.misses(box) else true }

pub fn Mark.is_clear_of(self, other: Mark) -> Bool {
  @box.misses(other.box)
    and @line_misses(other.box)
    and other.line_misses(@box)
    and not (@leader is some(own) and other.leader is some(its) and not own.line.avoids(its.line))
}

pub fn Mark.keeps_margin_from(self, other: Mark) -> Bool {
  own = @leader else return true
  if not clears_rect(own.line, other.box, own.margin) { return false }
  its = other.leader else return true
  clears_line(own.line, its.line, min(own.margin, its.margin))
}

// Each mark is under the position of its request.
pub type Page { pub readonly scene: Scene, pub readonly marks: Map<Int, Mark> }
  claim every _, mark in @marks { @scene.canvas.holds(mark.box) and mark.line_misses(mark.box) }
  claim every i, mark in @marks {
    every j, other in @marks {
      i == j or (mark.is_clear_of(other) and mark.keeps_margin_from(other))
    }
  }

pub fn Page.new(take scene: Scene) -> Page { Page { scene, marks: Map() } }

pub spec fn Page.is_true_to(self, requests: [Request]) -> Bool {
  every at, mark in @marks {
    0 <= at < requests.size
      and @scene.is_true_to(requests[at], mark)
      and if mark.leader is some(leader) {
        identical(leader.margin, @scene.margin_for(requests[at].owner, mark.box))
      }
  }
}

// The search tries many places that fail, so the margins, which take longest to test, come last.
pub fn Page.allows(self, request: Request, mark: Mark) -> Bool {
  @scene.canvas.holds(mark.box)
    and mark.line_misses(mark.box)
    and @marks.all((_, other) => mark.is_clear_of(other))
    and @scene.is_true_to(request, mark)
    and @marks.all((_, other) => mark.keeps_margin_from(other) and other.keeps_margin_from(mark))
}

pub fn Page.add_if_allowed(edit self, at: Int, request: Request, box: Rect, line: Line?) {
  leader = line.map(each => Leader { line: each, margin: @scene.margin_for(request.owner, box) })
  mark = Mark { box, leader }
  if @allows(request, mark) { @marks[at] = mark }
}
