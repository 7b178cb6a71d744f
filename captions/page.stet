// Holds the captions that have been placed on a picture. It refuses any that would break a rule, so
// it takes nothing on trust from the code that proposes them. Each check on a Mark has the name of
// the rule in rules.stet that it enforces.

import vectors { vec2 }
import ../geometry/disc { is_on_rim }
import ../geometry/rect {
  Extent, Line, Rect, clears_disc, clears_line, clears_point, clears_rect, is_outside,
}
import ./request { Owner, Request }
import ./scene { Scene }

// A caption that's placed. It's a callout if it has a leader.
pub data Mark { box: Rect, leader: Leader? }

// A callout's line, and how far it has to stay from what's around it.
pub data Leader { line: Line, margin: F64 }

// Each mark is under the position of its request, and has passed every check.
pub type Page {
  pub readonly scene: Scene,
  pub readonly requests: [Request],
  pub readonly marks: Map<Int, Mark>,
}
  claim every _, mark in @marks { mark.is_on_canvas(@scene) and mark.line_misses(mark.box) }
  claim every i, mark in @marks {
    every j, other in @marks {
      i == j or (mark.avoids_collision(other) and mark.line_clears_caption(other))
    }
  }
  claim every at, mark in @marks {
    0 <= at < @requests.size
      and mark.answers(@requests[at], @scene)
      and if mark.leader is some(leader) {
        identical(leader.margin, @scene.margin_for(@requests[at].owner, mark.box))
      }
  }

pub fn Page.new(take scene: Scene, requests: [Request]) -> Page {
  Page { scene, requests, marks: Map() }
}

pub fn Page.add_if_allowed(edit self, at: Int, box: Rect, line: Line?) {
  require 0 <= at < @requests.size

  request = @requests[at]
  leader = line.map(each => Leader { line: each, margin: @scene.margin_for(request.owner, box) })
  mark = Mark { box, leader }
  if @allows(request, mark) { @marks[at] = mark }
}

// The search tries many places that fail, so the margins, which take longest to test, come last.
pub fn Page.allows(self, request: Request, mark: Mark) -> Bool {
  mark.is_on_canvas(@scene)
    and mark.line_misses(mark.box)
    and @marks.all((_, other) => mark.avoids_collision(other))
    and mark.answers(request, @scene)
    and @marks.all(
      (_, other) => mark.line_clears_caption(other) and other.line_clears_caption(mark)
    )
}

fn Mark.is_on_canvas(self, scene: Scene) -> Bool { scene.canvas.holds(@box) }

fn Mark.line_misses(self, box: Rect) -> Bool { @leader?.line.misses(box) else true }

fn Mark.avoids_collision(self, other: Mark) -> Bool {
  @box.misses(other.box)
    and @line_misses(other.box)
    and other.line_misses(@box)
    and not (@leader is some(own) and other.leader is some(its) and not own.line.avoids(its.line))
}

fn Mark.line_clears_caption(self, other: Mark) -> Bool {
  own = @leader else return true
  if not clears_rect(own.line, other.box, own.margin) { return false }
  its = other.leader else return true
  clears_line(own.line, its.line, min(own.margin, its.margin))
}

fn Mark.answers(self, request: Request, scene: Scene) -> Bool {
  @keeps_size(request.size)
    and @line_clears_labels(request.owner, scene)
    and @points_at_owner(request.owner, scene)
    and @shows_which_set(request.owner, scene)
}

fn Mark.keeps_size(self, size: Extent) -> Bool {
  @box.width == size.width and @box.height == size.height
}

// A region's own line may have to end at its label point, and a caller may mark an empty one there.
fn Mark.line_clears_labels(self, owner: Owner, scene: Scene) -> Bool {
  Leader { line, margin } = @leader else return true
  scene.drawn.all((members, shown) => {
    label = shown.label else return true
    clears_point(line, vec2(label.x, label.y), min(margin, label.room / 2.0))
      or (owner is :region(own) and own == members)
  })
}

fn Mark.points_at_owner(self, owner: Owner, scene: Scene) -> Bool {
  line = @leader?.line else return scene.is_in_region(@box, owner.home())
  target = scene.target_of(owner) else return false
  @box.has_on_edge(line.from)
    and is_on_rim(line.to, target)
    and scene.discs.all(disc => is_outside(@box, disc))
}

fn Mark.shows_which_set(self, owner: Owner, scene: Scene) -> Bool {
  line = @leader?.line else return true
  :set(own) = owner else return true
  visible = min(@box.width, @box.height) / 4.0
  if line.length() >= visible { return true }

  for set, disc in scene.discs {
    if set != own and not clears_disc(@box, disc, visible) { return false }
  }

  true
}
