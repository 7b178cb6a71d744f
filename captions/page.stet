// Holds the captions that have been placed on a picture. It refuses any that would collide, or
// point at the wrong thing, so it takes nothing on trust from the code that proposes them.

import vectors { vec2 }
import ../counting/sets { Members, Sets }
import ../geometry/disc { Disc, Point }
import ../geometry/rect { Line, Rect, is_inside, is_outside }
import ../layout/canvas { Canvas }
import ../report { Drawn, Label }
import ./request { Owner }

// A picture without its captions. It has the label of each region that has items and can be seen.
pub data Scene { canvas: Canvas, discs: List<Disc>, labels: Map<Members, Label> }

pub fn Scene.new(
  sets: Sets,
  canvas: Canvas,
  take discs: List<Disc>,
  drawn: Map<Members, Drawn>,
) -> Scene {
  var labels = Map<Members, Label>()
  for members, shown in drawn {
    if sets.counts.has(members) and shown.label is some(label) { labels[members] = label }
  }

  Scene { canvas, discs, labels }
}

pub fn Scene.is_in_region(self, box: Rect, members: Members) -> Bool {
  for set, disc in @discs {
    is_right = if members.has(set) { is_inside(box, disc) } else { is_outside(box, disc) }
    if not is_right { return false }
  }

  true
}

// Returns the disc on whose rim a callout's line ends. A count's is its label point, with no
// radius, and is none if its region is missing.
pub fn Scene.target_of(self, owner: Owner) -> Disc? {
  match owner {
    :set(set) => @discs.get(set)
    :region(members) => {
      label = try @labels.get(members)
      Disc { center: vec2(label.x, label.y), radius: 0.0 }
    }
  }
}

// A caption that's placed. It's a callout if it has a line.
pub data Mark { box: Rect, line: Line? }

fn Scene.is_true_to(self, owner: Owner, mark: Mark) -> Bool {
  line = mark.line else return @is_in_region(mark.box, owner.home())
  target = @target_of(owner) else return false
  mark.box.has_on_edge(line.from)
    and is_on_rim(line.to, target)
    and @discs.all(disc => is_outside(mark.box, disc))
}

// Floats seldom have a point that's exactly on a rim, so this allows for rounding.
fn is_on_rim(point: Point, disc: Disc) -> Bool {
  if disc.radius == 0.0 { return point == disc.center }
  rounding = 1e-14 * (disc.center.x.abs() + disc.center.y.abs() + disc.radius)
  ((point - disc.center).length() - disc.radius).abs() <= rounding
}

fn Mark.line_misses(self, box: Rect) -> Bool { @line?.misses(box) else true }

fn Mark.is_clear_of(self, other: Mark) -> Bool {
  @box.misses(other.box)
    and @line_misses(other.box)
    and other.line_misses(@box)
    and not (@line is some(line) and other.line is some(other_line) and not line.avoids(other_line))
}

// Each mark is under the position of its request.
pub type Page { pub readonly scene: Scene, pub readonly marks: Map<Int, Mark> }

pub fn Page.new(take scene: Scene) -> Page { Page { scene, marks: Map() } }

pub fn Page.allows(self, owner: Owner, mark: Mark) -> Bool {
  @scene.canvas.holds(mark.box)
    and mark.line_misses(mark.box)
    and @marks.all((_, other) => mark.is_clear_of(other))
    and @scene.is_true_to(owner, mark)
}

pub fn Page.add_if_allowed(edit self, at: Int, owner: Owner, mark: Mark) {
  if @allows(owner, mark) { @marks[at] = mark }
}
