// Puts every set's disc on a canvas.

import vectors { vec2 }
import ../counting/sets { Members, Sets }
import ../geometry/disc { Disc, Point, radius_for }
import ../geometry/rect { Rect }
import ../geometry/to_scale { is_radius_for }
import ./cluster { find_clusters }
import ./pack { pack }
import ./refine { arrange }

// The origin is the top left corner, and y grows downward. No circle enters the padding.
pub data Canvas { width: F64, height: F64, padding: F64 = 0.0 }

// Outside these limits an area would overflow or vanish, or a center would have too few digits left
// to place its circle.
const longest_side = 1e100
const shortest_side = 1e-100
const max_aspect = 1e6

// It's false if any number is NaN.
pub fn Canvas.is_usable(self) -> Bool {
  frame = @frame()
  short_side = min(frame.x, frame.y)
  @padding >= 0.0
    and @width <= longest_side
    and @height <= longest_side
    and short_side >= shortest_side
    and short_side * max_aspect >= max(@width, @height)
}

// The size of what's inside the padding.
fn Canvas.frame(self) -> Point { vec2(@width - 2.0 * @padding, @height - 2.0 * @padding) }

fn Canvas.middle(self) -> Point { vec2(@width, @height) * 0.5 }

// Whether a box is on the canvas and out of its padding.
pub fn Canvas.holds(self, box: Rect) -> Bool {
  @padding <= box.left
    and box.right() <= @width - @padding
    and @padding <= box.top
    and box.bottom() <= @height - @padding
}

// There's a disc for each set, in order. The scale is the side of a square that stands for one
// item, and is 0 if there are no items.
pub data Picture { discs: List<Disc>, scale: F64 }

pub fn Picture.area_per_item(self) -> F64 { @scale * @scale }

// Whether every disc is on the canvas and out of its padding.
pub fn Picture.is_on(self, canvas: Canvas) -> Bool {
  @discs.all(disc => {
    canvas.padding <= disc.center.x - disc.radius
      and disc.center.x + disc.radius <= canvas.width - canvas.padding
      and canvas.padding <= disc.center.y - disc.radius
      and disc.center.y + disc.radius <= canvas.height - canvas.padding
  })
}

pub spec fn Picture.is_to_scale(self, sets: Sets) -> Bool {
  @discs.size == sets.names.size
    and every set, disc in @discs { is_radius_for(disc.radius, sets.size_of(set), @scale) }
}

// An empty set gets a disc with no radius, in the middle of the canvas.
pub fn draw(sets: Sets, canvas: Canvas) -> Picture {
  require canvas.is_usable()

  claim if sets.total == 0 { result.scale == 0.0 }
  claim result.discs.size == sets.names.size
  claim every set, disc in result.discs {
    is_radius_for(disc.radius, sets.size_of(set), result.scale)
  }

  middle = canvas.middle()
  var discs = List.filled(sets.names.size, Disc { center: middle, radius: 0.0 })
  clusters = find_clusters(sets)
  if clusters.is_empty() { return Picture { discs, scale: 0.0 } }

  packed = pack(clusters.map(arrange), middle, canvas.frame())
  for i, cluster in clusters {
    invariant every set, disc in discs {
      if sets.size_of(set) == 0 or any j in 0..i { clusters[j].has(set) } {
        is_radius_for(disc.radius, sets.size_of(set), packed.scale)
      }
    }

    prove every circle, equal_sets in cluster.sets {
      every set in equal_sets {
        is_radius_for(packed.clusters[i][circle].radius, sets.size_of(set), packed.scale)
      }
    }

    hand_out(packed.clusters[i], cluster.sets, edit discs)
  }

  prove every set in 0..discs.size {
    sets.size_of(set) == 0 or any members, _ in sets.counts { members.has(set) }
  }

  Picture { discs, scale: packed.scale }
}

// Returns the picture at a share of its size, about the middle of the canvas.
pub fn Picture.shrunk(self, sets: Sets, canvas: Canvas, share: F64) -> Picture {
  claim if @discs.size == sets.names.size { result.is_to_scale(sets) }

  @resized(sets, canvas, @scale * share, share)
}

// Returns the picture at another scale, about the middle of the canvas. One with no items has no
// scale, and stays as it is.
pub fn Picture.at_scale(self, sets: Sets, canvas: Canvas, scale: F64) -> Picture {
  claim if @is_to_scale(sets) { result.is_to_scale(sets) }

  if sets.total == 0 { self } else { @resized(sets, canvas, scale, scale / @scale) }
}

// The share is the new scale over the old. It takes both, so that the one that was chosen is exact.
fn Picture.resized(self, sets: Sets, canvas: Canvas, scale: F64, share: F64) -> Picture {
  middle = canvas.middle()
  discs = List.filled_by(@discs.size, set => {
    // Multiplying the old radius would round twice, and it wouldn't quite match the scale.
    size = sets.count_items(set)
    radius = if size == 0 { 0.0 } else { radius_for(F64(size)) * scale }
    Disc { center: middle + (@discs[set].center - middle) * share, radius }
  })

  Picture { discs, scale }
}

// Gives each circle to the sets that it stands for.
fn hand_out(circles: [Disc], owners: [Members], edit discs: [Disc]) {
  proved require circles.size == owners.size,
    every sets in owners {
      every set in sets { 0 <= set < discs.size }
    }

  claim every set, disc in discs { is_handed_out(circles, owners, set, (old discs)[set], disc) }

  for circle, equal_sets in owners {
    spec earlier = discs
    for at, set in equal_sets {
      invariant every other, disc in discs {
        identical(disc, if equal_sets[..at].has(other) { circles[circle] } else { earlier[other] })
      }

      discs[set] = circles[circle]
    }
  }
}

// The set's disc is a circle that it owns, or is as it was if it owns none.
spec fn is_handed_out(
  circles: [Disc],
  owners: [Members],
  set: Int,
  before: Disc,
  after: Disc,
) -> Bool {
  (any i, sets in owners {
    sets.has(set) and i < circles.size and identical(after, circles[i])
  }) or (identical(after, before) and every sets in owners { not sets.has(set) })
}
