// Puts every set's disc on a canvas.

import vectors { vec2 }
import ../counting/sets { Sets }
import ../geometry/disc { Disc, Point }
import ./cluster { find_clusters }
import ./pack { pack }
import ./refine { arrange }

// The origin is the top left corner, and y grows downward. No circle enters the padding.
pub data Canvas { width: F64, height: F64, padding: F64 = 0.0 }

// Outside these limits an area would overflow or vanish, or a center would have too few digits left
// to place its circle.
const longest_side = 1e100
const shortest_side = 1e-100
const max_aspect = 1e6

// It's false if any number is NaN.
pub fn Canvas.is_usable(self) -> Bool {
  frame = @frame()
  @padding >= 0.0
    and @width <= longest_side
    and @height <= longest_side
    and [frame.x, frame.y].all(
      side => side >= shortest_side and side * max_aspect >= max(@width, @height)
    )
}

// The size of what's inside the padding.
fn Canvas.frame(self) -> Point { vec2(@width - 2.0 * @padding, @height - 2.0 * @padding) }

// There's a disc for each set, in order. If there are no items, the area per item is 0.
pub data Picture { discs: List<Disc>, area_per_item: F64 }

// An empty set gets a disc with no radius, in the middle of the canvas.
pub fn draw(sets: Sets, canvas: Canvas) -> Picture {
  require canvas.is_usable()

  middle = vec2(canvas.width, canvas.height) * 0.5
  var discs = List.filled(sets.names.size, Disc { center: middle, radius: 0.0 })
  clusters = find_clusters(sets)
  if clusters.is_empty() { return Picture { discs, area_per_item: 0.0 } }

  packed = pack(clusters.map(arrange), middle, canvas.frame())
  for i, cluster in clusters {
    for circle, equal_sets in cluster.sets {
      for set in equal_sets { discs[set] = packed.clusters[i][circle] }
    }
  }

  Picture { discs, area_per_item: packed.scale * packed.scale }
}
