// States the rules that compare one diagram with another.

import math { pi }
import ./geometry/to_scale { is_ordinary, is_radius_at }
import ./venn { Canvas, Options, Sets }

// At the same scale, sets of the same size get radii that agree to 13 digits.
pub proof fn same_size_at_same_scale(
  sets: Sets,
  canvas: Canvas,
  options: Options,
  other_sets: Sets,
  other_canvas: Canvas,
  other_options: Options,
) {
  require options.area_per_item is some(area) and is_ordinary(area),
    other_options.area_per_item == options.area_per_item

  claim if venn.lay_out(sets, canvas, options) returns one
      and venn.lay_out(other_sets, other_canvas, other_options) returns other {
    every i, a in one.circles {
      every j, b in other.circles {
        if sets.size_of(i) == other_sets.size_of(j) {
          (a.radius - b.radius).abs() <= 1e-13 * a.radius
        }
      }
    }
  }

  area = options.area_per_item else return
  prove every a: F64, b: F64, size: Int {
    if is_radius_at(a, size, area) and is_radius_at(b, size, area) { (a - b).abs() <= 1e-13 * a }
  } by {
    radii_agree(a, b, size, area)
  }
}

proof fn radii_agree(a: F64, b: F64, size: Int, area: F64) {
  require is_ordinary(area), is_radius_at(a, size, area), is_radius_at(b, size, area)
  claim (a - b).abs() <= 1e-13 * a

  if size == 0 { return }
  (unit, scale) = ((F64(size) / pi).sqrt(), area.sqrt())
  prove 0.5 <= unit <= 1e10 and 1e-16 <= scale <= 1e16
  (exact, less) = (unit * scale, unit * (scale * (1.0 - 1e-14)))
  prove 1e-17 <= exact <= 1e27 and 1e-17 <= less <= 1e27
  prove (exact - less).abs() <= 1e-13 * exact
  prove (less - exact).abs() <= 1e-13 * less
  prove (exact - exact).abs() <= 1e-13 * exact
  prove (less - less).abs() <= 1e-13 * less
}
