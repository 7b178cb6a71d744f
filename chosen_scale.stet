// Resizes a picture to the area per item that a caller chose, allowing for rounding.

part of venn

// Rounding can push a rim out of a frame that it just fits. This share of the scale brings it back.
const a_hair_less = 1.0 - 1e-14

// A picture that doesn't fit is refused, since a smaller one couldn't be compared with others.
fn at_chosen_scale(
  full: drawing.Picture,
  sets: Sets,
  canvas: Canvas,
  area_per_item: F64,
) -> drawing.Picture fails LayoutError {
  proved require full.is_to_scale(sets), if sets.total == 0 { full.scale == 0.0 }

  claim if succeeds { result.is_to_scale(sets) and result.is_on(canvas) }
  claim if succeeds {
    is_as_chosen(result.area_per_item(), area_per_item, sets.total)
  }

  scale = area_per_item.sqrt()
  var picture = full.at_scale(sets, canvas, scale)
  if not picture.is_on(canvas) { picture = full.at_scale(sets, canvas, scale * a_hair_less) }
  if not picture.is_on(canvas) { fail LayoutError.area_per_item_too_large }

  has_lost_digits = sets.total > 0 and area_per_item < F64.smallest_normal()
  if has_lost_digits or not are_clusters_apart(sets, picture.discs) {
    fail LayoutError.area_per_item_too_small
  }

  picture
}
