// Says what it means for a circle to be to scale, for the claims about radii.

import math { pi }

pub spec fn is_radius_for(radius: F64, size: Int, scale: F64) -> Bool {
  if size == 0 { return radius == 0.0 }
  0 < size <= Int.max_value() and identical(radius, (F64(size) / pi).sqrt() * scale)
}

// The prover can't bound rounding for every scale that a canvas may have.
pub spec fn is_ordinary(area_per_item: F64) -> Bool { 1e-30 <= area_per_item <= 1e30 }

pub spec fn has_area_for(radius: F64, size: Int, area_per_item: F64) -> Bool {
  if not 0 <= size <= Int.max_value() { return false }
  area = F64(size) * area_per_item
  (pi * radius * radius - area).abs() <= 1e-14 * area
}

// The reported area per item is the chosen one to 13 digits, or 0 if there are no items.
pub spec fn is_as_chosen(reported: F64, chosen: F64, items: Int) -> Bool {
  if items == 0 { return reported == 0.0 }
  if is_ordinary(chosen) { (reported - chosen).abs() <= 1e-13 * chosen }
}

// The radius is the one for a chosen area per item, or a hair less.
pub spec fn is_radius_at(radius: F64, size: Int, chosen: F64) -> Bool {
  is_radius_for(radius, size, chosen.sqrt())
    or is_radius_for(radius, size, chosen.sqrt() * (1.0 - 1e-14))
}

pub proof fn radius_gives_area(radius: F64, size: Int, scale: F64) {
  require is_radius_for(radius, size, scale), is_ordinary(scale * scale)
  claim has_area_for(radius, size, scale * scale)

  prove 1e-16 <= scale.abs() <= 1e16
}
