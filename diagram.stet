// The diagram that a caller gets back, and what it means for one to be right.

part of venn

pub data Circle { name: Text, x: F64, y: F64, radius: F64 }

pub data Diagram {
  // There's one for each set, in order. An empty set's has a radius of 0.
  circles: List<Circle>,
  // These are all the regions that have items or are drawn, starting with those of the fewest sets.
  regions: List<Region>,
  // The area of the canvas that stands for one item. It's 0 if there are no items.
  area_per_item: F64,
}

// Returns the regions that are missing, drawn though empty, or the wrong size.
pub fn Diagram.wrong_regions(self) -> List<Region> {
  claim result.size == @regions.count(region => region.fault is not none)
  claim every wrong in result {
    wrong.fault is not none and any region in @regions { identical(wrong, region) }
  }

  claim every region in @regions {
    if region.fault is not none {
      any wrong in result { identical(wrong, region) }
    }
  }

  @regions.filter(region => region.fault is not none)
}

fn diagram_of(sets: Sets, picture: drawing.Picture, min_width: F64, tolerance: F64) -> Diagram {
  proved require picture.is_to_scale(sets)

  claim identical(discs_of(result.circles), picture.discs)
  claim identical(result.area_per_item, picture.area_per_item())
  claim result.is_faithful(sets, min_width, tolerance)

  circles = List.filled_by(sets.names.size, i => {
    disc = picture.discs[i]
    Circle { name: sets.names[i], x: disc.center.x, y: disc.center.y, radius: disc.radius }
  })

  prove every set, circle in circles {
    if is_ordinary(picture.area_per_item()) {
      has_area_for(circle.radius, sets.size_of(set), picture.area_per_item())
    }
  } by {
    radius_gives_area(circle.radius, sets.size_of(set), picture.scale)
  }

  drawn = report.measure(discs_of(circles), picture.area_per_item(), min_width)
  regions = report.compare(sets, drawn, tolerance)
  Diagram { circles, regions, area_per_item: picture.area_per_item() }
}

// This is what both calls claim of every diagram that they return.
spec fn Diagram.is_faithful(self, sets: Sets, min_width: F64, tolerance: F64) -> Bool {
  @is_to_scale(sets) and @reports_every_region(sets, min_width, tolerance)
}

// Each set has a circle, whose radius is worked out from the set's exact size and one scale that
// they all share. So each circle's area is in proportion to its set's size, to 14 digits.
spec fn Diagram.is_to_scale(self, sets: Sets) -> Bool {
  @circles.map(circle => circle.name) == sets.names
    and (any scale: F64 {
      identical(@area_per_item, scale * scale)
        and every set, circle in @circles { is_radius_for(circle.radius, sets.size_of(set), scale) }
    })
    and if is_ordinary(@area_per_item) {
      every set, circle in @circles {
        has_area_for(circle.radius, sets.size_of(set), @area_per_item)
      }
    }
}

// Each region that has items or is drawn is listed, with its exact count, the size and the label
// that are measured on these circles, and the fault that follows from those. So whatever the
// circles leave out, or make up, is reported.
spec fn Diagram.reports_every_region(self, sets: Sets, min_width: F64, tolerance: F64) -> Bool {
  drawn = report.measure(discs_of(@circles), @area_per_item, min_width)
  @regions.sum(region => region.wanted) == sets.total
    and report.is_report_of(@regions, sets, drawn)
    and every region in @regions { report.is_judged_fairly(region, tolerance) }
}

fn discs_of(circles: [Circle]) -> List<Disc> {
  claim result.size == circles.size and every i, disc in result {
    identical(
      (disc.center.x, disc.center.y, disc.radius),
      (circles[i].x, circles[i].y, circles[i].radius),
    )
  }

  circles.map(circle => Disc { center: vec2(circle.x, circle.y), radius: circle.radius })
}
