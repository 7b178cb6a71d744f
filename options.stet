// What a caller can choose, and why a canvas or an option is refused.

part of venn

pub data Options {
  // A region is the wrong size if it's off by more than this share of its wanted size.
  tolerance: F64 = 0.05,
  // A region can't be seen unless it's this wide somewhere, in the canvas's units. The default is a
  // thousandth of the canvas's shorter side.
  min_width: F64? = none,
  // The area that stands for one item, in the canvas's units squared. Give diagrams the same one to
  // compare them. By default the picture is as large as fits, and a larger one is refused.
  area_per_item: F64? = none,
}

claim Options {}.tolerance == 0.05
  and Options {}.min_width is none
  and Options {}.area_per_item is none

fn Options.min_width_on(self, canvas: Canvas) -> F64 {
  // Both calls' claims use this function, so it's this claim that holds them to the default.
  claim identical(result, @min_width else (min(canvas.width, canvas.height) / 1000.0))

  @min_width else (min(canvas.width, canvas.height) / 1000.0)
}

spec fn are_valid(canvas: Canvas, options: Options) -> Bool {
  canvas.is_usable()
    and options.tolerance >= 0.0
    and (options.min_width else 0.0) >= 0.0
    and if options.area_per_item is some(area) { area.is_finite() and area > 0.0 }
}

pub type LayoutError =
  | bad_canvas
  | bad_tolerance
  | bad_min_width
  | bad_area_per_item
  // A circle would leave the canvas or enter its padding.
  | area_per_item_too_large
  // Rounding would make unrelated circles touch, or lose the digits of an area.
  | area_per_item_too_small

pub LayoutError is Shown {
  fn text(self) -> Text {
    match self {
      :bad_canvas => "the canvas needs sides from 1e-100 to 1e100, and padding of 0 or more that leaves a millionth of its longer side each way"
      :bad_tolerance => "the tolerance has to be 0 or more"
      :bad_min_width => "min_width has to be 0 or more"
      :bad_area_per_item => "area_per_item has to be finite and above 0"
      :area_per_item_too_large => "area_per_item is too large for these sets to fit on the canvas (without it, the diagram reports the largest that fits)"
      :area_per_item_too_small =>
        "area_per_item is too small for floats to place and measure these circles"
    }
  }
}
