// Small examples with captions, and ways to read what came back for them.

import vectors { vec2 }
import venn { Captioned, Extent, Line, Options, Sets }
import ./canvases { square }

pub fn sized(width: F64, height: F64 = 16.0) -> Extent { Extent { width, height } }

pub fn tea() -> Sets { Sets.from_counts([(["tea"], 100)]) }

pub fn all_and_staff() -> Sets {
  Sets.from_counts([(["all"], 1000), (["staff"], 10), (["all", "staff"], 10)])
}

pub fn with_staff_name(size: Extent, options: Options = Options {}) -> Captioned {
  venn.lay_out_with_captions(
    all_and_staff(),
    square,
    subject => if subject == :name("staff") { size } else { none },
    options,
  )
}

pub fn summary(result: Captioned) -> List<Text> {
  result.captions.map(caption => {
    words = match caption.subject {
      :name(name) => "{name}"
      :count(_, count) => "{count}"
    }

    match caption.placement {
      :inside(_) => "{words} inside"
      :callout(_, _) => "{words} called out"
      :left_out(reason) => "{words} {reason}"
    }
  })
}

// Whether a caption is inside, and centered this far below the first region's label point.
pub fn is_below_label(result: Captioned, caption: Int, offset: F64) -> Bool {
  label = result.diagram.regions[0].label else return false
  result.captions[caption].placement is :inside(box)
    and (box.center() - vec2(label.x, label.y + offset)).length() < 1e-9
}

pub fn line_of(result: Captioned, caption: Int) -> Line {
  :callout(_, line) = result.captions[caption].placement else panic("it isn't a callout")
  line
}

pub fn ends_on_rim(result: Captioned, caption: Int, set: Int) -> Bool {
  circle = result.diagram.circles[set]
  (line_of(result, caption).to - vec2(circle.x, circle.y)).length().is_near(circle.radius, 1e-9)
}

pub fn has_radii(result: Captioned, large: F64, small: F64) -> Bool {
  circles = result.diagram.circles
  circles[0].radius.is_near(large, 1e-6) and circles[1].radius.is_near(small, 1e-6)
}
