// Measures how often the captions of an ordinary audience have no room. README.md has the figure.

import random
import venn { Canvas, Captioned, Extent, Options, Sets, Subject }
import ./helpers/canvases { page }
import ./helpers/caption_checks { with_ordinary_captions }
import ./helpers/combinations { SetCount }
import ./helpers/generators { audience }

test "at most one ordinary audience in twenty has a caption with no room" {
  set_time_limit(120s)
  channels = SetCount(each(1..=4))
  var rng = random.new(1), crowded = 0
  for _ in 0..200 {
    result = with_ordinary_captions(audience(edit rng, channels), page)
    if result.captions.any(caption => caption.placement is :left_out(:no_room)) { crowded += 1 }
  }

  expect crowded <= 10
}
