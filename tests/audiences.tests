// Measures how often the captions of an ordinary audience have no room. README.md has the figure.

import random
import venn { Canvas, Captioned, Extent, Options, Sets, Subject }
import ./caption_rules { expect_caption_rules, subjects_of }
import ./helpers/canvases { page }
import ./helpers/combinations { SetCount, sets_with }

// Each channel reaches 3% to 50% of 1,000 to 100,000 people. Half of them are keener than that on
// every channel, and half are less keen, by up to 80%, so the channels overlap more than by chance.
pub fn audience(edit rng: random.Rng, channels: SetCount) -> Sets {
  people = 10.0.pow(3.0 + 2.0 * rng.float())
  keenness = 0.8 * rng.float()
  reaches = List.filled_by(channels, _ => 0.5 * 0.06.pow(rng.float()))
  sets_with(List.filled_by(1 << channels, home => {
    var count = 0.0
    for factor in [1.0 - keenness, 1.0 + keenness] {
      var share = 0.5
      for i, reach in reaches {
        share *= if (home >> i) % 2 == 1 { reach * factor } else { 1.0 - reach * factor }
      }

      count += people * share
    }

    count.round().to_int() else panic("it's no more than the people")
  }))
}

fn ordinary_size(subject: Subject) -> Extent {
  Extent { width: if subject is :name(_) { 100.0 } else { 50.0 }, height: 16.0 }
}

// Asks for every caption, and checks that they keep the rules.
pub fn with_ordinary_captions(
  sets: Sets,
  canvas: Canvas,
  options: Options = Options {},
) -> Captioned {
  result = venn.lay_out_with_captions(sets, canvas, subject => ordinary_size(subject), options)
  sizes = Map.of(subjects_of(result.diagram), subject => (copy subject, ordinary_size(subject)))
  expect_caption_rules(result, sizes, canvas)
  result
}

test "at most one ordinary audience in twenty has a caption with no room" {
  set_time_limit(120s)
  channels = SetCount(each(1..=4))
  var rng = random.new(1), crowded = 0
  for _ in 0..200 {
    result = with_ordinary_captions(audience(edit rng, channels), page)
    if result.captions.any(caption => caption.placement is :left_out(:no_room)) { crowded += 1 }
  }

  expect crowded <= 10
}
