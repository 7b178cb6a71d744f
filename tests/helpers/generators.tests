// Makes random sets and caption sizes.

import random
import venn { Canvas, Diagram, Extent, Sets, Subject }
import ./caption_checks { subjects_of }
import ./combinations { SetCount, sets_with }

// Returns up to 24 combinations. They're of few sets for some seeds, which makes chains and
// separate clusters, and of many for others, which makes tangles.
pub fn random_homes(edit rng: random.Rng, sets: SetCount) -> List<Int> {
  most_sets = 1 + rng.below(sets)
  List.filled_by(1 + rng.below(24), _ => {
    var home = 0
    for _ in 0..=rng.below(most_sets) { home |= 1 << rng.below(sets) }
    home
  })
}

pub fn random_counts(edit rng: random.Rng, sets: SetCount) -> List<Int> {
  var counts = List.filled(1 << sets, 0)
  most_digits = rng.below(6)
  for home in random_homes(edit rng, sets) {
    counts[home] = 1 + rng.below(10.pow(rng.below(most_digits + 1)))
  }

  counts
}

// Some diagrams have room to spare, and others are crowded. Few sizes are used, so some tie.
pub fn random_sizes(edit rng: random.Rng, full: Diagram, canvas: Canvas) -> Map<Subject, Extent> {
  unit = (min(canvas.width, canvas.height) - 2.0 * canvas.padding) / 2.0.powi(4 + rng.below(4))
  var sizes = Map<Subject, Extent>()
  for subject in subjects_of(full) {
    (width, height) = (unit * F64(1 + rng.below(8)), unit * F64(1 + rng.below(3)))
    if rng.below(5) > 0 { sizes[subject] = Extent { width, height } }
  }

  sizes
}

// Each channel reaches 3% to 50% of 1,000 to 100,000 people. Half of them are keener than that on
// every channel, and half are less keen, by up to 80%, so the channels overlap more than by chance.
pub fn audience(edit rng: random.Rng, channels: SetCount) -> Sets {
  people = 10.0.pow(3.0 + 2.0 * rng.float())
  keenness = 0.8 * rng.float()
  reaches = List.filled_by(channels, _ => 0.5 * 0.06.pow(rng.float()))
  sets_with(List.filled_by(1 << channels, home => {
    var count = 0.0
    for factor in [1.0 - keenness, 1.0 + keenness] {
      var share = 0.5
      for i, reach in reaches {
        share *= if (home >> i) % 2 == 1 { reach * factor } else { 1.0 - reach * factor }
      }

      count += people * share
    }

    count.round().to_int() else panic("it's no more than the people")
  }))
}
