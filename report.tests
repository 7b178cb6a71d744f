import math { pi }
import vectors { vec2 }

fn disc_at(x: F64, radius: F64) -> Disc { Disc { center: vec2(x, 0.0), radius } }

// Two discs of radius 1, whose overlap is this wide.
fn lens(width: F64) -> List<Disc> { [disc_at(0.0, 1.0), disc_at(2.0 - width, 1.0)] }

test "a region's size is in items, and its label has all the room that there is" {
  drawn = measure([disc_at(5.0, 3.0)], pi / 2.0, 0.0)[[0]]
  expect drawn.size.is_near(18.0, 1e-12)
  expect drawn.label is some(label)
    and label.x.is_near(5.0, 1e-12)
    and label.y.is_near(0.0, 1e-12)
    and label.room.is_near(3.0, 1e-12)
}

test "a region can be seen if it's min_width wide, and not if it's any thinner" {
  width = each(1.0, 0.01, 1e-6)
  expect measure(lens(width), 1.0, width * 0.999_999)[[0, 1]].label is some(label)
    and label.room.is_near(width / 2.0, 1e-12)
  expect measure(lens(width), 1.0, width * 1.000_001)[[0, 1]].label is none
}

test "an empty region is reported, however thin it's drawn" {
  // The thinnest is the least that a float near 2 can fall short of it.
  width = 0.5.powi(each(1..=52))
  sets = Sets.from_counts([(["a"], 1), (["b"], 1)])
  regions = compare(sets, measure(lens(width), each(pi, 1e100), 0.1), 0.05)
  expect regions.last() is some(region)
    and region.sets == ["a", "b"]
    and region.drawn > 0.0
    and region.fault == :drawn_though_empty
}

test "a sliver is measured when a smaller disc only just enters a larger one, or leaves it" {
  (radius, width) = (each(0.999, 0.5, 1e-3, 1e-6), each(1e-7, 1e-10, 1e-13))
  large = disc_at(0.0, 1.0)
  expect measure([large, disc_at(1.0 + radius - width, radius)], 1.0, 0.1).has([0, 1])
  expect measure([large, disc_at(1.0 - radius + width, radius)], 1.0, 0.1).has([1])
}

test "a speck is measured, however small it is" {
  radius = each(1e-3, 1e-9, 1e-100)
  drawn = measure([disc_at(0.0, radius), disc_at(0.5, 1.0)], pi, 0.1)[[0, 1]]
  expect (drawn.size / radius / radius).is_near(1.0, 1e-12) and drawn.label is none
}

test "discs that only touch make no region between them" {
  expect measure(lens(0.0), 1.0, 0.0).keys().sorted() == [[0], [1]]
}

test "each region gets its own size, label and fault, those of the fewest sets first" {
  sets = Sets.from_counts([(["a"], 12), (["b"], 12), (["c"], 2), (["d"], 1), (["a", "b"], 4)])
  [first, second, third] =
    [1.0, 2.0, 3.0].map(x => Label { x, y: 0.0, room: 1.0 }) else panic("there are three")
  drawn = Map<Members, Drawn>.of_pairs([
    ([1, 2], Drawn { size: 0.5, label: third }),
    ([0, 1], Drawn { size: 4.0, label: none }),
    ([2], Drawn { size: 1.49, label: third }),
    ([1], Drawn { size: 10.01, label: second }),
    ([0], Drawn { size: 10.0, label: first }),
  ])

  expect compare(sets, drawn, 0.25) == [
    Region { sets: ["a"], wanted: 8, drawn: 10.0, label: first, fault: none },
    Region { sets: ["b"], wanted: 8, drawn: 10.01, label: second, fault: :wrong_size },
    Region { sets: ["c"], wanted: 2, drawn: 1.49, label: third, fault: :wrong_size },
    Region { sets: ["d"], wanted: 1, drawn: 0.0, label: none, fault: :missing },
    Region { sets: ["a", "b"], wanted: 4, drawn: 4.0, label: none, fault: :missing },
    Region { sets: ["b", "c"], wanted: 0, drawn: 0.5, label: third, fault: :drawn_though_empty },
  ]
}

test "a region's text says what's wrong with it" {
  (fault, words) = each(
    (Fault.missing, "missing"),
    (Fault.drawn_though_empty, "drawn though empty"),
    (Fault.wrong_size, "wrong size"),
  )

  region = Region { sets: ["a", "b"], wanted: 4, drawn: 2.5, label: none, fault }
  expect "{region}" == "a & b only: wanted 4, drawn 2.5 ({words})"
}
