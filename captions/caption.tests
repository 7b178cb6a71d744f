import random
import ../geometry/rect { Extent }
import ../layout/canvas { draw }
import ./request { ask }

test "the size that places the most captions wins, and the largest of those that tie" (seed: u32) {
  var rng = random.new(seed)
  lists = List.filled_by(4, i => ("{i}", List.filled_by(rng.below(40), _ => Int(rng.below(50)))))
  sets = Sets.from_items(lists)
  (canvas, min_width) = (Canvas { width: 300.0, height: 200.0 }, F64(rng.below(8)))
  size = Extent { width: F64(20 + rng.below(100)), height: F64(10 + rng.below(40)) }
  requests = ask(sets, _ => size)

  full = draw(sets, canvas)
  pictures = [full] + List.filled_by(6, i => full.shrunk(sets, canvas, F64(95 - 5 * i) / 100.0))
  pages = pictures.map(picture => place(sets, Scene.new(canvas, picture, min_width), requests))
  best = pages.find_where(page => pages.all(other => other.marks.size <= page.marks.size)) else {
    panic("one has the most")
  }

  expect fit(sets, canvas, full, min_width, requests, may_shrink: true)
    == (pictures[best], captions_on(pages[best]))
}
