// Finds the place for a callout whose line is shortest. It tries rows across the canvas, nearest
// first. In each it works out just where the box is clear, so it finds room that's a tight fit.

import ../geometry/disc { Disc, Point }
import ../geometry/interval { Interval, StepCount }
import ../geometry/rect { Line, Rect }
import ./page { Leader, Mark, Page }
import ./request { Request }

// The canvas is cut into this many steps each way, for the places that are tried.
const steps = 64

// A second look at what's within a line's reach cuts that into this many.
const close_steps = 256

// A callout would like a gap around its box, which also lets its line be seen, and its line may be
// longer by the detour to get one. Both are shares of the box's shorter side.
const gap_share = 0.25
const detour_share = 2.0

// A name's line that ends within this many gaps of another rim could be taken for that set's.
const doubtful_gaps = 4.0

// This share of the canvas's longer side keeps rounding from making shapes that touch overlap.
const rounding_share = 1e-14

data Search {
  page: read Page,
  request: read Request,
  target: Disc,
  // Where the box's left and top can be, for it to be on the canvas.
  lefts: Interval,
  tops: Interval,
  step_count: StepCount = steps,
  // How far the box stands from circles and other callouts. It's 0 in a tight search.
  gap: F64,
  // How far the line has to stay from what's around it.
  line_margin: F64,
  // An allowance that's far too small to see, so that shapes which touch don't overlap.
  rounding: F64,
}

// Finds the nearest place where the box fits at all, and then looks for one with a gap that's no
// more than the detour further.
pub fn find_callout(page: Page, request: Request) -> (Rect, Line)? {
  tight = try tight_search(page, request)
  (box, line) = try tight.shortest(F64.infinity())

  side = min(request.size.width, request.size.height)
  roomy = Search { ..tight, gap: gap_share * side }
  longest = line.length() + detour_share * side
  if roomy.shortest(longest) is some(with_gap) { return with_gap }

  // The only room for a gap may be in a pocket that lies between two rows.
  if roomy.close_up(longest).shortest(longest) is some(in_pocket) { return in_pocket }

  // A callout with no gap is better than none.
  (box, line)
}

// Returns a search of the whole canvas, in which the box may touch what's around it. It's none if
// there's nothing to point at, or the box is too large for the canvas.
fn tight_search(page: Page, request: Request) -> Search? {
  target = try page.scene.target_of(request.owner)
  (canvas, size) = (page.scene.canvas, request.size)
  in_corner = size.at(canvas.padding, canvas.padding)
  if not canvas.holds(in_corner) { return none }

  line_margin = page.scene.margin_for(request.owner, in_corner)
  rounding = rounding_share * max(canvas.width, canvas.height)
  lefts = starts_of(size.width + rounding, canvas.width, canvas.padding)
  tops = starts_of(size.height + rounding, canvas.height, canvas.padding)
  Search { page, request, target, lefts, tops, gap: 0.0, line_margin, rounding }
}

// Returns how far the box is kept from things, so that it still has its gap after rounding.
fn Search.clearance(self) -> F64 { @rounding + @gap }

// Returns a finer search, of just the places from which a line of this length could get there.
fn Search.close_up(self, longest: F64) -> Search {
  (center, size, reach) = (@target.center, @request.size, @target.radius + longest)
  lefts = @lefts.part_within(center.x - reach - size.width, center.x + reach)
  tops = @tops.part_within(center.y - reach - size.height, center.y + reach)
  Search { ..self, lefts, tops, step_count: close_steps }
}

fn starts_of(length: F64, side: F64, padding: F64) -> Interval {
  Interval { low: padding, high: max(padding, side - padding - length) }
}

// Returns the callout whose line costs least, of those whose line is shorter than the limit.
fn Search.shortest(self, limit: F64) -> (Rect, Line)? {
  size = @request.size
  centered = size.around(@target.center)
  columns = @lefts.stops(@step_count)
  var best: (Rect, Line)? = none
  var to_beat = F64.infinity()
  for top in @rows() {
    if @distance_to_row(top, @target.center) - @target.radius >= min(limit, to_beat) { break }

    for free in @free_lefts(top) {
      ends: List<F64> = [free.nearest_to(centered.left), free.low, free.high]
      for left in ends + columns.filter(column => free.has(column)) {
        box = size.at(left, top)
        line = @line_for(box, min(limit, to_beat)) else continue
        cost = @cost_of(line)
        if cost < to_beat {
          best = (box, line)

          // Rounding mustn't choose between places that are as good as each other, as around a rim.
          to_beat = cost - @rounding
        }
      }
    }
  }

  best
}

// Returns the tops to try, starting with those that are nearest to the target. Besides evenly
// spaced ones, they're level with the target, and just above and below each thing that's in the
// way.
fn Search.rows(self) -> List<F64> {
  height = @request.size.height

  // A row at just the clearance could be rounded to within it.
  offset = @clearance() + @rounding
  var tops: List<F64> = [@target.center.y - height / 2.0, @tops.low, @tops.high]
  for disc in @page.scene.discs {
    reach = disc.radius + offset
    tops.extend([disc.center.y - reach - height, disc.center.y + reach])
  }

  for _, mark in @page.marks {
    if mark.leader is not none {
      tops.extend([mark.box.top - offset - height, mark.box.bottom() + offset])
    }
  }

  (tops + @tops.stops(@step_count))
    .filter(top => @tops.has(top))
    .sorted_by(top => (top + height / 2.0 - @target.center.y).abs())
}

fn Search.distance_to_row(self, top: F64, point: Point) -> F64 {
  max(0.0, max(top - point.y, point.y - (top + @request.size.height)))
}

// Returns where the box's left can be in this row, with its gap from every disc and callout.
fn Search.free_lefts(self, top: F64) -> List<Interval> {
  var free = List<Interval>(), low = @lefts.low
  for obstacle in @obstacles(top).sorted_by(each => each.low) {
    high = min(obstacle.low - @request.size.width, @lefts.high)
    if low <= high { free.push(Interval { low, high }) }
    low = max(low, obstacle.high)
  }

  if low <= @lefts.high { free.push(Interval { low, high: @lefts.high }) }
  free
}

// Returns the stretches of a row that no part of the box can be in.
fn Search.obstacles(self, top: F64) -> List<Interval> {
  clearance = @clearance()
  var obstacles = List<Interval>()
  for disc in @page.scene.discs {
    (reach, distance) = (disc.radius + clearance, @distance_to_row(top, disc.center))
    if disc.radius > 0.0 and distance < reach {
      half = ((reach - distance) * (reach + distance)).sqrt()
      obstacles.push(Interval { low: disc.center.x - half, high: disc.center.x + half })
    }
  }

  row = Interval { low: top, high: top + @request.size.height }
  band = row.widened(clearance)
  for _, mark in @page.marks {
    Leader { line, margin } = mark.leader else continue
    if mark.box.top < band.high and band.low < mark.box.bottom() {
      obstacles.push(Interval {
        low: mark.box.left - clearance,
        high: mark.box.right() + clearance,
      })
    }

    // Even a box with no gap has to stay out of the other line's margin.
    from_line = max(clearance, margin + @rounding)
    if part_between(line, row.widened(from_line)) is some(part) {
      obstacles.push(part.widened(from_line))
    }
  }

  obstacles
}

// Returns the xs of the part of a line that's between two ys.
fn part_between(line: Line, band: Interval) -> Interval? {
  Line { from, to } = line
  if max(from.y, to.y) <= band.low or band.high <= min(from.y, to.y) { return none }
  if from.y == to.y {
    return Interval { low: min(from.x, to.x), high: max(from.x, to.x) }
  }

  (a, b) = (x_at(line, band.nearest_to(from.y)), x_at(line, band.nearest_to(to.y)))
  Interval { low: min(a, b), high: max(a, b) }
}

fn x_at(line: Line, y: F64) -> F64 {
  Line { from, to } = line
  from.x + (to.x - from.x) * ((y - from.y) / (to.y - from.y))
}

// A line costs its length. A name's costs more the nearer it ends to another rim, by up to
// `doubtful_gaps` gaps. A tight search has no gap, so there that's only a trace of rounding, and
// the shortest line wins wherever it ends.
fn Search.cost_of(self, line: Line) -> F64 {
  if @request.owner is :region(_) { return line.length() }

  most_doubt = doubtful_gaps * @clearance()
  var doubt = 0.0
  for disc in @page.scene.discs {
    if disc.radius > 0.0 and disc != @target {
      from_rim = ((line.to - disc.center).length() - disc.radius).abs()
      doubt = max(doubt, most_doubt - from_rim)
    }
  }

  line.length() + doubt
}

// Returns the shortest line from a box to the target, if it's under the limit. If something is in
// its way, one from a corner may still get past.
fn Search.line_for(self, box: Rect, limit: F64) -> Line? {
  direct = try @line_from(box.nearest_to(@target.center))
  if not (direct.length() < limit) { return none }
  if @allows(box, direct) { return direct }

  var best: Line? = none
  for corner in box.corners() {
    if corner == direct.from { continue }
    line = @line_from(corner) else continue
    if line.length() < (best?.length() else limit) and @allows(box, line) { best = line }
  }

  best
}

fn Search.line_from(self, from: Point) -> Line? {
  outward = try (from - @target.center).normalize()
  Line { from, to: @target.center + outward * @target.radius }
}

fn Search.allows(self, box: Rect, line: Line) -> Bool {
  @page.allows(@request, Mark { box, leader: Leader { line, margin: @line_margin } })
}
