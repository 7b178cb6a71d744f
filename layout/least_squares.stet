// Moves some points to make a sum of squares small, by the Levenberg-Marquardt method.

// As a private function, `minimize` is proved not to panic for just the closures that it's given.
part of refine

// How fast a residual grows as one point moves along each axis.
data Slope { point: Size, rate: Point }

// A number that should be 0. Slopes for the same point add up.
data Residual { value: F64, slopes: List<Slope> = [] }

spec fn only_move(residuals: [Residual], point_count: Int) -> Bool {
  every residual in residuals {
    every slope in residual.slopes { slope.point < point_count }
  }
}

const max_steps = 100

// By now a step is too short to matter, so the points are at a minimum or a kink.
const max_damping = 1e8

fn sum_of_squares(residuals: [Residual]) -> F64 {
  math.sum_of(residuals, residual => residual.value * residual.value)
}

// Returns points that are no worse than those it was given. It stops once a step gains next to
// nothing, compared both with what's left and with the smallest sum that matters to the caller.
fn minimize(
  take start: List<Point>,
  smallest: F64,
  residuals_at: fn([Point]) -> List<Residual>,
) -> List<Point> {
  var points = start, damping = 0.1
  var residuals = residuals_at(points)
  for _ in 0..max_steps {
    step = damped_step(residuals, points.size, damping)
    moved = List.filled_by(points.size, i => points[i] + step[i])
    moved_residuals = residuals_at(moved)
    left = sum_of_squares(moved_residuals)
    gain = sum_of_squares(residuals) - left
    if gain > 0.0 {
      points = moved
      residuals = moved_residuals
      damping /= 3.0
      if gain < 1e-6 * min(left, smallest) { break }
    } else {
      damping *= 8.0
      if damping > max_damping { break }
    }
  }

  points
}

// Solves (JᵀJ + damping) step = -Jᵀr by conjugate gradients, where J is the slopes and r the
// values.
fn damped_step(residuals: [Residual], size: Size, damping: F64) -> List<Point> {
  proved require only_move(residuals, size)

  claim result.size == size

  var step = List.filled(size, vec2(0.0, 0.0))
  var remainder = List.filled(size, vec2(0.0, 0.0))
  for residual in residuals { residual.spread(-residual.value, edit remainder) }

  var direction = copy remainder
  var error = dot(remainder, remainder)
  small_enough = error * 1e-12
  for _ in 0..2 * size {
    if error <= small_enough { break }
    var effect = direction.map(part => part * damping)
    for residual in residuals {
      residual.spread(residual.change_along(direction), edit effect)
    }

    length = error / dot(direction, effect)
    for i in 0..size {
      step[i] += direction[i] * length
      remainder[i] -= effect[i] * length
    }

    previous = replace(edit error, dot(remainder, remainder))
    for i in 0..size {
      direction[i] = remainder[i] + direction[i] * (error / previous)
    }
  }

  step
}

fn Residual.change_along(self, moves: [Point]) -> F64 {
  proved require every slope in @slopes { slope.point < moves.size }

  math.sum_of(@slopes, slope => slope.rate.dot(moves[slope.point]))
}

fn Residual.spread(self, amount: F64, edit totals: [Point]) {
  proved require every slope in @slopes { slope.point < totals.size }

  for slope in @slopes { totals[slope.point] += slope.rate * amount }
}

fn dot(a: [Point], b: [Point]) -> F64 {
  proved require a.size == b.size

  math.sum_of_pairs(a, b, (p, q) => p.dot(q))
}
