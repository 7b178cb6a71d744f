// A stretch of one axis.

pub data Interval { low: F64, high: F64 }

pub type StepCount = Size where it > 0

pub fn Interval.has(self, at: F64) -> Bool { @low <= at <= @high }
pub fn Interval.nearest_to(self, at: F64) -> F64 { max(@low, min(at, @high)) }

pub fn Interval.widened(self, extra: F64) -> Interval {
  Interval { low: @low - extra, high: @high + extra }
}

pub fn Interval.part_within(self, low: F64, high: F64) -> Interval {
  Interval { low: @nearest_to(low), high: @nearest_to(high) }
}

// Returns the points that cut it into this many equal steps.
pub fn Interval.stops(self, count: StepCount) -> List<F64> {
  List.filled_by(count - 1, i => @low + (@high - @low) * F64(i + 1) / F64(count))
}
