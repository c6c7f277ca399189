// Bounds on a float. Rounding never reverses the order of two results, so an operation on the ends
// of an interval bounds what it gives for any number between them. The limits in the claims only
// rule out overflow.

pub data Interval { low: F64, high: F64 }

pub spec fn Interval.has(self, number: F64) -> Bool { @low <= number <= @high }

pub spec fn Interval.is_within(self, limit: F64) -> Bool { -limit <= @low <= @high <= limit }

pub fn Interval.times(self, factor: F64) -> Interval {
  proved require @is_within(1e12), factor.abs() <= 1e9

  claim result.is_within(1e22)
  claim every number: F64 {
    if @has(number) { result.has(number * factor) }
  }

  if factor < 0.0 {
    Interval { low: @high * factor, high: @low * factor }
  } else {
    Interval { low: @low * factor, high: @high * factor }
  }
}

pub fn Interval.plus(self, other: Interval) -> Interval {
  proved require @is_within(1e22), other.is_within(1e22)

  claim result.is_within(1e23)
  claim every a: F64, b: F64 {
    if @has(a) and other.has(b) { result.has(a + b) }
  }

  Interval { low: @low + other.low, high: @high + other.high }
}

pub fn Interval.minus(self, other: Interval) -> Interval {
  proved require @is_within(1e22), other.is_within(1e22)

  claim result.is_within(1e23)
  claim every a: F64, b: F64 {
    if @has(a) and other.has(b) { result.has(a - b) }
  }

  Interval { low: @low - other.high, high: @high - other.low }
}

pub fn Interval.widened(self, margin: F64) -> Interval {
  proved require @is_within(1e23), 0.0 <= margin <= 1e10

  claim result.is_within(1e24)
  claim every number: F64, less: F64 {
    if @has(number) and 0.0 <= less <= margin {
      result.has(number - less) and result.has(number + less)
    }
  }

  Interval { low: @low - margin, high: @high + margin }
}

pub fn Interval.distance_from_zero(self) -> F64 {
  proved require @is_within(1e23)

  claim result >= 0.0
  claim every number: F64 {
    if @has(number) { result <= number.abs() }
  }

  if @low > 0.0 { @low } else if @high < 0.0 { -@high } else { 0.0 }
}
