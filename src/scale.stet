// Maps values onto pixels, along one axis of a plot.

// Maps the values from `low` to `high` onto the pixels from `start` to `end`.
pub data Scale { low: F64, high: F64, start: F64, end: F64 } where low < high

pub fn Scale.at(self, value: F64) -> F64 {
  @start + (@end - @start) * (value - @low) / (@high - @low)
}

// Returns round values that are at least `gap` pixels apart.
pub fn Scale.ticks(self, gap: F64) -> List<F64> {
  least = (@high - @low) * gap / (@end - @start).abs()
  power = F64(10).pow(least.log10().floor())
  step = [power, 2 * power, 5 * power].first_where(step => step >= least) else (10 * power)

  var ticks = List<F64>(), count = (@low / step).ceil()
  while count * step <= @high {
    ticks.push(count * step)
    count += 1
  }

  ticks
}
