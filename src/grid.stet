// For proofs only. Over a common denominator, sums of fractions are sums of whole numbers.
import ./fraction { Fraction }

// The multiples of 1 / bottom.
pub spec data Grid { bottom: Int }

// How many steps of the grid make the value.
pub spec fn Grid.count(self, value: Fraction) -> Int {
  opaque

  value.top() * @bottom / value.bottom()
}

pub spec fn Grid.count_all(self, values: [Fraction]) -> Int { values.sum(value => @count(value)) }

pub spec fn Grid.has(self, value: Fraction) -> Bool {
  opaque

  @bottom > 0 and value.is_ratio(@count(value), @bottom)
}

pub proof fn has_ratio(grid: Grid, value: Fraction, count: Int) {
  require grid.bottom > 0, value.is_ratio(count, grid.bottom)
  claim grid.has(value) and grid.count(value) == count
}

pub proof fn has_divisor(grid: Grid, value: Fraction) {
  require grid.bottom > 0, grid.bottom % value.bottom() == 0
  claim grid.has(value)

  has_ratio(grid, value, value.top() * (grid.bottom / value.bottom()))
}

pub proof fn has_sum(grid: Grid, a: Fraction, b: Fraction, sum: Fraction) {
  require grid.has(a), grid.has(b)
  require sum.is_ratio(a.top() * b.bottom() + b.top() * a.bottom(), a.bottom() * b.bottom())
  claim grid.has(sum) and grid.count(sum) == grid.count(a) + grid.count(b)

  has_ratio(grid, sum, grid.count(a) + grid.count(b))
}

pub proof fn has_difference(grid: Grid, a: Fraction, b: Fraction, difference: Fraction) {
  require grid.has(a), grid.has(b)
  require difference.is_ratio(a.top() * b.bottom() - b.top() * a.bottom(), a.bottom() * b.bottom())
  claim grid.has(difference) and grid.count(difference) == grid.count(a) - grid.count(b)

  has_ratio(grid, difference, grid.count(a) - grid.count(b))
}
