type Thirds = Int where 0 <= it <= 12
type Values = List<Thirds> where 1 <= it.size <= 3
type Entries = List<Values> where it.size <= 5

fn third(count: Int) -> Fraction { whole(count).over(whole(3)) else panic("3 is above zero") }
fn thirds(counts: Values) -> Choices { counts.map(count => third(count)) }

test "it gets as close as trying every combination does" (entries: Entries, totals: Values) {
  var sums: List<Int> = [0]
  for values in entries {
    sums = sums.flat_map(sum => values.map(value => sum + value))
  }

  gap = sums.flat_map(sum => totals.map(total => (sum - total).abs())).min() else panic("no sums")

  nearest = Set.of(totals).keys().filter(total => sums.any(sum => (sum - total).abs() == gap))

  tallies = closest(entries.map(values => thirds(values)), thirds(totals))
  expect tallies.map(found => found.total) == nearest.map(total => third(total))
  expect closest(entries.map(values => thirds(values)), thirds(totals), false)[0] == tallies[0]
  for found in tallies {
    expect found.sum().distance(found.total) == third(gap)
    expect found.is_exact() == (gap == 0)
  }
}

test "a near miss isn't exact" {
  nearly = fraction.parse("0.333333333333333333333333333333") else panic("it's a number")
  expect Tally { entries: [third(2), third(1)], total: whole(1) }.is_exact()
  expect not Tally { entries: [third(2), nearly], total: whole(1) }.is_exact()
}

test "many ambiguous entries don't need every combination to be tried" {
  expect closest(List.filled(200, thirds([3, 12])), [whole(500)])[0].is_exact()
}

test "no sum is passed over, even among tens of thousands" {
  entries = List.filled_by(15, bit => Choices([whole(0), whole(1 << bit)]))
  expect closest(entries, [whole(each(21845, 32767))])[0].is_exact()
}
