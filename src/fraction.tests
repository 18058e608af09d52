type Bottom = Int where 1 <= it <= 240

fn ratio(top: Int, bottom: Int) -> Fraction {
  whole(top).over(whole(bottom)) else panic("the test divides by a positive number")
}

expect parse("78") == whole(78)
expect parse(each("2.5", "2.50", "5/2", "10/4", "2 1/2")) == ratio(5, 2)
expect parse(each("", "-1", "+1", "1/0", "1/", ".5", "1.", "1 2", "1/2/3", "1e3", "ten")) is none
expect "{ratio(5, 2)}, {ratio(-1, 3)}, {ratio(-7, 2)}, {ratio(0, 9)}" == "2 1/2, -1/3, -3 1/2, 0"
expect ratio(5, 2).negated() == ratio(-5, 2) and whole(0).negated() == whole(0)
expect ratio(-1, 2).floor() == whole(-1) and ratio(5, 2).floor() == whole(2)
expect ratio(3, 2).gcd(ratio(-9, 4)) == ratio(3, 4) and whole(0).gcd(whole(0)) == whole(0)

test "a number can outgrow 64 bits" {
  largest = whole(Int.max_value())
  expect largest.times(largest).text() == "85070591730234615847396907784232501249"
}

test "figures of any length are read and written exactly" {
  digits = "7".repeat(6000)
  expect parse(digits)?.text() == digits
  expect parse("0.{"0".repeat(59)}1")?.text() == "1/1{"0".repeat(60)}"
  expect parse("{digits} 1/{digits}")?.text() == "{digits} 1/{digits}"
}

test "large values are kept in lowest terms too" {
  zeros = "0".repeat(40)
  expect parse("2{zeros}/6{zeros}") == ratio(1, 3) and parse("6{zeros}/2{zeros}") == whole(3)
}

test "equal values are equal however they were made" (top: i16, bottom: Bottom, factor: Bottom) {
  value = ratio(top, bottom)
  expect ratio(Int(top) * factor, bottom * factor) == value
  expect value.plus(ratio(1, factor)).minus(ratio(1, factor)) == value
}

test "a printed value parses back" (top: u32, bottom: Bottom) {
  expect parse(ratio(top, bottom).text()) == ratio(top, bottom)
}
