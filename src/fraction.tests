import ./helpers { fraction }

type Small = u64 where 1 <= it <= 1000

fn plain_text(top: u64, bottom: u64) -> Text {
  factor = Int(top).gcd(Int(bottom))
  if Int(bottom) == factor { return "{Int(top) / factor}" }
  "{Int(top) / factor}/{Int(bottom) / factor}"
}

test "products and quotients are in lowest terms" (a: Small, b: Small, c: Small, d: Small) {
  expect "{fraction(a, b).times(fraction(c, d))}" == plain_text(a * c, b * d)
  expect "{fraction(a, b).over(fraction(c, d))}" == plain_text(a * d, b * c)
}

test "numbers past 64 bits stay exact" {
  large = fraction(10_000_000_000_000_000_001, 3)
  square = large.times(large)
  expect "{square}" == "100000000000000000020000000000000000001/9"
  expect square.over(large).equals(large)
  expect not large.equals(fraction(10_000_000_000_000_000_000, 3))
}

test "only a whole number converts to one" {
  expect fraction(120, 2).to_whole() == Nat.from_u64(60)
  expect fraction(121, 2).to_whole() is none
  expect fraction(1, 2).to_whole() is none
}

test "a mixed number has both a whole part and a remainder" {
  expect fraction(30, 4).mixed_text() == "7 1/2"
  expect fraction(1, 2).mixed_text() is none
  expect fraction(8, 2).mixed_text() is none
}

fn as_decimal(top: u64, bottom: u64) -> Text { fraction(top, bottom).decimal_text() else "endless" }

test as_decimal {
  10800, 1      => "10800"
  216, 5        => "43.2"
  12, 25        => "0.48"
  100_001, 1000 => "100.001"
  21, 14        => "1.5"
  1, 1 << 40    => "0.0000000000009094947017729282379150390625"
  1, 3          => "endless"
  1, 3 << 40    => "endless"
}

test "a decimal is the one that long division gives" (top: Small) {
  for bottom in u64(1)..=130 {
    var text = "{top / bottom}.", remainder = top % bottom
    while remainder > 0 and text.size < 30 {
      text.add("{10 * remainder / bottom}")
      remainder = 10 * remainder % bottom
    }

    expect as_decimal(top, bottom) == if remainder > 0 { "endless" } else { text.trim_suffix(".") }
  }
}
