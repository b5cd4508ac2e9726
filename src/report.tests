import ./helpers { fraction }
import ./quantity { read_rate }

fn period(turns: u64, hours: u64) -> Text { period_text(fraction(turns, hours)) }

test period {
  7200, 1 => "1/2 second"
  3600, 1 => "1 second"
  61, 1   => "59 1/61 seconds"
  60, 1   => "1 minute"
  1, 1    => "1 hour"
  1, 12   => "12 hours"
  1, 24   => "1 day"
  1, 708  => "29 1/2 days"
}

type Term = u64 where it > 0

fn read_back(rate: Str) -> Fraction { read_rate(rate.words().list(), "turn") }

test "a rate reads back the same from each form that it's printed in" (top: Term, bottom: Term) {
  rate = fraction(top, bottom)
  expect read_back("1 turn per {period_text(rate)}") == rate
  for form in [some("{rate}"), rate.mixed_text(), rate.decimal_text()] {
    if form is some(number) { expect read_back("{number} turns per hour") == rate }
  }
}
