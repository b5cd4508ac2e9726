import big { Nat }

fn period(turns: u64, hours: u64) -> Text {
  period_text(Fraction(Nat.from_u64(turns), Nat.from_u64(hours)))
}

test period {
  7200, 1 => "1/2 second"
  3600, 1 => "1 second"
  61, 1   => "59 1/61 seconds"
  60, 1   => "1 minute"
  1, 1    => "1 hour"
  1, 12   => "12 hours"
  1, 24   => "1 day"
  1, 708  => "29 1/2 days"
}
