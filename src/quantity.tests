fn turns(text: Str) -> Text { "{read_rate(text.words().list(), "turn")}" }

test turns {
  "1 turn per hour"                          => "1"
  "1 turn per 12 hours"                      => "1/12"
  "2/24 turns per hour"                      => "1/12"
  "1 turn per minute"                        => "60"
  "3 turns per 2 seconds"                    => "5400"
  "1 turn per 29.5 days"                     => "1/708"
  "0.10 turns per hour"                      => "1/10"
  "1 turn per 1 1/2 hours"                   => "2/3"
  "3600 2/4 turns per hour"                  => "7201/2"
  "2 1/3 turns per 1 1/6 minutes"            => "120"
  "1 1/100000000000000000000 turns per hour" => "100000000000000000001/100000000000000000000"
  ".5 turns per 1/3 hour"                    => "3/2"
  "1.00000000000000000000001 turns per hour" => "100000000000000000000001/100000000000000000000000"
}

test "a number is plain digits, and more than zero" {
  word = each(
    "0",
    "0.0",
    "0/3",
    "3/0",
    "-1",
    "+1",
    "1e3",
    "1,000",
    "1.",
    ".",
    "1/",
    "1/2/3",
    "1.2.3",
    "1.5/2",
  )
  problem = misread("expected a number above zero, such as 12, 1/12 or 29.5, but found '{word}'")
  expect turns("{word} turns per hour") fails problem
  expect turns("1 turn per {word} hours") fails problem
}

test "a mixed number is a whole number above zero, and a fraction between zero and one" {
  number = each(
    "12 3/2",
    "12 2/2",
    "0 1/2",
    "12.5 1/2",
    "3 600",
    "12 0/2",
    "12 1/0",
    "12 0.5",
    "12.0 1/2",
    "12/1 1/2",
    "1/2 12",
    "12 -1/2",
    "12 1/2/3",
    "12 1 /2",
    "1 2 1/2",
    "12 1/2 1/4",
  )
  problem = misread("expected a rate, such as '60 turns per hour' or '1 turn per 2 seconds'")
  expect turns("{number} turns per hour") fails problem
  expect turns("1 turn per {number} hours") fails problem
}

test "a rate names what it counts, and a unit of time" {
  text = each(
    "",
    "1",
    "1 turn",
    "1 turn per",
    "1 beat per hour",
    "1 turn an hour",
    "1 1/2",
    "1 1/2 per hour",
    "1 1/2 turns per",
    "1 1/2 beats per hour",
  )
  expect turns(text) fails Misread {
    message: "expected a rate, such as '60 turns per hour' or '1 turn per 2 seconds'",
  }

  expect turns("1 turn per week") fails Misread {
    message: "expected second, minute, hour or day, but found 'week'",
  }
}

test "a rate is checked for its shape, then its length, its unit and its amount" {
  shape = "expected a rate, such as '60 turns per hour' or '1 turn per 2 seconds'"
  number = "expected a number above zero, such as 12, 1/12 or 29.5, but found"
  unit = "expected second, minute, hour or day, but found"
  (text, message) = each(
    ("x beats per y weeks", "{shape}"),
    ("12 3/2 turns per y weeks", "{shape}"),
    ("x turns per 12 3/2 weeks", "{shape}"),
    ("1 1/2 per per hour", "{shape}"),
    ("x turns per y weeks", "{number} 'y'"),
    ("1 1/2 turns per y weeks", "{number} 'y'"),
    ("x turns per per hour", "{number} 'per'"),
    ("x turns per week", "{unit} 'week'"),
    ("x turns per 2 weeks", "{unit} 'weeks'"),
    ("x turns per 1 1/2 weeks", "{unit} 'weeks'"),
    ("x turns per 1 1/2 hours", "{number} 'x'"),
    ("per turns per hour", "{number} 'per'"),
  )
  problem = misread(message)
  expect turns(text) fails problem
}
