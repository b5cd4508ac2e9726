import big { Nat }
import ./fraction { Fraction }

const sample = """
  # Two arbors.
  arbor a: wheel 60
  arbor b: pinion 8, wheel 30  # the last

  mesh a.wheel b.pinion
  escape b.wheel
  hand minute on a
  drive a anticlockwise 2 turns per hour
  """

fn gear(name: Str, arbor: Size, teeth: u64) -> Gear {
  Gear { name, arbor, teeth: :known(Nat.from_u64(teeth)) }
}

test "every statement is read" {
  expect read_train(sample) == Train {
    arbors: ["a", "b"],
    meshes: [Mesh { first: gear("a.wheel", 0, 60), second: gear("b.pinion", 1, 8) }],
    drive: Drive { arbor: 0, direction: :anticlockwise, turns_per_hour: Fraction.of(2) },
    escape_wheel: gear("b.wheel", 1, 30),
    hands: [Hand { name: "minute", arbor: 0 }],
  }
}

test "spacing, line endings and a byte-order mark make no difference" {
  (from, to) = each(
    (" ", " \t "),
    ("\n", "\r\n"),
    (", ", ","),
    (": ", " :"),
    ("# Two", "\u{feff}# Two"),
    ("anti", "counter"),
  )
  expect read_train(sample.replace(from, to)) == read_train(sample)
}

// The white space that moves along a line, or else the white space that moves to a new one.
fn white_space(is_horizontal: Bool) -> List<Text> {
  var found = List<Text>()
  for code in 0..=0xffff {
    c = Char.of(u32(code)) else continue
    is_gap = c == '\t' or unicode.category(c) is :space_separator
    if c.is_space() and is_gap == is_horizontal { found.push("{c}") }
  }

  found
}

const gaps: List<Text> = white_space(true)
const endings: List<Text> = white_space(false) + ["\r\n"]

// How one line is set out. `gap` and `ending` choose from the lists above.
data Layout { gap: u8, is_indented: Bool, has_comment: Bool, ending: u8 }

fn Layout.apply(self, line: Str) -> Text {
  gap = gaps[Int(@gap) % gaps.size]
  indent = if @is_indented { " " } else { "" }
  comment = if @has_comment { "# hand extra on b" } else { "" }
  "{indent}{line}{comment}".replace(" ", gap) + endings[Int(@ending) % endings.size]
}

test "every line is read and counted, however it's set out" (layouts: [Layout; 7]) {
  var text = ""
  for index, line in sample.lines().filter(line => line != "") {
    text.add(layouts[index].apply(line))
  }

  expect read_train(text) == read_train(sample)
  expect read_train(text + "oops") fails Mistake { line: some(8), .. }
}

test "a name may be in any language" {
  expect read_train(sample + "\narbor 2e_renvoi: roue-d-échappement 9").arbors.last() == "2e_renvoi"
}

test "a name may have accents and vowel signs that are characters of their own" {
  // French, Hindi, Thai and Persian.
  name = each("e\u{301}chappement", "घंटा", "ชั่วโมง", "ثانیه\u{200c}شمار")
  expect complaint("arbor {name}: {name} 9\nhand {name} on {name}") == "accepted"
}

// The first and the last character of each range that has this Unicode property.
fn examples_of(property: Str) -> List<Char> {
  ends = unicode.property_ranges(property) else panic("Unicode has this property")
  ends.filter_map(code => Char.of(u32(code)))
}

test "whatever words are spelled with can be in a name, composed or not" {
  for c in examples_of(each("Letter", "Mark", "Decimal_Number", "Join_Control")) {
    name = "x{c}"
    train = read_train("{sample}\narbor {name}: w 9\nhand h on {unicode.nfd(name)}")
    expect train.hands.last()?.arbor == 2
    expect unicode.nfd(train.arbors[2]) == unicode.nfd(name)
  }
}

test "other signs and control characters can't be in a name" {
  for c in examples_of(each("Punctuation", "Symbol", "Control", "Bidi_Control")) {
    if c is '_' | '-' { continue }
    expect complaint("arbor x{c}y: w 9") != "accepted"
  }
}

// What's said about a line that's added after the sample's arbors.
fn complaint(line: Str) -> Text {
  _ = read_train(sample.replace("\n\n", "\n{line}\n")) catch e {
    return "{e.line else 0}: {e.message}"
  }

  "accepted"
}

test complaint {
  "gear c"                                   => "4: a line begins with one of arbor, mesh, escape, hand, drive, want, but found 'gear'"
  "Arbor c: wheel 8"                         => "4: a line begins with one of arbor, mesh, escape, hand, drive, want, but found 'Arbor'"
  "hand hour on A"                           => "4: there's no arbor named 'A' above this line"
  "hand hour on c\ngear c"                   => "4: there's no arbor named 'c' above this line"
  "arbor c wheel 8"                          => "4: expected a line like 'arbor centre: pinion 8, wheel 60'"
  "arbor c: wheel 8 pinion 6"                => "4: expected a line like 'arbor centre: pinion 8, wheel 60'"
  "arbor c d: wheel 8"                       => "4: expected a line like 'arbor centre: pinion 8, wheel 60'"
  "arbor c:"                                 => "4: expected a line like 'arbor centre: pinion 8, wheel 60'"
  "arbor a: wheel 8"                         => "4: there's already an arbor named a"
  "arbor c: wheel 8, wheel 9"                => "4: there's already a gear named c.wheel"
  "arbor c.d: wheel 8"                       => "4: a name has only letters, digits, _ and -, but found 'c.d'"
  "arbor c: wheel 0"                         => "4: a tooth count is a whole number above zero or ?, but found '0'"
  "arbor c: wheel -8"                        => "4: a tooth count is a whole number above zero or ?, but found '-8'"
  "arbor c: wheel 7.5"                       => "4: a tooth count is a whole number above zero or ?, but found '7.5'"
  "arbor c: wheel 7 1/2"                     => "4: expected a line like 'arbor centre: pinion 8, wheel 60'"
  "mesh a.wheel"                             => "4: expected a line like 'mesh centre.wheel third.pinion'"
  "mesh a b"                                 => "4: expected an arbor and its gear, such as centre.wheel, but found 'a'"
  "mesh a.wheel c.pinion"                    => "4: there's no arbor named 'c' above this line"
  "mesh a.pinion b.wheel"                    => "4: the arbor a has no gear named 'pinion'"
  "mesh b.pinion b.wheel"                    => "4: b.pinion and b.wheel are on one arbor, so they can't mesh"
  "escape a.wheel"                           => "6: the escape wheel is already a.wheel"
  "hand hour a"                              => "4: expected a line like 'hand minute on centre'"
  "hand minute on b"                         => "7: there's already a hand named minute"
  "drive a left 1 turn per hour"             => "4: expected clockwise or anticlockwise, but found 'left'"
  "drive b clockwise 1 turn per hour"        => "8: only one arbor's speed can be given"
  "arbor c: wheel ?, pinion ?"               => "4: only one count can be ?, and c.wheel's already is; give c.pinion a range, such as 6..12"
  "arbor c: a 6..12, b ?, c 8..9, d ?"       => "4: only one count can be ?, and c.b's already is; give c.d a range, such as 6..12"
  "arbor c: wheel 6..12"                     => "0: c.wheel can't be solved without a rate; add a line like 'want 3600 beats per hour'"
  "arbor c: wheel 12..6"                     => "4: a range has its lower end first, but found '12..6'"
  "arbor c: wheel 6 .. 12"                   => "4: expected a line like 'arbor centre: pinion 8, wheel 60'"
  "arbor c: a 1..100, b 101..10100, c 8..8, d ?\nwant 1 beat per hour" => "accepted"
  "arbor c: a 1..101\narbor d: b 100..10000" => "5: the ranges' sizes multiply to 1000001, and the limit is 1,000,000"
  "arbor c: a 1..18446744073709551617"       => "4: the ranges' sizes multiply to 18446744073709551617, and the limit is 1,000,000"
  "arbor c: wheel ?"                         => "0: c.wheel can't be solved without a rate; add a line like 'want 3600 beats per hour'"
  "want 1 beat per second\nwant 2 beats per second" => "5: there's already a want for the beat rate"
  "hand h on a\nwant h hand 1 turn per day\nwant h hand 1 turn per day" => "6: there's already a want for the h hand's rate"
  "hand h on a\nhand i on a\nwant h hand 1 turn per day\nwant i hand 1 turn per day" => "accepted"
  "want hour hand 1 turn per day"            => "4: there's no hand named 'hour' above this line"
  "want 3600"                                => "4: expected a rate, such as '60 beats per hour' or '1 beat per 2 seconds'"
}

test "both ends of a range are whole numbers above zero" {
  word =
    each("0..8", "6..0", "6..", "..12", "..", "6...12", "6..9..12", "6.5..12", "6..?", "-6..12")
  expect complaint("arbor c: wheel {word}")
    == "4: a range is two whole numbers above zero, such as 6..12, but found '{word}'"
}

test "a train needs a drive and an escape wheel" {
  expect read_train("") fails Mistake {
    line: none,
    message: "no speed is given; add a line like 'drive centre clockwise 1 turn per hour'",
  }

  expect read_train(sample.replace("escape", "#")) fails Mistake {
    line: none,
    message: "no escape wheel is named; add a line like 'escape scape.wheel'",
  }
}
