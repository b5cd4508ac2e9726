// Reads the notation's numbers, and its rates, such as "1 turn per 12 hours".
import big { Nat }
import system
import ./fraction { Fraction, Positive }
import ./ratio { Ratio }

pub table Unit | seconds: u64 {
  second       | 1
  minute       | 60
  hour         | 3600
  day          | 86400
}

// For claims. It doesn't use the table above, so that a slip there is caught.
pub spec fn Unit.hours(self) -> Ratio {
  match self {
    :second => Ratio { top: 1, bottom: 60 * 60 }
    :minute => Ratio { top: 1, bottom: 60 }
    :hour => Ratio.whole(1)
    :day => Ratio.whole(24)
  }
}

pub fn Unit.in_hours(self) -> Fraction {
  claim result.exact().equals(@hours())

  Fraction.of(@seconds).over(Fraction.of(Unit.hour.seconds))
}

// What's wrong with a line, in words for the repairer.
pub data Misread { message: Text }

pub fn misread(take message: Text) -> Misread { Misread { message } }

pub fn read_whole(word: Str) -> Positive? {
  Positive.of(try Nat.parse_decimal(word, system.no_limit))
}

// Reads "12", "1/12" or "29.5", if it's more than zero.
fn read_number(word: Str) -> Fraction? {
  if word.cut('/') is (top, some(bottom)) {
    return Fraction(try read_whole(top), try read_whole(bottom))
  }

  (whole, some(places)) = word.cut('.') else return Fraction.whole(try read_whole(word))
  if places.is_empty() { return none }
  Fraction(try read_whole(whole + places), Nat.from_u64(10).pow(places.size))
}

fn read_amount(word: Str) -> Fraction {
  read_number(word)
    else fail misread("expected a number above zero, such as 12, 1/12 or 29.5, but found '{word}'")
}

fn read_unit(word: Str) -> Unit {
  Unit.from_name(word.trim_suffix("s"))
    else fail misread("expected second, minute, hour or day, but found '{word}'")
}

// Reads a rate of turns or of beats, as `noun` says, and returns how many there are in an hour.
pub fn read_rate(words: [Str], noun: Str) -> Fraction {
  expected = misread("expected a rate, such as '60 {noun}s per hour' or '1 {noun} per 2 seconds'")
  [amount, counted, "per", ..] = words else fail expected
  if counted.trim_suffix("s") != noun { fail expected }
  hours = match words[3..] {
    [unit] => read_unit(unit).in_hours()
    [length, unit] => read_amount(length).times(read_unit(unit).in_hours())
    else => fail expected
  }

  read_amount(amount).over(hours)
}
