// Reads the notation's numbers, and its rates, such as "1 turn per 12 hours".
import big { Nat }
import system
import ./fraction { Fraction, Positive }
import ./ratio { Ratio, multiply_sides, substitute }

pub table Unit | seconds: u64 {
  second       | 1
  minute       | 60
  hour         | 3600
  day          | 86400
}

// For claims. It doesn't use the table above, so that a slip there is caught.
pub spec fn Unit.hours(self) -> Ratio {
  match self {
    :second => Ratio { top: 1, bottom: 60 * 60 }
    :minute => Ratio { top: 1, bottom: 60 }
    :hour => Ratio.whole(1)
    :day => Ratio.whole(24)
  }
}

pub fn Unit.in_hours(self) -> Fraction {
  claim result.exact().equals(@hours())

  Fraction.of(@seconds).over(Fraction.of(Unit.hour.seconds))
}

// What's wrong with a line, in words for the repairer.
pub data Misread { message: Text }

pub fn misread(take message: Text) -> Misread { Misread { message } }

pub fn read_whole(word: Str) -> Positive? {
  claim if result is some(number) { number.value() == value_of_digits(word, 10) }

  Positive.of(try Nat.parse_decimal(word, system.no_limit))
}

// The word is "12", "1/12" or "29.5", and has exactly this value.
pub spec fn spells(word: Str, number: Fraction) -> Bool {
  opaque
  Ratio { top, bottom } = number.exact()
  match (word.cut('/'), word.cut('.')) {
    ((above, some(below)), _) =>
      top * value_of_digits(below, 10) == value_of_digits(above, 10) * bottom
    (_, (whole, some(places))) =>
      top * big.power(10, places.size) == value_of_digits(whole + places, 10) * bottom
    else => top == value_of_digits(word, 10) * bottom
  }
}

// Returns none unless the word is a number above zero.
fn read_number(word: Str) -> Fraction? {
  claim if result is some(number) { spells(word, number) }

  if word.cut('/') is (top, some(bottom)) {
    return Fraction(try read_whole(top), try read_whole(bottom))
  }

  (whole, some(places)) = word.cut('.') else return Fraction.whole(try read_whole(word))
  if places.is_empty() { return none }
  Fraction(try read_whole(whole + places), Nat.from_u64(10).pow(places.size))
}

// The words are a whole number above zero and a fraction between zero and one, and this is their
// sum.
spec fn spell_mixed(whole: Str, part: Str, number: Fraction) -> Bool {
  opaque
  (above, some(below)) = part.cut('/') else return false
  units = value_of_digits(whole, 10)
  (top, bottom) = (value_of_digits(above, 10), value_of_digits(below, 10))
  units > 0
    and 0 < top < bottom
    and number.exact().equals(Ratio.whole(units).plus(Ratio { top, bottom }))
}

// Returns none unless the words are a mixed number, such as "12 3/14".
fn read_mixed(whole: Str, part: Str) -> Fraction? {
  claim if result is some(number) { spell_mixed(whole, part, number) }

  (above, some(below)) = part.cut('/') else return none
  (units, top, bottom) = (try read_whole(whole), try read_whole(above), try read_whole(below))
  if top.compare(bottom) >= 0 { return none }
  Fraction(units.mul(bottom).add(top), bottom)
}

pub spec fn names(word: Str, unit: Unit) -> Bool { word == unit.name or word == unit.name + "s" }

fn read_unit(word: Str) -> Unit {
  claim if succeeds { names(word, result) }

  Unit.from_name(word.trim_suffix("s"))
    else fail misread("expected second, minute, hour or day, but found '{word}'")
}

// The words are like "3 turns per hour" or "3 1/2 turns per 2 seconds", and that's exactly `rate`
// in an hour.
pub spec fn state_rate(words: [Str], rate: Fraction) -> Bool {
  any per in 2..words.size - 1 {
    words[per] == "per"
      and state_parts(words[..per - 1], words[per + 1..words.size - 1], words[words.size - 1], rate)
  }
}

spec fn state_parts(
  amount_words: [Str],
  length_words: [Str],
  unit_word: Str,
  rate: Fraction,
) -> Bool {
  any amount: Fraction, length: Fraction, unit: Unit {
    state_number(amount_words, amount)
      and (if length_words.size > 0 {
        state_number(length_words, length)
      } else {
        length.exact() == Ratio.whole(1)
      })
      and names(unit_word, unit)
      and is_hourly(rate, amount, length, unit)
  }
}

spec fn state_number(words: [Str], number: Fraction) -> Bool {
  match words {
    [word] => spells(word, number)
    [whole, part] => spell_mixed(whole, part, number)
    else => false
  }
}

pub spec fn is_hourly(rate: Fraction, amount: Fraction, length: Fraction, unit: Unit) -> Bool {
  opaque
  rate.exact().times(length.exact().times(unit.hours())).equals(amount.exact())
}

// Reads a rate of turns or of beats, as `noun` says, and returns how many there are in an hour.
pub fn read_rate(words: [Str], noun: Str) -> Fraction {
  claim if succeeds { state_rate(words, result) }

  parts = split_rate(words, noun)
    else fail misread("expected a rate, such as '60 {noun}s per hour' or '1 {noun} per 2 seconds'")

  // This order decides which mistake is reported, if there are several.
  length = read_numeral(parts.length)
  unit = read_unit(parts.unit)
  amount = read_numeral(parts.amount)
  per_hour(amount, length, unit)
}

// "3 turns per 2 seconds" has an amount of 3, and a length of 2.
data RateParts { amount: Numeral, length: Numeral, unit: Str }

// Returns none unless the words have the shape of a rate.
fn split_rate(words: [Str], noun: Str) -> RateParts? {
  claim if result is some(parts) {
    any at in 2..words.size - 1 {
      words[at] == "per"
        and parts.amount.stands_for(words[..at - 1])
        and parts.length.stands_for(words[at + 1..words.size - 1])
        and parts.unit == words[words.size - 1]
    }
  }

  per = match words {
    [_, _, "per", _, ..] => 2
    [_, _, _, "per", _, ..] => 3
    else => return none
  }

  if words[per - 1].trim_suffix("s") != noun { return none }
  last = words.size - 1
  RateParts {
    amount: try numeral_in(words[..per - 1]),
    length: try numeral_in(words[per + 1..last]),
    unit: words[last],
  }
}

// Either of a rate's numbers. Any single word has the right shape for one, so it's left unread
// until the rest of the rate's shape has been checked.
type Numeral = unread(Str) | known(Fraction)

spec fn Numeral.stands_for(self, words: [Str]) -> Bool {
  match self {
    :unread(word) => words is [only] and only == word
    :known(number) if words.size == 0 => number.exact() == Ratio.whole(1)
    :known(number) => state_number(words, number)
  }
}

// Returns none unless the words have the shape of a number. One that's left out is 1.
fn numeral_in(words: [Str]) -> Numeral? {
  claim if result is some(numeral) { numeral.stands_for(words) }

  match words {
    [] => :known(Fraction.of(1))
    [word] => :unread(word)
    [whole, part] => :known(try read_mixed(whole, part))
    else => none
  }
}

fn read_numeral(numeral: Numeral) -> Fraction {
  claim if succeeds and numeral is :unread(word) { spells(word, result) }

  match numeral {
    :known(number) => number
    :unread(word) => read_number(word) else fail misread(
      "expected a number above zero, such as 12, 1/12 or 29.5, but found '{word}'"
    )
  }
}

fn per_hour(amount: Fraction, length: Fraction, unit: Unit) -> Fraction {
  claim is_hourly(result, amount, length, unit)

  in_hours = unit.in_hours()
  hours = length.times(in_hours)
  rate = amount.over(hours)
  proof {
    exact = length.exact().times(unit.hours())
    multiply_sides(length.exact(), length.exact(), in_hours.exact(), unit.hours())
    multiply_sides(rate.exact(), rate.exact(), hours.exact(), exact)
    substitute(rate.exact().times(hours.exact()), rate.exact().times(exact), amount.exact())
  }

  rate
}
