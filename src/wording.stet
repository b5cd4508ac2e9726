// What the words of a report or a refusal have to be, for the claims of the code that writes them.
// It shares none of that code's phrases, so that one slip can't change both.
import unicode
import ./counts { CountSet, Counts }
import ./daily { DailyRate }
import ./fraction { Fraction, Positive }
import ./limit { Extreme, is_beyond, is_limit }
import ./lost { LostGear }
import ./need { Need }
import ./product { Dependence, Product }
import ./quantity { Unit }
import ./rate { Rate }
import ./ratio { Ratio }
import ./reading { Reading }
import ./refusal { NothingFits }
import ./running { runs_fast, runs_only_with }
import ./train { Direction, Hand, Subject, Train, Wanted }

// The text is the whole report: any verdict, the beat rate, and a table of any hands.
pub spec fn is_report(text: [u8], train: Train, reading: Reading) -> Bool {
  opaque
  any verdict: Text, beats: Text, hands: Text {
    text == verdict + "Beats per hour: " + beats + "\n" + hands
      and (if train.wanted.is_empty() {
        verdict == ""
      } else {
        is_verdict(verdict, train, reading)
      })
      and is_beat_rate(beats, reading)
      and (if train.hands.is_empty() {
        hands == ""
      } else {
        is_hands_table(hands, train.hands, reading)
      })
  }
}

pub spec fn is_verdict(text: [u8], train: Train, reading: Reading) -> Bool {
  opaque
  set = reading.sets.first() else return false
  any outcome: Text {
    is_outcome(outcome, train, reading)
      and text == lines_of_unsolved(train, set, set.size) + outcome + "\n"
  }
}

pub spec fn is_outcome(text: [u8], train: Train, reading: Reading) -> Bool {
  opaque
  if not reading.has_counts() { return are_comparisons(text, train, reading) }
  if reading.sets is [only] {
    return text == lines_of_solved(train.lost_gears, only, only.size)
  }

  is_sets_table(text, train.lost_gears, reading.sets)
}

// A line for each gear before `end` that has no count.
pub spec fn lines_of_unsolved(train: Train, set: [Positive?], end: Int) -> [u8] {
  gear = train.lost_gears.get(end - 1) else return ""
  earlier = lines_of_unsolved(train, set, end - 1)
  if set.get(end - 1) is not some(none) { return earlier }
  rates = if train.wanted is [only] { rate_name(only.subject) } else { "rates wanted" }
  earlier + "Unsolved: " + gear.name + " has no effect on the " + rates + ".\n"
}

// A line for each gear before `end` that has a count.
pub spec fn lines_of_solved(gears: [LostGear], set: [Positive?], end: Int) -> [u8] {
  gear = gears.get(end - 1) else return ""
  earlier = lines_of_solved(gears, set, end - 1)
  some(some(count)) = set.get(end - 1) else return earlier
  noun = if count.value() == 1 { " tooth" } else { " teeth" }
  earlier + "Solved: " + gear.name + " needs " + decimal(count.value()) + noun + ".\n"
}

pub spec fn is_sets_table(text: [u8], gears: [LostGear], sets: [CountSet]) -> Bool {
  opaque
  first = sets.first() else return false
  any rows: List<List<Text>> {
    rows.size == 1 + sets.size
      and rows[0] == names_with_counts(gears, first, first.size)
      and (every index, set in sets { is_set_row(rows[1 + index], set) })
      and unicode.format_table(rows, []) returns _
      and text == decimal(sets.size) + " sets of counts fit.\n\n" + unicode.format_table(rows, [])
  }
}

// The names of the gears before `end` that have counts.
pub spec fn names_with_counts(gears: [LostGear], set: [Positive?], end: Int) -> [Text] {
  gear = gears.get(end - 1) else return []
  earlier = names_with_counts(gears, set, end - 1)
  if set.get(end - 1) is some(some(_)) { earlier + [gear.name] } else { earlier }
}

// The row has a cell for each count in the set, in order.
pub spec fn is_set_row(row: [Text], set: [Positive?]) -> Bool {
  last = set.last() else return row.size == 0
  count = last else return is_set_row(row, set[..set.size - 1])
  cell = row.last() else return false
  cell == decimal(count.value()) and is_set_row(row[..row.size - 1], set[..set.size - 1])
}

// An entry for each rate wanted. None of them depends on a lost gear.
pub spec fn are_comparisons(text: [u8], train: Train, reading: Reading) -> Bool {
  opaque
  any entries: List<Text> {
    text == entries.join("")
      and entries.size == train.wanted.size
      and every index, wanted in train.wanted {
        is_comparison(entries[index], train, wanted, reading)
      }
  }
}

// A line that says whether the rate is met, and then any daily rate.
pub spec fn is_comparison(text: [u8], train: Train, wanted: Wanted, reading: Reading) -> Bool {
  opaque
  any rate: Rate, daily: Text {
    reading.has_rate(wanted.subject, rate)
      and is_daily_line(daily, train, wanted, rate.scale)
      and text == "The " + whether_met(wanted, rate.scale) + ".\n" + daily
  }
}

// Rules 7 and 8. A rate that's met gets nothing, and any other gets one line.
pub spec fn is_daily_line(text: [u8], train: Train, wanted: Wanted, actual: Fraction) -> Bool {
  opaque
  if actual.exact().equals(wanted.per_hour.exact()) { return text == "" }
  timekeeper = match wanted.subject {
    :beats => "At the beat wanted, the clock"
    :hand(hand) => "The " + hand.name + " hand"
  }

  driven = train.arbors.get(train.drive.arbor) else return false
  place = if wanted.subject is :beats { ", timed at the " + driven + " arbor" } else { "" }
  verb = if runs_fast(wanted, actual.exact()) { " gains " } else { " loses " }
  any daily: DailyRate, seconds: Text {
    daily.is_exact(wanted, actual.exact())
      and is_in_seconds(seconds, daily.seconds)
      and text == timekeeper + verb + seconds + " a day" + place + ".\n"
  }
}

// "1 second" or "43.2 seconds". Only if the decimal would never end, "86400/7 (12342 6/7) seconds".
pub spec fn is_in_seconds(text: [u8], seconds: Fraction) -> Bool {
  opaque
  noun = if seconds.exact().equals(Ratio.whole(1)) { " second" } else { " seconds" }
  if not seconds.has_decimal() { return text == figure(seconds) + noun }
  any number: Text { seconds.is_decimal(number) and text == number + noun }
}

pub spec fn whether_met(wanted: Wanted, actual: Fraction) -> [u8] {
  opaque
  rate_name(wanted.subject)
    + if actual.exact().equals(wanted.per_hour.exact()) {
      " is the one wanted"
    } else {
      " is " + actual.written() + " per hour, and not the " + wanted.per_hour.written() + " wanted"
    }
}

// The text has a clause for each rate wanted, and then one for each ring's need.
pub spec fn is_shortfall(text: [u8], train: Train, refusal: NothingFits) -> Bool {
  opaque
  (gears, rates, rings) = (train.lost_gears, refusal.conditions.rates, refusal.conditions.rings)
  rates.size == train.wanted.size and any clauses: List<Text> {
    text == "no whole number fits: " + clauses.join("; ")
      and clauses.size == rates.size + rings.size
      and (every index, rate in rates {
        is_rate_clause(clauses[index], gears, train.wanted[index], rate)
      })
      and every index, need in rings {
        is_need_clause(clauses[rates.size + index], gears, need, "a ring to turn")
      }
  }
}

// Says exactly which counts would give the rate wanted or, if none affect it, whether it's met.
pub spec fn is_rate_clause(text: [u8], gears: [LostGear], wanted: Wanted, rate: Rate) -> Bool {
  opaque
  if rate.product.is_one() { return text == "the " + whether_met(wanted, rate.scale) }
  any need: Need {
    (every counts: Counts {
      need.holds(counts) == rate.at(counts).equals(wanted.per_hour.exact())
    }) and is_need_clause(text, gears, need, "the " + rate_name(wanted.subject))
  }
}

pub spec fn is_need_clause(text: [u8], gears: [LostGear], need: Need, purpose: [u8]) -> Bool {
  opaque
  any limit: Text {
    is_limit_text(limit, gears, need)
      and text == what_is_needed(gears, need) + " for " + purpose + limit
  }
}

// Rule 9. A need that's beyond the ranges gets their true limit, and any other gets nothing.
pub spec fn is_limit_text(text: [u8], gears: [LostGear], need: Need) -> Bool {
  opaque
  is_too_high = is_beyond(need, gears, :most)
  if not is_too_high and not is_beyond(need, gears, :least) { return text == "" }
  extreme = if is_too_high { Extreme.most } else { Extreme.least }
  is_one_gear = need.product.dependences.count(dependence => dependence is not :fixed) == 1
  ranges_allow = if is_one_gear { "its range allows" } else { "the ranges allow" }
  no_further = if is_too_high { " no more than " } else { " no less than " }
  any limit: Fraction {
    is_limit(limit.exact(), need.product, gears, extreme)
      and text == ", but " + ranges_allow + no_further + limit.written()
  }
}

// "a.wheel would need 56 teeth", or "a.wheel / (a.pinion * b.pinion) would need to be 7/8".
pub spec fn what_is_needed(gears: [LostGear], need: Need) -> [u8] {
  opaque
  above = names_on_side(gears, need.product, :proportional, gears.size)
  below = names_on_side(gears, need.product, :inverse, gears.size)
  if above.size == 1 and below.size == 0 {
    return above[0] + " would need " + count_of_teeth(need.value)
  }

  bottom = if below.size == 1 { below[0] } else { "(" + below.join(" * ") + ")" }
  above.join(" * ")
    + (if below.size == 0 { "" } else { " / " + bottom })
    + " would need to be "
    + need.value.written()
}

// The names of the gears before `end` that are on one side of the product.
pub spec fn names_on_side(
  gears: [LostGear],
  product: Product,
  side: Dependence,
  end: Int,
) -> [Text] {
  gear = gears.get(end - 1) else return []
  earlier = names_on_side(gears, product, side, end - 1)
  if product.dependences.get(end - 1) == side { earlier + [gear.name] } else { earlier }
}

pub spec fn rate_name(subject: Subject) -> [u8] {
  match subject {
    :beats => "beat rate"
    :hand(hand) => hand.name + " hand's rate"
  }
}

pub spec fn is_beat_rate(text: [u8], reading: Reading) -> Bool {
  opaque
  if reading.leaves_unknown(reading.beats_per_hour) { return text == "unknown" }
  any beats: Fraction {
    reading.gives(reading.beats_per_hour, beats) and text == figure(beats)
  }
}

pub spec fn is_hands_table(text: [u8], hands: [Hand], reading: Reading) -> Bool {
  opaque
  any rows: List<List<Text>> {
    are_hand_rows(rows, hands, reading)
      and unicode.format_table(rows, []) returns _
      and text == "\n" + unicode.format_table(rows, [])
  }
}

pub spec fn are_hand_rows(rows: [List<Text>], hands: [Hand], reading: Reading) -> Bool {
  rows.size == 1 + hands.size
    and rows[0] == ["Hand", "Direction", "Turns per hour", "One turn takes"]
    and every index, hand in hands { is_hand_row(rows[1 + index], hand, reading) }
}

pub spec fn is_hand_row(row: [Text], hand: Hand, reading: Reading) -> Bool {
  opaque
  [name, direction, turns, period] = row else return false
  motion = reading.motions.get(hand.arbor) else return false
  name == hand.name
    and direction == (if motion.direction is :clockwise { "clockwise" } else { "anticlockwise" })
    and if reading.leaves_unknown(motion.turns_per_hour) {
      turns == "unknown" and period == "unknown"
    } else {
      any speed: Fraction {
        reading.gives(motion.turns_per_hour, speed)
          and turns == speed.written()
          and is_period(period, speed)
      }
    }
}

// "60", "1/12" or "121/2 (60 1/2)".
pub spec fn figure(number: Fraction) -> [u8] {
  number.written() + if number.is_mixed() { " (" + number.written_mixed() + ")" } else { "" }
}

// It blames a ring just when any other count would jam the train, so that no other rate could help.
pub spec fn needs_fraction(train: Train, gear: LostGear, teeth: Fraction) -> [u8] {
  purpose = if runs_only_with(train, teeth.exact()) { " for a ring to turn" } else { "" }
  "no whole number fits: " + gear.name + " would need " + count_of_teeth(teeth) + purpose
}

pub spec fn count_of_teeth(teeth: Fraction) -> [u8] {
  figure(teeth) + if teeth.exact().equals(Ratio.whole(1)) { " tooth" } else { " teeth" }
}

// The text gives a length of time in which there's exactly one turn.
pub spec fn is_period(text: [u8], turns_per_hour: Fraction) -> Bool {
  opaque
  any length: Fraction, unit: Unit {
    is_one_turn(length, unit, turns_per_hour) and text == length_of_time(length, unit)
  }
}

pub spec fn is_one_turn(length: Fraction, unit: Unit, turns_per_hour: Fraction) -> Bool {
  length.exact().times(unit.hours()).times(turns_per_hour.exact()).equals(Ratio.whole(1))
}

// "1/2 second", "1 hour" or "29 1/2 days".
pub spec fn length_of_time(length: Fraction, unit: Unit) -> [u8] {
  number = if length.is_mixed() { length.written_mixed() } else { length.written() }
  number + " " + unit.name + if length.top.value() > length.bottom.value() { "s" } else { "" }
}
