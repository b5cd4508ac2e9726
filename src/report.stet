// Puts a reading into words.
import unicode
import ./fraction { Fraction }
import ./quantity { Unit }
import ./ratio { multiply_sides, substitute }
import ./reading { Reading }
import ./train { Gear, Hand, Train, Wanted }
import ./wording { count_of_teeth, figure, is_one_turn, is_period, length_of_time }

pub fn report(train: Train, reading: Reading) -> Text {
  proved require train.is_well_formed(), reading.is_reportable(train)

  var sections = List<Text>()
  if train.wanted is some(wanted) { sections.push(verdict(train.lost_gear, wanted, reading)) }
  beats = reading.beats_per_hour.value(reading.teeth()).map(rate => with_mixed_form(rate))
  sections.push("Beats per hour: {beats else "unknown"}\n")
  if not train.hands.is_empty() { sections.push(hands_table(train.hands, reading)) }
  sections.join("\n")
}

// Says what became of the lost gear, or else whether the clock keeps the rate wanted.
fn verdict(lost_gear: Gear?, wanted: Wanted, reading: Reading) -> Text {
  proved require wanted.subject.belongs(reading.motions.size)
  proved require if reading.count is none {
    reading.is_fixed(wanted.subject)
  } else {
    lost_gear is not none
  }

  if (lost_gear, reading.count) is (some(gear), some(count)) {
    return "Solved: {gear.name} needs {teeth_text(Fraction.whole(count))}.\n"
  }

  subject: Text = match wanted.subject {
    :beats => "beat rate"
    :hand(hand) => "{hand.name} hand's rate"
  }

  actual = reading.rate_of(wanted.subject).value(none) else never
  comparison = if actual.equals(wanted.per_hour) {
    "The {subject} is the one wanted.\n"
  } else {
    "The {subject} is {actual} per hour, and not the {wanted.per_hour} wanted.\n"
  }

  gear = lost_gear else return comparison
  "Unsolved: {gear.name} has no effect on the {subject}.\n{comparison}"
}

pub fn teeth_text(teeth: Fraction) -> Text {
  claim result == count_of_teeth(teeth)

  "{with_mixed_form(teeth)} {if teeth.equals(Fraction.of(1)) { "tooth" } else { "teeth" }}"
}

fn hands_table(hands: [Hand], reading: Reading) -> Text {
  proved require every hand in hands { hand.arbor < reading.motions.size }

  var rows: List<List<Text>> = [["Hand", "Direction", "Turns per hour", "One turn takes"]]
  for hand in hands {
    motion = reading.motions[hand.arbor]
    rates: List<Text> = match motion.turns_per_hour.value(reading.teeth()) {
      some(speed) => ["{speed}", period_text(speed)]
      none => ["unknown", "unknown"]
    }

    rows.push([hand.name, motion.direction.name] + rates)
  }

  unicode.format_table(rows, [])
}

fn with_mixed_form(number: Fraction) -> Text {
  claim result == figure(number)

  if number.mixed_text() is some(mixed) { "{number} ({mixed})" } else { "{number}" }
}

// The time that one turn takes, in the longest unit that it fills.
fn period_text(turns_per_hour: Fraction) -> Text {
  claim is_period(result, turns_per_hour)

  unit =
    Unit.all.last_where(unit => not one_turn(turns_per_hour, unit).is_below_one()) else Unit.second
  time_text(one_turn(turns_per_hour, unit), unit)
}

// How many of the unit one turn takes.
fn one_turn(turns_per_hour: Fraction, unit: Unit) -> Fraction {
  claim is_one_turn(result, unit, turns_per_hour)

  hours = turns_per_hour.inverse()
  in_hours = unit.in_hours()
  length = hours.over(in_hours)
  proof {
    multiply_sides(length.exact(), length.exact(), in_hours.exact(), unit.hours())
    substitute(
      length.exact().times(in_hours.exact()),
      length.exact().times(unit.hours()),
      hours.exact(),
    )
  }

  length
}

fn time_text(length: Fraction, unit: Unit) -> Text {
  claim result == length_of_time(length, unit)

  is_plural = not (length.is_below_one() or length.equals(Fraction.of(1)))
  "{length.mixed_text() else "{length}"} {unit.name}{if is_plural { "s" } else { "" }}"
}
