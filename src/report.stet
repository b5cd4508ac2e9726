// Puts a reading into words.
import unicode
import ./fraction { Fraction }
import ./lost { LostGear }
import ./quantity { Unit }
import ./ratio { multiply_sides, substitute }
import ./reading { Reading }
import ./train { Hand, Subject, Train, Wanted }
import ./wording {
  count_of_teeth, figure, is_one_turn, is_period, length_of_time, are_hand_rows, is_beat_rate,
  is_comparison, is_hand_row, is_hands_table, is_report, is_verdict, rate_name,
}

pub fn report(train: Train, reading: Reading) -> Text {
  proved require train.is_well_formed(), reading.is_reportable(train)
  claim is_report(result, train, reading)

  opening: Text = if train.wanted is some(wanted) {
    verdict(train.lost_gears.first(), wanted, reading)
  } else {
    ""
  }

  beats = beats_text(reading)
  hands: Text = if train.hands.is_empty() { "" } else { hands_table(train.hands, reading) }
  "{opening}Beats per hour: {beats}\n{hands}"
}

// Says what became of the lost gear, or else whether the clock keeps the rate wanted. It ends with
// a blank line.
fn verdict(lost_gear: LostGear?, wanted: Wanted, reading: Reading) -> Text {
  proved require if reading.has_counts() {
    lost_gear is not none
  } else {
    reading.is_fixed(wanted.subject)
  }

  claim is_verdict(result, lost_gear, wanted, reading)

  gear = lost_gear else return comparison(wanted, reading)
  if reading.sets is [[some(count)], ..] {
    return "Solved: {gear.name} needs {teeth_text(Fraction.whole(count))}.\n\n"
  }

  "Unsolved: {gear.name} has no effect on the {subject_text(wanted.subject)}.\n{comparison(wanted, reading)}"
}

fn comparison(wanted: Wanted, reading: Reading) -> Text {
  proved require reading.is_fixed(wanted.subject)
  claim is_comparison(result, wanted, reading)

  subject = subject_text(wanted.subject)
  actual = reading.rate_of(wanted.subject).scale
  if actual.equals(wanted.per_hour) { return "The {subject} is the one wanted.\n\n" }
  "The {subject} is {actual} per hour, and not the {wanted.per_hour} wanted.\n\n"
}

fn subject_text(subject: Subject) -> Text {
  claim result == rate_name(subject)

  match subject {
    :beats => "beat rate"
    :hand(hand) => "{hand.name} hand's rate"
  }
}

fn beats_text(reading: Reading) -> Text {
  claim is_beat_rate(result, reading)

  beats = reading.value_of(reading.beats_per_hour) else return "unknown"
  with_mixed_form(beats)
}

pub fn teeth_text(teeth: Fraction) -> Text {
  claim result == count_of_teeth(teeth)

  "{with_mixed_form(teeth)} {if teeth.equals(Fraction.of(1)) { "tooth" } else { "teeth" }}"
}

// It begins with a blank line.
fn hands_table(hands: [Hand], reading: Reading) -> Text {
  proved require every hand in hands { hand.arbor < reading.motions.size }
  claim is_hands_table(result, hands, reading)

  var rows: List<List<Text>> = [["Hand", "Direction", "Turns per hour", "One turn takes"]]
  for hand in hands { rows.push(hand_row(hand, reading)) }

  "\n{unicode.format_table(rows, [])}"
}

fn hand_row(hand: Hand, reading: Reading) -> List<Text> {
  proved require hand.arbor < reading.motions.size
  claim is_hand_row(result, hand, reading)

  motion = reading.motions[hand.arbor]
  match reading.value_of(motion.turns_per_hour) {
    some(speed) => [hand.name, motion.direction.name, "{speed}", period_text(speed)]
    none => [hand.name, motion.direction.name, "unknown", "unknown"]
  }
}

fn with_mixed_form(number: Fraction) -> Text {
  claim result == figure(number)

  if number.mixed_text() is some(mixed) { "{number} ({mixed})" } else { "{number}" }
}

// The time that one turn takes, in the longest unit that it fills.
fn period_text(turns_per_hour: Fraction) -> Text {
  claim is_period(result, turns_per_hour)

  unit =
    Unit.all.last_where(unit => not one_turn(turns_per_hour, unit).is_below_one()) else Unit.second
  time_text(one_turn(turns_per_hour, unit), unit)
}

// How many of the unit one turn takes.
fn one_turn(turns_per_hour: Fraction, unit: Unit) -> Fraction {
  claim is_one_turn(result, unit, turns_per_hour)

  hours = turns_per_hour.inverse()
  in_hours = unit.in_hours()
  length = hours.over(in_hours)
  proof {
    substitute(
      length.exact().times(in_hours.exact()),
      length.exact().times(unit.hours()),
      hours.exact(),
    )
  }

  length
}

fn time_text(length: Fraction, unit: Unit) -> Text {
  claim result == length_of_time(length, unit)

  is_plural = not (length.is_below_one() or length.equals(Fraction.of(1)))
  "{length.mixed_text() else "{length}"} {unit.name}{if is_plural { "s" } else { "" }}"
}
