// Puts a reading into words.
import unicode
import ./counts { CountSet }
import ./daily { daily_rate }
import ./fraction { Fraction, Positive }
import ./lost { LostGear }
import ./phrases { comparison, teeth_text, with_mixed_form }
import ./quantity { Unit }
import ./ratio { substitute }
import ./reading { Reading }
import ./train { Direction, Hand, Train, Wanted }
import ./wording {
  are_comparisons, is_beat_rate, is_comparison, is_daily_line, is_hand_row, is_hands_table,
  is_in_seconds, is_one_turn, is_outcome, is_period, is_report, is_set_row, is_sets_table,
  is_verdict, length_of_time, lines_of_solved, lines_of_unsolved, names_with_counts,
}

pub fn report(train: Train, reading: Reading) -> Text {
  proved require train.is_well_formed(), reading.is_reportable(train)
  claim is_report(result, train, reading)

  opening: Text = if train.wanted.is_empty() { "" } else { verdict(train, reading) }
  beats = beats_text(reading)
  hands: Text = if train.hands.is_empty() { "" } else { hands_table(train.hands, reading) }
  "{opening}Beats per hour: {beats}\n{hands}"
}

// Says what became of the lost gears, or else whether the clock keeps the rates wanted. It ends
// with a blank line.
fn verdict(train: Train, reading: Reading) -> Text {
  proved require train.is_well_formed(), reading.is_reportable(train)
  claim is_verdict(result, train, reading)

  "{unsolved_lines(train, reading.sets[0])}{outcome(train, reading)}\n"
}

fn outcome(train: Train, reading: Reading) -> Text {
  proved require train.is_well_formed(), reading.is_reportable(train)
  claim is_outcome(result, train, reading)

  first = reading.sets[0]
  if first.all(count => count is none) { return comparisons(train, reading) }
  if reading.sets.size == 1 { return solved_lines(train.lost_gears, first) }
  sets_table(train.lost_gears, reading.sets)
}

fn unsolved_lines(train: Train, set: [Positive?]) -> Text {
  proved require set.size == train.lost_gears.size
  claim result == lines_of_unsolved(train, set, set.size)

  rates: Text = if train.wanted is [only] { only.subject.rate_name() } else { "rates wanted" }
  var lines = ""
  for index, gear in train.lost_gears {
    if set[index] is none {
      lines.add("Unsolved: {gear.name} has no effect on the {rates}.\n")
    }
  }

  lines
}

fn solved_lines(gears: [LostGear], set: [Positive?]) -> Text {
  proved require set.size == gears.size
  claim result == lines_of_solved(gears, set, set.size)

  var lines = ""
  for index, gear in gears {
    if set[index] is some(count) {
      lines.add("Solved: {gear.name} needs {teeth_text(Fraction.whole(count))}.\n")
    }
  }

  lines
}

// It begins with the number of sets. A gear that's unsolved has no column.
fn sets_table(gears: [LostGear], sets: [CountSet]) -> Text {
  proved require sets.size > 0 and sets[0].size == gears.size
  claim is_sets_table(result, gears, sets)

  var rows = [solved_names(gears, sets[0])].list()
  for set in sets { rows.push(set_row(set)) }

  "{sets.size} sets of counts fit.\n\n{unicode.format_table(rows, [])}"
}

fn solved_names(gears: [LostGear], set: [Positive?]) -> List<Text> {
  proved require set.size == gears.size
  claim result == names_with_counts(gears, set, set.size)

  var names = List<Text>()
  for index, gear in gears {
    if set[index] is not none { names.push(gear.name) }
  }

  names
}

fn set_row(set: [Positive?]) -> List<Text> {
  claim is_set_row(result, set)

  var row = List<Text>()
  row.reserve(set.size)
  for count in set {
    if count is some(teeth) { row.push("{teeth}") }
  }

  row
}

fn comparisons(train: Train, reading: Reading) -> Text {
  proved require train.is_well_formed()
  proved require every wanted in train.wanted { reading.is_fixed(wanted.subject) }
  claim are_comparisons(result, train, reading)

  train.wanted.map(wanted => comparison_lines(train, wanted, reading)).join("")
}

fn comparison_lines(train: Train, wanted: Wanted, reading: Reading) -> Text {
  proved require train.is_well_formed(), reading.is_fixed(wanted.subject)
  claim is_comparison(result, train, wanted, reading)

  actual = reading.rate_of(wanted.subject).scale
  "The {comparison(wanted, actual)}.\n{daily_line(train, wanted, actual)}"
}

// It's empty if the rate is the one wanted.
fn daily_line(train: Train, wanted: Wanted, actual: Fraction) -> Text {
  proved require train.is_well_formed()
  claim is_daily_line(result, train, wanted, actual)

  daily = daily_rate(wanted, actual) else return ""
  drift = "{if daily.is_gain { "gains" } else { "loses" }} {seconds_text(daily.seconds)} a day"
  driven = train.arbors[train.drive.arbor]
  match wanted.subject {
    :beats => "At the beat wanted, the clock {drift}, timed at the {driven} arbor.\n"
    :hand(hand) => "The {hand.name} hand {drift}.\n"
  }
}

// No rate is ever rounded, so one whose decimal would never end stays a fraction.
fn seconds_text(seconds: Fraction) -> Text {
  claim is_in_seconds(result, seconds)

  number = seconds.decimal_text() else with_mixed_form(seconds)
  "{number} {if seconds.equals(Fraction.of(1)) { "second" } else { "seconds" }}"
}

fn beats_text(reading: Reading) -> Text {
  proved require reading.has_sets_of(reading.beats_per_hour.gear_count())
  claim is_beat_rate(result, reading)

  beats = reading.value_of(reading.beats_per_hour) else return "unknown"
  with_mixed_form(beats)
}

// It begins with a blank line.
fn hands_table(hands: [Hand], reading: Reading) -> Text {
  proved require every hand in hands { hand.arbor < reading.motions.size }
  proved require every motion in reading.motions {
    reading.has_sets_of(motion.turns_per_hour.gear_count())
  }

  claim is_hands_table(result, hands, reading)

  var rows: List<List<Text>> = [["Hand", "Direction", "Turns per hour", "One turn takes"]]
  var speeds = Map<Size, Fraction?>()  // Each is worked out once, since it looks at every set.
  for hand in hands {
    invariant every arbor, speed in speeds {
      reading.motions.get(arbor) is some(known) and reading.has_value(known.turns_per_hour, speed)
    }

    motion = reading.motions[hand.arbor]
    if not speeds.has(hand.arbor) { speeds[hand.arbor] = reading.value_of(motion.turns_per_hour) }
    rows.push(hand_row(hand, reading, speeds[hand.arbor]))
  }

  "\n{unicode.format_table(rows, [])}"
}

fn hand_row(hand: Hand, reading: Reading, turns_per_hour: Fraction?) -> List<Text> {
  proved require hand.arbor < reading.motions.size
  proved require reading.has_value(reading.motions[hand.arbor].turns_per_hour, turns_per_hour)
  claim is_hand_row(result, hand, reading)

  motion = reading.motions[hand.arbor]
  match turns_per_hour {
    some(speed) => [hand.name, motion.direction.name, "{speed}", period_text(speed)]
    none => [hand.name, motion.direction.name, "unknown", "unknown"]
  }
}

// The time that one turn takes, in the longest unit that it fills.
fn period_text(turns_per_hour: Fraction) -> Text {
  claim is_period(result, turns_per_hour)

  unit =
    Unit.all.last_where(unit => not one_turn(turns_per_hour, unit).is_below_one()) else Unit.second
  time_text(one_turn(turns_per_hour, unit), unit)
}

// How many of the unit one turn takes.
fn one_turn(turns_per_hour: Fraction, unit: Unit) -> Fraction {
  claim is_one_turn(result, unit, turns_per_hour)

  hours = turns_per_hour.inverse()
  in_hours = unit.in_hours()
  length = hours.over(in_hours)
  proof {
    substitute(
      length.exact().times(in_hours.exact()),
      length.exact().times(unit.hours()),
      hours.exact(),
    )
  }

  length
}

fn time_text(length: Fraction, unit: Unit) -> Text {
  claim result == length_of_time(length, unit)

  is_plural = not (length.is_below_one() or length.equals(Fraction.of(1)))
  "{length.mixed_text() else "{length}"} {unit.name}{if is_plural { "s" } else { "" }}"
}
