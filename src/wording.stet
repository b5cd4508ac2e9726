// What the program's words have to be, for the claims of report.stet and main.stet.
import unicode
import ./fraction { Fraction }
import ./lost { LostGear }
import ./quantity { Unit }
import ./rate { Rate }
import ./ratio { Ratio }
import ./reading { Reading }
import ./train { Hand, Subject, Train, Wanted }

// The text is the whole report: any verdict, the beat rate, and a table of any hands.
pub spec fn is_report(text: [u8], train: Train, reading: Reading) -> Bool {
  opaque
  any verdict: Text, beats: Text, hands: Text {
    text == verdict + "Beats per hour: " + beats + "\n" + hands
      and (if train.wanted is some(wanted) {
        is_verdict(verdict, train.lost_gears.first(), wanted, reading)
      } else {
        verdict == ""
      })
      and is_beat_rate(beats, reading)
      and (if train.hands.is_empty() {
        hands == ""
      } else {
        is_hands_table(hands, train.hands, reading)
      })
  }
}

pub spec fn is_verdict(text: [u8], lost_gear: LostGear?, wanted: Wanted, reading: Reading) -> Bool {
  opaque
  match (lost_gear, if reading.sets is [[only], ..] { only } else { none }) {
    (some(gear), some(count)) => any teeth: Fraction {
      teeth.exact() == Ratio.whole(count.value())
        and text == "Solved: " + gear.name + " needs " + count_of_teeth(teeth) + ".\n\n"
    }
    (some(gear), none) => any comparison: Text {
      is_comparison(comparison, wanted, reading)
        and text
          == "Unsolved: "
            + gear.name
            + " has no effect on the "
            + rate_name(wanted.subject)
            + ".\n"
            + comparison
    }
    (none, _) => is_comparison(text, wanted, reading)
  }
}

// Says whether a rate that doesn't depend on the lost gear is the one wanted.
pub spec fn is_comparison(text: [u8], wanted: Wanted, reading: Reading) -> Bool {
  opaque
  any rate: Rate {
    reading.has_rate(wanted.subject, rate)
      and rate.product.is_one()
      and text
        == "The "
          + rate_name(wanted.subject)
          + if rate.scale.exact().equals(wanted.per_hour.exact()) {
            " is the one wanted.\n\n"
          } else {
            " is "
              + rate.scale.written()
              + " per hour, and not the "
              + wanted.per_hour.written()
              + " wanted.\n\n"
          }
  }
}

pub spec fn rate_name(subject: Subject) -> [u8] {
  match subject {
    :beats => "beat rate"
    :hand(hand) => hand.name + " hand's rate"
  }
}

pub spec fn is_beat_rate(text: [u8], reading: Reading) -> Bool {
  opaque
  if reading.leaves_unknown(reading.beats_per_hour) { return text == "unknown" }
  any beats: Fraction {
    reading.gives(reading.beats_per_hour, beats) and text == figure(beats)
  }
}

pub spec fn is_hands_table(text: [u8], hands: [Hand], reading: Reading) -> Bool {
  opaque
  any rows: List<List<Text>> {
    are_hand_rows(rows, hands, reading)
      and unicode.format_table(rows, []) returns _
      and text == "\n" + unicode.format_table(rows, [])
  }
}

pub spec fn are_hand_rows(rows: [List<Text>], hands: [Hand], reading: Reading) -> Bool {
  rows.size == 1 + hands.size
    and rows[0] == ["Hand", "Direction", "Turns per hour", "One turn takes"]
    and every index, hand in hands { is_hand_row(rows[1 + index], hand, reading) }
}

pub spec fn is_hand_row(row: [Text], hand: Hand, reading: Reading) -> Bool {
  opaque
  [name, direction, turns, period] = row else return false
  motion = reading.motions.get(hand.arbor) else return false
  name == hand.name
    and direction == (if motion.direction is :clockwise { "clockwise" } else { "anticlockwise" })
    and if reading.leaves_unknown(motion.turns_per_hour) {
      turns == "unknown" and period == "unknown"
    } else {
      any speed: Fraction {
        reading.gives(motion.turns_per_hour, speed)
          and turns == speed.written()
          and is_period(period, speed)
      }
    }
}

// "60", "1/12" or "121/2 (60 1/2)".
pub spec fn figure(number: Fraction) -> [u8] {
  number.written() + if number.is_mixed() { " (" + number.written_mixed() + ")" } else { "" }
}

pub spec fn needs_fraction(gear: LostGear, teeth: Fraction) -> [u8] {
  "no whole number fits: " + gear.name + " would need " + count_of_teeth(teeth)
}

pub spec fn count_of_teeth(teeth: Fraction) -> [u8] {
  figure(teeth) + if teeth.exact().equals(Ratio.whole(1)) { " tooth" } else { " teeth" }
}

// The text gives a length of time in which there's exactly one turn.
pub spec fn is_period(text: [u8], turns_per_hour: Fraction) -> Bool {
  opaque
  any length: Fraction, unit: Unit {
    is_one_turn(length, unit, turns_per_hour) and text == length_of_time(length, unit)
  }
}

pub spec fn is_one_turn(length: Fraction, unit: Unit, turns_per_hour: Fraction) -> Bool {
  length.exact().times(unit.hours()).times(turns_per_hour.exact()).equals(Ratio.whole(1))
}

// "1/2 second", "1 hour" or "29 1/2 days".
pub spec fn length_of_time(length: Fraction, unit: Unit) -> [u8] {
  number = if length.is_mixed() { length.written_mixed() } else { length.written() }
  number + " " + unit.name + if length.top.value() > length.bottom.value() { "s" } else { "" }
}
