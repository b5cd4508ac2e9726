// Puts a reading into words.
import unicode
import ./fraction { Fraction }
import ./quantity { Unit }
import ./reading { Reading }
import ./train { Hand, Train }

pub fn report(train: Train, reading: Reading) -> Text {
  beats = reading.beats_per_hour.value(none) else panic("no gear is lost")
  var sections: List<Text> = ["Beats per hour: {with_mixed_form(beats)}\n"]
  if not train.hands.is_empty() { sections.push(hands_table(train.hands, reading)) }
  sections.join("\n")
}

fn hands_table(hands: [Hand], reading: Reading) -> Text {
  var rows: List<List<Text>> = [["Hand", "Direction", "Turns per hour", "One turn takes"]]
  for hand in hands {
    motion = reading.motions[hand.arbor]
    speed = motion.turns_per_hour.value(none) else panic("no gear is lost")
    rows.push([hand.name, motion.direction.name, "{speed}", period_text(speed)])
  }

  unicode.format_table(rows, [])
}

// Writes "60", "1/12" or "121/2 (60 1/2)".
fn with_mixed_form(number: Fraction) -> Text {
  if number.mixed_text() is some(mixed) { "{number} ({mixed})" } else { "{number}" }
}

// The time that one turn takes, in the longest unit that it fills.
fn period_text(turns_per_hour: Fraction) -> Text {
  hours = turns_per_hour.inverse()
  unit =
    Unit.all.last_where(unit => not hours.over(unit.in_hours()).is_below_one()) else Unit.second
  length = hours.over(unit.in_hours())
  is_plural = not (length.is_below_one() or length.equals(Fraction.of(1)))
  "{length.mixed_text() else "{length}"} {unit.name}{if is_plural { "s" } else { "" }}"
}
