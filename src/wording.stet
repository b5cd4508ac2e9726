// What the program's words have to be, for the claims of report.stet and main.stet.
import ./fraction { Fraction }
import ./quantity { Unit }
import ./ratio { Ratio }

// "60", "1/12" or "121/2 (60 1/2)".
pub spec fn figure(number: Fraction) -> [u8] {
  number.written() + if number.is_mixed() { " (" + number.written_mixed() + ")" } else { "" }
}

pub spec fn count_of_teeth(teeth: Fraction) -> [u8] {
  figure(teeth) + if teeth.exact().equals(Ratio.whole(1)) { " tooth" } else { " teeth" }
}

// The text gives a length of time in which there's exactly one turn.
pub spec fn is_period(text: [u8], turns_per_hour: Fraction) -> Bool {
  opaque
  any length: Fraction, unit: Unit {
    is_one_turn(length, unit, turns_per_hour) and text == length_of_time(length, unit)
  }
}

pub spec fn is_one_turn(length: Fraction, unit: Unit, turns_per_hour: Fraction) -> Bool {
  length.exact().times(unit.hours()).times(turns_per_hour.exact()).equals(Ratio.whole(1))
}

// "1/2 second", "1 hour" or "29 1/2 days".
pub spec fn length_of_time(length: Fraction, unit: Unit) -> [u8] {
  number = if length.is_mixed() { length.written_mixed() } else { length.written() }
  number + " " + unit.name + if length.top.value() > length.bottom.value() { "s" } else { "" }
}
