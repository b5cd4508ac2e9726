// The phrases that both a report and a refusal use.
import ./fraction { Fraction }
import ./train { Wanted }
import ./wording { count_of_teeth, figure, whether_met }

pub fn with_mixed_form(number: Fraction) -> Text {
  claim result == figure(number)

  if number.mixed_text() is some(mixed) { "{number} ({mixed})" } else { "{number}" }
}

pub fn teeth_text(teeth: Fraction) -> Text {
  claim result == count_of_teeth(teeth)

  "{with_mixed_form(teeth)} {if teeth.equals(Fraction.of(1)) { "tooth" } else { "teeth" }}"
}

pub fn comparison(wanted: Wanted, actual: Fraction) -> Text {
  claim result == whether_met(wanted, actual)

  subject = wanted.subject.rate_name()
  if actual.equals(wanted.per_hour) { return "{subject} is the one wanted" }
  "{subject} is {actual} per hour, and not the {wanted.per_hour} wanted"
}
