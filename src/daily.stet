// The daily rate: the seconds that the clock or a hand gains or loses in a day.
import ./fraction { Fraction }
import ./quantity { Unit }
import ./train { Wanted }

pub data DailyRate { is_gain: Bool, seconds: Fraction }

// Returns none if the actual rate is the one wanted.
pub fn daily_rate(wanted: Wanted, actual: Fraction) -> DailyRate? {
  if actual.equals(wanted.per_hour) { return none }

  // The pendulum sets the pace, so a train that's geared for too many beats runs slow.
  pace = match wanted.subject {
    :beats => wanted.per_hour.over(actual)
    :hand(_) => actual.over(wanted.per_hour)
  }

  error = pace.distance_from_one() else never
  DailyRate {
    is_gain: not pace.is_below_one(),
    seconds: error.times(Fraction.of(Unit.day.seconds)),
  }
}
