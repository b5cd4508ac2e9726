// The daily rate: the seconds that the clock or a hand gains or loses in a day.
import ./fraction { Fraction }
import ./quantity { Unit }
import ./ratio { Ratio }
import ./running { runs_fast }
import ./train { Wanted }

pub data DailyRate { is_gain: Bool, seconds: Fraction }

// The clock gains 86400 × (wanted / actual − 1) seconds, and a hand 86400 × (actual / wanted − 1).
pub spec fn DailyRate.is_exact(self, wanted: Wanted, actual: Ratio) -> Bool {
  match wanted.subject {
    :beats => @is_at(wanted.per_hour.exact().over(actual))
    :hand(_) => @is_at(actual.over(wanted.per_hour.exact()))
  }
}

// It gains 86400 × (pace − 1) seconds. A loss is a gain below zero.
spec fn DailyRate.is_at(self, pace: Ratio) -> Bool {
  opaque
  Ratio { top, bottom } = @seconds.exact()
  (if @is_gain { top } else { -top }) * pace.bottom == 86400 * (pace.top - pace.bottom) * bottom
}

// Returns none if the actual rate is the one wanted.
pub fn daily_rate(wanted: Wanted, actual: Fraction) -> DailyRate? {
  claim (result is none) == actual.exact().equals(wanted.per_hour.exact())
  claim if result is some(daily) { daily.is_exact(wanted, actual.exact()) }

  // Rule 7. The repairer is never sent to regulate the clock the wrong way.
  claim if result is some(daily) { daily.is_gain == runs_fast(wanted, actual.exact()) }

  if actual.equals(wanted.per_hour) { return none }

  // The pendulum sets the pace, so a train that's geared for too many beats runs slow.
  match wanted.subject {
    :beats => at_pace(wanted.per_hour, actual)
    :hand(_) => at_pace(actual, wanted.per_hour)
  }
}

// The daily rate of what runs at `above` / `below` of its right speed.
fn at_pace(above: Fraction, below: Fraction) -> DailyRate {
  proved require not above.exact().equals(below.exact())
  claim result.is_at(above.exact().over(below.exact()))
  claim result.is_gain == below.exact().is_below(above.exact())

  pace = above.over(below)
  error = pace.distance_from_one() else never
  seconds = error.times(Fraction.of(Unit.day.seconds))
  daily = DailyRate { is_gain: not pace.is_below_one(), seconds }
  proof daily.is_at_equal_pace(pace.exact(), above.exact().over(below.exact()))
  daily
}

proof fn DailyRate.is_at_equal_pace(self, pace: Ratio, same: Ratio) {
  require @is_at(pace), pace.equals(same)
  claim @is_at(same), @is_gain == (same.top > same.bottom)
}
