// Compares the way from notation to report with the model in model.tests, on generated trains.
import ./explanation { shortfall_text }
import ./fraction { Fraction }
import ./model {
  ArborIndex, Few, GearIndex, Guess, Signed, Sketch, arbor_count, daily_words, doubled, gear_name,
  model_limit, signed, teeth_words, want_line,
}
import ./notation { read_train }
import ./phrases { teeth_text }
import ./report { report }

// Puts a bar in place of each gap between columns.
fn lines_in(output: Str) -> List<Text> {
  output.lines().map(
    line => line.split_text("  ").map(cell => cell.trim()).filter(cell => cell != "").join("|")
  )
}

fn calculate(text: Str) -> Text {
  train = read_train(text)
  report(train, evaluate(train))
}

test "a whole train agrees with the model" (sketch: Sketch) {
  text = sketch.notation(none)
  match sketch.model(none) {
    :runs(running) => expect lines_in(calculate(text)) == running.lines(running)
    :undriven => expect calculate(text) fails Undriven { .. }
    :jams => expect calculate(text) fails Jam { .. }
  }
}

type Amount = Int where 1 <= it <= 1000

// Each is given its own rate, and then an arbitrary one.
test "a daily rate is the model's" (
  sketch: Sketch,
  hand: ArborIndex?,
  top: Amount,
  bottom: Amount,
) {
  joined = Sketch { ..sketch, fills_gaps: true, extra_meshes: [] }
  :runs(running) = joined.model(none) else panic("it's joined, and has no rings")
  words: List<Text> = joined.teeth.map(count => "{count}")
  tried: List<List<Int>> = joined.teeth.map(count => [count])
  for wanted in [running.rate(hand), signed(top, bottom).unsigned()] {
    expect some(lines_in(calculate(joined.notation(none) + want_line(hand, wanted))))
      == joined.model_report(words, tried, [hand], [wanted])
  }
}

// The beat wanted is the one that the train has when it's driven at another speed.
test "the clock's daily rate is that of the arbor that it names" (
  sketch: Sketch,
  turns: Few,
  length: Few,
) {
  stated = Sketch { ..sketch, fills_gaps: true, extra_meshes: [] }
  (:runs(right), :runs(paced)) = (
    stated.model(none),
    Sketch { ..stated, turns, length }.model(none),
  ) else panic("it's joined, and has no rings")
  if paced == right { return }
  (speed, right_speed) = (paced.speeds[stated.drive], right.speeds[stated.drive])
  pace = signed(speed.top.abs(), speed.bottom).by(right_speed.bottom, right_speed.top.abs())
  expect calculate(stated.notation(none) + want_line(none, paced.rate(none))).lines()[1]
    == "At the beat wanted, the clock {daily_words(pace)}, timed at the a{stated.drive} arbor."
}

// The rate wanted is the one that the model gives for a count of top/bottom.
test "a lost count is found again" (sketch: Sketch, top: Few, bottom: Few, hand: ArborIndex?) {
  count = signed(top, bottom)
  for lost in 0..sketch.teeth.size {
    :runs(running) = sketch.model((lost, count)) else continue
    counted = if hand is some(arbor) {
      "h{arbor} hand {running.rate(hand)} turns"
    } else {
      "{running.rate(hand)} beats"
    }

    text = "{sketch.notation(lost)}want {counted} per hour"
    if sketch.model((lost, count.by(2, 1))) is :runs(other)
        and other.rate(hand) == running.rate(hand) {
      subject: Text = if hand is some(arbor) { "h{arbor} hand's rate" } else { "beat rate" }
      verdict: List<Text> = [
        "Unsolved: {gear_name(lost)} has no effect on the {subject}.",
        "The {subject} is the one wanted.",
        "",
      ]
      expect lines_in(calculate(text)) == verdict + running.lines(other)
    } else if count.bottom == 1 {
      verdict: List<Text> = ["Solved: {gear_name(lost)} needs {teeth_words(count)}.", ""]
      expect lines_in(calculate(text)) == verdict + running.lines(running)
    } else {
      var reached = ""
      _ = calculate(text) catch NotWhole(refusal) {
        reached = teeth_text(refusal.teeth)
        ""
      }

      expect reached == teeth_words(count)
    }
  }
}

fn signed_of(number: Fraction) -> Signed {
  (some(top), some(bottom)) =
    (number.top.to_u64(), number.bottom.to_u64()) else panic("the counts here are small")
  signed(Int(top), Int(bottom))
}

// Here the rate wanted is arbitrary, so most trains are refused.
test "the model bears out each count and each refusal" (sketch: Sketch, beats: Few) {
  for lost in 0..sketch.teeth.size {
    train = read_train("{sketch.notation(lost)}want {beats} beats per hour")
    reading = evaluate(train) catch refusal {
      match refusal {
        Undriven(_) => expect sketch.model(none) is :undriven
        Jam(_) => for top in 1..=4 {
          for bottom in 1..=4 { expect sketch.model((lost, signed(top, bottom))) is :jams }
        }
        NotWhole(found) => {
          count = signed_of(found.teeth)
          expect count.bottom > 1
            and sketch.beats_with(lost, count) is some(rate)
            and (rate == "{beats}" or found.is_for_ring)
          expect found.is_for_ring == (sketch.model((lost, count.by(2, 1))) is :jams)
        }
        NothingFits(_) => panic("a lone ? gets a shorter refusal")
        RingConflict(ring) => {
          count = signed_of(Fraction.whole(ring.count))
          expect sketch.beats_with(lost, count) is some(rate) and rate != "{beats}"
          expect sketch.model((lost, count.by(2, 1))) is :jams
        }
      }

      continue
    }

    expect report(train, reading).lines().count(line => line.starts_with("h")) == arbor_count
    if reading.sets is [[some(teeth)]] {
      count = signed_of(Fraction.whole(teeth))
      expect sketch.beats_with(lost, count) == "{beats}"
      expect sketch.beats_with(lost, count.by(2, 1)) != "{beats}"
    } else {
      expect sketch.beats_with(lost, signed(1, 1)) is some(rate)
        and sketch.beats_with(lost, signed(2, 1)) == rate
    }
  }
}

// Which rates are wanted: the beats, and those of some hands.
type Subjects = List<ArborIndex?> where 1 <= it.size <= 3

// The rates wanted are the sketch's own without its rings, after any gear in `mistaken` is doubled.
test "the sets are the ones that trying every count finds" (
  sketch: Sketch,
  guesses: [(GearIndex, Guess); 3],
  chosen: Subjects,
  mistaken: GearIndex?,
) {
  set_time_limit(120s)
  joined = Sketch { ..sketch, fills_gaps: true }
  var subjects = List<ArborIndex?>()
  for subject in chosen { subjects.push_unique(subject) }
  own = doubled(joined.teeth.map(count => signed(count, 1)), mistaken else -1)
  wanted =
    Sketch { ..joined, extra_meshes: [] }.rates_with(own, subjects) else panic("it has no rings")

  (words, tried) = joined.candidates(guesses)
  var text = joined.notation_with(words)
  for index, subject in subjects { text.add(want_line(subject, wanted[index])) }

  train = read_train(text)
  found: List<Text>? = some(lines_in(report(train, evaluate(train)))) catch _ { none }
  expect found == joined.model_report(words, tried, subjects, wanted)
}

// It's empty if the train gets a report, or another kind of refusal.
fn shortfall_of(train: Train) -> Text {
  _ = evaluate(train) catch refusal {
    return if refusal is NothingFits(found) { shortfall_text(train, found) } else { "" }
  }

  ""
}

// The rates wanted are near the sketch's own, so that needs fall on both sides of each limit.
test "a clause gives a limit just when trying every count shows that it's passed" (
  sketch: Sketch,
  guesses: [(GearIndex, Guess); 6],
  hand: ArborIndex,
  top: Few,
  bottom: Few,
) {
  joined = Sketch { ..sketch, fills_gaps: true }
  :runs(own) = Sketch { ..joined, extra_meshes: [] }.model(none) else panic("it has no rings")
  (words, tried) = joined.candidates(guesses)
  train = read_train(
    joined.notation_with(words)
      + want_line(none, own.beats.by(top, bottom).unsigned())
      + want_line(hand, own.rate(hand))
  )
  for clause in shortfall_of(train).split_text("; ") {
    (needed, limit) = clause.cut_text(", but ")
    expect limit == model_limit(needed, words, tried)
  }
}
