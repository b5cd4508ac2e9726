// Compares the way from notation to report with the model in model.tests, on generated trains.
import ./explanation { shortfall_text }
import ./fraction { Fraction }
import ./model {
  ArborIndex, Clause, Counted, Few, GearIndex, Guess, Question, Signed, Sketch, Want, all_gears,
  arbor_count, daily_words, doubled, gear_name, signed, teeth_words,
}
import ./notation { read_train }
import ./phrases { teeth_text }
import ./report { report }

type Amount = Int where 1 <= it <= 1000

// Which rates are wanted: the beats, and those of some hands.
type Subjects = List<Counted> where 1 <= it.size <= 3

fn train_in(question: Question) -> Train { read_train(question.notation()) }

// The program's report, with a bar in place of each gap between columns.
fn report_lines(train: Train) -> List<Text> {
  output = report(train, evaluate(train))
  output.lines().map(
    line => line.split_text("  ").map(cell => cell.trim()).filter(cell => cell != "").join("|")
  )
}

// It's empty if the train gets a report, or another kind of refusal.
fn shortfall_of(train: Train) -> Text {
  _ = evaluate(train) catch refusal {
    return if refusal is NothingFits(found) { shortfall_text(train, found) } else { "" }
  }

  ""
}

// Reads one of the program's clauses. Returns none if it needs nothing of the counts.
fn read_clause(text: Str) -> Clause? {
  (product, some(rest)) = text.cut_text(" would need ") else return none
  (top_names, bottom_names) = product.cut('/')
  (top_digits, bottom_digits) = rest.trim_prefix("to be ").cut(' ').0.cut('/')
  (some(top), some(bottom)) =
    (top_digits.to_int(), (bottom_digits else "1").to_int()) else panic("it needs a number")
  Clause {
    above: gears_named(top_names),
    below: gears_named(bottom_names else ""),
    needed: signed(top, bottom),
  }
}

fn gears_named(text: Str) -> List<GearIndex> {
  all_gears().filter(gear => text.contains(gear_name(gear)))
}

fn signed_of(number: Fraction) -> Signed {
  (some(top), some(bottom)) =
    (number.top.to_u64(), number.bottom.to_u64()) else panic("the counts here are small")
  signed(Int(top), Int(bottom))
}

test "a whole train agrees with the model" (sketch: Sketch) {
  question = sketch.question([], [])
  train = train_in(question)
  match sketch.outcome(sketch.own_teeth()) {
    :runs(_) => expect some(report_lines(train)) == question.report()
    :undriven => expect report_lines(train) fails Undriven { .. }
    :jams => expect report_lines(train) fails Jam { .. }
  }
}

// Each is given its own rate, and then an arbitrary one.
test "a daily rate is the model's" (sketch: Sketch, subject: Counted, top: Amount, bottom: Amount) {
  tree = sketch.as_tree()
  for rate in [tree.running(tree.own_teeth()).rate(subject), signed(top, bottom)] {
    question = tree.question([], [Want { subject, rate }])
    expect some(report_lines(train_in(question))) == question.report()
  }
}

// The beat wanted is the one that the train has when it's driven at another speed.
test "the clock's daily rate is that of the arbor that it names" (
  sketch: Sketch,
  turns: Few,
  length: Few,
) {
  stated = sketch.as_tree()
  right = stated.running(sketch.own_teeth())
  paced = Sketch { ..stated, turns, length }.running(sketch.own_teeth())
  if paced == right { return }
  pace = paced.rate(stated.drive).over(right.rate(stated.drive))
  question = stated.question([], [Want { subject: none, rate: paced.rate(none) }])
  train = train_in(question)
  expect report(train, evaluate(train)).lines()[1]
    == "At the beat wanted, the clock {daily_words(pace)}, timed at the a{stated.drive} arbor."
}

// The rate wanted is the one that the model gives for a count of top/bottom.
test "a lost count is found again" (sketch: Sketch, top: Few, bottom: Few, subject: Counted) {
  count = signed(top, bottom)
  for lost in all_gears() {
    teeth = sketch.teeth_with(lost, count)
    :runs(running) = sketch.outcome(teeth) else continue
    want = Want { subject, rate: running.rate(subject) }
    question = sketch.question([(lost, :unbounded)], [want])
    train = train_in(question)
    if question.is_met_by(doubled(teeth, lost)) {
      verdict: List<Text> = [
        "Unsolved: {gear_name(lost)} has no effect on the {want.rate_name()}.",
        "The {want.rate_name()} is the one wanted.",
        "",
      ]
      expect report_lines(train) == verdict + sketch.figures(teeth, [doubled(teeth, lost)])
    } else if count.bottom == 1 {
      verdict: List<Text> = ["Solved: {gear_name(lost)} needs {teeth_words(count)}.", ""]
      expect report_lines(train) == verdict + sketch.figures(teeth, [])
    } else {
      var reached = ""
      _ = report_lines(train) catch NotWhole(refusal) {
        reached = teeth_text(refusal.teeth)
        []
      }

      expect reached == teeth_words(count)
    }
  }
}

// Here the rate wanted is arbitrary, so most trains are refused.
test "the model bears out each count and each refusal" (sketch: Sketch, beats: Few) {
  want = Want { subject: none, rate: signed(beats, 1) }
  for lost in all_gears() {
    question = sketch.question([(lost, :unbounded)], [want])
    train = train_in(question)
    reading = evaluate(train) catch refusal {
      match refusal {
        Undriven(_) => expect sketch.outcome(sketch.own_teeth()) is :undriven
        Jam(_) => for top in 1..=4 {
          for bottom in 1..=4 {
            expect sketch.outcome(sketch.teeth_with(lost, signed(top, bottom))) is :jams
          }
        }
        NotWhole(found) => {
          teeth = sketch.teeth_with(lost, signed_of(found.teeth))
          expect teeth[lost].bottom > 1 and sketch.outcome(teeth) is :runs(_)
          expect question.is_met_by(teeth) or found.is_for_ring
          expect found.is_for_ring == (sketch.outcome(doubled(teeth, lost)) is :jams)
        }
        NothingFits(_) => panic("a lone ? gets a shorter refusal")
        RingConflict(ring) => {
          teeth = sketch.teeth_with(lost, signed_of(Fraction.whole(ring.count)))
          expect sketch.outcome(teeth) is :runs(_) and not question.is_met_by(teeth)
          expect sketch.outcome(doubled(teeth, lost)) is :jams
        }
      }

      continue
    }

    expect report(train, reading).lines().count(line => line.starts_with("h")) == arbor_count
    if reading.sets is [[some(count)]] {
      teeth = sketch.teeth_with(lost, signed_of(Fraction.whole(count)))
      expect question.is_met_by(teeth)
      expect not question.is_met_by(doubled(teeth, lost))
    } else {
      teeth = sketch.teeth_with(lost, signed(1, 1))
      expect question.rates_with(teeth) is some(rates)
        and question.rates_with(doubled(teeth, lost)) == rates
    }
  }
}

// The rates wanted are the sketch's own without its rings, after any gear in `mistaken` is doubled.
test "the sets are the ones that trying every count finds" (
  sketch: Sketch,
  guesses: [(GearIndex, Guess); 3],
  chosen: Subjects,
  mistaken: GearIndex?,
) {
  set_time_limit(120s)
  var teeth = sketch.own_teeth()
  if mistaken is some(gear) { teeth = doubled(teeth, gear) }
  running = sketch.as_tree().running(teeth)
  var wants = List<Want>()
  for subject in chosen {
    wants.push_unique(Want { subject, rate: running.rate(subject) })
  }

  question = sketch.joined().question(guesses, wants)
  train = train_in(question)
  found: List<Text>? = some(report_lines(train)) catch _ { none }
  expect found == question.report()
}

// The rates wanted are near the sketch's own, so that needs fall on both sides of each limit.
test "a clause gives a limit just when trying every count shows that it's passed" (
  sketch: Sketch,
  guesses: [(GearIndex, Guess); 6],
  hand: ArborIndex,
  top: Few,
  bottom: Few,
) {
  own = sketch.as_tree().running(sketch.own_teeth())
  beats = Want { subject: none, rate: own.rate(none).by(top, bottom) }
  turns = Want { subject: hand, rate: own.rate(hand) }
  question = sketch.joined().question(guesses, [beats, turns])
  for text in shortfall_of(train_in(question)).split_text("; ") {
    (needed, limit) = text.cut_text(", but ")
    expected: Text? = if read_clause(needed) is some(clause) {
      question.limit(clause)
    } else {
      none
    }

    expect limit == expected
  }
}
