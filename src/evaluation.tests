// Compares the way from notation to report with a plain model, on generated trains. The model uses
// signed fractions of Ints, has no unknowns, and shares no code with the program.
import ./explanation { shortfall_text }
import ./fraction { Fraction }
import ./notation { read_train }
import ./phrases { teeth_text }
import ./report { report }

const arbor_count = 6

type ArborIndex = Int where 0 <= it < arbor_count
type GearIndex = Int where 0 <= it < 2 * arbor_count  // Gear g is on arbor g / 2.
type Few = Int where 1 <= it <= 4
type Pairs = List<(GearIndex, GearIndex)> where it.size <= 2

data Signed { top: Int, bottom: Int }

fn signed(top: Int, bottom: Int) -> Signed {
  Signed { top: top / top.gcd(bottom), bottom: bottom / top.gcd(bottom) }
}

fn Signed.by(self, top: Int, bottom: Int) -> Signed { signed(@top * top, @bottom * bottom) }

fn Signed.unsigned(self) -> Text {
  if @bottom == 1 { "{@top.abs()}" } else { "{@top.abs()}/{@bottom}" }
}

fn Signed.mixed(self) -> Text? {
  if @bottom == 1 or @top.abs() < @bottom { return none }
  "{@top.abs() / @bottom} {@top.abs() % @bottom}/{@bottom}"
}

fn Signed.in_both_forms(self) -> Text {
  if @mixed() is some(mixed) { "{@unsigned()} ({mixed})" } else { @unsigned() }
}

// The time for one turn, at this many turns an hour.
fn Signed.period(self) -> Text {
  var length = signed(3600 * @bottom, @top.abs()), unit = "second"
  for (size, longer) in [(60, "minute"), (60, "hour"), (24, "day")] {
    if length.top < size * length.bottom { break }
    length = length.by(1, size)
    unit = longer
  }

  "{length.mixed() else length.unsigned()} {unit}{if length.top > length.bottom { "s" } else { "" }}"
}

table Per | in_a_day: Int {
  seconds | 86400
  minutes | 1440
  hours   | 24
  days    | 1
}

data Sketch {
  teeth: [Few; 12],
  links: [(GearIndex, Bool)?; 5],  // Joins each later arbor to an earlier one, by either gear.
  // An arbor with no link joins the one before it. Few trains would run otherwise.
  fills_gaps: Bool,
  extra_meshes: Pairs,
  escape: GearIndex,
  drive: ArborIndex,
  is_clockwise: Bool,
  turns: Few,
  length: Few,
  per: Per,
}

fn Sketch.meshes(self) -> List<(Int, Int)> {
  var meshes = List<(Int, Int)>()
  for (one, other) in @extra_meshes {
    if one / 2 != other / 2 { meshes.push((one, other)) }
  }

  for index, link in @links {
    if link is none and not @fills_gaps { continue }
    own = 2 * (index + 1)
    (earlier, by_second) = link else (own - 1, false)
    meshes.push((earlier % own, if by_second { own + 1 } else { own }))
  }

  meshes
}

fn gear_name(gear: Int) -> Text { "a{gear / 2}.g{gear % 2}" }

fn Sketch.notation(self, lost: Int?) -> Text {
  @notation_with(List.filled_by(@teeth.size, gear => if lost == gear {
    "?"
  } else {
    "{@teeth[gear]}"
  }))
}

fn Sketch.notation_with(self, counts: [Text]) -> Text {
  var text = ""
  for arbor in 0..arbor_count {
    text.add("arbor a{arbor}: g0 {counts[2 * arbor]}, g1 {counts[2 * arbor + 1]}\n")
    text.add("hand h{arbor} on a{arbor}\n")
  }

  for (one, other) in @meshes() { text.add("mesh {gear_name(one)} {gear_name(other)}\n") }
  direction = if @is_clockwise { "clockwise" } else { "anticlockwise" }
  "{text}escape {gear_name(@escape)}\ndrive a{@drive} {direction} {@turns} turns per {@length} {@per.name}\n"
}

// Clockwise speeds are positive.
data Running { speeds: List<Signed>, beats: Signed }
type Outcome = runs(Running) | undriven | jams

// `replaced` gives one gear another count, which may be a fraction.
fn Sketch.model(self, replaced: (Int, Signed)?) -> Outcome {
  var teeth = @teeth.map(count => signed(count, 1))
  if replaced is some((gear, count)) { teeth[gear] = count }
  @model_with(teeth)
}

fn Sketch.model_with(self, teeth: [Signed]) -> Outcome {
  var speeds = List<Signed?>.filled(arbor_count, none), jams = false
  speeds[@drive] =
    signed(if @is_clockwise { @turns } else { -@turns }, @length).by(@per.in_a_day, 24)
  for _ in 0..=arbor_count {
    for (one, other) in @meshes() {
      for (from, to) in [(one, other), (other, one)] {
        known = speeds[from / 2] else continue
        speed = known.by(-teeth[from].top, teeth[from].bottom).by(teeth[to].bottom, teeth[to].top)
        if speeds[to / 2] is none { speeds[to / 2] = speed }
        if speeds[to / 2] != speed { jams = true }
      }
    }
  }

  if speeds.any(speed => speed is none) { return :undriven }
  if jams { return :jams }
  found = speeds.filter_map(speed => speed)
  beats = found[@escape / 2].by(2 * teeth[@escape].top, teeth[@escape].bottom)
  :runs(Running { speeds: found, beats })
}

fn Running.rate(self, hand: ArborIndex?) -> Text {
  if hand is some(arbor) { @speeds[arbor].unsigned() } else { @beats.unsigned() }
}

// The report's lines from the beat rate on. A figure is unknown if it differs in `other`.
fn Running.lines(self, other: Running) -> List<Text> {
  beats: Text = if @beats == other.beats { @beats.in_both_forms() } else { "unknown" }
  var lines: List<Text> = [
    "Beats per hour: {beats}",
    "",
    "Hand|Direction|Turns per hour|One turn takes",
  ]
  for arbor, speed in @speeds {
    direction = if speed.top > 0 { "clockwise" } else { "anticlockwise" }
    figures: Text = if speed == other.speeds[arbor] {
      "{speed.unsigned()}|{speed.period()}"
    } else {
      "unknown|unknown"
    }

    lines.push("h{arbor}|{direction}|{figures}")
  }

  lines
}

// Puts a bar in place of each gap between columns.
fn lines_in(output: Str) -> List<Text> {
  output.lines().map(
    line => line.split_text("  ").map(cell => cell.trim()).filter(cell => cell != "").join("|")
  )
}

fn teeth_words(count: Signed) -> Text {
  "{count.in_both_forms()} {if count == signed(1, 1) { "tooth" } else { "teeth" }}"
}

fn calculate(text: Str) -> Text {
  train = read_train(text)
  report(train, evaluate(train))
}

test "a whole train agrees with the model" (sketch: Sketch) {
  text = sketch.notation(none)
  match sketch.model(none) {
    :runs(running) => expect lines_in(calculate(text)) == running.lines(running)
    :undriven => expect calculate(text) fails Undriven { .. }
    :jams => expect calculate(text) fails Jam { .. }
  }
}

type Amount = Int where 1 <= it <= 1000

// Each is given its own rate, and then an arbitrary one.
test "a daily rate is the model's" (
  sketch: Sketch,
  hand: ArborIndex?,
  top: Amount,
  bottom: Amount,
) {
  joined = Sketch { ..sketch, fills_gaps: true, extra_meshes: [] }
  :runs(running) = joined.model(none) else panic("it's joined, and has no rings")
  words: List<Text> = joined.teeth.map(count => "{count}")
  tried: List<List<Int>> = joined.teeth.map(count => [count])
  for wanted in [running.rate(hand), signed(top, bottom).unsigned()] {
    expect some(lines_in(calculate(joined.notation(none) + want_line(hand, wanted))))
      == joined.model_report(words, tried, [hand], [wanted])
  }
}

// The beat wanted is the one that the train has when it's driven at another speed.
test "the clock's daily rate is that of the arbor that it names" (
  sketch: Sketch,
  turns: Few,
  length: Few,
) {
  stated = Sketch { ..sketch, fills_gaps: true, extra_meshes: [] }
  (:runs(right), :runs(paced)) = (
    stated.model(none),
    Sketch { ..stated, turns, length }.model(none),
  ) else panic("it's joined, and has no rings")
  if paced == right { return }
  (speed, right_speed) = (paced.speeds[stated.drive], right.speeds[stated.drive])
  pace = signed(speed.top.abs(), speed.bottom).by(right_speed.bottom, right_speed.top.abs())
  expect calculate(stated.notation(none) + want_line(none, paced.rate(none))).lines()[1]
    == "At the beat wanted, the clock {daily_words(pace)}, timed at the a{stated.drive} arbor."
}

fn want_line(subject: ArborIndex?, rate: Str) -> Text {
  if subject is some(arbor) {
    "want h{arbor} hand {rate} turns per hour\n"
  } else {
    "want {rate} beats per hour\n"
  }
}

// The rate wanted is the one that the model gives for a count of top/bottom.
test "a lost count is found again" (sketch: Sketch, top: Few, bottom: Few, hand: ArborIndex?) {
  count = signed(top, bottom)
  for lost in 0..sketch.teeth.size {
    :runs(running) = sketch.model((lost, count)) else continue
    counted = if hand is some(arbor) {
      "h{arbor} hand {running.rate(hand)} turns"
    } else {
      "{running.rate(hand)} beats"
    }

    text = "{sketch.notation(lost)}want {counted} per hour"
    if sketch.model((lost, count.by(2, 1))) is :runs(other)
        and other.rate(hand) == running.rate(hand) {
      subject: Text = if hand is some(arbor) { "h{arbor} hand's rate" } else { "beat rate" }
      verdict: List<Text> = [
        "Unsolved: {gear_name(lost)} has no effect on the {subject}.",
        "The {subject} is the one wanted.",
        "",
      ]
      expect lines_in(calculate(text)) == verdict + running.lines(other)
    } else if count.bottom == 1 {
      verdict: List<Text> = ["Solved: {gear_name(lost)} needs {teeth_words(count)}.", ""]
      expect lines_in(calculate(text)) == verdict + running.lines(running)
    } else {
      var reached = ""
      _ = calculate(text) catch NotWhole(refusal) {
        reached = teeth_text(refusal.teeth)
        ""
      }

      expect reached == teeth_words(count)
    }
  }
}

fn signed_of(number: Fraction) -> Signed {
  (some(top), some(bottom)) =
    (number.top.to_u64(), number.bottom.to_u64()) else panic("the counts here are small")
  signed(Int(top), Int(bottom))
}

// The beat rate with this count of the lost gear, or none if the train doesn't run.
fn Sketch.beats_with(self, lost: Int, count: Signed) -> Text? {
  :runs(running) = @model((lost, count)) else return none
  running.rate(none)
}

// Here the rate wanted is arbitrary, so most trains are refused.
test "the model bears out each count and each refusal" (sketch: Sketch, beats: Few) {
  for lost in 0..sketch.teeth.size {
    train = read_train("{sketch.notation(lost)}want {beats} beats per hour")
    reading = evaluate(train) catch refusal {
      match refusal {
        Undriven(_) => expect sketch.model(none) is :undriven
        Jam(_) => for top in 1..=4 {
          for bottom in 1..=4 { expect sketch.model((lost, signed(top, bottom))) is :jams }
        }
        NotWhole(found) => {
          count = signed_of(found.teeth)
          expect count.bottom > 1
            and sketch.beats_with(lost, count) is some(rate)
            and (rate == "{beats}" or found.is_for_ring)
          expect found.is_for_ring == (sketch.model((lost, count.by(2, 1))) is :jams)
        }
        NothingFits(_) => panic("a lone ? gets a shorter refusal")
        RingConflict(ring) => {
          count = signed_of(Fraction.whole(ring.count))
          expect sketch.beats_with(lost, count) is some(rate) and rate != "{beats}"
          expect sketch.model((lost, count.by(2, 1))) is :jams
        }
      }

      continue
    }

    expect report(train, reading).lines().count(line => line.starts_with("h")) == arbor_count
    if reading.sets is [[some(teeth)]] {
      count = signed_of(Fraction.whole(teeth))
      expect sketch.beats_with(lost, count) == "{beats}"
      expect sketch.beats_with(lost, count.by(2, 1)) != "{beats}"
    } else {
      expect sketch.beats_with(lost, signed(1, 1)) is some(rate)
        and sketch.beats_with(lost, signed(2, 1)) == rate
    }
  }
}

// How one gear's count is written. A range has the sketch's own count at one end.
type Guess = known | up_to(Few) | unbounded

// Which rates are wanted: the beats, and those of some hands.
type Subjects = List<ArborIndex?> where 1 <= it.size <= 3

// The counts to try for each gear. A second ? is ignored.
fn Sketch.candidates(self, guesses: [(GearIndex, Guess)]) -> (List<Text>, List<List<Int>>) {
  var words: List<Text> = @teeth.map(count => "{count}")
  var tried: List<List<Int>> = @teeth.map(count => [count])
  for (gear, guess) in guesses {
    if guess is :up_to(end) {
      (low, high) = (min(@teeth[gear], end), max(@teeth[gear], end))
      words[gear] = "{low}..{high}"
      tried[gear] = List.filled_by(high - low + 1, step => low + step)
    } else if guess is :unbounded and not words.has("?") {
      // A count that fits is made of the others, and a ring has at most six of them on top.
      words[gear] = "?"
      tried[gear] = List.filled_by(4096, n => n + 1).filter(n => (4096 * 729) % n == 0)
    }
  }

  (words, tried)
}

// Every way to pick one from each list, in rising order.
fn combinations(lists: [List<Int>]) -> List<List<Signed>> {
  var found: List<List<Signed>> = [[]]
  for list in lists {
    found = found.flat_map(start => list.map(count => start + [signed(count, 1)]))
  }

  found
}

fn doubled(teeth: [Signed], gear: Int) -> List<Signed> {
  List.filled_by(teeth.size, at => teeth[at].by(if at == gear { 2 } else { 1 }, 1))
}

// The rates that are wanted, as they'd be with these counts, or none if the train wouldn't run.
fn Sketch.rates_with(self, teeth: [Signed], subjects: [ArborIndex?]) -> List<Text>? {
  :runs(running) = @model_with(teeth) else return none
  subjects.map(subject => running.rate(subject))
}

fn model_rate_name(subject: ArborIndex?) -> Text {
  if subject is some(arbor) { "h{arbor} hand's rate" } else { "beat rate" }
}

fn signed_in(rate: Str) -> Signed {
  (above, below) = rate.cut('/')
  (some(top), some(bottom)) = (above.to_int(), (below else "1").to_int()) else panic("it's a rate")
  signed(top, bottom)
}

// By long division. An Int's decimal ends within 63 places, or never.
fn Signed.decimal(self) -> Text? {
  var text = "{@top.abs() / @bottom}.", remainder = @top.abs() % @bottom
  for _ in 0..=63 {
    if remainder == 0 { return text.trim_suffix(".") }
    text.add("{10 * remainder / @bottom}")
    remainder = 10 * remainder % @bottom
  }

  none
}

fn Sketch.daily_line(self, subject: ArborIndex?, actual: Signed, wanted: Signed) -> Text {
  if subject is some(arbor) {
    return "The h{arbor} hand {daily_words(actual.by(wanted.bottom, wanted.top))}."
  }

  pace = wanted.by(actual.bottom, actual.top)
  "At the beat wanted, the clock {daily_words(pace)}, timed at the a{@drive} arbor."
}

// For what runs at this many times its right speed.
fn daily_words(pace: Signed) -> Text {
  gain = signed(86400 * (pace.top - pace.bottom), pace.bottom)
  number = gain.decimal() else gain.in_both_forms()
  "{if gain.top < 0 { "loses" } else { "gains" }} {number} second{if number == "1" { "" } else { "s" }} a day"
}

// The report's lines as the ticket describes them, or none if the train is refused.
fn Sketch.model_report(
  self,
  words: [Text],
  tried: [List<Int>],
  subjects: [ArborIndex?],
  wanted: [Text],
) -> List<Text>? {
  runnable = combinations(tried).filter(teeth => @model_with(teeth) is :runs(_))
  sample = try runnable.first()
  rates = try @rates_with(sample, subjects)
  lost = List.filled_by(words.size, gear => gear).filter(gear => words[gear].to_int() is none)
  unsolved = lost.filter(gear => @rates_with(doubled(sample, gear), subjects) == rates)
  solved = lost.filter(gear => not unsolved.has(gear))
  fitting = runnable.filter(
    teeth => unsolved.all(gear => teeth[gear] == sample[gear])
      and (solved.is_empty() or @rates_with(teeth, subjects) == copy wanted)
  )
  first = try fitting.first()

  about: Text = if subjects is [only] { model_rate_name(only) } else { "rates wanted" }
  var lines: List<Text> =
    unsolved.map(gear => "Unsolved: {gear_name(gear)} has no effect on the {about}.")
  if solved.is_empty() {
    for index, subject in subjects {
      verdict: Text = if rates[index] == wanted[index] {
        "the one wanted"
      } else {
        "{rates[index]} per hour, and not the {wanted[index]} wanted"
      }

      lines.push("The {model_rate_name(subject)} is {verdict}.")
      if rates[index] != wanted[index] {
        lines.push(@daily_line(subject, signed_in(rates[index]), signed_in(wanted[index])))
      }
    }
  } else if fitting.size == 1 {
    for gear in solved {
      lines.push("Solved: {gear_name(gear)} needs {teeth_words(first[gear])}.")
    }
  } else {
    lines.extend(["{fitting.size} sets of counts fit.", "", solved.map(gear_name).join("|")])
    for teeth in fitting {
      lines.push(solved.map(gear => teeth[gear].unsigned()).join("|"))
    }
  }

  lines + [""] + @figures(first, fitting + unsolved.map(gear => doubled(first, gear)))
}

// The lines from the beat rate on. A figure is unknown if it differs with any of the other counts.
fn Sketch.figures(self, teeth: [Signed], others: [List<Signed>]) -> List<Text> {
  :runs(running) = @model_with(teeth) else panic("these counts fit")
  var differing = copy running
  for counts in others {
    :runs(other) = @model_with(counts) else panic("these counts fit too")
    if other.beats != running.beats { differing.beats = other.beats }
    for arbor, speed in other.speeds {
      if speed != running.speeds[arbor] { differing.speeds[arbor] = speed }
    }
  }

  running.lines(differing)
}

// The rates wanted are the sketch's own without its rings, after any gear in `mistaken` is doubled.
test "the sets are the ones that trying every count finds" (
  sketch: Sketch,
  guesses: [(GearIndex, Guess); 3],
  chosen: Subjects,
  mistaken: GearIndex?,
) {
  set_time_limit(120s)
  joined = Sketch { ..sketch, fills_gaps: true }
  var subjects = List<ArborIndex?>()
  for subject in chosen { subjects.push_unique(subject) }
  own = doubled(joined.teeth.map(count => signed(count, 1)), mistaken else -1)
  wanted =
    Sketch { ..joined, extra_meshes: [] }.rates_with(own, subjects) else panic("it has no rings")

  (words, tried) = joined.candidates(guesses)
  var text = joined.notation_with(words)
  for index, subject in subjects { text.add(want_line(subject, wanted[index])) }

  train = read_train(text)
  found: List<Text>? = some(lines_in(report(train, evaluate(train)))) catch _ { none }
  expect found == joined.model_report(words, tried, subjects, wanted)
}

fn Signed.is_below(self, other: Signed) -> Bool { @top * other.bottom < other.top * @bottom }

// What has to follow ", but" in a clause. It tries every count of the gears that the clause names.
fn model_limit(clause: Str, words: [Text], tried: [List<Int>]) -> Text? {
  (product, rest) = clause.cut_text(" would need ")
  needed = signed_in((try rest).trim_prefix("to be ").cut(' ').0)
  named = List.filled_by(words.size, gear => gear).filter(gear => product.contains(gear_name(gear)))
  if named.any(gear => words[gear] == "?") { return none }

  var made: List<Signed> = [signed(1, 1)]
  for gear in named {
    is_on_top = product.cut('/').0.contains(gear_name(gear))
    made = made.flat_map(so_far => tried[gear].map(count => if is_on_top {
      so_far.by(count, 1)
    } else {
      so_far.by(1, count)
    }))
  }

  made.sort_with((one, other) => one.is_below(other))
  (least, most) = (made[0], made[made.size - 1])
  allow = if named.size == 1 { "its range allows" } else { "the ranges allow" }
  if most.is_below(needed) { return "{allow} no more than {most.unsigned()}" }
  if needed.is_below(least) { return "{allow} no less than {least.unsigned()}" }
  none
}

// It's empty if the train gets a report, or another kind of refusal.
fn shortfall_of(train: Train) -> Text {
  _ = evaluate(train) catch refusal {
    return if refusal is NothingFits(found) { shortfall_text(train, found) } else { "" }
  }

  ""
}

// The rates wanted are near the sketch's own, so that needs fall on both sides of each limit.
test "a clause gives a limit just when trying every count shows that it's passed" (
  sketch: Sketch,
  guesses: [(GearIndex, Guess); 6],
  hand: ArborIndex,
  top: Few,
  bottom: Few,
) {
  joined = Sketch { ..sketch, fills_gaps: true }
  :runs(own) = Sketch { ..joined, extra_meshes: [] }.model(none) else panic("it has no rings")
  (words, tried) = joined.candidates(guesses)
  train = read_train(
    joined.notation_with(words)
      + want_line(none, own.beats.by(top, bottom).unsigned())
      + want_line(hand, own.rate(hand))
  )
  for clause in shortfall_of(train).split_text("; ") {
    (needed, limit) = clause.cut_text(", but ")
    expect limit == model_limit(needed, words, tried)
  }
}
