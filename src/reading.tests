// Compares the way from notation to report with a plain model, on generated trains. The model uses
// signed fractions of Ints, has no unknowns, and shares no code with the program.
import ./motion { Jam, Undriven }
import ./notation { read_train }
import ./report { report, teeth_text }

const arbor_count = 6

type ArborIndex = Int where 0 <= it < arbor_count
type GearIndex = Int where 0 <= it < 2 * arbor_count  // Gear g is on arbor g / 2.
type Few = Int where 1 <= it <= 4
type Pairs = List<(GearIndex, GearIndex)> where it.size <= 2

data Signed { top: Int, bottom: Int }

fn signed(top: Int, bottom: Int) -> Signed {
  Signed { top: top / top.gcd(bottom), bottom: bottom / top.gcd(bottom) }
}

fn Signed.by(self, top: Int, bottom: Int) -> Signed { signed(@top * top, @bottom * bottom) }

fn Signed.unsigned(self) -> Text {
  if @bottom == 1 { "{@top.abs()}" } else { "{@top.abs()}/{@bottom}" }
}

fn Signed.mixed(self) -> Text? {
  if @bottom == 1 or @top.abs() < @bottom { return none }
  "{@top.abs() / @bottom} {@top.abs() % @bottom}/{@bottom}"
}

fn Signed.in_both_forms(self) -> Text {
  if @mixed() is some(mixed) { "{@unsigned()} ({mixed})" } else { @unsigned() }
}

// The time for one turn, at this many turns an hour.
fn Signed.period(self) -> Text {
  var length = signed(3600 * @bottom, @top.abs()), unit = "second"
  for (size, longer) in [(60, "minute"), (60, "hour"), (24, "day")] {
    if length.top < size * length.bottom { break }
    length = length.by(1, size)
    unit = longer
  }

  "{length.mixed() else length.unsigned()} {unit}{if length.top > length.bottom { "s" } else { "" }}"
}

table Per | in_a_day: Int {
  seconds | 86400
  minutes | 1440
  hours   | 24
  days    | 1
}

data Sketch {
  teeth: [Few; 12],
  links: [(GearIndex, Bool)?; 5],  // Joins each later arbor to an earlier one, by either gear.
  // An arbor with no link joins the one before it. Few trains would run otherwise.
  fills_gaps: Bool,
  extra_meshes: Pairs,
  escape: GearIndex,
  drive: ArborIndex,
  is_clockwise: Bool,
  turns: Few,
  length: Few,
  per: Per,
}

fn Sketch.meshes(self) -> List<(Int, Int)> {
  var meshes = List<(Int, Int)>()
  for (one, other) in @extra_meshes {
    if one / 2 != other / 2 { meshes.push((one, other)) }
  }

  for index, link in @links {
    if link is none and not @fills_gaps { continue }
    own = 2 * (index + 1)
    (earlier, by_second) = link else (own - 1, false)
    meshes.push((earlier % own, if by_second { own + 1 } else { own }))
  }

  meshes
}

fn gear_name(gear: Int) -> Text { "a{gear / 2}.g{gear % 2}" }

fn Sketch.notation(self, lost: Int?) -> Text {
  counts: List<Text> =
    List.filled_by(@teeth.size, gear => if lost == gear { "?" } else { "{@teeth[gear]}" })
  var text = ""
  for arbor in 0..arbor_count {
    text.add("arbor a{arbor}: g0 {counts[2 * arbor]}, g1 {counts[2 * arbor + 1]}\n")
    text.add("hand h{arbor} on a{arbor}\n")
  }

  for (one, other) in @meshes() { text.add("mesh {gear_name(one)} {gear_name(other)}\n") }
  direction = if @is_clockwise { "clockwise" } else { "anticlockwise" }
  "{text}escape {gear_name(@escape)}\ndrive a{@drive} {direction} {@turns} turns per {@length} {@per.name}\n"
}

// Clockwise speeds are positive.
data Running { speeds: List<Signed>, beats: Signed }
type Outcome = runs(Running) | undriven | jams

// `replaced` gives one gear another count, which may be a fraction.
fn Sketch.model(self, replaced: (Int, Signed)?) -> Outcome {
  var teeth = @teeth.map(count => signed(count, 1))
  if replaced is some((gear, count)) { teeth[gear] = count }
  var speeds = List<Signed?>.filled(arbor_count, none), jams = false
  speeds[@drive] =
    signed(if @is_clockwise { @turns } else { -@turns }, @length).by(@per.in_a_day, 24)
  for _ in 0..=arbor_count {
    for (one, other) in @meshes() {
      for (from, to) in [(one, other), (other, one)] {
        known = speeds[from / 2] else continue
        speed = known.by(-teeth[from].top, teeth[from].bottom).by(teeth[to].bottom, teeth[to].top)
        if speeds[to / 2] is none { speeds[to / 2] = speed }
        if speeds[to / 2] != speed { jams = true }
      }
    }
  }

  if speeds.any(speed => speed is none) { return :undriven }
  if jams { return :jams }
  found = speeds.filter_map(speed => speed)
  beats = found[@escape / 2].by(2 * teeth[@escape].top, teeth[@escape].bottom)
  :runs(Running { speeds: found, beats })
}

fn Running.rate(self, hand: ArborIndex?) -> Text {
  if hand is some(arbor) { @speeds[arbor].unsigned() } else { @beats.unsigned() }
}

// The report's lines from the beat rate on. A figure is unknown if it differs in `other`.
fn Running.lines(self, other: Running) -> List<Text> {
  beats: Text = if @beats == other.beats { @beats.in_both_forms() } else { "unknown" }
  var lines: List<Text> = [
    "Beats per hour: {beats}",
    "",
    "Hand|Direction|Turns per hour|One turn takes",
  ]
  for arbor, speed in @speeds {
    direction = if speed.top > 0 { "clockwise" } else { "anticlockwise" }
    figures: Text = if speed == other.speeds[arbor] {
      "{speed.unsigned()}|{speed.period()}"
    } else {
      "unknown|unknown"
    }

    lines.push("h{arbor}|{direction}|{figures}")
  }

  lines
}

// Puts a bar in place of each gap between columns.
fn lines_in(output: Str) -> List<Text> {
  output.lines().map(
    line => line.split_text("  ").map(cell => cell.trim()).filter(cell => cell != "").join("|")
  )
}

fn teeth_words(count: Signed) -> Text {
  "{count.in_both_forms()} {if count == signed(1, 1) { "tooth" } else { "teeth" }}"
}

fn calculate(text: Str) -> Text {
  train = read_train(text)
  report(train, evaluate(train))
}

test "a whole train agrees with the model" (sketch: Sketch) {
  text = sketch.notation(none)
  match sketch.model(none) {
    :runs(running) => expect lines_in(calculate(text)) == running.lines(running)
    :undriven => expect calculate(text) fails Undriven { .. }
    :jams => expect calculate(text) fails Jam { .. }
  }
}

// The rate wanted is the one that the model gives for a count of top/bottom.
test "a lost count is found again" (sketch: Sketch, top: Few, bottom: Few, hand: ArborIndex?) {
  count = signed(top, bottom)
  for lost in 0..sketch.teeth.size {
    :runs(running) = sketch.model((lost, count)) else continue
    counted = if hand is some(arbor) {
      "h{arbor} hand {running.rate(hand)} turns"
    } else {
      "{running.rate(hand)} beats"
    }

    text = "{sketch.notation(lost)}want {counted} per hour"
    if sketch.model((lost, count.by(2, 1))) is :runs(other)
        and other.rate(hand) == running.rate(hand) {
      subject: Text = if hand is some(arbor) { "h{arbor} hand's rate" } else { "beat rate" }
      verdict: List<Text> = [
        "Unsolved: {gear_name(lost)} has no effect on the {subject}.",
        "The {subject} is the one wanted.",
        "",
      ]
      expect lines_in(calculate(text)) == verdict + running.lines(other)
    } else if count.bottom == 1 {
      verdict: List<Text> = ["Solved: {gear_name(lost)} needs {teeth_words(count)}.", ""]
      expect lines_in(calculate(text)) == verdict + running.lines(running)
    } else {
      var reached = ""
      _ = calculate(text) catch NotWhole(refusal) {
        reached = teeth_text(refusal.teeth)
        ""
      }

      expect reached == teeth_words(count)
    }
  }
}

fn signed_of(number: Fraction) -> Signed {
  (some(top), some(bottom)) =
    (number.top.to_u64(), number.bottom.to_u64()) else panic("the counts here are small")
  signed(Int(top), Int(bottom))
}

// The beat rate with this count of the lost gear, or none if the train doesn't run.
fn Sketch.beats_with(self, lost: Int, count: Signed) -> Text? {
  :runs(running) = @model((lost, count)) else return none
  running.rate(none)
}

// Here the rate wanted is arbitrary, so most trains are refused.
test "the model bears out each count and each refusal" (sketch: Sketch, beats: Few) {
  for lost in 0..sketch.teeth.size {
    train = read_train("{sketch.notation(lost)}want {beats} beats per hour")
    reading = evaluate(train) catch refusal {
      match refusal {
        Undriven(_) => expect sketch.model(none) is :undriven
        Jam(_) => for top in 1..=4 {
          for bottom in 1..=4 { expect sketch.model((lost, signed(top, bottom))) is :jams }
        }
        NotWhole(found) => {
          count = signed_of(found.teeth)
          expect count.bottom > 1
            and sketch.beats_with(lost, count) is some(rate)
            and (rate == "{beats}" or sketch.model((lost, count.by(2, 1))) is :jams)
        }
        NothingFits(_) => panic("a lone ? gets a shorter refusal")
        RingConflict(ring) => {
          count = signed_of(Fraction.whole(ring.count))
          expect sketch.beats_with(lost, count) is some(rate) and rate != "{beats}"
          expect sketch.model((lost, count.by(2, 1))) is :jams
        }
      }

      continue
    }

    expect report(train, reading).lines().count(line => line.starts_with("h")) == arbor_count
    if reading.sets is [[some(teeth)]] {
      count = signed_of(Fraction.whole(teeth))
      expect sketch.beats_with(lost, count) == "{beats}"
      expect sketch.beats_with(lost, count.by(2, 1)) != "{beats}"
    } else {
      expect sketch.beats_with(lost, signed(1, 1)) is some(rate)
        and sketch.beats_with(lost, signed(2, 1)) == rate
    }
  }
}
