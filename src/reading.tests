// Compares the way from notation to report with a plain model, on generated trains. The model uses
// signed fractions of Ints, has no unknowns, and shares no code with the program.
import ./motion { Jam, Undriven }
import ./notation { read_train }
import ./report { report }

const arbor_count = 4

type ArborIndex = Int where 0 <= it < arbor_count
type GearIndex = Int where 0 <= it < 2 * arbor_count  // Gear g is on arbor g / 2.
type Few = Int where 1 <= it <= 4
type Pairs = List<(GearIndex, GearIndex)> where it.size <= 2

data Signed { top: Int, bottom: Int }

fn signed(top: Int, bottom: Int) -> Signed {
  Signed { top: top / top.gcd(bottom), bottom: bottom / top.gcd(bottom) }
}

fn Signed.by(self, top: Int, bottom: Int) -> Signed { signed(@top * top, @bottom * bottom) }

fn Signed.unsigned(self) -> Text {
  if @bottom == 1 { "{@top.abs()}" } else { "{@top.abs()}/{@bottom}" }
}

data Sketch {
  teeth: [Few; 8],
  links: [(GearIndex, Bool)?; 3],  // Joins each later arbor to an earlier one, by either gear.
  extra_meshes: Pairs,
  escape: GearIndex,
  drive: ArborIndex,
  is_clockwise: Bool,
  turns: Few,
  hours: Few,
}

fn Sketch.meshes(self) -> List<(Int, Int)> {
  var meshes = List<(Int, Int)>()
  for (one, other) in @extra_meshes {
    if one / 2 != other / 2 { meshes.push((one, other)) }
  }

  for index, link in @links {
    (earlier, by_second) = link else continue
    own = 2 * (index + 1)
    meshes.push((earlier % own, if by_second { own + 1 } else { own }))
  }

  meshes
}

fn gear_name(gear: Int) -> Text { "a{gear / 2}.g{gear % 2}" }

fn Sketch.notation(self, lost: Int?) -> Text {
  counts: List<Text> =
    List.filled_by(@teeth.size, gear => if lost == gear { "?" } else { "{@teeth[gear]}" })
  var text = ""
  for arbor in 0..arbor_count {
    text.add("arbor a{arbor}: g0 {counts[2 * arbor]}, g1 {counts[2 * arbor + 1]}\n")
    text.add("hand h{arbor} on a{arbor}\n")
  }

  for (one, other) in @meshes() { text.add("mesh {gear_name(one)} {gear_name(other)}\n") }
  direction = if @is_clockwise { "clockwise" } else { "anticlockwise" }
  "{text}escape {gear_name(@escape)}\ndrive a{@drive} {direction} {@turns} turns per {@hours} hours\n"
}

// Clockwise speeds are positive.
data Running { speeds: List<Signed>, beats: Signed }
type Outcome = runs(Running) | undriven | jams

// `replaced` gives one gear another count, which may be a fraction.
fn Sketch.model(self, replaced: (Int, Signed)?) -> Outcome {
  var teeth = @teeth.map(count => signed(count, 1))
  if replaced is some((gear, count)) { teeth[gear] = count }
  var speeds = List<Signed?>.filled(arbor_count, none), jams = false
  speeds[@drive] = signed(if @is_clockwise { @turns } else { -@turns }, @hours)
  for _ in 0..=arbor_count {
    for (one, other) in @meshes() {
      for (from, to) in [(one, other), (other, one)] {
        known = speeds[from / 2] else continue
        speed = known.by(-teeth[from].top, teeth[from].bottom).by(teeth[to].bottom, teeth[to].top)
        if speeds[to / 2] is none { speeds[to / 2] = speed }
        if speeds[to / 2] != speed { jams = true }
      }
    }
  }

  if speeds.any(speed => speed is none) { return :undriven }
  if jams { return :jams }
  found = speeds.filter_map(speed => speed)
  beats = found[@escape / 2].by(2 * teeth[@escape].top, teeth[@escape].bottom)
  :runs(Running { speeds: found, beats })
}

fn Running.rate(self, hand: ArborIndex?) -> Text {
  if hand is some(arbor) { @speeds[arbor].unsigned() } else { @beats.unsigned() }
}

// The beat rate, and then each hand's direction and speed.
fn Running.figures(self) -> List<Text> {
  hands = @speeds.map(
    speed => "{if speed.top > 0 { "clockwise" } else { "anticlockwise" }} {speed.unsigned()}"
  )
  var figures: List<Text> = [@beats.unsigned()]
  figures + hands
}

fn figures_in(output: Str) -> List<Text> {
  var figures = List<Text>()
  for line in output.lines() {
    match line.words().list() {
      ["Beats", "per", "hour:", beats, ..] => figures.push(beats)
      [hand, direction, speed, ..] if hand.starts_with("h") => figures.push("{direction} {speed}")
      else => {}
    }
  }

  figures
}

fn calculate(text: Str) -> Text {
  train = read_train(text)
  report(train, evaluate(train))
}

test "a whole train agrees with the model" (sketch: Sketch) {
  text = sketch.notation(none)
  match sketch.model(none) {
    :runs(running) => expect figures_in(calculate(text)) == running.figures()
    :undriven => expect calculate(text) fails Undriven { .. }
    :jams => expect calculate(text) fails Jam { .. }
  }
}

// The rate wanted is the one that the model gives for a count of top/bottom.
test "a lost count is found again" (sketch: Sketch, top: Few, bottom: Few, hand: ArborIndex?) {
  count = signed(top, bottom)
  for lost in 0..sketch.teeth.size {
    :runs(running) = sketch.model((lost, count)) else continue
    counted = if hand is some(arbor) {
      "h{arbor} hand {running.rate(hand)} turns"
    } else {
      "{running.rate(hand)} beats"
    }

    text = "{sketch.notation(lost)}want {counted} per hour"
    if sketch.model((lost, count.by(2, 1))) is :runs(other)
        and other.rate(hand) == running.rate(hand) {
      output = calculate(text)
      expect output.starts_with("Unsolved: {gear_name(lost)} has no effect")
      expect output.contains("is the one wanted")

      // A figure is given exactly if it's the same for both counts.
      for index, figure in figures_in(output) {
        if running.figures()[index] == other.figures()[index] {
          expect figure == running.figures()[index]
        } else {
          expect figure.ends_with("unknown")
        }
      }
    } else if count.bottom == 1 {
      output = calculate(text)
      expect output.starts_with("Solved: {gear_name(lost)} needs {count.top} t")
      expect figures_in(output) == running.figures()
    } else {
      var reached = ""
      _ = calculate(text) catch NotWhole(refusal) {
        reached = "{refusal.teeth}"
        ""
      }

      expect reached == count.unsigned()
    }
  }
}

test "losing a gear never causes a panic, even in a train that jams" (sketch: Sketch, beats: Few) {
  for lost in 0..sketch.teeth.size {
    train = read_train("{sketch.notation(lost)}want {beats} beats per hour")
    reading = evaluate(train) catch _ { continue }
    expect figures_in(report(train, reading)).size == 1 + arbor_count
    if reading.count is some(count) {
      teeth = count.to_integer().to_int() else panic("the counts here are small")
      expect sketch.model((lost, signed(teeth, 1))) is :runs(running)
        and running.rate(none) == "{beats}"
    }
  }
}
