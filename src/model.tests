// A plain model of the whole program, for evaluation.tests. It uses signed fractions of Ints, finds
// lost counts by trying them all, and shares no code with the program.
pub const arbor_count = 6

pub type ArborIndex = Int where 0 <= it < arbor_count
pub type GearIndex = Int where 0 <= it < 2 * arbor_count  // Gear g is on arbor g / 2.
pub type Few = Int where 1 <= it <= 4
pub type Pairs = List<(GearIndex, GearIndex)> where it.size <= 2

pub data Signed { top: Int, bottom: Int }

pub fn signed(top: Int, bottom: Int) -> Signed {
  Signed { top: top / top.gcd(bottom), bottom: bottom / top.gcd(bottom) }
}

pub fn Signed.by(self, top: Int, bottom: Int) -> Signed { signed(@top * top, @bottom * bottom) }

pub fn Signed.abs(self) -> Signed { signed(@top.abs(), @bottom) }

// `other` has to be above zero.
pub fn Signed.over(self, other: Signed) -> Signed { @by(other.bottom, other.top) }

fn Signed.is_below(self, other: Signed) -> Bool { @top * other.bottom < other.top * @bottom }

fn Signed.unsigned(self) -> Text {
  if @bottom == 1 { "{@top.abs()}" } else { "{@top.abs()}/{@bottom}" }
}

fn Signed.mixed(self) -> Text? {
  if @bottom == 1 or @top.abs() < @bottom { return none }
  "{@top.abs() / @bottom} {@top.abs() % @bottom}/{@bottom}"
}

fn Signed.in_both_forms(self) -> Text {
  if @mixed() is some(mixed) { "{@unsigned()} ({mixed})" } else { @unsigned() }
}

// The time for one turn, at this many turns an hour.
fn Signed.period(self) -> Text {
  var length = signed(3600 * @bottom, @top.abs()), unit = "second"
  for (size, longer) in [(60, "minute"), (60, "hour"), (24, "day")] {
    if length.top < size * length.bottom { break }
    length = length.by(1, size)
    unit = longer
  }

  "{length.mixed() else length.unsigned()} {unit}{if length.top > length.bottom { "s" } else { "" }}"
}

// By long division. An Int's decimal ends within 63 places, or never.
fn Signed.decimal(self) -> Text? {
  var text = "{@top.abs() / @bottom}.", remainder = @top.abs() % @bottom
  for _ in 0..=63 {
    if remainder == 0 { return text.trim_suffix(".") }
    text.add("{10 * remainder / @bottom}")
    remainder = 10 * remainder % @bottom
  }

  none
}

pub table Per | in_a_day: Int {
  seconds     | 86400
  minutes     | 1440
  hours       | 24
  days        | 1
}

// A train with no gears lost.
pub data Sketch {
  teeth: [Few; 12],
  links: [(GearIndex, Bool)?; 5],  // Joins each later arbor to an earlier one, by either gear.
  // An arbor with no link joins the one before it. Few trains would run otherwise.
  fills_gaps: Bool,
  extra_meshes: Pairs,
  escape: GearIndex,
  drive: ArborIndex,
  is_clockwise: Bool,
  turns: Few,
  length: Few,
  per: Per,
}

fn Sketch.meshes(self) -> List<(Int, Int)> {
  var meshes = List<(Int, Int)>()
  for (one, other) in @extra_meshes {
    if one / 2 != other / 2 { meshes.push((one, other)) }
  }

  for index, link in @links {
    if link is none and not @fills_gaps { continue }
    own = 2 * (index + 1)
    (earlier, by_second) = link else (own - 1, false)
    meshes.push((earlier % own, if by_second { own + 1 } else { own }))
  }

  meshes
}

pub fn Sketch.joined(self) -> Sketch { Sketch { ..self, fills_gaps: true } }

// It's joined and has no rings, so it runs with any counts.
pub fn Sketch.as_tree(self) -> Sketch { Sketch { ..self, fills_gaps: true, extra_meshes: [] } }

pub fn Sketch.own_teeth(self) -> List<Signed> { @teeth.map(count => signed(count, 1)) }

// The sketch's counts, with another for one gear.
pub fn Sketch.teeth_with(self, gear: Int, count: Signed) -> List<Signed> {
  var teeth = @own_teeth()
  teeth[gear] = count
  teeth
}

pub fn doubled(teeth: [Signed], gear: Int) -> List<Signed> {
  List.filled_by(teeth.size, at => teeth[at].by(if at == gear { 2 } else { 1 }, 1))
}

// Clockwise speeds are positive.
pub data Running { speeds: List<Signed>, beats: Signed }
pub type Outcome = runs(Running) | undriven | jams

// What the train does with these counts, which may be fractions.
pub fn Sketch.outcome(self, teeth: [Signed]) -> Outcome {
  var speeds = List<Signed?>.filled(arbor_count, none), jams = false
  speeds[@drive] =
    signed(if @is_clockwise { @turns } else { -@turns }, @length).by(@per.in_a_day, 24)
  for _ in 0..=arbor_count {
    for (one, other) in @meshes() {
      for (from, to) in [(one, other), (other, one)] {
        known = speeds[from / 2] else continue
        speed = known.by(-teeth[from].top, teeth[from].bottom).over(teeth[to])
        if speeds[to / 2] is none { speeds[to / 2] = speed }
        if speeds[to / 2] != speed { jams = true }
      }
    }
  }

  if speeds.any(speed => speed is none) { return :undriven }
  if jams { return :jams }
  found = speeds.filter_map(speed => speed)
  beats = found[@escape / 2].by(2 * teeth[@escape].top, teeth[@escape].bottom)
  :runs(Running { speeds: found, beats })
}

pub fn Sketch.running(self, teeth: [Signed]) -> Running {
  :runs(running) = @outcome(teeth) else panic("the train is known to run with these counts")
  running
}

// What a rate counts: the turns of the hand on this arbor, or the beats if it's none.
pub type Counted = ArborIndex?

pub fn Running.rate(self, subject: Counted) -> Signed {
  if subject is some(arbor) { @speeds[arbor].abs() } else { @beats.abs() }
}

// How one gear's count is written.
pub type Count = known(Int) | range(Int, Int) | unbounded

fn Count.word(self) -> Text {
  match self {
    :known(count) => "{count}"
    :range(low, high) => "{low}..{high}"
    :unbounded => "?"
  }
}

fn Count.candidates(self) -> List<Int> {
  match self {
    :known(count) => [count]
    :range(low, high) => List.filled_by(high - low + 1, step => low + step)
    // A count that fits is made of the others, and a ring has at most six of them on top.
    :unbounded => List.filled_by(4096, n => n + 1).filter(n => (4096 * 729) % n == 0)
  }
}

pub data Want { subject: Counted, rate: Signed }

fn Want.line(self) -> Text {
  if @subject is some(arbor) {
    "want h{arbor} hand {@rate.unsigned()} turns per hour\n"
  } else {
    "want {@rate.unsigned()} beats per hour\n"
  }
}

pub fn Want.rate_name(self) -> Text {
  if @subject is some(arbor) { "h{arbor} hand's rate" } else { "beat rate" }
}

// All that the repairer writes: a train, which of its gears are lost, and the rates wanted.
pub data Question { sketch: Sketch, counts: List<Count>, wants: List<Want> }

// How to write a gear's count. A range has the sketch's own count at one end.
pub type Guess = known | up_to(Few) | unbounded

// A second ? is ignored.
pub fn Sketch.question(self, guesses: [(GearIndex, Guess)], wants: [Want]) -> Question {
  var counts = @teeth.map(count => Count.known(count))
  for (gear, guess) in guesses {
    if guess is :up_to(end) {
      counts[gear] = :range(min(@teeth[gear], end), max(@teeth[gear], end))
    } else if guess is :unbounded and not counts.has(:unbounded) {
      counts[gear] = :unbounded
    }
  }

  Question { sketch: self, counts, wants }
}

pub fn gear_name(gear: Int) -> Text { "a{gear / 2}.g{gear % 2}" }

pub fn Question.notation(self) -> Text {
  Sketch { escape, drive, is_clockwise, turns, length, per, .. } = @sketch
  var text = ""
  for arbor in 0..arbor_count {
    (first, second) = (@counts[2 * arbor], @counts[2 * arbor + 1])
    text.add("arbor a{arbor}: g0 {first.word()}, g1 {second.word()}\n")
    text.add("hand h{arbor} on a{arbor}\n")
  }

  for (one, other) in @sketch.meshes() { text.add("mesh {gear_name(one)} {gear_name(other)}\n") }
  direction = if is_clockwise { "clockwise" } else { "anticlockwise" }
  text.add("escape {gear_name(escape)}\n")
  text.add("drive a{drive} {direction} {turns} turns per {length} {per.name}\n")
  for want in @wants { text.add(want.line()) }

  text
}

// The rates that are wanted, as they'd be with these counts, or none if the train wouldn't run.
pub fn Question.rates_with(self, teeth: [Signed]) -> List<Signed>? {
  :runs(running) = @sketch.outcome(teeth) else return none
  @wants.map(want => running.rate(want.subject))
}

pub fn Question.is_met_by(self, teeth: [Signed]) -> Bool {
  @rates_with(teeth) == @wants.map(want => want.rate)
}

// Every way to give each gear one of its candidates, in rising order.
fn combinations(counts: [Count]) -> List<List<Signed>> {
  var found: List<List<Signed>> = [[]]
  for count in counts {
    candidates = count.candidates()
    found = found.flat_map(start => candidates.map(teeth => start + [signed(teeth, 1)]))
  }

  found
}

pub fn all_gears() -> List<GearIndex> { List.filled_by(2 * arbor_count, gear => gear) }

// The report's lines, with a bar for each gap between columns, or none if the train is refused.
pub fn Question.report(self) -> List<Text>? {
  runnable = combinations(@counts).filter(teeth => @sketch.outcome(teeth) is :runs(_))
  sample = try runnable.first()
  rates = try @rates_with(sample)
  lost = all_gears().filter(gear => @counts[gear] is not :known(_))
  unsolved = lost.filter(gear => @rates_with(doubled(sample, gear)) == rates)
  solved = lost.filter(gear => not unsolved.has(gear))
  fitting = runnable.filter(
    teeth => unsolved.all(gear => teeth[gear] == sample[gear])
      and (solved.is_empty() or @is_met_by(teeth))
  )
  first = try fitting.first()

  about: Text = if @wants is [only] { only.rate_name() } else { "rates wanted" }
  var lines: List<Text> =
    unsolved.map(gear => "Unsolved: {gear_name(gear)} has no effect on the {about}.")
  lines += if solved.is_empty() { @comparison_lines(rates) } else { count_lines(solved, fitting) }
  if not @wants.is_empty() { lines.push("") }
  lines + @sketch.figures(first, fitting + unsolved.map(gear => doubled(first, gear)))
}

fn Question.comparison_lines(self, rates: [Signed]) -> List<Text> {
  var lines = List<Text>()
  for index, want in @wants {
    actual = rates[index]
    if actual == want.rate {
      lines.push("The {want.rate_name()} is the one wanted.")
    } else {
      missed = "{actual.unsigned()} per hour, and not the {want.rate.unsigned()} wanted"
      lines.push("The {want.rate_name()} is {missed}.")
      lines.push(@sketch.daily_line(want, actual))
    }
  }

  lines
}

fn Sketch.daily_line(self, want: Want, actual: Signed) -> Text {
  if want.subject is some(arbor) {
    return "The h{arbor} hand {daily_words(actual.over(want.rate))}."
  }

  pace = want.rate.over(actual)
  "At the beat wanted, the clock {daily_words(pace)}, timed at the a{@drive} arbor."
}

// For what runs at this many times its right speed.
pub fn daily_words(pace: Signed) -> Text {
  gain = signed(86400 * (pace.top - pace.bottom), pace.bottom)
  number = gain.decimal() else gain.in_both_forms()
  "{if gain.top < 0 { "loses" } else { "gains" }} {number} second{if number == "1" { "" } else { "s" }} a day"
}

fn count_lines(solved: [GearIndex], fitting: [List<Signed>]) -> List<Text> {
  if fitting is [only] {
    return solved.map(gear => "Solved: {gear_name(gear)} needs {teeth_words(only[gear])}.")
  }

  names = solved.map(gear => gear_name(gear)).join("|")
  heading: List<Text> = ["{fitting.size} sets of counts fit.", "", names]
  heading + fitting.map(teeth => solved.map(gear => teeth[gear].unsigned()).join("|"))
}

pub fn teeth_words(count: Signed) -> Text {
  "{count.in_both_forms()} {if count == signed(1, 1) { "tooth" } else { "teeth" }}"
}

// The lines from the beat rate on. A figure is unknown if it differs with any of the other counts.
pub fn Sketch.figures(self, teeth: [Signed], others: [List<Signed>]) -> List<Text> {
  running = @running(teeth)
  alternatives = others.map(counts => @running(counts))
  has_one_beat = alternatives.all(other => other.beats == running.beats)
  beats: Text = if has_one_beat { running.beats.in_both_forms() } else { "unknown" }
  var lines: List<Text> = [
    "Beats per hour: {beats}",
    "",
    "Hand|Direction|Turns per hour|One turn takes",
  ]
  for arbor, speed in running.speeds {
    direction = if speed.top > 0 { "clockwise" } else { "anticlockwise" }
    figures: Text = if alternatives.all(other => other.speeds[arbor] == speed) {
      "{speed.unsigned()}|{speed.period()}"
    } else {
      "unknown|unknown"
    }

    lines.push("h{arbor}|{direction}|{figures}")
  }

  lines
}

// A clause of a refusal says that the counts `above`, over those `below`, have to make `needed`.
pub data Clause { above: List<GearIndex>, below: List<GearIndex>, needed: Signed }

// What has to follow ", but" in a clause. It tries every count of the gears that the clause names.
pub fn Question.limit(self, clause: Clause) -> Text? {
  named = clause.above + clause.below
  if named.any(gear => @counts[gear] is :unbounded) { return none }

  var made: List<Signed> = [signed(1, 1)]
  for gear in clause.above {
    made = made.flat_map(so_far => @counts[gear].candidates().map(count => so_far.by(count, 1)))
  }

  for gear in clause.below {
    made = made.flat_map(so_far => @counts[gear].candidates().map(count => so_far.by(1, count)))
  }

  made.sort_with((one, other) => one.is_below(other))
  (least, most) = (made[0], made[made.size - 1])
  allow = if named.size == 1 { "its range allows" } else { "the ranges allow" }
  if most.is_below(clause.needed) { return "{allow} no more than {most.unsigned()}" }
  if clause.needed.is_below(least) { return "{allow} no less than {least.unsigned()}" }
  none
}
