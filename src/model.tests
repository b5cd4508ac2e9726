// A plain model of the whole program, for evaluation.tests. It uses signed fractions of Ints, has
// no unknowns, and shares no code with the program.
pub const arbor_count = 6

pub type ArborIndex = Int where 0 <= it < arbor_count
pub type GearIndex = Int where 0 <= it < 2 * arbor_count  // Gear g is on arbor g / 2.
pub type Few = Int where 1 <= it <= 4
pub type Pairs = List<(GearIndex, GearIndex)> where it.size <= 2

pub data Signed { top: Int, bottom: Int }

pub fn signed(top: Int, bottom: Int) -> Signed {
  Signed { top: top / top.gcd(bottom), bottom: bottom / top.gcd(bottom) }
}

pub fn Signed.by(self, top: Int, bottom: Int) -> Signed { signed(@top * top, @bottom * bottom) }

pub fn Signed.unsigned(self) -> Text {
  if @bottom == 1 { "{@top.abs()}" } else { "{@top.abs()}/{@bottom}" }
}

fn Signed.mixed(self) -> Text? {
  if @bottom == 1 or @top.abs() < @bottom { return none }
  "{@top.abs() / @bottom} {@top.abs() % @bottom}/{@bottom}"
}

fn Signed.in_both_forms(self) -> Text {
  if @mixed() is some(mixed) { "{@unsigned()} ({mixed})" } else { @unsigned() }
}

// The time for one turn, at this many turns an hour.
fn Signed.period(self) -> Text {
  var length = signed(3600 * @bottom, @top.abs()), unit = "second"
  for (size, longer) in [(60, "minute"), (60, "hour"), (24, "day")] {
    if length.top < size * length.bottom { break }
    length = length.by(1, size)
    unit = longer
  }

  "{length.mixed() else length.unsigned()} {unit}{if length.top > length.bottom { "s" } else { "" }}"
}

fn Signed.is_below(self, other: Signed) -> Bool { @top * other.bottom < other.top * @bottom }

// By long division. An Int's decimal ends within 63 places, or never.
fn Signed.decimal(self) -> Text? {
  var text = "{@top.abs() / @bottom}.", remainder = @top.abs() % @bottom
  for _ in 0..=63 {
    if remainder == 0 { return text.trim_suffix(".") }
    text.add("{10 * remainder / @bottom}")
    remainder = 10 * remainder % @bottom
  }

  none
}

pub table Per | in_a_day: Int {
  seconds     | 86400
  minutes     | 1440
  hours       | 24
  days        | 1
}

pub data Sketch {
  teeth: [Few; 12],
  links: [(GearIndex, Bool)?; 5],  // Joins each later arbor to an earlier one, by either gear.
  // An arbor with no link joins the one before it. Few trains would run otherwise.
  fills_gaps: Bool,
  extra_meshes: Pairs,
  escape: GearIndex,
  drive: ArborIndex,
  is_clockwise: Bool,
  turns: Few,
  length: Few,
  per: Per,
}

fn Sketch.meshes(self) -> List<(Int, Int)> {
  var meshes = List<(Int, Int)>()
  for (one, other) in @extra_meshes {
    if one / 2 != other / 2 { meshes.push((one, other)) }
  }

  for index, link in @links {
    if link is none and not @fills_gaps { continue }
    own = 2 * (index + 1)
    (earlier, by_second) = link else (own - 1, false)
    meshes.push((earlier % own, if by_second { own + 1 } else { own }))
  }

  meshes
}

pub fn gear_name(gear: Int) -> Text { "a{gear / 2}.g{gear % 2}" }

pub fn Sketch.notation(self, lost: Int?) -> Text {
  @notation_with(List.filled_by(@teeth.size, gear => if lost == gear {
    "?"
  } else {
    "{@teeth[gear]}"
  }))
}

pub fn Sketch.notation_with(self, counts: [Text]) -> Text {
  var text = ""
  for arbor in 0..arbor_count {
    text.add("arbor a{arbor}: g0 {counts[2 * arbor]}, g1 {counts[2 * arbor + 1]}\n")
    text.add("hand h{arbor} on a{arbor}\n")
  }

  for (one, other) in @meshes() { text.add("mesh {gear_name(one)} {gear_name(other)}\n") }
  direction = if @is_clockwise { "clockwise" } else { "anticlockwise" }
  "{text}escape {gear_name(@escape)}\ndrive a{@drive} {direction} {@turns} turns per {@length} {@per.name}\n"
}

// Clockwise speeds are positive.
pub data Running { speeds: List<Signed>, beats: Signed }
pub type Outcome = runs(Running) | undriven | jams

// `replaced` gives one gear another count, which may be a fraction.
pub fn Sketch.model(self, replaced: (Int, Signed)?) -> Outcome {
  var teeth = @teeth.map(count => signed(count, 1))
  if replaced is some((gear, count)) { teeth[gear] = count }
  @model_with(teeth)
}

fn Sketch.model_with(self, teeth: [Signed]) -> Outcome {
  var speeds = List<Signed?>.filled(arbor_count, none), jams = false
  speeds[@drive] =
    signed(if @is_clockwise { @turns } else { -@turns }, @length).by(@per.in_a_day, 24)
  for _ in 0..=arbor_count {
    for (one, other) in @meshes() {
      for (from, to) in [(one, other), (other, one)] {
        known = speeds[from / 2] else continue
        speed = known.by(-teeth[from].top, teeth[from].bottom).by(teeth[to].bottom, teeth[to].top)
        if speeds[to / 2] is none { speeds[to / 2] = speed }
        if speeds[to / 2] != speed { jams = true }
      }
    }
  }

  if speeds.any(speed => speed is none) { return :undriven }
  if jams { return :jams }
  found = speeds.filter_map(speed => speed)
  beats = found[@escape / 2].by(2 * teeth[@escape].top, teeth[@escape].bottom)
  :runs(Running { speeds: found, beats })
}

pub fn Running.rate(self, hand: ArborIndex?) -> Text {
  if hand is some(arbor) { @speeds[arbor].unsigned() } else { @beats.unsigned() }
}

// The report's lines from the beat rate on. A figure is unknown if it differs in `other`.
pub fn Running.lines(self, other: Running) -> List<Text> {
  beats: Text = if @beats == other.beats { @beats.in_both_forms() } else { "unknown" }
  var lines: List<Text> = [
    "Beats per hour: {beats}",
    "",
    "Hand|Direction|Turns per hour|One turn takes",
  ]
  for arbor, speed in @speeds {
    direction = if speed.top > 0 { "clockwise" } else { "anticlockwise" }
    figures: Text = if speed == other.speeds[arbor] {
      "{speed.unsigned()}|{speed.period()}"
    } else {
      "unknown|unknown"
    }

    lines.push("h{arbor}|{direction}|{figures}")
  }

  lines
}

pub fn teeth_words(count: Signed) -> Text {
  "{count.in_both_forms()} {if count == signed(1, 1) { "tooth" } else { "teeth" }}"
}

pub fn want_line(subject: ArborIndex?, rate: Str) -> Text {
  if subject is some(arbor) {
    "want h{arbor} hand {rate} turns per hour\n"
  } else {
    "want {rate} beats per hour\n"
  }
}

// The beat rate with this count of the lost gear, or none if the train doesn't run.
pub fn Sketch.beats_with(self, lost: Int, count: Signed) -> Text? {
  :runs(running) = @model((lost, count)) else return none
  running.rate(none)
}

// How one gear's count is written. A range has the sketch's own count at one end.
pub type Guess = known | up_to(Few) | unbounded

// The counts to try for each gear. A second ? is ignored.
pub fn Sketch.candidates(self, guesses: [(GearIndex, Guess)]) -> (List<Text>, List<List<Int>>) {
  var words: List<Text> = @teeth.map(count => "{count}")
  var tried: List<List<Int>> = @teeth.map(count => [count])
  for (gear, guess) in guesses {
    if guess is :up_to(end) {
      (low, high) = (min(@teeth[gear], end), max(@teeth[gear], end))
      words[gear] = "{low}..{high}"
      tried[gear] = List.filled_by(high - low + 1, step => low + step)
    } else if guess is :unbounded and not words.has("?") {
      // A count that fits is made of the others, and a ring has at most six of them on top.
      words[gear] = "?"
      tried[gear] = List.filled_by(4096, n => n + 1).filter(n => (4096 * 729) % n == 0)
    }
  }

  (words, tried)
}

// Every way to pick one from each list, in rising order.
fn combinations(lists: [List<Int>]) -> List<List<Signed>> {
  var found: List<List<Signed>> = [[]]
  for list in lists {
    found = found.flat_map(start => list.map(count => start + [signed(count, 1)]))
  }

  found
}

pub fn doubled(teeth: [Signed], gear: Int) -> List<Signed> {
  List.filled_by(teeth.size, at => teeth[at].by(if at == gear { 2 } else { 1 }, 1))
}

// The rates that are wanted, as they'd be with these counts, or none if the train wouldn't run.
pub fn Sketch.rates_with(self, teeth: [Signed], subjects: [ArborIndex?]) -> List<Text>? {
  :runs(running) = @model_with(teeth) else return none
  subjects.map(subject => running.rate(subject))
}

fn model_rate_name(subject: ArborIndex?) -> Text {
  if subject is some(arbor) { "h{arbor} hand's rate" } else { "beat rate" }
}

fn signed_in(rate: Str) -> Signed {
  (above, below) = rate.cut('/')
  (some(top), some(bottom)) = (above.to_int(), (below else "1").to_int()) else panic("it's a rate")
  signed(top, bottom)
}

fn Sketch.daily_line(self, subject: ArborIndex?, actual: Signed, wanted: Signed) -> Text {
  if subject is some(arbor) {
    return "The h{arbor} hand {daily_words(actual.by(wanted.bottom, wanted.top))}."
  }

  pace = wanted.by(actual.bottom, actual.top)
  "At the beat wanted, the clock {daily_words(pace)}, timed at the a{@drive} arbor."
}

// For what runs at this many times its right speed.
pub fn daily_words(pace: Signed) -> Text {
  gain = signed(86400 * (pace.top - pace.bottom), pace.bottom)
  number = gain.decimal() else gain.in_both_forms()
  "{if gain.top < 0 { "loses" } else { "gains" }} {number} second{if number == "1" { "" } else { "s" }} a day"
}

// The report's lines as the ticket describes them, or none if the train is refused.
pub fn Sketch.model_report(
  self,
  words: [Text],
  tried: [List<Int>],
  subjects: [ArborIndex?],
  wanted: [Text],
) -> List<Text>? {
  runnable = combinations(tried).filter(teeth => @model_with(teeth) is :runs(_))
  sample = try runnable.first()
  rates = try @rates_with(sample, subjects)
  lost = List.filled_by(words.size, gear => gear).filter(gear => words[gear].to_int() is none)
  unsolved = lost.filter(gear => @rates_with(doubled(sample, gear), subjects) == rates)
  solved = lost.filter(gear => not unsolved.has(gear))
  fitting = runnable.filter(
    teeth => unsolved.all(gear => teeth[gear] == sample[gear])
      and (solved.is_empty() or @rates_with(teeth, subjects) == copy wanted)
  )
  first = try fitting.first()

  about: Text = if subjects is [only] { model_rate_name(only) } else { "rates wanted" }
  var lines: List<Text> =
    unsolved.map(gear => "Unsolved: {gear_name(gear)} has no effect on the {about}.")
  if solved.is_empty() {
    for index, subject in subjects {
      verdict: Text = if rates[index] == wanted[index] {
        "the one wanted"
      } else {
        "{rates[index]} per hour, and not the {wanted[index]} wanted"
      }

      lines.push("The {model_rate_name(subject)} is {verdict}.")
      if rates[index] != wanted[index] {
        lines.push(@daily_line(subject, signed_in(rates[index]), signed_in(wanted[index])))
      }
    }
  } else if fitting.size == 1 {
    for gear in solved {
      lines.push("Solved: {gear_name(gear)} needs {teeth_words(first[gear])}.")
    }
  } else {
    lines.extend(["{fitting.size} sets of counts fit.", "", solved.map(gear_name).join("|")])
    for teeth in fitting {
      lines.push(solved.map(gear => teeth[gear].unsigned()).join("|"))
    }
  }

  lines + [""] + @figures(first, fitting + unsolved.map(gear => doubled(first, gear)))
}

// The lines from the beat rate on. A figure is unknown if it differs with any of the other counts.
fn Sketch.figures(self, teeth: [Signed], others: [List<Signed>]) -> List<Text> {
  :runs(running) = @model_with(teeth) else panic("these counts fit")
  var differing = copy running
  for counts in others {
    :runs(other) = @model_with(counts) else panic("these counts fit too")
    if other.beats != running.beats { differing.beats = other.beats }
    for arbor, speed in other.speeds {
      if speed != running.speeds[arbor] { differing.speeds[arbor] = speed }
    }
  }

  running.lines(differing)
}

// What has to follow ", but" in a clause. It tries every count of the gears that the clause names.
pub fn model_limit(clause: Str, words: [Text], tried: [List<Int>]) -> Text? {
  (product, rest) = clause.cut_text(" would need ")
  needed = signed_in((try rest).trim_prefix("to be ").cut(' ').0)
  named = List.filled_by(words.size, gear => gear).filter(gear => product.contains(gear_name(gear)))
  if named.any(gear => words[gear] == "?") { return none }

  var made: List<Signed> = [signed(1, 1)]
  for gear in named {
    is_on_top = product.cut('/').0.contains(gear_name(gear))
    made = made.flat_map(so_far => tried[gear].map(count => if is_on_top {
      so_far.by(count, 1)
    } else {
      so_far.by(1, count)
    }))
  }

  made.sort_with((one, other) => one.is_below(other))
  (least, most) = (made[0], made[made.size - 1])
  allow = if named.size == 1 { "its range allows" } else { "the ranges allow" }
  if most.is_below(needed) { return "{allow} no more than {most.unsigned()}" }
  if needed.is_below(least) { return "{allow} no less than {least.unsigned()}" }
  none
}
