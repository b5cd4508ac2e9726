// Reads the notation that README.md describes. Each line is one statement, which may only name
// the arbors, gears and hands above it.
import big { Nat }
import unicode
import ./fraction { Positive }
import ./lost { LostGear, Range, has_one_unbounded_at_most }
import ./quantity { misread, read_rate, read_whole }
import ./rate { Teeth }
import ./train { Direction, Drive, Gear, Hand, Mesh, Train, Wanted }

// The most that the ranges' sizes may come to, multiplied together.
const max_combinations = 1_000_000

// `line` is none if the mistake is that a line is missing.
pub data Mistake { line: Int?, message: Text }

// What the lines so far have said. Each map's keys are names.
type Draft {
  arbors: Map<Text, Size> = Map(),
  gears: Map<Text, Gear> = Map(),
  hands: Map<Text, Hand> = Map(),
  meshes: List<Mesh> = [],
  drive: Drive? = none,
  escape_wheel: Gear? = none,
  lost_gears: List<LostGear> = [],
  combinations: Nat = Nat.from_u64(1),
  wanted: Map<Text, Wanted> = Map(),
}
  claim every _, arbor in @arbors { arbor < @arbors.size }
  claim every _, gear in @gears { gear.belongs(@arbors.size, @lost_gears) }
  claim every _, hand in @hands { hand.arbor < @arbors.size }
  claim every mesh in @meshes { mesh.belongs(@arbors.size, @lost_gears) }
  claim if @drive is some(drive) { drive.arbor < @arbors.size }
  claim if @escape_wheel is some(wheel) { wheel.belongs(@arbors.size, @lost_gears) }
  claim has_one_unbounded_at_most(@lost_gears)
  claim every _, wanted in @wanted { wanted.subject.belongs(@arbors.size) }

pub fn read_train(text: Str) -> Train {
  claim if succeeds { result.is_well_formed() }

  var draft = Draft {}
  for index, line in split_lines(text.trim_prefix("\u{feff}")) {
    (statement, _comment) = line.cut('#')

    // An accented letter is the same letter, whether it was saved as one character or as two.
    draft.add_statement(unicode.nfc(statement)) catch e {
      fail Mistake { line: index + 1, message: e.message }
    }
  }

  draft.finish() catch e { fail Mistake { line: none, message: e.message } }
}

// Splits at every kind of line break, so that a comment can't run on over what looks like the next
// line. `lines` takes care of LF and CR LF.
fn split_lines(text: Str) -> List<Str> {
  text.lines().flat_map(line => unicode.split_where(line, is_other_line_break))
}

fn is_other_line_break(c: Char) -> Bool {
  c is '\r' | '\u{b}' | '\u{c}' | '\u{85}' | '\u{2028}' | '\u{2029}'
}

table Keyword | example: Str {
  arbor       | "arbor centre: pinion 8, wheel 60"
  mesh        | "mesh centre.wheel third.pinion"
  escape      | "escape scape.wheel"
  hand        | "hand minute on centre"
  drive       | "drive centre clockwise 1 turn per hour"
  want        | "want 3600 beats per hour"
}

fn Keyword.misused(self) -> quantity.Misread { misread("expected a line like '{@example}'") }

fn Draft.add_statement(edit self, statement: Str) {
  words = unicode.words(statement)
  first = words.first() else return
  keyword = Keyword.from_name(first) else fail misread(
    "a line begins with one of {Keyword.all.map(known => known.name).join(", ")}, but found '{first}'"
  )

  match (keyword, words[1..]) {
    (:arbor, _) => @add_arbor(statement)
    (:mesh, [one, other]) => @add_mesh(one, other)
    (:escape, [gear]) => @set_escape_wheel(gear)
    (:hand, [name, "on", arbor]) => @add_hand(name, arbor)
    (:drive, [arbor, direction, ..]) => @set_drive(arbor, direction, words[3..])
    (:want, _) => @add_wanted(words[1..])
    else => fail keyword.misused()
  }
}

fn Draft.add_arbor(edit self, statement: Str) {
  (head, some(gears)) = statement.cut(':') else fail Keyword.arbor.misused()
  [_, arbor_name] = unicode.words(head) else fail Keyword.arbor.misused()
  check_name(arbor_name)
  if @arbors.has(arbor_name) { fail misread("there's already an arbor named {arbor_name}") }
  arbor = @arbors.size
  @arbors[arbor_name] = arbor

  for entry in gears.split(',') {
    [gear_name, count] = unicode.words(entry) else fail Keyword.arbor.misused()
    check_name(gear_name)
    name = "{arbor_name}.{gear_name}"
    if @gears.has(name) { fail misread("there's already a gear named {name}") }
    teeth: Teeth = match read_count(count) {
      :known(number) => :known(number)
      :lost(range) => :lost(@add_lost_gear(LostGear { name, arbor, range }))
    }

    @gears[name] = Gear { name, arbor, teeth }
  }
}

// Returns its position among the lost gears.
fn Draft.add_lost_gear(edit self, gear: LostGear) -> Size {
  if gear.range is some(range) {
    @combinations = @combinations.mul(range.size())
    if @combinations.compare(Nat.from_u64(max_combinations)) > 0 {
      fail misread(
        "the ranges' sizes multiply to {@combinations}, and the limit is {Int(max_combinations).with_commas()}"
      )
    }
  } else if @lost_gears.first_where(lost => lost.range is none) is some(earlier) {
    fail misread(
      "only one count can be ?, and {earlier.name}'s already is; give {gear.name} a range, such as 6..12"
    )
  }

  @lost_gears.push(gear)
  @lost_gears.size - 1
}

fn Draft.add_mesh(edit self, one: Str, other: Str) {
  mesh = Mesh { first: @gear(one), second: @gear(other) }
  if mesh.first.arbor == mesh.second.arbor {
    fail misread("{one} and {other} are on one arbor, so they can't mesh")
  }

  @meshes.push(mesh)
}

fn Draft.set_escape_wheel(edit self, name: Str) {
  if @escape_wheel is some(earlier) { fail misread("the escape wheel is already {earlier.name}") }
  @escape_wheel = @gear(name)
}

fn Draft.add_hand(edit self, name: Str, arbor: Str) {
  check_name(name)
  if @hands.has(name) { fail misread("there's already a hand named {name}") }
  @hands[name] = Hand { name, arbor: @arbor(arbor) }
}

fn Draft.set_drive(edit self, arbor: Str, direction: Str, speed: [Str]) {
  if @drive is not none { fail misread("only one arbor's speed can be given") }
  @drive = Drive {
    arbor: @arbor(arbor),
    direction: read_direction(direction),
    turns_per_hour: read_rate(speed, "turn"),
  }
}

fn Draft.add_wanted(edit self, words: [Str]) {
  wanted = match words {
    [name, "hand", ..] => Wanted {
      subject: :hand(@hand(name)),
      per_hour: read_rate(words[2..], "turn"),
    }
    else => Wanted { subject: :beats, per_hour: read_rate(words, "beat") }
  }

  name = wanted.subject.rate_name()
  if @wanted.has(name) { fail misread("there's already a want for the {name}") }
  @wanted[name] = wanted
}

fn Draft.arbor(self, name: Str) -> Size {
  @arbors.get(name) else fail misread("there's no arbor named '{name}' above this line")
}

fn Draft.hand(self, name: Str) -> Hand {
  @hands.get(name) else fail misread("there's no hand named '{name}' above this line")
}

fn Draft.gear(self, name: Str) -> Gear {
  if @gears.get(name) is some(gear) { return gear }
  (arbor_name, some(gear_name)) = name.cut('.')
    else fail misread("expected an arbor and its gear, such as centre.wheel, but found '{name}'")
  _ = @arbor(arbor_name)
  fail misread("the arbor {arbor_name} has no gear named '{gear_name}'")
}

fn Draft.finish(self) -> Train {
  if @lost_gears.first() is some(gear) and @wanted.is_empty() {
    fail misread(
      "{gear.name} can't be solved without a rate; add a line like '{Keyword.want.example}'"
    )
  }

  Train {
    arbors: @arbors.keys(),
    meshes: @meshes,
    drive: @drive else fail misread("no speed is given; add a line like '{Keyword.drive.example}'"),
    escape_wheel: @escape_wheel
      else fail misread("no escape wheel is named; add a line like '{Keyword.escape.example}'"),
    hands: @hands.values(),
    lost_gears: @lost_gears,
    wanted: @wanted.values(),
  }
}

fn check_name(name: Str) {
  if not name.chars.all(is_name_character) {
    fail misread("a name has only letters, digits, _ and -, but found '{name}'")
  }
}

// Many scripts spell their words with marks, such as vowel signs, or with joiners.
fn is_name_character(c: Char) -> Bool {
  is_mark = unicode.category(c) is :nonspacing_mark | :spacing_mark | :enclosing_mark
  is_joiner = c is '\u{200c}' | '\u{200d}'
  unicode.is_letter(c) or is_mark or is_joiner or unicode.is_digit(c) or c is '_' | '-'
}

// A gear's count, as it's written.
type Count = known(Positive) | lost(Range?)

fn read_count(word: Str) -> Count {
  claim if succeeds { (result is :lost(none)) == (word == "?") }
  claim if succeeds and result is :known(count) { count.value() == value_of_digits(word, 10) }
  claim if succeeds and result is :lost(some(range)) { spells_range(word, range) }

  if word == "?" { return :lost(none) }
  if word.contains("..") { return :lost(read_range(word)) }
  :known(
    read_whole(word)
      else fail misread("a tooth count is a whole number above zero or ?, but found '{word}'")
  )
}

spec fn spells_range(word: Str, range: Range) -> Bool {
  word.cut_text("..") is (low, some(high))
    and range.low.value() == value_of_digits(low, 10)
    and range.high.value() == value_of_digits(high, 10)
}

fn read_range(word: Str) -> Range {
  claim if succeeds { spells_range(word, result) }

  (first, second) = word.cut_text("..")
  (some(low), some(high)) = (read_whole(first), read_whole(second else ""))
    else fail misread("a range is two whole numbers above zero, such as 6..12, but found '{word}'")
  if low.compare(high) > 0 {
    fail misread("a range has its lower end first, but found '{word}'")
  }

  Range { low, high }
}

fn read_direction(word: Str) -> Direction {
  if word == "counterclockwise" { return :anticlockwise }
  Direction.from_name(word)
    else fail misread("expected clockwise or anticlockwise, but found '{word}'")
}
