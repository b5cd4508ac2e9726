// The trains that several tests in main.tests start from.
const longcase_file: [u8] = embed "../examples/longcase.train"

pub fn longcase() -> Text { longcase_file.utf8_lossy() }

pub const longcase_report = """
  Beats per hour: 3600

  Hand    Direction  Turns per hour  One turn takes
  hour    clockwise  1/12            12 hours
  minute  clockwise  1               1 hour
  second  clockwise  60              1 minute

  """

// The longcase clock, with the count in `gear` marked unknown, and a rate wanted.
pub fn losing(gear: Str, wanted: Str) -> Text {
  (before, _count) = gear.cut_last(' ')
  longcase().replace(gear, "{before} ?") + "want {wanted}\n"
}

// Lines that join the longcase clock's centre and scape arbors a second time. With a pinion of 8,
// that's at the same ratio.
pub fn bypass(pinion: Int) -> Text {
  """
    arbor bypass: pinion {pinion}, wheel 56
    mesh centre.wheel bypass.pinion
    mesh bypass.wheel scape.pinion

    """
}

const lost_wheel_file: [u8] = embed "../examples/lost-wheel.train"

pub fn lost_wheel() -> Text { lost_wheel_file.utf8_lossy() }

// The same clock with its third wheel, but with both gears of its escape arbor lost.
pub fn lost_escape_arbor() -> Text {
  lost_wheel().replace("?", "60").replace("pinion 8, wheel 30", "wheel ?, pinion 6..12")
}

const lost_arbor_file: [u8] = embed "../examples/lost-arbor.train"

pub fn lost_arbor() -> Text { lost_arbor_file.utf8_lossy() }

// The clock with a lost arbor, with these counts for that arbor and for the escape pinion.
pub fn wanting_3630(pinion: Str, wheel: Str, last: Str) -> Text {
  lost_arbor()
    .replace("pinion 7", "pinion {last}")
    .replace("6..12, wheel 40..80", "{pinion}, wheel {wheel}")
    .replace("3600", "3630")
}

// Three arbors and no hands, with this count for the escape pinion. With 8, it beats seconds.
pub fn handless(pinion: Str) -> Text {
  """
    arbor centre: wheel 64
    arbor third: pinion 8, wheel 60
    arbor scape: pinion {pinion}, wheel 30
    mesh centre.wheel third.pinion
    mesh third.wheel scape.pinion
    escape scape.wheel
    drive centre clockwise 1 turn per hour

    """
}

pub const watch = """
  arbor centre: wheel 80
  arbor third: pinion 10, wheel 75
  arbor fourth: pinion 10, wheel 80
  arbor scape: pinion 8, wheel 15
  mesh centre.wheel third.pinion
  mesh third.wheel fourth.pinion
  mesh fourth.wheel scape.pinion
  escape scape.wheel
  hand minute on centre
  hand second on fourth
  drive centre clockwise 1 turn per hour

  """

// A clock with an hour and a minute hand, and these counts for its escape wheel and hour pipe.
pub fn two_handed(scape: Str, pipe: Str) -> Text {
  """
    arbor centre: wheel 60, cannon 36
    arbor third: pinion 8, wheel 56
    arbor scape: pinion 7, wheel {scape}
    arbor motion: wheel 36, pinion 6
    arbor pipe: wheel {pipe}
    mesh centre.wheel third.pinion
    mesh third.wheel scape.pinion
    mesh centre.cannon motion.wheel
    mesh motion.pinion pipe.wheel
    escape scape.wheel
    hand hour on pipe
    hand minute on centre
    drive centre clockwise 1 turn per hour

    """
}

// Two arbors that mesh twice, with these counts for the second mesh. The first gives the rate
// wanted.
pub fn ring_of_two(first: Str, second: Str) -> Text {
  """
    arbor a: x 30, y {first}
    arbor b: x 20, y {second}
    mesh a.x b.x
    mesh a.y b.y
    escape b.x
    drive a clockwise 1 turn per hour
    want 60 beats per hour

    """
}
