// These tests run the real main on a simulated machine.
import server/scenarios { CommandResult, run_command }
import ./clocks {
  bypass, handless, longcase, longcase_report, losing, lost_arbor, lost_escape_arbor, lost_wheel,
  ring_of_two, two_handed, wanting_3630, watch,
}

fn with_tool(scene: fn()) {
  scenarios.run(main, autostart: false, files: [("clock", longcase())], scene)
}

fn run_on(input: Str) -> CommandResult { run_command("", input: input) }

fn stopped(exit_code: u8, message: Str) -> CommandResult {
  CommandResult { exit_code, stderr: "geartrain: {message}\n" }
}

fn nothing_fits(reasons: Str) -> CommandResult { stopped(1, "no whole number fits: {reasons}") }

// ## Reading the input

test "a train comes from a file or from standard input" with scenarios {
  with_tool(() => {
    expect run_command("clock") == CommandResult { stdout: longcase_report }
    expect run_command("-", input: longcase()) == CommandResult { stdout: longcase_report }
    expect run_on(longcase()) == CommandResult { stdout: longcase_report }
  })
}

test "a comment doesn't hide the lines after it" with scenarios {
  jamming = "mesh centre.pinion pipe.wheel"
  with_tool(() => {
    expect run_on("{longcase()}# Added later.\r{jamming}") == run_on(longcase() + jamming)
    expect run_on(longcase().replace("\n", "\r")) == CommandResult { stdout: longcase_report }
  })
}

test "writing a mesh twice changes nothing" with scenarios {
  again = each("mesh third.wheel scape.pinion", "mesh scape.pinion third.wheel")
  with_tool(() => {
    expect run_on(longcase() + again) == CommandResult { stdout: longcase_report }
    expect run_on(losing("wheel 56", "3600 beats per hour") + again)
      == CommandResult { stdout: "Solved: third.wheel needs 56 teeth.\n\n{longcase_report}" }
  })
}

test "a rate may have mixed numbers, as the report prints them" with scenarios {
  input = longcase().replace("wheel 56", "wheel 57").replace("per hour", "per 1 1/56 hours")
  wanted = "want hour hand 1 turn per 12 3/14 hours\nwant 3600 2/4 beats per hour\n"
  expected = """
    The hour hand's rate is the one wanted.
    The beat rate is 3600 per hour, and not the 7201/2 wanted.
    At the beat wanted, the clock gains 12 seconds a day, timed at the centre arbor.

    Beats per hour: 3600

    Hand    Direction  Turns per hour  One turn takes
    hour    clockwise  14/171          12 3/14 hours
    minute  clockwise  56/57           1 1/56 hours
    second  clockwise  60              1 minute

    """
  with_tool(() => {
    expect run_on(input + wanted) == CommandResult { stdout: expected }
    expect run_on(longcase() + "want hour hand 1 turn per 12 3/2 hours\n") == stopped(
      2,
      "line 22: expected a rate, such as '60 turns per hour' or '1 turn per 2 seconds'",
    )
  })
}

test "a mistake in a rate's second number is named, after a mixed number too" with scenarios {
  with_tool(() => {
    expect run_on(handless("8") + "want 1 1/2 beats per 0 seconds\n")
      == stopped(2, "line 8: expected a number above zero, such as 12, 1/12 or 29.5, but found '0'")
  })
}

test "input that can't be read" with scenarios {
  with_tool(() => {
    expect run_command("x") == stopped(2, `"x": no such file or folder`)
    expect run_command("clock clock").exit_code == 2
    scenarios.write_file("binary", [u8(0xff)])
    expect run_command("binary") == stopped(2, "the input isn't UTF-8 text")
    expect run_on("\n\nescape a.b")
      == stopped(2, "line 3: there's no arbor named 'a' above this line")
    expect run_on("")
      == stopped(2, "no speed is given; add a line like 'drive centre clockwise 1 turn per hour'")
    expect not run_on("escape \u{1b}[2J").stderr.contains("\u{1b}")
  })
}

test "a search that's too large is a mistake" with scenarios {
  input = lost_arbor().replace("6..12", "1..101").replace("40..80", "100..10000")
  with_tool(() => {
    expect run_on(input)
      == stopped(2, "line 3: the ranges' sizes multiply to 1000001, and the limit is 1,000,000")
  })
}

// ## Trains with no gear lost

test "rates that aren't whole are exact fractions" with scenarios {
  expected = """
    Beats per hour: 25200/13 (1938 6/13)

    Hand    Direction      Turns per hour  One turn takes
    hour    anticlockwise  1/12            12 hours
    minute  anticlockwise  1               1 hour
    second  anticlockwise  420/13          1 6/7 minutes

    """
  input = longcase().replace("pinion 7", "pinion 13").replace("clockwise", "anticlockwise")
  with_tool(() => { expect run_on(input) == CommandResult { stdout: expected } })
}

test "a drive may be counterclockwise at a mixed rate, with CR LF endings" with scenarios {
  input = """
    # No rate is wanted.
    arbor centre: wheel 84
    arbor third: pinion 8, wheel 70
    arbor scape: pinion 9, wheel 31
    mesh centre.wheel third.pinion
    mesh third.wheel scape.pinion
    escape scape.wheel
    hand slow on centre
    hand middle on third
    hand fast on scape
    drive centre counterclockwise 2 1/2 turns per 1 1/4 hours

    """
  expected = """
    Beats per hour: 30380/3 (10126 2/3)

    Hand    Direction      Turns per hour  One turn takes
    slow    anticlockwise  2               30 minutes
    middle  clockwise      21              2 6/7 minutes
    fast    anticlockwise  490/3           22 2/49 seconds

    """
  with_tool(() => {
    expect run_on(input.replace("\n", "\r\n")) == CommandResult { stdout: expected }
  })
}

test "a train needs no hands, and no meshes" with scenarios {
  input = "arbor a: wheel 15\nescape a.wheel\ndrive a clockwise 10 turns per minute"
  with_tool(() => {
    expect run_on(input) == CommandResult { stdout: "Beats per hour: 18000\n" }
  })
}

test "with no gear lost, the rate wanted is only compared" with scenarios {
  with_tool(() => {
    expect run_on(longcase() + "want 60 beats per minute")
      == CommandResult { stdout: "The beat rate is the one wanted.\n\n{longcase_report}" }
  })
}

test "each rate wanted is compared, in the order written" with scenarios {
  wanted = "want hour hand 1 turn per day\nwant 3600 beats per hour\n"
  compared = """
    The hour hand's rate is 1/12 per hour, and not the 1/24 wanted.
    The hour hand gains 86400 seconds a day.
    The beat rate is the one wanted.

    {longcase_report}
    """
  with_tool(() => {
    expect run_on(longcase() + wanted) == CommandResult { stdout: compared }
    expect run_on(longcase().replace("wheel 96", "wheel ?") + wanted) == CommandResult {
      stdout: "Unsolved: barrel.wheel has no effect on the rates wanted.\n{compared}",
    }
  })
}

// ## Solving one lost gear

test "a lost wheel, pinion or escape wheel is solved" with scenarios {
  (gear, solved) = each(
    ("wheel 56", "third.wheel needs 56"),
    ("pinion 7", "scape.pinion needs 7"),
    ("wheel 30", "scape.wheel needs 30"),
  )
  with_tool(() => {
    expect run_on(losing(gear, "3600 beats per hour"))
      == CommandResult { stdout: "Solved: {solved} teeth.\n\n{longcase_report}" }
  })
}

test "a count is solved in a train with no hands" with scenarios {
  expected = "Solved: scape.pinion needs 8 teeth.\n\nBeats per hour: 3600\n"
  with_tool(() => {
    expect run_command("-", input: handless("?") + "want 1 beat per second\n")
      == CommandResult { stdout: expected }
  })
}

test "a gear behind the dial is solved from a hand's rate" with scenarios {
  with_tool(() => {
    expect run_on(losing("wheel 72", "hour hand 1 turn per 12 hours"))
      == CommandResult { stdout: "Solved: pipe.wheel needs 72 teeth.\n\n{longcase_report}" }
  })
}

test "a lost count has to give every rate wanted" with scenarios {
  input = losing("wheel 56", "3600 beats per hour")
  with_tool(() => {
    expect run_on(input + "want second hand 1 turn per minute\nwant minute hand 1 turn per hour")
      == CommandResult { stdout: "Solved: third.wheel needs 56 teeth.\n\n{longcase_report}" }
    expect run_on(input + "want second hand 61 turns per hour\nwant minute hand 1 turn per hour")
      == nothing_fits(
        "third.wheel would need 56 teeth for the beat rate; third.wheel would need 854/15 (56 14/15) teeth for the second hand's rate; the minute hand's rate is the one wanted"
      )
    expect run_on(input + "want hour hand 1 turn per day") == nothing_fits(
      "third.wheel would need 56 teeth for the beat rate; the hour hand's rate is 1/12 per hour, and not the 1/24 wanted"
    )
  })
}

// ## Solving several lost gears

test "every set of counts that fits is listed" with scenarios {
  expected = """
    6 sets of counts fit.

    third.pinion  third.wheel
    6             42
    7             49
    8             56
    9             63
    10            70
    11            77

    Beats per hour: 3600

    Hand    Direction  Turns per hour  One turn takes
    minute  clockwise  1               1 hour
    second  clockwise  60              1 minute

    """
  with_tool(() => {
    scenarios.write_file("clock.train", lost_arbor())
    expect run_command("clock.train") == CommandResult { stdout: expected }
  })
}

test "a figure that differs between the sets is unknown" with scenarios {
  input = lost_escape_arbor()
  expected = """
    2 sets of counts fit.

    scape.wheel  scape.pinion
    30           8
    45           12

    Beats per hour: 3600

    Hand    Direction  Turns per hour  One turn takes
    minute  clockwise  1               1 hour
    second  clockwise  unknown         unknown

    """
  with_tool(() => { expect run_on(input) == CommandResult { stdout: expected } })
}

test "a second rate wanted narrows the sets to one" with scenarios {
  input = lost_escape_arbor() + "want second hand 1 turn per minute"
  expected = """
    Solved: scape.wheel needs 30 teeth.
    Solved: scape.pinion needs 8 teeth.

    Beats per hour: 3600

    Hand    Direction  Turns per hour  One turn takes
    minute  clockwise  1               1 hour
    second  clockwise  60              1 minute

    """
  with_tool(() => { expect run_on(input) == CommandResult { stdout: expected } })
}

test "a range may be one count, or counts of any size" with scenarios {
  zeros = "0".repeat(30)
  input = lost_arbor()
    .replace("6..12, wheel 40..80", "1{zeros}..1{zeros}, wheel 6{"9".repeat(30)}..7{zeros}")
  with_tool(() => {
    expect run_on(input).stdout.starts_with(
      "Solved: third.pinion needs 1{zeros} teeth.\nSolved: third.wheel needs 7{zeros} teeth.\n\n"
    )
    expect run_on(losing("wheel 96", "3600 beats per hour").replace("?", "96..96"))
      == run_on(losing("wheel 96", "3600 beats per hour"))
  })
}

// ## Lost gears that have no effect

test "a gear that has no effect is left unsolved, whatever rate is wanted" with scenarios {
  unsolved = "Unsolved: barrel.wheel has no effect on the beat rate.\n"
  with_tool(() => {
    expect run_on(losing("wheel 96", "1 beat per second"))
      == CommandResult { stdout: "{unsolved}The beat rate is the one wanted.\n\n{longcase_report}" }
    expect run_on(losing("wheel 96", "2 beats per second")) == CommandResult {
      stdout: "{unsolved}The beat rate is 3600 per hour, and not the 7200 wanted.\nAt the beat wanted, the clock gains 86400 seconds a day, timed at the centre arbor.\n\n{longcase_report}",
    }
  })
}

test "a lost idler has no effect, but a hand on it has no known speed" with scenarios {
  input = """
    arbor a: wheel 60
    arbor idler: wheel ?
    arbor b: pinion 6, wheel 30
    mesh a.wheel idler.wheel
    mesh idler.wheel b.pinion
    escape b.wheel
    hand spinner on idler
    hand last on b
    drive a clockwise 1 turn per hour
    want 600 beats per hour
    """
  expected = """
    Unsolved: idler.wheel has no effect on the beat rate.
    The beat rate is the one wanted.

    Beats per hour: 600

    Hand     Direction      Turns per hour  One turn takes
    spinner  anticlockwise  unknown         unknown
    last     clockwise      10              6 minutes

    """
  with_tool(() => { expect run_on(input) == CommandResult { stdout: expected } })
}

test "a gear that has no effect on the hand leaves the beats unknown" with scenarios {
  expected = """
    Unsolved: scape.wheel has no effect on the hour hand's rate.
    The hour hand's rate is 1/12 per hour, and not the 1/24 wanted.
    The hour hand gains 86400 seconds a day.

    {longcase_report.replace("3600", "unknown")}
    """
  with_tool(() => {
    expect run_on(losing("wheel 30", "hour hand 1 turn per day"))
      == CommandResult { stdout: expected }
  })
}

test "some gears are solved while another has no effect" with scenarios {
  input = """
    arbor centre: wheel 60, cannon 36
    arbor third: pinion 8, wheel 56
    arbor scape: pinion 7, wheel 25..35
    mesh centre.wheel third.pinion
    mesh third.wheel scape.pinion
    escape scape.wheel
    hand minute on centre
    hand second on scape
    arbor motion: wheel 30..40, pinion 6..8
    arbor pipe: wheel 72
    mesh centre.cannon motion.wheel
    mesh motion.pinion pipe.wheel
    hand hour on pipe
    drive centre clockwise 1 turn per hour
    want hour hand 1 turn per 12 hours
    """
  expected = """
    Unsolved: scape.wheel has no effect on the hour hand's rate.
    Solved: motion.wheel needs 36 teeth.
    Solved: motion.pinion needs 6 teeth.

    Beats per hour: unknown

    Hand    Direction  Turns per hour  One turn takes
    minute  clockwise  1               1 hour
    second  clockwise  60              1 minute
    hour    clockwise  1/12            12 hours

    """
  with_tool(() => { expect run_on(input) == CommandResult { stdout: expected } })
}

test "if no range has an effect, each rate wanted is compared" with scenarios {
  input = """
    arbor centre: wheel 60, cannon 36
    arbor third: pinion 8, wheel 56
    arbor scape: pinion 7, wheel 32
    mesh centre.wheel third.pinion
    mesh third.wheel scape.pinion
    escape scape.wheel
    hand minute on centre
    hand second on scape
    arbor idler: wheel 20..50
    arbor repeater: wheel 36
    mesh centre.cannon idler.wheel
    mesh idler.wheel repeater.wheel
    hand outer on repeater
    drive centre clockwise 1 turn per hour
    want outer hand 1 turn per hour
    want 3600 beats per hour
    """
  expected = """
    Unsolved: idler.wheel has no effect on the rates wanted.
    The outer hand's rate is the one wanted.
    The beat rate is 3840 per hour, and not the 3600 wanted.
    At the beat wanted, the clock loses 5400 seconds a day, timed at the centre arbor.

    Beats per hour: 3840

    Hand    Direction  Turns per hour  One turn takes
    minute  clockwise  1               1 hour
    second  clockwise  60              1 minute
    outer   clockwise  1               1 hour

    """
  with_tool(() => { expect run_on(input) == CommandResult { stdout: expected } })
}

// ## Daily rates

test "at the beat wanted, a clock that's geared for more beats loses" with scenarios {
  (wanted, shown, daily) =
    each(("17991", "17991", "loses 43.2 seconds"), ("18000.1", "180001/10", "gains 0.48 seconds"))
  expected = """
    The beat rate is 18000 per hour, and not the {shown} wanted.
    At the beat wanted, the clock {daily} a day, timed at the centre arbor.

    Beats per hour: 18000

    Hand    Direction  Turns per hour  One turn takes
    minute  clockwise  1               1 hour
    second  clockwise  60              1 minute

    """
  with_tool(() => {
    expect run_on("{watch}want {wanted} beats per hour\n") == CommandResult { stdout: expected }
  })
}

test "the clock's daily rate says where it's timed, since a hand may differ" with scenarios {
  // The third wheel has a tooth too many, so the minute hand loses about 25 minutes a day.
  input = longcase()
    .replace("wheel 56", "wheel 57")
    .replace("centre clockwise 1 turn per hour", "scape clockwise 1 turn per minute")
  expected = """
    The beat rate is 3600 per hour, and not the 3601 wanted.
    At the beat wanted, the clock gains 24 seconds a day, timed at the scape arbor.

    Beats per hour: 3600

    Hand    Direction  Turns per hour  One turn takes
    hour    clockwise  14/171          12 3/14 hours
    minute  clockwise  56/57           1 1/56 hours
    second  clockwise  60              1 minute

    """
  with_tool(() => {
    expect run_on(input + "want 3601 beats per hour\n") == CommandResult { stdout: expected }
    expect run_on(input + "want minute hand 1 turn per hour\n").stdout.lines()[1]
      == "The minute hand loses 28800/19 (1515 15/19) seconds a day."
  })
}

test "a hand that turns too fast gains, but a refusal doesn't say so" with scenarios {
  input = two_handed("30", "64") + "want hour hand 1 turn per 12 hours\nwant 3600 beats per hour\n"
  expected = """
    The hour hand's rate is 3/32 per hour, and not the 1/12 wanted.
    The hour hand gains 10800 seconds a day.
    The beat rate is the one wanted.

    Beats per hour: 3600

    Hand    Direction  Turns per hour  One turn takes
    hour    clockwise  3/32            10 2/3 hours
    minute  clockwise  1               1 hour

    """
  with_tool(() => {
    expect run_on(input) == CommandResult { stdout: expected }
    expect run_on(input.replace("wheel 56", "wheel ?")) == nothing_fits(
      "the hour hand's rate is 3/32 per hour, and not the 1/12 wanted; third.wheel would need 56 teeth for the beat rate"
    )
  })
}

test "a hand's daily rate doesn't depend on the beats'" with scenarios {
  wanted = """
    want 3600 beats per hour
    want minute hand 1 turn per hour
    want hour hand 1 turn per 12 hours

    """
  expected = """
    The beat rate is 3000 per hour, and not the 3600 wanted.
    At the beat wanted, the clock gains 17280 seconds a day, timed at the centre arbor.
    The minute hand's rate is the one wanted.
    The hour hand's rate is 2/25 per hour, and not the 1/12 wanted.
    The hour hand loses 3456 seconds a day.

    Beats per hour: 3000

    Hand    Direction  Turns per hour  One turn takes
    hour    clockwise  2/25            12 1/2 hours
    minute  clockwise  1               1 hour

    """
  with_tool(() => {
    expect run_on(two_handed("25", "75") + wanted) == CommandResult { stdout: expected }
  })
}

test "a hand beyond an unsolved idler has a daily rate" with scenarios {
  moon_work = """
    arbor idler: wheel 20..40
    arbor moon: wheel 600
    mesh pipe.lunar idler.wheel
    mesh idler.wheel moon.wheel
    hand moon on moon
    want moon hand 1 turn per 29.53 days

    """
  expected = """
    Unsolved: idler.wheel has no effect on the moon hand's rate.
    The moon hand's rate is 1/720 per hour, and not the 25/17718 wanted.
    The moon hand loses 1353.6 seconds a day.

    Beats per hour: 3600

    Hand    Direction  Turns per hour  One turn takes
    hour    clockwise  1/12            12 hours
    minute  clockwise  1               1 hour
    moon    clockwise  1/720           30 days

    """
  with_tool(() => {
    expect run_on(two_handed("30", "72, lunar 10") + moon_work)
      == CommandResult { stdout: expected }
  })
}

test "exactly one second is singular" with scenarios {
  expected = """
    The beat rate is 3600 per hour, and not the 86401/24 wanted.
    At the beat wanted, the clock gains 1 second a day, timed at the centre arbor.

    Beats per hour: 3600

    Hand    Direction  Turns per hour  One turn takes
    hour    clockwise  1/12            12 hours
    minute  clockwise  1               1 hour

    """
  with_tool(() => {
    expect run_on(two_handed("30", "72") + "want 86401 beats per day\n")
      == CommandResult { stdout: expected }
  })
}

test "the clock's daily rate is a fraction if its decimal would never end" with scenarios {
  input = """
    arbor centre: wheel 60
    arbor third: pinion 8, wheel 56
    arbor scape: pinion 7, wheel 35
    mesh centre.wheel third.pinion
    mesh third.wheel scape.pinion
    escape scape.wheel
    drive centre clockwise 1 turn per hour
    want 4201 beats per hour

    """
  expected = """
    The beat rate is 4200 per hour, and not the 4201 wanted.
    At the beat wanted, the clock gains 144/7 (20 4/7) seconds a day, timed at the centre arbor.

    Beats per hour: 4200

    """
  with_tool(() => { expect run_on(input) == CommandResult { stdout: expected } })
}

test "a daily rate is never rounded, however large or small it is" with scenarios {
  zeros = "0".repeat(30)
  (wanted, daily) = each(
    ("7 turns per 8 hours", "gains 86400/7 (12342 6/7) seconds"),
    ("259200 turns per 259199 hours", "loses 1/3 seconds"),
    ("1 turn per 1.{zeros}1 hours", "gains 0.{zeros[4..]}864 seconds"),
    ("1 turn per 1{zeros}1 hours", "gains 864{zeros}000 seconds"),
    ("1{zeros} turns per hour", "loses 86399.{"9".repeat(25)}136 seconds"),
  )
  direction = each("clockwise", "anticlockwise")
  input = watch.replace("clockwise", direction) + "want minute hand {wanted}"
  with_tool(() => {
    expect run_on(input).stdout.lines()[1] == "The minute hand {daily} a day."
  })
}

// ## Refusing a train that can't turn

test "a train that can't turn is refused" with scenarios {
  with_tool(() => {
    expect run_on(longcase() + "arbor spare: wheel 20")
      == stopped(1, "no meshes join the arbor spare to the driven one")
    expect run_on(longcase() + "mesh centre.pinion pipe.wheel") == stopped(
      1,
      "the train jams: motion.pinion and pipe.wheel close a ring of gears that can't all turn",
    )
  })
}

test "a ring of three arbors jams, and a barrel that meshes with nothing is named" with scenarios {
  (line, message) = each(
    (
      "mesh centre.wheel scape.pinion",
      "the train jams: third.wheel and scape.pinion close a ring of gears that can't all turn",
    ),
    ("arbor barrel: wheel 96", "no meshes join the arbor barrel to the driven one"),
  )
  input = handless("8").replace("drive", "{line}\ndrive")
  with_tool(() => { expect run_on(input) == stopped(1, message) })
}

test "a train with ranges is still refused if it's unjoined, or if no counts at all would turn it"
    with scenarios {
  // b and c have to turn at one speed, and b twice as fast as a. The last mesh makes c's three
  // times.
  rings = """
    arbor a: wheel 30, two 20, three 30
    arbor b: lost 5..30, wheel 10, pinion 10
    arbor c: lost 5..30, wheel 10, pinion 10
    arbor d: wheel 10
    mesh a.wheel b.lost
    mesh a.wheel c.lost
    mesh b.wheel d.wheel
    mesh c.wheel d.wheel
    mesh a.two b.pinion
    escape a.wheel
    drive a clockwise 1 turn per hour
    want 60 beats per hour

    """
  with_tool(() => {
    expect run_on(lost_arbor() + "arbor spare: wheel 20..30")
      == stopped(1, "no meshes join the arbor spare to the driven one")
    expect run_on(rings).stdout
      == "Solved: b.lost needs 15 teeth.\nSolved: c.lost needs 15 teeth.\n\nBeats per hour: 60\n"
    expect run_on(rings + "mesh a.three c.pinion") == stopped(
      1,
      "the train jams: a.three and c.pinion close a ring of gears that can't all turn",
    )
  })
}

test "a ring that jams with every count isn't said to need a fraction" with scenarios {
  // The speeds would agree with 3/2 teeth, but three arbors in a ring can't turn opposite ways.
  input = """
    arbor a: wheel ?, pinion 2
    arbor b: wheel 3
    arbor c: wheel 3, pinion 4
    mesh a.wheel b.wheel
    mesh b.wheel c.wheel
    mesh c.pinion a.pinion
    escape c.wheel
    drive a clockwise 1 turn per hour
    want 3 beats per hour
    """
  with_tool(() => {
    expect run_on(input)
      == stopped(1, "the train jams: b.wheel and c.wheel close a ring of gears that can't all turn")
  })
}

// ## Refusing counts

test "a count that isn't whole is refused, however close it comes" with scenarios {
  with_tool(() => {
    expect run_on(losing("wheel 60", "3630 beats per hour"))
      == nothing_fits("centre.wheel would need 121/2 (60 1/2) teeth")
    expect run_on(losing("wheel 60", "30 beats per hour"))
      == nothing_fits("centre.wheel would need 1/2 teeth")
    expect run_on(losing("wheel 60", "3600.00000000000000000006 beats per hour")).exit_code == 1
  })
}

test "a lost pinion's fraction is shown the right way up" with scenarios {
  with_tool(() => {
    expect run_on(handless("?") + "want 3500 beats per hour\n")
      == nothing_fits("scape.pinion would need 288/35 (8 8/35) teeth")
  })
}

test "if nothing fits, the refusal shows what the counts would have to make" with scenarios {
  (pinion, wheel, last, needed) = each(
    ("6..12", "40..80", "7", "third.wheel / third.pinion would need to be 847/120"),
    ("6..12", "56", "6..8", "third.pinion * scape.pinion would need to be 6720/121"),
    ("6..12", "?", "7..7", "third.wheel / (third.pinion * scape.pinion) would need to be 121/120"),
    ("8", "40..80", "7", "third.wheel would need 847/15 (56 7/15) teeth"),
    ("?", "1..2", "7", "third.wheel / third.pinion would need to be 847/120"),
  )
  with_tool(() => {
    expect run_on(wanting_3630(pinion, wheel, last)) == nothing_fits("{needed} for the beat rate")
  })
}

test "no set fits if a rate that no lost gear affects is wrong" with scenarios {
  with_tool(() => {
    expect run_on(lost_arbor() + "want minute hand 2 turns per hour") == nothing_fits(
      "third.wheel / third.pinion would need to be 7 for the beat rate; the minute hand's rate is 1 per hour, and not the 2 wanted"
    )
  })
}

test "a refusal says when a range is in the way" with scenarios {
  input = lost_wheel().replace("?", "40..50")
  with_tool(() => {
    expect run_on(input) == nothing_fits(
      "third.wheel would need 60 teeth for the beat rate, but its range allows no more than 50"
    )
    expect run_on(lost_arbor().replace("40..80", "90..100")) == nothing_fits(
      "third.wheel / third.pinion would need to be 7 for the beat rate, but the ranges allow no less than 15/2"
    )
  })
}

test "a range isn't in the way of a count at its end" with scenarios {
  input = losing("wheel 56", "3600 beats per hour").replace("?", each("40..56", "56..60", "56..56"))
  with_tool(() => {
    expect run_on(input + "want hour hand 1 turn per 11.9 hours\n") == nothing_fits(
      "third.wheel would need 56 teeth for the beat rate; the hour hand's rate is 1/12 per hour, and not the 10/119 wanted"
    )
  })
}

test "a limit is exact and in lowest terms, whether or not the need is whole" with scenarios {
  huge = "1{"0".repeat(30)}"
  (pinion, wheel, last, needed, limit) = each(
    ("120", "40..80", "7", "third.wheel would need 847 teeth", "its range allows no more than 80"),
    (
      "8",
      "40..56",
      "7",
      "third.wheel would need 847/15 (56 7/15) teeth",
      "its range allows no more than 56",
    ),
    (
      "8",
      "56",
      "7..9",
      "scape.pinion would need 840/121 (6 114/121) teeth",
      "its range allows no less than 7",
    ),
    (
      "5..6",
      "56",
      "6..8",
      "third.pinion * scape.pinion would need to be 6720/121",
      "the ranges allow no more than 48",
    ),
    (
      "{huge}0..{huge}0",
      "20..30",
      "7",
      "third.wheel / third.pinion would need to be 847/120",
      "the ranges allow no more than 3/{huge}",
    ),
  )
  with_tool(() => {
    expect run_on(wanting_3630(pinion, wheel, last))
      == nothing_fits("{needed} for the beat rate, but {limit}")
  })
}

// ## Lost gears in rings

test "a lost gear in a ring has to suit both the ring and the rate" with scenarios {
  ring = bypass(8)
  with_tool(() => {
    expect run_on(longcase() + ring) == CommandResult { stdout: longcase_report }
    expect run_on(losing("wheel 56", "3600 beats per hour") + ring)
      == CommandResult { stdout: "Solved: third.wheel needs 56 teeth.\n\n{longcase_report}" }
    expect run_on(losing("wheel 56", "7200 beats per hour") + ring) == nothing_fits(
      "third.wheel is in a ring that needs it to have 56 teeth, which doesn't give the rate wanted"
    )
    expect run_on(losing("wheel 56", "3600 beats per hour") + bypass(9))
      == nothing_fits("third.wheel would need 448/9 (49 7/9) teeth for a ring to turn")
  })
}

test "a ring fixes a count that the rate wanted doesn't depend on" with scenarios {
  // A second way round the motion work, which has nothing to do with the beats.
  ring = "arbor bypass: wheel 36, pinion 3\nmesh centre.cannon bypass.wheel\nmesh bypass.pinion pipe.extra\n"
  input = losing("wheel 72", "3600 beats per hour").replace("wheel ?", "wheel ?, extra 36") + ring
  with_tool(() => {
    expect run_on(input)
      == CommandResult { stdout: "Solved: pipe.wheel needs 72 teeth.\n\n{longcase_report}" }
  })
}

test "each set lets a ring turn" with scenarios {
  input = """
    arbor centre: wheel 60
    arbor third: pinion 6..12, wheel 40..80, extra 70
    arbor scape: pinion 7, wheel 30, extra 6..12
    mesh centre.wheel third.pinion
    mesh third.wheel scape.pinion
    escape scape.wheel
    hand minute on centre
    hand second on scape
    mesh third.extra scape.extra
    drive centre clockwise 1 turn per hour
    want 3600 beats per hour
    """
  expected = """
    2 sets of counts fit.

    third.pinion  third.wheel  scape.extra
    7             49           10
    10            70           7

    Beats per hour: 3600

    Hand    Direction  Turns per hour  One turn takes
    minute  clockwise  1               1 hour
    second  clockwise  60              1 minute

    """
  with_tool(() => { expect run_on(input) == CommandResult { stdout: expected } })
}

test "a ring's whole count is refused if a rate that it can't change is missed" with scenarios {
  with_tool(() => {
    expect run_on(ring_of_two("21", "?").replace("60 beats", "61 beats")) == nothing_fits(
      "b.y is in a ring that needs it to have 14 teeth, which doesn't give the rate wanted"
    )
  })
}

test "a fraction that a ring needs says so, whatever rate is wanted" with scenarios {
  input = ring_of_two("20", "?").replace("60 beats", each("60 beats", "61 beats"))
  with_tool(() => {
    expect run_on(input) == nothing_fits("b.y would need 40/3 (13 1/3) teeth for a ring to turn")
  })
}

test "a fraction that both a ring and the rate need is the ring's" with scenarios {
  input = ring_of_two("20", "?").replace("escape b.x", "escape b.y").replace("60 beats", "40 beats")
  with_tool(() => {
    expect run_on(input) == nothing_fits("b.y would need 40/3 (13 1/3) teeth for a ring to turn")
  })
}

test "a ring that turns without the ? isn't blamed for the rate's fraction" with scenarios {
  input =
    ring_of_two("21", "14, z ?").replace("escape b.x", "escape b.z").replace("60 beats", "40 beats")
  with_tool(() => {
    expect run_on(input) == nothing_fits("b.z would need 40/3 (13 1/3) teeth")
  })
}

test "a refusal says what a ring needs too" with scenarios {
  input = losing("wheel 56", "1 turn per hour").replace("want", "want minute hand") + bypass(9)
  met = "the minute hand's rate is the one wanted"
  needed = "third.wheel would need 448/9 (49 7/9) teeth for a ring to turn"
  with_tool(() => {
    expect run_on(input.replace("?", "40..80")) == nothing_fits("{met}; {needed}")
    expect run_on(input + "want hour hand 1 turn per 12 hours")
      == nothing_fits("{met}; the hour hand's rate is the one wanted; {needed}")
  })
}

test "a range may be in a ring's way too" with scenarios {
  with_tool(() => {
    expect run_on(ring_of_two("21", "20..30")) == nothing_fits(
      "the beat rate is the one wanted; b.y would need 14 teeth for a ring to turn, but its range allows no less than 20"
    )
  })
}
