// These tests run the real main on a simulated machine.
import server/scenarios { CommandResult, run_command }

const longcase_file: [u8] = embed "../examples/longcase.train"

fn longcase() -> Text { longcase_file.utf8_lossy() }

const longcase_report = """
  Beats per hour: 3600

  Hand    Direction  Turns per hour  One turn takes
  hour    clockwise  1/12            12 hours
  minute  clockwise  1               1 hour
  second  clockwise  60              1 minute

  """

fn with_tool(scene: fn()) {
  scenarios.run(main, autostart: false, files: [("clock", longcase())], scene)
}

fn run_on(input: Str) -> CommandResult { run_command("", input: input) }

fn stopped(exit_code: u8, message: Str) -> CommandResult {
  CommandResult { exit_code, stderr: "geartrain: {message}\n" }
}

test "a train comes from a file or from standard input" with scenarios {
  with_tool(() => {
    expect run_command("clock") == CommandResult { stdout: longcase_report }
    expect run_command("-", input: longcase()) == CommandResult { stdout: longcase_report }
    expect run_on(longcase()) == CommandResult { stdout: longcase_report }
  })
}

test "rates that aren't whole are exact fractions" with scenarios {
  expected = """
    Beats per hour: 25200/13 (1938 6/13)

    Hand    Direction      Turns per hour  One turn takes
    hour    anticlockwise  1/12            12 hours
    minute  anticlockwise  1               1 hour
    second  anticlockwise  420/13          1 6/7 minutes

    """
  input = longcase().replace("pinion 7", "pinion 13").replace("clockwise", "anticlockwise")
  with_tool(() => { expect run_on(input) == CommandResult { stdout: expected } })
}

test "a train needs no hands, and no meshes" with scenarios {
  input = "arbor a: wheel 15\nescape a.wheel\ndrive a clockwise 10 turns per minute"
  with_tool(() => {
    expect run_on(input) == CommandResult { stdout: "Beats per hour: 18000\n" }
  })
}

test "writing a mesh twice changes nothing" with scenarios {
  again = each("mesh third.wheel scape.pinion", "mesh scape.pinion third.wheel")
  with_tool(() => {
    expect run_on(longcase() + again) == CommandResult { stdout: longcase_report }
    expect run_on(losing("wheel 56", "3600 beats per hour") + again)
      == CommandResult { stdout: "Solved: third.wheel needs 56 teeth.\n\n{longcase_report}" }
  })
}

test "a comment doesn't hide the lines after it" with scenarios {
  jamming = "mesh centre.pinion pipe.wheel"
  with_tool(() => {
    expect run_on("{longcase()}# Added later.\r{jamming}") == run_on(longcase() + jamming)
    expect run_on(longcase().replace("\n", "\r")) == CommandResult { stdout: longcase_report }
  })
}

test "a train that can't turn is refused" with scenarios {
  with_tool(() => {
    expect run_on(longcase() + "arbor spare: wheel 20")
      == stopped(1, "no meshes join the arbor spare to the driven one")
    expect run_on(longcase() + "mesh centre.pinion pipe.wheel") == stopped(
      1,
      "the train jams: motion.pinion and pipe.wheel close a ring of gears that can't all turn",
    )
  })
}

test "input that can't be read" with scenarios {
  with_tool(() => {
    expect run_command("x") == stopped(2, `"x": no such file or folder`)
    expect run_command("clock clock").exit_code == 2
    scenarios.write_file("binary", [u8(0xff)])
    expect run_command("binary") == stopped(2, "the input isn't UTF-8 text")
    expect run_on("\n\nescape a.b")
      == stopped(2, "line 3: there's no arbor named 'a' above this line")
    expect run_on("")
      == stopped(2, "no speed is given; add a line like 'drive centre clockwise 1 turn per hour'")
    expect not run_on("escape \u{1b}[2J").stderr.contains("\u{1b}")
  })
}

// The longcase clock, with the count in `gear` marked unknown, and a rate wanted.
fn losing(gear: Str, wanted: Str) -> Text {
  (before, _count) = gear.cut_last(' ')
  longcase().replace(gear, "{before} ?") + "want {wanted}\n"
}

test "a lost wheel, pinion or escape wheel is solved" with scenarios {
  (gear, solved) = each(
    ("wheel 56", "third.wheel needs 56"),
    ("pinion 7", "scape.pinion needs 7"),
    ("wheel 30", "scape.wheel needs 30"),
  )
  with_tool(() => {
    expect run_on(losing(gear, "3600 beats per hour"))
      == CommandResult { stdout: "Solved: {solved} teeth.\n\n{longcase_report}" }
  })
}

test "a count that isn't whole is refused, however close it comes" with scenarios {
  with_tool(() => {
    expect run_on(losing("wheel 60", "3630 beats per hour"))
      == stopped(1, "no whole number fits: centre.wheel would need 121/2 (60 1/2) teeth")
    expect run_on(losing("wheel 60", "30 beats per hour"))
      == stopped(1, "no whole number fits: centre.wheel would need 1/2 teeth")
    expect run_on(losing("wheel 60", "3600.00000000000000000006 beats per hour")).exit_code == 1
  })
}

test "a gear that has no effect is left unsolved, whatever rate is wanted" with scenarios {
  unsolved = "Unsolved: barrel.wheel has no effect on the beat rate.\n"
  with_tool(() => {
    expect run_on(losing("wheel 96", "1 beat per second"))
      == CommandResult { stdout: "{unsolved}The beat rate is the one wanted.\n\n{longcase_report}" }
    expect run_on(losing("wheel 96", "2 beats per second")) == CommandResult {
      stdout: "{unsolved}The beat rate is 3600 per hour, and not the 7200 wanted.\n\n{longcase_report}",
    }
  })
}

test "a lost idler has no effect, but a hand on it has no known speed" with scenarios {
  input = """
    arbor a: wheel 60
    arbor idler: wheel ?
    arbor b: pinion 6, wheel 30
    mesh a.wheel idler.wheel
    mesh idler.wheel b.pinion
    escape b.wheel
    hand spinner on idler
    hand last on b
    drive a clockwise 1 turn per hour
    want 600 beats per hour
    """
  expected = """
    Unsolved: idler.wheel has no effect on the beat rate.
    The beat rate is the one wanted.

    Beats per hour: 600

    Hand     Direction      Turns per hour  One turn takes
    spinner  anticlockwise  unknown         unknown
    last     clockwise      10              6 minutes

    """
  with_tool(() => { expect run_on(input) == CommandResult { stdout: expected } })
}

test "with no gear lost, the rate wanted is only compared" with scenarios {
  with_tool(() => {
    expect run_on(longcase() + "want 60 beats per minute")
      == CommandResult { stdout: "The beat rate is the one wanted.\n\n{longcase_report}" }
  })
}

test "a gear behind the dial is solved from a hand's rate" with scenarios {
  with_tool(() => {
    expect run_on(losing("wheel 72", "hour hand 1 turn per 12 hours"))
      == CommandResult { stdout: "Solved: pipe.wheel needs 72 teeth.\n\n{longcase_report}" }
  })
}

test "a gear that has no effect on the hand leaves the beats unknown" with scenarios {
  expected = """
    Unsolved: scape.wheel has no effect on the hour hand's rate.
    The hour hand's rate is 1/12 per hour, and not the 1/24 wanted.

    {longcase_report.replace("3600", "unknown")}
    """
  with_tool(() => {
    expect run_on(losing("wheel 30", "hour hand 1 turn per day"))
      == CommandResult { stdout: expected }
  })
}

test "a lost gear in a ring has to suit both the ring and the rate" with scenarios {
  // `bypass` joins the centre and scape arbors a second time, at the same ratio.
  ring = "arbor bypass: pinion 8, wheel 56\nmesh centre.wheel bypass.pinion\nmesh bypass.wheel scape.pinion\n"
  with_tool(() => {
    expect run_on(longcase() + ring) == CommandResult { stdout: longcase_report }
    expect run_on(losing("wheel 56", "3600 beats per hour") + ring)
      == CommandResult { stdout: "Solved: third.wheel needs 56 teeth.\n\n{longcase_report}" }
    expect run_on(losing("wheel 56", "7200 beats per hour") + ring) == stopped(
      1,
      "no whole number fits: third.wheel is in a ring that needs it to have 56 teeth, which doesn't give the rate wanted",
    )
    expect run_on(losing("wheel 56", "3600 beats per hour") + ring.replace("pinion 8", "pinion 9"))
      == stopped(1, "no whole number fits: third.wheel would need 448/9 (49 7/9) teeth")
  })
}

test "a ring fixes a count that the rate wanted doesn't depend on" with scenarios {
  // A second way round the motion work, which has nothing to do with the beats.
  ring = "arbor bypass: wheel 36, pinion 3\nmesh centre.cannon bypass.wheel\nmesh bypass.pinion pipe.extra\n"
  input = losing("wheel 72", "3600 beats per hour").replace("wheel ?", "wheel ?, extra 36") + ring
  with_tool(() => {
    expect run_on(input)
      == CommandResult { stdout: "Solved: pipe.wheel needs 72 teeth.\n\n{longcase_report}" }
  })
}

test "a ring that jams with every count isn't said to need a fraction" with scenarios {
  // The speeds would agree with 3/2 teeth, but three arbors in a ring can't turn opposite ways.
  input = """
    arbor a: wheel ?, pinion 2
    arbor b: wheel 3
    arbor c: wheel 3, pinion 4
    mesh a.wheel b.wheel
    mesh b.wheel c.wheel
    mesh c.pinion a.pinion
    escape c.wheel
    drive a clockwise 1 turn per hour
    want 3 beats per hour
    """
  with_tool(() => {
    expect run_on(input)
      == stopped(1, "the train jams: b.wheel and c.wheel close a ring of gears that can't all turn")
  })
}

test "each rate wanted is compared, in the order written" with scenarios {
  wanted = "want hour hand 1 turn per day\nwant 3600 beats per hour\n"
  compared = """
    The hour hand's rate is 1/12 per hour, and not the 1/24 wanted.
    The beat rate is the one wanted.

    {longcase_report}
    """
  with_tool(() => {
    expect run_on(longcase() + wanted) == CommandResult { stdout: compared }
    expect run_on(longcase().replace("wheel 96", "wheel ?") + wanted) == CommandResult {
      stdout: "Unsolved: barrel.wheel has no effect on the rates wanted.\n{compared}",
    }
  })
}

test "a lost count has to give every rate wanted" with scenarios {
  input = losing("wheel 56", "3600 beats per hour")
  with_tool(() => {
    expect run_on(input + "want second hand 1 turn per minute\nwant minute hand 1 turn per hour")
      == CommandResult { stdout: "Solved: third.wheel needs 56 teeth.\n\n{longcase_report}" }
    expect run_on(input + "want second hand 61 turns per hour\nwant minute hand 1 turn per hour")
      == stopped(
        1,
        "no whole number fits: third.wheel would need 56 teeth for the beat rate; third.wheel would need 854/15 (56 14/15) teeth for the second hand's rate; the minute hand's rate is the one wanted",
      )
    expect run_on(input + "want hour hand 1 turn per day") == stopped(
      1,
      "no whole number fits: third.wheel would need 56 teeth for the beat rate; the hour hand's rate is 1/12 per hour, and not the 1/24 wanted",
    )
  })
}

const lost_arbor_file: [u8] = embed "../examples/lost-arbor.train"

fn lost_arbor() -> Text { lost_arbor_file.utf8_lossy() }

test "every set of counts that fits is listed" with scenarios {
  expected = """
    6 sets of counts fit.

    third.pinion  third.wheel
    6             42
    7             49
    8             56
    9             63
    10            70
    11            77

    Beats per hour: 3600

    Hand    Direction  Turns per hour  One turn takes
    minute  clockwise  1               1 hour
    second  clockwise  60              1 minute

    """
  with_tool(() => {
    scenarios.write_file("clock.train", lost_arbor())
    expect run_command("clock.train") == CommandResult { stdout: expected }
  })
}

test "a search that's too large is a mistake" with scenarios {
  input = lost_arbor().replace("6..12", "1..101").replace("40..80", "100..10000")
  with_tool(() => {
    expect run_on(input)
      == stopped(2, "line 3: the ranges' sizes multiply to 1000001, and the limit is 1,000,000")
  })
}

test "a figure that differs between the sets is unknown" with scenarios {
  input = """
    arbor centre: wheel 64
    arbor third: pinion 8, wheel 60
    arbor scape: wheel ?, pinion 6..12
    mesh centre.wheel third.pinion
    mesh third.wheel scape.pinion
    escape scape.wheel
    hand minute on centre
    hand second on scape
    drive centre clockwise 1 turn per hour
    want 3600 beats per hour
    """
  expected = """
    2 sets of counts fit.

    scape.wheel  scape.pinion
    30           8
    45           12

    Beats per hour: 3600

    Hand    Direction  Turns per hour  One turn takes
    minute  clockwise  1               1 hour
    second  clockwise  unknown         unknown

    """
  with_tool(() => { expect run_on(input) == CommandResult { stdout: expected } })
}
