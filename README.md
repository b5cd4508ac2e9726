# geartrain

Write out a clock's gearing, and geartrain prints its beats per hour and how each hand turns, as
exact fractions. Mark a lost gear's count with `?` and state the rate wanted, and it finds the count.

Build it with `stet build`, which writes `tmp/main`. Give it a file, or use standard input.

```
$ cat examples/lost-wheel.train
# The third wheel is missing, and the pendulum beats seconds.
arbor centre: wheel 64
arbor third:  pinion 8, wheel ?
arbor scape:  pinion 8, wheel 30
mesh centre.wheel third.pinion
mesh third.wheel scape.pinion
escape scape.wheel
hand minute on centre
hand second on scape
drive centre clockwise 1 turn per hour
want 3600 beats per hour

$ tmp/main examples/lost-wheel.train
Solved: third.wheel needs 60 teeth.

Beats per hour: 3600

Hand    Direction  Turns per hour  One turn takes
minute  clockwise  1               1 hour
second  clockwise  60              1 minute

$ sed s/3600/3630/ examples/lost-wheel.train | tmp/main
geartrain: no whole number fits: third.wheel would need 121/2 (60 1/2) teeth
```

`examples/longcase.train` is a whole clock, with its barrel and hour hand.

## The notation

Each line is one statement, and may only name what's above it. `#` begins a comment.

| Line | Meaning |
|-|-|
| `arbor third: pinion 8, wheel 60` | An arbor, and the name and count of each gear that's fixed to it. One count in the file may be `?`. |
| `mesh centre.wheel third.pinion` | Two gears mesh. Their order doesn't matter, and a gear may mesh with several. |
| `escape scape.wheel` | The escape wheel. There has to be one. |
| `hand minute on centre` | A hand, and the arbor that carries it. |
| `drive centre clockwise 1 turn per hour` | The one arbor whose motion you know. It may be `anticlockwise`. |
| `want 3600 beats per hour` | The rate wanted. A `?` needs one. Without a `?`, the report says whether it's met. |
| `want hour hand 1 turn per 12 hours` | The rate wanted may be a hand's instead. |

The names are yours to choose, from letters, digits, `_` and `-`. A rate is per `second`, `minute`,
`hour` or `day`, or some number of them, and its numbers are written as `12`, `1/12` or `29.5`.
All directions are as seen from the same side, such as the dial's. A pipe that turns around another
arbor, as the hour hand's does, is an arbor of its own.

A lost gear that has no effect on the rate, such as an idler, is reported as `Unsolved`, and any
figure that depends on it as `unknown`.

| Exit code | Meaning |
|-|-|
| 0 | The report was printed, even if it says `Unsolved` or that the rate isn't the one wanted. |
| 1 | Refused: no whole number fits, the train jams, or an arbor isn't joined to the driven one. |
| 2 | The input can't be read, or has a mistake in its notation. |
| 3 | The report couldn't be written. |

## What's proved

These hold for every train that's been read, with or without rings, and for numbers of any size.
src/running.stet says what it means for a train to run: the driven arbor turns as you said, meshing
gears turn opposite ways and pass the same number of teeth in an hour, and the clock beats twice for
each tooth of the escape wheel. The claims of `evaluate`, in src/reading.stet, hold the program to it.

- **Rates.** The train can run with the directions, speeds and beat rate that are found, and with
  no others. Nothing is rounded.
- **Counts.** A solved count is a positive whole number, gives exactly the rate wanted, and is the
  only number that does.
- **No effect.** A gear is left unsolved exactly when the train runs with every count, and they all
  give the same rate for what's wanted.
- **Refusals.** A train whose arbors are all joined is never refused if it can run, with a whole
  count that gives the rate wanted if a gear is lost. An arbor is called unjoined only if no chain of
  meshes reaches it, and a train is called jammed only if it can't run with any count.
- **The fraction shown** isn't whole. It's the only number of teeth that gives the rate wanted, or
  else the only one with which a ring can turn.
- **The report** that's printed says what was found, word for word as in src/wording.stet. Its
  fractions, mixed numbers and times for one turn are exact, and a figure is `unknown` only if it
  depends on an unsolved gear. A refused train gets no report.
- **Numbers in the notation.** The words that are taken as a count or a rate are given exactly the
  value that they spell, in any unit.
- **Crashes.** No index is out of range, and no path or ring crosses the lost gear more often than
  the solver allows for. That covers this program's code, but not its libraries or running out of
  memory.

**Checked on every run:** cancelling a fraction leaves no remainder. The library's greatest common
divisor isn't proved, so a wrong one would stop the program, and couldn't round a rate.

**Only tested:**

- That the train that's read is the one that you wrote: no line is missed, the drive turns the way
  you said, and each word and number goes to the right arbor, gear or hand.
- That valid notation is accepted, that mistakes are refused, and the messages about them.
- That fractions are in lowest terms, which unit a time is given in, and how a library lays out the
  table's cells.
- The exit codes, the way from a refusal's message to standard error, and the wording of the refusals
  that show no fraction. That includes which mesh a jam is blamed on.
- That the program finishes, and how fast.

The tests compare the whole report, and each refusal, with a plain model on generated trains of six
arbors. They also run a train of 100,000 arbors, and rates with thousands of digits.
