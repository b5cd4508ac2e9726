# geartrain

Write out a clock's gearing, and geartrain prints its beats per hour and how each hand turns, as
exact fractions. Mark a lost gear's count with `?` and state the rate wanted, and it finds the count.

Build it with `stet build`, which writes `tmp/main`. Give it a file, or use standard input.

```
$ cat examples/lost-wheel.train
# The third wheel is missing, and the pendulum beats seconds.
arbor centre: wheel 64
arbor third:  pinion 8, wheel ?
arbor scape:  pinion 8, wheel 30
mesh centre.wheel third.pinion
mesh third.wheel scape.pinion
escape scape.wheel
hand minute on centre
hand second on scape
drive centre clockwise 1 turn per hour
want 3600 beats per hour

$ tmp/main examples/lost-wheel.train
Solved: third.wheel needs 60 teeth.

Beats per hour: 3600

Hand    Direction  Turns per hour  One turn takes
minute  clockwise  1               1 hour
second  clockwise  60              1 minute

$ sed s/3600/3630/ examples/lost-wheel.train | tmp/main
geartrain: no whole number fits: third.wheel would need 121/2 (60 1/2) teeth
```

`examples/longcase.train` is a whole clock, with its barrel and hour hand.

## The notation

Each line is one statement, and may only name what's above it. `#` begins a comment.

| Line | Meaning |
|-|-|
| `arbor third: pinion 8, wheel 60` | An arbor, and the name and count of each gear that's fixed to it. One count in the file may be `?`. |
| `mesh centre.wheel third.pinion` | Two gears mesh. Their order doesn't matter, and a gear may mesh with several. |
| `escape scape.wheel` | The escape wheel. There has to be one. |
| `hand minute on centre` | A hand, and the arbor that carries it. |
| `drive centre clockwise 1 turn per hour` | The one arbor whose motion you know. It may be `anticlockwise`. |
| `want 3600 beats per hour` | The rate wanted. A `?` needs one. Without a `?`, the report says whether it's met. |
| `want hour hand 1 turn per 12 hours` | The rate wanted may be a hand's instead. |

The names are yours to choose, from letters, digits, `_` and `-`. A rate is per `second`, `minute`,
`hour` or `day`, or some number of them, and its numbers are written as `12`, `1/12` or `29.5`.
All directions are as seen from the same side, such as the dial's. A pipe that turns around another
arbor, as the hour hand's does, is an arbor of its own.

A lost gear that has no effect on the rate, such as an idler, is reported as `Unsolved`, and any
figure that depends on it as `unknown`.

| Exit code | Meaning |
|-|-|
| 0 | The report was printed, even if it says `Unsolved` or that the rate isn't the one wanted. |
| 1 | Refused: no whole number fits, the train jams, or an arbor isn't joined to the driven one. |
| 2 | The input can't be read, or has a mistake in its notation. |
| 3 | The report couldn't be written. |

## What's proved

For numbers of any size, once the train has been read:

- Multiplying and dividing rates never rounds.
- The driven arbor turns as you said.
- The beat rate is twice the escape wheel's teeth times its speed.
- A solved count is a positive whole number, and gives exactly the rate wanted.
- A count is left unsolved only if every count gives the same rate.
- Given how the rate depends on the lost gear, the solver finds the whole number that fits if there
  is one, and otherwise the fraction that would. It says "no effect" exactly when all counts give
  the same rate.

**Checked on every run,** with proof that the check can't be passed by a wrong answer: meshing gears
turn opposite ways and pass the same number of teeth in an hour; cancelling a fraction leaves no
remainder; and a count that's fixed by a ring of meshes gives the rate wanted.

**Only tested:** reading the notation and its units; printing the report, with its lowest terms and
times per turn; finding the count that a ring needs; and that a sound train is never refused as
jammed or unjoined, and never crashes the program. The tests compare generated trains with a plain
model, and run a train of 100,000 arbors and rates with thousands of digits.
