# geartrain

geartrain is a terminal command for clock repairers. You write out a clock's gearing, and it tells you
how many times the clock beats, or ticks, in an hour, and how each hand turns. If gears are lost, it
finds how many teeth they need. Every rate is an exact fraction, since a little rounding makes a clock
drift.

## The words that it uses

- A **wheel** is a large gear, and a **pinion** is a small one. A gear's **count** is its number of
  teeth.
- An **arbor** is a shaft. The gears that are fixed to one arbor turn together.
- Two gears **mesh** when their teeth engage. They turn opposite ways, and the one with fewer teeth
  turns faster.
- A **train** is all of a clock's arbors and meshes. Its **driven arbor** is the one whose speed and
  direction you give.
- The **escape wheel** is the wheel that makes the clock beat, twice for each tooth that passes.
- A **ring** is a chain of meshes that leads from an arbor back to itself, so that motion can go two
  ways round. The train **jams** unless both ways give the same speed and direction.

## Finding a lost gear's count

Build the program with `stet build`, which writes `tmp/main`. Give it a file that describes a train,
or send one to its standard input. Write `?` for the count that's lost, and say what rate you want.

```
$ cat examples/lost-wheel.train
# The third wheel is missing, and the pendulum beats seconds.
arbor centre: wheel 64
arbor third:  pinion 8, wheel ?
arbor scape:  pinion 8, wheel 30
mesh centre.wheel third.pinion
mesh third.wheel scape.pinion
escape scape.wheel
hand minute on centre
hand second on scape
drive centre clockwise 1 turn per hour
want 3600 beats per hour

$ tmp/main examples/lost-wheel.train
Solved: third.wheel needs 60 teeth.

Beats per hour: 3600

Hand    Direction  Turns per hour  One turn takes
minute  clockwise  1               1 hour
second  clockwise  60              1 minute
```

If no gear is lost, you don't need a `want` line. `examples/longcase.train` is such a clock, complete
with its hour hand.

## The notation

Each line is one statement, and may only name what's above it. `#` begins a comment.

| Line | Meaning |
|-|-|
| `arbor third: pinion 8, wheel 60` | This names an arbor, and gives the name and count of each gear that's fixed to it. |
| `arbor third: pinion 6..12, wheel ?` | These gears are lost. Any number may have a range, ends included, and one may be `?`, which has no bounds. |
| `mesh centre.wheel third.pinion` | Two gears mesh. Their order doesn't matter, a gear may mesh with several, and meshes may form a ring. |
| `escape scape.wheel` | This names the escape wheel. There has to be one. |
| `hand minute on centre` | This names a hand, and the arbor that carries it. |
| `drive centre clockwise 1 turn per hour` | This says how the one driven arbor turns. It may be `anticlockwise`. |
| `want 3600 beats per hour` | This is a rate that you want. If a gear is lost, there has to be at least one. |
| `want hour hand 1 turn per 12 hours` | You may want one rate for the beats, and one for each hand, even if hands share an arbor. |

The names are yours to choose, from letters, digits, `_` and `-`. A rate is per `second`, `minute`,
`hour` or `day`, or some number of them, and its numbers are written as `12`, `1/12`, `29.5` or
`12 3/14`. A mixed number is a whole number above zero and then a fraction between zero and one, ends
excluded, and means their sum. Tooth counts are always whole.

All directions are as seen from the same side, such as the dial's. A pipe that turns around another
arbor, as the hour hand's does, is an arbor of its own. A hand's rate wanted has no direction, so a
hand that turns backwards can still meet it. Only the table of hands shows that it turns backwards.

## When several gears are lost

Give each lost gear a range, and the program lists every set of counts that fits. In
`examples/lost-arbor.train` the third arbor is `pinion 6..12, wheel 40..80`.

```
$ tmp/main examples/lost-arbor.train
6 sets of counts fit.

third.pinion  third.wheel
6             42
7             49
8             56
9             63
10            70
11            77

Beats per hour: 3600

Hand    Direction  Turns per hour  One turn takes
minute  clockwise  1               1 hour
second  clockwise  60              1 minute
```

A set of whole counts fits if each is within its range, the train turns with them, and every rate
wanted is met exactly. The ranges' sizes, multiplied together, may come to 1,000,000 at most.

A lost gear has no effect if it could neither change a rate wanted nor jam the train, as when it only
passes motion from one gear to another. Such a gear is reported as `Unsolved`, and is left out of the
sets. A figure is `unknown` if it depends on such a gear, or differs between the sets.

## When a rate isn't the one wanted

If no gear is lost, or no lost gear has an effect, the report says whether each rate wanted is met.
For each that's missed, it gives the daily rate, which is how many seconds the clock or the hand gains
or loses in a day.

```
$ printf 'want %s\n' '3601 beats per hour' 'hour hand 1 turn per 11.9 hours' 'second hand 63 turns per hour' |
    cat examples/longcase.train - | tmp/main | head -6
The beat rate is 3600 per hour, and not the 3601 wanted.
At the beat wanted, the clock gains 24 seconds a day, timed at the centre arbor.
The hour hand's rate is 1/12 per hour, and not the 10/119 wanted.
The hour hand loses 720 seconds a day.
The second hand's rate is 60 per hour, and not the 63 wanted.
The second hand loses 28800/7 (4114 2/7) seconds a day.
```

The clock's daily rate is the driven arbor's, if the pendulum keeps the beat wanted. A wrongly geared
hand can differ, and may even lose while the clock gains. A `want` for that hand shows it. A hand's
daily rate supposes that the driven arbor turns as you said, whatever the beats do. The seconds are a
decimal, such as `43.2`, or an exact fraction if the decimal would never end.

## When a train is refused

If no whole number of teeth fits, the program refuses the train, and shows the fraction that it
reached.

```
$ sed s/3600/3630/ examples/lost-wheel.train | tmp/main
geartrain: no whole number fits: third.wheel would need 121/2 (60 1/2) teeth
```

With ranges or several rates wanted, the refusal says what the counts would have to make. It has a
clause for each rate wanted, and then any for the rings, all on one line.

```
$ sed s/3600/3630/ examples/lost-arbor.train | tmp/main
geartrain: no whole number fits: third.wheel / third.pinion would need to be 847/120 for the beat rate

$ sed s/40..80/90..100/ examples/lost-arbor.train | tmp/main
geartrain: no whole number fits: third.wheel / third.pinion would need to be 7 for the beat rate, but the ranges allow no less than 15/2
```

A clause of a refusal ends with such a limit if it needs more than the most that its gears' ranges
could make, or less than the least. Each clause is judged alone, and one that names the `?` has none.

## Exit codes

| Code | Meaning |
|-|-|
| 0 | The report was printed, even if it says `Unsolved` or that a rate isn't the one wanted. |
| 1 | The train was refused: no whole number fits, it jams, or an arbor isn't joined to the driven one. |
| 2 | The input can't be read, or has a mistake in its notation. |
| 3 | The report couldn't be written. |

## What's proved

`stet prove --thorough` proves these for every train that's been read, with or without rings, and for
numbers of any size. src/running.stet says what it means for a train to run: the driven arbor turns as
you said, meshing gears turn opposite ways and pass the same number of teeth in an hour, and the clock
beats twice for each tooth of the escape wheel. The claims of `evaluate`, in src/evaluation.stet, hold
the program to it.

- **Rates.** With each set of counts, the train can run with the directions, speeds and beat rate
  that are found, and with no others. Nothing is rounded.
- **Counts.** Every count that's found is a positive whole number within its range, and every set
  gives exactly every rate wanted. No set that fits is left out, and no two are the same. If just
  one gear is lost, no other number of teeth would do.
- **No effect.** A gear is left unsolved exactly when changing its count alone, to any whole number,
  could neither jam the train nor change a rate wanted.
- **Refusals.** An arbor is called unjoined only if no chain of meshes reaches it. A train is called
  jammed only if it can't run with any counts. If its arbors are all joined, a train is never refused
  when some set of counts fits, or when it can run and has lost gears, none of which has an effect.
- **The fraction in a refusal.** With a lone `?` and one rate wanted, a fraction that's shown isn't
  whole. The message ends with `for a ring to turn` exactly when that's the only count that the train
  can run with. Otherwise it's the only count that gives the rate wanted.
- **Other refusals of counts.** With ranges or several rates wanted, a refusal shows exactly what the
  counts would have to make for the rings to turn, and then to give each rate wanted.
- **Limits in a refusal.** A clause that doesn't name the `?` gives a limit exactly when it needs more,
  or less, than any counts within the ranges make. Some such counts make exactly that limit, and none
  go past it. A clause that names the `?` gives none.
- **The report** that's printed says what was found, word for word as in src/wording.stet. Its
  fractions, mixed numbers and times for one turn are exact, and a figure is `unknown` only if it
  depends on an unsolved gear or differs between the sets. A refused train gets no report.
- **Daily rates.** Each rate that the report says is not the one wanted has just one daily rate under
  it, and no other rate does. It says `gains` only if the clock or hand would run fast, and `loses` only
  if it would run slow. The clock's is timed at the driven arbor, and names it.
- **Seconds a day.** They're exactly 86400 × (wanted / actual − 1) for the beats, and
  86400 × (actual / wanted − 1) for a hand, without the sign. They're written as a decimal with no zeros
  trailing after the point, or as a fraction if the decimal would never end.
- **Numbers in the notation.** The words that are taken as a count, a range or a rate are given
  exactly the value that they spell, in any unit. A mixed number is exactly the sum of its parts.
- **Crashes.** The program's own code never reads outside a list, and the solver never meets gearing
  that it can't handle, apart from the two checks below. That doesn't cover its libraries, or running
  out of memory or stack.

Two things aren't proved, but are **checked on every run.** If either check failed, the program would
stop, and give no answer.

- Cancelling a fraction leaves no remainder, so a fault in the arithmetic library's greatest common
  divisor couldn't round a rate.
- Where rings share a lost gear, what they need never has a count multiplied by itself.

## What's only tested

`stet test --thorough --scripts` tests these, and no proof covers them.

- The train that's read is the one that you wrote: no line is missed, the drive turns the way you
  said, and each word and number goes to the right arbor, gear or hand.
- Valid notation is accepted, and each mistake is refused with the right message. That includes the
  limit on the ranges' sizes, and that a rate can be written back as it was printed.
- A train with no lost gears still gets its report, and so its daily rates, when it misses a rate
  wanted.
- The sets are in rising order.
- A train whose rings conflict is called jammed, and not said to have no counts that fit.
- Fractions are in lowest terms, a time is given in the right unit, and a table's cells line up.
- Three refusals have the right words, names and count: those for an unjoined arbor, for a jam, and
  for a lone `?` whose ring needs a count that misses the rate wanted.
- The exit codes are as above, and a refusal's message reaches standard error.
- The program finishes, and does so quickly.

The tests compare the whole report, and each refusal, with the plain model in src/model.tests, on
generated trains of six arbors. For several lost gears, the model tries every count, and of a refusal
it only says whether there is one, and what limit each clause has. The tests also run a train of
100,000 arbors, 100,000 daily rates, rates and limits with thousands of digits, and searches of a
million sets. The slowest of those lists a million sets of 19 counts, in 5 to 7 seconds and 2 GB. The
limit on the ranges doesn't bound time or memory, so a train with far more lost gears or far larger
counts than any clock's can take longer.
