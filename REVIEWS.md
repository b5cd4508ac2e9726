# Reviews

## 2027-01-06, at 186d487

**No bug found.**

### What I tried
- The given cases. All pass, with the seventh of examples.jsonl as turns.jsonl changes it.
- 20,000 random trains against a separate model in exact fractions. They had up to 8 arbors and 9
  lost gears, rings that share gears, a `?` among ranges, several rates wanted, and every unit.
  Every report matched, including some 4,400 daily rates. So did which trains were refused, and
  whether as jammed. None crashed.
- Odd numbers (`3,600`, `.5`, `3600.`, `1/0`, `6...12`), hands named `hand` and `3600`, a name with a
  joiner, control characters, statements inside comments, and exactly one second a day.
- Input that's empty, cut short, doubled, UTF-16, Latin-1, behind a link, or the program's own report.
  Output that's closed or full.
- Ranges at the limit and just over it, counts on both sides of 2^64, 500 rings, 10,000 lost gears, and
  a refusal of 50,000 characters. A million sets for a four-arbor clock are searched in 0.3 s.

### For the owner to decide
README.md or NOTES.md allows each of these, but each could hinder a repairer.

1. **A daily rate isn't always a decimal,** though the ticket asks for one. Give
   examples/longcase.train an escape wheel of 35, and add `want 4201 beats per hour`. It says
   `gains 144/7 (20 4/7) seconds a day`, where a timing machine would show about 20.57. This is the
   open question in NOTES.md.
2. **A hand that turns backwards counts as right.** Mesh a cannon pinion of 6 straight into a lost
   hour wheel, and write `want hour hand 1 turn per 12 hours`. It says `Solved: pipe.wheel needs 72
   teeth.` Only the table of hands shows that the hour hand turns against the minute hand.
3. **A refusal doesn't say that a range is what's in the way.** In examples/lost-wheel.train, change
   `?` to `40..50`. It says `no whole number fits: third.wheel would need 60 teeth for the beat rate`,
   which seems to contradict itself.
4. **A fraction that a ring needs looks like one that the rate needs.** The train below meets its rate,
   but gets `no whole number fits: b.y would need 40/3 (13 1/3) teeth`. No other rate wanted would
   help, and nothing points to the ring.

       arbor a: x 30, y 20
       arbor b: x 20, y ?
       mesh a.x b.x
       mesh a.y b.y
       escape b.x
       drive a clockwise 1 turn per hour
       want 60 beats per hour

5. **The limit on ranges doesn't bound time or memory,** since any number of gears may have a range
   such as `8..8`. A train of 31 arbors with every gear lost and a million sets took 44 s and 6.6 GB,
   and printed 400 MB. No real clock is like that.

## 2027-01-06, a second review, at 74596b0

**No bug found.**

### What I tried
- 5,000 trains with awkward numbers of up to thousands of digits: near powers of 2 and 10, Fibonacci
  numbers, and large common factors. The lowest terms, daily rates, times for one turn and solved
  counts all matched Python's exact fractions.
- 10,000 trains built from known speeds, with up to ten arbors and many rings, two thirds of them with
  a count or a rate then spoiled. No sound train was refused, sets came in rising order, and a jam
  always named a mesh in a ring. Where a rate was spoiled, the refusal's names and numbers were right.
  Shuffling the meshes never changed a report or an exit code.
- 1,026 variants of the longcase clock, with at most one `?` and one `want`, against the program as it
  was before ranges (37adc8f). Only the daily rates differ, and 100,000 arbors take no longer.
- 15,000 examples with one or two random typing slips. Each gave a report or one line of error.
- Chinese, Hindi and Persian names, no-break spaces, and numbers such as `+3600`, `3_600` and `3.6e3`.
- Odd arguments and file names, a folder, a terminal, a named pipe, input that comes a byte at a time,
  and pipes that stall for two minutes on either side.
- Nine searches at or near the limit, most with every set fitting. Only point 9 took over ten seconds.

### For the owner to decide
Points 1 to 5 above still stand.

6. **A rate that no lost gear could change blocks the whole report.** In examples/longcase.train,
   change `wheel 56` to `wheel ?`, and add `want 3600 beats per hour` and `want hour hand 1 turn per
   11.9 hours`. It says `no whole number fits: third.wheel would need 56 teeth for the beat rate; the
   hour hand's rate is 1/12 per hour, and not the 10/119 wanted`, with no daily rate. The tickets ask
   for this, but a sound moon dial of 29.5 days does the same when 29.53 are wanted.
7. **The clock can be said to gain while its hands lose.** In examples/longcase.train, change
   `wheel 56` to `wheel 57`, drive `scape clockwise 1 turn per minute`, and add `want 3601 beats per
   hour`. It says `the clock gains 24 seconds a day`, though at that beat the minute hand would lose
   about 25 minutes a day. That's the ticket's formula, which takes the driven arbor's speed as right.
8. **A mixed number is printed, but can't be read.** The report has times such as `12 3/14 hours`, but
   `want hour hand 1 turn per 12 1/2 hours` gets `expected a rate, such as ...`, with no hint to write
   `25/2` or `12.5`.
9. **Ten arbors can take over the ten seconds that the ticket on lost gears allows.** Chain a wheel `?`,
   six arbors of `pinion 6..15, wheel 60..60` and three of `pinion 8..8, wheel 60..60`. Drive the first
   at 1 turn per hour, escape on the last, and want 3385331888947200000000000000000 beats per hour. Its
   million sets took 11 to 13 s, against 7 s for 20155392000000000 beats. No real clock is like that.

## The owner's answers
Points 3, 4, 7 and 8 have been mended. On the others, the program stays as it is.
