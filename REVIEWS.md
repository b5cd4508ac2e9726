# Reviews

## 2027-01-06, at 186d487

**No bug found.**

### What I tried
- The given cases. All pass, with the seventh of examples.jsonl as turns.jsonl changes it.
- 20,000 random trains against a separate model in exact fractions. They had up to 8 arbors and 9
  lost gears, rings that share gears, a `?` among ranges, several rates wanted, and every unit.
  Every report matched, including some 4,400 daily rates. So did which trains were refused, and
  whether as jammed. None crashed.
- Odd numbers (`3,600`, `.5`, `3600.`, `1/0`, `6...12`), hands named `hand` and `3600`, a name with a
  joiner, control characters, statements inside comments, and exactly one second a day.
- Input that's empty, cut short, doubled, UTF-16, Latin-1, behind a link, or the program's own report.
  Output that's closed or full.
- Ranges at the limit and just over it, counts on both sides of 2^64, 500 rings, 10,000 lost gears, and
  a refusal of 50,000 characters. A million sets for a four-arbor clock are searched in 0.3 s.

### For the owner to decide
README.md or NOTES.md allows each of these, but each could hinder a repairer.

1. **A daily rate isn't always a decimal,** though the ticket asks for one. Give
   examples/longcase.train an escape wheel of 35, and add `want 4201 beats per hour`. It says
   `gains 144/7 (20 4/7) seconds a day`, where a timing machine would show about 20.57. This is the
   open question in NOTES.md.
2. **A hand that turns backwards counts as right.** Mesh a cannon pinion of 6 straight into a lost
   hour wheel, and write `want hour hand 1 turn per 12 hours`. It says `Solved: pipe.wheel needs 72
   teeth.` Only the table of hands shows that the hour hand turns against the minute hand.
3. **A refusal doesn't say that a range is what's in the way.** In examples/lost-wheel.train, change
   `?` to `40..50`. It says `no whole number fits: third.wheel would need 60 teeth for the beat rate`,
   which seems to contradict itself.
4. **A fraction that a ring needs looks like one that the rate needs.** The train below meets its rate,
   but gets `no whole number fits: b.y would need 40/3 (13 1/3) teeth`. No other rate wanted would
   help, and nothing points to the ring.

       arbor a: x 30, y 20
       arbor b: x 20, y ?
       mesh a.x b.x
       mesh a.y b.y
       escape b.x
       drive a clockwise 1 turn per hour
       want 60 beats per hour

5. **The limit on ranges doesn't bound time or memory,** since any number of gears may have a range
   such as `8..8`. A train of 31 arbors with every gear lost and a million sets took 44 s and 6.6 GB,
   and printed 400 MB. No real clock is like that.
