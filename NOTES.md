# Notes

## Open questions about the spec
None.

## Rules that must always hold
1. No rate is ever rounded, however large the numbers get.
2. Gears that mesh turn opposite ways and pass the same number of teeth in an hour, and the driven
   arbor turns as I said. A train that can't do that gets no rates.
3. The clock beats twice for each tooth of the escape wheel that passes.
4. Every set of counts that I'm shown is whole, within my ranges, and gives exactly every rate that
   I wanted.
5. No set that fits is left out or shown twice. I'm told that nothing fits only if nothing does, and
   I'm shown exactly what the counts would have to make.
6. I'm never given a count for a gear that has no effect, and no other gear is called unsolved. A
   gear has no effect if changing its count alone, even beyond its range, could neither change a
   rate wanted nor jam the train.
7. I'm told that the clock or a hand gains only if it would run fast, and that it loses only if it
   would run slow. The clock's daily rate always names the driven arbor, which would gain or lose
   just that much at the beat wanted.
8. Each rate that the report says is not the one wanted gets just one line with its daily rate, and
   no other rate does, not even one that a refusal says is missed.
9. A clause of a refusal gives a limit exactly when what it needs is beyond my ranges, and that limit
   is the true one. A clause that names the `?` is never beyond them.

## Other rules
These are the ones that neither SPEC.md nor README.md gives.

### The notation
- A line, and any comment on it, ends at any of Unicode's line breaks: LF, CR LF, CR, VT, FF, NEL,
  U+2028 or U+2029.
- Only the first mistake is reported. Within a rate, that's one in its shape, or else in the number
  after `per`, the unit and the first number, in that order.
- Names and keywords are case-sensitive. A name may be in any script, and an accented letter is the
  same whether it's saved as one character or as two.
- `counterclockwise` is read as `anticlockwise`, and the units may be singular or plural.
- Speeds, periods, rates wanted and tooth counts are above zero, have no upper limit, and are written
  with 0 to 9 only.
- Any gap that parts two words, such as a tab, may part a mixed number. Two words that aren't a mixed
  number, such as `12 3/2` or `12 0.5`, get `expected a rate`.
- A range has no spaces in it. One such as `8..8` is still a lost gear.
- Every range counts toward the limit of 1,000,000, even that of a gear with no effect.
- The escape wheel may be a lost gear, and may mesh like any other.
- Two gears on one arbor can't mesh. Writing a mesh twice changes nothing.

### The report
- The time for one turn is given in the longest unit that it fills, from seconds to days.
- In a daily rate, only exactly one is `1 second`, so a third is `1/3 seconds`.

### Refusals
- A train is jammed only if it can't turn with any counts at all, even fractional ones or ones beyond
  their ranges. If it could, the refusal says `no whole number fits`, and what the rings need.
- If some lost gear has an effect, a missed rate that no lost gear could change rules out every set.
- If a lone `?` is in a ring and one rate is wanted, a refusal shows only the count that the ring
  needs. If that's a fraction, the ring is blamed even if the rate needs the same one.
- Counts that only divide a rate are shown multiplied, as in `third.pinion * scape.pinion`.
- If a ring gives two ways to a rate, a refusal follows one, and shows what the lost counts on that
  way would have to make.
