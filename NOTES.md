# Notes

## Open questions about the spec
- **Is "the rate wanted" only the beat rate?** A lost gear behind the dial has no effect on the
  beats, and a repairer needs its count too. So the rate wanted may also be a hand's.
- **Is a gear that has no effect a failure?** The spec says "refuses" only of a fractional count.
  So a gear that has no effect gets the usual report and exit code 0, even if the rate that the
  clock keeps isn't the one wanted. The report says whether it is.
- **May meshes form a ring?** Here they may, if the ring can turn. If it turns with only one count
  of the lost gear, that's the count: it's refused unless it's whole and gives the rate wanted.
  Such a gear isn't said to have no effect, even if the ring is nowhere near the rate wanted,
  since any other count would stop the clock. If the rate is wrong for some other reason, the
  refusal still names this gear. The alternative is to say that it has no effect, as the spec does.
- **Which fraction is shown when a ring and the rate wanted disagree?** The ring's, and the message
  doesn't mention the ring. So "would need 448/9 teeth" may be said of a gear whose rate calls for
  56, when the mistake is another count in the ring. The alternative is to name the ring there too.

## Rules that must always hold
1. No rate is ever rounded, however large the numbers get.
2. Gears that mesh turn opposite ways and pass the same number of teeth in an hour, and the driven
   arbor turns as I said. A train that can't do that gets no rates.
3. The clock beats twice for each tooth of the escape wheel that passes.
4. A count that I'm told to cut is a positive whole number, and gives exactly the rate I wanted.
5. I'm refused a count only if no whole number fits, and I'm shown the fraction that was reached.
6. I'm told that a gear has no effect exactly when every count gives the same rate, and then I'm
   given no count for it.

## Other rules
- Speeds, periods, rates wanted and tooth counts are above zero, and have no upper limit.
- A line, and any comment on it, ends at any of Unicode's line breaks: LF, CR LF, CR, VT, FF, NEL,
  U+2028 or U+2029.
- Only the first mistake in the notation is reported. Names and keywords are case-sensitive.
- A name may be in any script. An accented letter is the same whether it's saved as one character or
  as two. Numbers are written with 0 to 9 only.
- `counterclockwise` is read as `anticlockwise`, and the units may be singular or plural.
- The escape wheel may be the lost gear, and may mesh like any other.
- Two gears on one arbor can't mesh. Writing a mesh twice changes nothing.
- A train that can't turn with any count, even a fractional one, is refused as jammed.
- A hand's rate wanted has no direction, since no tooth count could change that.
- The time for one turn is given in the longest unit that it fills, from seconds to days.
