// Lemmas that carry what's known of a reading's rates over to every way that the train could run.
part of evaluation

proof fn describes_runs(reading: Reading, train: Train) {
  require train.is_well_formed(),
    reading.motions.size == train.arbors.size,
    are_forced(train, reading.motions)
  require every counts: Counts {
    beats_twice_per_tooth(reading.beats_per_hour, train.escape_wheel, reading.motions, counts)
  }

  claim reading.describes(train)

  prove every run: Run {
    if run.suits(train) {
      run.rate_of(train, :beats).equals(reading.beats_per_hour.at(run.counts))
    }
  } by {
    (wheel, counts, two) = (train.escape_wheel, run.counts, Ratio.whole(2))
    (actual, found) = (run.arbors[wheel.arbor], reading.motions[wheel.arbor].at(counts))
    actual.passes_alike(found, wheel, counts)
    substitute(
      reading.beats_per_hour.at(counts),
      found.passing(wheel, counts).times(two),
      run.rate_of(train, :beats),
    )
  }
}

proof fn gives_rate(reading: Reading, train: Train, subject: Subject, rate: Rate) {
  require train.is_well_formed(), reading.describes(train), reading.has_rate(subject, rate)
  claim is_rate_of(train, subject, rate)

  prove every run: Run {
    if run.suits(train) { run.rate_of(train, subject).equals(rate.at(run.counts)) }
  } by {
    turns_if_it_runs(train, reading.motions, run)
  }
}
