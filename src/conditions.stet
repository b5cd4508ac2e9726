// What a train asks of its lost counts: that its rings turn, and that it has the rates wanted.
import ./counts { Counts }
import ./motion { are_ring_needs }
import ./need { Need, all_hold, are_sized }
import ./rate { Rate, is_need_of }
import ./running { Run, runs_with }
import ./train { Subject, Train }

pub data Conditions {
  rates: List<Rate>,  // The train's own rate for each that's wanted.
  rings: List<Need>,  // What the rings need in order to turn.
  needs: List<Need>,  // What each rate wanted needs, and then the rings.
}

// The train runs with just the counts that these rings need, and then it has these rates.
pub spec fn Conditions.are_those_of(self, train: Train) -> Bool {
  require train.is_well_formed()

  @are_sized_for(train)
    and are_ring_needs(@rings, train.lost_gears.size)
    and (every counts: Counts { runs_with(train, counts) == all_hold(@rings, counts) })
    and (every index, wanted in train.wanted { is_rate_of(train, wanted.subject, @rates[index]) })
    and @list_all_needs(train)
}

// There's a rate for each that's wanted, and each rate and ring has a place for every lost gear.
pub spec fn Conditions.are_sized_for(self, train: Train) -> Bool {
  @rates.size == train.wanted.size
    and (every rate in @rates { rate.gear_count() == train.lost_gears.size })
    and are_sized(@rings, train.lost_gears.size)
}

pub spec fn Conditions.list_all_needs(self, train: Train) -> Bool {
  @rates.size == train.wanted.size
    and @needs.size == @rates.size + @rings.size
    and are_sized(@needs, train.lost_gears.size)
    and (every index, rate in @rates {
      is_need_of(@needs[index], rate, train.wanted[index].per_hour)
    })
    and @needs[@rates.size..] == @rings
}

pub fn Conditions.new(train: Train, take rates: List<Rate>, take rings: List<Need>) -> Conditions {
  proved require rates.size == train.wanted.size, are_sized(rings, train.lost_gears.size)
  proved require every rate in rates { rate.gear_count() == train.lost_gears.size }
  claim result.rates == old rates and result.rings == old rings and result.list_all_needs(train)

  var needs = List<Need>()
  for index, rate in rates { needs.push(rate.need(train.wanted[index].per_hour)) }
  needs.extend(rings)

  Conditions { rates, rings, needs }
}

// Some lost count could change a rate wanted, or jam a ring.
pub fn Conditions.have_counts(self) -> Bool { @needs.any(need => not need.product.is_one()) }

// However the train runs, the beats or the hand have this rate.
pub spec fn is_rate_of(train: Train, subject: Subject, rate: Rate) -> Bool {
  opaque

  require train.is_well_formed(), subject.belongs(train.arbors.size)

  every run: Run {
    if run.suits(train) { run.rate_of(train, subject).equals(rate.at(run.counts)) }
  }
}
