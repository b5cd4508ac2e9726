// A clock's gearing, as the repairer describes it. An arbor is known by its position in `arbors`.
import ./fraction { Fraction }
import ./lost { LostGear, has_one_unbounded_at_most }
import ./rate { Teeth }
import ./wording

pub type Direction = clockwise | anticlockwise

pub fn Direction.reversed(self) -> Direction {
  match self {
    :clockwise => :anticlockwise
    :anticlockwise => :clockwise
  }
}

// `name` includes the arbor's, as in "centre.wheel".
pub data Gear { name: Text, arbor: Size, teeth: Teeth }
pub data Mesh { first: Gear, second: Gear }
pub data Hand { name: Text, arbor: Size }
pub data Drive { arbor: Size, direction: Direction, turns_per_hour: Fraction }

// What a rate counts: the beats, or the turns of a hand.
pub type Subject = beats | hand(Hand)
pub data Wanted { subject: Subject, per_hour: Fraction }

pub fn Subject.rate_name(self) -> Text {
  claim result == wording.rate_name(self)

  match self {
    :beats => "beat rate"
    :hand(hand) => "{hand.name} hand's rate"
  }
}

pub data Train {
  arbors: List<Text>,
  meshes: List<Mesh>,
  drive: Drive,
  escape_wheel: Gear,
  hands: List<Hand>,
  lost_gears: List<LostGear> = [],
  wanted: List<Wanted> = [],
}

// All that the train mentions is on one of its arbors, and only the `lost_gears` have no counts.
pub spec fn Train.is_well_formed(self) -> Bool {
  size = @arbors.size
  @drive.arbor < size
    and @escape_wheel.belongs(size, @lost_gears)
    and (every mesh in @meshes { mesh.belongs(size, @lost_gears) })
    and has_one_unbounded_at_most(@lost_gears)
    and (every hand in @hands { hand.arbor < size })
    and (every wanted in @wanted { wanted.subject.belongs(size) })
    and (@lost_gears.is_empty() or not @wanted.is_empty())
}

// One rate is wanted, and the only lost count is a ?. Such a train's refusals are shorter.
pub fn Train.has_lone_count(self) -> Bool {
  @wanted.size == 1 and @lost_gears is [gear] and gear.range is none
}

pub spec fn Train.has_mesh(self, one: Gear, other: Gear) -> Bool {
  any mesh in @meshes {
    (mesh.first == one and mesh.second == other) or (mesh.first == other and mesh.second == one)
  }
}

pub spec fn Gear.belongs(self, arbor_count: Int, lost_gears: [LostGear]) -> Bool {
  @arbor < arbor_count
    and if @teeth is :lost(gear) { lost_gears.get(gear) is some(lost) and lost.arbor == @arbor }
}

pub spec fn Mesh.belongs(self, arbor_count: Int, lost_gears: [LostGear]) -> Bool {
  @first.belongs(arbor_count, lost_gears) and @second.belongs(arbor_count, lost_gears)
}

pub spec fn Subject.belongs(self, arbor_count: Int) -> Bool {
  if self is :hand(hand) { hand.arbor < arbor_count }
}
