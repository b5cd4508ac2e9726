// A clock's gearing, as the repairer describes it. An arbor is known by its position in `arbors`.
import ./fraction { Fraction }
import ./rate { Teeth }

pub type Direction = clockwise | anticlockwise

pub fn Direction.reversed(self) -> Direction {
  match self {
    :clockwise => :anticlockwise
    :anticlockwise => :clockwise
  }
}

// `name` includes the arbor's, as in "centre.wheel".
pub data Gear { name: Text, arbor: Size, teeth: Teeth }
pub data Mesh { first: Gear, second: Gear }
pub data Hand { name: Text, arbor: Size }
pub data Drive { arbor: Size, direction: Direction, turns_per_hour: Fraction }

// What a rate counts: the beats, or the turns of a hand.
pub type Subject = beats | hand(Hand)
pub data Wanted { subject: Subject, per_hour: Fraction }

pub data Train {
  arbors: List<Text>,
  meshes: List<Mesh>,
  drive: Drive,
  escape_wheel: Gear,
  hands: List<Hand>,
  lost_gear: Text? = none,  // The name of the one gear whose teeth are :lost.
  wanted: Wanted? = none,
}
