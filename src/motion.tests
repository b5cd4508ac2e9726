import big { Nat }
import ./fraction { Fraction }
import ./helpers { set_of }
import ./lost { LostGear, Range }
import ./rate { Teeth }
import ./train { Drive, Wanted }

fn gear(arbor: Size, teeth: u64) -> Gear {
  Gear { name: "{arbor}.{teeth}", arbor, teeth: :known(Nat.from_u64(teeth)) }
}

// Describes each of four arbors, when the second turns clockwise once an hour.
fn turning(meshes: [(Gear, Gear)]) -> Text {
  train = Train {
    arbors: ["a", "b", "c", "d"],
    meshes: meshes.map(((first, second)) => Mesh { first, second }),
    drive: Drive { arbor: 1, direction: :clockwise, turns_per_hour: Fraction.of(1) },
    escape_wheel: gear(3, 30),
    hands: [],
  }

  motions = spread(train)
  _ = needs_of_rings(train, motions)
  motions.map(motion => "{motion.turns_per_hour.scale} {motion.direction.name}").join(", ")
}

fn chain() -> List<(Gear, Gear)> {
  [(gear(2, 56), gear(3, 7)), (gear(0, 96), gear(1, 8)), (gear(2, 8), gear(1, 60))]
}

test "motion spreads both ways from the drive, in whatever order the meshes come" {
  expect turning(chain()) == "1/12 anticlockwise, 1 clockwise, 15/2 anticlockwise, 60 clockwise"
}

test "an arbor that nothing turns is named" {
  expect turning(chain()[1..]) fails Undriven { arbor: "d" }
}

test "a ring turns only if its directions and its speeds agree" {
  expect turning(chain() + [(gear(0, 720), gear(3, 1))]) == turning(chain())
  expect turning(chain() + [(gear(0, 721), gear(3, 1))]) fails Jam { .. }
  expect turning(chain() + [(gear(1, 60), gear(3, 1))]) fails Jam { .. }
}

type Pick = Int where 0 <= it < 9
type Links = List<(Pick, Pick)> where it.size <= 12

// Six arbors with three gears each, in a chain and many rings. Every mesh joins an even arbor to an
// odd one, so the directions always agree.
fn tangle(links: [(Pick, Pick)], teeth: [Teeth]) -> Train {
  gears = List.filled_by(18, at => Gear { name: "{at}", arbor: at % 6, teeth: teeth[at] })
  pairs = [(0, 1), (7, 2), (8, 3), (9, 4), (10, 5)].list()
    + links.map(((even, odd)) => (2 * even, 2 * odd + 1))
  Train {
    arbors: ["a", "b", "c", "d", "e", "f"],
    meshes: pairs.map(((one, other)) => Mesh { first: gears[one], second: gears[other] }),
    drive: Drive { arbor: 0, direction: :clockwise, turns_per_hour: Fraction.of(1) },
    escape_wheel: gears[17],
    hands: [],
    wanted: [Wanted { subject: :beats, per_hour: Fraction.of(1) }],
  }
}

// With every gear lost, rings share as many counts as they can.
test "rings need just the counts that they turn with" (links: Links, larger: [Pick; 2]) {
  counts: List<u64> = List.filled_by(18, at => if larger.has(at / 2) { 2 } else { 1 })
  known = tangle(links, counts.map(count => Teeth.known(Nat.from_u64(count))))
  turns = needs_of_rings(known, spread(known)).is_empty() catch _ { false }

  var lost = tangle(links, List.filled_by(18, at => Teeth.lost(at)))
  range = Range { low: Nat.from_u64(1), high: Nat.from_u64(2) }
  lost.lost_gears = List.filled_by(18, at => LostGear { name: "{at}", arbor: at % 6, range })
  expect needs_of_rings(lost, spread(lost)).all(need => need.is_met(set_of(counts))) == turns
}
