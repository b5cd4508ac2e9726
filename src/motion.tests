import big { Nat }
import ./fraction { Fraction }
import ./train { Drive }

fn gear(arbor: Size, teeth: u64) -> Gear {
  Gear { name: "{arbor}.{teeth}", arbor, teeth: :known(Nat.from_u64(teeth)) }
}

// Describes each of four arbors, when the second turns clockwise once an hour.
fn turning(meshes: [(Gear, Gear)]) -> Text {
  train = Train {
    arbors: ["a", "b", "c", "d"],
    meshes: meshes.map(((first, second)) => Mesh { first, second }),
    drive: Drive { arbor: 1, direction: :clockwise, turns_per_hour: Fraction.of(1) },
    escape_wheel: gear(3, 30),
    hands: [],
  }

  motions = spread(train)
  _ = needs_of_rings(train, motions)
  motions.map(motion => "{motion.turns_per_hour.scale} {motion.direction.name}").join(", ")
}

fn chain() -> List<(Gear, Gear)> {
  [(gear(2, 56), gear(3, 7)), (gear(0, 96), gear(1, 8)), (gear(2, 8), gear(1, 60))]
}

test "motion spreads both ways from the drive, in whatever order the meshes come" {
  expect turning(chain()) == "1/12 anticlockwise, 1 clockwise, 15/2 anticlockwise, 60 clockwise"
}

test "an arbor that nothing turns is named" {
  expect turning(chain()[1..]) fails Undriven { arbor: "d" }
}

test "a ring turns only if its directions and its speeds agree" {
  expect turning(chain() + [(gear(0, 720), gear(3, 1))]) == turning(chain())
  expect turning(chain() + [(gear(0, 721), gear(3, 1))]) fails Jam { .. }
  expect turning(chain() + [(gear(1, 60), gear(3, 1))]) fails Jam { .. }
}
