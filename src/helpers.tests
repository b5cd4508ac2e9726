// Short ways to write the values that several modules' tests need.
import big { Nat }
import ./counts { CountSet }
import ./fraction { Fraction }
import ./need { Need }
import ./product { Dependence, Product }

pub fn fraction(top: u64, bottom: u64) -> Fraction {
  Fraction(Nat.from_u64(top), Nat.from_u64(bottom))
}

// Each character is for one gear: * if its count multiplies, / if it divides, and . if neither.
pub fn product(signs: Str) -> Product { Product { dependences: signs.bytes.map(dependence) } }

fn dependence(sign: u8) -> Dependence {
  match sign {
    '*' => :proportional
    '/' => :inverse
    else => :fixed
  }
}

pub fn need(signs: Str, top: u64, bottom: u64 = 1) -> Need {
  Need { product: product(signs), value: fraction(top, bottom) }
}

// A count of 0 stands for a gear that's left unsolved.
pub fn set_of(counts: [u64]) -> CountSet {
  counts.map(count => if count == 0 { none } else { some(Nat.from_u64(count)) })
}
