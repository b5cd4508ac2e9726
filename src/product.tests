import ./helpers { product, set_of }

fn terms(signs: Str, counts: [u64]) -> Text {
  top = product(signs).multiply(:proportional, set_of(counts), Nat.from_u64(1))
  bottom = product(signs).multiply(:inverse, set_of(counts), Nat.from_u64(1))
  "{top}/{bottom}"
}

test terms {
  "", []                                     => "1/1"
  "/*", [8, 56]                              => "56/8"
  "*./*/", [60, 99, 8, 56, 7]                => "3360/56"
  "*/*", [0, 8, 56]                          => "56/8"
  "***", [10_000_000_000, 10_000_000_000, 3] => "300000000000000000000/1"
}

test "a count on both sides of a quotient cancels out, and none is squared" {
  expect product("*/*/...").over(product("*/..*/.")) == product("..*//*.")
  expect product("**").over(product("*/")) is none
  expect product("/").over(product("*")) is none
}
