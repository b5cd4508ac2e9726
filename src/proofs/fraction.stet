// Lemmas about writing a fraction as a decimal.
part of fraction

proof fn Fraction.ends_if_remainder_does(self, bits: Size) {
  require @bottom.value() < power(2, bits)
  claim @has_decimal() == ends_within(@top.value() % @bottom.value(), @bottom.value(), bits)

  Ratio { top, bottom } = @exact()
  prove every places: Size {
    if ends_within(top, bottom, places) { ends_within(top, bottom, bits) }
  } by {
    ends_within_bits(top, bottom, places, bits)
  }
}

proof fn Fraction.has_places(self, text: [u8], digits: Text) {
  require not @exact().is_whole(), text == decimal(@exact().whole_part()) + "." + digits
  require are_places_of(digits, @top.value() % @bottom.value(), @bottom.value())
  require digits.bytes.last() != '0'
  claim @is_decimal(text)
}

// If a decimal ends at all, it ends within as many places as its bottom has bits.
proof fn ends_within_bits(top: Int, bottom: Int, places: Int, bits: Int) {
  require top >= 0, places >= 0, bits >= 0, 0 < bottom < power(2, bits)
  require ends_within(top, bottom, places)
  decreases places
  claim ends_within(top, bottom, bits)

  if places == 0 { return }
  if bottom % 2 == 0 {
    ends_within_bits(5 * top, bottom / 2, places - 1, bits - 1)
  } else if bottom % 5 == 0 {
    ends_within_bits(2 * top, bottom / 5, places - 1, bits - 1)
  } else {
    // The bottom shares no factor with 10, so the last place wasn't needed.
    cancels_prime(5 * top * power(10, places - 1), bottom, 2)
    cancels_prime(top * power(10, places - 1), bottom, 5)
    ends_within_bits(top, bottom, places - 1, bits)
  }
}

proof fn cancels_prime(number: Int, divisor: Int, prime: Int) {
  require prime == 2 or prime == 5, number >= 0, divisor > 0
  require divisor % prime != 0, prime * number % divisor == 0
  claim number % divisor == 0

  quotient = prime * number / divisor
  prove quotient * divisor == prime * number
  is_prime(prime, quotient, divisor)
}

proof fn is_prime(prime: Int, one: Int, other: Int) {
  require prime == 2 or prime == 5, one >= 0, other >= 0, one * other % prime == 0
  claim one % prime == 0 or other % prime == 0
}

proof fn pads_to_places(number: Int, places: Int, top: Int, bottom: Int) {
  require places > 0, 0 <= top < bottom, number >= 0, number * bottom == top * power(10, places)
  claim are_places_of(decimal(number).pad_start(places, '0'), top, bottom)

  fits_in_places(number, places)
  counts_digits(decimal(number))
  ignores_leading_zeros(places - decimal(number).size, decimal(number))
}

proof fn fits_in_places(number: Int, places: Int) {
  require places >= 1, 0 <= number < power(10, places)
  decreases places
  claim decimal(number).size <= places

  if number >= 10 { fits_in_places(number / 10, places - 1) }
}

proof fn counts_digits(digits: [u8]) {
  require are_digits(digits)
  claim digits.char_count() == digits.size
}

proof fn ignores_leading_zeros(zeros: Int, digits: [u8]) {
  decreases digits.size + max(zeros, 0)
  claim value_of_digits(repeated_byte('0', zeros) + digits, 10) == value_of_digits(digits, 10)

  if digits.size > 0 {
    ignores_leading_zeros(zeros, digits[..digits.size - 1])
  } else if zeros > 0 {
    ignores_leading_zeros(zeros - 1, digits)
  }
}

proof fn ignores_trailing_zeros(digits: [u8], end: Int, top: Int, bottom: Int) {
  require 0 <= end <= digits.size, every at in end..digits.size { digits[at] == '0' }
  require are_places_of(digits, top, bottom)
  decreases digits.size
  claim are_places_of(digits[..end], top, bottom)

  if end < digits.size {
    ignores_trailing_zeros(digits[..digits.size - 1], end, top, bottom)
  }
}
