// Lemmas about the digits after a decimal point.
part of readings

proof fn fraction_is_below_one(fraction: [u8]) {
  require every byte in fraction { '0' <= byte <= '9' }

  claim 0 <= value_of_digits(fraction, 10) < 10.power(fraction.size)
  claim (value_of_digits(fraction, 10) == 0) == every byte in fraction { byte == '0' }

  if fraction.size > 0 { fraction_is_below_one(fraction[..fraction.size - 1]) }
}

spec fn place(fraction: [u8], at: Int) -> Int {
  if 0 <= at < fraction.size { fraction[at] - '0' } else { 0 }
}

spec fn thousandths(fraction: [u8]) -> Int {
  100 * place(fraction, 0) + 10 * place(fraction, 1) + place(fraction, 2)
}

// The digits after the third add less than a thousandth, so they can't change the rounding.
proof fn thousandths_bound_fraction(fraction: [u8]) {
  require every byte in fraction { '0' <= byte <= '9' }

  spec scale = 10.power(fraction.size)
  spec value = value_of_digits(fraction, 10)

  claim thousandths(fraction) * scale <= 1000 * value
  claim if fraction.size <= 3 { thousandths(fraction) * scale == 1000 * value }
  claim if fraction.size >= 3 { 1000 * (value + 1) <= (thousandths(fraction) + 1) * scale }

  if fraction.size > 0 { thousandths_bound_fraction(fraction[..fraction.size - 1]) }
}
