part of times

proof fn digits_are_bounded(digits: [u8]) {
  require every byte in digits { '0' <= byte <= '9' }
  claim value_of_digits(digits, 10) < Int(10).power(digits.size)
}

proof fn digits_join(left: [u8], right: [u8]) {
  decreases right.size
  claim value_of_digits(left + right, 10)
    == value_of_digits(left, 10) * Int(10).power(right.size) + value_of_digits(right, 10)

  if right.size > 0 { digits_join(left, right[..right.size - 1]) }
}

// With nine places or fewer, nothing is rounded.
pub proof fn short_fraction_is_exact(digits: [u8]) {
  require digits.size <= max_places
  claim nearest_nanos(digits)
    == value_of_digits(digits, 10) * Int(10).power(max_places - digits.size)

  scale = Int(10).power(digits.size)
  nanos = value_of_digits(digits, 10) * Int(10).power(max_places - digits.size)
  power_of_sum(10, digits.size, max_places - digits.size)
  division_is_unique(2 * value_of_digits(digits, 10) * second + scale, 2 * scale, nanos, scale)
}

proof fn rounding_needs_one_digit(digits: [u8]) {
  require is_digits(digits)

  spec kept = digits[..min(digits.size, max_places)]
  claim value_of_digits(kept, 10) < second
  claim nearest_nanos(digits)
    == value_of_digits(kept, 10) * Int(10).power(max_places - kept.size)
      + Int(digits.size > max_places and digits[max_places] >= '5')

  digits_are_bounded(kept)
  power_grows_with_exponent(10, kept.size, max_places)
  if digits.size <= max_places {} else {
    extra = digits[max_places..]
    rest = extra[1..]
    digits_join(kept, extra)
    digits_join(extra[..1], rest)
    power_of_sum(10, max_places, extra.size)
    rounds_by_digit(
      value_of_digits(kept, 10),
      extra[0] - '0',
      value_of_digits(rest, 10),
      Int(10).power(rest.size),
    )
  }
}

proof fn rounds_by_digit(kept: Int, digit: Int, rest: Int, scale: Int) {
  require kept >= 0, 0 <= digit <= 9, 0 <= rest < scale

  spec whole = 10 * second * scale
  spec value = 10 * kept * scale + digit * scale + rest
  claim (2 * value * second + whole) / (2 * whole) == kept + Int(digit >= 5)
}

pub proof fn fewer_zeros(ticks: [Nanos], zeros: Zeros, fewer: Zeros) {
  require fewer <= zeros, all_end_in_zeros(ticks, zeros)
  claim all_end_in_zeros(ticks, fewer)

  power_of_sum(10, fewer, zeros - fewer)
}

pub proof fn next_gap(ticks: [Nanos], end: Int) {
  require 1 <= end < ticks.size
  claim gaps_in(ticks[..end + 1]) == gaps_in(ticks[..end]) + [ticks[end] - ticks[end - 1]]
}

pub proof fn gaps_join(early: [Nanos], late: [Nanos]) {
  require early.size > 0, late.size > 0
  claim gaps_in(early + late) == gaps_in(early) + [late[0] - early[early.size - 1]] + gaps_in(late)
}
