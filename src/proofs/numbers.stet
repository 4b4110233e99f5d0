// Facts about digits, for the proofs in numbers.stet.
part of numbers

proof fn trailing_zeros(digits: [u8], zeros: [u8]) {
  require every byte in zeros { byte == '0' }
  claim value_of_digits(digits + zeros, 10)
    == value_of_digits(digits, 10) * Int(10).power(zeros.size)

  if zeros.size > 0 { trailing_zeros(digits, zeros[..zeros.size - 1]) }
}

proof fn digits_limit_value(digits: [u8]) {
  claim if every byte in digits { byte.is_digit() } {
    value_of_digits(digits, 10) < Int(10).power(digits.size)
  }
}

proof fn leading_zeros(count: Int, digits: [u8]) {
  claim value_of_digits(repeated_byte('0', count) + digits, 10) == value_of_digits(digits, 10)

  if digits.size > 0 {
    leading_zeros(count, digits[..digits.size - 1])
  } else {
    trailing_zeros([], repeated_byte('0', count))
  }
}

proof fn ascii_count(digits: [u8]) {
  claim if every byte in digits { byte.is_digit() } { digits.char_count() == digits.size }
}

proof fn parts_of_joined(
  separators: Separators,
  text: [u8],
  sign: [u8],
  whole: [u8],
  fraction: [u8],
) {
  require text == sign + whole + separators.decimal.symbol + fraction, sign == "" or sign == "-"
  require every byte in whole {
    byte.is_digit() or separators.thousands.symbol.get(0) == byte
  }

  claim (text.first() == '-') == (sign == "-")
  claim separators.parts(text) == (whole, fraction)
}
