// Reads the number in a cell, which is a score or one of the numbers for --best.
import decimal
import ../scores { Score, Total }

// What `parse_score` accepts, in words for a message.
pub const valid_number = "a number from -1000000 to 1000000"

// Rounds to a Score's places, since programs write floats with up to 17 digits.
pub fn parse_score(text: Str) -> Score? {
  claim never panics
  claim terminates

  Score.of(try (Total.read(text) else rounded(try decimal.split(text))))
}

// A tie goes to the even neighbor. This works on the digits, since a float holds too few of them.
fn rounded(number: decimal.Written) -> Total? {
  (digits, power) = number.significant()
  kept_size = digits.size + power + Total.places
  if digits.is_empty() or kept_size < 0 { return 0 }

  var units = 0
  for at in 0..kept_size {
    digit = if digits.get(at) is some(byte) { try byte.to_digit(10) } else { 0 }
    units = try (try units.checked_mul(10)).checked_add(digit)
  }

  // These end in a digit other than 0, so they compare as text as they would as a fraction.
  dropped = digits.bytes.last_items(max(digits.size - kept_size, 0))
  if dropped > "5" or (dropped == "5" and units % 2 == 1) { units = try units.checked_add(1) }
  Total.units(if number.is_negative { -units } else { units })
}
