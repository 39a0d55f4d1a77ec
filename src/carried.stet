// A standing that's copied from an earlier file.
import big { Integer, Nat }
import system

// An exact number of trips, in any terms. It's negative for a family that's behind.
pub data Amount { numerator: Integer, denominator: Integer } where denominator.sign() > 0

pub data Carried { amount: Amount, line_number: Int }

// Reads a standing as the reports write it, such as "even" or "1 1/6 behind".
pub fn parse_standing(text: Str) -> Amount? {
  lower = text.lower_ascii()
  if lower == "even" { return parse_amount("0") }

  (number, side) = lower.cut_last(' ')
  amount = try parse_amount(number)
  match try side {
    "ahead" => amount
    "behind" => Amount { ..amount, numerator: amount.numerator.neg() }
    else => none
  }
}

fn parse_amount(text: Str) -> Amount? {
  match text.words().list() {
    [fraction] if fraction.has('/') => parse_fraction(fraction)
    [trips] => Amount { numerator: try parse_number(trips), denominator: Integer.from_int(1) }
    [trips, fraction] => {
      Amount { numerator, denominator } = try parse_fraction(fraction)
      Amount { numerator: numerator.add(denominator.mul(try parse_number(trips))), denominator }
    }
    else => none
  }
}

fn parse_fraction(text: Str) -> Amount? {
  (above, below) = text.cut('/')
  denominator = try parse_number(try below)
  if denominator.is_zero() { return none }
  Amount { numerator: try parse_number(above), denominator }
}

// A report can print any number of digits, and they all have to read back.
fn parse_number(digits: Str) -> Integer? {
  (try Nat.parse_decimal(digits, max_digits: system.no_limit)).to_integer()
}
