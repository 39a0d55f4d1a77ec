// Asks Python's fractions module to divide trips. shares.py answers the port.
import big

// The part of one trip that a family pays for.
pub data Share { family: Size, numerator: Int, denominator: Int }

pub port Shares {
  // Returns a denominator in which any share among this many families can be written.
  common_denominator(family_count: Size) readonly -> big.Integer

  // Each trip is given as the family of each child in the car.
  divide(trips: [List<Size>]) readonly -> List<List<Share>>
}
