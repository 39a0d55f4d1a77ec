// Asks Python's fractions module to divide runs. shares.py answers the port.
import big

// How many cars went on one run, and the family of each child in any of them.
pub data Usage { car_count: Size, families: List<Size> }

// How many of a run's trips a family pays for.
pub data Share { family: Size, numerator: Int, denominator: Int }

pub port Shares {
  // Returns a denominator in which any share among this many families can be written, and so can
  // the fractions that were carried in.
  common_denominator(family_count: Size, carried_denominators: [big.Integer]) readonly
    -> big.Integer

  divide(runs: [Usage]) readonly -> List<List<Share>>
}
