"""Divides the effort of each run among the families who used it."""

from fractions import Fraction
from math import lcm

from stet import Share


def common_denominator(family_count, carried_denominators):
    return lcm(*range(1, family_count + 1), *carried_denominators)


def divide_run(usage):
    # Brothers and sisters count once, since it's families that share a run.
    families = sorted(set(usage.families))
    share = Fraction(usage.car_count, len(families))
    return [Share(family, share.numerator, share.denominator) for family in families]


def divide(runs):
    return [divide_run(usage) for usage in runs]
