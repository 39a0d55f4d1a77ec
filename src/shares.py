"""Divides the effort of each trip among the families who used it."""

from fractions import Fraction
from math import lcm

from stet import Share


def common_denominator(family_count):
    return lcm(*range(1, family_count + 1))


def divide_trip(riders_families):
    # Brothers and sisters count once, since it's families that share a trip.
    families = sorted(set(riders_families))
    share = Fraction(1, len(families))
    return [Share(family, share.numerator, share.denominator) for family in families]


def divide(trips):
    return [divide_trip(trip) for trip in trips]
