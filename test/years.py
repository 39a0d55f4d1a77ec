#!/usr/bin/env python3
"""Runs the built program, $PROGRAM, through a school year and on a very large file."""

import os
import random
import re
import subprocess
from collections import Counter, defaultdict
from datetime import date, timedelta
from fractions import Fraction
from pathlib import Path


def carpool(command, lines, *options):
    Path("pool").write_text("\n".join(lines))
    arguments = [os.environ["PROGRAM"], command, "pool", *options]
    return subprocess.run(arguments, check=True, stdout=subprocess.PIPE, encoding="utf-8").stdout


def family_lines(family, seats, needs="mon to fri", child_count=1):
    """A family that can drive on any weekday. If it's named A, its children are A-1, A-2 and so on."""
    children = ", ".join(f"{family}-{number}" for number in range(1, child_count + 1))
    return [
        f"family {family}: {children}",
        f"seats {family}: {seats}",
        f"drives {family}: mon to fri",
        f"needs {children}: {needs}",
    ]


def printed_standings(lines):
    standings = {}
    for row in carpool("standings", lines).splitlines()[3:-2]:
        family, standing = re.split(" {2,}", row)[:2]
        standings[family] = standing
    return standings


def as_fraction(standing):
    *amount, side = standing.split()
    return sum(map(Fraction, amount)) * (-1 if side == "behind" else 1)


def carried_over(lines):
    kept = [line for line in lines if not line.startswith(("trip", "carried"))]
    return kept + [f"carried {family}: {standing}" for family, standing in printed_standings(lines).items()]


def checked_standings(lines):
    """Works the standings out again from the lines. A child's name starts with their family's."""
    expected = Counter()
    cars = Counter()
    users = defaultdict(set)
    for line in lines:
        if carried := re.fullmatch(r"carried (\w+): (.*)", line):
            expected[carried[1]] += as_fraction(carried[2])
        if trip := re.fullmatch(r"trip (\S+ [ap]m) (\w+): (.*)", line):
            run, driver, riders = trip.groups()
            expected[driver] += 1
            cars[run] += 1
            users[run] |= {child.split("-")[0] for child in riders.split(", ")}

    for run, families in users.items():
        for family in families:
            expected[family] -= Fraction(cars[run], len(families))

    printed = {family: as_fraction(standing) for family, standing in printed_standings(lines).items()}
    assert printed == dict(expected), (printed, expected)
    assert sum(printed.values()) == 0
    return printed


def following_the_plan_keeps_a_year_fair():
    rng = random.Random(1)
    habits = {"A": "mon to fri", "B": "mon to fri am", "C": "mon, wed, fri", "D": "tue, thu", "E": "mon to fri pm"}
    lines = []
    for family, habit in habits.items():
        lines += family_lines(family, seats=2 if family in "BE" else 4, needs=habit)

    for week in range(40):
        monday = date(2027, 1, 4) + timedelta(weeks=week)
        lines.append(f"away {rng.choice('ABCDE')}-1: {monday + timedelta(rng.randrange(5))}")
        lines.append(f"busy {rng.choice('ABCDE')}: {monday + timedelta(rng.randrange(5))}")
        lines += carpool("plan", lines, "--week", str(monday), "--as-trips").splitlines()
        standings = checked_standings(lines)
        assert all(abs(standing) <= 2 for standing in standings.values()), (monday, standings)


def a_year_of_booking_changing_and_recording_keeps_each_promise():
    rng = random.Random(3)
    lines = []
    for family in "ABCDE":
        lines += family_lines(family, seats=3)

    for week in range(40):
        monday = date(2027, 1, 4) + timedelta(weeks=week)
        booked = carpool("plan", lines, "--week", str(monday), "--as-bookings").splitlines()
        day = str(monday + timedelta(rng.randrange(5)))
        lines += [*booked, f"away {rng.choice('ABCDE')}-1: {day}", f"busy {rng.choice('ABCDE')}: {day}"]
        lines += carpool("plan", lines, "--week", str(monday), "--as-bookings").splitlines()
        trips = carpool("plan", lines, "--week", str(monday), "--as-trips").splitlines()
        promised = [line.replace("booked", "trip") for line in booked if day not in line]
        assert [line for line in trips if day not in line] == promised, (booked, trips)
        lines += trips

    checked_standings(lines)


def a_new_file_each_week_gives_the_same_plans():
    rng = random.Random(4)
    lines = []
    for family in "ABCDE":
        lines += family_lines(family, seats=rng.randint(2, 5), needs=f"mon to {rng.choice(['wed', 'thu', 'fri'])}")

    lines += ["carried A: 1/7 behind", "carried B: 7/6 behind", "carried C: 1 2/4 ahead", "carried D: 4/21 behind"]
    fresh = list(lines)
    for week in range(10):
        monday = str(date(2027, 1, 4) + timedelta(weeks=week))
        assert carpool("plan", fresh, "--week", monday) == carpool("plan", lines, "--week", monday)
        trips = carpool("plan", lines, "--week", monday, "--as-trips").splitlines()
        lines += trips
        fresh = carried_over(fresh + trips)

    assert checked_standings(fresh) == checked_standings(lines)


def a_large_pool_with_a_long_history_stays_exact():
    rng = random.Random(2)
    families = [f"F{number}" for number in range(60)]
    children = [f"{family}-{number}" for family in families for number in (1, 2)]
    lines = []
    for family in families:
        lines += family_lines(family, seats=rng.randint(2, 7), child_count=2)

    for day in range(20_000):
        when = date(1970, 1, 1) + timedelta(day)
        absent, *riders = rng.sample(children, rng.randint(2, 13))
        lines.append(f"trip {when} am {rng.choice(families)}: {', '.join(riders)}")
        lines.append(f"away {absent}: {when}")
        lines.append(f"booked {when} am {families[day % 60]}: {absent}, {', '.join(riders)}")

    checked_standings(lines)
    plan = carpool("plan", lines, "--week", "2027-01-11")
    assert "Every child has a ride." in plan
    assert carpool("plan", carried_over(lines), "--week", "2027-01-11") == plan
    booked = carpool("plan", lines, "--week", "2027-01-11", "--as-bookings")
    assert carpool("plan", lines + booked.splitlines(), "--week", "2027-01-11", "--as-bookings") == booked
    trips = carpool("plan", lines + booked.splitlines(), "--week", "2027-01-11", "--as-trips")
    assert trips == booked.replace("booked", "trip")

    statement = carpool("explain", lines, "F7").splitlines()
    assert statement[-1].endswith("  " + statement[0].removeprefix("F7: "))


following_the_plan_keeps_a_year_fair()
a_year_of_booking_changing_and_recording_keeps_each_promise()
a_new_file_each_week_gives_the_same_plans()
a_large_pool_with_a_long_history_stays_exact()
