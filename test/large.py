#!/usr/bin/env python3
"""Runs the built program on large timetables, and checks its exact chances with Python's fractions."""
import os
import random
import re
import resource
import subprocess
import sys
from fractions import Fraction

if hasattr(sys, "set_int_max_str_digits"):
    sys.set_int_max_str_digits(0)


def clock(minute):
    return f"{minute // 60 % 24:02}:{minute % 60:02}+{minute // 1440}"


def chance(percent):
    return Fraction(percent.rstrip("%")) / 100


def answer(lines, options):
    """Returns what the command prints, and the seconds of processor time that it took."""
    before = resource.getrusage(resource.RUSAGE_CHILDREN).ru_utime
    output = subprocess.run(
        [os.environ["PROGRAM"], "-", "--exact", *options.split()],
        input="\n".join(lines), stdout=subprocess.PIPE, text=True, check=True, timeout=120,
    ).stdout
    return output, resource.getrusage(resource.RUSAGE_CHILDREN).ru_utime - before


def check_handout(lines, trip, odds, card_seconds):
    """It quotes the card's odds, covers just the flights that it advises, and isn't much slower."""
    output, seconds = answer(lines, f"{trip} --handout")
    assert seconds < 3 * card_seconds + 1, (seconds, card_seconds)

    first, *quoted = re.search(r"Take (\S+) .* on time (\S+), overnight (\S+)\.", output).groups()
    assert [chance(percent) for percent in quoted] == odds
    covered = re.findall(r"^(\S+) +lands", output, re.MULTILINE)
    assert sorted(covered) == sorted({first, *re.findall(r" take (\S+)", output)})


def run(lines, trip):
    """Returns the best first flight's chances of being on time and stranded, once they add up."""
    output, seconds = answer(lines, trip)
    _, _, first_flights, _, arrivals = output.split("\n\n")

    odds = [[chance(cell) for cell in row.split()[6:]] for row in first_flights.splitlines()[1:]]
    assert all(sum(row) == 1 for row in odds)
    on_time, _, stranded = odds[0]
    assert on_time == max(row[0] for row in odds)

    rows = [row.split() for row in arrivals.splitlines()[2:]]
    assert sum(chance(row[1]) for row in rows) == 1
    assert sum(chance(row[1]) for row in rows if row[3:] == ["on", "time"]) == on_time
    assert chance(rows[-1][1]) == stranded

    check_handout(lines, trip, [on_time, stranded], seconds)
    return on_time, stranded


def check_half_full(lines, trip):
    """Every other flight is full. That's like deleting their lines, and takes little extra time."""
    full = [line for line in lines if line.startswith("flight")][::2]
    names = [line.split()[1] for line in full]
    output, seconds = answer(lines, " --full ".join([trip, *names]))
    _, usual_seconds = answer(lines, trip)
    assert seconds < 3 * usual_seconds + 1, (seconds, usual_seconds)

    deleted, _ = answer(sorted(set(lines) - set(full)), trip)
    assert output == deleted.replace("\n", f"\nLeft out as full: {', '.join(sorted(names))}\n", 1)


def check_a_whole_country():
    """30,000 flights among 300 airports, with the low numbers as hubs."""
    rng = random.Random(1)
    lines = [f"walk P{airport} 15" for airport in range(300)] + ["walk P3/DESK P3/G0 3"]
    for number in range(30_000):
        origin = int(300 * rng.random() ** 2)
        target = (origin + rng.randrange(1, 300)) % 300
        closes = rng.randrange(300, 1440)
        lines.append(
            f"flight F{number} P{origin}/G{rng.randrange(60)} {clock(closes)} {clock(closes + 15)}"
            f" P{target}/G{rng.randrange(60)} {clock(closes + rng.randrange(60, 300))}"
            " -10=20% +0=48.7655% +15=15% +45=10% +120=5% cancelled=1.2345%"
        )
    trip = "--from P3/DESK --at 05:00 --to P299 --by 14:00"
    on_time, _ = run(lines, trip)
    assert 0 < on_time < 1
    check_half_full(lines, trip)


def check_the_longest_fallback_chain():
    """A flight closes every minute of the day, and each falls back on the next."""
    lines = [
        f"flight F{minute} A/1 {clock(minute)} {clock(minute)} Z/1 {clock(minute + 60)}"
        " +0=0.1001% cancelled=99.8999%"
        for minute in range(1, 1440)
    ]
    trip = "--from A/1 --at 00:00+0 --to Z --by 13:00 --last-boarding 23:59"
    on_time, stranded = run(lines, trip)
    cancelled = chance("99.8999%")
    assert on_time == 1 - cancelled**720
    assert stranded == cancelled**1439


def check_a_busy_hub():
    """The card has three flights. The handout has 5,000 more, which land where 30,000 leave.

    The last of those closes over 5,000 years later, and the deadline is as far off.
    """
    far = 2_000_000 * 1440
    lines = ["walk H 10", "flight FIRST A/1 04:00 04:00 B/1 05:00 +0=100%"]
    lines += [
        f"flight IN{minute} B/1 {clock(minute)} {clock(minute)}"
        f" H/A{minute % 20} {clock(minute + 60)} +0=100%"
        for minute in range(400, 5400)
    ]
    lines += [
        f"flight OUT{number} H/D{number % 50} {clock(closes)} {clock(closes)}"
        f" Z/1 {clock(closes + 60)} +0=100%"
        for number, closes in enumerate([6000] * 29_999 + [far])
    ]
    limits = f"--by {clock(far + 60)} --last-boarding {clock(far)}"
    assert run(lines, f"--from A/1 --at 03:30 --to Z {limits}") == (1, 0)


def check_many_lone_airports():
    """30,000 of tomorrow's flights each have two airports of their own, and some have a walk."""
    lines = [f"flight F{n} X{n}/1 04:00+1 04:00+1 Y{n}/1 05:00+1 +0=100%" for n in range(30_000)]
    lines += [f"walk X{n}/1 X{n}/2 5" for n in range(20_000)]
    lines.append("flight LAST A/1 04:00+1 04:00+1 Z/1 05:00+1 +0=100%")
    output, seconds = answer(lines, "--from A/1 --at 22:00 --to Z --by 06:00+1")
    assert seconds < 10, seconds

    lone = [f"X{n}" for n in range(20_000, 30_000)] + [f"Y{n}" for n in range(30_000)]
    assert output.splitlines()[2:4] == [
        "A later flight may meet the deadline: try --last-boarding 06:00+1",
        f"Check the airports: only one flight uses {', '.join(sorted(lone))}",
    ]


check_a_whole_country()
check_the_longest_fallback_chain()
check_a_busy_hub()
check_many_lone_airports()
