#!/usr/bin/env python3
"""Checks that --effort bounds the wait. Machines differ, so each time is compared with the time
that the same effort takes in a hotel with no groups."""
import datetime
import os
import random
import resource
import subprocess

SLOWEST_RATIO = 3


def date(day):
    return f"{datetime.date(2027, 3, 1) + datetime.timedelta(day):%d %b}"


def bar(name, nights, ends):
    return ends[0] + name.ljust(7 * nights - 2, "=") + ends[1]


def chart_of(floors, days, marked=()):
    """Each floor is a list of rows, which begin on the first afternoon."""
    lines = ["room  |" + "".join(date(day) + "|" for day in range(days))]
    blank = "      |" * days
    for floor, rows in enumerate(floors):
        lines.append(f"floor {floor}")
        lines += [f"{floor * 1000 + room:<6}|   {row}{blank[3 + len(row):]}" for room, row in enumerate(rows)]
    return "\n".join(lines + ["one floor: " + " ".join("{" + name + "}" for name in marked)])


def run(chart, effort, *options):
    """Returns the seconds of processor time, the exit code and the output."""
    command = [os.environ["PROGRAM"], "-", "--today", date(0), "--group", "New", "--effort", str(effort)]
    before = sum(resource.getrusage(resource.RUSAGE_CHILDREN)[:2])
    result = subprocess.run(command + list(options), input=chart, text=True, capture_output=True)
    seconds = sum(resource.getrusage(resource.RUSAGE_CHILDREN)[:2]) - before
    return seconds, result.returncode, result.stdout


def usual_seconds(effort):
    rng = random.Random(1)
    rows = [""] * 200
    for room in range(len(rows)):
        while len(rows[room]) < 7 * 22:
            rows[room] += bar("", rng.randint(2, 7), "[]") + rng.choice(["", "   |   "])
    options = ["--rooms", "8", "--arrive", date(5), "--depart", date(15)]
    seconds, _, output = run(chart_of([rows], 31), effort, *options)
    assert "the fewest that the search found" in output, f"the search has to use all of its steps: {output}"
    return seconds


def seconds_with_agents(effort, floors, rooms, parties, nights, agents, arrival, departure):
    """Each floor's marked agents take turns in all but two of its rooms, so three can't be had."""
    names = [[f"A{floor * agents + agent}" for agent in range(agents)] for floor in range(floors)]
    rows = ["".join(bar(here[party % agents], nights, "{}") for party in range(parties)) for here in names]
    chart = chart_of([[row] * (rooms - 2) + ["", ""] for row in rows], parties * nights + 1, sum(names, []))
    options = ["--rooms", "3", "--one-floor", "--arrive", date(arrival), "--depart", date(departure)]
    seconds, exit_code, output = run(chart, effort, *options)
    assert (exit_code, output[:15]) in [(1, "New doesn't fit"), (3, "New may still f")], output[-200:]
    return seconds


def check(effort, **shape):
    # A machine's speed drifts, so the usual time is taken afresh for each chart.
    usual = usual_seconds(effort)

    # Reading the chart takes the same time at any effort.
    seconds = seconds_with_agents(effort, **shape) - seconds_with_agents(1, **shape)
    assert seconds < SLOWEST_RATIO * usual, f"{seconds:.1f} s, where {usual:.1f} s is usual, for {shape}"


def any_shape(rng):
    """A marked group has from 1 to some 30,000 stays, of 1 to 150 nights."""
    while True:
        floors, rooms = rng.choice([3, 10, 100]), rng.choice([5, 10, 40, 100])
        parties, nights = rng.choice([1, 10, 100, 300]), rng.choice([1, 4, 30, 150])
        days = parties * nights
        if days <= 360 and floors * rooms * days <= 120_000:
            arrival = rng.randrange(days)
            return dict(floors=floors, rooms=rooms, parties=parties, nights=nights,
                        agents=min(rng.choice([1, 1, 2, 9]), parties),
                        arrival=arrival, departure=rng.choice([arrival + 1, days]))


for seed in range(40):
    check(200, **any_shape(random.Random(seed)))

check(1000, floors=10, rooms=40, parties=30, nights=4, agents=1, arrival=9, departure=13)
