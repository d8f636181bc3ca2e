#!/usr/bin/env python3
"""Runs the built program on a season of 1,000 rooms and 60 days, and audits what it prints."""
import datetime
import os
import random
import re
import subprocess
from collections import Counter, namedtuple

FLOORS, ROOMS_PER_FLOOR, DAYS = 25, 40, 60
TODAY, ARRIVAL, DEPARTURE = 8, 12, 22
CELL, NOON = 7, 3
DATES = [f"{datetime.date(2027, 4, 20) + datetime.timedelta(day):%d %b}" for day in range(DAYS)]
TYPES = ["double", "triple", "quad", "Haram view"]

Stay = namedtuple("Stay", "room name arrival departure is_checked_in")


def draw(row, name, arrival, departure):
    start = arrival * CELL + NOON
    end = min(departure * CELL + NOON, DAYS * CELL - 1)
    # The desk has drawn only some of the guests in the house as checked in.
    fill = "#" if arrival <= TODAY and departure % 2 else "="
    row[start:end] = "{" + name.ljust(end - start - 2, fill) + "}"


def make_chart():
    """Groups of 1 to 20 rooms fill about 90% of the nights, and half of them keep to one floor."""
    rng = random.Random(1)
    lines, names = ["room |" + "|".join(DATES) + "|"], []
    for floor in range(1, FLOORS + 1):
        rows = [list("      |" * DAYS) for _ in range(ROOMS_PER_FLOOR)]
        free_from = [0] * ROOMS_PER_FLOOR
        for day in range(DAYS - 1):
            free = [room for room in range(ROOMS_PER_FLOOR) if free_from[room] <= day]
            while free:
                size = rng.choice([1, rng.randint(1, 20)])
                block, free = free[:size], free[size:]
                if rng.random() < 0.4:
                    continue
                departure = min(day + rng.randint(2, 10), DAYS - 1 + rng.randint(0, 1))
                names.append(f"G{len(names)}")
                for room in block:
                    draw(rows[room], names[-1], day, departure)
                    free_from[room] = departure
        lines.append(f"floor {floor}")
        lines += [f"{floor * 100 + room:<5}|" + "".join(row) for room, row in enumerate(rows)]
    return "\n".join(lines + ["one floor: " + " ".join("{" + name + "}" for name in names[::2])])


def read_stays(chart):
    stays = set()
    for room, row in re.findall(r"^(\d+) [^|]*\|(.*)", chart, re.M):
        for bar in re.finditer(r"\{(\w+)([=#]*)\}", row):
            departure = DAYS if bar.end() == len(row) - 1 else bar.end() // CELL
            stays.add(Stay(int(room), bar[1], bar.start() // CELL, departure, "#" in bar[2]))
    return stays


def audit(chart, output, room_count):
    """The listed moves turn the old chart into the new one, and break no rule."""
    before, after = read_stays(chart), read_stays(output)
    newcomers = {stay for stay in after if stay.name == "New"}
    assert [stay[2:] for stay in newcomers] == [(ARRIVAL, DEPARTURE, False)] * room_count

    moves = {
        (int(old), name, DATES.index(arrival), DATES.index(departure)): int(new)
        for old, new, arrival, departure, name
        in re.findall(r"(\d+) -> (\d+) +(.{6}) to (.{6}) +\{(\w+)\}", output)
    }
    assert {stay._replace(room=moves.get(stay[:4], stay.room)) for stay in before} == after - newcomers
    moved = [stay for stay in before if stay[:4] in moves]
    assert 0 < len(moved) == len(moves) <= 5 * room_count, len(moves)
    for stay in moved:
        assert not stay.is_checked_in and stay.arrival >= TODAY and stay.departure < DAYS, stay

    floors = {name: set() for name in re.findall(r"\{(\w+)\}", re.search("one floor:.*", output)[0])}
    for stay in after:
        if stay.name in floors:
            floors[stay.name].add(stay.room // 100)
    assert all(len(used) == 1 for used in floors.values())


def type_of(room):
    return TYPES[room % len(TYPES)]


def with_types(chart):
    chart = chart.replace("room |", "room".ljust(18) + "|")
    return re.sub(r"(?m)^\d+ *", lambda margin: f"{margin[0]}({type_of(int(margin[0]))})".ljust(18), chart)


def audit_mix(chart, mix, *options):
    """Nobody changes type, and the new group has exactly its mix."""
    output = run(chart, 0, "--rooms", ", ".join(f"{count} {name}" for name, count in mix.items()), *options)
    audit(chart, output, sum(mix.values()))
    for old, new in re.findall(r"(\d+) -> (\d+)", output):
        assert type_of(int(old)) == type_of(int(new)), (old, new)

    rooms = sorted(stay.room for stay in read_stays(output) if stay.name == "New")
    assert Counter(map(type_of, rooms)) == mix
    assert "in rooms " + ", ".join(f"{room} ({type_of(room)})" for room in rooms) + ".\n" in output


def run(chart, exit_code, *options):
    command = [os.environ["PROGRAM"], "-", "--group", "New", "--today", DATES[TODAY]]
    command += ["--arrive", DATES[ARRIVAL], "--depart", DATES[DEPARTURE], *options]
    result = subprocess.run(command, input=chart, text=True, capture_output=True)
    assert result.returncode == exit_code, (options, result.returncode, result.stderr)
    return result.stdout


season = make_chart()
audit(season, run(season, 0, "--rooms", "40"), 40)

answer = run(season, 0, "--rooms", "30", "--one-floor")
audit(season, answer, 30)
assert "{New}\n> New fits" in answer and "the fewest that the search found" in answer

# That search isn't final, so a cap that's only just too low can't be ruled out.
moves = answer.count(" -> ")
capped = ["--rooms", "30", "--one-floor", "--max-moves"]
assert run(season, 0, *capped, str(moves)) == answer
found = f"the fewest that the search found is {moves}.\n"
answer = run(season, 3, *capped, str(moves - 1))
assert answer.startswith(f"New may still fit within {moves - 1} moves: {found}") and "|" not in answer
answer = run(season, 1, *capped, "5")
least = re.match(rf"New doesn't fit within 5 moves: it needs at least (\d+), and {found}", answer)
assert 5 < int(least[1]) < moves and "|" not in answer

answer = run(season, 3, "--rooms", "40", "--effort", "1")
assert answer.startswith("New may still fit") and "most crowded" in answer

answer = run(season, 1, "--rooms", "41", "--one-floor")
assert answer.startswith("New doesn't fit: no floor has 41 rooms.\n")

typed_season = with_types(season)
audit_mix(typed_season, {"quad": 10, "double": 8, "Haram view": 4, "triple": 6})
audit_mix(typed_season, {"quad": 4, "double": 3}, "--one-floor")

answer = run(typed_season, 1, "--rooms", "11 quad, 1 double", "--one-floor")
assert answer.startswith("New doesn't fit: no floor has rooms for 11 quad, 1 double.\n")
