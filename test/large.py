#!/usr/bin/env python3
"""Runs a large lab through the built program, $PROGRAM, and checks the rules and the summary
against its log.

An argument sets the number of cryostats.
"""
import json
import os
import re
import subprocess
import sys
from decimal import Decimal

CRYOSTATS = int(sys.argv[1]) if len(sys.argv) > 1 else 100
COMPRESSORS = 8
LIMIT = 10
TRIP_HOURS = [3, 40, 200]
SET_POINTS = [200, 77, 20, 4, 1]

cryostats = [
    {
        "name": f"cryostat{CRYOSTATS - i}",
        "compressor": f"compressor{i % COMPRESSORS}",
        "warm_kelvin_per_minute": (2 + i % 5) / 4,
        "stages": [
            {
                "name": f"stage{j}",
                "kelvin": kelvin,
                "kelvin_per_minute": (1 + (i + j) % 7) / 4,
                "hold_minutes": i % 20,
                "vent": {"rise_bar": 1 + (i * 3 + j) % LIMIT, "minutes": 1 + (i + j) % 9},
            }
            for j, kelvin in enumerate(SET_POINTS)
        ],
    }
    for i in range(CRYOSTATS)
]
compressors = [{"name": f"compressor{i}", "restart_minutes": i * 10} for i in range(COMPRESSORS)]
tank = {"limit_bar": LIMIT, "start_bar": LIMIT, "recovery_bar_per_minute": 0.2}
with open("large.json", "w") as file:
    json.dump({"tank": tank, "compressors": compressors, "cryostats": cryostats}, file)

trips = [f"--trip=compressor{i}@{hour + i}h" for i in range(COMPRESSORS) for hour in TRIP_HOURS]
output = subprocess.check_output([os.environ["PROGRAM"], "large.json", *trips], text=True)
log, summary = output.split("\n\n")

venting = None
restarts = 0
warmed = {}  # for each stopped compressor, the cryostats that have had their command
unconfirmed = {}  # for each cryostat, the set-point that it's cooling to
last_step = {}


def is_awaiting_restart(name):
    return any(name in names for names in warmed.values())


for line in log.splitlines():
    _, subject, step = line.split(None, 2)
    last_step[subject] = step
    if match := re.search(r"vent opens for (\S+) bar, tank at (\S+) bar", step):
        assert venting is None and not is_awaiting_restart(subject), line
        assert Decimal(match[1]) + Decimal(match[2]) <= LIMIT, line
        venting = subject
    elif match := re.search(r"vent closes, tank at (\S+) bar", step):
        assert venting == subject and Decimal(match[1]) <= LIMIT, line
        venting = None
    elif step == "tripped":
        warmed[subject] = []
    elif match := re.match(r"warm-up command sent to (\S+)", step):
        warmed[subject].append(match[1])
        unconfirmed.pop(match[1], None)
    elif step == "restarted":
        fed = [cryostat["name"] for cryostat in cryostats if cryostat["compressor"] == subject]
        assert warmed.pop(subject) == fed, line
        restarts += 1
    elif match := re.search(r"set-point (\S+) K", step):
        assert subject not in unconfirmed and not is_awaiting_restart(subject), line
        unconfirmed[subject] = Decimal(match[1])
    elif match := re.search(r"sensor confirms (\S+) K", step):
        assert Decimal(match[1]) <= unconfirmed.pop(subject), line

assert restarts == len(trips)
assert log.count("vent opens") >= CRYOSTATS * len(SET_POINTS)
assert all(last_step[cryostat["name"]] == "cold" for cryostat in cryostats)
assert summary.count(" took ") == log.count("cooldown begins")


def to_minutes(time):
    hours, minutes = time.removesuffix("m").split("h")
    return int(hours) * 60 + int(minutes)


def to_time(minutes):
    return f"{minutes // 60}h{minutes % 60:02}m"


cooldowns = []  # each one's cryostat and its steps, in the order that they began
under_way = {}
for line in log.splitlines():
    time, subject, step = line.split(None, 2)
    if step == "cooldown begins":
        under_way[subject] = []
        cooldowns.append((subject, under_way[subject]))
    if subject in under_way:
        under_way[subject].append((to_minutes(time), step))

expected = []
for name, steps in cooldowns:
    start, end = steps[0][0], steps[-1][0]
    waits = [
        (match[1], began, ended - began, match[2])
        for (began, step), (ended, _) in zip(steps, steps[1:])
        if (match := re.fullmatch(r"(\S+): waiting for (.*)", step))
    ]
    waited = sum(length for _, _, length, _ in waits)
    waiting = f"waited for {to_time(waited)} of that" if waits else "never waited"
    expected.append(
        f"{name} took {to_time(end - start)}, from {to_time(start)} to {to_time(end)}, and {waiting}"
    )
    for stage, began, length, reason in waits:
        expected.append(f"  {stage}: {to_time(length)} from {to_time(began)}, for {reason}")

for printed, wanted in zip(summary.splitlines(), expected, strict=True):
    assert printed == wanted, (printed, wanted)
