#!/usr/bin/env python3
"""Runs a large lab through the built program, $PROGRAM, and checks the rules against its log.

An argument sets the number of cryostats.
"""
import json
import os
import re
import subprocess
import sys
from decimal import Decimal

CRYOSTATS = int(sys.argv[1]) if len(sys.argv) > 1 else 100
COMPRESSORS = 8
LIMIT = 10
TRIP_HOURS = [3, 40, 200]
SET_POINTS = [200, 77, 20, 4, 1]

cryostats = [
    {
        "name": f"cryostat{CRYOSTATS - i}",
        "compressor": f"compressor{i % COMPRESSORS}",
        "stages": [
            {
                "name": f"stage{j}",
                "kelvin": kelvin,
                "kelvin_per_minute": (1 + (i + j) % 7) / 4,
                "hold_minutes": i % 20,
                "vent": {"rise_bar": 1 + (i * 3 + j) % LIMIT, "minutes": 1 + (i + j) % 9},
            }
            for j, kelvin in enumerate(SET_POINTS)
        ],
    }
    for i in range(CRYOSTATS)
]
compressors = [{"name": f"compressor{i}", "restart_minutes": i * 10} for i in range(COMPRESSORS)]
tank = {"limit_bar": LIMIT, "start_bar": LIMIT, "recovery_bar_per_minute": 0.2}
with open("large.json", "w") as file:
    json.dump({"tank": tank, "compressors": compressors, "cryostats": cryostats}, file)

trips = [f"--trip=compressor{i}@{hour + i}h" for i in range(COMPRESSORS) for hour in TRIP_HOURS]
output = subprocess.check_output([os.environ["PROGRAM"], "large.json", *trips], text=True)
log, summary = output.split("\n\n")

venting = None
restarts = 0
warmed = {}  # for each stopped compressor, the cryostats that have had their command
unconfirmed = {}  # for each cryostat, the set-point that it's cooling to
last_step = {}
for line in log.splitlines():
    _, subject, step = line.split(None, 2)
    last_step[subject] = step
    if match := re.search(r"vent opens for (\S+) bar, tank at (\S+) bar", step):
        assert venting is None, line
        assert Decimal(match[1]) + Decimal(match[2]) <= LIMIT, line
        venting = subject
    elif match := re.search(r"vent closes, tank at (\S+) bar", step):
        assert venting == subject and Decimal(match[1]) <= LIMIT, line
        venting = None
    elif step == "tripped":
        warmed[subject] = []
    elif match := re.match(r"warm-up command sent to (\S+)", step):
        warmed[subject].append(match[1])
        unconfirmed.pop(match[1], None)
    elif step == "restarted":
        fed = [cryostat["name"] for cryostat in cryostats if cryostat["compressor"] == subject]
        assert warmed.pop(subject) == fed, line
        restarts += 1
    elif match := re.search(r"set-point (\S+) K", step):
        assert subject not in unconfirmed, line
        unconfirmed[subject] = Decimal(match[1])
    elif match := re.search(r"sensor confirms (\S+) K", step):
        assert Decimal(match[1]) <= unconfirmed.pop(subject), line

assert restarts == len(trips)
assert log.count("vent opens") >= CRYOSTATS * len(SET_POINTS)
assert all(last_step[cryostat["name"]] == "cold" for cryostat in cryostats)
assert summary.count(" took ") == log.count("cooldown begins")
