#!/usr/bin/env python3
"""Runs a large lab through the built program, $PROGRAM, and checks the rules and the summary
against its log.

An argument sets the number of cryostats.
"""
import json
import os
import re
import subprocess
import sys
from decimal import Decimal
from itertools import groupby

CRYOSTATS = int(sys.argv[1]) if len(sys.argv) > 1 else 112  # 100 of them are started
COMPRESSORS = 8
LIMIT = 10
TRIP_HOURS = [3, 40, 200]
SET_POINTS = [200, 77, 20, 4, 1]

cryostats = [
    {
        "name": f"cryostat{CRYOSTATS - i}",
        "compressor": f"compressor{i % COMPRESSORS}",
        "warm_kelvin_per_minute": (2 + i % 5) / 4,
        "stages": [
            {
                "name": f"stage{j}",
                "kelvin": kelvin,
                "kelvin_per_minute": (1 + (i + j) % 7) / 4,
                "hold_minutes": i % 20,
                "vent": {"rise_bar": 1 + (i * 3 + j) % LIMIT, "minutes": 1 + (i + j) % 9},
            }
            for j, kelvin in enumerate(SET_POINTS)
        ],
    }
    for i in range(CRYOSTATS)
]
for i, cryostat in enumerate(cryostats):
    if i % 3 > 0:
        cryostat["resume_kelvin"] = [30, 100, 250, 294, 10][i % 5]
    if i % 7 > 2:
        kelvin = [1, 4.2, 77, 210, 25][i // 2 % 5]
        cryostat["boil_off"] = {"kelvin": kelvin, "rise_bar": 1 + i % LIMIT, "minutes": 1 + i % 6}
    if i % 4 > 1:
        cryostat["start_kelvin"] = [0.5, 4, 34.5, 77, 250, 295][i // 4 % 6]

started = [cryostat["name"] for i, cryostat in enumerate(cryostats) if i % 9 != 6]

compressors = [{"name": f"compressor{i}", "restart_minutes": i * 10} for i in range(COMPRESSORS)]
tank = {"limit_bar": LIMIT, "start_bar": LIMIT, "recovery_bar_per_minute": 0.2}
with open("large.json", "w") as file:
    json.dump({"tank": tank, "compressors": compressors, "cryostats": cryostats}, file)

trips = [f"--trip=compressor{i}@{hour + i}h" for i in range(COMPRESSORS) for hour in TRIP_HOURS]
command = [os.environ["PROGRAM"], "large.json", *started, *trips]
output = subprocess.check_output(command, text=True)
log, summary = output.split("\n\n")

venting = None
restarts = 0
warmed = {}  # for each stopped compressor, the cryostats that have had their command
unconfirmed = {}  # for each cryostat, the set-point that it's cooling to
last_step = {}


def is_awaiting_restart(name):
    return any(name in names for names in warmed.values())


for line in log.splitlines():
    _, subject, step = line.split(None, 2)
    last_step[subject] = step
    if match := re.search(r"vent opens for (\S+) bar, tank at (\S+) bar", step):
        assert venting is None, line
        assert step.startswith("boil-off") or not is_awaiting_restart(subject), line
        assert Decimal(match[1]) + Decimal(match[2]) <= LIMIT, line
        venting = subject
    elif match := re.search(r"vent closes, tank at (\S+) bar", step):
        assert venting == subject and Decimal(match[1]) <= LIMIT, line
        venting = None
    elif step == "tripped":
        warmed[subject] = []
    elif match := re.match(r"warm-up command sent to (\S+)", step):
        warmed[subject].append(match[1])
        unconfirmed.pop(match[1], None)
    elif step == "restarted":
        fed = [cryostat["name"] for cryostat in cryostats if cryostat["compressor"] == subject]
        assert warmed.pop(subject) == fed, line
        restarts += 1
    elif match := re.search(r"set-point (\S+) K", step):
        assert subject not in unconfirmed and not is_awaiting_restart(subject), line
        unconfirmed[subject] = Decimal(match[1])
    elif match := re.search(r"sensor confirms (\S+) K", step):
        assert Decimal(match[1]) <= unconfirmed.pop(subject), line

assert restarts == len(trips)
assert log.count("vent opens") >= len(started) * len(SET_POINTS)
assert all(last_step[name] == "cold" for name in started)
assert summary.count(" took ") == log.count("cooldown begins")

# At the end of each minute, the cryostat that a wait names is doing what the wait says.
doing = {}
for time, lines in groupby((line.split(None, 2) for line in log.splitlines()), lambda line: line[0]):
    doing.update((subject, step) for _, subject, step in lines)
    for subject, step in doing.items():
        if match := re.search(r"waiting for (\S+) to finish its vent", step):
            assert "vent opens" in doing[match[1]], (time, subject, step)
        elif match := re.search(r"waiting for its turn after (\S+)", step):
            assert re.match(r"(stage\d|boil-off): waiting", doing[match[1]]), (time, subject, step)

assert all(reason in log for reason in ["to finish its vent", "its turn after"])


def to_minutes(time):
    hours, minutes = time.removesuffix("m").split("h")
    return int(hours) * 60 + int(minutes)


def to_time(minutes):
    return f"{minutes // 60}h{minutes % 60:02}m"


class Followed:
    """Works out a cryostat's temperature from its commands, and so what it still has to do."""

    def __init__(self, cryostat):
        self.cryostat = cryostat
        self.kelvin = cryostat.get("start_kelvin", 295)
        self.minute, self.target, self.rate = 0, self.kelvin, 0
        self.finished = []  # the stages that it has finished, and not warmed above since
        self.running = None  # the stage that it's in
        self.boil_offs_owed = 0
        self.opened_at = None

    def advance(self, minute):
        was, most = self.kelvin, self.rate * (minute - self.minute)
        self.minute, self.kelvin = minute, max(was - most, min(was + most, self.target))
        self.finished = [stage for stage in self.finished if self.kelvin <= stage["kelvin"]]
        if boil_off := self.cryostat.get("boil_off"):
            self.boil_offs_owed += was <= boil_off["kelvin"] < self.kelvin

    def warm_up(self):
        self.target, self.rate, self.running = 295, self.cryostat["warm_kelvin_per_minute"], None

    def check(self, step):
        if step.startswith("boil-off: vent opens"):
            assert self.boil_offs_owed == 1
            self.opened_at = self.minute
        elif step.startswith("boil-off: vent closes"):
            assert self.minute - self.opened_at == self.cryostat["boil_off"]["minutes"]
            self.boil_offs_owed -= 1
        elif match := re.search(r"resuming at (\S+) K", step):
            assert float(match[1]) == self.kelvin <= self.cryostat["resume_kelvin"]
        elif match := re.search(r"sensor confirms (\S+) K", step):
            assert float(match[1]) == self.kelvin
        elif "set-point" in step or step == "cold":
            assert self.boil_offs_owed == 0
            self.finished += [self.running] if self.running else []
            left = [stage for stage in self.cryostat["stages"] if stage not in self.finished]
            if step == "cold":
                assert not left
                self.running, self.target = None, self.kelvin
            else:
                self.running = left[0]
                self.target = min(left[0]["kelvin"], self.kelvin)
                self.rate = left[0]["kelvin_per_minute"]
                assert step == f"{left[0]['name']}: set-point {left[0]['kelvin']} K"


followed = {cryostat["name"]: Followed(cryostat) for cryostat in cryostats}
for line in log.splitlines():
    time, subject, step = line.split(None, 2)
    if match := re.match(r"warm-up command sent to (\S+)", step):
        followed[match[1]].advance(to_minutes(time))
        followed[match[1]].warm_up()
    elif subject in followed:
        followed[subject].advance(to_minutes(time))
        try:
            followed[subject].check(step)
        except AssertionError as failure:
            raise AssertionError(line) from failure

assert all(step in log for step in ["resuming at", "starting from the first", "boil-off: waiting"])

# Every compressor trips, so each cryostat that wasn't started ends up warm, and owing nothing.
left_out = followed.keys() - started
for name in left_out:
    followed[name].advance(followed[name].minute + 10_000)
    assert followed[name].boil_offs_owed == 0 and followed[name].target == 295, name

assert any(name in last_step for name in left_out)

cooldowns = []  # each one's cryostat and its steps, in the order that they began
under_way = {}
for line in log.splitlines():
    time, subject, step = line.split(None, 2)
    if step == "cooldown begins":
        under_way[subject] = []
        cooldowns.append((subject, under_way[subject]))
    if subject in under_way:
        under_way[subject].append((to_minutes(time), step))

expected = []
for name, steps in cooldowns:
    start, end = steps[0][0], steps[-1][0]
    waits = [
        (match[1], began, ended - began, match[2])
        for (began, step), (ended, _) in zip(steps, steps[1:])
        if (match := re.fullmatch(r"(\S+): waiting for (.*)", step))
    ]
    waited = sum(length for _, _, length, _ in waits)
    waiting = f"waited for {to_time(waited)} of that" if waits else "never waited"
    expected.append(
        f"{name} took {to_time(end - start)}, from {to_time(start)} to {to_time(end)}, and {waiting}"
    )
    for stage, began, length, reason in waits:
        expected.append(f"  {stage}: {to_time(length)} from {to_time(began)}, for {reason}")

for printed, wanted in zip(summary.splitlines(), expected, strict=True):
    assert printed == wanted, (printed, wanted)
