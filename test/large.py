#!/usr/bin/env python3
"""Runs a large lab through the built program, $PROGRAM, and checks the rules and the summary
against its log. Each check works out what it needs from the lab and the log alone.

An argument sets the number of cryostats.
"""
import json
import os
import re
import subprocess
import sys
from dataclasses import dataclass
from decimal import Decimal
from itertools import groupby

COMPRESSORS = 8
LIMIT = 10
TRIP_HOURS = [3, 40, 200]
SET_POINTS = [200, 77, 20, 4, 1]


@dataclass
class Line:
    minute: int
    subject: str
    step: str

    def __str__(self):
        return f"{to_time(self.minute)}  {self.subject}  {self.step}"


@dataclass
class Run:
    cryostats: list  # as they're in the lab's file
    started: list  # the names of those that were started
    trips: list
    log: list
    summary: list


def to_minutes(time):
    hours, minutes = time.removesuffix("m").split("h")
    return int(hours) * 60 + int(minutes)


def to_time(minutes):
    return f"{minutes // 60}h{minutes % 60:02}m"


def expect(holds, rule, where="the whole run"):
    if not holds:
        raise AssertionError(f"expected that {rule}, at: {where}")


def describe_cryostat(i, count):
    cryostat = {
        "name": f"cryostat{count - i}",
        "compressor": f"compressor{i % COMPRESSORS}",
        "warm_kelvin_per_minute": (2 + i % 5) / 4,
        "stages": [
            {
                "name": f"stage{j}",
                "kelvin": kelvin,
                "kelvin_per_minute": (1 + (i + j) % 7) / 4,
                "hold_minutes": i % 20,
                "vent": {"rise_bar": 1 + (i * 3 + j) % LIMIT, "minutes": 1 + (i + j) % 9},
            }
            for j, kelvin in enumerate(SET_POINTS)
        ],
    }
    if i % 3 > 0:
        cryostat["resume_kelvin"] = [30, 100, 250, 294, 10][i % 5]
    if i % 7 > 2:
        kelvin = [1, 4.2, 77, 210, 25][i // 2 % 5]
        cryostat["boil_off"] = {"kelvin": kelvin, "rise_bar": 1 + i % LIMIT, "minutes": 1 + i % 6}
    if i % 4 > 1:
        cryostat["start_kelvin"] = [0.5, 4, 34.5, 77, 250, 295][i // 4 % 6]
    return cryostat


def run_lab(count):
    cryostats = [describe_cryostat(i, count) for i in range(count)]
    compressors = [{"name": f"compressor{i}", "restart_minutes": i * 10} for i in range(COMPRESSORS)]
    tank = {"limit_bar": LIMIT, "start_bar": LIMIT, "recovery_bar_per_minute": 0.2}
    with open("large.json", "w") as file:
        json.dump({"tank": tank, "compressors": compressors, "cryostats": cryostats}, file)

    started = [cryostat["name"] for i, cryostat in enumerate(cryostats) if i % 9 != 6]
    trips = [f"--trip=compressor{i}@{hour + i}h" for i in range(COMPRESSORS) for hour in TRIP_HOURS]
    command = [os.environ["PROGRAM"], "large.json", *started, *trips]
    log, summary = subprocess.check_output(command, text=True).split("\n\n")
    fields = (line.split(None, 2) for line in log.splitlines())
    lines = [Line(to_minutes(time), subject, step) for time, subject, step in fields]
    return Run(cryostats, started, trips, lines, summary.splitlines())


def check_coverage(run):
    """The other checks would pass on a log in which little happens."""
    for words in [
        "to finish its vent",
        "its turn after",
        "resuming at",
        "starting from the first",
        "boil-off: waiting",
    ]:
        expect(any(words in line.step for line in run.log), f"some line says '{words}'")

    vents = sum("vent opens" in line.step for line in run.log)
    expect(vents >= len(run.started) * len(SET_POINTS), "there's a vent for every started stage")
    left_out = {cryostat["name"] for cryostat in run.cryostats} - set(run.started)
    expect(any(line.subject in left_out for line in run.log), "one that wasn't started boils off")


def check_tank(run):
    venting = None
    for line in run.log:
        if match := re.search(r"vent opens for (\S+) bar, tank at (\S+) bar", line.step):
            expect(venting is None, "no two cryostats vent at once", line)
            expect(Decimal(match[1]) + Decimal(match[2]) <= LIMIT, "a vent fits in the tank", line)
            venting = line.subject
        elif match := re.search(r"vent closes, tank at (\S+) bar", line.step):
            expect(venting == line.subject, "a cryostat closes only its own vent", line)
            expect(Decimal(match[1]) <= LIMIT, "the tank is never over its limit", line)
            venting = None


def check_trips(run):
    restarts = 0
    warmed = {}  # for each stopped compressor, the cryostats that have had their command
    for line in run.log:
        is_stage_vent = "vent opens" in line.step and not line.step.startswith("boil-off")
        if line.step == "tripped":
            warmed[line.subject] = []
        elif name := warmed_by(line):
            expect(line.subject in warmed, "only a stopped compressor warms a cryostat", line)
            warmed[line.subject].append(name)
        elif line.step == "restarted":
            fed = [one["name"] for one in run.cryostats if one["compressor"] == line.subject]
            rule = "a trip warms all that it feeds, in the declared order, before the restart"
            expect(warmed.pop(line.subject, None) == fed, rule, line)
            restarts += 1
        elif is_stage_vent or "set-point" in line.step:
            is_stopped = any(line.subject in names for names in warmed.values())
            expect(not is_stopped, "no stage goes on while its compressor is stopped", line)

    expect(restarts == len(run.trips), "each trip has one restart")


def warmed_by(line):
    """The cryostat that the line sends a warm-up command to, if any."""
    match = re.match(r"warm-up command sent to (\S+)", line.step)
    return match[1] if match else None


def check_set_points(run):
    unconfirmed = {}  # for each cryostat, the set-point that it's cooling to
    for line in run.log:
        if name := warmed_by(line):
            unconfirmed.pop(name, None)
        elif match := re.search(r"set-point (\S+) K", line.step):
            expect(line.subject not in unconfirmed, "the last set-point was confirmed first", line)
            unconfirmed[line.subject] = Decimal(match[1])
        elif match := re.search(r"sensor confirms (\S+) K", line.step):
            expect(line.subject in unconfirmed, "a sensor confirms each set-point once", line)
            set_point = unconfirmed.pop(line.subject)
            expect(Decimal(match[1]) <= set_point, "a sensor only confirms what it reached", line)


def check_all_end_cold(run):
    last_step = {line.subject: line.step for line in run.log}
    for name in run.started:
        expect(last_step.get(name) == "cold", "every cooldown that's started ends cold", name)


def check_wait_reasons(run):
    """At the end of each minute, the cryostat that a wait names is doing what the wait says."""
    doing = {}
    for minute, lines in groupby(run.log, lambda line: line.minute):
        doing.update((line.subject, line.step) for line in lines)
        for subject, step in doing.items():
            if match := re.search(r"waiting for (\S+) to finish its vent", step):
                is_open = "vent opens" in doing[match[1]]
                expect(is_open, "a vent that's waited for is open", Line(minute, subject, step))
            elif match := re.search(r"waiting for its turn after (\S+)", step):
                is_waiting = re.match(r"(stage\d|boil-off): waiting", doing[match[1]])
                expect(is_waiting, "a turn is after one that's waiting", Line(minute, subject, step))


class Followed:
    """Works out a cryostat's temperature from its commands, and so what it still has to do."""

    def __init__(self, cryostat):
        self.cryostat = cryostat
        self.kelvin = cryostat.get("start_kelvin", 295)
        self.minute, self.target, self.rate = 0, self.kelvin, 0
        self.finished = []  # the stages that it has finished, and not warmed above since
        self.running = None  # the stage that it's in
        self.boil_offs_owed = 0
        self.opened_at = None

    def advance(self, minute):
        was, most = self.kelvin, self.rate * (minute - self.minute)
        self.minute, self.kelvin = minute, max(was - most, min(was + most, self.target))
        self.finished = [stage for stage in self.finished if self.kelvin <= stage["kelvin"]]
        if boil_off := self.cryostat.get("boil_off"):
            self.boil_offs_owed += was <= boil_off["kelvin"] < self.kelvin

    def warm_up(self):
        self.target, self.rate, self.running = 295, self.cryostat["warm_kelvin_per_minute"], None

    def check(self, line):
        if line.step.startswith("boil-off: vent opens"):
            expect(self.boil_offs_owed == 1, "a boil-off is only vented when it's owed", line)
            self.opened_at = self.minute
        elif line.step.startswith("boil-off: vent closes"):
            minutes = self.cryostat["boil_off"]["minutes"]
            expect(self.minute - self.opened_at == minutes, "a boil-off is vented in full", line)
            self.boil_offs_owed -= 1
        elif match := re.search(r"resuming at (\S+) K", line.step):
            self.check_reading(match[1], line)
            warmest = self.cryostat["resume_kelvin"]
            expect(self.kelvin <= warmest, "it only resumes at its resume_kelvin or colder", line)
        elif match := re.search(r"sensor confirms (\S+) K", line.step):
            self.check_reading(match[1], line)
        elif "set-point" in line.step or line.step == "cold":
            expect(self.boil_offs_owed == 0, "a boil-off is vented before cooling goes on", line)
            self.check_next_stage(line)

    def check_reading(self, reading, line):
        expect(float(reading) == self.kelvin, f"its commands leave it at {self.kelvin} K", line)

    def check_next_stage(self, line):
        self.finished += [self.running] if self.running else []
        left = [stage for stage in self.cryostat["stages"] if stage not in self.finished]
        if line.step == "cold":
            expect(not left, "it's only cold once every stage is finished", line)
            self.running, self.target = None, self.kelvin
        else:
            expect(left, "no finished stage is run again", line)
            self.running = left[0]
            self.target = min(left[0]["kelvin"], self.kelvin)
            self.rate = left[0]["kelvin_per_minute"]
            wanted = f"{left[0]['name']}: set-point {left[0]['kelvin']} K"
            expect(line.step == wanted, f"the first unfinished stage is next ({wanted})", line)


def check_stages_and_boil_offs(run):
    followed = {cryostat["name"]: Followed(cryostat) for cryostat in run.cryostats}
    for line in run.log:
        if name := warmed_by(line):
            followed[name].advance(line.minute)
            followed[name].warm_up()
        elif line.subject in followed:
            followed[line.subject].advance(line.minute)
            followed[line.subject].check(line)

    # Every compressor trips, so each cryostat that wasn't started ends up warm, and owing nothing.
    for name in followed.keys() - run.started:
        left_out = followed[name]
        left_out.advance(left_out.minute + 10_000)
        expect(left_out.target == 295, "one that wasn't started warms to 295 K", name)
        expect(left_out.boil_offs_owed == 0, "one that wasn't started vents its boil-off", name)


def check_summary(run):
    cooldowns = []  # each one's lines, in the order that they began
    latest = {}
    for line in run.log:
        if line.step == "cooldown begins":
            latest[line.subject] = []
            cooldowns.append(latest[line.subject])
        if line.subject in latest:
            latest[line.subject].append(line)

    headings = sum(" took " in printed for printed in run.summary)
    expect(headings == len(cooldowns), "the summary has each cooldown in the log")
    expected = [wanted for lines in cooldowns for wanted in summarize(lines)]
    for printed, wanted in zip(run.summary, expected):
        expect(printed == wanted, f"the summary agrees with the log ({wanted})", printed)

    expect(len(run.summary) == len(expected), "the summary has each wait in the log, and no other")


def summarize(lines):
    """What the summary should say of one cooldown."""
    name, start, end = lines[0].subject, lines[0].minute, lines[-1].minute
    waits = [
        (match[1], line.minute, following.minute - line.minute, match[2])
        for line, following in zip(lines, lines[1:])
        if (match := re.fullmatch(r"(\S+): waiting for (.*)", line.step))
    ]
    waited = sum(length for _, _, length, _ in waits)
    waiting = f"waited for {to_time(waited)} of that" if waits else "never waited"
    times = f"{to_time(end - start)}, from {to_time(start)} to {to_time(end)}"
    return [f"{name} took {times}, and {waiting}"] + [
        f"  {label}: {to_time(length)} from {to_time(began)}, for {reason}"
        for label, began, length, reason in waits
    ]


def main():
    run = run_lab(int(sys.argv[1]) if len(sys.argv) > 1 else 112)  # 100 of the 112 are started
    check_tank(run)
    check_trips(run)
    check_set_points(run)
    check_all_end_cold(run)
    check_wait_reasons(run)
    check_stages_and_boil_offs(run)
    check_summary(run)
    check_coverage(run)


if __name__ == "__main__":
    main()
