#!/usr/bin/env python3
"""Puts large logs on a timeline with the built program, and checks each range against the truth."""
import datetime
import math
import os
import random
import re
import subprocess

START = datetime.datetime(2027, 1, 8)
END = r"T[+-][\d.]+m?s"
TIME = re.compile(rf"  ((?:at least |at most |{END} to )?{END}|unknown)  ")
TRANSIT = re.compile(r"\(took (.*)\) sent=(\d+)$")
SEND = re.compile(r"\[sent at (\w+):(\d+)\]")


def simulate(machines, count):
    """Returns each machine's lines, with their true times in milliseconds. Messages are retried,
    lost and overtaken, and a receipt's remark has the true time of its send."""
    rng = random.Random(1)
    logs = {machine: [] for machine in machines}
    in_flight = []
    now = 0
    for move in range(count):
        now += rng.randrange(5)
        if in_flight and rng.random() < 0.6:
            name, sender, receiver, sent = in_flight.pop(rng.randrange(len(in_flight)))
            logs[receiver].append((now, f"recv {name} from {sender} sent={sent}"))
        else:
            sender, receiver = rng.sample(machines, 2)
            name = f"m{move // 10}"
            logs[sender].append((now, f"send {name} to {receiver}"))
            if rng.random() < 0.9:
                in_flight.append((name, sender, receiver, now))
    return logs


def ends_of(text):
    return [round(float(number) * (1 if unit == "ms" else 1000))
            for number, unit in re.findall(r"(-?[\d.]+)(m?s)", text)]


def holds(text, value):
    ends = ends_of(text)
    low = -math.inf if text.startswith(("at most", "unknown")) else ends[0]
    high = math.inf if text.startswith(("at least", "unknown")) else ends[-1]
    return low <= value <= high


def run(machines, *options):
    command = [os.environ["PROGRAM"], "--text", "--zero", f"{machines[0]}:1", *options]
    command += [f"{machine}.log" for machine in machines]
    output = subprocess.run(command, stdout=subprocess.PIPE, text=True, check=True, timeout=60)
    return output.stdout.split("\n\n")


def check(logs, jump, last_finding):
    """The last machine's clock jumps halfway through its log."""
    first, *_, last = logs
    for index, (machine, lines) in enumerate(logs.items()):
        with open(f"{machine}.log", "w") as file:
            for number, (time, line) in enumerate(lines):
                lead = index * 7_000 + (jump if machine == last and number > len(lines) // 2 else 0)
                stamp = START + datetime.timedelta(milliseconds=time + lead)
                file.write(f"{stamp.isoformat(timespec='milliseconds')}Z P1 {line}\n")

    _, table, summary = run(list(logs))
    assert summary.splitlines()[-1].startswith(f"- The clock of {last} {last_finding}")

    rows = table.splitlines()
    assert len(rows) == sum(len(lines) for lines in logs.values()) and "(took " in table
    zero = logs[first][0][0]
    for row in rows:
        machine, line = row.split(" ", 1)[0].split(":")
        assert holds(TIME.search(row)[1], logs[machine][int(line) - 1][0] - zero), row
        if transit := TRANSIT.search(row):
            assert holds(transit[1], logs[machine][int(line) - 1][0] - int(transit[2])), row


def check_by_time(logs):
    """Sorts the logs that were last checked. All their ranges have two ends, so only at a tie does
    a row wait for its cause."""
    shown = dict.fromkeys(logs, 0)
    latest = -math.inf
    for row in run(list(logs), "--by-time")[1].splitlines():
        machine, line = row.split(" ", 1)[0].split(":")
        shown[machine] += 1
        assert int(line) == shown[machine], row
        if send := SEND.search(row):
            assert int(send[2]) <= shown[send[1]], row
        ends = ends_of(TIME.search(row)[1])
        assert latest <= ends[0] + ends[-1], row
        latest = ends[0] + ends[-1]
    assert shown == {machine: len(lines) for machine, lines in logs.items()}


three = simulate(["bank", "switch", "payee"], 500_000)
check(three, 0, "minus that of bank is 14s.")
check_by_time(three)
check(three, -60_000, "isn't used, since it went back.")
check(three, 60_000, "isn't used, since no steady clocks fit the logs.")
check(simulate([f"host{number}" for number in range(50)], 5_000), 0, "minus that of host0 is ")
