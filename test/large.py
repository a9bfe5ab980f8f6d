#!/usr/bin/env python3
"""Charts large logs with the built program, and checks the geometry of the SVG that it writes."""
import os
import random
import subprocess
import xml.etree.ElementTree as tree

SVG = "{http://www.w3.org/2000/svg}"
LEGEND_ARROWS = 4


def simulate(machines, moves, names):
    """Returns each machine's lines from a network that loses and reorders messages."""
    rng = random.Random(1)
    logs = {machine: [] for machine in machines}
    in_flight = []
    for _ in range(moves):
        if in_flight and rng.random() < 0.5:
            name, sender, receiver = in_flight.pop(rng.randrange(len(in_flight)))
            if rng.random() < 0.9:
                logs[receiver].append(f"recv {name} from {sender}")
        else:
            sender, receiver = rng.sample(machines, 2)
            name = f"m{rng.randrange(names)}"
            in_flight.append((name, sender, receiver))
            logs[sender].append(f"send {name} to {receiver}")
    return logs


def check(logs, other_lines=0):
    rng = random.Random(2)
    for machine, lines in logs.items():
        with open(f"{machine}.log", "w") as file:
            for line in lines:
                file.write(f"2027-01-08T09:{rng.randrange(60):02}:00Z P1 {line}\n")
            file.write("2027-01-08T09:00:00Z P2 note another payment\n" * other_lines)

    command = [os.environ["PROGRAM"], "--payment", "P1"] + [f"{machine}.log" for machine in logs]
    chart = tree.fromstring(subprocess.run(command, stdout=subprocess.PIPE, check=True).stdout)

    # Every event is shown once, and each machine's go down the page in the order of its log.
    rows = [row for row in chart.iter(SVG + "rect") if row.get("class") == "row"]
    assert len({row.get("y") for row in rows}) == len(rows)
    shown = {machine: [] for machine in logs}
    for row in sorted(rows, key=lambda row: int(row.get("y"))):
        machine, line = row[0].text.split("\n")[0].split(":")
        shown[machine].append(int(line))
    for machine, lines in logs.items():
        assert shown[machine] == list(range(1, len(lines) + 1)), machine

    # Every receipt has an arrow, and every arrow slants down.
    arrows = list(chart.iter(SVG + "line"))
    receipts = sum(line.startswith("recv") for lines in logs.values() for line in lines)
    assert len(arrows) >= receipts + LEGEND_ARROWS
    for arrow in arrows:
        assert int(arrow.get("y1")) < int(arrow.get("y2")) and arrow.get("x1") != arrow.get("x2")


three = ["bank", "switch", "payee"]
check(simulate(three, 20, names=2), other_lines=500_000)
check(simulate(three, 10_000, names=3))
check(simulate([f"host{number}" for number in range(20)], 2_000, names=1))
check({"bank": ["send pay to switch"] * 5_000, "switch": ["recv pay from bank"] * 4_000})

# Without the switch's log, its messages have only one end.
partial = simulate(three, 2_000, names=3)
del partial["switch"]
check(partial)
