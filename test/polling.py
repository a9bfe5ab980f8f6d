#!/usr/bin/env python3
"""Charts hours of polling with the built program, which has to take seconds and not minutes."""
import collections
import os
import subprocess
import time


def polls(count):
    """Yields each event's second, machine and line. One query and one reply are lost, and the
    payee accepts at the end."""
    for poll in range(count):
        if poll == count - 1:
            yield poll, "payee", "send accepted to switch"
            yield poll, "switch", "recv accepted from payee"
        yield poll, "bank", "send status to switch"
        if poll != 1:
            yield poll, "switch", "recv status from bank"
            yield poll, "switch", "send reply to bank"
            if poll != 2:
                yield poll, "bank", "recv reply from switch"


def write(events):
    """Returns how many lines it wrote."""
    logs = collections.defaultdict(list)
    for second, machine, line in events:
        logs[machine].append(f"{time.strftime('%FT%TZ', time.gmtime(second))} P {line}\n")
    for machine, lines in logs.items():
        with open(machine, "w") as file:
            file.writelines(lines)
    return sum(len(lines) for lines in logs.values())


def run(*arguments):
    command = [os.environ["PROGRAM"], *arguments]
    return subprocess.run(command, stdout=subprocess.PIPE, text=True, check=True, timeout=60).stdout


def table(*arguments):
    return run("--text", *arguments).split("\n\n")[1].splitlines()


three = ["bank", "switch", "payee"]
count = write(polls(14_400))
rows = table(*three, "--select", "bank:6")
assert len(rows) == count and any(row.startswith("?  payee:1 ") for row in rows)
assert run(*three).count('<rect class="row"') == count

count = write(polls(125_000))
assert len(table(*three)) == count
assert len(table(*three, "--zero", "bank:1", "--by-time")) == count
