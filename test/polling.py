#!/usr/bin/env python3
"""Charts hours of polling with the built program, which has to take seconds and not minutes."""
import collections
import os
import random
import subprocess
import time


def polls(count):
    """Yields each event's second, machine and line. One query and one reply are lost, and the
    payee accepts at the end."""
    for poll in range(count):
        if poll == count - 1:
            yield poll, "payee", "send accepted to switch"
            yield poll, "switch", "recv accepted from payee"
        yield poll, "bank", "send status to switch"
        if poll != 1:
            yield poll, "switch", "recv status from bank"
            yield poll, "switch", "send reply to bank"
            if poll != 2:
                yield poll, "bank", "recv reply from switch"


def random_polls(rng, chain, count, losses, notices):
    """Each machine in the chain polls the next. Each way loses `losses` messages early on, and a
    payee sends `notices` others later."""
    links = list(zip(chain, chain[1:]))
    hops = [("status", *link) for link in links] + [("reply", *link[::-1]) for link in links[::-1]]
    lost = {hop: set(rng.sample(range(count // 4), losses)) for hop in hops}
    noticed = set(rng.sample(range(count // 2, count), notices))
    for poll in range(count):
        if poll in noticed:
            receiver = rng.choice(chain)
            yield poll, "payee", f"send notice{poll} to {receiver}"
            yield poll, receiver, f"recv notice{poll} from payee"
        for name, sender, receiver in hops:
            yield poll, sender, f"send {name} to {receiver}"
            if poll in lost[name, sender, receiver]:
                break
            yield poll, receiver, f"recv {name} from {sender}"


def write(events):
    """Returns how many lines it wrote."""
    logs = collections.defaultdict(list)
    for second, machine, line in events:
        logs[machine].append(f"{time.strftime('%FT%TZ', time.gmtime(second))} P {line}\n")
    for machine, lines in logs.items():
        with open(machine, "w") as file:
            file.writelines(lines)
    return sum(len(lines) for lines in logs.values())


def run(*arguments):
    command = [os.environ["PROGRAM"], *arguments]
    return subprocess.run(command, stdout=subprocess.PIPE, text=True, check=True, timeout=60).stdout


def table(*arguments):
    return run("--text", *arguments).split("\n\n")[1].splitlines()


three = ["bank", "switch", "payee"]
count = write(polls(14_400))
rows = table(*three, "--select", "bank:6")
assert len(rows) == count and any(row.startswith("?  payee:1 ") for row in rows)
assert run(*three).count('<rect class="row"') == count

count = write(polls(125_000))
assert len(table(*three)) == count
assert len(table(*three, "--zero", "bank:1", "--by-time")) == count

rng = random.Random(1)
for length, losses, notices in [(2, 1, 10_000), (2, 30, 1), (3, 1, 1), (3, 5, 1_000), (4, 2, 100)]:
    chain = [f"host{number}" for number in range(length)]
    count = write(random_polls(rng, chain, 60_000 // (length - 1), losses, notices))
    assert len(table(*rng.sample(chain + ["payee"], length + 1))) == count
