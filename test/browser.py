#!/usr/bin/env python3
"""Clicks on events in a real browser, and checks which shade it shows."""
import json
import os
import shutil
import signal
import subprocess
import sys
import time

if not shutil.which("chromium"):
    with open(os.environ["SKIP_FILE"], "w") as file:
        file.write("chromium isn't installed")
    sys.exit()

signal.signal(signal.SIGALRM, lambda *_: sys.exit("the browser took too long"))
signal.alarm(120)

example = os.path.join(os.path.dirname(__file__), "..", "examples", "timeout")
logs = [f"{example}/{name}.log" for name in ["sending-bank", "switch", "receiving-bank"]]
subprocess.run([os.environ["PROGRAM"], *logs, "-s", "switch:2", "-o", "chart.svg"], check=True)

# Chromium takes DevTools commands on descriptor 3, and answers on 4.
browser = subprocess.Popen(
    "exec chromium --headless --no-sandbox --disable-gpu --window-size=1500,1200"
    " --user-data-dir=profile --remote-debugging-pipe 3<&0 4>&1 >/dev/null 2>&1",
    shell=True, stdin=subprocess.PIPE, stdout=subprocess.PIPE)
session = {}


def call(method, **params):
    command = {"id": 1, "method": method, "params": params, **session}
    browser.stdin.write(json.dumps(command).encode() + b"\0")
    browser.stdin.flush()
    while True:
        message = bytearray()
        while (byte := browser.stdout.read(1)) != b"\0":
            assert byte, "the browser has gone"
            message += byte
        if "id" in (answer := json.loads(message)):
            return answer["result"]


def evaluate(expression):
    return call("Runtime.evaluate", expression=expression, returnByValue=True)["result"].get("value")


def click(x, y):
    for kind in ["mousePressed", "mouseReleased"]:
        call("Input.dispatchMouseEvent", type=kind, x=x, y=y, button="left", clickCount=1)


def rings_shown():
    """Each shade has a ring around its event."""
    return evaluate("""[...document.querySelectorAll('circle.selected')]
        .filter(ring => getComputedStyle(ring.parentNode).display != 'none')
        .map(ring => [ring.cx.baseVal.value, ring.cy.baseVal.value])""")


try:
    target = call("Target.createTarget", url="about:blank")
    session = call("Target.attachToTarget", flatten=True, **target)
    call("Emulation.setFocusEmulationEnabled", enabled=True)
    call("Page.navigate", url="file://" + os.path.abspath("chart.svg"))
    while not evaluate("document.readyState == 'complete' && !!document.querySelector('.rows')"):
        time.sleep(0.1)

    events = evaluate("""[...document.querySelectorAll('.shade circle.selected')]
        .map(ring => [ring.cx.baseVal.value, ring.cy.baseVal.value])""")
    assert len(events) == 20

    initial = rings_shown()
    assert initial == [events[5]], initial
    for event in events:
        click(*event)
        assert rings_shown() == [event], event

    click(5, 5)
    assert rings_shown() == initial
finally:
    browser.terminate()
    browser.wait()
