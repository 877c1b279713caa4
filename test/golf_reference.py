#!/usr/bin/env python3
"""Compares the event log of examples/golf.model with a plain version of the same physics, which
takes small fixed Runge-Kutta steps and shares no code with the program."""
import csv
import os
import subprocess
from math import copysign, cos, hypot, pi, radians, sin, sqrt, tanh

MASS, RADIUS, G = 0.04593, 0.02134, 9.81
STEP = {"flight": 1e-3, "bounce": 1e-7, "roll": 1e-4}


def rates(mode, state):
    _, y, vx, vy, spin = state
    grip = 0.4 * tanh((vx + RADIUS * spin) / 0.05)
    if mode == "flight":
        speed = hypot(vx, vy)
        ratio = min(RADIUS * abs(spin) / speed, 1)
        air = 1.2 * pi * RADIUS**2 / (2 * MASS) * speed
        drag, lift = air * (0.22 + 0.3 * ratio), air * copysign(0.5 * sqrt(ratio), spin)
        decay = 2e-5 * spin * speed / RADIUS
        return [vx, vy, -drag * vx - lift * vy, lift * vx - drag * vy - G, -decay]
    if mode == "bounce":
        push = max(2e5 * max(-y, 0) ** 1.5 * (1 - 0.15 * vy), 0) / MASS
        return [vx, vy, -push * (grip - 25 * y * tanh(vx)), push - G, -push * grip / (0.4 * RADIUS)]
    return [vx, 0, -G * (grip + 0.25 * tanh(vx / 0.01)), 0, -G * grip / (0.4 * RADIUS)]


def advance(mode, state, step):
    stages = [rates(mode, state)]
    for part in (0.5, 0.5, 1):
        stages.append(rates(mode, [v + part * step * r for v, r in zip(state, stages[-1])]))
    return [v + step * (a + 2 * b + 2 * c + d) / 6 for v, a, b, c, d in zip(state, *stages)]


def event_between(mode, before, after):
    _, y, vx, vy, spin = after
    if mode == "flight" and before[3] >= 0 > vy:
        return "apex", "flight"
    if mode == "flight" and y < 0:
        return ("land", "bounce") if vy < -3 else ("settle", "roll")
    if mode == "bounce" and y > 0:
        return "lift_off", "flight"
    if mode == "roll" and hypot(vx, RADIUS * spin) < 0.01:
        return "rest", None
    return None


def expected_log():
    time, mode, step = 0, "flight", STEP["flight"]
    state = [0, 0, 70 * cos(radians(11)), 70 * sin(radians(11)), 2700 * pi / 30]
    while mode:
        after = advance(mode, state, step)
        event = event_between(mode, state, after)
        if event and step > 1e-13:
            step /= 2
            continue
        time, state = time + step, after
        if event:
            name, mode = event
            yield name, [time] + state
            step = STEP.get(mode)
            if name != "apex":
                state[1] = 0
            if name == "settle":
                state[3] = 0


model = os.path.join(os.path.dirname(__file__), "../examples/golf.model")
command = [os.environ["PROGRAM"], "events", model, "--csv", "--tolerance", "1e-12"]
log = list(csv.DictReader(subprocess.check_output(command, text=True).splitlines()))
expected = list(expected_log())
assert [row["event"] for row in log] == [name for name, _ in expected], log
for row, (name, values) in zip(log, expected):
    for column, value in zip(["t", "x", "y", "vx", "vy", "spin"], values):
        assert abs(float(row[column]) - value) < 1e-7 * (1 + abs(value)), (row, column, value)
