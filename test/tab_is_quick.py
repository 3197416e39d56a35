#!/usr/bin/env python3
"""Times Tab in a real bash, for tools that have 300 commands of 50 options each."""
import os
import time

from program import output
from terminal import CLEAR_LINE, Bash

OPTIONS = [f"--option{at}" for at in range(50)]
COMMANDS = [f"c{at}" for at in range(300)]
PAIRS = [f"one-of {a} {b}" for a, b in zip(OPTIONS[::2], OPTIONS[1::2])]
CHAIN = [f"one-of {a} {b}" for a, b in zip(OPTIONS, OPTIONS[1:])]


def description(rules, is_nested):
    lines = ["command big"]
    for at, name in enumerate(COMMANDS):
        indent = " " * (at + 1 if is_nested else 1)
        entries = [f"option {option} V=a|b: Sets something." for option in OPTIONS] + rules
        lines += [f"{indent}command {name}"] + [f"{indent} {entry}" for entry in entries]
    return "\n".join(lines)


def seconds_for(bash, line):
    start = time.monotonic()
    bash.enter(line + "\t" + CLEAR_LINE)
    return time.monotonic() - start


os.mkdir("home")
with Bash("home") as bash:
    for rules, is_nested in [([], False), ([], True), (PAIRS, False), (CHAIN, False)]:
        bash.load(description(rules, is_nested))
        path = COMMANDS if is_nested else COMMANDS[-1:]
        for given in [[], OPTIONS[24:25], OPTIONS[:46:2]]:
            words = path + [f"{option}=a" for option in given] + ["--"]
            line = " ".join(["big"] + words)
            rows = output("suggest", "tool", "--", *words).splitlines()
            assert rows and sorted(bash.listed(line)) == sorted(row.split("\t")[1] for row in rows)

            # Other tests run beside this one, so the best of several tries is what counts.
            best = min(seconds_for(bash, line) for _ in range(10))
            assert best < 0.2, (line, best)
