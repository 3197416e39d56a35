"""Runs the built program on random descriptions, which are saved in the file `tool`."""
import collections
import os
import random
import subprocess

from model import draw_tool

# How often each kind of case came up, since a judge that never reached one would still pass.
tried = collections.Counter()


def run(*words):
    return subprocess.run([os.environ["PROGRAM"], *words], capture_output=True, text=True)


def output(*words):
    result = run(*words)
    assert (result.returncode, result.stderr) == (0, ""), result
    return result.stdout


def validate(tool, rng):
    """Saves the description, and returns the program's exit code for it."""
    with open("tool", "w") as file:
        file.write("\n".join(tool.lines(rng)))
    return run("validate", "tool").returncode


def good_tool(rng):
    """Draws a tool and relaxes it until it's usable. The program has to refuse it until then."""
    tool = draw_tool(rng)
    while unusable := next((c for c in tool.tree() if not c.is_usable()), None):
        assert validate(tool, rng) == 1
        tried["refused descriptions"] += 1
        unusable.relax(rng)
    return tool


def for_each_tool(check):
    for seed in range(300):
        rng = random.Random(seed)
        try:
            check(good_tool(rng), rng)
        except Exception:
            with open("tool") as description:
                print(f"seed {seed}:\n{description.read()}")
            raise
    assert min(tried.values()) >= 50, f"too little was tested: {tried}"
