"""Runs the built program on descriptions, which are saved in the file `tool`."""
import collections
import os
import random
import subprocess

from model import draw_tool

# How often each kind of case came up, since a judge that never reached one would still pass.
tried = collections.Counter()


def run(*words):
    return subprocess.run([os.environ["PROGRAM"], *words], capture_output=True, text=True)


def output(*words):
    result = run(*words)
    assert (result.returncode, result.stderr) == (0, ""), result
    return result.stdout


def save(description):
    with open("tool", "w") as file:
        file.write(description)


def complaint_about(description):
    """Saves the description, and returns the program's complaint about it, or None."""
    save(description)
    result = run("validate", "tool")
    assert result.returncode in (0, 1), result
    return result.stderr if result.returncode == 1 else None


def is_valid(description):
    return complaint_about(description) is None


def save_script(description):
    """Saves the description, and its bash script in the file `script`."""
    save(description)
    with open("script", "w") as file:
        file.write(output("bash", "tool"))


def check_enough_tried(*kinds):
    """Checks these kinds of case, and any others that were counted."""
    assert min(tried[kind] for kind in [*kinds, *tried]) >= 50, f"too little was tested: {tried}"


def good_tool(rng):
    """Draws a tool and relaxes it until it's usable. The program has to refuse it until then."""
    tool = draw_tool(rng)
    while unusable := next((c for c in tool.tree() if not c.is_usable()), None):
        assert not is_valid(tool.text(rng))
        tried["refused descriptions"] += 1
        unusable.relax(rng)
    return tool


def for_each_tool(check):
    for seed in range(300):
        rng = random.Random(seed)
        try:
            check(good_tool(rng), rng)
        except Exception:
            with open("tool") as description:
                print(f"seed {seed}:\n{description.read()}")
            raise
    check_enough_tried()
