#!/usr/bin/env python3
"""Types the start of random choices as a user would, with few quotes or none, and presses Tab.

The tool has to receive the choice exactly. Tab may only insert nothing if bash leaves it no way.
"""
import os
import random
import re
import shlex

from program import check_enough_tried, tried
from terminal import Bash

STARTS = ["", "", "~", "~", "~/", "k=", "k=~", "k+=", "k=:~", "1="]
PIECES = [*"~~~///:::==k+-@,", "root", "=~", ":~", *"$*?[]{}#^%"]


def draw_choice(rng):
    choice = rng.choice(STARTS) + "".join(rng.choices(PIECES, k=rng.randint(1, 5))) + "z"
    return choice.lstrip("-")  # One that begins with a dash isn't offered as a word of its own.


def draw_typing(text, rng):
    """Returns keys for the text, and the quote that they leave open."""
    at, quote = rng.randint(0, len(text)), rng.choice("'\"")
    before, after = text[:at], text[at:]
    return rng.choice(
        [(text, "")] * 4
        + [(before + quote + after, quote), (before + quote + after + quote, "")]
        + [(before + "\\" + after, "")] * bool(after)
    )


def is_beyond_repair(bash, kept, quote):
    """Whether the shell may change this text, whatever is added to it."""
    if re.search(r"[]$*?}]|^#", kept):
        return True  # That depends on the user's files and variables.

    # Any name may be a user's on some machine, as root is here.
    closed = re.sub(r"~[\w.@+-]+", "~root", kept) + (quote or "''")
    return bash.received(f"t {closed}") != shlex.split(closed)


def check(bash, option, choice, keys, quote):
    # Readline only lets a script replace the end of a word, and in some places it never asks.
    kept, is_asked, _ = bash.line_after(f"probe {keys}\t").removeprefix("probe ").partition("HERE")
    if not is_asked:
        return

    line = bash.line_after(f"t {option} {keys}\t")
    if line == f"t {option} {keys}":
        assert is_beyond_repair(bash, kept, quote), (choice, line)
        tried["left alone"] += 1
    else:
        assert bash.received(line + ".") == [option, choice, "."], (choice, keys, line)
        tried["completed"] += 1


rng = random.Random(0)
choices = {f"--to{at}": draw_choice(rng) for at in range(250)}
os.mkdir("home")
with Bash("home") as bash:
    bash.load("command t" + "".join(f"\n option {o} V={choice}" for o, choice in choices.items()))
    bash.enter("probe() { COMPREPLY=(HERE); }; complete -F probe probe")
    for option, choice in choices.items():
        for size in range(len(choice) + 1):
            keys, quote = draw_typing(choice[:size], rng)
            if not re.search(r"""\$[{\['"]""", keys):  # Those begin something other than plain text.
                check(bash, option, choice, keys, quote)
check_enough_tried("left alone", "completed")
