#!/usr/bin/env python3
"""Loads the bash scripts of many tools, and checks that no two of them define the same thing.

The tools' names are cut from the names that a script defines, since those are likeliest to clash.
"""
import itertools
import re
import subprocess

from program import save_script

LIST = "compgen -A function; compgen -v -P '$'; alias; complete -p; shopt -p; set +o; trap"


def definitions(commands):
    return set(subprocess.check_output(["bash", "-c", f"{commands}; {LIST}"], text=True).splitlines())


def defined_by(tool):
    save_script(f"command {tool}")
    return definitions("source ./script") - BEFORE


def ends_of(name):
    """Returns each end of a function's name that begins at a word, with every kind of separator."""
    words = re.findall("[A-Za-z0-9]+", name)
    return {mark.join(words[at:]) for at in range(len(words)) for mark in ["-", "_", ".", "__", "-_"]}


BEFORE = definitions("source /dev/null")
seeds = ["x", "X", "x-x", "x_x", "x.x", "x--x", "x-", "x_"]
functions = [name for seed in seeds[:5] for name in defined_by(seed) if " " not in name]
tools = sorted(set(itertools.chain(seeds, *map(ends_of, functions))))
assert len(tools) > 100, tools

owners = {}
for tool in tools:
    for name in defined_by(tool):
        assert owners.setdefault(name, tool) == tool, f"{owners[name]} and {tool} both define {name}"
