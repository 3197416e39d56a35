#!/usr/bin/env python3
"""Gives the built program random descriptions, and judges only the text that comes out.

The judge shares nothing with the program. It takes what's allowed from model.py, reads the usage
notation itself, and passes the examples through a real shell and Python's getopt.
"""
import collections
import os
import random
import re
import shlex
import shutil
import subprocess

from model import draw_tool

tried = collections.Counter()


def run(*words):
    return subprocess.run([os.environ["PROGRAM"], *words], capture_output=True, text=True)


def output(*words):
    result = run(*words)
    assert (result.returncode, result.stderr) == (0, ""), result
    return result.stdout


def validate(tool, rng):
    """Saves the description, and returns the program's exit code for it."""
    with open("tool", "w") as file:
        file.write("\n".join(tool.lines(rng)))
    return run("validate", "tool").returncode


def readings(tokens):
    """Consumes tokens up to a closing bracket, and returns each list of options that they permit."""
    finished, current = [], [[]]
    while tokens and (token := tokens.pop(0)) not in "])":
        if token == "|":
            finished, current = finished + current, [[]]
            continue
        more = readings(tokens) + [[]] * (token == "[") if token in "[(" else [[token]]
        current = [a + b for a in current for b in more]
    return finished + current


def permitted(lines):
    lines = [line for line in lines if "COMMAND" not in line]
    found = [r for line in lines for r in readings(re.findall(r"[][()|]|--[\w-]+", line))]
    assert all(len(set(reading)) == len(reading) for reading in found)
    return {frozenset(reading) for reading in found}


def check_links(command, pages):
    """Each link leads to the option or the command that it names, and none is left out."""
    page = pages[command.title]
    expected = [(above.name, above.title) for above in command.lineage[:-1]]
    expected += [(sub.name, sub.title) for sub in command.subcommands]
    owners = dict.fromkeys(option.owner for option in command.visible())
    expected += [(owner.title, owner.title) for owner in owners if owner != command]

    found = []
    for link, label in re.findall(r'<a href="([^"]*)">(?:<code>)?([^<]*)', page):
        if link[0] == "#":
            [term] = re.findall(f'id="{link[1:]}"><code>([^<]*)', page)
            assert label in term.replace(",", " ").split()
        else:
            found.append((label, read_page(link)[0]))
    assert found == expected


def read_page(name):
    with open("site/" + name) as file:
        page = file.read()
    return re.search("<title>(.*)</title>", page)[1], page


def check_outputs(command, pages, table, width):
    visible = {option.name for option in command.visible()}
    sets = [] if command.is_group else command.combinations(command.visible())
    allowed = {frozenset(option.name for option in given) for given in sets}

    own_line = re.escape(command.title) + r"( [^a-z].*)?"
    lines = output("usage", "tool", *command.path[1:]).splitlines()
    assert permitted(line for line in lines if re.fullmatch(own_line, line)) == allowed

    screen = output("screen", "tool", *command.path[1:], "--width", str(width))
    assert all(len(row) <= width for row in screen.splitlines())
    assert permitted(re.split(r"\n  (?! )", screen.split("\n\n")[1])[1:]) == allowed
    assert set(re.findall(r"^  (--[\w-]+)", screen, re.M)) == visible

    for example in command.examples:
        script = 'printf "%s\\n" ' + screen.split("Examples:\n")[1]
        passed = subprocess.check_output(["sh", "-c", script], text=True).splitlines()
        assert passed == shlex.split(example)

    page = pages[command.title]
    assert permitted(re.findall(r"<pre>.*", page.split("<h2>")[1])) == allowed
    assert set(re.findall(r"<dt[^>]*><code>(--[\w-]+)", page)) == visible
    check_links(command, pages)

    rows = [row for row in table if row[0] == command.title and row[2] == "option"]
    assert sorted(row[3] for row in rows) == sorted(visible)
    for _, _, _, name, _, short, unless, _ in rows:
        companions = set().union(*(given for given in allowed if name in given)) - {name}
        assert set(unless.split()) == visible - companions
        assert not short or [o.name for o in command.options if o.name.startswith(short)] == [name]
    for text in screen, page:
        assert re.findall(r"abbreviation\s+([\w-]+)", text) == [row[5] for row in rows if row[5]]


def check_examples(tool, command, rng):
    """Tries a few examples of any options, and leaves the command with a valid one."""
    for _ in range(3):
        given = rng.sample(command.options, min(rng.randint(0, 3), len(command.options)))
        example = command.draw_example(given, rng)
        command.examples = [shlex.join(example)]
        assert validate(tool, rng) == (0 if command.accepts(example) else 1)

    allowed = command.combinations(command.visible())
    while not command.accepts(example := command.draw_example(rng.choice(allowed), rng)):
        pass
    command.examples = [shlex.join(example)]


def check(rng):
    tool = draw_tool(rng)
    while unusable := next((c for c in tool.tree() if not c.is_usable()), None):
        assert validate(tool, rng) == 1
        tried["refusals"] += 1
        unusable.relax(rng)

    for command in tool.tree():
        if not command.is_group:
            check_examples(tool, command, rng)

    assert validate(tool, rng) == 0
    shutil.rmtree("site", ignore_errors=True)
    output("pages", "tool", "--out", "site")
    pages = dict(read_page(name) for name in os.listdir("site"))
    assert sorted(pages) == sorted(command.title for command in tool.tree())
    table = [row.split("\t") for row in output("completions", "tool").splitlines()]
    for command in tool.tree():
        check_outputs(command, pages, table, rng.randint(40, 100))
        tried["groups"] += command.is_group
        tried["commands four deep"] += len(command.path) >= 4
        tried["rules from two levels up that still have three options"] += any(
            len(set(members) & set(command.visible())) >= 3
            for above in command.lineage[:-2]
            for _, members in above.rules
        )


for seed in range(300):
    try:
        check(random.Random(seed))
    except Exception:
        with open("tool") as description:
            print(f"seed {seed}:\n{description.read()}")
        raise
assert min(tried.values()) >= 50, f"too little was tested: {tried}"
