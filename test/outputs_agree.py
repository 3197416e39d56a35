#!/usr/bin/env python3
"""Gives the built program random descriptions, and judges only the text that comes out.

The judge shares nothing with the program. It tries every combination of options, reads the usage
notation itself, and passes the examples through a real shell and Python's getopt.
"""
import getopt
import itertools
import os
import random
import re
import shlex
import shutil
import subprocess

NAMES = "all allow all-in color colour dry-run dry debug depth force format".split()
VALUES = ["x", "two words", "it's", "$HOME", "<b>"]


def run(*words):
    return subprocess.run([os.environ["PROGRAM"], *words], capture_output=True, text=True)


def output(*words):
    result = run(*words)
    assert (result.returncode, result.stderr) == (0, ""), result
    return result.stdout


class Tool:
    """`tool` has some inherited options, and `tool sub` has those and its own."""

    def __init__(self, rng):
        self.options = ["--" + name for name in rng.sample(NAMES, rng.randint(4, 9))]
        self.inherited = self.options[: rng.randint(0, 3)]
        self.hidden = {name for name in self.options if rng.random() < 0.1}
        self.required = {name for name in self.options if rng.random() < 0.03}
        self.valued = {name for name in self.options if rng.random() < 0.3}
        self.visible = set(self.options) - self.hidden
        self.rules = [
            ("one-of" if rng.random() < 0.15 else "exclusive", rng.sample(self.options, size))
            for size in rng.choices([2, 2, 2, 3], k=rng.randint(0, 7))
        ]

    def allows(self, given):
        return self.required <= given and all(
            len(given & set(names)) in ([1] if kind == "one-of" else [0, 1])
            for kind, names in self.rules
        )

    def combinations(self, names):
        sizes = range(len(names) + 1)
        subsets = (frozenset(s) for n in sizes for s in itertools.combinations(sorted(names), n))
        return {subset for subset in subsets if self.allows(subset)}

    def declaration(self, name):
        traits = {"V": self.valued, "hidden": self.hidden, "required": self.required,
                  "inherited": self.inherited}
        return " ".join(["option", name] + [word for word in traits if name in traits[word]])

    def save(self, example=None):
        lines = ["command tool"] + ["  " + self.declaration(name) for name in self.inherited]
        lines.append("  command sub")
        lines += ["    " + self.declaration(n) for n in self.options if n not in self.inherited]
        lines += [f"    {kind} {' '.join(names)}" for kind, names in self.rules]
        if example:
            lines.append("    example: " + shlex.join(example))
        with open("tool", "w") as file:
            file.write("\n".join(lines))

    def example(self, given, rng):
        words = ["tool", "sub"]
        for name in sorted(given):
            words.append(name[: rng.randint(3, len(name))] if rng.random() < 0.3 else name)
            if name in self.valued:
                words.append(rng.choice(VALUES))
        return words

    def accepts(self, words):
        longs = [name[2:] + "=" * (name in self.valued) for name in self.options]
        try:
            pairs, operands = getopt.gnu_getopt(words[2:], "", longs)
        except getopt.GetoptError:
            return False
        given = {name for name, _ in pairs}
        # getopt would take the next option as a forgotten value, which an example may not rely on.
        if any(value.startswith("-") for _, value in pairs):
            return False
        is_plain = not operands and len(given) == len(pairs) and given <= self.visible
        return is_plain and self.allows(given)


def readings(tokens):
    """Consumes tokens up to a closing bracket, and returns each list of options that they permit."""
    finished, current = [], [[]]
    while tokens and (token := tokens.pop(0)) not in "])":
        if token == "|":
            finished, current = finished + current, [[]]
            continue
        more = readings(tokens) + [[]] * (token == "[") if token in "[(" else [[token]]
        current = [a + b for a in current for b in more]
    return finished + current


def permitted(lines):
    found = [r for line in lines for r in readings(re.findall(r"[][()|]|--[\w-]+", line))]
    assert all(len(set(reading)) == len(reading) for reading in found)
    return {frozenset(reading) for reading in found}


def check_outputs(tool, allowed, example, width):
    assert permitted(output("usage", "tool", "sub").splitlines()) == allowed

    screen = output("screen", "tool", "sub", "--width", str(width))
    assert all(len(row) <= width for row in screen.splitlines())
    assert permitted(screen.split("\n\n")[1].split("tool sub")[1:]) == allowed
    assert set(re.findall(r"^  (--[\w-]+)", screen, re.M)) == tool.visible

    script = "tool() { printf '%s\\n' tool \"$@\"; }\n" + screen.split("Examples:\n")[1]
    assert subprocess.check_output(["sh", "-c", script], text=True).splitlines() == example

    shutil.rmtree("site", ignore_errors=True)
    output("pages", "tool", "--out", "site")
    with open("site/tool.sub.html") as file:
        page = file.read()
    assert permitted(re.findall(r"<pre>.*", page.split("<h2>")[1])) == allowed
    assert set(re.findall(r"<dt[^>]*><code>(--[\w-]+)", page)) == tool.visible
    for link in re.findall(r'href="([^"]*)"', page):
        assert f'id="{link[1:]}"' in page if link[0] == "#" else os.path.exists("site/" + link)

    rows = [row.split("\t") for row in output("completions", "tool").splitlines()]
    rows = [row for row in rows if row[0] == "tool sub" and row[2] == "option"]
    assert sorted(row[3] for row in rows) == sorted(tool.visible)
    for _, _, _, name, _, short, unless, _ in rows:
        companions = set().union(*(given for given in allowed if name in given)) - {name}
        assert set(unless.split()) == tool.visible - companions
        assert not short or [other for other in tool.options if other.startswith(short)] == [name]
    for text in screen, page:
        assert re.findall(r"abbreviation\s+([\w-]+)", text) == [row[5] for row in rows if row[5]]


def check(rng):
    """Returns whether the description was a good one."""
    tool = Tool(rng)
    allowed = tool.combinations(tool.visible)
    usable = set().union(*tool.combinations(tool.options))
    is_good = bool(allowed) and set().union(*allowed) == tool.visible and usable == set(tool.options)
    tool.save()
    assert run("validate", "tool").returncode == (0 if is_good else 1)
    if not is_good:
        return False

    for _ in range(3):
        example = tool.example(rng.sample(tool.options, rng.randint(0, 3)), rng)
        tool.save(example)
        assert run("validate", "tool").returncode == (0 if tool.accepts(example) else 1)

    while True:
        example = tool.example(rng.choice(sorted(map(sorted, allowed))), rng)
        if tool.accepts(example):
            break
    tool.save(example)
    check_outputs(tool, allowed, example, rng.randint(40, 100))
    return True


good = 0
for seed in range(300):
    try:
        good += check(random.Random(seed))
    except AssertionError:
        with open("tool") as description:
            print(f"seed {seed}:\n{description.read()}")
        raise
assert good > 150, f"only {good} descriptions were good, so little was tested"
