#!/usr/bin/env python3
"""Gives the built program random descriptions, and judges only the text that comes out.

The judge shares nothing with the program. It takes what's allowed from model.py, reads the usage
notation itself, and passes the printed examples through a real shell.
"""
import collections
import html
import itertools
import os
import re
import shlex
import shutil
import subprocess

from model import draw_text
from program import for_each_tool, is_valid, output, tried


def readings(tokens):
    """Consumes tokens up to a closing bracket, and returns each list of words that they permit.

    What's followed by dots is given once or twice.
    """
    finished, current = [], [[]]
    while tokens and (token := tokens.pop(0)) not in "])":
        if token == "|":
            finished, current = finished + current, [[]]
            continue
        more = readings(tokens) + [[]] * (token == "[") if token in "[(" else [[token]]
        if tokens[:1] == ["..."]:
            tokens.pop(0)
            more += [a + b for a in more for b in more if a and b]
        current = [a + b for a in current for b in more]
    return finished + current


def permitted(line):
    """Returns each command line as its sorted options, each with its value, and its operands."""
    for words in readings(re.findall(r"[][()|]|\.\.\.|[^][()|. ]+", line)):
        pieces = re.findall(r"-\S+(?: (?!ARG)[A-Z]\S*)?|\S+", " ".join(words))
        options = sorted(piece for piece in pieces if piece[0] == "-")
        yield (*options, *(piece for piece in pieces if piece[0] != "-"))


def with_value(name, option):
    return f"{name} {option.value.name}" if option.value else name


def command_lines(command, allowed):
    """Returns what the description allows, in the same form as `permitted`."""
    for given, count in itertools.product(allowed, command.operand_counts()):
        operands = [command.argument_at(at).value.name for at in range(count)]
        once = [with_value(option.names[0], option) for option in given]
        again = [[[], [use]][: 1 + ("repeatable" in o.traits)] for o, use in zip(given, once)]
        for repeats in itertools.product(*again):
            yield (*sorted(sum(repeats, once)), *operands)


def check_usage(command, allowed):
    """Returns the command's usage lines, which permit all that's allowed and nothing else."""
    own_line = re.escape(command.title) + r"( [^a-z].*)?"
    lines = output("usage", "tool", *command.path[1:]).splitlines()
    lines = [line for line in lines if re.fullmatch(own_line, line)]
    tails = [line[len(command.title) :] for line in lines]
    if command.subcommands:
        assert tails.pop() == " COMMAND ..."
    found = {reading for tail in tails for reading in permitted(tail)}
    assert found == set(command_lines(command, allowed))
    tried["commands with split lines"] += len(tails) > 1
    return lines


def excluded_by(option, command, allowed):
    companions = set().union(*(given for given in allowed if option in given))
    return [other.name for other in command.visible() if other not in companions]


def value_notes(value):
    return ["one of " + ", ".join(value.choices)] if value and value.choices else []


def item_lists(command, allowed):
    """Returns the lists on a screen or a page by their headings, as (label, summary, notes)."""
    lists = collections.defaultdict(list)
    for sub in command.subcommands:
        lists["Commands"].append((sub.name, sub.summary, []))
    for argument in command.arguments:
        label = argument.value.name + "..." * ("repeatable" in argument.traits)
        notes = ["optional"] * ("optional" in argument.traits) + value_notes(argument.value)
        lists["Arguments"].append((label, argument.summary, notes))
    for option in command.visible():
        short, excluded = command.abbreviation(option), excluded_by(option, command, allowed)
        notes = ["also " + ", ".join(option.old_names)] * bool(option.old_names)
        notes += ["required"] * all(option in given for given in allowed)
        notes += ["repeatable"] * ("repeatable" in option.traits) + value_notes(option.value)
        notes += ["abbreviation " + short] * bool(short)
        notes += ["not with " + ", ".join(excluded)] * bool(excluded)
        heading = "Options" if option.owner == command else "Options from " + option.owner.title
        lists[heading].append((with_value(", ".join(option.names), option), option.summary, notes))
    return lists


def check_screen(command, usage, lists, width):
    """At any width, the screen has every word in order, and its examples can be pasted."""
    screen = output("screen", "tool", *command.path[1:], "--width", str(width))
    assert all(len(row) <= width for row in screen.splitlines()) or width < 40

    expected = [command.title] + ["-", command.summary] * bool(command.summary)
    expected += ["Usage:", *usage, *command.about]
    for heading, items in lists.items():
        expected.append(heading + ":")
        for label, summary, notes in items:
            expected += [label, summary] + [f"({'; '.join(notes)})"] * bool(notes)
    text, _, examples = screen.partition("Examples:\n")
    assert text.split() == " ".join(expected).split()

    blocks = examples.split("\n\n") if examples else []
    for block, (caption, example) in zip(blocks, command.examples, strict=True):
        assert " ".join(re.findall(r"^  # (.*)", block, re.M)) == caption
        script = re.sub(r"^  (?![ #])", 'printf "%s\\\\n" ', block, flags=re.M)
        passed = subprocess.check_output(["sh", "-c", script], text=True)
        assert passed.splitlines() == shlex.split(example)


def check_page(command, usage, lists, page):
    expected = [command.title, command.summary, "Usage", *usage]
    expected += ["Description"] * bool(command.about) + command.about
    for heading, items in lists.items():
        expected.append(heading)
        for label, summary, notes in items:
            expected += [label, summary, "; ".join(notes).replace("; not with", " not with")]
    expected += ["Examples"] * bool(command.examples) + list(map(" ".join, command.examples))
    text = html.unescape(re.sub("<[^>]*>", "", page.split("<body>")[1]))
    assert text.split() == " ".join(expected).split()


def value_rows(when, value, summary):
    return [[when, value.kind, word, "", "", "", summary] for word in value.choices or [value.name]]


def check_table(command, allowed, table):
    expected = [["first", "command", s.name, "", "", "", s.summary] for s in command.subcommands]
    for option in command.visible():
        unless = [option.name] * ("repeatable" not in option.traits)
        unless += excluded_by(option, command, allowed)
        spellings = [option.name, option.letter, command.abbreviation(option)]
        expected.append(["any", "option", *spellings, " ".join(unless), option.summary])
        expected += value_rows(option.name, option.value, option.summary) if option.value else []
    for at, argument in enumerate(command.arguments):
        when = str(at + 1) + "+" * ("repeatable" in argument.traits)
        expected += value_rows(when, argument.value, argument.summary)
    assert [row[1:] for row in table if row[0] == command.title] == expected


def check_links(command, pages):
    """Each link leads to the option or the command that it names, and none is left out."""
    page = pages[command.title]
    expected = [(above.name, above.title) for above in command.lineage[:-1]]
    expected += [(sub.name, sub.title) for sub in command.subcommands]
    owners = dict.fromkeys(option.owner for option in command.visible())
    expected += [(owner.title, owner.title) for owner in owners if owner != command]

    found = []
    for link, label in re.findall(r'<a href="([^"]*)">(?:<code>)?([^<]*)', page):
        if link[0] == "#":
            [term] = re.findall(f'id="{link[1:]}"><code>([^<]*)', page)
            assert label in term.replace(",", " ").split()
        else:
            found.append((label, read_page(link)[0]))
    assert found == expected


def read_page(name):
    with open("site/" + name) as file:
        page = file.read()
    return re.search("<title>(.*)</title>", page)[1], page


def check(tool, rng):
    for command in tool.tree():
        for _ in range(0 if command.is_group else rng.randint(1, 2)):
            caption = draw_text(rng).replace(":", "")
            command.examples.append((caption, shlex.join(command.valid_example(rng))))

    assert is_valid(tool.text(rng))
    shutil.rmtree("site", ignore_errors=True)
    output("pages", "tool", "--out", "site")
    pages = dict(read_page(name) for name in os.listdir("site"))
    assert sorted(pages) == sorted(command.title for command in tool.tree())
    table = [row.split("\t") for row in output("completions", "tool").splitlines()]
    for command in tool.tree():
        allowed = [] if command.is_group else command.combinations(command.visible())
        usage, lists = check_usage(command, allowed), item_lists(command, allowed)
        for width in rng.randint(1, 39), rng.randint(40, 100):
            check_screen(command, usage, lists, width)
        check_page(command, usage, lists, pages[command.title])
        check_links(command, pages)
        check_table(command, allowed, table)
        values = [item.value for item in command.visible() + command.arguments if item.value]
        tried["placeholders with a ="] += any("=" in value.name for value in values)
        tried["files and folders"] += any(value.marks for value in values)
        tried["old names"] += any(option.old_names for option in command.visible())
        tried["groups"] += command.is_group
        tried["commands four deep"] += len(command.path) >= 4
        tried["rules from two levels up that still have three options"] += any(
            len(set(members) & set(command.visible())) >= 3
            for above in command.lineage[:-2]
            for _, members in above.rules
        )


for_each_tool(check)
