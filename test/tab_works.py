#!/usr/bin/env python3
"""Presses Tab in a real bash, and checks the words that the tool then receives."""
import os
import string

from program import output
from terminal import Bash

LEFT = "\x02"
ODD = [mark for mark in string.punctuation if mark != "|"]
ODD += ["é", "$HOME", "$(>ran)", "`>ran`", "a[$(>ran)]", "';>ran;'", "!!", "{a,b}", "\\\\", "''"]
DESCRIPTION = """command t
  option -t --to ADDRESS
  option --size SIZE=small|medium|mini
  option --at PLACE=host:80|host:9|me@home|k=v|x=|$v:a
  option --pair P=a$x|a"y
  option --secret hidden
"""
DESCRIPTION += "".join(
    f"  option --begins{at} V={odd}z\n  option --has{at} V=a{odd}z\n  option --ends{at} V=a{odd}|b\n"
    for at, odd in enumerate(ODD)
)


def load(bash, description):
    with open("tool", "w") as file:
        file.write(description)
    with open("script", "w") as file:
        file.write(output("bash", "tool"))
    os.remove("tool")
    bash.load("../script", description.split()[1])


def expect(bash, keys, *words):
    received = bash.received(keys)
    assert received == list(words), (keys, received, words)


def check_words(bash):
    for typed, word in [
        ("'Ann Lee'", "Ann Lee"),
        ('"Ann \\" Lee"', 'Ann " Lee'),
        ("Ann\\ Lée", "Ann Lée"),
        ("a=b:c", "a=b:c"),
        ("''", ""),
        ("$'a\\tb'", "a\tb"),
        ("$HOME", os.path.abspath("home")),
        ('"$(echo "a b")"', "a b"),
        ("`echo b`", "b"),
    ]:
        expect(bash, f"t --to {typed} --size=sm\t", "--to", word, "--size=small")
    expect(bash, "t --si\tsm\t--t\tx", "--size", "small", "--to", "x")
    expect(bash, "t '--si'=\"sm\tx", "--si=small", "x")
    expect(bash, "t '--si=sm\tx", "--si=small", "x")
    expect(bash, "t --size 's'm\t", "--size", "small")
    expect(bash, "t --at h\t8\t", "--at", "host:80")
    expect(bash, "t --at=me@h\t", "--at=me@home")
    expect(bash, "t --at=k=\t", "--at=k=v")
    expect(bash, "t --at x=\ty", "--at", "x=", "y")
    expect(bash, "t --at $v\t", "--at", "$v:a")
    expect(bash, "t --sec\t", "--sec")
    expect(bash, "true; A=1 t --si\t", "--size")
    expect(bash, f"t -té --size=sm --nope{LEFT * 7}\t", "-té", "--size=small", "--nope")
    expect(bash, f"t --size 'sm'{LEFT}\t", "--size", "small")
    assert bash.listed("t --size m") == ["medium", "mini"]
    assert bash.listed("t --at=host:") == ["host:80", "host:9"]


def check_odd_choices(bash):
    for quote in ["", "'", '"']:
        for at, odd in enumerate(ODD):
            expect(bash, f"t --begins{at}={quote}\tx", f"--begins{at}={odd}z", "x")
            expect(bash, f"t --has{at} {quote}a\tx", f"--has{at}", f"a{odd}z", "x")
            expect(bash, f"t --ends{at} {quote}a\tx", f"--ends{at}", f"a{odd}", "x")
        expect(bash, f"t --pair {quote}\t{quote} x", "--pair", "a", "x")


def check_nothing_runs(bash):
    for trap in ["$(>ran)", "`>ran`", "a[$(>ran)]", "${x[$(>ran)]}", "<(>ran)", "$(>ran)/"]:
        for start in ["", "-", "--", "--to ", "--size ", "--size="]:
            for word in [trap, f"'{trap}'", f'"{trap}"']:
                bash.enter(f"t {start}{word}\t --si\t\x15")


def check_side_by_side(bash):
    tools = ["a-b", "a_b", "a.b", "a_hb"]
    for at, tool in enumerate(tools):
        load(bash, f"command {tool}\n  option --only{at}")
    for at, tool in enumerate(tools):
        expect(bash, f"{tool} \t", f"--only{at}")


os.mkdir("home")
ODD_SETTINGS = "set -uf; shopt -s nocasematch nocaseglob failglob extglob; IFS=a GLOBIGNORE='*'"
for settings in ["", ODD_SETTINGS]:
    with Bash("home") as bash:
        bash.enter(settings)
        load(bash, DESCRIPTION)
        check_side_by_side(bash)
        before = bash.enter("shopt -p; set +o; echo ${!w@} ${!a@} ${!o@} $LC_ALL")
        check_words(bash)
        check_odd_choices(bash)
        check_nothing_runs(bash)
        assert bash.enter("shopt -p; set +o; echo ${!w@} ${!a@} ${!o@} $LC_ALL") == before
assert not os.path.exists("home/ran")
