#!/usr/bin/env python3
"""Presses Tab in a real bash, and checks the words that the tool then receives."""
import os
import string

from terminal import BACKSPACE, CLEAR_LINE, LEFT, LIST_WORDS, Bash

ODD = [mark for mark in string.punctuation if mark != "|"]
ODD += ["é", "$HOME", "$(>ran)", "`>ran`", "a[$(>ran)]", "';>ran;'", "!!", "{a,b}", "\\\\", "''"]
DESCRIPTION = """command t
  option -t --to ADDRESS
  option --size SIZE=small|medium|mini
  option --at PLACE=host:80|host:9|me@home|k=v|x=|$v:a
  option --pair P=a$x|a"y
  option --secret hidden
  option --in FILE file
  option --out DIR folder
"""
DESCRIPTION += "".join(
    f"  option --begins{at} V={odd}z\n  option --has{at} V=a{odd}z\n  option --ends{at} V=a{odd}|b\n"
    for at, odd in enumerate(ODD)
)
REDIRECTIONS = [">log", "> 'a log'", "2>>log", "<notes.txt", ">|log", "<>log", "<<< x", "{fd}>log"]
ODD_NAMES = [odd for odd in ODD if odd not in "./"] + ["|", " ", "a\tb", "a\nb\n", "\udcff"]
FILES = ["notes.txt", "docs/one", "docs/.dot", "docs/new/x", "docs/old/x"]
FILES += ["case/Downloads/File", "case/Report1", "case/report2", "case/Été"]
FILES += ["case/Twin/a", "case/twin/b", "case/\u212a\u212ak1", "case/k\u212a\u212a2"]
FILES += ["my docs/a b", "a:b=c", "-x", "~/tilde"]
FILES += [f"odd/{at}/{name}" for at, name in enumerate(ODD_NAMES)]
FILES += [f"odd/in{at}/{name}/z" for at, name in enumerate(ODD_NAMES)]


def load(bash, description):
    bash.load(description)
    os.remove("tool")  # The script has to work without it.


def expect(bash, keys, *words):
    received = bash.received(keys)
    assert received == list(words), (keys, received, words)


def check_words(bash):
    for typed, word in [
        ("'Ann Lee'", "Ann Lee"),
        ('"Ann \\" Lee"', 'Ann " Lee'),
        ("Ann\\ Lée", "Ann Lée"),
        ("a=b:c", "a=b:c"),
        ("''", ""),
        ("$'a\\tb'", "a\tb"),
        ("$HOME", os.path.abspath("home")),
        ('"$(echo "a b")"', "a b"),
        ("`echo b`", "b"),
    ]:
        expect(bash, f"t --to {typed} --size=sm\t", "--to", word, "--size=small")
    expect(bash, "t --si\tsm\t--t\tx", "--size", "small", "--to", "x")
    expect(bash, "t '--si'=\"sm\tx", "--si=small", "x")
    expect(bash, "t '--si=sm\tx", "--si=small", "x")
    expect(bash, "t --size 's'm\t", "--size", "small")
    expect(bash, "t --size small'\tx", "--size", "small", "x")
    expect(bash, "t --at h\t8\t", "--at", "host:80")
    expect(bash, "t --at=me@h\t", "--at=me@home")
    expect(bash, "t --at=k=\t", "--at=k=v")
    expect(bash, "t --at x=\ty", "--at", "x=", "y")
    expect(bash, "t --at $v\t", "--at", "$v:a")
    expect(bash, "t --sec\t", "--sec")
    expect(bash, "true; A=1 t --si\t", "--size")
    expect(bash, f"t -té --size=sm --nope{LEFT * 7}\t", "-té", "--size=small", "--nope")
    expect(bash, f"t --size 'sm'{LEFT}\t", "--size", "small")
    assert bash.listed("t --size m") == ["medium", "mini"]
    assert bash.listed("t --at=host:") == ["host:80", "host:9"]


def check_odd_choices(bash):
    for quote in ["", "'", '"']:
        for at, odd in enumerate(ODD):
            expect(bash, f"t --begins{at}={quote}\tx", f"--begins{at}={odd}z", "x")
            expect(bash, f"t --has{at} {quote}a\tx", f"--has{at}", f"a{odd}z", "x")
            expect(bash, f"t --ends{at} {quote}a\tx", f"--ends{at}", f"a{odd}", "x")
        expect(bash, f"t --pair {quote}\t{quote} x", "--pair", "a", "x")

    # After a Tab that found nothing, the key that lists words inserts one if it's the only one.
    expect(bash, f"t --pair z\t{BACKSPACE}a\\${LIST_WORDS}", "--pair", "a$x")


def make_files():
    for path in FILES:
        os.makedirs(os.path.dirname(f"home/{path}"), exist_ok=True)
        open(f"home/{path}", "w").close()
    os.symlink("my docs", "home/link")
    os.symlink("nowhere", "home/broken")


def check_files(bash):
    expect(bash, "t --in no\t--out do\tx", "--in", "notes.txt", "--out", "docs/x")
    expect(bash, "t --in=my\t\tx", "--in=my docs/a b", "x")
    expect(bash, "t --in 'my\t\tx", "--in", "my docs/a b", "x")
    expect(bash, "t --in=a:\tx", "--in=a:b=c", "x")
    expect(bash, "t --out li\t --in br\tx", "--out", "link/", "--in", "broken", "x")
    expect(bash, "t --out docs/..\tmy\t", "--out", "docs/../my docs/")
    expect(bash, "t --in ~/my\t\t", "--in", os.path.abspath("home/my docs/a b"))
    expect(bash, "t --in ~/a:\t", "--in", os.path.abspath("home/a:b=c"))
    expect(bash, "t --in '~/\t", "--in", "~/tilde")
    expect(bash, "t --in=~/\t", "--in=~/tilde")
    expect(bash, "t --in -\t", "--in", "./-x")
    expect(bash, "t --in=-\t", "--in=-x")
    expect(bash, "t --out no\t --to no\t", "--out", "no", "--to", "no")
    expect(bash, "t --nope --in no\t", "--nope", "--in", "no")
    assert bash.listed("t --in docs/") == [".dot", "new/", "old/", "one"]
    assert bash.listed("t --out=docs/") == ["new/", "old/"]
    expect(bash, "t --in N\t --out '*\t'", "--in", "N", "--out", "*")
    assert bash.listed("t --to ") == []


def check_odd_files(bash):
    for quote in ["", "'", '"']:
        for at, name in enumerate(ODD_NAMES):
            expect(bash, f"t --in {quote}odd/{at}/\tx", "--in", f"odd/{at}/{name}", "x")
            expect(bash, f"t --in={quote}odd/in{at}/\t\tx", f"--in=odd/in{at}/{name}/z", "x")


def check_ignored_case(bash):
    bash.enter("bind 'set completion-ignore-case on'")
    expect(bash, "t --in case/dow\t\t", "--in", "case/Downloads/File")
    expect(bash, "t --out=case/dow\t", "--out=case/Downloads/")
    expect(bash, "t --in ~/NOT\t", "--in", os.path.abspath("home/notes.txt"))
    assert bash.line_after("t >NOT\t") == "t >notes.txt "
    assert bash.listed("t --in case/REP") == ["Report1", "report2"]
    expect(bash, "t --in case/rep\t", "--in", "case/report")
    expect(bash, "t --in case/éT\t", "--in", "case/Été")
    assert bash.listed("t --in case/tw", by="\t\t") == ["Twin/", "twin/"]
    expect(bash, "t --in case/kkk\t", "--in", "case/kkk")
    expect(bash, "t --in CASE/dow\t", "--in", "CASE/dow")
    expect(bash, "t --SI\t", "--SI")
    expect(bash, "t --size SM\t", "--size", "SM")
    expect(bash, "n A\t", "A")
    load(bash, "command m\n  option -a MODE=Fast|fair\n  option -A")
    assert bash.listed("m -", by="\t\t") == ["-A", "-a"]
    assert bash.listed("m -a ", by="\t\t") == ["Fast", "fair"]
    expect(bash, "m -a f\t", "-a", "fair")
    load(bash, "command e\n  option -a MODE=été|Étage")
    assert bash.line_after("e -a \t") == "e -a "
    bash.enter("bind 'set completion-ignore-case off'")
    expect(bash, "t --in case/dow\t", "--in", "case/dow")


def check_redirections(bash):
    for redirection in REDIRECTIONS:
        expect(bash, f"t {redirection} --si\tsm\t", "--size", "small")
        expect(bash, f"t --size {redirection} sm\t", "--size", "small")
    expect(bash, "t --to a>log --si\t", "--to", "a", "--size")
    expect(bash, "t --to '2'>log --si\t", "--to", "2", "--size")
    expect(bash, "t --to 2 >log --si\t", "--to", "2", "--size")
    expect(bash, "t --to '>' --si\t", "--to", ">", "--size")
    expect(bash, "t --to \\< --si\t", "--to", "<", "--size")
    for start in ["t <", "t > ", "t 2>>", "t >|", "t --nope >", "t --size <", "t --out>"]:
        assert bash.listed(start + "docs/o") == ["old/", "one"], start
    expect(bash, "t <my\t\tx", "x")
    expect(bash, "t < -\tx", "x")

    # Bash 5.2 takes this & for the end of the command, and so never passes such a line on.
    for redirection in ["2>&1", ">&2", "&>log", "&>>log", "<&-"]:
        line = f"t --size {redirection} sm"
        call = f"COMP_LINE='{line}' COMP_POINT={len(line)} _helpgen_complete_t t sm"
        assert bash.enter(call + '; echo "${COMPREPLY[@]}"').endswith("\nsmall\n"), line


def check_nothing_runs(bash):
    for trap in ["$(>ran)", "`>ran`", "a[$(>ran)]", "${x[$(>ran)]}", "<(>ran)", "$(>ran)/"]:
        for start in ["", "-", "--", "--to ", "--size ", "--size=", "--in ", "--in ~/", "--out=", ">"]:
            for word in [trap, f"'{trap}'", f'"{trap}"']:
                bash.enter(f"t {start}{word}\t --si\t{CLEAR_LINE}")


def check_hidden_choice(bash):
    load(bash, "command h\n  option -a\n  option -b hidden\n  option -c\n  one-of -a -b")
    expect(bash, "h -b \t", "-b", "-c")


def check_old_names(bash):
    options = ["--quiet --silent --hush", "--color --colour W=always|never", "--hush-not --loud"]
    load(bash, "\n  option ".join(["command r"] + options) + "\n  exclusive --silent --loud")
    assert bash.listed("r --") == ["--color", "--hush-not", "--quiet"]
    expect(bash, "r --sil\t", "--sil")
    expect(bash, "r --col\t", "--color")
    for typed in ["--col", "--colou", "--colour"]:
        expect(bash, f"r {typed}=a\t", f"{typed}=always")
        expect(bash, f"r {typed} n\t", typed, "never")
    for typed in ["--sil", "--silent", "--hush", "--lo"]:
        expect(bash, f"r {typed} \t", typed, "--color")
    for mistake in ["--hus", "--quiet --silent", "'--silent --hush'", "--silent=x", "'--s*'"]:
        assert bash.listed(f"r {mistake} --") == [], mistake


def check_command_names(bash):
    load(bash, "command n\n  command a\n    command b\n      option -x\n  command ab\n    option -y")
    expect(bash, "n a \t\t", "a", "b", "-x")
    expect(bash, "n ab \t", "ab", "-y")
    expect(bash, "n 'a b' \t", "a b")
    expect(bash, "n '' ab \t", "", "ab")


def check_tildes(bash):
    load(bash, "command c\n  option --cache DIR=~/.cache|/var/cache\n  option --path P=k=~/a:b|~:b")
    for typed in ["~", "~/", "~/.c", "~/.cache"]:
        expect(bash, f"c --cache {typed}\t", "--cache", "~/.cache")
    for typed in ["k=", "k=~/a", "k=\\~/a:", "'k=~/a:"]:
        expect(bash, f"c --path {typed}\t", "--path", "k=~/a:b")
    assert bash.line_after("c --path k=~/a:\t") == "c --path k=~/a:"
    expect(bash, "c --path ~:\t", "--path", "~:b")


def check_side_by_side(bash):
    tools = ["a-b", "a_b", "a.b", "a_hb"]
    for at, tool in enumerate(tools):
        load(bash, f"command {tool}\n  option --only{at}")
    for at, tool in enumerate(tools):
        expect(bash, f"{tool} \t", f"--only{at}")

    pair = ["command paths-x\n  option --size S=small|big\n  command send"]
    pair += ["command hx\n  option --in F file"]
    for descriptions in [pair, pair[::-1]]:
        for description in descriptions:
            load(bash, description)
        expect(bash, "paths-x s\t", "send")
        expect(bash, "paths-x n\t", "n")
        assert bash.listed("paths-x --size ") == ["big", "small"]
        expect(bash, "hx --in n\t", "--in", "notes.txt")


make_files()
ODD_SETTINGS = "set -uf; shopt -s nocasematch nocaseglob failglob extglob; IFS=a GLOBIGNORE='*'"
for settings in ["", ODD_SETTINGS]:
    with Bash("home") as bash:
        bash.enter(settings)
        load(bash, DESCRIPTION)
        check_side_by_side(bash)
        check_command_names(bash)
        check_hidden_choice(bash)
        check_old_names(bash)
        check_tildes(bash)
        before = bash.enter("shopt -p; set +o; echo ${!w@} ${!a@} ${!o@} $LC_ALL")
        check_words(bash)
        check_odd_choices(bash)
        check_files(bash)
        check_odd_files(bash)
        check_ignored_case(bash)
        check_redirections(bash)
        check_nothing_runs(bash)
        assert bash.enter("shopt -p; set +o; echo ${!w@} ${!a@} ${!o@} $LC_ALL") == before
assert not os.path.exists("home/ran")
