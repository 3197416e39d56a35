"""A real interactive bash on a terminal, which has no programs on its PATH."""
import os
import pty
import re
import select
import shlex
import shutil
import signal

from program import save_script

# Tests type Tab as \t, and other keys by these names.
BACKSPACE = "\b"
LEFT = "\x02"  # Ctrl-B
CLEAR_LINE = "\x15"  # Ctrl-U
LIST_WORDS = "\x1b?"  # Alt-?, which does what a second Tab does
SHOW_LINE = "\x14"  # Ctrl-T, which is bound below


class Bash:
    def __init__(self, home):
        bash, home = shutil.which("bash"), os.path.abspath(home)
        self.pid, self.terminal = pty.fork()
        if self.pid == 0:
            os.chdir(home)
            settings = {"HOME": home, "PATH": "/nowhere", "TERM": "dumb", "LC_ALL": "C.UTF-8"}
            # Prompts are numbered, since readline may draw one several times.
            settings |= {"PS1": "<ready $lines>", "PROMPT_COMMAND": "((++lines))"}
            settings |= {"INPUTRC": "/dev/null", "HISTFILE": "", "COLUMNS": "2000"}
            os.execve(bash, ["bash", "--norc", "--noprofile", "-i"], settings)
        self.lines = 0
        self.screen()
        self.enter(r"""bind -x '"\C-t": printf "\1%s\2" "$READLINE_LINE"'""")

    def __enter__(self):
        return self

    def __exit__(self, *_):
        os.kill(self.pid, signal.SIGKILL)
        os.waitpid(self.pid, 0)
        os.close(self.terminal)

    def screen(self):
        """Returns what's shown up to the next line's prompt."""
        self.lines += 1
        shown, prompt = b"", b"<ready %d>" % self.lines
        while prompt not in shown:
            assert select.select([self.terminal], [], [], 30)[0], f"no prompt after {shown}"
            shown += os.read(self.terminal, 65536)
        return shown.partition(prompt)[0].decode(errors="surrogateescape").replace("\r\n", "\n")

    def enter(self, keys):
        os.write(self.terminal, os.fsencode(keys + "\n"))
        shown = self.screen()
        assert "bash:" not in shown, shown
        return shown

    def load(self, description):
        """Loads the description's script, and defines its tool as a function that shows its words."""
        save_script(description)
        tool = re.search(r"^ *(?:command|group) +([\w.-]+)", description, re.M)[1]
        script = shlex.quote(os.path.abspath("script"))
        self.enter(f"source {script}; {tool}() {{ printf '\\1%s\\2' \"$@\" > /dev/tty; }}")

    def received(self, keys):
        """Types the keys and Enter, and returns the words that the tool gets."""
        return [part.split("\2")[0] for part in self.enter(keys).split("\1")[1:]]

    def line_after(self, keys):
        """Returns the line that these keys leave, without running it."""
        return self.received(keys + SHOW_LINE + CLEAR_LINE)[0]

    def listed(self, keys, by=LIST_WORDS):
        """Returns the words that a second Tab would list after these keys, if there are any."""
        shown = self.enter(keys + by + CLEAR_LINE).split("<ready")[0]
        return shown.partition("\n")[2].split()
