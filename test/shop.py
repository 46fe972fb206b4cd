"""Runs the built logger against a rig, as a technician would."""
import fcntl
import os
import pathlib
import re
import select
import subprocess
import tempfile
import termios

from rig import ScriptedRig


def take_terminal():
    fcntl.ioctl(0, termios.TIOCSCTTY, 0)


class Job:
    """`terminal` shows its messages. `keyboard` is a Terminal whose keys can send it signals."""

    def __init__(self, shop, rig, *arguments, stdout=subprocess.PIPE, terminal=None, keyboard=None,
                 settings=None):
        self.rig = rig
        self.said = []
        self.process = subprocess.Popen(
            [os.environ["PROGRAM"], *arguments, "--scale", rig.scale, "--pump", rig.pump],
            env={"HOME": shop.home, **(settings or {})},
            stdin=keyboard.device if keyboard else subprocess.PIPE, stdout=stdout, bufsize=0,
            stderr=terminal.device if terminal else subprocess.PIPE,
            start_new_session=bool(keyboard), preexec_fn=take_terminal if keyboard else None,
        )
        self.input = keyboard.screen if keyboard else self.process.stdin
        self.messages = terminal.screen if terminal else self.process.stderr

    def wait_for_prompt(self):
        self.wait_for("Connect a cylinder")

    def wait_for(self, start):
        while True:
            assert select.select([self.messages], [], [], 60)[0], self.said
            line = self.messages.readline().decode()
            assert line, self.said
            self.said.append(line)
            if line.startswith(start):
                return

    def type(self, line):
        self.press(f"{line}\n")

    def press(self, keys):
        os.write(self.input.fileno(), keys.encode())

    def swap(self, label, gross):
        self.wait_for_prompt()
        assert self.rig.valve == "CLOSED"
        self.rig.gross = gross
        self.type(label)

    def expect_refusal(self, label, gross, reason):
        cylinder = label.split()[0]
        self.swap(label, gross)
        self.wait_for(f"{cylinder} ")
        assert self.said[-1].startswith(f"{cylinder} can't be filled: {reason}"), self.said

    def begin_fill(self, label, gross, end, is_knocked=False):
        """Starts a fill on a SteppedRig. Returns the line that announced it, once it's flowing."""
        self.wait_for_prompt()
        self.rig.gross, self.rig.end, self.rig.has_knock = gross, end, is_knocked
        self.rig.has_flowed.clear()
        self.type(label)
        self.wait_for(f"{label.split()[0].upper()} may hold")
        assert self.rig.has_flowed.wait(60), self.said
        return self.said[-1]

    def finish(self):
        """Returns the exit code, the record and the messages."""
        code = self.process.wait(60)
        assert self.rig.valve == "CLOSED"
        record = self.process.stdout.read().decode() if self.process.stdout else ""
        unread = self.process.stderr.read().decode() if self.process.stderr else ""
        return code, record, "".join(self.said) + unread

    def finish_at_prompt(self):
        self.wait_for_prompt()
        self.type("done")
        return self.finish()

    def finish_when_empty(self):
        assert self.rig.is_unit_empty.wait(60), self.said
        self.type("done")
        return self.finish()


class Shop:
    """One user's register and logbook."""

    def __init__(self):
        self.home = os.path.abspath(tempfile.mkdtemp(dir="."))
        self.folder = pathlib.Path(self.home, ".local/share/recovery-logger")
        self.register = self.folder / "cylinders.json"
        self.logbook = self.folder / "logbook.json"

    def start(self, rig, *options, unit="RTU-4", refrigerant="R-410A", **surroundings):
        rig.job = Job(self, rig, unit, refrigerant, *options, **surroundings)
        return rig.job

    def start_scripted(self, filling, settling, *options):
        """Starts to fill A1, and returns once the scale has given all the readings in `filling`."""
        job = self.start(ScriptedRig(filling, settling), *options)
        job.swap("A1 12700 21600", 12_700)
        assert job.rig.has_given_last.wait(20), job.rig.read_while_open
        return job

    def ask(self, *arguments, stdout=subprocess.PIPE):
        return subprocess.run(
            [os.environ["PROGRAM"], *arguments],
            env={"HOME": self.home}, stdout=stdout, stderr=subprocess.PIPE, text=True, timeout=60,
        )

    def report(self, *arguments):
        result = self.ask(*arguments)
        assert result.returncode == 0 and result.stderr == "", result
        return result.stdout

    def history(self, *filters):
        """The lines below the heading, without their dates or padding."""
        lines = undated(self.report("--history", *filters)).splitlines()[1:]
        return [" ".join(line.replace("YYYY-MM-DD", "").split()) for line in lines]


def undated(text):
    return re.sub(r"\d{4}-\d\d-\d\d", "YYYY-MM-DD", text)
