"""A scale and a pump controller on pseudo-terminals, and the built logger running against them."""
import fcntl
import os
import pty
import select
import struct
import subprocess
import tempfile
import threading

# These are Linux's. tcgetattr can't read a speed that was set as a plain number.
TCGETS2 = 0x802C542A
TIOCGEXCL = 0x80045440


class Rig:
    """Refrigerant flows with each request, so that no result depends on this machine's speed."""

    def __init__(self, unit_grams=10**9, grams_per_request=400):
        self.unit_grams = unit_grams
        self.grams_per_request = grams_per_request
        self.gross = 0
        self.valve = "CLOSED"
        self.is_scale_dead = False
        self.has_flowed = threading.Event()
        self.is_unit_empty = threading.Event()
        self.home = tempfile.mkdtemp(dir=".")
        self.terminals = {}
        self.scale = self.plug_in(self.answer_scale)
        self.pump = self.plug_in(self.answer_pump)

    def plug_in(self, answer):
        master, device = pty.openpty()

        def serve():
            for request in os.fdopen(master, "rb"):
                reply = answer(request.decode().strip())
                if reply:
                    os.write(master, f"{reply}\r\n".encode())

        threading.Thread(target=serve, daemon=True).start()
        self.terminals[os.ttyname(device)] = device
        return os.ttyname(device)

    def speed_of(self, path):
        return struct.unpack("40xI", fcntl.ioctl(self.terminals[path], TCGETS2, bytes(44)))[0]

    def is_exclusive(self, path):
        return any(fcntl.ioctl(self.terminals[path], TIOCGEXCL, bytes(4)))

    def answer_scale(self, request):
        assert request == "SI", request
        if self.valve == "OPEN":
            flow = min(self.grams_per_request, self.unit_grams)
            self.gross += flow
            self.unit_grams -= flow
            self.has_flowed.set()
            if self.unit_grams == 0:
                self.is_unit_empty.set()
        if not self.is_scale_dead:
            return f"S {'S' if self.valve == 'CLOSED' else 'D'} {self.gross / 1000:10.3f} kg"

    def answer_pump(self, request):
        assert request in ("OPEN", "CLOSE", "STATUS"), request
        if request == "OPEN":
            assert self.valve == "CLOSED"
            self.valve = "OPEN"
        elif request == "CLOSE":
            self.valve = "MOVING" if self.valve == "OPEN" else "CLOSED"
        return f"VALVE {self.valve}"


class Job:
    def __init__(self, rig, *arguments, stdout=subprocess.PIPE):
        self.rig = rig
        self.said = []
        self.process = subprocess.Popen(
            [os.environ["PROGRAM"], *arguments, "--scale", rig.scale, "--pump", rig.pump],
            env={"HOME": os.path.abspath(rig.home)},
            stdin=subprocess.PIPE, stdout=stdout, stderr=subprocess.PIPE, bufsize=0,
        )

    def wait_for_prompt(self):
        while True:
            assert select.select([self.process.stderr], [], [], 60)[0], self.said
            line = self.process.stderr.readline().decode()
            assert line, self.said
            self.said.append(line)
            if line.startswith("Connect a cylinder"):
                return

    def type(self, line):
        self.process.stdin.write(f"{line}\n".encode())

    def swap(self, label, gross):
        self.wait_for_prompt()
        assert self.rig.valve == "CLOSED"
        self.rig.gross = gross
        self.type(label)

    def finish(self):
        """Returns the exit code, the record and the messages."""
        code = self.process.wait(60)
        assert self.rig.valve == "CLOSED"
        record = self.process.stdout.read().decode() if self.process.stdout else ""
        return code, record, "".join(self.said) + self.process.stderr.read().decode()
