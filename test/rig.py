"""A scale and a pump controller on pseudo-terminals, and a terminal."""
import fcntl
import os
import pty
import struct
import termios
import threading

# These are Linux's. tcgetattr can't read a speed that was set as a plain number.
TCGETS2 = 0x802C542A
TIOCGEXCL = 0x80045440


class Rig:
    """Refrigerant flows with each request, so that no result depends on this machine's speed."""

    def __init__(self, unit_grams=10**9, grams_per_request=400):
        self.unit_grams = unit_grams
        self.grams_per_request = grams_per_request
        self.gross = 0
        self.valve = "CLOSED"
        self.is_scale_dead = False
        self.closes_to_lose = 0
        self.has_closed = threading.Event()  # Set once the valve has closed after a flow.
        self.has_flowed = threading.Event()
        self.is_unit_empty = threading.Event()
        self.job = None  # It's the job that was last started on this rig.
        self.terminals = {}
        self.scale = self.plug_in(self.answer_scale)
        self.pump = self.plug_in(self.answer_pump)

    def plug_in(self, answer):
        master, device = pty.openpty()

        def serve():
            for request in os.fdopen(master, "rb"):
                reply = answer(request.decode().strip())
                if reply:
                    os.write(master, f"{reply}\r\n".encode())

        threading.Thread(target=serve, daemon=True).start()
        self.terminals[os.ttyname(device)] = device
        return os.ttyname(device)

    def speed_of(self, path):
        return struct.unpack("40xI", fcntl.ioctl(self.terminals[path], TCGETS2, bytes(44)))[0]

    def is_exclusive(self, path):
        return any(fcntl.ioctl(self.terminals[path], TIOCGEXCL, bytes(4)))

    def answer_scale(self, request):
        assert request == "SI", request
        if self.valve == "OPEN":
            flow = min(self.grams_per_request, self.unit_grams)
            self.gross += flow
            self.unit_grams -= flow
            self.has_flowed.set()
            if self.unit_grams == 0:
                self.is_unit_empty.set()
        if not self.is_scale_dead:
            return f"S {'S' if self.valve == 'CLOSED' else 'D'} {self.gross / 1000:10.3f} kg"

    def answer_pump(self, request):
        assert request in ("OPEN", "CLOSE", "STATUS"), request
        if request == "CLOSE" and self.closes_to_lose > 0:
            self.closes_to_lose -= 1
            return None
        if request == "OPEN":
            assert self.valve == "CLOSED"
            self.valve = "OPEN"
        elif request == "CLOSE":
            self.valve = "MOVING" if self.valve == "OPEN" else "CLOSED"
            if self.valve == "CLOSED" and self.has_flowed.is_set():
                self.has_closed.set()
        return f"VALVE {self.valve}"


class ScriptedRig(Rig):
    """The scale gives one list of readings while the inlet is open, and another once it has closed.

    A reading is such as "D 12800", or "S 12800" if it's steady. Each list's last one is repeated.
    """

    def __init__(self, filling, settling):
        super().__init__()
        self.filling, self.settling = filling, settling
        self.read_while_open = []
        self.has_given_last = threading.Event()  # Set by the last reading of `filling`.

    def answer_scale(self, request):
        if self.valve == "CLOSED" and not self.has_flowed.is_set():
            return super().answer_scale(request)
        readings = self.settling if self.valve == "CLOSED" else self.filling
        is_last = len(readings) == 1
        reading = readings[0] if is_last else readings.pop(0)
        if self.valve != "CLOSED":
            self.read_while_open.append(reading)
            self.has_flowed.set()
            if is_last:
                self.has_given_last.set()
        return f"S {reading} g"


class SteppedRig(Rig):
    """Each fill goes straight to `end`, and stays there. A knock is one reading of 45,000 g."""

    def __init__(self):
        super().__init__()
        self.end = 0
        self.has_knock = False
        self.openings = 0

    def answer_scale(self, request):
        if self.valve != "OPEN":
            return super().answer_scale(request)
        if self.gross == self.end and self.has_knock:
            self.has_knock = False
            return "S D 45000 g"
        self.gross = self.end
        self.has_flowed.set()
        return f"S D {self.gross} g"

    def answer_pump(self, request):
        self.openings += request == "OPEN"
        return super().answer_pump(request)


class SlowRig(SteppedRig):
    """The first weighing, the valve's closing and the final weighing last while steps are taken.

    A step is a line to type or a function to call with the job. One is taken at each request. The
    one that's `as_it_closes` is taken just before the valve reports closed, and doesn't delay that.
    """

    def __init__(self, starting=(), closing=(), as_it_closes=(), settling=()):
        super().__init__()
        self.starting, self.closing = list(starting), list(closing)
        self.as_it_closes, self.settling = list(as_it_closes), list(settling)

    def take_step(self, steps):
        step = steps.pop(0)
        step(self.job) if callable(step) else self.job.type(step)

    def answer_scale(self, request):
        steps = self.settling if self.has_closed.is_set() else self.starting
        if self.valve != "CLOSED" or not steps:
            return super().answer_scale(request)
        self.take_step(steps)
        return f"S D {self.gross} g"

    def answer_pump(self, request):
        if self.valve == "MOVING" and self.closing:
            self.take_step(self.closing)
            return "VALVE MOVING"
        if self.valve == "MOVING" and self.as_it_closes:
            self.take_step(self.as_it_closes)
        return super().answer_pump(request)


class Terminal:
    """A screen for the logger's messages, which can be paused as Ctrl-S does."""

    def __init__(self):
        master, self.device = pty.openpty()
        self.screen = os.fdopen(master, "rb", buffering=0)

    def pause(self):
        termios.tcflow(self.device, termios.TCOOFF)

    def resume(self):
        termios.tcflow(self.device, termios.TCOON)
