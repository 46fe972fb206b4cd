#!/usr/bin/env python3
"""Stops jobs with the keys of a real terminal, which a pipe doesn't have."""
import concurrent.futures
import itertools
import os
import signal
import subprocess
import sys
import termios

sys.dont_write_bytecode = True
from rig import SlowRig, Terminal
from shop import Shop, take_terminal

LABEL = "A1 12700 21600"
CTRL_C, CTRL_Z, CTRL_BACKSLASH, CTRL_D = "\x03", "\x1a", "\x1c", "\x04"


def press(key):
    return lambda job: job.press(key)


def scan_a1(shop, keyboard, **steps):
    """A1 is filled to 30,200 g, unless a step prevents it."""
    job = shop.start(SlowRig(**steps), keyboard=keyboard)
    job.rig.end = 30_200
    job.swap(LABEL, 12_700)
    return job


def ctrl_c_does_not_lose_a_flag():
    shop = Shop()
    job = scan_a1(shop, Terminal(), starting=[f"{LABEL} R-22", press(CTRL_C)])
    code, record, _ = job.finish()
    assert code == 1 and record.endswith(" 0 g\n\nFLAGGED: A1 already holds R-22.\n"), record
    assert job.rig.openings == 0

    job = shop.start(SlowRig())
    job.expect_refusal(LABEL, 12_700, "it already holds R-22")
    job.type("done")
    assert job.finish()[0] == 0


def each_key_does_as_kill_does(stage, line):
    def ended_by(stop):
        """The exit code, and the record from its reason on."""
        code, record, _ = scan_a1(Shop(), Terminal(), **{stage: [line, stop]}).finish()
        return code, record.partition("UTC, ")[2]

    expected = ended_by(lambda job: job.process.send_signal(signal.SIGINT))
    assert expected[0] == 1 and ("FLAGGED" in expected[1]) == ("R-22" in line), expected
    for key in [CTRL_C, CTRL_Z, CTRL_BACKSLASH]:
        seen = ended_by(press(key))
        assert seen == expected, (stage, line, key, seen, expected)


def a_correction_counts_after_ctrl_d():
    steps = [press(CTRL_D), press(CTRL_D), press(CTRL_D), "A1 12700 10000"]
    code, record, _ = scan_a1(Shop(), Terminal(), closing=steps).finish()
    assert code == 1 and "CHECK: A1 12700 10000 was scanned while A1" in record, record


def the_terminal_is_left_as_it_was_found(local_modes, last_key):
    shop, keyboard = Shop(), Terminal()
    found = termios.tcgetattr(keyboard.device)
    found[3] ^= local_modes
    termios.tcsetattr(keyboard.device, termios.TCSANOW, found)
    assert scan_a1(shop, keyboard, closing=[press(last_key)]).finish()[0] == (last_key != "done\n")
    assert termios.tcgetattr(keyboard.device) == found

    shop.logbook.write_text("nonsense")
    assert shop.start(SlowRig(), keyboard=keyboard).finish()[0] == 2
    assert termios.tcgetattr(keyboard.device) == found


def a_job_in_the_background_still_closes_the_inlet():
    shop, rig, keyboard = Shop(), SlowRig(), Terminal()
    rig.valve = "OPEN"
    rig.has_flowed.set()
    found = termios.tcgetattr(keyboard.device)
    command = [os.environ["PROGRAM"], "RTU-4", "R-410A", "--scale", rig.scale, "--pump", rig.pump]
    shell = subprocess.Popen(
        ["/bin/sh", "-mc", '"$@" & read line; kill -KILL $!', "sh", *command],
        env={"HOME": shop.home}, start_new_session=True, preexec_fn=take_terminal,
        stdin=keyboard.device, stdout=keyboard.device, stderr=keyboard.device,
    )
    has_closed = rig.has_closed.wait(20)
    os.write(keyboard.screen.fileno(), b"\n")
    shell.wait(60)
    assert has_closed and termios.tcgetattr(keyboard.device) == found


def try_each(test, *choices):
    with concurrent.futures.ThreadPoolExecutor(4) as pool:
        list(pool.map(lambda chosen: test(*chosen), itertools.product(*choices)))


try_each(
    each_key_does_as_kill_does,
    ["starting", "closing", "settling"],
    [f"{LABEL} R-22", "B1 12700 21600 R-22", "A1 12700 10000"],
)
try_each(
    the_terminal_is_left_as_it_was_found, [0, termios.NOFLSH, termios.ECHO], ["done\n", CTRL_C],
)
ctrl_c_does_not_lose_a_flag()
a_correction_counts_after_ctrl_d()
a_job_in_the_background_still_closes_the_inlet()
