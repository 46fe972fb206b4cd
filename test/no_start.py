#!/usr/bin/env python3
"""Runs jobs that can't start, which may find the inlet open, through the built program."""
import fcntl
import json
import pathlib
import signal
import sys
import termios
import time

sys.dont_write_bytecode = True
from rig import Rig
from shop import Job, Shop


def a_job_that_cannot_start_closes_the_inlet():
    shop, rig = Shop(), Rig(unit_grams=400)
    job = shop.start(rig)
    job.swap("A1 12700 21600", 12_700)
    assert rig.has_flowed.wait(60)
    scale, rig.scale = rig.scale, "/dev/unplugged"

    # While the first job is filling, its controller is left alone.
    second = shop.start(rig, "--pump-baud", "2400", unit="CH-1", refrigerant="R-22").process
    assert second.wait(60) == 2 and rig.valve == "OPEN" and rig.speed_of(rig.pump) == 9600
    assert job.process.poll() is None
    job.process.kill()
    job.process.wait()
    fcntl.ioctl(rig.terminals[rig.pump], termios.TIOCNXCL)  # A real port's last close does this.

    def expect_closed(message, **options):
        rig.valve = "OPEN"
        code, record, said = shop.start(rig, **options).finish()
        assert code == 2 and record == "" and message in said and said.count("\n") == 1, said
        fcntl.ioctl(rig.terminals[rig.pump], termios.TIOCNXCL)

    expect_closed("can't open the scale at /dev/unplugged")
    rig.scale = rig.pump
    expect_closed(f"can't open the pump controller at {rig.pump}: it's busy")
    rig.scale = scale
    expect_closed("set HOME", settings={"HOME": ""})
    expect_closed("is a relative path", settings={"XDG_DATA_HOME": "data"})
    shop.register.write_text("nonsense")
    expect_closed("cylinders.json is damaged")
    assert len(json.loads(shop.logbook.read_text())["jobs"]) == 1


def it_raises_the_alarm_and_a_signal_does_not_stop_it():
    rig = Rig()
    rig.scale, rig.valve, rig.closes_to_lose = "/dev/unplugged", "OPEN", 10**6
    job = Shop().start(rig)
    job.wait_for("ALARM: the inlet hasn't reported closed")
    job.process.send_signal(signal.SIGINT)
    rig.closes_to_lose = 1
    code, record, said = job.finish()
    assert code == 2 and record == "" and "can't open the scale" in said, said


def it_says_so_if_the_inlet_never_closes():
    shop, rig = Shop(), Rig()
    rig.scale, rig.valve, rig.closes_to_lose = "/dev/unplugged", "OPEN", 10**6
    started = time.monotonic()
    job = shop.start(rig)
    job.wait_for("ALARM: the inlet hasn't reported closed")
    job.wait_for("THE INLET DID NOT REPORT CLOSED, and may still be open.")
    assert time.monotonic() - started >= 30
    job.wait_for("recovery-logger: can't open the scale")
    assert job.process.wait(60) == 2 and len(job.said) == 3, job.said
    assert job.process.stdout.read() == b"" and not shop.logbook.exists()


def a_second_job_cannot_use_the_same_devices():
    shop, rig = Shop(), Rig()
    job = shop.start(rig)
    job.wait_for_prompt()
    second = shop.start(rig, unit="CH-1", refrigerant="R-22")
    second.process.stdin.close()
    code, record, said = second.finish()
    assert code == 2 and record == "" and f"scale at {rig.scale}: it's busy" in said, said
    job.type("done")
    assert job.finish()[0] == 0


def a_register_that_depends_on_the_working_folder_is_refused():
    for name in ["XDG_DATA_HOME", "HOME"]:
        job = Shop().start(Rig(), settings={name: "data"})
        job.process.stdin.close()
        code, record, said = job.finish()
        assert code == 2 and record == "" and "is a relative path" in said, said
        assert not pathlib.Path("data").exists()


def only_a_serial_port_will_do():
    rig = Rig()
    rig.pump = "/dev/null"
    code, record, said = Shop().start(rig).finish()
    assert code == 2 and record == "" and "/dev/null: it isn't a serial port" in said, said


def a_wrong_command_line_touches_no_device():
    rig = Rig()
    rig.valve = "OPEN"
    for arguments in [["RTU-4", "R-448A"], ["RTU-4"], ["RTU-4", "R-410A", "--margin", "0"]]:
        assert Job(Shop(), rig, *arguments).process.wait(60) == 2 and rig.valve == "OPEN"


a_job_that_cannot_start_closes_the_inlet()
it_raises_the_alarm_and_a_signal_does_not_stop_it()
it_says_so_if_the_inlet_never_closes()
a_second_job_cannot_use_the_same_devices()
a_register_that_depends_on_the_working_folder_is_refused()
only_a_serial_port_will_do()
a_wrong_command_line_touches_no_device()
