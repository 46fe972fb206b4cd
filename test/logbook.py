#!/usr/bin/env python3
"""Keeps jobs in a logbook and reports from it, through the built program."""
import concurrent.futures
import fcntl
import json
import os
import pathlib
import re
import sys
import time

sys.dont_write_bytecode = True
from rig import Rig, ScriptedRig, Terminal
from shop import Shop, undated


def rig_with(grams):
    """A fill of an empty 21,600 g cylinder with R-410A ends at 17,500 g."""
    return Rig(unit_grams=grams, grams_per_request=3500)


def record_when_empty(job):
    code, record, said = job.finish_when_empty()
    assert code == 0, said
    return record


def run_three_jobs(shop):
    """Returns the first one's record. After it comes one that can't start, and so isn't kept."""
    job = shop.start(rig_with(21_500))
    job.swap("A1 12700 21600", 12_700)
    job.swap("A2 12700 21600", 12_700)
    first = record_when_empty(job)

    broken = Rig()
    broken.scale = "/dev/null"
    assert shop.start(broken, unit="RTU-9", refrigerant="R-22").finish()[0] == 2

    job = shop.start(rig_with(2431), unit="CH-1", refrigerant="R-134a")
    job.swap("B1 7600 11900", 7600)
    record_when_empty(job)
    job = shop.start(rig_with(1000), unit="rtu-4")
    job.swap("A2 12700 21600", 16_700)
    record_when_empty(job)
    return first


def three_jobs_are_kept():
    shop = Shop()
    assert shop.report("--history") == "No fills.\n" and os.listdir(shop.home) == []

    first = run_three_jobs(shop)
    assert first.startswith("Refrigerant recovery record\nJob:          1\nUnit:  "), first
    assert shop.report("--job", "1") == first
    assert shop.ask("--job", "4").returncode == 2
    history = shop.report("--history")
    assert undated(history) == """\
Job    Date        Unit   Refrigerant  Cylinder     Holds  Recovered
1      YYYY-MM-DD  RTU-4  R-410A       A1        17,500 g   17,500 g
1      YYYY-MM-DD  RTU-4  R-410A       A2         4,000 g    4,000 g
2      YYYY-MM-DD  CH-1   R-134a       B1         2,431 g    2,431 g
3      YYYY-MM-DD  rtu-4  R-410A       A2         5,000 g    1,000 g
Total                     R-410A                            22,500 g
Total                     R-134a                             2,431 g
""", history
    dates = re.findall(r"\d{4}-\d\d-\d\d", history)
    assert f"Started:      {dates[0]} " in first, first
    assert shop.report("--history", "--from", dates[0], "--to", dates[-1]) == history
    assert shop.history("--unit", "Rtu-4", "--cylinder", "a2") == [
        "1 RTU-4 R-410A A2 4,000 g 4,000 g",
        "3 rtu-4 R-410A A2 5,000 g 1,000 g",
        "Total R-410A 5,000 g",
    ]
    assert shop.report("--history", "--unit", "RTU") == "No fills.\n"
    assert shop.report("--history", "--from", "9999-01-08") == "No fills.\n"


def a_killed_job_is_kept():
    shop = Shop()
    run_three_jobs(shop)
    job = shop.start(rig_with(18_000), unit="RTU-5")
    job.swap("C1 12700 21600", 12_700)
    job.swap("C2 12700 21600", 12_700)
    assert job.rig.is_unit_empty.wait(60)
    running = shop.report("--job", "4")
    job.process.kill()
    job.process.wait()
    assert job.rig.valve == "OPEN" and shop.report("--job", "4") == running
    assert running.endswith("""Ended:        not finished

Cylinder      Tare  Water capacity     Limit     Holds  Recovered
C1        12,700 g        21,600 g  18,144 g  17,500 g   17,500 g
C2        12,700 g        21,600 g  18,144 g         ?          ?  NOT WEIGHED
Total                                                    17,500 g
"""), running
    c1 = "4 RTU-5 R-410A C1 17,500 g 17,500 g"
    assert shop.history("--unit", "RTU-5") == [
        c1, "4 RTU-5 R-410A C2 ? ? NOT WEIGHED", "Total R-410A 17,500 g INCOMPLETE",
    ]
    assert shop.history("--cylinder", "C1") == [c1, "Total R-410A 17,500 g"]

    # The next job follows on from it.
    job = shop.start(rig_with(500))
    job.swap("A2 12700 21600", 17_700)
    assert record_when_empty(job) == shop.report("--job", "5")
    assert shop.report("--job", "4") == running


def a_changed_label_has_to_be_scanned_twice():
    shop = Shop()
    run_three_jobs(shop)
    job = shop.start(rig_with(500), unit="RTU-6")
    for capacity in [216_000, 21_500]:
        job.swap(f"A2 12700 {capacity}", 17_700)
        job.wait_for(f"A2 can't be filled: its label says 12700 {capacity}, but it was 12700 21600")
    job.swap("A2 12700 21500", 17_700)
    job.wait_for("A2 may hold 18,060 g")
    record = record_when_empty(job)
    assert record.endswith(" 500 g\n\nCHECK: A2 was 12700 21600 in job 3.\n"), record
    assert shop.report("--job", "4") == record

    job = shop.start(rig_with(500), unit="RTU-6")
    job.swap("A2 12700 21600", 18_200)
    job.wait_for("A2 can't be filled")
    job.swap("A2 12700 21500", 18_200)
    assert "CHECK" not in record_when_empty(job)


def a_late_flag_is_kept_and_a_failed_logbook_stops_the_job():
    shop = Shop()
    run_three_jobs(shop)
    job = shop.start(rig_with(10**9), unit="RTU-7")
    job.swap("D1 12700 21600\nD1 12700 21600 R-22", 12_700)
    job.swap("E1 12700 21600", 12_700)
    job.wait_for_prompt()
    assert shop.history("--unit", "RTU-7")[:-1] == ["4 RTU-7 R-410A E1 17,500 g 17,500 g"]
    shop.logbook.write_text("nonsense")
    job.rig.gross = 12_700
    job.type("E2 12700 21600")
    code, record, said = job.finish()
    assert code == 1 and "logbook.json is damaged" in said and job.rig.gross == 12_700, said
    assert record.endswith("""UTC, the logbook couldn't be used

Cylinder      Tare  Water capacity     Limit     Holds  Recovered
E1        12,700 g        21,600 g  18,144 g  17,500 g   17,500 g
Total                                                    17,500 g

FLAGGED: D1 already holds R-22.
"""), record

    # The next job doesn't start, but it still closes an inlet that was left open.
    rig = Rig()
    rig.valve = "OPEN"
    code, record, said = shop.start(rig, unit="RTU-8").finish()
    assert code == 2 and record == "" and "logbook.json is damaged" in said, said
    assert shop.logbook.read_text() == "nonsense"


def an_ending_that_cannot_be_kept_fails_the_job():
    shop = Shop()
    job = shop.start(Rig())
    job.wait_for_prompt()
    shop.logbook.unlink()
    job.type("done")
    code, record, said = job.finish()
    reason = "finished by the technician, and the logbook couldn't be used"
    assert code == 1 and reason in record and reason in said and "no longer has job 1" in said, said


def a_busy_logbook_holds_up_neither_the_inlet_nor_a_report():
    shop = Shop()
    job = shop.start(rig_with(400))
    job.swap("A1 12700 21600", 12_700)
    assert job.rig.is_unit_empty.wait(60)
    lock = os.open(shop.folder, os.O_RDONLY)
    fcntl.flock(lock, fcntl.LOCK_EX)
    assert "NOT WEIGHED" in shop.report("--job", "1")
    job.type("done")
    assert job.rig.has_closed.wait(5)
    os.close(lock)
    code, record, said = job.finish()
    assert code == 0 and shop.report("--job", "1") == record, said
    with open("/dev/full", "w") as full:
        for report in [["--history"], ["--job", "1"]]:
            assert shop.ask(*report, stdout=full).returncode == 3


def a_weight_is_kept_while_the_terminal_is_paused():
    shop, terminal = Shop(), Terminal()
    job = shop.start(ScriptedRig(["D 13100"], ["S 13100"]), terminal=terminal)
    job.swap("A1 12700 21600", 12_700)
    assert job.rig.has_flowed.wait(60)
    terminal.pause()
    job.type("done")
    deadline = time.monotonic() + 20
    while shop.history()[-1] != "Total R-410A 400 g":
        assert time.monotonic() < deadline, shop.history()
        time.sleep(0.1)
    terminal.resume()
    assert job.finish()[0] == 0


def jobs_that_run_at_once_are_each_kept():
    shop = Shop()

    def run(number):
        job = shop.start(rig_with(100), unit=f"U{number}\t\udcff é")
        job.swap(f"C{number} 12700 21600", 12_700)
        return record_when_empty(job)

    with concurrent.futures.ThreadPoolExecutor(8) as pool:
        records = list(pool.map(run, range(8)))
    assert sorted(records) == [shop.report("--job", str(number)) for number in range(1, 9)]
    assert shop.history()[8:] == ["Total R-410A 800 g"]


def ten_thousand_jobs_do_not_delay_a_prompt(fills_each=10):
    shop = Shop()
    shop.folder.mkdir(parents=True)
    weighed = {"holds": 17_500, "recovered": 17_500, "is_confirmed": True}
    row = {"tare": 12_700, "water_capacity": 21_600, "limit": 18_144, "weighed": weighed}
    page = {
        "unit": "RTU-4", "refrigerant": "r410a", "started": "2027-01-07T08:00:00Z", "remarks": "",
        "ended": {"at": "2027-01-07T09:00:00Z", "reason": "finished by the technician"},
    }
    shop.logbook.write_text(json.dumps({"jobs": [
        {**page, "number": job, "rows": [{**row, "id": f"K{job}-{n}"} for n in range(fills_each)]}
        for job in range(1, 10_001)
    ]}))

    # This goes by the logger's processor time, so that a busy machine can't fail it.
    def seconds_used():
        stat = pathlib.Path(f"/proc/{job.process.pid}/stat").read_text()
        fields = stat.rpartition(")")[2].split()
        return (int(fields[11]) + int(fields[12])) / os.sysconf("SC_CLK_TCK")

    job = shop.start(rig_with(10**9))
    used = [0]
    for line, message in [
        (None, "Connect"),
        ("K1-0 12700 216000", "Connect"),
        ("K1-0 12700 21600", "K1-0 may hold"),
        (None, "Connect"),
    ]:
        if line:
            job.rig.gross = 12_700
            job.type(line)
        job.wait_for(message)
        used.append(seconds_used())
    assert all(later - earlier < 1 for earlier, later in zip(used, used[1:])), used
    job.type("done")
    code, record, said = job.finish()
    assert code == 0 and "12700 21600 in job 1." in said, said
    assert shop.report("--job", "10001") == record
    assert shop.history()[-1] == f"Total R-410A {17_500 * (10_000 * fills_each + 1):,} g"


three_jobs_are_kept()
a_killed_job_is_kept()
a_changed_label_has_to_be_scanned_twice()
a_late_flag_is_kept_and_a_failed_logbook_stops_the_job()
an_ending_that_cannot_be_kept_fails_the_job()
a_busy_logbook_holds_up_neither_the_inlet_nor_a_report()
a_weight_is_kept_while_the_terminal_is_paused()
jobs_that_run_at_once_are_each_kept()
ten_thousand_jobs_do_not_delay_a_prompt()
