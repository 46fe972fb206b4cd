#!/usr/bin/env python3
"""Runs whole jobs through the built program, over real serial lines."""
import json
import signal
import sys

sys.dont_write_bytecode = True
from rig import Rig, SlowRig, Terminal
from shop import Shop


def a_job_is_recorded_and_a_later_one_remembers_its_cylinders():
    shop = Shop()
    job = shop.start(Rig(unit_grams=21_500, grams_per_request=700))
    job.swap("C-17 12700 21600", 12_700)
    job.swap("C-9 12700 21600 R-22", 19_000)
    job.swap("C-18 12700 21600 R-410A", 15_000)
    code, record, said = job.finish_when_empty()
    assert code == 0, said
    assert record.endswith("""finished by the technician

Cylinder      Tare  Water capacity     Limit     Holds  Recovered
C-17      12,700 g        21,600 g  18,144 g  17,500 g   17,500 g
C-18      12,700 g        21,600 g  18,144 g   6,300 g    4,000 g
Total                                                    21,500 g

FLAGGED: C-9 already holds R-22.
"""), record

    # A later job remembers what C-17 was given.
    job = shop.start(Rig(), unit="CH-1", refrigerant="R-134a")
    job.swap("C-17 12700 21600", 12_700)
    code, record, said = job.finish_at_prompt()
    assert code == 0 and record.endswith("FLAGGED: C-17 already holds R-410A.\n"), record
    assert not job.rig.has_flowed.is_set()


def the_largest_cylinders_and_a_large_register():
    shop, rig = Shop(), Rig(unit_grams=10**12, grams_per_request=730_000_000)
    shop.folder.mkdir(parents=True)
    cylinders = {f"K{number}": "r22" for number in range(100_000)}
    flags = {f"F{number}": ["R-22", "R-448A"] for number in range(100_000)}
    shop.register.write_text(json.dumps({"cylinders": cylinders, "flags": flags}))
    job = shop.start(rig, unit="CH-1", refrigerant="R-32")
    job.swap("K7 1000 1000000000", 1000)
    for number in range(10):
        job.swap(f"C{number} 1000 1000000000", 1000)
    code, record, said = job.finish_at_prompt()
    assert code == 0, said
    assert record.endswith(" 7,300,000,000 g\n\nFLAGGED: K7 already holds R-22.\n"), record
    saved = json.loads(shop.register.read_text())
    assert len(saved["cylinders"]) == 100_010 and saved["flags"] == {**flags, "K7": ["R-22"]}


def the_margin_sets_where_the_inlet_closes():
    # The limit is 8,400 g, and the inlet closes at the first weight that reaches the cutoff.
    for options, cutoff, recovered in [
        ([], "12,980", "8,400"),
        (["--margin", "1"], "13,316", "8,400"),
        (["--margin", "20"], "11,720", "6,720"),
        (["--margin", "50"], "9,200", "4,200"),
    ]:
        job = Shop().start(Rig(grams_per_request=840), *options)
        job.swap("C1 5000 10000", 5000)
        code, record, said = job.finish_at_prompt()
        assert code == 0 and f"until the scale reads {cutoff} g." in said, said
        assert record.endswith(f" {recovered} g\n"), record


def an_overfill_stops_the_job():
    job = Shop().start(Rig(grams_per_request=3000))
    job.swap("C1 5000 10000", 5000)
    code, record, said = job.finish()
    assert code == 1 and "A CYLINDER IS OVER ITS LIMIT" in said, said
    assert said.count("Connect a cylinder") == 1, said
    assert "9,000 g  OVER LIMIT\n" in record, record


def start_filling(**options):
    job = Shop().start(Rig(unit_grams=400), **options)
    job.swap("C1 12700 21600", 12_700)
    assert job.rig.has_flowed.wait(60)
    return job


def a_signal_closes_the_inlet_and_prints_the_record():
    for kind in [signal.SIGINT, signal.SIGTERM, signal.SIGHUP, signal.SIGQUIT, signal.SIGTSTP]:
        job = start_filling()
        job.process.send_signal(kind)
        code, record, said = job.finish()
        assert code == 1 and ", interrupted\n" in record and record.endswith(" 400 g\n"), record


def a_silent_scale_closes_the_inlet():
    job = start_filling()
    job.rig.is_scale_dead = True
    code, record, said = job.finish()
    assert code == 1 and "the scale stopped giving weights" in said, said
    assert "UNCONFIRMED" in record, record


class StallingRig(Rig):
    """The controller obeys OPEN, but then stalls and misses all up to the first CLOSE."""

    is_stalled = False

    def answer_pump(self, request):
        if not self.is_stalled:
            answer = super().answer_pump(request)
            self.is_stalled = request == "OPEN"
            return None if self.is_stalled else answer
        if request == "CLOSE":
            self.is_stalled = False
            return "VALVE CLOSED"  # This answers OPEN, from before the valve had moved.


def a_late_answer_does_not_pass_for_a_closed_valve():
    job = Shop().start(StallingRig(unit_grams=400))
    job.swap("C1 12700 21600", 12_700)
    code, record, said = job.finish()
    assert code == 1 and "the pump controller stopped answering" in said, said
    assert record.endswith(" 400 g\n"), record


def a_paused_terminal_does_not_keep_the_inlet_open():
    terminal = Terminal()
    job = start_filling(terminal=terminal)
    terminal.pause()
    job.rig.closes_to_lose = 8  # That takes until after the alarm.
    job.type("done")
    has_closed = job.rig.has_closed.wait(25)
    terminal.resume()
    job.wait_for("ALARM")
    code, record, _ = job.finish()
    assert has_closed, "the valve wasn't told to close while the terminal was paused"
    assert code == 0 and record.endswith(" 400 g\n"), record


def run_later_job(shop, refrigerant, swaps):
    """Returns the record. A cylinder that's accepted takes 400 g."""
    rig = Rig(unit_grams=400)
    job = shop.start(rig, unit="CH-1", refrigerant=refrigerant)
    for label, gross in swaps:
        job.swap(label, gross)
        job.wait_for(label.split()[0])
    if "may hold" in job.said[-1]:
        assert rig.has_flowed.wait(60)
    job.type("done")
    code, record, said = job.finish()
    assert code == 0, said
    return record


def flags_are_remembered():
    shop = Shop()
    job = shop.start(Rig())
    job.swap("A1 12700 21600 R-22", 12_700)
    job.swap("B2 12700 21600 R-448A", 12_700)
    job.type("done")
    both = " 0 g\n\nFLAGGED: A1 already holds R-22.\nFLAGGED: B2 already holds R-448A.\n"
    assert job.finish()[1].endswith(both) and not job.rig.has_flowed.is_set()

    a1, b2 = "A1 12700 21600", "B2 12700 21600"
    record = run_later_job(shop, "R-410A", [(a1, 12_700)])
    assert record.endswith(" 0 g\n\nFLAGGED: A1 already holds R-22.\n"), record
    record = run_later_job(shop, "R-410A", [(a1, 12_700), (b2, 12_700)])
    assert record.endswith(both), record
    record = run_later_job(shop, "R-22", [(b2, 12_700), (a1, 15_000)])
    assert "20,563 g  2,700 g      400 g\n" in record, record
    assert record.endswith(" 400 g\n\nFLAGGED: B2 already holds R-448A.\n"), record


def a_cylinder_that_is_flagged_while_it_fills_is_never_filled_again():
    shop = Shop()
    job = shop.start_scripted(["D 14700"], ["S 14800"])
    job.type("A1 12700 21600 R-22")
    assert job.finish()[0] == 1
    for refrigerant, other in [("R-410A", "R-22"), ("R-22", "R-410A")]:
        record = run_later_job(shop, refrigerant, [("A1 12700 21600", 14_800)])
        assert record.endswith(f" 0 g\n\nFLAGGED: A1 already holds {other}.\n"), record


def a_signal_does_not_lose_the_flags_of_labels_that_are_waiting():
    labels = "A1 12700 21600 R-22\nB2 12700 21600 R-32"
    rig = SlowRig(starting=[labels, lambda job: job.process.send_signal(signal.SIGTERM)])
    job = Shop().start(rig)
    job.swap("A1 12700 21600", 12_700)
    code, record, said = job.finish()
    both = " 0 g\n\nFLAGGED: A1 already holds R-22.\nFLAGGED: B2 already holds R-32.\n"
    assert code == 1 and record.endswith(both) and not rig.has_flowed.is_set(), record


def a_record_that_cannot_be_written_goes_to_the_terminal():
    with open("/dev/full", "w") as full:
        job = start_filling(stdout=full)
    job.type("done")
    code, _, said = job.finish()
    assert code == 3 and "Refrigerant recovery record" in said, said


def each_line_is_set_to_its_speed_and_kept_from_others():
    rig = Rig()
    job = Shop().start(rig, "--scale-baud", "2400", "--pump-baud", "19200")
    job.wait_for_prompt()
    assert rig.speed_of(rig.scale) == 2400 and rig.speed_of(rig.pump) == 19200
    assert rig.is_exclusive(rig.scale) and rig.is_exclusive(rig.pump)
    job.type("done")
    assert job.finish()[0] == 0


a_job_is_recorded_and_a_later_one_remembers_its_cylinders()
the_largest_cylinders_and_a_large_register()
the_margin_sets_where_the_inlet_closes()
an_overfill_stops_the_job()
each_line_is_set_to_its_speed_and_kept_from_others()
a_signal_closes_the_inlet_and_prints_the_record()
a_silent_scale_closes_the_inlet()
a_late_answer_does_not_pass_for_a_closed_valve()
a_paused_terminal_does_not_keep_the_inlet_open()
a_record_that_cannot_be_written_goes_to_the_terminal()
flags_are_remembered()
a_cylinder_that_is_flagged_while_it_fills_is_never_filled_again()
a_signal_does_not_lose_the_flags_of_labels_that_are_waiting()
