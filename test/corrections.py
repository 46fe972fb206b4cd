#!/usr/bin/env python3
"""Corrects a cylinder's label during and after its fill, through the built program."""
import signal
import sys

sys.dont_write_bytecode = True
from rig import SlowRig
from shop import Shop

WRONG, RIGHT = "A1 12700 21600", "A1 12700 10000"
WAS_WRONG = "CHECK: A1 was 12700 21600 in job 1."
WAS_SCANNED = f"CHECK: {RIGHT} was scanned while A1 was filling."


def expect_wrong_refused(job, gross):
    job.expect_refusal(WRONG, gross, "its label says 12700 21600, but it was 12700 10000 in job 1")


def expect_right_refused(job, gross):
    job.expect_refusal(RIGHT, gross, "its label says 12700 10000, but it was 12700 21600 in job 1")


def expect_end(job, expected_code, *remarks):
    """Returns the record."""
    code, record, said = job.finish()
    assert code == expected_code, said
    assert [line for line in record.splitlines() if line.startswith(("CHECK", "FLAGGED"))] == [
        *remarks
    ], record
    return record


def expect_done(job, *remarks):
    job.wait_for_prompt()
    job.type("done")
    return expect_end(job, 0, *remarks)


def a_correction_closes_the_inlet_and_ends_the_job():
    for label, flag in [
        ("A1 12700 10000", ""),
        ("A1 12700 21600 R-22", "FLAGGED: A1 already holds R-22.\n"),
    ]:
        job = Shop().start_scripted(["D 14700"], ["S 14800"])
        job.type(label)
        assert job.rig.has_closed.wait(20), "the inlet was kept open"
        code, record, said = job.finish()
        assert code == 1 and "stopped: a different label was scanned during a fill" in said, said
        assert "18,144 g  2,100 g    2,100 g\n" in record, record
        check = f"CHECK: {label} was scanned while A1 was filling.\n"
        assert record.endswith(f" 2,100 g\n\n{check}{flag}"), record


def a_correction_counts_until_the_valve_reports_closed():
    job = Shop().start(SlowRig(as_it_closes=[f"hello\n{RIGHT}"]))
    job.begin_fill(WRONG, 12_700, 30_700)
    expect_end(job, 1, WAS_SCANNED)


def other_scans_do_not_stop_a_fill():
    job = Shop().start_scripted(["S 15700"], ["S 15700"])
    for scan in ["a1 12700 21600", "A1 12700 21600 R-410A", "hello", "done"]:
        job.type(scan)
    code, record, said = job.finish()
    assert code == 0 and record.endswith(" 3,000 g\n") and "CHECK" not in record, record


def correct_after_a_knock(shop, gross):
    job = shop.start(SlowRig())
    job.begin_fill(WRONG, 12_700, gross, is_knocked=True)
    expect_right_refused(job, gross)
    job.expect_refusal(RIGHT, gross, f"it holds {gross - 12_700:,} g, and its limit is 8,400 g")
    return job


def a_correction_that_shows_an_overfill_stops_the_job():
    for gross, held in [(21_101, "8,401 g"), (22_700, "10,000 g")]:
        shop = Shop()
        over = f"CHECK: {RIGHT} holds {held}, over its limit of 8,400 g."
        record = expect_end(correct_after_a_knock(shop, gross), 1, WAS_WRONG, over)
        assert "UTC, A CYLINDER IS OVER ITS LIMIT. Transfer the excess" in record, record
        assert shop.report("--job", "1") == record
    assert "A1        12,700 g        21,600 g  18,144 g  10,000 g   10,000 g\n" in record, record

    # A job that hasn't filled it goes on.
    job = shop.start(SlowRig())
    expect_wrong_refused(job, 22_700)
    expect_right_refused(job, 22_700)
    job.swap(RIGHT, 22_700)
    expect_done(job, WAS_WRONG, over)
    assert job.rig.openings == 0


def a_correction_counts_though_nothing_is_then_filled():
    job = correct_after_a_knock(Shop(), 21_100)
    expect_wrong_refused(job, 21_100)
    expect_done(job, WAS_WRONG)


def a_correction_counts_until_the_cylinder_is_next_filled():
    shop = Shop()
    job = shop.start(SlowRig())
    job.begin_fill(WRONG, 12_700, 15_100)
    job.type(RIGHT)
    expect_end(job, 1, WAS_SCANNED)

    job = shop.start(SlowRig())
    expect_right_refused(job, 15_100)
    expect_done(job)

    job = shop.start(SlowRig())
    expect_wrong_refused(job, 15_100)
    job.begin_fill(WRONG, 15_100, 16_000, is_knocked=True)
    expect_done(job, "CHECK: A1 was 12700 10000 in job 1.")

    job = shop.start(SlowRig())
    job.begin_fill(WRONG, 16_000, 17_000, is_knocked=True)
    expect_done(job)


def a_correction_shows_an_overfill_only_once_the_cylinder_is_put_back():
    label = "A1 12700 20000"

    def correct_with_nothing_on_the_scale():
        job = Shop().start(SlowRig())
        job.begin_fill(WRONG, 12_700, 30_200)
        job.expect_refusal(label, 0, "its label says 12700 20000, but it was 12700 21600 in job 1")
        job.expect_refusal(label, 0, "the scale reads 0 g, but its last fill ended at 30,200 g")
        return job

    expect_done(correct_with_nothing_on_the_scale(), WAS_WRONG)

    job = correct_with_nothing_on_the_scale()
    job.swap(label, 30_200)
    expect_end(job, 1, WAS_WRONG, f"CHECK: {label} holds 17,500 g, over its limit of 16,800 g.")


def a_label_is_shown_against_the_latest_fill_or_else_the_latest_correction():
    shop = Shop()
    job = shop.start(SlowRig())
    job.begin_fill(WRONG, 12_700, 14_700, is_knocked=True)
    expect_done(job)

    for label in ["A1 12700 20000", "A1 12700 19000"]:
        job = shop.start(SlowRig())
        job.swap(label, 0)
        job.swap(label, 0)
        expect_done(job, WAS_WRONG)
        assert job.rig.openings == 0

    job = shop.start(SlowRig())
    job.expect_refusal(WRONG, 0, "its label says 12700 21600, but it was 12700 19000 in job 3")
    job.expect_refusal(label, 0, "its label says 12700 19000, but it was 12700 21600 in job 1")
    expect_done(job)


def interrupt(job):
    job.process.send_signal(signal.SIGINT)


def a_late_correction_counts_however_the_job_ends():
    for steps in [
        {"closing": ["done", RIGHT]},
        {"closing": [interrupt, RIGHT]},
        {"closing": [RIGHT, interrupt]},
        {"settling": [RIGHT]},
    ]:
        shop = Shop()
        job = shop.start(SlowRig(**steps))
        job.begin_fill(WRONG, 12_700, 30_200)
        record = expect_end(job, 1, WAS_SCANNED)
        assert " 17,500 g   17,500 g\n" in record and shop.report("--job", "1") == record, record

        job = shop.start(SlowRig())
        expect_wrong_refused(job, 30_200)
        expect_done(job)


def the_next_cylinder_is_ignored_while_the_scale_settles():
    job = Shop().start(SlowRig(settling=["A2 12700 21600"]))
    job.begin_fill(WRONG, 12_700, 30_200)
    expect_done(job)
    assert job.rig.openings == 1 and not any("A2" in line for line in job.said), job.said


def fill_y1_as_x1(label, *flags):
    shop = Shop()
    job = shop.start(SlowRig(), refrigerant="R-22")
    job.begin_fill("Y1 12700 21600", 12_700, 14_700, is_knocked=True)
    expect_done(job)
    job = shop.start(SlowRig())
    job.begin_fill("X1 12700 21600 R-410A", 14_700, 16_700)
    job.type(label)
    expect_end(job, 1, f"CHECK: {label} was scanned while X1 was filling.", *flags)
    return shop


def a_cylinder_that_may_be_mixed_is_flagged_for_both():
    for cylinder, label in [("Y1", "Y1 12700 21600"), ("Z1", "Z1 12700 21600 R-22")]:
        flags = {name: f"FLAGGED: {cylinder} already holds {name}." for name in ["R-22", "R-410A"]}
        shop = fill_y1_as_x1(label, *flags.values())
        for refrigerant, other in [("R-22", "R-410A"), ("R-410A", "R-22")]:
            job = shop.start(SlowRig(), refrigerant=refrigerant)
            job.expect_refusal(f"{cylinder} 12700 21600", 16_700, f"it already holds {other}")
            expect_done(job, flags[other])
    fill_y1_as_x1("Z1 12700 21600")


a_correction_closes_the_inlet_and_ends_the_job()
a_correction_counts_until_the_valve_reports_closed()
other_scans_do_not_stop_a_fill()
a_correction_that_shows_an_overfill_stops_the_job()
a_correction_counts_though_nothing_is_then_filled()
a_correction_counts_until_the_cylinder_is_next_filled()
a_correction_shows_an_overfill_only_once_the_cylinder_is_put_back()
a_label_is_shown_against_the_latest_fill_or_else_the_latest_correction()
a_late_correction_counts_however_the_job_ends()
the_next_cylinder_is_ignored_while_the_scale_settles()
a_cylinder_that_may_be_mixed_is_flagged_for_both()
