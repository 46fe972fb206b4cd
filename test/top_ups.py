#!/usr/bin/env python3
"""Tops up cylinders in the job that filled them, through the built program."""
import sys

sys.dont_write_bytecode = True
from rig import SteppedRig
from shop import Shop

HEADING = "Cylinder      Tare  Water capacity     Limit     Holds  Recovered\n"
LIMITS = "may hold 18,144 g. Filling until the scale reads 29,936 g."


def fill(job, cylinder, gross, end, is_knocked=False, then_done=False):
    assert LIMITS in job.begin_fill(f"{cylinder} 12700 21600", gross, end, is_knocked), job.said
    if then_done:
        job.type("done")
    job.wait_for(f"{cylinder.upper()}: {end - gross:,} g recovered.")


def a_knocked_cylinder_is_topped_up_straight_away():
    shop = Shop()
    job = shop.start(SteppedRig())
    fill(job, "A1", 12_700, 13_100, is_knocked=True)
    fill(job, "A1", 13_100, 30_200)
    fill(job, "A2", 12_700, 16_700, then_done=True)
    code, record, said = job.finish()
    assert code == 0 and shop.report("--job", "1") == record, said
    assert record.endswith(HEADING + """\
A1        12,700 g        21,600 g  18,144 g  17,500 g   17,500 g
A2        12,700 g        21,600 g  18,144 g   4,000 g    4,000 g
Total                                                    21,500 g
"""), record
    assert shop.history() == [
        "1 RTU-4 R-410A A1 400 g 400 g",
        "1 RTU-4 R-410A A1 17,500 g 17,100 g",
        "1 RTU-4 R-410A A2 4,000 g 4,000 g",
        "Total R-410A 21,500 g",
    ]


def a_cylinder_comes_back_within_200_grams_of_its_weight():
    job = Shop().start(SteppedRig())
    fill(job, "B1", 12_700, 14_700, is_knocked=True)
    fill(job, "B2", 12_700, 30_200)
    for gross in [14_499, 14_901]:
        reason = f"the scale reads {gross:,} g, but its last fill ended at 14,700 g"
        job.expect_refusal("B1 12700 21600", gross, reason)
    fill(job, "b1", 14_500, 16_500, is_knocked=True)
    fill(job, "B1", 16_500, 19_500, then_done=True)
    code, record, said = job.finish()
    assert code == 0, said
    assert record.endswith(HEADING + """\
B1        12,700 g        21,600 g  18,144 g   6,800 g    7,000 g
B2        12,700 g        21,600 g  18,144 g  17,500 g   17,500 g
Total                                                    24,500 g
"""), record


def the_other_refusals_and_flags_still_apply():
    job = Shop().start(SteppedRig())
    fill(job, "C1", 12_700, 30_200)
    job.expect_refusal("C1 12700 21600", 30_200, "it holds 17,500 g, and its limit is 18,144 g")
    fill(job, "C2", 12_700, 13_700, is_knocked=True)
    for label, reason in [
        ("C3 12700 21600 R-410A", "the scale still reads the last cylinder's weight"),
        ("C2 12700 21600 R-22", "it already holds R-22, and has been flagged"),
        ("C2 12700 21600", "it already holds R-22, and has been flagged"),
    ]:
        job.expect_refusal(label, 13_700, reason)
    code, record, said = job.finish_at_prompt()
    assert code == 0 and job.rig.openings == 2, said
    assert record.endswith(" 18,500 g\n\nFLAGGED: C2 already holds R-22.\n"), record


def a_top_up_that_passes_the_limit_stops_the_job():
    shop = Shop()
    job = shop.start(SteppedRig())
    fill(job, "D1", 12_700, 13_100, is_knocked=True)
    fill(job, "D1", 13_100, 31_000)
    code, record, said = job.finish()
    assert code == 1, said
    assert record.endswith(HEADING + """\
D1        12,700 g        21,600 g  18,144 g  18,300 g   18,300 g  OVER LIMIT
Total                                                    18,300 g
"""), record
    assert shop.history() == [
        "1 RTU-4 R-410A D1 400 g 400 g",
        "1 RTU-4 R-410A D1 18,300 g 17,900 g OVER LIMIT",
        "Total R-410A 18,300 g",
    ]


def a_job_that_is_killed_in_a_top_up_keeps_the_earlier_fill():
    shop = Shop()
    job = shop.start(SteppedRig())
    fill(job, "E1", 12_700, 13_100, is_knocked=True)
    assert LIMITS in job.begin_fill("E1 12700 21600", 13_100, 14_000), job.said
    job.process.kill()
    job.process.wait()
    record = shop.report("--job", "1")
    assert record.endswith("""\
Cylinder      Tare  Water capacity     Limit  Holds  Recovered
E1        12,700 g        21,600 g  18,144 g      ?      400 g  NOT WEIGHED
Total                                                    400 g
"""), record
    assert shop.history() == [
        "1 RTU-4 R-410A E1 400 g 400 g",
        "1 RTU-4 R-410A E1 ? ? NOT WEIGHED",
        "Total R-410A 400 g INCOMPLETE",
    ]


def a_cylinder_is_topped_up_many_times():
    shop = Shop()
    job = shop.start(SteppedRig())
    for gross in range(12_700, 29_700, 500):
        fill(job, "F1", gross, gross + 500, is_knocked=True)
    code, record, said = job.finish_at_prompt()
    assert code == 0 and record.endswith(HEADING + """\
F1        12,700 g        21,600 g  18,144 g  17,000 g   17,000 g
Total                                                    17,000 g
"""), record
    assert shop.history()[34:] == ["Total R-410A 17,000 g"]


a_knocked_cylinder_is_topped_up_straight_away()
a_cylinder_comes_back_within_200_grams_of_its_weight()
the_other_refusals_and_flags_still_apply()
a_top_up_that_passes_the_limit_stops_the_job()
a_job_that_is_killed_in_a_top_up_keeps_the_earlier_fill()
a_cylinder_is_topped_up_many_times()
