#!/usr/bin/env python3
"""Stops jobs with the keys of a real terminal, which a pipe doesn't have."""
import sys

sys.dont_write_bytecode = True
from rig import Shop, SlowRig, Terminal, expect_refusal

LABEL = "A1 12700 21600"
CTRL_C = "\x03"


def press(key):
    return lambda job: job.press(key)


def start(shop, keyboard, **steps):
    """A1 is filled to 30,200 g, unless a step prevents it."""
    job = shop.start("RTU-4", "R-410A", SlowRig(**steps), keyboard=keyboard)
    job.rig.end = 30_200
    job.swap(LABEL, 12_700)
    return job


def ctrl_c_does_not_lose_a_flag():
    shop = Shop()
    job = start(shop, Terminal(), starting=[f"{LABEL} R-22", press(CTRL_C)])
    code, record, _ = job.finish()
    assert code == 1 and record.endswith(" 0 g\n\nFLAGGED: A1 already holds R-22.\n"), record
    assert job.rig.openings == 0

    job = shop.start("RTU-4", "R-410A", SlowRig())
    expect_refusal(job, LABEL, 12_700, "it already holds R-22")
    job.type("done")
    assert job.finish()[0] == 0


ctrl_c_does_not_lose_a_flag()
