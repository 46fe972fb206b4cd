#!/usr/bin/env python3
"""Runs jobs in which the scale is knocked, or goes on rising, through the built program."""
import sys

sys.dont_write_bytecode = True
from shop import Shop


def unsteady(*weights):
    return [f"D {weight}" for weight in weights]


def a_short_knock_does_not_stop_a_fill():
    readings = unsteady(12_800, 12_900, 13_500, 13_600, 13_200, 13_300)
    job = Shop().start_scripted([*readings, "S 13400"], ["S 13400"])
    job.type("done")
    code, record, said = job.finish()
    assert code == 0 and "18,144 g  700 g      700 g\n" in record, record


def a_longer_knock_stops_the_job():
    readings = unsteady(12_800, 13_500, 13_500, 13_500, 13_299)
    job = Shop().start_scripted(list(readings), ["S 13299"])
    code, record, said = job.finish()
    assert job.rig.read_while_open == readings, job.rig.read_while_open
    assert code == 1 and "the weight fell" in said and "UNCONFIRMED" in record, record


def a_knock_that_closes_the_inlet_is_not_recorded():
    for knock in [45_000, 12_000]:
        readings = unsteady(12_800, 12_900, 13_000, knock)
        job = Shop().start_scripted(list(readings), ["S 13100"])
        code, record, said = job.finish_at_prompt()
        assert job.rig.read_while_open == readings, job.rig.read_while_open
        assert code == 0 and "18,144 g  400 g      400 g\n" in record, record


def start_leaking(final):
    """The scale is read five times a second, so this gains 50 g a second."""
    settling = [*unsteady(*range(27_300, final + 1, 10)), f"S {final}"]
    return Shop().start_scripted(["D 27300"], settling, "--margin", "20")


def a_leak_raises_the_alarm_and_ends_the_job():
    job = start_leaking(27_600)
    code, record, said = job.finish()
    alarm = ("ALARM: the cylinder is still gaining weight. "
             "Stop the pump and shut the cylinder's valve.")
    assert said.count(f"\n{alarm}\n") == 1 and said.count("Connect a cylinder") == 1, said
    assert code == 1 and "stopped: THE CYLINDER KEPT GAINING WEIGHT" in said, said
    assert record.endswith(" 14,900 g\n"), record


def a_gain_of_200_grams_is_not_a_leak():
    job = start_leaking(27_500)
    code, record, said = job.finish_at_prompt()
    assert code == 0 and "ALARM" not in said and record.endswith(" 14,800 g\n"), said


a_knock_that_closes_the_inlet_is_not_recorded()
a_short_knock_does_not_stop_a_fill()
a_longer_knock_stops_the_job()
a_leak_raises_the_alarm_and_ends_the_job()
a_gain_of_200_grams_is_not_a_leak()
