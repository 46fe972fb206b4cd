"""Runs a job against the stand-in devices, for someone who has no scale or controller yet.

Each argument is a label, which is scanned at the next prompt with an empty cylinder on the scale.
The unit holds 21,500 g of R-410A. The job has a register and a logbook of its own, which are then
thrown away.
"""
import os
import pathlib
import select
import sys
import tempfile

sys.dont_write_bytecode = True
from rig import Rig
from shop import Shop


def tare_of(label):
    words = label.split()
    return int(words[1]) if len(words) > 1 and words[1].isdecimal() else 0


def practice(labels):
    """Shows the job as a terminal would, and returns its exit code."""
    rig = Rig(unit_grams=21_500, grams_per_request=700)
    job = Shop().start(rig)

    def enter(line):
        print(line, flush=True)
        job.type(line)

    is_done = False
    while True:
        if select.select([job.messages], [], [], 0.1)[0]:
            message = job.messages.readline().decode()
            if not message:
                break
            print(message, end="", flush=True)
            if message.startswith("Connect a cylinder") and not is_done:
                line = labels.pop(0) if labels else "done"
                rig.gross = tare_of(line)
                enter(line)
        elif rig.is_unit_empty.is_set() and not is_done:
            is_done = True
            enter("done")

    code, record, _ = job.finish()
    print(record, end="")
    return code


built = pathlib.Path(__file__).resolve().parent.parent / "tmp/main"
if not os.path.exists(os.environ.setdefault("PROGRAM", str(built))):
    sys.exit("Run `stet build` first.")

with tempfile.TemporaryDirectory() as folder:
    os.chdir(folder)
    sys.exit(practice([label for label in sys.argv[1:] if label.strip()]))
