# Refrigerant Recovery Logger
The logger is for technicians who recover refrigerant from a chiller or a rooftop unit. A recovery
cylinder may only be filled to 80% of its water capacity, scaled by the refrigerant's density. The
logger watches the scale, closes the inlet valve as a cylinder nears that limit, and asks for the
next one. It refuses a cylinder that holds another refrigerant, prints a record of each job, and
keeps the records in a logbook.

**It hasn't met real hardware. Read the [warnings](#warnings) before you recover anything with it.**

## Trying it without a scale or a controller
These commands need Linux and Python 3. They run a job against stand-in devices and a unit that
holds 21,500 g of R-410A. The script scans your labels and types `done` for you, and it doesn't
touch your own records.

    stet build
    python3 test/practice.py "C-17 12700 21600" "C-9 12700 21600 R-22" "C-18 12700 21600"

The job takes a few seconds, and looks like this, apart from the times:

    Connect a cylinder on the scale and scan its label, or type done.
    C-17 12700 21600
    C-17 may hold 18,144 g. Filling until the scale reads 29,936 g. Type done to end the job.
    C-17: 17,500 g recovered.
    Connect a cylinder on the scale and scan its label, or type done.
    C-9 12700 21600 R-22
    C-9 can't be filled: it already holds R-22, and has been flagged.
    Connect a cylinder on the scale and scan its label, or type done.
    C-18 12700 21600
    C-18 may hold 18,144 g. Filling until the scale reads 29,936 g. Type done to end the job.
    done
    C-18: 4,000 g recovered.
    Refrigerant recovery record
    Job:          1
    Unit:         RTU-4
    Refrigerant:  R-410A
    Started:      2027-01-07 09:30:00 UTC
    Ended:        2027-01-07 09:30:07 UTC, finished by the technician

    Cylinder      Tare  Water capacity     Limit     Holds  Recovered
    C-17      12,700 g        21,600 g  18,144 g  17,500 g   17,500 g
    C-18      12,700 g        21,600 g  18,144 g   4,000 g    4,000 g
    Total                                                    21,500 g

    FLAGGED: C-9 already holds R-22.

The limit covers all that a cylinder holds. Recovered and the total count only what this job added.

## Running a job
`stet build` writes the program to tmp/main. Name the unit, its refrigerant and the two devices.
The record goes to standard output.

    tmp/main RTU-4 R-410A --scale /dev/ttyUSB0 --pump /dev/ttyUSB1 > record.txt

1. At each prompt, put a cylinder on the zeroed scale, connect it, and scan or type its label. A
   label has an id, the tare and the water capacity in grams, and then the refrigerant if it holds
   any.
2. Wait for the next prompt. The inlet is told to close 5% below the limit. For a fast pump or a
   slow valve, raise that with `--margin PERCENT`.
3. Type `done` when the unit is empty.

To top up a cylinder that this job has filled, scan it again at any later prompt.

If you scanned the wrong label, scan the right one. During a fill, that closes the inlet and stops
the job. At a prompt, a label is refused if its tare or capacity has changed, and you're shown both
versions. If the new one is right, scan it again. Either way, the record gets a CHECK line, such as
`CHECK: C-17 was 12700 21600 in job 3.`

The logger exits with 0 after `done`, with 1 if the job was stopped early or the logbook failed, and
with 2 if it couldn't start. If it can't write the record, it shows it on standard error and exits
with 3.

## Warnings
**If the logger prints an `ALARM`, stop the pump and shut the cylinder's valve.** Either the inlet
valve hasn't reported closed, or it has but is leaking.

### Before the first job
- **The logger hasn't met real hardware.** The devices' protocols, below, were assumed.
- **The density factors haven't been checked.** Those in src/refrigerants.stet are the liquids'
  specific gravities at 25 °C, written without a reference at hand. Check them against the
  suppliers' data sheets. With a factor above 1, the limit is over 80% of the water's weight.
- **Keep the cylinder's own overfill switch.** The logger can't close the inlet if it's killed,
  loses power or loses the line. It checks each final weight and reports an overfill, but by then
  that has happened.

### Overfills that it can miss
- **A weight that stops rising doesn't close the inlet,** since a nearly empty unit looks the same.
  So a frozen scale, or a cylinder that's propped up without a lasting fall of over 200 g, is
  overfilled unnoticed.
- **The scale isn't watched at a prompt.** A valve that leaks then raises no alarm, and can overfill
  the cylinder that's still connected.
- **Weight that's lost between top-ups can hide a small overfill,** since each may start up to 200 g
  lower, and that adds up. **So can an earlier job's light start.** If a cylinder began below its
  tare, only that job counts its limit from the lower weight.
- **A cylinder's first label is believed,** since there's nothing to check it against.
- **A label that the scanner reads twice confirms itself.** The second copy counts as scanning it
  again, so a wrong tare or capacity is then believed, with only a CHECK line in the record.
- **A corrected label doesn't show an overfill until that cylinder is put back on the scale and
  scanned at a prompt.** Until then the record has only the correction's CHECK line, and the job can
  exit with 0.

### Mistakes that stop a job or bar a cylinder
- **Don't scan the next cylinder until you're asked for it.** While the inlet is open, that stops
  the job. The cylinder on the scale may really be that one, so if it holds another refrigerant,
  no job will fill it again, even if it was only scanned early.
- **Nothing clears a flag,** even one from a mistyped label, and emptying a cylinder doesn't release
  it for another refrigerant.
- **A knock on the scale that lasts over two readings stops the job.** The weight is then marked
  UNCONFIRMED, and may be the knock's.

### What it remembers
- **Removing the register of cylinders forgets every refrigerant,** and every flag. A job doesn't
  notice, even if the logbook has fills, and will put another refrigerant into those cylinders.
- **Each user and computer has its own register and its own logbook,** and sudo may change the user.
  A job knows nothing of what was assigned, flagged or filled in another.
- **The logbook has no checksum,** so an edit that leaves it well formed isn't noticed.

## The register and the logbook
The register, cylinders.json, has each cylinder's refrigerant and flags. The logbook, logbook.json,
has every job that started. Both are in the folder recovery-logger, under `$XDG_DATA_HOME` or
~/.local/share. No job starts with a damaged logbook, and none overwrites it. Restore it from a
backup, or move it aside to start again from job 1 with no labels remembered.

`tmp/main --job 3` prints that job's record again, and `tmp/main --history` lists every fill:

    Job    Date        Unit   Refrigerant  Cylinder     Holds  Recovered
    1      2027-01-07  RTU-4  R-410A       A1        17,500 g   17,500 g
    2      2027-01-07  CH-1   R-134a       B1         2,431 g    2,431 g
    3      2027-01-07  RTU-5  R-410A       C2               ?          ?  NOT WEIGHED
    Total                     R-410A                            17,500 g  INCOMPLETE
    Total                     R-134a                             2,431 g

A fill is NOT WEIGHED if its job was killed or is still running, and then it adds nothing to any
total. You can narrow the history with any of `--unit NAME`, `--cylinder ID`, `--from 2027-01-01`
and `--to 2027-01-31`. Reports need no devices, and work while a job runs.

## The devices
Both lines are 8N1 at 9600 baud, unless you give `--scale-baud` or `--pump-baud`, and each message
ends with CR LF. A device has to handle requests in order, and answer each within half a second.
While the inlet is open the controller is asked something at least every two seconds, so it can
close the inlet by itself when that stops.

| Device | Is sent | Answers |
|-|-|-|
| Scale (MT-SICS) | `SI` | `S S 12.700 kg` if steady, or `S D 12700 g` if not, in either unit |
| Pump controller | `OPEN`, `CLOSE`, `STATUS` | `VALVE OPEN`, `VALVE MOVING` or `VALVE CLOSED` |

## What's proved
The proofs take the scale's weights, the scanned labels and the controller's answers as true and
current. Whether a cylinder really stays under its limit also depends on the flow and the valve.

**The limit**
- A cylinder's limit is exactly 80% of its water capacity times the density factor, rounded down.
- The inlet opens only for the label that was last read, and only if that cylinder is below its
  limit, going by the label's tare.
- The valve is told to close, before anything more is asked of a device or the technician, once a
  weight is within the margin, or is over 200 g below one that was steady or lasted three readings.
  The same goes for a label that contradicts the one being filled, and then the job stops and
  doesn't exit with 0.
- The job goes on, or exits with 0, only if every fill so far had a steady final weight within its
  limit. It also stops once it refuses as full a cylinder that it filled, at a weight over the
  scanned label's limit.
- A top-up starts within 200 g of where that cylinder's latest fill ended. Its limit is counted from
  no more than the tare, or any weight that the cylinder has started with in this job.
- A label whose tare or capacity differs from its cylinder's latest fill, or from a correction that
  the logbook shows to be later, is accepted only if it's scanned twice.

**The inlet**
- Before each fill, and before each wait for a label, the valve has reported closed since it last
  opened.
- However a fill ends, the valve is told to close, and the alarm is raised if it doesn't report
  closed. A fill can't crash, and the logbook isn't touched until that report or that alarm.
- A job that can't start still tries to close the inlet, unless its command line is wrong or the
  controller can't be opened.
- The alarm for a leak is raised at most once in a fill, and then the job ends with that reason.

**One refrigerant for each cylinder**
- A cylinder is filled only after the register has saved it with the job's refrigerant, and only if
  the register then had no flag on it for another.
- A cylinder isn't filled if its label names another refrigerant, if this job has flagged it, or if
  it holds over 200 g and neither its label nor the register says of what.
- Each flag in the record is sent to the register. Unless it's saved, nothing more is filled and the
  job doesn't exit with 0. No save changes or drops an assignment or a flag that was read.

**The record and the logbook**
- Every fill whose inlet was told to open counts in the record once, with weights from the scale.
- Each cylinder has one line. The job total is the sum of what the fills added, of the Recovered
  weights on those lines, and of the job's lines in a history with no filter.
- A cylinder is saved in the logbook before its inlet opens, and its final weight before the next
  prompt. No save changes or drops another job's page, or a weight, that was read.
- The record that's handed over for printing is the one that was saved last, unless the logbook has
  failed. After such a failure nothing more is filled, and the job doesn't exit with 0.
- Each total in the history is the sum of the weights on its refrigerant's lines. It's INCOMPLETE
  just when one of them is UNCONFIRMED or NOT WEIGHED. A report writes to no file.

## What's only tested
- A test keeps the density factors from changing by accident, but **nothing shows that they're
  right**.
- Reading the command line, labels and the devices' answers is only tested. So are the record's
  Limit, Holds and marks, the history's filters, and how both are laid out.
- Tests show that a good cylinder is accepted and filled up to the margin, and that the other
  refusals are obeyed, such as when the last cylinder is still on the scale.
- Tests show that a label gets its flags and its CHECK line whenever it's scanned, even just before
  Ctrl-C, and that a late correction stops the job.
- Tests show that each correction is saved and lasts until the cylinder is next filled, that the
  whole logbook is searched for a changed label, and that its two scans have to be in a row.
- Telling a knock from a lifted cylinder, noticing a leak and keeping the time limits are only
  tested.
- Tests show that the register and the logbook read back what was saved, and survive kills, power
  cuts and jobs that run at once. With 10,000 kept jobs, a prompt takes under a second of work.
- Signals, failing devices and lost messages are tried on a simulated rig. A late answer from the
  controller doesn't pass for a closed valve, but **one from the scale can put the logger a reading
  behind**.
- Tests show that an alarm is shown, and that a paused terminal doesn't keep the logger from
  repeating `CLOSE`. **It does if the logger can't get a second handle on standard error.**

`stet prove` checks the proofs, and `stet test --scripts` runs the tests. NOTES.md has the finer
rules.
