# Refrigerant Recovery Logger
Watches the scale while refrigerant is recovered, closes the inlet as each cylinder nears its 80%
limit, asks for the next cylinder, and prints a record of the job. It keeps every job in a logbook,
and reports from that.

**Before you use it:**
- **It hasn't met real hardware.** The devices' protocols, below, were assumed.
- **The density factors haven't been checked.** Those in src/refrigerants.stet are the liquids'
  specific gravities at 25 °C, written without a reference at hand. Check them against the
  suppliers' data sheets. With a factor above 1, the limit is over 80% of the water's weight.
- **A weight that stops rising doesn't close the inlet,** since a nearly empty unit looks the same.
  So a frozen scale, or a cylinder that's propped up without a lasting fall of over 200 g, is
  overfilled unnoticed.
- **The scale isn't watched at a prompt.** A valve that leaks then raises no alarm, and can overfill
  the cylinder that's still connected.
- **Weight that's lost between top-ups can hide a small overfill,** since each may start up to 200 g
  lower, and that adds up. **So can an earlier job's light start.** If a cylinder began below its
  tare, only that job counts its limit from the lower weight.
- **Removing the register forgets every refrigerant,** and every flag. A job doesn't notice, even if
  the logbook has fills, and will put another refrigerant into those cylinders.
- **Each user and computer has its own register of cylinders and its own logbook,** and sudo may
  change the user. A job knows nothing of what was assigned, flagged or filled in another.
- **A cylinder's first label is believed,** since there's nothing to check it against.
- **A label that the scanner reads twice confirms itself.** The second copy counts as scanning it
  again, so a wrong tare or capacity is then believed, with only a CHECK line in the record.
- **A corrected label doesn't show an overfill until that cylinder is put back on the scale and
  scanned at a prompt.** Until then the record has only the correction's CHECK line, and the job can
  exit with 0.

## Running a job
`stet build` writes the program to tmp/main. Name the unit, its refrigerant and the two devices:

    tmp/main RTU-4 R-410A --scale /dev/ttyUSB0 --pump /dev/ttyUSB1 > record.txt

At each prompt, put a cylinder on the zeroed scale, connect it, and scan or type its label. A label
has an id, the tare and the water capacity in grams, and then the refrigerant if it holds any. Type
`done` when the unit is empty.

    Connect a cylinder on the scale and scan its label, or type done.
    C-17 12700 21600
    C-17 may hold 18,144 g. Filling until the scale reads 29,936 g. Type done to end the job.
    C-17: 17,500 g recovered.
    Connect a cylinder on the scale and scan its label, or type done.
    C-9 12700 21600 R-22
    C-9 can't be filled: it already holds R-22, and has been flagged.
    Connect a cylinder on the scale and scan its label, or type done.
    C-18 12700 21600 R-410A
    C-18 may hold 18,144 g. Filling until the scale reads 29,936 g. Type done to end the job.
    done
    C-18: 4,000 g recovered.

The record goes to standard output. After the job's number, the unit, the refrigerant and the times,
it has:

    Cylinder      Tare  Water capacity     Limit     Holds  Recovered
    C-17      12,700 g        21,600 g  18,144 g  17,500 g   17,500 g
    C-18      12,700 g        21,600 g  18,144 g   6,300 g    4,000 g
    Total                                                    21,500 g

    FLAGGED: C-9 already holds R-22.

If you scanned the wrong label, scan the right one. While the inlet is open, a label with another
id, tare, capacity or refrigerant closes it and stops the job, and the record gets a line such as
`CHECK: C-17 12700 10000 was scanned while C-17 was filling.` So don't scan the next cylinder until
you're asked for it. Once the valve has reported closed, and until the next prompt or the record,
a label with the same id and another tare or capacity still does that. It makes no difference if
you've already typed `done` or pressed Ctrl-C.

If that label has another id, the cylinder on the scale may really be that one. So if the label or
the register says that it holds another refrigerant, it's flagged both for that and for the job's
own, and no job will fill it again. **This also bars such a cylinder that was only scanned early,**
since the logger can't tell the difference.

A label is refused if its tare or capacity differs from that cylinder's latest fill, in this job or
an earlier one, and you're shown both. If the new one is right, scan it again at the next prompt.
The record then gets a line such as `CHECK: C-17 was 12700 21600 in job 3.`, even if nothing is
filled.

That's a *correction*, and so is a label that stops its own cylinder's fill with another tare or
capacity. Until the cylinder is next filled, every job refuses its old label at the first scan too,
and shows you the correction.

If a cylinder is refused as full and is over its limit, the record gets a line such as
`CHECK: C-17 12700 10000 holds 10,000 g, over its limit of 8,400 g.` If this job filled it, the job
stops, as it does for any overfill.

To top up a cylinder that this job has filled, scan it again, straight away or after others, as
often as you like. It's refused if the scale is over 200 g from its latest final weight, since that
may be another cylinder, and the other refusals still apply. The message after each fill gives what
that fill added. The record keeps one line for the cylinder, where it was first filled. Holds and
the marks come from its latest fill. Recovered is the sum of what its fills added, so a change in
weight between them isn't counted.

A knock on the scale of one or two unsteady readings isn't recorded. It closes the inlet if it reads
at the cutoff, or over 200 g low, but then the cylinder is weighed and can be topped up.
**A longer knock still stops the job.** A weight counts as *reached* once one steady reading, or
three in a row, have been at or above it, and a fall of over 200 g from there looks like a cylinder
that has come to rest on something. Its weight is then marked UNCONFIRMED, and may be the knock's.

If the logger prints an `ALARM`, stop the pump and shut the cylinder's valve. Either the valve
hasn't reported closed, or it has but is leaking. From 3 s after that report, an unsteady reading
counts as a leak if it's over 200 g above the first one after the report. A leak stops the job, even
if the scale then settles.

The limit covers all that a cylinder holds, and the total counts what the job added. The inlet is
told to close 5% below the limit. For a fast pump or a slow valve, raise that with
`--margin PERCENT`.

Each cylinder's refrigerant and flags are remembered in the register, which is
recovery-logger/cylinders.json under `$XDG_DATA_HOME` or ~/.local/share. A job doesn't start if
that's a relative path. A job refuses and flags a cylinder that has been assigned, or flagged as
holding, anything but the job's own refrigerant. A label that names another flags its cylinder,
whenever it's scanned. **Nothing clears a flag,** even one from a mistyped label, and emptying a
cylinder doesn't release it. If a flag can't be saved, it's still in the record, and the job stops.

It exits with 0 after `done`, 1 if the job was stopped early or the logbook failed, 2 if it couldn't
start, and 3 if the record couldn't be written, in which case that goes to standard error.

A job that can't start still closes the inlet, in case an earlier one was killed with it open. It
can't if the command line is wrong or the controller can't be opened, and it leaves alone a
controller that another job is using.

## The logbook
Every job that starts is numbered and kept in logbook.json, beside the register. A cylinder is saved
before its inlet opens, and its final weight before the next prompt, so both survive a kill or a
power cut. If the logbook fails during a job, nothing more is filled, and the whole record is still
printed. No job starts with a damaged logbook, and none overwrites it. Restore it from a backup, or
move it aside to start again from job 1 with no labels remembered. It has no checksum, so an edit
that leaves it well formed isn't noticed.

`tmp/main --job 3` prints that job's record again. If the job was killed or is still running, it's
`not finished`, and a fill without a final weight is NOT WEIGHED and adds nothing to any total. If
that's a top-up, the cylinder's line still shows what its earlier fills recovered.

`tmp/main --history` lists every fill, top-ups included, each with its own marks:

    Job    Date        Unit   Refrigerant  Cylinder     Holds  Recovered
    1      2027-01-07  RTU-4  R-410A       A1        17,500 g   17,500 g
    2      2027-01-07  CH-1   R-134a       B1         2,431 g    2,431 g
    3      2027-01-07  RTU-5  R-410A       C2               ?          ?  NOT WEIGHED
    Total                     R-410A                            17,500 g  INCOMPLETE
    Total                     R-134a                             2,431 g

A total is INCOMPLETE if any of its lines is UNCONFIRMED or NOT WEIGHED. These filters can be
combined:
- `--unit NAME` and `--cylinder ID` match the whole name, ignoring ASCII case and spaces around it.
- `--from 2027-01-01` and `--to 2027-01-31` include those days, and go by the UTC date on which the
  job started.

Reports go to standard output, need no devices, change nothing, and work while a job runs. They exit
with 0, with 2 for a wrong command line, an unknown job or a logbook that can't be used, and with 3
if they can't be written.

## The devices
Both lines are 8N1 at 9600 baud (`--scale-baud`, `--pump-baud`), and lines end with CR LF. A device
has to handle requests in order, and answer each within half a second.

| Device | Is sent | Answers |
|-|-|-|
| Scale (MT-SICS) | `SI` | `S S 12.700 kg` if steady, or `S D 12700 g` if not, in either unit |
| Pump controller | `OPEN`, `CLOSE`, `STATUS` | `VALVE OPEN`, `VALVE MOVING` or `VALVE CLOSED` |

The logger can't close the inlet if it's killed, loses power or loses the line, and can't tell a
frozen scale from an empty unit. So keep the cylinder's own overfill switch. While the inlet is open
the controller is asked something at least every two seconds, so it can close when that stops.

## What's proved
The proofs take the scale's weights, the scanned labels and the controller's answers as true and
current.

**The limit**
- A cylinder's limit is exactly 80% of its water capacity times the density factor, rounded down.
- The inlet opens only for the label that the logger last read, and only if that cylinder is below
  its limit, going by the label's tare.
- The valve is told to close, before anything more is asked of a device or the technician, once:
  - a weight comes within your `--margin` of the limit.
  - a weight is over 200 g below one that the fill has reached.
  - the logger has read a label that contradicts the one being filled. The job then stops, and
    doesn't exit with 0.
- The job goes on, or exits with 0, only if every cylinder so far had a steady final weight within
  its limit. Once a fill has given a reason to stop, the job ends with that reason, except that
  `done` gives way to a late correction, or to a flag that can't be saved.
- A job stops as overfilled once it has refused as full a cylinder that it filled, at a weight
  that's over the limit of the label that was scanned.

**Top-ups**
- A top-up starts within 200 g of the final weight of that cylinder's latest fill in the job.
- It has that fill's tare and capacity, unless its label was scanned twice.
- If a cylinder started any fill of this job below its tare, the weights at which its top-ups are
  stopped, and count as overfilled, are lower by at least that much.
- While the scale still reads the last fill's weight, any other cylinder is refused, but that's no
  reason to refuse the same one. Only the decision is proved. That the job obeys it is only tested.

**The inlet**
- Before each fill, top-ups included, and before each wait for a label, the valve has reported
  closed since it last opened. Only a `VALVE CLOSED` that follows `CLOSE` counts.
- However a fill ends, the valve is told to close, and the alarm is raised if it doesn't report
  closed. A fill can't panic, and prints nothing but alarms.
- Once its command line is accepted, a job doesn't end until the valve has been told to close, and
  has reported closed or had its alarm, unless it has failed to open the controller.
- The alarm for a leak is raised at most once in a fill, and then the job ends with that reason.
  Noticing the leak is only tested.

**The record**
- Every fill whose inlet was told to open counts in the record once, in order, and no other does.
  Its weights came from the scale, and a confirmed one was taken after the valve reported closed.
- A final weight is never less than the last one that the scale gave, steady or not, nor over 200 g
  below one that was reached before the valve was told to close.
- Each cylinder has one line, made from its latest fill. Its Recovered is the sum of what its fills
  added. The line's Limit, Holds and marks, such as OVER LIMIT, are only tested.
- The job total is the sum of the weights recovered in its fills. It's also the sum of the
  Recovered weights on those lines, and of the job's lines in a history with no filter. Laying them
  out is only tested.
- However the job ends, that record is the one that's handed over for printing.

**The logbook**
- An inlet opens only after its cylinder has been saved in the logbook, following the job's earlier
  fills. At each prompt, the job's page has those fills once each, with the weights recovered, and
  no others.
- The record that's handed over for printing is the one that was saved last, unless the logbook has
  failed. After such a failure nothing more is filled, and the job doesn't exit with 0.
- A job gets the number after the last one that it read with the logbook locked. No save changes or
  drops another job's page, or a weight, that was read. Only a missing file counts as empty.
- A job doesn't touch the logbook until the valve has been told to close, and has reported closed or
  had its alarm. That goes for the start of the job, and for each time that the inlet opens.
- Each refrigerant on the history's lines has one total, which is the sum of the weights recovered
  on them. It's INCOMPLETE just when one of them is unconfirmed or wasn't weighed. Filtering the
  lines and laying them out are only tested.
- A report writes to no file.
- A label whose tare or capacity differs from its cylinder's latest fill is accepted only if it's
  scanned twice. So is one that differs from a correction in the logbook, unless that cylinder has
  more fills there than the correction was saved with. That each correction is saved, with the right
  number of fills, and that the whole logbook is searched, are only tested.

**One refrigerant for each cylinder**
- A cylinder is filled only after it has been saved in the register with the job's refrigerant, and
  only if the register then had no flag on it for another. No save changes or drops an assignment or
  a flag that was read, and only a missing file counts as empty.
- The register's path starts with `/`, so it doesn't depend on the working folder.
- Each flag in the record is sent to the register. Unless it's saved, nothing more is filled and the
  job doesn't exit with 0.
- A cylinder isn't filled if its label names another refrigerant, if this job has flagged it, or if
  it holds over 200 g and neither its label nor the register says of what.

## What's only tested
- The density factors. A test keeps all seventeen from changing by accident, but **nothing shows
  that they're right**.
- Reading the command line, labels, refrigerants' names, weights and lines from a device, and laying
  out the record, including the order of its lines, and the total as it's printed.
- That a good cylinder or top-up is accepted and filled up to the margin, that one with another
  refrigerant is listed as flagged, and the other reasons to refuse one.
- That a contradicting label gets its CHECK line and its flags, including both for a cylinder that
  may be mixed, that a late one is still read and stops the job, and that other scans don't.
- That a label is flagged whenever it was scanned, that a changed one's two scans have to be in a
  row, and the CHECK lines for a correction and for a cylinder that's over its limit.
- That lines entered before Ctrl-C, Ctrl-Z or Ctrl-\ still count at a real terminal, and that the
  terminal is left as it was found.
- That the logbook reads back what was saved, refuses damage, and survives kills, power cuts and
  jobs that run at once, and that a job that exits with 2 isn't kept.
- That `--job` prints the same bytes as the job did, and the history's filters, order, Holds and
  marks.
- That 10,000 kept jobs, of ten fills each, add less than a second of work to a prompt.
- That a short knock isn't recorded and doesn't stop the job, that a longer one does, and which
  other troubles stop it.
- The time limits, and that the controller is asked something every two seconds.
- That the register reads back what was saved, and survives crashes, power cuts and jobs that run at
  once. It only knows the jobs that used its folder, so another user or computer has its own.
- That an alarm is shown, and that a paused terminal doesn't stop the logger from repeating
  `CLOSE`. If it can't get a second handle on standard error, a paused terminal does stop it.
- Signals, failing devices and lost messages, on a simulated rig, and that a second job can't use
  the same devices, or close the first one's inlet.
- That a late answer from the controller doesn't pass for a closed valve. One late answer from the
  scale can still pass for the next request's, which puts the logger a reading behind.

The scripts in test/ run whole jobs over pseudo-terminals, and need Linux and Python 3.

## What's checked as it runs
Whether a cylinder really stays under its limit depends on the flow and the valve. Its final weight
is checked after every fill, so an overfill is reported, but by then it has happened.
