# Reviews
The bugs below are fixed, and the owner has closed all the questions. README.md and NOTES.md say
what the logger does now.

## 2027-01-07, a second look after top-ups (c3db041)
This looked where the review below didn't. The built program ran on a controlling terminal, with
real keys, against devices whose flow and valve go by the clock. Unless it's given, a job is for
R-410A, and a label is `ID 12700 21600`, so the limit is 18,144 g. The code hasn't changed since the
review below, so its bug is still open.

**Tried, and found right:**
- 40 jobs whose scale and controller lost, delayed, split or garbled about one answer in twelve. The
  valve was closed at every prompt, and every confirmed weight was the true one.
- The controller unplugged in a fill and plugged back in, one device named for both, and a port that
  was left with a handshake and two stop bits.
- Enter held down, and endless blank lines, during a fill. The inlet still closed at the cutoff.
- Both alarms in one fill, and an alarm with standard error sent to a file.
- The register cut at every byte, or with a repeated, lower-case or unknown key.
- A unit's name that isn't UTF-8, and the history's dates on either side of midnight.

### Bug 1: Ctrl-C loses a scanned label's flag, and the cylinder takes another refrigerant
**Input.** This needs a real terminal.
1. Scan `A1 12700 21600`, with the scale unsteady for 4 s.
2. A second later, scan `A1 12700 21600 R-22`. The terminal shows the line.
3. A second after that, press Ctrl-C.
4. Start another R-410A job, and scan `A1 12700 21600`.

**Right answer.** The first record has `FLAGGED: A1 already holds R-22.`, and the second job refuses
A1. README.md says that such a label "flags its cylinder, whenever it's scanned", and NOTES.md that
"however a job ends, it first reads the lines that are waiting". With `kill -INT` in place of the
key, that's just what happens.

**What it did.** The first job ended as `interrupted`, with no flag in the record or the register,
and no word that a scan was lost. The second job put 17,657 g of R-410A into A1, and exited with 0.

The flag is lost in the same way if the label and Ctrl-C come while the valve is closing, or while
the final weight is taken. Ctrl-Z and Ctrl-\ were tried during the final weight, and lose it too.

### Bug 2: ending the job while the valve is closing hides a correction
**Input.** The valve takes 1.5 s to close. A1's real capacity is 10,000 g, so its limit is 8,400 g.
1. Scan it wrongly as `A1 12700 21600`. It fills from 12,700 g to 30,200 g.
2. After `CLOSE`, while the valve still reports `MOVING`, type `done`, and then scan `A1 12700 10000`.

**Right answer.** The exit is 1, and the record has
`CHECK: A1 12700 10000 was scanned while A1 was filling.` NOTES.md says that "a contradicting label
that's scanned while it's closing still stops the job. Each different one gets a CHECK line." With
the two lines in the other order, that's what happens.

**What it did.** It exited with 0, `finished by the technician`, with no CHECK line or mark on a
cylinder that holds over twice its limit:

    A1        12,700 g        21,600 g  18,144 g  17,500 g   17,500 g

With Ctrl-C in place of `done`, the exit is 1, but there's no CHECK line either. Nor is there one if
the label comes first, and `kill -INT` follows before the valve has closed.

### For the owner to decide
Each of these was seen. They follow README.md or NOTES.md, or those don't say, but could hurt someone.
1. **Should a later job remember a correction?** A1's fill was stopped at 2,405 g by the right
   label, `A1 12700 10000`. The next job refused that label at its first scan. The one after took
   the wrong label unquestioned, and filled A1 to 17,653 g against a real limit of 8,400 g, with
   exit 0. `--history` marks neither fill.
2. **Should a correction's id be looked up in the register?** Y1 had taken R-22. An R-410A job was
   filling it as `X1 12700 21600 R-410A`, until `Y1 12700 21600` was scanned. There was a CHECK
   line, but no flag, though Y1 then held both. The next R-22 job filled Y1, with exit 0.
3. **Should the scale be watched at the prompt?** A1 ended at 30,200 g, and the valve leaked 30 g a
   second, with the scale reporting steady. After 30 s at the prompt it was over 250 g past its
   limit. There was no alarm, the record has 17,500 g, and the exit was 0.
4. **Should a knock decide what counts as a leak?** The second reading of a knock can be the first
   after the valve reports closed. At 45,000 g, it hid a leak of 100 g a second: there was no alarm,
   only "no steady final weight". A dip of 500 g for two readings, on a scale that then took 4 s to
   settle, raised the alarm and stopped the job with no leak at all.
5. **Should a job that can't start still close the inlet?** A job was killed with the inlet open.
   With the scale unplugged, or the register damaged, the next one exited with 2, left it open and
   didn't say so, though the controller was there to be told.
6. **Should a missing register be noticed when the logbook has fills?** A1 took R-22, and the
   register was removed. An R-410A job said that A1 held "something unknown. If you know what, add
   that to the label", and filled it once R-410A was added. `--history` shows A1 with both.
7. **Should a slip in typing bar a cylinder for good?** `A1 12700 21600 g`, `A2 12 700 21600` and
   `A3 12700 21600 410A` flagged them as holding `g`, `21600` and `410A`, and nothing clears a flag.
8. **Should jobs that run at once heed each other?** Job 2 filled `A1 12700 10000`. Job 1, still
   running, then took `A1 12700 21600` unquestioned, and filled it to 17,749 g with no CHECK line.
   A job also went on filling a cylinder that another had just flagged for R-22. Both exited with 0.
9. **Should a controller that's plugged back in at the prompt end the job?** It never got the next
   `OPEN`, and the job stopped with "the inlet was closed when it should have been open".

## 2027-01-07, after top-ups (7809fc3)
Every job below is for R-410A, through the built program on pseudo-terminals. Unless it's given, a
label is `ID 12700 21600`, so the limit is 18,144 g.

**Tried, and found right:**
- 32 random jobs with 710 fills, eight at once on one logbook, against a separate model of the
  refusals, cutoffs, record, `--job` and `--history`. They had top-ups at 200 g and 201 g either way.
- Top-ups of a light cylinder and with a changed label, and a stuck valve, Ctrl-Z or a kill in one.
- A hangup, or a closed standard error, while the valve was slow to close.
- The logbook cut at every byte, put back to an older copy or removed during a job, and reached
  through a link.
- Odd units, ids, dates and job numbers, a record typed back in, a line of 5 MB, and 30,000 kept
  jobs (0.4 s for `--history`).

### Bug: a label that shows an overfill leaves no trace in the record
**Input.** A1's real capacity is 10,000 g, so its limit is 8,400 g.
1. Scan it wrongly as `A1 12700 21600`. It fills from 12,700 g, and is knocked at 22,700 g.
2. At the next prompt, scan the right label, `A1 12700 10000`. It's refused, with "If the label is
   right, scan it again."
3. Scan it again, and then type `done`.

**Right answer.** The record has `CHECK: A1 was 12700 21600 in job 1.`, or some other warning.
README.md says "scan it again at the next prompt. The record then gets a line such as" that one. The
logger has believed the label, and has itself worked out that a cylinder which this job filled is
1,600 g over its limit. The record shouldn't show that cylinder as safe.

**What it did.** It said `A1 can't be filled: it holds 10,000 g, and its limit is 8,400 g.`, in the
words that it uses for any full cylinder. It exited with 0, and the record has no CHECK line or mark:

    A1        12,700 g        21,600 g  18,144 g  10,000 g   10,000 g

The next job took the wrong label at its first scan, and filled A1 to 17,500 g, again with exit 0 and
no mark. That's over twice its limit. Had the knock come at 13,100 g, with no overfill, the same
scans would have given the CHECK line.

A test, "a label that's believed can still be refused, and then gets no CHECK line", asks for no line
where the cylinder was only filled in an earlier job. It doesn't cover one that's in this record.

### For the owner to decide
Each of these was seen. They follow the ticket, README.md or NOTES.md, but could hurt someone.
1. **Should the 200 g that a top-up may lose be able to add up?** A1 took six fills of 1,000 g, each
   followed by a top-up that started 200 g lower, and was then filled to 30,200 g. The record has a
   limit of 18,144 g, Holds 17,500 g and Recovered 18,700 g, with no mark and exit 0. If the scale
   drifted, or the hose took the weight, A1 is 556 g over. Within one fill, that fall stops the job.
2. **Should a correction count while the final weight is being taken?** A1 was filled to 30,200 g,
   and `A1 12700 10000` was scanned after the valve reported closed, while the scale was settling.
   There was no message, CHECK line or mark, and the exit was 0. A moment sooner, it stops the job.
3. **Should an overfill that's found at a later scan be marked?** A1 ended at 30,700 g, and was
   scanned again at 30,900 g, as after a slow leak. The logger said that it holds 18,200 g, which is
   over its limit. At 32,000 g it said only that this may be another cylinder. There was no alarm,
   the record has 18,000 g with no mark, and the exit was 0.
4. **Should a light cylinder's lower limit outlast its job?** (NOTES.md, question 2.) A1 went from
   12,500 g to 13,000 g in one job, and on to 30,800 g in the next. It has taken 18,300 g, and the
   record has Holds 18,100 g with no mark.
5. **Should the cylinder be weighed again if the inlet's opening is held up?** With the terminal
   paused by Ctrl-S, A1 was scanned at 12,700 g, and the scale then went to 20,000 g, as if the
   cylinder was swapped. Once the terminal was resumed, the inlet opened. The fill added 10,200 g,
   and was recorded as 17,500 g, with exit 0.

README.md already warns of two more, and both are as it says. A frozen scale keeps the inlet open,
and a label that's read twice confirms itself. The second now reaches top-ups: `A1 12700 26100`, read
twice, took A1 to 20,900 g with a CHECK line.

### What README.md calls proved
With these slips made together in a scratch copy, all 193 claims were still proved. The program has
none of them, and README.md now says that these parts are only tested.
- The job fills an empty cylinder although it was refused because the scale still read the last
  one's weight.
- The record's Limit is the water capacity, and its Holds is only what the latest fill added. OVER
  LIMIT goes by those two.
- The check for room goes by the tare, even for a cylinder that started below it.
