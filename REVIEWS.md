# Reviews

## 2027-01-07, after top-ups (7809fc3)
Every job below is for R-410A, through the built program on pseudo-terminals. Unless it's given, a
label is `ID 12700 21600`, so the limit is 18,144 g.

**Tried, and found right:**
- 32 random jobs with 710 fills, eight at once on one logbook, against a separate model of the
  refusals, cutoffs, record, `--job` and `--history`. They had top-ups at 200 g and 201 g either way.
- Top-ups of a light cylinder and with a changed label, and a stuck valve, Ctrl-Z or a kill in one.
- A hangup, or a closed standard error, while the valve was slow to close.
- The logbook cut at every byte, put back to an older copy or removed during a job, and reached
  through a link.
- Odd units, ids, dates and job numbers, a record typed back in, a line of 5 MB, and 30,000 kept
  jobs (0.4 s for `--history`).

### Bug: a label that shows an overfill leaves no trace in the record
**Input.** A1's real capacity is 10,000 g, so its limit is 8,400 g.
1. Scan it wrongly as `A1 12700 21600`. It fills from 12,700 g, and is knocked at 22,700 g.
2. At the next prompt, scan the right label, `A1 12700 10000`. It's refused, with "If the label is
   right, scan it again."
3. Scan it again, and then type `done`.

**Right answer.** The record has `CHECK: A1 was 12700 21600 in job 1.`, or some other warning.
README.md says "scan it again at the next prompt. The record then gets a line such as" that one. The
logger has believed the label, and has itself worked out that a cylinder which this job filled is
1,600 g over its limit. The record shouldn't show that cylinder as safe.

**What it did.** It said `A1 can't be filled: it holds 10,000 g, and its limit is 8,400 g.`, in the
words that it uses for any full cylinder. It exited with 0, and the record has no CHECK line or mark:

    A1        12,700 g        21,600 g  18,144 g  10,000 g   10,000 g

The next job took the wrong label at its first scan, and filled A1 to 17,500 g, again with exit 0 and
no mark. That's over twice its limit. Had the knock come at 13,100 g, with no overfill, the same
scans would have given the CHECK line.

A test, "a label that's believed can still be refused, and then gets no CHECK line", asks for no line
where the cylinder was only filled in an earlier job. It doesn't cover one that's in this record.

### For the owner to decide
Each of these was seen. They follow the ticket, README.md or NOTES.md, but could hurt someone.
1. **Should the 200 g that a top-up may lose be able to add up?** A1 took six fills of 1,000 g, each
   followed by a top-up that started 200 g lower, and was then filled to 30,200 g. The record has a
   limit of 18,144 g, Holds 17,500 g and Recovered 18,700 g, with no mark and exit 0. If the scale
   drifted, or the hose took the weight, A1 is 556 g over. Within one fill, that fall stops the job.
2. **Should a correction count while the final weight is being taken?** A1 was filled to 30,200 g,
   and `A1 12700 10000` was scanned after the valve reported closed, while the scale was settling.
   There was no message, CHECK line or mark, and the exit was 0. A moment sooner, it stops the job.
3. **Should an overfill that's found at a later scan be marked?** A1 ended at 30,700 g, and was
   scanned again at 30,900 g, as after a slow leak. The logger said that it holds 18,200 g, which is
   over its limit. At 32,000 g it said only that this may be another cylinder. There was no alarm,
   the record has 18,000 g with no mark, and the exit was 0.
4. **Should a light cylinder's lower limit outlast its job?** (NOTES.md, question 2.) A1 went from
   12,500 g to 13,000 g in one job, and on to 30,800 g in the next. It has taken 18,300 g, and the
   record has Holds 18,100 g with no mark.
5. **Should the cylinder be weighed again if the inlet's opening is held up?** With the terminal
   paused by Ctrl-S, A1 was scanned at 12,700 g, and the scale then went to 20,000 g, as if the
   cylinder was swapped. Once the terminal was resumed, the inlet opened. The fill added 10,200 g,
   and was recorded as 17,500 g, with exit 0.

README.md already warns of two more, and both are as it says. A frozen scale keeps the inlet open,
and a label that's read twice confirms itself. The second now reaches top-ups: `A1 12700 26100`, read
twice, took A1 to 20,900 g with a CHECK line.

### What README.md calls proved
With these slips made together in a scratch copy, all 193 claims were still proved. The program has
none of them, and README.md now says that these parts are only tested.
- The job fills an empty cylinder although it was refused because the scale still read the last
  one's weight.
- The record's Limit is the water capacity, and its Holds is only what the latest fill added. OVER
  LIMIT goes by those two.
- The check for room goes by the tare, even for a cylinder that started below it.
