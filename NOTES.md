# Notes

## Rules that must always hold
1. A cylinder is never allowed more than 80% of its water capacity times the refrigerant's density
   factor, rounded down to whole grams.
2. An inlet never opens, for the next cylinder or for a top-up, until the valve has reported closed
   after the fill before it.
3. The job total is the sum of the cylinders' net weights, in the record's Recovered column and in
   the history. Each total in the history is the sum of its refrigerant's lines.
4. No cylinder is ever assigned two refrigerants, or filled with one after it has been flagged as
   holding another, in one job or across jobs that share a register.
5. The inlet is never left open unwatched. However a fill ends, the logger tells the valve to close,
   and raises the alarm if it doesn't.
6. The inlet is never kept open after a label that contradicts the one being filled.
7. Every fill whose inlet was told to open is in the logbook exactly once, however its job ends, and
   no saved weight is ever changed or lost.
8. Keeping the logbook never delays closing the inlet or raising an alarm.
9. A label that has been corrected never opens the inlet at its first scan, until that cylinder has
   been filled again.
10. A job never exits with 0 once it has found a cylinder that it filled to be over its limit.

## Other rules

### Starting and ending
- A job doesn't start if its refrigerant isn't in src/refrigerants.stet, if another job is using its
  scale or controller, or if the register is damaged or its folder is a relative path.
- A job first closes the inlet, in case an earlier run left it open, and only then gets its number.
  One that can't start, or is killed before that, isn't kept.
- A job that can't start waits for the valve too, whatever signal comes, and says ahead of its own
  message if it never reports closed. It leaves alone a controller that another job is using, and
  only mentions one that can't be opened if nothing else is wrong.
- The end of the input counts as `done`. Ctrl-C, Ctrl-Z, Ctrl-\, SIGTERM and a hangup stop the job:
  the inlet is closed, the cylinder is weighed, and the record is printed.
- Whatever stops a fill is the job's reason for ending, except that `done` gives way to a late
  correction, or to a flag that can't be saved.

### Accepting a cylinder
- Ids are printable ASCII, and are read in upper case. Any fourth word on a label is taken for a
  refrigerant. A weight is at most a thousand tonnes, and a fraction of a gram is rounded up.
- A cylinder is refused, and the job goes on, if it:
  - holds another refrigerant, by its label or the register. It's flagged for each that they name.
  - has a changed label that isn't confirmed. A flag is given as the reason ahead of this one.
  - gives no steady weight within 10 s.
  - is over 200 g from its own latest final weight in this job. That's given as the reason ahead of
    any other that goes by its weight.
  - is over 200 g below its tare.
  - is within 200 g of the last fill's final weight, and that was another cylinder.
  - is over 200 g above its tare, and neither its label nor the register says what it holds. A flag
    for the job's own refrigerant says so.
  - is already within the margin of its limit.
- Only that last refusal finds a cylinder to be over its limit. The record then gets a CHECK line
  with the label as it was scanned, once for each weight. If this job filled it, the job stops, and
  the cylinder keeps the line that it had.
- A cylinder is assigned its refrigerant once it's accepted, even if nothing then flows. It's
  weighed, and the register is last read, before its inlet opens. So neither a later flag from
  another job nor a swap while the terminal is paused is noticed.

### Changed labels
- A label has changed if its tare or capacity differs from its cylinder's latest fill, weighed or
  not, and it's shown against that fill. Otherwise it has changed if it differs from a correction
  since that fill, and is shown against the latest such. So until the next fill, every label of a
  corrected cylinder has to be scanned twice.
- The fills that count are this job's and those of jobs with lower numbers. Every job's corrections
  count, even if it started later.
- A changed label is confirmed if the label before it at this job's prompts was refused for the same
  change, or confirmed it. A line that isn't a label, or wasn't asked for, makes no difference.
- A confirmed label is a correction. It's saved at once, even if nothing is then filled, and gets
  one CHECK line however often it's scanned. A label that stops its own cylinder's fill with another
  tare or capacity is one too. That's saved with the final weight, so a kill before then loses it.

### Lines that weren't asked for
- Every label that's read and names another refrigerant flags its own cylinder. If the register
  can't be read or saved, the job stops, but the flag is still in the record.
- If a different label is scanned before the inlet opens, or the cylinder is flagged meanwhile,
  nothing is filled, and the logger asks again.
- A label with another id, tare, capacity or refrigerant contradicts a fill until the valve has
  reported closed. From then until the next prompt, or until the finished record is being saved,
  only one with the same id and another tare or capacity does. Other scans are ignored.
- A contradicting label stops the job, even after `done` or a signal, and each different one gets a
  CHECK line. If it has another id, and it or the register says that the cylinder with that id
  holds another refrigerant, that cylinder is flagged both for that and for the job's own.
- During a fill, lines are read in order, with a weighing between each and the next. However a job
  ends, it first reads the lines that are waiting, for up to 0.2 s.
- While a job runs, its terminal is set to keep waiting lines at Ctrl-C, Ctrl-Z and Ctrl-\
  (`stty noflsh`). A job that's killed outright can't undo that, and one that's started in the
  background doesn't set it. A terminal that really hangs up loses the lines that hadn't been read.

### Filling
- The alarm is raised if the valve hasn't reported closed after 3 s. After 30 s the job ends.
- Until the valve is seen to move after `OPEN`, one `VALVE CLOSED` is passed over for each request
  of this job that went unanswered, since it could be that request's late answer.
- A fill is stopped, and the job with it, if the scale or the controller misses two requests in a
  row, or if the valve reports closed by itself. That includes a controller that was unplugged and
  plugged back in at a prompt, since it misses the next `OPEN`.
- A weight is *reached* once one steady reading, or three in a row, have been at or above it, even
  after `CLOSE`. A steady reading that's over 200 g below that is a fall, and stops the job.
- A knock of one or two unsteady readings isn't recorded. It closes the inlet if it reads at the
  cutoff or over 200 g low, but the job goes on if the final weight hasn't fallen.
- A final weight has to be steady within 10 s, or the job ends. It's UNCONFIRMED then, and after a
  fall, a silent scale or an inlet that never reported closed. Such a weight is the last reading
  that hadn't fallen, steady or not. One that's over the limit is marked OVER LIMIT.
- A leak is only looked for while the final weight is taken. From 3 s after the valve reports
  closed, it's an unsteady reading that's over 200 g above the first one after that report. So a
  knock in that first reading can hide a leak, or pass for one. A leak stops the job even if the
  scale then settles, and one that passes the limit is reported as both.
- Only alarms are printed during a fill, since a paused terminal would hold up the logger. While one
  waits to be shown, a stuck valve is still told to close, and a leak is still weighed.

### The record and the logbook
- A cylinder's line is where it was first filled. It has its latest fill's tare, capacity, limit,
  Holds and marks, and Holds counts from the same weight as the limit. Recovered is the sum of what
  its fills added, even if the latest is NOT WEIGHED, so a change between them isn't counted. The
  message after a fill, and its line in the history, have only what that fill added.
- A cylinder that's saved but then isn't filled is taken out of the logbook again. A kill just
  before its inlet opens leaves it there as NOT WEIGHED.
- The logbook has also failed if it no longer has this job, or if another job keeps it locked for
  10 s. The record's `Ended:` line then says so after any other reason. The job still tries to save
  its whole record as it ends, and prints it either way.
- `--job` prints what was last saved, with the limits and marks that it had then, even if a density
  factor has changed since. A job that was killed or is still running is `not finished`.
- `--unit` and `--cylinder` match the whole name, ignoring ASCII case and spaces around it. `--from`
  and `--to` include those days, and go by the UTC date on which the job started. If a filter is
  given twice, the last one counts.
- A report goes to standard output. It exits with 2 for a wrong command line, an unknown job or a
  logbook that can't be used, and with 3 if it can't be written.
