# Notes

## Rules that must always hold
1. A cylinder is never allowed more than 80% of its water capacity times the refrigerant's density
   factor, rounded down to whole grams.
2. An inlet never opens, for the next cylinder or for a top-up, until the valve has reported closed
   after the fill before it.
3. The job total is the sum of the cylinders' net weights. It's the sum of the Recovered column in
   the job's record, and the sum of the job's lines in the history.
4. No cylinder is ever assigned two refrigerants, in one job or across jobs that share a register.
5. The inlet is never left open unwatched. However a fill ends, the logger tells the valve to close,
   and raises the alarm if it doesn't.
6. The inlet is never kept open after a label that contradicts the one being filled.
7. A cylinder that has been flagged as holding one refrigerant is never filled with another, in any
   job that shares the register.
8. Every fill whose inlet was told to open is in the logbook exactly once, however its job ends, and
   no saved weight is ever changed or lost.
9. Each total in the history is the sum of the weights recovered on its refrigerant's lines.
10. Keeping the logbook never delays closing the inlet or raising an alarm.
11. A label that has been corrected never opens the inlet at its first scan, until that cylinder has
    been filled again.
12. A job never exits with 0 once it has found a cylinder that it filled to be over its limit.

## Other rules
- The density factor may be above 1, so R-22, at 1.19, may reach 95.2% of the water capacity's
  weight, which is 80% of the volume.
- The limit covers all that a cylinder holds. The job total counts only what this job added.
- A job starts by closing the inlet, in case an earlier run left it open. Only then does it read the
  logbook and get its number, so one that's killed before that isn't kept.
- A job doesn't start if another is using its scale or its controller.
- A job that can't start waits for the valve as any other does, whatever signal comes. If it never
  reports closed, the job says so ahead of its own message. A controller that can't be opened is
  only mentioned if nothing else is wrong.
- The alarm is raised if the valve hasn't reported closed after 3 s. After 30 s the job ends.
- A leak is only looked for while the final weight is taken, so until the first steady reading or
  for 10 s. A slower one raises no alarm. A leak that passes the limit is reported as both.
  A knock in the first reading after the valve reports closed can hide a leak, or pass for one.
- Until the valve is seen to move after `OPEN`, one `VALVE CLOSED` is passed over for each request
  of this job that went unanswered, since it could be that request's late answer.
- A fill is stopped, and the job with it, if the scale or the controller misses two requests in a
  row, if the valve reports closed by itself, or if a steady reading is over 200 g below the highest
  weight reached, even if it's the final one. After such a fall or a silent scale, the weight is
  UNCONFIRMED. It's the last reading that hadn't fallen, even if that could have been a knock.
- A dip counts as a knock. If an unsteady fall closes the inlet, and the steady final weight is back
  within 200 g, the job goes on. Readings after `CLOSE` count toward a weight that's reached.
- A cylinder that ends over its limit stops the job, and is marked OVER LIMIT in the record. One
  that's found to be over at a prompt keeps the line that it had. Its CHECK line has the label as it
  was scanned, and is given once for each weight. Only a cylinder that's refused as full is found
  to be over, since one that's refused for another reason may be another cylinder.
- A first or final weight has to be steady within 10 s. Without a first one, the cylinder has to be
  scanned again. Without a final one the job ends, and the last good reading, steady or not, is
  marked UNCONFIRMED. So is the weight of a cylinder whose inlet never reported closed.
- A cylinder is refused, and the job goes on, if it:
  - holds another refrigerant, by its label or the register. If each names a different one, it's
    flagged for both.
  - is over 200 g above its tare, and neither its label nor the register says what it holds. A flag
    for the job's own refrigerant says so.
  - is over 200 g below its tare.
  - is over 200 g from its own latest final weight in this job. That's given as the reason ahead of
    any other that goes by its weight.
  - is within 200 g of the last fill's final weight, and that was another cylinder, which may still
    be on the scale.
  - is already within the margin of its limit.
  - has a changed label, unless the label before it at this job's prompts was refused for the same
    change, or confirmed it. A line that isn't a label doesn't come between them, and a scan that
    wasn't asked for doesn't count. A flag is given as the reason ahead of this one.
- A label has changed if its tare or capacity differs from its cylinder's latest fill, in this job
  or an earlier one, weighed or not. It's then shown against that fill. Otherwise it has changed if
  it differs from a correction since the cylinder was last filled, and is shown against the latest
  such. So until the next fill, every label has to be scanned twice.
- An earlier job is one with a lower number. So if two run at once, the one that started first
  doesn't check a label against the other's fills. It does heed the other's corrections.
- A correction at a prompt is saved at once, and gets one CHECK line however often it's scanned. One
  that stops a fill is saved with the final weight, so a kill before that loses it.
- A cylinder that starts a fill below its tare has its limit counted from that lower weight, for the
  rest of the job, and so is its Holds. A later job goes by the tare again.
- A cylinder's line in the record has the tare, capacity and limit of its latest fill. If that fill
  is NOT WEIGHED, Holds is `?`, and Recovered is still what its earlier fills added.
- A cylinder is assigned its refrigerant once it's accepted, even if nothing then flows.
- If the register is damaged or can't be saved, nothing is filled. What a label names is still
  flagged in the record.
- The register is last read just before a fill, so another job's flag doesn't stop one under way.
- A cylinder isn't weighed again if its inlet's opening is held up, as by a paused terminal.
- A controller that's unplugged and plugged back in at a prompt misses the next `OPEN`, which stops
  the job.
- If a different label is scanned before the inlet opens, nothing is filled, and the logger asks
  again. The first cylinder stays assigned. Nor is it filled if a label has flagged it meanwhile.
- Any fourth word on a label is taken for a refrigerant, so a slip in typing can flag a cylinder.
- Every label that's read and names another refrigerant flags its cylinder, whenever it was scanned.
  However a job ends, it first reads the lines that are waiting, even past `done`, for up to 0.2 s.
- The inlet counts as open until the valve reports closed, so a contradicting label that's scanned
  while it's closing, or is stuck, still stops the job, even after `done` or a signal. Each
  different one gets a CHECK line. If it names another refrigerant, its own cylinder is flagged,
  which may not be the one that was filling.
- From then until the next prompt, or until the finished record is being saved, only a label with
  that cylinder's id and another tare or capacity does so. It's a correction too, and gets the same
  CHECK line. Others are then ignored, but for their flags.
- Any other scan during a fill is ignored. During a fill, lines are read in order, with a weighing
  between each and the next.
- Only alarms are printed during a fill, since a paused terminal would hold up the logger. While one
  waits to be shown, a stuck valve is still told to close, and a leak is still weighed.
- The end of the input counts as `done`. Ctrl-C, Ctrl-Z, Ctrl-\, SIGTERM and a hangup stop the job:
  the inlet is closed, the cylinder is weighed, and the record is printed.
- While a job runs, its terminal is set to keep waiting lines at those keys (`stty noflsh`). A job
  that's killed outright can't undo that, and one that's started in the background doesn't set it.
  A terminal that really hangs up still loses the lines that hadn't been read.
- The record's times are in UTC.
- A cylinder is saved in the logbook before its inlet opens, and its final weight before the next
  prompt or the record. If it then isn't filled after all, it's taken out again. A kill just before
  the inlet opens leaves it there as NOT WEIGHED.
- If the logbook fails during a job, nothing more is filled, the job exits with 1, and the record's
  `Ended:` line says so after any other reason. It has failed, too, if it no longer has this job, or
  if another job keeps it locked for 10 s. The job still tries to save its whole record as it ends.
  If it can't, `--job` shows what was last saved.
- A kept record keeps the limits and marks that it had, even if a density factor is later changed.
- Only the history marks a total as INCOMPLETE. If a filter is given twice, the last one counts.
- Ids are printable ASCII, and are read in upper case. A weight is at most a thousand tonnes, and a
  scale's fraction of a gram is rounded up.
- A job can only be for a refrigerant in src/refrigerants.stet.
