# Notes

## Open questions
1. **Is a dip a knock too?** The logger takes it as one. If an unsteady fall closes the inlet, and
   the steady final weight is back within 200 g, the job goes on. A propped cylinder could look like
   that, if enough flowed while the valve closed. A steady fall always stops the job.
2. **Do readings after `CLOSE` count toward a weight that's reached?** They do, or a long knock at
   the cutoff wouldn't stop the job. So three high readings while the scale settles stop it too.
3. **Should a label that's neither asked for nor scanned during a fill be flagged?** It isn't. So if
   one names another refrigerant during the first or final weighing, that's not remembered.

## Rules that must always hold
1. A cylinder is never allowed more than 80% of its water capacity times the refrigerant's density
   factor, rounded down to whole grams.
2. The next cylinder's inlet never opens until the previous one has reported closed.
3. The job total is the sum of the cylinders' net weights.
4. No cylinder is ever assigned two refrigerants, in one job or across jobs that share a register.
5. The inlet is never left open unwatched. However a fill ends, the logger tells the valve to close,
   and raises the alarm if it doesn't.
6. The inlet is never kept open after a label that contradicts the one being filled.
7. A cylinder that has been flagged as holding one refrigerant is never filled with another, in any
   job that shares the register.

## Other rules
- The density factor may be above 1, so R-22, at 1.19, may reach 95.2% of the water capacity's
  weight, which is 80% of the volume.
- The limit covers all that a cylinder holds. The job total counts only what this job added.
- A job starts by closing the inlet, in case an earlier run left it open.
- A job doesn't start if another is using its scale or its controller.
- The alarm is raised if the valve hasn't reported closed after 3 s. After 30 s the job ends.
- A leak is only looked for while the final weight is taken, so until the first steady reading or
  for 10 s. A slower one raises no alarm. A leak that passes the limit is reported as both.
- Until the valve is seen to move after `OPEN`, one `VALVE CLOSED` is passed over for each request
  of this job that went unanswered, since it could be that request's late answer.
- A fill is stopped, and the job with it, if the scale or the controller misses two requests in a
  row, if the valve reports closed by itself, or if a steady reading is over 200 g below the highest
  weight reached, even if it's the final one. After such a fall or a silent scale, the weight is
  UNCONFIRMED. It's the last reading that hadn't fallen, even if that could have been a knock.
- A cylinder that ends over its limit stops the job, and is marked OVER LIMIT in the record.
- A first or final weight has to be steady within 10 s. Without a first one, the cylinder has to be
  scanned again. Without a final one the job ends, and the last good reading, steady or not, is
  marked UNCONFIRMED. So is the weight of a cylinder whose inlet never reported closed.
- A cylinder is refused, and the job goes on, if it:
  - holds another refrigerant, by its label or the register. If each names a different one, it's
    flagged for both.
  - is over 200 g above its tare, and neither its label nor the register says what it holds. A flag
    for the job's own refrigerant says so.
  - is over 200 g below its tare.
  - is within 200 g of the last cylinder's final weight, since that one may still be on the scale.
  - is already within the margin of its limit.
  - has been filled in this job.
- A cylinder that starts below its tare has its limit counted from that lower weight.
- A cylinder is assigned its refrigerant once it's accepted, even if nothing then flows.
- If the register is damaged or can't be saved, nothing is filled. What a label names is still
  flagged in the record.
- The register is last read just before a fill, so another job's flag doesn't stop one under way.
- If a different label is scanned before the inlet opens, nothing is filled, and the logger asks
  again. The first cylinder stays assigned.
- The inlet counts as open until the valve reports closed, so a contradicting label that's scanned
  while it's closing still stops the job. Each different one gets a CHECK line. If it names another
  refrigerant, its own cylinder is flagged, which may not be the one that was filling.
- Any other scan during a fill is ignored, and so is a label between the valve's reporting closed
  and the next prompt. Lines are read in order, with a weighing between each and the next.
- Only alarms are printed during a fill, since a paused terminal would hold up the logger. While one
  waits to be shown, a stuck valve is still told to close, and a leak is still weighed.
- The end of the input counts as `done`. Ctrl-C, Ctrl-Z, Ctrl-\, SIGTERM and a hangup stop the job:
  the inlet is closed, the cylinder is weighed, and the record is printed.
- The record is only printed, and not kept. Its times are in UTC.
- Ids are printable ASCII, and are read in upper case. A weight is at most a thousand tonnes, and a
  scale's fraction of a gram is rounded up.
- A job can only be for a refrigerant in src/refrigerants.stet.
