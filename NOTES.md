# Notes

## Open questions
1. **Are the density factors right?** SPEC.md gives none. Those in src/refrigerants.stet are the
   liquids' specific gravities at 25 °C, rounded down to two places. They were written without a
   reference at hand, so check them against the suppliers' data sheets before filling a cylinder.
2. **May a dense refrigerant weigh more than 80% of the water capacity?** SPEC.md opens with "never
   more than eighty percent of their water capacity by weight", and later scales that by the density
   factor. The logger follows the later formula, so R-22, at 1.19, may reach 95.2% of the water
   capacity's weight, which is 80% of the volume. If the first wording is meant, cap factors at 1.
3. **What do the controller and the scale really say?** SPEC.md gives neither protocol. README.md
   has the ones that were assumed, and they haven't met real hardware. Neither numbers its
   requests, so one late answer from the scale can put the logger a reading behind.
4. **What's the net weight of a cylinder that starts partly full?** The limit is applied to all that
   it holds. The job total adds up only what this job put in. The record shows both.
5. **Can an emptied cylinder take another refrigerant?** SPEC.md says "never", so nothing releases
   one.
6. **Should a weight that stops rising close the inlet?** It doesn't, since that's also how a nearly
   empty unit looks. So a frozen scale, or a cylinder that's propped up without a fall of over
   200 g, is overfilled unnoticed. A time limit would need the shop's slowest real flow.
7. **Is a dip a knock too, and do readings after `CLOSE` count as reached?** The logger takes both
   as yes. So if an unsteady fall closes the inlet and the steady final weight is back within 200 g,
   the job goes on, though a propped cylinder could look like that if enough flowed while the valve
   closed. And three high readings while the scale settles stop the job, like any longer knock.
8. **Should the shop have one register?** Each user and computer has its own, and sudo may change
    the user. Rule 4 only holds among the jobs that share one.

## Rules that must always hold
1. A cylinder is never allowed more than 80% of its water capacity times the refrigerant's density
   factor, rounded down to whole grams.
2. The next cylinder's inlet never opens until the previous one has reported closed.
3. The job total is the sum of the cylinders' net weights.
4. No cylinder is ever assigned two refrigerants, in one job or across jobs.
5. The inlet is never left open unwatched. However a fill ends, the logger tells the valve to close,
   and raises the alarm if it doesn't.
6. The inlet is never kept open after a label that contradicts the one being filled.
7. A cylinder that has been flagged as holding one refrigerant is never filled with another, in any
   job.

## Other rules
- A job starts by closing the inlet, in case an earlier run left it open.
- A job doesn't start if another is using its scale or its controller.
- The alarm is raised if the valve hasn't reported closed after 3 s. After 30 s the job ends.
- A leak is only looked for while the final weight is taken, so until the first steady reading or
  for 10 s. A slower one raises no alarm. A leak that passes the limit is reported as both.
- Until the valve is seen to move after `OPEN`, one `VALVE CLOSED` is passed over for each request
  of this job that went unanswered, since it could be that request's late answer.
- A fill is stopped, and the job with it, if the scale or the controller misses two requests in a
  row, if the valve reports closed by itself, or if a steady reading is over 200 g below the highest
  weight reached, even if it's the final one. After such a fall or a silent scale, the weight is
  UNCONFIRMED. It's the last reading that hadn't fallen, even if that could have been a knock.
- A cylinder that ends over its limit stops the job, and is marked OVER LIMIT in the record.
- A first or final weight has to be steady within 10 s. Without a first one, the cylinder has to be
  scanned again. Without a final one the job ends, and the last good reading, steady or not, is
  marked UNCONFIRMED. So is the weight of a cylinder whose inlet never reported closed.
- A cylinder is refused, and the job goes on, if it:
  - holds another refrigerant, by its label or the register. If each names a different one, it's
    flagged for both.
  - is over 200 g above its tare, and neither its label nor the register says what it holds. A flag
    for the job's own refrigerant says so.
  - is over 200 g below its tare.
  - is within 200 g of the last cylinder's final weight, since that one may still be on the scale.
  - is already within the margin of its limit.
  - has been filled in this job.
- A cylinder that starts below its tare has its limit counted from that lower weight.
- A cylinder is assigned its refrigerant once it's accepted, even if nothing then flows.
- If the register is damaged or can't be saved, nothing is filled. What a label names is still
  flagged in the record.
- The register is last read just before a fill, so another job's flag doesn't stop one under way.
- If a different label is scanned before the inlet opens, nothing is filled, and the logger asks
  again. The first cylinder stays assigned.
- The inlet counts as open until the valve reports closed, so a contradicting label that's scanned
  while it's closing still stops the job. Each different one gets a CHECK line. If it names another
  refrigerant, its own cylinder is flagged, which may not be the one that was filling.
- Any other scan during a fill is ignored, and so is a label between the valve's reporting closed
  and the next prompt.
- Only alarms are printed during a fill, since a paused terminal would hold up the logger. While one
  waits to be shown, a stuck valve is still told to close, and a leak is still weighed.
- The end of the input counts as `done`. Ctrl-C, Ctrl-Z, Ctrl-\, SIGTERM and a hangup stop the job:
  the inlet is closed, the cylinder is weighed, and the record is printed.
- The record is only printed, and not kept. Its times are in UTC.
- Ids are printable ASCII, and are read in upper case. A weight is at most a thousand tonnes, and a
  scale's fraction of a gram is rounded up.
- A job can only be for a refrigerant in src/refrigerants.stet.
