# Notes

## Open questions
SPEC.md is a brief, so these were decided without the owner.

1. **What does the spending cap cover?** Here it's a total for one run of the worker, and a restart
   begins a new one. A separate limit on machines holds down the spending in any one period.
2. **May the bill pass the cap?** A busy machine is never retired, so a build that runs longer than
   its estimate can begin a period that the cap doesn't cover. So can a slow start or release. The
   work is left to finish, the period is reported, and nothing more is bought. Once such a period is
   expected, its money isn't spent on anything else.
3. **When does billing begin and end?** From the order to start a machine until the provider confirms
   its release. A failed start is billed too, unless the provider says that it made no machine.
4. **What does a drain do with requests that are still waiting?** It cancels them, and says so.
   Running builds finish. The end of the input is gentler: every request is served first.
5. **Does a rented machine belong to the request that justified it?** Here it doesn't. An older request
   that was content to wait may take it, and the later one may then rent another. So two builds of one
   project, followed by one of another, rent three machines by default, where the first plan had two.
   Rule 3 is read as "never more machines on their way than requests waiting". Holding a machine for
   its request would save some periods, but would let that request go ahead of older ones.

## Rules that must always hold
1. My build is never cut short to save money.
2. No machine is rented, and no build begun, that's expected to take the bill past the cap. Machines
   that are still starting count toward it.
3. A machine that's on its way counts as capacity, so we don't rent twice for the same work.
4. The reported cost is the price of every period that was begun, no more and no less.
5. When the worker has drained, we aren't paying for any machine, even one that started late.
6. Every request gets exactly one answer, even if its machine is lost.

## Other rules
- Requests are planned oldest first. A later one only goes ahead on a machine that the earlier ones
  passed over.
- An estimate is the median of the last five successes, and lasts only for this run. Something that's
  overdue is expected to take as long again as it's late. A release is expected to take
  `--release-time` from now, until it has ended.
- A machine counts as on its way until its start has taken twice as long as expected. After that, a
  request may rent another.
- A machine holds the assets of the last `--projects-per-machine` projects that it built successfully.
- An idle machine is kept until `--release-time` before its period ends.
- A request is answered `over_cap` once no work is in hand and the cap leaves no way to build it. The
  worker keeps running.
- A request whose machine is lost goes to the front of the queue, and is answered `lost` the third
  time. A build that's killed by a signal, or can't be run, counts as a lost machine.
- After a failed start, renting pauses for 1 s, then four times as long each time, up to 5 minutes.
  From the second failure in a row, machines are tried one at a time. The worker never gives up.
- A machine that can't be recorded in `--state` isn't started, and counts as a failed start.
- A failed release is tried again every 5 s, and a drain waits for it however long that takes.
- A machine that an earlier run left counts toward this run's cost and cap, from when it was rented.
  So does one whose record outlived its release, which overstates the cost.
- Before it begins, the worker checks a machine that doesn't exist, and stops unless the answer is 75.
- A report's waits have one entry for each build that began, from when its request was last queued.
  Requests that never began aren't in them.
- A name has up to 255 letters, digits, dots, dashes and underscores, and begins with a letter or a
  digit. The default target is `default`. Blank lines, and those that begin with #, are skipped.
- A line that's invalid, over 4,096 bytes, or repeats the id of an unfinished request gets an
  `invalid_line` event and no other answer.
- If the output is closed, the worker drains. If it's only unread, the events wait in memory.
- Time that the worker's own computer spends asleep isn't counted, so run it on one that stays awake.
