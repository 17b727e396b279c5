# Notes

## Open questions
There are none.

## Rules that must always hold
README.md's limits give the known gaps in these.

1. My build is never cut short to save money.
2. No machine is rented, and no build begun, that's expected to take this run's spending past the
   latest cap, or for an ordinary request into the latest reserve. Machines that are still starting
   count toward that spending.
3. Once spending is past the cap, no machine has two builds overrun the periods budgeted for them.
4. What was spent before this run never gets a request refused.
5. The reported cost is the price of every period that was begun, no more and no less. I'm never
   billed for a machine that the provider says it didn't make.
6. When the worker has drained, we aren't paying for any machine, even one that started late. No
   record keeps another machine from being released.
7. Whatever becomes of the worker's output, builds finish and a drain releases every machine.
8. Every request gets exactly one answer, even if its machine is lost.
9. A command that never ran costs me neither a machine nor a request.
10. A machine that's on its way counts as capacity, so we don't rent twice for the same work.
11. As far as the estimates can tell, my urgent build finishes as soon as it would if no ordinary
    request were waiting.
12. Keeping a machine for one request never leaves it idle while another of the same group, urgent
    or ordinary, would use it, and never gets one of that group refused.
13. I never pay for another machine because a request for another project or target took a place
    that was planned on a new one, unless an urgent request took it from an ordinary one, or keeping
    the place would get a request refused.

## Other rules
These are the rules that neither SPEC.md nor README.md gives. They use README.md's terms, such as
*budgeted* and *the expected bill*.

### The bill and the cap
- A machine is billed from the order to start it until the provider confirms its release.
- A build, a start or a release that runs longer than its estimate can begin a period that the cap
  doesn't cover. The work is left to finish, unless it's a start and the cap has been lowered. The
  period is reported, and nothing more is bought. Once such a period is expected, its money isn't
  spent on anything else.
- A machine is released for an overrun however its build went, and only if this run's spending is
  past the whole cap, reserve included. The paid time of other machines may still be used.
- An ordinary request only adds a period if the whole expected bill, with what's spent and planned
  for urgent requests, then stays within the cap less the reserve. It also leaves what urgent
  requests will be able to use once a starting machine has given back the money for its build. Time
  that's already paid for is anyone's, and so is a period that's still budgeted for a release.
- A request is answered `over_cap` once no work is in hand and its part of the cap leaves no way to
  build it. Until then it can be rushed, and afterward it stays answered, even if the cap is raised.
  An urgent request that's only waiting to rent, after a failed start or at the limit on machines,
  counts as work in hand. The worker keeps running.
- A `cap` line writes `cap_changed` even if nothing differs, and even in a drain. A bad one changes
  nothing. The waiting requests are planned again once the lines that came with it have been read.

### A lower cap
Once a `cap` line has lowered the cap, or the cap less the reserve, this section holds for the rest
of the run.
- While the expected bill is past the cap, starting machines lose the money for their first builds,
  and an idle machine loses any budgeted period that it hasn't begun. Outside the pause after a
  build that couldn't be run, an idle machine also loses it if the bill is past the cap less the
  reserve, though an urgent request may still buy it. A build that couldn't be run is judged as a
  new one, so a lower cap can cost it its machine.
- From a start's last call, its next period is part of the expected bill, however soon it's expected
  to be ready, and it's stopped if that bill is past the cap, even in a drain. The newest go first,
  until the rest fit, so a start goes on if stopping newer ones at their own last calls will make
  room for it. One that the cap covers goes on even if no build can follow it, until
  `--start-timeout`.
- A start that's stopped ends as a failed start, but doesn't pause renting. If it had been let past
  its last call, it keeps its next period in the expected bill until it has ended, unless it's a
  `cap` line that stops it. Its request may be answered `over_cap` at the stop, without waiting to
  see whether the start exits with 75, and money that then comes back is left for later requests. A
  request does wait for a start that has timed out.

### Who goes first
- Urgent requests are planned in the order that they became urgent, and ordinary ones oldest first.
  A later request only goes ahead on a machine that the earlier ones passed over, or on one that's
  kept for it within its own group.
- An urgent request is planned as it would be with `--patience 0s`. That may mean waiting for a warm
  machine, and a tie doesn't rent. Any machine that's starting is capacity for it, but of those that
  are equally good, it avoids one that was rented for an ordinary request of another project or
  target.
- A running build is never stopped for an urgent one. The cap, the limit on machines, the pauses
  after failures, the three tries and a drain apply to both groups, and they share the estimates.
- A rush puts a waiting request at the back of the urgent ones, and doesn't restart its wait. For
  one that's building, it only matters if that's requeued. An id that no unfinished request has gets
  `invalid_line`.

### Keeping a new machine
- A new machine's first build is kept for the project and target of the request that justified it.
  The machine is also kept for every build, of any project, that's planned on it before that first
  build begins, but not for a request that comes or is rushed later. An older request for another
  project or target, which had chosen to wait elsewhere, goes after those builds or somewhere else.
  Among requests for one project and target, the oldest has first choice.
- Places are kept within each group. An urgent request may take any that's kept for an ordinary one,
  which is then planned again and may rent. No ordinary request takes one that's kept for an urgent
  one.
- A place is only kept while a waiting request wants it. If they all have a better one, such as a
  warm machine that will soon be free, it's anyone's, and of two places for one request only the
  better is kept. A request that passed over its own machine only takes it back to avoid a rental,
  and may rent another if the wait that it chose turns out longer than planned.
- Once the cap or the limit on machines allows no more rentals, a build that would rather rent
  usually isn't planned on a new machine. A plan only looks past it to fill an idle machine, and the
  rest of the queue is taken oldest first.
- If a plan shows that keeping machines leaves another request no way to be built, it keeps only
  first builds. If those do the same, it keeps no ready machine, and the queue takes them in turn. A
  request that loses its place then waits, is answered `over_cap`, or rents another machine if the
  cap allows.

### Estimates and idle machines
- An estimate is the median of the last five successes, and lasts only for this run. Something
  that's overdue is expected to take as long again as it's late. A release is expected to take
  `--release-time` from now, until it has ended.
- A machine holds the assets of the last `--projects-per-machine` projects that it built
  successfully.
- An idle machine is kept until `--release-time` before its period ends. One whose build couldn't be
  run also stays until the pause is over, but no longer than that build was expected to take.

### When something fails
- A request whose machine is lost goes to the front of its group. A build that's killed by a signal
  counts as a lost machine.
- A machine that its precheck finds gone is reported lost and released. That try has its `building`
  and `requeued` events. Any other answer lets the build run, and the precheck's time isn't part of
  the build's. The build has begun once its `building` event is written, so it isn't judged against
  the cap again: a slow precheck is an overrun like any other, and a drain, a pause or a new cap
  that comes meanwhile doesn't stop the build.
- A command can't be run if the provider is missing, isn't a program or is being written over, or if
  the system refuses a new process. One whose launch timed out may have run, and counts as killed.
- A request whose build can't be run goes back to the front of its group, with a warning and a
  `requeued` event, and those that fail together keep their order. Each try has its `building`
  event. No build then begins, and nothing is rented, for 1 s, and four times as long after each
  further failure, up to 5 minutes. Failures that come together count once, and the pause is back to
  1 s as soon as a later build's command has been launched. The worker never gives up.
- After a failed start, renting pauses for 1 s, then four times as long each time, up to 5 minutes.
  From the second failure in a row, machines are tried one at a time. The worker never gives up. A
  machine that can't be recorded in `--state` isn't started, and counts as a failed start.
- A failed release is tried again every 5 s, and a drain waits for it however long that takes.
- Before it begins, the worker checks a machine that doesn't exist, and stops unless the answer is
  75.

### What an earlier run left
- A leftover machine counts toward this run's periods and cost from when it was rented, so a
  report's cost may pass the cap. So does one whose record outlived its release, which overstates
  the cost. Its time goes by the computer's date, so it's wrong if that was set after the machine
  was rented.
- A record is damaged if it can't be read, holds no date or would take the leftovers' cost past 900
  trillion, which is nearly the most that a report can hold. The worker warns, bills its machine
  from now and releases it. That first period counts toward the cap, so under a cap of one period it
  leaves nothing for a request. The worker never empties a folder that's in a record's place, so
  each run warns of that one, and bills it, until it's removed.

### Input and output
- A name has up to 255 letters, digits, dots, dashes and underscores, and begins with a letter or a
  digit. The default target is `default`. Blank lines, and those that begin with #, are skipped.
- A line that's invalid, over 4,096 bytes, or repeats the id of an unfinished request gets an
  `invalid_line` event and no other answer. Its ending and a byte-order mark are no part of a line.
- A report's builds and waits have one entry for each `building` event, timed from when its request
  was last queued. `urgent_waits` has those that were urgent when they began.
- If standard output is closed, the worker drains. If it's only unread, the events wait in memory.
- Time that the worker's own computer spends asleep isn't counted, so run it on one that stays
  awake.
