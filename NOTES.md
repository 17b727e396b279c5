# Notes

## Open questions
1. **Is a build judged against the cap again after its machine's check?** Here it isn't, since any
   answer but 75 has to let it run. It has begun when its `building` event is written, so a slow check
   is an overrun like any other, and a drain, a pause or a new cap that comes meanwhile doesn't stop it.
2. **Does a request wait to see whether a start that a lower cap stopped exits with 75?** Here it
   doesn't, since planning is to be unchanged. It may be answered `over_cap` at the stop, and the money
   that comes back is left for later requests. It does wait for a start that has timed out.

## Rules that must always hold
1. My build is never cut short to save money.
2. No machine is rented, and no build begun, that's expected to take this run's spending past the
   cap. Machines that are still starting count toward it.
3. A machine that's on its way counts as capacity, so we don't rent twice for the same work.
4. The reported cost is the price of every period that was begun, no more and no less.
5. When the worker has drained, we aren't paying for any machine, even one that started late.
6. Every request gets exactly one answer, even if its machine is lost.
7. I never pay for another machine because a request for another project or target took a place that
   was planned on a new one, unless an urgent request took it from an ordinary one.
8. Keeping a machine for one request never leaves it idle while another would use it, and never gets a
   request refused. This is weighed within each group, since rule 12 would fail otherwise.
9. What was spent before this run never gets a request refused.
10. No record keeps another machine from being released.
11. A command that never ran costs me neither a machine nor a request.
12. As far as the estimates can tell, my urgent build finishes as soon as it would if no ordinary
    request were waiting. README.md's limits give a small gap near the cap.
13. No ordinary request rents a machine, or begins a build, that's expected to spend the reserve.
14. Once I've changed the cap, every new rental and build is judged by the new cap and reserve.
15. Whatever becomes of the worker's output, builds finish and a drain releases every machine.
16. Once spending is past the cap, no machine has two builds overrun their reserved periods.
17. I'm never billed for a machine that the provider says it didn't make.

## Other rules
- The cap is a total for one run of the worker, and a restart begins a new one. A separate limit on
  machines holds down the spending in any one period.
- A build, a start or a release that runs longer than its estimate can begin a period that the cap
  doesn't cover. The work is left to finish, unless it's a start and the cap has been lowered. The
  period is reported, and nothing more is bought. Once such a period is expected, its money isn't
  spent on anything else.
- When a build ends in a period that wasn't reserved for it, and this run's spending is then past the
  cap, its machine is released at once, however the build went. Other paid time may still be used. The
  reserve plays no part in this. By rule 11, a build whose command couldn't be run keeps its machine.
- A `cap` line lasts for this run, and what the run has spent counts toward it, even if that's more.
  It writes `cap_changed` even if nothing differs, and even in a drain. A bad line changes nothing.
  The waiting requests are planned again once the lines that came with it have been read. One that was
  answered `over_cap` stays answered.
- A lower cap doesn't release a machine that's building, since rule 1 comes first. The build may then
  begin periods that the new cap doesn't cover.
- Rule 11 doesn't keep a machine past a lower cap. A build that couldn't be run is a new build when
  it's tried again, so it's the cap that costs it its machine, and it may be answered `over_cap`.
- Once a line has lowered the cap, or the cap less the reserve, the next four lines hold for the rest
  of the run. Time that's paid for may still be used.
- While the expected bill is past the cap, starting machines lose the money for their first builds.
  A start is left alone until `--release-time` plus 10 s is left of its period. For periods under a
  minute, a sixth of one replaces the 10 s. `--start-timeout` still applies.
- From then on its next period is part of the expected bill, however soon it's expected to be ready,
  and it's stopped if that bill is past the cap, even in a drain. The newest go first, until the rest
  fit, so a start goes on if stopping newer ones in their turn will make room for it. One that's
  stopped ends as a failed start, but doesn't pause renting. A start that the cap covers goes on, even
  if no build can follow it.
- A start that was let go on, and is then stopped in the same period, keeps its next one in the expected
  bill until it has ended. One that a `cap` line stops doesn't, however late that comes.
- While the expected bill is past the cap, an idle machine loses any period that's reserved for it and
  hasn't begun, and is released before that would. Outside a pause, the same goes for a bill past the
  cap less the reserve, though an urgent request may still buy the period.
- A machine is billed from the order to start it until the provider confirms its release. A failed
  start is billed too, unless the provider says that it made no machine, or its command couldn't be
  run.
- A start that exits with 75 made no machine and isn't billed, even after it was told to stop, for any
  reason. A stopped start that ends in any other way is billed and released.
- A drain cancels the requests that are waiting, and says so. Running builds finish. At the end of the
  input, every request is served first.
- Urgent requests are planned before all ordinary ones, in the order that they became urgent.
  Ordinary ones are planned oldest first. A later one only goes ahead on a machine that the earlier
  ones passed over, or on one that's kept for it within its own group.
- An urgent request is planned as it would be with `--patience 0s`. It goes where it's expected to
  finish soonest, which may mean waiting for a warm machine, and a tie doesn't rent. Of new machines
  that are equally good, it avoids one that was rented for an ordinary request of another project or
  target.
- A machine that's starting is capacity for an urgent request, whatever it was rented for. An urgent
  request may take any place that's kept for an ordinary one, which is then planned again and may
  rent. No ordinary request takes a place that's kept for an urgent one. The lines below on keeping a
  machine hold within each group.
- A running build is never stopped for an urgent one. The cap, the limit on machines, both pauses, the
  three lost machines and a drain apply to both groups, and they share the estimates.
- A rush puts a waiting request at the back of the urgent ones, and doesn't restart its wait. For one
  that's building, it only matters if that's requeued. One that's already urgent is unchanged, with no
  event. An id that no unfinished request has gets `invalid_line`.
- The reserve is the last part of the cap. An ordinary request only adds a period if the whole expected
  bill, with what's spent and planned for urgent requests, then stays within the cap less the reserve.
  Time that's already paid for is anyone's, and so is a period that's still reserved for a release.
  Ordinary requests also leave what the urgent ones will be able to use once a starting machine has
  given back the money for its build.
- A new machine's first build is kept for the project and target of the request that justified it. The
  machine is also kept for every build, of any project, that's planned on it before that first build
  begins. A request that comes later has no such claim, and nor has one that's rushed later.
- Once the cap or the limit on machines allows no more rentals, a build that would rather rent usually
  isn't planned on a new machine. A plan only looks past it to fill an idle machine, and the rest of
  the queue is taken oldest first.
- An older request for another project or target, which had chosen to wait elsewhere, goes after those
  builds or somewhere else. Among requests for one project and target, the oldest has first choice.
- A machine is only kept while a waiting request wants the place. If they all have a better one,
  such as a warm machine that will soon be free, it's anyone's. Of two places for one request, only
  the better is kept. A request that passed over its own machine only takes it back to avoid a
  rental.
- Rule 8 comes before rule 7. Near the cap, keeping a machine can leave another request no way to be
  built. If a plan shows that, it keeps only first builds, and if those do the same, it keeps no ready
  machine, and the queue takes them in turn. A request that loses its place then waits, is answered
  `over_cap`, or rents another machine if the cap allows.
- A request that passed over its own machine may rent another. If the wait that it chose turns out
  longer than planned, it's weighed against a rental like any other.
- An estimate is the median of the last five successes, and lasts only for this run. Something that's
  overdue is expected to take as long again as it's late. A release is expected to take
  `--release-time` from now, until it has ended.
- A machine counts as on its way until its start has taken twice as long as expected. After that, or
  if the start fails, its request may rent another.
- A machine holds the assets of the last `--projects-per-machine` projects that it built successfully.
- An idle machine is kept until `--release-time` before its period ends. One whose build couldn't be
  run also stays until the pause is over, but no longer than that build was expected to take.
- A request is answered `over_cap` once no work is in hand and the cap leaves no way to build it, or
  for an ordinary one the cap less the reserve. Until then it can be rushed. The worker keeps running.
- An urgent request that's only waiting to rent, after a failed start or at the limit on machines,
  counts as work in hand, since the machine that it will rent may have paid time to spare.
- A request whose machine is lost goes to the front of its group, and is answered `lost` the third
  time. A build that's killed by a signal counts as a lost machine.
- Before a request that has lost a machine is built on one that was ready before its latest loss, that
  machine is checked afresh. If it's gone, it's reported lost and released, and the build isn't run.
  That try has its `building` and `requeued` events, but isn't a loss for the request, and doesn't
  count toward the three. Any other answer lets the build run. The check's time isn't part of the
  build's.
- A build whose command can't be run keeps its machine, with its assets. Its request goes back to
  the front of its group with a warning and a `requeued` event, or is `canceled` in a drain. Those
  that fail together keep their order. Each try has its `building` event, and is in the report's
  builds and waits.
- No build then begins, and nothing is rented, for 1 s, and four times as long after each further
  failure, up to 5 minutes. Failures that come together count once. The pause is back to 1 s as soon
  as a later build's command has been launched. The worker never gives up.
- A command can't be run if the provider is missing, isn't a program or is being written over, or if
  the system refuses a new process. One whose launch timed out may have run, and counts as killed.
- After a failed start, renting pauses for 1 s, then four times as long each time, up to 5 minutes.
  From the second failure in a row, machines are tried one at a time. The worker never gives up.
- A machine that can't be recorded in `--state` isn't started, and counts as a failed start.
- A failed release is tried again every 5 s, and a drain waits for it however long that takes.
- A machine that an earlier run left counts toward this run's periods and cost, from when it was
  rented. So does one whose record outlived its release, which overstates the cost. Its time goes by
  the computer's date, so it's wrong if that was set after the machine was rented. Only the periods
  that it begins during this run count toward the cap, so a report's cost may pass the cap.
- A record is damaged if it can't be read, holds no date or would take the leftovers' cost past 900
  trillion, which is nearly the most that a report can hold. The worker warns, bills its machine from
  now and releases it. That first period counts toward the cap, so under a cap of one period it leaves
  nothing for a request. The worker never empties a folder that's in a record's place, so each run
  warns of that one, and bills it, until it's removed.
- Before it begins, the worker checks a machine that doesn't exist, and stops unless the answer is 75.
- A report's waits have one entry for each build that began, from when its request was last queued.
  Requests that never began aren't in them. `urgent_waits` has those that were urgent when they began.
- A name has up to 255 letters, digits, dots, dashes and underscores, and begins with a letter or a
  digit. The default target is `default`. Blank lines, and those that begin with #, are skipped.
- A line that's invalid, over 4,096 bytes, or repeats the id of an unfinished request gets an
  `invalid_line` event and no other answer. Its ending and a byte-order mark are no part of a line.
- If standard output is closed, the worker drains. If it's only unread, the events wait in memory.
- Time that the worker's own computer spends asleep isn't counted, so run it on one that stays awake.
