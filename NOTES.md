# Notes

## Open questions
SPEC.md is a brief, so these were decided without the owner.

1. **What does the spending cap cover?** Here it's a total for one run of the worker, and a restart
   begins a new one. A separate limit on machines holds down the spending in any one period.
2. **May the bill pass the cap?** A busy machine is never retired, so a build that runs longer than
   its estimate can begin a period that the cap doesn't cover. So can a slow start or release. The
   work is left to finish, the period is reported, and nothing more is bought.
3. **When does billing begin and end?** From the order to start a machine until the provider confirms
   its release. A failed start is billed too, unless the provider says that it made no machine.
4. **What does a drain do with requests that are still waiting?** It cancels them, and says so.
   Running builds finish. The end of the input is gentler: every request is served first.

## Rules that must always hold
1. My build is never cut short to save money.
2. No machine is rented, and no build begun, that's expected to take the bill past the cap. Machines
   that are still starting count toward it.
3. A machine that's on its way counts as capacity, so we don't rent twice for the same work.
4. The reported cost is the price of every period that was begun, no more and no less.
5. When the worker has drained, we aren't paying for any machine, even one that started late.
6. Every request gets exactly one answer, even if its machine is lost.
