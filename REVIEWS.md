# Reviews

## 2027-01-07, at 783a8c1
Three bugs, each seen on the built program. The examples use short periods, so that they run quickly.

### Bugs
**1. After `cap 0`, builds keep beginning and the bill keeps growing, for as long as the queue lasts.**
Here each build runs for a whole period and then fails. That's a broken project whose builds hit a
one-hour time limit, under the default estimates, with an hour scaled to 3 s.

    cat > provider <<'END'
    #!/bin/sh
    case $1 in
      check) test -e "state/$2.machine" || exit 75 ;;
      build) sleep 3; exit 1 ;;
    esac
    END
    chmod +x provider
    { seq 10 | sed 's/.*/build b& moon/'; sleep 1; echo 'cap 0'; } |
      tmp/main --provider ./provider --state state --price 1 --cap 100 --period 3s \
        --startup 150ms --warm-build 250ms --cold-build 750ms --max-machines 1

- Right answer: b1 finishes, which takes the bill to 2. One more try in that paid time could be
  defended, but then the spending stops, and the rest are answered `over_cap`. The ticket says "A lower
  cap has to stop the spending", README.md's limits only let "the builds that are running" pass it, and
  NOTES.md says that after an overrun "nothing more is bought".
- What it did: it began b2 to b10 after `cap_changed`, and each ran into a new period. The last report
  has `"cost":11.0000,"cap":0.0000` and no `over_cap`, and there was no warning. Each build was expected
  to fit, so rule 2 holds to the letter, though the same build had just overrun up to nine times.
- The cost is also 11 if the builds succeed and each has its own target (`build b& moon t&`), and with
  `--cap 1` and no `cap` line.

**2. A start that's stopped for a lower cap still begins the period that the cap doesn't cover.** Here
the start hangs, and takes 5 s of its 10 s of grace to clean up. The release is instant.

    cat > provider <<'END'
    #!/bin/sh
    case $1 in
      start) trap 'sleep 5; exit 1' TERM; sleep 600 & wait ;;
      check) exit 75 ;;
    esac
    END
    { echo 'build a moon'; sleep 1; echo 'cap 1'; } |
      tmp/main --provider ./provider --state state --price 1 --cap 100 --period 1m --startup 40s

- Right answer: a cost of 1. The ticket and README.md say that the machine is released before it begins
  an uncovered period, "even if its start has to be stopped", and the worker had 59 s of notice. By
  NOTES.md's rule for overdue work, the start was no longer expected in time from 48.5 s.
- What it did: it stopped the start at 57 s, and ordered the release at 62 s. The last report has
  `"cost":2.0000,"cap":1.0000`.

**3. A start that times out and then exits with 75 is billed, and can get its request refused.** Here
the first two starts wait for capacity, and say that they made no machine when they're told to stop.

    cat > provider <<'END'
    #!/bin/sh
    case $1-$2 in
      start-*-[12]) trap 'exit 75' TERM; sleep 60 & wait ;;
      check-*) exit 75 ;;
    esac
    END
    echo 'build a moon' |
      tmp/main --provider ./provider --state state --price 1 --cap 2 --start-timeout 1s

- Right answer: a is built on the third machine, at a cost of 1, as it is when those starts exit with
  75 before the timeout. README.md says of 75 "None was made, so none is billed", and NOTES.md bills a
  failed start "unless the provider says that it made no machine". Its only exception is for a start
  that a lower cap stops.
- What it did: it answered `over_cap`, and reported `"cost":2.0000` for two machines that never existed.

### For the owner to decide
README.md or NOTES.md allows each of these, but they could hurt. All were seen, at a price of 1.
- **A lower cap lets an ordinary start spend the reserve.** With `--reserve 3`, `cap 4` came during an
  ordinary start that needed four periods. It went on, and a later urgent request got `over_cap`.
  README.md's limits only say this of a higher reserve, which does the same.
- **A start goes on when no build can follow it.** After `cap 4`, one ran through all four periods, and
  its only request then got `over_cap`.
- **A long build or a failed release has no bound.** One build took the bill to 9 after `cap 0` and
  `drain`. With 1 s periods, one failed release took it to 6 under a cap of 1.
- **A provider that's missing for a moment can cost a request, despite rule 11.** Under a cap of one
  6 s period it was away for 1.5 s. The pause outlasted the paid time, so the machine was released and
  the request got `over_cap`. A lower cap during a pause does the same (NOTES.md's question 2).
- **One slow success can shut a project and target out.** After a 4.5 s build of a kind that otherwise
  took no time, the next two got `over_cap` with 3 of the cap's 8 left. A refused build corrects nothing.
- **Failed starts can spend the whole cap at once.** Five urgent requests and a start that always exits
  with 1 used up a cap of 10 in a second.
- **Raising the cap again doesn't undo a lowering, and undoing a raise counts as one.** With `--cap 1`,
  `cap 9` and then `cap 1` got a late start stopped, which is otherwise left to finish.
- **The report understates a requeued request's wait.** One that waited 21 s for a missing provider
  counted as four builds, with a longest wait of 16 s.
- **A damaged record takes a period from the cap,** so with `--cap 1` the only request was refused.
- **A stream of urgent requests holds an ordinary one back** until it ends.

No page mentions this one: if `lock` is deleted from `--state` during a run, a second worker starts, and
releases the first one's machine in the middle of its build.

### Also tried, with nothing found
- 19 spellings and edges of an amount, which `cap` and `--cap` read alike.
- 400,000 drawn days on the pool, through a driver that isn't committed, with uneven times, faults,
  rushes, cap changes, periods from 20 s to 4 h and up to 20 machines. None panicked, spun or failed to
  drain. That didn't look for the rare planning gaps that README.md's limits measure.
- Up to 10,000 requests, 2,363 machines and 300 projects, periods of 1 s to 720 h, and the largest
  patience and build estimate. The slowest was 10,000 builds, guessed at 2 s to 5 s, on 80 machines,
  which took 74 s of processor time over the whole run.
- SIGKILL during a build and a restart, a second worker, `nohup`, a limit of 20 open files, a provider
  that reads its standard input, a `--state` that's a link or is removed during a run, full or closed
  streams, and the output appended to the input file.
