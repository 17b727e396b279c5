# Reviews

## 2027-01-07, at 783a8c1
Three bugs, each seen on the built program. The examples use short periods, so that they run quickly.

### Bugs
**1. After `cap 0`, builds keep beginning and the bill keeps growing, for as long as the queue lasts.**
Here each build runs for a whole period and then fails. That's a broken project whose builds hit a
one-hour time limit, under the default estimates, with an hour scaled to 3 s.

    cat > provider <<'END'
    #!/bin/sh
    case $1 in
      check) test -e "state/$2.machine" || exit 75 ;;
      build) sleep 3; exit 1 ;;
    esac
    END
    chmod +x provider
    { seq 10 | sed 's/.*/build b& moon/'; sleep 1; echo 'cap 0'; } |
      tmp/main --provider ./provider --state state --price 1 --cap 100 --period 3s \
        --startup 150ms --warm-build 250ms --cold-build 750ms --max-machines 1

- Right answer: b1 finishes, which takes the bill to 2. One more try in that paid time could be
  defended, but then the spending stops, and the rest are answered `over_cap`. The ticket says "A lower
  cap has to stop the spending", README.md's limits only let "the builds that are running" pass it, and
  NOTES.md says that after an overrun "nothing more is bought".
- What it did: it began b2 to b10 after `cap_changed`, and each ran into a new period. The last report
  has `"cost":11.0000,"cap":0.0000` and no `over_cap`, and there was no warning. Each build was expected
  to fit, so rule 2 holds to the letter, though the same build had just overrun up to nine times.
- The cost is also 11 if the builds succeed and each has its own target (`build b& moon t&`), and with
  `--cap 1` and no `cap` line.

**2. A start that's stopped for a lower cap still begins the period that the cap doesn't cover.** Here
the start hangs, and takes 5 s of its 10 s of grace to clean up. The release is instant.

    cat > provider <<'END'
    #!/bin/sh
    case $1 in
      start) trap 'sleep 5; exit 1' TERM; sleep 600 & wait ;;
      check) exit 75 ;;
    esac
    END
    { echo 'build a moon'; sleep 1; echo 'cap 1'; } |
      tmp/main --provider ./provider --state state --price 1 --cap 100 --period 1m --startup 40s

- Right answer: a cost of 1. The ticket and README.md say that the machine is released before it begins
  an uncovered period, "even if its start has to be stopped", and the worker had 59 s of notice. By
  NOTES.md's rule for overdue work, the start was no longer expected in time from 48.5 s.
- What it did: it stopped the start at 57 s, and ordered the release at 62 s. The last report has
  `"cost":2.0000,"cap":1.0000`.

**3. A start that times out and then exits with 75 is billed, and can get its request refused.** Here
the first two starts wait for capacity, and say that they made no machine when they're told to stop.

    cat > provider <<'END'
    #!/bin/sh
    case $1-$2 in
      start-*-[12]) trap 'exit 75' TERM; sleep 60 & wait ;;
      check-*) exit 75 ;;
    esac
    END
    echo 'build a moon' |
      tmp/main --provider ./provider --state state --price 1 --cap 2 --start-timeout 1s

- Right answer: a is built on the third machine, at a cost of 1, as it is when those starts exit with
  75 before the timeout. README.md says of 75 "None was made, so none is billed", and NOTES.md bills a
  failed start "unless the provider says that it made no machine". Its only exception is for a start
  that a lower cap stops.
- What it did: it answered `over_cap`, and reported `"cost":2.0000` for two machines that never existed.

### For the owner to decide
README.md or NOTES.md allows each of these, but they could hurt. All were seen, at a price of 1.
- **A lower cap lets an ordinary start spend the reserve.** With `--reserve 3`, `cap 4` came during an
  ordinary start that needed four periods. It went on, and a later urgent request got `over_cap`.
  README.md's limits only say this of a higher reserve, which does the same.
- **A start goes on when no build can follow it.** After `cap 4`, one ran through all four periods, and
  its only request then got `over_cap`.
- **A long build or a failed release has no bound.** One build took the bill to 9 after `cap 0` and
  `drain`. With 1 s periods, one failed release took it to 6 under a cap of 1.
- **A provider that's missing for a moment can cost a request, despite rule 11.** Under a cap of one
  6 s period it was away for 1.5 s. The pause outlasted the paid time, so the machine was released and
  the request got `over_cap`. A lower cap during a pause does the same (NOTES.md's question 2).
- **One slow success can shut a project and target out.** After a 4.5 s build of a kind that otherwise
  took no time, the next two got `over_cap` with 3 of the cap's 8 left. A refused build corrects nothing.
- **Failed starts can spend the whole cap at once.** Five urgent requests and a start that always exits
  with 1 used up a cap of 10 in a second.
- **Raising the cap again doesn't undo a lowering, and undoing a raise counts as one.** With `--cap 1`,
  `cap 9` and then `cap 1` got a late start stopped, which is otherwise left to finish.
- **The report understates a requeued request's wait.** One that waited 21 s for a missing provider
  counted as four builds, with a longest wait of 16 s.
- **A damaged record takes a period from the cap,** so with `--cap 1` the only request was refused.
- **A stream of urgent requests holds an ordinary one back** until it ends.

No page mentions this one: if `lock` is deleted from `--state` during a run, a second worker starts, and
releases the first one's machine in the middle of its build.

### Also tried, with nothing found
- 19 spellings and edges of an amount, which `cap` and `--cap` read alike.
- 400,000 drawn days on the pool, through a driver that isn't committed, with uneven times, faults,
  rushes, cap changes, periods from 20 s to 4 h and up to 20 machines. None panicked, spun or failed to
  drain. That didn't look for the rare planning gaps that README.md's limits measure.
- Up to 10,000 requests, 2,363 machines and 300 projects, periods of 1 s to 720 h, and the largest
  patience and build estimate. The slowest was 10,000 builds, guessed at 2 s to 5 s, on 80 machines,
  which took 74 s of processor time over the whole run.
- SIGKILL during a build and a restart, a second worker, `nohup`, a limit of 20 open files, a provider
  that reads its standard input, a `--state` that's a link or is removed during a run, full or closed
  streams, and the output appended to the input file.

## 2027-01-07, a second review, at 4ce4f72
This one looked where the first didn't: at the planner's choices, and at what the provider's commands
share with the worker. Four more bugs, each seen on the built program.

### Bugs
**1. If the reader of the worker's standard error goes away, a build is cut short and its machine is
never released.** One Ctrl-C on `buildpool … 2>&1 | tee log` does it, since that also ends `tee`. The
provider only has to log to standard error, which README.md offers it. Here `head` stands in for `tee`.

    cat > provider <<'END'
    #!/bin/sh
    case $1 in
      start) touch "$2.up" ;;
      build) for i in 1 2 3 4; do echo compiling >&2; sleep 1; done; touch built ;;
      check) test -e "$2.up" || exit 75 ;;
      release) echo "releasing $2" >&2; rm -f "$2.up" ;;
    esac
    END
    chmod +x provider
    echo 'build a moon' | timeout -s KILL 60 \
      tmp/main --provider ./provider --state state --price 1 --cap 100 2>&1 | head -n 5

- Right answer: the build finishes, the machine is released and the worker exits with 1, as it does
  with `2> /dev/null`. README.md says that Ctrl-C drains, and NOTES.md that a closed output does. A
  drain lets builds finish, and by SPEC.md it "releases every machine".
- What it did: `built` never appeared, a second machine was rented, and both were still up after a
  minute. With `tee` and Ctrl-C there was one machine, whose release had failed 13 times by then, with no
  way to warn anyone. Another Ctrl-C and a SIGTERM changed nothing. The machines are paid for until
  someone kills the worker and runs it again.
- Closing the worker's terminal (SIGHUP) does the same if the provider has `set -eu`, as demo/provider
  does. The build was answered `failed`, and every release failed.

**2. A later request takes a place that was planned on a new machine, which costs another machine.**
Everything takes as long as estimated, each project has one target, and the cap is far off.

    cat > provider <<'END'
    #!/bin/sh
    case $1 in
      start) sleep 2 ;;
      check) test -e "state/$2.machine" || exit 75 ;;
      build) if [ -e "$2.$4" ]; then sleep 4; else sleep 8; fi; touch "$2.$4" ;;
    esac
    END
    { echo 'build a moon'; sleep 6; printf 'build b kart\nbuild c moon\n'
      sleep 0.6; printf 'build d moon\nbuild e moon\n'; } |
      tmp/main --provider ./provider --state state --price 1 --cap 100 --startup 2s \
        --warm-build 4s --cold-build 8s --patience 3s --check-every 250ms

- Right answer: a cost of 3, with b on machine 2, as it is when c's line comes before b's. By the time
  that d and e come, b's best place is machine 2, and c's is the warm machine 1. NOTES.md keeps a machine
  for a build that's planned on it, gives a later request "no such claim", and by rule 7 never pays for
  another machine because another project took the place.
- What it did: d took machine 2, and machines 3 and 4 were rented for b and e, at a cost of 4.
  README.md's limit on taking a machine back doesn't cover this, since d never had one, and c stayed on
  machine 1.

**3. A machine is rented for requests that then pass over it, and it never builds.** The first request
only teaches the worker that `server` is a quick target. Its machine has gone when the others come.

    cat > provider <<'END'
    #!/bin/sh
    case $1 in
      start) sleep 0.5 ;;
      check) test -e "state/$2.machine" || exit 75 ;;
      build) if [ -e "$2.$4" ]; then sleep 0.2; elif [ $5 = server ]; then sleep 1; else sleep 4; fi
        touch "$2.$4" ;;
    esac
    END
    { echo 'build first kart server'; sleep 10
      printf 'build a kart pc\nbuild b kart pc\nbuild s kart server\n'; } |
      tmp/main --provider ./provider --state state --price 1 --cap 100 --period 10s \
        --startup 500ms --warm-build 200ms --cold-build 4s

- Right answer: one machine for the three, and a cost of 2, as it is when s's line comes first. Each
  build then ends at the same time as here. No numbered rule covers it, but SPEC.md has a request
  "justify" a rental, and this one bought nothing, though the three came together and nothing overran.
- What it did: it rented machines 2 and 3 at once, built s, a and b on machine 3, and nothing on
  machine 2. The cost was 3. Of about 20,000 drawn days with two targets for a project, 41 had such a
  machine. With urgent requests 100 did, and one day had six.

**4. An urgent request loses its machine to a later one for the same project and target.**

    cat > provider <<'END'
    #!/bin/sh
    case $1 in
      start) sleep 2 ;;
      check) test -e "state/$2.machine" || exit 75 ;;
      build) if [ -e "$2.$4" ]; then sleep 3; elif [ $5 = server ]; then sleep 2.5; else sleep 8; fi
        touch "$2.$4" ;;
    esac
    END
    { echo 'build first kart server'; sleep 15
      printf 'urgent a kart pc\nurgent s kart server\nurgent b kart pc\n'
      sleep 0.3; echo 'urgent c kart pc'; } |
      tmp/main --provider ./provider --state state --price 1 --cap 100 --period 15s \
        --startup 2s --warm-build 3s --cold-build 8s --check-every 100ms

- Right answer: b builds on machine 2, and c on machine 4, which was rented when c came. NOTES.md says
  "Among requests for one project and target, the oldest has first choice", and that an urgent one goes
  where it's expected to finish soonest.
- What it did: c took machine 2, and b waited 0.3 s longer for machine 4, which was just as cold.

### For the owner to decide
All were seen on the built program. NOTES.md allows the first four, and no page mentions the rest.
- **One outage can use up a request's three tries.** Three idle machines vanished between checks. An
  urgent request was sent to each in turn, and answered `lost` in 6 ms, with 97 of the cap's 100 left.
- **After two failed starts, one that hangs stops all renting until `--start-timeout`,** which is 30
  minutes by default. An urgent request waited out a 12 s timeout, though a start was expected in 0.5 s.
- **Any file named `NAME.machine` in `--state` is taken for a record.** With `prod-db.machine` there,
  holding `size=large`, the worker warned, ran `release prod-db` and deleted the file.
- **`--release-time 0s` is accepted, and an idle machine then begins another period.** One quick build
  cost 2 under a cap of 1.
- **One broken machine can fail the whole queue.** One of four machines passed its checks, but failed
  each build at once, as with a full disk. It was given 47 of 50 requests in a tenth of a second.
- **A leftover is billed by the new run's terms.** One that was rented by the hour, 3 s before a restart
  with `--period 1s`, was reported as four periods.

### Also tried
- 480,000 drawn days on the pool, through a driver that isn't committed, with exact estimates, requests
  that come over time, both groups, tight caps and few machines. They led to bugs 2 to 4, and none
  panicked. On 874 of 40,000 ordinary days with money to spare, a machine was rented at a moment when no
  request had come, and nothing was late. I didn't sort out how many of those break rule 7.
- Nothing was found by SIGKILL during a start and a restart, SIGTERM from `timeout`, or a lost machine's
  build that ignores SIGTERM. Nor by records that are a pipe, a link or dated 9999, extreme options, or
  3,000 lines in uneven pieces with overlong ones among them.
- Up to 4,000 requests, each with its own target, were planned in under a second while their machines
  started.
