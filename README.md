# fairq
fairq is a job queue that shares your workers' time fairly among your customers, and among each
customer's users. Producers label each job with a customer and a user, and workers ask for whatever
should run next. One customer's enormous import then gets its share of the workers, and no more
while others are waiting. Every job that the server accepts is saved on disk.

## Running it
Build the server and start it. There's no sign-in, so listen only where your own producers and
workers can connect.

```sh
stet build
tmp/main --listen 127.0.0.1:7000 --data data
```

Clients send lines of text over TCP. In another terminal, this Bash script puts three jobs, and then
takes two. The comments show the replies from an empty queue.

```bash
exec 3<>/dev/tcp/127.0.0.1/7000
ask() { echo "$*" >&3; read -r reply <&3; echo "$reply"; }

ask PUT big ann import part 1  # OK 1
ask PUT big ann import part 2  # OK 2
ask PUT small bo resize a.png  # OK 3
ask TAKE                       # RUN 1 1 big ann 30000 import part 1
ask TAKE                       # RUN 3 1 small bo 30000 resize a.png
ask ACK 1 1                    # OK, and the milliseconds that the job took
ask ACK 3 1                    # OK, and the milliseconds that the job took
```

The small customer's job went ahead of the rest of the import, though it was put last.

| Option | Default | What it sets |
|-|-|-|
| `--listen HOST:PORT` | Required | Where producers and workers connect. |
| `--data PATH` | `data` | The folder that holds the queue. |
| `--lease TIME` | `30s` | How long a worker keeps a job without sending `TOUCH`, from `1s` to `24h`. |
| `--history TIME` | `168h` | How long a finished job and its attempts can be looked up. It's at least `1s`. |
| `--backlog-mb N` | 4096 | The room for one customer's unfinished jobs. Each counts as its payload plus 256 bytes. |
| `--max-users N` | 1000000 | How many users one customer may have. |
| `--max-running N` | None | How many jobs a customer may have running, unless it has a `LIMIT` of its own. |

The environment variable `STET_MEMORY` sets the server's memory limit, as in `STET_MEMORY=1G`.

## Writing a worker
A worker takes a job, sends `TOUCH` within each lease while the job runs, and then reports how it
went. This one, in Python, runs the job that's left from the example above, and waits for more.

```python
import socket, time
from concurrent.futures import ThreadPoolExecutor, wait

queue = socket.create_connection(("127.0.0.1", 7000)).makefile("rwb")

def ask(request):
    while True:
        queue.write(f"{request}\n".encode())
        queue.flush()
        reply = queue.readline().decode()
        if not reply:
            raise ConnectionError("the server closed the connection")
        if reply != "ERR unavailable\n":
            return reply.removesuffix("\n")
        time.sleep(0.1)  # The server is short of memory or disk, so ask again.

def run(payload):  # Your own work goes here.
    print("running", payload, flush=True)
    time.sleep(3)

with ThreadPoolExecutor(1) as pool:
    while True:
        reply = ask("TAKE 60000")
        if not reply.startswith("RUN "):
            continue
        _, job, attempt, customer, user, lease_ms, payload = reply.split(" ", 6)
        work = pool.submit(run, payload)
        while wait([work], timeout=int(lease_ms) / 1000 / 3).not_done:
            ask(f"TOUCH {job} {attempt}")
        verb = "FAIL" if work.exception() else "ACK"
        ask(f"{verb} {job} {attempt}")
```

- **A job may run more than once.** After a `FAIL`, or a lease that ran out, it's delayed for a second
  and tried again. The delay doubles with each failure, up to an hour. There's no limit on attempts,
  so send `DROP` to give a job up.
- **`ERR ended` means that the job is no longer yours,** as when it was cancelled or its lease ran
  out. A worker that can stop its work should do so.
- **A lease doesn't belong to a connection.** A worker can report on another connection, or after a
  restart, and one that disconnects keeps its job until the lease runs out.
- **It's safe to repeat an `ACK`, a `FAIL` or a `DROP`,** which gets the same reply and changes
  nothing. Repeating a `PUT` adds a second job.
- **Let running jobs finish before you restart with a shorter `--lease`.** A `TOUCH` then renews by
  the shorter one, and nothing tells the worker.

## The protocol
A request is one line of words, with one space between them. Times are in milliseconds. A change is
on disk before its reply is sent, and requests can be sent without waiting for earlier replies.

| Request | Reply | What it does |
|-|-|-|
| `PUT customer user payload` | `OK job` | Adds a job. The payload is the rest of the line. |
| `TAKE [wait]` | `RUN job attempt customer user lease payload`, or `NONE` | Starts an attempt at the next job. If none is eligible, it waits that long for one. |
| `TOUCH job attempt` | `OK time` | Renews the lease. Send it within each lease while the job runs. |
| `ACK job attempt` | `OK time` | The job is done. |
| `FAIL job attempt` | `OK time` | The job should be tried again. |
| `DROP job attempt` | `OK time` | The job failed, and shouldn't be tried again. |
| `CANCEL job` | `OK` | Calls off a job that isn't finished, so that it's never delivered again. A repeat changes nothing. |
| `WEIGHT customer [user] weight` | `OK` | Sets a weight from 1 to 1,000. It's 1 until then. Set it before the first job. |
| `LIMIT customer [user] n` | `OK` | Lets it have at most n jobs running, from 0 to 1,000,000. Zero pauses it, and `default` removes its own limit. |
| `JOB job` | `OK customer user stage attempts` | The stage is `ready`, `running`, `delayed`, `done`, `dropped` or `cancelled`. |
| `ATTEMPT job attempt` | `OK outcome estimate time` | The outcome is `running`, `done`, `failed`, `dropped`, `expired` or `cancelled`. |
| `REPORT [after]` | `OK n`, and n lines | Lists up to 500 customers by name. For the next page, give the last name. |
| `USERS customer [after]` | `OK n`, and n lines | The same, for one customer's users. |

A name is 1 to 128 printable ASCII characters with no spaces. A payload is 1 to 65,536 bytes of UTF-8,
with nothing below a space except tabs.

Any other reply is `ERR` and one of these words:

| Word | Meaning |
|-|-|
| `args`, `bad` | The number of arguments is wrong, or one is malformed or out of range. |
| `missing` | There's no such job, attempt or customer. |
| `ended` | The attempt ended in another way, or its lease ran out. For `CANCEL`, the job is done or dropped. |
| `quota` | The customer has reached `--backlog-mb` or `--max-users`. |
| `unavailable` | The disk or the memory is full or failing. Nothing changed, so try again later. |
| `unconfirmed` | The disk failed, and the change may or may not have been saved. |
| `unknown`, `too_long`, `busy` | It isn't a command, the line is too long, or there are too many connections. The server then closes the connection. |

A report has a line like this for each *account*, which is a customer or a user:

    big weight=1 used=4000 share=2000 ahead=2000 charged=4000 ready=1 running=0 delayed=0

`used` is the time received, and `share` is its weighted share: whenever time is recorded, it's
divided by weight among those who have a job eligible or running. `ahead` is `used` less `share`, and
`charged` is `used` plus what's left of running attempts' estimates. The next three count jobs, and
the line ends with `limit` if the account has one. A ready job is *eligible* while both its customer
and its user have fewer jobs running than their limits.

## What's proved and what's tested
The numbers are those of the rules in NOTES.md. The least served account is the one that has been
charged least for its weight.

1. **Who is next.** A job goes to the least served customer with an eligible job, and to that
   customer's least served user that has one. A tie goes to whoever joined the line first. An
   account's position in line moves by exactly the time that it uses, apart from where rule 3 makes it
   start, and a new weight doesn't move it. That the job is ready and is that user's is checked on
   every call. That it's the user's oldest is only tested.
2. **No needless wait.** If a user has a job ready, and it and its customer are below their limits,
   then a delivery finds a job. After every saved change, the waiting workers are told exactly how
   many jobs could start. That they then wake, in order, is only tested, as is telling them after a
   change that was interrupted. If a wake-up is missed, the library looks again within a second.
3. **No saved credit.** An account gains no share while it's idle, or while its own limit holds it
   back with nothing running. One that joins the line starts no better off than whoever is first in
   it, or than anyone at all if nobody is waiting. There are three exceptions, which "The proofs
   about sharing" gives below. Nothing limits a newcomer's lead over anyone but the first in line.
4. **Exact charges.** Each customer and user is charged exactly its attempts' recorded time, plus
   what's left of running attempts' estimates. An attempt that has ended never changes. Both are also
   checked before each save. Correcting an estimate moves it toward the true time, and never past it.
   It's only tested that an attempt is timed to the right moment, such as its `ACK`, its `CANCEL` or
   the end of its lease, and that forgetting old jobs leaves the totals as they were.
5. **One holder, and no lost jobs.** An accepted job gets an id that's not in use. It's only finished
   by an attempt that's done or dropped, or by a `CANCEL`. A running job has exactly one running
   attempt, and any other job has none. A worker can touch or end that attempt until its lease runs
   out, and not after, apart from repeating how it ended. That only finished jobs are removed, and
   that the timer ends no lease early, are checked on every call. It's only tested that `ACK` and
   `DROP` do finish a job, that its payload stays as it was put, and that leases and delays do end.
6. **Shares add up.** Time is divided by weight among the accounts that have a job eligible or
   running. The shares of all the customers, or of one customer's users, add up to the time that they
   received. For each account, the sum can be off by half a millisecond, and short by a trillionth of
   that time.
7. **Steady accounts.** It's only tested, among a few rivals and newcomers, that an account that
   always has a job ready isn't starved, and gets its weighted share. So is that heavy accounts with
   no eligible job cost it no turns. It can get far less when its rivals' weights differ, as "How time
   is shared" shows.
8. **Room for others.** Nothing is proved. Who is refused as memory runs short is tested on the built
   server, at 48 and 64 MB.
9. **Limits.** After a delivery, its customer and its user have no more jobs running than their limits
   allow. That counts jobs and not workers, who may still be busy with one that was cancelled or whose
   lease ran out. `LIMIT` stores the limit that it's given. That nothing else changes it, and that
   `--max-running` reaches every customer, are only tested.
10. **No lost place.** The share that an account gets while it keeps touching its limit is only
    tested, with up to eight workers and four accounts at one level. A limited user whose customer has
    rivals can get far less, as "Limits" shows.
11. **Cancelled for good.** Any job that isn't finished can be cancelled, and a `CANCEL` only gets
    `OK` once its job is cancelled. The job then never changes until it's forgotten. A `CANCEL`
    finishes no other job. No other request cancels one, and nor does the timer. That only a ready
    job is delivered is checked on every call, but a delivery made before the `CANCEL` may reach its
    worker after the `OK`. It's only tested that room is freed, and that a forgotten job's id isn't
    used again.
12. **Room to finish.** That workers can finish what was accepted is only tested, on the built server
    at 48 and 64 MB, since it rests on measurements of the store. What's proved is the arithmetic:
    unless the accounts are few, the test for a backlog leaves the room that's estimated for it and
    for the cache of rows, and with no backlog it passes a known user up to three quarters of the limit.

These gaps are shared by several rules:
- **Requests and replies.** Reading a request, passing it to the right step, and writing the reply or
  the report are only tested. So is that a good request gets a reply at all, and how soon.
- **Saving.** That a reply waits for the disk, and that a change survives a crash, are only tested.
  The proofs take the libraries' word for how tables and waits behave. They don't rule out a panic,
  after which its change isn't saved.
- **Running time.** The rules on fairness are proved for recorded time. It's also proved that the
  allowance is a second with up to 10,000 jobs running, and calls for at most 10,000 records a second
  with up to a billion. That the recording is within it when an account comes, goes idle or gets a
  weight or a limit is only tested. So are how far it grows, the number of turns that anyone then
  gets, and the speed with 50,000 running.
- **Older data.** The proofs start from an empty queue, and show that every change keeps the rules.
  They don't cover data that an earlier version saved.

The rest, such as retries, quotas and the speed of `TAKE` with 40,000 accounts paused, is only tested:
against a plain model, by simulated races, crashes and disk faults, and on the built server.

## How time is shared
From here on are the fine points. An account's *position* is the time that it has used for its
weight. Those with an eligible job are *in line*, and the lowest, counting its estimates, is first.

- **Charging.** Delivery charges an estimate to the customer and to the user. The server times the
  attempt itself, and replaces the estimate with the true time when it ends, however it ends.
- **Estimates** come from the server, so no producer can buy priority with a low guess. They're for
  each user, and move a quarter of the way to each attempt's true time. A new user gets its
  customer's estimate, and a new customer gets one second.
- **Choosing.** Of the customers with an eligible job, the one charged least for its weight goes next.
  Then its users are compared in the same way, and that user's oldest ready job runs.
- **Idleness.** One that comes back, or is new, starts no lower than a floor, which rises to the
  settled time of whoever is first in line. So it starts no better off than the least served of
  those who are waiting, and the report gives it no share of the time that it was away. That's true
  to within a second of each job that was running when it came, whatever the lease is and whether or
  not the workers have sent `TOUCH`.
- **A stream of newcomers** would hold that floor still. So one that was idle also starts no lower
  than a tide, which rises with all the time that's used, divided by the weight of those who have
  work. The tide stops a second's work past any account that's waiting or has a kept place. So a
  newcomer waits for at most a second more of each rival's work, rounded up to a whole job, and an
  account that always has a job ready keeps getting turns.
- **An account that has jobs running and none eligible** doesn't slow the tide for the others if it
  outweighs the latest newcomer. So a heavy customer's long job costs a steady one no turns, with or
  without a limit. One that's no heavier than the newcomers counts as they do while their jobs run,
  which can cost some turns to a steady account that's due more than one worker.
- **A heavy account with short jobs** is a waiting rival each time one ends, even if it has a limit,
  and a second of its work hardly moves the tide. Say heavy has weight 1,000 and limit 1, and another
  worker runs 100 jobs of 100 ms for steady and a stream. Steady gets 27 of them if heavy's jobs take
  a second, but only one if they take 100 ms. A newcomer's longest wait comes first, so don't give a
  limited customer more weight than it needs.
- **With long jobs or a high weight,** that second is too short to give such an account its full
  share. Say two newcomers have a job ready at every `TAKE`. If all jobs take a second, a steady
  customer gets 33 of 100, which is its third. If they take ten seconds it gets 9, and with
  one-second jobs at weight 9 it gets 47, where its share is 82.
- **Coming while another is owed time.** A newcomer that's level with the least served is as far
  behind the rest as that one is, less the tide's second, and is served until it has caught up, even
  if that one leaves. That can be far more than a second for each running job. Say acme holds four
  workers for ten seconds while one job of beta's waits, and then zeta comes with 50 one-second jobs.
  After beta's job, zeta gets 39 or 40 in a row. Without beta, it would take turns with acme.
- **Workflows.** When an account's last ready job is delivered, its place is kept until it has
  nothing running or another's job is delivered. If it puts a job before then, it keeps what it's
  owed from waiting, and is served until it has caught up. So put a workflow's next step before you
  acknowledge the current one, or it has gone idle and is owed nothing. Holding a job with nothing
  ready doesn't add to what's owed, beyond the same second for each running job. That's measured
  against whoever is first in line, or if nobody is, the most served of those with a job running. It
  can still gain on the others.
  Cancelling the last ready job while another runs keeps the place too, unless another account's is
  being kept. With none running, put the replacement first.
- **Weights.** Set a weight before the account's first job, since a higher weight doesn't shrink a
  debt. One that ran a ten-second job at weight 1, beside a rival of weight 7, waits 70 seconds even
  if it's then given 7 too. Only the ratios matter, so multiplying all the rivals' weights by the same
  number leaves the order about the same. But an account that hasn't been given one still has 1.

### Running jobs' time
Running jobs are recorded to within a second before anyone comes, goes idle or gets a weight or a
limit, so shares don't depend on `TOUCH`. NOTES.md has two exceptions, at the end of a lease.

**With over 10,000 jobs running,** that second grows by another for every 2,000 more: to 21 seconds at
50,000, and 496 at a million. So does each allowance on this page that's for time not yet recorded, such as
a newcomer's second for each running job. A request that finds the recording further behind waits
for it, which after a quiet spell takes one to four seconds at 50,000. The next ones don't wait again.
Requests are slowest with about 10,000 running, since those are recorded every second. If each has a
user of its own, such requests take two to four times as long, and far longer while memory is short.

### The proofs about sharing
- **Where an account starts (rule 3).** The three exceptions are a return to its own kept place, a
  return from a limit, and joining while another's place is kept. In that last case it starts no
  lower than that place. When it's first served, it's lifted to the floor that it joined under, or a
  lower one if the other's return has lowered it. Nobody is lifted past both the floor and the tide
  as it joins.
- **A return from a limit (rules 3 and 10).** If a new limit lets an account back in, it joins like any
  other. If the end of an attempt does, it isn't lifted to the tide or past a kept place, and may start
  lower: at its kept place, level with whoever is first in line, or below the floor by up to a second
  of that rival's work or one of its jobs. That it gains at most a second for each running job, beyond
  what it was already owed, is only tested.
- **The tide (rule 7).** While anyone waits, the tide rises by the time that's recorded, divided by no
  more than the weight of all who have work, and each rise is rounded by under a trillionth of a
  microsecond. It only stops short to stay within a second's work of every account that's waiting or
  has a kept place. That the size of the weights hardly changes the order is only tested.
- **Kept places (rule 7).** A place is kept from the delivery of an account's last eligible job until
  it returns, goes idle or misses a delivery. Cancelling that job while another runs keeps the place
  too, with the two exceptions in NOTES.md. No place is kept at any other time. An account that
  returns to its place is lifted by no more than the first in line advanced meanwhile, or if nobody
  was in line, the most served account with a job running.

## Limits
Sharing by weight can't take a worker back, so an import that has them all keeps others waiting until
one of its jobs ends. To keep two of eight workers free from it:

    > LIMIT big 6
    OK

Or start with `--max-running 6`, which is the limit for every customer that has none of its own. **Those
two workers then stand idle** whenever nobody else has a job, however many of the import's are ready.
Each customer has its own six, so two imports can still take all eight.

- **Eligible jobs.** A job that a limit holds back still counts as `ready`, and keeps its order.
- **Changing a limit.** A lower one stops nothing that's running. `LIMIT big 0` pauses a customer,
  and `PUT` still works. `LIMIT` is saved, but `--max-running` has to be given at each start.
- **No credit.** An account with no eligible job counts as having none ready, so the time that a limit
  denies it isn't paid back.
- **A customer's limit favors none of its users.** While it holds them back, they keep their places
  among themselves, and go on dividing the customer's time as their `share`.
- **No lost place.** When the end of an attempt brings an account back from a limit, it may start a
  little below the floor: by a second's work of whoever is first in line, but no more than a second
  of its own for each running job. If it's still owed more from waiting, it keeps that, up to one job
  of that rival's. It's never lifted past that rival. If its place was kept, as a workflow's is,
  it's lifted no higher than that place either.
- **With long jobs or a high weight,** that can be too little to give it its full share. Say three
  workers serve acme at weight 9 and limit 2, beta at weight 2 and limit 1, and gamma. Acme's share is
  60 of 90 jobs. It gets 59 if jobs take 100 ms, 54 if they take a second, and 52 if they take ten.
  In the worst of some hundreds of simulated cases, an account was short by a third.
- **A user with a limit may get far less than her share, or than her limit allows,** while another
  customer is busy. Customers are chosen first, so any turn that comes while she's at her limit goes
  to a colleague, and the whole customer then waits until the others have caught up. Say four workers
  run for 20 seconds after `LIMIT acme ann 1`. Her colleague bo's jobs take a second, and hers and
  customer zeta's take 50 ms. Acme and zeta each get about 40 seconds, but ann gets about 3 of acme's.
  Without the limit she gets about 20.

## Cancelling
`CANCEL` finishes one job, whether it's ready, delayed or running. The job stops counting at once in
the reports, against `--backlog-mb` and against any limit, and `JOB` finds it until `--history` has
passed. A running job is charged for its time so far, and the rest of its estimate is refunded.
**Its worker isn't interrupted,** and only finds out when its next `TOUCH`, `ACK`, `FAIL` or `DROP`
gets `ERR ended`, so the work may still get done.
- **Pause an import before you cancel it,** with `LIMIT big 0`. A cancelled job stops being charged, and
  stops counting against limits, while its worker may still be busy. So cancelling running jobs can
  take more workers than a share or a limit allows.
- **To replace a queued job, send the `PUT` first.** Two workflows that each send `CANCEL` and then
  `PUT` may lose turns.
- **A job may reach its worker after the `OK`,** if it was delivered before the `CANCEL`. That can be
  seconds later if the worker sent other requests along with its `TAKE`.

## When memory runs short
The server keeps enough of the limit that `STET_MEMORY` sets for workers to finish every job that it
has accepted. So as that limit comes near, `PUT`, `WEIGHT` and a `LIMIT` that opens an account get
`ERR unavailable`, and nothing changes. Workers, `CANCEL` and any other `LIMIT` go on, but **a worker
may have to ask again.** While thousands of jobs are running, it can get `ERR unavailable` for a second
or two. The counts below are rough, and vary by thousands from one run or machine to the next.

Customers and users stay in memory for good, so new ones are refused first.
- **Customers that have 1,000 users or more** are refused new ones once 45% of the limit would be in
  use if every user had a weight and a job ready. At 64 MB, a customer with a short name can have
  roughly 40,000 users with 128-character names, or roughly 135,000 with short ones.
- **New customers, and smaller customers' new users,** are refused once half of the limit would be in
  use if every account had run a job. The caches for jobs on disk count toward that, and can grow to
  about 40% of it.

**A known user's `PUT` or `WEIGHT` may be refused too, until the backlog has drained.** That's when
finishing the backlog could take the memory in use past three quarters of the limit. At 64 MB, with
100,000 users whose names and customers' names have 128 characters, there's room for roughly 15,000
of them to have a job queued. Customers with thousands of jobs of their own are refused first, and
jobs that are paused count too. While the accounts and their places in line can't take over a fifth
of the limit, no backlog is too long.

If you see any of these refusals, raise `STET_MEMORY`. You have to if accounts and the caches for
finished jobs fill three quarters of it by themselves. You may also have to for a backlog that an
earlier version accepted, or that was accepted under a higher limit.

## The code
- **main**, **talk** and **protocol** start the server, run each connection and parse its lines.
  **dispatch** keeps workers waiting, **timer** makes the changes that fall due, and **startup**
  applies a new `--max-running`.
- **memory** decides which requests are refused for want of memory, and **batches** how many jobs one
  change may handle.
- **commands** and **report** carry out the requests. **state** has the tables and the steps in a
  job's life. Its parts are **recording** for running jobs' time, **deadlines** for leases and delays,
  **history** for forgetting old jobs, and **rules** for what every change must keep.
- **accounts** has the arithmetic of fair shares, and **roster** keeps accounts in line by it.
- **jobs**, **attempts**, **labels**, **policy** and **rejection** have the small types that the rest use.
- **holders**, **line**, **floors**, **tides**, **offers**, **shares** and **figures** have only the
  terms and lemmas for claims, and never run. The first is part of state, and the rest are parts of
  roster and accounts.

The `.tests` files in src/ need no real server. The scripts in test/ and slow/ run the built one.
