# fairq
A TCP job queue that shares worker time among customers and their users by weight. Producers label
each job with a customer and a user, and workers ask for whatever should run next. One customer's
enormous import then gets its share of the workers, and no more while others are waiting.

    stet build
    tmp/main --listen 127.0.0.1:7000 --data data

`--help` lists the other options. There's no sign-in, so listen only where your own producers and
workers can connect. Try it with any client that sends lines, such as `nc 127.0.0.1 7000`. Your
times will differ:

    > PUT big ann import part 1
    OK 1
    > PUT big ann import part 2
    OK 2
    > PUT small bo resize a.png
    OK 3
    > TAKE
    RUN 1 1 big ann 30000 import part 1
    > ACK 1 1
    OK 4000
    > TAKE
    RUN 3 1 small bo 30000 resize a.png
    > REPORT
    OK 2
    big weight=1 used=4000 share=2000 ahead=2000 charged=4000 ready=1 running=0 delayed=0
    small weight=1 used=0 share=2000 ahead=-2000 charged=1000 ready=0 running=1 delayed=0

## The protocol
A request is one line of words, with one space between them. Times are in milliseconds. A change is
on disk before its reply is sent, and requests can be sent without waiting for earlier replies.

| Request | Reply | What it does |
|-|-|-|
| `PUT customer user payload` | `OK job` | Adds a job. The payload is the rest of the line. |
| `TAKE [wait]` | `RUN job attempt customer user lease payload`, or `NONE` | Starts an attempt at the next job. If none is eligible, it waits that long for one. |
| `TOUCH job attempt` | `OK time` | Renews the lease. Send it within each lease while the job runs. |
| `ACK job attempt` | `OK time` | The job is done. |
| `FAIL job attempt` | `OK time` | The job should be tried again. |
| `DROP job attempt` | `OK time` | The job failed, and shouldn't be tried again. |
| `CANCEL job` | `OK` | Calls off a job that isn't finished, so that it's never delivered again. A repeat changes nothing. |
| `WEIGHT customer [user] weight` | `OK` | Sets a weight from 1 to 1,000. It's 1 until then. Set it before the first job. |
| `LIMIT customer [user] n` | `OK` | Lets it have at most n jobs running, from 0 to 1,000,000. Zero pauses it, and `default` removes its own limit. |
| `JOB job` | `OK customer user stage attempts` | The stage is `ready`, `running`, `delayed`, `done`, `dropped` or `cancelled`. |
| `ATTEMPT job attempt` | `OK outcome estimate time` | The outcome is `running`, `done`, `failed`, `dropped`, `expired` or `cancelled`. |
| `REPORT [after]` | `OK n`, and n lines | Lists up to 500 customers by name. For the next page, give the last name. |
| `USERS customer [after]` | `OK n`, and n lines | The same, for one customer's users. |

A name is 1 to 128 printable ASCII characters with no spaces. A payload is 1 to 65,536 bytes of UTF-8,
with nothing below a space except tabs.

In a report, `used` is the time received, and `share` is its weighted share: whenever time is
recorded, it's divided by weight among those who have a job eligible or running. `ahead` is `used` less
`share`, and `charged` is `used` plus what's left of running attempts' estimates. The next three count
jobs, and the line ends with `limit` if the account has one.
Running jobs are recorded to within a second before anyone comes, goes idle or gets a weight or a
limit, so shares don't depend on `TOUCH`. NOTES.md has two exceptions, at the end of a lease.

Any other reply is `ERR` and one of these words:

| Word | Meaning |
|-|-|
| `args`, `bad` | The number of arguments is wrong, or one is malformed or out of range. |
| `missing` | There's no such job, attempt or customer. |
| `ended` | The attempt ended in another way, or its lease ran out. For `CANCEL`, the job is done or dropped. |
| `quota` | The customer has reached `--backlog-mb` or `--max-users`. |
| `unavailable` | The disk or the memory is full or failing. Nothing changed, so try again later. |
| `unconfirmed` | The disk failed, and the change may or may not have been saved. |
| `unknown`, `too_long`, `busy` | It isn't a command, the line is too long, or there are too many connections. The server then closes the connection. |

## How time is shared
- **Charging.** Delivery charges an estimate to the customer and to the user. The server times the
  attempt itself, and replaces the estimate with the true time when it ends, however it ends.
- **Estimates** are for each user, and move a quarter of the way to each attempt's true time. A new
  user gets its customer's estimate, and a new customer gets one second.
- **Choosing.** Of the customers with an eligible job, the one charged least for its weight goes next.
  Then its users are compared in the same way, and that user's oldest ready job runs.
- **Idleness.** One that comes back, or is new, starts no lower than a floor, which rises to the
  settled time of whoever is first in line. So it starts no better off than the least served of
  those who are waiting, and the report gives it no share of the time that it was away. That's true
  to within a second of each job that was running when it came, whatever the lease is and whether or
  not the workers have sent `TOUCH`.
- **A stream of newcomers** would hold that floor still. So one that was idle also starts no lower
  than a tide, which rises with all the time that's used, divided by the weight of those who have
  work. The tide stops a second's work past any account that's waiting or has a kept place. So a
  newcomer waits for at most a second more of each rival's work, rounded up to a whole job, and an
  account that always has a job ready keeps getting turns.
- **With long jobs or a high weight,** that second is too short to give such an account its full
  share. Say two newcomers have a job ready at every `TAKE`. If all jobs take a second, a steady
  customer gets 33 of 100, which is its third. If they take ten seconds it gets 9, and with
  one-second jobs at weight 9 it gets 47, where its share is 82.
- **Coming while another is owed time.** A newcomer that's level with the least served is as far
  behind the rest as that one is, less the tide's second, and is served until it has caught up, even
  if that one leaves. That can be far more than a second for each running job. Say acme holds four
  workers for ten seconds while one job of beta's waits, and then zeta comes with 50 one-second jobs.
  After beta's job, zeta gets 39 or 40 in a row. Without beta, it would take turns with acme.
- **Workflows.** When an account's last ready job is delivered, its place is kept until it has
  nothing running or another's job is delivered. If it puts a job before then, it keeps what it's
  owed from waiting, and is served until it has caught up. So put a workflow's next step before you
  acknowledge the current one. Holding a job with nothing ready doesn't add to what's owed, beyond
  the same second for each running job. That's measured against whoever is first in line, or if
  nobody is, the most served of those with a job running. It can still gain on the others.
  Cancelling the last ready job while another runs keeps the place too, unless another account's is
  being kept. With none running, put the replacement first.
- **Weights.** Set a weight before the account's first job, since a higher weight doesn't shrink a
  debt. One that ran a ten-second job at weight 1, beside a rival of weight 7, waits 70 seconds even
  if it's then given 7 too.
- **Retries.** After a `FAIL`, or a lease that ran out, a job is delayed for a second. That doubles
  with each failure, up to an hour. So a job may run more than once.

## Limits
Sharing by weight can't take a worker back, so an import that has them all keeps others waiting until
one of its jobs ends. To keep two of eight workers free from it:

    > LIMIT big 6
    OK

Or start with `--max-running 6`, which is the limit for every customer that has none of its own. **Those
two workers then stand idle** whenever nobody else has a job, however many of the import's are ready.
Each customer has its own six, so two imports can still take all eight.

- **Eligible jobs.** A ready job is eligible while both its customer and its user have fewer jobs
  running than their limits. One that's held back still counts as `ready`, and keeps its order.
- **Changing a limit.** A lower one stops nothing that's running. `LIMIT big 0` pauses a customer,
  and `PUT` still works. `LIMIT` is saved, but `--max-running` has to be given at each start.
- **No credit.** An account with no eligible job counts as having none ready, so the time that a limit
  denies it isn't paid back.
- **No lost place.** When the end of an attempt brings an account back from a limit, it may start a
  little below the floor: by a second's work of whoever is first in line, but no more than a second
  of its own for each running job. If it's still owed more from waiting, it keeps that, up to one job
  of that rival's. It's never lifted past that rival. If its place was kept, as a workflow's is,
  it's lifted no higher than that place either.
- **With long jobs or a high weight,** that can be too little to give it its full share. Say three
  workers serve acme at weight 9 and limit 2, beta at weight 2 and limit 1, and gamma. Acme's share is
  60 of 90 jobs. It gets 59 if jobs take 100 ms, 54 if they take a second, and 52 if they take ten.

## Cancelling
`CANCEL` finishes one job, whether it's ready, delayed or running. The job stops counting at once in
the reports, against `--backlog-mb` and against any limit, and `JOB` finds it until `--history` has
passed. A running job is charged for its time so far, and the rest of its estimate is refunded.
**Its worker isn't interrupted,** and only finds out when its next `TOUCH`, `ACK`, `FAIL` or `DROP`
gets `ERR ended`, so the work may still get done.

## When memory runs short
Customers and users stay in memory for good, so new ones get `ERR unavailable`, from `PUT`, `WEIGHT`
or `LIMIT`, as the limit that `STET_MEMORY` sets comes near. Nothing changes then, and known users and
workers go on.
- **First, customers that have 1,000 users or more** are refused new ones. That's once 45% of the
  limit would be in use if every user had a weight and a job ready. At 64 MB, a customer with a short
  name can have 33,000 to 41,000 users with 128-character names, or about 150,000 with short ones.
- **New customers, and smaller customers' new users,** are refused once half of the limit is in use.
  The caches for jobs on disk count toward that, and can grow to about 30% of it.

So a large backlog can get new customers refused for a while. If you see that, raise `STET_MEMORY`.

## What's proved and what's tested
The proofs take the libraries' word for how tables and waits behave, and don't rule out a panic,
after which its change isn't saved. Those about floors, tides, kept places, holders, shares and who
is in line start from an empty queue, and show that every change keeps the rule. Nothing checks them
against data that an earlier version saved. Here's what is proved for each rule in NOTES.md, and
where the proof stops.

1. **Who is next.** A delivered job belongs to the least served customer with an eligible job, and
   to that customer's least served user that has one. A tie goes to whoever joined the line first.
   Every change moves each account's place by exactly the time that it used, for its weight. A place
   moves further only when the account joins the line, or is first served after joining below the
   floor. A new weight leaves it where it is, but drops what was left over from dividing, which is
   under a millisecond. The job itself is found by an index on disk. That it's ready and is that
   user's is checked on every call, and that it's the oldest is only tested.
2. **No needless wait.** A delivery finds nothing only if no customer is in line, and the counts of
   ready and running jobs move with the jobs. If a user has a job ready, and it and its customer are
   below their limits, then that customer is in line. The count for the workers is exactly how many
   jobs could start. Every change goes through one function, which gives the line of
   workers the latest count once it's saved. A worker that asks is judged by the latest count too.
   That the workers then wake, in order, is only tested, as is waking them after a change whose task
   was stopped. If a wake-up is ever missed, the library looks again within a second.
3. **No saved credit.** After every change, the floor has reached whoever is first in line, or the
   highest account if nobody is waiting, and it rises no further. Apart from rule 10's case, an
   account that joins the line starts at the floor, or where it was if that's higher. Or it starts
   no lower than a kept place, and is lifted when it's first served to the floor that it joined
   under, or to a lower one if a return has lowered the floor since. Or it returns to its own place,
   as in rule 7. If it was idle and the tide is higher, it starts there, and nothing else lifts it
   past a kept place as it joins. None of this limits its lead over anyone but the first in line. A
   refund never lowers its settled time, and an idle account gains no share. All of that is about
   recorded time. That at most a second of each running job is unrecorded when an account joins is
   only tested, as is the number of turns that a newcomer then gets.
4. **Exact charges.** In every change, each customer's and each user's charge moves by exactly as
   much as its attempts' recorded time and unused estimates. The only exception is that forgetting
   an old job leaves its time in the totals. An attempt that has ended never changes again. Both
   are also checked before each save. Ending an attempt leaves none of its estimate in its charge,
   and correcting an estimate moves it toward the true time, and never past it.
5. **One holder, and no lost jobs.** An accepted job gets an id that's not in use, and has a payload
   and is never removed until it's finished. It's only finished by an attempt that's done or dropped,
   or by a `CANCEL`. A running job has exactly one running attempt, and any other job has none. A
   worker may touch or end an attempt just while it's running and its lease hasn't run out, apart
   from repeating the way that it ended. Neither the timer nor recording running time ends a lease
   early, for which the timer checks what its index finds on every call. That leases and delays do
   end, and that accepted jobs survive a crash, are only tested.
6. **Shares add up.** Time is divided by weight among the accounts that have a job eligible or running
   when it's recorded. The shares of all the customers, or of one customer's users, add up to the
   time that they received. For each account, the sum can be off by half a millisecond, and short by
   a trillionth of that time. That time is recorded before those accounts or their weights change is
   only tested, as is writing the figures into a report's pages.
7. **Steady accounts.** While anyone is waiting, the tide rises by all the time that's recorded, for
   the weight of those who have work, and stops short only at a second's work past an account that's
   waiting or has a kept place. It's never further than that past any of them. So an account that's
   lifted above the floor as it joins is within a second's work of everyone who is waiting. That a
   steady account then keeps getting turns, and how many, is only tested, with up to four workers
   and five newcomers in line.

   A place is kept from the delivery of an account's last eligible job until it returns, goes idle
   or misses a delivery, and at no other time. Cancelling that job counts as its delivery, unless
   another place is kept, or the account joined below the floor and hasn't been served since. On its
   return, it's lifted no higher than that place's own floor. That starts where the account was, or
   after a `CANCEL` at the group's floor if that's lower. It rises as whoever is first in line
   advances, or if nobody is, the highest account with a job running. It rises by no more than the
   time recorded for its absence, and never past the group's floor. The absence counts from a second
   after the delivery if others are waiting, and from a second before if not. While a limit holds it
   back, all recorded time counts. That this adds up to its weighted share is only tested, among up
   to four rivals, and rule 7 gives its limits.
8. **Room for others.** Nothing is proved. Who is refused as memory runs short is tested on the built
   server, at 48 and 64 MB.
9. **Limits.** After a delivery, its customer and its user have no more jobs running than the limits
   on their accounts allow. Setting a limit stores just that limit. That nothing else changes it, and
   that a new `--max-running` reaches every customer's account, are only tested.
10. **No credit from a limit.** An account with no eligible job and none running gains no share. One
    that a new limit lets back in joins as in rule 3. One that the end of an attempt brings back has
    to meet a floor in the same way: its kept place's, the position of whoever was first in line, or one
    below the group's by at most a second of that rival's work or one of its jobs. If nobody was
    waiting, it's the same as in rule 3. That this is at most a second of its own work for each running
    job, and that it keeps no more than it was owed, are only tested, as are the turns that follow.
11. **No lost place.** Such a return never meets the tide, and never lifts an account past a kept
    place. The share that it then gets is only tested, with up to eight workers and four accounts.
12. **Cancelled for good.** Any job that isn't finished can be cancelled, and a `CANCEL` only gets
    `OK` once its job is. A repeat changes nothing. No change alters a finished job, except to forget
    it, and only a ready job is delivered. That the reply waits for the disk, that this survives a
    crash, and that a forgotten job's id isn't used again, are only tested. So are the time that a
    cancelled attempt is charged, and the room that's freed.
13. **Only that job.** A `CANCEL` finishes no other job, even when it first has running time recorded.
    No other request cancels one, and nor does the timer. Reading the request's line is only tested.

The rest is only tested, against a plain model, by simulated races, crashes and disk faults, and on
the built server. That includes retries, quotas, the protocol, and the speed of `TAKE` with 40,000
accounts paused.

## The code
- **main**, **talk** and **protocol** start the server, run each connection and parse its lines.
  **dispatch** keeps workers waiting, and **timer** ends leases and delays. **startup** applies a new
  `--max-running`.
- **commands** and **report** carry out the requests. **state** has the tables and the steps in a
  job's life, and **rules** has what every change must keep.
- **accounts** has the arithmetic of fair shares, and **roster** keeps accounts in line by it.
- **holders**, **line**, **floors**, **tides**, **offers**, **shares** and **figures** have only the
  terms and lemmas for claims, and never run. The first is part of state, and the rest are parts of
  roster and accounts.
