# fairq
A TCP job queue that shares worker time among customers and their users by weight. Producers label
each job with a customer and a user, and workers ask for whatever should run next. One customer's
enormous import then gets its share of the workers, and no more while others are waiting.

    stet build
    tmp/main --listen 127.0.0.1:7000 --data data

`--help` lists the other options. There's no sign-in, so listen only where your own producers and
workers can connect. Try it with any client that sends lines, such as `nc 127.0.0.1 7000`. Your
times will differ:

    > PUT big ann import part 1
    OK 1
    > PUT big ann import part 2
    OK 2
    > PUT small bo resize a.png
    OK 3
    > TAKE
    RUN 1 1 big ann 30000 import part 1
    > ACK 1 1
    OK 4000
    > TAKE
    RUN 3 1 small bo 30000 resize a.png
    > REPORT
    OK 2
    big weight=1 used=4000 share=2000 ahead=2000 charged=4000 ready=1 running=0 delayed=0
    small weight=1 used=0 share=2000 ahead=-2000 charged=1000 ready=0 running=1 delayed=0

## The protocol
A request is one line of words, with one space between them. Times are in milliseconds. A change is
on disk before its reply is sent, and requests can be sent without waiting for earlier replies.

| Request | Reply | What it does |
|-|-|-|
| `PUT customer user payload` | `OK job` | Adds a job. The payload is the rest of the line. |
| `TAKE [wait]` | `RUN job attempt customer user lease payload`, or `NONE` | Starts an attempt at the next job. If none is ready, it waits that long for one. |
| `TOUCH job attempt` | `OK time` | Renews the lease. Send it within each lease while the job runs. |
| `ACK job attempt` | `OK time` | The job is done. |
| `FAIL job attempt` | `OK time` | The job should be tried again. |
| `DROP job attempt` | `OK time` | The job failed, and shouldn't be tried again. |
| `WEIGHT customer [user] weight` | `OK` | Sets a weight from 1 to 1,000. It's 1 until then. |
| `JOB job` | `OK customer user stage attempts` | The stage is `ready`, `running`, `delayed`, `done` or `dropped`. |
| `ATTEMPT job attempt` | `OK outcome estimate time` | The outcome is `running`, `done`, `failed`, `dropped` or `expired`. |
| `REPORT [after]` | `OK n`, and n lines | Lists up to 500 customers by name. For the next page, give the last name. |
| `USERS customer [after]` | `OK n`, and n lines | The same, for one customer's users. |

A name is 1 to 128 printable ASCII characters with no spaces. A payload is 1 to 65,536 bytes of UTF-8,
with nothing below a space except tabs.

In a report, `used` is the time received, and `share` is its weighted share: whenever time is
recorded, it's divided by weight among those who have a job ready or running. `ahead` is `used` less
`share`, and `charged` is `used` plus what's left of running attempts' estimates. The rest count jobs.

Any other reply is `ERR` and one of these words:

| Word | Meaning |
|-|-|
| `args`, `bad` | The number of arguments is wrong, or one is malformed or out of range. |
| `missing` | There's no such job, attempt or customer. |
| `ended` | The attempt ended in another way, or its lease ran out. |
| `quota` | The customer has reached `--backlog-mb` or `--max-users`. |
| `unavailable` | The disk or the memory is full or failing. Nothing changed, so try again later. |
| `unconfirmed` | The disk failed, and the change may or may not have been saved. |
| `unknown`, `too_long`, `busy` | It isn't a command, the line is too long, or there are too many connections. The server then closes the connection. |

## How time is shared
- **Charging.** Delivery charges an estimate to the customer and to the user. The server times the
  attempt itself, and replaces the estimate with the true time when it ends, however it ends.
- **Estimates** are for each user, and move a quarter of the way to each attempt's true time. A new
  user gets its customer's estimate, and a new customer gets one second.
- **Choosing.** Of the customers with a job ready, the one charged least for its weight goes next.
  Then its users are compared in the same way, and that user's oldest ready job runs.
- **Idleness.** One that comes back, or is new, starts no lower than a floor, which rises to the
  settled time of whoever is first in line. So it starts no better off than the least served of
  those who are waiting, and the report gives it no share of the time that it was away. That's true
  to within a second of each job that was running when it came, whatever the lease is and whether or
  not the workers have sent `TOUCH`.
- **Coming while another is owed time.** A newcomer that's level with the least served is as far
  behind the rest as that one is, and is served until it has caught up, even if that one leaves. The
  limit of a second doesn't apply to this. Say acme holds four workers for ten seconds while one job
  of beta's waits, and then zeta comes with 50 one-second jobs. After beta's job, zeta gets 40 or 41
  in a row. Without beta, it would take turns with acme.
- **Workflows.** When an account's last ready job is delivered, its place is kept until it has
  nothing running or another's job is delivered. If it puts a job before then, it keeps what it's
  owed from waiting, and is served until it has caught up. So put a workflow's next step before you
  acknowledge the current one. Holding a job with nothing ready doesn't add to what's owed, beyond
  the same second for each running job.
- **Retries.** After a `FAIL`, or a lease that ran out, a job is delayed for a second. That doubles
  with each failure, up to an hour. So a job may run more than once.

## What's proved and what's tested
These are proved, taking the store library's word for how its tables behave:
- A delivered job belongs to the least served customer that has a job ready, and to that customer's
  least served user that has one. A delivery finds nothing only if no customer has a job ready. The
  job itself is found by an index on disk, whose answer is checked on every call.
- In every change, each customer's and each user's charge moves by exactly as much as its attempts'
  recorded time and unused estimates, and its count of ready jobs moves with its jobs. The only
  exception is that forgetting an old job leaves its time in the totals.
- An attempt that has ended never changes again, and a job is never removed until it's finished.
  These and the previous rule are also checked before each save.
- Ending an attempt leaves none of its estimate in its charge.
- An account that joins the line starts at the floor or above. Or it starts no lower than a kept
  place, and is lifted to the floor when it's first served. A refund never lowers its settled time.
  That the floor is raised after every change is only tested.
- An account that returns to a kept place is lifted no higher than that place's own floor. When a
  place is kept or given up, and how far its floor rises, are only tested.
- Correcting an estimate moves it toward the true time, and never past it.

The rest is only tested, against a plain model, by simulated races, crashes and disk faults, and on
the built server. That includes waking the waiting workers, leases, retries, quotas, the order of one
user's jobs, the report's shares, the one-second limit on a newcomer's credit, the protocol, and that
accepted jobs survive a crash.

## The code
- **main**, **talk** and **protocol** start the server, run each connection and parse its lines.
  **dispatch** keeps workers waiting, and **timer** ends leases and delays.
- **commands** and **report** carry out the requests. **state** has the tables and the steps in a
  job's life, and **rules** has what every change must keep.
- **accounts** has the arithmetic of fair shares, and **roster** keeps accounts in line by it.
