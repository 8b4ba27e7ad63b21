# Reviews

## 2027-01-07, of commit 0a8c3c0
One bug, and five things for the owner to decide. All were seen on the built server, on four cores.

**What I tried, and found nothing wrong with.**
- Malformed requests, the longest names and payloads, and the largest numbers.
- Twelve callers putting, taking, cancelling and setting weights and limits at once, through 30
  kills and restarts, with a changing `--max-running` and with data from two earlier versions. No job
  was lost or taken after its `CANCEL` got `OK`, and every charge matched its attempts.
- Cancelling nearly all of 400,000 jobs, 400,000 users, 64 KB payloads in 64 MB of memory, and a
  `TAKE` that waits past the idle timeout.
- Failing writes, a second server on the same folder or a link to it, and data files cut short or
  removed. I didn't try a disk that's really full, or setting the clock.

### Bug: with tens of thousands of jobs running, ordinary requests take over a second each
`LIMIT` allows 1,000,000 running jobs. Here the trouble starts at 20,000 to 30,000.

**Input.** Start with `--lease 1h`. Send `PUT big ann x` 50,001 times and `TAKE` 50,000 times, and
wait two seconds. Then send one of these on one connection:

| Requests | With 10,000 running | With 30,000 | With 50,000 |
|-|-|-|-|
| `PUT small u1 x` to `PUT small u20 x` | 0.4 s | 8.6 s | 28 s |
| `LIMIT big 0`, then `CANCEL 1`, `CANCEL 2`, … | all 10,000 in 8 s | 92 in 30 s | 22 in 30 s |
| After that pause, `ACK` for each job in turn | not tried | 21 in 10 s | 8 in 10 s |

It also makes finished jobs run again. Put and take just 50,000, and restart with the default lease.
Put one job for each of 200 users of `small`, take them all, and at once send the 200 `ACK`s together.

**The right answer.** Each request should take milliseconds, as it does with fewer jobs running. With
the pause lifted, the same 50,000 `CANCEL`s took 31 s in all. The 200 `ACK`s came with nearly 30 s of
their leases left, so all should get `OK`. With 5,000 running they did, in 0.1 s, and `small` was
charged 25 s. One customer's import shouldn't hold up another's small jobs (SPEC.md). NOTES.md says
that a request may wait for running time to be recorded, but not that each one waits afresh.

**What it did.** It kept to about one such request a second, and 50 connections got 44 `CANCEL`s a
second between them. The 200 `ACK`s took 30 s, and 46 got `ERR ended`, so those jobs were retried.
The other 154 were charged 4,013 s.

### For the owner to decide
README.md or NOTES.md allows each of these, but a user could be hurt.

1. **One long job of a high-weight customer lets newcomers all but starve a steady one.** Customer
   `heavy` holds one job, and has nothing ready. `steady` has a backlog, two new customers have a job
   ready at every `TAKE`, and all of those are at weight 1. One worker runs 600 jobs of 100 ms. With
   `heavy` idle, `steady` gets 200. With `heavy` at weight 10, 100 or 1,000, it gets 93, 12 or 2, and
   at 1,000 it waits while 496 newcomers go ahead. The report doesn't show it as behind. Rule 7 says
   "never starved", and then allows less if weights differ. Is this much less meant?
2. **Cancelling running jobs gets round both limits and shares** (the first open question in NOTES.md).
   It takes no ill will: with `LIMIT big 2`, 100 jobs and eight waiting workers, cancelling the jobs in
   order handed one to all eight workers. Sending `LIMIT big 0` first kept it to two, which README.md
   could advise. Done on purpose, a customer that cancelled each job as it started had 59 of 60 jobs
   of 100 ms run, and was charged 83 ms. Its rival was charged 102 ms for the other one.
3. **A worker that sends requests together can get a job well after its `CANCEL` got `OK`.** Its
   `RUN` reply is held back while its later requests are handled. With 1,000 `PUT`s behind the `TAKE`,
   the job arrived 0.1 s after the `OK`. With five behind it and 50,000 jobs running, it was 3.3 s.
   NOTES.md allows either order for a `TAKE` "just before", but the ticket says "never delivered".
4. **A restart with a shorter `--lease` takes jobs from workers that keep to the lease they were
   given.** A worker was told 30 s, and the server restarted with `--lease 2s`. Its `TOUCH` got `OK`,
   and its `ACK` three seconds later got `ERR ended`. Nothing tells it of the new lease.
5. **Two workflows that replace their queued jobs lose a little** (the second open question). Beside
   an import, sending `CANCEL` and then `PUT` got them 45 and 43 of 150 jobs. The other order got each
   its 50.

## 2027-01-07, second review, of commit d01c0c3
Two more bugs, and one more thing for the owner to decide. All were seen on the built server, on four
cores. The code hasn't changed since the review above, so its bug is still open.

**What I tried, and found nothing wrong with.**
- Names and payloads that look like HTTP, CRLF, a line cut short, and a blank line in a long import.
- Workers that half-close, vanish with requests unread, or stop reading. 8,000 waiting at once.
- 10,000 leases running out together, and a new `--max-running` for 100,000 customers.
- An import of a million jobs in 64 MB, running half of it, and then forgetting those. The totals
  stayed the same. After 2.4 GB of payloads had passed through intact, the data folder took 10 MB.
- Rule 8 at 64 and 256 MB, after each of one large customer's users had run a job.
- 1,500 random mixes of imports, workflows, newcomers, pauses and failures, on a scratch copy with a
  simulated clock. No steady account was starved. Another 1,600 with users' limits led to bug 2.
- I didn't try a disk that's really full, or setting the clock, either.

### Bug 1: when many small customers' users all put a job, workers can't take any, even after a restart
**Input.** Start with `STET_MEMORY=64M` and `--lease 1h`, and no workers yet. Use names of 128 hex
digits, such as SHA-512 hashes. Send `WEIGHT customer user 2` for 500 users of each customer, until one
is refused, which is at about 134,000. Send one `PUT` for each user that was accepted. Then start 20
workers.

**The right answer.** The workers should get jobs. README.md says that as memory runs short, new
accounts are refused, "and known users and workers go on". Rule 2 says that no worker waits while an
eligible job is ready. If a `PUT` has to be refused, the jobs that were accepted should still run.

**What it did.** About 24,000 `PUT`s got `OK`, and the other known users got `ERR unavailable`. Then
every `TAKE` had its connection reset with no reply, so no job ran. That happened in all three runs, and
restarting didn't help. With `STET_MEMORY=128M`, the jobs ran.

It also happens when no account has been refused, and with shorter names. In these runs, every
`WEIGHT` got `OK`:

| Users | Names | Memory | `PUT`s refused | Workers |
|-|-|-|-|-|
| 100,000, 500 to a customer | 128 digits | 64M | 65,284 | One, started afterward, ran 643 jobs, and then none for over three minutes, until a restart |
| 200,000, 100 to a customer | UUIDs | 64M | 56,620 | One, started afterward, got `ERR unavailable` for 1,282 of 1,500 `TAKE`s over a minute, until a restart |
| 800,000, 100 to a customer | UUIDs | 256M | 353,851 | Eight, running from the start, went on |

It needs no `WEIGHT`, either. At 64M, 153,776 users with UUIDs got in by putting a job, and those jobs
were run. When each put another, with eight workers running, about 26,000 were refused.

### Bug 2: a user with a limit gets an eighth of its share when another customer is busy
**Input.** Send `LIMIT acme ann 1`. Put 6,000 jobs each for `acme ann`, `acme bo` and `zeta zed`, all at
weight 1. Bo's take a second, and the others' take 50 ms. Run four workers for a minute, and send
`USERS acme`.

**The right answer.** Ann should have used about 60 s. Acme gets two workers, her share is one of them,
and her limit allows one. Rule 11 says that each gets "about its weighted share, or about all that its
limit allows". Its exception is for jobs that take well over a second, or an account that far outweighs
a rival, and neither is so here. The owner accepted that exception at a loss of a third at worst.

**What it did.** Ann had `used=8027 share=60053`, and bo had `used=112078`. She ran 158 jobs, against
1,163 without the limit.

| Change to the input | Ann's time, of the 60 s that she should get |
|-|-|
| None | 8 s |
| No limit | 59 s |
| No jobs for zeta | 59 s |
| Each job's length varies by up to a fifth | 8 s |
| The short jobs take 100 ms | 14 s |
| Eight workers | 12 s |
| Bo's jobs take five seconds | 4 s |

### For the owner to decide
6. **Raising every weight alike makes a newcomer wait far longer.** Twenty customers have backlogs of
   5 ms jobs, and four workers have run 4,000 of them. Then `small` puts one job. With everyone at weight
   1, about 10 jobs go ahead of it, in under 20 ms. With everyone at weight 1,000, 3,400 do, in 5.6 s.
   No other newcomer had come. That's within the "second more of each rival's work" that README.md
   allows, but the wait is there to stop a stream of newcomers, and equal weights should mean the same
   at any size. Is it meant?
