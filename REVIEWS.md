# Reviews

## 2027-01-07, of commit 0a8c3c0
One bug, and five things for the owner to decide. All were seen on the built server, on four cores.

**What I tried, and found nothing wrong with.**
- Malformed requests, the longest names and payloads, and the largest numbers.
- Twelve callers putting, taking, cancelling and setting weights and limits at once, through 30
  kills and restarts, with a changing `--max-running` and with data from two earlier versions. No job
  was lost or taken after its `CANCEL` got `OK`, and every charge matched its attempts.
- Cancelling nearly all of 400,000 jobs, 400,000 users, 64 KB payloads in 64 MB of memory, and a
  `TAKE` that waits past the idle timeout.
- Failing writes, a second server on the same folder or a link to it, and data files cut short or
  removed. I didn't try a disk that's really full, or setting the clock.

### Bug: with tens of thousands of jobs running, ordinary requests take over a second each
`LIMIT` allows 1,000,000 running jobs. Here the trouble starts at 20,000 to 30,000.

**Input.** Start with `--lease 1h`. Send `PUT big ann x` 50,001 times and `TAKE` 50,000 times, and
wait two seconds. Then send one of these on one connection:

| Requests | With 10,000 running | With 30,000 | With 50,000 |
|-|-|-|-|
| `PUT small u1 x` to `PUT small u20 x` | 0.4 s | 8.6 s | 28 s |
| `LIMIT big 0`, then `CANCEL 1`, `CANCEL 2`, … | all 10,000 in 8 s | 92 in 30 s | 22 in 30 s |
| After that pause, `ACK` for each job in turn | not tried | 21 in 10 s | 8 in 10 s |

It also makes finished jobs run again. Put and take just 50,000, and restart with the default lease.
Put one job for each of 200 users of `small`, take them all, and at once send the 200 `ACK`s together.

**The right answer.** Each request should take milliseconds, as it does with fewer jobs running. With
the pause lifted, the same 50,000 `CANCEL`s took 31 s in all. The 200 `ACK`s came with nearly 30 s of
their leases left, so all should get `OK`. With 5,000 running they did, in 0.1 s, and `small` was
charged 25 s. One customer's import shouldn't hold up another's small jobs (SPEC.md). NOTES.md says
that a request may wait for running time to be recorded, but not that each one waits afresh.

**What it did.** It kept to about one such request a second, and 50 connections got 44 `CANCEL`s a
second between them. The 200 `ACK`s took 30 s, and 46 got `ERR ended`, so those jobs were retried.
The other 154 were charged 4,013 s.

### For the owner to decide
README.md or NOTES.md allows each of these, but a user could be hurt.

1. **One long job of a high-weight customer lets newcomers all but starve a steady one.** Customer
   `heavy` holds one job, and has nothing ready. `steady` has a backlog, two new customers have a job
   ready at every `TAKE`, and all of those are at weight 1. One worker runs 600 jobs of 100 ms. With
   `heavy` idle, `steady` gets 200. With `heavy` at weight 10, 100 or 1,000, it gets 93, 12 or 2, and
   at 1,000 it waits while 496 newcomers go ahead. The report doesn't show it as behind. Rule 7 says
   "never starved", and then allows less if weights differ. Is this much less meant?
2. **Cancelling running jobs gets round both limits and shares** (the first open question in NOTES.md).
   It takes no ill will: with `LIMIT big 2`, 100 jobs and eight waiting workers, cancelling the jobs in
   order handed one to all eight workers. Sending `LIMIT big 0` first kept it to two, which README.md
   could advise. Done on purpose, a customer that cancelled each job as it started had 59 of 60 jobs
   of 100 ms run, and was charged 83 ms. Its rival was charged 102 ms for the other one.
3. **A worker that sends requests together can get a job well after its `CANCEL` got `OK`.** Its
   `RUN` reply is held back while its later requests are handled. With 1,000 `PUT`s behind the `TAKE`,
   the job arrived 0.1 s after the `OK`. With five behind it and 50,000 jobs running, it was 3.3 s.
   NOTES.md allows either order for a `TAKE` "just before", but the ticket says "never delivered".
4. **A restart with a shorter `--lease` takes jobs from workers that keep to the lease they were
   given.** A worker was told 30 s, and the server restarted with `--lease 2s`. Its `TOUCH` got `OK`,
   and its `ACK` three seconds later got `ERR ended`. Nothing tells it of the new lease.
5. **Two workflows that replace their queued jobs lose a little** (the second open question). Beside
   an import, sending `CANCEL` and then `PUT` got them 45 and 43 of 150 jobs. The other order got each
   its 50.
