# Notes

## Open questions about the spec
- **Is a customer that acknowledges its last job, and then puts the next, still owed anything?** No.
  It may have a job ready whenever a worker asks, but it came back with nothing ready or running. A
  workflow has to put its next step first.
- **What if a customer holds a job with nothing ready, and no worker asks meanwhile?** It has missed
  no turn, but mustn't save up credit. So for the first second it counts as waiting, if others are,
  and after that it only keeps what it was owed.
- **Who is a newcomer level with, if those who are waiting aren't level?** The least served of them,
  so that it isn't put behind. Like that one, it then goes ahead of a customer that has had more,
  by all that that one was owed, even if that one has a single job and leaves. README.md has a case
  that gives 41 turns in a row. One that holds a job with nothing ready gains in the same way. So
  rule 3 holds against the least served, but not against the others. One line can't make it level
  with both. Starting its later jobs level with the most served would keep rule 3, but it would then
  wait while the least served catches up, against rule 7.
- **Should every newcomer's first job go ahead of a steady customer?** It does. So for as long as
  there's always a new customer in line, a steady one that's a job ahead gets nothing, against rule
  7. The same goes for users. The alternative is a floor that rises with all the time that's used,
  and then a newcomer's first job would sometimes wait longer.
- **Should the floor fall after a refund?** It doesn't. If high estimates made an account look
  caught up, and its jobs were short, a newcomer waits until it really has caught up. Lowering the
  floor would end that wait, but more newcomers would inherit what another is owed.
- **Should a higher weight shrink a debt?** It doesn't. One that ran a ten-second job at weight 1,
  beside a rival of weight 7, waits 70 seconds even if it's then given 7 too. So set a new
  customer's weight before its first job.
- **May one customer's users take all the room for accounts?** They can, unless `--max-users` is set
  to suit the memory. At 64 MB, about 100,000 users with long names do it, and every new customer is
  refused from then on. The alternatives are a lower default, or forgetting idle users' totals.

## Settled questions
SPEC.md is a brief that leaves these open. The owner has confirmed each answer.

- **Who makes the estimate?** The server does, from the attempts that it has timed. Producers only
  label a job, so they can't buy priority with a low guess.
- **What's an eligible job?** One that isn't running, finished, or waiting out the delay after a
  failed attempt.
- **What's a weighted share while some customers are idle?** Time is owed only to those with a job
  that's ready or running. Dividing all of history among everyone would show an idle customer as
  owed time that it can never claim.
- **When is a failing job given up?** Only when a worker says so. The spec sets no limit on
  attempts, and a worker is told which attempt it has.
- **Who may connect?** Anyone who can reach the port, since the spec has no sign-in. Producers and
  workers are taken to be the operator's own services.

## Rules that must always hold
The open questions give the known cases in which rules 3 and 7 aren't kept.

1. The next job goes to the least served customer for its weight, and then to that customer's least
   served user.
2. No worker waits while an eligible job is ready.
3. An idle customer or user can't save up credit to crowd out others later. Nobody gains credit, or
   a share in the report, from time when it had no work, beyond a second for each job that was
   running when it came.
4. Time charged equals the time recorded for attempts exactly, including attempts that failed.
   Nobody is charged twice for one attempt.
5. A job that was accepted is never lost, and only one worker holds it at a time.
6. The shares in a report add up to the time that was received.
7. A customer or user that always has a job ready or running, and has one ready whenever a worker is
   given a job, gets its weighted share, however few it keeps queued.

## Other rules that a user would notice
- An attempt is timed from delivery to its end on the server's wall clock, and counts for at least
  1 ms. Setting the clock back never takes recorded time away, but it lengthens leases and delays.
- TOUCH records the time so far, so a long job counts against its owner while it runs. Running jobs'
  time is also recorded before a customer or user joins the line, goes idle or gets a weight, if any
  of them is a second behind. That renews no lease, and the request or the retry waits for it.
- With over 200 jobs running, that wait counts toward the attempt that's ending. It's cut short in
  the last second of a lease, and skipped for a lease that the timer didn't end on time, as in an
  outage. The account that goes idle then gets no share of what's still unrecorded.
- A lease doesn't belong to a connection. A worker can report on another connection, or after a
  restart, and a worker that disconnects keeps its job until the lease runs out.
- An attempt whose lease runs out is charged up to its deadline, even if the server was down. An ACK
  at or after the deadline gets `ERR ended`, and the job runs again.
- Repeating an ACK, FAIL or DROP gives the same reply and changes nothing. Repeating a PUT adds a
  second job.
- A tie goes to whoever joined the line first, and returning to a kept place isn't joining again.
  Waiting workers are served in the order they asked.
- Going idle doesn't clear a debt while others are waiting. Once nobody is, and no place is kept,
  everyone starts level.
- A user's place is only lost to a delivery for another user of the same customer.
- If nobody else is waiting, an account whose place is kept can lose up to a second of what it's
  owed for each job that's running.
- One that joins the line while another's place is kept gets its first job as if level with that
  place, whether or not it has jobs running. Its later jobs start from the floor as it was when it
  joined. If the other has returned by then, they start from the floor that it returned to.
- A new weight applies to time that passes from then on, to within a second for each running job.
- A retry goes ahead of its user's later jobs.
- Each share in a report is rounded to the nearest millisecond, so their sum may be off by that
  rounding. Each page of a report is from one moment, and different pages may not be.
- A job counts against `--backlog-mb` as its payload plus 256 bytes, until it's done or dropped.
- A finished job's payload is removed at once. The job and its attempts are forgotten after
  `--history`, which is a week by default. Customers, users and their totals are never removed.
- Once about half of the memory limit (STET_MEMORY) is in use, a new customer or user gets
  `ERR unavailable`. Those already known, and the workers, go on.
- When the disk is nearly full, PUT and WEIGHT are refused first, and workers use the store's reserve.
- A waiting TAKE gets `NONE` at a shutdown. A client that closes its sending side while it waits is
  taken to have gone.
- A connection is closed after it has been silent between requests for a lease plus five minutes.
