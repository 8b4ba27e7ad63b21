# Notes

## Settled questions
SPEC.md is a brief that leaves these open. The owner has confirmed each answer.

- **Who makes the estimate?** The server does, from the attempts that it has timed. Producers only
  label a job, so they can't buy priority with a low guess.
- **What's an eligible job?** One that isn't running, finished, or waiting out the delay after a
  failed attempt, and whose customer and user both have fewer jobs running than their limits.
- **What's a weighted share while some customers are idle?** Time is owed only to those with a job
  that's eligible or running. Dividing all of history among everyone would show an idle customer as
  owed time that it can never claim.
- **When is a failing job given up?** Only when a worker says so, or it's cancelled. The spec sets no
  limit on attempts, and a worker is told which attempt it has.
- **Who may connect?** Anyone who can reach the port, since the spec has no sign-in. Producers and
  workers are taken to be the operator's own services.
- **Is a customer that acknowledges its last job, and then puts the next, still owed anything?** No.
  That counts as going idle, so a workflow has to put its next step first.
- **What if a customer holds a job with nothing ready, and no worker asks meanwhile?** For the first
  second it counts as waiting, if others are, and after that it only keeps what it was owed.
- **Who is a newcomer level with, if those who are waiting aren't level?** The least served of them,
  apart from the extra wait in the next answer. So it may go ahead of one that has had more by as
  much as the least served could, and so may one that holds a job. It doesn't have to wait while the
  other catches up.
- **Should every newcomer's first job go ahead of a steady customer?** No, since a stream of them
  would starve it. That job may wait for up to a second more of each waiting rival's work, rounded
  up to a whole job. Where that's too short to give the steady one its full share, it gets less.
- **Should the floor fall after a refund?** No. If high estimates made an account look caught up,
  and its jobs were short, it really is owed that time, and a newcomer waits until it has had it.
- **Should a higher weight shrink a debt?** No, so a weight should be set before the first job.
- **May one customer's users take all the room for accounts?** No. As memory runs short, customers
  that have 1,000 users or more are the first to be refused new ones. The default for `--max-users`
  stays, and nobody's totals are forgotten.
- **Should new customers get in past half of the memory, when the rest is the store's caches?** No.
  That refusal is rare and temporary, and an operator who sees it should raise `STET_MEMORY`.
- **Which gives way: a limited account's share, or the allowance of a second for each running job?**
  The share does. An account that keeps touching its limit can only get its exact share if it may
  make up for a missed turn, and a turn is as long as a rival's job, scaled by their weights. So if
  jobs take well over a second, or it far outweighs a rival, it can get less than rule 11 says: by a
  third in the worst of some hundreds of simulated cases. The next answer has a larger loss.
- **Which gives way: a limited user's share, or picking the least served customer first?** The share
  does. A turn that the customer gets while that user is at its limit goes to a colleague, and counts
  against the customer. If the colleague's jobs are long, little is left, as README.md shows.
- **Do a customer's users wait, or go idle, while the customer is at its own limit?** They wait: they
  keep their places among themselves, and go on dividing the customer's time as their `share`. That
  limit favors none of them.
- **Does a customer pay for a job that it cancels while a worker has it?** Only up to the CANCEL, when
  the job also stops counting against limits, though its worker may go on. So cancelling running jobs
  can take more workers than a share or a limit allows.
- **Does rule 7 cover two workflows that send CANCEL and then PUT?** No, they may lose turns, since a
  group keeps only one place. Sending the PUT first always keeps it.
- **May a job reach its worker after its CANCEL got `OK`?** Yes, if it was delivered before the CANCEL.
  That attempt is then cancelled.
- **Which lease does a TOUCH renew by, after a restart with a shorter `--lease`?** The shorter one,
  though the worker was told the longer.

## Rules that must always hold
Wherever these notes allow a second of unrecorded time for each running job, it's longer with over
10,000 running, as README.md says.

1. Of those with an eligible job, the next goes to the least served customer for its weight, and then
   to that customer's least served user.
2. No worker waits while an eligible job is ready.
3. An idle customer or user can't save up credit. Leaving estimates aside, it comes back no better
   off than the least served of those who are waiting or have a kept place, and the report gives it
   no share of time when it had no work. Both hold to within a second for each job that was running
   when it came. It may still go ahead of one that has had more, by as much as the least served
   could, and so may one that holds a job with nothing ready. One that a limit holds back while it
   has a job running isn't idle, and comes under rules 10 and 11.
4. Time charged equals the time recorded for attempts exactly, including attempts that failed.
   Nobody is charged twice for one attempt.
5. A job that was accepted is never lost, and only one worker holds it at a time.
6. The shares in a report add up to the time that was received.
7. A customer or user that always has a job ready is never starved by newcomers, whatever the weight
   of those with no eligible job. Nor is one that puts each job before it acknowledges the last. Among
   rivals that always have a job ready too, it gets its weighted share to within a few jobs, however
   few it keeps queued. For that, it has to have one ready whenever a worker is given a job, and never
   go over a second with none ready while others' jobs run. It may get less while newcomers keep
   coming, if jobs take over a second or its weight differs from that of others with eligible jobs. It
   also waits while others go ahead as rule 3 allows, and until it has paid off a debt at the weight
   that it had then. A newcomer's longest wait comes before its turns, so a heavy account that keeps
   coming back from its limit with short jobs can leave it about one turn in 100. The share of an
   account with a limit comes under rule 11.
8. No one customer's users can use up the room that other customers need to get in, even if they all
   get a weight and a job later. The caches for jobs on disk can still take what's left.
9. No delivery ever takes a customer or user past its limit, however many workers ask at once.
10. Being limited or paused saves up no credit, for that account or for anyone who comes later. While
    none of its jobs is eligible, it counts as having none ready, with rule 3's allowance of a second
    for each running job. It may also keep some of what it was owed from waiting before that.
11. Touching its limit doesn't cost an account its place. Among customers that always have jobs ready,
    each gets about its weighted share, or about all that its limit allows if that's less, and the
    others divide the rest by weight. The same goes for a customer's users while no other customer
    competes with it. Otherwise a user with a limit only gets those of its customer's turns that come
    while it's below that limit, which may be far less than its share. The settled question about
    which gives way has one more exception.
12. Once CANCEL has replied `OK`, that job is never delivered, even after a crash.
13. CANCEL finishes no job but the one that it names.
14. Workers can finish every job that was accepted, without more memory.

## Other rules that a user would notice
- An attempt is timed from delivery to its end on the server's wall clock, and counts for at least
  1 ms. Setting the clock back never takes recorded time away, but it lengthens leases and delays.
- TOUCH records the time so far, so a long job counts against its owner while it runs. Running jobs'
  time is also recorded before a customer or user joins the line, goes idle, cancels its last ready
  job or gets a weight or a limit, if any of them is behind by its whole allowance. That renews no
  lease, and the request or the retry waits.
- With over 200 jobs running, that wait counts toward the attempt that's ending. It does with over one
  if under half of the memory is free, or under 128 MB. A worker's is cut short in the last second of
  a lease, and it's skipped for a lease that the timer didn't end on time, as in an outage. The account
  that goes idle then gets no share of what's still unrecorded, and one that comes back from its limit
  is owed that time until it next loses its place.
- A lease doesn't belong to a connection. A worker can report on another connection, or after a
  restart, and a worker that disconnects keeps its job until the lease runs out.
- An attempt whose lease runs out is charged up to its deadline, even if the server was down. An ACK
  at or after the deadline gets `ERR ended`, and the job runs again.
- Repeating an ACK, FAIL or DROP gives the same reply and changes nothing. Repeating a PUT adds a
  second job.
- A cancelled attempt ends like any other, so its time corrects the estimates. If the lease ran out
  before the CANCEL, the attempt is `expired`, and the job is still cancelled. Cancelling a delayed
  job leaves its attempts as they were.
- Cancelling an account's last ready job leaves it idle, unless it has one running. Then its place is
  kept, as if that job had just been delivered, unless another's place is being kept, or was when it
  joined and it hasn't been served since. It then joins afresh with its next job.
- A tie goes to whoever joined the line first, and returning to a kept place isn't joining again.
  Waiting workers are served in the order they asked.
- Going idle doesn't clear a debt while others are waiting. Once nobody is, and no place is kept,
  everyone starts level.
- A user's place is only lost to a delivery for another user of the same customer.
- If nobody else is waiting, an account whose place is kept can lose up to a second of what it's
  owed for each job that's running.
- A newcomer's extra wait applies to any account that joins the line with nothing running, even for
  a retry. Its limit is the same at any weights, and a kept place counts as a rival. There's no
  extra wait if nobody is waiting.
- Accounts with a weight above 1, jobs running and none eligible are left out of the tide together, if
  their average weight is above the latest newcomer's. Each still counts for its own time. Data from
  an earlier version leaves none out until the next newcomer.
- One that joins the line while another's place is kept gets its first job as if level with that
  place, apart from that wait, whether or not it has jobs running. Its later jobs start from the
  floor as it was when it joined. If the other has returned by then, they start from the floor that
  it returned to.
- A new weight applies to time that passes from then on, to within a second for each running job.
- One that the end of an attempt brings back from a limit wasn't idle, so it has no newcomer's extra
  wait, and README.md says where it starts. A newcomer may have to wait while it catches up. One that
  a new limit lets back in joins the line as if it had just put a job.
- While a limit holds back an account whose place is kept, all the time that's recorded counts as its
  absence, even in the first second.
- A retry goes ahead of its user's later jobs.
- Each share in a report is rounded to the nearest millisecond, so their sum may be off by that
  rounding. Each page of a report is from one moment, and different pages may not be.
- A job counts against `--backlog-mb` as its payload plus 256 bytes, until it's finished.
- A finished job's payload is removed at once. The job and its attempts are forgotten after
  `--history`, which is a week by default. Customers, users and their totals are never removed.
- The memory that users may yet need is counted over all customers, so large customers are all
  refused at about the same point. It leaves out what was needed when an earlier version's data was
  first opened, so a customer that was already past the limit keeps its users, and the room they take.
- The memory in use rises and falls by a few megabytes, so near the point where requests are refused,
  one may get in just after another didn't. There, a worker may get `ERR unavailable` for a moment
  while thousands of jobs are running, and should ask again.
- The room for a backlog assumes that the store's caches are empty, so PUTs that were being accepted
  may be refused once workers start and fill them.
- When the disk is nearly full, PUT, WEIGHT and a LIMIT that opens an account are refused first.
  Workers, CANCEL and any other LIMIT use the store's reserve.
- A start with a different `--max-running` saves a change for each customer that has unfinished jobs
  and no limit of its own, before it listens. That may use the reserve too. If it fails, so does the
  start.
- A waiting TAKE gets `NONE` at a shutdown. A client that closes its sending side while it waits is
  taken to have gone.
- A connection is closed after it has been silent between requests for a lease plus five minutes.
