# Notes

## Rules that must always hold
Wherever these notes allow a second of unrecorded time for each running job, it's longer with over
10,000 running, as README.md says.

1. Of those with an eligible job, the next goes to the least served customer for its weight, and then
   to that customer's least served user.
2. No worker waits while an eligible job is ready.
3. Being idle, limited or paused saves up no credit, for that customer or user or for anyone who comes
   later. Leaving estimates aside, one that was idle comes back no better off than the least served of
   those who are waiting or have a kept place, and the report gives it no share of time when it had no
   work. Both hold to within a second for each job that was running when it came. It may still go
   ahead of one that has had more, by as much as the least served could, and so may one that holds a
   job with nothing ready. One that a limit holds back counts as having none ready, with the same
   allowance. If it has a job running it isn't idle, and may keep some of what it was owed from waiting.
4. Time charged equals the time recorded for attempts exactly, including attempts that failed.
   Nobody is charged twice for one attempt.
5. A job that was accepted is never lost, and only one worker holds it at a time.
6. The shares in a report add up to the time that was received.
7. A customer or user that always has a job ready is never starved by newcomers, whatever the weight
   of those with no eligible job. Nor is one that puts each job before it acknowledges the last. Among
   rivals that always have a job ready too, it gets its weighted share to within a few jobs, however
   few it keeps queued. For that, it has to have one ready whenever a worker is given a job, and never
   go over a second with none ready while others' jobs run. It may get less while newcomers keep
   coming, if jobs take over a second or its weight differs from that of others with eligible jobs. It
   also waits while others go ahead as rule 3 allows, and until it has paid off a debt at the weight
   that it had then. A newcomer's longest wait comes before its turns, so a heavy account that keeps
   coming back from its limit with short jobs can leave it about one turn in 100. The share of an
   account with a limit comes under rule 10.
8. No one customer's users can use up the room that other customers need to get in, even if they all
   get a weight and a job later. The caches for jobs on disk can still take what's left.
9. No delivery ever takes a customer or user past its limit, however many workers ask at once.
10. Touching its limit doesn't cost an account its place. Among customers that always have jobs ready,
    each gets about its weighted share, or about all that its limit allows if that's less, and the
    others divide the rest by weight. The same goes for a customer's users while no other customer
    competes with it. Otherwise rule 1 comes first, and a user with a limit only gets those of its
    customer's turns that come while it's below that limit, which may be far less than its share.
    Rule 3's allowance comes first too, so an account may get less if jobs take well over a second,
    or it far outweighs a rival.
11. CANCEL finishes no job but the one that it names. Once it has replied `OK`, that job is never
    delivered, even after a crash.
12. Workers can finish every job that was accepted, without more memory.

## Other rules that a user would notice

### Timing attempts
- An attempt is timed from delivery to its end on the server's wall clock, and counts for at least
  1 ms. Setting the clock back never takes recorded time away, but it lengthens leases and delays.
- TOUCH records the time so far, so a long job counts against its owner while it runs.
- Running jobs' time is recorded before an account cancels its last ready job, and before a retry
  brings it into line, as well as when README.md says. That renews no lease, and the request or the
  retry waits.
- With over 200 jobs running, that wait counts toward the attempt that's ending. It does with over one
  if under half of the memory is free, or under 128 MB. A worker's is cut short in the last second of
  a lease, and it's skipped for a lease that the timer didn't end on time, as in an outage. The account
  that goes idle then gets no share of what's still unrecorded, and one that comes back from its limit
  is owed that time until it next loses its place.
- A lease ends at its deadline, and its attempt is charged up to then, even if the server was down.
- A cancelled attempt's time corrects the estimates like any other's. If the lease ran out before the
  CANCEL, the attempt is `expired`, and the job is still cancelled. Cancelling a delayed job leaves
  its attempts as they were.

### The line
- Waiting workers are served in the order they asked, and a retry goes ahead of its user's later jobs.
- Going idle doesn't clear a debt while others are waiting. Once nobody is, and no place is kept,
  everyone starts level.
- The floor doesn't fall after a refund. If high estimates made an account look caught up, and its
  jobs were short, a newcomer waits until it has had that time.
- A newcomer's extra wait applies to any account that joins the line with nothing running, even for a
  retry, but not to one that the end of an attempt brings back from a limit. A newcomer may have to
  wait while that one catches up. There's no extra wait if nobody is waiting.
- Accounts with a weight above 1, jobs running and none eligible are left out of the tide together, if
  their average weight is above the latest newcomer's. Each still counts for its own time. Data from
  an earlier version leaves none out until the next newcomer.
- A new weight applies to time that passes from then on, to within a second for each running job.

### Kept places
- Returning to a kept place isn't joining the line again, so the account still wins the ties it did.
- A user's place is only lost to a delivery for another user of the same customer.
- For the first second of its absence, an account whose place is kept counts as waiting, if others
  are, unless a limit is holding it back. If nobody else is waiting, it can lose up to a second of
  what it's owed for each job that's running.
- Cancelling an account's last ready job while another runs doesn't keep its place if another's is
  being kept, or was when it joined and it hasn't been served since. It then joins afresh with its
  next job.
- One that joins the line while another's place is kept gets its first job as if level with that
  place, apart from a newcomer's extra wait, whether or not it has jobs running.

### Reports and history
- Each share in a report is rounded to the nearest millisecond. Each page of a report is from one
  moment, and different pages may not be.
- A finished job's payload is removed at once. Accounts and their totals are never removed.

### Running short of room
- The memory that users may yet need is counted over all customers, so large customers are all
  refused at about the same point. It leaves out what was needed when an earlier version's data was
  first opened, so a customer that was already past the limit keeps its users, and the room they take.
- The memory in use rises and falls by a few megabytes, so near the point where requests are refused,
  one may get in just after another didn't.
- The room for a backlog assumes that the store's caches are empty, so PUTs that were being accepted
  may be refused once workers start and fill them.
- When the disk is nearly full, PUT, WEIGHT and a LIMIT that opens an account are refused first.
  Workers, CANCEL and any other LIMIT use the store's reserve.

### Starting, stopping and connections
- A start with a different `--max-running` saves a change for each customer that has unfinished jobs
  and no limit of its own, before it listens. That may use the reserve too. If it fails, so does the
  start.
- A waiting TAKE gets `NONE` at a shutdown. A client that closes its sending side while it waits is
  taken to have gone.
- A connection is closed after it has been silent between requests for a lease plus five minutes.
