# Notes

## Open questions about the spec
SPEC.md is a brief, so each of these was decided without the owner.

- **Who makes the estimate?** The server does, from the attempts that it has timed. Producers only
  label a job, so they can't buy priority with a low guess.
- **What's an eligible job?** One that isn't running, finished, or waiting out the delay after a
  failed attempt.
- **What's a weighted share while some customers are idle?** Time is owed only to those with a job
  that's ready or running. Dividing all of history among everyone would show an idle customer as
  owed time that it can never claim.
- **When is a failing job given up?** Only when a worker says so. The spec sets no limit on
  attempts, and a worker is told which attempt it has.
- **Who may connect?** Anyone who can reach the port, since the spec has no sign-in. Producers and
  workers are taken to be the operator's own services.

## Rules that must always hold
1. The next job goes to the least served customer for its weight, and then to that customer's least
   served user.
2. No worker waits while an eligible job is ready.
3. An idle customer or user can't save up credit to crowd out others later.
4. Time charged equals the time recorded for attempts exactly, including attempts that failed.
   Nobody is charged twice for one attempt.
5. A job that was accepted is never lost, and only one worker holds it at a time.
6. The shares in a report add up to the time that was received.
