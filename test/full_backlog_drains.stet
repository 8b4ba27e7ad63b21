// Checks that workers can finish the jobs that the built server accepted as its memory filled.
// slow/backlog.stet has more crowds.
import settings
import ./support/backlogs { Crowd }

fn main() {
  port = settings.port("PORT") else panic("PORT isn't set")
  Crowd { users: 140_000, per_customer: 500, name_size: 128 }.check_jobs_are_finished(
    port,
    restarts: false,
  )
}
