// Checks that workers can finish the jobs that the built server accepted as its memory filled.
import settings
import ../test/support/backlogs { Crowd }

fn main() {
  port = settings.port("PORT") else panic("PORT isn't set")
  for crowd in [
    Crowd { users: 100_000, per_customer: 500, name_size: 128 },
    Crowd { users: 140_000, per_customer: 500, name_size: 128 },
    Crowd { users: 200_000, per_customer: 100, name_size: 36 },
  ] {
    for restarts in [false, true] { crowd.check_jobs_are_finished(port, restarts) }
  }
}
