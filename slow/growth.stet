// Checks that workers can finish a backlog, in whatever way it needs more memory than when it was
// accepted, and whoever filled the rest.
import settings
import ../test/support/backlogs { Crowd, Growth }

fn main() {
  port = settings.port("PORT") else panic("PORT isn't set")
  for crowd in [
    Crowd { users: 100_000, per_customer: 500, name_size: 128 },
    Crowd { users: 40_000, per_customer: 1, name_size: 128 },
    Crowd { users: 400_000, per_customer: 500, name_size: 8 },
    Crowd { users: 140_000, per_customer: 1, name_size: 12 },
  ] {
    for growth in Growth.all {
      Log.line("{crowd}, {growth.name}")
      crowd.check_backlog_can_grow(port, growth)
    }
  }
}
