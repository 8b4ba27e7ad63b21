// Checks that workers can finish a backlog that needs more memory than when it was accepted.
// slow/growth.stet has every way that it can, for more crowds.
import settings
import ./support/backlogs { Crowd }

fn main() {
  port = settings.port("PORT") else panic("PORT isn't set")
  Crowd { users: 100_000, per_customer: 500, name_size: 128 }.check_backlog_can_grow(
    port, :pause_lifted,
  )
  Crowd { users: 40_000, per_customer: 1, name_size: 128 }.check_backlog_can_grow(port, :all_held)
}
