// Brings the saved data into line with the command line, before anyone can connect.
import tasks
import ./batches
import ./policy { Policy }
import ./state { database }
import ./talk

// Each customer gets what `LIMIT customer default` would do. A batch's changes are made together,
// so that they can share a sync of the disk.
pub fn apply_max_running(policy: Policy) {
  // With a later time for each batch, every running job would be recorded over and over.
  started = Clock.now()
  var after = ""
  loop {
    customers = database.state().customers_with_old_default(after, policy, batches.full_size)
    after = customers.last() else return
    _ = tasks.map(
      customers,
      name => talk.run_command(:set_customer_limit(name, none), started, policy),
    )
  }
}
