// Lists the accounts of one group.
import ./labels { Name }
import ./roster { Roster }

const accounts_per_page = 500

// Returns a count, and then that many lines, in the order of the accounts' names.
pub fn page(roster: Roster, group: Str, after: Name?) -> Text {
  start: Str = if after is some(name) { name } else { "" }
  rows = roster.accounts.all().under(group).after((group, start)).limit(accounts_per_page).to_list()

  var reply = "OK {rows.size}"
  for ((_, name), account) in rows {
    totals = account.totals
    reply.add(
      "\n{name} weight={account.weight} used={totals.used} charged={totals.used + totals.reserved}"
    )
    reply.add(" ready={totals.ready} running={totals.running} delayed={totals.delayed}")
  }

  reply
}
