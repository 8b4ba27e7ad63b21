// Compares the time that each account of a group has received with its weighted share.
import ./accounts { Account, Group, Limit }
import ./labels { Name }
import ./roster { Roster }

const accounts_per_page = 500

// Returns a count, and then that many lines, in the order of the accounts' names.
pub fn page(roster: Roster, group_name: Text, after: Name?, default_limit: Limit?) -> Text {
  start: Str = if after is some(name) { name } else { "" }
  walk = roster.accounts.all().under(group_name).after((group_name, start))
  rows = walk.limit(accounts_per_page).to_list()
  group = roster.group(group_name)

  var reply = "OK {rows.size}"
  for ((_, name), account) in rows {
    reply.add("\n{name} {figures(group, account, default_limit)}")
  }

  reply
}

fn figures(group: Group, account: Account, default_limit: Limit?) -> Text {
  totals = account.totals
  share = group.share_of(account)
  limit = (account.limits.own else default_limit).map(most => " limit={most}") else ""
  "weight={account.weight} used={totals.used} share={share} ahead={totals.used - share}"
    + " charged={totals.used + totals.reserved}"
    + " ready={totals.ready} running={totals.running} delayed={totals.delayed}{limit}"
}
