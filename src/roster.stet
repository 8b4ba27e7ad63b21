// The accounts at one level of the hierarchy. The queue has one roster for customers and one for
// users, which work the same way.
import server/store
import ./accounts { Account, Change }
import ./labels { Name, Owner }

// The name of a group of accounts that compete with each other, and a name within that group. Each
// customer's users are a group, and so are all the customers together.
pub type AccountId = (Text, Name)

pub const all_customers = ""

pub fn customer_id(owner: Owner) -> AccountId { (all_customers, owner.customer) }
pub fn user_id(owner: Owner) -> AccountId { (owner.customer, owner.user) }

pub type Roster { pub readonly accounts: store.Table<AccountId, Account> = store.Table() }

pub Roster is store.Tables

pub fn Roster.new() -> Roster { Roster {} }

// Applies a change to an account, which is opened if it's new.
pub fn Roster.book(edit self, id: AccountId, change: Change) {
  var account = @accounts.get(id) else Account()
  account.apply(change)
  @accounts.put(id, account)
}
