// Why a request was rejected. The client gets "ERR" and the case's name, and nothing has changed.
pub type Rejection =
  | unknown      // There's no such command.
  | args         // It has the wrong number of arguments.
  | bad          // An argument is malformed or out of range.
  | missing      // There's no such job, attempt or customer.
  | ended        // The attempt or job has ended in some other way, or the lease has run out.
  | quota        // The customer has no room for another job, or for another user.
  | unavailable  // There's no memory to spare for this account, job or weight.
