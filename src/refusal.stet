// Why a command was refused. The client is sent `ERR` and the case's name.

pub type Refusal =
  | unknown    // The line isn't a command.
  | syntax     // An argument is missing, malformed or out of range.
  | token      // The client hasn't signed in, or its token isn't valid.
  | busy       // This token has too many connections open, or there's no memory for a large reply.
  | forbidden  // This client may not do that.
  | no_person
  | no_fund
  | no_request
  | closed  // The request has been taken by a buyer or withdrawn.
  | exists  // The sender's request with this reference has other lines, or is now someone else's.
  | quota   // The requester has submitted too many requests today.
  | gone    // The ticket has been answered or replaced, or was never issued.

// A client that sends something other than a command may be speaking another protocol, so its later
// lines mustn't run.
pub fn Refusal.ends_connection(self) -> Bool { self is :unknown | :token | :busy }
