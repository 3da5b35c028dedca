// Keeps a conversation going when memory is short. Work that may run out of it is isolated, so that
// the connection lives to say so, and some of that work waits its turn or gets a second try.
import error
import tasks
import server/listener
import server/mailbox
import server/slots
import ./access { Credential }
import ./execute
import ./protocol { Command, Message, Query }
import ./refusal { Refusal }
import ./room

// ## Long lines

const max_short_line_size = 4 << 10
const max_wait_for_turn = 30s

// Calls `answer` to read and answer the next line, but has a person's long line wait its turn. If
// it gets none, this skips the line and returns none.
pub fn answer_in_turn<E>(
  edit connection: listener.Connection,
  credential: Credential,
  answer: fn(edit listener.Connection) -> Text fails E,
) -> Text? {
  if credential is :office or not is_long_line_next(edit connection) {
    return answer(edit connection)
  }

  reply = slots.run_when_free(
    "long lines",
    () => room.long_lines_at_once(),
    max_wait_for_turn,
    () => answer(edit connection),
  )
  if reply is none { connection.skip_line() }
  reply
}

// Reads just enough to tell. The rest of a long line stays in the socket until it has its turn,
// since a crowd that all sent one at once could use up the memory that's left.
fn is_long_line_next(edit connection: listener.Connection) -> Bool {
  while not connection.buffered().first_items(max_short_line_size).has('\n') {
    if connection.buffered_size() >= max_short_line_size { return true }
    connection.fill_buffer()
  }

  false
}

// Isolating a line takes longer than parsing a short one, which needs little memory.
pub fn parse(line: [u8]) -> Message {
  if line.size < max_short_line_size { return protocol.parse(line) }
  tasks.isolated(() => protocol.parse(line))
}

// ## Queries

const max_small_reply_size = 64 << 10  // It fits in the listener's `memory_per_connection`.
const large_reply_memory = 8 << 20     // about what it takes to build the largest reply

// A large reply is dropped, and built again once there's memory to hold it for a slow client. A
// small one mustn't wait for that, since there's none to be had while the store is full.
pub fn read(edit connection: listener.Connection, query: Query, credential: Credential) -> Text {
  small = tasks.isolated(
    () => only_if_small(execute.read(query, credential))
  ) catch tasks.StopReport(_) {
    none
  }

  if small is some(reply) { return reply }
  connection.reserve_memory(large_reply_memory)
  tasks.isolated(() => execute.read(query, credential)) catch tasks.StopReport(_) {
    fail Refusal.busy
  }
}

fn only_if_small(take reply: Text) -> Text? {
  if reply.size <= max_small_reply_size { reply } else { none }
}

// ## Commands

// Once three quarters of memory is in use, a connection gets too little to rewrite a large request.
// A background task has no such limit, so the office's commands get a second try there, one at a
// time.
pub shared port OfficeRetries = mailbox.Mailbox<Command, RetryOutcome>

pub type RetryOutcome = saved(reply: Text) | refused(Refusal) | failed(error.Error)

// A second try fails in the same ways as a first.
pub fn save(command: Command, credential: Credential) -> Text {
  tasks.isolated(() => execute.save(command, credential)) catch tasks.StopReport(stop) {
    if credential is not :office or stop.reason is not :memory or stop.had_side_effect { fail stop }
    match mailbox.call(OfficeRetries, command) {
      :saved(reply) => reply
      :refused(reason) => fail reason
      :failed(failure) => fail failure
    }
  }
}

// Runs until it's canceled.
pub fn retry_office_commands() {
  mailbox.serve(OfficeRetries, command => {
    RetryOutcome.saved(execute.save(command, :office)) catch e {
      match e {
        Refusal(reason) => :refused(reason)
        error.Error(failure) => :failed(failure)
      }
    }
  })
}
