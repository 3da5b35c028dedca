// Handles one connection. A command gets its reply only once it's safely on disk. Work that may run
// out of memory is isolated, so that the connection lives to say so.
import error
import net
import tasks
import server/auth_throttle
import server/config
import server/listener
import server/mailbox
import server/rules
import server/slots
import ./access { Credential }
import ./commands
import ./delivery { Delivery }
import ./protocol
import ./queries
import ./refusal { Refusal }
import ./room
import ./state { database }
import ./sweeps

const max_sign_in_size = 1 << 10
const max_line_size = 64 << 10
const max_short_line_size = 4 << 10
const max_wait_for_turn = 30s

const max_small_reply_size = 64 << 10  // It fits in `memory_per_connection`.
const large_reply_memory = 8 << 20     // about what it takes to build the largest reply

// A watcher keeps its place for good, so without this one person could take them all.
const connections_per_token = slots.Limit { name: "connections", max_per_key: 32 }

pub const options: listener.Options = listener.Options {
  idle_timeout: 5m,
  request_read_timeout: 30s,
  shutdown_timeout: 4s,
  memory_per_connection: 4 * max_line_size,
}

// Takes the office's commands that their connections have no memory for. See `serve_desk`.
pub shared port Desk = mailbox.Mailbox<protocol.Command, Text>

pub data Settings { office_token: config.Tokens, redeliver_every: Duration }

// `delivery` is none until the client asks to watch its inbox.
data Session { credential: Credential, delivery: Delivery? = none }

pub fn handle_connection(edit connection: listener.Connection, settings: Settings) {
  converse(edit connection, settings) catch Refusal(reason) {
    connection.send("{refused(reason)}\n")
  }
}

const unavailable: Text = "ERR unavailable"
const uncertain: Text = "ERR uncertain"

fn refused(reason: Refusal) -> Text { "ERR {reason.name}" }

fn unsaved(failure: error.Error) -> Text {
  Log.line("can't save a change: {failure}")
  if failure.had_no_effect() { unavailable } else { uncertain }
}

// Fails with the refusal that ends the connection.
fn converse(edit connection: listener.Connection, settings: Settings) {
  // A connection only ever acts on what it signed in with.
  claim before Session.respond(acting, _, _, _) { last sign_in returned acting.credential }
  claim before Delivery.run_until_input(_, _, watcher) { last sign_in returned watcher }

  credential = sign_in(edit connection, settings.office_token)
  :token_hash(hash) = credential else return run_session(edit connection, credential, settings)
  slots.try_run(
    connections_per_token,
    hash,
    () => run_session(edit connection, credential, settings),
  ) else fail Refusal.busy
}

fn run_session(edit connection: listener.Connection, credential: Credential, settings: Settings) {
  connection.send(match database.state().tokens.identify(credential) {
    :office => "OK office\n"
    :person(name) => "OK person {name}\n"
  })

  var session = Session { credential }
  loop {
    if edit session.delivery is some(delivery) {
      delivery.run_until_input(edit connection, session.credential)
    }

    connection.mark_idle()  // A shutdown doesn't wait for a connection that is between commands.
    reply = if credential is not :office and is_long_line_next(edit connection) {
      slots.run_when_free(
        "long lines",
        () => room.long_lines_at_once(),
        max_wait_for_turn,
        () => session.answer_next(edit connection, settings),
      ) else {
        connection.skip_line()
        unavailable
      }
    } else {
      session.answer_next(edit connection, settings)
    }

    connection.send("{reply}\n")
  }
}

// Reads just enough to tell. The rest of a long line stays in the socket until it has its turn,
// since a crowd that all sent one at once could use up the memory that's left.
fn is_long_line_next(edit connection: listener.Connection) -> Bool {
  while not connection.buffered().first_items(max_short_line_size).has('\n') {
    if connection.buffered_size() >= max_short_line_size { return true }
    connection.fill_buffer()
  }

  false
}

// Reads a line, and returns its reply.
fn Session.answer_next(
  edit self,
  edit connection: listener.Connection,
  settings: Settings,
) -> Text {
  claim @credential == old @credential

  line = connection.read_line(max_line_size)
  @respond(edit connection, line, settings) catch e {
    match e {
      Refusal(reason) => if reason.ends_connection() { fail reason } else { refused(reason) }
      listener.EndReason(reason) => fail reason
      error.Error(failure) => unsaved(failure)
      tasks.StopReport(stop) => if stop.had_side_effect { uncertain } else { unavailable }
    }
  }
}

// Reads the first line. Whether a person's token is valid is checked at each use.
fn sign_in(edit connection: listener.Connection, office_token: config.Tokens) -> Credential {
  claim if succeeds {
    any protocol.parse(_) returned :sign_in(sent) {
      match result {
        :office => auth_throttle.verify_token_text(_, sent, office_token) returned :valid(_)
        :token_hash(hash) => hash == access.hash_of(sent)
      }
    }
  }

  connection.mark_idle()
  :sign_in(token) = protocol.parse(connection.read_line(max_sign_in_size)) else fail Refusal.token

  // A person's token is 16 random bytes, so only the office's needs a limit on guesses.
  match auth_throttle.verify_token_text(connection.socket, token, office_token) {
    :valid(_) => :office
    :invalid | :try_later => :token_hash(access.hash_of(token))
  }
}

fn Session.respond(
  edit self,
  edit connection: listener.Connection,
  line: [u8],
  settings: Settings,
) -> Text {
  claim @credential == old @credential

  // **Signing in.** A message is run as the person whose token this is at that moment.
  claim before commands.run(state, caller, _, _) { state.tokens.vouch_for(old @credential, caller) }
  claim before queries.run(state, caller, _) { state.tokens.vouch_for(old @credential, caller) }
  claim before mailbox.call(_, _, _) { old @credential is :office }

  credential = @credential
  match parse_safely(line) {
    :sign_in(_) => fail Refusal.unknown
    :watch => {
      @delivery = Delivery(settings.redeliver_every)
      "OK"
    }
    :query(query) => {
      // A large reply is dropped, and built again once there's memory to hold it for a slow client.
      // A small one mustn't wait for that, since there's none to be had while the store is full.
      small = tasks.isolated(
        () => only_if_small(reply_to(query, credential))
      ) catch tasks.StopReport(_) {
        none
      }

      if small is some(reply) { return reply }
      connection.reserve_memory(large_reply_memory)
      tasks.isolated(() => reply_to(query, credential)) catch tasks.StopReport(_) {
        fail Refusal.busy
      }
    }
    :command(command) => tasks.isolated(
      () => save(command, credential)
    ) catch tasks.StopReport(stop) {
      if credential is not :office or stop.reason is not :memory or stop.had_side_effect {
        fail stop
      }

      mailbox.call(Desk, command)
    }
  }
}

// Isolating a line takes longer than parsing a short one, which needs little memory.
fn parse_safely(line: [u8]) -> protocol.Message {
  if line.size < max_short_line_size { return protocol.parse(line) }
  tasks.isolated(() => protocol.parse(line))
}

// Once three quarters of memory is in use, a connection gets too little to rewrite a large request.
// A background task has no such limit, so the office's commands get a second try here, one at a
// time.
pub fn serve_desk() {
  mailbox.serve(Desk, command => {
    save(command, :office) catch e {
      match e {
        Refusal(reason) => refused(reason)
        error.Error(failure) => unsaved(failure)
      }
    }
  })
}

fn save(command: protocol.Command, credential: Credential) -> Text {
  memory = room.measure()
  (reply, routed_at) = database.change(rules.no_caller(), (state, tx) => {
    caller = state.tokens.identify(credential)
    if caller is :office { tx.allow_when_full() }  // It may have a limit to cut.
    before = copy state
    answer = commands.run(edit state, caller, command, tx.now)
    room.check(memory, if caller is :office { :office } else { :people }, before, state)
    (answer, tx.now)
  })

  sweeps.count_if_late(routed_at)
  reply
}

fn reply_to(query: protocol.Query, credential: Credential) -> Text {
  state = database.state()
  queries.run(state, state.tokens.identify(credential), query)
}

fn only_if_small(take reply: Text) -> Text? {
  if reply.size <= max_small_reply_size { reply } else { none }
}

// The listener calls this when it ends a connection itself.
pub fn send_goodbye(socket: net.Conn, reason: listener.EndReason) {
  match reason {
    :full => _ = Net.write(socket, "ERR busy\n")
    :too_long => _ = Net.write(socket, "ERR too_long\n")
    :draining | :idle | :stopped(_) | :closed | :aborted => {}
  }
}
