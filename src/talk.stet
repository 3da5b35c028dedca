// Handles one connection: it signs in, and then each line gets a reply. What's done when memory is
// short is in low_memory.stet.
import error
import net
import tasks
import server/auth_throttle
import server/config
import server/listener
import server/mailbox
import server/slots
import ./access { Credential }
import ./commands
import ./delivery { Delivery }
import ./low_memory
import ./protocol
import ./queries
import ./refusal { Refusal }
import ./state { database }

const max_sign_in_size = 1 << 10
const max_line_size = 64 << 10

// A watcher keeps its place for good, so without this one person could take them all.
const connections_per_token = slots.Limit { name: "connections", max_per_key: 32 }

pub const options: listener.Options = listener.Options {
  idle_timeout: 5m,
  request_read_timeout: 30s,
  shutdown_timeout: 4s,
  memory_per_connection: 4 * max_line_size,
}

pub data Settings { office_token: config.Tokens, redeliver_every: Duration }

// `delivery` is none until the client asks to watch its inbox.
data Session { credential: Credential, delivery: Delivery? = none }

pub fn handle_connection(edit connection: listener.Connection, settings: Settings) {
  converse(edit connection, settings) catch Refusal(reason) {
    connection.send("{refused(reason)}\n")
  }
}

// Fails with the refusal that ends the connection.
fn converse(edit connection: listener.Connection, settings: Settings) {
  // A connection only ever acts on what it signed in with.
  claim before Session.respond(acting, _, _, _) { last sign_in returned acting.credential }
  claim before Delivery.run_until_input(_, _, watcher) { last sign_in returned watcher }

  credential = sign_in(edit connection, settings.office_token)
  :token_hash(hash) = credential else return run_session(edit connection, credential, settings)
  slots.try_run(
    connections_per_token,
    hash,
    () => run_session(edit connection, credential, settings),
  ) else fail Refusal.busy
}

// Reads the first line. Whether a person's token is valid is checked at each use.
fn sign_in(edit connection: listener.Connection, office_token: config.Tokens) -> Credential {
  claim if succeeds {
    any protocol.parse(_) returned :sign_in(sent) {
      match result {
        :office => auth_throttle.verify_token_text(_, sent, office_token) returned :valid(_)
        :token_hash(hash) => hash == access.hash_of(sent)
      }
    }
  }

  connection.mark_idle()
  :sign_in(token) = protocol.parse(connection.read_line(max_sign_in_size)) else fail Refusal.token

  // A person's token is 16 random bytes, so only the office's needs a limit on guesses.
  match auth_throttle.verify_token_text(connection.socket, token, office_token) {
    :valid(_) => :office
    :invalid | :try_later => :token_hash(access.hash_of(token))
  }
}

fn run_session(edit connection: listener.Connection, credential: Credential, settings: Settings) {
  connection.send(match database.state().tokens.identify(credential) {
    :office => "OK office\n"
    :person(name) => "OK person {name}\n"
  })

  var session = Session { credential }
  loop {
    if edit session.delivery is some(delivery) {
      delivery.run_until_input(edit connection, session.credential)
    }

    connection.mark_idle()  // A shutdown doesn't wait for a connection that is between commands.
    reply = low_memory.answer_in_turn(
      edit connection,
      credential,
      client => session.answer_next(edit client, settings),
    ) else unavailable
    connection.send("{reply}\n")
  }
}

// Reads a line, and returns its reply. A failure is turned into one here, unless it ends the
// connection.
fn Session.answer_next(
  edit self,
  edit connection: listener.Connection,
  settings: Settings,
) -> Text {
  claim @credential == old @credential

  line = connection.read_line(max_line_size)
  @respond(edit connection, line, settings) catch e {
    match e {
      Refusal(reason) => if reason.ends_connection() { fail reason } else { refused(reason) }
      listener.EndReason(reason) => fail reason
      error.Error(failure) => unsaved(failure)
      tasks.StopReport(stop) => if stop.had_side_effect { uncertain } else { unavailable }
    }
  }
}

fn Session.respond(
  edit self,
  edit connection: listener.Connection,
  line: [u8],
  settings: Settings,
) -> Text {
  claim @credential == old @credential

  // **Signing in.** A message is run as the person whose token this is at that moment.
  claim before commands.run(state, caller, _, _) { state.tokens.vouch_for(old @credential, caller) }
  claim before queries.run(state, caller, _) { state.tokens.vouch_for(old @credential, caller) }
  claim before mailbox.call(_, _, _) { old @credential is :office }

  match low_memory.parse(line) {
    :sign_in(_) => fail Refusal.unknown
    :watch => {
      @delivery = Delivery(settings.redeliver_every)
      "OK"
    }
    :query(query) => low_memory.read(edit connection, query, @credential)
    :command(command) => low_memory.save(command, @credential)
  }
}

// ## Errors

const unavailable: Text = "ERR unavailable"
const uncertain: Text = "ERR uncertain"

fn refused(reason: Refusal) -> Text { "ERR {reason.name}" }

fn unsaved(failure: error.Error) -> Text {
  Log.line("can't save a change: {failure}")
  if failure.had_no_effect() { unavailable } else { uncertain }
}

// The listener calls this when it ends a connection itself.
pub fn send_goodbye(socket: net.Conn, reason: listener.EndReason) {
  match reason {
    :full => _ = Net.write(socket, "ERR busy\n")
    :too_long => _ = Net.write(socket, "ERR too_long\n")
    :draining | :idle | :stopped(_) | :closed | :aborted => {}
  }
}
