// Helpers for the scenes in this folder, which run the real main on a simulated network, disk and
// clock. A connection is known by a name, which is usually that of the person who's signed in on
// it.
import server/scenarios { close, kill, start, wait, write_bytes }
import ../main

const office_token = "0123456789abcdef0123456789abcdef"

// Each person's token, by their name.
pub type Tokens = Map<Text, Text>

// ## Starting the server

// Starts it empty, with the office signed in on the connection "office".
pub fn with_server(scene: fn()) {
  settings: List<Text> = ["--listen", "127.0.0.1:8090", "OFFICE_TOKEN={office_token}"]
  scenarios.run(main.main, settings: settings, () => {
    expect send("office", "AUTH {office_token}") == "OK office"
    scene()
  })
}

// Starts it with a small campus, and signs in the people who are named. Ann, Cy and Eve ask for
// things, and Bea and Bob buy them. Pat signs for the fund nsf, and Gil for gift. Sam, Dee and Pru
// sign for nothing until a scene lists them.
pub fn with_campus(names: [Str], scene: fn(Tokens)) {
  with_server(() => {
    set_up([
      "PERSON ann chem 0.00",
      "PERSON cy math 0.00",
      "PERSON eve chem 0.00",
      "PERSON pat chem 10000.00",
      "PERSON gil chem 10000.00",
      "PERSON sam chem 10000.00",
      "PERSON dee sci 50000.00",
      "PERSON pru admin 100000.00",
      "PERSON bea po 0.00 buyer",
      "PERSON bob po 0.00 buyer",
      "FUND nsf lab:0.00:pat",
      "FUND gift lab:0.00:gil",
    ])
    scene(Map.of(names, name => (Text(name), sign_in(name))))
  })
}

// Has the office issue a token to this person, and signs them in.
pub fn sign_in(name: Str) -> Text {
  token: Text = send("office", "TOKEN {name}").trim_prefix("OK ")
  expect send(name, "AUTH {token}") == "OK person {name}"
  token
}

// Kills the server and starts it again, and signs the office and these people back in.
pub fn restart(tokens: Tokens) {
  for connection in tokens.keys() + ["office"] { close(connection) }

  kill()
  start([])
  expect send("office", "AUTH {office_token}") == "OK office"
  for name, token in tokens { expect send(name, "AUTH {token}") == "OK person {name}" }
}

// ## Talking to it

// Sends a line on the named connection, which stays open, and returns what comes back.
pub fn send(connection: Str, line: Str) -> Text {
  write_bytes(connection, "{line}\n", 10s).bytes().utf8_lossy().trim_end()
}

// Sends a line on a new connection, since a crash closes those that were open.
pub fn send_afresh(token: Str, line: Str) -> Text {
  expect send("afresh", "AUTH {token}").starts_with("OK")
  reply = send("afresh", line)
  close("afresh")
  reply
}

pub fn accept(who: Str, line: Str) { expect send(who, line) == "OK" }

// Sends these lines from the office, and each has to be accepted.
pub fn set_up(lines: [Str]) {
  for line in lines { accept("office", line) }
}

// Returns the tickets in someone's inbox, once any sweep has had time to run.
pub fn inbox(who: Str) -> List<Text> {
  wait(1s)
  send(who, "INBOX").lines()[1..].map(line => Text(line))
}

// Returns the tickets of the office and of everyone with a token, each after its holder's name.
pub fn all_tickets(tokens: Tokens) -> List<Text> {
  (tokens.keys() + ["office"]).flat_map(who => inbox(who).map(line => "{who}: {line}"))
}
