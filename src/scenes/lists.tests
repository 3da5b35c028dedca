// The office's lists change only when a message says so.
import server/scenarios
import ./server { accept, inbox, send, set_up, with_campus }

with scenarios

fn office_lists() -> List<Text> {
  people = ["ann", "pat", "gil", "sam", "bob"].map(name => send("office", "SHOW PERSON {name}"))
  people + ["nsf", "gift"].map(name => send("office", "SHOW FUND {name}"))
}

test "a new token for an absent signer leaves the lists and everyone else's token alone" {
  with_campus(["ann", "pat", "gil", "sam", "bob"], _ => {
    set_up(["STANDINS gil sam", "AWAY gil 2020-01-01T00:00:00Z/2099-01-01T00:00:00Z"])
    expect send("ann", "SUBMIT pen gift 5.00 Pen") == "OK 1"
    before = office_lists()
    expect before[2].contains(" stand_ins=sam away=2020-")

    expect send("office", "TOKEN gil").starts_with("OK ")
    expect office_lists() == before
    expect inbox("sam") is [ticket] and ticket.starts_with("1 sign request=1 ")
    for name in ["ann", "pat", "bob"] { expect send(name, "INBOX") == "OK 0" }
  })
}
