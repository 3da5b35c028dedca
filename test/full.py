#!/usr/bin/env python3
"""Checks what still works when people have filled the server's memory."""
from run import Client, Server, add_staff, fill, large_lines


def approve_large_request(tokens):
    """Has Ann's request 1 reach the buyers as ticket 12, with eleven copies of its lines."""
    Client(tokens["office"]).ok("OVERSIGHT chem " + " ".join(f"s{n}:0.00:dee" for n in range(10)))
    Client(tokens["ann"]).ok(f"SUBMIT big {large_lines('nsf')}")
    Client(tokens["pat"]).ok("APPROVE 1")
    for ticket in range(2, 12):
        Client(tokens["dee"]).ok(f"APPROVE {ticket}")


def stop_the_purchase(tokens):
    def client(name):
        return Client(tokens[name])

    for name in ["office", "cy"]:
        assert len(client(name).listing("REQUESTS")) == 20

    assert [row.split()[:2] for row in client("bob").listing("INBOX")] == [["12", "buy"]]
    bob = client("bob")
    bob.ok("WATCH")
    assert bob.delivery() == "12"
    for name, line, count in [("gil", "INBOX", 20), ("office", "SHOW REQUEST 1", 113)]:
        reader = client(name)
        if (reply := reader.send(line)) != "ERR busy":
            assert reply == f"OK {count}" and all(reader.read() for _ in range(count))

    for line in ["HANDOVER 2 ann", "HANDOVER 2 cy", "HANDOVER 1 bob", "WITHDRAW 1"]:
        client("office").ok(line)

    assert client("bob").listing("INBOX") == []


def check_office_can_stop_a_purchase():
    for restarts in [False, True]:
        with Server(f"stop-{restarts}", STET_MEMORY="64M") as server:
            tokens = add_staff()
            approve_large_request(tokens)
            fill(tokens["cy"], large_lines("gift"))
            if restarts:
                server.restart("64M")

            stop_the_purchase(tokens)


check_office_can_stop_a_purchase()
