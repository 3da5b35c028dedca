#!/usr/bin/env python3
"""Checks what a simulation can't show: real sockets, signals, many clients and the largest inputs."""
import socket
import time
from concurrent.futures import ThreadPoolExecutor

from support.campus import ALWAYS, add_person, add_staff, fill_memory
from support.harness import OFFICE_TOKEN, PORT, Client, Server
from support.largest import check_largest_request, submit_largest_request


def check_kill_and_redelivery():
    with Server("small"):
        office = Client(OFFICE_TOKEN)
        ann = add_person(office, "ann", "chemistry 0.00")
        pat = add_person(office, "pat", "chemistry 5000.00")
        office.ok("FUND nsf lab:0.00:pat")
        Client(ann).ok("SUBMIT r1 nsf 5.00 Pen")

    with Server("small", "--redeliver", "1s") as server:
        watcher = Client(pat)
        watcher.ok("WATCH")
        assert [watcher.delivery() for _ in range(3)] == ["1", "1", "1"]
        server.process.terminate()
        assert server.process.wait(10) == 0


def check_half_closed():
    """A client that shuts its sending half gets its reply, but a line that it didn't finish doesn't run."""
    with Server("half-closed"):
        tokens = add_staff()
        for reference in ["cap", "tape"]:
            Client(tokens["ann"]).ok(f"SUBMIT {reference} nsf 1.00 Thing")

        for sent, reply in [(b"WITHDRAW 2\n", "OK\n"), (b"WITHDRAW 1", "")]:
            ann = Client(tokens["ann"])
            ann.socket.sendall(sent)
            ann.socket.shutdown(socket.SHUT_WR)
            assert ann.file.read() == reply

        assert [row.split()[1] for row in Client(tokens["ann"]).listing("REQUESTS")] == ["pending", "withdrawn"]


def check_largest_oversight():
    """Each oversight stage rejects the largest request, and then approves it."""
    with Server("overseen"):
        lines, ann, signer, bea = submit_largest_request(fund_stages=1, is_overseen=True)
        while tickets := signer.listing("INBOX"):
            number = tickets[0].split()[0]
            if " oversight=" in tickets[0]:
                assert tickets[0].endswith(f" total=1000000000000.00 | {' | '.join(lines)}")

            if " fund=" in tickets[0] or " rejected_by=" in tickets[0]:
                signer.ok(f"APPROVE {number}")
            else:
                signer.ok(f"REJECT {number} {'x' * 500}")
                lines.reverse()
                ann.ok(f"AMEND 1 {' | '.join(lines)}")

        assert len(ann.listing("SHOW REQUEST 1")) == 1 + 100 + 100 + 2 * 20 + 1
        [ticket] = bea.listing("INBOX")
        bea.ok(f"TAKE {ticket.split()[0]}")


def check_many_clients():
    """Many requesters fill one inbox while others watch, and then its owner goes away."""
    requesters, each = 100, 100
    with Server("many"):
        office = Client(OFFICE_TOKEN)
        add_person(office, "pat", "chemistry 5000.00")
        sam = Client(add_person(office, "sam", "chemistry 5000.00"))
        office.ok("FUND nsf lab:0.00:pat")
        office.ok("STANDINS pat sam")
        tokens = [add_person(office, f"p{n}", "chemistry 0.00") for n in range(requesters)]
        watchers = [sam] + [Client(token) for token in tokens * 3]
        for watcher in watchers:
            watcher.ok("WATCH")

        def submit_all(token):
            client = Client(token)
            return [int(client.ok(f"SUBMIT r{n} nsf 5.00 Pen")) for n in range(each)]

        with ThreadPoolExecutor(requesters) as pool:
            ids = sum(pool.map(submit_all, tokens), [])

        assert sorted(ids) == list(range(1, requesters * each + 1))
        office.ok(f"AWAY pat {ALWAYS}")
        assert len({sam.delivery() for _ in ids}) == len(ids)


def check_full_memory():
    """When one person has filled the store, others can still read, and the office can still act."""
    with Server("full", STET_MEMORY="64M"):
        office = Client(OFFICE_TOKEN)
        ann = Client(add_person(office, "ann", "chemistry 0.00"))
        pat = Client(add_person(office, "pat", "chemistry 5000.00"))
        gus = Client(add_person(office, "gus", "arts 5000.00"))
        office.ok("FUND nsf lab:0.00:pat")
        office.ok("FUND bulk lab:0.00:gus")
        ann.ok("SUBMIT r1 nsf 5.00 Pen")

        def small_replies():
            listings = [(client, line) for client in [ann, pat] for line in ["INBOX", "REQUESTS"]]
            listings += [(office, "INBOX")] + [(client, "SHOW REQUEST 1") for client in [ann, pat, office]]
            return [client.listing(line) for client, line in listings] + [
                office.ok("SHOW PERSON pat"),
                ann.ok("SHOW FUND nsf"),
            ]

        before = small_replies()
        count = fill_memory(add_person(office, "eve", "arts 0.00"), "bulk")
        assert len(pat.listing("INBOX")) == 1
        assert small_replies() == before
        assert len(office.listing("REQUESTS")) == 20

        # Deliveries need no room to spare, however large the tickets are.
        gus.ok("WATCH")
        assert [int(gus.delivery()) for _ in range(count)] == list(range(2, 2 + count))

        # Pat's limit is cut, so the ticket has to move, to somebody who's new.
        sam = Client(add_person(office, "sam", "chemistry 5000.00"))
        for line in ["PERSON pat chemistry 0.00", "STANDINS pat sam", "FUND nsf lab:0.00:pat,sam"]:
            office.ok(line)

        assert pat.send("APPROVE 1") == "ERR gone"
        sam.ok("WATCH")
        assert int(sam.delivery()) > count + 1


def check_leaky_client():
    """One person's script opens watchers and never closes them. This server has room for 128."""
    with Server("leaky", STET_MEMORY="64M"):
        office = Client(OFFICE_TOKEN)
        eve = add_person(office, "eve", "arts 0.00")
        pat = add_person(office, "pat", "chemistry 5000.00")
        leaked = []
        for _ in range(200):
            connection = socket.create_connection(("127.0.0.1", PORT), timeout=60)
            connection.sendall(f"AUTH {eve}\nWATCH\n".encode())
            if connection.recv(100).startswith(b"OK"):
                leaked.append(connection)

        assert leaked
        assert Client(pat).listing("INBOX") == []
        Client(OFFICE_TOKEN).ok("TOKEN eve")


if __name__ == "__main__":
    for check in [
        check_kill_and_redelivery,
        check_half_closed,
        check_many_clients,
        lambda: check_largest_request(fund_stages=3),
        check_largest_oversight,
        check_full_memory,
        check_leaky_client,
    ]:
        began = time.monotonic()
        check()
        print(f"{check.__name__}: {time.monotonic() - began:.1f} s", flush=True)
