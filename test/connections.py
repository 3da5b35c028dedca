#!/usr/bin/env python3
"""Checks what a simulation can't show: real sockets, signals and many clients."""
import socket
from concurrent.futures import ThreadPoolExecutor

from support.campus import ALWAYS, add_person, add_staff
from support.harness import OFFICE_TOKEN, PORT, Client, Server


def check_kill_and_redelivery():
    with Server("small"):
        office = Client(OFFICE_TOKEN)
        ann = add_person(office, "ann", "chemistry 0.00")
        pat = add_person(office, "pat", "chemistry 5000.00")
        office.ok("FUND nsf lab:0.00:pat")
        Client(ann).ok("SUBMIT r1 nsf 5.00 Pen")

    with Server("small", "--redeliver", "1s") as server:
        watcher = Client(pat)
        watcher.ok("WATCH")
        assert [watcher.delivery() for _ in range(3)] == ["1", "1", "1"]
        server.process.terminate()
        assert server.process.wait(10) == 0


def check_half_closed():
    """A client that shuts its sending half gets its reply, but a line that it didn't finish doesn't run."""
    with Server("half-closed"):
        tokens = add_staff()
        for reference in ["cap", "tape"]:
            Client(tokens["ann"]).ok(f"SUBMIT {reference} nsf 1.00 Thing")

        for sent, reply in [(b"WITHDRAW 2\n", "OK\n"), (b"WITHDRAW 1", "")]:
            ann = Client(tokens["ann"])
            ann.socket.sendall(sent)
            ann.socket.shutdown(socket.SHUT_WR)
            assert ann.file.read() == reply

        assert [row.split()[1] for row in Client(tokens["ann"]).listing("REQUESTS")] == ["pending", "withdrawn"]


def check_many_clients():
    """Many requesters fill one inbox while others watch, and then its owner goes away."""
    requesters, each = 100, 100
    with Server("many"):
        office = Client(OFFICE_TOKEN)
        add_person(office, "pat", "chemistry 5000.00")
        sam = Client(add_person(office, "sam", "chemistry 5000.00"))
        office.ok("FUND nsf lab:0.00:pat")
        office.ok("STANDINS pat sam")
        tokens = [add_person(office, f"p{n}", "chemistry 0.00") for n in range(requesters)]
        watchers = [sam] + [Client(token) for token in tokens * 3]
        for watcher in watchers:
            watcher.ok("WATCH")

        def submit_all(token):
            client = Client(token)
            return [int(client.ok(f"SUBMIT r{n} nsf 5.00 Pen")) for n in range(each)]

        with ThreadPoolExecutor(requesters) as pool:
            ids = sum(pool.map(submit_all, tokens), [])

        assert sorted(ids) == list(range(1, requesters * each + 1))
        office.ok(f"AWAY pat {ALWAYS}")
        assert len({sam.delivery() for _ in ids}) == len(ids)


def check_leaky_client():
    """One person's script opens watchers and never closes them. This server has room for 128."""
    with Server("leaky", STET_MEMORY="64M"):
        office = Client(OFFICE_TOKEN)
        eve = add_person(office, "eve", "arts 0.00")
        pat = add_person(office, "pat", "chemistry 5000.00")
        leaked = []
        for _ in range(200):
            connection = socket.create_connection(("127.0.0.1", PORT), timeout=60)
            connection.sendall(f"AUTH {eve}\nWATCH\n".encode())
            if connection.recv(100).startswith(b"OK"):
                leaked.append(connection)

        assert leaked
        assert Client(pat).listing("INBOX") == []
        Client(OFFICE_TOKEN).ok("TOKEN eve")


if __name__ == "__main__":
    check_kill_and_redelivery()
    check_half_closed()
    check_many_clients()
    check_leaky_client()
