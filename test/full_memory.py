#!/usr/bin/env python3
"""Checks which commands and queries still work when people have filled the server's memory."""
import multiprocessing
from concurrent.futures import ThreadPoolExecutor

from support import harness
from support.campus import ALWAYS, add_person, add_staff, fill_memory, large_lines
from support.harness import OFFICE_TOKEN, Client, Server


def check_others_carry_on():
    """When one person has filled the store, others can still read, and the office can still act."""
    with Server("carry-on", STET_MEMORY="64M"):
        office = Client(OFFICE_TOKEN)
        ann = Client(add_person(office, "ann", "chemistry 0.00"))
        pat = Client(add_person(office, "pat", "chemistry 5000.00"))
        gus = Client(add_person(office, "gus", "arts 5000.00"))
        office.ok("FUND nsf lab:0.00:pat")
        office.ok("FUND bulk lab:0.00:gus")
        ann.ok("SUBMIT r1 nsf 5.00 Pen")

        def small_replies():
            listings = [(client, line) for client in [ann, pat] for line in ["INBOX", "REQUESTS"]]
            listings += [(office, "INBOX")] + [(client, "SHOW REQUEST 1") for client in [ann, pat, office]]
            return [client.listing(line) for client, line in listings] + [
                office.ok("SHOW PERSON pat"),
                ann.ok("SHOW FUND nsf"),
            ]

        before = small_replies()
        count = fill_memory(add_person(office, "eve", "arts 0.00"), "bulk")
        assert len(pat.listing("INBOX")) == 1
        assert small_replies() == before
        assert len(office.listing("REQUESTS")) == 20

        # Deliveries need no room to spare, however large the tickets are.
        gus.ok("WATCH")
        assert [int(gus.delivery()) for _ in range(count)] == list(range(2, 2 + count))

        # Pat's limit is cut, so the ticket has to move, to somebody who's new.
        sam = Client(add_person(office, "sam", "chemistry 5000.00"))
        for line in ["PERSON pat chemistry 0.00", "STANDINS pat sam", "FUND nsf lab:0.00:pat,sam"]:
            office.ok(line)

        assert pat.send("APPROVE 1") == "ERR gone"
        sam.ok("WATCH")
        assert int(sam.delivery()) > count + 1


def check_office_can_hand_over():
    """The office can still hand a request over when one person has filled the store."""
    with Server("hand-over", STET_MEMORY="64M"):
        office = Client(OFFICE_TOKEN)
        ann = Client(add_person(office, "ann", "chemistry 0.00"))
        add_person(office, "gus", "arts 5000.00")
        office.ok("FUND bulk lab:0.00:gus")
        fill_memory(add_person(office, "eve", "arts 0.00"), "bulk")
        office.ok("HANDOVER 1 ann")
        assert ann.listing("REQUESTS") == [
            "1 pending by=ann submitted_by=eve department=arts reference=r0 total=100.00"
        ]


def approve_large_request(tokens):
    """Has Ann's request 1 reach the buyers as ticket 12, with eleven copies of its lines."""
    Client(tokens["office"]).ok("OVERSIGHT chem " + " ".join(f"s{n}:0.00:dee" for n in range(10)))
    Client(tokens["ann"]).ok(f"SUBMIT big {large_lines('nsf')}")
    Client(tokens["pat"]).ok("APPROVE 1")
    for ticket in range(2, 12):
        Client(tokens["dee"]).ok(f"APPROVE {ticket}")


def stop_the_purchase(tokens):
    def client(name):
        return Client(tokens[name])

    for name in ["office", "cy"]:
        assert len(client(name).listing("REQUESTS")) == 20

    assert [row.split()[:2] for row in client("bob").listing("INBOX")] == [["12", "buy"]]
    bob = client("bob")
    bob.ok("WATCH")
    assert bob.delivery() == "12"
    for name, line, count in [("gil", "INBOX", 20), ("office", "SHOW REQUEST 1", 113)]:
        reader = client(name)
        if (reply := reader.send(line)) != "ERR busy":
            assert reply == f"OK {count}" and all(reader.read() for _ in range(count))

    for line in ["HANDOVER 2 ann", "HANDOVER 2 cy", "HANDOVER 1 bob", "WITHDRAW 1"]:
        client("office").ok(line)

    assert client("bob").listing("INBOX") == []


def check_office_can_stop_a_purchase():
    for restarts in [False, True]:
        with Server(f"stop-{restarts}", STET_MEMORY="64M") as server:
            tokens = add_staff()
            approve_large_request(tokens)
            fill_memory(tokens["cy"], "gift")
            if restarts:
                server.restart("64M")

            stop_the_purchase(tokens)


# Ways to fill a store. Each leaves the server running with 64M.


def by_one_person(server, tokens):
    fill_memory(tokens["cy"], "gift")


def by_many_at_once(server, tokens):
    office = Client(tokens["office"])
    crowd = [add_person(office, f"p{n}", "math 0.00") for n in range(100)]
    with ThreadPoolExecutor(len(crowd)) as pool:
        list(pool.map(lambda token: fill_memory(token, "gift"), crowd))


def by_one_request(server, tokens):
    """An approval stays when its fund's lines go, so request 1 can grow until it's refused."""
    office, ann, sam = [Client(tokens[name]) for name in ["office", "ann", "sam"]]
    for n in range(1000):
        office.ok(f"FUND f{n} lab:0.00:sam")
        reply = ann.send(f"AMEND 1 {large_lines(f'f{n}')}")
        if reply == "OK":
            reply = sam.send(f"APPROVE {sam.listing('INBOX')[0].split()[0]}")
        if reply != "OK":
            break

    assert reply == "ERR unavailable"
    fill_memory(tokens["cy"], "gift")


def to_three_quarters(server, tokens):
    """Earlier releases let people use that much."""
    server.restart("80M")
    fill_memory(tokens["cy"], "gift")
    server.restart("64M")


def use_up_office_room(office):
    names = [f"{n:064}" for n in range(20)]
    for name in names:
        office.ok(f"PERSON {name} math 0.00")

    for signers, count in [(names, 10), (names[:2], 2)]:
        stages = " ".join(f"s{n}:0.00:{','.join(signers)}" for n in range(count))
        replies = (office.send(f"FUND spare{count}-{n} {stages}") for n in range(100_000))
        assert next(reply for reply in replies if reply != "OK") == "ERR unavailable"


def keep_trying(tokens):
    """A hundred connections at once keep sending large requests, which have no room."""

    def submit_often(name):
        client = Client(tokens[name])
        return {client.send(f"SUBMIT more {large_lines('nsf')}") for _ in range(10)}

    with ThreadPoolExecutor(100) as pool:
        assert set.union(*pool.map(submit_often, ["ann", "pat", "sam", "dee"] * 25)) == {"ERR unavailable"}


def whole_reply(token, line):
    client = Client(token)
    reply = client.send(line)
    count = int(reply[3:]) if reply[3:].isdigit() else 0
    return "\n".join([reply] + [client.read() for _ in range(count)])


QUERIES = ["INBOX", "INBOX 20", "REQUESTS", "SHOW REQUEST 1", "SHOW REQUEST 2", "SHOW PERSON pat", "SHOW FUND nsf"]

# These take far more memory to parse than to send.
COSTLY_LINES = ["SUBMIT r " + "|" * 65_000, "STANDINS pat" + " a" * 32_000, "SHOW" + " a" * 32_000]


def check_every_message(fill_store):
    """However the store was filled, messages get their answers, and anything can be withdrawn."""
    with Server(fill_store.__name__, STET_MEMORY="64M") as server:
        tokens = add_staff()
        approve_large_request(tokens)

        # Cy's inbox makes a small reply, from tickets that are large.
        cy, pat = Client(tokens["cy"]), Client(tokens["pat"])
        for n in range(20):
            cy.ok(f"SUBMIT rejected{n} {large_lines('nsf')}")
            pat.ok(f"REJECT {13 + 2 * n} No")

        cy.ok(f"SUBMIT waiting {large_lines('gift')}")
        fill_store(server, tokens)
        office = Client(tokens["office"])
        for line in ["HANDOVER 1 cy", "HANDOVER 1 ann", f"AWAY bob {ALWAYS}", "PERSON eve arts 0.00", "TOKEN eve"]:
            office.ok(line)

        use_up_office_room(office)
        keep_trying(tokens)
        for line in COSTLY_LINES:
            assert Client(tokens["ann"]).send(line) in ["ERR syntax", "ERR unavailable"]

        cy = Client(tokens["cy"])
        cy.ok("WATCH")
        assert [int(cy.delivery()) for _ in range(20)] == list(range(14, 54, 2))

        gil = Client(tokens["gil"])
        gil.ok("WATCH")
        assert gil.read().endswith(large_lines("gift"))

        # A reply is what it would be with memory to spare, unless it's large.
        asked = [(token, line) for token in tokens.values() for line in QUERIES]
        with ThreadPoolExecutor(16) as pool:
            replies = list(pool.map(lambda question: whole_reply(*question), asked))

        server.restart("1G")
        for (token, line), reply in zip(asked, replies):
            expected = whole_reply(token, line)
            assert reply == expected or (reply == "ERR busy" and len(expected) > 64 << 10), (line, reply[:40])

        server.restart("64M")
        with ThreadPoolExecutor(8) as pool:
            list(pool.map(lambda request: Client(tokens["office"]).ok(f"WITHDRAW {request}"), range(1, 22)))


def check_on_own_port(number, way):
    harness.PORT += number
    check_every_message(way)


if __name__ == "__main__":
    check_others_carry_on()
    check_office_can_hand_over()
    check_office_can_stop_a_purchase()

    # A large reply waits 30 s for memory before it gets ERR busy, so these run side by side.
    ways = [by_one_person, by_many_at_once, by_one_request, to_three_quarters]
    with multiprocessing.Pool(len(ways), maxtasksperchild=1) as pool:
        pool.starmap(check_on_own_port, enumerate(ways), chunksize=1)
