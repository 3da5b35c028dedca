#!/usr/bin/env python3
"""Hands over requests that the last release saved, the largest request, and one in a full store."""
from run import signed_in, unpack
from support.campus import ALWAYS, add_person, fill_memory
from support.harness import OFFICE_TOKEN, Client, Server
from support.largest import submit_largest_request


def check_data_before_handover():
    """Opens two folders that were saved by the last release that had no handovers.

    In "quoted", Gil has just rejected Ann's laser. "queued" has every other kind of ticket, and the
    rows below are what that release showed.
    """
    unpack("before_handover.tar.gz")
    rejection = "department=chem fund=gift stage=lab chain=gil | Get a second quote"
    with Server("quoted"):
        [ann] = signed_in("ann")
        assert ann.listing("INBOX") == [f"3 revise request=1 by=ann {rejection}"]
        Client(OFFICE_TOKEN).ok("HANDOVER 1 cy")

    with Server("quoted"):
        ann, cy, *others = signed_in("ann", "cy", "eve", "pat", "gil", "dee", "bob")
        assert cy.listing("INBOX") == [f"4 revise request=1 by=cy {rejection}"]
        assert all(client.listing("INBOX") == [] for client in [ann, Client(OFFICE_TOKEN), *others])
        assert cy.listing("REQUESTS") == [
            "1 rejected by=cy submitted_by=ann department=chem reference=laser total=11000.00"
        ]
        assert ann.send("REQUESTS") == "OK 0"
        for line in ["AMEND 1 nsf 1.00 Tape", "WITHDRAW 1", "SHOW REQUEST 1"]:
            assert ann.send(line) == "ERR forbidden"

        assert ann.send("SUBMIT laser nsf 9000.00 Laser | gift 2000.00 Optics") == "ERR exists"

    with Server("queued"):
        office = Client(OFFICE_TOKEN)
        ann, cy = signed_in("ann", "cy")

        # Once Cy has this later request, a sweep has been through the old ones.
        office.ok("FUND spare lab:0.00:dee")
        ann.ok("SUBMIT r4 spare 1.00 Tape")
        office.ok("PERSON cy math 1.00")
        office.ok("FUND spare lab:0.00:cy")
        cy.ok("WATCH")
        cy.delivery()

        rows = [row for request in [1, 2, 3] for row in ann.listing(f"SHOW REQUEST {request}")]
        about = "by=ann department=chem"
        assert [row for row in rows if row.startswith("ticket")] == [
            f"ticket 3 sign request=1 {about} oversight=chem stage=dean chain=dee total=11000.00"
            " | nsf 9000.00 Laser | gift 2000.00 Optics",
            f"ticket 5 buy request=2 {about} total=5.00 | nsf 5.00 Pen",
            f"ticket 6 stalled request=3 {about} fund=nsf stage=lab total=10000.01",
            f"ticket 7 sign request=3 {about} fund=gift stage=lab chain=gil total=4.00 | gift 4.00 Ink",
        ]


def check_most_tickets():
    """With every signer away, each of the 100 funds has a sign ticket and a stalled one."""
    with Server("largest"):
        lines, ann, _, bea = submit_largest_request()
        office = Client(OFFICE_TOKEN)
        office.ok(f"AWAY {19:064} {ALWAYS}")
        ann.ok(f"AMEND 1 {' | '.join(reversed(lines))}")

        def tickets(client):
            rows = [row.split(" ", 2) for row in client.listing("SHOW REQUEST 1")]
            return {int(number): rest for word, number, rest in rows if word == "ticket"}

        before = tickets(ann)
        office.ok("HANDOVER 1 bea")
        after = tickets(bea)
        assert len(before) == 200 and min(after) > max(before)
        assert sorted(after.values()) == sorted(row.replace(" by=ann ", " by=bea ") for row in before.values())


def check_full_memory():
    """The office can still hand a request over when one person has filled the store."""
    with Server("full", STET_MEMORY="64M"):
        office = Client(OFFICE_TOKEN)
        ann = Client(add_person(office, "ann", "chemistry 0.00"))
        add_person(office, "gus", "arts 5000.00")
        office.ok("FUND bulk lab:0.00:gus")
        fill_memory(add_person(office, "eve", "arts 0.00"), "bulk")
        office.ok("HANDOVER 1 ann")
        assert ann.listing("REQUESTS") == [
            "1 pending by=ann submitted_by=eve department=arts reference=r0 total=100.00"
        ]


check_data_before_handover()
check_most_tickets()
check_full_memory()
