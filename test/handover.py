#!/usr/bin/env python3
"""Hands over the largest request, and one in a full store."""
from support.campus import ALWAYS, add_person, fill_memory
from support.harness import OFFICE_TOKEN, Client, Server
from support.largest import submit_largest_request


def check_most_tickets():
    """With every signer away, each of the 100 funds has a sign ticket and a stalled one."""
    with Server("largest"):
        lines, ann, _, bea = submit_largest_request()
        office = Client(OFFICE_TOKEN)
        office.ok(f"AWAY {19:064} {ALWAYS}")
        ann.ok(f"AMEND 1 {' | '.join(reversed(lines))}")

        def tickets(client):
            rows = [row.split(" ", 2) for row in client.listing("SHOW REQUEST 1")]
            return {int(number): rest for word, number, rest in rows if word == "ticket"}

        before = tickets(ann)
        office.ok("HANDOVER 1 bea")
        after = tickets(bea)
        assert len(before) == 200 and min(after) > max(before)
        assert sorted(after.values()) == sorted(row.replace(" by=ann ", " by=bea ") for row in before.values())


def check_full_memory():
    """The office can still hand a request over when one person has filled the store."""
    with Server("full", STET_MEMORY="64M"):
        office = Client(OFFICE_TOKEN)
        ann = Client(add_person(office, "ann", "chemistry 0.00"))
        add_person(office, "gus", "arts 5000.00")
        office.ok("FUND bulk lab:0.00:gus")
        fill_memory(add_person(office, "eve", "arts 0.00"), "bulk")
        office.ok("HANDOVER 1 ann")
        assert ann.listing("REQUESTS") == [
            "1 pending by=ann submitted_by=eve department=arts reference=r0 total=100.00"
        ]


check_most_tickets()
check_full_memory()
