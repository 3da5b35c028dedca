#!/usr/bin/env python3
"""Opens the data that earlier releases saved. Each archive in old_data/ is named for what its release lacked."""
import os
import tarfile

from support.campus import add_person
from support.harness import OFFICE_TOKEN, Client, Server, wait_until


def unpack(archive):
    with tarfile.open(os.path.join(os.path.dirname(__file__), "old_data", archive)) as saved:
        saved.extractall()


def signed_in(*names):
    office = Client(OFFICE_TOKEN)
    return [Client(office.ok(f"TOKEN {name}")) for name in names]


def wait_for_sweep():
    """Returns once a sweep has been through the old requests, which it has when it moves a later one."""
    office = Client(OFFICE_TOKEN)
    requester, _, signer = [add_person(office, name, "spare 1.00") for name in ["requester", "first", "second"]]
    office.ok("FUND spare lab:0.00:first")
    Client(requester).ok("SUBMIT tape spare 1.00 Tape")
    office.ok("FUND spare lab:0.00:second")
    watcher = Client(signer)
    watcher.ok("WATCH")
    watcher.delivery()


def check_data_before_stall_totals():
    """Opens a folder from the first release, whose stalled tickets had no total. Ann's desk has ticket 1."""
    unpack("before_stall_totals.tar.gz")
    stall = "stalled request=1 by=ann department=chem fund=nsf stage=lab total=100.00"
    with Server("stalled"):
        office = Client(OFFICE_TOKEN)
        wait_until(30, lambda: office.listing("INBOX") == [f"2 {stall}"])


def check_data_before_rejections():
    """Opens two folders from before requests listed their rejections.

    In "rejected", Gil has just rejected Ann's laser. In "lifted", she has since amended it, and has
    withdrawn request 2 and amended request 3 after Pat rejected them.
    """
    unpack("before_rejections.tar.gz")

    def rejections(client, request):
        return [row for row in client.listing(f"SHOW REQUEST {request}") if row.startswith("rejection")]

    about = "request=1 by=ann department=chem"
    laser = "total=9999.99 | nsf 9999.99 Laser"
    for _ in ["upgraded", "restarted"]:
        with Server("rejected"):
            ann, gil, bob = signed_in("ann", "gil", "bob")
            assert rejections(gil, 1) == ["rejection fund=nsf stage=grants chain=gil | Not allowed"]
            ann.ok("AMEND 1 nsf 9999.99 Laser")
            assert bob.listing("INBOX") == []
            assert gil.listing("INBOX") == [
                f"4 sign {about} fund=nsf stage=grants chain=gil rejected_by=gil {laser}"
            ]

    with Server("lifted"):
        ann, pat, bob = signed_in("ann", "pat", "bob")
        assert [rejections(ann, request) for request in [1, 2, 3]] == [[], [], []]
        assert bob.listing("INBOX") == [f"4 buy {about} {laser}"]
        assert pat.listing("INBOX") == [
            "9 sign request=3 by=ann department=chem fund=gift stage=lab chain=pat total=4.00 | gift 4.00 Pen"
        ]
        pat.ok("APPROVE 9")
        bob.ok("TAKE 4")


def check_data_before_oversight():
    """Opens two folders from before there was oversight.

    In "split", Pat has approved all three funds of Ann's laser. "waiting" has every other kind of
    ticket, and the rows below are what that release showed.
    """
    unpack("before_oversight.tar.gz")
    about = "request=1 by=ann department=chem"
    laser = "total=27000.00 | nsf 9000.00 Laser | gift 9000.00 Optics | state 9000.00 Table"
    with Server("split"):
        bob, dee = signed_in("bob", "dee")
        assert bob.listing("INBOX") == [f"4 buy {about} {laser}"]
        dee.ok("WATCH")
        Client(OFFICE_TOKEN).ok("OVERSIGHT chem dean:10000.00:dee")
        assert dee.read() == f"DELIVER 5 sign {about} oversight=chem stage=dean chain=dee {laser}"
        assert bob.listing("INBOX") == []

    with Server("waiting"):
        ann, pat = signed_in("ann", "pat")
        wait_for_sweep()
        assert ann.listing("SHOW REQUEST 1") + ann.listing("SHOW REQUEST 2") == [
            "1 pending by=ann department=chem reference=r1 total=10009.01",
            "line nsf 5.00 Pen",
            "line gift 4.00 Ink",
            "line state 10000.01 Desk",
            "approval fund=nsf stage=lab chain=pat at=2027-01-06T10:59:10.860Z valid=yes",
            "rejection fund=gift stage=lab chain=pat | No ink",
            f"ticket 5 sign {about} fund=gift stage=lab chain=pat rejected_by=pat total=4.00 | gift 4.00 Ink",
            f"ticket 6 stalled {about} fund=state stage=lab total=10000.01",
            "2 rejected by=ann department=chem reference=r2 total=7.00",
            "line nsf 7.00 Cork",
            "rejection fund=nsf stage=lab chain=pat | No cork",
            "ticket 8 revise request=2 by=ann department=chem fund=nsf stage=lab chain=pat | No cork",
        ]
        pat.ok("APPROVE 5")


def check_data_before_handover():
    """Opens two folders from before there were handovers.

    In "quoted", Gil has just rejected Ann's laser. "queued" has every other kind of ticket, and the
    rows below are what that release showed.
    """
    unpack("before_handover.tar.gz")
    rejection = "department=chem fund=gift stage=lab chain=gil | Get a second quote"
    with Server("quoted"):
        [ann] = signed_in("ann")
        assert ann.listing("INBOX") == [f"3 revise request=1 by=ann {rejection}"]
        Client(OFFICE_TOKEN).ok("HANDOVER 1 cy")

    with Server("quoted"):
        ann, cy, *others = signed_in("ann", "cy", "eve", "pat", "gil", "dee", "bob")
        assert cy.listing("INBOX") == [f"4 revise request=1 by=cy {rejection}"]
        assert all(client.listing("INBOX") == [] for client in [ann, Client(OFFICE_TOKEN), *others])
        assert cy.listing("REQUESTS") == [
            "1 rejected by=cy submitted_by=ann department=chem reference=laser total=11000.00"
        ]
        assert ann.send("REQUESTS") == "OK 0"
        for line in ["AMEND 1 nsf 1.00 Tape", "WITHDRAW 1", "SHOW REQUEST 1"]:
            assert ann.send(line) == "ERR forbidden"

        assert ann.send("SUBMIT laser nsf 9000.00 Laser | gift 2000.00 Optics") == "ERR exists"

    with Server("queued"):
        [ann] = signed_in("ann")
        wait_for_sweep()
        rows = [row for request in [1, 2, 3] for row in ann.listing(f"SHOW REQUEST {request}")]
        about = "by=ann department=chem"
        assert [row for row in rows if row.startswith("ticket")] == [
            f"ticket 3 sign request=1 {about} oversight=chem stage=dean chain=dee total=11000.00"
            " | nsf 9000.00 Laser | gift 2000.00 Optics",
            f"ticket 5 buy request=2 {about} total=5.00 | nsf 5.00 Pen",
            f"ticket 6 stalled request=3 {about} fund=nsf stage=lab total=10000.01",
            f"ticket 7 sign request=3 {about} fund=gift stage=lab chain=gil total=4.00 | gift 4.00 Ink",
        ]


def check_data_before_records():
    """Opens a folder from before a TAKE recorded which approvals counted.

    Pat has approved Ann's two requests, and Bob has taken the first.
    """
    unpack("before_records.tar.gz")
    with Server("taken"):
        [bob] = signed_in("bob")
        assert bob.listing("INBOX") == ["4 buy request=2 by=ann department=chem total=6.00 | nsf 6.00 Ink"]
        assert bob.listing("REQUESTS") == ["1 taken by=ann department=chem reference=pen total=5.00 buyer=bob"]
        bob.ok("TAKE 4")
        assert [row.split()[0] for row in bob.listing("REQUESTS")] == ["1", "2"]
        first, second = [bob.listing(f"SHOW REQUEST {request}")[-1] for request in [1, 2]]
        assert first.startswith("approval ") and "valid=" not in first
        assert second.startswith("approval ") and second.endswith(" valid=yes")


if __name__ == "__main__":
    check_data_before_stall_totals()
    check_data_before_rejections()
    check_data_before_oversight()
    check_data_before_handover()
    check_data_before_records()
