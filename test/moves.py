#!/usr/bin/env python3
"""Checks that other people's large requests don't keep a small one from its stand-in."""
import time
from datetime import datetime, timedelta, timezone

from run import ALWAYS, Client, Server, add_staff, fill, large_lines


def wait_until(seconds, is_done):
    deadline = time.monotonic() + seconds
    while not is_done():
        assert time.monotonic() < deadline, f"not within {seconds} s"
        time.sleep(0.1)


def whole_inbox(token):
    """Returns the start of each ticket's line."""
    client, rows = Client(token), []
    while page := client.listing(f"INBOX {rows[-1].split()[0] if rows else 0}"):
        rows += [row[:200] for row in page]

    return rows


def check_full_memory():
    with Server("full", STET_MEMORY="64M") as server:
        tokens = add_staff()
        office, cy = Client(tokens["office"]), Client(tokens["cy"])
        office.ok("PERSON dee sci 0.00")
        office.ok("FUND bulk lab:0.00:dee")
        for n in range(200):
            cy.ok(f"SUBMIT stalled{n} {large_lines('bulk')}")

        Client(tokens["ann"]).ok("SUBMIT pen nsf 5.00 Pen")
        assert whole_inbox(tokens["pat"])[0].startswith("201 sign ")
        fill(tokens["cy"], large_lines("gift"))

        office.ok("PERSON dee sci 50000.00")
        office.ok(f"AWAY pat {ALWAYS}")
        wait_until(60, lambda: whole_inbox(tokens["sam"]))
        [pen] = whole_inbox(tokens["sam"])
        assert " chain=pat,sam " in pen and whole_inbox(tokens["pat"]) == []

        server.restart("256M")
        wait_until(60, lambda: len(whole_inbox(tokens["dee"])) == 200)


def send_all(office, lines):
    for start in range(0, len(lines), 100):
        batch = lines[start : start + 100]
        office.socket.sendall("".join(f"{line}\n" for line in batch).encode())
        assert [office.read() for _ in batch] == ["OK"] * len(batch)


def add_web_of_stand_ins(office, size):
    """Adds people with 20 stand-ins each, and 100 funds with 20 signers each. Returns the people."""
    people = [f"p{n}" for n in range(size)]

    def twenty(n):
        return [people[(20 * n + k) % size] for k in range(20)]

    send_all(office, [f"PERSON {name} sci 50000.00" for name in people])
    send_all(office, [f"STANDINS {name} {' '.join(twenty(n))}" for n, name in enumerate(people)])
    send_all(office, [f"FUND f{n} lab:0.00:{','.join(twenty(n))}" for n in range(100)])
    return people


def check_slow_routing(size=5000, requests=10, write_every=10, seconds=300):
    """Everyone in the web goes away at once, while Cy keeps writing."""
    with Server("slow"):
        tokens = add_staff()
        office, ann, cy = [Client(tokens[name]) for name in ["office", "ann", "cy"]]
        began = time.monotonic()
        people = add_web_of_stand_ins(office, size)

        # The absences take about half as long to send as the web did.
        start = datetime.now(timezone.utc) + timedelta(seconds=3 + time.monotonic() - began)
        absence = f"{start:%Y-%m-%dT%H:%M:%S.%f}Z/9999-01-01T00:00:00Z"
        send_all(office, [f"AWAY {name} {absence}" for name in ["pat"] + people])
        for n in range(requests):
            ann.ok(f"SUBMIT wide{n} " + " | ".join(f"f{fund} 1.00 Tape" for fund in range(100)))

        ann.ok("SUBMIT pen nsf 5.00 Pen")
        time.sleep(max((start - datetime.now(timezone.utc)).total_seconds(), 0))

        deadline, written = time.monotonic() + seconds, 0
        while not whole_inbox(tokens["sam"]):
            sent = time.monotonic()
            assert sent < deadline, "the pen didn't move"
            cy.ok(f"SUBMIT r{(written := written + 1)} gift 5.00 Pen")
            assert time.monotonic() - sent < 30
            time.sleep(write_every)

        wait_until(seconds, lambda: len(whole_inbox(tokens["office"])) == 100 * requests)
        assert all(row.split()[1] == "stalled" for row in whole_inbox(tokens["office"]))


if __name__ == "__main__":
    check_full_memory()
    check_slow_routing()
