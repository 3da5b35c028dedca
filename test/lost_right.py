#!/usr/bin/env python3
"""Checks that someone who loses the right to sign during a slow sweep isn't given the request."""
import threading
import time
from concurrent.futures import ThreadPoolExecutor
from datetime import datetime, timedelta, timezone

from moves import add_web_of_stand_ins, keep_writing, send_all, wait_until, whole_inbox
from run import ALWAYS, Client, Server, add_staff

# Who takes Sam's right away and how, and the kind and chain of each ticket that the pen then has.
CHANGES = {
    "stand-in": ("office", "STANDINS pat gil", ["sign chain=pat,gil"]),
    "limit": ("office", "PERSON sam chem 4.99", ["sign chain=pat", "stalled"]),
    "signer": ("office", "FUND nsf lab:0.00:gil", ["sign chain=gil"]),
    "return": ("pat", "AWAY pat NONE", ["sign chain=pat"]),
    "clock": (None, None, ["sign chain=pat"]),
    "oversight": ("office", "OVERSIGHT chem NONE", ["buy"]),
}


def sleep_until(moment):
    time.sleep(max((moment - datetime.now(timezone.utc)).total_seconds(), 0))


def send_everyone_away(wide, is_overseen=False, pat_away_for=timedelta(days=365)):
    """Puts requests that will be slow to route ahead of Ann's pen, and waits for the absences to begin.

    Returns the tokens, Sam's watching connection and when the absences began.
    """
    tokens = add_staff()
    office, ann, sam = (Client(tokens[name]) for name in ["office", "ann", "sam"])
    office.ok("STANDINS dee sam")
    began = time.monotonic()
    people = add_web_of_stand_ins(office, 5000)
    for n in range(wide):
        ann.ok(f"SUBMIT wide{n} " + " | ".join(f"f{fund} 1.00 Tape" for fund in range(100)))

    ann.ok("SUBMIT pen nsf 5.00 Pen")
    if is_overseen:
        office.ok("OVERSIGHT chem dean:0.00:dee")
        Client(tokens["pat"]).ok(f"APPROVE {100 * wide + 1}")

    # The absences take about half as long to send as the web did.
    start = datetime.now(timezone.utc) + timedelta(seconds=2 + time.monotonic() - began)
    send_all(office, [f"AWAY {name} {start.isoformat()}/9999-01-01T00:00:00Z" for name in people + ["dee"]])
    office.ok(f"AWAY pat {start.isoformat()}/{(start + pat_away_for).isoformat()}")
    sam.ok("WATCH")
    sleep_until(start)
    return tokens, sam, start


def tickets_of(office, request):
    """Returns each ticket's kind and chain, by its number."""
    rows = [row.split() for row in office.listing(f"SHOW REQUEST {request}") if row.startswith("ticket ")]
    return {int(row[1]): " ".join(row[2:3] + [word for word in row if word.startswith("chain=")]) for row in rows}


def wait_for_tickets(tokens, wide, expected):
    office, pen = Client(tokens["office"]), f"request={wide + 1}"

    def is_done():
        stalled = [row for row in whole_inbox(tokens["office"]) if row.split()[2] != pen]
        return len(stalled) == 100 * wide and sorted(tickets_of(office, wide + 1).values()) == expected

    wait_until(300, is_done)


def check_lost_right(name, wide, seconds):
    """The change comes this many seconds after the absences begin."""
    who, line, expected = CHANGES[name]
    with Server(name):
        delay = timedelta(seconds=seconds)
        tokens, sam, start = send_everyone_away(wide, name == "oversight", timedelta(days=365) if who else delay)
        sleep_until(start + delay)
        if who:
            Client(tokens[who]).ok(line)

        newest = max(tickets_of(Client(tokens["office"]), wide + 1))
        wait_for_tickets(tokens, wide, expected)
        reply = sam.send(f"SHOW REQUEST {wide + 1}")
        while reply.startswith("DELIVER "):
            assert int(reply.split()[1]) <= newest, f"after the change ({name}), Sam got {reply}"
            reply = sam.read()

        assert reply == "ERR forbidden"


def check_same_route(wide):
    """Bob's absences and Sam's limit change without a pause, and never change the pen's route."""
    with Server("same-route"):
        tokens, sam, _ = send_everyone_away(wide)
        writers = [
            (tokens["bob"], lambda n: f"AWAY bob {ALWAYS if n % 2 else 'NONE'}"),
            (tokens["office"], lambda n: f"PERSON sam chem {'5.00' if n % 2 else '10000.00'}"),
        ]
        is_over = threading.Event()
        with ThreadPoolExecutor(len(writers)) as pool:
            writing = [pool.submit(keep_writing, *writer, 0, is_over) for writer in writers]
            try:
                wait_for_tickets(tokens, wide, ["sign chain=pat,sam"])
            finally:
                is_over.set()

        for writer in writing:
            writer.result()

        assert " chain=pat,sam " in sam.read() and whole_inbox(tokens["pat"]) == []


def check_changing_route(wide):
    """Pat's stand-in is replaced far more often than the wide requests can be routed. The pen still moves."""
    with Server("changing-route"):
        tokens, _, _ = send_everyone_away(wide)
        office, is_over = Client(tokens["office"]), threading.Event()

        def next_line(n):
            return f"PERSON q{n} chem 5.00" if n % 2 else f"STANDINS pat q{n - 1}"

        with ThreadPoolExecutor(1) as pool:
            writing = pool.submit(keep_writing, tokens["office"], next_line, 0.05, is_over)
            try:
                wait_until(120, lambda: any("chain=pat,q" in row for row in tickets_of(office, wide + 1).values()))
            finally:
                is_over.set()

        writing.result()


def check_start_within_a_millisecond():
    """The store's time is in whole milliseconds, so for a moment it's behind such an absence's start."""
    with Server("millisecond"):
        tokens = add_staff()
        office = Client(tokens["office"])
        Client(tokens["ann"]).ok("SUBMIT pen nsf 5.00 Pen")
        for _ in range(10):
            start = datetime.now(timezone.utc) + timedelta(seconds=0.05)
            start = start.replace(microsecond=start.microsecond // 1000 * 1000 + 1)
            office.ok(f"AWAY pat {start.isoformat()}/9999-01-01T00:00:00Z")
            sleep_until(start)
            wait_until(30, lambda: whole_inbox(tokens["sam"]))


if __name__ == "__main__":
    check_start_within_a_millisecond()
    check_lost_right("stand-in", wide=2, seconds=0.5)
    check_lost_right("clock", wide=2, seconds=0.5)
    check_changing_route(wide=2)
