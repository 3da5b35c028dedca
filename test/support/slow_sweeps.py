"""Sweeps through a large web of stand-ins who are all away. test/ and slow/ run these at different sizes."""
import threading
import time
from concurrent.futures import ThreadPoolExecutor
from datetime import datetime, timedelta, timezone

from support.campus import ALWAYS, add_staff, whole_inbox
from support.harness import Client, Server, sleep_until, wait_until

# Who takes Sam's right away and how, and the kind and chain of each ticket that the pen then has.
CHANGES = {
    "stand-in": ("office", "STANDINS pat gil", ["sign chain=pat,gil"]),
    "limit": ("office", "PERSON sam chem 4.99", ["sign chain=pat", "stalled"]),
    "signer": ("office", "FUND nsf lab:0.00:gil", ["sign chain=gil"]),
    "return": ("pat", "AWAY pat NONE", ["sign chain=pat"]),
    "clock": (None, None, ["sign chain=pat"]),
    "oversight": ("office", "OVERSIGHT chem NONE", ["buy"]),
}


def send_all(office, lines):
    for start in range(0, len(lines), 100):
        batch = lines[start : start + 100]
        office.socket.sendall("".join(f"{line}\n" for line in batch).encode())
        assert [office.read() for _ in batch] == ["OK"] * len(batch)


def add_web_of_stand_ins(office, size):
    """Adds people with 20 stand-ins each, and 100 funds with 20 signers each. Returns the people."""
    people = [f"p{n}" for n in range(size)]

    def twenty(n):
        return [people[(20 * n + k) % size] for k in range(20)]

    send_all(office, [f"PERSON {name} sci 50000.00" for name in people])
    send_all(office, [f"STANDINS {name} {' '.join(twenty(n))}" for n, name in enumerate(people)])
    send_all(office, [f"FUND f{n} lab:0.00:{','.join(twenty(n))}" for n in range(100)])
    return people


def keep_writing(token, line_for, pause, is_over):
    client, count = Client(token), 0
    while not is_over.wait(pause):
        count += 1
        sent = time.monotonic()
        client.ok(line_for(count))
        assert time.monotonic() - sent < 30


def check_slow_routing(size, requests, is_busy, seconds=300):
    """Everyone in the web goes away at once, while Cy keeps writing.

    If it's busy, others write without a pause too, and each of their writes calls for a new sweep.
    """
    with Server(f"slow-{is_busy}"):
        tokens = add_staff()
        office, ann = Client(tokens["office"]), Client(tokens["ann"])
        began = time.monotonic()
        people = add_web_of_stand_ins(office, size)

        # The absences take about half as long to send as the web did.
        start = datetime.now(timezone.utc) + timedelta(seconds=2 + time.monotonic() - began)
        absence = f"{start:%Y-%m-%dT%H:%M:%S.%f}Z/9999-01-01T00:00:00Z"
        send_all(office, [f"AWAY {name} {absence}" for name in ["pat"] + people])
        for n in range(requests):
            ann.ok(f"SUBMIT wide{n} " + " | ".join(f"f{fund} 1.00 Tape" for fund in range(100)))

        ann.ok("SUBMIT pen nsf 5.00 Pen")
        sleep_until(start)

        writers = [(tokens["cy"], lambda n: f"SUBMIT r{n} gift 5.00 Pen", 10)]
        if is_busy:
            writers += [(tokens["bob"], lambda n: f"AWAY bob {ALWAYS if n % 2 else 'NONE'}", 0)] * 8

        def kinds():
            return [row.split()[1] for row in whole_inbox(tokens["office"])]

        is_over = threading.Event()
        with ThreadPoolExecutor(len(writers)) as pool:
            writing = [pool.submit(keep_writing, *writer, is_over) for writer in writers]
            try:
                wait_until(seconds, lambda: whole_inbox(tokens["sam"]) and kinds() == ["stalled"] * 100 * requests)
            finally:
                is_over.set()

        for writer in writing:
            writer.result()


def send_everyone_away(wide, is_overseen=False, pat_away_for=timedelta(days=365)):
    """Puts requests that will be slow to route ahead of Ann's pen, and waits for the absences to begin.

    Returns the tokens, Sam's watching connection and when the absences began.
    """
    tokens = add_staff()
    office, ann, sam = (Client(tokens[name]) for name in ["office", "ann", "sam"])
    office.ok("STANDINS dee sam")
    began = time.monotonic()
    people = add_web_of_stand_ins(office, 5000)
    for n in range(wide):
        ann.ok(f"SUBMIT wide{n} " + " | ".join(f"f{fund} 1.00 Tape" for fund in range(100)))

    ann.ok("SUBMIT pen nsf 5.00 Pen")
    if is_overseen:
        office.ok("OVERSIGHT chem dean:0.00:dee")
        Client(tokens["pat"]).ok(f"APPROVE {100 * wide + 1}")

    # The absences take about half as long to send as the web did.
    start = datetime.now(timezone.utc) + timedelta(seconds=2 + time.monotonic() - began)
    send_all(office, [f"AWAY {name} {start.isoformat()}/9999-01-01T00:00:00Z" for name in people + ["dee"]])
    office.ok(f"AWAY pat {start.isoformat()}/{(start + pat_away_for).isoformat()}")
    sam.ok("WATCH")
    sleep_until(start)
    return tokens, sam, start


def tickets_of(office, request):
    """Returns each ticket's kind and chain, by its number."""
    rows = [row.split() for row in office.listing(f"SHOW REQUEST {request}") if row.startswith("ticket ")]
    return {int(row[1]): " ".join(row[2:3] + [word for word in row if word.startswith("chain=")]) for row in rows}


def wait_for_tickets(tokens, wide, expected):
    office, pen = Client(tokens["office"]), f"request={wide + 1}"

    def is_done():
        stalled = [row for row in whole_inbox(tokens["office"]) if row.split()[2] != pen]
        return len(stalled) == 100 * wide and sorted(tickets_of(office, wide + 1).values()) == expected

    wait_until(300, is_done)


def check_lost_right(name, wide, seconds):
    """The change comes this many seconds after the absences begin."""
    who, line, expected = CHANGES[name]
    with Server(name):
        delay = timedelta(seconds=seconds)
        tokens, sam, start = send_everyone_away(wide, name == "oversight", timedelta(days=365) if who else delay)
        sleep_until(start + delay)
        if who:
            Client(tokens[who]).ok(line)

        newest = max(tickets_of(Client(tokens["office"]), wide + 1))
        wait_for_tickets(tokens, wide, expected)
        reply = sam.send(f"SHOW REQUEST {wide + 1}")
        while reply.startswith("DELIVER "):
            assert int(reply.split()[1]) <= newest, f"after the change ({name}), Sam got {reply}"
            reply = sam.read()

        assert reply == "ERR forbidden"


def check_same_route(wide):
    """Bob's absences and Sam's limit change without a pause, and never change the pen's route."""
    with Server("same-route"):
        tokens, sam, _ = send_everyone_away(wide)
        writers = [
            (tokens["bob"], lambda n: f"AWAY bob {ALWAYS if n % 2 else 'NONE'}"),
            (tokens["office"], lambda n: f"PERSON sam chem {'5.00' if n % 2 else '10000.00'}"),
        ]
        is_over = threading.Event()
        with ThreadPoolExecutor(len(writers)) as pool:
            writing = [pool.submit(keep_writing, *writer, 0, is_over) for writer in writers]
            try:
                wait_for_tickets(tokens, wide, ["sign chain=pat,sam"])
            finally:
                is_over.set()

        for writer in writing:
            writer.result()

        assert " chain=pat,sam " in sam.read() and whole_inbox(tokens["pat"]) == []


def check_changing_route(wide):
    """Pat's stand-in is replaced far more often than the wide requests can be routed. The pen still moves."""
    with Server("changing-route"):
        tokens, _, _ = send_everyone_away(wide)
        office, is_over = Client(tokens["office"]), threading.Event()

        def next_line(n):
            return f"PERSON q{n} chem 5.00" if n % 2 else f"STANDINS pat q{n - 1}"

        with ThreadPoolExecutor(1) as pool:
            writing = pool.submit(keep_writing, tokens["office"], next_line, 0.05, is_over)
            try:
                wait_until(120, lambda: any("chain=pat,q" in row for row in tickets_of(office, wide + 1).values()))
            finally:
                is_over.set()

        writing.result()
