#!/usr/bin/env python3
"""Checks that other people's large requests don't keep a small one from its stand-in."""
import threading
import time
from concurrent.futures import ThreadPoolExecutor
from datetime import datetime, timedelta, timezone

from run import ALWAYS, Client, Server, add_person, add_staff, fill, large_lines


def wait_until(seconds, is_done):
    deadline = time.monotonic() + seconds
    while not is_done():
        assert time.monotonic() < deadline, f"not within {seconds} s"
        time.sleep(0.1)


def whole_inbox(token):
    """Returns the start of each ticket's line."""
    client, rows = Client(token), []
    while page := client.listing(f"INBOX {rows[-1].split()[0] if rows else 0}"):
        rows += [row[:200] for row in page]

    return rows


def check_full_memory():
    with Server("full", STET_MEMORY="64M") as server:
        tokens = add_staff()
        office, cy = Client(tokens["office"]), Client(tokens["cy"])
        office.ok("PERSON dee sci 0.00")
        office.ok("FUND bulk lab:0.00:dee")
        for n in range(200):
            cy.ok(f"SUBMIT stalled{n} {large_lines('bulk')}")

        Client(tokens["ann"]).ok("SUBMIT pen nsf 5.00 Pen")
        assert whole_inbox(tokens["pat"])[0].startswith("201 sign ")
        fill(tokens["cy"], large_lines("gift"))

        office.ok("PERSON dee sci 50000.00")
        office.ok(f"AWAY pat {ALWAYS}")
        wait_until(60, lambda: whole_inbox(tokens["sam"]))
        [pen] = whole_inbox(tokens["sam"])
        assert " chain=pat,sam " in pen and whole_inbox(tokens["pat"]) == []

        server.restart("256M")
        wait_until(60, lambda: len(whole_inbox(tokens["dee"])) == 200)


def check_no_room_for_others(stalled_lines, each, filled_with="64M"):
    """Others' stalled requests get a signer, and their tickets need more room than there is.

    Ann's requests still go to the stand-in, whatever their size. Her small stalled one gets its signer
    too, unless the store is as full as earlier releases let it get. The others' move once withdrawals
    have made room.
    """
    with Server(f"room-{each}-{filled_with}", STET_MEMORY=filled_with) as server:
        tokens = add_staff()
        office, ann = Client(tokens["office"]), Client(tokens["ann"])
        for line in ["PERSON dee sci 0.00", "FUND bulk lab:0.00:dee", "FUND small lab:0.00:ann"]:
            office.ok(line)

        for n in range(4):
            other = Client(add_person(office, f"other{n}", "math 0.00"))
            for k in range(each):
                other.ok(f"SUBMIT r{k} {stalled_lines}")

        ann.ok("SUBMIT pen nsf 5.00 Pen")
        ann.ok(f"SUBMIT large {large_lines('nsf')}")
        last = int(ann.ok("SUBMIT tape small 5.00 Tape"))
        filled = fill(tokens["cy"], large_lines("gift"))
        server.restart("64M")

        office = Client(tokens["office"])
        for line in ["PERSON dee sci 50000.00", f"AWAY pat {ALWAYS}", "FUND small lab:0.00:sam"]:
            office.ok(line)
            time.sleep(1)

        wait_until(60, lambda: len(whole_inbox(tokens["sam"])) == (3 if filled_with == "64M" else 2))
        assert whole_inbox(tokens["pat"]) == [] and whole_inbox(tokens["office"])
        office.ok("PERSON eve arts 0.00")

        waiting = len(whole_inbox(tokens["office"]))
        for request in range(last + 1, last + 1 + filled):
            office.ok(f"WITHDRAW {request}")

        wait_until(60, lambda: len(whole_inbox(tokens["office"])) < waiting)


def send_all(office, lines):
    for start in range(0, len(lines), 100):
        batch = lines[start : start + 100]
        office.socket.sendall("".join(f"{line}\n" for line in batch).encode())
        assert [office.read() for _ in batch] == ["OK"] * len(batch)


def add_web_of_stand_ins(office, size):
    """Adds people with 20 stand-ins each, and 100 funds with 20 signers each. Returns the people."""
    people = [f"p{n}" for n in range(size)]

    def twenty(n):
        return [people[(20 * n + k) % size] for k in range(20)]

    send_all(office, [f"PERSON {name} sci 50000.00" for name in people])
    send_all(office, [f"STANDINS {name} {' '.join(twenty(n))}" for n, name in enumerate(people)])
    send_all(office, [f"FUND f{n} lab:0.00:{','.join(twenty(n))}" for n in range(100)])
    return people


def keep_writing(token, line_for, pause, is_over):
    client, count = Client(token), 0
    while not is_over.wait(pause):
        count += 1
        sent = time.monotonic()
        client.ok(line_for(count))
        assert time.monotonic() - sent < 30


def check_slow_routing(size, requests, is_busy, seconds=300):
    """Everyone in the web goes away at once, while Cy keeps writing.

    If it's busy, others write without a pause too, and each of their writes calls for a new sweep.
    """
    with Server(f"slow-{is_busy}"):
        tokens = add_staff()
        office, ann = Client(tokens["office"]), Client(tokens["ann"])
        began = time.monotonic()
        people = add_web_of_stand_ins(office, size)

        # The absences take about half as long to send as the web did.
        start = datetime.now(timezone.utc) + timedelta(seconds=2 + time.monotonic() - began)
        absence = f"{start:%Y-%m-%dT%H:%M:%S.%f}Z/9999-01-01T00:00:00Z"
        send_all(office, [f"AWAY {name} {absence}" for name in ["pat"] + people])
        for n in range(requests):
            ann.ok(f"SUBMIT wide{n} " + " | ".join(f"f{fund} 1.00 Tape" for fund in range(100)))

        ann.ok("SUBMIT pen nsf 5.00 Pen")
        time.sleep(max((start - datetime.now(timezone.utc)).total_seconds(), 0))

        writers = [(tokens["cy"], lambda n: f"SUBMIT r{n} gift 5.00 Pen", 10)]
        if is_busy:
            writers += [(tokens["bob"], lambda n: f"AWAY bob {ALWAYS if n % 2 else 'NONE'}", 0)] * 8

        def kinds():
            return [row.split()[1] for row in whole_inbox(tokens["office"])]

        is_over = threading.Event()
        with ThreadPoolExecutor(len(writers)) as pool:
            writing = [pool.submit(keep_writing, *writer, is_over) for writer in writers]
            try:
                wait_until(seconds, lambda: whole_inbox(tokens["sam"]) and kinds() == ["stalled"] * 100 * requests)
            finally:
                is_over.set()

        for writer in writing:
            writer.result()


if __name__ == "__main__":
    check_full_memory()
    check_no_room_for_others(large_lines("bulk"), each=60)
    check_no_room_for_others(large_lines("bulk"), each=60, filled_with="80M")
    check_no_room_for_others(" | ".join([f"bulk 1.00 {'x' * 500}"] * 7), each=1000)
    check_slow_routing(size=5000, requests=2, is_busy=True)
