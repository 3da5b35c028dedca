#!/usr/bin/env python3
"""Checks that when memory is full, other people's large requests don't keep one from its stand-in."""
import time

from support.campus import ALWAYS, add_person, add_staff, fill_memory, large_lines, whole_inbox
from support.harness import Client, Server, wait_until


def check_small_request_moves():
    """Ann's pen goes to the stand-in, though 200 large requests ahead of it have no room to move."""
    with Server("full", STET_MEMORY="64M") as server:
        tokens = add_staff()
        office, cy = Client(tokens["office"]), Client(tokens["cy"])
        office.ok("PERSON dee sci 0.00")
        office.ok("FUND bulk lab:0.00:dee")
        for n in range(200):
            cy.ok(f"SUBMIT stalled{n} {large_lines('bulk')}")

        Client(tokens["ann"]).ok("SUBMIT pen nsf 5.00 Pen")
        assert whole_inbox(tokens["pat"])[0].startswith("201 sign ")
        fill_memory(tokens["cy"], "gift")

        office.ok("PERSON dee sci 50000.00")
        office.ok(f"AWAY pat {ALWAYS}")
        wait_until(60, lambda: whole_inbox(tokens["sam"]))
        [pen] = whole_inbox(tokens["sam"])
        assert " chain=pat,sam " in pen and whole_inbox(tokens["pat"]) == []

        server.restart("256M")
        wait_until(60, lambda: len(whole_inbox(tokens["dee"])) == 200)


def check_no_room_for_others(stalled_lines, each, filled_with="64M"):
    """Others' stalled requests get a signer, and their tickets need more room than there is.

    Ann's requests still go to the stand-in, whatever their size. Her small stalled one gets its signer
    too, unless the store is as full as earlier releases let it get. The others' move once withdrawals
    have made room.
    """
    with Server(f"room-{each}-{filled_with}", STET_MEMORY=filled_with) as server:
        tokens = add_staff()
        office, ann = Client(tokens["office"]), Client(tokens["ann"])
        for line in ["PERSON dee sci 0.00", "FUND bulk lab:0.00:dee", "FUND small lab:0.00:ann"]:
            office.ok(line)

        for n in range(4):
            other = Client(add_person(office, f"other{n}", "math 0.00"))
            for k in range(each):
                other.ok(f"SUBMIT r{k} {stalled_lines}")

        ann.ok("SUBMIT pen nsf 5.00 Pen")
        ann.ok(f"SUBMIT large {large_lines('nsf')}")
        last = int(ann.ok("SUBMIT tape small 5.00 Tape"))
        filled = fill_memory(tokens["cy"], "gift")
        server.restart("64M")

        office = Client(tokens["office"])
        for line in ["PERSON dee sci 50000.00", f"AWAY pat {ALWAYS}", "FUND small lab:0.00:sam"]:
            office.ok(line)
            time.sleep(1)

        wait_until(60, lambda: len(whole_inbox(tokens["sam"])) == (3 if filled_with == "64M" else 2))
        assert whole_inbox(tokens["pat"]) == [] and whole_inbox(tokens["office"])
        office.ok("PERSON eve arts 0.00")

        waiting = len(whole_inbox(tokens["office"]))
        for request in range(last + 1, last + 1 + filled):
            office.ok(f"WITHDRAW {request}")

        wait_until(60, lambda: len(whole_inbox(tokens["office"])) < waiting)


if __name__ == "__main__":
    check_small_request_moves()
    check_no_room_for_others(large_lines("bulk"), each=60)
    check_no_room_for_others(large_lines("bulk"), each=60, filled_with="80M")
    check_no_room_for_others(" | ".join([f"bulk 1.00 {'x' * 500}"] * 7), each=1000)
