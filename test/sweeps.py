#!/usr/bin/env python3
"""Checks that a sweep ends, and asks only those who may sign, when real time passes as it runs."""
from datetime import datetime, timedelta, timezone

from support.campus import add_staff, whole_inbox
from support.harness import Client, Server, sleep_until, wait_until
from support.slow_sweeps import check_changing_route, check_lost_right, check_slow_routing


def check_start_within_a_millisecond():
    """The store's time is in whole milliseconds, so for a moment it's behind such an absence's start."""
    with Server("millisecond"):
        tokens = add_staff()
        office = Client(tokens["office"])
        Client(tokens["ann"]).ok("SUBMIT pen nsf 5.00 Pen")
        for _ in range(10):
            start = datetime.now(timezone.utc) + timedelta(seconds=0.05)
            start = start.replace(microsecond=start.microsecond // 1000 * 1000 + 1)
            office.ok(f"AWAY pat {start.isoformat()}/9999-01-01T00:00:00Z")
            sleep_until(start)
            wait_until(30, lambda: whole_inbox(tokens["sam"]))


if __name__ == "__main__":
    check_start_within_a_millisecond()
    check_lost_right("stand-in", wide=2, seconds=0.5)
    check_lost_right("clock", wide=2, seconds=0.5)
    check_changing_route(wide=2)
    check_slow_routing(size=5000, requests=2, is_busy=True)
