#!/usr/bin/env python3
"""Has every stage of the largest request reject it and then approve it, which takes minutes.

Run it in an empty folder, with PROGRAM set to a build of the server and PORT to a free port.
"""
import os
import sys

sys.path.insert(0, os.path.join(os.path.dirname(__file__), "..", "test"))
from support.harness import Server
from support.largest import submit_largest_request

with Server("data"):
    lines, ann, signer, bea = submit_largest_request(is_overseen=True)
    bea.ok("WATCH")  # Otherwise her connection would be closed as idle.
    while tickets := signer.listing("INBOX"):
        number = tickets[0].split()[0]
        if " rejected_by=" in tickets[0]:
            signer.ok(f"APPROVE {number}")
        else:
            signer.ok(f"REJECT {number} {'x' * 500}")
            lines.reverse()
            ann.ok(f"AMEND 1 {' | '.join(lines)}")

    rows = ann.listing("SHOW REQUEST 1")
    assert len(rows) == 1 + 100 + 2 * (100 * 10 + 20) + 1
    assert rows[-1].startswith(f"ticket {bea.delivery()} buy ")
    print(f"the largest reply has {sum(len(row) + 1 for row in rows)} bytes")
