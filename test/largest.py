#!/usr/bin/env python3
"""Takes the largest request that the limits allow through approvals, rejections and handovers."""
from support.campus import ALWAYS
from support.harness import OFFICE_TOKEN, Client, Server
from support.largest import check_largest_request, submit_largest_request


def check_largest_oversight():
    """Each oversight stage rejects the largest request, and then approves it."""
    with Server("overseen"):
        lines, ann, signer, bea = submit_largest_request(fund_stages=1, is_overseen=True)
        while tickets := signer.listing("INBOX"):
            number = tickets[0].split()[0]
            if " oversight=" in tickets[0]:
                assert tickets[0].endswith(f" total=1000000000000.00 | {' | '.join(lines)}")

            if " fund=" in tickets[0] or " rejected_by=" in tickets[0]:
                signer.ok(f"APPROVE {number}")
            else:
                signer.ok(f"REJECT {number} {'x' * 500}")
                lines.reverse()
                ann.ok(f"AMEND 1 {' | '.join(lines)}")

        assert len(ann.listing("SHOW REQUEST 1")) == 1 + 100 + 100 + 2 * 20 + 1
        [ticket] = bea.listing("INBOX")
        bea.ok(f"TAKE {ticket.split()[0]}")


def check_most_tickets():
    """With every signer away, each of the 100 funds has a sign ticket and a stalled one."""
    with Server("most-tickets"):
        lines, ann, _, bea = submit_largest_request()
        office = Client(OFFICE_TOKEN)
        office.ok(f"AWAY {19:064} {ALWAYS}")
        ann.ok(f"AMEND 1 {' | '.join(reversed(lines))}")

        def tickets(client):
            rows = [row.split(" ", 2) for row in client.listing("SHOW REQUEST 1")]
            return {int(number): rest for word, number, rest in rows if word == "ticket"}

        before = tickets(ann)
        office.ok("HANDOVER 1 bea")
        after = tickets(bea)
        assert len(before) == 200 and min(after) > max(before)
        assert sorted(after.values()) == sorted(row.replace(" by=ann ", " by=bea ") for row in before.values())


if __name__ == "__main__":
    check_largest_request(fund_stages=3)  # All 10 take a minute, so slow/most_approvals.py does that.
    check_largest_oversight()
    check_most_tickets()
