"""The largest request that the limits allow. test/ and slow/ try it with different numbers of stages."""
from support.campus import ALWAYS, add_person
from support.harness import OFFICE_TOKEN, Client, Server


def submit_largest_request(fund_stages=10, is_overseen=False):
    """The most lines, each on a fund with the most stages, signed at the end of the longest chain.

    If it's overseen, both lists have the most stages too, and its total is the highest limit.
    Returns its lines, and the clients of its requester, its signer and a buyer.
    """
    office = Client(OFFICE_TOKEN)
    most = "1000000000000.00"
    people = [f"{n:064}" for n in range(20)]
    tokens = [add_person(office, name, f"chemistry {most}") for name in people]
    for name, stand_in in zip(people, people[1:]):
        office.ok(f"STANDINS {name} {' '.join([stand_in] + [people[0]] * 19)}")
        office.ok(f"AWAY {name} {' '.join([ALWAYS] * 50)}")

    funds = [f"{n:064}" for n in range(100)]
    stages = [f"{n:064}:0.00:{','.join(people)}" for n in range(10)]
    for fund in funds:
        office.ok(f"FUND {fund} {' '.join(stages[:fund_stages])}")

    if is_overseen:
        for scope in ["chemistry", "*"]:
            office.ok(f"OVERSIGHT {scope} {' '.join(stages)}")
            assert office.ok(f"SHOW OVERSIGHT {scope}").split() == [scope] + stages

    ann = Client(add_person(office, "ann", "chemistry 0.00"))
    bea = Client(add_person(office, "bea", "purchasing 0.00 buyer"))
    amount = "10000000000.00" if is_overseen else most
    lines = [f"{fund} {amount} {'x' * 500}" for fund in funds]
    ann.ok(f"SUBMIT r1 {' | '.join(lines)}")
    return lines, ann, Client(tokens[-1]), bea


def check_largest_request(fund_stages):
    """Every stage approves it, and then it's amended, handed over and taken."""
    with Server("largest"):
        lines, ann, signer, bea = submit_largest_request(fund_stages)
        while tickets := signer.listing("INBOX"):
            for ticket in tickets:
                signer.ok(f"APPROVE {ticket.split()[0]}")

        assert len(ann.listing("SHOW REQUEST 1")) == 1 + 100 + 100 * fund_stages + 1
        ann.ok(f"AMEND 1 {' | '.join(reversed(lines))}")
        Client(OFFICE_TOKEN).ok("HANDOVER 1 bea")
        [ticket] = bea.listing("INBOX")
        assert " by=bea " in ticket and " total=100000000000000.00 " in ticket
        bea.ok(f"TAKE {ticket.split()[0]}")
