"""The people and requests that the scripts start from."""
from support.harness import OFFICE_TOKEN, Client

ALWAYS = "2000-01-01T00:00:00Z/9999-01-01T00:00:00Z"


def add_person(office, name, rest):
    office.ok(f"PERSON {name} {rest}")
    return office.ok(f"TOKEN {name}")


def add_staff():
    """Sets up Sam standing in for Pat, Dee overseeing chem, and two buyers. Returns their tokens."""
    office = Client(OFFICE_TOKEN)
    people = {
        "ann": "chem 0.00",
        "cy": "math 0.00",
        "pat": "chem 10000.00",
        "sam": "chem 10000.00",
        "gil": "chem 10000.00",
        "dee": "sci 50000.00",
        "bob": "po 0.00 buyer",
        "bea": "po 0.00 buyer",
    }
    tokens = {name: add_person(office, name, rest) for name, rest in people.items()}
    office.ok("FUND nsf lab:0.00:pat")
    office.ok("FUND gift lab:0.00:gil")
    office.ok("STANDINS pat sam")
    office.ok("OVERSIGHT chem dean:10000.00:dee")
    return {"office": OFFICE_TOKEN, **tokens}


def whole_inbox(token):
    """Returns the start of each ticket's line."""
    client, rows = Client(token), []
    while page := client.listing(f"INBOX {rows[-1].split()[0] if rows else 0}"):
        rows += [row[:200] for row in page]

    return rows


def large_lines(fund):
    return " | ".join([f"{fund} 1.00 {'x' * 500}"] * 100)


def fill_memory(token, fund):
    """Has one person submit large requests, within their quota, until there's no room for more.

    Returns how many were accepted.
    """
    client, lines = Client(token), large_lines(fund)
    for n in range(1000):
        if (reply := client.send(f"SUBMIT r{n} {lines}")) == "ERR unavailable":
            return n
        assert reply.startswith("OK"), reply

    assert False, "it never filled"
