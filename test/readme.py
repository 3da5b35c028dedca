#!/usr/bin/env python3
"""Plays the example in README.md, which has to run as it's shown."""
import re
import socket
from pathlib import Path
from string import Template

from support.harness import OFFICE_TOKEN, PORT, Server

readme = (Path(__file__).parent.parent / "README.md").read_text(encoding="utf-8")
steps = re.findall(r"^    (\w+)([<>]) (.*)$", readme, re.MULTILINE)
assert " taken " in steps[-1][2], "it has to go on until a buyer has taken the request"

with Server("data"):
    tokens, connections = {"OFFICE_TOKEN": OFFICE_TOKEN}, {}
    for who, direction, line in steps:
        if who not in connections:
            connections[who] = socket.create_connection(("127.0.0.1", PORT), timeout=60).makefile("rw")

        if direction == ">":
            print(Template(line).substitute(tokens), file=connections[who], flush=True)
            continue

        reply = connections[who].readline().rstrip("\n")
        if line.startswith("OK $"):
            tokens[line.removeprefix("OK $")] = reply.removeprefix("OK ")

        assert reply == Template(line).substitute(tokens), f"{who} got {reply!r}, not {line!r}"
