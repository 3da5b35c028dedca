#!/usr/bin/env python3
"""Takes a stand-in's right to sign away in every way, during a sweep of nine slow requests.

It takes minutes. Run it in an empty folder, with PROGRAM set to a build of the server and PORT to a
free port.
"""
import os
import sys

sys.path.insert(0, os.path.join(os.path.dirname(__file__), "..", "test"))
from support.slow_sweeps import CHANGES, check_changing_route, check_lost_right, check_same_route

for name in CHANGES:
    check_lost_right(name, wide=9, seconds=2)

check_same_route(wide=9)
check_changing_route(wide=9)
