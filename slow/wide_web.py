#!/usr/bin/env python3
"""Has a large web of stand-ins go away while people keep writing, which takes minutes.

In the second web, routing one request takes longer than the store lets a change hold up others.
Run it in an empty folder, with PROGRAM set to a build of the server and PORT to a free port.
"""
import os
import sys

sys.path.insert(0, os.path.join(os.path.dirname(__file__), "..", "test"))
from support.slow_sweeps import check_slow_routing

check_slow_routing(size=5000, requests=10, is_busy=False)
check_slow_routing(size=50_000, requests=1, is_busy=True)
