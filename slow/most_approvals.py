#!/usr/bin/env python3
"""Has every stage of the largest request approve it, and then hands it over. It takes a minute.

Run it in an empty folder, with PROGRAM set to a build of the server and PORT to a free port.
"""
import os
import sys

sys.path.insert(0, os.path.join(os.path.dirname(__file__), "..", "test"))
from support.largest import check_largest_request

check_largest_request(fund_stages=10)
