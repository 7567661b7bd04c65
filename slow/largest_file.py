#!/usr/bin/env python3
"""A file of exactly 250,000,000 bytes of good checks loads, and outlasts a reload.

It takes over a minute. Run `stet build`, and then `SITE=site/tmp/site slow/largest_file.py`.
"""
import itertools
import os
import sys
import time

sys.dont_write_bytecode = True
sys.path.insert(0, os.path.join(os.path.dirname(__file__), "..", "test"))
from support.chromium import CHECKS, LIMIT, Tab, expect

SERVICES = ["checkout", "api", "web", "search", "login"]
LOCATIONS = ["Oslo", "Lima", "Perth", "Quito"]

# Each is checked once a minute, and api fails at noon on the first day.
text, count = bytearray(b"time,service,location,result\n"), 0
for minute in itertools.count():
    at = time.strftime("%Y-%m-%d %H:%M:%S", time.gmtime(1_767_225_600 + minute * 60))
    lines = [
        f"{at},{service},{location},{'down' if (service, minute) == ('api', 720) else 'up'}\n"
        for service in SERVICES
        for location in LOCATIONS
    ]
    added = "".join(lines).encode()
    if len(text) + len(added) > LIMIT:
        break
    text += added
    count += len(lines)

with Tab() as tab:
    tab.click("Paste your results")
    tab.wait_for(lambda: tab.texts(".source"))
    tab.open_file(CHECKS, LIMIT, start=text.ljust(LIMIT, b"\n"))
    tab.wait_for(lambda: tab.texts(".source .alert, .source .danger"))
    expect(tab.texts(".source .danger, .problems"), [])
    for step in [tab.load, tab.reload]:
        step()
        expect(tab.texts("#source, #longest strong"),
               [f"Your results: {count:,} checks from 4 locations, for 5 services", "1m down"])
