#!/usr/bin/env python3
"""Nothing that's opened or pasted takes the two fields together past 250,000,000 bytes."""
import sys

sys.dont_write_bytecode = True
from support.chromium import CHECKS, LIMIT, Tab, expect

REFUSAL = "That's too large. The checks and the windows together can have at most 250,000,000 bytes."
HISTORY = """time,location,result,service
2026-03-09 14:00:00,Oslo,down,api
2026-03-09 14:00:01,Oslo,up,web
2026-03-09 14:09:00,Oslo,down,api
2026-03-09 14:09:01,Oslo,up,web
"""


def answer_to_file(tab):
    """Waits for the page to refuse a file, or to ask whether it should replace a field."""
    tab.wait_for(lambda: tab.texts(".source .danger") or "Replace" in tab.texts("button"))
    return "asked" if "Replace" in tab.texts("button") else tab.texts(".source .danger")


def a_large_file_leaves_the_results_as_they_were(tab):
    tab.click("Paste your results")
    tab.wait_for(lambda: tab.texts(".source"))
    tab.paste(CHECKS, HISTORY)
    tab.load()
    for size in [LIMIT + 1, 580_000_000]:
        tab.click("Open your results")
        tab.open_file(CHECKS, size)
        expect(answer_to_file(tab), [REFUSAL])
        expect(tab.value(CHECKS), HISTORY)
        tab.reload()

    tab.click("Open your results")
    expect(tab.value(CHECKS), HISTORY)


for case in [a_large_file_leaves_the_results_as_they_were]:
    with Tab() as opened:
        case(opened)
