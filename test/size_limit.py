#!/usr/bin/env python3
"""Nothing that's opened or pasted takes the two fields together past 250,000,000 bytes."""
import sys

sys.dont_write_bytecode = True
from support.chromium import CHECKS, LIMIT, WINDOWS, Tab, expect

REFUSAL = "That's too large. The checks and the windows together can have at most 250,000,000 bytes."
HISTORY = """time,location,result,service
2026-03-09 14:00:00,Oslo,down,api
2026-03-09 14:00:01,Oslo,up,web
2026-03-09 14:09:00,Oslo,down,api
2026-03-09 14:09:01,Oslo,up,web
"""


def open_dialog(tab):
    tab.click("Paste your results")
    tab.wait_for(lambda: tab.texts(".source"))


def answer_to_file(tab):
    """Waits for the page to refuse a file, or to ask whether it should replace a field."""
    tab.wait_for(lambda: tab.texts(".source .danger") or "Replace" in tab.texts("button"))
    return "asked" if "Replace" in tab.texts("button") else tab.texts(".source .danger")


def a_large_file_leaves_the_results_as_they_were(tab):
    open_dialog(tab)
    tab.paste(CHECKS, HISTORY)
    tab.load()
    for size in [LIMIT + 1, 580_000_000]:
        tab.click("Open your results")
        tab.open_file(CHECKS, size)
        expect(answer_to_file(tab), [REFUSAL])
        expect(tab.value(CHECKS), HISTORY)
        tab.reload()

    tab.click("Open your results")
    expect(tab.value(CHECKS), HISTORY)


def long_fields(tab):
    return len(tab.texts(".source .alert"))


def each_way_in_stops_at_the_limit(tab, field, room):
    """The other field leaves `room` bytes, and this one begins with 10 of them."""
    open_dialog(tab)
    tab.open_file(1 - field, LIMIT - room, start=b"x" * (LIMIT - room))
    tab.wait_for(lambda: long_fields(tab) == 1)

    def start_again():
        if long_fields(tab) == 2:
            tab.run(f"document.querySelectorAll('.source .alert button')[{field}].click()")
            tab.wait_for(lambda: long_fields(tab) == 1)
        tab.paste(field, "x", times=10, replaces=True)
        expect((tab.value(field), tab.texts(".source .danger")), ("x" * 10, []))

    # The limit is in bytes, and "é" has two.
    for text, times, replaces, fits in [
        ("y", room - 10, False, True),
        ("y", room - 9, False, False),
        ("é", room // 2 - 4, False, False),
        ("y", room, True, True),
        ("y", room + 1, True, False),
    ]:
        start_again()
        tab.paste(field, text, times, replaces)
        is_unchanged = long_fields(tab) == 1 and tab.value(field) == "x" * 10
        expect((text, times, is_unchanged, tab.texts(".source .danger")),
               (text, times, not fits, [] if fits else [REFUSAL]))

    for size, answer in [(room + 1, [REFUSAL]), (room, "asked")]:
        start_again()
        tab.open_file(field, size)
        expect(answer_to_file(tab), answer)


def two_files_at_once_are_counted_together(tab):
    open_dialog(tab)
    tab.run("""
      for (const chooser of document.querySelectorAll('.source [type=file]')) {
        const chosen = new DataTransfer()
        chosen.items.add(new File(['x'.repeat(125000001)], 'half.csv'))
        chooser.files = chosen.files
        chooser.dispatchEvent(new Event('change', { bubbles: true }))
      }
    """)
    tab.wait_for(lambda: len(tab.texts(".source .alert, .source .danger")) == 2)
    expect((long_fields(tab), tab.texts(".source .danger")), (1, [REFUSAL]))


for case, *arguments in [
    (each_way_in_stops_at_the_limit, CHECKS, 100),
    (each_way_in_stops_at_the_limit, WINDOWS, 200_000),
    (two_files_at_once_are_counted_together,),
    (a_large_file_leaves_the_results_as_they_were,),
]:
    with Tab() as opened:
        case(opened, *arguments)
