# Uptime History Ruler

A page that turns checks from several locations into outages, availability and a downtime budget. It zooms from monthly bars down to single probes. It has no server, and what you paste stays in your browser.

It's written in Stet, whose pages are experimental, and it has only been tried in Chromium.

    stet run --watch    # serves the page, and needs Node 22.15 or later
    stet test           # some of the page tests need Chromium
    stet prove

## Using it

It opens on a sample year. Look for the migration that overran in March, the flickers in April and the days in May when nobody was checking.

- **Select** a period by clicking or dragging the bars, from the list, or by typing its ends. The figures, the budget line and the incidents follow, and **Copy the report** gives them as text.
- **Zoom** with the wheel, a pinch or a double click, or by clicking an incident. Drag the tape to pan. Point at a row to see why that second was judged as it was. `?` lists the keys.
- **Set the rules:** how many locations must agree, how long a check counts for, how close flickers must be to join, and the target.
- **Paste your results,** or open a file. Commas, tabs, semicolons and bars all work.

      2026-03-09 14:20, Oslo, down                  a check: time, location, result
      2026-03-09 14:15, 2026-03-09 14:24, Deploy    a window: start, end, optional note

A time is ISO 8601, or Unix seconds or milliseconds (10 or 13 digits), from 1970 to 2099. A date alone means the midnight that starts it. A pass is `up`, `ok`, `pass`, `passed`, `success`, `true`, `1` or HTTP 200–399. A failure is `down`, `fail`, `failed`, `failure`, `error`, `timeout`, `false`, `0` or HTTP 400–599. With a header such as `status,region,timestamp`, the columns can be in any order.

## Open questions

The spec leaves these open. This is what the page does today.

- **Is the time between joined flickers downtime?** No. Joining changes the number of incidents, and never the availability.
- **Does unknown time count against the service?** It counts neither way. Availability is up ÷ (up + down), and beside it is what that would be if all the unknown time was down.
- **Does unknown time or maintenance earn budget?** No, since that would treat it as up. So a month that's half over has half its budget.
- **What if too few locations are failing, and none is passing?** That second is unknown.
- **Which incident is longest?** The one with the most downtime charged inside the selection, and the earliest of a tie. The table also gives each one's time from start to end.
- **Whose days and months?** UTC's. A pasted time with an offset is converted.

## The rules, and what's proved

These are proved for every input, for calls that return. The code is in site/src/rules/.

- **Every second of a selection is exactly one of up, down, maintenance or unknown.** Each total equals a count made second by second, and the four add up to the selection's length.
- **Time without checks never counts as up.** Behind each second that's up is a check that passed, and that wasn't yet too old. A check counts from its own second until that location's next check, or until it's too old.
- **An outage that outlasts a window is charged for the part outside it.** A second is maintenance exactly when it's in a window. It's down exactly when it's in none and enough locations are failing. Otherwise it's up if any location is passing.
- **Flickers are joined, and nothing else is.** Every outage is in exactly one incident. The gaps inside an incident are no longer than the limit, and those between incidents are longer.
- **Availability is rounded down,** to a thousandth of a percent, so any downtime keeps it below 100%. The budget is overspent exactly when the availability misses the target.
- **None of a period's incidents is charged more than the one that's called longest.** Finding those incidents, and each one's charge, is only tested.
- **The quorum is lowered to the number of locations** if there are too few, so a team with one location still has outages (site/src/policy.stet).

These are only tested.

- An incident that crosses the edge of a selection is charged for the part inside. The charges and the budget line are compared with a count of seconds, on generated histories.
- If a location passes and fails in the same second, the failure stands.
- Names that differ only in case are one location. There can be 50 locations.
- Lines that can't be read are counted, the first few are explained, and they're skipped only by a button that says so.
- The whole history runs from the first check to the last, in whole minutes, or in whole days if it's over a week.
- The rules and the last results that were loaded outlast a reload. Loading the sample keeps them, and **Forget my results** removes the results.
- Everything else: reading text, the calendar, the gestures, passing the right values to the rules, and all that's drawn.

The bars enlarge their small parts, by a cube root, so that minutes show in a month. The rows under them are to scale, except that a mark is at least a few pixels wide, and marks less than a pixel apart run together.

## The code

In site/src/, rules/ has the judging and the sums, pasted/ reads text, state/ has the page's vars, and views/ draws them. Start at rules/track.stet, since the rest is built on it.

It uses Stet's look, data_table, code_view, gestures, uploads, icons, dialog, toasts, tooltips, shortcuts and floating. It leaves out these parts:

- **zoomable** enlarges a finished picture in both directions. The ruler zooms only time, some 50,000 times, and is redrawn in new units as it goes.
- **range_slider** has a fixed range, and a selection has to be made at any zoom.
- **combobox** and **menus** aren't needed for a short list of periods, which a plain select handles.
- **panes** fill a fixed frame, and this page scrolls.
