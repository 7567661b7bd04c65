# Uptime History Ruler

This page is for a small team that has to report how available its services were. You paste the results of checks made from several locations, and your planned maintenance windows. The page decides which failures were outages, and gives any period's availability, its incidents and how much of the permitted downtime is left. Its ruler zooms from monthly bars down to single checks.

It has no server, and what you paste stays in your browser. It's written in Stet, whose pages are experimental, and it has only been tried in Chromium.

## Your first report

You need Stet, and Node 22.15 or later. Run `stet run --watch` in this folder, and open the address that it prints.

The page opens on a sample year. Look for the migration that overran in March, the flickers in April and the days in May when nobody was checking. Then give it some results of your own.

Press **Paste your results**, and put these lines under **Checks**. Each has a time, a location and a result.

```
2026-03-09 14:00, Oslo, up
2026-03-09 14:00, Lima, up
2026-03-09 14:10, Oslo, down
2026-03-09 14:10, Lima, up
2026-03-09 14:20, Oslo, down
2026-03-09 14:20, Lima, 503
2026-03-09 14:30, Oslo, up
2026-03-09 14:30, Lima, 200
2026-03-09 14:50, Oslo, up
2026-03-09 14:59, Lima, up
```

Put this line under **Maintenance windows**. It has a start, an end and a note, which is optional.

```
2026-03-09 14:15, 2026-03-09 14:24, Deploy
```

Press **Load**, and the page shows an availability of 85.365%. Press **Copy the report**, and you have this to paste into an email:

```
Availability report for 9 Mar 2026, 14:00–15:00 (UTC)

Availability: 85.365% (target 99.9%)
If all unknown time was down: 68.627%
Downtime budget: 5m 58s over (2s allowed)
Longest incident: 9 Mar 2026, 14:20–14:30, 6m down and 4m in maintenance

Up: 35m
Down: 6m
Maintenance: 9m
Unknown: 10m

Incidents: 1
- 9 Mar 2026, 14:20–14:30, 6m down and 4m in maintenance

An outage takes 2 of 2 locations. A check counts for up to 10m. Outages up to 15m apart are one incident.
```

Oslo's failure at 14:10 isn't an outage, because Lima passed. Both fail from 14:20 to 14:30, and the window excuses the first four of those minutes. From 14:40 to 14:50 the last checks are too old to count, so that time is unknown. That leaves 35 minutes up out of the 41 that were measured.

To report on another period, click or drag the bars, pick one from the list, or type its ends. The figures, the budget line and the incidents follow. To change how the checks are judged, use the panel called **Rules**.

## What's proved, and what's only tested

**The figures are proved,** from checks and windows that have been read to a period's report. That covers how each second is judged, the incidents, the availability, the budget and the badge, for one service or several. So are a few safeguards on reading and saving, such as that every line is accounted for. In the rules below, a proved rule ends with the word "Proved" and the files that have its claims. It holds for every input, unless the code panics, as it would on a sum too large for 64 bits.

**Every other rule is only tested.** That includes these jobs:

- **Reading each line rightly.** A reader that refused every line would keep all the claims. So generated checks and windows have to read back, with each separator, their columns in any order, and slips in their messages and headers.
- **Passing your choices on to the rules.** Page tests choose services, periods, quorums and targets, and read the figures back.
- **All that's written or drawn,** including the copied report, the calendar and the gestures.
- **Keeping things between visits and tabs,** and asking the right question before anything is lost.

In case a claim is itself wrong, a test compares whole reports with a slow model, on generated services of up to four locations each. The settings' ranges are checked as they're typed or read from storage. Any sum or index that the compiler can't show to be safe is checked as it's used.

Some bugs remain, and "Known limits" lists them.

## The rules

The files that are named here are in site/src/.

### Lines and cells

- You can type, paste or open one file in each field, with any line endings. A file replaces a field's text only if you agree, and several files at once are refused.
- Commas, tabs, semicolons and bars all separate cells. Each field has one separator, which is the one that reads the most of its first lines.
- Every line is read, called unreadable, taken as the one header, or blank. A blank line has only commas, semicolons, bars and white space. *Proved: pasted/checks.stet, pasted/windows.stet, pasted/rows.stet.*
- Each line stands alone, so a stray quote swallows nothing. If a quote is left open, a check is still read when its time, its location, its service and every result column come before that cell. The rest of such a message is usually unreadable, and so is a window with a quote left open.
- A separator in a message moves the later cells along, unless the message is in quotes. So if a header has a note or an ignored column before a column that's read, a line with more cells than the header is unreadable, even if they're empty. Otherwise extra cells are ignored, or are part of a window's note.
- In headings and results, case, invisible characters and surrounding spaces of any kind count for nothing.

### Headers

Only the first line that isn't blank can be a header, and only if it has no time in it. A heading has to be exactly one of these, so `Time (UTC)` and `start_time` aren't:

| Field | Column | Headings |
|-|-|-|
| Checks | time | `timestamp`, `datetime`, `checked_at`, `time`, `date` |
| Checks | location | `location`, `region`, `probe`, `site`, `source` |
| Checks | result | `result`, `success`, `status`, `status_code`, `state` |
| Windows | start | `start`, `from`, `begin` |
| Windows | end | `end`, `to`, `until`, `finish` |
| Both | service | `service`, `monitor` |

- A header of checks needs a time, a location and a result, in any order. Any other column is ignored, unless it's the service.
- If a header has several headings from one row above, the earliest in that row is preferred, and the others are ignored unless they're results. So beside `probe`, the `region` is the location, and its probes have one vote.
- A header of windows begins with the start. Its end is the first column that's called one, or else the second column. The rest are the service and the note.

### Times

- A time is ISO 8601, or Unix seconds or milliseconds (10 or 13 digits), from 1970 to 2099. Days and months are UTC's, and a time with an offset is converted. A window has to end after it starts.
- A date alone means the midnight that starts it, so a date and its time of day go in one cell.
- A line whose time, start or end is a date alone, with or without `UTC`, is unreadable if any cell begins like `14:05`, or if a note or an ignored cell begins with a digit. That refuses harmless cells too, such as the note `2 disks`. Write the time in full, as `2026-03-09 00:00`, and they're read.

### A check's result

- A pass is `up`, `ok`, `pass`, `passed`, `success`, `true`, `1` or HTTP 200–399.
- A failure is `0`, `000`, HTTP 400–599, or a *word for failure*: `down`, `fail`, `failed`, `failure`, `error`, `timeout` or `false`.
- Under a header, a check with a word for failure in any result column is never a pass, even if two columns have the same heading. What the other results hold or leave off can't make it unreadable, unless a quote is left open. So `down` beside `200`, `ECONNRESET` or nothing is a failure. *Proved, once the line is split and its invisible characters are dropped: pasted/checks.stet.*
- Without such a word, the preferred result column decides.
- With no header, the third cell decides. But if that's a result or is empty, a word for failure other than `false` in the fourth cell makes the check a failure. Nothing else after the third cell is a result, nor is a cell whose quote is left open, so give such results a header.
- A check is unreadable if the cell that decides is neither a pass nor a failure.

### Locations and services

- Names that differ only in case, spacing or invisible characters are the same name.
- No service is listed twice, nor any location within one, with case ignored by Unicode's default rules. The checks have at most 20 services and 50 locations in all, and an unreadable line adds neither. *Proved: pasted/checks.stet, pasted/intake.stet.*
- A check is unreadable if it would go over one of those limits, if its location is missing, or if there's a column of services and its own is missing.
- If the windows have a column of services too, a window is for the service that it names, or for every service if it names none. One that names a service with no checks is unreadable. If the checks have no such column, a window's is just part of its note.
- A service gets exactly the windows that were read as its own, or as every service's. *Proved: rules/history.stet.*
- Each service is judged alone, so its figures are what they'd be if only its own lines had been pasted.

### Unreadable lines

- The page explains a field's first four unreadable lines, and loading skips them only by a button that says so.
- The page and the copied report then say how many lines of checks and of windows were left out of what's loaded, whatever is selected, chosen or being edited.
- A header that names services can't be skipped, or the lines below it could be read as the wrong service's. So if an unreadable line has no time in it, and a cell that's just `service` or `monitor`, nothing can be loaded until it's corrected or removed. That holds even if its quotes are out of place, or if it takes another separator to find that cell, so long as that one gives at least as many cells. The page lists up to four such lines, however many others are unreadable.
- A repeat of the header in use can be skipped, and so can a header with no such cell.

### How each second is judged

Under **Rules**, you set the *quorum* of locations that must agree, the minutes that a check counts for, the minutes between flickers to join, and the target. They begin as 2, 10, 15 and 99.9%, and all the services share them. The list of quorums goes up to the most locations that a chosen service has, and both kinds of minutes go up to a week. A long setting for a check turns real gaps into uptime, so the copied report gives the settings.

- A check counts from its own second until that location's next check, or until it's too old. If a location passes and fails in the same second, the failure stands, whichever was given first. *Proved: rules/history.stet.*
- A second in a window is **maintenance**. Any other is **down** if a quorum is failing, or else **up** if any location is passing, or else **unknown**. So an outage that outlasts a window is charged for the part outside it. *Proved: rules/timeline.stet.*
- Time without checks never counts as up, and a period that no check counts for has no time up or down. *Proved: rules/timeline.stet, rules/proofs/report.stet.*
- If a service has fewer locations than the quorum, all of its own are enough. *Proved: policy.stet.*
- A retired or misspelled location still counts among a service's own.
- An unknown second in which a location is failing is **unconfirmed**, and no other second is. *Proved: rules/timeline.stet.*

### Outages and incidents

- An outage is an unbroken stretch in which a quorum is failing. *Proved: rules/timeline.stet.*
- Each outage is in exactly one incident. The gaps inside an incident are no longer than the limit for flickers, and those between incidents are longer. The limit changes no time up, down, in maintenance or unknown, so those gaps aren't downtime. *Proved: rules/incidents.stet, rules/proofs/report.stet.*
- A report lists exactly the incidents that have an outage in its period, in order. Each is charged for its seconds that are down in the period, and the charges add up to the period's downtime. For one service, the rest of its outages' time in the period is maintenance. *Proved: rules/ledger.stet, rules/report.stet, rules/proofs/report.stet.*
- The longest incident is the one that's charged most, and the earliest of a tie. There is one whenever a second of the period is down. *Proved: rules/report.stet, rules/proofs/report.stet.*
- The table of incidents also gives each one's time from start to end.

### A period's figures

- Every second of a period is exactly one of up, down, maintenance or unknown. Those four totals add up to its length. Each of them, and the unconfirmed time, equals a count made second by second. *Proved: rules/tally.stet, rules/report.stet.*
- Availability is up ÷ (up + down), so unknown time counts neither for the service nor against it. Two more figures count the unknown time as down, and just the unconfirmed time. All three are rounded down to a thousandth of a percent, so any downtime keeps them below 100%. *Proved: rules/tally.stet, rules/report.stet.*
- The summary and the copied report give the figure for unknown time beside the availability. If there's unconfirmed time, they say how much and give its figure too, even under "Not measured".
- A period **misses** its target if its availability is lower. It **meets** it only if it still would with its unconfirmed time counted as down, and otherwise it **may miss** it. With no time up or down, it's **not measured**. *Proved: rules/report.stet, rules/proofs/report.stet.*
- The summary's badge says which, and the copied report warns of a period that may miss.
- The budget is the downtime that the target allows, as a share of the time up or down, rounded down. So unknown time and maintenance earn none, and a month that's half over has half its budget. It's overspent exactly when the availability misses the target. *Proved: rules/tally.stet.*
- The budget line has the budget less the downtime so far, across the whole period. If it's overspent, it "ran out" at the first second of downtime that it didn't cover. *Proved: rules/report.stet.*
- The *whole history* spans every service's checks, from the first to the last. *Proved: rules/history.stet.*
- That span is rounded out to whole minutes, or to whole days if it's over a week. So if the last check failed, the rest of its downtime is in a longer period, but not in the whole history.

### Several services together

**How it works**, on the page, has an example. Alone, its api has 80.000% and its web has 70.000%, and together they have 44.000%.

- A table lists every service in order of first appearance, with its own figures for the selected period. Tick one or more, or press **Only** to choose one alone. The rest of the page is about those chosen, except for the counts at its top. Choosing changes neither the period nor the zoom.
- At least one service is always chosen. The choice is exactly yours, unless one of its services is missing, and then it's all of them. *Proved: choice.stet.*
- Together, a second is down if any service is down. Otherwise it's unknown if any is unknown, and otherwise maintenance if any is in maintenance, so it's up only if all are up. An unknown second is unconfirmed if it is for any of them. Their outage is an unbroken stretch in which any of them has one. *Proved: rules/timeline.stet.*
- So they never look better than any one of them. For the same period, they have no more time up, no less time down and no higher availability. *Proved: rules/proofs/together.stet.*
- An outage's seconds that aren't down are listed as "In maintenance", even those that are unknown in the totals because another service wasn't being checked.
- The ruler, the table of incidents and the explanation of a second have services in place of locations.
- The copied report names the chosen services and no others. With several, it has the combined figures and then a line for each.

### Targets

You can give any service in the table an **Own target**, whether or not it's chosen. In that example, api meets an own target of 75, and web misses one.

- A target is from 0 to 100, with up to three decimals after a point or a comma, in every language. Anything else is refused with a message, and the earlier target stands. Emptying an own target removes it, but the one under Rules can't be empty.
- A report on one service uses its own target, if it has one. Every other report uses the target under Rules, including one on a service with no name, such as the sample's. An own target belongs to a name in any case, and setting or removing it changes no other's. *Proved: targets.stet.*
- So an own target decides a service's badge and budget in the table, and its line in the copied report. With that service chosen alone, it also decides the summary, the budget line, the copied report and which bars' figures are red, and a note under Rules says so. Its figures are then just as if that target had been typed under Rules.
- No target changes an availability, an incident, or the time up, down, in maintenance, unknown or unconfirmed. *Proved: rules/proofs/report.stet.*
- Services together never get "Meets" while one of them misses or may miss its own target. If they'd otherwise meet theirs, they get "A service misses" if one does, or else "A service may miss". *Proved: rules/conclusion.stet, rules/proofs/together.stet.*
- The copied report then has a warning that names each such service. Their budget and their bars still follow the target under Rules.

### The ruler

- Zoom with the wheel, a pinch or a double click, or by clicking an incident. Drag the tape to pan, and press `?` for a list of the keys.
- To see why a second was judged as it was, point at a row, or begin the selection there and open **Explain its first second**.
- The bars enlarge their small parts, by a cube root, so that minutes show in a month. The rows under them are to scale, except that a mark is at least a few pixels wide, and marks less than a pixel apart run together.

### What's saved

- The page's code makes no network request. That doesn't cover style sheets or Stet's own runtime. *Proved: app.stet.*
- Loading saves your results in place of the earlier ones, and loading the sample keeps them. There's no way to correct, add to or copy out more than 100 KB of text, so keep your own files. The browser asks before you leave text that this tab hasn't saved.
- Saved results are removed only after you confirm. They're replaced without asking only if this tab has seen them, which is the usual case, or if they can't be fetched and the page has no note of saving any. *Proved, apart from which question is asked and what the tab remembers: app.stet, state/saving.stet.*
- Saved results are read afresh each time the page opens, by today's rules, and a line that has become unreadable is counted as skipped. If they can no longer be loaded, the page says so and shows the sample, and **Open your results** still has their text.
- The settings under Rules and the own targets outlast a reload, and are the same in every tab. Own targets also outlast **Reset**, and loading other results, even ones that lack their service.
- Loading chooses all the services, and a reload keeps the choice. Each tab has its own, and a new tab starts with the latest.
- **Forget my results** removes the results and every own target, and is offered while there are any of either.

### Size

- A file or a paste that would take the two fields together past 250,000,000 bytes is refused, before anything is read or replaced. It counts at its own size, line endings and all, in place of the text that it would replace. Typing isn't refused, and nor are results that are already saved.
- Apart from the saved results, no file that's over that size by itself is ever read as text. *Proved: app.stet.*

## Known limits

These bugs remain:

- **Turkish names that differ only in case are two names,** as with `İzmir` and `izmir`, or `Diyarbakır` and `DIYARBAKIR`. A location that's split like that can hide an outage, so spell it one way.
- **A reload chooses all the services if a chosen one's name has changed case.** That happens if you choose `api`, and another tab then saves results that call it `API`.
- **After another tab replaces the saved results, a reload loses this tab's without asking,** though they may be the only copy.
- **Two tabs that save at the same instant can miss each other,** and then neither asks before it replaces the other's results.
- **With forced colors, as in a high contrast theme, the ruler's bars and rows are blank.** The figures and the budget line still show.
- **The card that explains a second spills over the ruler** if there are many locations. It does from 8 locations in a window of 1366 × 768, and from fewer in a lower one.
- **Checks that are two seconds apart or less never zoom to single probes,** since the zoom stops at ten minutes.
- **Near the limit on size, reading the text can freeze the page for a minute,** and so can each reload.

The page also misreads these, and gives no warning:

- **A column whose heading isn't in the table is ignored.** So `service_name` merges the services, `outcome` loses its failures, and a window's `services` is only a note. So is a window's service with no header.
- **Beside the preferred result, only a word for failure counts.** `200,unhealthy` under `status_code,state` is a pass, and so is `success,503` under `status,status_code`.
- **The lines below a skipped header are read as those above it are,** even if it puts their columns in another order.
- **A separator in a message can still shift the columns,** if the line also leaves off its last cells, and so is no longer than the header.
- **A date alone can still lose its time of day,** and mean midnight. That happens if the time doesn't begin its cell with a digit, as with `noon`, `at 22.00` or `T2200`, or if it has no colon and is in a column that's read, such as the location's.
- **If exports are joined with no line break, the next check can become part of a message.** That happens when the first export's last line ends in a message, and the check is then lost.

## Working on it

    stet test            # some of the page tests need Chromium
    stet test --scripts  # also runs test/, which needs Python 3
    stet prove

test/size_limit.py tries the limit on size in the built page. slow/largest_file.py loads and reloads a file of exactly that size, and is run by hand.

The code is in site/src/:

- **pasted/** reads the text. checks.stet and windows.stet are its two ways in, and results.stet tells a pass from a failure.
- **rules/** has the judging and the sums. Start at track.stet, since the rest is built on it. A History of checks is judged into a Timeline, and `together` makes one Timeline of several. A Ledger adds its incidents, a Report covers one period of that, and a Conclusion is what the badge says. model.tests has the slow model.
- **state/** has the page's vars. The text in the fields is the `draft`, which `saving` keeps and `loading` turns into `evidence`. `findings` judges each service, and `selection` reports on a period.
- **views/** draws them, and statement.stet writes the copied report.
- **testing/** has the helpers that tests share. Each test is in the .tests file of the module that has its rule.

Spec functions, claims and the slow model repeat some of the code on purpose, so that one slip can't change both. Don't merge them.

The page uses Stet's look, data_table, code_view, gestures, uploads, icons, dialog, toasts, tooltips, shortcuts and floating. It leaves out these parts:

- **zoomable** enlarges a finished picture in both directions. The ruler zooms only time, some 50,000 times, and is redrawn in new units as it goes.
- **range_slider** has a fixed range, and a selection has to be made at any zoom.
- **combobox** and **menus** aren't needed for a short list of periods, which a plain select handles.
- **data_table's own checkboxes** keep a selection that can be empty and is lost in a reload, so the table of services draws its own.
- **data_table's grid** edits cells with a spreadsheet's cursor, which would take over the keys of the table's buttons and checkboxes. An own target is a plain field.
- **panes** fill a fixed frame, and this page scrolls.
