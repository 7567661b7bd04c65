# Uptime History Ruler

A page that turns checks from several locations into outages, availability and a downtime budget. It zooms from monthly bars down to single probes, unless they're only a second or two apart. It has no server, and what you paste stays in your browser. "Known limits", below, has the bugs that remain.

It's written in Stet, whose pages are experimental, and it has only been tried in Chromium.

    stet run --watch     # serves the page, and needs Node 22.15 or later
    stet test            # some of the page tests need Chromium
    stet test --scripts  # also runs test/, which needs Python 3. slow/ is run by hand
    stet prove

## Using it

It opens on a sample year. Look for the migration that overran in March, the flickers in April and the days in May when nobody was checking.

- **Select** a period by clicking or dragging the bars, from the list, or by typing its ends. The figures, the budget line and the incidents follow, and **Copy the report** gives them as text.
- **Zoom** with the wheel, a pinch or a double click, or by clicking an incident. Drag the tape to pan. Point at a row to see why that second was judged as it was, or begin the selection there and open **Explain its first second**. `?` lists the keys.
- **Set the rules:** how many locations must agree, how long a check counts for, how close flickers must be to join, and the target. In every language, the target takes just what an own target does, except that it can't be empty.
- **Paste your results,** or open one file. Commas, tabs, semicolons and bars all work. They're saved when you load them. The two fields together can have at most 250,000,000 bytes.

      2026-03-09 14:20, Oslo, down                  a check: time, location, result
      2026-03-09 14:15, 2026-03-09 14:24, Deploy    a window: start, end, optional note

A time is ISO 8601, or Unix seconds or milliseconds (10 or 13 digits), from 1970 to 2099. A date alone means the midnight that starts it. A pass is `up`, `ok`, `pass`, `passed`, `success`, `true`, `1` or HTTP 200–399. A failure is `down`, `fail`, `failed`, `failure`, `error`, `timeout`, `false`, `0`, `000` or HTTP 400–599. With a header such as `status,region,timestamp`, the columns can be in any order. If it names several results, even by the same heading, a word for failure in any of them stands, whatever the others hold or leave off. So `down` beside `200`, `ECONNRESET` or nothing is a failure. Numbers aren't words, and without such a word the preferred column decides. Without a header, a fourth cell that's just `down`, `fail`, `failed`, `failure`, `error` or `timeout`, in any case, makes the check a failure, if the third is a result or is empty. Anything else after the third cell is ignored as a result, including `false`, numbers and a cell whose quote is left open, so give such results a header.

A date and its time of day go in one cell. In both fields, a line whose time, start or end is a date alone, with or without `UTC`, is unreadable if any cell begins like `14:05`, or if a note or an ignored cell begins with a digit. That rule has limits:

- It refuses harmless cells too, such as the note `2 disks` or a latency of `120`. Write the time in full, as `2026-03-09 00:00`, and they're read.
- It misses a time of day that doesn't begin its cell with a digit, such as `noon`, `at 22.00` or `T2200`, and one with no colon in a column that's read, such as the location's. The date then means midnight, with no warning.

Names that differ only in case, spacing or invisible characters are one location, apart from Turkish `İ` and `ı`. In headings and results too, surrounding spaces of any kind and invisible characters count for nothing.

Each line stands alone, so that a stray quote swallows nothing. If a quote is left open, a check is still read when its time, its location and every result column come before that cell. The rest of such a message is usually unreadable, and has to be skipped. A window with a quote left open is unreadable.

A separator in a message moves the later cells along, unless the message is in quotes. So if a header has a note or an ignored column before a column that's read, a line with more cells than the header is unreadable, even if they're empty. Under any other header, extra cells are ignored, or are part of a window's note. A line that also leaves off its last cells may be no longer than the header, and then the shift isn't noticed.

Each paste has one separator, which is the one that reads the most of its first lines. In both fields, a line of only commas, semicolons, bars and white space is blank.

### Headers

Only the first line that isn't blank can be a header, and only if it has no time in it. A heading has to be exactly one of these, in any case, so `Time (UTC)` and `start_time` aren't:

| Field | Column | Headings |
|-|-|-|
| Checks | time | `timestamp`, `datetime`, `checked_at`, `time`, `date` |
| Checks | location | `location`, `region`, `probe`, `site`, `source` |
| Checks | result | `result`, `success`, `status`, `status_code`, `state` |
| Windows | start | `start`, `from`, `begin` |
| Windows | end | `end`, `to`, `until`, `finish` |
| Both | service | `service`, `monitor` |

A header of checks needs a time, a location and a result. If it has several headings from one row above, the earliest in that row is preferred, and any other column is ignored unless it's a result. A header of windows begins with the start. Its end is the first column that's called one, or else the second column, and the rest are the service and the note.

**A header that names services can't be skipped.** In either field, if an unreadable line has no time in it, and a cell that's just `service` or `monitor`, nothing can be loaded until it's corrected or removed. That holds even if its quotes are out of place, or if it takes another separator to find that cell, so long as that one gives at least as many cells. The page lists up to four such lines, however many others are unreadable. A repeat of the header in use can be skipped, and so can a header with no such cell.

## Several services

Under a header, a column called `service`, or failing that `monitor`, names each check's service. Try these checks and this window:

    time,service,location,result
    2026-03-09 14:00,api,Oslo,up
    2026-03-09 14:00,web,Oslo,up
    2026-03-09 14:10,api,Oslo,down
    2026-03-09 14:10,web,Oslo,up
    2026-03-09 14:20,api,Oslo,up
    2026-03-09 14:20,web,Oslo,down
    2026-03-09 14:29,web,Oslo,up

    start,end,service,note
    2026-03-09 14:10,2026-03-09 14:15,api,Deploy

Alone, api has 80.000% and web has 70.000%. Together they have 44.000%.

- **Reading.** Service names are compared as location names are. A check is unreadable if its service is missing, isn't before an open quote, or would be the 21st. The limit of 50 locations covers the whole paste, and an unreadable line counts toward neither limit.
- **Windows.** If their header has that column too, a window excuses only the service that it names, or every service if it names none. One that names a service with no checks is unreadable. If the checks have no such column, a window's is just part of its note.
- **Each service is judged alone,** from its own checks and windows, so its figures are what they'd be if only those had been pasted. The rules are shared, but the quorum is lowered for a service with too few locations. The list of quorums goes up to the most locations that a chosen service has.
- **Choosing.** A table lists every service in order of first appearance, with its own figures for the selected period. Tick one or more, or press **Only** to choose one alone. The rest of the page is about those chosen, except for the counts at its top. Choosing changes neither the period nor the zoom, and the whole history spans every service's checks.
- **Loading chooses all, and a reload keeps the choice.** Each tab has its own, and a new tab starts with the latest. If the saved results lack a service that was chosen, or now write it in another case, all are chosen.
- **With several chosen, a second is down if any is down.** Otherwise it's unknown if any is unknown, and otherwise maintenance if any is in maintenance. So it's up only if all are up. An unknown second is unconfirmed if it is for any of them.
- **Their outage is an unbroken stretch in which any of them has one.** An incident is charged for its outages' seconds that are down. The rest are "In maintenance", even those that are unknown in the totals because another service wasn't being checked. The ruler, the incident table and the explanation of a second have services in place of locations.
- **Together they never look better than any one of them.** They have no more time up, no less time down and no higher availability, and never say "Meets" while one says "Misses" or "May miss", even of its own target.
- **The copied report names the chosen services and no others.** With several, it has the combined figures and then a line for each. It counts all skipped lines, whatever is chosen.

## A service's own target

In the table of services, type a percentage under **Own target**, whether or not that service is chosen. In the example above, api meets an own target of 75, and web misses one of 75.

- **It's from 0 to 100, with up to three decimals,** after a point or a comma. Anything else is refused with a message, and the earlier target stands. Emptying the field removes it, and a service that has none follows the target under Rules.
- **It decides the service's badge and budget in the table, and its line in the copied report.** With that service chosen alone, it also decides the summary, the budget line, the copied report and which bars' figures are red, and a note under Rules says so. So a service's figures are what they'd be if only its own lines had been pasted, and its target had been typed under Rules.
- **No target changes an availability, an incident, or the time up, down, in maintenance or unknown.**
- **Several services together are measured against the target under Rules.** If they meet that while one of them misses or may miss its own, they still don't say "Meets". The badge says "A service misses" or "A service may miss", and the copied report has a warning that names it. Their budget and their bars still follow the target under Rules.
- **It belongs to the service's name,** compared as usual, and is the same in every tab. It outlasts a reload, **Reset**, and loading other results, even ones that lack that service. **Forget my results** removes them all, and is offered while there are any.
- **Results that name no service, and the sample,** always follow the target under Rules.

## Rules that the spec doesn't give

- **The time between joined flickers isn't downtime.** Joining changes the number of incidents, and never the availability.
- **Unknown time counts neither for the service nor against it.** Availability is up ÷ (up + down), and beside it is what that would be if all the unknown time was down.
- **A second in which too few locations are failing, and none is passing, is unknown.** An outage takes agreement, so a retired or misspelled location still counts toward the quorum.
- **An unknown second in which a location is failing is *unconfirmed*.** It's part of the unknown time, and maintenance is never unconfirmed. If the selection has any, the summary and the copied report say how much, and give up ÷ (up + down + unconfirmed), even under "Not measured". If the availability meets the target and that figure doesn't, both say "May miss".
- **Unknown time and maintenance earn no budget,** since that would treat them as up. So a month that's half over has half its budget.
- **A pass vouches for the service for as long as the team chooses,** up to a week, and the copied report says how long. A long setting turns real gaps in the checks into uptime.
- **The whole history ends with the last check's minute or day.** If that check failed, the rest of its downtime is in a longer period, but not in the whole history.
- **The longest incident is the one with the most downtime charged inside the selection,** and the earliest of a tie. The table also gives each one's time from start to end.
- **Days and months are UTC's.** A pasted time with an offset is converted.
- **Under a header with both `region` and `probe`, the region is the location,** and its probes have one vote.
- **Figures from results with skipped lines always say so.** The page and the copied report give how many lines of checks and of windows were left out of what's loaded, whatever is selected or being edited.
- **Saved results are read afresh each time the page opens,** by today's rules. A line that has become unreadable is left out, and counted as skipped. If they can no longer be loaded, the page says so and shows the sample, and **Open your results** still has their text.
- **A file or a paste that would take the two fields past 250,000,000 bytes is refused,** before anything is read or replaced. It counts at its own size, line endings and all, in place of the text that it would replace. Typing isn't refused, and nor are results that are already saved.
- **Loading replaces the saved results.** There's no way to correct, add to or copy out more than 100 KB of text, so keep your own files.

## Known limits

These bugs remain:

- **Turkish names that differ only in case are two names,** as with `İzmir` and `izmir`, or `Diyarbakır` and `DIYARBAKIR`. A location that's split like that can hide an outage, so spell it one way.
- **A reload chooses all the services if a chosen one's name has changed case.** That happens if you choose `api`, and another tab then saves results that call it `API`.
- **After another tab replaces the saved results, a reload loses this tab's without asking,** though they may be the only copy.
- **With forced colors, as in a high contrast theme, the ruler's bars and rows are blank.** The figures and the budget line still show.
- **The card that explains a second spills over the ruler** if there are many locations. It does from 8 locations in a window of 1366 × 768, and from fewer in a lower one.
- **Checks that are two seconds apart or less never zoom to single probes,** since the zoom stops at ten minutes.

The page also doesn't notice these, and gives no warning:

- **A column whose heading isn't listed above is ignored.** So `service_name` merges the services, `outcome` loses its failures, and a window's `services` is only a note. So is a window's service with no header.
- **Beside the preferred result, only a word for failure counts.** `200,unhealthy` under `status_code,state` is a pass, and so is `success,503` under `status,status_code`.
- **The lines below a skipped header are read as those above it are,** even if it puts their columns in another order.
- **If exports are joined with no line break, the next check can become part of a message.** That happens when the first export's last line ends in one, and the check is then lost.

Near the limit on size, reading the text can freeze the page for a minute, and so can each reload.

## The rules, and what's proved

### Proved

These hold for every input, unless the code panics, as it would on a sum too large for 64 bits. The files in brackets have the claims, and are in site/src/rules/ unless a path is given.

The proofs of the figures begin with checks and windows that have been read, and end with a report. Passing on your choices and showing the answers are only tested. So is reading each line rightly, apart from what's under "For what you paste".

For one service:

- **Time without checks never counts as up.** Behind each second that's up is a check that passed, and that wasn't yet too old. A period that no check counts for has no time up or down (timeline.stet, proofs/report.stet).
- **A check counts from its own second** until that location's next check, or until it's too old. If a location passes and fails in the same second, the failure stands, whichever was given first (history.stet).
- **An outage that outlasts a window is charged for the part outside it.** A second in a window is maintenance. Any other is down if enough locations are failing, or else up if any is passing, or else unknown (timeline.stet).
- **An outage is an unbroken stretch in which enough locations are failing.** If a service has fewer locations than the rules ask for, all of its own are enough (timeline.stet, site/src/policy.stet).
- **A second is unconfirmed exactly when it's unknown and a location is failing** (timeline.stet).
- **A service gets exactly the windows that were read as its own, or as every service's** (history.stet).

For any report, on one service or several:

- **Every second of a selection is exactly one of up, down, maintenance or unknown.** Those four totals add up to its length. Each of them, and the unconfirmed time, equals a count made second by second (tally.stet, report.stet).
- **Flickers are joined, and nothing else is.** Each outage is in exactly one incident. The gaps inside an incident are no longer than the limit, and those between incidents are longer. The limit changes none of the four totals (incidents.stet, proofs/report.stet).
- **A report lists exactly the incidents that have an outage in its period,** in order. Each is charged for its seconds that are down in the period, and the charges add up to the period's downtime. For one service, the rest of its outages' time in the period is maintenance (ledger.stet, report.stet, proofs/report.stet).
- **The longest incident is the one that's charged most,** and the earliest of a tie. There is one whenever a second of the period is down (report.stet, proofs/report.stet).
- **Availability is rounded down,** to a thousandth of a percent, so any downtime keeps it below 100%. The figures that count unknown or unconfirmed time as down are rounded down too (tally.stet, report.stet).
- **A period meets its target only if it would with its unconfirmed time counted as down.** It misses if its availability is below the target, and "may miss" if the unconfirmed time decides. With no time up or down, it's not measured (report.stet, proofs/report.stet).
- **The budget is the downtime that the target allows,** as a share of the time up or down, rounded down. It's overspent exactly when the availability misses the target (tally.stet).
- **The budget line shows the budget less the downtime so far,** across the whole period. If it's overspent, "It ran out" is the first second of downtime that it didn't cover (report.stet).
- **No target changes an availability, an incident, or the time up, down, in maintenance, unknown or unconfirmed** (proofs/report.stet).

For several services:

- **Together they're judged as "Several services" says.** So a second is up only if each has a recent check that passed, and their outage lasts while any of them has one (timeline.stet).
- **Together they never look better than any one of them.** For the same period, they have no more time up, no less time down and no higher availability (proofs/together.stet).
- **Together they never get "Meets" while one misses or may miss its target.** If they'd otherwise meet theirs, they get "A service misses" if one does, or else "A service may miss" (conclusion.stet, proofs/together.stet).
- **A report on one service uses its own target, if it has one.** Every other report uses the target under Rules. Setting or removing an own target changes no other service's (site/src/targets.stet).
- **At least one service is always chosen.** The choice is exactly yours, unless one of its services is missing, and then it's all of them. A name whose case has changed counts as missing (site/src/choice.stet).

For what you paste:

- **The reader counts every line.** Each is read, called unreadable, taken as the one header, or blank. A blank line has only commas, semicolons, bars and white space (site/src/pasted/).
- **Under a header, a check with a word for failure in any result column is never a pass.** Nor can its other results make it unreadable, unless a quote is left open. This is about one line's cells, once they're split. Splitting them, dropping their invisible characters, and the fourth cell with no header are only tested (site/src/pasted/checks.stet).
- **No file of over 250,000,000 bytes is ever read as text,** apart from the saved results. Counting a paste, and the two fields together, is only tested (site/src/app.stet).
- **No service is listed twice, nor any location within one.** There are at most 20 services and 50 locations, and an unreadable line adds neither. Here and for own targets, case is ignored by Unicode's default rules, so Turkish `İzmir` and `izmir` count as two names (site/src/pasted/checks.stet).
- **Saved results are removed only after you confirm.** They're replaced without asking only if this tab has seen them, which is the usual case, or if they can't be fetched and the page has no note of saving any. That the right question is asked, and that the page remembers what it has seen and saved, are only tested (site/src/app.stet, site/src/state/loading.stet).
- **The page's code makes no network request.** That doesn't cover style sheets or Stet's own runtime (site/src/app.stet).

### Only tested

- **What a line is read as:** its separator, time, service, location and result, and whether it's a header or unreadable. A reader that refused every line would keep the claims above, so generated checks and windows have to read back, with each separator.
- **That a line isn't misread because of a separator in its message, a time of day in its own cell, or an invisible character.** Generated lines, with their columns in any order, have to be read as they were meant or be unreadable, within the limits given above.
- **That skipping a header never merges the services in its `service` or `monitor` column, or lets one's window excuse another.** Generated exports are joined, with slips in their headers, and whatever can be loaded has to be the right service's.
- **The limit on size.** test/size_limit.py opens and pastes just enough and a byte too much, in the built page. slow/largest_file.py loads and reloads a file of exactly that size.
- **That the reader gets all the text,** whatever its line endings. A file replaces a field's text only if you agree, and several files at once are refused.
- That spacing and invisible characters don't make a second location or service.
- **That a service's figures are what its own lines alone would give.** Generated pastes of several have to give each the same checks and windows as if they'd been split by hand. That each is then judged with its own quorum is tested on the page.
- **That a service with its own target has the figures of its lines alone with that target under Rules.** A page test compares the summary, the budget line, the incidents, the red bars and the copied report.
- What's typed as an own target is read exactly or refused, and each of the 100,001 targets reads back as its field shows it. The target under Rules takes the same entries, in several languages. Own targets outlast a reload, **Reset** and other results, are shared by tabs, and are forgotten with the results.
- That the copied report warns of a service that falls short of its own target, while together they meet theirs.
- That the copied report names only the chosen services, and that the choice outlasts a reload.
- **That the page passes the right values to the rules,** such as the chosen services, how each stands against its target, the selected period, the target, and minutes as seconds.
- **All that's written or drawn,** including the copied report, the calendar and the gestures.
- The first few unreadable lines are explained, and loading skips them only by a button that says so. Saved results skip any that have become unreadable since. The page and the copied report then count them, after a reload too.
- The whole history is rounded out to whole minutes, or to whole days if it's over a week. Finding its first and last checks is proved.
- The rules and the last results that were loaded outlast a reload. Loading the sample keeps them, and **Forget my results** removes the results. The browser asks before you leave text that this tab hasn't saved, but not if another tab has replaced what it did save.
- A tab notices that another has saved results, and asks before replacing them. It looks and then writes, so two tabs that save at the same instant can still miss each other.

In case a claim is itself wrong, rules/model.tests compares whole reports with a slow model, on generated services, alone and together, with up to four locations each and varied rules.

### Checked at run time

The ranges of the rules are checked as they're typed, and as they're read from storage. Any sum, index or span that the compiler can't show to be safe is checked as it's used, and panics if it isn't.

The bars enlarge their small parts, by a cube root, so that minutes show in a month. The rows under them are to scale, except that a mark is at least a few pixels wide, and marks less than a pixel apart run together.

## The code

In site/src/, rules/ has the judging and the sums, pasted/ reads text, state/ has the page's vars, and views/ draws them. Start at rules/track.stet, since the rest is built on it. A History of checks is judged into a Timeline, and `together` makes one Timeline of several. A Ledger adds its incidents, and a Report covers one period of that.

It uses Stet's look, data_table, code_view, gestures, uploads, icons, dialog, toasts, tooltips, shortcuts and floating. It leaves out these parts:

- **zoomable** enlarges a finished picture in both directions. The ruler zooms only time, some 50,000 times, and is redrawn in new units as it goes.
- **range_slider** has a fixed range, and a selection has to be made at any zoom.
- **combobox** and **menus** aren't needed for a short list of periods, which a plain select handles.
- **data_table's own checkboxes** keep a selection that can be empty and is lost in a reload, so the table of services draws its own.
- **data_table's grid** edits cells with a spreadsheet's cursor, which would take over the keys of the table's buttons and checkboxes. An own target is a plain field.
- **panes** fill a fixed frame, and this page scrolls.
