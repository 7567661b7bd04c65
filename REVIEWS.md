# Reviews

These describe the page as it was when each was written. Bugs 1 to 6 and 9 to 11 have been fixed since, and README.md lists the others as known limits. The target under Rules now takes what an own target does, and the owner has settled the other questions as the page stands.

## 2027-01-08, of 0c188b2

I drove the built page in Chromium, and saw everything below there. Rules are the defaults, the period is the whole history, and History S is TICKET.md's.

**Tried, and found nothing wrong:** 60 random pastes with windows, rules, own targets and periods, against my own second-by-second count; 1,500 random clicks, keys and drags, on histories from 1970 to 2099; odd own targets and service names; a click straight after typing, at six widths; a full store; pastes over 100 KB; and 47,000 incidents. No proved figure was wrong, and nothing panicked. I also tried odd headers and cells, two tabs, German and French browsers, and 6.3 million checks.

### Bugs, worst first

**1. A time of day in its own cell is silently dropped unless it has a colon, so a window excuses the wrong hours.** Load these checks, with the window `2026-03-09,2026-03-10,22.00,02.00`:

    2026-03-09 10:00,Oslo,down
    2026-03-09 10:10,Oslo,up
    2026-03-10 10:00,Oslo,up

- Right: the window is refused, as it is with `22:00,02:00`. README.md says that a line with its date and time of day apart is refused. The morning's outage is outside the window, so it's 52.380%, "Misses 99.9%".
- Seen: no warning. The window covers all of 9 March, and it's 100%, "Meets 99.9%", with 0s down. `10pm,2am` and `2200,0200` do the same.
- Checks have it too. Under `Date,Time (UTC),Location,Result`, lines such as `2026-03-09,14.10,Oslo,down` all land on midnight.

**2. Under a header such as `Start time,End time,Service`, one service's window excuses them all.** Load History S, with these windows:

    Start time,End time,Service
    2026-03-09 14:10,2026-03-09 14:40,api

- Right: web keeps its outage, at 78.260%, "Misses 99.9%", as it does under `start,end,service`. README.md says that a header begins with `start`, and that a window excuses only the service that it names. Refusing the window would be fair too.
- Seen: only the header is called unreadable. After "Skip 1 line and load", web has 100%, "Meets 99.9%" and 0s down, and together they meet it too. The notice says only that a line of windows was left out. `start_time,end_time,service`, or a title above a good header, does the same.

**3. A failure is unreadable if it has no HTTP code, even beside `down`.** That's how a timeout is often logged, and curl writes `000` for one.

    time,location,status_code,state
    2026-03-09 14:00,Oslo,200,up
    2026-03-09 14:10,Oslo,,down
    2026-03-09 14:20,Oslo,200,up

- Right: 10m down, 52.380%, "Misses 99.9%", as with `0,down`. README.md says that a word for failure in any result column stands, and that without a header such a word in the fourth cell makes the check a failure.
- Seen: "Line 3: “” isn't a result like up, down or 503." The only way to load is to skip it, which gives 100%, "Meets 99.9%", with the notice of a skipped line. `000,down` does the same, as does `000,timeout` with no header.

**4. A no-break space beside `service` in the header silently merges the services.** Text that's copied from a web page can have one. Put U+00A0 after `service` here:

    time,service,location,result
    2026-03-09 14:00:00,api,Oslo,down
    2026-03-09 14:00:01,web,Oslo,up
    2026-03-09 14:09:00,api,Oslo,down
    2026-03-09 14:09:01,web,Oslo,up

- Right: two services, with 10m down and 0.000% together, as without that space. The column is called `service`, to anyone who reads it.
- Seen: no warning, and no table of services. web's passes end api's failures, which gives 2s down and 99.666%.

**5. If two result columns have the same name, a failure in the second counts as up.** Use bug 3's lines, with the header `time,location,status,Status` and `200,down` at 14:10.

- Right: 10m down and 52.380%. README.md says that `200` beside `down` is a failure.
- Seen: no warning, and 100%, "Meets 99.9%".

**6. In a German browser, five nines is refused under Rules, however it's usually written.** Type `99,999` or `99.999` as the target.

- Right: 99.999%, which is the only reading from 0 to 100.
- Seen: "That could be two numbers. Write 99999 or 99,9990", and the earlier target stands. The second of those works. The field itself opens with `99.900`, and refuses `99.950`. A French browser refuses `99,999` too.

**7. Turkish names that differ only in case are two locations, which hides an outage.**

    2026-03-09 14:00,İzmir,up
    2026-03-09 14:05,izmir,down
    2026-03-09 14:09,izmir,down

- Right: one location, 5m down and 50.000%, as with `Izmir`. README.md says that names that differ only in case are one location.
- Seen: two locations, and 100%, "Meets 99.9%". `Diyarbakır` and `DIYARBAKIR` do the same.

**8. A reload loses the choice if a service's name has changed case.** Load History S and press **Only** for api. In a second tab, load it with `API` for `api`. Reload the first.

- Right: API alone is chosen. It's the same service, so the saved results don't lack it.
- Seen: "Services together: API, web".

### For the owner to decide

README.md allows each of these, but they could hurt a user.

- **Should Forget warn of results that this tab hasn't seen?** After a second tab had saved newer results, **Forget my results** in the first removed them, with just its usual question. Loading would have warned.
- **Should loading ask before it replaces the saved results?** It doesn't in a tab that has seen them, and text over 100 KB can't be copied out first. Two tabs that loaded at the same instant, by script, weren't asked in any of 8 tries.
- **Should a window's service be honored, or refused, where it's now a note?** With no header, or with the column called `services`, api's window excuses web, with no warning. It also does if web's checks are pasted with no service column.
- **Should the page say which columns it ignores?** `service_name` merges services as in bug 4, `outcome` loses the `down` beside a `200`, and `timezone` leaves local times read as UTC.
- **Should a failure in figures stand, as one in words does?** `200,0` under `result,success` is a pass, and so is `success,503` under `status,status_code`.
- **Should a retired service leave the figures together?** Add one check from 1 February for a third service to History S. Each service has 66% or more, but together they have 0.000%, since no second is up for all three.
- **Should the whole history include all of a last failure?** Up at 14:00 and down at 14:10 gives 1m down and 90.909%. Until 15:00, it's 10m and 50.000%.
- **Should a pass count for a week?** At that setting, two passes six days apart give 100%, with no unknown time.
- **Should a line inside a quoted message be read as a check?** A failure whose message went on to `2026-03-09 14:12,Oslo,up,ok"` ended its own outage there, with no line skipped.
- **Should a service's line in the copied report give its unconfirmed time?** One whose only checks failed, short of its quorum, reads "not measured, 0s down". The report gives that time only for the services together.
- **Is a minute's wait acceptable for the largest teams?** A year of 20 services, checked every five minutes from three locations (230 MB), froze the page for 53 s as it was read, and took 52 s to reload. One service took about 5 s.
- **Is "A service misses" wanted?** TICKET.md measures services together against the target under Rules. With 50 there and 90 for web, History S from 14:00 until 15:00 has 54.545%, and that badge in place of "Meets 50%".

## 2027-01-08, of 59128b6

This is a second review of the same code, which looked where the first didn't. Its eight bugs are still open, so the numbers go on from there. I saw everything below in the built page in Chromium, with the same defaults and History S.

**Tried, and found nothing wrong:** taps, drags, a pinch and scrolling on an emulated touch screen; keys while a dialog is open; sorting the incidents, and going through them with `n` and `p`; undoing a paste; the print layout; a browser in another time zone; plain HTTP; odd offsets and a leap second; 50 locations; 7,300 windows; and changing rules and windows with 6.3 million checks loaded. With storage blocked, the rules and own targets still work. I didn't repeat the random comparison of the proved figures, and tried no other browser or real device.

### Bugs, worst first

**9. A comma in a message or a note shifts the later columns, and silently hides an outage.**

    time,location,status_code,message,state
    2026-03-09 14:00,Oslo,200,fine,up
    2026-03-09 14:10,Oslo,200,wanted ok, got err,down
    2026-03-09 14:20,Oslo,200,fine,up

- Right: 10m down and 52.380%, as when the message is in quotes, or else the line is called unreadable. It has more cells than its header, and README.md says that `200` beside `down` is a failure.
- Seen: no warning, and 100%, "Meets 99.9%". A quoted message with backslashes does the same: `"wanted \"ok\", got \"err\""`. So does `30,250,timeout` under `time,location,latency_ms,result`.
- Windows have it too. Load History S with `2026-03-09 14:10,2026-03-09 14:40,Disks, cables,,api` under `start,end,note,ticket,service`. api's window excuses web, which has 100% in place of 78.260%.

**10. If the checks' header isn't recognized, skipping it merges the services.** This is like bug 2, but in the checks.

    Time (UTC),Location,Result,Service
    2026-03-09 14:00:00,Oslo,down,api
    2026-03-09 14:00:01,Oslo,up,web
    2026-03-09 14:09:00,Oslo,down,api
    2026-03-09 14:09:01,Oslo,up,web

- Right: two services, with 10m down and 0.000% together, as with `time` for `Time (UTC)`. Refusing the checks would be fair too. Nobody would expect that skipping a header changes what the other lines mean.
- Seen: only "Line 1: “Time (UTC)” isn't a time…". After skipping it there's no table of services, and web's passes end api's failures: 2s down and 99.666%. The notice says only that a line was left out.
- A title or Excel's `sep=,` above a good header does the same. So does pasting this export, with a good header, below one that has no service column.

**11. A large year crashes the tab, and a larger one is read as empty.** Open a file for all of 2026, with a check each minute from four locations, in lines like `2026-01-01 00:00:00,checkout,Oslo,up` under History S's header.

- Right: the figures, or a message that the file is too large. It's well within 20 services and 50 locations, and README.md gives no other limit.
- Seen, with five services (10,512,000 checks, 363 MB): the page takes a minute or more to read it, and says that all of it has been read. **Load** then crashes the tab. It did so in both of two tries, the second with 22 GB free. The results that were saved before survive.
- Seen, with eight services (576 MB): after **Replace**, the checks that were in the field are gone. It's empty, with "0 checks from 0 locations" and no message.

**12. A reload loses the only copy of a tab's results without asking.** Load History S. Open a second tab, and load other results there. The first still has History S, which is no longer saved. Reload it.

- Right: the browser asks first. README.md says that it "asks before you leave text that isn't saved", and it does if the second tab's results are the unsaved ones, after **Keep them**.
- Seen: no question in either tab. The first comes back with the second's results, and History S is gone.

**13. In high contrast, the ruler is blank.** Open the sample with forced colors, which a Windows contrast theme turns on. I emulated them.

- Right: the bars and the rows can be seen. They're what SPEC.md is about.
- Seen: the tape and the text, but no bars, outages, windows, shading, overview or swatches. History S is the same, in a light theme. The figures and the budget line still show.

**14. The card that explains a second spills over the ruler.** In a window of 1366 × 768, load a check from each of 12 locations, and point at the Verdict row.

- Right: every location's line can be read.
- Seen: the card holds three. The other nine have no background, and are printed over the tape's labels and the bars. It begins to spill at 8 locations, and at 5 in a window that's 650 high.

**15. Frequent checks never zoom to single probes.** Load half an hour of checks from one location, two seconds apart, and zoom all the way in.

- Right: single probes, as SPEC.md says.
- Seen: the zoom stops at ten minutes, with no probe drawn and no word of why. Three seconds apart works. Five seconds apart works too, unless the export is pasted twice.

Two of the first review's bugs reach further than it says:

- **Bug 1:** the window `2026-03-09 UTC,2026-03-10 UTC,22:00,02:00` excuses the whole day too, although its times have colons.
- **Bug 4:** a no-break space after `down` makes `200,down` a pass, with no warning, whether or not there's a header. A zero-width space before `service` merges the services.

### For the owner to decide

- **Should an unknown word in a second result column be refused?** `200,unhealthy` under `status_code,state` is a pass, with no warning. So is a line that's cut short after its `200`.
- **Should one probe's pass end another's failure?** Under `time,region,probe,result`, one probe fails at 14:00 and 14:09, and another in its region passes a second after each. That's 2s down, but a failure in the same second would stand. Two monitors under `service,monitor` do the same.
- **Should two checks on one line be noticed?** If exports are joined with no line break, and the first ends in a message, the next check becomes part of that message. A failure vanished that way, with no line skipped.
- **Should a window's end be guessed?** Under `start,announced,end time`, the second column is the end, with no warning. A 30-minute window excused a day.
- **Should looking at the sample in one tab affect the others?** After it, a tab that had the team's results reloads to the sample. They can still be opened.
- **Should the field close in the middle of typing?** The key that takes it past 100 KB leaves only **Clear**, so the half-typed line can't be finished.
- **Should the target under Rules take what an own target does?** In an English browser it refuses `99,95`, with just "This isn't valid". An own target may have a comma.
