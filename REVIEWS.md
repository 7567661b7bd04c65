# Reviews

## 2027-01-08, of 0c188b2

I drove the built page in Chromium, and saw everything below there. Rules are the defaults, the period is the whole history, and History S is TICKET.md's.

**Tried, and found nothing wrong:** 60 random pastes with windows, rules, own targets and periods, against my own second-by-second count; 1,500 random clicks, keys and drags, on histories from 1970 to 2099; odd own targets and service names; a click straight after typing, at six widths; a full store; pastes over 100 KB; and 47,000 incidents. No proved figure was wrong, and nothing panicked. I also tried odd headers and cells, two tabs, German and French browsers, and 6.3 million checks.

### Bugs, worst first

**1. A time of day in its own cell is silently dropped unless it has a colon, so a window excuses the wrong hours.** Load these checks, with the window `2026-03-09,2026-03-10,22.00,02.00`:

    2026-03-09 10:00,Oslo,down
    2026-03-09 10:10,Oslo,up
    2026-03-10 10:00,Oslo,up

- Right: the window is refused, as it is with `22:00,02:00`. README.md says that a line with its date and time of day apart is refused. The morning's outage is outside the window, so it's 52.380%, "Misses 99.9%".
- Seen: no warning. The window covers all of 9 March, and it's 100%, "Meets 99.9%", with 0s down. `10pm,2am` and `2200,0200` do the same.
- Checks have it too. Under `Date,Time (UTC),Location,Result`, lines such as `2026-03-09,14.10,Oslo,down` all land on midnight.

**2. Under a header such as `Start time,End time,Service`, one service's window excuses them all.** Load History S, with these windows:

    Start time,End time,Service
    2026-03-09 14:10,2026-03-09 14:40,api

- Right: web keeps its outage, at 78.260%, "Misses 99.9%", as it does under `start,end,service`. README.md says that a header begins with `start`, and that a window excuses only the service that it names. Refusing the window would be fair too.
- Seen: only the header is called unreadable. After "Skip 1 line and load", web has 100%, "Meets 99.9%" and 0s down, and together they meet it too. The notice says only that a line of windows was left out. `start_time,end_time,service`, or a title above a good header, does the same.

**3. A failure is unreadable if it has no HTTP code, even beside `down`.** That's how a timeout is often logged, and curl writes `000` for one.

    time,location,status_code,state
    2026-03-09 14:00,Oslo,200,up
    2026-03-09 14:10,Oslo,,down
    2026-03-09 14:20,Oslo,200,up

- Right: 10m down, 52.380%, "Misses 99.9%", as with `0,down`. README.md says that a word for failure in any result column stands, and that without a header such a word in the fourth cell makes the check a failure.
- Seen: "Line 3: “” isn't a result like up, down or 503." The only way to load is to skip it, which gives 100%, "Meets 99.9%", with the notice of a skipped line. `000,down` does the same, as does `000,timeout` with no header.

**4. A no-break space beside `service` in the header silently merges the services.** Text that's copied from a web page can have one. Put U+00A0 after `service` here:

    time,service,location,result
    2026-03-09 14:00:00,api,Oslo,down
    2026-03-09 14:00:01,web,Oslo,up
    2026-03-09 14:09:00,api,Oslo,down
    2026-03-09 14:09:01,web,Oslo,up

- Right: two services, with 10m down and 0.000% together, as without that space. The column is called `service`, to anyone who reads it.
- Seen: no warning, and no table of services. web's passes end api's failures, which gives 2s down and 99.666%.

**5. If two result columns have the same name, a failure in the second counts as up.** Use bug 3's lines, with the header `time,location,status,Status` and `200,down` at 14:10.

- Right: 10m down and 52.380%. README.md says that `200` beside `down` is a failure.
- Seen: no warning, and 100%, "Meets 99.9%".

**6. In a German browser, five nines is refused under Rules, however it's usually written.** Type `99,999` or `99.999` as the target.

- Right: 99.999%, which is the only reading from 0 to 100.
- Seen: "That could be two numbers. Write 99999 or 99,9990", and the earlier target stands. The second of those works. The field itself opens with `99.900`, and refuses `99.950`. A French browser refuses `99,999` too.

**7. Turkish names that differ only in case are two locations, which hides an outage.**

    2026-03-09 14:00,İzmir,up
    2026-03-09 14:05,izmir,down
    2026-03-09 14:09,izmir,down

- Right: one location, 5m down and 50.000%, as with `Izmir`. README.md says that names that differ only in case are one location.
- Seen: two locations, and 100%, "Meets 99.9%". `Diyarbakır` and `DIYARBAKIR` do the same.

**8. A reload loses the choice if a service's name has changed case.** Load History S and press **Only** for api. In a second tab, load it with `API` for `api`. Reload the first.

- Right: API alone is chosen. It's the same service, so the saved results don't lack it.
- Seen: "Services together: API, web".

### For the owner to decide

README.md allows each of these, but they could hurt a user.

- **Should Forget warn of results that this tab hasn't seen?** After a second tab had saved newer results, **Forget my results** in the first removed them, with just its usual question. Loading would have warned.
- **Should loading ask before it replaces the saved results?** It doesn't in a tab that has seen them, and text over 100 KB can't be copied out first. Two tabs that loaded at the same instant, by script, weren't asked in any of 8 tries.
- **Should a window's service be honored, or refused, where it's now a note?** With no header, or with the column called `services`, api's window excuses web, with no warning. It also does if web's checks are pasted with no service column.
- **Should the page say which columns it ignores?** `service_name` merges services as in bug 4, `outcome` loses the `down` beside a `200`, and `timezone` leaves local times read as UTC.
- **Should a failure in figures stand, as one in words does?** `200,0` under `result,success` is a pass, and so is `success,503` under `status,status_code`.
- **Should a retired service leave the figures together?** Add one check from 1 February for a third service to History S. Each service has 66% or more, but together they have 0.000%, since no second is up for all three.
- **Should the whole history include all of a last failure?** Up at 14:00 and down at 14:10 gives 1m down and 90.909%. Until 15:00, it's 10m and 50.000%.
- **Should a pass count for a week?** At that setting, two passes six days apart give 100%, with no unknown time.
- **Should a line inside a quoted message be read as a check?** A failure whose message went on to `2026-03-09 14:12,Oslo,up,ok"` ended its own outage there, with no line skipped.
- **Should a service's line in the copied report give its unconfirmed time?** One whose only checks failed, short of its quorum, reads "not measured, 0s down". The report gives that time only for the services together.
- **Is a minute's wait acceptable for the largest teams?** A year of 20 services, checked every five minutes from three locations (230 MB), froze the page for 53 s as it was read, and took 52 s to reload. One service took about 5 s.
- **Is "A service misses" wanted?** TICKET.md measures services together against the target under Rules. With 50 there and 90 for web, History S from 14:00 until 15:00 has 54.545%, and that badge in place of "Meets 50%".
