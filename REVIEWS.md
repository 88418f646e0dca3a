# Reviews

## 2027-01-07, at ef4589b
The plant below is in America/Chicago, with shifts at 06:00, 14:00 and 22:00. What needed a set date or a slow database was tried on the tests' simulated clock and network, and the rest on the built server and Postgres.

### Bugs
**1. After a change of schedule, the regulator's sheet says that an order ended while the crew was still being told to pump it.**
- Input: at 10:00 on 18 January 2027, a supervisor orders `{"rate": 1200, "hours": 3}`. At 12:55, `GET /wasting-orders/current` shows it in force. At 12:56 the server restarts with `SHIFTS=day=03:00,evening=11:00,night=19:00`.
- Right answer: it ended at the restart, and no earlier than 12:55. README.md promised that "the sheet gives each order the expiry that the crew was shown". NOTES.md lets a new schedule end an order sooner, but nobody worked an 11:00 shift change that day.
- What it did: `expires_at` became 11:00, and the CSV says "It runs until 2027-01-18T11:00:00-06:00, or the next order. A new schedule brought that forward from 2027-01-18T13:00:00-06:00." So a batch that was in force for nearly three hours (147 m3) is on the record for one (50 m3). Nothing on the sheet says when the schedule changed, and the record can't be corrected. The built server does the same.

**2. An operator's reading or voiding that arrives in time, as the 7th ends, can be refused as too late.** This is minor, since the operator is told and a supervisor can do it.
- Input: at 23:59:59 on 7 February 2027, an operator sends four readings at once, all taken on 31 January, and each database statement takes 50 ms.
- Right answer: 201 for all four. NOTES.md says that a request counts as done when the whole of it arrived, so "one that arrives as the 7th ends is in time, even if it's saved just after midnight". It also says that the arrival is the time of entry that the sheet shows.
- What it did: two got 201, and two got 403 `too_late`. The two that were saved show times of entry 0.6 s apart. With 500 ms a statement, one reading and one voiding sent at 23:59:59 both got `too_late`.

### For the owner to decide
Each of these was tried. All but the last two follow from README.md or NOTES.md, but could hurt someone.
- **Should a batch run on past a shift change?** This is the open question in NOTES.md. An order at 12:28 for 2 hours got 201 with `hours` of 2, and an expiry of 14:00. Only `expires_at` tells the supervisor that the last 28 minutes won't be pumped.
- **Should an index use solids from just across midnight?** Solids of 2,000 were entered at 08:00. At 00:20 that night, a 30-minute settled volume of 300 and solids of 3,000 were entered together, with no `taken_at`. The settled volume went under 23:50, and got an index of 150 from the morning's solids, where its own would give 100.
- **Should the week's age warn of days with no waste flow?** One day of 700 m3/d and six blank days give 1.8 days. With zeros recorded for the six, it's 12.5. The JSON has `days_read`, but the CSV doesn't say how many days were read.
- **Should a start that fails be able to end an order?** A second copy with a mistyped `SHIFTS` failed because its port was in use. The running server's order still expired at the mistyped time.
- **Should a month close to supervisors too?** In January, a supervisor's reading for 15 October was accepted, and changed October's sheet.
- **Should a batch be safe from a retry after a day?** The same `idempotency-key` 25 hours later issued a second batch, and put it in force.
- **Should a finished batch stay finished if the server's clock is set back?** One that had expired at 11:00 was in force again when the clock went from 11:05 to 10:50.
- **Should two names that look alike be refused?** `oli` and `оli`, with a Cyrillic о, can both have accounts, and a sheet shows only the name. Only a manager can add them.

### What was tried, and was right
- 2,200 random readings over 98 days, with zeros, ties, voidings and the autumn clock change, beside a separate model in exact fractions. Shifts, figures, indexes, and day and week ages agreed, in the trend, the day's sheet, the route for one index and the CSV's ages.
- The edges and odd spellings of `hours`, `rate` and `taken_at`, misspelled and repeated fields, and the ends of the calendar. Formulas, line breaks and control characters in a voiding's reason.
- A stranger, an operator's order, and managers acting on themselves, their equals and those above them.
- 40 callers at once, mixing readings, orders, targets and downloads. Ten copies of one order under one key, and that key from other people. 1,200 keyed readings through four kills, each saved once.
- test/full_size.py, where the slowest reply was the 92-day trend, at 4.6 s.
