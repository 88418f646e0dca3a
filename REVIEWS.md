# Reviews

The three bugs below have been mended, and none of the questions is still open. The owner had zeros left out of the means of mixed liquor solids and waste solids, and settled the rest as built. NOTES.md and README.md have today's rules.

## 2027-01-07, at ef4589b
The plant below is in America/Chicago, with shifts at 06:00, 14:00 and 22:00. What needed a set date or a slow database was tried on the tests' simulated clock and network, and the rest on the built server and Postgres.

### Bugs
**1. After a change of schedule, the regulator's sheet says that an order ended while the crew was still being told to pump it.**
- Input: at 10:00 on 18 January 2027, a supervisor orders `{"rate": 1200, "hours": 3}`. At 12:55, `GET /wasting-orders/current` shows it in force. At 12:56 the server restarts with `SHIFTS=day=03:00,evening=11:00,night=19:00`.
- Right answer: it ended at the restart, and no earlier than 12:55. README.md promised that "the sheet gives each order the expiry that the crew was shown". NOTES.md lets a new schedule end an order sooner, but nobody worked an 11:00 shift change that day.
- What it did: `expires_at` became 11:00, and the CSV says "It runs until 2027-01-18T11:00:00-06:00, or the next order. A new schedule brought that forward from 2027-01-18T13:00:00-06:00." So a batch that was in force for nearly three hours (147 m3) is on the record for one (50 m3). Nothing on the sheet says when the schedule changed, and the record can't be corrected. The built server does the same.

**2. An operator's reading or voiding that arrives in time, as the 7th ends, can be refused as too late.** This is minor, since the operator is told and a supervisor can do it.
- Input: at 23:59:59 on 7 February 2027, an operator sends four readings at once, all taken on 31 January, and each database statement takes 50 ms.
- Right answer: 201 for all four. NOTES.md says that a request counts as done when the whole of it arrived, so "one that arrives as the 7th ends is in time, even if it's saved just after midnight". It also says that the arrival is the time of entry that the sheet shows.
- What it did: two got 201, and two got 403 `too_late`. The two that were saved show times of entry 0.6 s apart. With 500 ms a statement, one reading and one voiding sent at 23:59:59 both got `too_late`.

### For the owner to decide
Each of these was tried. All but the last two follow from README.md or NOTES.md, but could hurt someone.
- **Should a batch run on past a shift change?** This is the open question in NOTES.md. An order at 12:28 for 2 hours got 201 with `hours` of 2, and an expiry of 14:00. Only `expires_at` tells the supervisor that the last 28 minutes won't be pumped.
- **Should an index use solids from just across midnight?** Solids of 2,000 were entered at 08:00. At 00:20 that night, a 30-minute settled volume of 300 and solids of 3,000 were entered together, with no `taken_at`. The settled volume went under 23:50, and got an index of 150 from the morning's solids, where its own would give 100.
- **Should the week's age warn of days with no waste flow?** One day of 700 m3/d and six blank days give 1.8 days. With zeros recorded for the six, it's 12.5. The JSON has `days_read`, but the CSV doesn't say how many days were read.
- **Should a start that fails be able to end an order?** A second copy with a mistyped `SHIFTS` failed because its port was in use. The running server's order still expired at the mistyped time.
- **Should a month close to supervisors too?** In January, a supervisor's reading for 15 October was accepted, and changed October's sheet.
- **Should a batch be safe from a retry after a day?** The same `idempotency-key` 25 hours later issued a second batch, and put it in force.
- **Should a finished batch stay finished if the server's clock is set back?** One that had expired at 11:00 was in force again when the clock went from 11:05 to 10:50.
- **Should two names that look alike be refused?** `oli` and `оli`, with a Cyrillic о, can both have accounts, and a sheet shows only the name. Only a manager can add them.

### What was tried, and was right
- 2,200 random readings over 98 days, with zeros, ties, voidings and the autumn clock change, beside a separate model in exact fractions. Shifts, figures, indexes, and day and week ages agreed, in the trend, the day's sheet, the route for one index and the CSV's ages.
- The edges and odd spellings of `hours`, `rate` and `taken_at`, misspelled and repeated fields, and the ends of the calendar. Formulas, line breaks and control characters in a voiding's reason.
- A stranger, an operator's order, and managers acting on themselves, their equals and those above them.
- 40 callers at once, mixing readings, orders, targets and downloads. Ten copies of one order under one key, and that key from other people. 1,200 keyed readings through four kills, each saved once.
- test/full_size.py, where the slowest reply was the 92-day trend, at 4.6 s.

## 2027-01-07, second review, at c977434
The plant is the same. This review looked where the first didn't, and doesn't repeat its two bugs, which are still open.

### Bug
**3. A held-up order from the last shift replaces the next shift's order, and stays in force for that whole shift.**
- Input: one second before a shift change, sue orders `{"rate": 1200}`, and one of her request's first messages to the database is held up for 3 s. One second after the change, sam, the next supervisor, orders `{"rate": 0}` and gets 201.
- Right answer: sam's 0 is in force. Sue's order is refused, or ends with her shift. README.md says it's tested "that an order which is held up at the end of a shift doesn't replace the next shift's". NOTES.md says that a request counts as done when it arrived, and that the new crew has no order "until their supervisor issues one". It also says that the order saved last wins, but no owner would want that to overrule the next supervisor.
- What it did: sue got 201 a second after sam, with an `issued_at` in his shift and an `expires_at` eight hours on. `GET /wasting-orders/current` showed her 1,200 in force, which is 400 m3 where he had ordered none. Nothing tells him. This was on the built server, with a proxy in front of Postgres.
- **The test that's named for this passes while it happens.** In the scene of "an order that's held up while the next shift's is issued doesn't replace it" (src/orders.tests), the held-up order is the one left in force in all 24 cases. The test only asks that some order is in force.
- It doesn't take a second order. In simulation, with 500 ms a statement, an order sent at 13:59:59 was filed under the evening shift, and was in force until 22:00.
- It doesn't take a shift change. Sue ordered 12,000 by mistake, and it was held up for 1.5 s. A second later she ordered 120, and got 201. The 12,000 ended up in force, and on the record as the later order, in five tries of five.
- Targets do the same. A mistaken 1 replaced its correction to 10, in five tries of five. In the scene of "a target that's held up at midnight doesn't replace one that was set after it" (src/targets.tests), it does replace it, in all six cases.

### For the owner to decide
Each of these was tried on the built server. The ages and rates use the figures of README.md's "From readings to a wasting order", with a target of 10.
- **Should a day's batches add up?** README.md says to record a batch as its rate × hours / 24. If two shifts each do that for their own batch, the two readings of 56.32 are averaged. The regulator's age is then 18.2 days, where the 112.64 that was wasted gives 10.0.
- **Should waste solids count on a day when nothing was wasted?** A plant wastes 140 m3/d on weekdays. If the weekend crew records a 0 for the waste solids as well as for the flow, the suggested rate goes from 112.64 to 157.78, and the week's age from 11.1 to 14.9. The same sludge left in both cases.
- **Should mixed liquor solids of zero count toward the age?** An index refuses them, but one such reading beside a 2,500 took the day's age from 10.0 to 5.0.
- **Should a late entry go by the schedule that was worked?** A 5-minute settled volume from 12:00 two days earlier was filed under `day`. After a restart with a change at 11:00, the same sample's 30-minute reading was filed under `evening`.
- **Should a new time zone change the times on a closed month's sheet?** After a restart in America/New_York, a line on May's sheet kept its `day` of 31 May, but its `time` became 00:30 on 1 June.
- **Should a day have a limit that no number of accounts can pass?** With 6,400 30-minute settled volumes on one day, the day's sheet and the month's got 500 `over_cpu` on some tries. So did a trend over a day of 8,000 readings. It took 23 accounts to enter the 6,400, so no real crew should get there.
- **Should `GET /healthz` fail without the database?** It gave 200 while `GET /wasting-orders/current` gave 503.

### What was tried, and was right
- Odd names, passwords and account ids. `MANAGER_` settings with a name that's taken, or a short or missing password. Odd `SHIFTS`, zones, paths and queries.
- 500 keyed readings through two copies, while one's database connections were cut at random, each saved once. 400 without keys, where none was saved twice and each 201 was kept. An outage of the database, and recovery without a restart.
- Six callers at once, with readings and orders, and the database 5, 30 and 100 ms away. All were saved. At 100 ms, a 92-day trend ran out of time and said so.
- Ten years of 150 readings a day, a tenth of them aeration volumes. A day's sheet took under 1 s, a month's up to 5.5 s, and a 92-day trend up to 13 s.
- A month of full days, all void with the longest reasons, and a quarter of nothing but indexes. An order was saved in 2 s while eight people fetched that trend.
