# Notes

## Open questions about the spec
None.

## Rules that must always hold
1. The sludge volume index is one settled volume over one solids reading, rounded to the nearest whole number, and a half always goes up. If the solids are zero, it's refused.
2. On a day when no solids left the system, that day's own sludge age is unknown, and never a number. So is a week's, if that's true of all its seven days. Otherwise a week's age follows from its means, even if six days are `no_solids_left` and the seventh wasn't read.
3. A wasting order is in force from its issue until the next scheduled shift change, unless its `hours` run out first or a newer one replaces it, and never after. No two are in force at once.
4. Every reading falls in exactly one shift, even on the nights when the clocks change.
5. A reading, an order or a target that was accepted is never altered or lost, and is on exactly one month's sheet. An order or a target is never backdated.
6. Only people who are signed in see or record anything, and an operator can't issue an order or set a target.
7. From the 8th of the next month on, nothing that an operator does changes a month's sheet.
8. A refused reading or voiding leaves every sheet as it was.
9. No settled volume is accepted more than five minutes before its minutes have passed.
10. A suggested rate that reaches the target is within half a hundredth of the flow that gives exactly the target age on the figures shown with it.
11. Advice and targets never issue, change, extend or block an order.
12. Nothing filed under a later day changes a day's week or target, or an earlier month's sheet.
13. An order with `hours` is never in force once they have passed, even after a retry or a restart.
14. When an order's hours run out, the order that it replaced doesn't come back.
15. A zero for mixed liquor solids or waste solids never lowers a figure.
16. A new schedule never records an order as ending before a moment when it was shown in force.
17. An order or a target never replaces one that reached the server after it, and a held-up order is never in force on the next shift.
18. A batch ends at the shift change, even if it has hours left.

## Other rules
- A day is a calendar day in the plant's time zone, so a night shift's readings can be on two days' sheets.
- A reading's `taken_at` is when its sample was drawn, so all the readings of one settleometer test share it. If it's left out, it's now, less the `minutes` of a settled volume. It can't be before 1970, or over five minutes ahead.
- A value has at most two decimal places, and `minutes` is from 0 to 1,440.
- A day is full at 2,000 readings, counting those that are void. It then only takes them from people who have fewer than 200 on it.
- Each supervisor can issue 200 orders a day, and set 200 targets besides.
- A bad field gets its 400 before `too_late`, which comes before `day_full`, `already_void` and the refusal to void someone else's reading.
- A request counts as done when the whole of it arrived, by the server's clock, which is the time of entry or voiding that the sheet shows. So under rule 7, one that arrives as the 7th ends is in time, even if it's saved just after midnight.
- An order's time of issue, or a target's, is when it's worked out for saving, and not when it arrived. So a held-up batch's hours start then, and one that's held past midnight is filed under the new day.
- A bad field gets its 400 before `held_up`, which comes before `day_full`.
- A voided reading stays on the sheets with who voided it and why, and nothing is worked out from it. Voiding can't be undone, so enter the reading again.
- An index uses a 30-minute settled volume, and the mixed liquor solids that were sampled nearest to it on the same day. Of two that are equally near, the later entry is used. If the nearest is zero, the index is refused, and doesn't move on to the next.
- A day's figure for a flow or for solids is the mean of its readings, to two places, apart from the zeros that README.md says are left out.
- The sludge age takes the plant as one aeration system, and doesn't count the solids in the clarifiers. On a day with no effluent solids reading, only the waste is counted, and the sheet says so.
- The reason for an unknown age is `no_solids_left` if nothing was wasted and the effluent wasn't read. A mean waste flow under 0.005 m3/d rounds to zero, and so counts as nothing wasted.
- Apart from the effluent solids, a missing reading is never taken for a zero: the age is unknown, and names what's missing. Waste solids aren't needed on a day whose waste flow is zero, nor the influent flow on a day with no reading of the effluent solids. If the figures show that no solids left, that's the reason given, even if the mixed liquor solids or the aeration volume are missing too.
- If more is wasted than comes in, the effluent's flow is zero.
- A day's week is that day and the six before it. Its figures are the means of the day figures that exist, so a day counts once however often it was read, and a day with no figure doesn't count as a zero.
- A day's target is the last saved of those that are filed on or before it, whatever their times say. A target never expires.
- Advice that lacks several readings names the first of the mixed liquor solids, the aeration volume, the waste solids and the influent flow.
- The suggested rate is rounded before it's compared with the limit for a waste flow. A rate that rounds to 0 still reaches the target, unless the effluent alone takes the age below it.
- An order's `hours` are elapsed time from its issue, even on the nights when the clocks change. They're shown as they were ordered, even if the order ends sooner. A null is refused, so that a batch's rate can't run for the whole shift by mistake.
- An order keeps the target and the suggested rate that stood at its issue. That includes a suggested rate of 0 that doesn't reach the target.
- Indexes, ages, weeks and advice follow late entries and voidings, so a supervisor or a manager can still change a month's sheet once it's closed to operators. Each reading on it shows when it was entered.
- The moment of a shift change belongs to the shift that starts. If the clocks skip a shift's start, it starts at the jump, and if they repeat it, the first time.
- The last crew's order expires as the next crew arrives. They see that none is in force until their supervisor issues one, and are shown the expired order apart from that.
- The order that was saved last replaces the others at once, whatever their times of issue say, and they all stay on the record. While a server's clock is behind that order's time of issue, it shows no order at all.
- A new schedule or time zone leaves stored readings and targets in their days and shifts. It can end the order in force sooner, but never later, and leaves alone one that has expired. If the shift change that it gives the order has already passed, the order ends as the server starts, and no later start moves that. Going back to the old schedule doesn't undo that, so the supervisor has to issue the order again. The sheets show such an order with its earlier expiry, and with the one that it was issued with, as `first_expires_at`.
- The schedule is in each copy's settings, so every copy is stopped before it changes. A start with a mistyped schedule may end the order in force, even if that start fails, and the supervisor then issues it again.
- A manager can only change the accounts of those below them. One who's added by the `MANAGER_` settings is above everyone who has an account by then, and any manager who's added through the API.
- A late entry is filed by the schedule and the zone that the server has when it's entered. The CSV gives every time in the present zone, even for a closed month.
- A retry over a day after its first request counts as a new one, even for a batch.
- Two accounts may have names that only look alike.
- `GET /healthz` answers 200 even while the database is down.
- Days and months before 1900 can't be asked for.
