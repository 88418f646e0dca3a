# Notes

## Open questions about the spec
None.

## Rules that must always hold
1. The sludge volume index is one settled volume over one solids reading, rounded to the nearest whole number, and a half always goes up. If the solids are zero, it's refused.
2. On a day when no solids left the system, that day's own sludge age is unknown, and never a number. So is a week's, if that's true of all its seven days. Otherwise a week's age follows from its means, even if six days are `no_solids_left` and the seventh wasn't read.
3. A wasting order is in force from its issue until the next scheduled shift change, the end of its `hours` or a newer order, whichever comes first. It's never in force after that, even after a retry or a restart, or once the order that replaced it has ended. No two are in force at once.
4. Every reading falls in exactly one shift, even on the nights when the clocks change.
5. A reading, an order or a target that was accepted is never altered or lost, and is on exactly one month's sheet. An order or a target is never backdated.
6. Only people who are signed in see or record anything, and an operator can't issue an order or set a target.
7. From the 8th of the next month on, nothing that an operator does changes a month's sheet. Nothing filed under a later day changes an earlier month's sheet, or a day's week or target. A refused reading or voiding leaves every sheet as it was.
8. No settled volume is accepted more than five minutes before its minutes have passed.
9. A zero for mixed liquor solids or waste solids never lowers a figure.
10. A suggested rate that reaches the target is within half a hundredth of the flow that gives exactly the target age on the figures shown with it.
11. Advice and targets never issue, change, extend or block an order.
12. An order or a target never replaces one that reached the server after it, and a held-up order is never in force on the next shift.
13. A new schedule never records an order as ending before a moment when it was shown in force.

## Other rules
### Days and shifts
- A day is a calendar day in the plant's time zone, so a night shift's readings can be on two days' sheets. Days and months before 1900 can't be asked for.
- The moment of a shift change belongs to the shift that starts. If the clocks skip a shift's start, it starts at the jump, and if they repeat it, the first time.
- A late entry is filed by the schedule and the zone that the server has when it's entered. The CSV gives every time in the present zone, even for a closed month.

### Readings
- A reading without a `taken_at` was taken now, less the `minutes` of a settled volume. One whose time is too far ahead gets 400 on `taken_at`, whoever sends it.
- A value has at most two decimal places, `minutes` is from 0 to 1,440, and a voiding's reason has 1 to 200 characters.
- A day is full at 2,000 readings, counting those that are void. It then only takes them from people who have fewer than 200 on it.
- A voided reading stays on the sheets with who voided it and why. Voiding can't be undone, so enter the reading again.
- A bad field gets its 400 before `too_late`, which comes before `day_full`, `already_void` and the refusal to void someone else's reading.

### Ages and advice
- Indexes, ages, weeks and advice follow late entries and voidings, so a supervisor or a manager can still change a month's sheet once it's closed to operators.
- The sludge age takes the plant as one aeration system, and doesn't count the solids in the clarifiers. If more is wasted than comes in, the effluent's flow is zero.
- A mean waste flow under 0.005 m3/d rounds to zero, and so counts as nothing wasted.
- An age that lacks several readings names the first of the waste flow, the waste solids, the influent flow, the mixed liquor solids and the aeration volume. It needs no waste solids if the waste flow is zero, and no influent flow if the effluent solids weren't read.
- Advice that lacks several readings names the first of the mixed liquor solids, the aeration volume, the waste solids and the influent flow.
- The suggested rate is rounded before it's compared with the limit for a waste flow. A rate that rounds to 0 still reaches the target, unless the effluent alone takes the age below it.

### Orders and targets
- Each supervisor can issue 200 orders a day, and set 200 targets besides. A bad field gets its 400 before `held_up`, which comes before `day_full`.
- An order's time of issue, or a target's, is when it's worked out for saving, and not when it arrived. So a held-up batch's hours start then, and one that's held past midnight is filed under the new day.
- An order that's issued just before a shift change and saved just after gets 201, and has already expired.
- An order's `hours` are elapsed time, even on the nights when the clocks change. A null is refused, so that a batch's rate can't run for the whole shift by mistake.
- An order notes a suggested rate of 0 even if that doesn't reach the target. Its line on the month's sheet gives what it noted and its hours, and says if the shift changes before they're up.
- The order that was saved last replaces the others, whatever their times of issue say. While a server's clock is behind that order's time of issue, it shows no order at all.
- A new schedule or time zone leaves alone an order that has expired. The sheets show one that it cut short with its earlier expiry, and with the one that it was issued with, as `first_expires_at`. Even a start that fails can do that, and the supervisor then has to issue the order again.

### When a request arrived
- A request arrives when the whole of it is in, and that's the time of entry or voiding that the sheets show. The server can only tell once it turns to the request, which is later if that was queued or spent time in a proxy. So a request may count as later than it was, but never as earlier.
- The server runs up to 512 requests at once, and the rest wait for up to 30 s.
- A correction still replaces a mistake if the server's clock was set back between them. Orders or targets that reach different copies are compared on the database's clock. If two arrive closer together than the database takes to answer, the later may get `held_up`, and if that clock is changed just then, they may be taken in the wrong order.
- Rule 13 goes by the server's clock. If that was set back before the start that ends an order, the crew may have been shown the order at what was then a later time.

### Accounts
- A manager can only change the accounts of those below them. One who's added by the `MANAGER_` settings is above everyone who has an account by then, and any manager who's added through the API.
