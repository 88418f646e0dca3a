# Notes

## Open questions about the spec
- **Can a supervisor change the rate in mid-shift?** The spec has an order in force until the shift change, but a pump has one rate, and a wrong one has to be correctable. So a newer order replaces the older one at once. Both stay on the record.
- **Which order does "the next crew" see?** The last crew's order expires as they arrive. So they see that none is in force until their supervisor issues one, and are shown the expired order apart from that.
- **Which sludge age?** It's taken as the solids under aeration over the solids that leave in a day, in the waste and the effluent. Solids in the clarifiers aren't counted. On a day with no effluent solids reading, only the waste is counted, and the sheet says so.
- **Which two readings give an index?** A 30-minute settled volume, and the mixed liquor solids that were sampled nearest to it on the same day.
- **What's a day?** A calendar day in the plant's time zone, since the regulator's months are calendar months. So a night shift's readings can be on two days' sheets.
- **Which units, and what layout does the regulator want?** The spec gives neither. Units are metric, and the plant is one aeration system.

## Rules that must always hold
1. The sludge volume index is one settled volume over one solids reading, rounded to the nearest whole number, and a half always goes up. If the solids are zero, it's refused.
2. On a day when no solids left the system, the sludge age is unknown, and never a number.
3. A wasting order is in force from its issue until the next scheduled shift change, and never after. No two are in force at once.
4. Every reading falls in exactly one shift, even on the nights when the clocks change.
5. A reading or an order that was accepted is never altered or lost, and is on exactly one month's sheet.
6. Only people who are signed in see or record anything, and an operator can't issue an order.
