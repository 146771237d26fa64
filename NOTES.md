# Notes

## Rules that must always hold

1. Selling out never counts against my shop: a sold-out day that isn't marked is a minimum for demand, and can only raise the estimate. However long ago it was, a day on which my shop sold out never leaves any pack less likely to sell than if I'd returned some of that same drop, or than if the day had no record.
2. No waiting van gets an extra pack while an order or a standing order on a waiting van is short. A van is waiting until it's loaded.
3. The packs that are left go where they're likeliest to sell, and the load sheets never promise packs that weren't made.
4. I'm told to bake the number of batches that's expected to earn most, and enough for the orders and standing orders if the factory can.
5. My load equals my sales, returns and declared losses, and any gap is shown exactly, whether I'm short or over.
6. My load sheet doesn't change once my van is loaded, and my settlement doesn't change once I'm checked in, unless a lead undoes that step.
7. No other driver can see or change my day.
8. Once my shop has had returns on three Mondays that aren't marked, changing its first guess changes nothing about a later Monday. The same goes for each other weekday.
9. Nothing recorded at my shop on a holiday, or under its own mark, changes any forecast.
10. A handover changes no shop's packs, and leaves every stop on exactly one sheet.
11. A handover changes neither the shop's own driver nor any other date's sheets.
12. If my shop keeps selling out, or keeps being sent nothing, it's tried with more, within the bound that README.md gives, whether or not times are recorded.
13. Once a delivery has come back mostly stale, one earlier day or the first guess doesn't bring it back.
14. Withdrawing a report of production never changes a loaded sheet, or leaves the sheets promising more than the batches hold.

A day is marked for a shop if it's now a holiday, or now has that shop's own mark.

## Other rules

- There's one factory. Nothing is planned until a lead asks for it.
- There's one product, a pack of one kilo, at one price for every shop.
- A standing order is the least that a shop is sent. The shop may get more, and may return any of it. A plan counts on its selling, so batches are baked for it whatever the shop's record says.
- When even the standing orders can't be filled, they're all cut in proportion, to within a pack.
- If production falls short after a van is loaded, that van keeps its load, even if a standing order on another route then goes short. If it hasn't left, the lead can unload it, and everything is divided again.
- Late packs aren't held for a van that's already loaded, since they'd go stale. They can go to other vans as extras, and the plan still shows the loaded van's shortfall.
- Signing for a load checks only the total, and not each shop's amount.
- Stale packs count against the day they were dropped. If they're only collected the next morning, that day's settlement stays open until then.
- A loss's id is random, so that it says nothing of other drivers' losses. A settlement lists them oldest first.
- A settlement shows a gap and declared losses, and charges neither. The amount due is for sales alone.
- Any day from 1900 on can be planned, so paper records can be entered through the usual routes. A van can't be loaded before its day begins at the factory.
- A day can't be planned again once a van is loaded. Until then, planning again takes up new terms and shops, and keeps any production that was reported and not withdrawn.
- Withdrawing a report divides again, so it keeps the plan's marks and handovers. Once any van is loaded it gets 409 `already_loaded`, unless there's no report.
- A plan keeps the terms, and each shop's name, driver, place on the route, hours and standing order, as they were when it was made. Only a handover changes a stop's driver.
- A lead can hand a stop to any account, for that date. Dividing again keeps the handover, and planning again starts from each shop's own driver. It isn't a mark.
- A driver whose last stop is handed over has no sheet, settlement or place among the plan's `loads` that day.
- A handover from or to a loaded van gets 409 `already_loaded`, even if the stop has no packs or its driver has fallen ill. A lead can record that trip. A handover to the driver who already has the stop succeeds, even after loading or checking in.
- A handover of a stop that isn't on the plan gets 404 even if its `driver_id` isn't an account, and that 400 comes before the 409.
- A plan also keeps the date's marks, and whether each shop was closed on that weekday. Dividing again uses those, but sets past days aside by their marks as they now stand.
- A date can still be marked once a van is loaded, but that only reaches its sheets if the vans are unloaded and the day is planned again.
- `marks_changed` compares all of the date's marks, even an inactive shop's, or one that would change no delivery. A plan from before there were marks kept none.
- Setting or removing a mark gets 204. Removing one for an unknown shop gets 404. So does a date that can't be read or is before 1900, as on every other route.
- A shop's mark with no percent leaves it the holiday's. The list of marks leaves out a percent that wasn't given.
- An order is on top of the shop's trade and its weekly standing order. It's added to that standing order, and the sum counts as one in every rule here.
- A shop that's closed, by its mark or on that weekday, is on the sheet only if it has an order, and is sent no more than that. An inactive shop can be marked, but is never planned.
- A shop's driver may be any account, even a lead's. Revoking a token doesn't reassign that driver's shops, and a lead can record a trip for its driver.
- A new name for a shop or an account gets 400 if it's all white space, including Unicode's other spaces and zero-width ones. Any other name is kept as it's given. A blank one that's already stored still works, and sending it back unchanged isn't renaming.
- A shop opens and closes within one calendar day, and can't have a standing order on a weekday when it's closed.
- A van can only be unloaded if it has no drops and no losses.
- A drop has to be at a shop on the driver's sheet, but needn't match the sheet or fit in the load. It's the day's total for that shop, and changing it clears the shop's returns.
- A shop that returns nothing has sold out, at closing time if no time is given. One that was given no packs has sold out at none, so it's tried again once a batch for it is expected to pay.
- A time of running out that's before the shop opens, by the hours that the day's plan kept, gets 400 and an error that gives the opening time. A request that would get 404 or 409 anyway gets that. The opening time itself is accepted, and so is a time after closing, which counts as closing time.
- A time before opening that's already stored still shows, and counts as the opening time does. Sending it again is refused.
- A missed stop, or a drop with no returns recorded, says nothing about demand.
- A driver can't be checked in while a drop has no returns recorded. Until they're recorded, its packs are in the gap. A missed stop doesn't hold up a check-in.
- When a plan or a division keeps conflicting with drivers' writes, those wait while it runs alone, for up to ten seconds. One that takes longer than that can be refused with 503.
- Callers aren't rate limited. The remedy for one who sends too much is to revoke their token.
- `GET /healthz` says only that the server is up. It answers 200 while the database is down, and other requests then get 503.
- The limits are 5,000 active shops, 1,000 packs for a shop in a day, with any order, a percent of 1 to 500, 100 losses on a trip, 10,000 pesos for a pack, 10,000 packs in a batch and 10,000 batches.
