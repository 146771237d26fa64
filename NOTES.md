# Notes

## Rules that must always hold

1. Selling out never counts against my shop: a sold-out day that isn't marked is a minimum for demand, and can only raise the estimate. However long ago it was, a day on which my shop sold out never leaves any pack less likely to sell than if I'd returned some of that same drop, or than if the day had no record.
2. No waiting van gets an extra pack while an order or a standing order on a waiting van is short. A van is waiting until it's loaded.
3. The packs that are left go where they're likeliest to sell. The load sheets never promise packs that weren't made, or more than the batches hold if no report of production stands.
4. I'm told to bake the number of batches that's expected to earn most, and enough for the orders and standing orders if the factory can.
5. My load equals my sales, returns and declared losses, and any gap is shown exactly, whether I'm short or over.
6. My load sheet doesn't change once my van is loaded, and my settlement doesn't change once I'm checked in, unless a lead undoes that step. Withdrawing a report of production doesn't undo it.
7. No other driver can see or change my day.
8. Once my shop has had returns on three Mondays that aren't marked, changing its first guess changes nothing about a later Monday. The same goes for each other weekday.
9. Nothing recorded at my shop on a holiday, or under its own mark, changes any forecast.
10. A handover changes no shop's packs, and leaves every stop on exactly one sheet. It changes neither the shop's own driver nor any other date's sheets.
11. If my shop keeps selling out, or keeps being sent nothing, it's tried with more, within the bound that README.md gives, whether or not times are recorded.
12. Once a delivery has come back mostly stale, one earlier day or the first guess doesn't bring it back.

A day is marked for a shop if it's now a holiday, or now has that shop's own mark.

## Other rules

### Accounts and shops

- There's one factory, and one product, at one price for every shop.
- Any account can drive, even a lead's, whether as a shop's own driver or by a handover. Revoking a token doesn't reassign that driver's shops.
- A new name for a shop or an account gets 400 if it's all white space, including Unicode's other spaces and zero-width ones. Any other name is kept as it's given.
- A shop opens and closes within one calendar day, and can't have a standing order on a weekday when it's closed.

### Plans and marks

- Nothing is planned until a lead asks for it. Any day from 1900 on can be planned, so paper records can be entered through the usual routes. An earlier date, or one that can't be read, gets 404 on every route.
- A plan keeps the terms, and each shop's name, driver, place on the route, hours, standing order and weekly closing, as they were when it was made. Only a handover changes a stop's driver.
- Planning again takes up new terms and shops, and keeps any production that was reported and not withdrawn. It's refused once a van is loaded, so a mark that's set after that only reaches the sheets if every van is unloaded first.
- A plan still shows a loaded van's shortfall when late packs go to the other vans.
- An inactive shop can be marked, but is never planned.
- `marks_changed` compares all of the date's marks, even an inactive shop's, or one that would change no delivery.
- Setting or removing a mark gets 204, or 404 for an unknown shop. The list of marks leaves out a percent that wasn't given.
- When a plan or a division keeps conflicting with drivers' writes, those wait while it runs alone, for up to ten seconds. One that takes longer than that can be refused with 503.

### Handovers

- A driver whose last stop is handed over has no sheet, settlement or place among the plan's `loads` that day.
- A handover isn't a mark. One to the driver who already has the stop succeeds, even after loading or checking in.
- A stop that isn't on the plan gets 404, then a `driver_id` that isn't an account gets 400, and then a loaded van gets 409. There's no exception for a driver who has fallen ill, but a lead can record that trip.

### Trips

- A van can't be loaded before its day begins at the factory, and can only be unloaded if it has no drops and no losses.
- A drop has to be at a shop on the driver's sheet, but needn't match the sheet or fit in the load. It's the day's total for that shop, and changing it clears the shop's returns.
- Stale packs count against the day they were dropped, even if they're only collected the next morning. Until a drop's returns are recorded, its packs are in the gap and the driver can't be checked in. A missed stop doesn't hold up a check-in.
- A time of running out goes by the hours that the day's plan kept. One before opening gets 400, with an error that gives the opening time, unless the request would get 404 or 409 anyway. The opening time itself is accepted. So is a time after closing, which counts as closing time, as no time does.
- A loss's id is random, so that it says nothing of other drivers' losses. A settlement lists them oldest first.

### Health

- `GET /healthz` says only that the server is up. It answers 200 while the database is down, and other requests then get 503.
