# Tortillas for Tomorrow's Route

A tortilla factory delivers to corner shops every morning, and takes back what didn't sell. This HTTP service works out how much each shop should get, from its past drops and stale returns, allowing for the days it sold out. The production lead gets a count of batches to bake, and each driver gets a load sheet and an evening settlement.

A pack is one kilo, and money is in pesos.

## Running a day

The service needs an empty database on Postgres 14 or later, and makes its own tables. Put that database's address in the second line, and run all of this section in one shell. The server runs in the background, on 127.0.0.1:8080.

```sh
stet build
export DATABASE_URL=postgres://user:password@localhost/tortillas
export ADMIN_TOKEN=$(openssl rand -hex 16)    # This signs in the first lead.
tmp/main > server.log 2>&1 &
curl -s --retry 30 --retry-connrefused --retry-delay 1 -o /dev/null 127.0.0.1:8080/healthz

api() {
  curl -s -X "$1" "127.0.0.1:8080$2" -d "$3" \
    -H "Authorization: Bearer $ADMIN_TOKEN" -H "Content-Type: application/json"
  echo
}
```

First set the factory's terms, and add a driver and a shop. Ana gets account 2, and Lupita is shop 1. The lead guesses that it sells 30 packs a day, and it has a standing order of 10 on Mondays.

```sh
api PUT /terms '{"price":22, "cost":14, "stale_value":2, "packs_per_batch":10, "max_batches":50}'
api POST /accounts '{"name":"Ana", "role":"driver"}'
api POST /shops '{"name":"Lupita", "driver_id":2, "opens":"07:00", "closes":"19:00",
                  "first_guess":30, "standing_orders":{"monday":10}, "closed_on":["sunday"]}'
```

The evening before a Monday, the lead makes its plan, which asks for 3 batches.

```sh
api PUT /days/2026-01-05/plan
```
```json
{"batches":3, "packs_per_batch":10, "packs_wanted":30, "packs":30, "spare":0, "standing_short":0,
 "marks_changed":false, "loads":[{"driver_id":2, "packs":30, "standing_short":0, "is_loaded":false}]}
```

In the morning only 24 packs come out. The lead reports that, and Ana reads her load sheet.

```sh
api PUT /days/2026-01-05/production '{"packs":24}'
trip=/days/2026-01-05/drivers/2
api GET $trip/sheet
```
```json
{"packs":24, "is_loaded":false,
 "stops":[{"shop_id":1, "name":"Lupita", "planned":24, "standing":10, "order":0,
           "dropped":null, "returned":null, "ran_out_at":null}]}
```

Ana signs for her load, drops 21 packs, declares 2 lost, and records that the shop ran out at one o'clock. She could send these with her own token, which the lead gets from `POST /accounts/2/token`.

```sh
api PUT $trip/load '{"packs":24}'
api PUT $trip/drops/1 '{"packs":21}'
api POST $trip/losses '{"packs":2, "reason":"crushed"}'
api PUT $trip/returns/1 '{"packs":0, "ran_out_at":"13:00"}'
```

In the evening the lead finds the van empty, and checks her in. The settlement shows 462 pesos due, and a gap of one pack that nobody has accounted for. The loss's id is random, so yours will differ.

```sh
api PUT $trip/check-in '{"packs":0}'
```
```json
{"is_final":true, "load":24, "sales":21, "returns":0, "losses":2, "gap":1, "stale":0,
 "amount_due":462.00, "gap_value":22.00, "price":22.00, "awaiting_returns":[], "not_visited":[],
 "declared_losses":[{"id":482915603317742, "packs":2, "reason":"crushed"}]}
```

The shop ran out halfway through its day, so next Monday 35 packs are worth baking. The Monday after that is a holiday with half the usual trade, on which the shop orders 40 for a party. The last line stops the server.

```sh
api PUT /days/2026-01-12/plan
api PUT /days/2026-01-19/holiday '{"percent":50}'
api PUT /days/2026-01-19/marks/1 '{"order":40}'
api PUT /days/2026-01-19/plan
kill $!
```

## How it decides

Each shop gets a *forecast*, which is the chance that it sells a first pack, a second, and so on. The forecasts give the batch count, and say where the packs go.

### Reading a shop's record

A forecast goes by the shop's days on the same weekday, before the date that's being planned, as their records now stand. Those in the last twelve weeks are *recent*, and the rest are *older*. A missed stop says nothing about demand, and nor does a drop whose returns aren't recorded.

A day with returns shows where demand ended. A day with none *sold out*, and so did one on which the shop was given nothing. Those only show a minimum.

A day's *reach* is how many packs the shop could have sold. With returns, that's just what it sold. If it sold out, it's what a whole day at the same pace would sell, up to twice its sales, and always at least one pack more. So a shop that's open from 07:00 to 19:00, and sells out of 20, reaches 30 if it ran out at 15:00, and 21 if no time was recorded.

The recent days' reaches give each pack's chance, by the Kaplan-Meier estimate, which is made for figures that may only be minimums. Further than one pack past the shop's best sales there's only its pace to go on. So there the chance fades in a straight line, to nothing just past the furthest reach.

A delivery is *mostly stale* if more than half of it came back. If only one earlier day, or the first guess, reaches a pack of that delivery, and no later day does, then that pack and all beyond it have no chance, unless a trial gives them one.

### When the recent days say too little

The lead's `first_guess` counts as one more sold-out day, until the shop has *outgrown* it on that weekday. From then on it has no effect there. A shop outgrows it with three days of returns, however long ago, or with one older, mostly stale delivery that was more than half of the guess.

If no recent day has returns, because the shop was shut or always sold out, then its older days count too. They're taken from the latest one with returns onward, that one included, or all of them if none had returns. The most that it sold on any of them counts just as a first guess would, whatever the time of running out. If the first guess still counts, only the larger of the two is used.

### Trying a shop with more

A shop that always sells out only ever shows what it was sent. Its *run* is its recent days since the last one with returns. Once that has three days, the shop gets a *trial* of more packs, whether or not times were recorded.

Each day of the run *backs* some packs, which means that it speaks for trying them. It backs what it sold, plus a 24th of that for every day in the run, or a pack for every day if that's more. That comes to at most half as much again, or twelve packs more. If its reach is further, it backs that. If n days back a pack, and n is two or more, the pack's chance is at least n ÷ (n + 1).

Take a shop that has sold out of 30 on every Monday, with no times recorded:

| Mondays in its run | Each backs | The chance of those packs is at least |
|-|-|-|
| 3 | 33 packs | 3 in 4 |
| 6 | 37 packs | 6 in 7 |
| 12 | 45 packs | 12 in 13 |

If some recent days had returns, a day only backs as far past its sales as those are past the most that was sold on one of them. Selling out of 33, after selling 30 with returns, backs no more than 36. So a trial that finds no more trade isn't repeated for twelve weeks.

### Holidays, orders and closings

A lead can *mark* a date as a holiday for every shop, or give one shop its own mark.

- A marked day counts as if that shop had no record on it, whether it's recent or older, and the twelve weeks don't stretch to replace it. This goes by the marks as they now stand, so marking last week's storm sets it aside, and unmarking it brings it back.
- A *percent* scales the date's trade. A shop's own replaces the holiday's, and with neither it's 100. Pack k gets the usual chance of pack k × 100 ÷ percent, rounded up.
- An *order* is certain to sell, and comes ahead of the shop's own scaled trade. It's added to that day's standing order, and the sum is baked for, filled and cut as one. Neither is scaled. An order is a mark, so a shop with one every week would never be learned. A weekly order belongs in its `standing_orders`.
- A *closed* shop has no trade and no weekly standing order, whether its mark closes it or it's always closed on that weekday. It's on the sheet only if it has an order, and is sent no more than that.

### Baking and dividing

A *standing order* is the least that a shop is sent, though it may return any of it. A plan counts on its selling, whatever the shop's record says. Any other pack is *wanted* if its chance × (price − cost) is more than its chance of going stale × (cost − stale value). On the example's terms, that takes better than a 60% chance. A last batch that's only partly wanted is baked if it's expected to pay, or if a standing order needs it.

The packs go to the standing orders first, which are cut in proportion if there are too few. The rest are *extras*, and go where they're likeliest to sell. Shops that tie share in proportion, and packs that no shop might sell stay at the factory as `spare`.

A plan stays as it is until it's made or divided again. It's divided again when a lead reports production, withdraws that report or unloads a van. A loaded van keeps what it has, so a shortage or a late batch only affects the vans that are waiting.

A *handover* moves a stop to another driver's sheet as it is, and divides nothing again. Dividing again keeps the handovers, and uses the date's marks as they were when it was planned. Planning again undoes the handovers, and takes up the new marks.

### Settling

The gap is load − sales − returns − losses. Sales are the drops less the shops' returns. Returns are what the lead counted off the van, stale or undelivered, and until then they're the driver's own records. The amount due is for sales alone, so neither a gap nor a loss is charged.

## What's proved, and what's only tested

The proofs cover the calculations, for every input on which they give an answer. Only dividing the packs is proved to always give one. Fetching the right records for a calculation, and saving and showing its answer, are only tested.

### Proved

**Forecasts.** These rules are about a shop's usual trade on one weekday, before any percent, order or closing. Marked days don't count.

- A recent sold-out day counts as demand for what a whole day at that pace would sell, up to twice what it sold. It always counts for at least one pack more than it sold, within the limit of 1,000. Running out sooner never counts for less.
- A sold-out day, recent or older, never leaves any pack less likely to sell than if the shop had returned some of that drop, or than if the day had no record.
- If a shop sold some number of packs on a recent day, it's taken as certain to sell that many again, unless it sold fewer on a recent day with returns. What it sold on an older day is taken as certain too, if no later day had returns.
- After three days with returns, recent or older, the first guess changes nothing, and no pack beyond the demand in the shop's own record has any chance of selling, unless its last three recent days sold out. Even then, such a pack is at most half as much again as its best recent day sold, or twelve packs past that day.
- A pack that came back in a recent, mostly stale delivery has no chance if only one earlier recent day or the first guess reached it, so long as no later day has reached it, or sold halfway from that delivery's sales to it.
- A shop that sold out of at least some number on all twelve recent days has better than a 90% chance of selling half as much again, and of selling twelve more, within the limit of 1,000.

**Marks.** It's only tested that the percent, order and closing in these rules are the ones that the lead had marked when the day was planned.

- A shop's own percent replaces the holiday's.
- A percent, an order and a closing change each pack's chance just as "How it decides" says.
- A closed shop is sent no more than its order, however many packs there are.

**Dividing the packs.** These rules cover only the vans that aren't loaded yet, and the packs that are left for them. So a loaded van can be short while another gets extras, or the other way round. From here on, a standing order includes any order for that date, and adding the two is only tested.

- No more packs are handed out than there are, and none stays at the factory that a shop has a chance of selling.
- Every standing order is filled if there are enough packs. Otherwise they're all cut in proportion, to within a pack, no shop gets an extra, and no pack stays at the factory.
- No extra would be likelier to sell at another shop, and no other way of handing out the packs is expected to sell more.

**Batches.**

- The batch count is within the factory's limit. Unless it's at that limit, it covers the standing orders and is less than a batch away from the packs that are wanted. Those are the standing orders, and every other pack that's expected to make money.
- No other count within that limit is expected to earn more, however its packs are handed out, unless it shorts standing orders that the factory could fill.

"Expected" goes by the forecasts, with a standing order counted as a certain sale. Nothing proves that a forecast is close to what a shop will really sell, and one unusual day that isn't marked can still throw it off for some weeks, as "Where the rules fall short" says.

**Settlements.** A drop only counts here once its returns are recorded. The load equals the sales, returns, losses and gap together, and each is worked out exactly from the records. The amount due is the price times the sales.

**Access.** The check on a driver's routes lets in that driver and any lead, and nobody else. Working out who the caller is, and keeping drivers out of the lead's routes, are only tested.

### Checked by the database

These aren't proved, but the database checks them at each commit, and rolls back a change that would break one:

- A day's sheets add up to no more than was made, or than its batches hold until production is reported.
- A signed load equals its sheet's total, and the packs planned on that sheet aren't updated.
- A stop's shop, name, place on the route, hours, standing order, order, percent and closing aren't updated. Planning the day again replaces its stops.
- No stop moves from or to a loaded van, even one with no packs.
- A final settlement's count, drops, returns and price aren't updated, and its losses don't change.

### Only tested

- The right records reach the calculations, and their answers are saved and shown. Drawn days with three vans are compared with a plain model (src/factory.tests) after each request. They have marks, handovers, shortages around loaded vans, withdrawn reports, times of running out, losses and check-ins. That's also what shows that orders and standing orders come first among the vans that are waiting.
- The right recent and older days count. Drawn records of up to ten years are compared with a plain model, and with the same record but for one sold-out day. An estimate can still fall as a day grows older than twelve weeks.
- Nothing recorded on a marked day changes a forecast. Drawn records that differ only on marked days get the same forecasts, which are those of the model without those days.
- Each shop gets the percent, order and closing of its mark, and its order is added to its standing order. The right closed shops are on a sheet, dividing again uses the marks that the plan kept, and `marks_changed` says when those differ.
- A handover changes no shop's packs, leaves every stop on exactly one sheet, and changes neither the shop's own driver nor another date's sheets.
- On short drawn records, each chance is its exact fraction rounded down to a millionth. So shops with equal chances tie, and those share in proportion.
- Deliveries find simulated shops' demand, to within a batch, after slow spells, breaks and bad days, with times and without, and with batches of up to 15 packs for each shop. One odd day or first guess brings at most one huge delivery. Ten shops that each want 15 to 45 earn within 2% of what they did without the rules on trials and stale deliveries. Nothing has been tried on a real factory's records.
- Requests that race act as if they came one at a time, so a loaded sheet and a final settlement don't change. A thorough run tries each race in about 200 orders, on one copy of the server.
- A time of running out is refused if it's before the shop opened on that day.
- No change to a shop or the terms shows on a loaded sheet or a final settlement.
- A token signs in the right person until it's replaced or revoked. A driver reaches only their own trips, and nothing that they're sent about a day shows what another has recorded on it. Their sheet does depend on what other vans have loaded, once a shortage is divided.
- The largest day can be planned, with 5,000 shops that each want 1,000 packs and have two years of Mondays. That takes just over a second, and up to about two if every shop has always sold out, or is marked on all of those days.
- The rows that a day's requests read don't grow with the number of vans, up to 5,000. A lead can plan, divide and hand over stops while drivers record. Each drop can make that start again, so with a large fleet at work it takes some seconds.

## Where the rules fall short

- **A batch can be too large to be worth trying.** A trial is only baked if it's expected to pay, and its chance is at most 12 in 13. At a price of 22, a cost of 14 and a stale value of 2, the packs on trial have to fill about two thirds of a batch. So with 50 to a batch, two shops that are sent nothing stay that way, as does one that sells out of 50 with no times. Recording times, a smaller batch or a standing order can get past that.
- **A very thin margin gets no trial,** once a pack needs better than 12 chances in 13 to pay. A shop that sells out is then only tried with one pack more.
- **One huge day may still be sent once,** and two can be sent again and again until one is twelve weeks old. So can one that's at most twice the usual, since no more than half of it comes back. Mark such days to prevent that.
- **A bad day can undo a good guess.** If a new shop's first delivery comes back mostly stale, or its first after a long break, it has to grow back by trials. From nothing to 40 takes about fifteen weeks with no times. Marking that day restores it at once. This costs most where the margin is wide, trade swings wildly and no times are recorded.
- **Trials cost something.** Shops that want exactly the whole batches that they're sent are tried about every thirteen weeks. That costs ten shops of 30 about 5% of their earnings, with 50 to a batch, and smaller shops a larger share.

## Routes

Every route but `GET /healthz` needs a bearer token. TRIP stands for `/days/:day/drivers/:driver_id`. A refusal is JSON with an `error`, and a 409 also has a `code`. To retry a POST safely, send an `idempotency-key` header. Lists take a `limit` of 1 to 100, and the last page's `next` as `after`.

| Who | Route | What it does |
|-|-|-|
| Anyone signed in | `GET /me` | Gives their `id`, `name` and `role` |
| Lead | `GET`, `POST /accounts` | A `role` is `driver` or `lead` |
| Lead | `POST`, `DELETE /accounts/:id/token` | Replaces or revokes a token. Account 1 is refused, since its only token is `ADMIN_TOKEN` |
| Lead | `GET`, `PUT /terms` | Prices are per pack. `stale_value` is what a stale one still fetches |
| Lead | `GET`, `POST /shops`; `GET`, `PATCH /shops/:id` | A shop also has a `position` on its route, and `is_active` |
| Lead | `GET /shops/:id/forecast/:day` | Gives its recent days as `past_days`, which lists no first guess or older day, and each pack's chance. The chances are scaled by the date's percent as it now stands, and ignore orders and closings |
| Lead | `PUT`, `DELETE /days/:day/holiday` | Marks the date for every shop, with a `percent` of the usual trade, or removes that mark |
| Lead | `PUT`, `DELETE /days/:day/marks/:shop_id` | Replaces or removes one shop's mark. It may have `is_closed`, an `order` of packs and its own `percent`. Even `{}` is a mark |
| Lead | `GET /days/:day/marks` | Any `holiday_percent`, and the marked `shops` by rising id |
| Lead | `GET`, `PUT /days/:day/plan` | The batch count and each driver's load. `PUT` makes the plan, or makes it again. `marks_changed` is true while the date's marks differ from the ones that it kept |
| Lead | `PUT /days/:day/production` | Says how many packs were made in all, and divides those |
| Lead | `DELETE /days/:day/production` | Withdraws that report, divides what the plan's batches hold, and gives the plan. Once a van is loaded it gets 409 `already_loaded`. With no report, it succeeds and changes nothing |
| Lead | `PUT /days/:day/stops/:shop_id` | Hands that shop's stop to the account `driver_id`, for that date only, and gives the plan. If either van is loaded it gets 409 `already_loaded`, so unload that one first |
| Driver or lead | `GET TRIP/sheet` | The load sheet, with what's been recorded at each shop. A line's `standing` includes its `order` |
| Driver or lead | `PUT TRIP/load` | Signs for the sheet's total, which fixes the sheet |
| Driver or lead | `PUT TRIP/drops/:shop_id`, `PUT TRIP/returns/:shop_id` | Records or corrects a drop, or its returns. A `ran_out_at` can't be before the shop opens |
| Driver or lead | `POST TRIP/losses`, `DELETE TRIP/losses/:id` | Declares or withdraws a loss |
| Driver or lead | `GET TRIP/settlement` | Load, sales, returns, losses, the gap and the amount due |
| Lead | `PUT TRIP/check-in` | Counts the packs that came back on the van, which makes the settlement final |
| Lead | `DELETE TRIP/load`, `DELETE TRIP/check-in` | Undoes that step |

Signing for a load checks only the total. The shops' amounts can change until then, even when the total doesn't, so a driver delivers from the sheet as it reads after signing.

## Limits

There can be 5,000 active shops, 10,000 batches, 10,000 packs in a batch and 100 losses on a trip. A pack's price is at most 10,000 pesos, and a percent is 1 to 500. A shop's forecast, its order and standing order together, and its delivery are each cut off at 1,000 packs a day.

Callers aren't rate limited. Each write with a new `idempotency-key` is kept for a day, so one token could store some gigabytes. The remedy is to revoke that token, or for account 1, to restart with a new `ADMIN_TOKEN`.

## Settings

`DATABASE_URL` and `ADMIN_TOKEN` are required, and the token needs at least 16 bytes. `HOST` and `PORT` change where the server listens. `TIME_ZONE` is the factory's, and is America/Mexico_City by default. The server exits with code 2 if the token or the time zone won't do, and names the setting. Any number of copies can share the database.

## Upgrading

- The first start that adds the rules on sheets and loads reads every stored stop, which took 22 s for 3.6 million. With a record that large, stop the older copies first, since a migration gives up if it keeps their writes waiting.
- Indexing the sold-out days took 5 s for as many, and older copies can go on serving meanwhile.
- A copy from before there were marks ignores them when it plans, divides or forecasts, so replace every copy before marking a date. A plan that it made kept no marks.
- A time of running out that was stored before opening still shows, and counts as the opening time does. Sending it again is refused.
- A blank name that was stored still works, and sending it back unchanged isn't renaming.
