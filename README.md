# Tortillas for Tomorrow's Route

An HTTP service on Postgres that sets each shop's daily tortilla delivery from past drops and stale returns, allowing for the days it sold out. The production lead gets a batch count, and each driver gets a load sheet and an evening settlement. A pack is one kilo, and money is in pesos.

## Running it

It needs an empty database on Postgres 14 or later, and makes its own tables.

    stet build
    export ADMIN_TOKEN=$(openssl rand -hex 16)    # signs in the first lead
    DATABASE_URL=postgres://user:password@localhost/tortillas tmp/main

It listens on 127.0.0.1:8080, unless you set `HOST` and `PORT`. `TIME_ZONE` is the factory's, and is America/Mexico_City by default. Any number of copies can share the database.

The first start that adds the rules on sheets and loads reads every stored stop, which took 22 s for 3.6 million. With a record that large, stop the older copies first, since a migration gives up if it keeps their writes waiting. Indexing the sold-out days took 5 s for as many, and older copies can go on serving meanwhile.

A copy from before there were marks ignores them when it plans, divides or forecasts, so replace every copy before marking a date.

## A day

    api() { curl -s -X "$1" "127.0.0.1:8080$2" -H "Authorization: Bearer $ADMIN_TOKEN" ${3:+--json "$3"}; echo; }

    # Once: the factory's terms, a driver (account 2) and a shop (shop 1).
    api PUT /terms '{"price":22, "cost":14, "stale_value":2, "packs_per_batch":10, "max_batches":50}'
    api POST /accounts '{"name":"Ana", "role":"driver"}'
    api POST /accounts/2/token
    api POST /shops '{"name":"Lupita", "driver_id":2, "opens":"07:00", "closes":"19:00",
                      "first_guess":30, "standing_orders":{"monday":10}, "closed_on":["sunday"]}'

    # The evening before, the plan asks for 3 batches. In the morning only 24 packs come out.
    api PUT /days/2027-01-04/plan
    api PUT /days/2027-01-04/production '{"packs":24}'

    # Ana can send these with her own token.
    trip=/days/2027-01-04/drivers/2
    api GET $trip/sheet
    api PUT $trip/load '{"packs":24}'
    api PUT $trip/drops/1 '{"packs":21}'
    api POST $trip/losses '{"packs":2, "reason":"crushed"}'
    api PUT $trip/returns/1 '{"packs":0, "ran_out_at":"13:00"}'

    # The lead finds the van empty: load 24, sales 21, returns 0, losses 2, and a gap of 1.
    api PUT $trip/check-in '{"packs":0}'

    # The shop ran out at one o'clock, so next Monday 35 packs are worth baking.
    api PUT /days/2027-01-11/plan

    # The Monday after that is a holiday with half the usual trade, and the shop has a party.
    api PUT /days/2027-01-18/holiday '{"percent":50}'
    api PUT /days/2027-01-18/marks/1 '{"order":40}'
    api PUT /days/2027-01-18/plan

## Routes

Every route but `GET /healthz` needs a bearer token. TRIP stands for `/days/:day/drivers/:driver_id`. A refusal is JSON with an `error`, and a 409 also has a `code`. To retry a POST safely, send an `idempotency-key` header. Lists take `limit` and `after`.

| Who | Route | What it does |
|-|-|-|
| Anyone signed in | `GET /me` | Gives their `id`, `name` and `role` |
| Lead | `GET`, `POST /accounts` | A `role` is `driver` or `lead` |
| Lead | `POST`, `DELETE /accounts/:id/token` | Replaces or revokes a token. Account 1 is refused, since its only token is `ADMIN_TOKEN` |
| Lead | `GET`, `PUT /terms` | Prices are per pack. `stale_value` is what a stale one still fetches |
| Lead | `GET`, `POST /shops`; `GET`, `PATCH /shops/:id` | A shop also has a `position` on its route, and `is_active` |
| Lead | `GET /shops/:id/forecast/:day` | Its past days on that weekday, and the chance of selling each successive pack. That's scaled by the date's percent as it now stands, and ignores orders and closings |
| Lead | `PUT`, `DELETE /days/:day/holiday` | Marks the date for every shop, with a `percent` of the usual trade, or removes that mark |
| Lead | `PUT`, `DELETE /days/:day/marks/:shop_id` | Replaces or removes one shop's mark. It may have `is_closed`, an `order` of packs and its own `percent`. Even `{}` is a mark |
| Lead | `GET /days/:day/marks` | Any `holiday_percent`, and the marked `shops` by rising id |
| Lead | `GET`, `PUT /days/:day/plan` | The batch count and each driver's load. `PUT` makes the plan, or makes it again. `marks_changed` is true while the date's marks differ from the ones that it kept |
| Lead | `PUT /days/:day/production` | Says how many packs were made in all, and divides those |
| Lead | `DELETE /days/:day/production` | Withdraws that report, divides what the plan's batches hold, and gives the plan. No van can be loaded. With no report, it changes nothing |
| Lead | `PUT /days/:day/stops/:shop_id` | Hands that shop's stop to the account `driver_id`, for that date only, and gives the plan. Neither van can be loaded |
| Driver or lead | `GET TRIP/sheet` | The load sheet, with what's been recorded at each shop. A line's `standing` includes its `order` |
| Driver or lead | `PUT TRIP/load` | Signs for the sheet's total, which fixes the sheet |
| Driver or lead | `PUT TRIP/drops/:shop_id`, `PUT TRIP/returns/:shop_id` | Records or corrects a drop, or its returns. A `ran_out_at` can't be before the shop opens |
| Driver or lead | `POST TRIP/losses`, `DELETE TRIP/losses/:id` | Declares or withdraws a loss |
| Driver or lead | `GET TRIP/settlement` | Load, sales, returns, losses, the gap and the amount due |
| Lead | `PUT TRIP/check-in` | Counts the packs that came back on the van, which makes the settlement final |
| Lead | `DELETE TRIP/load`, `DELETE TRIP/check-in` | Undoes that step |

Signing for a load checks only the total. The shops' amounts can change until then, even when the total doesn't, so a driver delivers from the sheet as it reads after signing.

Callers aren't rate limited. Each write with a new `idempotency-key` is kept for a day, so one token could store some gigabytes. The remedy is to revoke that token, or for account 1, to restart with a new `ADMIN_TOKEN`.

## How it decides

- **Demand** (src/demand.stet). A shop's last twelve weeks on the same weekday give the chance that each successive pack sells, by the Kaplan-Meier estimate. A day with returns shows where demand ended. A sold-out day is only a minimum, which is raised by the pace at which the shop ran out, to at most twice what it sold.
- **Fading** (src/demand.stet). Further than one pack past a shop's best day there's only its pace to go on, so the chance fades in a straight line, to nothing just past the furthest that any day reaches.
- **Trials** (src/trials.stet). A shop's run is its recorded days in those twelve weeks since the last one with returns. All of them sold out, and so did a day on which it was sent nothing. Once a run has three days, the shop is tried with more, with or without times.
  - Each day of the run backs what it sold, plus a 24th of that for every day in the run, or a pack for every day if that's more. That comes to at most half as much again, or twelve packs more. If its pace reaches further, it backs that.
  - If the twelve weeks have days with returns, a day only backs as far past its sales as those are past the most that was sold on one of them. Selling out of 33 after selling 30 with returns backs no more than 36. So a trial that finds no more trade isn't repeated for twelve weeks.
  - If n days of the run back a pack, and n is two or more, its chance is at least n ÷ (n + 1).
- **The first guess** (src/demand.stet, src/history.stet). The lead's `first_guess` counts as one more sold-out day, until the shop has had returns on three days of that weekday, however long ago. From then on it has no effect on that weekday's forecasts, plans or divisions. Only days before the one being planned count, as their records now stand.
- **A delivery that comes back mostly stale** (src/demand.stet), meaning more than half of it. If only one earlier day, or the first guess, reaches a pack of that delivery, and no later day does, then that pack and all beyond it have no chance, unless a trial gives them one. Once that delivery is over twelve weeks old, it makes the first guess count as outgrown, provided that it was more than half of the guess.
- **Older days** (src/demand.stet, src/history.stet). A shop may have no day with returns in its last twelve weeks on a weekday, because it was shut or always sold out. Then, and only then, what it sold on its older days counts.
  - They're taken from the latest one with returns onward, that one included, or all of them if none had returns. The most that it sold on any of them counts just as a first guess would, whatever the time of running out.
  - If the first guess isn't outgrown yet, only the larger of the two counts. Neither is listed in the forecast's `past_days`.
  - A plan that's already made stays as it is until it's made or divided again.
- **Marked days** (src/history.stet). A holiday, or a date with the shop's own mark, counts as if that shop had no record on it: not in `past_days`, toward outgrowing the first guess or among the older days. The twelve weeks don't stretch to replace it. This goes by the marks as they now stand, so marking last week's storm sets it aside, and unmarking it brings it back.
- **A percent** (src/occasions.stet, src/demand.stet). A shop's own replaces the holiday's, and with neither it's 100. Pack k gets the usual chance of pack k × 100 ÷ percent, rounded up.
- **An order** (the same two files). Its packs are certain to sell, and come ahead of the shop's own scaled trade. It's added to that day's standing order, and the sum is baked for, filled and cut as one. Neither is scaled. A shop's chances, that sum and its delivery are each cut off at 1,000 packs. An order is a mark, so it sets its day aside, and a shop with one every week would never be learned. A weekly order belongs in the shop's `standing_orders`.
- **A closing** (src/occasions.stet). A closed shop has no trade and no weekly standing order. It's on the sheet only if it has an order, and is sent no more than that. So is one that's always closed on that weekday.
- **Changing a mark** (src/plans.stet). A plan keeps its date's marks, and dividing again uses those. Planning again takes up the new ones.
- **Batches** (src/baking.stet). A pack is wanted if its chance × (price − cost) is more than its chance of going stale × (cost − stale value). A last batch that's only partly wanted is baked if it's expected to pay, or if a standing order needs it.
- **Division** (src/division.stet). Standing orders come first, and then the likeliest packs. Shops that tie share in proportion. Packs that no shop might sell stay at the factory as `spare`. A loaded van keeps what it has, so late packs go only to the vans that are waiting.
- **A handover** (src/plans.stet). The stop goes to the other sheet as it is, and nothing is divided again. Dividing again keeps the handover, and planning again undoes it. If either van is loaded, it gets 409 `already_loaded`. Unload that van first, which does divide the day again.
- **Settlement** (src/settlement.stet). The gap is load − sales − returns − losses. Sales are drops less the shops' returns. Returns are what the lead counted off the van, stale or undelivered, and until then the driver's own records.

### Limits of these rules

- **A batch can be too large to be worth trying.** A trial is only baked if it's expected to pay, and its chance is at most 12 in 13. At a price of 22, a cost of 14 and a stale value of 2, the packs on trial have to fill about two thirds of a batch. So with 50 to a batch, two shops that are sent nothing stay that way, as does one that sells out of 50 with no times. Recording times, a smaller batch or a standing order can get past that.
- **A very thin margin gets no trial,** once a pack needs better than 12 chances in 13 to pay. A shop that sells out is then only tried with one pack more.
- **One huge day may still be sent once,** and two can be sent again and again until one is twelve weeks old. So can one that's at most twice the usual, since no more than half of it comes back. Mark such days to prevent that.
- **A bad day can undo a good guess.** If a new shop's first delivery comes back mostly stale, or its first after a long break, it has to grow back by trials. From nothing to 40 takes about fifteen weeks with no times. Marking that day restores it at once. This costs most where the margin is wide, trade swings wildly and no times are recorded.
- **Trials cost something.** Shops that want exactly the whole batches that they're sent are tried about every thirteen weeks. That costs ten shops of 30 about 5% of their earnings, with 50 to a batch, and smaller shops a larger share.

## What's proved, and what's only tested

The proofs cover the calculations, for every input on which they give an answer. Only dividing the packs is proved to always give one. Fetching the right records for a calculation, and saving and showing its answer, are only tested.

**Forecasts.** These rules are about a shop's usual trade on one weekday, before any percent, order or closing. Marked days don't count, and "recent" means in the last twelve weeks.

- A recent sold-out day counts as demand for what a whole day at that pace would sell, up to twice what it sold. It always counts for at least one pack more than it sold, within the limit of 1,000. Running out sooner never counts for less.
- A sold-out day, recent or older, never leaves any pack less likely to sell than if the shop had returned some of that drop, or than if the day had no record.
- If a shop sold some number of packs on a recent day, it's taken as certain to sell that many again, unless it sold fewer on a recent day with returns. What it sold on an older day is taken as certain too, if no later day had returns.
- After three days with returns, recent or older, the first guess changes nothing, and no pack beyond the demand in the shop's own record has any chance of selling, unless its last three recent days sold out. Even then, such a pack is at most half as much again as its best recent day sold, or twelve packs past that day.
- A pack that came back in a recent, mostly stale delivery has no chance if only one earlier recent day or the first guess reached it, so long as no later day has reached it, or sold halfway from that delivery's sales to it.
- A shop that sold out of at least some number on all twelve recent days has better than a 90% chance of selling half as much again, and of selling twelve more, within the limit of 1,000.

**Marks.** It's only tested that the percent, order and closing in these rules are the ones that the lead had marked when the day was planned.

- A shop's own percent replaces the holiday's.
- A percent, an order and a closing change each pack's chance just as "How it decides" says.
- A closed shop is sent no more than its order, however many packs there are.

**Dividing the packs.** These rules cover only the vans that aren't loaded yet, and the packs that are left for them. So a loaded van can be short while another gets extras, or the other way round. An extra is a pack beyond a shop's standing order. From here on, a standing order includes any order for that date, and adding the two is only tested.

- No more packs are handed out than there are, and none stays at the factory that a shop has a chance of selling.
- Every standing order is filled if there are enough packs. Otherwise they're all cut in proportion, to within a pack, no shop gets an extra, and no pack stays at the factory.
- No extra would be likelier to sell at another shop, and no other way of handing out the packs is expected to sell more.

**Batches.**

- The batch count is within the factory's limit. Unless it's at that limit, it covers the standing orders and is less than a batch away from the packs that are wanted. Those are the standing orders, and every other pack that's expected to make money.
- No other count within that limit is expected to earn more, however its packs are handed out, unless it shorts standing orders that the factory could fill.

"Expected" goes by the forecasts, with a standing order counted as a certain sale. Nothing proves that a forecast is close to what a shop will really sell, and one unusual day that isn't marked can still throw it off for some weeks, as "Limits of these rules" says.

**Settlements.** A drop only counts here once its returns are recorded.

- The load equals the sales, returns, losses and gap together, and each is worked out exactly from the records. The amount due is the price times the sales.

**Access.**

- The check on a driver's routes lets in that driver and any lead, and nobody else. Working out who the caller is, and keeping drivers out of the lead's routes, are only tested.

These aren't proved, but the database checks them at each commit, and rolls back a change that would break one:

- A day's sheets add up to no more than was made, or than its batches hold until production is reported.
- A signed load equals its sheet's total, and the packs planned on that sheet aren't updated.
- A stop's shop, name, place on the route, hours, standing order, order, percent and closing aren't updated. Planning the day again replaces its stops.
- No stop moves from or to a loaded van, even one with no packs.
- A final settlement's count, drops, returns and price aren't updated, and its losses don't change.

These are only tested:

- That the right records reach the calculations, and their answers are saved and shown. Drawn days with three vans, marks, handovers, shortages around loaded ones, withdrawn reports, times of running out, losses and check-ins are compared with a plain model (src/factory.tests) after each request. That's also what shows that orders and standing orders come first among the vans that are still waiting.
- Which twelve days count, and finding the few older days that matter. Drawn records of up to ten years are compared with a plain model, and with the same record but for one sold-out day. An estimate can still fall as a day grows older than twelve weeks.
- That nothing recorded on a marked day changes a forecast. Drawn records that differ only on marked days get the same forecasts, which are those of the model without those days.
- Finding each shop's mark and taking its percent, order and closing from it, adding its order to its standing order, which closed shops are on a sheet, that dividing again uses the marks that the plan kept, and `marks_changed`.
- That a handover changes no shop's packs, leaves every stop on exactly one sheet, and changes neither the shop's own driver nor another date's sheets.
- That each chance is its exact fraction rounded down to a millionth, on short drawn records, so shops with equal chances tie, and that those share in proportion.
- That deliveries find simulated shops' demand, to within a batch, after slow spells, breaks and bad days, with times and without, and with batches of up to 15 packs for each shop. Also that one odd day or first guess brings at most one huge delivery, and that ten simulated shops that each want 15 to 45 earn within 2% of what they did without the rules on trials and stale deliveries. Nothing has been tried on a real factory's records.
- That requests which race act as if they came one at a time, so a loaded sheet and a final settlement don't change. A thorough run tries each race in about 200 orders, on one copy of the server.
- That a time of running out is refused if it's before the shop opened on that day.
- That no change to a shop or the terms shows on a loaded sheet or a final settlement.
- That a token signs in the right person until it's replaced or revoked, that a driver reaches only their own trips, and that nothing they're sent about a day shows what another has recorded on it. Their sheet does depend on what other vans have loaded, once a shortage is divided.
- The largest day, of 5,000 shops that each want 1,000 packs and have two years of Mondays. Planning it takes just over a second, and up to about two if every shop has always sold out, or is marked on all of those days.
- That the rows a day's requests read don't grow with the number of vans, up to 5,000, and that a lead can plan, divide and hand over stops while drivers record. Each drop can make that start again, so with a large fleet at work it takes some seconds.
