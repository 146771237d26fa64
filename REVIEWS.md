# Reviews

## 2027-01-07, a second look

One bug was found, by following factories for a year with batches of more than one pack. Everything went through the built program, on Postgres. The price is 22, the cost 14 and the stale value 2 throughout.

### Bug: a factory whose shops always sell out is never told to bake another batch

In each case `max_batches` is 50, and the shops open from 07:00 to 19:00 and have no standing orders or marks. Each Monday from 2024-01-01 is planned, loaded and dropped just as its sheet says. Customers come evenly through the day, and the returns and any `ran_out_at` are recorded.

| Case | Packs to a batch | Input | What the program did |
|-|-|-|-|
| A | 50 | Five shops have a first guess of 10 and want 20. All run out at 13:00 | 1 batch on all 52 Mondays. It's the same if they want 60 and run out at 09:00 |
| B | 10 | One shop has a first guess of 30. It wants 30 for twelve Mondays, 5 for six, and then 30 again | It's sent 10 on all of the next 52 Mondays, and runs out at 11:00 on each |
| C | 50 | Ten shops have a first guess of 30. They want 30 for twelve Mondays, 2 for twelve, and then 30 again | 0 batches on all of the next 52 Mondays. No shop is sent a pack again |
| D | 50 | Ten shops have a first guess of 30 and want 60. All return nothing, and no time is given | 6 batches on all 52 Mondays |

**The right answer** is a count that rises, within some weeks, to what the shops sell: 2, 3, 6 and 12 batches. Instead A and D earn half of what they could, B a third and C nothing, for as long as they were followed. In C and D that's 2,400 pesos lost each Monday.

- SPEC.md says that the service allows for the days a shop sold out, and treats each as a minimum for demand. Here a year of them changes nothing, so what was sent acts as a maximum.
- README.md says that a sold-out day is a minimum "raised by the pace at which the shop ran out", and "counts as demand for what a whole day at that pace would sell". In A, all twelve of a shop's `past_days` have a `reach` of 20, and none has returns. Yet its 20th pack gets a chance of 0.1, and `packs_wanted` is 70, not 100. Neither README.md nor NOTES.md gives a rule for that discount, though src/demand.tests expects it.
- NOTES.md says that a shop that was given no packs is "tried again later". In C none is.
- README.md lists "that deliveries find a simulated shop's demand" as tested. With one pack to a batch they do: A gets there on its 5th Monday and D on its 31st, and B and C on the 16th and 11th after trade comes back.

The count is the best one by the program's own forecasts, so no claim is broken. It's counted as a bug since no owner would want it, and it never puts itself right.

- The lead's usual remedies do little. In B and C, raising the first guesses to 60 changes nothing. In C, reporting 350 packs made puts 20 on the sheets and leaves 330 `spare`.
- It doesn't need steady demand. A stayed at 1 batch with demand drawn from 20 to 40, and D at 6 with demand drawn from 40 to 80.
- It's milder in a larger factory that records times. With them, D rises to 11 batches by its 5th Monday, and stays there.

### What else was tried

None of this found a fault.

- Whole days of 8 to 1,000 vans, with up to 200 drivers working at once. No request was refused, and the slowest took 3.9 s.
- 30 Mondays with the database's connections cut 527 times, and each 503 retried. Every plan and settlement matched a run with no cuts, and no loss was declared twice.
- Upgrading from the first release and from the one before handovers, with the old copy still planning and dividing. Also a dump and restore, and a database with another date style and time zone.
- Races across two copies for the 100th loss and the 5,000th shop, and a token revoked on one copy and used on the other.
- Growing from 3 shops to 5,000 without a restart, where a plan took 2 s at most, and repeating a plan of 5,000 vans under its idempotency key.
- No shops, no batches allowed, a cost of 0, a margin of one centavo, partial and null changes to a shop, and empty bodies.

### For the owner to decide

These follow the written rules. Ana has shop A with 20 packs and B with 10 (8 standing), and Beto has C with 30, with one pack to a batch.

1. **A plan doesn't show that its shops or terms have changed.** After planning, C is made inactive, B's standing order rises to 25 and the price to 24. The plan reads just as before, and dividing again still sends C 30. Beto is settled at 22, and planning again gets 409 by then. Should a plan flag these, as it does marks?
2. **A shop with an order every week is never learned.** A new shop has a first guess of 50, sells 20, and is marked with an order of 5 each Monday. It's sent 55 and returns 30 on all of 20 Mondays, since every one is set aside. Should an order alone set a day aside?
3. **A driver can write off a whole load.** Beto loads 30, visits no shop and declares 30 lost. He's checked in with a gap of 0 and nothing due. The settlement lists the loss and the missed shop, but puts no value on losses.

## 2027-01-07, after handovers

No bug was found. The program did what SPEC.md, README.md and NOTES.md say in everything tried, but some of those rules can hurt a user, and are listed below for the owner.

### What was tried

All of it went through the built program, on Postgres.

- 25 drawn factories with up to 45 Mondays each, against a new model of README.md's rules. They had marks, long breaks, shortages, handovers, unloading and check-ins. All 5,625 forecasts agreed, as did the batch counts, sheets and settlements.
- Odd names, times, dates, prices, ids and paging, misspelled fields, strangers, one driver on another's trip, repeated and shared idempotency keys, and time zones on both sides of midnight.
- 250 days on which eight callers raced handovers, plans, shortages and loads across two copies of the server. Every stop stayed on one sheet, and no signed sheet changed.
- 5,000 shops on one van and on 5,000. A plan took 1.2 s at most, and seven at once took 6.3 s. A division was all there or all absent after the server was killed around it.

### For the owner to decide

The worst come first. The price is 22, the cost 14 and the stale value 2, with one pack to a batch. From 3 on, the factory is the handover ticket's: Ana has A with 20 packs and B with 10 (8 standing), and Beto has C with 30.

1. **One huge day is sent again and again, even after it comes back stale.** A shop sells exactly 30 for twelve Mondays, and then sells out of 300 on one that nobody marks. It goes on selling 30, and is sent 30, 301, 30, 301, 30, 30, 301, 30, 301, 30, 30 and 301. That's 1,355 stale packs, or 16,260 pesos, with no warning.
   - With demand drawn from 25 to 35, it was sent 301 once in two of four runs. A driver can set it off by typing a drop of 300 for 30. A first guess of 100 for a shop that sells 30 gives 100, 30, 100, 30, 30, 100.
   - It's the estimate that README.md describes, and marking that Monday stops it, so it isn't counted as a bug. Should one day carry that much weight, or should the plan point out such a jump?
2. **One bad day on reopening starts a shop again from nothing.** A shop sells 40 for twelve Mondays, shuts for thirteen, and returns all 40 on its first Monday back. It then wants 40 again, but is sent 0, 0, 1, 2, 3 and so on. It gets 40 on the 42nd Monday, or on the 17th if times of running out are recorded. Should its older days still count?
3. **A driver who falls ill on the road can't hand over** (the open question in NOTES.md). Ana loads 30 and drops 20 at A. Handing B to Beto gets 409, and so does unloading. If he takes her 10 packs anyway, his drop at B gets 404, and she's checked in with a gap of 10, worth 220 pesos. The sale can only be recorded as hers.
4. **Once any van is loaded, a new mark reaches no sheet.** Beto loads, and then A is marked closed and B orders 40. With 100 packs made, Ana's waiting van still takes 20 to A and 10 to B, and 40 stay spare. `standing_short` is 0, and only `marks_changed` shows it. If Beto has left, it can't be put right.
5. **Planning again drops every handover without saying so.** Ana is off sick, and her stops go to Caro. The lead plans again to take up an order at C, and they're back on Ana's sheet. The ticket asks for this, but should the reply say that handovers were undone?
6. **A driver can sign for a route that they haven't seen.** Ana reads her sheet, the lead swaps her stops for Beto's, and her signing for 30 succeeds. The rule that only the total is checked is older than handovers, when only the amounts could change.
7. **A report of production can be replaced, but not withdrawn.** After 5 packs are reported on the wrong date, planning that date again asks for 60 batches and puts 5 packs on the sheets.

These gaps behave as NOTES.md says:

- With Beto loaded and 32 packs made, B's standing order is 6 short while C has 30 extras. With Ana loaded at 5 and then 60 made, it's 3 short while 25 stay spare.
- An order of 1,000 at B leaves no room for its standing 8, and `standing_short` is 0.
- A stop can be handed to an account whose token is revoked.
- A driver's 3,000 writes with new idempotency keys took under 2 s, and stored 1.2 MB.
- `GET /healthz` answers 200 while the database is down.
