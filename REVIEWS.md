# Reviews

## 2027-01-07, after handovers

No bug was found. The program did what SPEC.md, README.md and NOTES.md say in everything tried, but some of those rules can hurt a user, and are listed below for the owner.

### What was tried

All of it went through the built program, on Postgres.

- 25 drawn factories with up to 45 Mondays each, against a new model of README.md's rules. They had marks, long breaks, shortages, handovers, unloading and check-ins. All 5,625 forecasts agreed, as did the batch counts, sheets and settlements.
- Odd names, times, dates, prices, ids and paging, misspelled fields, strangers, one driver on another's trip, repeated and shared idempotency keys, and time zones on both sides of midnight.
- 250 days on which eight callers raced handovers, plans, shortages and loads across two copies of the server. Every stop stayed on one sheet, and no signed sheet changed.
- 5,000 shops on one van and on 5,000. A plan took 1.2 s at most, and seven at once took 6.3 s. A division was all there or all absent after the server was killed around it.

### For the owner to decide

The worst come first. The price is 22, the cost 14 and the stale value 2, with one pack to a batch. From 3 on, the factory is the handover ticket's: Ana has A with 20 packs and B with 10 (8 standing), and Beto has C with 30.

1. **One huge day is sent again and again, even after it comes back stale.** A shop sells exactly 30 for twelve Mondays, and then sells out of 300 on one that nobody marks. It goes on selling 30, and is sent 30, 301, 30, 301, 30, 30, 301, 30, 301, 30, 30 and 301. That's 1,355 stale packs, or 16,260 pesos, with no warning.
   - With demand drawn from 25 to 35, it was sent 301 once in two of four runs. A driver can set it off by typing a drop of 300 for 30. A first guess of 100 for a shop that sells 30 gives 100, 30, 100, 30, 30, 100.
   - It's the estimate that README.md describes, and marking that Monday stops it, so it isn't counted as a bug. Should one day carry that much weight, or should the plan point out such a jump?
2. **One bad day on reopening starts a shop again from nothing.** A shop sells 40 for twelve Mondays, shuts for thirteen, and returns all 40 on its first Monday back. It then wants 40 again, but is sent 0, 0, 1, 2, 3 and so on. It gets 40 on the 42nd Monday, or on the 17th if times of running out are recorded. Should its older days still count?
3. **A driver who falls ill on the road can't hand over** (the open question in NOTES.md). Ana loads 30 and drops 20 at A. Handing B to Beto gets 409, and so does unloading. If he takes her 10 packs anyway, his drop at B gets 404, and she's checked in with a gap of 10, worth 220 pesos. The sale can only be recorded as hers.
4. **Once any van is loaded, a new mark reaches no sheet.** Beto loads, and then A is marked closed and B orders 40. With 100 packs made, Ana's waiting van still takes 20 to A and 10 to B, and 40 stay spare. `standing_short` is 0, and only `marks_changed` shows it. If Beto has left, it can't be put right.
5. **Planning again drops every handover without saying so.** Ana is off sick, and her stops go to Caro. The lead plans again to take up an order at C, and they're back on Ana's sheet. The ticket asks for this, but should the reply say that handovers were undone?
6. **A driver can sign for a route that they haven't seen.** Ana reads her sheet, the lead swaps her stops for Beto's, and her signing for 30 succeeds. The rule that only the total is checked is older than handovers, when only the amounts could change.
7. **A report of production can be replaced, but not withdrawn.** After 5 packs are reported on the wrong date, planning that date again asks for 60 batches and puts 5 packs on the sheets.

These gaps behave as NOTES.md says:

- With Beto loaded and 32 packs made, B's standing order is 6 short while C has 30 extras. With Ana loaded at 5 and then 60 made, it's 3 short while 25 stay spare.
- An order of 1,000 at B leaves no room for its standing 8, and `standing_short` is 0.
- A stop can be handed to an account whose token is revoked.
- A driver's 3,000 writes with new idempotency keys took under 2 s, and stored 1.2 MB.
- `GET /healthz` answers 200 while the database is down.
