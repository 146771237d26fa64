# Notes

## Open questions

SPEC.md is a brief, so these are decisions that the owner may want to change.

- **Is a pack a kilo?** The brief speaks of both. Here there's one product, a pack of one kilo, at one price for every shop.
- **Is a standing order a firm sale?** Here it's the least that a shop is sent. The shop may get more, and may return any of it. A plan counts on its selling, so batches are baked for it whatever the shop's record says.
- **Who goes short when even the standing orders can't be filled?** Here they're all cut in proportion, to within a pack.
- **When do stale packs come back?** Here they count against the day they were dropped. If they're only collected the next morning, that day's settlement stays open until then.
- **Who pays for a gap or a declared loss?** The settlement shows both, and charges neither. The amount due is for sales alone.

## Rules that must always hold

1. Selling out never counts against my shop: a sold-out day is a minimum for demand, and can only raise the estimate.
2. Nobody gets an extra pack while my standing order is short.
3. The packs that are left go where they're likeliest to sell, and the load sheets never promise packs that weren't made.
4. I'm told to bake the number of batches that's expected to earn most, and enough for the standing orders if the factory can.
5. My load equals my sales, returns and declared losses, and any gap is shown exactly, whether I'm short or over.
6. My load sheet doesn't change once my van is loaded, and my settlement doesn't change once I'm checked in, unless a lead undoes that step.
7. No other driver can see or change my day.
